// Works out the plans of a piece of a store and keeps them, so that several cores can each do that
// while the plans are still handed over in order.

import ./cutting { are_best }
import ./grades { Flaw }
import ./group
import ./group_search { Picks, are_tags, rows_in }
import ./marks { BySlot, Marks }
import ./pieces { Limits, Piece, stem_after }
import ./plan { Cut, Plan }
import ./planner { Chooser, Planner, with_picks }
import ./prices { Price, StepCm }
import ./staircase { Staircase }
import ./store { Section, Store }

// Calls visit with each stem's index and best plan, in order. Only tests give other limits.
pub fn each_plan<E>(
  store: Store,
  marks: Marks,
  list: [Price],
  step_cm: StepCm,
  visit: fn(Size, Plan) fails E,
  stem_logs: u32 = pieces.max_stem_logs,
  piece_logs: u32 = pieces.max_piece_logs,
) fails E {
  claim before hand_over(index, found, _) {
    index == hand_over.calls.size
      and index < store.stems.size
      and plan.is_best(found, store.stems[index], marks.of(index), step_cm, list)
  } except [visit]

  claim if succeeds { hand_over.calls.size == store.size } except [visit]
  claim before hand_over(_, _, _) { hand_over never failed } except [visit]
  claim succeeds == (hand_over never failed) except [visit]

  bands = prices.bands(list, step_cm)
  limits = Limits.new(store, bands, stem_logs, piece_logs)
  planner = Planner.new(bands, limits.stem_steps)
  all = pieces.split(store, limits)
  var batches = List.filled_by(min(all.size, limits.round_pieces), _ => Batch.new(planner))
  var first = 0
  while first < all.size {
    invariant 0 <= first <= all.size and hand_over.calls.size == stem_after(all, first, 0)
    decreases all.size - first

    count = pieces.round_size(all[first..], limits)
    fill_batches(edit batches, planner, list, step_cm, store, marks, all[first..first + count])
    for index in 0..count {
      invariant hand_over.calls.size == stem_after(all, first + index, 0)

      batches[index].each(visit)
    }

    first += count
  }
}

// Gives the first batches the plans of a piece each, on all cores.
fn fill_batches(
  edit batches: [Batch],
  planner: Planner,
  list: [Price],
  step_cm: StepCm,
  store: Store,
  marks: Marks,
  round: [Piece],
) {
  proved require round.size <= batches.size and every each in batches { each.is_for(planner) }
  proved require every piece in round { piece.is_in(store, planner.max_length) }
  proved require planner.bands.list == list and planner.bands.step_cm == step_cm
  claim every each in batches { each.is_for(planner) }
  claim every index, piece in round { batches[index].has_plans(store, marks, piece, list, step_cm) }

  batches[..round.size].parallel_each((index, edit filled) => {
    invariant every earlier in 0..index {
      batches[earlier].has_plans(store, marks, round[earlier], list, step_cm)
    }

    filled.fill(planner, list, step_cm, store, marks, round[index])
  })
}

data Range { from: Size = 0, to: Size = 0 }

data Summary { cuts_end: Size, value: Int }

type Batch {
  chooser: Chooser,

  // Each stem's rows from the top down, and the range of them for each slot.
  rows: List<Size> = [],
  row_ranges: List<Range> = [],

  // The plans, in the stems' order. These lists keep their memory from round to round.
  cuts: List<Cut> = [],
  summaries: List<Summary> = [],
  first_stem: Size = 0,
}

fn Batch.new(planner: Planner) -> Batch {
  claim result.is_for(planner)

  Batch { chooser: Chooser.new(planner) }
}

spec fn Batch.is_for(self, planner: Planner) -> Bool { @chooser.is_for(planner) }

// Whether the batch has the best plan for each stem of a piece.
spec fn Batch.has_plans(
  self,
  store: Store,
  marks: Marks,
  piece: Piece,
  list: [Price],
  step_cm: StepCm,
) -> Bool {
  @first_stem == piece.from
    and @first_stem + @summaries.size == piece.to
    and piece.to <= store.stems.size
    and are_plans(@cuts, @summaries, store, marks, @first_stem, list, step_cm)
}

spec fn cuts_start(summaries: [Summary], place: Int) -> Int {
  summaries.get(place - 1)?.cuts_end else 0
}

spec fn are_plans(
  cuts: [Cut],
  summaries: [Summary],
  store: Store,
  marks: Marks,
  first: Size,
  list: [Price],
  step_cm: StepCm,
) -> Bool {
  first + summaries.size <= store.stems.size and every place, summary in summaries {
    cuts_start(summaries, place) <= summary.cuts_end <= cuts.size
      and is_plan(
        cuts[cuts_start(summaries, place)..summary.cuts_end],
        summary.value,
        store.stems[first + place],
        marks.of(first + place),
        list,
        step_cm,
      )
  }
}

spec fn is_plan(
  cuts: [Cut],
  value: Int,
  stairs: Staircase,
  flaws: [Flaw],
  list: [Price],
  step_cm: StepCm,
) -> Bool {
  opaque

  plan.is_best(Plan { cuts, value }, stairs, flaws, step_cm, list)
}

// Whether each slot's range has the rows that it was given, among the first that are in use.
spec fn have_rows(ranges: [Range], rows: [Size], count: Int, found: [List<Size>]) -> Bool {
  ranges.size == found.size and 0 <= count <= rows.size and every slot, range in ranges {
    range.from <= range.to <= count and rows[range.from..range.to] == found[slot]
  }
}

// Replaces the plans with those of a piece.
fn Batch.fill(
  edit self,
  planner: Planner,
  list: [Price],
  step_cm: StepCm,
  store: Store,
  marks: Marks,
  piece: Piece,
) {
  proved require @is_for(planner) and piece.is_in(store, planner.max_length)
  proved require planner.bands.list == list and planner.bands.step_cm == step_cm
  claim @is_for(planner) and @has_plans(store, marks, piece, list, step_cm)

  @first_stem = piece.from
  @cuts.clear()
  @summaries.clear()
  if piece.is_long {
    // It gets a search of its own, which may need the memory that these lists have kept.
    (@cuts, @rows) = ([], [])
    found = plan.best_for(store.staircase(piece.from), marks.on(piece.from), step_cm, list)
    @summaries.push(Summary { cuts_end: found.cuts.size, value: found.value })
    @cuts = take found.cuts
    return
  }

  section = store.section(piece.section)
  (from, to) = (piece.from - section.first_stem, piece.to - section.first_stem)
  flaws = marks.by_slot(section, from, to)
  choose_rows(
    planner,
    section,
    flaws,
    section.slots_of(from, to),
    edit @chooser,
    edit @rows,
    edit @row_ranges,
  )
  var laid_out = Plan { cuts: [], value: 0 }
  for place in from..to {
    // The plans so far are the best for the piece's first stems.
    invariant are_plans(@cuts, @summaries, store, marks, @first_stem, list, step_cm)

    slot = section.slot_of(place)
    range = @row_ranges[slot]
    plan.lay_out(
      section.staircase(slot),
      flaws.at(slot),
      step_cm,
      list,
      @rows[range.from..range.to],
      edit laid_out,
    )
    proof one_more_plan(@cuts, @summaries, laid_out, store, marks, @first_stem, list, step_cm)
    @cuts.extend(laid_out.cuts)
    @summaries.push(Summary { cuts_end: @cuts.size, value: laid_out.value })
  }
}

// Finds the rows of the stems at some slots, and the range of them for each.
fn choose_rows(
  planner: Planner,
  section: Section,
  flaws: BySlot,
  take wanted: List<u16>,
  edit chooser: Chooser,
  edit rows: List<Size>,
  edit ranges: List<Range>,
) {
  proved require chooser.is_for(planner) and planner.can_search(section, wanted)
  claim chooser.is_for(planner) and ranges.size == section.starts.size
  claim every slot in old wanted {
    range = ranges[slot]
    range.from <= range.to <= rows.size
      and are_best(
        rows[range.from..range.to],
        section.at(slot),
        flaws.at(slot),
        planner.bands.list,
        planner.bands.step_cm,
      )
  }

  row_count = planner.bands.spans.size
  ranges.clear()
  ranges.grow_to(section.size(), Range {})
  chooser.start(planner, section, flaws, wanted)
  var count: Size = 0
  rounds = chooser.work_left()
  for round in 0..rounds {
    invariant chooser.is_choosing(planner, section, flaws)
      and have_rows(ranges, rows, count, chooser.found)
    invariant chooser.work_left() <= rounds - round and chooser.wanted == old wanted

    if chooser.is_done() { break }
    spec found = chooser.found
    chooser.choose_next(planner, section, flaws)
    (slots, picks) = (chooser.slots(), chooser.picks[..])
    for lane, slot in slots {
      invariant have_rows(ranges, rows, count, with_picks(found, slots, picks, row_count, lane))

      rows.grow_to(count + picks.size, 0)
      to = copy_rows(picks, lane, row_count, edit rows, count)
      ranges[slot] = Range { from: count, to }
      count = to
    }
  }
}

// Copies a lane's rows to a position, and returns where they end. Each is written before it's known
// to be a log, so that there's no branch to mispredict.
inline fn copy_rows(
  picks: [Picks],
  lane: Size,
  row_count: Size,
  edit rows: [Size],
  from: Size,
) -> Size {
  proved require lane < group.group_size and from <= rows.size and row_count <= Size.max_items()
  proved require from + picks.size <= rows.size and are_tags(picks, row_count)
  claim from <= result <= rows.size and rows[..from] == (old rows)[..from]
  claim rows[from..result] == rows_in(picks, lane, row_count)

  var to = from
  for tags in picks {
    rows[to] = row_count - tags[lane]
    to += Int(tags[lane] != 0)
  }

  to
}

// Calls visit with each stem's index in the store, and its plan. That uses the plans up.
inline fn Batch.each<E>(edit self, visit: fn(Size, Plan) fails E) fails E {
  proved require @is_readable()
  claim if succeeds { hand_over.calls.size == @summaries.size } except [visit]
  claim succeeds == (hand_over never failed) except [visit]

  var current = Plan { cuts: [], value: 0 }
  for place in 0..@summaries.size {
    invariant hand_over.calls.size == place
    invariant @cuts == old @cuts or (place == 1 and @summaries.size == 1)

    index = @take_plan(place, edit current)
    hand_over(index, current, visit)
  }
}

spec fn Batch.is_readable(self) -> Bool {
  @first_stem + @summaries.size <= Size.largest() and every place, summary in @summaries {
    cuts_start(@summaries, place) <= summary.cuts_end <= @cuts.size
  }
}

// Puts a stem's plan in `found`, and returns the stem's index in the store.
inline fn Batch.take_plan(edit self, place: Size, edit found: Plan) -> Size {
  proved require @is_readable() and place < @summaries.size
  claim result == @first_stem + place and found.value == @summaries[place].value
  claim found.cuts == (old @cuts)[cuts_start(@summaries, place)..@summaries[place].cuts_end]
  claim @summaries.size == 1 or @cuts == old @cuts

  start = if place == 0 { 0 } else { @summaries[place - 1].cuts_end }
  Summary { cuts_end, value } = @summaries[place]
  found.value = value
  if @summaries.size == 1 {
    // A lone plan may be huge. Moving it saves a copy, and frees it as soon as it's been visited.
    found.cuts = @cuts.take()
    found.cuts.truncate(cuts_end)
  } else {
    found.cuts.clear()
    found.cuts.extend(@cuts[start..cuts_end])
  }

  @first_stem + place
}

// Every visit goes through here, so that a claim can say what it's given. proved.stet checks that.
pub inline fn hand_over<E>(index: Size, found: Plan, visit: fn(Size, Plan) fails E) fails E {
  visit(index, found)
}

proof fn one_more_plan(
  cuts: [Cut],
  summaries: [Summary],
  next: Plan,
  store: Store,
  marks: Marks,
  first: Size,
  list: [Price],
  step_cm: StepCm,
) {
  spec all = cuts + next.cuts
  spec index = first + summaries.size

  require are_plans(cuts, summaries, store, marks, first, list, step_cm),
    cuts.size == cuts_start(summaries, summaries.size)
  require index < store.stems.size,
    plan.is_best(next, store.stems[index], marks.of(index), step_cm, list)

  claim are_plans(
    all,
    summaries + [Summary { cuts_end: all.size, value: next.value }],
    store,
    marks,
    first,
    list,
    step_cm,
  )
}
