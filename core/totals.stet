// Counts the logs that a store's stems give, on all cores.

part proofs/totals

import parallel
import ./cutting { are_best, best_value, value_of, worth }
import ./group { group_size }
import ./group_search { Picks, are_tags, rows_in }
import ./overflow { too_large }
import ./marks { BySlot, Marks }
import ./order
import ./planner { Chooser, Planner }
import ./prices { Price, StepCm }
import ./store { Section, Store }

// Each part of a store that's totaled on a core of its own needs its own scratch space.
const max_parts = 128

// The rows of each stem's logs, from the top down.
pub spec data Plans { rows: List<List<Size>> }

// How many logs some plans have of a row.
pub spec fn tally(plans: [List<Size>], row: Int) -> Int {
  plans.sum(rows => rows.count(each => each == row))
}

// The most that one of a store's stems can earn.
pub spec fn best_value_of(
  store: Store,
  marks: Marks,
  index: Int,
  list: [Price],
  step_cm: StepCm,
) -> Int {
  stairs = store.stems.get(index) else return 0
  best_value(stairs, marks.of(index), list, step_cm, stairs.top())
}

// Whether each of the stems from..to has a plan that can be cut and is the best, and these count
// just their logs.
pub spec fn are_counts_of(
  log_counts: [Size],
  plans: Plans,
  store: Store,
  marks: Marks,
  from: Int,
  to: Int,
  list: [Price],
  step_cm: StepCm,
) -> Bool {
  are_all_best(plans.rows, store, marks, from, to, list, step_cm)
    and log_counts.size == list.size
    and every row, count in log_counts { count == tally(plans.rows, row) }
}

spec fn are_all_best(
  plans: [List<Size>],
  store: Store,
  marks: Marks,
  from: Int,
  to: Int,
  list: [Price],
  step_cm: StepCm,
) -> Bool {
  0 <= from <= to <= store.stems.size and plans.size == to - from and every i, rows in plans {
    are_best(rows, store.stems[from + i], marks.of(from + i), list, step_cm)
  }
}

// The number of logs for each row of the price list.
pub data Counted { by_row: List<Size>, plans: ProofOnly<Plans> }

pub fn count_logs(store: Store, marks: Marks, list: [Price], step_cm: StepCm) -> Counted {
  claim are_counts_of(result.by_row, result.plans, store, marks, 0, store.size, list, step_cm)

  planner = Planner.new(prices.bands(list, step_cm), store.max_length)
  sections = store.section_count()
  parts = min(sections, max_parts)

  by_part = parallel.filled_by(parts, part => {
    count_part(store, marks, planner, sections * part / parts, sections * (part + 1) / parts)
  })

  prove every part, counted in by_part {
    is_part(counted, store, marks, planner, sections * part / parts, sections * (part + 1) / parts)
  }

  var by_row = List<Size>.filled(list.size, 0)
  spec var plans: [List<Size>] = []
  for part, counted in by_part {
    // The counts so far are those of the stems before this part.
    invariant are_counts_of(
      by_row,
      Plans { rows: plans },
      store,
      marks,
      0,
      store.first_stem(sections * part / parts),
      list,
      step_cm,
    )

    add_counts(edit by_row, counted.by_row)
    spec plans = plans + counted.plans.rows
  }

  Counted { by_row, plans: proof_only(Plans { rows: plans }) }
}

inline fn add_counts(edit counts: [Size], more: [Size]) {
  require counts.size == more.size
  claim every row, count in counts { count == (old counts)[row] + more[row] }

  for row, count in more { counts[row] = Size.of(counts[row] + count) else too_large() }
}

// Counts the logs of the sections in from..to.
fn count_part(store: Store, marks: Marks, planner: Planner, from: Size, to: Size) -> Counted {
  spec bands = planner.bands

  require from <= to <= store.section_count()
  proved require planner.max_length == store.max_length
  claim is_part(result, store, marks, planner, from, to)

  row_count = planner.bands.spans.size
  var counts = List.filled(row_count + 1, [0; group_size]), chooser = Chooser.new(planner)
  spec var plans: [List<Size>] = []
  for number in from..to {
    invariant are_all_best(
      plans,
      store,
      marks,
      store.first_stem(from),
      store.first_stem(number),
      bands.list,
      bands.step_cm,
    )
    invariant counts.size == row_count + 1
      and every row in 0..row_count { logs_of(counts, row) == tally(plans, row) }

    section = store.section(number)
    flaws = marks.by_slot(section, 0, section.size())
    count_section(planner, section, flaws, edit chooser, edit counts)
    proof places_have_the_same_logs(chooser.found, section, flaws, bands.list, bands.step_cm)
    spec plans = plans + by_place(chooser.found, section)
  }

  by_row = List.filled_by(row_count, row => all_lanes(counts[row_count - row]))
  Counted { by_row, plans: proof_only(Plans { rows: plans }) }
}

// Stems that are alike get the same logs, so for each tag, each lane has its own count to avoid
// waiting.
type LaneCounts = [Int; group_size]

fn all_lanes(counts: LaneCounts) -> Size {
  claim result == sum_of_lanes(counts, group_size)

  var sum = 0
  for count in counts { sum = sum.checked_add(count) else too_large() }

  Size.of(sum) else too_large()
}

fn count_section(
  planner: Planner,
  section: Section,
  flaws: BySlot,
  edit chooser: Chooser,
  edit counts: [LaneCounts],
) {
  spec bands = planner.bands

  proved require chooser.is_for(planner) and counts.size == bands.list.size + 1
  proved require every stairs in section.stems { stairs.top() <= planner.max_length }
  claim chooser.is_for(planner) and chooser.found.size == section.starts.size
  claim every slot, rows in chooser.found {
    are_best(rows, section.at(slot), flaws.at(slot), bands.list, bands.step_cm)
  }

  claim every row in 0..bands.list.size {
    logs_of(counts, row) == logs_of(old counts, row) + tally(chooser.found, row)
  }

  chooser.start(planner, section, flaws, section.slots_of(0, section.size()))
  rounds = chooser.work_left()
  for round in 0..rounds {
    invariant chooser.work_left() <= rounds - round

    // Just the logs of the stems that have been settled are counted.
    invariant every row in 0..bands.list.size {
      logs_of(counts, row) == logs_of(old counts, row) + tally(chooser.found, row)
    }

    if chooser.is_done() { break }
    spec found = chooser.found
    spec before = counts
    chooser.choose_next(planner, section, flaws)
    count_picks(chooser.picks, chooser.slots().size, edit counts)
    proof counts_a_group(before, counts, found, chooser.slots(), chooser.picks)
  }
}

inline fn count_picks(picks: [Picks], lanes: Size, edit counts: [LaneCounts]) {
  proved require counts.size > 0 and lanes <= group_size and are_tags(picks, counts.size - 1)
  claim have_picks(counts, old counts, picks, lanes)

  for tags in picks {
    spec before = counts
    for lane in 0..min(lanes, group_size) {
      invariant every tag in 0..counts.size {
        every k in 0..group_size {
          counts[tag][k] == before[tag][k] + Int(k < lane and tags[k] == tag)
        }
      }

      counts[tags[lane]][lane] += 1
    }
  }
}

// Returns what the logs are worth.
pub fn Counted.value(self, list: [Price]) -> i128 {
  require @by_row.size == list.size
  claim result == range_list(0, list.size).sum(row => @by_row[row] * list[row].value)
  claim result == value_of_counts(@by_row, list, list.size)

  var value = i128(0)
  for row, price in list {
    invariant value == range_list(0, row).sum(each => @by_row[each] * list[each].value)

    value = value.checked_add(i128(@by_row[row]) * price.value) else too_large()
  }

  value
}
