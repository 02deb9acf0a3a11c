// Why the counts by lane, section and part add up to the logs of one best plan for each stem.

part of totals

spec fn is_part(
  counted: Counted,
  store: Store,
  marks: Marks,
  planner: Planner,
  from: Int,
  to: Int,
) -> Bool {
  store.first_stem(from) <= store.first_stem(to)
    and are_counts_of(
      counted.by_row,
      counted.plans,
      store,
      marks,
      store.first_stem(from),
      store.first_stem(to),
      planner.bands.list,
      planner.bands.step_cm,
    )
}

spec fn sum_of_lanes(counts: LaneCounts, lanes: Int) -> Int {
  require 0 <= lanes <= group_size

  counts[..lanes].sum()
}

spec fn logs_of(counts: [LaneCounts], row: Int) -> Int {
  by_lane = counts.get(counts.size - 1 - row) else return 0
  sum_of_lanes(by_lane, group_size)
}

// Whether the counts have gone up by the logs that the first lanes have picked.
spec fn have_picks(counts: [LaneCounts], before: [LaneCounts], picks: [Picks], lanes: Int) -> Bool {
  row_count = counts.size - 1
  before.size == counts.size and row_count <= Size.max_items() and every tag in 1..counts.size {
    every k in 0..group_size {
      counts[tag][k]
        == before[tag][k]
          + if k < lanes {
            rows_in(picks, k, row_count).count(each => each == row_count - tag)
          } else {
            0
          }
    }
  }
}

proof fn counts_some_lanes(
  before: [LaneCounts],
  counts: [LaneCounts],
  found: [List<Size>],
  slots: [u16],
  picks: [Picks],
  row: Int,
  lanes: Int,
) {
  spec row_count = counts.size - 1
  spec after = planner.with_picks(found, slots, picks, row_count, min(lanes, slots.size))

  require have_picks(counts, before, picks, slots.size),
    planner.are_fresh(slots, found),
    0 <= row < row_count,
    0 <= lanes <= group_size

  claim sum_of_lanes(counts[row_count - row], lanes) - sum_of_lanes(before[row_count - row], lanes)
    == tally(after, row) - tally(found, row)

  decreases lanes

  if lanes > 0 {
    counts_some_lanes(before, counts, found, slots, picks, row, lanes - 1)
    if lanes <= slots.size {
      earlier = planner.with_picks(found, slots, picks, row_count, lanes - 1)
      planner.picks_go_to_their_slots(found, slots, picks, row_count, lanes - 1)
      sum_with(
        earlier,
        slots[lanes - 1],
        rows_in(picks, lanes - 1, row_count),
        rows => rows.count(each => each == row),
      )
    }
  }
}

proof fn counts_a_group(
  before: [LaneCounts],
  counts: [LaneCounts],
  found: [List<Size>],
  slots: [u16],
  picks: [Picks],
) {
  spec after = planner.with_picks(found, slots, picks, counts.size - 1, slots.size)

  require have_picks(counts, before, picks, slots.size),
    planner.are_fresh(slots, found),
    slots.size <= group_size

  claim every row in 0..counts.size - 1 {
    logs_of(counts, row) - logs_of(before, row) == tally(after, row) - tally(found, row)
  }

  prove every row in 0..counts.size - 1 {
    logs_of(counts, row) - logs_of(before, row) == tally(after, row) - tally(found, row)
  } by {
    counts_some_lanes(before, counts, found, slots, picks, row, group_size)
  }
}

spec fn by_place(found: [List<Size>], section: Section) -> [List<Size>] {
  if section.slots.is_empty() { found } else { section.slots.map(slot => found.get(slot) else []) }
}

proof fn places_have_the_same_logs(
  found: [List<Size>],
  section: Section,
  flaws: BySlot,
  list: [Price],
  step_cm: StepCm,
) {
  spec plans = by_place(found, section)

  require found.size == section.starts.size,
    every slot, rows in found {
      are_best(rows, section.at(slot), flaws.at(slot), list, step_cm)
    }

  claim plans.size == section.stems.size and every place, rows in plans {
    are_best(rows, section.stems[place], flaws.at(section.slot_of(place)), list, step_cm)
  }

  claim every row in 0..list.size { tally(plans, row) == tally(found, row) }

  if not section.slots.is_empty() {
    prove every row in 0..list.size { tally(plans, row) == tally(found, row) } by {
      by_slot = found.map(rows => Int(rows.count(each => each == row)))
      order.sum_in_order(section.slots, by_slot)
      prove section.slots.map(slot => by_slot.get(slot) else 0)
        == plans.map(rows => Int(rows.count(each => each == row)))
    }
  }
}

pub spec fn value_of_counts(log_counts: [Size], list: [Price], rows: Int) -> Int {
  require rows <= log_counts.size
  decreases rows

  if rows <= 0 {
    0
  } else {
    value_of_counts(log_counts, list, rows - 1) + log_counts[rows - 1] * value_of(list, rows - 1)
  }
}

// What a plan's logs of the first rows are worth.
spec fn worth_below(list: [Price], rows: [Size], limit: Int) -> Int {
  rows.sum(row => if row < limit { value_of(list, row) } else { 0 })
}

proof fn one_more_row(list: [Price], rows: [Size], row: Int) {
  claim worth_below(list, rows, row + 1)
    == worth_below(list, rows, row) + rows.count(each => each == row) * value_of(list, row)
  decreases rows.size

  if rows.size > 0 { one_more_row(list, rows[..rows.size - 1], row) }
}

proof fn one_more_row_of_all(list: [Price], plans: [List<Size>], row: Int) {
  claim plans.sum(rows => worth_below(list, rows, row + 1))
    == plans.sum(rows => worth_below(list, rows, row)) + tally(plans, row) * value_of(list, row)
  decreases plans.size

  if plans.last() is some(rows) {
    one_more_row_of_all(list, plans[..plans.size - 1], row)
    one_more_row(list, rows, row)
  }
}

proof fn rows_add_up(log_counts: [Size], plans: [List<Size>], list: [Price], limit: Int) {
  require 0 <= limit <= log_counts.size,
    every row, count in log_counts { count == tally(plans, row) }
  claim value_of_counts(log_counts, list, limit)
    == plans.sum(rows => worth_below(list, rows, limit))
  decreases limit

  if limit > 0 {
    rows_add_up(log_counts, plans, list, limit - 1)
    one_more_row_of_all(list, plans, limit - 1)
  }
}

// The counted logs are worth the sum of the stems' best values.
pub proof fn counts_are_worth_the_best(
  log_counts: [Size],
  plans: Plans,
  store: Store,
  marks: Marks,
  from: Int,
  to: Int,
  list: [Price],
  step_cm: StepCm,
) {
  require are_counts_of(log_counts, plans, store, marks, from, to, list, step_cm)
  claim value_of_counts(log_counts, list, list.size)
    == range_list(from, to).sum(index => best_value_of(store, marks, index, list, step_cm))

  rows_add_up(log_counts, plans.rows, list, list.size)
  prove every rows in plans.rows { worth_below(list, rows, list.size) == worth(list, rows) }
}
