// The proofs allow any plan that's worth the most, so only tests say which of those it is.

import stems { Price, Stand }
import ../core/plain
import ./helpers {
  checked_total, logs_of, mark, marked_stand, plan_for, saw_log, saw_or_pulp, stand_of, stem_at,
  two_marks,
}

test "of two rows that pay the same for a log, the earlier one gets it" {
  other = Price { ..saw_log, min_top_mm: 150 }
  expect plan_for([260, 240, 220, 200], [saw_log, other]).cuts.map(cut => cut.row) == [0]
  expect plan_for([260, 240, 220, 200], [other, saw_log]).cuts.map(cut => cut.row) == [0]
}

test "on a marked stem too, the earlier of two identical rows wins, and one of value 0 is never cut" {
  free = Price { length_cm: 100, min_top_mm: 0, max_grade: 255, value: 0 }
  stand = marked_stand([two_marks])
  expect logs_of(stand, [free, saw_or_pulp[1], saw_or_pulp[1]]) == logs_of(stand)
  expect logs_of(stand, []) == ([], 0)
}

test "ties are settled alike in a total, in each plan and alone, after sorting and loading" {
  shortest_cm = each(80, 160)
  list = List.filled_by(6, row => Price {
    length_cm: u16(shortest_cm + 20 * (row % 3)),
    min_top_mm: u16(100 + 20 * (row / 2)),
    max_top_mm: u16(230 - 10 * row),
    value: u32(2 + row % 3 / 2),
  })

  kinds = List.filled_by(61, kind => {
    List.filled_by(10 + kind, point => u16(270 - kind - (1 + kind % 2) * point))
  })

  expected = kinds.map(readings => plain.best_plan(readings, list, 10))
  saved = stand_of(10, List.filled_by(4200, index => kinds[index % 61])).to_bytes()
  stand = Stand.from_bytes(saved)
  total = checked_total(stand, list, (index, found) => {
    expect found == expected[index % 61]
    if index < 61 { expect stem_at(stand, index).best_cuts(list) == found }
  })

  expect total.log_counts.sum() > stand.size()
}

test "marked stems get the same logs in a total, in each plan and alone, after sorting and loading" {
  list = List.filled_by(6, row => Price {
    length_cm: u16(160 + 20 * (row % 3)),
    min_top_mm: u16(100 + 20 * (row / 2)),
    max_grade: u8(row % 4),
    value: u32(2 + row % 3 / 2),
  })

  kinds = List.filled_by(61, kind => {
    readings = List.filled_by(10 + kind, point => u16(270 - kind - (1 + kind % 2) * point))
    marked = List.filled_by(kind % 3, nth => mark(u8(1 + kind % 4), 7 * kind * nth, 8 * kind + 5))
    (readings, marked)
  })

  expected = kinds.map(((readings, marked)) => {
    plain.best_plan(readings, list, 10, plain.step_grades(marked, readings.size, 10))
  })

  var added = Stand.new(10)
  for index in 0..8300 { added.add_marked(kinds[index % 61].0, kinds[index % 61].1) }
  stand = Stand.from_bytes(added.to_bytes())
  total = checked_total(stand, list, (index, found) => {
    expect found == expected[index % 61]
    if index % 62 == 0 { expect stem_at(stand, index).best_cuts(list) == found }
  })

  expect total.log_counts.sum() > stand.size()
}
