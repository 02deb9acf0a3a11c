// `total` and `each_plan`, which have to agree with each other and with `best_cuts`.

import sim
import stems { Price, Stand, Yield }
import ../core/plain
import ./helpers {
  checked_total, expect_grades_of_two_marks, expect_valid_and_best, four_stems, marked_stand,
  pulpwood, saw_log, saw_or_pulp, stand_of, stem_at,
}

data Enough {}

test "a stem that gives thousands of logs loses none, alone or in a stand" {
  readings = List.filled_by(20_001, point => u16(290 - point / 100))
  list = [Price { ..saw_log, length_cm: each(1, 8) }, Price { ..pulpwood, length_cm: 9 }]
  stand = stand_of(1, [readings])
  alone = stem_at(stand, 0).best_cuts(list)
  expect alone.cuts.size > 2000
  expect_valid_and_best(alone, readings, list, 1)
  stand.each_plan(list, (_, found) => { expect found == alone })
  expect stand.total(list).log_counts.sum() == alone.cuts.size
}

// No claim says how large a stand may be before `total` or `each_plan` panics.
test "long stems at the highest price are planned and totaled exactly" {
  stand = stand_of(65_535, List.filled(3, List.filled(20_001, u16.max_value())))
  list = [Price { length_cm: 65_535, min_top_mm: 65_535, value: u32.max_value() }]
  value = 20_000 * Int(u32.max_value())
  stand.each_plan(list, (_, found) => {
    expect found.value == value and found.cuts.last()?.end_cm == 20_000 * 65_535
  })

  expect stand.total(list) == Yield { value: 3 * value, log_counts: [60_000] }
}

test "a stand's total, worked by hand" {
  stand = stand_of(100, [[260, 240, 220, 200, 180, 160], [150, 140, 130, 120, 110], [90, 80, 70]])
  expect stand.total([saw_log, pulpwood]) == Yield { value: 1200, log_counts: [1, 3] }
  expect stand.total([]) == Yield { value: 0, log_counts: [] }
  expect Stand.new(10).total([saw_log]) == Yield { value: 0, log_counts: [0] }
}

// Small values make many ties, which have to be settled the same way alone as in a stand.
test "a stand's total is the sum of its stems' plans" (_round: u8) {
  stand = stand_of(5, List.filled_by(Sim.below(8), _ => plain.any_readings(120)))
  list = plain.any_prices(sim.one_of([30, 250]), sim.one_of([3, 5_000_000, 4_294_967_295]))
  _ = checked_total(stand, list, (index, found) => {
    expect found == stem_at(stand, index).best_cuts(list)
  })
}

test "no stem is lost or counted twice where a stand is split into parts" {
  size = each(1023, 1024, 1025, 2049, 4095, 4096, 4097, 65_537)
  var stand = Stand.new(300)
  for index in 0..size {
    stand.add([250, if index % 3 == 0 { 200 } else { 100 }])
  }

  saw_logs = size.ceil_div(3)
  expect stand.total([saw_log, pulpwood]).log_counts == [saw_logs, size - saw_logs]

  var visited = 0
  stand.each_plan([saw_log, pulpwood], (index, found) => {
    expect index == visited and found.value == if index % 3 == 0 { 900 } else { 100 }
    visited += 1
  })

  expect visited == size
}

test "visits stop at the first that fails" {
  stand = stand_of(300, List.filled(5, [250, 200]))
  var visited = 0
  expect stand.each_plan([saw_log], (index, _) => {
    visited += 1
    if index == 2 { fail Enough {} }
  }) fails Enough {}

  expect visited == 3
}

test "the visits and the total heed marks, before saving and after" {
  added = marked_stand(four_stems)
  stand = each(added, Stand.from_bytes(added.to_bytes()))
  var values = List<Int>()
  stand.each_plan(saw_or_pulp, (index, found) => {
    expect found == stem_at(added, index).best_cuts(saw_or_pulp)
    values.push(found.value)
  })

  expect values == [200, 140, 120, 40]
  expect stand.total(saw_or_pulp) == Yield { value: 500, log_counts: [4, 5] }
  expect_grades_of_two_marks(stem_at(stand, 3))
}
