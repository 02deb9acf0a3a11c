// The logs that `best_cuts` gives for one stem.

import sim
import stems { Cut, Mark, Plan, Price, StepCm, Yield }
import ../core/plain
import ./helpers { expect_valid_and_best, plan_for, pulpwood, saw_log, stand_of, stem_at }

const narrow_log = Price { length_cm: 300, min_top_mm: 200, max_top_mm: 299, value: 5 }

test "a saw log from the butt, and pulpwood above it" {
  expect plan_for([260, 240, 220, 200, 180, 160, 140], [saw_log, pulpwood]) == Plan {
    cuts: [
      Cut { row: 0, start_cm: 0, end_cm: 300, top_mm: 200 },
      Cut { row: 1, start_cm: 300, end_cm: 500, top_mm: 160 },
    ],
    value: 1000,
  }
}

test "a bulge can't pass a log that's too thin" {
  expect plan_for([260, 240, 199, 230], [saw_log]).cuts.is_empty()
}

test "a maximum top is judged by the stored diameter, so a bulge at the cut may exceed it" {
  expect plan_for([320, 310, 299, 340], [narrow_log])
    == Plan { cuts: [Cut { row: 0, start_cm: 0, end_cm: 300, top_mm: 299 }], value: 5 }
}

test "one low reading thins everything above it" {
  stand = stand_of(100, [[400, 120, 390, 385]])
  stem = stem_at(stand, 0)
  expect stem.diameter_at(300) == 120 and stem.best_cuts([narrow_log]).cuts.is_empty()
}

test "above a reading of 0, only a row with no minimum top gets a log" {
  stand = stand_of(100, [[300, 0, 290, 280]])
  stem = stem_at(stand, 0)
  expect stem.length_at(1) == 0 and stem.length_at(0) == 300

  any_top = Price { length_cm: 300, min_top_mm: 0, value: 7 }
  expect stem.best_cuts([any_top])
    == Plan { cuts: [Cut { row: 0, start_cm: 0, end_cm: 300, top_mm: 0 }], value: 7 }
  expect stand.total([any_top]) == Yield { value: 7, log_counts: [1] }

  some_top = Price { ..any_top, min_top_mm: 1 }
  expect stem.best_cuts([some_top]) == Plan { cuts: [], value: 0 }
  expect stand.total([some_top]) == Yield { value: 0, log_counts: [0] }
}

test "a butt that's too thick to sell is skipped, but no more of it than has to be" {
  expect plan_for([400, 380, 360, 330, 300, 299, 280], [saw_log]).cuts
    == [Cut { row: 0, start_cm: 200, end_cm: 500, top_mm: 299 }]
}

test "a log that's off the grid is cut at the next point" {
  expect plan_for([260, 240, 220, 200], [Price { ..saw_log, length_cm: 201 }]).cuts
    == [Cut { row: 0, start_cm: 0, end_cm: 300, top_mm: 200 }]
}

test "nothing is cut with no prices, prices of 0, or no length" {
  nothing = Plan { cuts: [], value: 0 }
  expect plan_for([260, 240, 220, 200], []) == nothing
  expect plan_for([260, 240, 220, 200], [Price { ..saw_log, value: 0 }]) == nothing
  expect plan_for([260], [saw_log]) == nothing
}

test "a plan is valid and the best, for marked stems" (_round: u8) {
  step_cm = u16(1 + Sim.below(10))
  readings = plain.any_readings(sim.one_of([20, 200]))
  marked = plain.any_marks(readings.size * step_cm)
  list = plain.any_prices(sim.one_of([4, 20, 50]) * step_cm, sim.one_of([3, 50_000, 4_294_967_295]))
  found = plan_for(readings, list, step_cm, marked)
  expect_valid_and_best(found, readings, list, step_cm, marked)
}

test "a plan is valid and the best, for any marks at all" (
  step_cm: StepCm,
  readings: List<u16>,
  marked: List<Mark>,
  list: List<Price>,
) {
  measured = [u16.max_value()] + readings.sorted().reversed()
  valid = marked.filter(each => 0 <= each.start_cm < each.end_cm)
  found = plan_for(measured, list, step_cm, valid)
  expect_valid_and_best(found, measured, list, step_cm, valid)
}

test "a plan is valid and the best, for stems like real ones" (_round: u8) {
  step_cm = u16(1 + Sim.below(10))
  readings = plain.any_readings(250)
  list = plain.any_prices(sim.one_of([4, 30, 60]) * step_cm, sim.one_of([3, 50_000, 4_294_967_295]))
  expect_valid_and_best(plan_for(readings, list, step_cm), readings, list, step_cm)
}

test "a plan is valid and the best, for any numbers at all" (
  step_cm: StepCm,
  butt_mm: u16,
  rest: List<u16>,
  list: List<Price>,
) {
  readings = [butt_mm] + rest.sorted().reversed()
  expect_valid_and_best(plan_for(readings, list, step_cm), readings, list, step_cm)
}
