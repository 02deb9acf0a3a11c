// The stems, prices and checks that several of these files use.

import stems { Mark, Plan, Price, Stand, Stem, StepCm, Yield }
import ../core/plain

// The stem that most of the marks are tried on, with readings 100 cm apart.
pub const ten_meters: List<u16> = [300, 290, 280, 270, 260, 250, 240, 230, 220, 210, 200]

pub const two_marks: List<Mark> = [mark(2, 250, 260), mark(1, 0, 500)]

pub const four_stems: List<List<Mark>> = [[], [mark(1, 0, 150)], [mark(2, 0, 150)], two_marks]

pub const saw_log = Price { length_cm: 300, min_top_mm: 200, max_top_mm: 299, value: 900 }
pub const pulpwood = Price { length_cm: 200, min_top_mm: 100, max_top_mm: 299, value: 100 }

pub const saw_or_pulp: List<Price> = [
  Price { length_cm: 400, min_top_mm: 215, value: 100 },
  Price { length_cm: 300, min_top_mm: 80, max_grade: 1, value: 20 },
]

pub fn mark(grade: u8, start_cm: Int, end_cm: Int) -> Mark { Mark { start_cm, end_cm, grade } }

pub fn stand_of(step_cm: StepCm, stems: [List<u16>]) -> Stand {
  var stand = Stand.new(step_cm)
  for readings in stems { stand.add(readings) }
  stand
}

pub fn marked_stand(marks_by_stem: [List<Mark>]) -> Stand {
  var stand = Stand.new(100)
  for marked in marks_by_stem { stand.add_marked(ten_meters, marked) }
  stand
}

pub fn stem_at(stand: Stand, index: Int) -> Stem { stand.stem(index) else panic("no stem {index}") }

pub fn plan_for(
  readings: [u16],
  list: [Price],
  step_cm: StepCm = 100,
  marked: [Mark] = [],
) -> Plan {
  var stand = Stand.new(step_cm)
  if marked.is_empty() { stand.add(readings) } else { stand.add_marked(readings, marked) }
  stem_at(stand, 0).best_cuts(list)
}

// Returns the row, start, end and grade of each of the first stem's logs, and their value.
pub fn logs_of(stand: Stand, list: [Price] = saw_or_pulp) -> (List<(Size, Int, Int, u8)>, Int) {
  found = stem_at(stand, 0).best_cuts(list)
  (found.cuts.map(cut => (cut.row, cut.start_cm, cut.end_cm, cut.grade)), found.value)
}

// Visits and checks every plan, and returns the stand's total, which has to be their sum.
pub fn checked_total(stand: Stand, list: [Price], check: fn(Size, Plan)) -> Yield {
  var sum = Yield { value: 0, log_counts: List.filled(list.size, 0) }, visited = 0
  stand.each_plan(list, (index, found) => {
    expect index == visited
    check(index, found)
    visited += 1
    sum.value += found.value
    for cut in found.cuts { sum.log_counts[cut.row] += 1 }
  })

  expect visited == stand.size() and stand.total(list) == sum
  sum
}

// Judges a plan by the readings and marks themselves, with none of the package's code.
pub fn expect_valid_and_best(
  found: Plan,
  readings: [u16],
  list: [Price],
  step_cm: StepCm,
  marked: [Mark] = [],
) {
  profile = plain.thinnest_so_far(readings)
  by_step = plain.step_grades(marked, readings.size, step_cm)
  var free_from_cm = 0, value = 0
  for cut in found.cuts {
    price = list[cut.row]
    steps = plain.steps_taken(price, step_cm)
    expect cut.start_cm >= free_from_cm and cut.start_cm % step_cm == 0
    expect cut.end_cm == cut.start_cm + steps * step_cm
    end = cut.end_cm / step_cm
    expect cut.top_mm == profile[end] and plain.accepts(price, cut.top_mm)
    expect readings[cut.start_cm / step_cm..end + 1].all(reading => reading >= price.min_top_mm)
    inside = marked.filter(each => each.start_cm < cut.end_cm and each.end_cm > cut.start_cm)
    expect cut.grade == (inside.map(each => each.grade).max() else 0)
      and cut.grade <= price.max_grade
    for lower in free_from_cm / step_cm + steps..end {
      expect not plain.can_end(price, profile, by_step, step_cm, lower)
    }

    free_from_cm = cut.end_cm
    value += price.value
  }

  expect found.value == value
  expect value == plain.best_value(profile, list, step_cm, by_step)
  expect found == plain.best_plan(profile, list, step_cm, by_step)
}

pub fn expect_grades_of_two_marks(stem: Stem) {
  expect stem.grade_between(0, 200) == 1 and stem.grade_between(200, 210) == 2
  expect stem.grade_between(300, 600) == 1 and stem.grade_between(500, 1000) == 0
  expect stem.grade_between(900, 1001) is none and stem.grade_between(300, 300) is none
  expect stem.diameter_at(300) == 270 and stem.length_cm() == 1000
}

// Returns the text of the failure that a call has to end in.
pub fn message_of<E: Shown>(call: fn() fails E) -> Text {
  call() catch e { return "{e}" }
  panic("the call wasn't refused")
}
