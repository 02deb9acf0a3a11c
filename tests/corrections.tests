// What `regrade` does to grades, plans, totals and saved stands.

import sim
import stems { BadStretch, NoSuchStem, Plan, Price, Stand, Yield, are_alike }
import ../core/grading { Correction }
import ../core/plain
import ./helpers {
  checked_total, logs_of, mark, marked_stand, message_of, saw_or_pulp, stand_of, stem_at,
  ten_meters, two_marks,
}

fn grades_by_step(stand: Stand, index: Int = 0) -> List<u8> {
  (stem, step_cm) = (stem_at(stand, index), stand.step_cm)
  List.filled_by(stem.length_cm() / step_cm, step => {
    stem.grade_between(step * step_cm, (step + 1) * step_cm) else panic("off the stem")
  })
}

// Returns the first stem's grades by step, and its value, which saving and loading mustn't change.
fn grades_and_value(stand: Stand) -> (List<u8>, Int) {
  loaded = Stand.from_bytes(stand.to_bytes())
  grades = grades_by_step(stand)
  expect grades_by_step(loaded) == grades and logs_of(loaded) == logs_of(stand)
  (grades, logs_of(stand).1)
}

// The ten steps' grades, of which those that aren't given are 0.
fn from_butt(grades: [u8]) -> List<u8> { concat([grades, List.filled(10 - grades.size, u8(0))]) }

// A stem as the plain versions see it.
data PlainStem { profile: List<u16>, grades: List<u8> }

fn expect_same_stems(stand: Stand, stems: [PlainStem], list: [Price]) {
  expect stand.size() == stems.size
  _ = checked_total(stand, list, (index, found) => {
    (stem, expected) = (stem_at(stand, index), stems[index])
    expect grades_by_step(stand, index) == expected.grades
    for point, mm in expected.profile { expect stem.diameter_at(point * stand.step_cm) == mm }
    expect found == plain.best_plan(expected.profile, list, stand.step_cm, expected.grades)
    expect found == stem.best_cuts(list)
  })
}

test "a worse grade counts for the steps that it reaches into, and not beyond the last reading" {
  var stand = stand_of(100, [ten_meters])
  saved = stand.to_bytes()
  expect logs_of(stand).1 == 200
  stand.regrade(0, 1000, 1100, 2)
  expect stand.to_bytes() == saved

  stand.regrade(0, 0, 150, 1)
  stem = stem_at(stand, 0)
  expect stem.grade_between(150, 200) == 1 and stem.grade_between(200, 1000) == 0
  expect logs_of(stand) == ([(1, 0, 300, 1), (0, 300, 700, 0), (1, 700, 1000, 0)], 140)
  expect stem.diameter_at(100) == 290
}

test "the later correction stands, and a stand that's sound again saves as if it never had marks" {
  var stand = marked_stand([[mark(2, 0, 200)]])
  expect logs_of(stand).1 == 120
  stand.regrade(0, 0, 200, 1)
  expect logs_of(stand) == ([(1, 0, 300, 1), (0, 300, 700, 0), (1, 700, 1000, 0)], 140)
  stand.regrade(0, 0, 200, 0)
  expect logs_of(stand) == ([(0, 0, 400, 0), (0, 400, 800, 0)], 200)
  expect stand.to_bytes() == stand_of(100, [ten_meters]).to_bytes()
}

test "a correction in the middle of a mark leaves both its ends" {
  var stand = marked_stand([[mark(1, 0, 1000)]])
  expect logs_of(stand).1 == 60
  stand.regrade(0, 300, 700, 0)
  expect logs_of(stand) == ([(1, 0, 300, 1), (0, 300, 700, 0), (1, 700, 1000, 1)], 140)
}

test "a correction replaces all the marks that overlap there" {
  var stand = marked_stand([[mark(1, 0, 500), mark(2, 200, 300)]])
  expect logs_of(stand).1 == 40
  stand.regrade(0, 100, 400, 1)
  stand.regrade(0, 950, 5000, 3)
  expect grades_by_step(stand) == [1, 1, 1, 1, 1, 0, 0, 0, 0, 3]
  expect logs_of(stand) == ([(1, 0, 300, 1), (1, 300, 600, 1), (1, 600, 900, 0)], 60)
  stand.regrade(0, 0, 5000, 0)
  expect logs_of(stand).1 == 200
}

test "rot stays in a step that a correction only passes part of" {
  (start_cm, end_cm, first, second) =
    each((0, 150, 0, 2), (50, 200, 2, 0), (99, 101, 2, 2), (150, 160, 2, 2))
  var stand = marked_stand([[mark(2, 0, 200)]])
  stand.regrade(0, start_cm, end_cm, 0)
  expect grades_and_value(stand) == (from_butt([u8(first), u8(second)]), 120)
}

test "rot goes from the steps that a correction wholly covers" {
  var stand = marked_stand([[mark(2, 0, 200)]])
  stand.regrade(0, 0, 200, 0)
  expect grades_and_value(stand) == (from_butt([]), 200)
  expect stand.to_bytes() == stand_of(100, [ten_meters]).to_bytes()
}

test "two corrections that each cover half a step don't clear it" {
  var stand = marked_stand([[mark(2, 160, 190)]])
  stand.regrade(0, 100, 150, 0)
  expect grades_and_value(stand) == (from_butt([0, 2]), 120)
  stand.regrade(0, 150, 200, 0)
  expect grades_and_value(stand) == (from_butt([0, 2]), 120)
  stand.regrade(0, 50, 250, 0)
  expect grades_and_value(stand) == (from_butt([]), 200)
}

test "a step that's partly covered gets the worse of its old grade and the new one" {
  var stand = marked_stand([[mark(3, 0, 200), mark(1, 200, 600)]])
  expect logs_of(stand).1 == 40
  stand.regrade(0, 150, 750, 2)
  expect grades_and_value(stand) == ([3, 3, 2, 2, 2, 2, 2, 2, 0, 0], 0)
  stand.regrade(0, 250, 5000, 0)
  expect grades_and_value(stand) == (from_butt([3, 3, 2]), 120)
  expect logs_of(stand).0 == [(0, 300, 700, 0), (1, 700, 1000, 0)]
}

test "a correction with a mark's own ends only clears it if they're on the grid" {
  var stand = marked_stand([[mark(1, 0, 150), mark(2, 900, 1000)]])
  stand.regrade(0, 0, 150, 0)
  stand.regrade(0, 950, 5000, 0)
  expect grades_and_value(stand).0 == [0, 1, 0, 0, 0, 0, 0, 0, 0, 2]
  stand.regrade(0, 0, 200, 0)
  stand.regrade(0, 900, 1001, 0)
  expect stand.to_bytes() == stand_of(100, [ten_meters]).to_bytes()
}

test "a correction is refused for its stem and then for its stretch, and changes nothing" {
  var stand = marked_stand([each([], two_marks)])
  saved = stand.to_bytes()
  bad_stretches = [(-1, 50), (300, 300), (300, 200), (2000, 2000), (Int.min_value(), 50)]
  for index in [1, -1, Int.min_value(), Int.max_value()] {
    for (start_cm, end_cm) in [(0, 100), (300, 200)] {
      expect stand.regrade(index, start_cm, end_cm, 3) fails NoSuchStem { index }
      expect stand.to_bytes() == saved
    }
  }

  for (start_cm, end_cm) in bad_stretches {
    expect stand.regrade(0, start_cm, end_cm, 3) fails BadStretch {}
    expect stand.to_bytes() == saved
  }

  var empty = Stand.new(100)
  expect empty.regrade(0, 0, 100, 1) fails NoSuchStem { index: 0 }
}

test "a correction that's refused gets a message that says why" {
  var stand = stand_of(100, [ten_meters])
  expect message_of(() => stand.regrade(5, 0, 100, 1)) == "the stand has no stem 5"
  expect message_of(() => stand.regrade(0, 300, 200, 1))
    == "the stretch starts below 0, or doesn't end above its start"
}

test "a correction may run to any length, and does nothing to a stem with one reading" {
  var stand = marked_stand([two_marks])
  stand.add([300])
  saved = stand.to_bytes()
  stand.regrade(1, 0, Int.max_value(), 255)
  stand.regrade(0, Int.max_value() - 1, Int.max_value(), 255)
  expect stand.to_bytes() == saved

  stand.regrade(0, 899, Int.max_value(), 255)
  stand.regrade(0, 299, 301, 0)
  expect grades_by_step(stand) == [1, 1, 2, 1, 1, 0, 0, 0, 255, 255]
  stand.regrade(0, 199, 401, 0)
  expect grades_by_step(stand) == [1, 1, 0, 0, 1, 0, 0, 0, 255, 255]
}

test "a loaded stand can be corrected, added to and saved again" {
  added = marked_stand([[], [mark(2, 0, 200)], [mark(1, 0, 1000)]])
  var corrected = Stand.from_bytes(added.to_bytes())
  corrected.regrade(2, 300, 700, 0)
  corrected.regrade(0, 0, 150, 1)
  corrected.add_marked(ten_meters, [mark(1, 0, 1000)])

  stand = each(corrected, Stand.from_bytes(corrected.to_bytes()))
  var visits = List<(Size, Int)>()
  stand.each_plan(saw_or_pulp, (index, found) => visits.push((index, found.value)))
  expect visits == [(0, 140), (1, 120), (2, 140), (3, 60)]
  expect stand.total(saw_or_pulp) == Yield { value: 460, log_counts: [3, 8] }
}

test "a corrected stand and its copy are corrected apart" {
  var original = stand_of(100, [ten_meters])
  original.regrade(0, 0, 200, 2)
  var copied = copy original
  original.regrade(0, 400, 500, 2)
  expect copied.total(saw_or_pulp).value == 120
  copied.regrade(0, 0, 200, 0)
  expect copied.total(saw_or_pulp).value == 200
  expect logs_of(original) == ([(1, 500, 800, 0)], 20)
}

test "corrected stems are saved in order among the others, and a repeat changes no byte" {
  overlapping = [mark(1, 0, 500), mark(2, 200, 300)]
  var stand = marked_stand([[], overlapping, overlapping])
  stand.regrade(2, 900, 1000, 3)
  stand.regrade(0, 0, 100, 1)
  saved = stand.to_bytes()
  expect saved.size == 112 and saved[4] == 3 and saved.le64(15) == 28

  // Each is a stem, a start, an end and a grade. Only a corrected stem's no longer overlap.
  records: List<List<u8>> = [
    [0, 0, 1, 1],
    [1, 0, 5, 1],
    [1, 2, 3, 2],
    [2, 0, 2, 1],
    [2, 2, 3, 2],
    [2, 3, 5, 1],
    [2, 9, 10, 3],
  ]

  expect saved[23..51] == records.flat_map(record => record)

  stand.regrade(2, 900, 1000, 3)
  stand.regrade(0, 0, 100, 1)
  expect stand.to_bytes() == saved and Stand.from_bytes(saved).to_bytes() == saved
}

// The middle stem has room for so many logs that `each_plan` plans it by itself.
test "a visit heeds a correction to a long stem between short ones" {
  var stand = stand_of(1, [5, 10_001, 5].map(size => List.filled(size, u16(300))))
  list = [Price { length_cm: 2, min_top_mm: 0, value: 1 }]
  stand.regrade(1, 5001, 5002, 1)

  var plans = List<Plan>()
  stand.each_plan(list, (_, found) => plans.push(found))
  expect plans.map(found => found.value) == [2, 4999, 2]
  expect plans[1].cuts[2499..2501].map(cut => (cut.start_cm, cut.end_cm))
    == [(4998, 5000), (5002, 5004)]
  expect stand.total(list) == Yield { value: 5003, log_counts: [5003] }
}

test "grades, plans and totals follow any series of additions, corrections and loads" (_round: u8) {
  step_cm = u16(1 + Sim.below(4))
  list = plain.any_prices(sim.one_of([4, 20]) * step_cm, sim.one_of([3, 50_000]))
  var stand = Stand.new(step_cm), stems = List<PlainStem>()
  for _ in 0..10 {
    if stems.is_empty() or Sim.below(4) == 0 {
      readings = plain.any_readings(40)
      marked = plain.any_marks(readings.size * step_cm)
      stand.add_marked(readings, marked)
      grades = plain.step_grades(marked, readings.size, step_cm)
      stems.push(PlainStem { profile: plain.thinnest_so_far(readings), grades })
    }

    index = Sim.below(stems.size)
    for correction in plain.any_corrections(stems[index].grades.size * step_cm) {
      stand.regrade(index, correction.start_cm, correction.end_cm, correction.grade)
      stems[index].grades = plain.corrected(stems[index].grades, correction, step_cm)
    }

    expect_same_stems(stand, stems, list)
    loaded = Stand.from_bytes(stand.to_bytes())
    expect are_alike(loaded, stand)
    if Sim.below(3) == 0 { stand = loaded }
  }

  // The stand becomes sound a step at a time, in no order.
  for index, stem in stems {
    var steps = List.filled_by(stem.grades.size, step => step)
    while not steps.is_empty() {
      start_cm = steps.swap_remove(Sim.below(steps.size)) * step_cm
      stand.regrade(index, start_cm, start_cm + step_cm + Sim.below(step_cm), 0)
    }
  }

  expect stand.to_bytes() == stand_of(step_cm, stems.map(stem => stem.profile)).to_bytes()
}

test "no log has wood that was last found worse than its row accepts" (_round: u8) {
  step_cm = u16(1 + Sim.below(6))
  readings = plain.any_readings(20)
  length_cm = (readings.size - 1) * step_cm
  marked = plain.any_marks(length_cm)
  list = plain.any_prices(4 * step_cm, 1000)
  var stand = Stand.new(step_cm), by_cm = plain.step_grades(marked, length_cm + 1, 1)
  stand.add_marked(readings, marked)
  for found in plain.any_corrections(length_cm) {
    stand.regrade(0, found.start_cm, found.end_cm, found.grade)
    for cm in found.start_cm..min(found.end_cm, length_cm) { by_cm[cm] = found.grade }
    for cut in stem_at(stand, 0).best_cuts(list).cuts {
      expect by_cm[cut.start_cm..cut.end_cm].all(grade => grade <= list[cut.row].max_grade)
    }
  }
}

// A full section's stems have been moved, and these differ in length.
test "a correction finds its own stem in a stand of several sections" {
  list = [Price { length_cm: 800, min_top_mm: 0, value: 3 }]
  var stems = List.filled_by(4200, index => {
    PlainStem { profile: ten_meters[..11 - index % 4], grades: List.filled(10 - index % 4, 0) }
  })

  var stand = stand_of(100, stems.map(stem => stem.profile))
  for index in [4199, 0, 4096, 4095, 1, 2002] {
    stand.regrade(index, 750, 5000, 1)
    stems[index].grades = plain.corrected(
      stems[index].grades,
      Correction { start_cm: 750, end_cm: 5000, grade: 1 },
      100,
    )
  }

  expect_same_stems(stand, stems, list)
  expect are_alike(Stand.from_bytes(stand.to_bytes()), stand)
}
