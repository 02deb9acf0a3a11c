// The grades that marks give a stem, and the logs that are cut around them.

import sim
import stems { BadMark, Cut, NoReadings, Price, Stand }
import ../core/plain
import ./helpers {
  expect_grades_of_two_marks, logs_of, mark, marked_stand, message_of, plan_for, saw_or_pulp,
  stem_at, ten_meters, two_marks,
}

test "a stretch has the worst grade of the steps that it reaches into" {
  stand = marked_stand([[], two_marks, []])
  expect_grades_of_two_marks(stem_at(stand, 1))
  expect stem_at(stand, each(0, 2)).grade_between(0, 1000) == 0
}

test "a stretch that runs backward or off the stem has no grade" {
  stand = marked_stand([[mark(255, 0, Int.max_value())]])
  stem = stem_at(stand, 0)
  expect stem.grade_between(999, 1000) == 255
  expect stem.grade_between(each(Int.min_value(), -1, 201, Int.max_value()), 200) is none
  expect stem.grade_between(200, each(Int.min_value(), 199, 1001, Int.max_value())) is none
}

test "a stem with a bad mark is refused for the first, and the stand stays as it was" {
  var stand = marked_stand([two_marks])
  saved = stand.to_bytes()
  marked = [mark(1, 0, 100), mark(1, 300, 300), mark(1, -1, 50)]
  expect stand.add_marked(ten_meters, marked) fails BadMark { position: 1 }
  expect stand.add_marked(ten_meters, marked[2..]) fails BadMark { position: 0 }
  expect stand.add_marked(ten_meters, [mark(1, 300, 200)]) fails BadMark { position: 0 }
  expect stand.add_marked(ten_meters, [mark(0, 2000, 2000)]) fails BadMark { position: 0 }
  expect stand.add_marked([], marked) fails NoReadings {}
  expect stand.size() == 1 and stand.to_bytes() == saved

  stand.add(ten_meters)
  expect stem_at(stand, 1).grade_between(0, 1000) == 0
}

test "a stem that's refused gets a message that says why" {
  var stand = Stand.new(100)
  expect message_of(() => stand.add([])) == "a stem needs at least one diameter"
  expect message_of(() => stand.add_marked(ten_meters, [mark(1, 0, 100), mark(1, 300, 300)]))
    == "mark 1 starts below 0, or doesn't end above its start"
}

test "every stretch has the grade that its own stem's marks give it" (_round: u8) {
  step_cm = u16(1 + Sim.below(3))
  stems = List.filled_by(4, _ => {
    readings = plain.any_readings(8)
    (readings, plain.any_marks((readings.size - 1) * step_cm))
  })

  var stand = Stand.new(step_cm)
  for (readings, marked) in stems { stand.add_marked(readings, marked) }
  for index, (readings, marked) in stems {
    by_step = plain.step_grades(marked, readings.size, step_cm)
    by_cm = by_step.flat_map(grade => List.filled(step_cm, grade))
    for end_cm in 0..=by_cm.size {
      for start_cm in 0..=end_cm {
        expect stem_at(stand, index).grade_between(start_cm, end_cm)
          == by_cm[start_cm..end_cm].max()
      }
    }
  }
}

test "a marked butt goes to a row that accepts it, or else is skipped" {
  expect logs_of(marked_stand([[]])) == ([(0, 0, 400, 0), (0, 400, 800, 0)], 200)
  expect logs_of(marked_stand([[mark(1, 0, 150)]]))
    == ([(1, 0, 300, 1), (0, 300, 700, 0), (1, 700, 1000, 0)], 140)
  expect logs_of(marked_stand([[mark(2, 0, 150)]])) == ([(0, 200, 600, 0), (1, 600, 900, 0)], 120)

  any_grade = saw_or_pulp.map(price => Price { ..price, max_grade: 255 })
  expect logs_of(marked_stand([[mark(2, 0, 150)]]), any_grade)
    == ([(0, 0, 400, 2), (0, 400, 800, 0)], 200)
}

test "a mark spoils the steps that it reaches into, and not those that it touches" {
  expect logs_of(marked_stand([[mark(1, 410, 430)]]))
    == ([(0, 0, 400, 0), (1, 400, 700, 1), (1, 700, 1000, 0)], 140)
  expect logs_of(marked_stand([[each(mark(2, 800, 5000), mark(2, 1000, 1100))]]))
    == logs_of(marked_stand([[]]))

  (logs, value) = logs_of(marked_stand([[mark(2, 799, 5000)]]))
  expect logs.map(log => log.0).sorted() == [0, 1] and value == 120
}

test "where marks overlap, the worst counts" {
  expect logs_of(marked_stand([each(two_marks, two_marks.reversed())]))
    == ([(1, 300, 600, 1), (1, 600, 900, 0)], 40)
}

test "a log skips both wood that's too thick and wood that's marked" {
  list = [Price { length_cm: 200, min_top_mm: 200, max_top_mm: 265, value: 5 }]
  expect logs_of(marked_stand([[mark(1, 250, 260)]]), list)
    == ([(0, 300, 500, 0), (0, 500, 700, 0), (0, 700, 900, 0)], 15)
}

test "a longer log that pays less is cut where only its row accepts the wood" {
  list = [
    Price { length_cm: 200, min_top_mm: 0, value: 50 },
    Price { length_cm: 300, min_top_mm: 0, max_grade: 1, value: 10 },
  ]

  expect logs_of(marked_stand([[mark(1, 0, 1000)]]), list)
    == ([(1, 0, 300, 1), (1, 300, 600, 1), (1, 600, 900, 1)], 30)
}

test "a log's grade includes the wood that rounds it up to the grid" {
  list = [Price { length_cm: 901, min_top_mm: 0, max_grade: 3, value: 1 }]
  expect logs_of(marked_stand([[mark(3, 950, 951)]]), list) == ([(0, 0, 1000, 3)], 1)
  expect logs_of(marked_stand([[mark(4, 950, 951)]]), list) == ([], 0)
}

test "marks change no log if every row accepts any grade" (_round: u8) {
  readings = plain.any_readings(150)
  list = plain.any_prices(30, 3).map(price => Price { ..price, max_grade: 255 })
  found = plan_for(readings, list, 1, plain.any_marks(readings.size))
  expect found.cuts.map(cut => Cut { ..cut, grade: 0 }) == plan_for(readings, list, 1).cuts
}
