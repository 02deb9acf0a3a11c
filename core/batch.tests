import sim
import ./grading { Mark }
import ./plain

data Enough {}

test "the plans, their order and where they stop don't depend on the limits" (_round: u8) {
  stems = List.filled_by(Sim.below(40), _ => plain.any_readings(sim.one_of([3, 80])))
  extra_cm: u16 = sim.one_of([0, 7])
  list = plain.any_prices(12, sim.one_of([3, 1000]))
    .map(price => Price { ..price, length_cm: price.length_cm + extra_cm })

  is_marked = each(false, true)
  marks_by_stem = stems.map(readings => if is_marked { plain.any_marks(readings.size) } else { [] })
  var store = Store.new(), marked = Marks.new()
  for index, readings in stems {
    store.add(readings)
    marked.add(index, readings.size - 1, 1, marks_by_stem[index])
  }

  last = Sim.below(2 * stems.size + 1)

  // Limits this small put every kind of piece, and several rounds, in a stand of a few stems.
  stem_logs: u32 = sim.one_of([0, 2, 5, 100])
  piece_logs: u32 = sim.one_of([0, 3, 10, 200])
  var visited = 0, has_failed = false
  each_plan(store, marked, list, 1, (index, found) => {
    expect index == visited
    by_step = plain.step_grades(marks_by_stem[index], stems[index].size, 1)
    expect found == plain.best_plan(plain.thinnest_so_far(stems[index]), list, 1, by_step)
    visited += 1
    if index == last { fail Enough {} }
  }, stem_logs, piece_logs) catch Enough(_) {
    has_failed = true
  }

  expect visited == min(last + 1, stems.size) and has_failed == (last < stems.size)
}

test "each stem gets its own plan where pieces divide a sorted section" {
  list = [Price { length_cm: each(1, 8), min_top_mm: 100, value: 3 }]
  kinds = List.filled_by(37, kind => List.filled_by(1 + kind * 11 % 37, point => u16(130 - point)))
  grade: u8 = each(0, 1)
  marks_by_kind = List.filled_by(37, kind => {
    List.filled_by(kind % 3, nth => Mark {
      start_cm: 9 * nth + kind % 5,
      end_cm: 9 * nth + 6,
      grade,
    })
  })

  expected = List.filled_by(37, kind => {
    plain.best_plan(
      kinds[kind],
      list,
      1,
      plain.step_grades(marks_by_kind[kind], kinds[kind].size, 1),
    )
  })

  var store = Store.new(), marked = Marks.new(), visited = 0
  for index in 0..4200 {
    store.add(kinds[index % 37])
    marked.add(index, kinds[index % 37].size - 1, 1, marks_by_kind[index % 37])
  }

  each_plan(store, marked, list, 1, (index, found) => {
    expect index == visited and found == expected[index % 37]
    visited += 1
  }, stem_logs: 35, piece_logs: 500)

  expect visited == 4200
}
