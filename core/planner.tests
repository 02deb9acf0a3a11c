import sim
import ./grading { Mark }
import ./marks { Marks }
import ./plain
import ./prices { Price }
import ./store { Store }

// Returns each stem's rows from the top down, and how many stems were searched in a group with
// others.
fn rows_by_stem(
  stems: [List<u16>],
  list: [Price],
  step_cm: u16,
  marks_by_stem: [List<Mark>] = [],
) -> (List<List<Size>>, Int) {
  var store = Store.new(), marked = Marks.new()
  for readings in stems { store.add(readings) }
  for index, its_marks in marks_by_stem {
    marked.add(index, stems[index].size - 1, step_cm, its_marks)
  }

  planner = Planner.new(prices.bands(list, step_cm), store.max_length)

  var found = List.filled(stems.size, List<Size>()), grouped = 0, chooser = Chooser.new(planner)
  section = store.section(0)
  flaws = marked.by_slot(section, 0, section.size())
  chooser.start(planner, section, flaws, section.slots_of(0, section.size()))
  while not chooser.is_done() {
    chooser.choose_next(planner, section, flaws)
    (places, picks) = (chooser.slots(), chooser.picks[..])
    if places.size > 1 and not picks.is_empty() { grouped += places.size }
    for lane, place in places {
      found[place].extend(
        picks.map(tags => Size(list.size - tags[lane])).filter(row => row < list.size)
      )
    }
  }

  (found, grouped)
}

fn expect_same_as_plain(stems: [List<u16>], list: [Price], step_cm: u16) {
  (found, _) = rows_by_stem(stems, list, step_cm)
  for index, readings in stems {
    expected = plain.best_plan(plain.thinnest_so_far(readings), list, step_cm)
    expect found[index].reversed() == expected.cuts.map(cut => cut.row)
  }
}

fn any_stems(max_points: Int) -> List<List<u16>> {
  List.filled_by(1 + Sim.below(36), _ => plain.any_readings(max_points))
}

test "groups get the plain search's logs, from rows that overlap and tie" (_round: u8) {
  list = plain.any_prices(sim.one_of([20, 60]), sim.one_of([3, 1000, 3_000_000]))
  expect_same_as_plain(any_stems(120), list.map(price => longer(price, 7)), 1)
}

fn longer(price: Price, more_cm: u16) -> Price {
  Price { ..price, length_cm: price.length_cm + more_cm }
}

test "groups get the plain search's logs, from a mill's classes" (_round: u8) {
  expect_same_as_plain(any_stems(100), plain.any_classes(1), 1)
}

test "groups on a long stride get the plain search's logs" (_round: u8) {
  stride = sim.one_of([2, 3, 5])
  list = if Sim.below(2) == 0 {
    plain.any_classes(stride)
  } else {
    plain.any_prices(12, sim.one_of([2, 1000]))
      .map(price => Price { ..price, length_cm: u16(stride * (7 + price.length_cm)) })
  }

  expect_same_as_plain(any_stems(60 * stride), list, 1)
}

// A few rows that pay nearly the same, in classes a millimeter or two wide, so that most stems have
// several best plans, and one cell often has several bands.
test "groups on any stride settle ties as the plain search does" (_round: u8) {
  stride = each(2, 3, 4, 7)
  list = List.filled_by(2 + Sim.below(6), _ => {
    min_top_mm = u16(Sim.below(6))
    Price {
      length_cm: u16(stride * (8 + Sim.below(3))),
      min_top_mm,
      max_top_mm: min_top_mm + u16(Sim.below(4)),
      value: u32(1 + Sim.below(2)),
    }
  })

  stems = List.filled_by(32, _ => {
    var last_points = List<Int>(), point = 7 * stride
    for _ in 0..7 {
      point += Sim.below(sim.one_of([2, 3 * stride, 10 * stride]))
      last_points.push(point)
    }

    stem_of(List.filled_by(7, run => (6 - run, last_points[run])))
  })

  expect_same_as_plain(stems, list, 1)
}

// Each pair gives a diameter and the last point that has it.
fn stem_of(runs: [(Int, Int)]) -> List<u16> {
  var readings = List<u16>()
  for (diameter_mm, last_point) in runs { readings.grow_to(last_point + 1, u16(diameter_mm)) }
  readings
}

test "two logs that fit in cells, but not on the grid" {
  list = [Price { length_cm: 40, min_top_mm: 100, max_top_mm: 199, value: 5 }]
  stems = [stem_of([(200, 42), (150, 82)]), stem_of([(200, 42), (150, 83)])]
  expect rows_by_stem(stems, list, 1).0 == [[0], [0, 0]]
}

test "a cell that has three bands, of which the thinnest pays most" {
  list = [
    Price { length_cm: 40, min_top_mm: 200, value: 2 },
    Price { length_cm: 40, min_top_mm: 150, max_top_mm: 199, value: 1 },
    Price { length_cm: 40, min_top_mm: 100, max_top_mm: 149, value: 9 },
  ]

  expect rows_by_stem([stem_of([(200, 40), (150, 41), (100, 43)])], list, 1).0 == [[2]]
}

test "a shorter log that pays the same wins, though its cell has a band where it isn't sold" {
  list = [
    Price { length_cm: 50, min_top_mm: 50, max_top_mm: 199, value: 7 },
    Price { length_cm: 40, min_top_mm: 100, max_top_mm: 199, value: 7 },
    Price { length_cm: 40, min_top_mm: 0, max_top_mm: 49, value: 20 },
  ]

  expect rows_by_stem([stem_of([(150, 51), (90, 60), (40, 91)])], list, 1).0 == [[2, 1]]
}

const log = Price { length_cm: 8, min_top_mm: 0, value: 5 }

test "a list is searched in groups unless it has a short log, a huge value or many lengths" {
  stems = [List.filled(30, u16(100)), List.filled(20, u16(100))]
  by_length = List.filled_by(65, row => Price { ..log, length_cm: u16(8 + row) })
  expect rows_by_stem(stems, [log], 1) == ([[0, 0, 0], [0, 0]], 2)
  expect rows_by_stem(stems, by_length[..64], 1) == ([[0, 0, 0], [0, 0]], 2)
  expect rows_by_stem(stems, by_length, 1) == ([[0, 0, 0], [0, 0]], 0)
  expect rows_by_stem(stems, [Price { ..log, length_cm: 7 }], 1) == ([[0, 0, 0, 0], [0, 0]], 0)
  expect rows_by_stem(stems, [Price { ..log, value: 1 << 29 }], 1) == ([[0, 0, 0], [0, 0]], 0)
}

test "only the stems with flaws are taken out of the groups" {
  stems = List.filled(4, List.filled(30, u16(100)))
  rot = Mark { start_cm: 0, end_cm: 10, grade: 1 }
  expect rows_by_stem(stems, [log], 1, [[], [rot], [Mark { ..rot, grade: 0 }], []])
    == ([[0, 0, 0], [0, 0], [0, 0, 0], [0, 0, 0]], 3)
}

test "stems with and without marks get the plain search's logs, on any stride" (_round: u8) {
  stride = sim.one_of([1, 2, 3])
  list = plain.any_prices(12, sim.one_of([2, 1000]))
    .map(price => Price { ..price, length_cm: u16(stride * (7 + price.length_cm)) })

  stems = any_stems(50 * stride)
  marks_by_stem = stems.map(readings => plain.any_marks(readings.size))
  (found, _) = rows_by_stem(stems, list, 1, marks_by_stem)
  for index, readings in stems {
    by_step = plain.step_grades(marks_by_stem[index], readings.size, 1)
    expected = plain.best_plan(plain.thinnest_so_far(readings), list, 1, by_step)
    expect found[index].reversed() == expected.cuts.map(cut => cut.row)
  }
}

test "a list whose lengths have a common factor is tried on that stride first" {
  list = [Price { ..log, length_cm: 310 }, Price { ..log, length_cm: 340 }]
  strides = Planner.new(prices.bands(list, 2), 1000).by_stride.map(tables => tables.divider.stride)
  expect strides == [5, 1]
}

test "stems on each side of the longest that a group takes" {
  steps = each(31_744, 31_745)
  (found, grouped) = rows_by_stem([List.filled(steps + 1, u16(100)), [100]], [log], 1)
  expect found == [List.filled(3968, 0), []] and grouped == if steps == 31_744 { 2 } else { 0 }
}

test "stems of every length, up to and past what a group's keys can hold" {
  list = [Price { ..log, value: 50_000_000 }]
  for steps in 0..100 {
    (found, _) = rows_by_stem([List.filled(steps + 1, u16(100))], list, 1)
    expect found[0].size == steps / 8
  }
}
