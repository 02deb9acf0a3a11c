// Slow and obvious versions of the search, and inputs to compare them on. These are written from
// the spec's words, and call none of the package's code.
import sim
import ./grading { Correction, Mark }
import ./plan { Cut, Plan }
import ./prices { Price }

pub fn thinnest_so_far(readings: [u16]) -> List<u16> {
  var profile = List<u16>()
  for reading in readings { profile.push(min(reading, profile.last() else reading)) }
  profile
}

// Returns each step's grade, which is the worst of the marks that reach into it.
pub fn step_grades(marks: [Mark], points: Int, step_cm: Int) -> List<u8> {
  List.filled_by(points - 1, step => {
    inside =
      marks.filter(mark => mark.start_cm < (step + 1) * step_cm and mark.end_cm > step * step_cm)
    inside.map(mark => mark.grade).max() else 0
  })
}

// Returns each step's grade after a correction. A step that it wholly covers gets the new grade,
// and one that it only partly covers gets the worse of the two.
pub fn corrected(grades: [u8], correction: Correction, step_cm: Int) -> List<u8> {
  List.filled_by(grades.size, step => {
    covered_cm =
      min(correction.end_cm, (step + 1) * step_cm) - max(correction.start_cm, step * step_cm)
    if covered_cm == step_cm {
      correction.grade
    } else if covered_cm > 0 {
      max(correction.grade, grades[step])
    } else {
      grades[step]
    }
  })
}

pub fn steps_taken(price: Price, step_cm: Int) -> Int { (price.length_cm + step_cm - 1) / step_cm }

pub fn accepts(price: Price, top_mm: u16) -> Bool { price.min_top_mm <= top_mm <= price.max_top_mm }

// The worst of the steps from..to. A stem without marks needs no grades.
pub fn grade_of(grades: [u8], from: Int, to: Int) -> u8 {
  if grades.is_empty() { 0 } else { grades[from..to].max() else panic("a log has a step") }
}

// Whether a row takes the log that ends at a point.
pub fn can_end(price: Price, profile: [u16], grades: [u8], step_cm: Int, end: Int) -> Bool {
  start = end - steps_taken(price, step_cm)
  start >= 0
    and end < profile.size
    and accepts(price, profile[end])
    and grade_of(grades, start, end) <= price.max_grade
}

// Tries every way to cut the profile from `start` up, so it's only for very short stems.
pub fn best_of_all_ways(
  profile: [u16],
  list: [Price],
  step_cm: Int,
  grades: [u8],
  start: Int = 0,
) -> Int {
  if start >= profile.size { return 0 }
  var best = best_of_all_ways(profile, list, step_cm, grades, start + 1)
  for price in list {
    end = start + steps_taken(price, step_cm)
    if can_end(price, profile, grades, step_cm, end) {
      best = max(best, price.value + best_of_all_ways(profile, list, step_cm, grades, end))
    }
  }

  best
}

// The same, but remembers the answer for each start.
pub fn best_value(profile: [u16], list: [Price], step_cm: Int, grades: [u8] = []) -> Int {
  var from = List.filled(profile.size + 1, 0)
  for start in reverse 0..profile.size {
    from[start] = from[start + 1]
    for price in list {
      end = start + steps_taken(price, step_cm)
      if can_end(price, profile, grades, step_cm, end) {
        from[start] = max(from[start], price.value + from[end])
      }
    }
  }

  from[0]
}

// Returns the one plan that the package has to give, of all those that are worth the most. From the
// top down, each log is of the earliest row that can end a best plan. A log doesn't count where one
// that's no longer pays as much, and on a stem with any bad wood, has a row for the same grade.
pub fn best_plan(profile: [u16], list: [Price], step_cm: Int, grades: [u8] = []) -> Plan {
  steps = list.map(price => steps_taken(price, step_cm))
  is_sound = grades.all(grade => grade == 0)
  kinds = list.map(price => if is_sound { 0 } else { Int(price.max_grade) })
  by_length = List
    .filled_by(list.size, row => row)
    .sorted_by(row => (kinds[row], steps[row], -Int(list[row].value)))

  var best = List.filled(profile.size, 0), top_rows = List.filled(profile.size, 0)
  for end in 1..profile.size {
    (best[end], top_rows[end]) = (best[end - 1], top_rows[end - 1])
    var most_paid = 0, kind = 0
    for row in by_length {
      if kinds[row] != kind { (most_paid, kind) = (0, kinds[row]) }
      if list[row].value <= most_paid or not can_end(list[row], profile, grades, step_cm, end) {
        continue
      }

      most_paid = list[row].value
      value = best[end - steps[row]] + most_paid
      if value > best[end] or (value == best[end] and row < top_rows[end]) {
        (best[end], top_rows[end]) = (value, row)
      }
    }
  }

  var rows = List<Size>(), point = profile.size - 1
  while best[point] > 0 {
    row = top_rows[point]
    rows.push(row)
    while not can_end(list[row], profile, grades, step_cm, point) { point -= 1 }
    point -= steps[row]
  }

  var cuts = List<Cut>(), top = 0
  for row in reverse rows {
    top += steps[row]
    while not can_end(list[row], profile, grades, step_cm, top) { top += 1 }
    start = top - steps[row]
    grade = grade_of(grades, start, top)
    cuts.push(Cut {
      row,
      start_cm: start * step_cm,
      end_cm: top * step_cm,
      top_mm: profile[top],
      grade,
    })
  }

  Plan { cuts, value: best[profile.size - 1] }
}

// Readings that start near 300 mm, with bulges and the odd sudden drop.
pub fn any_readings(max_points: Int) -> List<u16> {
  var readings = List<u16>(), diameter = 200 + Sim.below(200)
  fall = 1 + Sim.below(1 + 800 / max_points)
  for _ in 0..=Sim.below(max_points) {
    readings.push(u16(diameter + Sim.below(4)))
    diameter = max(0, diameter - Sim.below(if Sim.below(60) == 0 { 150 } else { fall }))
  }

  readings
}

pub fn any_grade() -> u8 { sim.one_of([0, 1, 1, 2, 3, 254, 255]) }

// Marks of any length in any order, which may overlap, and may run past a stem of this length.
pub fn any_marks(length_cm: Int) -> List<Mark> {
  List.filled_by(Sim.below(sim.one_of([3, 3, 12])), _ => {
    start_cm = Sim.below(length_cm + 3)
    end_cm = start_cm + 1 + Sim.below(sim.one_of([3, 1 + length_cm / 6, 1 + length_cm]))
    Mark { start_cm, end_cm, grade: any_grade() }
  })
}

pub fn any_corrections(length_cm: Int) -> List<Correction> {
  any_marks(length_cm)
    .map(drawn => Correction { start_cm: drawn.start_cm, end_cm: drawn.end_cm, grade: drawn.grade })
}

// The limits are multiples of 25 mm or near them, so that rows overlap, touch and leave gaps.
pub fn any_prices(max_length_cm: Int, max_value: Int) -> List<Price> {
  var list = List<Price>()
  min_length_cm = 1 + Sim.below(max_length_cm / 2)
  for _ in 0..Sim.below(10) {
    min_top = 25 * Sim.below(14)
    max_top = if Sim.below(2) == 0 { 65_535 } else { min_top + 24 * Sim.below(4) + Sim.below(2) }
    list.push(Price {
      length_cm: u16(min_length_cm + Sim.below(max_length_cm / 2)),
      min_top_mm: u16(min_top),
      max_top_mm: u16(max_top),
      max_grade: any_grade(),
      value: u32(Sim.below(max_value + 1)),
    })
  }

  list
}

// A price for each of a few lengths in each of many diameter classes, and then some for any
// diameter. The lengths are multiples of unit_cm. A thinner class may pay the same, or more.
pub fn any_classes(unit_cm: Int) -> List<Price> {
  var list = List<Price>()
  class_mm = sim.one_of([3, 10, 25])
  scatter = sim.one_of([1, 3, 40])
  rise = Sim.below(3)
  overlap_mm = Sim.below(3) - 1
  for _ in 0..=Sim.below(3) {
    units = 8 + Sim.below(12)
    for class in 0..Sim.below(45) {
      top_mm = 150 + class * class_mm
      list.push(Price {
        length_cm: u16(units * unit_cm),
        min_top_mm: u16(top_mm),
        max_top_mm: u16(top_mm + class_mm - 1 + overlap_mm),
        value: u32(2 * units + rise * class + Sim.below(scatter)),
      })
    }
  }

  for _ in 0..Sim.below(3) {
    units = 8 + Sim.below(12)
    value = u32(units + Sim.below(20))
    list.push(Price { length_cm: u16(units * unit_cm), min_top_mm: u16(Sim.below(99)), value })
  }

  if Sim.below(2) == 0 { list } else { list.reversed() }
}

test "the plain versions agree" (_round: u8) {
  profile = thinnest_so_far(any_readings(10))
  list = any_prices(16, 9)
  grades = step_grades(each([], any_marks(3 * profile.size)), profile.size, 3)
  expect best_value(profile, list, 3, grades) == best_of_all_ways(profile, list, 3, grades)
  expect best_plan(profile, list, 3, grades).value == best_value(profile, list, 3, grades)
}
