// Checks that corrections are quick in a large stand, and take little room.
import random
import stems { Mark, Price, Stand }
import ../bench/harvest
import ./support { Order, time_used }

// Returns stems of 20 m on a grid of 10 cm.
fn stand_of(size: Int, marks_of: fn(Int) -> List<Mark>) -> Stand {
  var stand = Stand.new(10)
  readings = List.filled_by(201, point => u16(300 - point))
  for index in 0..size { stand.add_marked(readings, marks_of(index)) }
  stand
}

fn knots(count: Int) -> List<Mark> {
  List.filled_by(count, nth => Mark { start_cm: 90 * nth, end_cm: 90 * nth + 20, grade: 1 })
}

fn check_season(take stand: Stand, corrections: Int, limit: Duration) {
  start = time_used()
  for nth in 0..corrections { stand.regrade(7919 * nth % stand.size(), 1900, 2000, 2) }
  spent = time_used() - start
  if spent >= limit {
    panic("{corrections} corrections in {stand.size()} stems took {spent}")
  }

  loaded = Stand.from_bytes(stand.to_bytes())
  var corrected = 0
  for index in 0..loaded.size() {
    if loaded.stem(index)?.grade_between(1900, 2000) == 2 { corrected += 1 }
  }

  if corrected != corrections { panic("{corrected} stems were corrected, of {corrections}") }
}

// Returns a mark of each grade from the butt up, where the worse ones are shorter.
fn nested_marks(steps: Int) -> List<Mark> {
  List.filled_by(255, nth => Mark { start_cm: 0, end_cm: steps - nth, grade: u8(1 + nth) })
}

// Returns 10,000 marks of all grades, each of which covers a whole stem.
fn stacked_marks(steps: Int) -> List<Mark> {
  List.filled_by(10_000, nth => Mark { start_cm: 0, end_cm: steps, grade: u8(1 + nth % 255) })
}

// Clears every other centimeter of a stem's first 2,000, which cuts through all of its marks each
// time. A stand that kept every piece would grow as the marks times the corrections.
fn check_overlapping_marks(steps: Int, marks_for: fn(Int) -> List<Mark>, order: Order) {
  marks = marks_for(steps)
  var stand = Stand.new(1), cleared = List.filled_by(1000, nth => 2 * (7919 * nth % 1000) + 1)
  stand.add_marked(List.filled(steps + 1, u16(300)), marks)
  order.arrange(edit cleared)
  size_before = stand.to_bytes().size

  start = time_used()
  for cm in cleared { stand.regrade(0, cm, cm + 1, 0) }
  spent = time_used() - start
  if spent >= 1s { panic("corrections to one stem took {spent}") }

  saved = stand.to_bytes()
  if saved.size > size_before + 16 * cleared.size { panic("corrections multiplied a stem's marks") }

  var grades = List.filled(steps, u8(0))
  for mark in marks {
    for edit grade in grades[mark.start_cm..mark.end_cm] { grade = max(grade, mark.grade) }
  }

  for cm in cleared { grades[cm] = 0 }
  check_grades(Stand.from_bytes(saved), grades)
}

// Checks a stand of one stem on a grid of 1 cm, by its grades and by its total.
fn check_grades(stand: Stand, grades: [u8]) {
  for cm, grade in grades {
    if stand.stem(0)?.grade_between(cm, cm + 1) != grade { panic("{cm} cm has the wrong grade") }
  }

  list = [Price { length_cm: 1, min_top_mm: 0, max_grade: 254, value: 1 }]
  if stand.total(list).value != grades.count(grade => grade <= 254) {
    panic("a stem with many corrections has the wrong total")
  }
}

const stem_count = 200_000

// What a stand is like before its corrections. Loading builds its marks by other code than adding
// does, so both are tried.
data Origin { mark_count: Int, is_loaded: Bool = false }

const origins: List<Origin> = [
  Origin { mark_count: 0 },
  Origin { mark_count: 1, is_loaded: true },
  Origin { mark_count: 2 },
  Origin { mark_count: 20 },
]

// Divides the stems among some stands and corrects each twice, which adds marks, cuts them in two
// and removes them. It gives up once that has taken too long.
fn time_to_correct(stand_count: Int, origin: Origin, order: Order, limit: Duration) -> Duration {
  size = stem_count / stand_count
  added = stand_of(size, _ => knots(origin.mark_count))
  stand = if origin.is_loaded { Stand.from_bytes(added.to_bytes()) } else { added }
  var stands = List.filled(stand_count, stand)
  var indexes = List.filled_by(stem_count, index => index), rng = random.new(1)
  rng.shuffle(edit indexes)
  order.arrange(edit indexes)

  start = time_used()
  for nth, index in indexes + indexes {
    found = harvest.correction(edit rng, 2000)
    stands[index / size].regrade(index % size, found.start_cm, found.end_cm, found.grade)
    if nth % 1024 == 1023 and time_used() - start > limit { break }
  }

  time_used() - start
}

// The same stems take about as long in one stand as in a thousand.
fn check_size_is_ignored(origin: Origin, order: Order) {
  limit = time_to_correct(1000, origin, order, 10s) * 8
  if time_to_correct(1, origin, order, limit) > limit {
    panic("{order} corrections from {origin} slow down in a large stand")
  }
}

fn main() {
  for order in Order.all {
    check_overlapping_marks(3000, nested_marks, order)
    check_overlapping_marks(2001, stacked_marks, order)
    for origin in origins { check_size_is_ignored(origin, order) }
  }

  check_season(stand_of(500_000, _ => knots(20)), 1000, 1s)
  check_season(stand_of(2_000_000, index => knots(Int(index % 3 == 0))), 200_000, 5s)
}
