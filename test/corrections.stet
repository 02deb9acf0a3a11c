// Checks that corrections are quick in a large stand, and take little room. It goes by processor
// time, since other scripts run beside it.
import random
import stems { Mark, Stand }
import unix { Process }
import ../bench/harvest

fn time_used() -> Duration {
  :ok(user, system, _) = Process.resource_usage() else panic("the time used isn't known")
  1us * (user + system)
}

// Returns stems of 20 m on a grid of 10 cm.
fn stand_of(size: Int, marks_of: fn(Int) -> List<Mark>) -> Stand {
  var stand = Stand.new(10)
  readings = List.filled_by(201, point => u16(300 - point))
  for index in 0..size { stand.add_marked(readings, marks_of(index)) }
  stand
}

fn knots(count: Int) -> List<Mark> {
  List.filled_by(count, nth => Mark { start_cm: 90 * nth, end_cm: 90 * nth + 20, grade: 1 })
}

fn check_season(take stand: Stand, corrections: Int, limit: Duration) {
  start = time_used()
  for nth in 0..corrections { stand.regrade(7919 * nth % stand.size(), 1900, 2000, 2) }
  spent = time_used() - start
  if spent >= limit {
    panic("{corrections} corrections in {stand.size()} stems took {spent}")
  }

  loaded = Stand.from_bytes(stand.to_bytes())
  var corrected = 0
  for index in 0..loaded.size() {
    if loaded.stem(index)?.grade_between(1900, 2000) == 2 { corrected += 1 }
  }

  if corrected != corrections { panic("{corrected} stems were corrected, of {corrections}") }
}

// Each correction cuts through 255 marks that overlap.
fn check_nested_marks(is_rising: Bool) {
  var stand = Stand.new(1)
  marks = List.filled_by(255, nth => Mark { start_cm: 0, end_cm: 3000 - nth, grade: u8(1 + nth) })
  stand.add_marked(List.filled(3001, u16(300)), marks)
  start = time_used()
  for nth in 0..1000 {
    start_cm = 1 + 2 * (if is_rising { nth } else { 999 - nth })
    stand.regrade(0, start_cm, start_cm + 1, 0)
  }

  spent = time_used() - start
  saved = stand.to_bytes()
  if saved.size >= 18_000 { panic("corrections multiplied a stem's marks") }
  if spent >= 1s { panic("corrections to one stem took {spent}") }

  loaded = Stand.from_bytes(saved)
  for (cm, grade) in [(1, 0), (2, 255), (2999, 1)] {
    if loaded.stem(0)?.grade_between(cm, cm + 1) != u8(grade) {
      panic("{cm} cm has the wrong grade")
    }
  }
}

type Order = rising | falling | scattered

const stem_count = 200_000

// Divides the stems among some stands and corrects each twice, which adds marks, cuts them in two
// and removes them. It gives up once that has taken too long.
fn time_to_correct(stand_count: Int, mark_count: Int, order: Order, limit: Duration) -> Duration {
  size = stem_count / stand_count
  added = stand_of(size, _ => knots(mark_count))
  stand = if mark_count % 2 == 0 { added } else { Stand.from_bytes(added.to_bytes()) }
  var stands = List.filled(stand_count, stand)
  var indexes = List.filled_by(stem_count, index => index), rng = random.new(1)
  match order {
    :rising => {}
    :falling => indexes.reverse()
    :scattered => rng.shuffle(edit indexes)
  }

  start = time_used()
  for nth, index in indexes + indexes {
    found = harvest.correction(edit rng, 2000)
    stands[index / size].regrade(index % size, found.start_cm, found.end_cm, found.grade)
    if nth % 1024 == 1023 and time_used() - start > limit { break }
  }

  time_used() - start
}

// The same stems take about as long in one stand as in a thousand.
fn check_size_is_ignored(mark_count: Int, order: Order) {
  limit = time_to_correct(1000, mark_count, order, 10s) * 8
  if time_to_correct(1, mark_count, order, limit) > limit {
    panic("{order} corrections with {mark_count} marks a stem slow down in a large stand")
  }
}

fn main() {
  for is_rising in [false, true] { check_nested_marks(is_rising) }
  for mark_count in [0, 1, 2, 20] {
    for order in Order.all { check_size_is_ignored(mark_count, order) }
  }

  check_season(stand_of(500_000, _ => knots(20)), 1000, 1s)
  check_season(stand_of(2_000_000, index => knots(Int(index % 3 == 0))), 200_000, 5s)
}
