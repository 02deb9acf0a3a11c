// Checks that corrections are quick in a large stand. It goes by processor time, since other
// scripts run beside it.
import stems { Mark, Stand }
import unix { Process }

fn time_used() -> Duration {
  :ok(user, system, _) = Process.resource_usage() else panic("the time used isn't known")
  1us * (user + system)
}

// Returns stems of 20 m on a grid of 10 cm.
fn stand_of(size: Int, marks_of: fn(Int) -> List<Mark>) -> Stand {
  var stand = Stand.new(10)
  readings = List.filled_by(201, point => u16(300 - point))
  for index in 0..size { stand.add_marked(readings, marks_of(index)) }
  stand
}

fn knots(count: Int) -> List<Mark> {
  List.filled_by(count, nth => Mark { start_cm: 90 * nth, end_cm: 90 * nth + 20, grade: 1 })
}

fn check_season(take stand: Stand, corrections: Int, limit: Duration) {
  start = time_used()
  for nth in 0..corrections { stand.regrade(7919 * nth % stand.size(), 1900, 2000, 2) }
  spent = time_used() - start
  if spent >= limit {
    panic("{corrections} corrections in {stand.size()} stems took {spent}")
  }

  loaded = Stand.from_bytes(stand.to_bytes())
  var corrected = 0
  for index in 0..loaded.size() {
    if loaded.stem(index)?.grade_between(1900, 2000) == 2 { corrected += 1 }
  }

  if corrected != corrections { panic("{corrected} stems were corrected, of {corrections}") }
}

fn main() {
  check_season(stand_of(500_000, _ => knots(20)), 1000, 1s)
  check_season(stand_of(2_000_000, index => knots(Int(index % 3 == 0))), 200_000, 5s)
}
