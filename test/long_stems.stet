// Checks that `each_plan` stays within README.md's figures on stems of tens of thousands of
// readings. The peak is the whole run's, so the checks that allow the least come first.
import stems { Price, Stand }
import unix { Process }

fn peak_mb() -> Int {
  :ok(_, _, peak_bytes) = Process.resource_usage() else panic("the peak memory isn't known")
  peak_bytes / 1_000_000
}

const readings: List<u16> = List.filled_by(31_001, point => u16(900 - point / 100))

// The first row's limit makes a search on a long stride go back over some stems.
fn two_rows(first_cm: u16, second_cm: u16) -> List<Price> {
  [
    Price { length_cm: first_cm, min_top_mm: 0, max_top_mm: 800, value: 9 },
    Price { length_cm: second_cm, min_top_mm: 0, value: 9 },
  ]
}

// Returns how many logs a visit to every plan sees, and their value.
fn visit(stand: Stand, list: [Price]) -> (Int, Int) {
  var logs = 0, value = 0
  stand.each_plan(list, (_, plan) => {
    logs += plan.cuts.size
    value += plan.value
  })

  (logs, value)
}

fn main() {
  var stand = Stand.new(1)
  for index in 0..4000 { stand.add(readings.first_items(28_000 + index)) }

  before = peak_mb()
  if visit(stand, two_rows(512, 514)) != (231_126, 2_080_134) { panic("the long logs are wrong") }
  if peak_mb() - before > 80 { panic("the searches took too much memory") }
  if visit(stand, two_rows(16, 18)) != (7_189_436, 64_704_924) { panic("the short logs are wrong") }
  if peak_mb() - before > 170 { panic("the searches and the plans took too much memory") }
}
