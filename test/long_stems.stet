// Checks that `each_plan` stays within README.md's figures on stems of tens of thousands of
// readings. The peak is the whole run's, so the checks that allow the least come first.
import random { Rng }
import stems { Mark, Price, Stand }
import ./support { Order, peak_mb }

const readings: List<u16> = List.filled_by(40_000, point => u16(900 - point / 100))

// The first row's limit makes a search on a long stride go back over some stems.
fn two_rows(first_cm: u16, second_cm: u16) -> List<Price> {
  [
    Price { length_cm: first_cm, min_top_mm: 0, max_top_mm: 800, value: 9 },
    Price { length_cm: second_cm, min_top_mm: 0, value: 9 },
  ]
}

// Returns how many logs a visit to every plan sees, and their value.
fn visit(stand: Stand, list: [Price]) -> (Int, Int) {
  var logs = 0, value = 0
  stand.each_plan(list, (_, plan) => {
    logs += plan.cuts.size
    value += plan.value
  })

  (logs, value)
}

// Returns stems on both sides of the longest that a group takes, of which some may have marks.
fn any_stand(edit rng: Rng, order: Order) -> Stand {
  (fewest, most) = (rng.between(10_000, 31_000), rng.between(31_000, 33_000))
  var sizes = List.filled_by(4000, _ => rng.between(fewest, most))
  order.arrange(edit sizes)

  var stand = Stand.new(1)
  marked_percent = 10 * rng.below(2)
  rot = Mark { start_cm: 0, end_cm: 50, grade: 1 }
  for size in sizes {
    stand.add_marked(readings[..size], if rng.below(100) < marked_percent { [rot] } else { [] })
  }

  stand
}

// The logs are long, so that their plans take little room, and are searched on each of some
// strides.
fn check_searches(stand: Stand, before: Int) {
  for stride in [1, 2, 3, 5, 8] {
    _ = visit(stand, two_rows(1200, u16(1200 + stride)))
    if peak_mb() - before > 80 {
      panic("a search on a stride of {stride} took too much memory")
    }
  }
}

fn main() {
  var rng = random.new(1)
  drawn = List.filled_by(6, nth => any_stand(edit rng, Order.all[nth % 3]))
  var stand = Stand.new(1)
  for index in 0..4000 { stand.add(readings[..min(28_000 + index, 31_001)]) }

  before = peak_mb()
  for each in drawn { check_searches(each, before) }
  if visit(stand, two_rows(512, 514)) != (231_126, 2_080_134) { panic("the long logs are wrong") }
  if peak_mb() - before > 80 { panic("the searches took too much memory") }
  if visit(stand, two_rows(16, 18)) != (7_189_436, 64_704_924) { panic("the short logs are wrong") }
  if peak_mb() - before > 170 { panic("the searches and the plans took too much memory") }
}
