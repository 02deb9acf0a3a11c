// Checks that `each_plan` stays within its memory when the stems yield many logs. Only a built
// program shows that. The peak is the whole run's, so the first stand that's named is at fault.
import random { Rng }
import stems { Mark, Price, Stand }
import ./support { peak_mb }

const max_mb = 200

data Enough {}

fn check_memory(what: Str) {
  if peak_mb() >= max_mb { panic("{what} took {peak_mb()} MB") }
}

// Sells all the wood of a stem on a grid of 2 cm, in logs of this many steps.
fn one_row(log_steps: Int) -> List<Price> {
  [Price { length_cm: u16(2 * log_steps), min_top_mm: 0, value: 1 }]
}

// Returns a stand whose stems have these many steps, and never narrow.
fn stand_of(lengths: [Int]) -> Stand {
  var stand = Stand.new(2)
  readings = List.filled((lengths.max() else 0) + 1, u16(300))
  for steps in lengths { stand.add(readings[..steps + 1]) }
  stand
}

fn check_plans(what: Str, lengths: [Int], log_steps: Int) {
  var visited = 0
  stand_of(lengths).each_plan(one_row(log_steps), (index, plan) => {
    logs = lengths[visited] / log_steps
    if index != visited or plan.cuts.size != logs or plan.value != logs {
      panic("visit {visited} of {what} got the wrong plan")
    }

    visited += 1
  })

  if visited != lengths.size { panic("a stem of {what} wasn't visited") }
  check_memory(what)
}

// Returns runs of stems that yield from one log to a million each, and some 20 million in all.
fn any_lengths(edit rng: Rng, log_steps: Int) -> List<Int> {
  var lengths = List<Int>()
  for _ in 0..10 {
    most_logs = 1 << rng.between(0, 20)
    for _ in 0..min(2_500_000 / most_logs, 20_000) {
      lengths.push(rng.between(most_logs / 2, most_logs) * log_steps + rng.below(log_steps))
    }
  }

  if rng.below(2) == 0 { rng.shuffle(edit lengths) }
  lengths
}

fn check_even_stand(size: Int, steps: Int) {
  lengths = List.filled(size, steps)
  check_plans("{size} stems of {steps} steps", lengths, 1)
  if stand_of(lengths).total(one_row(1)).value != size * steps { panic("the total is wrong") }
}

fn check_stopping(size: Int, steps: Int, last: Int) {
  var visited = 0
  stand_of(List.filled(size, steps)).each_plan(one_row(1), (index, _) => {
    visited += 1
    if index == last { fail Enough {} }
  }) catch Enough(_) {
    if visited != last + 1 {
      panic("there were {visited} visits, though stem {last}'s failed")
    }

    return
  }

  panic("a visit's failure was lost")
}

fn check_marked_stand() {
  var stand = Stand.new(2), visited = 0
  readings = List.filled(1001, u16(300))
  for _ in 0..100_000 {
    stand.add_marked(readings, [Mark { start_cm: 101, end_cm: 199, grade: 1 }])
  }

  stand.each_plan(one_row(1), (index, plan) => {
    if index != visited
        or plan.cuts.size != 950
        or plan.cuts.any(cut => cut.end_cm > 100 and cut.start_cm < 200) {
      panic("visit {visited} of the marked stand got the wrong plan")
    }

    visited += 1
  })

  if visited != 100_000 { panic("a marked stem wasn't visited") }
  if stand.total(one_row(1)).value != 95_000_000 { panic("the marked stand's total is wrong") }
  check_memory("the marked stand")
}

fn main() {
  var rng = random.new(1)
  for log_steps in [1, 1, 1, 2, 3, 8] {
    check_plans(
      "a mixed stand in logs of {log_steps} steps",
      any_lengths(edit rng, log_steps),
      log_steps,
    )
  }

  // One of these plans takes 64 MB, so a few of them mustn't wait together.
  check_plans("a few giant stems", List.filled(5, 2_000_000), 1)

  check_even_stand(100_000, 1000)
  check_stopping(100_000, 1000, last: 70_000)
  check_even_stand(5000, 20_000)
  check_marked_stand()
}
