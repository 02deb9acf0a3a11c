// Runs a million stems through a built program, and then a finely measured harvest. Ordinary tests
// run parallel loops in order, so only this one works on a stand with several threads.
import parallel
import random
import stems { Price, Stand, StepCm }
import ../bench/harvest
import ../demo/forest

const checked_every = 1000
const compared_every = 97

// Tries every row of the list at every point, straight from the readings.
fn plain_value(readings: [u16], list: [Price], step_cm: StepCm) -> Int {
  var best = List.filled(readings.size, 0), top_mm = readings[0]
  for end in 1..readings.size {
    top_mm = min(top_mm, readings[end])
    best[end] = best[end - 1]
    for price in list {
      start = end - Int(price.length_cm).ceil_div(step_cm)
      if start >= 0 and price.min_top_mm <= top_mm <= price.max_top_mm {
        best[end] = max(best[end], best[start] + price.value)
      }
    }
  }

  best[readings.size - 1]
}

fn check_list(stand: Stand, samples: [List<u16>], list: [Price]) {
  var value = i128(0), log_counts = List<Size>.filled(list.size, 0)
  stand.each_plan(list, (index, plan) => {
    value += plan.value
    for cut in plan.cuts { log_counts[cut.row] += 1 }
    if index % checked_every == 0
        and plan.value != plain_value(samples[index / checked_every], list, stand.step_cm) {
      panic("stem {index}'s plan isn't the best")
    }

    if index % compared_every == 0 and stand.stem(index)?.best_cuts(list) != plan {
      panic("stem {index}'s plan in its stand isn't the one that it gets alone")
    }
  })

  total = stand.total(list)
  if total.value != value or total.log_counts != log_counts {
    panic("the total isn't the sum of the plans")
  }
}

// Returns a stand that has been saved and loaded, and the readings of the stems to check.
fn grown(step_cm: StepCm, size: Int, next: fn() -> List<u16>) -> (Stand, List<List<u16>>) {
  var stand = Stand.new(step_cm), samples = List<List<u16>>()
  for index in 0..size {
    readings = next()
    stand.add(readings)
    if index % checked_every == 0 { samples.push(readings) }
  }

  (Stand.from_bytes(stand.to_bytes()), samples)
}

fn main() {
  var rng = random.new(7)
  (loaded, samples) = grown(10, 1_000_000, () => forest.readings(edit rng, 10))
  list = forest.price_list(5)
  check_list(loaded, samples, list)

  // These values need 64-bit keys, and the short log makes blocks overlap.
  offcut = Price { length_cm: 70, min_top_mm: 0, value: 200_000 }
  check_list(
    loaded,
    samples,
    list.map(price => Price { ..price, value: price.value * 30_000 }) + [offcut],
  )

  // These lists are searched on a stride of 5, and some pay more for a thinner log.
  (fine, fine_samples) = grown(2, 60_000, () => harvest.readings(edit rng, 2))
  lists = List.filled_by(4, _ => harvest.price_list(edit rng))
  for each in lists { check_list(fine, fine_samples, each) }

  // Callers may share a stand, and all work on it at the same time.
  together = parallel.map(lists, each => {
    check_list(fine, fine_samples, each)
    Stand.from_bytes(fine.to_bytes()).total(each)
  })

  if together != lists.map(each => fine.total(each)) { panic("callers disturbed each other") }
}
