// Runs a million stems through a built program. Ordinary tests run parallel loops in order, so only
// this one totals a stand on several threads.
import random
import stems { Price, Stand }
import ../demo/forest

const stem_count = 1_000_000
const checked_every = 1000
const step_cm = 10

// Tries every row of the list at every point, straight from the readings.
fn plain_value(readings: [u16], list: [Price]) -> Int {
  var best = List.filled(readings.size, 0), top_mm = readings[0]
  for end in 1..readings.size {
    top_mm = min(top_mm, readings[end])
    best[end] = best[end - 1]
    for price in list {
      start = end - Int(price.length_cm).ceil_div(step_cm)
      if start >= 0 and price.min_top_mm <= top_mm <= price.max_top_mm {
        best[end] = max(best[end], best[start] + price.value)
      }
    }
  }

  best[readings.size - 1]
}

fn check_list(stand: Stand, samples: [List<u16>], list: [Price]) {
  var value = i128(0), log_counts = List<Size>.filled(list.size, 0)
  stand.each_plan(list, (index, plan) => {
    value += plan.value
    for cut in plan.cuts { log_counts[cut.row] += 1 }
    if index % checked_every == 0
        and plan.value != plain_value(samples[index / checked_every], list) {
      panic("stem {index}'s plan isn't the best")
    }
  })

  total = stand.total(list)
  if total.value != value or total.log_counts != log_counts {
    panic("the total isn't the sum of the plans")
  }
}

fn main() {
  var stand = Stand.new(step_cm), samples = List<List<u16>>(), rng = random.new(7)
  for index in 0..stem_count {
    readings = forest.readings(edit rng, step_cm)
    stand.add(readings)
    if index % checked_every == 0 { samples.push(readings) }
  }

  loaded = Stand.from_bytes(stand.to_bytes())
  list = forest.price_list(5)
  check_list(loaded, samples, list)

  // These values need 64-bit keys, and the short log makes blocks overlap.
  offcut = Price { length_cm: 70, min_top_mm: 0, value: 200_000 }
  check_list(
    loaded,
    samples,
    list.map(price => Price { ..price, value: price.value * 30_000 }) + [offcut],
  )
}
