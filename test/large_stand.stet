// Runs a million stems through a built program, and then a finely measured harvest, a marked one, a
// corrected one and a stem with a million marks. Ordinary tests run parallel loops in order, so
// this is where the answers from real threads are compared with a plain search's.
import parallel
import random { Rng }
import stems { Mark, Price, Stand, StepCm }
import ../bench/harvest
import ../demo/forest

const checked_every = 1000
const compared_every = 97

data Measured { readings: List<u16>, marks: List<Mark> = [] }

// Tries every row of the list at every point, straight from the readings and the marks.
fn plain_value(stem: Measured, list: [Price], step_cm: StepCm) -> Int {
  readings = stem.readings
  var best = List.filled(readings.size, 0), top_mm = readings[0]
  for end in 1..readings.size {
    top_mm = min(top_mm, readings[end])
    best[end] = best[end - 1]
    for price in list {
      start = end - Int(price.length_cm).ceil_div(step_cm)
      is_spoiled = stem.marks.any(mark => {
        mark.grade > price.max_grade
          and mark.start_cm < end * step_cm
          and mark.end_cm > start * step_cm
      })

      if start >= 0 and price.min_top_mm <= top_mm <= price.max_top_mm and not is_spoiled {
        best[end] = max(best[end], best[start] + price.value)
      }
    }
  }

  best[readings.size - 1]
}

fn check_list(stand: Stand, samples: [Measured], list: [Price]) {
  var value = i128(0), log_counts = List<Size>.filled(list.size, 0)
  stand.each_plan(list, (index, plan) => {
    value += plan.value
    for cut in plan.cuts { log_counts[cut.row] += 1 }
    if index % checked_every == 0
        and plan.value != plain_value(samples[index / checked_every], list, stand.step_cm) {
      panic("stem {index}'s plan isn't the best")
    }

    if index % compared_every == 0 and stand.stem(index)?.best_cuts(list) != plan {
      panic("stem {index}'s plan in its stand isn't the one that it gets alone")
    }
  })

  total = stand.total(list)
  if total.value != value or total.log_counts != log_counts {
    panic("the total isn't the sum of the plans")
  }
}

// Returns a stand that has been saved and loaded, and the stems to check.
fn grown(step_cm: StepCm, size: Int, next: fn() -> Measured) -> (Stand, List<Measured>) {
  var stand = Stand.new(step_cm), samples = List<Measured>()
  for index in 0..size {
    stem = next()
    if stem.marks.is_empty() {
      stand.add(stem.readings)
    } else {
      stand.add_marked(stem.readings, stem.marks)
    }

    if index % checked_every == 0 { samples.push(stem) }
  }

  (Stand.from_bytes(stand.to_bytes()), samples)
}

// Callers may share a stand, and all work on it at the same time.
fn check_sharing(stand: Stand, samples: [Measured], lists: [List<Price>]) {
  together = parallel.map(lists, each => {
    check_list(stand, samples, each)
    Stand.from_bytes(stand.to_bytes()).total(each)
  })

  if together != lists.map(each => stand.total(each)) { panic("callers disturbed each other") }
}

// Corrects each sample, and afterward gives it marks that say the same.
fn correct_samples(edit stand: Stand, edit samples: List<Measured>, edit rng: Rng) {
  for nth, edit sample in samples {
    steps = sample.readings.size - 1
    found = harvest.correction(edit rng, steps * stand.step_cm)
    stand.regrade(nth * checked_every, found.start_cm, found.end_cm, found.grade)

    // The old marks only go from the steps that are wholly covered.
    low_cm = found.start_cm.round_up(stand.step_cm)
    high_cm = found.end_cm / stand.step_cm * stand.step_cm
    left = sample.marks.flat_map(mark => [
      Mark { ..mark, end_cm: min(mark.end_cm, low_cm) },
      Mark { ..mark, start_cm: max(mark.start_cm, high_cm) },
    ])

    added = Mark { start_cm: found.start_cm, end_cm: found.end_cm, grade: found.grade }
    sample.marks = left.filter(mark => mark.start_cm < mark.end_cm) + [added]
  }
}

// Every other step is too bad to sell, and each of those marks comes with one that runs to the top.
// The work mustn't grow as the marks times the steps or the logs.
fn check_many_marks(steps: Int) {
  marks = List.filled_by(steps, nth => {
    start_cm = steps - 1 - nth
    if start_cm % 2 == 1 {
      Mark { start_cm, end_cm: start_cm + 1, grade: 255 }
    } else {
      Mark { start_cm, end_cm: Int.max_value(), grade: 254 }
    }
  })

  var added = Stand.new(1)
  added.add_marked(List.filled(steps + 1, u16(300)), marks)
  stand = Stand.from_bytes(added.to_bytes())
  list = [Price { length_cm: 1, min_top_mm: 0, max_grade: 254, value: 1 }]
  stand.each_plan(list, (_, plan) => {
    if plan.cuts.size != steps / 2
        or plan.cuts.any(cut => cut.start_cm % 2 == 1 or cut.grade != 254) {
      panic("a stem with many marks got the wrong plan")
    }
  })

  if stand.total(list).value != steps / 2 { panic("a stem with many marks has the wrong total") }
}

fn main() {
  var rng = random.new(7)
  (loaded, samples) =
    grown(10, 1_000_000, () => Measured { readings: forest.readings(edit rng, 10) })
  list = forest.price_list(5)
  check_list(loaded, samples, list)

  // These values need 64-bit keys, and the short log makes blocks overlap.
  offcut = Price { length_cm: 70, min_top_mm: 0, value: 200_000 }
  check_list(
    loaded,
    samples,
    list.map(price => Price { ..price, value: price.value * 30_000 }) + [offcut],
  )

  // These lists are searched on a stride of 5, and some pay more for a thinner log.
  (fine, fine_samples) =
    grown(2, 60_000, () => Measured { readings: harvest.readings(edit rng, 2) })
  lists = List.filled_by(4, _ => harvest.price_list(edit rng))
  for each in lists { check_list(fine, fine_samples, each) }
  check_sharing(fine, fine_samples, lists)

  var (marked, marked_samples) = grown(10, 300_000, () => {
    readings = harvest.readings(edit rng, 10)
    Measured { readings, marks: harvest.marks(edit rng, 10 * (readings.size - 1)) }
  })

  check_list(marked, marked_samples, lists[0])
  check_sharing(marked, marked_samples, lists)
  correct_samples(edit marked, edit marked_samples, edit rng)
  check_sharing(marked, marked_samples, lists)
  check_many_marks(1_000_000)
}
