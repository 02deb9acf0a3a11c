// Checks that `each_plan` stays within its memory when the stems yield many logs. Only a built
// program shows that. The peak is the whole run's, so the first stand that's named is at fault.
import stems { Price, Stand }
import unix { Process }

const max_bytes = 200_000_000

// Sells all the wood of a stem on a grid of 2 cm, a step at a time.
const by_length = [Price { length_cm: 2, min_top_mm: 0, value: 1 }]

data Enough {}

fn check_memory(what: Str) {
  :ok(_, _, peak_bytes) = Process.resource_usage() else panic("the peak memory isn't known")
  if peak_bytes >= max_bytes { panic("{what} took {peak_bytes / 1_000_000} MB") }
}

fn even_stand(size: Int, steps: Int) -> Stand {
  var stand = Stand.new(2)
  readings = List.filled(steps + 1, u16(300))
  for _ in 0..size { stand.add(readings) }
  stand
}

fn check_even_stand(size: Int, steps: Int) {
  stand = even_stand(size, steps)
  var visited = 0
  stand.each_plan(by_length, (index, plan) => {
    if index != visited or plan.cuts.size != steps or plan.value != steps {
      panic("visit {visited} got the wrong plan")
    }

    visited += 1
  })

  if visited != size or stand.total(by_length).value != size * steps { panic("a stem was lost") }
  check_memory("{size} stems of {steps} steps")
}

fn check_stopping(size: Int, steps: Int, last: Int) {
  var visited = 0
  even_stand(size, steps).each_plan(by_length, (index, _) => {
    visited += 1
    if index == last { fail Enough {} }
  }) catch Enough(_) {
    if visited != last + 1 {
      panic("there were {visited} visits, though stem {last}'s failed")
    }

    return
  }

  panic("a visit's failure was lost")
}

fn main() {
  check_memory("starting")
  check_even_stand(100_000, 1000)
  check_stopping(100_000, 1000, last: 70_000)
  check_even_stand(5000, 20_000)
}
