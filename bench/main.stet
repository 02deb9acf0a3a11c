// Times each job on a stand of made-up stems. The arguments are how many stems, and their step in
// centimeters.
import random
import stems { Stand, StepCm }
import ../demo/forest

fn timed(job: Str, stem_count: Int, work: fn() -> Text) {
  start = Clock.monotonic()
  outcome = work()
  elapsed = Clock.monotonic() - start
  Console.print(
    "{job}: {elapsed.ms()} ms, {1000 * elapsed.micros() / stem_count} ns a stem ({outcome})"
  )
}

fn main() -> u8 {
  [count_arg, step_arg] = Env.args() else return usage()
  count = count_arg.to_int() else return usage()
  step_cm = StepCm.of(step_arg.to_int() else 0) else return usage()
  if count < 1 { return usage() }

  // The readings are made a batch at a time, outside the timing.
  var stand = Stand.new(step_cm), rng = random.new(1), adding = 0s
  while stand.size() < count {
    batch = List.filled_by(min(1000, count - stand.size()), _ => forest.readings(edit rng, step_cm))
    start = Clock.monotonic()
    for readings in batch { stand.add(readings) }
    adding += Clock.monotonic() - start
  }

  Console.print("add: {adding.ms()} ms, {1000 * adding.micros() / count} ns a stem")

  list = forest.price_list(5)
  timed("total", count, () => "worth {stand.total(list).value}")
  timed("each_plan", count, () => {
    var value = 0
    stand.each_plan(list, (_, plan) => { value += plan.value })
    "worth {value}"
  })

  var saved = List<u8>()
  timed("to_bytes", count, () => {
    saved = stand.to_bytes()
    "{saved.size / count} bytes a stem"
  })

  timed("from_bytes", count, () => {
    loaded = Stand.from_bytes(saved) catch e {
      panic("a stand that was just saved was refused: {e}")
    }

    "{loaded.size()} stems"
  })

  0
}

fn usage() -> u8 {
  Log.line("usage: bench STEMS STEP_CM")
  2
}
