// Times a season's harvest. The arguments are how many stems a stand has, and then each stand's
// step in centimeters. Each stand is timed without marks, and then with marks on a third of its
// stems. Digests of the answers go to standard output, so that two builds can be compared, and the
// times go to standard error.
import crc
import random { Rng }
import stems { Plan, Price, Stand, StepCm }
import ./harvest

const list_count = 20
const stems_per_question = 100
const correction_count = 1000

// The readings are made this many stems at a time, outside the timing.
const batch_size = 32

type Digest { state: u64 = 0 }

fn Digest.add(edit self, n: Int) { @state = @state.rotate_left(7) +% u64.wrap(n) }

fn Digest.add_plan(edit self, plan: Plan) {
  @add(plan.value)
  for cut in plan.cuts {
    @add(cut.row ^ (cut.start_cm <<% 9) ^ (cut.end_cm <<% 21) ^ cut.top_mm)
  }
}

// Adds up the time that's spent in the package.
type Timer { spent: Duration = 0s }

fn Timer.record(edit self, job: Str, elapsed: Duration) {
  @spent += elapsed
  Log.line("  {job}: {elapsed.ms()} ms")
}

fn Timer.time<T: Owned>(edit self, job: Str, work: fn() -> T) -> T {
  start = Clock.monotonic()
  outcome = work()
  @record(job, Clock.monotonic() - start)
  outcome
}

fn harvested(
  count: Int,
  step_cm: StepCm,
  has_marks: Bool,
  edit rng: Rng,
  edit timer: Timer,
) -> Stand {
  var stand = Stand.new(step_cm), adding = 0s, marking = random.new(2)
  while stand.size() < count {
    size = min(batch_size, count - stand.size())
    batch = List.filled_by(size, _ => harvest.readings(edit rng, step_cm))
    marks = batch.map(readings => harvest.marks(edit marking, (readings.size - 1) * step_cm))
    start = Clock.monotonic()
    for nth, readings in batch {
      if has_marks { stand.add_marked(readings, marks[nth]) } else { stand.add(readings) }
    }

    adding += Clock.monotonic() - start
  }

  timer.record("add", adding)
  stand
}

fn saved(stand: Stand, edit timer: Timer) -> List<u8> {
  bytes = timer.time("to_bytes", () => stand.to_bytes())
  Console.print("{bytes.size} bytes: {crc.crc32c(0, bytes)}")
  bytes
}

fn loaded(bytes: [u8], edit timer: Timer) -> Stand {
  timer.time("from_bytes", () => {
    Stand.from_bytes(bytes) catch e { panic("a stand that was just saved was refused: {e}") }
  })
}

fn totals(stand: Stand, lists: [List<Price>]) -> Digest {
  var digest = Digest {}
  for list in lists {
    total = stand.total(list)
    digest.add(Int(total.value))
    for count in total.log_counts { digest.add(count) }
  }

  digest
}

fn plans(stand: Stand, list: [Price]) -> Digest {
  var digest = Digest {}
  stand.each_plan(list, (_, plan) => digest.add_plan(plan))
  digest
}

fn questions(stand: Stand, lists: [List<Price>], edit rng: Rng) -> Digest {
  var digest = Digest {}
  for number in 0..stand.size().ceil_div(stems_per_question) {
    stem = stand.stem(rng.below(stand.size())) else panic("the index is in the stand")
    digest.add_plan(stem.best_cuts(lists[number % lists.size]))
    digest.add(Int(stem.diameter_at(rng.below(3000)) else 0))
    digest.add(stem.length_at(rng.between(50, 550)) else -1)
  }

  digest
}

fn correct(edit stand: Stand) {
  var rng = random.new(3)
  for _ in 0..correction_count {
    index = rng.below(stand.size())
    length_cm = stand.stem(index)?.length_cm() else panic("the index is in the stand")
    found = harvest.correction(edit rng, length_cm)
    stand.regrade(index, found.start_cm, found.end_cm, found.grade) catch e {
      panic("a correction was refused: {e}")
    }
  }
}

fn reloaded_stand(
  count: Int,
  step_cm: StepCm,
  has_marks: Bool,
  edit rng: Rng,
  edit timer: Timer,
) -> Stand {
  bytes = saved(harvested(count, step_cm, has_marks, edit rng, edit timer), edit timer)
  loaded(bytes, edit timer)
}

fn main() -> u8 {
  numbers = Env.args().map(arg => arg.to_int() else 0)
  if numbers.size < 2 or numbers.any(n => n < 1) { return usage() }

  var rng = random.new(1), timer = Timer {}
  lists = List.filled_by(list_count, _ => harvest.price_list(edit rng))
  for number in numbers[1..] {
    step_cm = StepCm.of(number) else return usage()
    same_stems = rng
    for has_marks in [false, true] {
      Log.line("Every {step_cm} cm, {if has_marks { "with" } else { "without" }} marks")
      rng = copy same_stems
      var stand = reloaded_stand(numbers[0], step_cm, has_marks, edit rng, edit timer)
      Console.print("totals: {timer.time("totals", () => totals(stand, lists)).state}")
      Console.print("plans: {timer.time("each_plan", () => plans(stand, lists[0])).state}")
      answers = timer.time("questions", () => questions(stand, lists, edit rng))
      Console.print("questions: {answers.state}")
      timer.time("corrections", () => correct(edit stand))
      Console.print("corrected total: {stand.total(lists[0]).value}")
    }
  }

  Log.line("In all: {timer.spent.ms()} ms")
  0
}

fn usage() -> u8 {
  Log.line("usage: bench STEMS STEP_CM...")
  2
}
