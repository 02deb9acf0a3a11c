// Puts a correction on the grid, and cuts it into a stem's flaws.

import ./floors { Floors }
import ./grades { Flaw, are_sorted_in_stem, lie_on_stem, grade_of, is_clear }
import ./grading { Correction }
import ./marking { steps_reached }
import ./prices { StepCm }

// Returns the steps that get a correction's grade, if there are any. It leaves out a step at either
// end that's worse and is only partly covered, since the grader didn't pass the rest of its wood.
pub fn on_grid(
  correction: Correction,
  flaws: [Flaw],
  stem: Size,
  length: Size,
  step_cm: StepCm,
) -> Flaw? {
  require 0 <= correction.start_cm < correction.end_cm

  Correction { start_cm, end_cm, grade } = correction
  var (from, to) = steps_reached(start_cm, end_cm, length, step_cm)
  if from >= to { return none }
  if start_cm % step_cm != 0 and grade_of(flaws, from, from + 1) > grade { from += 1 }
  if end_cm / step_cm < to and grade_of(flaws, to - 1, to) > grade { to -= 1 }
  if from < to { Flaw { stem, from, to, grade } } else { none }
}

// Whether a correction's steps now have its grade, and all the others have the grades that they
// had.
pub spec fn are_regraded(flaws: [Flaw], before: [Flaw], correction: Flaw) -> Bool {
  every step: Int {
    every grade: u8 {
      is_clear(flaws, step, step + 1, grade)
        == if correction.from <= step < correction.to {
          correction.grade <= grade
        } else {
          is_clear(before, step, step + 1, grade)
        }
    }
  }
}

// Whether each flaw has some wood, and lies above those before it.
spec fn are_apart(flaws: [Flaw]) -> Bool {
  every j, flaw in flaws {
    flaw.from < flaw.to and every i in 0..j { flaws[i].to <= flaw.from }
  }
}

// The most flaws that it can take to give the same grades with no overlap.
pub spec fn max_flat_size(flaws: [Flaw]) -> Int {
  claim flaws.size <= result <= 2 * flaws.size

  if are_apart(flaws) { flaws.size } else { 2 * flaws.size }
}

// Returns a stem's flaws once the steps of a correction have its grade, which may be 0. They
// don't overlap, or each correction would add a flaw for every one that it cuts in two.
internal fn regraded(flaws: [Flaw], correction: Flaw) -> List<Flaw> {
  proved require are_sorted_in_stem(flaws) and correction.from < correction.to
  proved require every flaw in flaws { flaw.stem == correction.stem }
  claim are_sorted_in_stem(result) and every flaw in result { flaw.stem == correction.stem }
  claim are_regraded(result, flaws, correction)
  claim max_flat_size(result) <= max_flat_size(flaws) + 2
  claim every length: Int {
    if correction.to <= length and lie_on_stem(flaws, correction.stem, length) {
      lie_on_stem(result, correction.stem, length)
    }
  }

  if is_flat(flaws) {
    cut_in(flaws, correction)
  } else {
    cut_in(flattened(flaws, correction.stem), correction)
  }
}

fn is_flat(flaws: [Flaw]) -> Bool {
  claim result == are_apart(flaws)

  var end = 0
  for flaw in flaws {
    if flaw.from < end or flaw.to <= flaw.from { return false }
    end = flaw.to
  }

  true
}

// Returns flaws that give the same grades, and don't overlap.
fn flattened(flaws: [Flaw], stem: Size) -> List<Flaw> {
  proved require are_sorted_in_stem(flaws)
  claim are_apart(result) and result.size <= 2 * flaws.size
  claim every kept in result {
    kept.stem == stem and kept.grade > 0 and any flaw in flaws { kept.to <= flaw.to }
  }

  claim every step: Int {
    every grade: u8 {
      is_clear(result, step, step + 1, grade) == is_clear(flaws, step, step + 1, grade)
    }
  }

  var out = List<Flaw>(), floors = Floors.new(), from: Size = 0
  loop {
    // The steps below `from` have their grades, and each flaw for them ends where one of the old
    // ones starts or ends.
    invariant floors.is_below(flaws, from + 1) and are_apart(out)
    invariant every kept in out {
      kept.to <= from
        and kept.stem == stem
        and kept.grade > 0
        and any flaw in flaws { kept.to <= flaw.to }
    }

    invariant every step: Int {
      every grade: u8 {
        is_clear(out, step, step + 1, grade)
          == (step >= from or is_clear(flaws, step, step + 1, grade))
      }
    }

    invariant out.size <= ends_up_to(flaws, from)
    decreases Size.largest() - from

    // The grade can't change until the next flaw starts, or the worst of those here ends.
    floors.rise_to(flaws, from + 1)
    grade = floors.grade_from(from)
    next_start = flaws.get(floors.passed)?.from
    var to = from
    if grade == 0 {
      to = next_start else break
    } else {
      to = min(floors.of(grade - 1), next_start else Size.largest())
      out.push(Flaw { stem, from, to, grade })
    }

    from = to
  }

  out
}

// How many of the flaws' starts and ends lie at a point or below it.
spec fn ends_up_to(flaws: [Flaw], point: Int) -> Int {
  flaws.count(flaw => flaw.from <= point) + flaws.count(flaw => flaw.to <= point)
}

// A correction can only cut one of these flaws at each of its ends.
fn cut_in(flaws: [Flaw], correction: Flaw) -> List<Flaw> {
  proved require are_apart(flaws) and correction.from < correction.to
  claim are_apart(result) and result.size <= flaws.size + 2
  claim are_regraded(result, flaws, correction)
  claim every flaw in result {
    (flaw == correction and flaw.grade > 0) or any whole in flaws {
      flaw.stem == whole.stem and flaw.to <= whole.to and flaw.grade == whole.grade
    }
  }

  below = flaws.partition_point(flaw => flaw.from < correction.from)
  above = flaws.partition_point(flaw => flaw.to <= correction.to)
  var out = List<Flaw>()
  out.reserve(below + 1 + flaws.size - above)
  out.extend(flaws[..below])
  if below > 0 {
    out[below - 1].to = min(flaws[below - 1].to, correction.from)
  }

  if correction.grade > 0 { out.push(correction) }
  if flaws.get(above) is some(flaw) {
    out.push(Flaw { ..flaw, from: max(flaw.from, correction.to) })
    out.extend(flaws[above + 1..])
  }

  out
}
