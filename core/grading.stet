// What a harvester or a grader finds on a stem, and the rules for the grades that this gives it.
// The rules are only for claims. marking.stet and regrading.stet are the code that's proved to
// follow them.

import ./grades { Flaw, is_clear }
import ./prices { StepCm }

// A place where a harvester found rot, a crook or the like. A higher grade is worse, and unmarked
// wood is grade 0.
pub data Mark { start_cm: Int, end_cm: Int, grade: u8 }

// A stretch that a grader looked at later, and the grade that it was found to have. Unlike a mark,
// it can make wood better.
pub data Correction { start_cm: Int, end_cm: Int, grade: u8 }

// Whether no mark that's worse than a grade reaches into a stretch. Touching it doesn't count.
pub spec fn leave_clear(marks: [Mark], start_cm: Int, end_cm: Int, max_grade: Int) -> Bool {
  every mark in marks {
    mark.grade <= max_grade or mark.end_cm <= start_cm or mark.start_cm >= end_cm
  }
}

// Whether some flaws grade every run of a stem's steps as its marks do.
pub spec fn are_flaws_of(flaws: [Flaw], marks: [Mark], length: Int, step_cm: StepCm) -> Bool {
  every from in 0..length {
    every to in from + 1..length + 1 {
      every grade in 0..256 {
        is_clear(flaws, from, to, grade) == leave_clear(marks, from * step_cm, to * step_cm, grade)
      }
    }
  }
}

// Whether each step that a correction wholly covers now has its grade, each that it partly covers
// has the worse of that and the one that it had, and each other is as it was.
pub spec fn are_corrected(
  flaws: [Flaw],
  before: [Flaw],
  correction: Correction,
  length: Int,
  step_cm: StepCm,
) -> Bool {
  every step in 0..length {
    every grade: u8 {
      is_clear(flaws, step, step + 1, grade)
        == if correction.start_cm <= step * step_cm and correction.end_cm >= (step + 1) * step_cm {
          correction.grade <= grade
        } else if correction.start_cm < (step + 1) * step_cm
            and correction.end_cm > step * step_cm {
              correction.grade <= grade and is_clear(before, step, step + 1, grade)
            } else {
              is_clear(before, step, step + 1, grade)
            }
    }
  }
}

// Whether the centimeter of wood above a length was found to be no worse than a grade. That's by
// the last correction that covered it, or else by the marks, and has nothing to do with the grid.
pub spec fn was_passed(marks: [Mark], corrections: [Correction], cm: Int, max_grade: Int) -> Bool {
  decreases corrections.size

  last = corrections.last() else return leave_clear(marks, cm, cm + 1, max_grade)
  if last.start_cm <= cm < last.end_cm { return last.grade <= max_grade }
  was_passed(marks, corrections[..corrections.size - 1], cm, max_grade)
}

// Whether no step has a better grade than any of its wood was found to have.
pub spec fn are_no_better_than_found(
  flaws: [Flaw],
  marks: [Mark],
  corrections: [Correction],
  length: Int,
  step_cm: StepCm,
) -> Bool {
  every cm in 0..length * step_cm {
    every grade: u8 {
      not is_clear(flaws, cm / step_cm, cm / step_cm + 1, grade)
        or was_passed(marks, corrections, cm, grade)
    }
  }
}

proof fn clear_step_by_step(flaws: [Flaw], from: Int, to: Int, grade: Int) {
  require from < to, every flaw in flaws { flaw.from < flaw.to }
  claim is_clear(flaws, from, to, grade)
    == every step in from..to { is_clear(flaws, step, step + 1, grade) }
  decreases to - from

  if from + 1 < to { clear_step_by_step(flaws, from, to - 1, grade) }
}

// What `are_corrected` says of each step holds for a run of them that's all inside or all outside.
pub proof fn corrected_stretch(
  flaws: [Flaw],
  before: [Flaw],
  correction: Correction,
  length: Int,
  step_cm: StepCm,
  from: Int,
  to: Int,
) {
  require are_corrected(flaws, before, correction, length, step_cm), 0 <= from < to <= length
  require every flaw in flaws { flaw.from < flaw.to }
  require every flaw in before { flaw.from < flaw.to }
  claim if correction.start_cm <= from * step_cm and correction.end_cm >= to * step_cm {
    every grade: u8 {
      is_clear(flaws, from, to, grade) == (correction.grade <= grade)
    }
  } by {
    prove every grade: u8 {
      is_clear(flaws, from, to, grade) == (correction.grade <= grade)
    } by {
      clear_step_by_step(flaws, from, to, grade)
    }
  }

  claim if correction.end_cm <= from * step_cm or correction.start_cm >= to * step_cm {
    every grade: u8 {
      is_clear(flaws, from, to, grade) == is_clear(before, from, to, grade)
    }
  }
}
