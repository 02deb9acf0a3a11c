// Puts a stem's marks on the grid, as flaws.

import ./grades { Flaw, are_sorted_in_stem, lie_on_stem }
import ./grading { Mark, are_flaws_of }
import ./prices { StepCm }

// Returns the steps from..to that a stretch reaches into, on a stem of this many. There may be
// none.
pub inline fn steps_reached(
  start_cm: Int,
  end_cm: Int,
  length: Size,
  step_cm: StepCm,
) -> (Int, Int) {
  require 0 <= start_cm < end_cm

  (start_cm / step_cm, min(end_cm.ceil_div(step_cm), length))
}

// Returns the flaws that some marks give a stem of this many steps.
pub inline fn flaws_for(marks: [Mark], stem: Size, length: Size, step_cm: StepCm) -> List<Flaw> {
  require every mark in marks { 0 <= mark.start_cm < mark.end_cm }
  claim are_flaws_of(result, marks, length, step_cm) and result.size <= marks.size
  claim are_sorted_in_stem(result) and lie_on_stem(result, stem, length)

  var flaws = List<Flaw>()
  for mark in marks {
    invariant lie_on_stem(flaws, stem, length)

    (from, to) = steps_reached(mark.start_cm, mark.end_cm, length, step_cm)
    if from < to and mark.grade > 0 { flaws.push(Flaw { stem, from, to, grade: mark.grade }) }
  }

  spec unsorted = flaws
  flaws.sort()
  proof order_is_ignored(unsorted, flaws, marks, length, step_cm)
  flaws
}

proof fn order_is_ignored(
  flaws: [Flaw],
  sorted: [Flaw],
  marks: [Mark],
  length: Int,
  step_cm: StepCm,
) {
  require is_permutation(sorted, flaws), are_flaws_of(flaws, marks, length, step_cm)
  claim are_flaws_of(sorted, marks, length, step_cm)
}
