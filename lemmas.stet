// What follows from the claims in stems.stet, in terms of the readings, marks and corrections that
// a user gave. None of this is built.

part of stems

import ./core/grading { leave_clear, was_passed }
import ./core/taper

// Once `add` has stored some readings, `diameter_at` gives the thinnest of them up to the next grid
// point. So it never gives more than was measured on either side of a length, or anywhere below.
pub proof fn never_exceeds_a_reading(stand: Stand, index: Size, readings: [u16], length_cm: Size) {
  spec next = length_cm.ceil_div(stand.step_cm)
  spec stored = stand.stem(index)?.diameter_at(length_cm)

  require index < stand.size(), stand.store.stems[index].holds(readings)
  require length_cm <= (readings.size - 1) * stand.step_cm

  claim stored is some(mm) and every point in 0..next + 1 { mm <= readings[point] }
  claim stored is some(mm) and any point in 0..next + 1 { mm == readings[point] }

  taper.is_the_thinnest(readings, next)
}

// Once `add_marked` has stored some marks, a stretch's grade is the worst of those that reach into
// it, when it's widened to the grid.
pub proof fn has_the_worst_marks_grade(stem: Stem, marked: [Mark], start_cm: Int, end_cm: Int) {
  spec low_cm = start_cm / stem.step_cm * stem.step_cm
  spec high_cm = end_cm.ceil_div(stem.step_cm) * stem.step_cm

  require are_flaws_of(stem.marks.flaws, marked, stem.stairs.top(), stem.step_cm)
  require 0 <= start_cm < end_cm <= stem.stairs.top() * stem.step_cm

  claim stem.grade_between(start_cm, end_cm) is some(grade)
    and leave_clear(marked, low_cm, high_cm, grade)
    and (grade == 0 or not leave_clear(marked, low_cm, high_cm, grade - 1))
}

// Once `regrade` has made a correction, a stretch whose steps it wholly covers has just the new
// grade, and one that shares no step with it has the grade that it had.
internal proof fn has_the_corrected_grade(
  stand: Stand,
  before: Stand,
  index: Size,
  correction: Correction,
  start_cm: Int,
  end_cm: Int,
) {
  spec step_cm = stand.step_cm
  spec from = start_cm / step_cm
  spec to = end_cm.ceil_div(step_cm)
  spec length = stand.store.stems[index].top()

  require index < stand.size(), identical(stand.store, before.store), step_cm == before.step_cm
  require are_corrected(stand.marks.of(index), before.marks.of(index), correction, length, step_cm)
  require 0 <= start_cm < end_cm <= min(length * step_cm, Int.max_value())

  claim if correction.start_cm <= from * step_cm and to * step_cm <= correction.end_cm {
    stand.stem(index)?.grade_between(start_cm, end_cm) == correction.grade
  }

  claim if correction.end_cm <= from * step_cm or correction.start_cm >= to * step_cm {
    stand.stem(index)?.grade_between(start_cm, end_cm)
      == before.stem(index)?.grade_between(start_cm, end_cm)
  }

  grading.corrected_stretch(
    stand.marks.of(index),
    before.marks.of(index),
    correction,
    length,
    step_cm,
    from,
    to,
  )
}

// A mill never gets a log that runs past the last reading, or was measured anywhere along it to be
// thinner than its row allows.
pub proof fn no_log_is_too_thin(stem: Stem, readings: [u16], list: [Price], found: Plan, cut: Cut) {
  require stem.stairs.holds(readings),
    plan.is_best(found, stem.stairs, stem.marks.flaws, stem.step_cm, list)
  require found.cuts.has(cut)
  claim 0 <= cut.start_cm < cut.end_cm <= (readings.size - 1) * stem.step_cm
  claim every point, reading in readings {
    point * stem.step_cm > cut.end_cm or reading >= list[cut.row].min_top_mm
  }

  taper.is_the_thinnest(readings, cut.end_cm / stem.step_cm)
}

// Nor does it get a log with any wood in it that was marked or regraded worse than its row accepts,
// unless a later correction covered that very wood. `add_marked` and `regrade` claim what this
// requires. For a stem whose past isn't known, such as a loaded one, it holds of no marks and the
// corrections that have been made since.
internal proof fn no_log_has_bad_wood(
  stem: Stem,
  marked: [Mark],
  corrections: [Correction],
  list: [Price],
  found: Plan,
  cut: Cut,
) {
  require are_no_better_than_found(
    stem.marks.flaws,
    marked,
    corrections,
    stem.stairs.top(),
    stem.step_cm,
  )
  require plan.is_best(found, stem.stairs, stem.marks.flaws, stem.step_cm, list),
    found.cuts.has(cut)
  claim every cm in cut.start_cm..cut.end_cm {
    was_passed(marked, corrections, cm, list[cut.row].max_grade)
  }
}
