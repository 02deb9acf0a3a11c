// The wood of a stem that's worse than grade 0, and the grade that it gives a stretch.
//
// Step i lies between the grid points i and i + 1, so a log between two points has the steps
// from..to.

import ./staircase { Staircase }

// A mark on the grid. A stem's steps from..to are of this grade, or worse where flaws overlap.
pub data Flaw { stem: Size, from: Size, to: Size, grade: u8 }

Flaw is Ordered

// Whether a flaw puts wood that's worse than a grade into the steps from..to.
pub inline fn Flaw.spoils(self, from: Int, to: Int, max_grade: u8) -> Bool {
  @grade > max_grade and @from < to and @to > from
}

// Whether none of the steps from..to is worse than a grade.
pub spec fn is_clear(flaws: [Flaw], from: Int, to: Int, max_grade: Int) -> Bool {
  every flaw in flaws {
    flaw.grade <= max_grade or flaw.to <= from or flaw.from >= to
  }
}

// Whether a grade is that of the worst of the steps from..to.
pub spec fn is_grade(flaws: [Flaw], from: Int, to: Int, grade: Int) -> Bool {
  is_clear(flaws, from, to, grade) and (grade == 0 or not is_clear(flaws, from, to, grade - 1))
}

pub fn grade_of(flaws: [Flaw], from: Int, to: Int) -> u8 {
  claim is_grade(flaws, from, to, result)

  var worst = u8(0)
  for flaw in flaws {
    if flaw.spoils(from, to, worst) { worst = flaw.grade }
  }

  worst
}

// Whether one stem's flaws are in order of where they start.
pub spec fn are_sorted_in_stem(flaws: [Flaw]) -> Bool {
  every j in 0..flaws.size {
    every i in 0..j { flaws[i].from <= flaws[j].from }
  }
}

// Whether a stand's flaws are in order of their stems, and each stem's in order of where they
// start.
pub spec fn are_sorted_in_stand(flaws: [Flaw]) -> Bool {
  every j in 0..flaws.size {
    every i in 0..j {
      (flaws[i].stem, flaws[i].from) <= (flaws[j].stem, flaws[j].from)
    }
  }
}

// Whether each flaw has some wood of this stem, and is worse than grade 0.
pub spec fn lie_on_stem(flaws: [Flaw], stem: Int, length: Int) -> Bool {
  every flaw in flaws {
    flaw.stem == stem and flaw.from < flaw.to <= length and flaw.grade > 0
  }
}

// Whether each flaw has some wood of one of these stems, and is worse than grade 0.
pub spec fn lie_on_stand(flaws: [Flaw], stems: [Staircase]) -> Bool {
  every flaw in flaws {
    flaw.stem < stems.size and flaw.from < flaw.to <= stems[flaw.stem].top() and flaw.grade > 0
  }
}
