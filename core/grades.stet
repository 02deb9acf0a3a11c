// The wood of a stem that's worse than grade 0, and the grade that it gives a stretch.
//
// Step i lies between the grid points i and i + 1, so a log between two points has the steps
// from..to.

// A mark on the grid. A stem's steps from..to are of this grade, or worse where flaws overlap.
pub data Flaw { stem: Size, from: Size, to: Size, grade: u8 }

Flaw is Ordered

// Whether a flaw puts wood that's worse than a grade into the steps from..to.
pub inline fn Flaw.spoils(self, from: Int, to: Int, max_grade: u8) -> Bool {
  @grade > max_grade and @from < to and @to > from
}

// Whether none of the steps from..to is worse than a grade.
pub spec fn is_clear(flaws: [Flaw], from: Int, to: Int, max_grade: Int) -> Bool {
  every flaw in flaws {
    flaw.grade <= max_grade or flaw.to <= from or flaw.from >= to
  }
}

// Whether a grade is that of the worst of the steps from..to.
pub spec fn is_grade(flaws: [Flaw], from: Int, to: Int, grade: Int) -> Bool {
  is_clear(flaws, from, to, grade) and (grade == 0 or not is_clear(flaws, from, to, grade - 1))
}

// Whether flaws are in order of where they start.
pub spec fn are_sorted(flaws: [Flaw]) -> Bool {
  every j in 0..flaws.size {
    every i in 0..j { flaws[i].from <= flaws[j].from }
  }
}

pub fn grade_of(flaws: [Flaw], from: Int, to: Int) -> u8 {
  claim is_grade(flaws, from, to, result)

  var worst = u8(0)
  for flaw in flaws {
    if flaw.spoils(from, to, worst) { worst = flaw.grade }
  }

  worst
}

// For each grade, the lowest point at which a log that accepts it may start, if the log ends above
// the start of every flaw that has been passed. So a series of rising ends takes one pass over the
// flaws.
pub type Floors { by_grade: List<Size> = [], pub readonly passed: Size = 0 }
  claim @by_grade.size <= u8.max_value()

pub fn Floors.new() -> Floors {
  claim result.passed == 0 and every grade: u8 { result.of(grade) == 0 }

  Floors {}
}

pub inline fn Floors.of(self, max_grade: u8) -> Size { @by_grade.get(max_grade) else 0 }

// The highest end of the first flaws that are worse than a grade.
pub spec fn floor_of(flaws: [Flaw], count: Int, max_grade: Int) -> Int {
  require count <= flaws.size
  claim result >= 0
  claim every flaw in flaws[..max(count, 0)] { flaw.grade <= max_grade or flaw.to <= result }
  claim result == 0
    or any flaw in flaws[..max(count, 0)] { flaw.grade > max_grade and flaw.to == result }
  decreases count

  if count <= 0 { return 0 }
  earlier = floor_of(flaws, count - 1, max_grade)
  if flaws[count - 1].grade > max_grade { max(earlier, flaws[count - 1].to) } else { earlier }
}

// Whether only these flaws have been passed, and none of them starts at a point or above it.
pub spec fn Floors.is_below(self, flaws: [Flaw], point: Int) -> Bool {
  @passed <= flaws.size
    and (every i in 0..@passed { flaws[i].from < point })
    and every grade: u8 { @of(grade) == floor_of(flaws, @passed, grade) }
}

// Whether just the flaws that start below a point have been passed.
pub spec fn Floors.is_at(self, flaws: [Flaw], point: Int) -> Bool {
  @is_below(flaws, point) and every i in @passed..flaws.size { flaws[i].from >= point }
}

pub proof fn clear_above_the_floor(
  floors: Floors,
  flaws: [Flaw],
  start: Int,
  end: Int,
  max_grade: u8,
) {
  require floors.is_at(flaws, end), start >= 0
  claim is_clear(flaws, start, end, max_grade) == (floors.of(max_grade) <= start)
}

inline fn Floors.pass(edit self, flaw: Flaw) {
  require @passed < Size.largest()
  claim @passed == old @passed + 1
  claim every grade: u8 {
    @of(grade)
      == if flaw.grade > grade { max((old self).of(grade), flaw.to) } else { (old self).of(grade) }
  }

  @by_grade.grow_to(flaw.grade, 0)
  for grade in 0..flaw.grade { @by_grade[grade] = max(@by_grade[grade], flaw.to) }
  @passed += 1
}

internal inline fn Floors.rise_to(edit self, flaws: [Flaw], point: Int) {
  proved require are_sorted(flaws) and @is_below(flaws, point)
  claim @is_at(flaws, point) and @passed >= old @passed

  while flaws.get(@passed) is some(flaw) and flaw.from < point {
    decreases flaws.size - @passed

    @pass(flaw)
  }
}

// Returns the lowest point, from `lowest` up, at which a log has no wood that's worse than a grade.
internal fn Floors.first_clear_end(
  edit self,
  flaws: [Flaw],
  lowest: Size,
  steps: u16,
  max_grade: u8,
) -> Int {
  proved require are_sorted(flaws) and @is_below(flaws, lowest) and steps <= lowest
  claim result >= lowest and @is_at(flaws, result)
  claim is_clear(flaws, result - steps, result, max_grade)
  claim every end in lowest..result { not is_clear(flaws, end - steps, end, max_grade) }

  var end = max(lowest, @of(max_grade) + steps)
  while flaws.get(@passed) is some(flaw) and flaw.from < end {
    // No lower end would do, and the flaws that have been passed are out of this one's way.
    invariant every lower in lowest..end { not is_clear(flaws, lower - steps, lower, max_grade) }
    invariant @is_below(flaws, end) and end == max(lowest, @of(max_grade) + steps)
    decreases flaws.size - @passed

    @pass(flaw)
    end = max(lowest, @of(max_grade) + steps)
  }

  end
}

// Returns the grade of a log from this start to the point that the floors have risen to.
pub fn Floors.grade_from(self, start: Size) -> u8 {
  claim @of(result) <= start and (result == 0 or @of(result - 1) > start)

  u8(@by_grade.find_where(floor => floor <= start) else @by_grade.size)
}

// Whether a correction's steps now have its grade, and all the others have the grades that they
// had.
pub spec fn are_regraded(flaws: [Flaw], before: [Flaw], correction: Flaw) -> Bool {
  every step: Int {
    every grade: u8 {
      is_clear(flaws, step, step + 1, grade)
        == if correction.from <= step < correction.to {
          correction.grade <= grade
        } else {
          is_clear(before, step, step + 1, grade)
        }
    }
  }
}

// Whether each flaw has some wood of this stem, and is worse than grade 0.
pub spec fn belong_to(flaws: [Flaw], stem: Int, length: Int) -> Bool {
  every flaw in flaws {
    flaw.stem == stem and flaw.from < flaw.to <= length and flaw.grade > 0
  }
}

// Whether each flaw has some wood, and lies above those before it.
spec fn are_apart(flaws: [Flaw]) -> Bool {
  every j, flaw in flaws {
    flaw.from < flaw.to and every i in 0..j { flaws[i].to <= flaw.from }
  }
}

// How many flaws it may take to give the same grades with no overlap.
pub spec fn room_for(flaws: [Flaw]) -> Int {
  claim flaws.size <= result <= 2 * flaws.size

  if are_apart(flaws) { flaws.size } else { 2 * flaws.size }
}

// Returns a stem's flaws once the steps of a correction have its grade, which may be 0. They
// don't overlap, or each correction would add a flaw for every one that it cuts in two.
internal fn regraded(flaws: [Flaw], correction: Flaw) -> List<Flaw> {
  proved require are_sorted(flaws) and correction.from < correction.to
  proved require every flaw in flaws { flaw.stem == correction.stem }
  claim are_sorted(result) and every flaw in result { flaw.stem == correction.stem }
  claim are_regraded(result, flaws, correction)
  claim room_for(result) <= room_for(flaws) + 2
  claim every length: Int {
    if correction.to <= length and belong_to(flaws, correction.stem, length) {
      belong_to(result, correction.stem, length)
    }
  }

  if is_flat(flaws) {
    cut_in(flaws, correction)
  } else {
    cut_in(flattened(flaws, correction.stem), correction)
  }
}

fn is_flat(flaws: [Flaw]) -> Bool {
  claim result == are_apart(flaws)

  var end = 0
  for flaw in flaws {
    if flaw.from < end or flaw.to <= flaw.from { return false }
    end = flaw.to
  }

  true
}

// Returns flaws that give the same grades, and don't overlap.
fn flattened(flaws: [Flaw], stem: Size) -> List<Flaw> {
  proved require are_sorted(flaws)
  claim are_apart(result) and result.size <= 2 * flaws.size
  claim every kept in result {
    kept.stem == stem and kept.grade > 0 and any flaw in flaws { kept.to <= flaw.to }
  }

  claim every step: Int {
    every grade: u8 {
      is_clear(result, step, step + 1, grade) == is_clear(flaws, step, step + 1, grade)
    }
  }

  var out = List<Flaw>(), floors = Floors.new(), from: Size = 0
  loop {
    // The steps below `from` have their grades, and each flaw for them ends where one of the old
    // ones starts or ends.
    invariant floors.is_below(flaws, from + 1) and are_apart(out)
    invariant every kept in out {
      kept.to <= from
        and kept.stem == stem
        and kept.grade > 0
        and any flaw in flaws { kept.to <= flaw.to }
    }

    invariant every step: Int {
      every grade: u8 {
        is_clear(out, step, step + 1, grade)
          == (step >= from or is_clear(flaws, step, step + 1, grade))
      }
    }

    invariant out.size <= ends_up_to(flaws, from)
    decreases Size.largest() - from

    // The grade can't change until the next flaw starts, or the worst of those here ends.
    floors.rise_to(flaws, from + 1)
    grade = floors.grade_from(from)
    next_start = flaws.get(floors.passed)?.from
    var to = from
    if grade == 0 {
      to = next_start else break
    } else {
      to = min(floors.of(grade - 1), next_start else Size.largest())
      out.push(Flaw { stem, from, to, grade })
    }

    from = to
  }

  out
}

// How many of the flaws' starts and ends lie at a point or below it.
spec fn ends_up_to(flaws: [Flaw], point: Int) -> Int {
  flaws.count(flaw => flaw.from <= point) + flaws.count(flaw => flaw.to <= point)
}

// A correction can only cut one of these flaws at each of its ends.
fn cut_in(flaws: [Flaw], correction: Flaw) -> List<Flaw> {
  proved require are_apart(flaws) and correction.from < correction.to
  claim are_apart(result) and result.size <= flaws.size + 2
  claim are_regraded(result, flaws, correction)
  claim every flaw in result {
    (flaw == correction and flaw.grade > 0) or any whole in flaws {
      flaw.stem == whole.stem and flaw.to <= whole.to and flaw.grade == whole.grade
    }
  }

  below = flaws.partition_point(flaw => flaw.from < correction.from)
  above = flaws.partition_point(flaw => flaw.to <= correction.to)
  var out = List<Flaw>()
  out.reserve(below + 1 + flaws.size - above)
  out.extend(flaws[..below])
  if below > 0 {
    out[below - 1].to = min(flaws[below - 1].to, correction.from)
  }

  if correction.grade > 0 { out.push(correction) }
  if flaws.get(above) is some(flaw) {
    out.push(Flaw { ..flaw, from: max(flaw.from, correction.to) })
    out.extend(flaws[above + 1..])
  }

  out
}
