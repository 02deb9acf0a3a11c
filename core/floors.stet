// Keeps track of a stem's flaws on the way up it, so that the search, the layout of its logs and a
// correction can each tell where wood of a grade may start.

import ./grades { Flaw, are_sorted_in_stem, is_clear }

// For each grade, the lowest point at which a log that accepts it may start, if the log ends above
// the start of every flaw that has been passed. So a series of rising ends takes one pass over the
// flaws.
pub type Floors { by_grade: List<Size> = [], pub readonly passed: Size = 0 }
  claim @by_grade.size <= u8.max_value()

pub fn Floors.new() -> Floors {
  claim result.passed == 0 and every grade: u8 { result.of(grade) == 0 }

  Floors {}
}

pub inline fn Floors.of(self, max_grade: u8) -> Size { @by_grade.get(max_grade) else 0 }

// The highest end of the first flaws that are worse than a grade.
pub spec fn floor_of(flaws: [Flaw], count: Int, max_grade: Int) -> Int {
  require count <= flaws.size
  claim result >= 0
  claim every flaw in flaws[..max(count, 0)] { flaw.grade <= max_grade or flaw.to <= result }
  claim result == 0
    or any flaw in flaws[..max(count, 0)] { flaw.grade > max_grade and flaw.to == result }
  decreases count

  if count <= 0 { return 0 }
  earlier = floor_of(flaws, count - 1, max_grade)
  if flaws[count - 1].grade > max_grade { max(earlier, flaws[count - 1].to) } else { earlier }
}

// Whether only these flaws have been passed, and none of them starts at a point or above it.
pub spec fn Floors.is_below(self, flaws: [Flaw], point: Int) -> Bool {
  @passed <= flaws.size
    and (every i in 0..@passed { flaws[i].from < point })
    and every grade: u8 { @of(grade) == floor_of(flaws, @passed, grade) }
}

// Whether just the flaws that start below a point have been passed.
pub spec fn Floors.is_at(self, flaws: [Flaw], point: Int) -> Bool {
  @is_below(flaws, point) and every i in @passed..flaws.size { flaws[i].from >= point }
}

pub proof fn clear_above_the_floor(
  floors: Floors,
  flaws: [Flaw],
  start: Int,
  end: Int,
  max_grade: u8,
) {
  require floors.is_at(flaws, end), start >= 0
  claim is_clear(flaws, start, end, max_grade) == (floors.of(max_grade) <= start)
}

inline fn Floors.pass(edit self, flaw: Flaw) {
  require @passed < Size.largest()
  claim @passed == old @passed + 1
  claim every grade: u8 {
    @of(grade)
      == if flaw.grade > grade { max((old self).of(grade), flaw.to) } else { (old self).of(grade) }
  }

  @by_grade.grow_to(flaw.grade, 0)
  for grade in 0..flaw.grade { @by_grade[grade] = max(@by_grade[grade], flaw.to) }
  @passed += 1
}

internal inline fn Floors.rise_to(edit self, flaws: [Flaw], point: Int) {
  proved require are_sorted_in_stem(flaws) and @is_below(flaws, point)
  claim @is_at(flaws, point) and @passed >= old @passed

  while flaws.get(@passed) is some(flaw) and flaw.from < point {
    decreases flaws.size - @passed

    @pass(flaw)
  }
}

// Returns the lowest point, from `lowest` up, at which a log has no wood that's worse than a grade.
internal fn Floors.first_clear_end(
  edit self,
  flaws: [Flaw],
  lowest: Size,
  steps: u16,
  max_grade: u8,
) -> Int {
  proved require are_sorted_in_stem(flaws) and @is_below(flaws, lowest) and steps <= lowest
  claim result >= lowest and @is_at(flaws, result)
  claim is_clear(flaws, result - steps, result, max_grade)
  claim every end in lowest..result { not is_clear(flaws, end - steps, end, max_grade) }

  var end = max(lowest, @of(max_grade) + steps)
  while flaws.get(@passed) is some(flaw) and flaw.from < end {
    // No lower end would do, and the flaws that have been passed are out of this one's way.
    invariant every lower in lowest..end { not is_clear(flaws, lower - steps, lower, max_grade) }
    invariant @is_below(flaws, end) and end == max(lowest, @of(max_grade) + steps)
    decreases flaws.size - @passed

    @pass(flaw)
    end = max(lowest, @of(max_grade) + steps)
  }

  end
}

// Returns the grade of a log from this start to the point that the floors have risen to.
pub fn Floors.grade_from(self, start: Size) -> u8 {
  claim @of(result) <= start and (result == 0 or @of(result - 1) > start)

  u8(@by_grade.find_where(floor => floor <= start) else @by_grade.size)
}
