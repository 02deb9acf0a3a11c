// Stores each harvested stem's taper as a string of step bits, and tries log price lists directly
// against those bits.
//
// Lengths are in centimeters from the butt, and diameters are in millimeters. saving.stet has the
// calls that save and load a stand.

pub module

must only panic explicitly
must terminate

part saving, lemmas

import ./core/batch
import ./core/cutting
import ./core/grades
import ./core/grading { Correction, are_corrected, are_flaws_of, are_no_better_than_found }
import ./core/overflow
import ./core/marks { Marks, StemMarks }
import ./core/plan
import ./core/prices
import ./core/regrading
import ./core/staircase { Staircase }
import ./core/store { Store }
import ./core/totals

pub type Mark = grading.Mark
pub type Price = prices.Price
pub type Plan = plan.Plan
pub type Cut = plan.Cut

// The distance between two readings, which is the spacing of the measuring grid.
pub type StepCm = prices.StepCm

// Any number of stems that were measured on the same grid.
pub type Stand { pub readonly step_cm: StepCm, store: Store, marks: Marks }
  claim @marks.lie_on(@store.stems)

// One stem of a stand. It borrows the stand's bits and marks.
pub type Stem { step_cm: StepCm, stairs: Staircase, marks: StemMarks }

// What a stand would yield. log_counts has the number of logs for each row of the price list.
pub data Yield { value: i128, log_counts: List<Size> }

pub data NoReadings {}

NoReadings is Shown {
  fn text(self) -> Text { "a stem needs at least one diameter" }
}

// The position is that of the mark in its list, counting from 0.
pub data BadMark { position: Size }

BadMark is Shown {
  fn text(self) -> Text {
    "mark {@position} starts below 0, or doesn't end above its start"
  }
}

pub data NoSuchStem { index: Int }

NoSuchStem is Shown {
  fn text(self) -> Text { "the stand has no stem {@index}" }
}

pub data BadStretch {}

BadStretch is Shown {
  fn text(self) -> Text { "the stretch starts below 0, or doesn't end above its start" }
}

pub fn Stand.new(step_cm: StepCm) -> Stand {
  claim result.step_cm == step_cm and result.size() == 0

  Stand { step_cm, store: Store.new(), marks: Marks.new() }
}

// Returns the number of stems.
pub fn Stand.size(self) -> Size {
  claim result == @store.stems.size

  @store.size
}

// Smooths a stem and stores it as the stand's last. The first reading is at the butt, and each of
// the others is one step further up.
pub fn Stand.add(edit self, diameters_mm: [u16]) fails NoReadings {
  claim fails == diameters_mm.is_empty()
  claim if succeeds { @size() == (old self).size() + 1 } else { identical(self, old self) }

  // The new stem has the smoothed readings, and the earlier ones and the grid are as they were.
  claim if succeeds { @store.stems[(old self).size()].holds(diameters_mm) }
  claim (old @store.stems).is_prefix_of(@store.stems) and @step_cm == old @step_cm
  claim identical(@marks, old @marks) and @marks.of((old self).size()).is_empty()

  if diameters_mm.is_empty() { fail NoReadings {} }
  @store.add(diameters_mm)
}

// Adds a stem as `add` does, with marks that may overlap and come in any order. A mark counts for
// every step of the grid that it reaches into, up to the last reading.
pub fn Stand.add_marked(edit self, diameters_mm: [u16], marked: [Mark]) fails NoReadings | BadMark {
  spec index = (old self).size()
  spec first_bad = marked.find_where(mark => not (0 <= mark.start_cm < mark.end_cm))

  claim if diameters_mm.is_empty() {
    fails NoReadings {}
  } else if first_bad is some(position) {
    fails BadMark { position }
  } else {
    succeeds
  }

  claim if succeeds { @size() == index + 1 } else { identical(self, old self) }

  // The new stem has the smoothed readings and the marks' grades.
  claim if succeeds { @store.stems[index].holds(diameters_mm) }
  claim if succeeds {
    are_flaws_of(@marks.of(index), marked, diameters_mm.size - 1, @step_cm)
  }

  claim if succeeds {
    are_no_better_than_found(@marks.of(index), marked, [], diameters_mm.size - 1, @step_cm)
  }

  claim if succeeds { regrading.max_flat_size(@marks.of(index)) <= 2 * marked.size }

  // The earlier stems, their marks and the grid are as they were.
  claim (old @store.stems).is_prefix_of(@store.stems) and @step_cm == old @step_cm
  claim every earlier in 0..index { @marks.of(earlier) == (old @marks).of(earlier) }

  if diameters_mm.is_empty() { fail NoReadings {} }
  if marked.find_where(mark => mark.start_cm < 0 or mark.end_cm <= mark.start_cm)
      is some(position) {
    fail BadMark { position }
  }

  @marks.add(@store.size, diameters_mm.size - 1, @step_cm, marked)
  @store.add(diameters_mm)
}

// Corrects the grade of a stretch of a stem, up to the last reading. A step of the grid that the
// stretch wholly covers gets the new grade, better or worse. One that it only partly covers gets
// the worse of its old grade and the new one, so give whole steps to clear wood.
pub fn Stand.regrade(edit self, index: Int, start_cm: Int, end_cm: Int, grade: u8)
    fails NoSuchStem | BadStretch {
  claim if not (0 <= index < (old self).size()) {
    fails NoSuchStem { index }
  } else if not (0 <= start_cm < end_cm) {
    fails BadStretch {}
  } else {
    succeeds
  }

  claim if fails { identical(self, old self) }

  // Each step has the grade that's described above, or keeps its own if the stretch isn't in it.
  claim if succeeds {
    are_corrected(
      @marks.of(index),
      (old @marks).of(index),
      Correction { start_cm, end_cm, grade },
      @store.stems[index].top(),
      @step_cm,
    )
  }

  // Whatever was found on the stem before, no wood gets a better grade than it was last given.
  claim if succeeds {
    length = @store.stems[index].top()
    correction = Correction { start_cm, end_cm, grade }
    every marked: List<Mark> {
      every earlier: List<Correction> {
        if are_no_better_than_found((old @marks).of(index), marked, earlier, length, @step_cm) {
          are_no_better_than_found(
            @marks.of(index),
            marked,
            earlier + [correction],
            length,
            @step_cm,
          )
        }
      }
    }
  }

  // In any order, a stem keeps at most two flaws for each of its marks and corrections.
  claim regrading.max_flat_size(@marks.of(index))
    <= regrading.max_flat_size((old @marks).of(index)) + 2

  // Every diameter and length, the grid and the other stems' marks are as they were.
  claim identical(@store, old @store) and @step_cm == old @step_cm
  claim every other: Int { other == index or @marks.of(other) == (old @marks).of(other) }
  claim never panics

  if index < 0 or index >= @size() { fail NoSuchStem { index } }
  if start_cm < 0 or end_cm <= start_cm { fail BadStretch {} }

  @marks.regrade(@store, index, @step_cm, Correction { start_cm, end_cm, grade })
}

// Returns a stem by the order in which it was added, counting from 0.
pub fn Stand.stem(self, index: Int) -> Stem? {
  claim (result is not none) == (0 <= index < @size())
  claim if result is some(stem) {
    stem.step_cm == @step_cm
      and stem.stairs == @store.stems[index]
      and stem.marks.flaws == @marks.of(index)
  }

  if 0 <= index < @size() {
    Stem { step_cm: @step_cm, stairs: @store.staircase(index), marks: @marks.on(index) }
  } else {
    none
  }
}

// Returns what the stand would yield if every stem were cut as `best_cuts` says. It uses all cores.
pub fn Stand.total(self, list: [Price]) -> Yield {
  // The value is the sum of the stems' best, each of which is what `best_cuts` gets.
  claim result.value == range_list(0, @size())
    .sum(index => totals.best_value_of(@store, @marks, index, list, @step_cm))

  // The counts are of logs that can all be cut, one best plan for each stem, and make up the value.
  claim any plans: totals.Plans {
    totals.are_counts_of(result.log_counts, plans, @store, @marks, 0, @size(), list, @step_cm)
  }

  claim result.value
    == range_list(0, list.size).sum(row => result.log_counts[row] * list[row].value)

  counted = totals.count_logs(@store, @marks, list, @step_cm)
  proof totals.counts_are_worth_the_best(
    counted.by_row,
    counted.plans,
    @store,
    @marks,
    0,
    @size(),
    list,
    @step_cm,
  )
  Yield { value: counted.value(list), log_counts: counted.by_row }
}

// Calls visit with each stem's index and best cuts, in order, and stops if it fails. The plans are
// worked out ahead on all cores, so it's much faster than calling `best_cuts` on each stem.
pub fn Stand.each_plan<E>(self, list: [Price], visit: fn(Size, Plan) fails E) fails E {
  // Each stem comes once, in order, with a plan that can be cut and is the best.
  claim before batch.hand_over(index, found, _) {
    index == batch.hand_over.calls.size
      and index < @store.stems.size
      and plan.is_best(found, @store.stems[index], @marks.of(index), @step_cm, list)
  } except [visit]

  claim if succeeds { batch.hand_over.calls.size == @size() } except [visit]

  // A visit that fails is the last, and the caller always hears of it.
  claim before batch.hand_over(_, _, _) { batch.hand_over never failed } except [visit]
  claim succeeds == (batch.hand_over never failed) except [visit]

  batch.each_plan(@store, @marks, list, @step_cm, visit)
}

// Whether the stem has at most some two billion readings, so that no question about it may panic.
spec fn Stem.is_short_enough(self) -> Bool { @stairs.top() < 1 << 31 }

// Returns the distance from the butt to the last reading.
pub fn Stem.length_cm(self) -> Int {
  claim result == @stairs.top() * @step_cm
  claim never panics except [overflow.too_large]
  claim if @is_short_enough() { overflow.too_large never called }

  prices.point_cm(@stairs.length(), @step_cm)
}

// Returns the stored diameter at a length, or none if that's off the stem. Between two readings
// it's the upper one's, since nothing says that the stem is any thicker there.
pub fn Stem.diameter_at(self, length_cm: Int) -> u16? {
  claim (result is not none) == (0 <= length_cm <= @stairs.top() * @step_cm)
  claim if result is some(mm) { mm == @stairs.diameter(length_cm.ceil_div(@step_cm)) }
  claim never panics

  if length_cm < 0 { none } else { @stairs.diameter_at(length_cm.ceil_div(@step_cm)) }
}

// Returns the greatest length at which the stem is still this thick, or none if even its butt
// isn't.
pub fn Stem.length_at(self, diameter_mm: Int) -> Int? {
  claim (result is none) == (@stairs.diameter(0) < diameter_mm)
  claim if result is some(cm) {
    cm % @step_cm == 0 and @stairs.is_thick_for(diameter_mm, cm / @step_cm + 1)
  }

  claim never panics except [overflow.too_large]
  claim if @is_short_enough() { overflow.too_large never called }

  points = @stairs.points_at_least(diameter_mm)
  if points == 0 { none } else { prices.point_cm(points - 1, @step_cm) }
}

// Returns the worst grade of the steps that a stretch reaches into. It's none if the stretch is
// empty, runs backward or isn't wholly on the stem.
pub fn Stem.grade_between(self, start_cm: Int, end_cm: Int) -> u8? {
  claim (result is not none) == (0 <= start_cm < end_cm <= @stairs.top() * @step_cm)
  claim if result is some(grade) {
    grades.is_grade(@marks.flaws, start_cm / @step_cm, end_cm.ceil_div(@step_cm), grade)
  }

  claim never panics

  if start_cm < 0 or end_cm <= start_cm { return none }
  (from, to) = (start_cm / @step_cm, end_cm.ceil_div(@step_cm))
  if to <= @stairs.length() { grades.grade_of(@marks.flaws, from, to) } else { none }
}

// Returns the most valuable way to cut the stem at its grid points, with no log of a worse grade
// than its row accepts.
pub fn Stem.best_cuts(self, list: [Price]) -> Plan {
  claim every i in 1..result.cuts.size { result.cuts[i - 1].end_cm <= result.cuts[i].start_cm }
  claim every cut in result.cuts { plan.is_salable(cut, list) }
  claim every cut in result.cuts { plan.is_on_stem(cut, @stairs, @marks.flaws, @step_cm) }
  claim result.value == result.cuts.sum(cut => list[cut.row].value)
  claim plan.is_best(result, @stairs, @marks.flaws, @step_cm, list)

  // No other logs that can be cut and sold are worth more.
  claim every others: List<Cut> {
    if plan.are_valid(others, @stairs, @marks.flaws, @step_cm, list) {
      others.sum(cut => cutting.value_of(list, cut.row)) <= result.value
    }
  }

  claim never panics except [overflow.too_large]
  claim if @is_short_enough() { overflow.too_large never called }

  found = plan.best_for(@stairs, @marks, @step_cm, list)
  prove every others: List<Cut> {
    if plan.are_valid(others, @stairs, @marks.flaws, @step_cm, list) {
      others.sum(cut => cutting.value_of(list, cut.row)) <= found.value
    }
  } by {
    plan.nothing_is_worth_more(others, @stairs, @marks.flaws, @step_cm, list)
  }

  found
}
