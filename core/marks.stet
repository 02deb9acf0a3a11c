// Holds the marks of a stand's stems, apart from their staircases, so that a stem without any costs
// nothing here.

part mark_records, proofs/marks

import ./grades { Flaw, are_sorted, grade_of, is_clear }
import ./prices { StepCm }
import ./regrading { room_for }
import ./staircase { Staircase }
import ./store { Impossible, Section, Store }

// A place where a harvester found rot, a crook or the like. A higher grade is worse, and unmarked
// wood is grade 0.
pub data Mark { start_cm: Int, end_cm: Int, grade: u8 }

// Returns the steps that a mark reaches into on a stem of this many, if there are any.
inline fn Mark.on_grid(self, stem: Size, length: Size, step_cm: StepCm) -> Flaw? {
  require 0 <= @start_cm < @end_cm

  (from, to) = (@start_cm / step_cm, min(@end_cm.ceil_div(step_cm), length))
  if from < to { Flaw { stem, from, to, grade: @grade } } else { none }
}

// Returns the steps that get a correction's grade, if there are any. It leaves out a step at either
// end that's worse and is only partly covered, since the grader didn't pass the rest of its wood.
fn Mark.as_correction(self, flaws: [Flaw], stem: Size, length: Size, step_cm: StepCm) -> Flaw? {
  require 0 <= @start_cm < @end_cm

  reached = try @on_grid(stem, length, step_cm)
  var (from, to) = (reached.from, reached.to)
  if @start_cm % step_cm != 0 and grade_of(flaws, from, from + 1) > @grade { from += 1 }
  if @end_cm / step_cm < to and grade_of(flaws, to - 1, to) > @grade { to -= 1 }
  if from < to { Flaw { ..reached, from, to } } else { none }
}

// Whether no mark that's worse than a grade reaches into a stretch. Touching it doesn't count.
pub spec fn leave_clear(marks: [Mark], start_cm: Int, end_cm: Int, max_grade: Int) -> Bool {
  every mark in marks {
    mark.grade <= max_grade or mark.end_cm <= start_cm or mark.start_cm >= end_cm
  }
}

// Whether some flaws grade every run of a stem's steps as its marks do.
pub spec fn are_flaws_of(flaws: [Flaw], marks: [Mark], length: Int, step_cm: StepCm) -> Bool {
  every from in 0..length {
    every to in from + 1..length + 1 {
      every grade in 0..256 {
        is_clear(flaws, from, to, grade) == leave_clear(marks, from * step_cm, to * step_cm, grade)
      }
    }
  }
}

// Whether each step that a mark wholly covers now has its grade, each that it partly covers has the
// worse of that and the one that it had, and each other is as it was.
pub spec fn are_corrected(
  flaws: [Flaw],
  before: [Flaw],
  mark: Mark,
  length: Int,
  step_cm: StepCm,
) -> Bool {
  every step in 0..length {
    every grade: u8 {
      is_clear(flaws, step, step + 1, grade)
        == if mark.start_cm <= step * step_cm and mark.end_cm >= (step + 1) * step_cm {
          mark.grade <= grade
        } else if mark.start_cm < (step + 1) * step_cm and mark.end_cm > step * step_cm {
          mark.grade <= grade and is_clear(before, step, step + 1, grade)
        } else {
          is_clear(before, step, step + 1, grade)
        }
    }
  }
}

// Whether the centimeter of wood above a length was found to be no worse than a grade. That's by
// the last correction that covered it, or else by the marks, and has nothing to do with the grid.
pub spec fn was_passed(marks: [Mark], corrections: [Mark], cm: Int, max_grade: Int) -> Bool {
  decreases corrections.size

  last = corrections.last() else return leave_clear(marks, cm, cm + 1, max_grade)
  if last.start_cm <= cm < last.end_cm { return last.grade <= max_grade }
  was_passed(marks, corrections[..corrections.size - 1], cm, max_grade)
}

// Whether no step has a better grade than any of its wood was found to have.
pub spec fn hide_nothing(
  flaws: [Flaw],
  marks: [Mark],
  corrections: [Mark],
  length: Int,
  step_cm: StepCm,
) -> Bool {
  every cm in 0..length * step_cm {
    every grade: u8 {
      not is_clear(flaws, cm / step_cm, cm / step_cm + 1, grade)
        or was_passed(marks, corrections, cm, grade)
    }
  }
}

// Whether flaws are in order of their stems, and each stem's in order of where they start.
spec fn are_in_order(flaws: [Flaw]) -> Bool {
  every j in 0..flaws.size {
    every i in 0..j {
      (flaws[i].stem, flaws[i].from) <= (flaws[j].stem, flaws[j].from)
    }
  }
}

// Whether each flaw has some wood of one of these stems, and is worse than grade 0.
spec fn lie_on(flaws: [Flaw], stems: [Staircase]) -> Bool {
  every flaw in flaws {
    flaw.stem < stems.size and flaw.from < flaw.to <= stems[flaw.stem].top() and flaw.grade > 0
  }
}

pub type Marks {
  // The flaws that the stems were added or loaded with. One list is the quickest to fill and read.
  added: List<Flaw> = [],

  // All the flaws of each stem that has been corrected since, which replace those. They're kept
  // apart so that a correction never moves another stem's.
  corrected: Map<Size, List<Flaw>> = Map(),
}
  claim are_in_order(@added)
  claim every stem, flaws in @corrected {
    are_sorted(flaws) and every flaw in flaws { flaw.stem == stem }
  }

pub fn Marks.new() -> Marks {
  claim result.is_empty() and result.lie_on([])

  Marks {}
}

spec fn flaws_of(flaws: [Flaw], stem: Int) -> [Flaw] { flaws.filter(flaw => flaw.stem == stem) }

pub spec fn Marks.of(self, stem: Int) -> [Flaw] {
  if @corrected.get(stem) is some(flaws) { flaws } else { flaws_of(@added, stem) }
}

pub spec fn Marks.is_empty(self) -> Bool {
  every stem: Int { @of(stem).is_empty() }
}

// Whether all the flaws and corrections are of these stems.
pub spec fn Marks.lie_on(self, stems: [Staircase]) -> Bool {
  lie_on(@added, stems)
    and every stem, flaws in @corrected { stem < stems.size and lie_on(flaws, stems) }
}

// Whether the flaws below `from` are of earlier stems, and those from `to` on are of later ones.
spec fn is_run(flaws: [Flaw], from: Int, to: Int, stem: Int) -> Bool {
  0 <= from <= to <= flaws.size and every i, flaw in flaws {
    (i < from) == (flaw.stem < stem) and (i < to) == (flaw.stem <= stem)
  }
}

pub type StemMarks { pub readonly flaws: [Flaw] }
  claim are_sorted(@flaws)

pub fn Marks.on(self, stem: Int) -> StemMarks {
  claim result.flaws == @of(stem)

  if @corrected.get(stem) is some(flaws) { return StemMarks { flaws } }
  (from, to) = @run_of(stem)
  StemMarks { flaws: @added[from..to] }
}

// Returns where a stem's flaws start and end among those that were added, or where they'd go.
inline fn Marks.run_of(self, stem: Int) -> (Int, Int) {
  claim is_run(@added, result.0, result.1, stem)
  claim @added[result.0..result.1] == flaws_of(@added, stem)

  from = @added.partition_point(flaw => flaw.stem < stem)
  to = @added.partition_point(flaw => flaw.stem <= stem)
  proof stem_is_a_run(@added, from, to, stem)
  (from, to)
}

// Stores the marks of a stem of this many steps, which comes after all that have any so far.
pub fn Marks.add(edit self, stem: Size, length: Size, step_cm: StepCm, marks: [Mark]) {
  require every mark in marks { 0 <= mark.start_cm < mark.end_cm }
  require @added.is_empty() or @added[@added.size - 1].stem < stem
  require not @corrected.has(stem)
  claim are_flaws_of(@of(stem), marks, length, step_cm) and @of(stem).size <= marks.size
  claim every other: Int { other == stem or @of(other) == (old self).of(other) }
  claim identical(@corrected, old @corrected) and every flaw in @added {
    (old @added).has(flaw)
      or (flaw.stem == stem and flaw.from < flaw.to <= length and flaw.grade > 0)
  }

  var flaws = List<Flaw>()
  for mark in marks {
    if mark.on_grid(stem, length, step_cm) is some(flaw) and flaw.grade > 0 { flaws.push(flaw) }
  }

  spec unsorted = flaws
  flaws.sort()
  proof order_is_ignored(unsorted, flaws, marks, length, step_cm)
  proof one_more_stem(@added, flaws, stem)
  @added.extend(flaws)
}

// Corrects the grades of one of a store's stems.
pub fn Marks.regrade(edit self, store: Store, stem: Size, step_cm: StepCm, mark: Mark) {
  require stem < store.size, 0 <= mark.start_cm < mark.end_cm
  claim are_corrected(@of(stem), (old self).of(stem), mark, store.stems[stem].top(), step_cm)
  claim every other: Int { other == stem or @of(other) == (old self).of(other) }
  claim room_for(@of(stem)) <= room_for((old self).of(stem)) + 2
  claim if (old self).lie_on(store.stems) { @lie_on(store.stems) }

  before = @on(stem).flaws
  length = store.staircase(stem).length()
  correction = mark.as_correction(before, stem, length, step_cm) else return
  flaws = regrading.regraded(before, correction)
  prove if @lie_on(store.stems) { grades.belong_to(flaws, stem, length) } by {
    prove grades.belong_to(before, stem, length)
  }

  // Passing wood that's already sound takes no memory.
  if flaws != before { @corrected[stem] = flaws }
}

// The flaws of a section's stems, for the slots at which those lie. The list is empty if none has
// any.
pub type BySlot { runs: List<[Flaw]> }
  claim every run in @runs { are_sorted(run) }

pub inline fn BySlot.at(self, slot: Int) -> [Flaw] {
  claim are_sorted(result)

  @runs.get(slot) else []
}

// Returns the flaws of the stems at a section's places from..to.
pub fn Marks.by_slot(self, section: Section, from: Size, to: Size) -> BySlot {
  require from <= to <= section.size()
  claim every place in from..to {
    result.at(section.slot_of(place)) == @of(section.first_stem + place)
  }

  var runs = List<[Flaw]>()
  var at = @added.partition_point(flaw => flaw.stem < section.first_stem + from)
  while at < @added.size and @added[at].stem < section.first_stem + to {
    invariant 0 <= at <= @added.size and (runs.is_empty() or runs.size == section.size())
    invariant every i in at..@added.size { @added[i].stem >= section.first_stem + from }
    invariant every place in from..to {
      (runs.get(section.slot_of(place)) else [])
        == flaws_of(@added[..at], section.first_stem + place)
    }

    decreases @added.size - at

    stem = @added[at].stem
    count = @added[at..].find_where(flaw => flaw.stem != stem) else @added.size - at
    proof one_more_stem(@added[..at], @added[at..at + count], stem)
    prove @added[..at] + @added[at..at + count] == @added[..at + count]
    runs.grow_to(section.size(), [])
    runs[section.slot_of(stem - section.first_stem)] = @added[at..at + count]
    at += count
  }

  if @corrected.is_empty() { return BySlot { runs } }

  for place in from..to {
    invariant every each in from..to {
      stem = section.first_stem + each
      (runs.get(section.slot_of(each)) else [])
        == if each < place { @of(stem) } else { flaws_of(@added, stem) }
    }

    flaws = @corrected.get(section.first_stem + place) else continue
    runs.grow_to(section.size(), [])
    runs[section.slot_of(place)] = flaws
  }

  BySlot { runs }
}

// Returns the same slots, with those that have flaws first.
pub fn BySlot.flawed_first(self, take slots: List<u16>) -> List<u16> {
  claim is_permutation(result, old slots) and @has_flawed_first(result)

  if @runs.is_empty() { return slots }
  slots.filter(slot => not @at(slot).is_empty()) + slots.filter(slot => @at(slot).is_empty())
}

pub spec fn BySlot.has_flawed_first(self, slots: [u16]) -> Bool {
  every j in 0..slots.size {
    every i in 0..j { not @at(slots[i]).is_empty() or @at(slots[j]).is_empty() }
  }
}
