// Holds the flaws of a stand's stems, and finds them by stem. They're apart from the staircases, so
// that a stem without any costs nothing here.

part mark_records, proofs/marks

import ./grades { Flaw, are_sorted_in_stand, are_sorted_in_stem, lie_on_stand, lie_on_stem }
import ./grading { Correction, Mark, are_corrected, are_flaws_of }
import ./marking
import ./prices { StepCm }
import ./regrading { max_flat_size }
import ./staircase { Staircase }
import ./store { Impossible, Section, Store }

pub type Marks {
  // The flaws that the stems were added or loaded with. One list is the quickest to fill and read.
  added: List<Flaw> = [],

  // All the flaws of each stem that has been corrected since, which replace those. They're kept
  // apart so that a correction never moves another stem's.
  corrected: Map<Size, List<Flaw>> = Map(),
}
  claim are_sorted_in_stand(@added)
  claim every stem, flaws in @corrected {
    are_sorted_in_stem(flaws) and every flaw in flaws { flaw.stem == stem }
  }

pub fn Marks.new() -> Marks {
  claim result.is_empty() and result.lie_on([])

  Marks {}
}

spec fn flaws_of(flaws: [Flaw], stem: Int) -> [Flaw] { flaws.filter(flaw => flaw.stem == stem) }

pub spec fn Marks.of(self, stem: Int) -> [Flaw] {
  if @corrected.get(stem) is some(flaws) { flaws } else { flaws_of(@added, stem) }
}

pub spec fn Marks.is_empty(self) -> Bool {
  every stem: Int { @of(stem).is_empty() }
}

// Whether all the flaws and corrections are of these stems.
pub spec fn Marks.lie_on(self, stems: [Staircase]) -> Bool {
  lie_on_stand(@added, stems)
    and every stem, flaws in @corrected { stem < stems.size and lie_on_stand(flaws, stems) }
}

// Whether the first `count` flaws are all of stems before this one, though more may be.
spec fn are_before(flaws: [Flaw], count: Int, stem: Int) -> Bool {
  0 <= count <= flaws.size and every i in 0..count { flaws[i].stem < stem }
}

// Whether a stem's flaws start at this position, or would if it had any.
spec fn is_start(flaws: [Flaw], at: Int, stem: Int) -> Bool {
  0 <= at <= flaws.size and every i, flaw in flaws { (i < at) == (flaw.stem < stem) }
}

pub type StemMarks { pub readonly flaws: [Flaw] }
  claim are_sorted_in_stem(@flaws)

pub inline fn Marks.on(self, stem: Size) -> StemMarks {
  claim result.flaws == @of(stem)

  var at: Size = 0
  StemMarks { flaws: @read(stem, edit at) }
}

// Returns a stem's flaws. This is the only code that chooses between `corrected` and `added`. It
// looks in `added` from `at` on and moves that along, so reads in rising order take one pass.
inline fn Marks.read(self, stem: Int, edit at: Size) -> [Flaw] {
  proved require are_before(@added, at, stem)
  claim result == @of(stem) and are_all_between(result, self, stem, stem + 1)
  claim are_sorted_in_stem(result) and are_before(@added, at, stem + 1)
  claim @corrected.has(stem) or is_start(@added, at, stem + 1)

  @corrected.get(stem) else @read_uncorrected(stem, stem + 1, edit at)
}

// Returns what `read` would for all the stems from..to together, if none has been corrected.
inline fn Marks.read_uncorrected(self, from: Int, to: Int, edit at: Size) -> [Flaw] {
  proved require from <= to and are_before(@added, at, from)
  proved require every stem in from..to { not @corrected.has(stem) }
  claim are_all_between(result, self, from, to) and is_start(@added, at, to)

  start = @start_of(from, at)
  at = @start_of(to, start)
  @added[start..at]
}

// Returns where a stem's flaws start among those that were added. That's usually just past `at`, so
// it takes strides that double, and then searches the last.
inline fn Marks.start_of(self, stem: Int, at: Size) -> Size {
  proved require are_before(@added, at, stem)
  claim is_start(@added, result, stem) and result >= at

  if at >= @added.size or @added[at].stem >= stem { return at }

  var from = at + 1, stride = 1
  while from + stride <= @added.size and @added[from + stride - 1].stem < stem {
    invariant are_before(@added, from, stem) and from >= at and stride >= 1
    decreases @added.size - from

    from += stride
    stride *= 2
  }

  from + @added[from..].first_items(stride - 1).partition_point(flaw => flaw.stem < stem)
}

// Stores the marks of a stem of this many steps, which comes after all that have any so far.
pub fn Marks.add(edit self, stem: Size, length: Size, step_cm: StepCm, marks: [Mark]) {
  require every mark in marks { 0 <= mark.start_cm < mark.end_cm }
  require @added.is_empty() or @added[@added.size - 1].stem < stem
  require not @corrected.has(stem)
  claim are_flaws_of(@of(stem), marks, length, step_cm) and @of(stem).size <= marks.size
  claim every other: Int { other == stem or @of(other) == (old self).of(other) }
  claim identical(@corrected, old @corrected) and every flaw in @added {
    (old @added).has(flaw)
      or (flaw.stem == stem and flaw.from < flaw.to <= length and flaw.grade > 0)
  }

  flaws = marking.flaws_for(marks, stem, length, step_cm)
  @added.extend(flaws)
}

// Corrects the grades of one of a store's stems.
pub fn Marks.regrade(edit self, store: Store, stem: Size, step_cm: StepCm, correction: Correction) {
  require stem < store.size, 0 <= correction.start_cm < correction.end_cm
  claim are_corrected(@of(stem), (old self).of(stem), correction, store.stems[stem].top(), step_cm)
  claim every other: Int { other == stem or @of(other) == (old self).of(other) }
  claim max_flat_size(@of(stem)) <= max_flat_size((old self).of(stem)) + 2
  claim if (old self).lie_on(store.stems) { @lie_on(store.stems) }

  before = @on(stem).flaws
  length = store.staircase(stem).length()
  steps = regrading.on_grid(correction, before, stem, length, step_cm) else return
  flaws = regrading.regraded(before, steps)
  prove if @lie_on(store.stems) { lie_on_stem(flaws, stem, length) } by {
    prove lie_on_stem(before, stem, length)
  }

  // Passing wood that's already sound takes no memory.
  if flaws != before { @corrected[stem] = flaws }
}

// The flaws of a section's stems, for the slots at which those lie. The list is empty if none has
// any.
pub type BySlot { runs: List<[Flaw]> }
  claim every run in @runs { are_sorted_in_stem(run) }

pub inline fn BySlot.at(self, slot: Int) -> [Flaw] {
  claim are_sorted_in_stem(result)

  @runs.get(slot) else []
}

// Returns the flaws of the stems at a section's places from..to.
pub fn Marks.by_slot(self, section: Section, from: Size, to: Size) -> BySlot {
  require from <= to <= section.size()
  claim every place in from..to {
    result.at(section.slot_of(place)) == @of(section.first_stem + place)
  }

  (first, end) = (section.first_stem, section.first_stem + to)
  var runs = List<[Flaw]>(), at: Size = 0, stem = first + from
  while stem < end {
    invariant stem >= first + from and are_before(@added, at, stem)
    invariant runs.is_empty() or runs.size == section.size()
    invariant every place in from..to {
      (runs.get(section.slot_of(place)) else [])
        == if first + place < stem { @of(first + place) } else { [] }
    }

    decreases end - stem

    flaws = @read(stem, edit at)
    if not flaws.is_empty() {
      runs.grow_to(section.size(), [])
      runs[section.slot_of(stem - first)] = flaws
    }

    // Until there's a correction, only the stems in `added` can have flaws.
    stem = if @corrected.is_empty() { @added.get(at)?.stem else end } else { stem + 1 }
  }

  BySlot { runs }
}

// Returns the same slots, with those that have flaws first.
pub fn BySlot.flawed_first(self, take slots: List<u16>) -> List<u16> {
  claim is_permutation(result, old slots) and @has_flawed_first(result)

  if @runs.is_empty() { return slots }
  slots.filter(slot => not @at(slot).is_empty()) + slots.filter(slot => @at(slot).is_empty())
}

pub spec fn BySlot.has_flawed_first(self, slots: [u16]) -> Bool {
  every j in 0..slots.size {
    every i in 0..j { not @at(slots[i]).is_empty() or @at(slots[j]).is_empty() }
  }
}
