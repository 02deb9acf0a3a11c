// Why marks give the same grades once they're on the grid, and once they're saved.

part of marks

proof fn order_is_ignored(
  flaws: [Flaw],
  sorted: [Flaw],
  marks: [Mark],
  length: Int,
  step_cm: StepCm,
) {
  require is_permutation(sorted, flaws), are_flaws_of(flaws, marks, length, step_cm)
  claim are_flaws_of(sorted, marks, length, step_cm)
}

proof fn one_more_stem(earlier: [Flaw], added: [Flaw], stem: Int) {
  require every flaw in earlier { flaw.stem < stem }
  require every flaw in added { flaw.stem == stem }
  claim every other: Int {
    flaws_of(earlier + added, other) == if other == stem { added } else { flaws_of(earlier, other) }
  }
}

proof fn stem_is_a_run(flaws: [Flaw], from: Int, to: Int, stem: Int) {
  require is_run(flaws, from, to, stem)
  claim flaws_of(flaws, stem) == flaws[from..to]
}

proof fn clear_step_by_step(flaws: [Flaw], from: Int, to: Int, grade: Int) {
  require from < to, every flaw in flaws { flaw.from < flaw.to }
  claim is_clear(flaws, from, to, grade)
    == every step in from..to { is_clear(flaws, step, step + 1, grade) }
  decreases to - from

  if from + 1 < to { clear_step_by_step(flaws, from, to - 1, grade) }
}

// What `are_corrected` says of each step holds for a run of them that's all inside or all outside.
pub proof fn corrected_stretch(
  flaws: [Flaw],
  before: [Flaw],
  mark: Mark,
  length: Int,
  step_cm: StepCm,
  from: Int,
  to: Int,
) {
  require are_corrected(flaws, before, mark, length, step_cm), 0 <= from < to <= length
  require every flaw in flaws { flaw.from < flaw.to }
  require every flaw in before { flaw.from < flaw.to }
  claim if mark.start_cm <= from * step_cm and mark.end_cm >= to * step_cm {
    every grade: u8 { is_clear(flaws, from, to, grade) == (mark.grade <= grade) }
  } by {
    prove every grade: u8 { is_clear(flaws, from, to, grade) == (mark.grade <= grade) } by {
      clear_step_by_step(flaws, from, to, grade)
    }
  }

  claim if mark.end_cm <= from * step_cm or mark.start_cm >= to * step_cm {
    every grade: u8 {
      is_clear(flaws, from, to, grade) == is_clear(before, from, to, grade)
    }
  }
}

// Whether some flaws are in order, and are just those of the stems before `next`.
spec fn are_all_before(flaws: [Flaw], marks: Marks, next: Int) -> Bool {
  are_in_order(flaws)
    and (every flaw in flaws { flaw.stem < next })
    and every stem: Int { stem >= next or flaws_of(flaws, stem) == marks.of(stem) }
}

// Whether just the first `count` flaws are of stems before `next`.
spec fn are_before(flaws: [Flaw], count: Int, next: Int) -> Bool {
  0 <= count <= flaws.size and every i, flaw in flaws { (i < count) == (flaw.stem < next) }
}

proof fn uncorrected_stems(written: [Flaw], marks: Marks, from: Int, to: Int, next: Int, end: Int) {
  spec added = marks.added

  require are_all_before(written, marks, next), next <= end
  require are_before(added, from, next), are_before(added, to, end)
  require every stem, _ in marks.corrected { stem < next or stem >= end }

  claim from <= to and are_all_before(written + added[from..to], marks, end)

  prove added[..from] + added[from..to] + added[to..] == added
}

proof fn corrected_stem(written: [Flaw], marks: Marks, stem: Size) {
  require are_all_before(written, marks, stem), marks.corrected.has(stem)
  claim are_all_before(written + marks.corrected[stem], marks, stem + 1)
}

spec fn record_for(flaw: Flaw) -> [u8] {
  leb128.encoding(flaw.stem) + leb128.encoding(flaw.from) + leb128.encoding(flaw.to) + [flaw.grade]
}

spec fn records_for(flaws: [Flaw]) -> [u8] { flaws.flat_map(flaw => record_for(flaw)) }

proof fn record_reads_back(flaw: Flaw, rest: [u8]) {
  spec bytes = record_for(flaw) + rest

  claim record_size(bytes) == record_for(flaw).size and first_record(bytes) == flaw
}

proof fn records_read_back(flaws: [Flaw]) {
  claim are_records(records_for(flaws))
    and flaws_in(records_for(flaws)) == flaws
    and records_for(flaws).is_empty() == flaws.is_empty()
  decreases flaws.size

  if flaws.size > 0 {
    records_read_back(flaws[1..])
    prove [flaws[0]] + flaws[1..] == flaws
    record_reads_back(flaws[0], records_for(flaws[1..]))
  }
}

pub proof fn records_can_load(bytes: [u8], marks: Marks, stems: [Staircase]) {
  require are_records_of(bytes, marks), marks.lie_on(stems)
  claim can_load(bytes, stems)

  prove every flaw in flaws_in(bytes) { marks.of(flaw.stem).has(flaw) }
}
