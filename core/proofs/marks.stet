// Why marks give the same grades once they're on the grid, and once they're saved.

part of marks

proof fn reaches_the_same_steps(mark: Mark, step_cm: StepCm, point: Int) {
  require 0 <= mark.start_cm < mark.end_cm
  claim (mark.start_cm / step_cm >= point) == (mark.start_cm >= point * step_cm)
  claim (mark.end_cm.ceil_div(step_cm) <= point) == (mark.end_cm <= point * step_cm)
  claim mark.start_cm / step_cm < mark.end_cm.ceil_div(step_cm)
}

proof fn one_more_mark(flaws: [Flaw], marks: [Mark], stem: Size, length: Size, step_cm: StepCm) {
  spec mark = marks[marks.size - 1]
  spec start = mark.start_cm / step_cm
  spec end = min(mark.end_cm.ceil_div(step_cm), length)
  spec more = if start < end and mark.grade > 0 {
    flaws + [Flaw { stem, from: start, to: end, grade: mark.grade }]
  } else {
    flaws
  }

  require marks.size > 0, 0 <= mark.start_cm < mark.end_cm
  require are_flaws_of(flaws, marks[..marks.size - 1], length, step_cm)

  claim every from in 0..length {
    every to in from + 1..length + 1 {
      every grade in 0..256 {
        is_clear(more, from, to, grade) == leave_clear(marks, from * step_cm, to * step_cm, grade)
      }
    }
  } by {
    reaches_the_same_steps(mark, step_cm, from)
    reaches_the_same_steps(mark, step_cm, to)
    prove is_clear(flaws, from, to, grade)
      == leave_clear(marks[..marks.size - 1], from * step_cm, to * step_cm, grade)
  }
}

proof fn order_is_ignored(
  flaws: [Flaw],
  sorted: [Flaw],
  marks: [Mark],
  length: Int,
  step_cm: StepCm,
) {
  require is_permutation(sorted, flaws), are_flaws_of(flaws, marks, length, step_cm)
  claim are_flaws_of(sorted, marks, length, step_cm)
}

proof fn one_more_stem(earlier: [Flaw], added: [Flaw], stem: Int) {
  require every flaw in earlier { flaw.stem < stem }
  require every flaw in added { flaw.stem == stem }
  claim every other: Int {
    flaws_of(earlier + added, other) == if other == stem { added } else { flaws_of(earlier, other) }
  } by {
    filter_join(earlier, added, flaw => flaw.stem == other)
    if other == stem {
      filter_none(earlier, flaw => flaw.stem == other)
      filter_all(added, flaw => flaw.stem == other)
    } else {
      filter_none(added, flaw => flaw.stem == other)
    }
  }
}

proof fn later_stems_add_nothing(flaws: [Flaw], at: Int, stem: Int) {
  require 0 <= at <= flaws.size, every i in at..flaws.size { flaws[i].stem > stem }
  claim flaws_of(flaws[..at], stem) == flaws_of(flaws, stem)

  filter_join(flaws[..at], flaws[at..], flaw => flaw.stem == stem)
  filter_none(flaws[at..], flaw => flaw.stem == stem)
}

proof fn stem_is_a_run(flaws: [Flaw], from: Int, to: Int, stem: Int) {
  require 0 <= from <= to <= flaws.size
  require every i, flaw in flaws {
    (i < from) == (flaw.stem < stem) and (i < to) == (flaw.stem <= stem)
  }

  claim flaws_of(flaws, stem) == flaws[from..to]

  one_more_stem(flaws[..from], flaws[from..to], stem)
  prove flaws[..from] + flaws[from..to] == flaws[..to]
  later_stems_add_nothing(flaws, to, stem)
}

spec fn record_for(flaw: Flaw) -> [u8] {
  leb128.encoding(flaw.stem) + leb128.encoding(flaw.from) + leb128.encoding(flaw.to) + [flaw.grade]
}

spec fn records_for(flaws: [Flaw]) -> [u8] { flaws.flat_map(flaw => record_for(flaw)) }

proof fn record_reads_back(flaw: Flaw, rest: [u8]) {
  spec bytes = record_for(flaw) + rest

  claim record_size(bytes) == record_for(flaw).size and first_record(bytes) == flaw

  from_at = leb128.encoding(flaw.stem).size
  to_at = from_at + leb128.encoding(flaw.from).size
  leb128.reads_back(bytes, u64(flaw.stem))
  prove numbers_size(bytes, 1) == from_at
  leb128.reads_back(bytes[from_at..], u64(flaw.from))
  prove numbers_size(bytes, 2) == to_at
  leb128.reads_back(bytes[to_at..], u64(flaw.to))
  prove numbers_size(bytes, 3) == to_at + leb128.encoding(flaw.to).size
}

proof fn records_read_back(flaws: [Flaw]) {
  claim are_records_of(records_for(flaws), flaws)
    and records_for(flaws).is_empty() == flaws.is_empty()
  decreases flaws.size

  if flaws.size > 0 {
    records_read_back(flaws[1..])
    prove [flaws[0]] + flaws[1..] == flaws
    prove records_for(flaws) == record_for(flaws[0]) + records_for(flaws[1..])
    record_reads_back(flaws[0], records_for(flaws[1..]))
    prove records_for(flaws)[record_for(flaws[0]).size..] == records_for(flaws[1..])
  }
}
