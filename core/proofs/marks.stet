// Why marks give the same grades once they're on the grid, and once they're saved.

part of marks

proof fn order_is_ignored(
  flaws: [Flaw],
  sorted: [Flaw],
  marks: [Mark],
  length: Int,
  step_cm: StepCm,
) {
  require is_permutation(sorted, flaws), are_flaws_of(flaws, marks, length, step_cm)
  claim are_flaws_of(sorted, marks, length, step_cm)
}

proof fn one_more_stem(earlier: [Flaw], added: [Flaw], stem: Int) {
  require every flaw in earlier { flaw.stem < stem }
  require every flaw in added { flaw.stem == stem }
  claim every other: Int {
    flaws_of(earlier + added, other) == if other == stem { added } else { flaws_of(earlier, other) }
  }
}

proof fn later_stems_add_nothing(flaws: [Flaw], at: Int, stem: Int) {
  require 0 <= at <= flaws.size, every i in at..flaws.size { flaws[i].stem > stem }
  claim flaws_of(flaws[..at], stem) == flaws_of(flaws, stem)
}

proof fn stem_is_a_run(flaws: [Flaw], from: Int, to: Int, stem: Int) {
  require 0 <= from <= to <= flaws.size
  require every i, flaw in flaws {
    (i < from) == (flaw.stem < stem) and (i < to) == (flaw.stem <= stem)
  }

  claim flaws_of(flaws, stem) == flaws[from..to]

  one_more_stem(flaws[..from], flaws[from..to], stem)
  prove flaws[..from] + flaws[from..to] == flaws[..to]
  later_stems_add_nothing(flaws, to, stem)
}

spec fn record_for(flaw: Flaw) -> [u8] {
  leb128.encoding(flaw.stem) + leb128.encoding(flaw.from) + leb128.encoding(flaw.to) + [flaw.grade]
}

spec fn records_for(flaws: [Flaw]) -> [u8] { flaws.flat_map(flaw => record_for(flaw)) }

proof fn record_reads_back(flaw: Flaw, rest: [u8]) {
  spec bytes = record_for(flaw) + rest

  claim record_size(bytes) == record_for(flaw).size and first_record(bytes) == flaw
}

proof fn records_read_back(flaws: [Flaw]) {
  claim are_records_of(records_for(flaws), flaws)
    and records_for(flaws).is_empty() == flaws.is_empty()
  decreases flaws.size

  if flaws.size > 0 {
    records_read_back(flaws[1..])
    prove [flaws[0]] + flaws[1..] == flaws
    prove records_for(flaws) == record_for(flaws[0]) + records_for(flaws[1..])
    record_reads_back(flaws[0], records_for(flaws[1..]))
  }
}
