// Why a stem's flaws can be found among a stand's, and are the same once they're saved.

part of marks

proof fn one_more_stem(earlier: [Flaw], added: [Flaw], stem: Int) {
  require every flaw in earlier { flaw.stem < stem }
  require every flaw in added { flaw.stem == stem }
  claim every other: Int {
    flaws_of(earlier + added, other) == if other == stem { added } else { flaws_of(earlier, other) }
  }
}

proof fn stem_is_a_run(flaws: [Flaw], from: Int, to: Int, stem: Int) {
  require is_run(flaws, from, to, stem)
  claim flaws_of(flaws, stem) == flaws[from..to]
}

// Whether some flaws are in order, and are just those of the stems before `next`.
spec fn are_all_before(flaws: [Flaw], marks: Marks, next: Int) -> Bool {
  are_sorted_in_stand(flaws)
    and (every flaw in flaws { flaw.stem < next })
    and every stem: Int { stem >= next or flaws_of(flaws, stem) == marks.of(stem) }
}

// Whether just the first `count` flaws are of stems before `next`.
spec fn are_before(flaws: [Flaw], count: Int, next: Int) -> Bool {
  0 <= count <= flaws.size and every i, flaw in flaws { (i < count) == (flaw.stem < next) }
}

proof fn uncorrected_stems(written: [Flaw], marks: Marks, from: Int, to: Int, next: Int, end: Int) {
  spec added = marks.added

  require are_all_before(written, marks, next), next <= end
  require are_before(added, from, next), are_before(added, to, end)
  require every stem, _ in marks.corrected { stem < next or stem >= end }

  claim from <= to and are_all_before(written + added[from..to], marks, end)

  prove added[..from] + added[from..to] + added[to..] == added
}

proof fn corrected_stem(written: [Flaw], marks: Marks, stem: Size) {
  require are_all_before(written, marks, stem), marks.corrected.has(stem)
  claim are_all_before(written + marks.corrected[stem], marks, stem + 1)
}

spec fn record_for(flaw: Flaw) -> [u8] {
  leb128.encoding(flaw.stem) + leb128.encoding(flaw.from) + leb128.encoding(flaw.to) + [flaw.grade]
}

spec fn records_for(flaws: [Flaw]) -> [u8] { flaws.flat_map(flaw => record_for(flaw)) }

proof fn record_reads_back(flaw: Flaw, rest: [u8]) {
  spec bytes = record_for(flaw) + rest

  claim record_size(bytes) == record_for(flaw).size and first_record(bytes) == flaw
}

proof fn records_read_back(flaws: [Flaw]) {
  claim are_records(records_for(flaws))
    and flaws_in(records_for(flaws)) == flaws
    and records_for(flaws).is_empty() == flaws.is_empty()
  decreases flaws.size

  if flaws.size > 0 {
    records_read_back(flaws[1..])
    prove [flaws[0]] + flaws[1..] == flaws
    record_reads_back(flaws[0], records_for(flaws[1..]))
  }
}

pub proof fn records_can_load(bytes: [u8], marks: Marks, stems: [Staircase]) {
  require are_records_of(bytes, marks), marks.lie_on(stems)
  claim can_load(bytes, stems)

  prove every flaw in flaws_in(bytes) { marks.of(flaw.stem).has(flaw) }
}
