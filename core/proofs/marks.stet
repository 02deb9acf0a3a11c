// Why a stand's flaws are the same once they've been saved and loaded.

part of marks

// Whether some flaws are in order, and are just those of the stems from..to.
spec fn are_all_between(flaws: [Flaw], marks: Marks, from: Int, to: Int) -> Bool {
  are_sorted_in_stand(flaws)
    and (every flaw in flaws { from <= flaw.stem < to })
    and every stem in from..to { flaws_of(flaws, stem) == marks.of(stem) }
}

proof fn more_stems(earlier: [Flaw], later: [Flaw], marks: Marks, from: Int, to: Int) {
  require 0 <= from <= to
  require are_all_between(earlier, marks, 0, from), are_all_between(later, marks, from, to)
  claim are_all_between(earlier + later, marks, 0, to)
}

spec fn record_for(flaw: Flaw) -> [u8] {
  leb128.encoding(flaw.stem) + leb128.encoding(flaw.from) + leb128.encoding(flaw.to) + [flaw.grade]
}

spec fn records_for(flaws: [Flaw]) -> [u8] { flaws.flat_map(flaw => record_for(flaw)) }

proof fn record_reads_back(flaw: Flaw, rest: [u8]) {
  spec bytes = record_for(flaw) + rest

  claim record_size(bytes) == record_for(flaw).size and first_record(bytes) == flaw
}

proof fn records_read_back(flaws: [Flaw]) {
  claim are_records(records_for(flaws))
    and flaws_in(records_for(flaws)) == flaws
    and records_for(flaws).is_empty() == flaws.is_empty()
  decreases flaws.size

  if flaws.size > 0 {
    records_read_back(flaws[1..])
    prove [flaws[0]] + flaws[1..] == flaws
    record_reads_back(flaws[0], records_for(flaws[1..]))
  }
}

pub proof fn records_can_load(bytes: [u8], marks: Marks, stems: [Staircase]) {
  require are_records_of(bytes, marks), marks.lie_on(stems)
  claim can_load(bytes, stems)

  prove every flaw in flaws_in(bytes) { marks.of(flaw.stem).has(flaw) }
}
