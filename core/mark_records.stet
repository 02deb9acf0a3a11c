// A stand's marks as the records of a saved stand, which saving.stet describes.

part of marks

import cursor
import leb128

// The bytes that the first few numbers take, or -1 if one is cut short or is too large for a Size.
spec fn numbers_size(bytes: [u8], count: Int) -> Int {
  claim -1 <= result <= bytes.size
  decreases count

  if count <= 0 { return 0 }
  at = numbers_size(bytes, count - 1)
  if at < 0 or leb128.end(bytes[at..], 0) == 0 { return -1 }
  if leb128.first(bytes[at..]) <= Size.largest() { at + leb128.end(bytes[at..], 0) } else { -1 }
}

// The size of the first record, or 0 if it isn't whole.
spec fn record_size(bytes: [u8]) -> Int {
  claim 0 <= result <= bytes.size

  if 0 <= numbers_size(bytes, 3) < bytes.size { numbers_size(bytes, 3) + 1 } else { 0 }
}

spec fn first_record(bytes: [u8]) -> Flaw {
  require record_size(bytes) > 0

  Flaw {
    stem: Size(leb128.first(bytes)),
    from: Size(leb128.first(bytes[numbers_size(bytes, 1)..])),
    to: Size(leb128.first(bytes[numbers_size(bytes, 2)..])),
    grade: bytes[numbers_size(bytes, 3)],
  }
}

// Whether the bytes are whole records, with nothing left over.
spec fn are_records(bytes: [u8]) -> Bool {
  decreases bytes.size

  bytes.is_empty() or (record_size(bytes) > 0 and are_records(bytes[record_size(bytes)..]))
}

// The flaws that some records describe.
spec fn flaws_in(bytes: [u8]) -> [Flaw] {
  decreases bytes.size

  if record_size(bytes) == 0 { return [] }
  [first_record(bytes)] + flaws_in(bytes[record_size(bytes)..])
}

pub spec fn are_records_of(bytes: [u8], marks: Marks) -> Bool {
  are_records(bytes)
    and are_sorted_in_stand(flaws_in(bytes))
    and every stem: Int { flaws_of(flaws_in(bytes), stem) == marks.of(stem) }
}

// Whether these are the records of marks that `add` could have stored for some stems.
pub spec fn can_load(bytes: [u8], stems: [Staircase]) -> Bool {
  are_records(bytes)
    and are_sorted_in_stand(flaws_in(bytes))
    and lie_on_stand(flaws_in(bytes), stems)
}

pub fn Marks.to_records(self) -> List<u8> {
  claim are_records_of(result, self) and result.is_empty() == @is_empty()

  // The stems between two of these are read at once, which is quicker than reading each.
  stems = @corrected.keys().sorted()
  var out = List<u8>(), at: Size = 0, next = 0
  spec var written: [Flaw] = []
  for done, stem in stems {
    invariant out == records_for(written) and are_all_between(written, self, 0, next)
    invariant are_before(@added, at, next)
      and next == if done == 0 { 0 } else { stems[done - 1] + 1 }

    prove every other in next..stem { not @corrected.has(other) }
    (between, own) = (@read_uncorrected(next, stem, edit at), @read(stem, edit at))
    write_records(edit out, between)
    write_records(edit out, own)
    proof more_stems(written, between, self, next, stem)
    proof more_stems(written + between, own, self, stem, stem + 1)
    spec written = written + between + own
    next = stem + 1
  }

  prove every other: Int { other < next or not @corrected.has(other) }
  rest = @read_uncorrected(next, Size.largest() + 1, edit at)
  write_records(edit out, rest)
  proof more_stems(written, rest, self, next, Size.largest() + 1)
  spec all = written + rest
  proof records_read_back(all)
  prove all.is_empty() or not @of(all[0].stem).is_empty()
  out
}

fn write_records(edit out: List<u8>, flaws: [Flaw]) {
  claim out == old out + records_for(flaws)

  for flaw in flaws {
    leb128.put(edit out, u64(flaw.stem))
    leb128.put(edit out, u64(flaw.from))
    leb128.put(edit out, u64(flaw.to))
    out.push(flaw.grade)
  }
}

pub fn Marks.from_records(bytes: [u8], store: Store) -> Marks fails Impossible {
  claim succeeds == can_load(bytes, store.stems)
  claim if succeeds { are_records_of(bytes, result) and result.lie_on(store.stems) }

  var input = cursor.new(bytes), flaws = List<Flaw>(), length = 0
  while not input.is_at_end() {
    invariant are_records(input.rest) == are_records(bytes)
      and flaws + flaws_in(input.rest) == flaws_in(bytes)
    invariant are_sorted_in_stand(flaws) and lie_on_stand(flaws, store.stems)
    invariant flaws.is_empty() or length == store.stems[flaws[flaws.size - 1].stem].top()
    decreases input.rest.size

    flaw = read_record(edit input)
    if flaws.last() is some(last) and (flaw.stem, flaw.from) < (last.stem, last.from) {
      fail Impossible {}
    }

    if flaw.stem >= store.size { fail Impossible {} }

    // A stem is only measured once, however many flaws it has.
    if flaws.last()?.stem != flaw.stem { length = store.staircase(flaw.stem).length() }
    if flaw.from >= flaw.to or flaw.to > length or flaw.grade == 0 { fail Impossible {} }
    flaws.push(flaw)
  }

  Marks { added: flaws }
}

inline fn read_record(edit input: cursor.Cursor) -> Flaw fails Impossible {
  spec bytes = old input.rest

  claim succeeds == (record_size(bytes) > 0)
  claim if succeeds {
    result == first_record(bytes) and input.rest == bytes[record_size(bytes)..]
  }

  (stem, from, to, grade) = (
    input.varint_size(),
    input.varint_size(),
    input.varint_size(),
    input.u8(),
  ) catch cursor.Error(_) {
    fail Impossible {}
  }

  Flaw { stem, from, to, grade }
}
