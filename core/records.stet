// A store's stems as the records of a saved stand, which saving.stet describes. Each section is
// written and read on a core of its own.

part of store

import cursor
import leb128
import parallel
import ./overflow { too_large }

pub data Impossible {}

// The bytes before the words of the first record, or 0 if they're cut short.
spec fn head_size(bytes: [u8]) -> Int {
  if bytes.size < 2 or leb128.end(bytes[2..], 0) == 0 { 0 } else { 2 + leb128.end(bytes[2..], 0) }
}

// The size of the first record, or 0 if it's cut short.
spec fn record_size(bytes: [u8]) -> Int {
  claim 0 <= result <= bytes.size

  if head_size(bytes) == 0 { return 0 }
  size = head_size(bytes) + 8 * leb128.first(bytes[2..])
  if size <= min(bytes.size, Size.max_items()) { size } else { 0 }
}

spec fn first_record(bytes: [u8]) -> Staircase {
  require record_size(bytes) > 0

  Staircase {
    butt_mm: u16_at(bytes, 0),
    words: words_in(bytes[head_size(bytes)..record_size(bytes)]),
  }
}

spec fn u16_at(bytes: [u8], at: Int) -> u16 {
  require 0 <= at <= bytes.size - 2

  bytes[at..at + 2].load_le16(0)
}

spec fn words_in(bytes: [u8]) -> [u64] {
  range_list(0, bytes.size / 8).map(index => word_at(bytes, 8 * index))
}

spec fn word_at(bytes: [u8], at: Int) -> u64 {
  if 0 <= at <= bytes.size - 8 { bytes[at..at + 8].load_le64(0) } else { 0 }
}

// Whether the bytes are whole records, with nothing left over.
pub spec fn are_records(bytes: [u8]) -> Bool {
  decreases bytes.size

  bytes.is_empty() or (record_size(bytes) > 0 and are_records(bytes[record_size(bytes)..]))
}

// The stems that some records describe.
pub spec fn stems_in(bytes: [u8]) -> [Staircase] {
  claim result.size <= bytes.size
  decreases bytes.size

  if record_size(bytes) == 0 {
    []
  } else {
    [first_record(bytes)] + stems_in(bytes[record_size(bytes)..])
  }
}

pub spec fn are_records_of(bytes: [u8], stems: [Staircase]) -> Bool {
  are_records(bytes) and stems_in(bytes) == stems
}

// Whether these are the records of stems that `add` could have stored.
pub spec fn can_load(bytes: [u8]) -> Bool {
  are_records(bytes) and every stairs in stems_in(bytes) { stairs.is_proper() }
}

// Returns the records, with room for this many bytes before and after them.
pub fn Store.to_records(self, before: Size, after: Size) -> List<u8> {
  claim result.size >= before + after
  claim are_records_of(result[before..result.size - after], @stems)

  sizes = parallel.filled_by(@section_count(), number => @section(number).saved_size())
  var bounds: List<Int> = [before]
  for done, size in sizes {
    invariant bounds.size == done + 1 and bounds[0] == before
    invariant every n in 0..done { bounds[n + 1] == bounds[n] + sizes[n] }

    bounds.push(bounds[bounds.size - 1].checked_add(size) else too_large())
  }

  var out = List.filled(bounds[bounds.size - 1].checked_add(after) else too_large(), u8(0))
  parallel.parts(edit out, bounds, (number, edit part) => {
    // The parts are joined end to end, so the earlier ones are the records of the earlier stems.
    invariant are_records_of(out[before..bounds[number]], @stems[..@first_stem(number)])

    spec earlier = out[before..bounds[number]]
    section = @section(number)
    section.save(edit part)
    proof records_append(earlier, @stems[..@first_stem(number)], part, section.stems)
  })

  out
}

fn Section.saved_size(self) -> Int {
  claim result == bytes_for(@stems) and result >= 0

  var size = 8 * @words.size
  for slot in 0..@size() {
    invariant size == 8 * @words.size + range_list(0, slot).sum(each => head_for(@at(each)))

    size += 2 + count_size(@staircase(slot).words.size)
  }

  proof sum_by_slot(self, stairs => head_for(stairs))
  proof has_all_words(self)
  size
}

// Returns how many bytes a count of words takes.
inline fn count_size(count: Size) -> Int {
  claim result == leb128.encoding(count).size

  max(count.bit_width(), 1).ceil_div(7)
}

fn Section.save(self, edit out: [u8]) {
  proved require out.size == bytes_for(@stems)
  claim are_records_of(out, @stems)

  var at = 0
  for place in 0..@size() {
    invariant at == bytes_for(@stems[..place]) and 0 <= at <= out.size

    spec start = at
    spec earlier = out[..at]
    prove bytes_for(@stems) == at + bytes_for([@stems[place]]) + bytes_for(@stems[place + 1..])
    at += save_stem(@staircase(@slot_of(place)), edit out[at..])
    prove out[..start] == earlier
    proof records_append(earlier, @stems[..place], out[start..at], [@stems[place]])
    prove earlier + out[start..at] == out[..at]
    prove @stems[..place] + [@stems[place]] == @stems[..place + 1]
  }
}

// Writes a record at the start of `out`, and returns its size.
inline fn save_stem(stairs: Staircase, edit out: [u8]) -> Size {
  proved require head_for(stairs) + 8 * stairs.words.size <= out.size
  claim result == head_for(stairs) + 8 * stairs.words.size
  claim are_records_of(out[..result], [stairs])

  out.store_le16(0, stairs.butt_mm)
  var count = stairs.words.size, at = 2
  while count >= 128 {
    invariant 2 <= at <= out.size and u16_at(out, 0) == stairs.butt_mm
    invariant out[2..at] + leb128.encoding(count) == leb128.encoding(stairs.words.size)

    out[at] = u8(128 + count % 128)
    (count, at) = (count / 128, at + 1)
  }

  out[at] = u8(count)
  size = at + 1 + 8 * stairs.words.size
  write_words(stairs.words, edit out[at + 1..size])
  size
}

inline fn write_words(words: [u64], edit stored: [u8]) {
  require stored.size == 8 * words.size
  claim words_in(stored) == words

  for index, word in words {
    invariant every earlier in 0..index { word_at(stored, 8 * earlier) == words[earlier] }

    stored.store_le64(8 * index, word)
  }
}

pub fn Store.from_records(bytes: [u8]) -> Store fails Impossible {
  claim succeeds == can_load(bytes)
  claim if succeeds { result.stems == stems_in(bytes) }

  (first_stems, byte_starts) = find_sections(bytes)
  last = first_stems.size - 1
  proof piece_is_stretch(bytes, first_stems, byte_starts, last)
  open = read_section(bytes[byte_starts[last]..])
  proof has_all_words(open.section(0))
  prove every number in 0..last {
    piece = bytes[byte_starts[number]..byte_starts[number + 1]]
    is_piece(piece, stems_in(piece).size) and stems_in(piece).size > 0
  }

  sections = parallel.filled_by(last, number => {
    load_section(bytes[byte_starts[number]..byte_starts[number + 1]])
  })

  prove every number in 0..last {
    is_loaded(sections[number], bytes[byte_starts[number]..byte_starts[number + 1]])
  }

  spec stems = stems_in(bytes)
  var full = List<Full>(), max_length = open.lengths.max() else 0
  for number, each in take sections {
    invariant full.size == number
      and every first in first_stems[..number + 1] { first <= stems.size }
    invariant every n, section in full {
      is_stretch(section.stems, stems, first_stems[n], first_stems[n + 1])
    }

    invariant every i in 0..first_stems[number] {
      stems[i].is_proper() and stems[i].top() <= max_length
    }

    invariant every stairs in open.stems { stairs.top() <= max_length }

    proof piece_is_stretch(bytes, first_stems, byte_starts, number + 1)
    (section, longest) = take each else fail Impossible {}
    full.push(section)
    max_length = max(max_length, longest)
  }

  size = first_stems[last] + open.starts.size
  Store { full, open, first_stems, size, max_length, stems: proof_only(stems) }
}

// Returns a full section and the steps in its longest stem, or none if a stem is impossible.
fn load_section(bytes: [u8]) -> (Full, Size)? {
  proved require is_piece(bytes, stems_in(bytes).size) and stems_in(bytes).size > 0
  claim is_loaded(result, bytes)
  claim never panics
  claim terminates

  stems = read_section(bytes) catch _ { return none }
  (stems.sorted(), stems.lengths.max() else 0)
}

// Returns each section's first stem and first byte. Only the records' sizes say where each starts,
// so one core has to skim them all.
fn find_sections(bytes: [u8]) -> (List<Size>, List<Size>) fails Impossible {
  claim succeeds == are_records(bytes)
  claim if succeeds { are_pieces(bytes, result.0, result.1) }
  claim if succeeds {
    rest = bytes[result.1[result.1.size - 1]..]
    is_piece(rest, stems_in(rest).size) and not is_full_of(stems_in(rest))
  }

  var input = cursor.new(bytes), stem_count = 0, word_count = 0
  var first_stems: List<Size> = [0], byte_starts: List<Size> = [0]
  spec var start = 0, at = 0
  while not input.is_at_end() {
    invariant 0 <= start <= at <= bytes.size
      and input.rest == bytes[at..]
      and input.position() == at
    invariant are_records(bytes) == are_records(bytes[at..])
    invariant start == byte_starts[byte_starts.size - 1]
    invariant first_stems[first_stems.size - 1] + stem_count <= at
    invariant is_piece(bytes[start..at], stem_count) and not is_full_of(stems_in(bytes[start..at]))
    invariant word_count == words_of(stems_in(bytes[start..at]))

    bytes.prefetch(input.position() + 2048)
    (_, stored) = read_record(edit input)
    proof one_more_record(bytes, start, at)
    spec at += record_size(bytes[at..])
    (stem_count, word_count) = (stem_count + 1, word_count + stored.size / 8)
    if is_full(stem_count, word_count) {
      first_stems.push(first_stems[first_stems.size - 1] + stem_count)
      byte_starts.push(input.position())
      (stem_count, word_count) = (0, 0)
      spec start = at
    }
  }

  (first_stems, byte_starts)
}

fn read_section(bytes: [u8]) -> Open fails Impossible {
  proved require is_piece(bytes, stems_in(bytes).size)
  claim succeeds == can_load(bytes)
  claim if succeeds { result.stems == stems_in(bytes) }

  var input = cursor.new(bytes), all_words = List.filled(bytes.size / 8, u64(0)), start = 0
  var butts_mm = List<u16>(), starts = List<u16>(), lengths = List<Size>()
  spec var stems: [Staircase] = []
  while not input.is_at_end() {
    invariant are_records(input.rest) and stems + stems_in(input.rest) == stems_in(bytes)
    invariant start == words_of(stems)
    invariant all_words.size == bytes.size / 8 and 0 <= 8 * start <= bytes.size - input.rest.size
    invariant lengths.size == stems.size and lie_in(stems, butts_mm, starts, [], all_words[..start])
    invariant every place, stairs in stems { stairs.is_proper() and lengths[place] == stairs.top() }

    spec next = first_record(input.rest)
    prove stems_in(bytes)[stems.size] == next
    proof fewer_words(stems_in(bytes), stems.size, stems_in(bytes).size - 1)
    (butt_mm, stored) = read_record(edit input)
    read_words(stored, edit all_words[start..][..stored.size / 8])

    stairs = Staircase { butt_mm, words: all_words[start..][..stored.size / 8] }
    if not stairs.is_well_formed() { fail Impossible {} }
    lengths.push(stairs.length())
    butts_mm.push(butt_mm)
    starts.push(u16(start))
    start += stored.size / 8
    spec stems = stems + [next]
  }

  all_words.truncate(start)
  Open { words: all_words, butts_mm, starts, lengths, stems: proof_only(stems) }
}

inline fn read_words(stored: [u8], edit words: [u64]) {
  require words.size == stored.size / 8
  claim words == words_in(stored)

  for index in 0..words.size { words[index] = stored.load_le64(8 * index) }
}

// Returns a stem's butt, and the bytes of its words.
inline fn read_record(edit input: cursor.Cursor) -> (u16, [u8]) fails Impossible {
  spec bytes = old input.rest

  claim succeeds == (record_size(bytes) > 0)
  claim if succeeds {
    input.rest == bytes[record_size(bytes)..]
      and input.position() == (old input).position() + record_size(bytes)
      and result.0 == first_record(bytes).butt_mm
      and result.1 == bytes[head_size(bytes)..record_size(bytes)]
  }

  (input.le16(), input.bytes(8 * input.varint_size())) catch cursor.Error(_) { fail Impossible {} }
}
