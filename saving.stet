// A stand as bytes. Numbers are little-endian.
//
//   5 bytes  "STEM", and the format's version, which is 3
//   2 bytes  the step in centimeters
//   8 bytes  the size of the whole, in bytes
//   8 bytes  the size of the marks, in bytes
//   for each mark that's worse than grade 0, in order of its stem and then of its start:
//     LEB128        its stem's index
//     LEB128 each   the grid points at which it starts and ends
//     1 byte        its grade
//   for each stem:
//     2 bytes       the diameter at its butt
//     LEB128        how many words its staircase has
//     8 bytes each  those words
//   4 bytes  the CRC-32 of everything before
//
// Format 2 is the same without the marks and their size. A stand that has none is saved that way,
// so that older builds can load it. Format 1 lacks the size of the whole too. It's still loaded,
// but no longer written.

part of stems

import crc
import ./core/checksum

const magic = "STEM"
const size_at = 7
const marks_size_at = size_at + 8
const marks_at = marks_size_at + 8

// `:malformed` means that the checksum is right, but no stand would have been saved that way.
pub type LoadError = not_a_stand | unknown_version(u8) | damaged | malformed

LoadError is Shown {
  fn text(self) -> Text {
    match self {
      :not_a_stand => "this isn't a saved stand"
      :unknown_version(found) => "the stand was saved in format {found}, which isn't supported"
      :damaged => "the saved stand is damaged or incomplete"
      :malformed => "the saved stand has an impossible step, stem or mark"
    }
  }
}

fn header_size(format: u8) -> Size {
  match format {
    1 => size_at
    2 => marks_size_at
    else => marks_at
  }
}

// Whether some bytes have a header, the size that it gives if any, and the right checksum.
spec fn is_intact(bytes: [u8]) -> Bool {
  size_at + 4 <= bytes.size <= Size.max_items()
    and bytes[..4] == magic.bytes
    and (bytes[4] == 1
      or (2 <= bytes[4] <= 3
        and header_size(bytes[4]) + 4 <= bytes.size
        and bytes.load_le64(size_at) == bytes.size))
    and bytes.load_le32(bytes.size - 4) == crc.crc32_of(0, bytes[..bytes.size - 4])
}

// Whether they're intact, and in format 3 have some marks, which end before the checksum.
spec fn has_parts(bytes: [u8]) -> Bool {
  is_intact(bytes)
    and (bytes[4] < 3 or 0 < bytes.load_le64(marks_size_at) <= bytes.size - 4 - marks_at)
}

spec fn stems_at(bytes: [u8]) -> Int {
  require has_parts(bytes)

  header_size(bytes[4]) + if bytes[4] == 3 { Int(bytes.load_le64(marks_size_at)) } else { 0 }
}

spec fn marks_in(bytes: [u8]) -> [u8] {
  require has_parts(bytes)

  bytes[header_size(bytes[4])..stems_at(bytes)]
}

spec fn records_in(bytes: [u8]) -> [u8] {
  require has_parts(bytes)

  bytes[stems_at(bytes)..bytes.size - 4]
}

// Whether some bytes are a saved form of a stand.
spec fn describes(bytes: [u8], stand: Stand) -> Bool {
  has_parts(bytes)
    and bytes.load_le16(5) == stand.step_cm
    and marks.are_records_of(marks_in(bytes), stand.marks)
    and store.are_records_of(records_in(bytes), stand.store.stems)
}

pub fn Stand.to_bytes(self) -> List<u8> {
  claim describes(result, self)

  // Builds that don't know marks refuse format 3.
  claim result[4] == if @marks.is_empty() { 2 } else { 3 }

  saved_marks = @marks.to_records()
  format: u8 = if saved_marks.is_empty() { 2 } else { 3 }
  var out = @store.to_records(before: header_size(format) + saved_marks.size, after: 4)
  out[..4].copy_from(magic)
  out[4] = format
  out.store_le16(5, @step_cm)
  out.store_le64(size_at, u64(out.size))
  if format == 3 {
    out.store_le64(marks_size_at, u64(saved_marks.size))
    out[marks_at..marks_at + saved_marks.size].copy_from(saved_marks)
  }

  checksum_at = out.size - 4
  out.store_le32(checksum_at, checksum.crc32(out[..checksum_at]))
  out
}

pub fn Stand.from_bytes(bytes: [u8]) -> Stand fails LoadError {
  claim succeeds
    == (has_parts(bytes)
      and bytes.load_le16(5) > 0
      and store.can_load(records_in(bytes))
      and marks.can_load(marks_in(bytes), store.stems_in(records_in(bytes))))
  claim if succeeds { describes(bytes, result) }
  claim never panics
  claim terminates

  rest = bytes.strip_prefix(magic) else fail :not_a_stand
  if rest.size < 5 { fail :damaged }
  format = rest[0]
  if format is not 1..=3 { fail :unknown_version(format) }
  (body_at, checksum_at) = (header_size(format), bytes.size - 4)
  if format > 1 and (checksum_at < body_at or bytes.load_le64(size_at) != bytes.size) {
    fail :damaged
  }

  if checksum.crc32(bytes[..checksum_at]) != bytes.load_le32(checksum_at) { fail :damaged }

  if checksum_at < body_at { fail :malformed }
  marks_size = if format == 3 { bytes.load_le64(marks_size_at) } else { 0 }
  if format == 3 and not (0 < marks_size <= checksum_at - body_at) { fail :malformed }
  records_at = body_at + Int(marks_size)
  step_cm = StepCm.of(bytes.load_le16(5)) else fail :malformed
  loaded = Store.from_records(bytes[records_at..checksum_at]) catch _ { fail :malformed }
  marked = Marks.from_records(bytes[body_at..records_at], loaded) catch _ { fail :malformed }
  Stand { step_cm, store: loaded, marks: marked }
}

// A saved stand loads, with the same grid, the same stems in the same order, and the same marks.
pub proof fn loads_as_it_was(stand: Stand) {
  claim if stand.to_bytes() returns bytes {
    Stand.from_bytes(bytes) returns loaded
      and loaded.step_cm == stand.step_cm
      and loaded.store.stems == stand.store.stems
      and every index: Int { loaded.marks.of(index) == stand.marks.of(index) }
  }

  if stand.to_bytes() returns bytes {
    marks.records_can_load(marks_in(bytes), stand.marks, stand.store.stems)
  }
}

// However a stand came to have only sound wood, no mark is left in it to be saved.
pub proof fn sound_wood_leaves_no_marks(stand: Stand) {
  require every index, stairs in stand.store.stems {
    grades.is_clear(stand.marks.of(index), 0, stairs.top(), 0)
  }

  claim stand.marks.is_empty()
  claim if stand.to_bytes() returns bytes { bytes[4] == 2 }
}

// A saved stand is refused if any bytes are missing from its end, or any at all are added there.
pub proof fn another_length_is_refused(stand: Stand, other: [u8]) {
  claim if stand.to_bytes() returns saved
      and other.size != saved.size
      and (other.is_prefix_of(saved) or saved.is_prefix_of(other)) {
    if other.size < 4 {
      Stand.from_bytes(other) fails :not_a_stand
    } else {
      Stand.from_bytes(other) fails :damaged
    }
  }
}

// Bytes that would load are refused once any one of them has changed.
pub proof fn damage_is_refused(saved: [u8], at: Size, byte: u8) {
  require is_intact(saved), at < saved.size, byte != saved[at]
  claim not is_intact(saved.with_item_at(at, byte))

  body = saved[..saved.size - 4]
  if at < body.size { crc.crc32_shows_change(0, body, at, byte) }
}
