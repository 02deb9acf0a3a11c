// A stand as bytes. Numbers are little-endian.
//
//   5 bytes  "STEM", and the format's version, which is 2
//   2 bytes  the step in centimeters
//   8 bytes  the size of the whole, in bytes
//   for each stem:
//     2 bytes       the diameter at its butt
//     LEB128        how many words its staircase has
//     8 bytes each  those words
//   4 bytes  the CRC-32 of everything before
//
// Format 1 is the same without the size. It's still loaded, but no longer written.

part of stems

import crc
import ./core/checksum

const magic = "STEM"
const version: u8 = 2
const size_at = 7
const header_size = size_at + 8

// `:malformed` means that the checksum is right, but no stand would have been saved that way.
pub type LoadError = not_a_stand | unknown_version(u8) | damaged | malformed

LoadError is Shown {
  fn text(self) -> Text {
    match self {
      :not_a_stand => "this isn't a saved stand"
      :unknown_version(found) => "the stand was saved in format {found}, which isn't supported"
      :damaged => "the saved stand is damaged or incomplete"
      :malformed => "the saved stand has an impossible step or stem"
    }
  }
}

// Whether some bytes have a header, the size that it gives if any, and the right checksum.
spec fn is_intact(bytes: [u8]) -> Bool {
  size_at + 4 <= bytes.size <= Size.max_items()
    and bytes[..4] == magic.bytes
    and (bytes[4] == 1
      or (bytes[4] == version
        and header_size + 4 <= bytes.size
        and bytes.load_le64(size_at) == bytes.size))
    and bytes.load_le32(bytes.size - 4) == crc.crc32_of(0, bytes[..bytes.size - 4])
}

// The bytes between the header and the checksum.
spec fn records_in(bytes: [u8]) -> [u8] {
  require is_intact(bytes)

  bytes[(if bytes[4] == 1 { size_at } else { header_size })..bytes.size - 4]
}

// Whether some bytes are a saved form of a stand.
spec fn describes(bytes: [u8], stand: Stand) -> Bool {
  is_intact(bytes)
    and bytes.load_le16(5) == stand.step_cm
    and store.are_records_of(records_in(bytes), stand.store.stems)
}

pub fn Stand.to_bytes(self) -> List<u8> {
  claim describes(result, self) and result[4] == version

  var out = @store.to_records(before: header_size, after: 4)
  out[..4].copy_from(magic)
  out[4] = version
  out.store_le16(5, @step_cm)
  out.store_le64(size_at, u64(out.size))
  checksum_at = out.size - 4
  out.store_le32(checksum_at, checksum.crc32(out[..checksum_at]))
  out
}

pub fn Stand.from_bytes(bytes: [u8]) -> Stand fails LoadError {
  claim succeeds
    == (is_intact(bytes) and bytes.load_le16(5) > 0 and store.can_load(records_in(bytes)))
  claim if succeeds { describes(bytes, result) }
  claim never panics
  claim terminates

  rest = bytes.strip_prefix(magic) else fail :not_a_stand
  if rest.size < 5 { fail :damaged }
  has_size = rest[0] == version
  if not has_size and rest[0] != 1 { fail :unknown_version(rest[0]) }
  records_at = if has_size { header_size } else { size_at }
  checksum_at = bytes.size - 4
  if has_size and (checksum_at < records_at or bytes.load_le64(size_at) != bytes.size) {
    fail :damaged
  }

  if checksum.crc32(bytes[..checksum_at]) != bytes.load_le32(checksum_at) { fail :damaged }

  if checksum_at < records_at { fail :malformed }
  Stand {
    step_cm: StepCm.of(bytes.load_le16(5)) else fail :malformed,
    store: Store.from_records(bytes[records_at..checksum_at]) catch _ { fail :malformed },
    marks: Marks.new(),
  }
}

// A saved stand loads, with the same grid and the same stems in the same order.
pub proof fn loads_as_it_was(stand: Stand) {
  claim if stand.to_bytes() returns bytes {
    Stand.from_bytes(bytes) returns loaded
      and loaded.step_cm == stand.step_cm
      and loaded.store.stems == stand.store.stems
  }
}

// A saved stand is refused if any bytes are missing from its end, or any at all are added there.
pub proof fn another_length_is_refused(stand: Stand, other: [u8]) {
  claim if stand.to_bytes() returns saved
      and other.size != saved.size
      and (other.is_prefix_of(saved) or saved.is_prefix_of(other)) {
    if other.size < 4 {
      Stand.from_bytes(other) fails :not_a_stand
    } else {
      Stand.from_bytes(other) fails :damaged
    }
  }
}

// Bytes that would load are refused once any one of them has changed.
pub proof fn damage_is_refused(saved: [u8], at: Size, byte: u8) {
  require is_intact(saved), at < saved.size, byte != saved[at]
  claim not is_intact(saved.with_item_at(at, byte))

  body = saved[..saved.size - 4]
  if at < body.size { crc.crc32_shows_change(0, body, at, byte) }
}
