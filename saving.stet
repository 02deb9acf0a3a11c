// A stand as bytes. Numbers are little-endian.
//
//   5 bytes  "STEM", and the format's version, which is 1
//   2 bytes  the step in centimeters
//   for each stem:
//     2 bytes       the diameter at its butt
//     LEB128        how many words its staircase has
//     8 bytes each  those words
//   4 bytes  the CRC-32 of everything before

part of stems

import ./core/checksum

const magic = "STEM"
const version: u8 = 1
const header_size = 7

// `:malformed` means that the checksum is right, but no stand would have been saved that way.
pub type LoadError = not_a_stand | unknown_version(u8) | damaged | malformed

LoadError is Shown {
  fn text(self) -> Text {
    match self {
      :not_a_stand => "this isn't a saved stand"
      :unknown_version(found) => "the stand was saved in format {found}, which isn't supported"
      :damaged => "the saved stand is damaged or incomplete"
      :malformed => "the saved stand has an impossible step or stem"
    }
  }
}

pub fn Stand.to_bytes(self) -> List<u8> {
  var out = @store.to_records(before: header_size, after: 4)
  out[..4].copy_from(magic)
  out[4] = version
  out.store_le16(5, @step_cm)
  checksum_at = out.size - 4
  out.store_le32(checksum_at, checksum.crc32(out[..checksum_at]))
  out
}

pub fn Stand.from_bytes(bytes: [u8]) -> Stand fails LoadError {
  rest = bytes.strip_prefix(magic) else fail :not_a_stand
  if rest.size < 5 { fail :damaged }
  if rest[0] != version { fail :unknown_version(rest[0]) }
  checksum_at = bytes.size - 4
  if checksum.crc32(bytes[..checksum_at]) != bytes.load_le32(checksum_at) { fail :damaged }

  if checksum_at < header_size { fail :malformed }
  Stand {
    step_cm: StepCm.of(bytes.load_le16(5)) else fail :malformed,
    store: Store.from_records(bytes[header_size..checksum_at]) catch _ { fail :malformed },
  }
}
