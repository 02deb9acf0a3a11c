// A stand as bytes. Numbers are little-endian.
//
//   5 bytes  "STEM", and the format's version, which is 1
//   2 bytes  the step in centimeters
//   for each stem:
//     2 bytes       the diameter at its butt
//     LEB128        how many words its staircase has
//     8 bytes each  those words
//   4 bytes  the CRC-32 of everything before

part of stems

import crc
import cursor
import leb128

const magic = "STEM"
const version: u8 = 1

// `:malformed` means that the checksum is right, but no stand would have been saved that way.
pub type LoadError = not_a_stand | unknown_version(u8) | damaged | malformed

LoadError is Shown {
  fn text(self) -> Text {
    match self {
      :not_a_stand => "this isn't a saved stand"
      :unknown_version(found) => "the stand was saved in format {found}, which isn't supported"
      :damaged => "the saved stand is damaged or incomplete"
      :malformed => "the saved stand has an impossible step or stem"
    }
  }
}

pub fn Stand.to_bytes(self) -> List<u8> {
  var out = copy magic.bytes
  out.reserve(8 * @store.word_count() + 3 * @size() + 7)
  out.push(version)
  out.put_le16(@step_cm)
  for number in 0..@store.section_count() {
    section = @store.section(number)
    for place in 0..section.size() {
      stairs = section.staircase(place)
      out.put_le16(stairs.butt_mm)
      leb128.put(edit out, u64(stairs.words.size))
      out.put_le64s(stairs.words, word => word)
    }
  }

  out.put_le32(crc.crc32(0, out))
  out
}

pub fn Stand.from_bytes(bytes: [u8]) -> Stand fails LoadError {
  rest = bytes.strip_prefix(magic) else fail :not_a_stand
  if rest.size < 5 { fail :damaged }
  if rest[0] != version { fail :unknown_version(rest[0]) }
  checksum_at = bytes.size - 4
  if crc.crc32(0, bytes[..checksum_at]) != bytes.load_le32(checksum_at) { fail :damaged }

  read_stems(rest[1..rest.size - 4]) catch cursor.Error(_) { fail :malformed }
}

fn read_stems(body: [u8]) -> Stand {
  var input = cursor.new(body)
  var stand = Stand.new(StepCm.of(input.le16()) else fail LoadError.malformed)
  var words = List<u64>()
  while not input.is_at_end() {
    butt_mm = input.le16()
    stored = input.bytes(8 * input.varint_size())
    words.clear()
    for index in 0..stored.size / 8 { words.push(stored.load_le64(8 * index)) }

    stairs = Staircase { butt_mm, words }
    if not stairs.is_well_formed() { fail LoadError.malformed }
    stand.store.add_staircase(stairs)
  }

  stand
}
