// The CRC-32 of a large buffer, on all cores.

import crc
import parallel

const polynomial: u32 = 0xedb8_8320

// The CRC's bits are reversed, so these are the polynomials 1 and x to the 8th.
const one: u32 = 1 << 31
const one_byte: u32 = 1 << 23

pub fn crc32(bytes: [u8], piece_size: Size = 1 << 20) -> u32 {
  require piece_size > 0
  tested claim result == crc.crc32(0, bytes)

  // The odd piece comes first, so that each of the others moves the sum along by the same amount.
  first_size = bytes.size % piece_size
  var sum = crc.crc32(0, bytes[..first_size])
  if first_size == bytes.size { return sum }

  shift = power(one_byte, piece_size)
  for next in parallel.map(
    bytes[first_size..].chunks(piece_size).list(),
    piece => crc.crc32(0, piece),
  ) {
    sum = multiply(sum, shift) ^ next
  }

  sum
}

fn multiply(a: u32, b: u32) -> u32 {
  var product = u32(0), shifted = b
  for bit in reverse 0..32 {
    if (a >> bit) & 1 == 1 { product ^= shifted }
    shifted = (shifted >> 1) ^ (if shifted & 1 == 1 { polynomial } else { 0 })
  }

  product
}

fn power(base: u32, exponent: Size) -> u32 {
  var raised = one
  for bit in reverse 0..exponent.bit_width() {
    raised = multiply(raised, raised)
    if (exponent >> bit) & 1 == 1 { raised = multiply(raised, base) }
  }

  raised
}
