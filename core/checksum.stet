// The CRC-32 of a large buffer, on all cores.

part proofs/checksum

import crc { Crc }
import parallel

const polynomial: u32 = 0xedb8_8320

// The CRC's bits are reversed, so these are the polynomials 1 and x to the 8th.
const one: u32 = 1 << 31
const one_byte: u32 = 1 << 23

pub fn crc32(bytes: [u8], piece_size: Size = 1 << 20) -> u32 {
  require piece_size > 0
  claim result == crc.crc32(0, bytes)

  // The odd piece comes first, so that each of the others moves the sum along by the same amount.
  first_size = bytes.size % piece_size
  var sum = crc.crc32(0, bytes[..first_size])
  if first_size == bytes.size { return sum }

  shift = shift_for(piece_size)
  pieces = bytes[first_size..]
  sums = parallel.filled_by(pieces.size / piece_size, number => {
    crc.crc32(0, pieces[number * piece_size..][..piece_size])
  })

  for number, next in sums {
    spec done = first_size + number * piece_size

    invariant done <= bytes.size and sum == crc.crc32_of(0, bytes[..done])

    proof sums_join(bytes, done, piece_size)
    proof product_shifts(sum, 8 * piece_size)
    sum = multiply(sum, shift) ^ next
  }

  sum
}

fn multiply(a: u32, b: u32) -> u32 {
  claim result == partial_product(a, b, 32)

  var product = u32(0), shifted = b
  for bit in reverse 0..32 {
    invariant product == partial_product(a, b, 32 - bit) and shifted == shifted_by(b, 32 - bit)

    if (a >> bit) & 1 == 1 { product ^= shifted }
    shifted = (shifted >> 1) ^ (if shifted & 1 == 1 { polynomial } else { 0 })
  }

  product
}

// Returns the polynomial that moves a sum along by this many bytes.
fn shift_for(byte_count: Size) -> u32 {
  claim result == shifted_by(one, 8 * byte_count)

  var raised = one
  for bit in reverse 0..byte_count.bit_width() {
    invariant raised == shifted_by(one, 8 * (byte_count >> bit))

    proof shifts_double(byte_count >> (bit + 1))
    raised = multiply(raised, raised)
    if (byte_count >> bit) & 1 == 1 { raised = multiply(raised, one_byte) }
  }

  raised
}
