// Why multiplying a CRC by a power of x lets the next piece's CRC be added to it.

part of checksum

// A polynomial times x to the nth.
spec fn shifted_by(a: u32, n: Int) -> u32 { Crc.shift_bits(a, polynomial, n) }

// The product of b and the first terms of a.
spec fn partial_product(a: u32, b: u32, terms: Int) -> u32 {
  require terms <= 32
  decreases terms

  if terms <= 0 { return 0 }
  term = if (a >> (32 - terms)) & 1 == 1 { shifted_by(b, terms - 1) } else { 0 }
  partial_product(a, b, terms - 1) ^ term
}

proof fn times_one(a: u32, terms: Int) {
  require 0 <= terms <= 32
  claim partial_product(a, one, terms) == u32.wrap((u64(a) >> (32 - terms)) << (32 - terms))
  claim terms == 32 or shifted_by(one, terms) == one >> terms
  decreases terms

  if terms > 0 { times_one(a, terms - 1) }
}

proof fn shift_comes_out(a: u32, b: u32, n: Int, terms: Int) {
  require n >= 0, 0 <= terms <= 32
  claim partial_product(a, shifted_by(b, n), terms) == shifted_by(partial_product(a, b, terms), n)
  decreases terms

  crc.shift_bits_zero(polynomial, n)
  if terms > 0 {
    shift_comes_out(a, b, n, terms - 1)
    crc.shift_bits_add(b, polynomial, n, terms - 1)
    crc.shift_bits_add(b, polynomial, terms - 1, n)
    crc.shift_bits_xor(partial_product(a, b, terms - 1), shifted_by(b, terms - 1), polynomial, n)
  }
}

proof fn product_shifts(a: u32, n: Int) {
  require n >= 0
  claim partial_product(a, shifted_by(one, n), 32) == shifted_by(a, n)

  shift_comes_out(a, one, n, 32)
  times_one(a, 32)
}

proof fn shifts_double(byte_count: Int) {
  spec half = shifted_by(one, 8 * byte_count)
  spec whole = shifted_by(one, 16 * byte_count)

  require byte_count >= 0

  claim partial_product(half, half, 32) == whole
  claim partial_product(whole, one_byte, 32) == shifted_by(one, 16 * byte_count + 8)

  product_shifts(half, 8 * byte_count)
  crc.shift_bits_add(one, polynomial, 8 * byte_count, 8 * byte_count)
  crc.shift_bits_add(one, polynomial, 16 * byte_count, 8)
}

proof fn start_moves_along(a: u32, b: u32, data: [u8], n: Int) {
  require 0 <= n <= data.size
  claim Crc.register_after(a ^ b, polynomial, data, n)
    == shifted_by(a, 8 * n) ^ Crc.register_after(b, polynomial, data, n)
  decreases n

  if n > 0 {
    start_moves_along(a, b, data, n - 1)
    rest = Crc.register_after(b, polynomial, data, n - 1) ^ u32(data[n - 1])
    prove Crc.register_after(a ^ b, polynomial, data, n - 1) ^ u32(data[n - 1])
      == shifted_by(a, 8 * n - 8) ^ rest
    crc.shift_bits_xor(shifted_by(a, 8 * n - 8), rest, polynomial, 8)
    crc.shift_bits_add(a, polynomial, 8 * n - 8, 8)
  }
}

proof fn sums_join(bytes: [u8], done: Int, size: Int) {
  spec sum = crc.crc32_of(0, bytes[..done])
  spec piece = bytes[done..done + size]

  require 0 <= done, 0 <= size, done + size <= bytes.size

  claim crc.crc32_of(0, bytes[..done + size]) == shifted_by(sum, 8 * size) ^ crc.crc32_of(0, piece)

  crc.crc32_of_concatenation(0, bytes[..done], piece)
  prove bytes[..done] + piece == bytes[..done + size]
  start_moves_along(sum, u32.max_value(), piece, size)
  prove ~sum == sum ^ u32.max_value()
}
