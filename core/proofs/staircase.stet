// Lemmas that lead from counting a word's bits to a stem's diameters.

part of staircase

// The 1s among a word's lowest bits.
pub spec fn low_ones(word: u64, count: Int) -> Int {
  if count <= 0 { return 0 }
  if count >= 64 { word.count_ones() } else { (word & ((u64(1) <<% count) -% 1)).count_ones() }
}

pub spec fn is_nth_one(word: u64, n: Int, at: Int) -> Bool {
  0 <= at < 64 and has_bit(word, at) and low_ones(word, at) == n
}

spec fn byte_at(word: u64, k: Int) -> Int {
  require 0 <= k < 8

  (word >> (8 * k)) & 255
}

proof fn ones_in_byte(word: u64, shift: Int, count: Int) {
  require 0 <= shift <= 56, 0 <= count <= 8
  claim low_ones(word, shift + count)
    == low_ones(word, shift) + low_ones((word >> shift) & 255, count)
  claim count == 8 or has_bit((word >> shift) & 255, count) == has_bit(word, shift + count)
  claim low_ones((word >> shift) & 255, 8) == ((word >> shift) & 255).count_ones()
  decreases count

  if count > 0 {
    ones_in_byte(word, shift, count - 1)
    low_ones_step(word, shift + count - 1)
    low_ones_step((word >> shift) & 255, count - 1)
  }
}

proof fn product_adds_up(word: u64, counts: u64) {
  require every k in 0..8 { byte_at(counts, k) == ((word >> (8 * k)) & 255).count_ones() }
  claim every k in 0..8 { byte_at(counts *% low_bits, k) == low_ones(word, 8 * k + 8) }

  product_steps(counts)
  prove every k in 0..8 { byte_at(counts *% low_bits, k) == low_ones(word, 8 * k + 8) } by {
    ones_in_byte(word, 8 * k, 8)
  }
}

proof fn product_steps(counts: u64) {
  require every k in 0..8 { byte_at(counts, k) <= 8 }
  claim byte_at(counts *% low_bits, 0) == byte_at(counts, 0)
  claim every k in 1..8 {
    byte_at(counts *% low_bits, k) == byte_at(counts *% low_bits, k - 1) + byte_at(counts, k)
  }
}

proof fn high_bits_in_a_row(kept: u64) {
  require kept & high_bits == kept
  require every k in 1..8 { has_bit(kept, 8 * k - 1) or not has_bit(kept, 8 * k + 7) }
  claim kept.count_ones() <= 8
  claim every k in 0..8 { (k < kept.count_ones()) == has_bit(kept, 8 * k + 7) } by bits
}

fn is_right_in_table(byte: u8, n: Int) -> Bool {
  require 0 <= n < 8

  at = nth_one_in_byte[256 * n + byte]
  n >= u64(byte).count_ones()
    or (at < 8
      and (u64(byte) >> at) & 1 == 1
      and (u64(byte) & ((u64(1) <<% at) -% 1)).count_ones() == n)
}

fn check_table() -> Bool {
  claim if result {
    every byte in 0..256 {
      every n in 0..8 { is_right_in_table(u8(byte), n) }
    }
  }

  every byte in 0..256 {
    every n in 0..8 { is_right_in_table(u8(byte), n) }
  }
}

proof fn table_is_right(byte: Int, n: Int) {
  require 0 <= byte < 256, 0 <= n < u64(byte).count_ones()
  claim n < 8 and nth_one_in_byte[256 * n + byte] < 8
  claim is_nth_one(u64(byte), n, nth_one_in_byte[256 * n + byte])

  prove is_table_right
  prove is_right_in_table(u8(byte), n)
}

const is_table_right: Bool = check_table()

pub proof fn low_ones_step(word: u64, count: Int) {
  require 0 <= count < 64
  claim low_ones(word, count + 1) == low_ones(word, count) + Int(has_bit(word, count)) by bits
}

pub proof fn ones_in_word(words: [u64], index: Int, count: Int) {
  require 0 <= index < words.size, 0 <= count <= 64
  claim ones(words, 64 * index + count) == ones(words, 64 * index) + low_ones(words[index], count)
  decreases count

  if count > 0 {
    ones_in_word(words, index, count - 1)
    low_ones_step(words[index], count - 1)
  }
}

pub proof fn zeros_in_word(words: [u64], index: Int, count: Int) {
  require 0 <= index < words.size, 0 <= count <= 64
  claim ones(words, 64 * index + count)
    == ones(words, 64 * index) + count - low_ones(~words[index], count)
  claim count == 64 or has_bit(~words[index], count) != is_one(words, 64 * index + count)
  decreases count

  if count > 0 {
    zeros_in_word(words, index, count - 1)
    low_ones_step(~words[index], count - 1)
  }
}

proof fn ones_in_words(words: [u64], count: Int) {
  require 0 <= count <= words.size
  claim ones(words, 64 * count) == words[..count].sum(word => word.count_ones())
  decreases count

  if count > 0 {
    ones_in_words(words, count - 1)
    ones_in_word(words, count - 1, 64)
  }
}

pub proof fn ones_grow(words: [u64], from: Int, to: Int) {
  require 0 <= from <= to
  claim ones(words, from) <= ones(words, to) <= ones(words, from) + to - from
  decreases to

  if from < to { ones_grow(words, from, to - 1) }
}

pub proof fn no_ones_past_the_end(words: [u64], count: Int) {
  require count >= 64 * words.size
  claim ones(words, count) == ones(words, 64 * words.size)
}

proof fn bits_to_arrives(words: [u64], point: Int, limit: Int) {
  require 0 <= limit, 0 <= point <= ones(words, limit)
  claim ones(words, bits_to(words, point, limit)) == point
  claim bits_to(words, point, limit) == 0 or ones(words, bits_to(words, point, limit) - 1) < point
}

pub proof fn starts_at_butt(stairs: Staircase) {
  claim stairs.diameter(0) == stairs.butt_mm

  bits_to_arrives(stairs.words, 0, 64 * stairs.words.size)
}

// The 1 that arrives at a point tells its diameter.
pub proof fn diameter_after_one(stairs: Staircase, at: Int, point: Int) {
  require is_one(stairs.words, at), ones(stairs.words, at) == point - 1
  claim point <= stairs.top()
  claim stairs.diameter(point) == max(stairs.butt_mm - (at + 1 - point), 0)

  compare_with_bits(stairs, point, at)
  compare_with_bits(stairs, point, at + 1)
}

// A point that some bits reach has lost no more than their 0s, and any other no less.
proof fn compare_with_bits(stairs: Staircase, point: Int, count: Int) {
  require 0 <= point <= stairs.top(), 0 <= count

  spec left_mm = stairs.butt_mm - (count - ones(stairs.words, count))
  claim if point <= ones(stairs.words, count) {
    stairs.diameter(point) >= left_mm
  } else {
    stairs.diameter(point) <= max(left_mm, 0)
  }

  bits_to_arrives(stairs.words, point, 64 * stairs.words.size)
  arrival = bits_to(stairs.words, point, 64 * stairs.words.size)
  if arrival > count { ones_grow(stairs.words, count, arrival - 1) }
}

// A stem is too thin from the first 0 that's one too many.
pub proof fn thick_until_zero(stairs: Staircase, diameter_mm: Int, at: Int) {
  require 0 < diameter_mm or (diameter_mm == 0 and stairs.is_proper())
  require 0 <= at, not is_one(stairs.words, at)
  require at - ones(stairs.words, at) == stairs.butt_mm - diameter_mm
  claim stairs.is_thick_for(diameter_mm, ones(stairs.words, at) + 1)

  prove every point in 0..stairs.top() + 1 {
    (point <= ones(stairs.words, at)) == (stairs.diameter(point) >= diameter_mm)
  } by {
    compare_with_bits(stairs, point, at)
    compare_with_bits(stairs, point, at + 1)
    if diameter_mm == 0 and at < 64 * stairs.words.size {
      prove every later in at..64 * stairs.words.size { not is_one(stairs.words, later) } by {
        never_below_zero(stairs, later)
      }
    }
  }
}

pub proof fn thick_to_the_top(stairs: Staircase, diameter_mm: Int) {
  require 64 * stairs.words.size - stairs.top() <= stairs.butt_mm - diameter_mm
  claim stairs.is_thick_for(diameter_mm, stairs.top() + 1)

  prove every point in 0..stairs.top() + 1 { stairs.diameter(point) >= diameter_mm } by {
    compare_with_bits(stairs, point, 64 * stairs.words.size)
  }
}

// Whatever its bits are, a staircase never widens.
pub proof fn never_widens(stairs: Staircase, lower: Int, upper: Int) {
  require 0 <= lower <= upper <= stairs.top()
  claim stairs.diameter(upper) <= stairs.diameter(lower)

  bits_to_arrives(stairs.words, lower, 64 * stairs.words.size)
  if lower < upper {
    compare_with_bits(stairs, upper, bits_to(stairs.words, lower, 64 * stairs.words.size))
  }
}

proof fn count_thick(stairs: Staircase, diameter_mm: Int, size: Int) {
  spec count = range_list(0, size).count(point => stairs.diameter(point) >= diameter_mm)

  require 0 <= size <= stairs.top() + 1

  claim every point in 0..size { (point < count) == (stairs.diameter(point) >= diameter_mm) }

  decreases size

  if size > 0 {
    count_thick(stairs, diameter_mm, size - 1)
    if size > 1 { never_widens(stairs, size - 2, size - 1) }
  }
}

// The points that are at least so thick are the first ones, and only one count says which.
pub proof fn thick_points_come_first(stairs: Staircase, diameter_mm: Int) {
  claim stairs.is_thick_for(diameter_mm, stairs.thick_points(diameter_mm))
  claim every count: Int {
    if stairs.is_thick_for(diameter_mm, count) { count == stairs.thick_points(diameter_mm) }
  }

  count_thick(stairs, diameter_mm, stairs.top() + 1)
}

proof fn none_above_the_highest(word: u64, at: Int) {
  require word != 0, 64 - word.leading_zeros() <= at <= 64
  claim low_ones(word, at) == word.count_ones() and not has_bit(word, at)
}

proof fn never_below_zero(stairs: Staircase, at: Int) {
  require stairs.is_proper(), is_one(stairs.words, at)
  claim at - ones(stairs.words, at) <= stairs.butt_mm

  last = stairs.words.size - 1
  used = 64 - stairs.words[last].leading_zeros()
  none_above_the_highest(stairs.words[last], used)
  ones_in_word(stairs.words, last, used)
  ones_in_word(stairs.words, last, 64)
  if at >= 64 * last + used { none_above_the_highest(stairs.words[last], at - 64 * last) }
  ones_grow(stairs.words, at, 64 * last + used)
}
