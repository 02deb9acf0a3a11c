// A narrowing profile as a string of bits, from the butt to the top. A 1 is a step along the stem,
// to the next grid point, and a 0 is a step one millimeter thinner. The 0s come before the 1 that
// arrives at the thinner point, so the profile 300, 300, 298, 297 is a butt of 300 and then 100101.
//
// The bits fill 64-bit words from the lowest bit up, and the last word is padded with 0s.

part proofs/staircase

import ./taper

// The words are borrowed, usually from a list that holds a whole stand's.
pub data Staircase { butt_mm: u16, words: [u64] }

// Whether there's a 1 at this position. There's none past the last word.
pub spec fn is_one(words: [u64], at: Int) -> Bool {
  0 <= at < 64 * words.size and has_bit(words[at / 64], at % 64)
}

// The 1s among the first bits.
pub spec fn ones(words: [u64], bit_count: Int) -> Int {
  claim 0 <= result <= max(bit_count, 0)
  decreases bit_count

  if bit_count <= 0 {
    0
  } else {
    ones(words, bit_count - 1) + Int(is_one(words, bit_count - 1))
  }
}

// The fewest bits that have a 1 for each step up to a point, if that's no more than the limit.
pub spec fn bits_to(words: [u64], point: Int, limit: Int) -> Int {
  claim 0 <= result <= max(limit, 0)
  decreases limit

  if limit <= 0 { return 0 }
  if ones(words, limit - 1) < point { limit } else { bits_to(words, point, limit - 1) }
}

// The number of the last grid point. The butt is point 0.
pub spec fn Staircase.top(self) -> Int { ones(@words, 64 * @words.size) }

// What the bits say the diameter is at a point: the butt's, less the 0s on the way there.
pub spec fn Staircase.diameter(self, point: Int) -> Int {
  opaque

  claim 0 <= result <= @butt_mm

  max(@butt_mm - max(bits_to(@words, point, 64 * @words.size) - max(point, 0), 0), 0)
}

// How many points are at least this thick.
pub spec fn Staircase.thick_points(self, diameter_mm: Int) -> Int {
  opaque

  claim 0 <= result <= @top() + 1

  range_list(0, @top() + 1).count(point => @diameter(point) >= diameter_mm)
}

// Whether the points that are at least this thick are exactly the first `count`.
pub spec fn Staircase.is_thick_for(self, diameter_mm: Int, count: Int) -> Bool {
  0 <= count <= @top() + 1
    and every point in 0..@top() + 1 { (point < count) == (@diameter(point) >= diameter_mm) }
}

// Whether this is the staircase of some readings: each diameter is the thinnest reading so far.
pub spec fn Staircase.holds(self, readings: [u16]) -> Bool {
  @top() == readings.size - 1
    and every point in 0..readings.size { @diameter(point) == taper.thinnest(readings, point) }
}

// Whether `write` could have made these words: none is spare, and no diameter is below 0.
pub spec fn Staircase.is_proper(self) -> Bool {
  last = @words.last() else return true
  last != 0 and 64 * @words.size - last.leading_zeros() - @top() <= @butt_mm
}

// Returns the number of steps along, which is also the number of the last grid point.
pub fn Staircase.length(self) -> Size {
  claim result == @top()

  proof ones_in_words(@words, @words.size)
  @words.sum(word => word.count_ones())
}

pub fn Staircase.is_well_formed(self) -> Bool {
  claim result == @is_proper()

  last = @words.last() else return true
  bit_count = 64 * @words.size - last.leading_zeros()
  last != 0 and bit_count - @length() <= @butt_mm
}

// Returns the diameter at a grid point, or none if the stem has no such point. The butt is point 0.
pub fn Staircase.diameter_at(self, point: Int) -> u16? {
  claim (result is not none) == (0 <= point <= @top())
  claim if result is some(diameter_mm) { diameter_mm == @diameter(point) }

  proof starts_at_butt(self)
  var gauge = Gauge {}
  if point > 0 { gauge.diameter_at(self, point) } else if point == 0 { @butt_mm } else { none }
}

// Remembers how far up a staircase it has read, so that asking for the diameters at a series of
// rising points takes one pass over the words.
pub type Gauge { word_index: Size = 0, ones_before: Size = 0 }

pub fn Gauge.new() -> Gauge { Gauge {} }

// Whether the gauge has only read this staircase, and hasn't passed this point.
pub spec fn Gauge.is_below(self, stairs: Staircase, point: Int) -> Bool {
  @word_index <= stairs.words.size
    and @ones_before == ones(stairs.words, 64 * @word_index)
    and @ones_before < point
}

internal inline fn Gauge.diameter_at(edit self, stairs: Staircase, point: Int) -> u16? {
  proved require @is_below(stairs, point)
  claim @is_below(stairs, point)
  claim (result is not none) == (point <= stairs.top())
  claim if result is some(diameter_mm) { diameter_mm == stairs.diameter(point) }

  while @word_index < stairs.words.size {
    invariant @is_below(stairs, point)

    word = stairs.words[@word_index]
    proof ones_in_word(stairs.words, @word_index, 64)
    if point <= @ones_before + word.count_ones() {
      bit = 64 * @word_index + nth_one(word, point - 1 - @ones_before)
      proof diameter_after_one(stairs, bit, point)
      zeros_before = bit - (point - 1)

      // No stem that a store takes falls below 0, but any words make a Staircase.
      return u16(max(stairs.butt_mm - zeros_before, 0))
    }

    @ones_before += word.count_ones()
    @word_index += 1
  }

  none
}

// Returns how many grid points are at least this thick. They're the first ones, from the butt.
pub fn Staircase.points_at_least(self, diameter_mm: Int) -> Size {
  claim @is_thick_for(diameter_mm, result) and result == @thick_points(diameter_mm)

  proof thick_points_come_first(self, diameter_mm)
  var climber = Climber {}
  climber.points_at_least(self, diameter_mm)
}

// Remembers how far up a staircase it has read, so that asking for a series of falling diameters
// takes one pass over the words.
pub type Climber { word_index: Size = 0, zeros_before: Size = 0 }

pub fn Climber.new() -> Climber { Climber {} }

// Whether the climber has only read this staircase, and hasn't passed this diameter.
pub spec fn Climber.is_below(self, stairs: Staircase, diameter_mm: Int) -> Bool {
  @word_index <= stairs.words.size
    and @zeros_before == 64 * @word_index - ones(stairs.words, 64 * @word_index)
    and @zeros_before <= max(stairs.butt_mm - diameter_mm, 0)
}

internal inline fn Climber.points_at_least(edit self, stairs: Staircase, diameter_mm: Int) -> Size {
  proved require @is_below(stairs, diameter_mm)
  claim @is_below(stairs, diameter_mm) and stairs.is_thick_for(diameter_mm, result)

  if diameter_mm > stairs.butt_mm { return 0 }
  if diameter_mm <= 0 { return stairs.length() + 1 }

  // The answer is the butt, and a point for each 1 before the first 0 that's one too many.
  zeros_allowed = stairs.butt_mm - diameter_mm
  while @word_index < stairs.words.size {
    invariant @is_below(stairs, diameter_mm)

    zeros = ~stairs.words[@word_index]
    proof zeros_in_word(stairs.words, @word_index, 64)
    if zeros_allowed < @zeros_before + zeros.count_ones() {
      bit = 64 * @word_index + nth_one(zeros, zeros_allowed - @zeros_before)
      proof zeros_in_word(stairs.words, @word_index, bit - 64 * @word_index)
      proof thick_until_zero(stairs, diameter_mm, bit)
      return bit - zeros_allowed + 1
    }

    @zeros_before += zeros.count_ones()
    @word_index += 1
  }

  proof thick_to_the_top(stairs, diameter_mm)
  64 * @word_index - @zeros_before + 1
}

const low_bits: u64 = 0x0101_0101_0101_0101
const high_bits: u64 = 0x8080_8080_8080_8080

// The item at 256 * n + byte is the position of the byte's nth 1.
const nth_one_in_byte: [u8; 2048] = tabulate_bytes()

fn tabulate_bytes() -> [u8; 2048] {
  var positions = [u8(0); 2048]
  for byte in 0..256 {
    var n = 0
    for bit in 0..8 {
      if (byte >> bit) & 1 == 1 {
        positions[256 * n + byte] = u8(bit)
        n += 1
      }
    }
  }

  positions
}

// Returns the position of the 1 that has n others below it, with no branches.
inline fn nth_one(word: u64, n: Int) -> Int {
  require 0 <= n < word.count_ones()
  claim is_nth_one(word, n, result)

  running = running_counts(word)
  shift = 8 * bytes_up_to(running, n)
  ones_below = Int(((running <<% 8) >> shift) & 255)
  byte = Int((word >> shift) & 255)
  prove ones_below == low_ones(word, shift) and ones_below <= n < low_ones(word, shift + 8) by {
    cases shift / 8
  }

  proof ones_in_byte(word, shift, 8)
  within = nth_one_of_byte(byte, n - ones_below)
  proof ones_in_byte(word, shift, within)
  shift + within
}

// Each byte of the result counts the 1s in that byte of the word and the ones below it.
inline fn running_counts(word: u64) -> u64 {
  claim every k in 0..8 { byte_at(result, k) == low_ones(word, 8 * k + 8) }

  pairs = word -% ((word >> 1) & 0x5555_5555_5555_5555)
  nibbles = (pairs & 0x3333_3333_3333_3333) +% ((pairs >> 2) & 0x3333_3333_3333_3333)
  counts = (nibbles +% (nibbles >> 4)) & 0x0f0f_0f0f_0f0f_0f0f
  prove every k in 0..8 { byte_at(counts, k) == ((word >> (8 * k)) & 255).count_ones() } by bits
  proof product_adds_up(word, counts)
  counts *% low_bits
}

// Returns how many of the running counts are at most n. Just those keep their byte's high bit.
inline fn bytes_up_to(running: u64, n: Int) -> Int {
  require 0 <= n < 64
  proved require every k in 0..8 { byte_at(running, k) <= 64 }
  proved require every k in 1..8 { byte_at(running, k - 1) <= byte_at(running, k) }
  claim 0 <= result <= 8
  claim every k in 0..8 { (k < result) == (byte_at(running, k) <= n) }

  kept = (((u64(n) *% low_bits) | high_bits) -% running) & high_bits
  prove every k in 0..8 { has_bit(kept, 8 * k + 7) == (byte_at(running, k) <= n) } by bits
  proof high_bits_in_a_row(kept)
  kept.count_ones()
}

inline fn nth_one_of_byte(byte: Int, n: Int) -> Int {
  proved require 0 <= byte < 256 and 0 <= n < u64(byte).count_ones()
  claim result < 8 and is_nth_one(u64(byte), n, result)

  proof table_is_right(byte, n)
  nth_one_in_byte[256 * n + byte]
}
