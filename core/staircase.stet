// A narrowing profile as a string of bits, from the butt to the top. A 1 is a step along the stem,
// to the next grid point, and a 0 is a step one millimeter thinner. The 0s come before the 1 that
// arrives at the thinner point, so the profile 300, 300, 298, 297 is a butt of 300 and then 100101.
//
// The bits fill 64-bit words from the lowest bit up, and the last word is padded with 0s.

// The words are borrowed, usually from a list that holds a whole stand's.
pub data Staircase { butt_mm: u16, words: [u64] }

// Returns the number of steps along, which is also the number of the last grid point.
pub fn Staircase.length(self) -> Size { @words.sum(word => word.count_ones()) }

// Whether `write` could have made these words: none is spare, and no diameter is below 0.
pub fn Staircase.is_well_formed(self) -> Bool {
  last = @words.last() else return true
  bit_count = 64 * @words.size - last.leading_zeros()
  last != 0 and bit_count - @length() <= @butt_mm
}

// Returns the diameter at a grid point, or none if the stem has no such point. The butt is point 0.
pub fn Staircase.diameter_at(self, point: Int) -> u16? {
  var gauge = Gauge {}
  if point > 0 { gauge.diameter_at(self, point) } else if point == 0 { @butt_mm } else { none }
}

// Remembers how far up a staircase it has read, so that asking for the diameters at a series of
// rising points takes one pass over the words.
pub type Gauge { word_index: Size = 0, ones_before: Size = 0 }

pub fn Gauge.new() -> Gauge { Gauge {} }

// Each call has to be given the same staircase, and a point above the butt and not below the last.
pub inline fn Gauge.diameter_at(edit self, stairs: Staircase, point: Int) -> u16? {
  while @word_index < stairs.words.size {
    word = stairs.words[@word_index]
    if point <= @ones_before + word.count_ones() {
      bit = 64 * @word_index + nth_one(word, point - 1 - @ones_before)
      zeros_before = bit - (point - 1)
      return u16(stairs.butt_mm - zeros_before)
    }

    @ones_before += word.count_ones()
    @word_index += 1
  }

  none
}

// Returns how many grid points are at least this thick. They're the first ones, from the butt.
pub fn Staircase.points_at_least(self, diameter_mm: Int) -> Size {
  var climber = Climber {}
  climber.points_at_least(self, diameter_mm)
}

// Remembers how far up a staircase it has read, so that asking for a series of falling diameters
// takes one pass over the words.
pub type Climber { word_index: Size = 0, zeros_before: Size = 0 }

pub fn Climber.new() -> Climber { Climber {} }

// Each call has to be given the same staircase, and a diameter that's no greater than the last.
pub inline fn Climber.points_at_least(edit self, stairs: Staircase, diameter_mm: Int) -> Size {
  if diameter_mm > stairs.butt_mm { return 0 }
  if diameter_mm <= 0 { return stairs.length() + 1 }

  // The answer is the butt, and a point for each 1 before the first 0 that's one too many.
  zeros_allowed = stairs.butt_mm - diameter_mm
  while @word_index < stairs.words.size {
    zeros = ~stairs.words[@word_index]
    if zeros_allowed < @zeros_before + zeros.count_ones() {
      bit = 64 * @word_index + nth_one(zeros, zeros_allowed - @zeros_before)
      return bit - zeros_allowed + 1
    }

    @zeros_before += zeros.count_ones()
    @word_index += 1
  }

  64 * @word_index - @zeros_before + 1
}

const low_bits: u64 = 0x0101_0101_0101_0101
const high_bits: u64 = 0x8080_8080_8080_8080

// The item at 256 * n + byte is the position of the byte's nth 1.
const nth_one_in_byte: [u8; 2048] = tabulate_bytes()

fn tabulate_bytes() -> [u8; 2048] {
  var positions = [u8(0); 2048]
  for byte in 0..256 {
    var n = 0
    for bit in 0..8 {
      if (byte >> bit) & 1 == 1 {
        positions[256 * n + byte] = u8(bit)
        n += 1
      }
    }
  }

  positions
}

// Returns the position of the 1 that has n others below it, with no branches.
inline fn nth_one(word: u64, n: Int) -> Int {
  require 0 <= n < word.count_ones()

  // Each byte of `running` counts the 1s in that byte of the word and the ones below it.
  pairs = word -% ((word >> 1) & 0x5555_5555_5555_5555)
  nibbles = (pairs & 0x3333_3333_3333_3333) +% ((pairs >> 2) & 0x3333_3333_3333_3333)
  running = ((nibbles +% (nibbles >> 4)) & 0x0f0f_0f0f_0f0f_0f0f) *% low_bits

  // A byte keeps its high bit if its count is at most n, which puts it below the wanted byte.
  bytes_below = ((((u64(n) *% low_bits) | high_bits) -% running) & high_bits).count_ones()
  shift = 8 * bytes_below
  ones_below = Int(((running <<% 8) >> shift) & 255)
  shift + nth_one_in_byte[256 * (n - ones_below) + Int((word >> shift) & 255)]
}
