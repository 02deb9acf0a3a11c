// The staircases of 16 stems side by side, one in each lane of a vector, so that their bits are
// counted together.

import masks { Lane16 }
import cpu/simd512
import ./store { Section }

pub const group_size = 16

// A group takes stems of up to this many words, which keeps its arithmetic and scratch space small.
const max_words = 496

pub const max_steps = 64 * max_words

// How many diameters are looked for at once.
const batch_size = 3

// A number for each stem.
pub type Row = [i32; group_size]

// A count of grid points for each stem.
pub type Point = i32 where 0 <= it <= max_steps + 64
pub type Points = [Point; group_size]

// A position in a word for each stem.
type Bit = i32 where 0 <= it < 64
type Bits = [Bit; group_size]

type Halves = [u32; group_size]

// One word of each stem, inverted so that a 1 is a step thinner, and how many of those came before
// it. A stem that has run out of words only gets thinner.
data Words { low: Halves, high: Halves, fallen: Halves }

const past_top: Halves = [u32.max_value(); group_size]

type WordIndex = i32 where 0 <= it <= max_words

// A word of each stem that a search has got to.
data Found { words: Words, indexes: [WordIndex; group_size] }

pub type Group {
  butts_mm: [u16; group_size] = [0; group_size],

  // The first word_count + 1 of these are in use, and the last of those is past every stem's top.
  words: List<Words> = [],
  word_count: WordIndex = 0,
}

pub fn Group.new() -> Group { Group {} }

// Replaces the group's stems with those at these slots, and repeats the last in any spare lanes.
// Returns the steps in the longest, or none if one is too large for a group.
pub simd fn Group.load(edit self, section: Section, slots: [u16]) -> Int? {
  require 0 < slots.size <= group_size

  simd512.enable()
  var starts = [0; group_size], counts = [i32(0); group_size], word_count = 0
  for k in 0..group_size {
    slot = slots[min(k, slots.size - 1)]
    starts[k] = section.starts[slot]
    count = section.end_of(slot) - starts[k]
    if count > max_words { return none }
    counts[k] = i32(count)
    word_count = max(word_count, count)
    @butts_mm[k] = section.butts_mm[slot]
  }

  @word_count = WordIndex(word_count)
  var fallen = [u32(0); group_size]
  @words.grow_to(word_count + 9, Words { low: past_top, high: past_top, fallen })
  for from in 0..word_count by 8 {
    first = eight_words_of_each(section.words, starts[..8], from)
    second = eight_words_of_each(section.words, starts[8..], from)
    edit eight = @words[from..from + 8]
    for index in 0..8 {
      var low = past_top, high = past_top
      for k in 0..group_size {
        word = if k < 8 { first[index][k] } else { second[index][k - 8] }
        (low[k], high[k]) = (u32.wrap(word), u32(word >> 32))
      }

      for k in 0..group_size {
        is_own = counts[k] > i32(from + index)
        low[k] = if is_own { ~low[k] } else { u32.max_value() }
        high[k] = if is_own { ~high[k] } else { u32.max_value() }
      }

      eight[index] = Words { low, high, fallen }
      for k in 0..group_size {
        fallen[k] += u32(low[k].count_ones()) + u32(high[k].count_ones())
      }
    }
  }

  read_count = word_count.round_up(8)
  @words[read_count] = Words { low: past_top, high: past_top, fallen }
  64 * read_count - lowest(k => i32(fallen[k]))
}

// Returns eight rows, each with a word of eight stems. Those past a stem's end are arbitrary.
inline fn eight_words_of_each(words: [u64], starts: [Int], from: Int) -> [[u64; 8]; 8] {
  require starts.size == 8

  var rows = [[u64(0); 8]; 8]
  for stem in 0..8 {
    at = starts[stem] + from
    if 0 <= at <= words.size - 8 {
      for k in 0..8 { rows[stem][k] = words[at + k] }
    } else {
      rows[stem] = padded_words(words, at)
    }
  }

  interleaved(interleaved(interleaved(rows)))
}

fn padded_words(words: [u64], at: Int) -> [u64; 8] {
  var padded = [u64(0); 8]
  for index in at..min(at + 8, words.size) { padded[index - at] = words[index] }
  padded
}

// Three rounds of this turn rows into columns.
inline fn interleaved(rows: [[u64; 8]; 8]) -> [[u64; 8]; 8] {
  var mixed = [[u64(0); 8]; 8]
  for row in 0..8 {
    for k in 0..8 {
      mixed[row][k] = rows[row / 2 + 4 * (k % 2)][4 * (row % 2) + k / 2]
    }
  }

  mixed
}

// For each of some falling diameters, finds how many grid points of each stem are that thick.
pub simd fn Group.count_points(self, falling_mm: [u16], edit counts: [Points]) {
  require counts.size == falling_mm.size

  simd512.enable()
  words = @words[..@word_count + 1]
  thickest_mm = highest(k => @butts_mm[k])
  skipped = falling_mm.find_where(diameter_mm => diameter_mm <= thickest_mm) else falling_mm.size
  counts[..skipped].fill([0; group_size])

  // Each count is a long chain of steps, which is why a batch of them take turns.
  var first = WordIndex(0)
  for from in skipped..falling_mm.size by batch_size {
    // How far each stem may fall, but no further than into the word that's past its top.
    var batch_mm = [u16(0); batch_size], allowed = [[u32(0); group_size]; batch_size]
    for at in 0..batch_size {
      batch_mm[at] = falling_mm[min(from + at, falling_mm.size - 1)]
      for k in 0..group_size {
        spare_mm = u32(@butts_mm[k]).saturating_sub(batch_mm[at])
        allowed[at][k] = min(spare_mm, words[@word_count].fallen[k] | 63)
      }
    }

    // A stem's answer is in the last word that it starts without having fallen too far.
    var found = [Found { words: words[first], indexes: [first; group_size] }; batch_size]
    for index in first + 1..=@word_count {
      later = words[index]
      thick_lanes = masks.bitmask_x16(k => later.fallen[k] <= allowed[batch_size - 1][k])
      if thick_lanes == 0 { break }
      if thick_lanes == u16.max_value() { first = index }
      for at in 0..batch_size { found[at].move_up(later, index, allowed[at]) }
    }

    bits = bits_at(found, allowed)
    for at in 0..batch_size {
      var count = [Point(0); group_size]
      for k in 0..group_size {
        is_thick = @butts_mm[k] >= batch_mm[at]
        count[k] =
          i32(if is_thick { u32(bits[at][k] + 1).saturating_sub(allowed[at][k]) } else { 0 })
      }

      counts[min(from + at, counts.size - 1)] = count
    }
  }
}

inline fn Found.move_up(edit self, later: Words, index: WordIndex, allowed: Halves) {
  for k in 0..group_size {
    is_thick = later.fallen[k] <= allowed[k]
    @words.low[k] = if is_thick { later.low[k] } else { @words.low[k] }
    @words.high[k] = if is_thick { later.high[k] } else { @words.high[k] }
    @indexes[k] = if is_thick { index } else { @indexes[k] }
    @words.fallen[k] = if is_thick { later.fallen[k] } else { @words.fallen[k] }
  }
}

type Position = i32 where 0 <= it < max_steps + 64
type Positions = [Position; group_size]

// Returns where in each staircase the step thinner is that's one too many, by a binary search.
inline fn bits_at(
  found: [Found; batch_size],
  allowed: [Halves; batch_size],
) -> [Positions; batch_size] {
  var bits = [past_top; batch_size], left = [past_top; batch_size]
  var within = [[Bit(0); group_size]; batch_size]
  for at in 0..batch_size {
    words = found[at].words
    for k in 0..group_size {
      to_pass = allowed[at][k].saturating_sub(words.fallen[k])
      below = u32(words.low[k].count_ones())
      is_above = to_pass >= below
      bits[at][k] = if is_above { words.high[k] } else { words.low[k] }
      within[at][k] = if is_above { 32 } else { 0 }
      left[at][k] = if is_above { to_pass - below } else { to_pass }
    }
  }

  for at in 0..batch_size { halve(edit bits[at], edit left[at], edit within[at], 16) }
  for at in 0..batch_size { halve(edit bits[at], edit left[at], edit within[at], 8) }
  for at in 0..batch_size { halve(edit bits[at], edit left[at], edit within[at], 4) }

  var positions: [Positions; batch_size] = [[0; group_size]; batch_size]
  for at in 0..batch_size {
    for k in 0..group_size {
      in_nibble = (ones_in_nibble[Int(bits[at][k] & 15)] >> Int(2 * (left[at][k] & 3))) & 3
      positions[at][k] = 64 * found[at].indexes[k] + (within[at][k] | i32(in_nibble))
    }
  }

  positions
}

// Moves to the upper of two parts of this width, if the lower has no more 1s than are left to pass.
inline fn halve(edit bits: Halves, edit left: Halves, edit positions: Bits, width: Bit) {
  require width <= 16

  for k in 0..group_size {
    below = u32((bits[k] & ((u32(1) << width) - 1)).count_ones())
    is_above = left[k] >= below
    bits[k] = if is_above { bits[k] >> width } else { bits[k] }
    positions[k] = if is_above { positions[k] | width } else { positions[k] }
    left[k] = if is_above { left[k] - below } else { left[k] }
  }
}

// For each 4 bits, the positions of its 1s from the lowest up, in 2 bits each.
const ones_in_nibble: [u32; 16] = tabulate_nibbles()

fn tabulate_nibbles() -> [u32; 16] {
  var positions = [u32(0); 16]
  for nibble in 0..16 {
    for bit in reverse 0..4 {
      if (nibble >> bit) & 1 == 1 { positions[nibble] = (positions[nibble] << 2) | u32(bit) }
    }
  }

  positions
}

pub inline fn highest(lane: fn(Lane16) -> i32) -> i32 {
  var found = i32.min_value()
  for k in 0..group_size { found = max(found, lane(k)) }
  found
}

pub inline fn lowest(lane: fn(Lane16) -> i32) -> i32 {
  var found = i32.max_value()
  for k in 0..group_size { found = min(found, lane(k)) }
  found
}
