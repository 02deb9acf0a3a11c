// The staircases of 16 stems side by side, one in each lane of a vector, so that their bits are
// counted together.

import masks { Lane16 }
import cpu/simd512
import ./store { Section }

pub const group_size = 16

// A group takes stems of up to this many words, which keeps its arithmetic and scratch space small.
const max_words = 496

pub const max_steps = 64 * max_words

// How many diameters are looked for at once.
const batch_size = 2

// A number for each stem.
pub type Row = [i32; group_size]

// A count of grid points for each stem.
pub type Point = i32 where 0 <= it <= max_steps + 64
pub type Points = [Point; group_size]

// A position in a word for each stem.
type Bit = i32 where 0 <= it < 64
type Bits = [Bit; group_size]

type Halves = [u32; group_size]

// One word of each stem, inverted so that a 1 is a step thinner. A stem that has run out of words
// only gets thinner. The diameter and the number of grid points are those below the word.
data Words { low: Halves, high: Halves, diameters_mm: Row, points: [PointsBelow; group_size] }

type PointsBelow = i32 where 0 <= it <= max_steps + 1

pub type Group {
  // The first word_count + 1 of these are in use, and the last of those is past every stem's top.
  words: List<Words> = [],
  word_count: Size = 0,
}

pub fn Group.new() -> Group { Group {} }

// Replaces the group's stems with those at these slots, and repeats the last in any spare lanes.
// Returns the steps in the longest, or none if one is too large for a group.
pub simd fn Group.load(edit self, section: Section, slots: [u16]) -> Int? {
  require 0 < slots.size <= group_size

  simd512.enable()
  var starts = [0; group_size], counts = [i32(0); group_size], diameters_mm = [i32(0); group_size]
  for k in 0..group_size {
    slot = slots[min(k, slots.size - 1)]
    starts[k] = section.starts[slot]
    count = section.end_of(slot) - starts[k]
    if count > max_words { return none }
    counts[k] = i32(count)
    diameters_mm[k] = section.butts_mm[slot]
  }

  @word_count = highest(k => counts[k])
  var points = [PointsBelow(1); group_size]
  blank = [u32(0); group_size]
  @words.grow_to(@word_count + 9, Words { low: blank, high: blank, diameters_mm, points })

  for from in 0..@word_count by 8 {
    first = eight_words_of_each(section.words, starts[..8], from)
    second = eight_words_of_each(section.words, starts[8..], from)
    edit eight = @words[from..from + 8]
    for index in 0..8 {
      var low = blank, high = blank
      for k in 0..group_size {
        word = if k < 8 { first[index][k] } else { second[index][k - 8] }
        (low[k], high[k]) = (u32.wrap(word), u32(word >> 32))
      }

      for k in 0..group_size {
        is_own = counts[k] > i32(from + index)
        low[k] = if is_own { ~low[k] } else { u32.max_value() }
        high[k] = if is_own { ~high[k] } else { u32.max_value() }
      }

      eight[index] = Words { low, high, diameters_mm, points }
      for k in 0..group_size {
        fall = i32(low[k].count_ones()) + i32(high[k].count_ones())
        diameters_mm[k] -= fall
        points[k] += 64 - fall
      }
    }
  }

  past_top = [u32.max_value(); group_size]
  @words[@word_count.round_up(8)] = Words { low: past_top, high: past_top, diameters_mm, points }
  highest(k => points[k]) - 1
}

// Returns eight rows, each with a word of eight stems. Those past a stem's end are arbitrary.
inline fn eight_words_of_each(words: [u64], starts: [Int], from: Int) -> [[u64; 8]; 8] {
  require starts.size == 8

  var rows = [[u64(0); 8]; 8]
  for stem in 0..8 {
    at = starts[stem] + from
    if 0 <= at <= words.size - 8 {
      for k in 0..8 { rows[stem][k] = words[at + k] }
    } else {
      rows[stem] = padded_words(words, at)
    }
  }

  interleaved(interleaved(interleaved(rows)))
}

fn padded_words(words: [u64], at: Int) -> [u64; 8] {
  var padded = [u64(0); 8]
  for index in at..min(at + 8, words.size) { padded[index - at] = words[index] }
  padded
}

// Three rounds of this turn rows into columns.
inline fn interleaved(rows: [[u64; 8]; 8]) -> [[u64; 8]; 8] {
  var mixed = [[u64(0); 8]; 8]
  for row in 0..8 {
    for k in 0..8 {
      mixed[row][k] = rows[row / 2 + 4 * (k % 2)][4 * (row % 2) + k / 2]
    }
  }

  mixed
}

// For each of some falling diameters, finds how many grid points of each stem are that thick.
pub simd fn Group.count_points(self, falling_mm: [u16], edit counts: [Points]) {
  require counts.size == falling_mm.size

  simd512.enable()
  words = @words[..@word_count + 1]
  thickest_mm = highest(k => words[0].diameters_mm[k])
  var index = 0, first = 0
  while index < falling_mm.size and falling_mm[index] > thickest_mm {
    counts[index] = [0; group_size]
    index += 1
  }

  // Each count is a long chain of steps, which is why a batch of them take turns.
  while index < falling_mm.size {
    var batch_mm = [u16(0); batch_size], found = [words[first]; batch_size]
    for at in 0..batch_size {
      batch_mm[at] = falling_mm[min(index + at, falling_mm.size - 1)]
    }

    // A stem's answer is in the last word that it starts with at least the diameter.
    for later in words[first + 1..] {
      thick_lanes = masks.bitmask_x16(k => later.diameters_mm[k] >= batch_mm[batch_size - 1])
      if thick_lanes == 0 { break }
      first += Int(thick_lanes == u16.max_value())
      for at in 0..batch_size { found[at].replace_where_thick(later, batch_mm[at]) }
    }

    batch = count_in_words(found, batch_mm)
    for at in 0..batch_size { counts[min(index + at, counts.size - 1)] = batch[at] }
    index += batch_size
  }
}

inline fn Words.replace_where_thick(edit self, later: Words, diameter_mm: u16) {
  for k in 0..group_size {
    is_thick = later.diameters_mm[k] >= diameter_mm
    @low[k] = if is_thick { later.low[k] } else { @low[k] }
    @high[k] = if is_thick { later.high[k] } else { @high[k] }
    @points[k] = if is_thick { later.points[k] } else { @points[k] }
    @diameters_mm[k] = if is_thick { later.diameters_mm[k] } else { @diameters_mm[k] }
  }
}

// Counts the points before the step thinner that's one too many, which a binary search finds.
inline fn count_in_words(
  found: [Words; batch_size],
  batch_mm: [u16; batch_size],
) -> [Points; batch_size] {
  var allowed = [[Bit(0); group_size]; batch_size], bits = [[u32(0); group_size]; batch_size]
  var left = copy allowed, positions = copy allowed
  for at in 0..batch_size {
    wanted = i32(batch_mm[at])
    for k in 0..group_size {
      allowed[at][k] = min(max(found[at].diameters_mm[k], wanted) - wanted, 63)
      below = i32(found[at].low[k].count_ones())
      is_above = allowed[at][k] >= below
      bits[at][k] = if is_above { found[at].high[k] } else { found[at].low[k] }
      positions[at][k] = if is_above { 32 } else { 0 }
      left[at][k] = if is_above { allowed[at][k] - below } else { allowed[at][k] }
    }
  }

  for at in 0..batch_size { halve(edit bits[at], edit left[at], edit positions[at], 16) }
  for at in 0..batch_size { halve(edit bits[at], edit left[at], edit positions[at], 8) }
  for at in 0..batch_size { halve(edit bits[at], edit left[at], edit positions[at], 4) }

  var counts = [[Point(0); group_size]; batch_size]
  for at in 0..batch_size {
    for k in 0..group_size {
      in_nibble = (ones_in_nibble[Int(bits[at][k] & 15)] >> Int(2 * (left[at][k] & 3))) & 3
      reached = found[at].points[k] + (positions[at][k] | i32(in_nibble))

      // Only a stem whose butt is too thin has no word that's thick enough.
      is_thick = found[at].diameters_mm[k] >= batch_mm[at]
      counts[at][k] = max(reached - (if is_thick { allowed[at][k] } else { reached }), 0)
    }
  }

  counts
}

// Moves to the upper of two parts of this width, if the lower has no more 1s than are left to pass.
inline fn halve(edit bits: Halves, edit left: Bits, edit positions: Bits, width: Bit) {
  require width <= 16

  for k in 0..group_size {
    below = i32((bits[k] & ((u32(1) << width) - 1)).count_ones())
    is_above = left[k] >= below
    bits[k] = if is_above { bits[k] >> width } else { bits[k] }
    positions[k] = if is_above { positions[k] | width } else { positions[k] }
    left[k] = if is_above { left[k] - below } else { left[k] }
  }
}

// For each 4 bits, the positions of its 1s from the lowest up, in 2 bits each.
const ones_in_nibble: [u32; 16] = tabulate_nibbles()

fn tabulate_nibbles() -> [u32; 16] {
  var positions = [u32(0); 16]
  for nibble in 0..16 {
    for bit in reverse 0..4 {
      if (nibble >> bit) & 1 == 1 { positions[nibble] = (positions[nibble] << 2) | u32(bit) }
    }
  }

  positions
}

pub inline fn highest(lane: fn(Lane16) -> i32) -> i32 {
  var found = i32.min_value()
  for k in 0..group_size { found = max(found, lane(k)) }
  found
}

pub inline fn lowest(lane: fn(Lane16) -> i32) -> i32 {
  var found = i32.max_value()
  for k in 0..group_size { found = min(found, lane(k)) }
  found
}
