// The staircases of 16 stems side by side, one in each lane of a vector, so that their bits are
// counted together.

import masks
import cpu/simd512
import ./store { Section }

pub const group_size = 16

// A group's numbers stay far inside 32 bits if no stem has more words than this.
const max_words = 1 << 20

// A number for each stem.
pub type Row = [i32; group_size]

type Halves = [u32; group_size]

// One word of each stem, inverted so that a 1 is a step thinner. A stem that has run out of words
// only gets thinner. The diameter and the number of grid points are those below the word.
data Words { low: Halves, high: Halves, diameters_mm: Row, points: Row }

pub type Group {
  // The first word_count + 1 of these are in use, and the last of those is past every stem's top.
  words: List<Words> = [],
  word_count: Size = 0,
}

pub fn Group.new() -> Group { Group {} }

// Replaces the group's stems with those at these places, and repeats the last in any spare lanes.
// Returns the steps in the longest, or none if one is too large for a group.
pub simd fn Group.load(edit self, section: Section, places: [u16]) -> Int? {
  require 0 < places.size <= group_size

  simd512.enable()
  var starts = [0; group_size], counts = [i32(0); group_size], diameters_mm = [i32(0); group_size]
  for k in 0..group_size {
    place = places[min(k, places.size - 1)]
    starts[k] = section.starts[place]
    count = section.end_of(place) - starts[k]
    if count > max_words { return none }
    counts[k] = i32(count)
    diameters_mm[k] = section.butts_mm[place]
  }

  @word_count = highest(counts)
  blank = [u32(0); group_size]
  @words.grow_to(@word_count + 9, Words { low: blank, high: blank, diameters_mm, points: counts })

  var points = [i32(1); group_size]
  for from in 0..@word_count by 8 {
    first = eight_words_of_each(section.words, starts[..8], from)
    second = eight_words_of_each(section.words, starts[8..], from)
    edit eight = @words[from..from + 8]
    for index in 0..8 {
      var low = blank, high = blank
      for k in 0..group_size {
        word = if k < 8 { first[index][k] } else { second[index][k - 8] }
        (low[k], high[k]) = (u32.wrap(word), u32(word >> 32))
      }

      for k in 0..group_size {
        is_own = counts[k] > i32(from + index)
        low[k] = if is_own { ~low[k] } else { u32.max_value() }
        high[k] = if is_own { ~high[k] } else { u32.max_value() }
      }

      eight[index] = Words { low, high, diameters_mm, points }
      for k in 0..group_size {
        fall = i32(low[k].count_ones()) + i32(high[k].count_ones())
        diameters_mm[k] -= fall
        points[k] += 64 - fall
      }
    }
  }

  past_top = [u32.max_value(); group_size]
  @words[@word_count.round_up(8)] = Words { low: past_top, high: past_top, diameters_mm, points }
  highest(points) - 1
}

// Returns eight rows, each with a word of eight stems. Those past a stem's end are arbitrary.
inline fn eight_words_of_each(words: [u64], starts: [Int], from: Int) -> [[u64; 8]; 8] {
  require starts.size == 8

  var rows = [[u64(0); 8]; 8]
  for stem in 0..8 {
    at = starts[stem] + from
    if 0 <= at <= words.size - 8 {
      for k in 0..8 { rows[stem][k] = words[at + k] }
    } else {
      rows[stem] = padded_words(words, at)
    }
  }

  interleaved(interleaved(interleaved(rows)))
}

fn padded_words(words: [u64], at: Int) -> [u64; 8] {
  var padded = [u64(0); 8]
  for index in at..min(at + 8, words.size) { padded[index - at] = words[index] }
  padded
}

// Three rounds of this turn rows into columns.
inline fn interleaved(rows: [[u64; 8]; 8]) -> [[u64; 8]; 8] {
  var mixed = [[u64(0); 8]; 8]
  for row in 0..8 {
    for k in 0..8 {
      mixed[row][k] = rows[row / 2 + 4 * (k % 2)][4 * (row % 2) + k / 2]
    }
  }

  mixed
}

// For each of some falling diameters, finds how many grid points of each stem are that thick.
pub simd fn Group.count_points(self, falling_mm: [u16], edit counts: [Row]) {
  require counts.size == falling_mm.size

  simd512.enable()
  words = @words[..@word_count + 1]
  var first = 0
  for index, diameter_mm in falling_mm {
    // Each stem's answer is in the last word that it starts with at least this diameter.
    var found = words[first]
    for next in first + 1..words.size {
      later = words[next]
      is_thick = masks.bitmask_x16(k => later.diameters_mm[k] >= diameter_mm)
      if is_thick == 0 { break }
      first += Int(is_thick == u16.max_value())
      for k in 0..group_size {
        takes = later.diameters_mm[k] >= diameter_mm
        found.low[k] = if takes { later.low[k] } else { found.low[k] }
        found.high[k] = if takes { later.high[k] } else { found.high[k] }
        found.points[k] = if takes { later.points[k] } else { found.points[k] }
        found.diameters_mm[k] = if takes { later.diameters_mm[k] } else { found.diameters_mm[k] }
      }
    }

    var allowed = [i32(0); group_size], count = [i32(0); group_size]
    for k in 0..group_size {
      allowed[k] = min(found.diameters_mm[k] - i32(diameter_mm), 63)
    }

    positions = nth_ones(found.low, found.high, allowed)
    for k in 0..group_size {
      count[k] = if allowed[k] < 0 { 0 } else { found.points[k] + positions[k] - allowed[k] }
    }

    counts[index] = count
  }
}

// In each lane, returns the position of the 1 that has n others below it, by a binary search.
inline fn nth_ones(low: Halves, high: Halves, n: Row) -> Row {
  var bits = copy low, left = copy n, positions = [i32(0); group_size]
  for k in 0..group_size {
    below = i32(low[k].count_ones())
    is_above = left[k] >= below
    bits[k] = if is_above { high[k] } else { low[k] }
    positions[k] = if is_above { 32 } else { 0 }
    left[k] = if is_above { left[k] - below } else { left[k] }
  }

  narrow(edit bits, edit left, edit positions, 16)
  narrow(edit bits, edit left, edit positions, 8)
  narrow(edit bits, edit left, edit positions, 4)
  narrow(edit bits, edit left, edit positions, 2)
  narrow(edit bits, edit left, edit positions, 1)
  positions
}

inline fn narrow(edit bits: Halves, edit left: Row, edit positions: Row, width: Int) {
  require 1 <= width <= 16

  for k in 0..group_size {
    below = i32((bits[k] & ((u32(1) << width) - 1)).count_ones())
    is_above = left[k] >= below
    bits[k] = if is_above { bits[k] >> width } else { bits[k] }
    positions[k] = if is_above { positions[k] | i32(width) } else { positions[k] }
    left[k] = if is_above { left[k] - below } else { left[k] }
  }
}

pub inline fn highest(row: Row) -> i32 {
  var found = i32.min_value()
  for k in 0..group_size { found = max(found, row[k]) }
  found
}

pub inline fn lowest(row: Row) -> i32 {
  var found = i32.max_value()
  for k in 0..group_size { found = min(found, row[k]) }
  found
}
