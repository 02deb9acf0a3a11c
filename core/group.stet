// The staircases of 16 stems side by side, one in each lane of a vector, so that their bits are
// counted together.

part proofs/group

import masks { Lane16 }
import cpu/simd512
import ./staircase { Staircase, is_nth_one, is_one, low_ones, ones }
import ./store { Section }

pub const group_size = 16

// A group takes stems of up to this many words, which keeps its arithmetic and scratch space small.
const max_words = 496

pub const max_steps = 64 * max_words

// How many diameters are looked for at once.
const batch_size = 3

// A number for each stem.
pub type Row = [i32; group_size]

// A count of grid points for each stem.
pub type Point = i32 where 0 <= it <= max_steps + 64
pub type Points = [Point; group_size]

// A position in a word for each stem.
type Bit = i32 where 0 <= it < 64
type Bits = [Bit; group_size]

type Halves = [u32; group_size]

// One word of each stem, inverted so that a 1 is a step thinner, and how many of those came before
// it. A stem that has run out of words only gets thinner.
data Words { low: Halves, high: Halves, fallen: Halves }

const past_top: Halves = [u32.max_value(); group_size]

type WordIndex = i32 where 0 <= it <= max_words

// A word of each stem that a search has got to.
data Found { words: Words, indexes: [WordIndex; group_size] }

pub type Group {
  butts_mm: [u16; group_size] = [0; group_size],

  // The first word_count + 1 of these are in use, and the last of those is past every stem's top.
  words: List<Words> = [],
  word_count: WordIndex = 0,
}

pub fn Group.new() -> Group { Group {} }

// The stem in each lane. The last is repeated in any spare ones.
pub spec fn lanes_of(section: Section, slots: [u16]) -> [Staircase] {
  require slots.size > 0
  claim result.size == group_size

  range_list(0, group_size).map(k => section.at(slots[min(k, slots.size - 1)]))
}

// Replaces the group's stems with those at these slots, and repeats the last in any spare lanes.
// Returns the steps in the longest, or none if one is too large for a group.
internal simd fn Group.load(edit self, section: Section, slots: [u16]) -> Int? {
  spec stems = lanes_of(section, slots)

  require 0 < slots.size <= group_size
  proved require every slot in slots { slot < section.starts.size }
  claim if result is some(length) { 0 <= length <= max_steps }
  claim if result is some(length) {
    @holds(stems) and every stairs in stems { stairs.top() <= length }
  }

  simd512.enable()
  var starts = [0; group_size], counts = [i32(0); group_size], word_count = 0
  for k in 0..group_size {
    invariant 0 <= word_count <= max_words
    invariant every j in 0..k {
      is_at(stems[j], section.words, starts[j], counts[j])
        and counts[j] <= word_count
        and @butts_mm[j] == stems[j].butt_mm
    }

    slot = slots[min(k, slots.size - 1)]
    proof store.slot_has_a_stem(section, slot)
    starts[k] = section.starts[slot]
    count = section.end_of(slot) - starts[k]
    if count > max_words { return none }
    counts[k] = i32(count)
    word_count = max(word_count, count)
    @butts_mm[k] = section.butts_mm[slot]
  }

  @word_count = WordIndex(word_count)
  var fallen = [u32(0); group_size]
  @words.grow_to(word_count + 9, Words { low: past_top, high: past_top, fallen })
  read_count = word_count.round_up(8)
  for eighth in 0..read_count / 8 {
    invariant @words.size > read_count and are_loaded(@words, stems, 8 * eighth)
    invariant have_fallen(fallen, stems, 8 * eighth)

    from = 8 * eighth
    spec before = @words
    first = eight_words_of_each(section.words, starts[..8], from)
    second = eight_words_of_each(section.words, starts[8..], from)
    load_eight(
      first,
      second,
      counts,
      from,
      edit fallen,
      edit @words[from..from + 8],
      proof_only(stems),
    )
    prove every index in 0..from + 8 { are_words(@words[index], stems, index) } by {
      prove if index < from {
        @words[index] == before[index]
      } else {
        @words[index] == @words[from..from + 8][index - from]
      }
    }
  }

  @words[read_count] = Words { low: past_top, high: past_top, fallen }
  proof ends_past_the_top(@words[read_count], stems, read_count)
  prove every k in 0..group_size { fallen[k] <= max_steps }
  64 * read_count - lowest(k => i32(fallen[k]))
}

// Turns eight words of each stem into their Words, and counts on how far each stem has fallen.
inline fn load_eight(
  first: [[u64; 8]; 8],
  second: [[u64; 8]; 8],
  counts: Row,
  from: Size,
  edit fallen: Halves,
  edit eight: [Words],
  stems: ProofOnly<List<Staircase>>,
) {
  require eight.size == 8, from <= max_words
  proved require have_fallen(fallen, stems, from)
  proved require every k in 0..group_size {
    counts[k] == stems[k].words.size and every index in 0..8 {
      from + index >= counts[k]
        or stems[k].words[from + index]
          == if k < 8 { first[index][k] } else { second[index][k - 8] }
    }
  }

  claim have_fallen(fallen, stems, from + 8)
  claim every index in 0..8 { are_words(eight[index], stems, from + index) }

  for index in 0..8 {
    invariant have_fallen(fallen, stems, from + index)

    words = inverted(first[index], second[index], counts, i32(from + index), fallen)
    proof falls_by_a_word(words, stems, from + index)
    eight[index] = words
    fallen = fallen_after(words)
  }
}

// Returns one word of each stem, or all 1s for a stem that has no more than `index` of them.
inline fn inverted(
  first: [u64; 8],
  second: [u64; 8],
  counts: Row,
  index: i32,
  fallen: Halves,
) -> Words {
  claim result.fallen == fallen
  claim every k in 0..group_size {
    word = if k < 8 { first[k] } else { second[k - 8] }
    are_halves(result.low[k], result.high[k], ~(if counts[k] > index { word } else { 0 }))
  }

  var low = past_top, high = past_top
  for k in 0..group_size {
    word = if k < 8 { first[k] } else { second[k - 8] }
    (low[k], high[k]) = (u32.wrap(word), u32(word >> 32))
  }

  for k in 0..group_size {
    is_own = counts[k] > index
    low[k] = if is_own { ~low[k] } else { u32.max_value() }
    high[k] = if is_own { ~high[k] } else { u32.max_value() }
  }

  Words { low, high, fallen }
}

inline fn fallen_after(words: Words) -> Halves {
  proved require every k in 0..group_size { words.fallen[k] <= 2 * max_steps }
  claim every k in 0..group_size {
    result[k] == words.fallen[k] + words.low[k].count_ones() + words.high[k].count_ones()
  }

  var fallen = words.fallen
  for k in 0..group_size {
    fallen[k] += u32(words.low[k].count_ones()) + u32(words.high[k].count_ones())
  }

  fallen
}

// Returns eight rows, each with a word of eight stems. Those past a stem's end are arbitrary.
inline fn eight_words_of_each(words: [u64], starts: [Int], from: Int) -> [[u64; 8]; 8] {
  require starts.size == 8
  proved require 0 <= from <= max_words and every start in starts { 0 <= start <= words.size }
  claim every index in 0..8 {
    every stem in 0..8 {
      is_read(result[index][stem], words, starts[stem] + from + index)
    }
  }

  var rows = [[u64(0); 8]; 8]
  for stem in 0..8 {
    invariant every earlier in 0..stem {
      every index in 0..8 {
        is_read(rows[earlier][index], words, starts[earlier] + from + index)
      }
    }

    at = starts[stem] + from
    if 0 <= at <= words.size - 8 {
      for k in 0..8 { rows[stem][k] = words[at + k] }
    } else {
      rows[stem] = padded_words(words, at)
    }
  }

  transposed(rows)
}

fn padded_words(words: [u64], at: Size) -> [u64; 8] {
  claim every index in 0..8 { is_read(result[index], words, at + index) }

  var padded = [u64(0); 8]
  for index in at..min(at + 8, words.size) { padded[index - at] = words[index] }
  padded
}

inline fn transposed(rows: [[u64; 8]; 8]) -> [[u64; 8]; 8] {
  claim every row in 0..8 {
    every k in 0..8 { result[row][k] == rows[k][row] }
  }

  interleaved(interleaved(interleaved(rows)))
}

inline fn interleaved(rows: [[u64; 8]; 8]) -> [[u64; 8]; 8] {
  claim every row in 0..8 {
    every k in 0..8 {
      result[row][k] == rows[row / 2 + 4 * (k % 2)][4 * (row % 2) + k / 2]
    }
  }

  var mixed = [[u64(0); 8]; 8]
  for row in 0..8 {
    for k in 0..8 {
      mixed[row][k] = rows[row / 2 + 4 * (k % 2)][4 * (row % 2) + k / 2]
    }
  }

  mixed
}

// For each of some falling diameters, finds how many grid points of each stem are that thick.
internal simd fn Group.count_points(
  self,
  falling_mm: [u16],
  edit counts: [Points],
  stems: ProofOnly<List<Staircase>>,
) {
  require counts.size == falling_mm.size
  proved require @holds(stems)
  proved require every j in 0..falling_mm.size {
    every i in 0..j { falling_mm[i] >= falling_mm[j] }
  }

  claim every i, diameter_mm in falling_mm { are_counts(counts[i], stems, diameter_mm) }

  simd512.enable()
  words = @words[..@word_count + 1]
  thickest_mm = highest(k => @butts_mm[k])
  skipped = falling_mm.find_where(diameter_mm => diameter_mm <= thickest_mm) else falling_mm.size
  counts[..skipped].fill([0; group_size])

  // Each count is a long chain of steps, which is why a batch of them take turns.
  var first: WordIndex = 0, from = skipped
  proof unfold are_words(words[0], stems, 0)
  while from < falling_mm.size {
    invariant from >= 0 and first <= @word_count
    invariant from >= falling_mm.size
      or every k in 0..group_size { words[first].fallen[k] <= @allowance(falling_mm[from], k) }
    decreases max(falling_mm.size - from, 0)

    var batch_mm = [u16(0); batch_size], allowed = [[u32(0); group_size]; batch_size]
    for at in 0..batch_size {
      invariant every each in 0..at {
        batch_mm[each] == falling_mm[min(from + each, falling_mm.size - 1)]
          and @allows(allowed[each], batch_mm[each])
      }

      batch_mm[at] = falling_mm[min(from + at, falling_mm.size - 1)]
      allowed[at] = @allowed_falls(batch_mm[at])
    }

    found = find_words(words, allowed, edit first)
    bits = bits_at(found, allowed)
    for at in 0..batch_size {
      invariant every i in 0..min(from + at, counts.size) {
        are_counts(counts[i], stems, falling_mm[i])
      }

      count = @counts_at(bits[at], allowed[at], batch_mm[at])
      proof counts_are_right(self, stems, batch_mm[at], allowed[at], found[at], bits[at], count)
      counts[min(from + at, counts.size - 1)] = count
    }

    from += batch_size
  }
}

// Returns how far each stem may fall, but no further than into the word that's past its top.
inline fn Group.allowed_falls(self, diameter_mm: u16) -> Halves {
  claim @allows(result, diameter_mm)

  var allowed = [u32(0); group_size]
  for k in 0..group_size {
    spare_mm = u32(@butts_mm[k]).saturating_sub(diameter_mm)
    allowed[k] = min(spare_mm, @words[@word_count].fallen[k] | 63)
  }

  allowed
}

// A stem's answer is in the last word that it starts without having fallen too far. Every stem
// gets as far as `first`, which is moved up for the next batch.
inline fn find_words(
  words: [Words],
  allowed: [Halves; batch_size],
  edit first: WordIndex,
) -> [Found; batch_size] {
  require first < words.size <= max_words + 1
  proved require every at in 0..batch_size {
    every k in 0..group_size {
      words[first].fallen[k] <= allowed[at][k] <= allowed[batch_size - 1][k]
    }
  }

  claim first < words.size
  claim every k in 0..group_size { words[first].fallen[k] <= allowed[batch_size - 1][k] }
  claim every at in 0..batch_size { is_found(result[at], words, allowed[at], words.size) }

  var found = [Found { words: words[first], indexes: [first; group_size] }; batch_size]
  for index in first + 1..words.size {
    invariant every at in 0..batch_size { is_found(found[at], words, allowed[at], index) }

    later = words[index]
    thick_lanes = masks.bitmask_x16(k => later.fallen[k] <= allowed[batch_size - 1][k])
    if thick_lanes == 0 { break }
    if thick_lanes == u16.max_value() { first = WordIndex(index) }
    for at in 0..batch_size {
      invariant every each in 0..batch_size {
        is_found(found[each], words, allowed[each], if each < at { index + 1 } else { index })
      }

      found[at].move_up(later, WordIndex(index), allowed[at])
    }
  }

  found
}

inline fn Found.move_up(edit self, later: Words, index: WordIndex, allowed: Halves) {
  claim every k in 0..group_size {
    if later.fallen[k] <= allowed[k] {
      @indexes[k] == index and is_same_lane(@words, later, k)
    } else {
      @indexes[k] == (old @indexes)[k] and is_same_lane(@words, old @words, k)
    }
  }

  for k in 0..group_size {
    is_thick = later.fallen[k] <= allowed[k]
    @words.low[k] = if is_thick { later.low[k] } else { @words.low[k] }
    @words.high[k] = if is_thick { later.high[k] } else { @words.high[k] }
    @indexes[k] = if is_thick { index } else { @indexes[k] }
    @words.fallen[k] = if is_thick { later.fallen[k] } else { @words.fallen[k] }
  }
}

// Returns the butt and a point for each step along that comes before these positions.
inline fn Group.counts_at(self, bits: Positions, allowed: Halves, diameter_mm: u16) -> Points {
  claim every k in 0..group_size {
    result[k] == if @butts_mm[k] >= diameter_mm { max(bits[k] + 1 - allowed[k], 0) } else { 0 }
  }

  var count = [Point(0); group_size]
  for k in 0..group_size {
    is_thick = @butts_mm[k] >= diameter_mm
    count[k] = i32(if is_thick { u32(bits[k] + 1).saturating_sub(allowed[k]) } else { 0 })
  }

  count
}

type Position = i32 where 0 <= it < max_steps + 64
type Positions = [Position; group_size]

// Returns where in each staircase the step thinner is that's one too many, by a binary search.
inline fn bits_at(
  found: [Found; batch_size],
  allowed: [Halves; batch_size],
) -> [Positions; batch_size] {
  claim every at in 0..batch_size {
    every k in 0..group_size {
      result[at][k]
        == 64 * found[at].indexes[k] + in_nibble(last_probe(found[at].words, allowed[at], k))
    }
  }

  var probes = [Probes {}; batch_size]
  for at in 0..batch_size { probes[at] = Probes.new(found[at].words, allowed[at]) }
  for at in 0..batch_size { probes[at].halve(16) }
  for at in 0..batch_size { probes[at].halve(8) }
  for at in 0..batch_size { probes[at].halve(4) }

  var positions: [Positions; batch_size] = [[0; group_size]; batch_size]
  for at in 0..batch_size { positions[at] = probes[at].positions(found[at].indexes) }
  positions
}

// For each stem, the part of its word that's still to be searched, how many of that part's 1s are
// left to pass, and where it starts.
data Probes { bits: Halves = past_top, left: Halves = past_top, starts: Bits = [0; group_size] }

inline fn Probes.new(words: Words, allowed: Halves) -> Probes {
  claim every k in 0..group_size { result.lane(k) == first_probe(words, allowed, k) }

  var probes = Probes {}
  for k in 0..group_size {
    to_pass = allowed[k].saturating_sub(words.fallen[k])
    below = u32(words.low[k].count_ones())
    is_above = to_pass >= below
    probes.bits[k] = if is_above { words.high[k] } else { words.low[k] }
    probes.starts[k] = if is_above { 32 } else { 0 }
    probes.left[k] = if is_above { to_pass - below } else { to_pass }
  }

  probes
}

// Moves to the upper of two parts of this width, if the lower has no more 1s than are left to pass.
inline fn Probes.halve(edit self, width: Bit) {
  require width <= 16
  claim every k in 0..group_size { @lane(k) == halved((old self).lane(k), width) }

  for k in 0..group_size {
    below = u32((@bits[k] & ((u32(1) << width) - 1)).count_ones())
    is_above = @left[k] >= below
    @bits[k] = if is_above { @bits[k] >> width } else { @bits[k] }
    @starts[k] = if is_above { @starts[k] | width } else { @starts[k] }
    @left[k] = if is_above { @left[k] - below } else { @left[k] }
  }
}

// Finishes a search that's down to 4 bits.
inline fn Probes.positions(self, indexes: [WordIndex; group_size]) -> Positions {
  claim every k in 0..group_size { result[k] == 64 * indexes[k] + in_nibble(@lane(k)) }

  var positions: Positions = [0; group_size]
  for k in 0..group_size {
    within = (ones_in_nibble[Int(@bits[k] & 15)] >> Int(2 * (@left[k] & 3))) & 3
    positions[k] = 64 * indexes[k] + (@starts[k] | i32(within))
  }

  positions
}

// For each 4 bits, the positions of its 1s from the lowest up, in 2 bits each.
const ones_in_nibble: [u32; 16] = tabulate_nibbles()

fn tabulate_nibbles() -> [u32; 16] {
  var positions = [u32(0); 16]
  for nibble in 0..16 {
    for bit in reverse 0..4 {
      if (nibble >> bit) & 1 == 1 { positions[nibble] = (positions[nibble] << 2) | u32(bit) }
    }
  }

  positions
}

pub inline fn highest(lane: fn(Lane16) -> i32) -> i32 {
  claim every k in 0..group_size { lane(k) <= result }
  claim any k in 0..group_size { lane(k) == result }

  var found = i32.min_value()
  for k in 0..group_size { found = max(found, lane(k)) }
  found
}

pub inline fn lowest(lane: fn(Lane16) -> i32) -> i32 {
  claim every k in 0..group_size { lane(k) >= result }
  claim any k in 0..group_size { lane(k) == result }

  var found = i32.max_value()
  for k in 0..group_size { found = min(found, lane(k)) }
  found
}
