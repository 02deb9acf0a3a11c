// What a group holds of its stems, and why each lane counts the points that one stem would.

part of group

spec fn is_at(stairs: Staircase, words: [u64], start: Int, count: Int) -> Bool {
  0 <= start <= start + count <= words.size
    and stairs.words == words[start..start + count]
    and stairs.is_proper()
}

// Whether a word is the one at an index, if there's one there.
spec fn is_read(word: u64, words: [u64], index: Int) -> Bool {
  index < 0 or index >= words.size or word == words[index]
}

spec fn are_halves(low: u32, high: u32, word: u64) -> Bool {
  low == u32.wrap(word) and high == word >> 32
}

// A stem's word, with a 1 for each step thinner.
spec fn falls_in(stairs: Staircase, index: Int) -> u64 { ~(stairs.words.get(index) else 0) }

spec fn fall_before(stairs: Staircase, index: Int) -> Int {
  64 * index - ones(stairs.words, 64 * index)
}

spec fn have_fallen(fallen: Halves, stems: [Staircase], index: Int) -> Bool {
  stems.size == group_size
    and every k in 0..group_size { fallen[k] == fall_before(stems[k], index) }
}

spec fn are_words(words: Words, stems: [Staircase], index: Int) -> Bool {
  opaque

  have_fallen(words.fallen, stems, index) and every k in 0..group_size {
    are_halves(words.low[k], words.high[k], falls_in(stems[k], index))
  }
}

spec fn are_loaded(words: [Words], stems: [Staircase], count: Int) -> Bool {
  count <= words.size and every index in 0..count { are_words(words[index], stems, index) }
}

pub spec fn Group.holds(self, stems: [Staircase]) -> Bool {
  stems.size == group_size
    and are_loaded(@words, stems, @word_count + 1)
    and every k, stairs in stems {
      @butts_mm[k] == stairs.butt_mm and stairs.words.size <= @word_count and stairs.is_proper()
    }
}

pub spec fn are_counts(counts: Points, stems: [Staircase], diameter_mm: Int) -> Bool {
  stems.size == group_size
    and every k in 0..group_size { counts[k] == stems[k].thick_points(diameter_mm) }
}

spec fn Group.allowance(self, diameter_mm: Int, k: Int) -> Int {
  require 0 <= k < group_size

  last = @words.get(@word_count) else return 0
  min(max(@butts_mm[k] - diameter_mm, 0), Int(last.fallen[k] | 63))
}

spec fn Group.allows(self, allowed: Halves, diameter_mm: Int) -> Bool {
  every k in 0..group_size { allowed[k] == @allowance(diameter_mm, k) }
}

spec fn is_same_lane(a: Words, b: Words, k: Int) -> Bool {
  require 0 <= k < group_size

  a.low[k] == b.low[k] and a.high[k] == b.high[k] and a.fallen[k] == b.fallen[k]
}

// Whether each lane has the last of the first words that it starts without having fallen too far.
spec fn is_found(found: Found, words: [Words], allowed: Halves, count: Int) -> Bool {
  count <= words.size and every k in 0..group_size {
    index = found.indexes[k]
    index < count
      and is_same_lane(found.words, words[index], k)
      and words[index].fallen[k] <= allowed[k]
      and (index + 1 == count or words[index + 1].fallen[k] > allowed[k])
  }
}

proof fn counts_the_zeros(stairs: Staircase, index: Int, count: Int) {
  require index >= 0, 0 <= count <= 64
  claim ones(stairs.words, 64 * index + count)
    == ones(stairs.words, 64 * index) + count - low_ones(falls_in(stairs, index), count)
  claim count == 64
    or has_bit(falls_in(stairs, index), count) != is_one(stairs.words, 64 * index + count)

  if index < stairs.words.size {
    staircase.zeros_in_word(stairs.words, index, count)
  } else {
    prove low_ones(u64.max_value(), count) == count
  }
}

proof fn halves_add_up(low: u32, high: u32, word: u64) {
  require are_halves(low, high, word)
  claim low.count_ones() + high.count_ones() == low_ones(word, 64)
    and low.count_ones() == low_ones(word, 32)
}

proof fn falls_by_a_word(words: Words, stems: [Staircase], index: Int) {
  require index >= 0, are_words(words, stems, index)
  claim every k in 0..group_size {
    fall_before(stems[k], index + 1)
      == words.fallen[k] + words.low[k].count_ones() + words.high[k].count_ones()
  }

  prove every k in 0..group_size {
    fall_before(stems[k], index + 1)
      == words.fallen[k] + words.low[k].count_ones() + words.high[k].count_ones()
  } by {
    counts_the_zeros(stems[k], index, 64)
    halves_add_up(words.low[k], words.high[k], falls_in(stems[k], index))
  }
}

proof fn ends_past_the_top(words: Words, stems: [Staircase], index: Int) {
  require have_fallen(words.fallen, stems, index), words.low == past_top, words.high == past_top
  require every stairs in stems { stairs.words.size <= index }
  claim are_words(words, stems, index)
  claim every k in 0..group_size { stems[k].top() == 64 * index - words.fallen[k] }

  prove every k in 0..group_size { stems[k].top() == 64 * index - words.fallen[k] } by {
    staircase.no_ones_past_the_end(stems[k].words, 64 * index)
  }
}

// One lane of some Probes.
data Probe { bits: u32, left: u32, start: Bit }

spec fn Probes.lane(self, k: Int) -> Probe {
  require 0 <= k < group_size

  Probe { bits: @bits[k], left: @left[k], start: @starts[k] }
}

spec fn first_probe(words: Words, allowed: Halves, k: Int) -> Probe {
  require 0 <= k < group_size

  to_pass = allowed[k].saturating_sub(words.fallen[k])
  below = u32(words.low[k].count_ones())
  if to_pass >= below {
    return Probe { bits: words.high[k], left: to_pass - below, start: 32 }
  }

  Probe { bits: words.low[k], left: to_pass, start: 0 }
}

spec fn halved(probe: Probe, width: Bit) -> Probe {
  require width <= 16

  below = u32((probe.bits & ((u32(1) <<% width) -% 1)).count_ones())
  if probe.left < below { return probe }
  Probe { bits: probe.bits >> width, left: probe.left - below, start: probe.start | width }
}

spec fn last_probe(words: Words, allowed: Halves, k: Int) -> Probe {
  require 0 <= k < group_size

  halved(halved(halved(first_probe(words, allowed, k), 16), 8), 4)
}

spec fn in_nibble(probe: Probe) -> Int {
  probe.start | i32((ones_in_nibble[Int(probe.bits & 15)] >> Int(2 * (probe.left & 3))) & 3)
}

// Whether the 1 of a word that has n others below it is in this many bits from a probe's start.
spec fn is_narrowed(probe: Probe, word: u64, n: Int, width: Int) -> Bool {
  0 < width <= 32
    and probe.start % width == 0
    and probe.start + width <= 64
    and (every j in 0..width { has_bit(probe.bits, j) == has_bit(word, probe.start + j) })
    and low_ones(word, probe.start) + probe.left == n
    and n < low_ones(word, probe.start + width)
}

proof fn probe_counts(probe: Probe, word: u64, n: Int, width: Int, count: Int) {
  require is_narrowed(probe, word, n, width), 0 <= count <= width
  claim low_ones(word, probe.start + count)
    == low_ones(word, probe.start) + low_ones(probe.bits, count)
  decreases count

  if count > 0 {
    probe_counts(probe, word, n, width, count - 1)
    staircase.low_ones_step(word, probe.start + count - 1)
    staircase.low_ones_step(probe.bits, count - 1)
  }
}

proof fn halving_narrows(probe: Probe, word: u64, n: Int, width: Bit) {
  require width == 4 or width == 8 or width == 16, is_narrowed(probe, word, n, 2 * width)
  claim is_narrowed(halved(probe, width), word, n, width)

  cases width
  probe_counts(probe, word, n, 2 * width, width)
  prove (probe.bits & ((u32(1) <<% width) -% 1)).count_ones() == low_ones(probe.bits, width)
  prove probe.start | width == probe.start + width
}

proof fn nibble_has_it(bits: u32, left: u32) {
  spec within = Int((ones_in_nibble[Int(bits & 15)] >> Int(2 * (left & 3))) & 3)

  require left < low_ones(bits, 4)

  claim is_nth_one(bits, left, within)
}

proof fn search_finds_it(words: Words, allowed: Halves, k: Int, word: u64) {
  spec n = allowed[k] - words.fallen[k]

  require 0 <= k < group_size,
    are_halves(words.low[k], words.high[k], word),
    0 <= n < low_ones(word, 64)

  claim is_nth_one(word, n, in_nibble(last_probe(words, allowed, k)))

  first = first_probe(words, allowed, k)
  halves_add_up(words.low[k], words.high[k], word)
  prove every j in 0..32 {
    has_bit(words.low[k], j) == has_bit(word, j)
      and has_bit(words.high[k], j) == has_bit(word, 32 + j)
  }

  halving_narrows(first, word, n, 16)
  halving_narrows(halved(halved(first, 16), 8), word, n, 4)
  nibble_finishes(last_probe(words, allowed, k), word, n)
}

proof fn nibble_finishes(probe: Probe, word: u64, n: Int) {
  require is_narrowed(probe, word, n, 4)
  claim is_nth_one(word, n, in_nibble(probe))

  within = Int((ones_in_nibble[Int(probe.bits & 15)] >> Int(2 * (probe.left & 3))) & 3)
  probe_counts(probe, word, n, 4, 4)
  nibble_has_it(probe.bits, probe.left)
  probe_counts(probe, word, n, 4, within)
  prove in_nibble(probe) == probe.start + within
}

// The 0 that's one too many gives the count. A search that was cut short is past the stem's top.
proof fn zero_gives_the_count(
  stairs: Staircase,
  diameter_mm: u16,
  word_count: Int,
  allowed: Int,
  index: Int,
  within: Int,
) {
  require stairs.is_proper(),
    stairs.words.size <= word_count,
    stairs.butt_mm >= diameter_mm,
    index >= 0
  require allowed == stairs.butt_mm - diameter_mm
    or fall_before(stairs, word_count) <= allowed <= stairs.butt_mm - diameter_mm
  require is_nth_one(falls_in(stairs, index), allowed - fall_before(stairs, index), within)
  claim stairs.thick_points(diameter_mm) == 64 * index + within + 1 - allowed

  at = 64 * index + within
  counts_the_zeros(stairs, index, within)
  staircase.thick_points_come_first(stairs, diameter_mm)
  if allowed == stairs.butt_mm - diameter_mm {
    staircase.thick_until_zero(stairs, diameter_mm, at)
  } else {
    if at < 64 * word_count { staircase.ones_grow(stairs.words, at + 1, 64 * word_count) }
    staircase.no_ones_past_the_end(stairs.words, at)
  }
}

proof fn counts_are_right(
  group: Group,
  stems: [Staircase],
  diameter_mm: u16,
  allowed: Halves,
  found: Found,
  bits: Positions,
  counts: Points,
) {
  spec words = group.words[..group.word_count + 1]

  require group.holds(stems),
    group.allows(allowed, diameter_mm),
    is_found(found, words, allowed, words.size)
  require every k in 0..group_size {
    bits[k] == 64 * found.indexes[k] + in_nibble(last_probe(found.words, allowed, k))
      and counts[k]
        == if group.butts_mm[k] >= diameter_mm { max(bits[k] + 1 - allowed[k], 0) } else { 0 }
  }

  claim are_counts(counts, stems, diameter_mm)

  prove every k in 0..group_size { counts[k] == stems[k].thick_points(diameter_mm) } by {
    (stairs, index, last) = (stems[k], found.indexes[k], group.word_count)
    unfold are_words(words[index], stems, index)
    unfold are_words(words[last], stems, last)
    if index < last { unfold are_words(words[index + 1], stems, index + 1) }
    counts_the_zeros(stairs, index, 64)
    prove allowed[k] - fall_before(stairs, index) < low_ones(falls_in(stairs, index), 64)
    search_finds_it(found.words, allowed, k, falls_in(stairs, index))
    if stairs.butt_mm >= diameter_mm {
      zero_gives_the_count(
        stairs,
        diameter_mm,
        last,
        allowed[k],
        index,
        in_nibble(last_probe(found.words, allowed, k)),
      )
    }
  }
}
