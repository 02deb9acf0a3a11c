// What each stage of the encoder has done, and why its words read back as the smoothed stem.

part of encode

// The words that `write` sets aside, which leave room for a chunk of padding.
spec fn words_needed(readings: [u16]) -> Int {
  (readings.size + taper.thinnest(readings, 0)) / 64 + 2
}

spec fn starts_right(words: [u64], readings: [u16], bit_count: Int) -> Bool {
  every at in 0..bit_count { is_one(words, at) == is_step(readings, at) }
}

// Whether a word has this many of the staircase's bits from a position, and then only 0s.
spec fn has_steps(word: u64, readings: [u16], from: Int, count: Int) -> Bool {
  every j in 0..64 {
    has_bit(word, j) == (j < count and is_step(readings, from + j))
  }
}

spec fn BitWriter.position(self) -> Int { 64 * @index + @used }

spec fn BitWriter.has_written(self, words: [u64]) -> Bool {
  @index <= words.size
    and has_steps(@word, @readings, 64 * @index, @used)
    and every i in 0..@index { has_steps(words[i], @readings, 64 * i, 64) }
}

spec fn is_chunk(chunk: Chunk, readings: [u16], at: Int) -> Bool {
  at >= 0
    and readings.size > 0
    and every k in 0..chunk_size { chunk[k] == readings[min(at + k, readings.size - 1)] }
}

spec fn are_falls(falls: Chunk, readings: [u16], at: Int) -> Bool {
  every k in 0..chunk_size {
    falls[k] == taper.thinnest(readings, at - 1) - taper.thinnest(readings, at + k)
  }
}

spec fn has_looked_down(thinner: Chunk, chunk: Chunk, distance: Size) -> Bool {
  every k in 0..chunk_size { thinner[k] == min(chunk[k], chunk[max(k - distance, 0)]) }
}

spec fn are_ones(ones: Ones, falls: Chunk) -> Bool {
  every member in 0..4 {
    every k in 0..8 {
      ones[member][k] == u64(1) <<% ((falls[4 * k + member] + 4 * k + member) % 64)
    }
  }
}

// The 1s that the first of some four readings put in a word.
spec fn merged_ones(ones: Ones, falls: Chunk, index: Int, k: Int, members: Int) -> u64 {
  require 0 <= k < 8, members <= 4
  decreases members

  if members <= 0 { return 0 }
  is_in_word = (falls[4 * k + members - 1] + 4 * k + members - 1) / 64 == index
  merged_ones(ones, falls, index, k, members - 1)
    | (if is_in_word { ones[members - 1][k] } else { 0 })
}

spec fn is_union(all: u64, words: [u64; 8]) -> Bool {
  all == words[0] | words[1] | words[2] | words[3] | words[4] | words[5] | words[6] | words[7]
}

spec fn is_word_of(word: u64, falls: Chunk, index: Int) -> Bool {
  every j in 0..64 {
    has_bit(word, j) == any k in 0..chunk_size { falls[k] + k == 64 * index + j }
  }
}

proof fn arrivals_rise(readings: [u16], lower: Int, upper: Int) {
  require lower <= upper
  claim arrival(readings, upper) - arrival(readings, lower) >= upper - lower
}

// Between two points there are 0s and then one 1.
proof fn next_step(readings: [u16], point: Int) {
  require point > 0
  claim point - 1 <= arrival(readings, point - 1) < arrival(readings, point)
  claim every at in arrival(readings, point - 1)..arrival(readings, point) {
    is_step(readings, at) == (at + 1 == arrival(readings, point))
  }

  prove every other in 1..point { arrival(readings, other) <= arrival(readings, point - 1) } by {
    arrivals_rise(readings, other, point - 1)
  }
}

proof fn drops_the_padding(padded: [u64], words: [u64], readings: [u16]) {
  spec count = arrival(readings, readings.size - 1)

  require 0 <= count < 64 * padded.size, starts_right(padded, readings, count)
  require words.size == (count + 63) / 64
  require every i in 0..words.size {
    words[i]
      == if i == count / 64 { padded[i] & ((u64(1) <<% (count % 64)) -% 1) } else { padded[i] }
  }

  claim spells(words, readings)
}

// The thinnest of this many lanes that end with lane k.
spec fn thinnest_of_last(chunk: Chunk, k: Int, count: Int) -> Int {
  require k < chunk_size
  decreases count

  if count <= 1 { return chunk[max(k, 0)] }
  min(Int(chunk[max(k, 0)]), thinnest_of_last(chunk, k - 1, count - 1))
}

spec fn has_looked_over(thinner: Chunk, chunk: Chunk, count: Int) -> Bool {
  every k in 0..chunk_size { thinner[k] == thinnest_of_last(chunk, k, count) }
}

proof fn lanes_join(chunk: Chunk, k: Int, near: Int, far: Int) {
  require k < chunk_size, near >= 1, far >= 1
  claim thinnest_of_last(chunk, k, near + far)
    == min(thinnest_of_last(chunk, k, near), thinnest_of_last(chunk, k - near, far))
  decreases near

  if near > 1 { lanes_join(chunk, k - 1, near - 1, far) }
}

proof fn below_the_first_lane(chunk: Chunk, k: Int, count: Int) {
  require k <= 0
  claim thinnest_of_last(chunk, k, count) == chunk[0]
  decreases count

  if count > 1 { below_the_first_lane(chunk, k - 1, count - 1) }
}

proof fn look_doubles(chunk: Chunk, before: Chunk, after: Chunk, distance: Size) {
  require distance > 0, has_looked_over(before, chunk, distance)
  require has_looked_down(after, before, distance)
  claim has_looked_over(after, chunk, 2 * distance)

  prove every k in 0..chunk_size { after[k] == thinnest_of_last(chunk, k, 2 * distance) } by {
    lanes_join(chunk, k, distance, distance)
    if k < distance { below_the_first_lane(chunk, k - distance, distance) }
  }
}

proof fn doubling_reaches_the_butt(chunk: Chunk) {
  spec by_4 = look_down(look_down(chunk, 1), 2)
  spec by_16 = look_down(look_down(by_4, 4), 8)
  spec by_32 = look_down(by_16, 16)

  claim by_32[0] == chunk[0]
  claim every k in 1..chunk_size { by_32[k] == min(by_32[k - 1], chunk[k]) }

  look_doubles(chunk, chunk, look_down(chunk, 1), 1)
  is_running_minimum(chunk, by_32, chunk_size)
}

proof fn is_running_minimum(chunk: Chunk, smoothed: Chunk, count: Int) {
  require count >= chunk_size, has_looked_over(smoothed, chunk, count)
  claim smoothed[0] == chunk[0]
  claim every k in 1..chunk_size { smoothed[k] == min(smoothed[k - 1], chunk[k]) }

  below_the_first_lane(chunk, 0, count)
  prove every k in 1..chunk_size { smoothed[k] == min(smoothed[k - 1], chunk[k]) } by {
    enough_lanes(chunk, k - 1, count - 1)
  }
}

proof fn enough_lanes(chunk: Chunk, k: Int, count: Int) {
  require 0 <= k < chunk_size, k < count
  claim thinnest_of_last(chunk, k, count + 1) == thinnest_of_last(chunk, k, count)
  decreases k

  if k > 0 { enough_lanes(chunk, k - 1, count - 1) }
}

proof fn smooths_a_chunk(chunk: Chunk, smoothed: Chunk, readings: [u16], at: Int) {
  require at > 0, is_chunk(chunk, readings, at), smoothed[0] == chunk[0]
  require every k in 1..chunk_size { smoothed[k] == min(smoothed[k - 1], chunk[k]) }
  claim every k in 0..chunk_size {
    taper.thinnest(readings, at + k) == min(taper.thinnest(readings, at - 1), Int(smoothed[k]))
  }
}

proof fn merged_bit(ones: Ones, falls: Chunk, index: Int, k: Int, members: Int, j: Int) {
  require are_ones(ones, falls), 0 <= k < 8, 0 <= members <= 4, 0 <= j < 64
  claim has_bit(merged_ones(ones, falls, index, k, members), j)
    == any lane in 4 * k..4 * k + members { falls[lane] + lane == 64 * index + j }
  decreases members

  if members > 0 {
    merged_bit(ones, falls, index, k, members - 1, j)
    at = falls[4 * k + members - 1] + 4 * k + members - 1
    set_bit_if(merged_ones(ones, falls, index, k, members - 1), at % 64, at / 64 == index)
  }
}

proof fn union_bit(all: u64, words: [u64; 8], j: Int) {
  require is_union(all, words), 0 <= j < 64
  claim has_bit(all, j) == any k in 0..8 { has_bit(words[k], j) }
}

proof fn merges_the_ones(word: u64, merged: [u64; 8], ones: Ones, falls: Chunk, index: Int) {
  require are_ones(ones, falls), is_union(word, merged)
  require every k in 0..8 { merged[k] == merged_ones(ones, falls, index, k, 4) }
  claim is_word_of(word, falls, index)

  prove every lane in 0..chunk_size {
    (falls[lane] + lane) / 64 != index or has_bit(word, (falls[lane] + lane) % 64)
  } by {
    merged_bit(ones, falls, index, lane / 4, 4, (falls[lane] + lane) % 64)
    union_bit(word, merged, (falls[lane] + lane) % 64)
  }

  prove every j in 0..64 {
    if has_bit(word, j) {
      any lane in 0..chunk_size { falls[lane] + lane == 64 * index + j }
    }
  } by {
    union_bit(word, merged, j)
    if range_list(0, 8).first_where(k => has_bit(merged[k], j)) is some(k) {
      merged_bit(ones, falls, index, k, 4, j)
    }
  }
}

// The steps in a stretch of bits are those that arrive at its points.
proof fn steps_between(readings: [u16], from: Int, count: Int, at: Int) {
  require from > 0, count >= 0, arrival(readings, from - 1) <= at
  claim (at < arrival(readings, from + count - 1) and is_step(readings, at))
    == any k in 0..count { arrival(readings, from + k) == at + 1 }
  decreases count

  if count > 0 {
    steps_between(readings, from, count - 1, at)
    next_step(readings, from + count - 1)
  }
}

proof fn word_has_steps(word: u64, falls: Chunk, index: Int, readings: [u16], at: Int) {
  spec from = arrival(readings, at - 1) + 64 * index
  spec count = min(chunk_size + falls[chunk_size - 1] - 64 * index, 64)

  require at > 0, index >= 0, are_falls(falls, readings, at), is_word_of(word, falls, index)

  claim has_steps(word, readings, from, count)

  prove every j in 0..64 {
    has_bit(word, j) == (j < count and is_step(readings, from + j))
  } by {
    steps_between(readings, at, chunk_size, from + j)
  }
}

proof fn ones_between(words: [u64], readings: [u16], point: Int, at: Int) {
  require spells(words, readings), 0 <= point < readings.size
  require arrival(readings, point) <= at < arrival(readings, point + 1)
  claim staircase.ones(words, at) == point
  decreases (point, at)

  next_step(readings, point + 1)
  if at > arrival(readings, point) {
    ones_between(words, readings, point, at - 1)
  } else if point > 0 {
    arrivals_rise(readings, point, readings.size - 1)
    ones_between(words, readings, point - 1, at - 1)
  }
}

// Counting the bits that were written gives back the smoothed stem.
pub proof fn reads_back(stairs: Staircase, readings: [u16]) {
  require readings.size > 0, stairs.butt_mm == readings[0], spells(stairs.words, readings)
  claim stairs.holds(readings) and stairs.is_proper()

  last = arrival(readings, readings.size - 1)
  ones_between(stairs.words, readings, readings.size - 1, last)
  staircase.starts_at_butt(stairs)
  if last > 0 {
    word = stairs.words[(last - 1) / 64]

    highest_bit(word, (last - 1) % 64)
  }

  prove every point in 1..readings.size {
    stairs.diameter(point) == taper.thinnest(readings, point)
  } by {
    arrivals_rise(readings, point, readings.size - 1)
    ones_between(stairs.words, readings, point - 1, arrival(readings, point) - 1)
    staircase.diameter_after_one(stairs, arrival(readings, point) - 1, point)
  }
}

proof fn only_one_spelling(before: [u64], after: [u64], readings: [u16]) {
  require before.is_prefix_of(after), spells(after[before.size..], readings)
  claim every other: List<u64> {
    if before.is_prefix_of(other) and spells(other[before.size..], readings) { other == after }
  }

  prove every other: List<u64> {
    if before.is_prefix_of(other) and spells(other[before.size..], readings) { other == after }
  } by {
    same_words(other[before.size..], after[before.size..], readings)
  }
}

proof fn same_words(a: [u64], b: [u64], readings: [u16]) {
  require spells(a, readings), spells(b, readings)
  claim a == b

  prove every i in 0..a.size { a[i] == b[i] } by { same_bits(a[i], b[i]) }
}

proof fn same_bits(a: u64, b: u64) {
  require every at in 0..64 { has_bit(a, at) == has_bit(b, at) }
  claim a == b
}

proof fn highest_bit(word: u64, at: Int) {
  require has_bit(word, at), every j in at + 1..64 { not has_bit(word, j) }
  claim word != 0 and word.leading_zeros() == 63 - at
}
