// Smooths a stem's readings and writes their staircase, a vector of readings at a time.

part proofs/encode

import cpu/simd512
import ./staircase { Staircase, is_one }
import ./taper

const chunk_size = 32

type Chunk = [u16; chunk_size]

// How many bits it takes to get to a point: one for each step, and one for each millimeter lost.
pub spec fn arrival(readings: [u16], point: Int) -> Int {
  point + taper.thinnest(readings, 0) - taper.thinnest(readings, point)
}

// Whether a bit is a step along, if the stem went on for ever at its last diameter.
pub spec fn is_step(readings: [u16], at: Int) -> Bool {
  opaque

  any point in 1..at + 2 { arrival(readings, point) == at + 1 }
}

// Whether the words have the steps up to a point, and then only 0s.
pub spec fn has_only(words: [u64], readings: [u16], point: Int) -> Bool {
  arrival(readings, point) <= 64 * words.size and every at in 0..64 * words.size {
    is_one(words, at) == (at < arrival(readings, point) and is_step(readings, at))
  }
}

// Whether these are exactly the words of the readings' staircase.
pub spec fn spells(words: [u64], readings: [u16]) -> Bool {
  words.size == (arrival(readings, readings.size - 1) + 63) / 64
    and has_only(words, readings, readings.size - 1)
}

// Appends the words of a stem's staircase, in the slow and obvious way.
fn plain_write(readings: [u16], edit out: List<u64>) {
  require readings.size > 0
  claim (old out).is_prefix_of(out) and spells(out[(old out).size..], readings)

  profile = taper.smooth(readings)
  start = out.size
  for steps_before, diameter in profile[1..] {
    invariant out.size == start + (arrival(readings, steps_before) + 63) / 64
    invariant out[..start] == old out and has_only(out[start..], readings, steps_before)

    bit = steps_before + profile[0] - diameter
    proof next_step(readings, steps_before + 1)
    out.grow_to(start + bit / 64 + 1, 0)
    out[start + bit / 64] |= u64(1) << (bit % 64)
  }
}

// Appends the words of a stem's staircase.
pub simd fn write(readings: [u16], edit out: List<u64>) {
  require readings.size > 0
  claim (old out).is_prefix_of(out) and spells(out[(old out).size..], readings)
  claim same as plain_write

  simd512.enable()
  start = out.size
  out.grow_by((readings.size + readings[0]) / 64 + 2, 0)
  top_mm = if readings.size <= chunk_size {
    write_singly(readings, edit out[start..])
  } else {
    write_in_chunks(readings, edit out[start..])
  }

  // This takes off the steps along that pad the last chunk.
  bit_count = readings.size - 1 + readings[0] - top_mm
  spec padded = out[start..]
  proof next_step(readings, readings.size)
  out[start + (bit_count >> 6)] &= (u64(1) << (bit_count & 63)) - 1
  out.truncate(start + bit_count.ceil_div(64))
  proof drops_the_padding(padded, out[start..], readings)
  proof only_one_spelling(old out, out, readings)
}

// Returns the thinnest reading. Each pass stores the word so far, so that there's no branch to
// mispredict where one fills up.
inline fn write_singly(readings: [u16], edit words: [u64]) -> u16 {
  require readings.size > 0
  proved require words.size >= words_needed(readings) and every word in words { word == 0 }
  claim result == taper.thinnest(readings, readings.size - 1)
  claim starts_right(words, readings, arrival(readings, readings.size - 1))

  var thinnest = readings[0], word = u64(0), word_index = 0
  for steps_before, reading in readings[1..] {
    invariant thinnest == taper.thinnest(readings, steps_before)
    invariant word_index == max(arrival(readings, steps_before) - 1, 0) / 64
    invariant word_index < words.size and words[word_index] == word
    invariant has_only(words, readings, steps_before)

    proof next_step(readings, steps_before + 1)
    thinnest = min(thinnest, reading)
    bit = steps_before + readings[0] - thinnest
    word = (if bit >> 6 == word_index { word } else { 0 }) | (u64(1) << (bit & 63))
    word_index = bit >> 6
    words[word_index] = word
  }

  thinnest
}

// Returns the thinnest reading. A chunk is smoothed while the one before it is written, since each
// is a long chain of steps.
inline fn write_in_chunks(readings: [u16], edit words: [u64]) -> u16 {
  require readings.size > chunk_size
  proved require words.size >= words_needed(readings)
  claim result == taper.thinnest(readings, readings.size - 1)
  claim starts_right(words, readings, arrival(readings, readings.size - 1))

  var bits = BitWriter { readings: proof_only(readings) }
  var thinnest = [readings[0]; chunk_size], at = 1 + chunk_size
  var falls = falls_in(chunk_at(readings, 1), edit thinnest, bits.readings, proof_only(1))
  while at + chunk_size <= readings.size {
    // The falls are worked out one chunk ahead of the bits.
    invariant are_falls(falls, readings, at - chunk_size)
    invariant bits.has_written(words) and bits.position() == arrival(readings, at - chunk_size - 1)

    next = falls_in(chunk_at(readings, at), edit thinnest, bits.readings, proof_only(at))
    bits.put_chunk(edit words, falls, proof_only(at - chunk_size))
    falls = next
    at += chunk_size
  }

  last = falls_in(padded_chunk(readings, at), edit thinnest, bits.readings, proof_only(at))
  bits.put_chunk(edit words, falls, proof_only(at - chunk_size))
  bits.put_chunk(edit words, last, proof_only(at))
  proof taper.only_narrows(readings, readings.size - 1, at + chunk_size - 1)
  words[bits.index] = bits.word
  thinnest[0]
}

inline fn chunk_at(readings: [u16], at: Size) -> Chunk {
  require at + chunk_size <= readings.size
  claim is_chunk(result, readings, at)

  var chunk = [u16(0); chunk_size]
  for k in 0..chunk_size { chunk[k] = readings[at + k] }
  chunk
}

// The same, but the last reading is repeated as often as it takes.
inline fn padded_chunk(readings: [u16], at: Size) -> Chunk {
  require readings.size >= chunk_size
  claim is_chunk(result, readings, at)

  var chunk = [u16(0); chunk_size]
  from = min(at, readings.size - chunk_size)
  whole = chunk_at(readings, from)
  skipped = u16(min(at - from, chunk_size))
  for k in 0..chunk_size { chunk[k] = whole[min(u16(k) + skipped, chunk_size - 1)] }
  chunk
}

// Returns how much thinner the smoothed stem is at each reading than it was below the chunk. Every
// lane of `thinnest` is the thinnest reading so far.
inline fn falls_in(
  chunk: Chunk,
  edit thinnest: Chunk,
  readings: ProofOnly<List<u16>>,
  at: ProofOnly<Int>,
) -> Chunk {
  proved require at > 0 and is_chunk(chunk, readings, at)
  proved require every k in 0..chunk_size { thinnest[k] == taper.thinnest(readings, at - 1) }
  claim every k in 0..chunk_size { thinnest[k] == taper.thinnest(readings, at + chunk_size - 1) }
  claim are_falls(result, readings, at)

  smoothed = running_minimum(chunk)
  proof smooths_a_chunk(chunk, smoothed, readings, at)
  var falls = [u16(0); chunk_size]
  for k in 0..chunk_size { falls[k] = thinnest[k].saturating_sub(smoothed[k]) }
  for k in 0..chunk_size { thinnest[k] = min(thinnest[k], smoothed[chunk_size - 1]) }
  falls
}

// Each round doubles how far down the stem a lane has looked.
inline fn running_minimum(readings: Chunk) -> Chunk {
  claim result[0] == readings[0]
  claim every k in 1..chunk_size { result[k] == min(result[k - 1], readings[k]) }

  proof doubling_reaches_the_butt(readings)
  look_down(look_down(look_down(look_down(look_down(readings, 1), 2), 4), 8), 16)
}

inline fn look_down(chunk: Chunk, distance: Size) -> Chunk {
  claim has_looked_down(result, chunk, distance)

  var thinner = [u16(0); chunk_size]
  for k in 0..chunk_size { thinner[k] = min(chunk[k], chunk[max(k - distance, 0)]) }
  thinner
}

// The word that's being filled, where it goes, and how many of its bits are used.
type BitWriter {
  index: Size = 0,
  word: u64 = 0,
  used: Int where 0 <= it < 64 = 0,
  readings: ProofOnly<List<u16>>,
}

inline fn BitWriter.put(edit self, edit words: [u64], bits: u64, count: Int) {
  require 0 <= count <= 64
  proved require @has_written(words) and @index < words.size
  proved require has_steps(bits, @readings, @position(), count)
  claim @has_written(words) and @position() == (old self).position() + count
  claim @readings == old @readings

  word = @word | (bits <<% @used)
  words[@index] = word
  is_full = @used + count >= 64
  @word = if is_full { (bits >> 1) >> (63 - @used) } else { word }
  @index += Int(is_full)
  @used = (@used + count) & 63
}

inline fn BitWriter.put_chunk(edit self, edit words: [u64], falls: Chunk, at: ProofOnly<Int>) {
  proved require 0 < at <= @readings.size and are_falls(falls, @readings, at)
  proved require @has_written(words) and @position() == arrival(@readings, at - 1)
  proved require words.size >= words_needed(@readings)
  claim @has_written(words) and @position() == arrival(@readings, at + chunk_size - 1)
  claim @readings == old @readings

  ones = ones_for(falls)
  bit_count = chunk_size + Int(falls[chunk_size - 1])
  if bit_count <= 64 {
    word = only_word(ones, proof_only(falls))
    proof word_has_steps(word, falls, 0, @readings, at)
    @put(edit words, word, bit_count)
    return
  }

  for index in 0..bit_count.ceil_div(64) {
    invariant @position() == (old self).position() + min(64 * index, bit_count)

    word = word_at(ones, falls, index)
    @put(edit words, word, min(bit_count - 64 * index, 64))
  }
}

// A reading's 1 comes after a bit for each step and each millimeter of fall. These have it at that
// position modulo 64, for the first, second, third and fourth of every four readings.
type Ones = [[u64; 8]; 4]

inline fn ones_for(falls: Chunk) -> Ones {
  claim are_ones(result, falls)

  var positions = [u16(0); chunk_size], ones = [[u64(0); 8]; 4]
  for k in 0..chunk_size { positions[k] = falls[k] +% u16(k) }
  for member in 0..4 {
    wide = every_fourth(positions, member)
    for k in 0..8 { ones[member][k] = u64(1) << Int(wide[k] & 63) }
  }

  ones
}

// Returns the bits of a chunk that fit in one word.
inline fn only_word(ones: Ones, falls: ProofOnly<Chunk>) -> u64 {
  proved require are_ones(ones, falls) and every k in 0..chunk_size { falls[k] + k < 64 }
  claim is_word_of(result, falls, 0)

  var merged = [u64(0); 8]
  for k in 0..8 {
    merged[k] = ones[0][k] | ones[1][k] | ones[2][k] | ones[3][k]
  }

  word = union(merged)
  proof merges_the_ones(word, merged, ones, falls, 0)
  word
}

// Returns one word of a chunk's bits.
inline fn word_at(ones: Ones, falls: Chunk, index: Size) -> u64 {
  proved require are_ones(ones, falls)
  claim is_word_of(result, falls, index)

  var merged = [u64(0); 8]
  for member in 0..4 {
    wide = every_fourth(falls, member)
    for k in 0..8 {
      is_in_word = (wide[k] + u64(4 * k + member)) >> 6 == u64(index)
      merged[k] |= if is_in_word { ones[member][k] } else { 0 }
    }
  }

  word = union(merged)
  proof merges_the_ones(word, merged, ones, falls, index)
  word
}

inline fn every_fourth(chunk: Chunk, first: Int) -> [u64; 8] {
  require 0 <= first < 4
  claim every k in 0..8 { result[k] == chunk[4 * k + first] }

  var wide = [u64(0); 8]
  for k in 0..8 { wide[k] = chunk[4 * k + first] }
  wide
}

inline fn union(words: [u64; 8]) -> u64 {
  claim is_union(result, words)

  var all = u64(0)
  for k in 0..8 { all |= words[k] }
  all
}
