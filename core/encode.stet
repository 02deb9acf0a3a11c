// Smooths a stem's readings and writes their staircase, a vector of readings at a time.

import cpu/simd512
import ./taper

const chunk_size = 32

type Chunk = [u16; chunk_size]

// Appends the words of a stem's staircase, in the slow and obvious way.
fn plain_write(readings: [u16], edit out: List<u64>) {
  require readings.size > 0

  profile = taper.smooth(readings)
  start = out.size
  for steps_before, diameter in profile[1..] {
    bit = steps_before + profile[0] - diameter
    out.grow_to(start + bit / 64 + 1, 0)
    out[start + bit / 64] |= u64(1) << (bit % 64)
  }
}

// Appends the words of a stem's staircase.
pub simd fn write(readings: [u16], edit out: List<u64>) {
  require readings.size > 0
  tested claim same as plain_write

  simd512.enable()
  start = out.size
  out.grow_by((readings.size + readings[0]) / 64 + 2, 0)
  top_mm = if readings.size <= chunk_size {
    write_singly(readings, edit out[start..])
  } else {
    write_in_chunks(readings, edit out[start..])
  }

  // This takes off the steps along that pad the last chunk.
  bit_count = readings.size - 1 + readings[0] - top_mm
  out[start + (bit_count >> 6)] &= (u64(1) << (bit_count & 63)) - 1
  out.truncate(start + bit_count.ceil_div(64))
}

// Returns the thinnest reading. Each pass stores the word so far, so that there's no branch to
// mispredict where one fills up.
inline fn write_singly(readings: [u16], edit words: [u64]) -> u16 {
  require readings.size > 0

  var thinnest = readings[0], word = u64(0), word_index = 0
  for steps_before, reading in readings[1..] {
    thinnest = min(thinnest, reading)
    bit = steps_before + readings[0] - thinnest
    word = (if bit >> 6 == word_index { word } else { 0 }) | (u64(1) << (bit & 63))
    word_index = bit >> 6
    words[word_index] = word
  }

  thinnest
}

// Returns the thinnest reading. A chunk is smoothed while the one before it is written, since each
// is a long chain of steps.
inline fn write_in_chunks(readings: [u16], edit words: [u64]) -> u16 {
  require readings.size > chunk_size

  var bits = BitWriter {}, thinnest = [readings[0]; chunk_size], at = 1 + chunk_size
  var falls = falls_in(chunk_at(readings, 1), edit thinnest)
  while at + chunk_size <= readings.size {
    next = falls_in(chunk_at(readings, at), edit thinnest)
    bits.put_chunk(edit words, falls)
    falls = next
    at += chunk_size
  }

  last = falls_in(padded_chunk(readings, at), edit thinnest)
  bits.put_chunk(edit words, falls)
  bits.put_chunk(edit words, last)
  words[bits.index] = bits.word
  thinnest[0]
}

inline fn chunk_at(readings: [u16], at: Size) -> Chunk {
  require at + chunk_size <= readings.size

  var chunk = [u16(0); chunk_size]
  for k in 0..chunk_size { chunk[k] = readings[at + k] }
  chunk
}

// The same, but the last reading is repeated as often as it takes.
inline fn padded_chunk(readings: [u16], at: Size) -> Chunk {
  require readings.size >= chunk_size

  var chunk = [u16(0); chunk_size]
  from = min(at, readings.size - chunk_size)
  whole = chunk_at(readings, from)
  skipped = u16(min(at - from, chunk_size))
  for k in 0..chunk_size { chunk[k] = whole[min(u16(k) + skipped, chunk_size - 1)] }
  chunk
}

// Returns how much thinner the smoothed stem is at each reading than it was below the chunk. Every
// lane of `thinnest` is the thinnest reading so far.
inline fn falls_in(readings: Chunk, edit thinnest: Chunk) -> Chunk {
  smoothed = running_minimum(readings)
  var falls = [u16(0); chunk_size]
  for k in 0..chunk_size { falls[k] = thinnest[k].saturating_sub(smoothed[k]) }
  for k in 0..chunk_size { thinnest[k] = min(thinnest[k], smoothed[chunk_size - 1]) }
  falls
}

// Each round doubles how far down the stem a lane has looked.
inline fn running_minimum(readings: Chunk) -> Chunk {
  look_down(look_down(look_down(look_down(look_down(readings, 1), 2), 4), 8), 16)
}

inline fn look_down(chunk: Chunk, distance: Size) -> Chunk {
  var thinner = [u16(0); chunk_size]
  for k in 0..chunk_size { thinner[k] = min(chunk[k], chunk[max(k - distance, 0)]) }
  thinner
}

// The word that's being filled, where it goes, and how many of its bits are used.
type BitWriter { index: Size = 0, word: u64 = 0, used: Int where 0 <= it < 64 = 0 }

inline fn BitWriter.put(edit self, edit words: [u64], bits: u64, count: Int) {
  require 0 <= count <= 64

  word = @word | (bits <<% @used)
  words[@index] = word
  is_full = @used + count >= 64
  @word = if is_full { (bits >> 1) >> (63 - @used) } else { word }
  @index += Int(is_full)
  @used = (@used + count) & 63
}

inline fn BitWriter.put_chunk(edit self, edit words: [u64], falls: Chunk) {
  // A reading's 1 comes after a bit for each step and each millimeter of fall. These have it at
  // that position modulo 64, for the first, second, third and fourth of every four readings.
  var positions = [u16(0); chunk_size], ones = [[u64(0); 8]; 4]
  for k in 0..chunk_size { positions[k] = falls[k] +% u16(k) }
  for member in 0..4 {
    wide = every_fourth(positions, member)
    for k in 0..8 { ones[member][k] = u64(1) << Int(wide[k] & 63) }
  }

  bit_count = chunk_size + Int(falls[chunk_size - 1])
  if bit_count <= 64 {
    var merged = [u64(0); 8]
    for k in 0..8 {
      merged[k] = ones[0][k] | ones[1][k] | ones[2][k] | ones[3][k]
    }

    @put(edit words, union(merged), bit_count)
    return
  }

  for index in 0..bit_count.ceil_div(64) {
    var merged = [u64(0); 8]
    for member in 0..4 {
      wide = every_fourth(falls, member)
      for k in 0..8 {
        is_in_word = (wide[k] + u64(4 * k + member)) >> 6 == u64(index)
        merged[k] |= if is_in_word { ones[member][k] } else { 0 }
      }
    }

    @put(edit words, union(merged), min(bit_count - 64 * index, 64))
  }
}

inline fn every_fourth(chunk: Chunk, first: Int) -> [u64; 8] {
  require 0 <= first < 4

  var wide = [u64(0); 8]
  for k in 0..8 { wide[k] = chunk[4 * k + first] }
  wide
}

inline fn union(words: [u64; 8]) -> u64 {
  var all = u64(0)
  for k in 0..8 { all |= words[k] }
  all
}
