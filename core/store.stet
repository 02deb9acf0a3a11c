// Holds the staircases of any number of stems, end to end in one list of words.
//
// The stems are divided into sections, in the order that they were added. A section is small enough
// to stay in a core's cache, and for 16 bits to say where in it a stem starts.

part records

import ./encode
import ./order
import ./staircase { Staircase }

const max_section_stems = 4096

// A section's first stem and first word.
data Boundary { stem: Size, word: Size }

pub type Store {
  words: List<u64> = [],
  butts_mm: List<u16> = [],

  // Where each stem's words start in its section.
  starts: List<u16> = [],

  // The last section is the one that's being filled, and may be empty.
  boundaries: List<Boundary> = [Boundary { stem: 0, word: 0 }],

  // The order to search each full section in, and the lengths that the last one's will come from.
  orders: List<u16> = [],
  open_lengths: List<Size> = [],

  // The steps in the longest stem.
  pub readonly max_length: Size = 0,
}

pub data Section { first_stem: Size, butts_mm: [u16], starts: [u16], words: [u64] }

pub fn Store.new() -> Store { Store {} }

pub fn Store.size(self) -> Size { @butts_mm.size }

// Smooths a stem's readings, and stores it as the last.
pub fn Store.add(edit self, readings: [u16]) {
  require readings.size > 0
  claim @size() == (old self).size() + 1

  start = @words.size
  encode.write(readings, edit @words)
  @max_length = max(@max_length, readings.size - 1)
  @open_lengths.push(readings.size - 1)
  if @end_stem(readings[0], start, @words.size) {
    @orders.append(order.alike_together(@open_lengths, @butts_mm.last_items(@open_lengths.size)))
    @open_lengths.clear()
  }
}

// Makes a stem of the words in start..end. Returns true if that fills a section.
inline fn Store.end_stem(edit self, butt_mm: u16, start: Int, end: Int) -> Bool {
  open = @boundaries[@boundaries.size - 1]
  @butts_mm.push(butt_mm)
  @starts.push(u16(start - open.word))
  is_full = @size() - open.stem == max_section_stems or end - open.word > u16.max_value()
  if is_full { @boundaries.push(Boundary { stem: @size(), word: end }) }
  is_full
}

pub fn Store.section_count(self) -> Size { @boundaries.size }

pub fn Store.section(self, number: Int) -> Section {
  from = @boundaries[number]
  to = @boundaries.get(number + 1) else Boundary { stem: @size(), word: @words.size }
  Section {
    first_stem: from.stem,
    butts_mm: @butts_mm[from.stem..to.stem],
    starts: @starts[from.stem..to.stem],
    words: @words[from.word..to.word],
  }
}

// Returns the places of a section's stems, with those that are alike together.
pub fn Store.search_order(self, number: Int) -> List<u16> {
  from = @boundaries[number].stem
  to = @boundaries.get(number + 1)
    else return order.alike_together(@open_lengths, @butts_mm[from..])
  copy @orders[from..to.stem]
}

pub fn Store.staircase(self, index: Int) -> Staircase {
  section = @section(@boundaries.partition_point(boundary => boundary.stem <= index) - 1)
  section.staircase(index - section.first_stem)
}

pub fn Section.size(self) -> Size { @butts_mm.size }

// Returns a stem by its place in the section.
pub inline fn Section.staircase(self, place: Int) -> Staircase {
  Staircase { butt_mm: @butts_mm[place], words: @words[@starts[place]..@end_of(place)] }
}

// Returns where a stem's words end.
pub inline fn Section.end_of(self, place: Int) -> Size {
  if place + 1 < @starts.size { @starts[place + 1] } else { @words.size }
}

// Starts to fetch the first cache lines of a stem.
pub inline fn Section.prefetch(self, place: Int) {
  for line in 0..4 { @words.prefetch(@starts[place] + 8 * line) }
}
