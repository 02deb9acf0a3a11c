// Holds the staircases of any number of stems, end to end in one list of words.
//
// The stems are divided into sections, in the order that they were added. A section is small enough
// to stay in a core's cache, and for 16 bits to say where in it a stem starts. When one is full,
// its stems are moved so that those that are alike lie together. So a stem has a place in its
// section, which is the order that it came in, and a slot, which is where it lies.

part records

import ./encode
import ./order
import ./staircase { Staircase }

const max_section_stems = 4096

// The section that's being filled, where each stem's slot is still its place.
type Open {
  words: List<u64> = [],
  butts_mm: List<u16> = [],
  starts: List<u16> = [],
  lengths: List<Size> = [],
}

// A full section's butts and the starts of its stems' words, by slot, and its slots by place.
type Index { butts_mm: List<u16>, starts: List<u16>, slots: List<u16> }

// A section's first stem and first word.
data Boundary { stem: Size, word: Size }

pub type Store {
  words: List<u64> = [],
  indexes: List<Index> = [],

  // The last boundary is the open section's.
  boundaries: List<Boundary> = [Boundary { stem: 0, word: 0 }],
  open: Open = Open {},
  pub readonly size: Size = 0,

  // The steps in the longest stem.
  pub readonly max_length: Size = 0,
}

// The open section's `slots` is empty.
pub data Section { first_stem: Size, butts_mm: [u16], starts: [u16], slots: [u16], words: [u64] }

pub fn Store.new() -> Store { Store {} }

// Smooths a stem's readings, and stores it as the last.
pub fn Store.add(edit self, readings: [u16]) {
  require readings.size > 0
  claim @size == old @size + 1

  @open.starts.push(u16(@open.words.size))
  @open.butts_mm.push(readings[0])
  @open.lengths.push(readings.size - 1)
  encode.write(readings, edit @open.words)
  @size += 1
  @max_length = max(@max_length, readings.size - 1)
  if is_full(@open.starts.size, @open.words.size) {
    start = @words.size
    @words.grow_by(@open.words.size, 0)
    @indexes.push(@open.sort_into(edit @words[start..]))
    @boundaries.push(Boundary { stem: @size, word: @words.size })
    @open.clear()
  }
}

fn is_full(stem_count: Int, word_count: Int) -> Bool {
  stem_count == max_section_stems or word_count > u16.max_value()
}

// Copies the stems to their slots. The last stays last, since it may be too long for another to
// start after it.
fn Open.sort_into(self, edit words: [u64]) -> Index {
  size = @starts.size
  section = @section(0)
  zeros = List.filled(size, u16(0))
  var index = Index { butts_mm: zeros, starts: zeros, slots: zeros }, start = 0
  places = order.alike_together(@lengths[..size - 1], @butts_mm[..size - 1]) + [u16(size - 1)]
  for slot, place in places {
    stairs = section.staircase(place)
    index.butts_mm[slot] = stairs.butt_mm
    index.starts[slot] = u16(start)
    index.slots[place] = u16(slot)
    words[start..][..stairs.words.size].copy_from(stairs.words)
    start += stairs.words.size
  }

  index
}

fn Open.section(self, first_stem: Size) -> Section {
  Section { first_stem, butts_mm: @butts_mm, starts: @starts, slots: [], words: @words }
}

fn Open.clear(edit self) {
  @words.clear()
  @butts_mm.clear()
  @starts.clear()
  @lengths.clear()
}

pub fn Store.section_count(self) -> Size { @boundaries.size }

pub fn Store.section(self, number: Int) -> Section {
  from = @boundaries[number]
  to = @boundaries.get(number + 1) else return @open.section(from.stem)
  index = @indexes[number]
  Section {
    first_stem: from.stem,
    butts_mm: index.butts_mm,
    starts: index.starts,
    slots: index.slots,
    words: @words[from.word..to.word],
  }
}

// Returns a stem by the order in which it was added.
pub fn Store.staircase(self, index: Int) -> Staircase {
  section = @section(@boundaries.partition_point(boundary => boundary.stem <= index) - 1)
  section.staircase(section.slot_of(index - section.first_stem))
}

pub fn Section.size(self) -> Size { @butts_mm.size }

pub inline fn Section.slot_of(self, place: Int) -> Int {
  if @slots.is_empty() { place } else { @slots[place] }
}

pub inline fn Section.staircase(self, slot: Int) -> Staircase {
  Staircase { butt_mm: @butts_mm[slot], words: @words[@starts[slot]..@end_of(slot)] }
}

// Returns where a stem's words end.
pub inline fn Section.end_of(self, slot: Int) -> Size {
  if slot + 1 < @starts.size { @starts[slot + 1] } else { @words.size }
}
