// Holds the staircases of any number of stems, end to end in lists of words.
//
// The stems are divided into sections, in the order that they were added. A section is small enough
// to stay in a core's cache, and for 16 bits to say where in it a stem starts. When one is full,
// its stems are moved so that those that are alike lie together. So a stem has a place in its
// section, which is the order that it came in, and a slot, which is where it lies.

part records, proofs/store

import ./encode
import ./order
import ./staircase { Staircase }

pub const max_section_stems = 4096

// Returns where a stem's words end.
spec fn end_in(starts: [u16], word_count: Int, slot: Int) -> Int {
  if 0 <= slot + 1 < starts.size { starts[slot + 1] } else { word_count }
}

// Whether a section's lists hold exactly these stems, which are by place.
spec fn lie_in(
  stems: [Staircase],
  butts_mm: [u16],
  starts: [u16],
  slots: [u16],
  words: [u64],
) -> Bool {
  butts_mm.size == stems.size
    and starts.size == stems.size
    and (slots.is_empty() or (slots.size == stems.size and order.is_order(slots)))
    and end_in(starts, words.size, -1) == 0
    and (every slot, start in starts { start <= end_in(starts, words.size, slot) <= words.size })
    and every place, stairs in stems {
      slot = if slots.is_empty() { place } else { Int(slots[place]) }
      stairs.butt_mm == butts_mm[slot]
        and stairs.words == words[starts[slot]..end_in(starts, words.size, slot)]
    }
}

// The section that's being filled, where each stem's slot is still its place.
type Open {
  words: List<u64> = [],
  butts_mm: List<u16> = [],
  starts: List<u16> = [],
  lengths: List<Size> = [],
  stems: ProofOnly<List<Staircase>> = proof_only([]),
}
  claim @butts_mm.size == @starts.size and @lengths.size == @starts.size
  claim @starts.size <= max_section_stems
  claim lie_in(@stems, @butts_mm, @starts, [], @words)
  claim every place, stairs in @stems { stairs.is_proper() and @lengths[place] == stairs.top() }

// A full section's words, its butts and the starts of its stems' words by slot, and its slots by
// place. `steps` is the length of all its stems together.
type Full {
  words: List<u64>,
  butts_mm: List<u16>,
  starts: List<u16>,
  slots: List<u16>,
  steps: Size,
  stems: ProofOnly<List<Staircase>>,
}
  claim @butts_mm.size == @starts.size and @slots.size == @starts.size
  claim @starts.size <= max_section_stems
  claim lie_in(@stems, @butts_mm, @starts, @slots, @words)

pub type Store {
  full: List<Full> = [],
  open: Open = Open {},

  // One for each section. The last is the open section's.
  first_stems: List<Size> = [0],
  pub readonly size: Size = 0,

  // The steps in the longest stem.
  pub readonly max_length: Size = 0,

  // The stems in the order that they were added, which the claims tie to the real lists.
  pub readonly stems: ProofOnly<List<Staircase>> = proof_only([]),
}
  claim @first_stems.size == @full.size + 1 and @stems.size == @size
  claim @first_stems[0] == 0 and every first in @first_stems { first <= @size }
  claim every number, section in @full {
    is_stretch(section.stems, @stems, @first_stems[number], @first_stems[number + 1])
  }
  claim is_stretch(@open.stems, @stems, @first_stems[@full.size], @size)
  claim not is_full(@open.starts.size, @open.words.size)
  claim every stairs in @stems { stairs.is_proper() and stairs.top() <= @max_length }

// The open section's `slots` is empty.
pub type Section {
  pub readonly first_stem: Size,
  pub readonly butts_mm: [u16],
  pub readonly starts: [u16],
  pub readonly slots: [u16],
  pub readonly words: [u64],

  // By place.
  pub readonly stems: ProofOnly<List<Staircase>>,
}
  claim @butts_mm.size == @starts.size and @starts.size <= max_section_stems
  claim @slots.is_empty() or @slots.size == @starts.size
  claim every stairs in @stems { stairs.is_proper() }
  claim lie_in(@stems, @butts_mm, @starts, @slots, @words)

pub fn Store.new() -> Store {
  claim result.stems.is_empty()

  Store {}
}

// Smooths a stem's readings, and stores it as the last.
pub fn Store.add(edit self, readings: [u16]) {
  require readings.size > 0
  claim @size == old @size + 1
  claim (old @stems).is_prefix_of(@stems) and @stems[old @size].holds(readings)

  @open.add(readings)
  @stems = proof_only(@stems + [@open.stems[@open.stems.size - 1]])
  @size += 1
  @max_length = max(@max_length, readings.size - 1)
  if is_full(@open.starts.size, @open.words.size) {
    @full.push(@open.sorted())
    @first_stems.push(@size)
    @open.clear()
  }
}

inline fn Open.add(edit self, readings: [u16]) {
  require readings.size > 0
  proved require not is_full(@starts.size, @words.size)
  claim @stems.size == (old @stems).size + 1 and (old @stems).is_prefix_of(@stems)
  claim @stems[@stems.size - 1].holds(readings)

  @starts.push(u16(@words.size))
  @butts_mm.push(readings[0])
  @lengths.push(readings.size - 1)
  encode.write(readings, edit @words)
  spec stairs = Staircase { butt_mm: readings[0], words: @words[(old @words).size..] }
  proof encode.reads_back(stairs, readings)
  @stems = proof_only(@stems + [stairs])
}

fn is_full(stem_count: Int, word_count: Int) -> Bool {
  stem_count == max_section_stems or word_count > u16.max_value()
}

// Copies the stems to their slots. The last stays last, since it may be too long for another to
// start after it.
fn Open.sorted(self) -> Full {
  require @starts.size > 0
  claim result.stems == @stems

  size = @starts.size
  section = @section(0)
  zeros = List.filled(size, u16(0))
  var butts_mm = copy zeros, starts = copy zeros, slots = copy zeros
  var words = List.filled(@words.size, u64(0)), start = 0
  places = order.alike_together(@lengths[..size - 1], @butts_mm[..size - 1]) + [u16(size - 1)]
  proof moves_every_word(section, places)
  prove words_before(@stems, places, size - 1) == @starts[size - 1]
  for slot, place in places {
    invariant butts_mm.size == size and starts.size == size and slots.size == size
    invariant start == words_before(@stems, places, slot)
    invariant every earlier in 0..slot {
      stairs = @stems[places[earlier]]
      butts_mm[earlier] == stairs.butt_mm
        and starts[earlier] == words_before(@stems, places, earlier)
        and slots[places[earlier]] == earlier
        and starts[earlier] + stairs.words.size <= start
    }

    invariant start <= words.size and words.size == @words.size
    invariant every earlier in 0..slot {
      stairs = @stems[places[earlier]]
      words[starts[earlier]..starts[earlier] + stairs.words.size] == stairs.words
    }

    proof words_before_grow(@stems, places, slot, size - 1)
    proof words_before_grow(@stems, places, slot + 1, size)
    stairs = section.staircase(place)
    butts_mm[slot] = stairs.butt_mm
    starts[slot] = u16(start)
    slots[place] = u16(slot)
    words[start..][..stairs.words.size].copy_from(stairs.words)
    start += stairs.words.size
  }

  proof order.inverse_is_order(places, slots)
  Full { words, butts_mm, starts, slots, steps: @steps(), stems: @stems }
}

fn Open.steps(self) -> Size {
  var steps = 0
  for place, length in @lengths {
    invariant 0 <= steps <= 64 * end_in(@starts, @words.size, place - 1)

    steps += length
  }

  steps
}

fn Open.section(self, first_stem: Size) -> Section {
  claim result.stems == @stems and result.first_stem == first_stem
  claim result.slots.is_empty() and result.words == @words

  Section {
    first_stem,
    butts_mm: @butts_mm,
    starts: @starts,
    slots: [],
    words: @words,
    stems: @stems,
  }
}

fn Open.clear(edit self) {
  claim @stems.is_empty()

  @stems = proof_only([])
  @words.clear()
  @butts_mm.clear()
  @starts.clear()
  @lengths.clear()
}

pub fn Store.section_count(self) -> Size {
  claim result > 0 and @first_stem(0) == 0 and @first_stem(result) == @size

  @first_stems.size
}

// How many stems the sections before this one have.
pub spec fn Store.first_stem(self, number: Int) -> Int {
  claim 0 <= result <= @stems.size

  if 0 <= number < @first_stems.size { @first_stems[number] } else { @size }
}

pub fn Store.section(self, number: Int) -> Section {
  require 0 <= number < @section_count()
  claim result.first_stem == @first_stem(number) and @first_stem(number) <= @first_stem(number + 1)
  claim result.stems == @stems[@first_stem(number)..@first_stem(number + 1)]

  first_stem = @first_stems[number]
  full = @full.get(number) else return @open.section(first_stem)
  Section {
    first_stem,
    butts_mm: full.butts_mm,
    starts: full.starts,
    slots: full.slots,
    words: full.words,
    stems: full.stems,
  }
}

// Returns the length of all a section's stems together.
pub fn Store.steps_in(self, number: Size) -> Size {
  require number < @section_count()

  @full.get(number)?.steps else @open.steps()
}

// Returns a stem by the order in which it was added.
pub fn Store.staircase(self, index: Int) -> Staircase {
  require 0 <= index < @size
  claim result == @stems[index]

  section = @section(@first_stems.partition_point(first => first <= index) - 1)
  section.staircase(section.slot_of(index - section.first_stem))
}

pub fn Section.size(self) -> Size { @butts_mm.size }

// The stem that lies at a slot.
pub spec fn Section.at(self, slot: Int) -> Staircase {
  if slot < 0 or slot >= @starts.size { return Staircase { butt_mm: 0, words: [] } }
  Staircase {
    butt_mm: @butts_mm[slot],
    words: @words[@starts[slot]..end_in(@starts, @words.size, slot)],
  }
}

pub inline fn Section.slot_of(self, place: Int) -> Int {
  require 0 <= place < @size()
  claim 0 <= result < @size() and @at(result) == @stems[place]

  if @slots.is_empty() { place } else { @slots[place] }
}

// Returns the slots of the stems at the places from..to, in rising order.
pub fn Section.slots_of(self, from: Size, to: Size) -> List<u16> {
  require from <= to <= @size()
  claim result.size == to - from and result.all_distinct(slot => slot)
  claim every place in from..to {
    any slot in result { slot == @slot_of(place) }
  }

  claim every slot in result {
    any place in from..to { slot == @slot_of(place) }
  }

  claim if to - from == @size() { result == range_list(0, @size()).map(slot => u16(slot)) }

  if to - from == @size() {
    all = List.filled_by(@size(), slot => u16(slot))
    proof slots_are_an_order(self)
    prove every place in from..to { all[@slot_of(place)] == @slot_of(place) }
    return all
  }

  var slots = List.filled_by(to - from, nth => u16(@slot_of(from + nth)))
  slots.sort()
  slots
}

pub inline fn Section.staircase(self, slot: Int) -> Staircase {
  require 0 <= slot < @size()
  claim result == @at(slot)

  Staircase { butt_mm: @butts_mm[slot], words: @words[@starts[slot]..@end_of(slot)] }
}

// Returns where a stem's words end.
pub inline fn Section.end_of(self, slot: Int) -> Size {
  require 0 <= slot < @size()
  claim @starts[slot] <= result <= @words.size and @at(slot).words == @words[@starts[slot]..result]

  if slot + 1 < @starts.size { @starts[slot + 1] } else { @words.size }
}
