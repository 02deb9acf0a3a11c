// A store's stems as the records of a saved stand, which saving.stet describes. Each section is
// written and read on a core of its own.

part of store

import cursor
import parallel

pub data Impossible {}

// Returns the records, with room for this many bytes before and after them.
pub fn Store.to_records(self, before: Size, after: Size) -> List<u8> {
  var bounds: List<Int> = [before]
  for size in parallel.filled_by(@section_count(), number => @section(number).saved_size()) {
    bounds.push(bounds[bounds.size - 1] + size)
  }

  var out = List.filled(bounds[bounds.size - 1] + after, u8(0))
  parallel.parts(edit out, bounds, (number, edit part) => @section(number).save(edit part))
  out
}

fn Section.saved_size(self) -> Int {
  var size = 8 * @words.size
  for place in 0..@size() {
    size += 2 + max(@staircase(place).words.size.bit_width(), 1).ceil_div(7)
  }

  size
}

fn Section.save(self, edit out: [u8]) {
  var at = 0
  for place in 0..@size() {
    stairs = @staircase(place)
    out.store_le16(at, stairs.butt_mm)
    at += 2

    var count = stairs.words.size
    while count >= 128 {
      out[at] = u8(128 + count % 128)
      (count, at) = (count / 128, at + 1)
    }

    out[at] = u8(count)
    edit stored = out[at + 1..][..8 * stairs.words.size]
    for index, word in stairs.words { stored.store_le64(8 * index, word) }
    at += 1 + stored.size
  }
}

pub fn Store.from_records(bytes: [u8]) -> Store fails Impossible {
  // Only the records' sizes say where each starts, so one core has to skim them all first.
  var store = Store {}, byte_bounds: List<Size> = [0], word_count = 0, input = cursor.new(bytes)
  while not input.is_at_end() {
    bytes.prefetch(input.position() + 2048)
    (butt_mm, stored) = read_record(edit input)
    start = word_count
    word_count += stored.size / 8
    if store.end_stem(butt_mm, start, word_count) { byte_bounds.push(input.position()) }
  }

  byte_bounds.push(bytes.size)
  word_bounds = store.boundaries.map(boundary => Int(boundary.word)) + [word_count]
  var words = List.filled(word_count, u64(0))
  found = parallel.map_parts(edit words, word_bounds, (number, edit part) => {
    lengths = read_section(bytes[byte_bounds[number]..byte_bounds[number + 1]], edit part)
    max_length = lengths.max() else 0
    if number == store.section_count() - 1 { return Loaded { max_length, open_lengths: lengths } }

    butts_mm = store.butts_mm[store.boundaries[number].stem..][..lengths.size]
    Loaded { max_length, order: order.alike_together(lengths, butts_mm) }
  })

  store.words = words
  for loaded in found {
    store.max_length = max(store.max_length, loaded.max_length)
    store.orders.extend(loaded.order)
    store.open_lengths.extend(loaded.open_lengths)
  }

  store
}

// What a section adds to the store, apart from its words.
data Loaded { max_length: Size, order: List<u16> = [], open_lengths: List<Size> = [] }

// Copies and checks a section's words, and returns its stems' lengths.
fn read_section(bytes: [u8], edit words: [u64]) -> List<Size> fails Impossible {
  var input = cursor.new(bytes), lengths = List<Size>(), start = 0
  while not input.is_at_end() {
    (butt_mm, stored) = read_record(edit input)
    edit own = words[start..][..stored.size / 8]
    for index in 0..own.size { own[index] = stored.load_le64(8 * index) }

    stairs = Staircase { butt_mm, words: own }
    if not stairs.is_well_formed() { fail Impossible {} }
    lengths.push(stairs.length())
    start += own.size
  }

  lengths
}

// Returns a stem's butt, and the bytes of its words.
inline fn read_record(edit input: cursor.Cursor) -> (u16, [u8]) fails Impossible {
  (input.le16(), input.bytes(8 * input.varint_size())) catch cursor.Error(_) { fail Impossible {} }
}
