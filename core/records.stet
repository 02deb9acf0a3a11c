// A store's stems as the records of a saved stand, which saving.stet describes. Each section is
// written and read on a core of its own.

part of store

import cursor
import parallel

pub data Impossible {}

// Returns the records, with room for this many bytes before and after them.
pub fn Store.to_records(self, before: Size, after: Size) -> List<u8> {
  var bounds: List<Int> = [before]
  for size in parallel.filled_by(@section_count(), number => @section(number).saved_size()) {
    bounds.push(bounds[bounds.size - 1] + size)
  }

  var out = List.filled(bounds[bounds.size - 1] + after, u8(0))
  parallel.parts(edit out, bounds, (number, edit part) => @section(number).save(edit part))
  out
}

fn Section.saved_size(self) -> Int {
  var size = 8 * @words.size
  for slot in 0..@size() {
    size += 2 + max(@staircase(slot).words.size.bit_width(), 1).ceil_div(7)
  }

  size
}

fn Section.save(self, edit out: [u8]) {
  var at = 0
  for place in 0..@size() {
    stairs = @staircase(@slot_of(place))
    out.store_le16(at, stairs.butt_mm)
    at += 2

    var count = stairs.words.size
    while count >= 128 {
      out[at] = u8(128 + count % 128)
      (count, at) = (count / 128, at + 1)
    }

    out[at] = u8(count)
    edit stored = out[at + 1..][..8 * stairs.words.size]
    for index, word in stairs.words { stored.store_le64(8 * index, word) }
    at += 1 + stored.size
  }
}

pub fn Store.from_records(bytes: [u8]) -> Store fails Impossible {
  (boundaries, byte_starts) = find_sections(bytes)
  last = boundaries.size - 1
  open = read_section(bytes[byte_starts[last]..])

  var words = List.filled(boundaries[last].word, u64(0))
  word_starts = boundaries.map(boundary => Int(boundary.word))
  sections = parallel.map_parts(edit words, word_starts, (number, edit part) => {
    stems = read_section(bytes[byte_starts[number]..byte_starts[number + 1]])
    (stems.sort_into(edit part), stems.lengths.max() else 0)
  })

  var indexes = List<Index>(), max_length = open.lengths.max() else 0
  for (index, longest) in take sections {
    indexes.push(index)
    max_length = max(max_length, longest)
  }

  size = boundaries[last].stem + open.starts.size
  Store { words, indexes, boundaries, open, size, max_length }
}

// Returns each section's boundary and first byte. Only the records' sizes say where each starts, so
// one core has to skim them all.
fn find_sections(bytes: [u8]) -> (List<Boundary>, List<Size>) fails Impossible {
  var from = Boundary { stem: 0, word: 0 }, to = copy from, input = cursor.new(bytes)
  var boundaries: List<Boundary> = [from], byte_starts: List<Size> = [0]
  while not input.is_at_end() {
    bytes.prefetch(input.position() + 2048)
    (_, stored) = read_record(edit input)
    to = Boundary { stem: to.stem + 1, word: to.word + stored.size / 8 }
    if is_full(to.stem - from.stem, to.word - from.word) {
      boundaries.push(to)
      byte_starts.push(input.position())
      from = to
    }
  }

  (boundaries, byte_starts)
}

fn read_section(bytes: [u8]) -> Open fails Impossible {
  var input = cursor.new(bytes), stems = Open { words: List.filled(bytes.size / 8, 0) }, start = 0
  while not input.is_at_end() {
    (butt_mm, stored) = read_record(edit input)
    edit words = stems.words[start..][..stored.size / 8]
    for index in 0..words.size { words[index] = stored.load_le64(8 * index) }

    stairs = Staircase { butt_mm, words }
    if not stairs.is_well_formed() { fail Impossible {} }
    stems.lengths.push(stairs.length())
    stems.butts_mm.push(butt_mm)
    stems.starts.push(u16(start))
    start += stored.size / 8
  }

  stems.words.truncate(start)
  stems
}

// Returns a stem's butt, and the bytes of its words.
inline fn read_record(edit input: cursor.Cursor) -> (u16, [u8]) fails Impossible {
  (input.le16(), input.bytes(8 * input.varint_size())) catch cursor.Error(_) { fail Impossible {} }
}
