// Divides a store into pieces for `each_plan`, so that the plans that wait for their visit stay
// small. A stem's logs aren't known until it's searched, but it only has room for so many of the
// list's shortest.

import parallel
import ./group
import ./prices { Bands }
import ./store { Store }

// The most pieces whose plans wait at once.
pub const max_pieces = 16

// Returns how many pieces of stems up to this long may be planned at once. Each keeps the scratch
// space for a group, at 128 bytes a step, and this holds all of that to about 50 MB.
pub fn most_at_once(max_length: Size) -> Size {
  claim 1 <= result <= max_pieces

  if max_length <= group.max_steps * 3 / 4 { max_pieces } else { max_pieces * 3 / 4 }
}

// The most logs that a stem may have room for before it's long, and that a piece of several stems
// may. A log takes 40 bytes while it waits, and about 170 more while a batch searches its stem.
pub data Limits { stem_logs: u32 = 1 << 12, piece_logs: u32 = 1 << 16 }

// The same limits in steps of wood, and one for all the pieces that wait at once.
pub data Room { stem: Size, piece: Size, round: Size }

pub fn Limits.room(self, bands: Bands) -> Room {
  shortest = Int(bands.lengths.first() else u16.max_value())
  piece = @piece_logs * shortest
  Room { stem: @stem_logs * shortest, piece, round: max_pieces * piece }
}

// The stems from..to, which lie in one section and have this many steps together. A stem that's
// over its limit is long, and is a piece by itself.
pub data Piece { section: Size, from: Size, to: Size, steps: Size, is_long: Bool = false }

pub spec fn Piece.is_in(self, store: Store, max_length: Int) -> Bool {
  @section < store.section_count()
    and store.first_stem(@section) <= @from <= @to <= store.first_stem(@section + 1)
    and if @is_long {
      @to == @from + 1
    } else {
      every index in @from..@to { store.stems[index].top() <= max_length }
    }
}

// Returns the stem that comes after the first pieces, if they start at `from`.
pub spec fn stem_after(pieces: [Piece], count: Int, from: Int) -> Int {
  pieces.get(count - 1)?.to else from
}

// Whether the pieces have each of the stems from..to once, in order.
pub spec fn cover(pieces: [Piece], from: Int, to: Int, store: Store, room: Room) -> Bool {
  stem_after(pieces, pieces.size, from) == to and every count, piece in pieces {
    piece.from == stem_after(pieces, count, from) and piece.is_in(store, room.stem)
  }
}

pub fn split(store: Store, room: Room) -> List<Piece> {
  claim cover(result, 0, store.size, store, room)

  by_section =
    parallel.filled_by(store.section_count(), number => split_section(store, number, room))

  var all = List<Piece>()
  for number, more in by_section {
    invariant cover(all, 0, store.first_stem(number), store, room)

    all.extend(more)
  }

  all
}

fn split_section(store: Store, number: Size, room: Room) -> List<Piece> {
  require number < store.section_count()
  claim cover(result, store.first_stem(number), store.first_stem(number + 1), store, room)

  section = store.section(number)
  first = section.first_stem

  // A mill's list leaves a section whole, so its stems needn't be measured.
  all_steps = store.steps_in(number)
  if store.max_length <= room.stem and all_steps <= room.piece {
    return [Piece { section: number, from: first, to: first + section.size(), steps: all_steps }]
  }

  var found = List<Piece>()
  for place in 0..section.size() {
    invariant cover(found, first, first + place, store, room)
    invariant every piece in found { piece.section == number }

    steps = section.staircase(section.slot_of(place)).length()
    is_long = steps > room.stem
    to = first + place + 1
    if found.last() is some(last)
        and not (is_long or last.is_long)
        and last.steps + steps <= room.piece {
      found[found.size - 1] = Piece { ..last, to, steps: last.steps + steps }
    } else {
      found.push(Piece { section: number, from: to - 1, to, steps, is_long })
    }
  }

  found
}

// Returns how many of the first pieces are planned together. One always is, however long its stem.
pub fn round_size(pieces: [Piece], room: Room) -> Size {
  require pieces.size > 0
  claim 1 <= result <= min(pieces.size, max_pieces)

  var steps = pieces[0].steps
  for count in 1..min(pieces.size, max_pieces) {
    if steps + pieces[count].steps > room.round { return count }
    steps += pieces[count].steps
  }

  min(pieces.size, max_pieces)
}
