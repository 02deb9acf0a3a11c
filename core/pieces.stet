// Limits the memory that `each_plan` takes. A store is divided into pieces, and the pieces into
// rounds. A round's pieces are planned at once, and are all visited before the next round starts.
//
// A stem's logs aren't known until it's searched, but it only has room for so many of the list's
// shortest. So the limits on logs become limits on steps of wood. They give README.md's figures:
//
// - A round has at most 16 * 65,536 logs, unless it's one stem. A waiting log takes 40 bytes, which
//   makes 42 MB. Lists grow by doubling and are kept for the next round, so README.md allows 100.
// - Each piece of a round has the scratch space for a group, at 128 bytes a step. That's at most
//   12 * 31,744 steps in all, or 49 MB. Each log of a group's longest stem takes about 170 bytes
//   more, which makes 11 MB for 16 * 4,096 logs. README.md allows 70 for the two.

import parallel
import ./group
import ./prices { Bands }
import ./store { Store }

// A stem that has room for more logs than this is long, and is a piece by itself.
pub const max_stem_logs: u32 = 4096

// The most logs that a piece of several stems may have room for.
pub const max_piece_logs: u32 = 65_536

// A round has up to this many pieces, or the smaller number if their scratch space wouldn't fit.
const max_round_pieces = 16
const fewer_round_pieces = 12

// The scratch space of a whole round. It's enough for the smaller number on any stems, since a
// group takes none that's longer than `max_steps`.
const max_scratch_steps = fewer_round_pieces * group.max_steps

// The limits for one store and price list.
pub data Limits {
  // The longest stem that isn't planned by itself, which is what the scratch space is made for.
  stem_steps: Size,

  // The most wood in a piece of several stems, and in a round of several pieces.
  piece_steps: Size,
  round_steps: Size,
  round_pieces: Int where 1 <= it <= max_round_pieces,
}

pub fn Limits.new(store: Store, bands: Bands, stem_logs: u32, piece_logs: u32) -> Limits {
  shortest_log = Int(bands.lengths.first() else u16.max_value())
  stem_steps = min(stem_logs * shortest_log, store.max_length)
  piece_steps = piece_logs * shortest_log
  does_scratch_fit = max_round_pieces * stem_steps <= max_scratch_steps
  Limits {
    stem_steps,
    piece_steps,
    round_steps: max_round_pieces * piece_steps,
    round_pieces: if does_scratch_fit { max_round_pieces } else { fewer_round_pieces },
  }
}

// The stems from..to, which lie in one section and have this many steps together.
pub data Piece { section: Size, from: Size, to: Size, steps: Size, is_long: Bool = false }

pub spec fn Piece.is_in(self, store: Store, max_length: Int) -> Bool {
  @section < store.section_count()
    and store.first_stem(@section) <= @from <= @to <= store.first_stem(@section + 1)
    and if @is_long {
      @to == @from + 1
    } else {
      every index in @from..@to { store.stems[index].top() <= max_length }
    }
}

// Returns the stem that comes after the first pieces, if they start at `from`.
pub spec fn stem_after(pieces: [Piece], count: Int, from: Int) -> Int {
  pieces.get(count - 1)?.to else from
}

// Whether the pieces have each of the stems from..to once, in order.
pub spec fn cover(pieces: [Piece], from: Int, to: Int, store: Store, limits: Limits) -> Bool {
  stem_after(pieces, pieces.size, from) == to and every count, piece in pieces {
    piece.from == stem_after(pieces, count, from) and piece.is_in(store, limits.stem_steps)
  }
}

pub fn split(store: Store, limits: Limits) -> List<Piece> {
  claim cover(result, 0, store.size, store, limits)

  by_section =
    parallel.filled_by(store.section_count(), number => split_section(store, number, limits))

  var all = List<Piece>()
  for number, more in by_section {
    invariant cover(all, 0, store.first_stem(number), store, limits)

    all.extend(more)
  }

  all
}

fn split_section(store: Store, number: Size, limits: Limits) -> List<Piece> {
  require number < store.section_count()
  claim cover(result, store.first_stem(number), store.first_stem(number + 1), store, limits)

  section = store.section(number)
  first = section.first_stem

  // A mill's list leaves a section whole, so its stems needn't be measured.
  all_steps = store.steps_in(number)
  if store.max_length <= limits.stem_steps and all_steps <= limits.piece_steps {
    return [Piece { section: number, from: first, to: first + section.size(), steps: all_steps }]
  }

  var found = List<Piece>()
  for place in 0..section.size() {
    invariant cover(found, first, first + place, store, limits)
    invariant every piece in found { piece.section == number }

    steps = section.staircase(section.slot_of(place)).length()
    is_long = steps > limits.stem_steps
    to = first + place + 1
    if found.last() is some(last)
        and not (is_long or last.is_long)
        and last.steps + steps <= limits.piece_steps {
      found[found.size - 1] = Piece { ..last, to, steps: last.steps + steps }
    } else {
      found.push(Piece { section: number, from: to - 1, to, steps, is_long })
    }
  }

  found
}

// Returns how many of the first pieces are planned together. One always is, however long its stem.
pub fn round_size(pieces: [Piece], limits: Limits) -> Size {
  require pieces.size > 0
  claim 1 <= result <= min(pieces.size, limits.round_pieces)

  most = min(pieces.size, limits.round_pieces)
  var steps = pieces[0].steps
  for count in 1..most {
    if steps + pieces[count].steps > limits.round_steps { return count }
    steps += pieces[count].steps
  }

  most
}
