// The search of search.stet, for a group of stems at once, with one in each lane of a vector. It
// has the same keys, and so makes the same choices.
//
// Every lane is at the same grid point, but each is in its own band. So for each length of log, a
// vector holds its keys in 16 bands in a row, and a shuffle gives each lane the key for its band.

import masks
import cpu/simd512
import ./group { Group, Point, Points, Row, group_size, highest, lowest, max_steps }
import ./prices { Bands }
import ./store { Section }

// The points that are worked out together. No log may be shorter than this.
const block_size = 8

// The bands that one shuffle can choose from.
const window_size = 16

// The lengths that are on offer are a mask of this many bits.
const max_lengths = 64

const key_limit = 1 << 30

// Two of these can be added without overflow.
type Key = i32 where -key_limit <= it < key_limit

type Keys = [Key; group_size]

// For each stem, a row of the price list, or the number of rows where there's no log.
pub type Picks = [Size; group_size]

// What's needed to walk back over a log. `last_band` is the thinnest that it can be sold in.
data Log { row: Size, steps: i32, last_band: Size }

// One length of log. Its key in a band is at keys_at + band.
data Line { steps: u16 where it >= block_size, keys_at: u32 }

// A price list, arranged for this search.
pub type Tables {
  min_tops_mm: List<u16>,
  shortest: u16,
  lines: [Line; max_lengths],

  // A key is negative where there's no such offer, as there isn't in the band after the last.
  keys: List<Key>,

  // The lengths that are on offer from a band to n after it are at window_size * band + n.
  lengths_on_offer: List<u64>,

  // By tag. Tag 0 is for a stem that has no more logs.
  logs: List<Log>,
  tag_mask: i32,
  value_mask: i32 where 0 <= it < key_limit,

  // The longest stem whose keys are sure to fit.
  max_length: Size,
}

// Returns none for a list that this search doesn't suit.
pub fn Tables.new(bands: Bands) -> Tables? {
  shortest = try bands.lengths.first()
  if shortest < block_size or bands.lengths.size > max_lengths { return none }

  row_count = bands.spans.size
  tag_bits = row_count.bit_width()
  var max_length = max_steps
  while (bands.value_limit(max_length + block_size) + 1) << tag_bits > key_limit {
    max_length = max_length * 7 / 8
    if max_length < shortest { return none }
  }

  line_size = bands.size() + window_size
  var lines = [Line { steps: shortest, keys_at: 0 }; max_lengths]
  for length, steps in bands.lengths {
    lines[length] = Line { steps, keys_at: u32(length * line_size) }
  }

  var keys = List<Key>.filled(bands.lengths.size * line_size, -key_limit)
  var lengths_in_band = List.filled(line_size, u64(0))
  for band in 0..bands.size() {
    for offer in bands.offers_in(band) {
      length = bands.lengths.partition_point(steps => steps < offer.steps)
      keys[length * line_size + band] = Key((Int(offer.value) << tag_bits) + row_count - offer.row)
      lengths_in_band[band] |= u64(1) << length
    }
  }

  var lengths_on_offer = List<u64>()
  for band in 0..=bands.size() {
    var so_far = u64(0)
    for in_band in lengths_in_band[band..band + window_size] {
      so_far |= in_band
      lengths_on_offer.push(so_far)
    }
  }

  var logs: List<Log> = [Log { row: row_count, steps: 0, last_band: bands.size() }]
  for row, span in reverse bands.spans {
    logs.push(Log { row, steps: span.steps, last_band: span.last_band })
  }

  Tables {
    min_tops_mm: bands.min_tops_mm,
    shortest,
    lines,
    keys,
    lengths_on_offer,
    logs,
    tag_mask: i32((1 << tag_bits) - 1),
    value_mask: i32(key_limit - (1 << tag_bits)),
    max_length,
  }
}

// The bands that a block's first point has in its thickest lane, and its last in its thinnest.
data Reach { first: Size = 0, last: Size = 0 }

// Scratch space, and the last group's logs.
pub type GroupSearch {
  group: Group = Group.new(),

  // The first point past each band, and after those, points that no stem reaches.
  band_ends: List<Points> = [],
  reaches: List<Reach> = [],

  // These are by point. `best` has the keys without their tags, after a block that stands for
  // points below the butt.
  keys: List<Row> = [],
  best: List<Keys> = [],

  // Each stem's logs, from the top down.
  pub readonly picks: List<Picks> = [],
}

pub fn GroupSearch.new() -> GroupSearch { GroupSearch {} }

// Finds the picks for the stems at these places. Returns false if one of them is too long.
pub fn GroupSearch.choose(edit self, tables: Tables, section: Section, places: [u16]) -> Bool {
  require 0 < places.size <= group_size

  length = @group.load(section, places) else return false
  if length > tables.max_length { return false }

  band_count = tables.min_tops_mm.size
  @band_ends.grow_to(band_count + window_size, [max_steps + 64; group_size])
  @group.count_points(tables.min_tops_mm, edit @band_ends[..band_count])

  @best.grow_to(block_size, [-key_limit; group_size])
  @best.grow_to(length + 2 * block_size, [0; group_size])
  @keys.grow_to(length + block_size, [0; group_size])
  find_reaches(tables.shortest, @band_ends[..band_count], edit @reaches)
  climb(tables, @band_ends, @reaches, edit @keys, edit @best)
  walk_back(tables, @band_ends, @keys, edit @picks)
  true
}

// Notes the block at which each band comes into reach, and the one by which every lane is in it.
// The blocks start where the shortest log ends, and the last one has the highest salable point.
simd fn find_reaches(shortest: u16, band_ends: [Points], edit reaches: List<Reach>) {
  simd512.enable()
  points = max(Int(highest(k => band_ends[band_ends.size - 1][k])) - shortest, 0)
  block_count = points.ceil_div(block_size)
  reaches.clear()
  reaches.grow_to(block_count + 1, Reach {})
  for band, ends in band_ends {
    reaches[max(Int(highest(k => ends[k])) - shortest + block_size - 1, 0) / block_size].first =
      band + 1
    reaches[max(Int(lowest(k => ends[k])) - shortest, 0) / block_size].last = band + 1
  }

  reaches.truncate(block_count)
}

simd fn climb(
  tables: Tables,
  band_ends: [Points],
  reaches: [Reach],
  edit keys: [Row],
  edit best: [Keys],
) {
  simd512.enable()
  var below = [i32(0); group_size], first = 0, last = 0
  for number, reach in reaches {
    point = u16(tables.shortest + block_size * number)
    first = max(first, reach.first)
    last = max(last, reach.last)
    var block = best_in_window(tables, band_ends, best, point, first, last)

    // Lanes that were past the window have the wrong keys, which a later window replaces.
    for start in first + window_size..=last by window_size {
      later = best_in_window(tables, band_ends, best, point, start, last)
      for at in 0..block_size {
        for k in 0..group_size {
          is_in_window = band_ends[start - 1][k] <= i32(Int(point) + at)
          block[at][k] = if is_in_window { later[at][k] } else { block[at][k] }
        }
      }
    }

    edit block_keys = keys[point..][..block_size]
    edit block_best = best[Int(point) + block_size..][..block_size]
    for at in 0..block_size {
      for k in 0..group_size { below[k] = max(block[at][k], below[k]) }
      block_keys[at] = below
      for k in 0..group_size { block_best[at][k] = below[k] & tables.value_mask }
    }
  }

  // Keys never fall, so this would show any that had been too large for the mask.
  if highest(k => below[k]) >= key_limit { panic("a stem is worth more than its list allows") }
}

// Returns the best key of a log that ends at each point of a block, in the lanes whose bands are in
// the window that starts at `first`.
inline fn best_in_window(
  tables: Tables,
  band_ends: [Points],
  best: [Keys],
  point: u16,
  first: Int,
  last: Int,
) -> [Row; block_size] {
  // Each lane has a hex digit for each point of the block, which is its band in the window.
  ends = band_ends[first..first + window_size - 1]
  var digits = [u32(0); group_size]
  for band in 1..8 { enter_band(edit digits, band, ends[band - 1], point) }
  if last - first >= 8 {
    for band in 8..window_size { enter_band(edit digits, band, ends[band - 1], point) }
  }

  var bands = [[u32(0); group_size]; block_size], block = [[i32(0); group_size]; block_size]
  for at in 0..block_size {
    for k in 0..group_size { bands[at][k] = digits[k] >> (4 * at) }
  }

  var on_offer = tables.lengths_on_offer[window_size * first + min(last - first, window_size - 1)]
  keys = tables.keys[first..]
  below = best[..Int(point) + block_size]
  while on_offer != 0 {
    line = tables.lines[masks.first_set_bit(on_offer)]
    on_offer = masks.clear_first_set_bit(on_offer)
    if line.steps >= below.size { break }

    window = keys[line.keys_at..Int(line.keys_at) + window_size]
    var offers = [Key(0); window_size]
    for k in 0..window_size { offers[k] = window[k] }
    starts = below[below.size - line.steps..][..block_size]
    for at in 0..block_size {
      for k in 0..group_size {
        block[at][k] = max(block[at][k], starts[at][k] + offers[Int(bands[at][k] & 15)])
      }
    }
  }

  block
}

// Item n has the digits for a block's points from the nth on.
const digits_from: [u32; 16] = [
  0xffff_ffff, 0xffff_fff0, 0xffff_ff00, 0xffff_f000, 0xffff_0000, 0xfff0_0000, 0xff00_0000,
  0xf000_0000, 0, 0, 0, 0, 0, 0, 0, 0,
]

// Puts a band's number in the digits of the points that are at or past its start.
inline fn enter_band(edit digits: [u32; group_size], band: Int, starts: Points, point: u16) {
  require 0 <= band < window_size

  for k in 0..group_size {
    entered = digits_from[Int(min(max(starts[k], i32(point)) - i32(point), block_size))]
    digits[k] = (digits[k] & ~entered) | (u32(0x1111_1111 * band) & entered)
  }
}

// A key may have been carried up from where its log ended, so the log is slid up as far as its
// diameter allows. The stems take turns, so that none waits for its own loads.
fn walk_back(tables: Tables, band_ends: [Points], keys: [Row], edit picks: List<Picks>) {
  var points = [0; group_size], tags = [0; group_size], any_tag = 0
  for k in 0..group_size {
    points[k] = max(band_ends[tables.min_tops_mm.size - 1][k] - 1, 0)
    tags[k] = keys[points[k]][k] & tables.tag_mask
    any_tag |= tags[k]
  }

  picks.clear()
  while any_tag != 0 {
    var rows = [Size(0); group_size]
    any_tag = 0
    for k in 0..group_size {
      log = tables.logs[tags[k]]
      rows[k] = log.row
      points[k] = min(points[k], band_ends[log.last_band][k] - 1) - log.steps
      tags[k] = keys[points[k]][k] & tables.tag_mask
      any_tag |= tags[k]
    }

    picks.push(rows)
  }
}
