// The search of search.stet, for a group of stems at once, with one in each lane of a vector. It
// makes the same choices. It climbs by cells and zones, which on a stride of 1 are just grid points
// and bands (zones.stet).
//
// Every lane is at the same cell, but each is in its own zone. So for each length of log, a vector
// holds its keys in 16 zones in a row, and a shuffle gives each lane the key for its zone.

import masks
import cpu/simd512
import ./group { Group, Point, Points, Row, group_size, highest, lowest, max_steps }
import ./store { Section }
import ./tables { Key, Tables, block_size, key_limit, window_size }

const past_every_top: Points = [max_steps + 64; group_size]

type Keys = [Key; group_size]

// A log of each stem, as its tag. That's the number of rows in the price list from its own to the
// end, or 0 where there's no log.
pub type Picks = [Size; group_size]

// The zones that a block's first cell has in its thickest lane, and its last in its thinnest.
data Reach { first: Size = 0, last: Size = 0 }

// Scratch space for one set of tables, and the last group's logs.
pub type GroupSearch {
  group: Group = Group.new(),

  // The first point of each band, and the first cell past each zone. Both lists end with padding.
  band_starts: List<Points> = [[0; group_size]],
  zone_ends: List<Row> = [],
  reaches: List<Reach> = [],

  // These are by cell. `best` has the keys without their tags, after a block that stands for cells
  // below the butt. Those are so negative that a log that starts there never wins.
  keys: List<Row> = [],
  best: List<Keys> = List.filled(block_size, [-key_limit; group_size]),

  // Each stem's logs, from the top down.
  pub readonly picks: List<Picks> = [],
}

pub fn GroupSearch.new() -> GroupSearch { GroupSearch {} }

// Finds the picks for the stems at these slots. Returns a mask of the lanes that it couldn't
// settle, and those have no picks.
pub fn GroupSearch.choose(edit self, tables: Tables, section: Section, slots: [u16]) -> u16 {
  require 0 < slots.size <= group_size

  @picks.clear()
  length = @group.load(section, slots) else return u16.max_value()
  if length > tables.max_length { return u16.max_value() }

  band_count = tables.min_tops_mm.size
  @band_starts.grow_to(band_count + 2, past_every_top)
  spec stems = group.lanes_of(section, slots)
  @group.count_points(tables.min_tops_mm, edit @band_starts[1..band_count + 1], proof_only(stems))

  @zone_ends.grow_to(tables.zones.size + window_size, [past_every_top[0]; group_size])
  edit zone_ends = @zone_ends[..tables.zones.size]
  crowded = find_zone_ends(tables, @band_starts[1..band_count + 1], edit zone_ends)
  find_reaches(tables.first_cell(), zone_ends, edit @reaches)

  cell_count = tables.divider.cell_of(i32(length)) + block_size
  @keys.grow_to(cell_count, [0; group_size])
  @best.grow_to(block_size + cell_count, [0; group_size])
  next_words = section.words[section.end_of(slots[slots.size - 1])..]
  climb(tables, @zone_ends, @reaches, next_words, edit @keys, edit @best)

  unsettled = crowded | walk_back(tables, @band_starts, @keys, slots.size, edit @picks)
  if unsettled != 0 {
    for edit tags in @picks {
      for k in 0..group_size {
        tags[k] = if (unsettled >> k) & 1 == 1 { 0 } else { tags[k] }
      }
    }
  }

  unsettled
}

// Returns a mask of the lanes that narrow so fast that some cell needs more than a pair of bands.
simd fn find_zone_ends(tables: Tables, band_ends: [Points], edit zone_ends: [Row]) -> u16 {
  require zone_ends.size == tables.zones.size

  simd512.enable()
  divider = tables.divider
  tops = band_ends[band_ends.size - 1]
  var before = [i32(0); group_size], crowded = u16(0)
  for number, zone in tables.zones {
    points = band_ends[zone.first_band]
    var ends = [i32(0); group_size]
    for k in 0..group_size {
      ends[k] = divider.cell_of(points[k] + i32(divider.stride) - 1)
    }

    if zone.has_pair_next {
      for k in 0..group_size {
        ends[k] = if points[k] < tops[k] { divider.cell_of(points[k]) } else { ends[k] }
      }

      crowded |= masks.bitmask_x16(k => (ends[k] < before[k]) & (ends[k] >= tables.first_cell()))
    }

    for k in 0..group_size { before[k] = max(before[k], ends[k]) }
    zone_ends[number] = before
  }

  crowded
}

// Notes the block at which each zone comes into reach, and the one by which every lane is in it.
// The blocks start where the shortest log ends, and the last one has the highest salable cell.
simd fn find_reaches(first_cell: u16, zone_ends: [Row], edit reaches: List<Reach>) {
  simd512.enable()
  cells = max(Int(highest(k => zone_ends[zone_ends.size - 1][k])) - first_cell, 0)
  block_count = cells.ceil_div(block_size)
  reaches.clear()
  reaches.grow_to(block_count + 1, Reach {})
  for zone, ends in zone_ends {
    latest = max(Int(highest(k => ends[k])) - first_cell, 0)
    earliest = max(Int(lowest(k => ends[k])) - first_cell, 0)
    reaches[latest.ceil_div(block_size)].first = zone + 1
    reaches[earliest / block_size].last = zone + 1
  }

  reaches.truncate(block_count)
}

simd fn climb(
  tables: Tables,
  zone_ends: [Row],
  reaches: [Reach],
  next_words: [u64],
  edit keys: [Row],
  edit best: [Keys],
) {
  simd512.enable()
  var below = [i32(0); group_size], first = 0, last = 0
  for number, reach in reaches {
    // The next group is fetched a little at a time, since asking for all of it at once would stall.
    for line in 0..4 { next_words.prefetch(32 * number + 8 * line) }

    cell = u16(tables.first_cell() + block_size * number)
    first = max(first, reach.first)
    last = max(last, reach.last)
    var block = best_in_window(tables, zone_ends, best, cell, first, last)

    // Lanes that were past the window have the wrong keys, which a later window replaces.
    for start in first + window_size..=last by window_size {
      later = best_in_window(tables, zone_ends, best, cell, start, last)
      for at in 0..block_size {
        for k in 0..group_size {
          is_in_window = zone_ends[start - 1][k] <= i32(Int(cell) + at)
          block[at][k] = if is_in_window { later[at][k] } else { block[at][k] }
        }
      }
    }

    edit block_keys = keys[cell..][..block_size]
    edit block_best = best[Int(cell) + block_size..][..block_size]
    for at in 0..block_size {
      for k in 0..group_size { below[k] = max(block[at][k], below[k]) }
      block_keys[at] = below
      for k in 0..group_size { block_best[at][k] = below[k] & tables.value_mask }
    }
  }

  // Keys never fall, so this would show any that had been too large for the mask.
  if highest(k => below[k]) >= key_limit { panic("a stem is worth more than its list allows") }
}

// Returns the best key of a log that ends in each cell of a block, in the lanes whose zones are in
// the window that starts at `first`.
inline fn best_in_window(
  tables: Tables,
  zone_ends: [Row],
  best: [Keys],
  cell: u16,
  first: Int,
  last: Int,
) -> [Row; block_size] {
  // Each lane has a hex digit for each cell of the block, which is its zone in the window.
  ends = zone_ends[first..first + window_size - 1]
  var digits = [u32(0); group_size]
  for zone in 1..8 { enter_zone(edit digits, zone, ends[zone - 1], cell) }
  if last - first >= 8 {
    for zone in 8..window_size { enter_zone(edit digits, zone, ends[zone - 1], cell) }
  }

  var zones = [[u32(0); group_size]; block_size], block = [[i32(0); group_size]; block_size]
  for at in 0..block_size {
    for k in 0..group_size { zones[at][k] = digits[k] >> (4 * at) }
  }

  var on_offer = tables.lines_on_offer[window_size * first + min(last - first, window_size - 1)]
  keys = tables.keys[first..]
  below = best[..Int(cell) + block_size]
  while on_offer != 0 {
    line = tables.lines[masks.first_set_bit(on_offer)]
    on_offer = masks.clear_first_set_bit(on_offer)
    if line.cells >= below.size { break }

    window = keys[line.keys_at..Int(line.keys_at) + window_size]
    var offers = [Key(0); window_size]
    for k in 0..window_size { offers[k] = window[k] }
    starts = below[below.size - line.cells..][..block_size]
    for at in 0..block_size {
      for k in 0..group_size {
        block[at][k] = max(block[at][k], starts[at][k] + offers[Int(zones[at][k] & 15)])
      }
    }
  }

  block
}

// Item n has the digits for a block's cells from the nth on.
const digits_from: [u32; 16] = tabulate_digits()

fn tabulate_digits() -> [u32; 16] {
  var digits = [u32(0); 16]
  for at in 0..block_size { digits[at] = u32.max_value() <<% (4 * at) }
  digits
}

// Puts a zone's number in the digits of the cells that are at or past its start.
inline fn enter_zone(edit digits: [u32; group_size], zone: Int, starts: Row, cell: u16) {
  require 0 <= zone < window_size

  for k in 0..group_size {
    entered = digits_from[Int(min(max(starts[k], i32(cell)) - i32(cell), block_size))]
    digits[k] = (digits[k] & ~entered) | (u32(0x1111_1111 * zone) & entered)
  }
}

// A key may have been carried up from where its log ended, so the log is slid up as far as its
// diameter allows. Returns a mask of the lanes where one is still too thick, so that its plan can't
// be cut. It's `simd` only so that it isn't inlined, which would leave it short of registers.
simd fn walk_back(
  tables: Tables,
  band_starts: [Points],
  keys: [Row],
  lanes: Int,
  edit picks: List<Picks>,
) -> u16 {
  require 0 < lanes <= group_size

  if tables.divider.stride == 1 {
    walk(tables, band_starts, keys, lanes, edit picks, has_cells: false)
  } else {
    walk(tables, band_starts, keys, lanes, edit picks, has_cells: true)
  }
}

// The stems take turns, so that none waits for its own loads. This is quicker than gathering them
// into vectors, which a fixed count of lanes would have the compiler do.
inline fn walk(
  tables: Tables,
  band_starts: [Points],
  keys: [Row],
  lanes: Int,
  edit picks: List<Picks>,
  has_cells: Bool,
) -> u16 {
  require 0 < lanes <= group_size

  (divider, tag_mask, logs) = (tables.divider, tables.tag_mask, tables.logs[..])
  var points = [0; group_size], too_thick = u16(0)
  for k in 0..group_size {
    points[k] = max(band_starts[tables.min_tops_mm.size][k] - 1, 0)
  }

  loop {
    picks.push([0; group_size])
    edit tags = picks[picks.size - 1]
    var any_tag = 0
    for k in 0..lanes {
      cell = if has_cells { Int(divider.cell_of(i32(points[k]))) } else { points[k] }
      tags[k] = keys[cell][k] & tag_mask
      any_tag |= tags[k]
    }

    if any_tag == 0 { break }
    for k in 0..lanes {
      log = logs[tags[k]]
      top = min(points[k], band_starts[log.to][k] - 1)
      if has_cells and top < band_starts[log.from][k] { too_thick |= u16(1) << k }
      points[k] = top - log.steps
    }
  }

  picks.pop()
  too_thick
}
