// The search of search.stet, for a group of stems at once, with one in each lane of a vector. It
// makes the same choices. It climbs by cells and zones, which on a stride of 1 are just grid points
// and bands (zones.stet).
//
// Every lane is at the same cell, but each is in its own zone. So for each length of log, a vector
// holds its keys in 16 zones in a row, and a shuffle gives each lane the key for its zone.

part proofs/group_search

import masks
import cpu/simd512
import ./cells { cell_key, lines_key, start_key, zone_end, zone_of }
import ./cutting { are_best, band_end, unit_for }
import ./group { Group, Point, Points, Row, group_size, highest, lowest, max_steps }
import ./prices
import ./staircase { Staircase }
import ./store { Section }
import ./tables {
  Divider, Key, Tables, has_lines, key_at, zone_key, block_size, key_limit, window_size,
}
import ./zones { Zone }

const past_every_top: Points = [max_steps + 64; group_size]

type Keys = [Key; group_size]

// A log of each stem, as its tag. That's the number of rows in the price list from its own to the
// end, or 0 where there's no log.
pub type Picks = [Size; group_size]

// The rows of one lane's logs, from the top down.
pub spec fn rows_in(picks: [Picks], lane: Int, row_count: Int) -> [Size] {
  require 0 <= lane < group_size, row_count <= Size.max_items()

  tags = picks.last() else return []
  above = rows_in(picks[..picks.size - 1], lane, row_count)
  if 0 < tags[lane] <= row_count { above + [row_count - tags[lane]] } else { above }
}

pub spec fn are_tags(picks: [Picks], row_count: Int) -> Bool {
  every tags in picks {
    every k in 0..group_size { tags[k] <= row_count }
  }
}

// The stem in each lane, which only proofs need.
type Stems = ProofOnly<List<Staircase>>

// The zones that a block's first cell has in its thickest lane, and its last in its thinnest.
data Reach { first: Size = 0, last: Size = 0 }

// Scratch space that grows with the stems, to 4 MB for the longest. Searches on different strides
// take turns with one.
pub type Scratch {
  group: Group = Group.new(),
  reaches: List<Reach> = [],

  // These are by cell, and are 0 below the first one that a log can end in. `best` has the keys
  // without their tags, after a block that stands for cells below the butt. Those are so negative
  // that a log that starts there never wins.
  keys: List<Row>,
  best: List<Keys>,
  first_cell: u16 = 0,
}
  claim starts_empty(@keys, @best, @first_cell)

// Room for the longest stem is set aside at once, since lists that grew would leave their old
// memory behind. It isn't touched until a stem needs it.
pub fn Scratch.new(max_length: Size) -> Scratch {
  cell_count = min(max_length, max_steps) + block_size
  var keys = List<Row>(), best = List<Keys>()
  keys.reserve(cell_count)
  best.reserve(block_size + cell_count)
  best.grow_to(block_size, [-key_limit; group_size])
  Scratch { keys, best }
}

// Makes sure of this many cells, for a search whose logs can end from `first_cell` up.
inline fn Scratch.prepare(edit self, first_cell: u16, cell_count: Size) {
  require cell_count <= max_steps + block_size
  claim @first_cell == first_cell and @keys.size >= cell_count and @reaches == old @reaches

  // A search on a longer stride may have left keys in the cells below.
  for cell in Int(@first_cell)..min(first_cell, @keys.size) {
    @keys[cell] = [0; group_size]
    @best[block_size + cell] = [0; group_size]
  }

  @first_cell = first_cell
  @keys.grow_to(cell_count, [0; group_size])
  @best.grow_to(block_size + cell_count, [0; group_size])
}

// Scratch space for one set of tables. It has the first point of each band, and the first cell past
// each zone. Both lists end with padding.
pub type GroupSearch { band_starts: List<Points>, zone_ends: List<Row> }

pub fn GroupSearch.new(tables: Tables) -> GroupSearch {
  claim result.is_for(tables)

  var band_starts = List.filled(tables.min_tops_mm.size + 2, past_every_top)
  band_starts[0] = [0; group_size]
  zone_ends = List<Row>.filled(tables.zones.size + window_size, [past_every_top[0]; group_size])
  GroupSearch { band_starts, zone_ends }
}

// Replaces the picks with the logs of the stems at these slots, from the top down. Returns a mask
// of the lanes that it couldn't settle, and those have no picks.
internal fn GroupSearch.choose(
  edit self,
  tables: Tables,
  section: Section,
  slots: [u16],
  edit scratch: Scratch,
  edit picks: List<Picks>,
) -> u16 {
  spec bands = tables.bands

  require 0 < slots.size <= group_size
  proved require @is_for(tables) and every slot in slots { slot < section.starts.size }
  claim @is_for(tables) and are_tags(picks, bands.list.size)
  claim every lane, slot in slots {
    rows = rows_in(picks, lane, bands.list.size)
    if has_bit(result, lane) {
      rows.is_empty()
    } else {
      are_best(rows, section.at(slot), [], bands.list, bands.step_cm)
    }
  }

  picks.clear()
  length = scratch.group.load(section, slots) else return u16.max_value()
  if length > tables.max_length { return u16.max_value() }

  stems: Stems = proof_only(group.lanes_of(section, slots))
  band_count = tables.min_tops_mm.size
  scratch.group.count_points(tables.min_tops_mm, edit @band_starts[1..band_count + 1], stems)
  prove every band in 0..band_count {
    group.are_counts(@band_starts[1..band_count + 1][band], stems, tables.min_tops_mm[band])
  }

  prove are_band_starts(@band_starts, tables, stems)

  crowded = find_zone_ends(tables, @band_starts, edit @zone_ends, stems)
  find_reaches(tables, @zone_ends, edit scratch.reaches, stems)

  scratch.prepare(tables.first_cell(), tables.divider.cell_of(i32(length)) + block_size)
  next_words = section.words[section.end_of(slots[slots.size - 1])..]
  proof blocks_have_room(tables, stems, scratch.reaches.size, length)
  climb(
    tables,
    @zone_ends,
    scratch.reaches,
    next_words,
    edit scratch.keys,
    edit scratch.best,
    stems,
  )

  too_thick = walk_back(tables, @band_starts, scratch.keys, slots.size, edit picks, stems)
  unsettled = crowded | too_thick
  prove every k in 0..group_size {
    has_bit(unsettled, k) == (has_bit(crowded, k) or has_bit(too_thick, k))
  }

  if unsettled != 0 {
    drop_lanes(edit picks, unsettled, proof_only(bands.list.size))
  }

  unsettled
}

inline fn drop_lanes(edit picks: [Picks], lanes: u16, row_count: ProofOnly<Size>) {
  proved require are_tags(picks, row_count) and row_count <= Size.max_items()
  claim are_tags(picks, row_count)
  claim every k in 0..group_size {
    rows_in(picks, k, row_count)
      == if has_bit(lanes, k) { [] } else { rows_in(old picks, k, row_count) }
  }

  for depth, edit tags in picks {
    invariant every i in 0..picks.size {
      every k in 0..group_size {
        picks[i][k] == if i < depth and has_bit(lanes, k) { 0 } else { (old picks)[i][k] }
      }
    }

    for k in 0..group_size {
      tags[k] = if (lanes >> k) & 1 == 1 { 0 } else { tags[k] }
    }
  }

  prove every k in 0..group_size {
    rows_in(picks, k, row_count)
      == if has_bit(lanes, k) { [] } else { rows_in(old picks, k, row_count) }
  } by {
    rows_follow_tags(picks, old picks, k, row_count, has_bit(lanes, k))
  }
}

// Returns a mask of the lanes that narrow so fast that some cell needs more than a pair of bands.
simd fn find_zone_ends(
  tables: Tables,
  band_starts: [Points],
  edit zone_ends: [Row],
  stems: Stems,
) -> u16 {
  require band_starts.size == tables.min_tops_mm.size + 2
  require zone_ends.size == tables.zones.size + window_size
  proved require are_band_starts(band_starts, tables, stems)
    and is_padded(zone_ends, tables)
    and fit(stems, tables)
  claim are_zone_ends(zone_ends, tables, stems)
  claim every k in 0..group_size { has_bit(result, k) or cells.is_roomy(tables, stems[k]) }

  simd512.enable()
  tops = band_starts[band_starts.size - 2]
  var before = [i32(0); group_size], crowded = u16(0)
  for number, zone in tables.zones {
    invariant is_padded(zone_ends, tables) and are_ends(before, tables, stems, number)
    invariant every z in 0..number { are_ends(zone_ends[z], tables, stems, z + 1) }

    // A lane is marked once any of its zones is crowded.
    invariant every k in 0..group_size {
      has_bit(crowded, k) or every z in 0..number { not cells.is_crowded(tables, stems[k], z) }
    }

    ends = own_ends(tables.divider, zone, band_starts[zone.first_band + 1], tops)
    prove every k in 0..group_size {
      ends[k] == zones.own_end(stems[k], tables.bands, zone, tables.divider.stride)
    }

    if zone.has_pair_next {
      lanes = masks.bitmask_x16(k => (ends[k] < before[k]) & (ends[k] >= tables.first_cell()))
      crowded |= lanes
    }

    before = higher(before, ends)
    zone_ends[number] = before
  }

  crowded
}

// Returns where a zone would end, if the zones before it hadn't already taken its cells.
inline fn own_ends(divider: Divider, zone: Zone, points: Points, tops: Points) -> Row {
  claim every k in 0..group_size {
    result[k]
      == if zone.has_pair_next and points[k] < tops[k] {
        points[k] / divider.stride
      } else {
        zones.cells_for(points[k], divider.stride)
      }
  }

  var ends = [i32(0); group_size]
  for k in 0..group_size {
    ends[k] = divider.cell_of(points[k] + i32(divider.stride) - 1)
  }

  if zone.has_pair_next {
    for k in 0..group_size {
      ends[k] = if points[k] < tops[k] { divider.cell_of(points[k]) } else { ends[k] }
    }
  }

  ends
}

inline fn higher(a: Row, b: Row) -> Row {
  claim every k in 0..group_size { result[k] == max(a[k], b[k]) }

  var both = [i32(0); group_size]
  for k in 0..group_size { both[k] = max(a[k], b[k]) }
  both
}

// Notes the block at which each zone comes into reach, and the one by which every lane is in it.
// The blocks start where the shortest log ends, and the last one has the highest salable cell.
simd fn find_reaches(tables: Tables, zone_ends: [Row], edit reaches: List<Reach>, stems: Stems) {
  require zone_ends.size == tables.zones.size + window_size
  proved require are_zone_ends(zone_ends, tables, stems)
  claim are_reaches(reaches, tables, stems)

  simd512.enable()
  first_cell = tables.first_cell()
  block_count = latest_block(zone_ends[tables.zones.size - 1], first_cell)
  prove are_enough(block_count, tables, stems)
  reaches.clear()
  reaches.grow_to(block_count + 1, Reach {})
  spec var earliest_blocks: [Int] = []
  for zone in 0..tables.zones.size {
    invariant reaches.size == block_count + 1 and earliest_blocks.size == zone
    invariant every number, reach in reaches {
      reach.last <= zone and is_passed(tables, stems, reach.first, number)
    }

    invariant every z, number in earliest_blocks {
      0 <= number <= block_count and reaches[number].last > z and is_early(tables, stems, z, number)
    }

    ends = zone_ends[zone]
    prove every k in 0..group_size { ends[k] <= zone_ends[tables.zones.size - 1][k] } by {
      zones.zone_ends_rise(
        stems[k],
        tables.bands,
        tables.zones,
        tables.divider.stride,
        zone + 1,
        tables.zones.size,
      )
    }

    (earliest, latest) = (earliest_block(ends, first_cell), latest_block(ends, first_cell))
    prove is_passed(tables, stems, zone + 1, latest) and is_early(tables, stems, zone, earliest)
    prove earliest <= latest <= block_count
    reaches[latest].first = zone + 1
    reaches[earliest].last = zone + 1
    spec earliest_blocks = earliest_blocks + [earliest]
  }

  proof reaches_cover(reaches, earliest_blocks, tables, stems)
  reaches.truncate(block_count)
}

// Returns the first block that starts at or past every lane's end.
inline fn latest_block(ends: Row, first_cell: u16) -> Size {
  claim every k in 0..group_size { ends[k] <= first_cell + block_size * result }
  claim result == 0 or any k in 0..group_size { ends[k] > first_cell + block_size * (result - 1) }

  max(Int(highest(k => ends[k])) - first_cell, 0).ceil_div(block_size)
}

// Returns the block that has the lowest of the lanes' ends.
inline fn earliest_block(ends: Row, first_cell: u16) -> Size {
  claim result == 0 or every k in 0..group_size { ends[k] >= first_cell + block_size * result }

  max(Int(lowest(k => ends[k])) - first_cell, 0) / block_size
}

simd fn climb(
  tables: Tables,
  zone_ends: [Row],
  reaches: [Reach],
  next_words: [u64],
  edit keys: [Row],
  edit best: [Keys],
  stems: Stems,
) {
  spec first_cell = tables.lines[0].cells

  proved require are_zone_ends(zone_ends, tables, stems)
    and are_reaches(reaches, tables, stems)
    and fit(stems, tables)
  proved require starts_empty(keys, best, first_cell)
  proved require reaches.size == 0
    or first_cell + block_size * reaches.size <= min(keys.size, max_steps + block_size)
  claim starts_empty(keys, best, first_cell)
  claim is_climbed(keys, best, tables, stems, first_cell + block_size * reaches.size)

  simd512.enable()
  var below = [i32(0); group_size], first: Size = 0, last: Size = 0
  proof starts_right(keys, best, tables, stems)
  for number, reach in reaches {
    invariant is_climbed(keys, best, tables, stems, first_cell + block_size * number)
    invariant is_passed(tables, stems, first, number)
      and last == last_by(reaches, number)
      and last <= tables.zones.size

    // The next group is fetched a little at a time, since asking for all of it at once would stall.
    for line in 0..4 { next_words.prefetch(32 * number + 8 * line) }

    cell = u16(tables.first_cell() + block_size * number)
    first = max(first, reach.first)
    last = max(last, reach.last)
    proof block_is_in_reach(reaches, tables, stems, first, number)
    block = best_in_block(tables, zone_ends, best, cell, first, last, stems)

    keep_block(
      tables,
      block,
      edit below,
      edit keys[cell..][..block_size],
      edit best[Int(cell) + block_size..][..block_size],
      stems,
      proof_only(cell),
    )
  }
}

// Carries each lane's best key up through a block, and stores it with and without its tag.
inline fn keep_block(
  tables: Tables,
  block: Block,
  edit below: Row,
  edit keys: [Row],
  edit best: [Keys],
  stems: Stems,
  cell: ProofOnly<Int>,
) {
  require keys.size == block_size, best.size == block_size
  proved require cell >= tables.lines[0].cells
    and fit(stems, tables)
    and are_keys(below, tables, stems, cell - 1)
  proved require is_right_below(block, tables, stems, cell, 0, tables.zones.size + 1)
  claim are_keys(below, tables, stems, cell + block_size - 1)
  claim every at in 0..block_size {
    are_keys(keys[at], tables, stems, cell + at) and are_starts(best[at], tables, stems, cell + at)
  }

  for at in 0..block_size {
    spec before = below
    below = higher(block[at], below)
    keys[at] = below
    best[at] = without_tags(below, tables)
    proof climbs_a_cell(before, block[at], below, best[at], tables, stems, cell + at)
  }
}

inline fn without_tags(keys: Row, tables: Tables) -> Keys {
  claim every k in 0..group_size { result[k] == keys[k] & tables.value_mask }

  var values: Keys = [0; group_size]
  for k in 0..group_size { values[k] = keys[k] & tables.value_mask }
  values
}

type Block = [Row; block_size]

// Returns the best key of a log that ends in each cell of a block, whose zones are in first..=last.
inline fn best_in_block(
  tables: Tables,
  zone_ends: [Row],
  best: [Keys],
  cell: u16,
  first: Size,
  last: Size,
  stems: Stems,
) -> Block {
  proved require can_search(tables, zone_ends, best, cell, stems)
    and first <= last <= tables.zones.size
  proved require every at in 0..block_size {
    every k in 0..group_size { first <= zone_of(tables, stems[k], cell + at) <= last }
  }

  claim is_right_below(result, tables, stems, cell, 0, tables.zones.size + 1)

  var block = best_in_window(tables, zone_ends, best, cell, first, last, stems)

  // Lanes that were past the window have the wrong keys, which a later window replaces.
  var start = first + window_size
  while start <= last {
    invariant start > 0 and is_right_below(block, tables, stems, cell, 0, min(start, last + 1))
    decreases max(last + 1 - start, 0)

    later = best_in_window(tables, zone_ends, best, cell, start, last, stems)
    proof ends_tell_zones(zone_ends, tables, stems, cell, start)
    block = merged(block, later, zone_ends[start - 1], cell)
    start += window_size
  }

  block
}

// Takes the keys from `later` in the cells that are at or past its window's start.
inline fn merged(block: Block, later: Block, starts: Row, cell: u16) -> Block {
  claim every at in 0..block_size {
    every k in 0..group_size {
      result[at][k] == if starts[k] <= cell + at { later[at][k] } else { block[at][k] }
    }
  }

  var both = block
  for at in 0..block_size {
    for k in 0..group_size {
      both[at][k] = if starts[k] <= i32(Int(cell) + at) { later[at][k] } else { block[at][k] }
    }
  }

  both
}

// The same, for just the lanes whose zones are in the window that starts at `first`.
inline fn best_in_window(
  tables: Tables,
  zone_ends: [Row],
  best: [Keys],
  cell: u16,
  first: Size,
  last: Size,
  stems: Stems,
) -> Block {
  spec end = min(last + 1, first + window_size)

  proved require can_search(tables, zone_ends, best, cell, stems)
    and first <= last <= tables.zones.size
  claim is_right_below(result, tables, stems, cell, first, end)

  digits = zone_digits(zone_ends[first..first + window_size - 1], last - first >= 8, cell)
  in_window = spread_digits(digits)
  proof digits_tell_zones(digits, in_window, zone_ends, tables, stems, cell, first, last)

  all_lines = tables.lines_on_offer[window_size * first + min(last - first, window_size - 1)]
  var on_offer = all_lines, block = [[i32(0); group_size]; block_size]
  keys = tables.keys[first..]
  below = best[..Int(cell) + block_size]
  spec var done = 0
  proof starts_with_no_lines(block, tables, stems, cell, first, end)
  while on_offer != 0 {
    invariant every line in 0..64 {
      has_bit(on_offer, line) == (line >= done and has_bit(all_lines, line))
    }

    number = masks.first_set_bit(on_offer)
    line = tables.lines[number]
    if line.cells >= below.size { break }

    proof skips_lines(block, all_lines, tables, stems, cell, first, end, done, number)
    proof line_is_in_the_keys(tables, number, first)
    window = keys[line.keys_at..Int(line.keys_at) + window_size]
    starts = below[below.size - line.cells..][..block_size]
    spec before = block
    block = with_line(block, starts, window, in_window)
    proof adds_a_line(
      before, block, best, window, in_window, tables, stems, cell, first, end, number,
    )
    on_offer = masks.clear_first_set_bit(on_offer)
    spec done = number + 1
  }

  proof lines_rise(tables, masks.first_set_bit(on_offer))
  proof skips_lines(
    block, all_lines, tables, stems, cell, first, end, done, tables.bands.lengths.size,
  )
  block
}

// Returns a block's keys once one more length of log has been tried in each cell.
inline fn with_line(block: Block, starts: [Keys], window: [Key], in_window: Digits) -> Block {
  require starts.size == block_size, window.size == window_size
  claim every at in 0..block_size {
    every k in 0..group_size {
      result[at][k] == max(block[at][k], starts[at][k] + window[Int(in_window[at][k] & 15)])
    }
  }

  var offers = [Key(0); window_size], raised = block
  for k in 0..window_size { offers[k] = window[k] }
  for at in 0..block_size {
    for k in 0..group_size {
      raised[at][k] = max(block[at][k], starts[at][k] + offers[Int(in_window[at][k] & 15)])
    }
  }

  raised
}

// For each cell of a block and each lane, a number whose lowest hex digit is its zone in a window.
type Digits = [[u32; group_size]; block_size]

// Each lane gets a hex digit for each cell of the block, which is its zone in the window.
inline fn zone_digits(ends: [Row], is_wide: Bool, cell: u16) -> [u32; group_size] {
  require ends.size == window_size - 1
  claim have_entered(result, ends, cell, if is_wide { window_size } else { 8 })

  var digits = [u32(0); group_size]
  for zone in 1..8 {
    invariant have_entered(digits, ends, cell, zone)

    enter_zone(edit digits, zone, ends[zone - 1], cell)
  }

  if is_wide {
    for zone in 8..window_size {
      invariant have_entered(digits, ends, cell, zone)

      enter_zone(edit digits, zone, ends[zone - 1], cell)
    }
  }

  digits
}

inline fn spread_digits(digits: [u32; group_size]) -> Digits {
  claim every at in 0..block_size {
    every k in 0..group_size { result[at][k] == digits[k] >> (4 * at) }
  }

  var by_cell = [[u32(0); group_size]; block_size]
  for at in 0..block_size {
    for k in 0..group_size { by_cell[at][k] = digits[k] >> (4 * at) }
  }

  by_cell
}

// Item n has the digits for a block's cells from the nth on.
const digits_from: [u32; 16] = tabulate_digits()

fn tabulate_digits() -> [u32; 16] {
  var digits = [u32(0); 16]
  for at in 0..block_size { digits[at] = u32.max_value() <<% (4 * at) }
  digits
}

// Puts a zone's number in the digits of the cells that are at or past its start.
inline fn enter_zone(edit digits: [u32; group_size], zone: Int, starts: Row, cell: u16) {
  require 0 <= zone < window_size
  claim every k in 0..group_size {
    every at in 0..block_size {
      digit(digits[k], at) == if starts[k] <= cell + at { zone } else { digit((old digits)[k], at) }
    }
  }

  for k in 0..group_size {
    digits[k] =
      with_zone(digits[k], zone, Int(min(max(starts[k], i32(cell)) - i32(cell), block_size)))
  }
}

inline fn with_zone(digits: u32, zone: Int, from: Int) -> u32 {
  require 0 <= zone < window_size, 0 <= from <= block_size
  claim every at in 0..block_size {
    digit(result, at) == if at >= from { zone } else { digit(digits, at) }
  }

  entered = digits_from[from]
  (digits & ~entered) | (u32(0x1111_1111 * zone) & entered)
}

// A key may have been carried up from where its log ended, so the log is slid up as far as its
// diameter allows. Returns a mask of the lanes where one is still too thick, so that its plan can't
// be cut. It's `simd` only so that it isn't inlined, which would leave it short of registers.
simd fn walk_back(
  tables: Tables,
  band_starts: [Points],
  keys: [Row],
  lanes: Int,
  edit picks: List<Picks>,
  stems: Stems,
) -> u16 {
  require 0 < lanes <= group_size
  proved require can_walk(tables, band_starts, keys, stems) and picks.is_empty()
  claim have_best_logs(picks, result, tables, stems, lanes)

  if tables.divider.stride == 1 {
    walk(tables, band_starts, keys, lanes, edit picks, stems, has_cells: false)
  } else {
    walk(tables, band_starts, keys, lanes, edit picks, stems, has_cells: true)
  }
}

// The stems take turns, so that none waits for its own loads. This is quicker than gathering them
// into vectors, which a fixed count of lanes would have the compiler do.
inline fn walk(
  tables: Tables,
  band_starts: [Points],
  keys: [Row],
  lanes: Int,
  edit picks: List<Picks>,
  stems: Stems,
  has_cells: Bool,
) -> u16 {
  spec row_count = tables.bands.list.size

  require 0 < lanes <= group_size
  proved require can_walk(tables, band_starts, keys, stems) and picks.is_empty()
  proved require has_cells == (tables.divider.stride > 1)
  claim have_best_logs(picks, result, tables, stems, lanes)

  var points = [0; group_size], too_thick = u16(0)
  for k in 0..group_size {
    points[k] = max(band_starts[tables.min_tops_mm.size][k] - 1, 0)
  }

  proof starts_walking(points, tables, stems, lanes)
  for depth in 0..max_steps + 1 {
    invariant picks.size == depth
      and are_tags(picks, row_count)
      and are_walking(picks, points, too_thick, tables, stems, lanes)

    spec above = picks
    picks.push([0; group_size])
    edit tags = picks[picks.size - 1]
    if not read_tags(tables, keys, points, lanes, edit tags, stems, has_cells) {
      picks.pop()
      break
    }

    spec before = points
    spec were_thick = too_thick
    spec found = tags
    proof tags_name_logs(found, points, tables, stems, lanes)
    step_down(tables, band_starts, tags, lanes, edit points, edit too_thick, has_cells)
    proof walks_a_round(
      above, found, before, points, were_thick, too_thick, band_starts, tables, stems, lanes,
    )
  }

  proof walk_is_over(picks, points, too_thick, tables, stems, lanes)
  too_thick
}

// Finds the tag of each lane's next log, and returns whether any lane has one.
inline fn read_tags(
  tables: Tables,
  keys: [Row],
  points: [Int; group_size],
  lanes: Int,
  edit tags: Picks,
  stems: Stems,
  has_cells: Bool,
) -> Bool {
  require 0 < lanes <= group_size
  proved require has_cells == (tables.divider.stride > 1)
    and have_keys(keys, tables, stems)
    and fit(stems, tables)
  proved require every k in 0..group_size { tags[k] == 0 }
  proved require every k in 0..lanes { 0 <= points[k] <= cells.top_point(tables, stems[k]) }
  claim are_read(tags, points, tables, stems, lanes)
  claim result == any k in 0..lanes { tags[k] != 0 }

  (divider, tag_mask) = (tables.divider, tables.tag_mask)
  var any_tag = 0
  for k in 0..lanes {
    invariant any_tag >= 0 and (any_tag != 0) == any j in 0..k { tags[j] != 0 }

    proof reads_a_tag(keys, tables, stems, k, points[k])
    cell = if has_cells { Int(divider.cell_of(i32(points[k]))) } else { points[k] }
    tags[k] = keys[cell][k] & tag_mask
    any_tag |= tags[k]
  }

  any_tag != 0
}

// Moves each lane to the start of its log, and notes those whose log is too thick.
inline fn step_down(
  tables: Tables,
  band_starts: [Points],
  tags: Picks,
  lanes: Int,
  edit points: [Int; group_size],
  edit too_thick: u16,
  has_cells: Bool,
) {
  require 0 < lanes <= group_size
  proved require band_starts.size == tables.min_tops_mm.size + 2
  proved require every k in 0..lanes { tags[k] < tables.logs.size and points[k] >= 0 }
  claim every k in 0..lanes {
    has_stepped(
      tables,
      band_starts,
      tags[k],
      k,
      (old points)[k],
      points[k],
      has_bit(old too_thick, k),
      has_bit(too_thick, k),
      has_cells,
    )
  }

  logs = tables.logs[..]
  for k in 0..lanes {
    invariant every j in k..group_size {
      points[j] == (old points)[j] and has_bit(too_thick, j) == has_bit(old too_thick, j)
    }

    log = logs[tags[k]]
    top = min(points[k], band_starts[log.to][k] - 1)
    if has_cells and top < band_starts[log.from][k] { too_thick |= u16(1) << k }
    points[k] = top - log.steps
  }
}
