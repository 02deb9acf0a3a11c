// Why each lane of the vector code works out what the model in cells.stet does.

part of group_search

spec fn fit(stems: [Staircase], tables: Tables) -> Bool {
  stems.size == group_size and every stairs in stems { stairs.top() <= tables.max_length }
}

// Whether the scratch space is right for the cells that are too low for any log to end.
spec fn starts_empty(keys: [Row], best: [Keys], first_cell: Int) -> Bool {
  best.size == block_size + keys.size
    and (every at in 0..block_size {
      every k in 0..group_size { best[at][k] == -key_limit }
    })
    and every cell in 0..min(first_cell, keys.size) {
      every k in 0..group_size { keys[cell][k] == 0 and best[block_size + cell][k] == 0 }
    }
}

spec fn is_padded(zone_ends: [Row], tables: Tables) -> Bool {
  zone_ends.size == tables.zones.size + window_size
    and every z in tables.zones.size..zone_ends.size {
      every k in 0..group_size { zone_ends[z][k] == max_steps + 64 }
    }
}

spec fn has_margins(band_starts: [Points], tables: Tables) -> Bool {
  band_starts.size == tables.min_tops_mm.size + 2 and every k in 0..group_size {
    band_starts[0][k] == 0 and band_starts[band_starts.size - 1][k] == max_steps + 64
  }
}

pub spec fn GroupSearch.is_for(self, tables: Tables) -> Bool {
  has_margins(@band_starts, tables) and is_padded(@zone_ends, tables)
}

spec fn are_band_starts(band_starts: [Points], tables: Tables, stems: [Staircase]) -> Bool {
  stems.size == group_size
    and has_margins(band_starts, tables)
    and every band in 0..tables.min_tops_mm.size + 1 {
      every k in 0..group_size {
        band_starts[band][k] == band_end(stems[k], tables.bands, band - 1)
      }
    }
}

spec fn are_ends(ends: Row, tables: Tables, stems: [Staircase], count: Int) -> Bool {
  stems.size == group_size
    and every k in 0..group_size { ends[k] == zone_end(tables, stems[k], count) }
}

spec fn are_zone_ends(zone_ends: [Row], tables: Tables, stems: [Staircase]) -> Bool {
  stems.size == group_size
    and is_padded(zone_ends, tables)
    and every z in 0..tables.zones.size { are_ends(zone_ends[z], tables, stems, z + 1) }
}

spec fn block_start(tables: Tables, number: Int) -> Int {
  tables.lines[0].cells + block_size * number
}

// Whether every lane is past this many zones by the start of a block.
spec fn is_passed(tables: Tables, stems: [Staircase], count: Int, number: Int) -> Bool {
  0 <= count <= tables.zones.size and every stairs in stems {
    zone_end(tables, stairs, count) <= block_start(tables, number)
  }
}

// Whether no lane leaves a zone before a block.
spec fn is_early(tables: Tables, stems: [Staircase], z: Int, number: Int) -> Bool {
  number == 0 or every stairs in stems {
    zone_end(tables, stairs, z + 1) >= block_start(tables, number)
  }
}

spec fn last_by(reaches: [Reach], count: Int) -> Int {
  require count <= reaches.size
  claim result >= 0 and every number in 0..count { reaches[number].last <= result }
  decreases count

  if count <= 0 { 0 } else { max(last_by(reaches, count - 1), reaches[count - 1].last) }
}

spec fn are_enough(blocks: Int, tables: Tables, stems: [Staircase]) -> Bool {
  (every stairs in stems {
    zone_end(tables, stairs, tables.zones.size) <= block_start(tables, blocks)
  })
    and (blocks == 0 or any stairs in stems {
      zone_end(tables, stairs, tables.zones.size) > block_start(tables, blocks - 1)
    })
}

spec fn are_reaches(reaches: [Reach], tables: Tables, stems: [Staircase]) -> Bool {
  are_enough(reaches.size, tables, stems) and every number, reach in reaches {
    is_passed(tables, stems, reach.first, number)
      and reach.last <= tables.zones.size
      and stay_within(tables, stems, number, last_by(reaches, number + 1))
  }
}

// Whether no lane gets past a zone within a block.
spec fn stay_within(tables: Tables, stems: [Staircase], number: Int, z: Int) -> Bool {
  z >= tables.zones.size or every stairs in stems {
    zone_end(tables, stairs, z + 1) >= block_start(tables, number + 1)
  }
}

proof fn reaches_cover(
  reaches: [Reach],
  earliest_blocks: [Int],
  tables: Tables,
  stems: [Staircase],
) {
  spec kept = reaches[..reaches.size - 1]

  require reaches.size > 0, earliest_blocks.size == tables.zones.size
  require every z, number in earliest_blocks {
    0 <= number < reaches.size and reaches[number].last > z and is_early(tables, stems, z, number)
  }

  claim every number in 0..kept.size {
    stay_within(tables, stems, number, last_by(kept, number + 1))
  }
}

proof fn blocks_have_room(tables: Tables, stems: [Staircase], blocks: Int, length: Int) {
  spec stride = tables.divider.stride

  require blocks >= 0,
    length >= 0,
    are_enough(blocks, tables, stems),
    every stairs in stems { stairs.top() <= length }

  claim blocks == 0 or block_start(tables, blocks) <= length / stride + block_size
  claim every stairs in stems {
    cells.top_point(tables, stairs) / stride < min(block_start(tables, blocks), length / stride + 1)
  }

  claim length / stride <= length

  prove every stairs in stems {
    zone_end(tables, stairs, tables.zones.size) <= length / stride + 1
      and cells.top_point(tables, stairs) / stride
        < min(block_start(tables, blocks), length / stride + 1)
  } by {
    points = zones.salable_points(stairs, tables.bands)
    zones.zone_ends_rise(stairs, tables.bands, tables.zones, stride, 0, tables.zones.size)
    prove points == 0 or zones.cells_for(points, stride) == (points - 1) / stride + 1
  }
}

proof fn block_is_in_reach(
  reaches: [Reach],
  tables: Tables,
  stems: [Staircase],
  first: Int,
  number: Int,
) {
  spec last = last_by(reaches, number + 1)

  require are_reaches(reaches, tables, stems),
    stems.size == group_size,
    0 <= number < reaches.size,
    is_passed(tables, stems, first, number)

  claim every at in 0..block_size {
    every k in 0..group_size {
      first <= zone_of(tables, stems[k], block_start(tables, number) + at) <= last
    }
  }

  claim first <= last

  prove every at in 0..block_size {
    every k in 0..group_size {
      first <= zone_of(tables, stems[k], block_start(tables, number) + at) <= last
    }
  } by {
    cells.zone_is_found(tables, stems[k], block_start(tables, number) + at)
  }

  prove first <= zone_of(tables, stems[0], block_start(tables, number) + 0) <= last
}

spec fn are_keys(keys: Row, tables: Tables, stems: [Staircase], cell: Int) -> Bool {
  stems.size == group_size
    and every k in 0..group_size { keys[k] == cell_key(tables, stems[k], cell) }
}

spec fn are_starts(starts: Keys, tables: Tables, stems: [Staircase], cell: Int) -> Bool {
  stems.size == group_size
    and every k in 0..group_size { starts[k] == start_key(tables, stems[k], cell) }
}

spec fn have_starts(best: [Keys], tables: Tables, stems: [Staircase], count: Int) -> Bool {
  every at in 0..min(block_size + count, best.size) {
    are_starts(best[at], tables, stems, at - block_size)
  }
}

// Whether the scratch space is right for the first cells.
spec fn is_climbed(
  keys: [Row],
  best: [Keys],
  tables: Tables,
  stems: [Staircase],
  count: Int,
) -> Bool {
  have_starts(best, tables, stems, count)
    and every cell in 0..min(count, keys.size) { are_keys(keys[cell], tables, stems, cell) }
}

proof fn starts_right(keys: [Row], best: [Keys], tables: Tables, stems: [Staircase]) {
  spec first_cell = tables.lines[0].cells

  require starts_empty(keys, best, first_cell), stems.size == group_size

  claim is_climbed(keys, best, tables, stems, first_cell)
    and are_keys([0; group_size], tables, stems, first_cell - 1)
}

proof fn masks_split(key: i32, tables: Tables) {
  spec unit = unit_for(tables.bands)

  require 0 <= key < key_limit

  claim key & tables.tag_mask == key % unit and key & tables.value_mask == key / unit * unit

  masks_split_at(key, tables.tag_mask, tables.value_mask, tables.bands.spans.size.bit_width())
}

proof fn masks_split_at(key: i32, tag_mask: i32, value_mask: i32, tag_bits: Int) {
  require 0 <= key < key_limit, 0 <= tag_bits <= 30
  require tag_mask == (1 << tag_bits) - 1, value_mask == key_limit - (1 << tag_bits)
  claim key & tag_mask == key % (1 << tag_bits) and key & value_mask == key - (key & tag_mask)
}

proof fn climbs_a_cell(
  before: Row,
  ending: Row,
  keys: Row,
  starts: Keys,
  tables: Tables,
  stems: [Staircase],
  cell: Int,
) {
  require fit(stems, tables),
    cell >= tables.lines[0].cells,
    are_keys(before, tables, stems, cell - 1)
  require every k in 0..group_size {
    ending[k] == lines_key(tables, stems[k], cell, tables.bands.lengths.size)
      and keys[k] == max(ending[k], before[k])
      and starts[k] == keys[k] & tables.value_mask
  }

  claim are_keys(keys, tables, stems, cell) and are_starts(starts, tables, stems, cell)

  prove every k in 0..group_size {
    keys[k] == cell_key(tables, stems[k], cell) and starts[k] == start_key(tables, stems[k], cell)
  } by {
    cells.keys_fit(tables, stems[k], cell)
    masks_split(keys[k], tables)
  }
}

// Whether all that a block depends on has been worked out.
spec fn can_search(
  tables: Tables,
  zone_ends: [Row],
  best: [Keys],
  cell: Int,
  stems: [Staircase],
) -> Bool {
  fit(stems, tables)
    and are_zone_ends(zone_ends, tables, stems)
    and 0 <= cell <= min(max_steps, best.size - block_size)
    and have_starts(best, tables, stems, cell)
}

// Whether the cells whose zones are in from..to have the best key of the first lines.
spec fn has_tried(
  block: Block,
  tables: Tables,
  stems: [Staircase],
  cell: Int,
  from: Int,
  to: Int,
  lines: Int,
) -> Bool {
  stems.size == group_size and lines <= 64 and every at in 0..block_size {
    every k in 0..group_size {
      not (from <= zone_of(tables, stems[k], cell + at) < to)
        or block[at][k] == lines_key(tables, stems[k], cell + at, lines)
    }
  }
}

spec fn is_right_below(
  block: Block,
  tables: Tables,
  stems: [Staircase],
  cell: Int,
  from: Int,
  to: Int,
) -> Bool {
  has_tried(block, tables, stems, cell, from, to, tables.bands.lengths.size)
}

proof fn ends_tell_zones(
  zone_ends: [Row],
  tables: Tables,
  stems: [Staircase],
  cell: Int,
  count: Int,
) {
  require are_zone_ends(zone_ends, tables, stems),
    0 <= cell <= max_steps,
    0 < count <= zone_ends.size
  claim every at in 0..block_size {
    every k in 0..group_size {
      (zone_ends[count - 1][k] <= cell + at) == (count <= zone_of(tables, stems[k], cell + at))
    }
  }

  prove every at in 0..block_size {
    every k in 0..group_size {
      (zone_ends[count - 1][k] <= cell + at) == (count <= zone_of(tables, stems[k], cell + at))
    }
  } by {
    cells.zone_is_found(tables, stems[k], cell + at)
  }
}

spec fn digit(digits: u32, at: Int) -> Int {
  require 0 <= at < block_size

  (digits >> (4 * at)) & 15
}

// The last of a window's first zones that a lane has entered by a cell.
spec fn last_entered(ends: [Row], k: Int, cell: Int, count: Int) -> Int {
  require 0 <= k < group_size, count <= ends.size + 1
  decreases count

  if count <= 1 { return 0 }
  if ends[count - 2][k] <= cell { count - 1 } else { last_entered(ends, k, cell, count - 1) }
}

spec fn have_entered(digits: [u32; group_size], ends: [Row], cell: Int, count: Int) -> Bool {
  count <= ends.size + 1 and every k in 0..group_size {
    every at in 0..block_size {
      digit(digits[k], at) == last_entered(ends, k, cell + at, count)
    }
  }
}

proof fn enters_its_zone(
  zone_ends: [Row],
  tables: Tables,
  stems: [Staircase],
  cell: Int,
  first: Int,
  at: Int,
  k: Int,
  count: Int,
) {
  spec z = zone_of(tables, stems[k], cell + at)

  require are_zone_ends(zone_ends, tables, stems),
    0 <= cell <= max_steps,
    0 <= at < block_size,
    0 <= k < group_size
  require 0 <= first <= z, 1 <= count <= window_size

  claim last_entered(zone_ends[first..first + window_size - 1], k, cell + at, count)
    == min(z - first, count - 1)

  decreases count

  if count > 1 {
    enters_its_zone(zone_ends, tables, stems, cell, first, at, k, count - 1)
    ends_tell_zones(zone_ends, tables, stems, cell, first + count - 1)
  }
}

spec fn are_digits(
  in_window: Digits,
  tables: Tables,
  stems: [Staircase],
  cell: Int,
  from: Int,
  to: Int,
) -> Bool {
  stems.size == group_size and every at in 0..block_size {
    every k in 0..group_size {
      z = zone_of(tables, stems[k], cell + at)
      not (from <= z < to) or in_window[at][k] & 15 == z - from
    }
  }
}

proof fn digits_tell_zones(
  digits: [u32; group_size],
  in_window: Digits,
  zone_ends: [Row],
  tables: Tables,
  stems: [Staircase],
  cell: Int,
  first: Int,
  last: Int,
) {
  spec count = if last - first >= 8 { window_size } else { 8 }
  spec end = min(last + 1, first + window_size)

  require are_zone_ends(zone_ends, tables, stems),
    0 <= cell <= max_steps,
    0 <= first <= tables.zones.size
  require have_entered(digits, zone_ends[first..first + window_size - 1], cell, count)
  require every at in 0..block_size {
    every k in 0..group_size { in_window[at][k] == digits[k] >> (4 * at) }
  }

  claim are_digits(in_window, tables, stems, cell, first, end)

  prove every at in 0..block_size {
    every k in 0..group_size {
      z = zone_of(tables, stems[k], cell + at)
      not (first <= z < end) or in_window[at][k] & 15 == z - first
    }
  } by {
    enters_its_zone(zone_ends, tables, stems, cell, first, at, k, count)
  }
}

spec fn is_on_offer(lines: u64, tables: Tables, from: Int, to: Int) -> Bool {
  has_lines(lines, tables.bands, tables.zones, from, to - from)
}

proof fn starts_with_no_lines(
  block: Block,
  tables: Tables,
  stems: [Staircase],
  cell: Int,
  from: Int,
  to: Int,
) {
  require stems.size == group_size,
    every at in 0..block_size {
      every k in 0..group_size { block[at][k] == 0 }
    }

  claim has_tried(block, tables, stems, cell, from, to, 0)
}

proof fn lines_rise(tables: Tables, shorter: Int) {
  require shorter >= 0
  claim every line in shorter..tables.bands.lengths.size {
    tables.lines[shorter].cells <= tables.lines[line].cells
  }
}

proof fn lane_skips_lines(tables: Tables, stairs: Staircase, cell: Int, done: Int, count: Int) {
  require stairs.top() <= tables.max_length, 0 <= done <= count <= 64
  require every line in done..count {
    tables.lines[line].cells > cell
      or zone_key(tables.bands, tables.zones, zone_of(tables, stairs, cell), line) == -key_limit
  }

  claim lines_key(tables, stairs, cell, count) == lines_key(tables, stairs, cell, done)
  decreases count

  if done < count {
    lane_skips_lines(tables, stairs, cell, done, count - 1)
    start = cell - tables.lines[count - 1].cells
    if start >= 0 { cells.keys_fit(tables, stairs, start) }
  }
}

// A line that isn't on offer, or is too long to end in the block, changes nothing.
proof fn skips_lines(
  block: Block,
  all_lines: u64,
  tables: Tables,
  stems: [Staircase],
  cell: Int,
  from: Int,
  to: Int,
  done: Int,
  count: Int,
) {
  require fit(stems, tables), is_on_offer(all_lines, tables, from, to), 0 <= done <= count <= 64
  require has_tried(block, tables, stems, cell, from, to, done)
  require every line in done..count {
    not has_bit(all_lines, line) or tables.lines[line].cells >= cell + block_size
  }

  claim has_tried(block, tables, stems, cell, from, to, count)

  prove every at in 0..block_size {
    every k in 0..group_size {
      not (from <= zone_of(tables, stems[k], cell + at) < to)
        or block[at][k] == lines_key(tables, stems[k], cell + at, count)
    }
  } by {
    lane_skips_lines(tables, stems[k], cell + at, done, count)
  }
}

proof fn line_is_in_the_keys(tables: Tables, line: Int, first: Int) {
  spec from = first + tables.lines[line].keys_at

  require 0 <= line < tables.bands.lengths.size, 0 <= first <= tables.zones.size

  claim from + window_size <= tables.keys.size
  claim every n in 0..window_size {
    tables.keys[from + n] == zone_key(tables.bands, tables.zones, first + n, line)
  }
}

proof fn adds_a_line(
  before: Block,
  block: Block,
  best: [Keys],
  window: [Key],
  in_window: Digits,
  tables: Tables,
  stems: [Staircase],
  cell: Int,
  from: Int,
  to: Int,
  line: Int,
) {
  spec start = cell + block_size - tables.lines[line].cells

  require 0 <= line < tables.bands.lengths.size,
    start > 0,
    cell + block_size <= best.size,
    window.size == window_size
  require has_tried(before, tables, stems, cell, from, to, line),
    have_starts(best, tables, stems, cell)
  require are_digits(in_window, tables, stems, cell, from, to)
  require every n in 0..window_size {
    window[n] == zone_key(tables.bands, tables.zones, from + n, line)
  }

  require every at in 0..block_size {
    every k in 0..group_size {
      block[at][k] == max(before[at][k], best[start + at][k] + window[Int(in_window[at][k] & 15)])
    }
  }

  claim has_tried(block, tables, stems, cell, from, to, line + 1)

  prove every at in 0..block_size {
    every k in 0..group_size {
      not (from <= zone_of(tables, stems[k], cell + at) < to)
        or block[at][k] == lines_key(tables, stems[k], cell + at, line + 1)
    }
  } by {
    prove best[start + at][k] == start_key(tables, stems[k], cell + at - tables.lines[line].cells)
  }
}

// Whether every cell that a walk can come to has its key.
spec fn have_keys(keys: [Row], tables: Tables, stems: [Staircase]) -> Bool {
  stems.size == group_size and every k in 0..group_size {
    top = cells.top_point(tables, stems[k]) / tables.divider.stride
    top < keys.size
      and every cell in 0..top + 1 { keys[cell][k] == cell_key(tables, stems[k], cell) }
  }
}

spec fn can_walk(tables: Tables, band_starts: [Points], keys: [Row], stems: [Staircase]) -> Bool {
  fit(stems, tables)
    and are_band_starts(band_starts, tables, stems)
    and have_keys(keys, tables, stems)
}

spec fn have_best_logs(
  picks: [Picks],
  too_thick: u16,
  tables: Tables,
  stems: [Staircase],
  lanes: Int,
) -> Bool {
  (list, step_cm) = (tables.bands.list, tables.bands.step_cm)
  lanes <= min(stems.size, group_size) and are_tags(picks, list.size) and every k in 0..lanes {
    has_bit(too_thick, k)
      or not cells.is_roomy(tables, stems[k])
      or are_best(rows_in(picks, k, list.size), stems[k], [], list, step_cm)
  }
}

spec fn are_walking(
  picks: [Picks],
  points: [Int; group_size],
  too_thick: u16,
  tables: Tables,
  stems: [Staircase],
  lanes: Int,
) -> Bool {
  lanes <= min(stems.size, group_size) and every k in 0..lanes {
    0 <= points[k] <= cells.top_point(tables, stems[k])
      and (points[k] + picks.size <= max_steps or cells.tag_at(tables, stems[k], points[k]) == 0)
      and (has_bit(too_thick, k)
        or cells.is_walked(tables, stems[k], rows_in(picks, k, tables.bands.list.size), points[k]))
  }
}

spec fn are_read(
  tags: Picks,
  points: [Int; group_size],
  tables: Tables,
  stems: [Staircase],
  lanes: Int,
) -> Bool {
  stems.size == group_size and every k in 0..group_size {
    tags[k] == if k < lanes { cells.tag_at(tables, stems[k], points[k]) } else { 0 }
  }
}

spec fn has_stepped(
  tables: Tables,
  band_starts: [Points],
  tag: Int,
  k: Int,
  before: Int,
  after: Int,
  was_thick: Bool,
  is_thick: Bool,
  has_cells: Bool,
) -> Bool {
  require 0 <= k < group_size

  log = tables.logs.get(tag) else return false
  to = band_starts.get(log.to) else return false
  top = min(before, to[k] - 1)
  after == top - log.steps
    and (is_thick
      or (not was_thick
        and (not has_cells or (log.from < band_starts.size and top >= band_starts[log.from][k]))))
}

proof fn starts_walking(points: [Int; group_size], tables: Tables, stems: [Staircase], lanes: Int) {
  require fit(stems, tables), lanes <= group_size
  require every k in 0..group_size { points[k] == cells.top_point(tables, stems[k]) }
  claim are_walking([], points, 0, tables, stems, lanes)
}

proof fn reads_a_tag(keys: [Row], tables: Tables, stems: [Staircase], k: Int, point: Int) {
  spec cell = point / tables.divider.stride

  require fit(stems, tables),
    have_keys(keys, tables, stems),
    0 <= k < group_size,
    0 <= point <= cells.top_point(tables, stems[k])

  claim 0 <= cell < keys.size
    and keys[cell][k] & tables.tag_mask == cells.tag_at(tables, stems[k], point)

  prove 0 <= cell <= cells.top_point(tables, stems[k]) / tables.divider.stride
  cells.keys_fit(tables, stems[k], cell)
  masks_split(keys[cell][k], tables)
}

proof fn tags_name_logs(
  tags: Picks,
  points: [Int; group_size],
  tables: Tables,
  stems: [Staircase],
  lanes: Int,
) {
  require fit(stems, tables),
    lanes <= group_size,
    are_read(tags, points, tables, stems, lanes),
    every k in 0..lanes { points[k] >= 0 }
  claim every k in 0..group_size { tags[k] <= tables.bands.list.size }

  prove every k in 0..group_size { tags[k] <= tables.bands.list.size } by {
    cells.walks_a_log(tables, stems[k], [], points[k])
  }
}

proof fn walks_a_round(
  above: [Picks],
  tags: Picks,
  before: [Int; group_size],
  points: [Int; group_size],
  were_thick: u16,
  too_thick: u16,
  band_starts: [Points],
  tables: Tables,
  stems: [Staircase],
  lanes: Int,
) {
  spec row_count = tables.bands.list.size

  require fit(stems, tables), are_band_starts(band_starts, tables, stems), lanes >= 0
  require are_walking(above, before, were_thick, tables, stems, lanes),
    are_read(tags, before, tables, stems, lanes)
  require every k in 0..lanes {
    has_stepped(
      tables,
      band_starts,
      tags[k],
      k,
      before[k],
      points[k],
      has_bit(were_thick, k),
      has_bit(too_thick, k),
      tables.divider.stride > 1,
    )
  }

  claim are_walking(above + [tags], points, too_thick, tables, stems, lanes)

  prove every k in 0..lanes {
    0 <= points[k] <= before[k]
      and (tags[k] == 0) == (points[k] == before[k])
      and (has_bit(too_thick, k)
        or cells.is_walked(tables, stems[k], rows_in(above + [tags], k, row_count), points[k]))
  } by {
    if tags[k] != 0 {
      cells.walks_a_log(tables, stems[k], rows_in(above, k, row_count), before[k])
    }
  }
}

proof fn walk_is_over(
  picks: [Picks],
  points: [Int; group_size],
  too_thick: u16,
  tables: Tables,
  stems: [Staircase],
  lanes: Int,
) {
  spec bands = tables.bands

  require fit(stems, tables),
    are_tags(picks, bands.list.size),
    are_walking(picks, points, too_thick, tables, stems, lanes)
  require every k in 0..lanes { cells.tag_at(tables, stems[k], points[k]) == 0 }

  claim have_best_logs(picks, too_thick, tables, stems, lanes)

  prove every k in 0..lanes {
    has_bit(too_thick, k)
      or not cells.is_roomy(tables, stems[k])
      or are_best(rows_in(picks, k, bands.list.size), stems[k], [], bands.list, bands.step_cm)
  } by {
    cells.finished_walk_is_best(tables, stems[k], rows_in(picks, k, bands.list.size), points[k])
  }
}

proof fn rows_follow_tags(
  picks: [Picks],
  before: [Picks],
  k: Int,
  row_count: Int,
  is_dropped: Bool,
) {
  require 0 <= k < group_size, row_count <= Size.max_items(), picks.size == before.size
  require every i in 0..picks.size {
    picks[i][k] == if is_dropped { 0 } else { before[i][k] }
  }

  claim rows_in(picks, k, row_count) == if is_dropped { [] } else { rows_in(before, k, row_count) }
  decreases picks.size

  if picks.size > 0 {
    rows_follow_tags(picks[..picks.size - 1], before[..picks.size - 1], k, row_count, is_dropped)
  }
}
