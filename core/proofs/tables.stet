// What each of the group search's tables holds.

part of tables

proof fn divides_exactly(point: Int, stride: Int, multiplier: Int, power: Int) {
  require 0 <= point < 1 << 15,
    stride > 0,
    0 <= multiplier * stride - power < stride,
    stride << 15 <= power
  claim point * multiplier / power == point / stride

  (cell, excess) = (point / stride, multiplier * stride - power)
  prove 0 <= point * excess < power
  prove cell * stride * power <= point * power
    and (point + 1) * power <= (cell + 1) * stride * power
}

spec fn is_line(line: Line, steps: Int, stride: Stride, keys_at: Int) -> Bool {
  line.cells * stride == steps and line.keys_at == keys_at
}

pub spec fn are_lines(
  lines: [Line; max_lengths],
  bands: Bands,
  stride: Stride,
  line_size: Int,
) -> Bool {
  0 < bands.lengths.size <= max_lengths
    and every line, steps in bands.lengths { is_line(lines[line], steps, stride, line * line_size) }
}

// A zone's offers. There are none past the last zone.
pub spec fn offers_of(bands: Bands, all_zones: [Zone], z: Int) -> [Offer] {
  zone = all_zones.get(z) else return []
  from = bands.starts.get(zone.first_band) else return []
  to = bands.starts.get(zone.last_band + 1) else return []
  if from <= to <= bands.offers.size { bands.offers[from..to] } else { [] }
}

// The highest key of the first offers that have this length.
pub spec fn best_key(bands: Bands, offers: [Offer], steps: Int, count: Int) -> Int {
  require count <= offers.size
  claim result >= -key_limit
  claim result == -key_limit or any i in 0..count {
    offers[i].steps == steps and key_of(offers[i], bands) == result
  }

  claim every i in 0..count {
    offers[i].steps != steps or key_of(offers[i], bands) <= result
  }

  decreases count

  if count <= 0 { return -key_limit }
  earlier = best_key(bands, offers, steps, count - 1)
  if offers[count - 1].steps == steps {
    max(earlier, key_of(offers[count - 1], bands))
  } else {
    earlier
  }
}

pub spec fn zone_key(bands: Bands, all_zones: [Zone], z: Int, line: Int) -> Int {
  steps = bands.lengths.get(line) else return -key_limit
  best_key(bands, offers_of(bands, all_zones, z), steps, offers_of(bands, all_zones, z).size)
}

pub spec fn key_at(keys: [Key], line_size: Int, line: Int, z: Int) -> Int {
  keys.get(line * line_size + z) else -key_limit
}

// Whether the first zones have their keys, and the others have none.
pub spec fn are_keys(keys: [Key], bands: Bands, all_zones: [Zone], count: Int) -> Bool {
  line_size = all_zones.size + window_size
  keys.size == bands.lengths.size * line_size and every line in 0..bands.lengths.size {
    every z in 0..line_size {
      key_at(keys, line_size, line, z)
        == if z < count { zone_key(bands, all_zones, z, line) } else { -key_limit }
    }
  }
}

spec fn has_zone(
  keys: [Key],
  before: [Key],
  bands: Bands,
  offers: [Offer],
  count: Int,
  zone: Int,
  line_size: Int,
) -> Bool {
  keys.size == before.size and count <= offers.size and every line, steps in bands.lengths {
    every z in 0..line_size {
      key_at(keys, line_size, line, z)
        == if z == zone {
          best_key(bands, offers, steps, count)
        } else {
          key_at(before, line_size, line, z)
        }
    }
  }
}

spec fn is_mask(lines: u64, bands: Bands, offers: [Offer], count: Int) -> Bool {
  count <= offers.size and every line in 0..max_lengths {
    has_bit(lines, line)
      == (line < bands.lengths.size
        and best_key(bands, offers, bands.lengths[line], count) != -key_limit)
  }
}

spec fn are_masks(lines_by_zone: [u64], bands: Bands, all_zones: [Zone], count: Int) -> Bool {
  lines_by_zone.size == all_zones.size + window_size and every z, lines in lines_by_zone {
    every line in 0..max_lengths {
      has_bit(lines, line) == (z < count and zone_key(bands, all_zones, z, line) != -key_limit)
    }
  }
}

spec fn union_of(lines_by_zone: [u64], first: Int, count: Int) -> u64 {
  decreases count

  if count <= 0 {
    0
  } else {
    union_of(lines_by_zone, first, count - 1) | (lines_by_zone.get(first + count - 1) else 0)
  }
}

// Whether a mask has every line that some zones have on offer, and no spare one.
pub spec fn has_lines(lines: u64, bands: Bands, all_zones: [Zone], first: Int, count: Int) -> Bool {
  every line in 0..max_lengths {
    if has_bit(lines, line) {
      line < bands.lengths.size
    } else {
      every z in first..first + count { zone_key(bands, all_zones, z, line) == -key_limit }
    }
  }
}

pub spec fn are_on_offer(lines_on_offer: [u64], bands: Bands, all_zones: [Zone]) -> Bool {
  every at, lines in lines_on_offer {
    has_lines(lines, bands, all_zones, at / window_size, at % window_size + 1)
  }
}

spec fn are_first_logs(logs: [Log], bands: Bands) -> Bool {
  0 < logs.size <= bands.spans.size + 1
    and logs[0].steps == 0
    and logs[0].from == 0
    and logs[0].to == bands.min_tops_mm.size + 1
    and every tag in 1..logs.size {
      (log, span) = (logs[tag], bands.spans[bands.spans.size - tag])
      log.steps == span.steps
        and span.first_band <= log.from <= log.to
        and log.to == span.last_band + 1
    }
}

pub spec fn are_logs(logs: [Log], bands: Bands) -> Bool {
  logs.size == bands.spans.size + 1 and are_first_logs(logs, bands)
}

proof fn changes_one_key(
  before: [Key],
  after: [Key],
  height: Int,
  width: Int,
  line: Int,
  zone: Int,
) {
  require 0 <= zone < width, before.size == after.size
  require every at in 0..before.size { at == line * width + zone or after[at] == before[at] }
  claim every y in 0..height {
    every x in 0..width {
      (y == line and x == zone) or key_at(after, width, y, x) == key_at(before, width, y, x)
    }
  }
}

proof fn union_has_the_lines(
  lines_by_zone: [u64],
  bands: Bands,
  all_zones: [Zone],
  first: Int,
  count: Int,
) {
  require are_masks(lines_by_zone, bands, all_zones, all_zones.size)
  require 0 <= first, 0 <= count, first + count <= lines_by_zone.size
  claim has_lines(union_of(lines_by_zone, first, count), bands, all_zones, first, count)
  decreases count

  if count > 0 {
    union_has_the_lines(lines_by_zone, bands, all_zones, first, count - 1)
  }
}

proof fn windows_have_the_lines(
  lines_on_offer: [u64],
  lines_by_zone: [u64],
  bands: Bands,
  all_zones: [Zone],
) {
  require are_masks(lines_by_zone, bands, all_zones, all_zones.size)
  require lines_on_offer.size == window_size * (all_zones.size + 1)
  require every at, lines in lines_on_offer {
    lines == union_of(lines_by_zone, at / window_size, at % window_size + 1)
  }

  claim are_on_offer(lines_on_offer, bands, all_zones)

  prove every at, lines in lines_on_offer {
    has_lines(lines, bands, all_zones, at / window_size, at % window_size + 1)
  } by {
    union_has_the_lines(lines_by_zone, bands, all_zones, at / window_size, at % window_size + 1)
  }
}
