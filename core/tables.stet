// Arranges a price list for the group search, on cells of some stride.

import ./group { max_steps }
import ./prices { Bands, Offer }
import ./zones { Stride, Zone }

// The cells that are worked out together. No log may be shorter than this.
pub const block_size = 8

// The zones that one shuffle can choose from.
pub const window_size = 16

// The lengths that are on offer are a mask of this many bits.
const max_lengths = 64

pub const key_limit = 1 << 30

// A value, shifted left, with a tag in its low bits that's higher for an earlier row. Two of these
// can be added without overflow.
pub type Key = i32 where -key_limit <= it < key_limit

// One length of log. Its key in a zone is at keys_at + zone.
pub data Line { cells: u16 where it >= block_size, keys_at: u32 }

// What's needed to walk back over a log, which has to end in one of the bands in from..to.
pub data Log { steps: u16, from: u32, to: u32 }

// Divides a grid point by the stride, with a multiplication that vectors can do.
pub data Divider {
  stride: Stride,
  multiplier: i32 where 0 < it <= 1 << 16,
  shift: Int where 16 <= it < 32,
}

fn Divider.new(stride: Stride) -> Divider {
  shift = 15 + stride.bit_width()
  Divider { stride, multiplier: i32((1 << shift).ceil_div(stride)), shift }
}

pub inline fn Divider.cell_of(self, point: i32) -> i32 {
  require 0 <= point < 1 << 15

  (point * @multiplier) >> @shift
}

pub data Tables {
  divider: Divider,
  min_tops_mm: List<u16>,
  zones: List<Zone>,

  // The lines are in rising order of length, and any spare ones are never on offer.
  lines: [Line; max_lengths],

  // A key is negative where there's no such offer, as there isn't in the zone after the last.
  keys: List<Key>,

  // The lines that are on offer from a zone to n after it are at window_size * zone + n.
  lines_on_offer: List<u64>,

  // By tag. Tag 0 is for a stem that has no more logs.
  logs: List<Log>,
  tag_mask: i32 where it >= 0,
  value_mask: i32 where 0 <= it < key_limit,

  // The longest stem whose keys are sure to fit.
  max_length: Size,
}

// Returns none for a list that the group search doesn't suit. The stride has to divide every
// length.
pub fn Tables.new(bands: Bands, stride: Stride) -> Tables? {
  shortest = try bands.lengths.first()
  if shortest / stride < block_size or bands.lengths.size > max_lengths { return none }

  row_count = bands.spans.size
  tag_bits = row_count.bit_width()
  var max_length = max_steps
  while (bands.value_limit(max_length) + 1) << tag_bits > key_limit {
    max_length = max_length * 7 / 8
    if max_length < shortest { return none }
  }

  all_zones = zones.zones(bands, stride)
  line_size = all_zones.size + window_size
  var lines = [Line { cells: block_size, keys_at: 0 }; max_lengths]
  for line, steps in bands.lengths {
    lines[line] = Line { cells: u16(steps / stride), keys_at: u32(line * line_size) }
  }

  var keys = List<Key>.filled(bands.lengths.size * line_size, -key_limit)
  var lines_by_zone = List.filled(line_size, u64(0))
  for number, zone in all_zones {
    for offer in bands.offers[bands.starts[zone.first_band]..bands.starts[zone.last_band + 1]] {
      line = bands.lengths.partition_point(steps => steps < offer.steps)
      edit key = keys[line * line_size + number]
      key = max(key, Key((Int(offer.value) << tag_bits) + row_count - offer.row))
      lines_by_zone[number] |= u64(1) << line
    }
  }

  Tables {
    divider: Divider.new(stride),
    min_tops_mm: bands.min_tops_mm,
    zones: all_zones,
    lines,
    keys,
    lines_on_offer: by_window(lines_by_zone),
    logs: logs_by_tag(bands, stride),
    tag_mask: i32((1 << tag_bits) - 1),
    value_mask: i32(key_limit - (1 << tag_bits)),
    max_length,
  }
}

// Returns the cell in which the shortest log can first end.
pub inline fn Tables.first_cell(self) -> u16 { @lines[0].cells }

fn by_window(lines_by_zone: [u64]) -> List<u64> {
  var found = List<u64>()
  for first in 0..=lines_by_zone.size - window_size {
    var so_far = u64(0)
    for lines in lines_by_zone[first..first + window_size] {
      so_far |= lines
      found.push(so_far)
    }
  }

  found
}

// A log that a plan on cells can't vouch for gets no bands, so that it's never found to fit.
fn logs_by_tag(bands: Bands, stride: Stride) -> List<Log> {
  var offered = List<Offer?>.filled(bands.spans.size, none)
  for offer in bands.offers { offered[offer.row] = offer }

  var logs: List<Log> = [Log { steps: 0, from: 0, to: u32(bands.size() + 1) }]
  for row, span in reverse bands.spans {
    is_doubtful = stride > 1 and offered[row] is some(offer) and zones.is_ever_matched(bands, offer)
    to = u32(span.last_band) + 1
    logs.push(Log { steps: span.steps, from: if is_doubtful { to } else { span.first_band }, to })
  }

  logs
}
