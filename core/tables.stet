// Arranges a price list for the group search, on cells of some stride.

part proofs/tables

import ./cutting { key_of, unit_for, unit_is_a_shift }
import ./group { max_steps }
import ./prices { Bands, Offer }
import ./zones { Stride, Zone }

// The cells that are worked out together. No log may be shorter than this.
pub const block_size = 8

// The zones that one shuffle can choose from.
pub const window_size = 16

// The lengths that are on offer are a mask of this many bits.
const max_lengths = 64

pub const key_limit = 1 << 30

// A value, shifted left, with a tag in its low bits that's higher for an earlier row. Two of these
// can be added without overflow.
pub type Key = i32 where -key_limit <= it < key_limit

// One length of log. Its key in a zone is at keys_at + zone.
pub data Line { cells: u16 where it >= block_size, keys_at: u32 }

// What's needed to walk back over a log, which has to end in one of the bands in from..to.
pub data Log { steps: u16, from: u32, to: u32 }

// Divides a grid point by the stride, with a multiplication that vectors can do.
pub type Divider {
  pub readonly stride: Stride,
  multiplier: i32 where 0 < it <= 1 << 16,
  shift: Int where 16 <= it < 32,
}
  claim 0 <= @multiplier * @stride - (1 << @shift) < @stride and @stride << 15 <= 1 << @shift

fn Divider.new(stride: Stride) -> Divider {
  claim result.stride == stride

  shift = 15 + stride.bit_width()
  Divider { stride, multiplier: i32((1 << shift).ceil_div(stride)), shift }
}

pub inline fn Divider.cell_of(self, point: i32) -> i32 {
  require 0 <= point < 1 << 15
  claim result == point / @stride

  proof divides_exactly(point, @stride, @multiplier, 1 << @shift)
  (point * @multiplier) >> @shift
}

pub type Tables {
  pub readonly divider: Divider,
  pub readonly min_tops_mm: List<u16>,
  pub readonly zones: List<Zone>,

  // The lines are in rising order of length, and any spare ones are never on offer.
  pub readonly lines: [Line; max_lengths],

  // A key is negative where there's no such offer, as there isn't in the zone after the last.
  pub readonly keys: List<Key>,

  // The lines that are on offer from a zone to n after it are at window_size * zone + n.
  pub readonly lines_on_offer: List<u64>,

  // By tag. Tag 0 is for a stem that has no more logs.
  pub readonly logs: List<Log>,
  pub readonly tag_mask: i32 where it >= 0,
  pub readonly value_mask: i32 where 0 <= it < key_limit,

  // The longest stem whose keys are sure to fit, and the most that it can be worth.
  pub readonly max_length: Size,
  pub readonly value_limit: ProofOnly<i128>,

  // What they were made from.
  pub readonly bands: ProofOnly<Bands>,
}
  claim @min_tops_mm.size > 0 and @zones.size > 0 and @max_length <= max_steps
  claim @lines_on_offer.size == window_size * (@zones.size + 1)
  claim @min_tops_mm == @bands.min_tops_mm and zones.are_zones(@zones, @bands, @divider.stride)
  claim are_lines(@lines, @bands, @divider.stride, @zones.size + window_size)
  claim are_keys(@keys, @bands, @zones, @zones.size)
  claim are_on_offer(@lines_on_offer, @bands, @zones)
  claim are_logs(@logs, @bands)
  claim @tag_mask == unit_for(@bands) - 1 and @value_mask == key_limit - unit_for(@bands)
  claim @bands.is_value_limit(@value_limit, @max_length)
    and (@value_limit + 1) * unit_for(@bands) <= key_limit

// Returns none for a list that the group search doesn't suit, or if the stride doesn't divide every
// length.
pub fn Tables.new(bands: Bands, stride: Stride) -> Tables? {
  claim if result is some(tables) { identical(tables.bands, bands) }

  shortest = try bands.lengths.first()
  if shortest / stride < block_size or bands.lengths.size > max_lengths { return none }
  if bands.size() == 0 or bands.lengths.any(steps => steps % stride != 0) { return none }

  tag_bits = bands.spans.size.bit_width()
  var max_length: Size = max_steps, value_limit = bands.value_limit(max_steps)
  while (value_limit + 1) << tag_bits > key_limit {
    invariant max_length <= max_steps and bands.is_value_limit(value_limit, max_length)
    decreases max_length

    max_length = max_length * 7 / 8
    if max_length < shortest { return none }
    value_limit = bands.value_limit(max_length)
  }

  proof unit_is_a_shift(bands, value_limit + 1)

  all_zones = zones.zones(bands, stride)
  (keys, lines_by_zone) = keys_by_line(bands, all_zones)
  lines_on_offer = by_window(lines_by_zone)
  proof windows_have_the_lines(lines_on_offer, lines_by_zone, bands, all_zones)
  Tables {
    divider: Divider.new(stride),
    min_tops_mm: bands.min_tops_mm,
    lines: lines_of(bands, stride, all_zones.size + window_size),
    zones: all_zones,
    keys,
    lines_on_offer,
    logs: logs_by_tag(bands, stride),
    tag_mask: i32((1 << tag_bits) - 1),
    value_mask: i32(key_limit - (1 << tag_bits)),
    max_length,
    value_limit: proof_only(value_limit),
    bands: proof_only(bands),
  }
}

fn lines_of(bands: Bands, stride: Stride, line_size: Size) -> [Line; max_lengths] {
  require 0 < bands.lengths.size <= max_lengths
  proved require line_size <= 1 << 18
  proved require every steps in bands.lengths {
    steps % stride == 0 and steps / stride >= block_size
  }

  claim are_lines(result, bands, stride, line_size)

  var lines = [Line { cells: block_size, keys_at: 0 }; max_lengths]
  for line, steps in bands.lengths {
    lines[line] = Line { cells: u16(steps / stride), keys_at: u32(line * line_size) }
  }

  lines
}

// Returns the keys, and for each zone a mask of the lines that it has on offer.
fn keys_by_line(bands: Bands, all_zones: [Zone]) -> (List<Key>, List<u64>) {
  require bands.lengths.size <= max_lengths
  proved require all_zones.size <= 1 << 17
    and every offer in bands.offers { key_of(offer, bands) < key_limit }
  proved require every zone in all_zones {
    zone.first_band <= zone.last_band <= zone.first_band + 1
      and zone.last_band < bands.min_tops_mm.size
  }

  claim are_keys(result.0, bands, all_zones, all_zones.size)
  claim are_masks(result.1, bands, all_zones, all_zones.size)

  line_size = all_zones.size + window_size
  var keys = List<Key>.filled(bands.lengths.size * line_size, -key_limit)
  var lines_by_zone = List.filled(line_size, u64(0))
  for number, zone in all_zones {
    invariant are_keys(keys, bands, all_zones, number)
      and are_masks(lines_by_zone, bands, all_zones, number)

    offers = bands.offers[bands.starts[zone.first_band]..bands.starts[zone.last_band + 1]]
    lines_by_zone[number] = add_zone(bands, offers, number, line_size, edit keys)
  }

  (keys, lines_by_zone)
}

// Sets a zone's key in each line that has an offer, and returns a mask of those lines.
inline fn add_zone(
  bands: Bands,
  offers: [Offer],
  zone: Size,
  line_size: Size,
  edit keys: [Key],
) -> u64 {
  spec line_count = bands.lengths.size

  proved require zone < line_size
    and keys.size == line_count * line_size
    and line_count <= max_lengths
  proved require every offer in offers {
    prices.is_offer(offer, bands.list, bands.spans) and key_of(offer, bands) < key_limit
  }

  proved require every line in 0..line_count { key_at(keys, line_size, line, zone) == -key_limit }
  claim is_mask(result, bands, offers, offers.size)
  claim has_zone(keys, old keys, bands, offers, offers.size, zone, line_size)

  (row_count, tag_bits) = (bands.spans.size, bands.spans.size.bit_width())
  var lines = u64(0)
  for done, offer in offers {
    invariant has_zone(keys, old keys, bands, offers, done, zone, line_size)

    line = line_of(bands, offer.steps)
    spec before = keys
    proof unit_is_a_shift(bands, offer.value)
    edit key = keys[line * line_size + zone]
    key = max(key, Key((Int(offer.value) << tag_bits) + row_count - offer.row))
    proof changes_one_key(before, keys, line_count, line_size, line, zone)
    lines |= u64(1) << line
  }

  lines
}

inline fn line_of(bands: Bands, length: u16) -> Size {
  proved require bands.lengths.has(length)
  claim result < bands.lengths.size and bands.lengths[result] == length

  bands.lengths.partition_point(steps => steps < length)
}

// Returns the cell in which the shortest log can first end.
pub inline fn Tables.first_cell(self) -> u16 { @lines[0].cells }

fn by_window(lines_by_zone: [u64]) -> List<u64> {
  require lines_by_zone.size >= window_size
  claim result.size == window_size * (lines_by_zone.size - window_size + 1)
  claim every at, lines in result {
    lines == union_of(lines_by_zone, at / window_size, at % window_size + 1)
  }

  var found = List<u64>()
  for first in 0..lines_by_zone.size - window_size + 1 {
    invariant every at, lines in found {
      lines == union_of(lines_by_zone, at / window_size, at % window_size + 1)
    }

    var so_far = u64(0)
    for n in 0..window_size {
      invariant found.size == window_size * first + n
        and so_far == union_of(lines_by_zone, first, n)

      so_far |= lines_by_zone[first + n]
      found.push(so_far)
    }
  }

  found
}

// A log that a plan on cells can't vouch for gets no bands, so that it's never found to fit.
fn logs_by_tag(bands: Bands, stride: Stride) -> List<Log> {
  claim are_logs(result, bands)

  var offered = List<Offer?>.filled(bands.spans.size, none)
  for offer in bands.offers { offered[offer.row] = offer }

  var logs: List<Log> = [Log { steps: 0, from: 0, to: u32(bands.size() + 1) }]
  prove every each in offered {
    if each is some(offer) { offer.row < bands.spans.size }
  }

  for row, span in reverse bands.spans {
    is_doubtful = stride > 1 and offered[row] is some(offer) and zones.is_ever_matched(bands, offer)
    to = u32(span.last_band) + 1
    logs.push(Log { steps: span.steps, from: if is_doubtful { to } else { span.first_band }, to })
  }

  logs
}
