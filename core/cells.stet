// One lane of the group search, as a model that isn't built, and why the best plan on cells is the
// best on the grid if it can be cut.

import ./cutting { band_end, best_for, room_under, key_of, unit_for, worth }
import ./prices { Offer }
import ./staircase { Staircase }
import ./tables { Tables, key_limit, offers_of, zone_key }
import ./zones { salable_points }

// The first cell that's past this many zones.
pub spec fn zone_end(tables: Tables, stairs: Staircase, count: Int) -> Int {
  zones.zones_end(stairs, tables.bands, tables.zones, tables.divider.stride, count)
}

pub spec fn is_crowded(tables: Tables, stairs: Staircase, z: Int) -> Bool {
  zones.is_crowded(
    stairs,
    tables.bands,
    tables.zones,
    tables.divider.stride,
    tables.lines[0].cells,
    z,
  )
}

pub spec fn is_roomy(tables: Tables, stairs: Staircase) -> Bool {
  every z in 0..tables.zones.size { not is_crowded(tables, stairs, z) }
}

// How many of the first zones end at or below a cell.
spec fn zones_passed(tables: Tables, stairs: Staircase, cell: Int, count: Int) -> Int {
  claim 0 <= result <= max(count, 0)
  decreases count

  if count <= 0 { return 0 }
  if zone_end(tables, stairs, count) <= cell {
    count
  } else {
    zones_passed(tables, stairs, cell, count - 1)
  }
}

pub spec fn zone_of(tables: Tables, stairs: Staircase, cell: Int) -> Int {
  opaque

  claim 0 <= result <= tables.zones.size

  zones_passed(tables, stairs, cell, tables.zones.size)
}

// The best key of a log that ends in a cell or below it.
pub spec fn cell_key(tables: Tables, stairs: Staircase, cell: Int) -> Int {
  opaque

  claim result >= 0
  decreases (max(cell, 0), 66)

  if cell < tables.lines[0].cells { return 0 }
  max(
    cell_key(tables, stairs, cell - 1),
    lines_key(tables, stairs, cell, tables.bands.lengths.size),
  )
}

// The best key of a log that ends in a cell, and has one of the first lengths.
pub spec fn lines_key(tables: Tables, stairs: Staircase, cell: Int, count: Int) -> Int {
  opaque

  require count <= 64
  claim result >= 0
  decreases (max(cell, 0), max(count, 0))

  if count <= 0 { return 0 }
  others = lines_key(tables, stairs, cell, count - 1)
  start = cell - tables.lines[count - 1].cells
  if start < 0 { return others }
  below = cell_key(tables, stairs, start) / unit_for(tables.bands) * unit_for(tables.bands)
  max(
    others,
    below + zone_key(tables.bands, tables.zones, zone_of(tables, stairs, cell), count - 1),
  )
}

// The most that the wood up to a cell can earn.
pub spec fn cell_value(tables: Tables, stairs: Staircase, cell: Int) -> Int {
  claim result >= 0

  cell_key(tables, stairs, cell) / unit_for(tables.bands)
}

// A cell's key without its tag.
pub spec fn start_key(tables: Tables, stairs: Staircase, cell: Int) -> Int {
  if cell < 0 { -key_limit } else { cell_value(tables, stairs, cell) * unit_for(tables.bands) }
}

proof fn passes_in_order(tables: Tables, stairs: Staircase, cell: Int, count: Int) {
  require cell >= 0, 0 <= count <= tables.zones.size
  claim every n in 0..count + 1 {
    (n <= zones_passed(tables, stairs, cell, count)) == (zone_end(tables, stairs, n) <= cell)
  }

  decreases count

  if count > 0 { passes_in_order(tables, stairs, cell, count - 1) }
}

pub proof fn zone_is_found(tables: Tables, stairs: Staircase, cell: Int) {
  require cell >= 0
  claim every n in 0..tables.zones.size + 1 {
    (n <= zone_of(tables, stairs, cell)) == (zone_end(tables, stairs, n) <= cell)
  }

  claim zones.is_in_zone(
    stairs,
    tables.bands,
    tables.zones,
    tables.divider.stride,
    cell,
    zone_of(tables, stairs, cell),
  )

  passes_in_order(tables, stairs, cell, tables.zones.size)
}

proof fn offers_of_a_zone(tables: Tables, z: Int) {
  spec bands = tables.bands
  spec zone = tables.zones[z]

  require 0 <= z < tables.zones.size

  claim zone.first_band <= zone.last_band <= zone.first_band + 1
    and zone.last_band < bands.min_tops_mm.size
  claim offers_of(bands, tables.zones, z)
    == bands.on_offer(zone.first_band)
      + if zone.last_band > zone.first_band { bands.on_offer(zone.last_band) } else { [] }

  prices.offers_are_right(bands, zone.first_band)
  prices.offers_are_right(bands, zone.last_band)
}

// Whether a key is 0, or names a log that can end by a cell, on top of wood that's worth the rest.
spec fn is_attainable(key: Int, tables: Tables, stairs: Staircase, cell: Int) -> Bool {
  opaque

  if key <= 0 { return key == 0 }
  (bands, stride, unit) = (tables.bands, tables.divider.stride, unit_for(tables.bands))
  row = bands.spans.size - key % unit
  span = bands.spans.get(row) else return false
  end = min(cell, (band_end(stairs, bands, span.last_band) - 1) / stride)
  span.steps % stride == 0
    and 0 < span.steps / stride <= end
    and (stride > 1 or end >= band_end(stairs, bands, span.first_band - 1))
    and key / unit <= cell_value(tables, stairs, end - span.steps / stride) + bands.list[row].value
}

// Whether a key's value is no more than the list's best rate pays for the wood up to a cell.
spec fn is_modest(key: Int, tables: Tables, cell: Int) -> Bool {
  opaque

  value = key / unit_for(tables.bands)
  steps = min(cell * tables.divider.stride, tables.max_length)
  key >= 0 and (value == 0 or value * tables.max_length < (tables.value_limit + 1) * steps)
}

proof fn modest_keys_fit(key: Int, tables: Tables, cell: Int) {
  require is_modest(key, tables, cell)
  claim key < key_limit and key / unit_for(tables.bands) * unit_for(tables.bands) <= key
}

proof fn rates_add(
  below: Int,
  value: Int,
  length: Int,
  rate: Int,
  start: Int,
  steps: Int,
  end: Int,
  total: Int,
) {
  require rate > 0, length >= 0, start >= 0, start + steps <= end, total <= below + value
  require below == 0 or below * length < rate * min(start, length)
  require value * length < rate * steps
  claim total * length < rate * end
}

proof fn attainable_keys_are_modest(key: Int, tables: Tables, stairs: Staircase, cell: Int) {
  require is_attainable(key, tables, stairs, cell), stairs.top() <= tables.max_length
  require every lower in 0..cell { is_modest(cell_key(tables, stairs, lower), tables, lower) }
  claim is_modest(key, tables, cell)

  if key > 0 {
    (bands, stride, length) = (tables.bands, tables.divider.stride, tables.max_length)
    row = bands.spans.size - key % unit_for(bands)
    span = bands.spans[row]
    end = min(cell, (band_end(stairs, bands, span.last_band) - 1) / stride)
    start = end - span.steps / stride
    unfold is_modest(cell_key(tables, stairs, start), tables, start)
    cutting.row_is_within_the_rate(bands, row, tables.value_limit, length)
    rates_add(
      cell_value(tables, stairs, start),
      bands.list[row].value,
      length,
      tables.value_limit + 1,
      start * stride,
      span.steps,
      min(cell * stride, length),
      key / unit_for(bands),
    )
  }
}

proof fn offer_is_attainable(
  tables: Tables,
  stairs: Staircase,
  cell: Int,
  offer: Offer,
  cells: Int,
) {
  spec z = zone_of(tables, stairs, cell)
  spec key = start_key(tables, stairs, cell - cells) + key_of(offer, tables.bands)

  require 0 < cells <= cell, offer.steps == cells * tables.divider.stride
  require offers_of(tables.bands, tables.zones, z).has(offer)

  claim is_attainable(key, tables, stairs, cell)
  claim key >= 0
    and key / unit_for(tables.bands) == cell_value(tables, stairs, cell - cells) + offer.value

  (bands, stride, zone) = (tables.bands, tables.divider.stride, tables.zones[z])
  offers_of_a_zone(tables, z)
  prices.offers_are_right(bands, zone.first_band)
  prices.offers_are_right(bands, zone.last_band)
  prove prices.is_offer(offer, bands.list, bands.spans)
  span = bands.spans[offer.row]
  value = cell_value(tables, stairs, cell - cells) + offer.value
  prove key == value * unit_for(bands) + bands.spans.size - offer.row
  cutting.key_parts(value, bands.spans.size - offer.row, unit_for(bands))
  zone_is_found(tables, stairs, cell)
  cutting.band_ends_rise(stairs, bands, zone.first_band, span.last_band)
  prove cell < zones.cells_for(band_end(stairs, bands, zone.first_band), stride)
  prove cell * stride < band_end(stairs, bands, span.last_band)
  prove cell <= (band_end(stairs, bands, span.last_band) - 1) / stride
  prove span.steps % stride == 0 and span.steps / stride == cells
  if stride == 1 {
    zones.starts_past_thicker_bands(stairs, bands, tables.zones, stride, z)
    cutting.band_ends_rise(stairs, bands, span.first_band - 1, zone.first_band - 1)
  }
}

proof fn lines_are_attainable(tables: Tables, stairs: Staircase, cell: Int, count: Int) {
  require 0 <= count <= tables.bands.lengths.size
  require every lower in 0..cell { is_modest(cell_key(tables, stairs, lower), tables, lower) }
  claim is_attainable(lines_key(tables, stairs, cell, count), tables, stairs, cell)
  decreases count

  if count > 0 {
    lines_are_attainable(tables, stairs, cell, count - 1)
    (bands, z, cells) = (tables.bands, zone_of(tables, stairs, cell), tables.lines[count - 1].cells)
    if cells <= cell {
      modest_keys_fit(cell_key(tables, stairs, cell - cells), tables, cell - cells)
      key = zone_key(bands, tables.zones, z, count - 1)
      if offers_of(bands, tables.zones, z).first_where(
        offer => offer.steps == bands.lengths[count - 1] and key_of(offer, bands) == key
      ) is some(offer) {
        offer_is_attainable(tables, stairs, cell, offer, cells)
      }
    }
  }
}

proof fn keys_are_attainable(tables: Tables, stairs: Staircase, cell: Int) {
  require stairs.top() <= tables.max_length, cell >= -1
  claim is_attainable(cell_key(tables, stairs, cell), tables, stairs, cell)
  claim every lower in 0..cell + 1 { is_modest(cell_key(tables, stairs, lower), tables, lower) }
  decreases cell + 1

  unfold cell_key(tables, stairs, cell)
  if cell >= 0 {
    keys_are_attainable(tables, stairs, cell - 1)
    lines_are_attainable(tables, stairs, cell, tables.bands.lengths.size)
    attainable_keys_are_modest(cell_key(tables, stairs, cell), tables, stairs, cell)
  }
}

// No key of a stem that the tables allow can overflow.
pub proof fn keys_fit(tables: Tables, stairs: Staircase, cell: Int) {
  require stairs.top() <= tables.max_length, cell >= 0
  claim 0 <= start_key(tables, stairs, cell) <= cell_key(tables, stairs, cell) < key_limit

  keys_are_attainable(tables, stairs, cell)
  modest_keys_fit(cell_key(tables, stairs, cell), tables, cell)
}

pub proof fn lines_only_add(tables: Tables, stairs: Staircase, cell: Int, fewer: Int, more: Int) {
  require 0 <= fewer <= more <= 64
  claim lines_key(tables, stairs, cell, fewer) <= lines_key(tables, stairs, cell, more)
  decreases more

  if fewer < more { lines_only_add(tables, stairs, cell, fewer, more - 1) }
}

// A cell is worth at least any log of its zone that ends there, and the wood below that.
proof fn no_offer_beats_a_cell(tables: Tables, stairs: Staircase, point: Int, offer: Offer) {
  spec stride = tables.divider.stride
  spec cell = point / stride

  require offer.steps <= point, prices.is_offer(offer, tables.bands.list, tables.bands.spans)
  require offers_of(tables.bands, tables.zones, zone_of(tables, stairs, cell)).has(offer)

  claim offer.value + cell_value(tables, stairs, (point - offer.steps) / stride)
    <= cell_value(tables, stairs, cell)

  bands = tables.bands
  prove bands.lengths.has(bands.spans[offer.row].steps)
  line = bands.lengths.find(offer.steps) else 0
  cells = tables.lines[line].cells
  prove tables.lines[0].cells <= cells <= cell and (point - offer.steps) / stride == cell - cells
  offer_is_attainable(tables, stairs, cell, offer, cells)
  key = start_key(tables, stairs, cell - cells) + key_of(offer, bands)
  lines_only_add(tables, stairs, cell, line + 1, bands.lengths.size)
  cutting.higher_key_is_worth_as_much(key, cell_key(tables, stairs, cell), unit_for(bands))
}

proof fn band_is_bounded(tables: Tables, stairs: Staircase, band: Int, point: Int, offer: Offer) {
  spec bands = tables.bands
  spec stride = tables.divider.stride

  require is_roomy(tables, stairs), 0 <= band < bands.min_tops_mm.size
  require band_end(stairs, bands, band - 1) <= point < band_end(stairs, bands, band)
  require bands.on_offer(band).has(offer), offer.steps <= point
  require every lower in 0..point {
    best_for(stairs, [], bands, lower) <= cell_value(tables, stairs, lower / stride)
  }

  claim offer.value + best_for(stairs, [], bands, point - offer.steps)
    <= cell_value(tables, stairs, point / stride)

  prices.offers_are_right(bands, band)
  prove bands.lengths.has(bands.spans[offer.row].steps)
  z = zone_of(tables, stairs, point / stride)
  zone_is_found(tables, stairs, point / stride)
  zones.zone_covers_the_point(
    stairs,
    bands,
    tables.zones,
    stride,
    tables.lines[0].cells,
    z,
    band,
    point,
  )
  own = min(band, tables.zones[z].last_band)
  offers_of_a_zone(tables, z)
  if bands.on_offer(own)
        .first_where(rival => rival.steps <= offer.steps and rival.value >= offer.value)
      is some(rival) {
    no_offer_beats_a_cell(tables, stairs, point, rival)
    cutting.more_wood_is_no_worse(
      stairs,
      [],
      bands.list,
      bands.step_cm,
      point - offer.steps,
      point - rival.steps,
    )
  }
}

proof fn point_is_bounded(tables: Tables, stairs: Staircase, band: Int, point: Int) {
  spec bands = tables.bands
  spec stride = tables.divider.stride

  require is_roomy(tables, stairs),
    0 <= band < bands.min_tops_mm.size,
    0 < point < band_end(stairs, bands, band)
  require every lower in 0..point {
    best_for(stairs, [], bands, lower) <= cell_value(tables, stairs, lower / stride)
  }

  claim best_for(stairs, [], bands, point) <= cell_value(tables, stairs, point / stride)

  decreases band

  if point < band_end(stairs, bands, band - 1) {
    point_is_bounded(tables, stairs, band - 1, point)
  } else {
    bound = cell_value(tables, stairs, point / stride)
    prove every offer in bands.on_offer(band) {
      offer.steps > point or offer.value + best_for(stairs, [], bands, point - offer.steps) <= bound
    } by {
      band_is_bounded(tables, stairs, band, point, offer)
    }

    cutting.offers_are_enough(stairs, bands, band, point, bound)
  }
}

// Cells allow every real plan, so none on the grid is worth more.
proof fn cells_bound_the_grid(tables: Tables, stairs: Staircase, point: Int) {
  require is_roomy(tables, stairs), 0 <= point <= top_point(tables, stairs)
  claim every lower in 0..point + 1 {
    best_for(stairs, [], tables.bands, lower)
      <= cell_value(tables, stairs, lower / tables.divider.stride)
  }

  decreases point

  if point > 0 {
    cells_bound_the_grid(tables, stairs, point - 1)
    point_is_bounded(tables, stairs, tables.bands.min_tops_mm.size - 1, point)
  }
}

// Where the walk back starts.
pub spec fn top_point(tables: Tables, stairs: Staircase) -> Int {
  max(salable_points(stairs, tables.bands) - 1, 0)
}

pub spec fn tag_at(tables: Tables, stairs: Staircase, point: Int) -> Int {
  cell_key(tables, stairs, point / tables.divider.stride) % unit_for(tables.bands)
}

// Whether some rows fit above a point, and with the cells below are worth as much as the whole
// stem's.
pub spec fn is_walked(tables: Tables, stairs: Staircase, rows: [Size], point: Int) -> Bool {
  opaque

  (bands, stride) = (tables.bands, tables.divider.stride)
  0 <= point <= room_under(stairs, [], bands.list, bands.step_cm, rows)
    and worth(bands.list, rows) + cell_value(tables, stairs, point / stride)
      >= cell_value(tables, stairs, top_point(tables, stairs) / stride)
}

// Where the log that a point's tag names ends, once it's slid up as far as it will go.
pub spec fn log_top(tables: Tables, stairs: Staircase, point: Int) -> Int {
  log = tables.logs.get(tag_at(tables, stairs, point)) else return point
  min(point, band_end(stairs, tables.bands, log.to - 1) - 1)
}

pub proof fn walks_a_log(tables: Tables, stairs: Staircase, rows: [Size], point: Int) {
  spec bands = tables.bands
  spec tag = tag_at(tables, stairs, point)
  spec log = tables.logs[tag]
  spec top = log_top(tables, stairs, point)

  require stairs.top() <= tables.max_length, point >= 0, tag != 0

  claim 0 < tag <= bands.spans.size and 0 <= top - log.steps < point
  claim if is_walked(tables, stairs, rows, point)
      and (tables.divider.stride == 1 or top >= band_end(stairs, bands, log.from - 1)) {
    is_walked(tables, stairs, rows + [bands.spans.size - tag], top - log.steps)
  }

  stride = tables.divider.stride
  keys_are_attainable(tables, stairs, point / stride)
  row = bands.spans.size - tag
  span = bands.spans[row]
  last = band_end(stairs, bands, span.last_band) - 1
  prove top == min(point, last) and log.steps == span.steps and last > 0
  prove top / stride == min(point / stride, last / stride)
  prove top >= span.steps
  prove (top - span.steps) / stride == top / stride - span.steps / stride
  if is_walked(tables, stairs, rows, point)
      and (stride == 1 or top >= band_end(stairs, bands, log.from - 1)) {
    cutting.band_ends_rise(stairs, bands, span.first_band - 1, log.from - 1)
    cutting.ends_in_its_bands(stairs, [], bands, row, top)
    cutting.one_more_log(stairs, [], bands.list, bands.step_cm, rows, row, top)
  }
}

// A walk that runs out of logs has found the best plan on the grid.
pub proof fn finished_walk_is_best(tables: Tables, stairs: Staircase, rows: [Size], point: Int) {
  require stairs.top() <= tables.max_length, is_roomy(tables, stairs)
  require is_walked(tables, stairs, rows, point), tag_at(tables, stairs, point) == 0
  claim cutting.are_best(rows, stairs, [], tables.bands.list, tables.bands.step_cm)

  cell = point / tables.divider.stride
  keys_are_attainable(tables, stairs, cell)
  cells_bound_the_grid(tables, stairs, top_point(tables, stairs))
  cutting.nothing_past_the_bands(stairs, [], tables.bands, top_point(tables, stairs), stairs.top())
  cutting.reaching_the_bound_is_best(stairs, [], tables.bands.list, tables.bands.step_cm, rows)
}
