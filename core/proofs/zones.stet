// Why a cell's zone has every offer that its grid points need.

part of zones

spec fn are_matched(offers: [Offer], rivals: [Offer]) -> Bool {
  every offer in offers { is_matched(rivals, offer.steps, offer.value) }
}

// Whether one band's offers are all matched by another's.
pub spec fn is_no_better(bands: Bands, thinner: Int, thicker: Int) -> Bool {
  opaque

  are_matched(bands.on_offer(thinner), bands.on_offer(thicker))
}

spec fn is_zone(zone: Zone, bands: Bands, stride: Stride) -> Bool {
  band = zone.first_band
  if zone.last_band >= bands.min_tops_mm.size { return false }
  if zone.last_band != band {
    return zone.last_band == band + 1 and stride > 1 and not zone.has_pair_next
  }

  if zone.has_pair_next { return stride > 1 }
  stride == 1 or band + 1 == bands.min_tops_mm.size or is_no_better(bands, band + 1, band)
}

spec fn follows(zone: Zone, before: Zone) -> Bool {
  if before.has_pair_next {
    zone.first_band == before.first_band and zone.last_band == zone.first_band + 1
  } else {
    zone.first_band == before.first_band + 1 and zone.last_band == zone.first_band
  }
}

spec fn are_zones_up_to(zones: [Zone], bands: Bands, stride: Stride, band: Int) -> Bool {
  last = zones.last() else return band == 0
  zones[0].last_band == 0
    and last.first_band == band - 1
    and not last.has_pair_next
    and (every zone in zones { is_zone(zone, bands, stride) })
    and every z in 1..zones.size { follows(zones[z], zones[z - 1]) }
}

pub spec fn are_zones(zones: [Zone], bands: Bands, stride: Stride) -> Bool {
  zones.size <= 2 * bands.min_tops_mm.size
    and are_zones_up_to(zones, bands, stride, bands.min_tops_mm.size)
}

// The first point that's too thin for every row.
pub spec fn salable_points(stairs: Staircase, bands: Bands) -> Int {
  band_end(stairs, bands, bands.min_tops_mm.size - 1)
}

// The cells that some points take up.
pub spec fn cells_for(points: Int, stride: Stride) -> Int { (points + stride - 1) / stride }

// Where a zone would end, if the zones before it hadn't already taken its cells.
pub spec fn own_end(stairs: Staircase, bands: Bands, zone: Zone, stride: Stride) -> Int {
  claim 0 <= result <= cells_for(band_end(stairs, bands, zone.first_band), stride)

  points = band_end(stairs, bands, zone.first_band)
  if zone.has_pair_next and points < salable_points(stairs, bands) {
    points / stride
  } else {
    cells_for(points, stride)
  }
}

// The first cell that's past this many zones.
pub spec fn zones_end(
  stairs: Staircase,
  bands: Bands,
  zones: [Zone],
  stride: Stride,
  count: Int,
) -> Int {
  claim result >= 0
  decreases count

  zone = zones.get(count - 1) else return 0
  max(zones_end(stairs, bands, zones, stride, count - 1), own_end(stairs, bands, zone, stride))
}

// Whether a pair is left without its cell, at a height where logs can end.
pub spec fn is_crowded(
  stairs: Staircase,
  bands: Bands,
  zones: [Zone],
  stride: Stride,
  first_cell: Int,
  z: Int,
) -> Bool {
  zone = zones.get(z) else return false
  zone.has_pair_next
    and first_cell
      <= own_end(stairs, bands, zone, stride)
      < zones_end(stairs, bands, zones, stride, z)
}

// Whether a cell is in a zone. The number after the last zone's stands for all the cells above.
pub spec fn is_in_zone(
  stairs: Staircase,
  bands: Bands,
  zones: [Zone],
  stride: Stride,
  cell: Int,
  z: Int,
) -> Bool {
  0 <= z <= zones.size
    and zones_end(stairs, bands, zones, stride, z) <= cell
    and (z == zones.size or cell < zones_end(stairs, bands, zones, stride, z + 1))
}

pub proof fn zone_ends_rise(
  stairs: Staircase,
  bands: Bands,
  zones: [Zone],
  stride: Stride,
  fewer: Int,
  more: Int,
) {
  require 0 <= fewer <= more <= zones.size
  claim zones_end(stairs, bands, zones, stride, fewer)
    <= zones_end(stairs, bands, zones, stride, more)
  claim zones_end(stairs, bands, zones, stride, more)
    <= cells_for(salable_points(stairs, bands), stride)
  decreases more

  if more > 0 {
    zone_ends_rise(stairs, bands, zones, stride, min(fewer, more - 1), more - 1)
  }
}

// A zone starts after every point of the thicker bands.
pub proof fn starts_past_thicker_bands(
  stairs: Staircase,
  bands: Bands,
  zones: [Zone],
  stride: Stride,
  z: Int,
) {
  spec band = if z < zones.size { zones[z].first_band } else { bands.min_tops_mm.size }

  require are_zones(zones, bands, stride), 0 <= z <= zones.size

  claim zones_end(stairs, bands, zones, stride, z)
    >= cells_for(band_end(stairs, bands, band - 1), stride)

  decreases z

  if z > 0 {
    starts_past_thicker_bands(stairs, bands, zones, stride, z - 1)
  }
}

proof fn matches_chain(bands: Bands, thinnest: Int, middle: Int, thickest: Int) {
  require is_no_better(bands, thinnest, middle), is_no_better(bands, middle, thickest)
  claim is_no_better(bands, thinnest, thickest)
}

// The bands that start and end inside one cell pay no more, or else the stem is crowded.
proof fn passed_bands_are_no_better(
  stairs: Staircase,
  bands: Bands,
  zones: [Zone],
  stride: Stride,
  first_cell: Int,
  z: Int,
  band: Int,
  point: Int,
) {
  spec cell = point / stride

  require are_zones(zones, bands, stride),
    stride > 1,
    0 <= z < zones.size,
    point >= 0,
    cell >= first_cell
  require every each in 0..zones.size {
    not is_crowded(stairs, bands, zones, stride, first_cell, each)
  }

  require band < bands.min_tops_mm.size,
    band_end(stairs, bands, band - 1) <= point < salable_points(stairs, bands)
  require zones[z].first_band == zones[z].last_band, zones[z].first_band <= band
  require zones_end(stairs, bands, zones, stride, z) > cell,
    band_end(stairs, bands, zones[z].first_band - 1) > cell * stride

  claim is_no_better(bands, band, zones[z].first_band)

  decreases zones.size - z

  own = zones[z].first_band
  if own != band {
    cutting.band_ends_rise(stairs, bands, own - 1, own)
    cutting.band_ends_rise(stairs, bands, own, band - 1)
    passed_bands_are_no_better(stairs, bands, zones, stride, first_cell, z + 1, band, point)
    matches_chain(bands, band, own + 1, own)
  }
}

// A point's band is in its cell's zone, or pays no more than one that is.
pub proof fn zone_covers_the_point(
  stairs: Staircase,
  bands: Bands,
  zones: [Zone],
  stride: Stride,
  first_cell: Int,
  z: Int,
  band: Int,
  point: Int,
) {
  spec cell = point / stride

  require are_zones(zones, bands, stride),
    is_in_zone(stairs, bands, zones, stride, cell, z),
    cell >= first_cell
  require every each in 0..zones.size {
    not is_crowded(stairs, bands, zones, stride, first_cell, each)
  }

  require 0 <= band < bands.min_tops_mm.size,
    band_end(stairs, bands, band - 1) <= point < band_end(stairs, bands, band)

  claim z < zones.size and zones[z].first_band <= band
  claim is_no_better(bands, band, min(band, zones[z].last_band))

  starts_past_thicker_bands(stairs, bands, zones, stride, z)
  cutting.band_ends_rise(stairs, bands, band, bands.min_tops_mm.size - 1)
  own = zones[z].first_band
  if own > band { cutting.band_ends_rise(stairs, bands, band, own - 1) }
  if zones[z].last_band < band {
    cutting.band_ends_rise(stairs, bands, own, band - 1)
    passed_bands_are_no_better(stairs, bands, zones, stride, first_cell, z + 1, band, point)
    if zones[z].last_band == own { matches_chain(bands, band, own + 1, own) }
  }
}
