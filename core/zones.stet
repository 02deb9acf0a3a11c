// Lets the group search skip grid points, where every log's length is a multiple of some stride.
//
// The points are taken a stride at a time, as cells, and a log may end in a cell if it may end at
// any of its points. That allows every real plan and a few impossible ones. So if the best plan on
// cells can really be cut, it's the best on the grid too, and ties are settled the same way.
//
// A cell at the edge of a band usually needs only the thicker band's offers. But where the thinner
// one may pay more, the cell needs both. A zone is one band, or such a pair of them.

part proofs/zones

import ./cutting { band_end }
import ./prices { Bands, Offer, is_matched }
import ./staircase { Staircase }

pub const max_stride = 256

pub type Stride = Int where 1 <= it <= max_stride

// A zone has the offers of the bands in first_band..=last_band. It ends with the cell that has
// first_band's last point, but leaves that cell to the pair that follows, if there is one.
pub data Zone { first_band: Size, last_band: Size, has_pair_next: Bool = false }

// Returns the longest stride that leaves the shortest log at least this many cells.
pub fn longest_stride(bands: Bands, min_cells: Int) -> Stride {
  require min_cells > 0

  var divisor = 0
  for steps in bands.lengths { divisor = divisor.gcd(steps) }
  for stride in reverse 2..=min((bands.lengths.first() else 0) / min_cells, max_stride) {
    if divisor % stride == 0 { return stride }
  }

  1
}

// Returns the zones from the thickest to the thinnest.
pub fn zones(bands: Bands, stride: Stride) -> List<Zone> {
  claim are_zones(result, bands, stride)

  var found = List<Zone>()
  for band in 0..bands.size() {
    invariant are_zones_up_to(found, bands, stride, band) and found.size <= 2 * band

    has_pair_next = stride > 1
      and band + 1 < bands.size()
      and may_beat(bands.offers_in(band + 1), bands.offers_in(band))
    found.push(Zone { first_band: band, last_band: band, has_pair_next })
    if has_pair_next { found.push(Zone { first_band: band, last_band: band + 1 }) }
  }

  found
}

// Whether one of the thinner band's offers would win over the thicker's best that's no longer.
fn may_beat(thinner: [Offer], thicker: [Offer]) -> Bool {
  claim result or are_matched(thinner, thicker)

  for offer in thinner {
    count = thicker.partition_point(rival => rival.steps <= offer.steps)
    rival = thicker[..count].last() else return true
    if offer.value > rival.value or (offer.value == rival.value and offer.row < rival.row) {
      return true
    }
  }

  false
}

// Whether a row is passed over, in one of its own bands, for a shorter log that pays the same. A
// plan on cells can't tell whether the search on the grid would have chosen such a row.
internal fn is_ever_matched(bands: Bands, offer: Offer) -> Bool {
  proved require offer.row < bands.spans.size

  span = bands.spans[offer.row]
  for band in Int(span.first_band)..=span.last_band {
    rivals = bands.offers_in(band)
    if rivals.get(rivals.partition_point(rival => rival.value < offer.value)) is some(rival) {
      if rival.value == offer.value and rival.steps < offer.steps { return true }
    }
  }

  false
}
