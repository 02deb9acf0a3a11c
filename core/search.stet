// Finds the most valuable logs that a stem can give, by dynamic programming up its staircase.
//
// Let best[i] be the most that the wood below grid point i can earn. Either no log ends at i, or
// one does that's on offer at i's diameter:
//
//   best[i] = max(best[i - 1], best[i - offer.steps] + offer.value for each offer)
//
// The staircase is never unpacked. A stem only narrows, so each band of the price list is one run
// of points, and counting bits finds its end. Inside a run the offers don't change, and best never
// falls, so no offer's sum falls either. The best[i - 1] term then only matters at the run's start,
// and a block of points can be worked out at once, with one vector load and add for each offer.
//
// Each sum is a key, which is a value shifted left with the offer's row in its low bits. So the
// same max that finds the best value also records which log to cut.

import ./lane { Lane }
import ./prices { Price }
import ./staircase { Climber, Staircase }

const block_size = 16

// A search with the narrowest keys that can't overflow, since more of them fit in a vector.
// Ordinary price lists get the first.
pub type Search = narrow(SearchWith<i32>) | wide(SearchWith<Int>) | widest(SearchWith<i128>)

// Prepares to search stems of up to max_length steps.
pub fn Search.new(list: [Price], step_cm: u16, max_length: Size) -> Search {
  require step_cm > 0

  // No mix of logs earns more than a whole stem of the kind that pays most for each step.
  var value_limit = i128(0)
  for price in list {
    value_limit = max(value_limit, i128(price.value) * (max_length / price.steps(step_cm) + 1))
  }

  key_limit = (value_limit + 1) << list.size.bit_width()
  if key_limit <= i32.max_value() {
    :narrow(SearchWith<i32>.new(list, step_cm, max_length))
  } else if key_limit <= Int.max_value() {
    :wide(SearchWith<Int>.new(list, step_cm, max_length))
  } else {
    :widest(SearchWith<i128>.new(list, step_cm, max_length))
  }
}

// Replaces `rows` with the price list's row for each of a stem's best logs, from the top down.
pub fn Search.choose(edit self, stairs: Staircase, edit rows: List<Size>) {
  match edit self {
    :narrow(search) => search.choose(stairs, edit rows)
    :wide(search) => search.choose(stairs, edit rows)
    :widest(search) => search.choose(stairs, edit rows)
  }
}

// A log that ends at point i starts at best[i + start_offset].
data KeyedOffer<K: Lane> { start_offset: u16, key: K }

// A block can't advance by more than the shortest log, or it would read its own results.
data KeyedBand<K: Lane> { min_top_mm: u16, advance: u16, offers: List<KeyedOffer<K>> }

// What's needed to walk back over a log. The band is the thinnest that it can be sold in.
data TaggedRow { row: Size, steps: u16, band: Size }

type SearchWith<K: Lane> {
  bands: List<KeyedBand<K>>,

  // A key's low bits are an index into this. Earlier rows have higher tags, so that they win ties.
  tagged_rows: List<TaggedRow>,
  tag_mask: K,
  shortest_log: u16,
  longest_log: u16,

  // The rest is scratch space. `keys` is by point, and `band_ends` has the first point past each
  // band. `best` has the keys without their tags, after longest_log items that stand for points
  // below the butt. Those are so negative that a log that starts there never wins.
  keys: List<K>,
  best: List<K>,
  band_ends: List<Size>,
}

fn SearchWith.new(list: [Price], step_cm: u16, max_length: Size) -> SearchWith<K> {
  bands = prices.bands(list, step_cm)
  tag_bits = list.size.bit_width()
  steps = list.map(price => price.steps(step_cm))
  longest_log = steps.max() else 1

  var tagged_rows = List<TaggedRow>()
  for row in reverse 0..list.size {
    band = bands.partition_point(each => each.min_top_mm > list[row].min_top_mm)
    tagged_rows.push(TaggedRow { row, steps: steps[row], band })
  }

  keyed_bands = bands.map(band => KeyedBand {
    min_top_mm: band.min_top_mm,
    advance: min(band.offers.first()?.steps else block_size, block_size),
    offers: band.offers.map(offer => KeyedOffer {
      start_offset: longest_log - offer.steps,
      key: K.from_wide((i128(offer.value) << tag_bits) + (list.size - 1 - offer.row)),
    }),
  })

  keys = List.filled(max_length + block_size, K.from_wide(0))
  SearchWith {
    bands: keyed_bands,
    tagged_rows,
    tag_mask: K.from_wide((1 << tag_bits) - 1),
    shortest_log: steps.min() else 1,
    longest_log,
    best: List.filled(longest_log, K.lowest()) + keys,
    keys,
    band_ends: List.filled(bands.size, 0),
  }
}

simd fn SearchWith.choose(edit self, stairs: Staircase, edit rows: List<Size>) {
  var climber = Climber.new()
  for index, band in @bands {
    @band_ends[index] = climber.points_at_least(stairs, band.min_top_mm)
  }

  // No log can end below this point, so those items are 0 for every stem.
  var point = Int(@shortest_log), key = K.from_wide(0)
  for index, band in @bands {
    end = @band_ends[index]
    while point < end {
      edit window = @best[point..point + @longest_log + block_size]
      block = best_of_block(window, band.offers, key)
      edit block_keys = @keys[point..point + block_size]
      for k in 0..block_size { block_keys[k] = block[k] }
      edit block_best = window[@longest_log..][..block_size]
      for k in 0..block_size { block_best[k] = block[k].without(@tag_mask) }

      point = min(point + band.advance, end)
      key = @keys[point - 1]
    }
  }

  // A key may have been carried up from where its log ended. The log can then be slid up as far as
  // its diameter allows, which leaves at least as much wood for those below it.
  rows.clear()
  point -= 1
  while key > K.from_wide(0) {
    log = @tagged_rows[key.bits_in(@tag_mask)]
    rows.push(log.row)
    point = min(point, @band_ends[log.band] - 1) - log.steps
    key = @keys[point]
  }
}

// Returns the keys of a block of points, given the key of the point below them. Lanes past the
// band's advance add up leftovers, which is why the sum may wrap. They're overwritten before any
// lane that counts reads them.
inline fn best_of_block<K: Lane>(
  window: [K],
  offers: [KeyedOffer<K>],
  below: K,
) -> [K; block_size] {
  var block = [below; block_size]
  for offer in offers {
    starts = window[offer.start_offset..Int(offer.start_offset) + block_size]
    for k in 0..block_size { block[k] = max(block[k], starts[k].wrapping_sum(offer.key)) }
  }

  block
}
