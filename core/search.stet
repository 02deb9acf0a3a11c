// Finds the most valuable logs that a stem can give, by dynamic programming up its staircase.
//
// Let best[i] be the most that the wood below grid point i can earn. Either no log ends at i, or
// one does that's on offer at i's diameter:
//
//   best[i] = max(best[i - 1], best[i - offer.steps] + offer.value for each offer)
//
// The staircase is never unpacked. A stem only narrows, so each band of the price list is one run
// of points, and counting bits finds its end. Inside a run the offers don't change, and best never
// falls, so no offer's sum falls either. The best[i - 1] term then only matters at the run's start,
// and a block of points can be worked out at once, with one vector load and add for each offer.
//
// Each sum is a key, which is a value shifted left with the offer's row in its low bits. So the
// same max that finds the best value also records which log to cut.

import ./lane { Lane }
import ./prices { Bands }
import ./staircase { Climber, Staircase }

const block_size = 16

// A search with the narrowest keys that can't overflow, since more of them fit in a vector.
// Ordinary price lists get the first.
pub type Search = narrow(SearchWith<i32>) | wide(SearchWith<Int>) | widest(SearchWith<i128>)

// Prepares to search stems of up to max_length steps.
pub fn Search.new(take bands: Bands, max_length: Size) -> Search {
  key_limit = (bands.value_limit(max_length) + 1) << bands.spans.size.bit_width()
  if key_limit <= i32.max_value() {
    :narrow(SearchWith<i32>.new(bands, max_length))
  } else if key_limit <= Int.max_value() {
    :wide(SearchWith<Int>.new(bands, max_length))
  } else {
    :widest(SearchWith<i128>.new(bands, max_length))
  }
}

// Replaces `rows` with the price list's row for each of a stem's best logs, from the top down.
pub fn Search.choose(edit self, stairs: Staircase, edit rows: List<Size>) {
  match edit self {
    :narrow(search) => search.choose(stairs, edit rows)
    :wide(search) => search.choose(stairs, edit rows)
    :widest(search) => search.choose(stairs, edit rows)
  }
}

// A log that ends at point i starts at best[i + start_offset].
data KeyedOffer<K: Lane> { start_offset: u16, key: K }

type SearchWith<K: Lane> {
  bands: Bands,

  // One for each of the bands' offers. A key's low bits are a tag, which counts the rows after its
  // own, so that earlier rows win ties.
  offers: List<KeyedOffer<K>>,
  tag_mask: K,
  shortest_log: u16,
  longest_log: u16,

  // The rest is scratch space. `keys` is by point, and `band_ends` has the first point past each
  // band. `best` has the keys without their tags, after longest_log items that stand for points
  // below the butt. Those are so negative that a log that starts there never wins.
  keys: List<K>,
  best: List<K>,
  band_ends: List<Size>,
}

fn SearchWith.new(take bands: Bands, max_length: Size) -> SearchWith<K> {
  row_count = bands.spans.size
  tag_bits = row_count.bit_width()
  longest_log = bands.lengths.last() else 1
  var best = List.filled(longest_log + max_length + block_size, K.from_wide(0))
  best[..longest_log].fill(K.lowest())
  SearchWith {
    offers: bands.offers.map(offer => KeyedOffer {
      start_offset: longest_log - offer.steps,
      key: K.key(offer.value, tag_bits, row_count - 1 - offer.row),
    }),
    tag_mask: K.from_wide((1 << tag_bits) - 1),
    shortest_log: bands.lengths.first() else 1,
    longest_log,
    keys: List.filled(max_length + block_size, K.from_wide(0)),
    best,
    band_ends: List.filled(bands.size(), 0),
    bands,
  }
}

simd fn SearchWith.choose(edit self, stairs: Staircase, edit rows: List<Size>) {
  var climber = Climber.new()
  for band, min_top_mm in @bands.min_tops_mm {
    @band_ends[band] = climber.points_at_least(stairs, min_top_mm)
  }

  // No log can end below this point, so those items are 0 for every stem.
  var point = Int(@shortest_log), key = K.from_wide(0)
  for band, end in @band_ends {
    if point >= end { continue }
    offers = @offers[@bands.starts[band]..@bands.starts[band + 1]]

    // A block can't advance by more than the shortest log, or it would read its own results.
    advance = min(@bands.offers_in(band).first()?.steps else block_size, block_size)
    while point < end {
      edit window = @best[point..point + @longest_log + block_size]
      block = best_of_block(window, offers, key)
      edit block_keys = @keys[point..point + block_size]
      for k in 0..block_size { block_keys[k] = block[k] }
      edit block_best = window[@longest_log..][..block_size]
      for k in 0..block_size { block_best[k] = block[k].without(@tag_mask) }

      point = min(point + advance, end)
      key = @keys[point - 1]
    }
  }

  // A key may have been carried up from where its log ended. The log can then be slid up as far as
  // its diameter allows, which leaves at least as much wood for those below it.
  rows.clear()
  point -= 1
  while key > K.from_wide(0) {
    row = @bands.spans.size - 1 - key.bits_in(@tag_mask)
    rows.push(row)
    span = @bands.spans[row]
    point = min(point, @band_ends[span.last_band] - 1) - span.steps
    key = @keys[point]
  }
}

// Returns the keys of a block of points, given the key of the point below them. Lanes past the
// band's advance add up leftovers, which is why the sum may wrap. They're overwritten before any
// lane that counts reads them.
inline fn best_of_block<K: Lane>(
  window: [K],
  offers: [KeyedOffer<K>],
  below: K,
) -> [K; block_size] {
  var block = [below; block_size]
  for offer in offers {
    starts = window[offer.start_offset..Int(offer.start_offset) + block_size]
    for k in 0..block_size { block[k] = max(block[k], starts[k].wrapping_sum(offer.key)) }
  }

  block
}
