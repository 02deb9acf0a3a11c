// Finds the most valuable logs that a stem can give, by dynamic programming up its staircase.
//
// Let best[i] be the most that the wood below grid point i can earn. Either no log ends at i, or
// one does that's on offer at i's diameter:
//
//   best[i] = max(best[i - 1], best[i - offer.steps] + offer.value for each offer)
//
// The staircase is never unpacked. A stem only narrows, so each band of the price list is one run
// of points, and counting bits finds its end. Inside a run the offers don't change, and best never
// falls, so no offer's sum falls either. The best[i - 1] term then only matters at the run's start,
// and a block of points can be worked out at once, with one vector load and add for each offer.
//
// Each sum is a key, which is a value shifted left with a tag for the offer's row in its low bits.
// So the same max that finds the best value also records which log to cut.
//
// Every stem takes the same climb and walk back. graded_search.stet has what flaws change in them.

part graded_search, proofs/search, proofs/graded_search

import ./cutting {
  are_best, band_end, best_for, highest_clear, key_of, room_under, unit_for, unit_is_a_shift, worth,
}
import ./floors { Floors, clear_above_the_floor }
import ./grades { Flaw }
import ./lane { Lane }
import ./overflow { too_large }
import ./prices { Bands, Offer, Price, Span, StepCm, Steps }
import ./staircase { Climber, Staircase }

const block_size = 16

// A search with the narrowest keys that can't overflow, since more of them fit in a vector.
// Ordinary price lists get the first.
pub type Search = narrow(SearchWith<i32>) | wide(SearchWith<Int>) | widest(SearchWith<i128>)

spec fn Search.bands(self) -> Bands {
  match self {
    :narrow(search) => search.bands
    :wide(search) => search.bands
    :widest(search) => search.bands
  }
}

pub spec fn Search.list(self) -> [Price] { @bands().list }
pub spec fn Search.step_cm(self) -> StepCm { @bands().step_cm }

pub spec fn Search.max_length(self) -> Int {
  match self {
    :narrow(search) => search.max_length
    :wide(search) => search.max_length
    :widest(search) => search.max_length
  }
}

pub spec fn Search.is_for(self, list: [Price], step_cm: StepCm, max_length: Int) -> Bool {
  @list() == list and @step_cm() == step_cm and @max_length() == max_length
}

// Prepares to search stems of up to max_length steps.
pub fn Search.new(take bands: Bands, max_length: Size) -> Search {
  claim result.is_for((old bands).list, (old bands).step_cm, max_length)

  value_limit = bands.value_limit(max_length)
  unit = i128(1) << bands.spans.size.bit_width()
  key_limit = (value_limit + 1).checked_mul(unit) else too_large()
  if key_limit <= i32.max_value() {
    :narrow(SearchWith<i32>.new(bands, max_length, proof_only(value_limit)))
  } else if key_limit <= Int.max_value() {
    :wide(SearchWith<Int>.new(bands, max_length, proof_only(value_limit)))
  } else {
    :widest(SearchWith<i128>.new(bands, max_length, proof_only(value_limit)))
  }
}

// Replaces `rows` with the price list's row for each of a stem's best logs, from the top down.
internal fn Search.choose(edit self, stairs: Staircase, flaws: [Flaw], edit rows: List<Size>) {
  proved require stairs.top() <= @max_length() and grades.are_sorted_in_stem(flaws)
  claim are_best(rows, stairs, flaws, @list(), @step_cm())
  claim @is_for((old self).list(), (old self).step_cm(), (old self).max_length())

  match edit self {
    :narrow(search) => search.choose(stairs, flaws, edit rows)
    :wide(search) => search.choose(stairs, flaws, edit rows)
    :widest(search) => search.choose(stairs, flaws, edit rows)
  }
}

// A log that ends at point i starts at best[i + start_offset].
data KeyedOffer<K: Lane> { start_offset: u16, key: K }

type SearchWith<K: Lane> {
  bands: Bands,

  // One for each of the bands' offers. The keys are the same as the group search's.
  offers: List<KeyedOffer<K>>,
  tag_mask: K,
  shortest_log: Steps,
  longest_log: u16,

  // Each band's offers for a stem with flaws. It's empty until the first of those.
  graded: List<List<GradedOffer<K>>> = [],

  // The rest is scratch space. `keys` is by point, and `band_ends` has the first point past each
  // band. `best` has the keys without their tags, after longest_log items that stand for points
  // below the butt. Those are so negative that a log that starts there never wins.
  keys: List<K>,
  best: List<K>,
  band_ends: List<Size>,

  max_length: ProofOnly<Size>,
  value_limit: ProofOnly<i128>,
}
  claim @offers.size == @bands.offers.size and @band_ends.size == @bands.min_tops_mm.size
  claim @keys.size == @max_length + block_size and @best.size == @longest_log + @keys.size
  claim @shortest_log > 0
    and every steps in @bands.lengths { @shortest_log <= steps <= @longest_log }
  claim @tag_mask.wide() == unit_for(@bands) - 1
  claim has_room<K>(@bands, @max_length, @value_limit)
  claim every i, offer in @bands.offers { is_keyed(@offers[i], offer, @bands, @longest_log) }
  claim @graded.is_empty() or are_graded(@graded, @bands)
  claim starts_empty(@keys, @best, @shortest_log, @longest_log)

fn SearchWith.new(
  take bands: Bands,
  max_length: Size,
  value_limit: ProofOnly<i128>,
) -> SearchWith<K> {
  proved require has_room<K>(bands, max_length, value_limit)
  claim identical(result.bands, old bands) and result.max_length == max_length

  row_count = bands.spans.size
  tag_bits = row_count.bit_width()
  prove every offer in bands.offers { offer.value << tag_bits == offer.value * unit_for(bands) }

  longest_log = bands.lengths.last() else 1
  var best = List.filled(longest_log + max_length + block_size, K.from_wide(0))
  best[..longest_log].fill(K.lowest())
  SearchWith {
    offers: bands.offers.map(offer => KeyedOffer {
      start_offset: longest_log - offer.steps,
      key: K.key(offer.value, tag_bits, row_count - offer.row),
    }),
    tag_mask: K.from_wide((1 << tag_bits) - 1),
    shortest_log: bands.lengths.first() else 1,
    longest_log,
    keys: List.filled(max_length + block_size, K.from_wide(0)),
    best,
    band_ends: List.filled(bands.size(), 0),
    bands,
    max_length: proof_only(max_length),
    value_limit,
  }
}

simd fn SearchWith.choose(edit self, stairs: Staircase, flaws: [Flaw], edit rows: List<Size>) {
  proved require stairs.top() <= @max_length and grades.are_sorted_in_stem(flaws)
  claim are_best(rows, stairs, flaws, @bands.list, @bands.step_cm)
  claim identical(@bands, old @bands) and @max_length == old @max_length

  find_band_ends(stairs, @bands, edit @band_ends)

  // Each call is inlined, so a sound stem gets a copy that has none of the code for flaws.
  if flaws.is_empty() {
    summit = @climb(stairs, [])
    @walk_back(stairs, [], summit, edit rows)
  } else {
    if @graded.is_empty() {
      @graded = graded_offers<K>(@bands, @max_length, @value_limit)
    }

    summit = @climb(stairs, flaws)
    @walk_back(stairs, flaws, summit, edit rows)
  }
}

// The keys of a block of points, of which only those below the point `end` are right.
data Block<K: Lane> { keys: [K; block_size], end: Int }

// Where the climb ended, and the key there. No log can end above it.
data Summit<K: Lane> { point: Int, key: K }

// Works out each point's key, from the butt up.
inline fn SearchWith.climb(edit self, stairs: Staircase, flaws: [Flaw]) -> Summit<K> {
  proved require @is_ready(stairs, flaws)
  claim @is_ready(stairs, flaws) and @is_summit(stairs, flaws, result)
  claim identical(@bands, old @bands) and @max_length == old @max_length

  // No log can end below this point, so those items are 0 for every stem.
  var point = Int(@shortest_log), key = K.from_wide(0), floors = Floors.new()
  proof starts_right(stairs, flaws, @bands, @keys, @best, @shortest_log, @longest_log)
  for band, end in @band_ends {
    invariant point >= band_end(stairs, @bands, band - 1)
    invariant @has_climbed(stairs, flaws, point, key) and floors.is_below(flaws, point)
    invariant starts_empty(@keys, @best, @shortest_log, @longest_log)

    if point >= end { continue }
    proof prices.offers_are_right(@bands, band)
    var offers: [KeyedOffer<K>] = [], graded: [GradedOffer<K>] = [], shortest = @shortest_log
    if flaws.is_empty() {
      offers = @offers[@bands.starts[band]..@bands.starts[band + 1]]
      shortest = @bands.offers_in(band).first()?.steps else block_size
    } else {
      graded = @graded[band]
    }

    // A block can't advance by more than the shortest log, or it would read its own results.
    advance = min(shortest, block_size)
    while point < end {
      invariant point >= band_end(stairs, @bands, band - 1)
      invariant @has_climbed(stairs, flaws, point, key) and floors.is_below(flaws, point)
      invariant starts_empty(@keys, @best, @shortest_log, @longest_log)
      decreases end - point

      limit = min(point + advance, end)
      block = if flaws.is_empty() {
        @sound_block(stairs, band, offers, point, limit, key)
      } else {
        @graded_block(stairs, flaws, band, graded, point, limit, key, edit floors)
      }

      spec keys_before = @keys
      spec best_before = @best
      keep_block(
        block.keys,
        @tag_mask,
        edit @keys[point..point + block_size],
        edit @best[point + @longest_log..][..block_size],
      )
      proof climbs_a_block(
        stairs,
        flaws,
        @bands,
        keys_before,
        best_before,
        @keys,
        @best,
        @longest_log,
        @tag_mask,
        block.keys,
        point,
        block.end - point,
      )
      point = block.end
      key = @keys[point - 1]
    }
  }

  Summit { point: point - 1, key }
}

// Returns the keys of a sound stem's points from `point` up to `limit`, given the key of the point
// below them and their band's offers.
inline fn SearchWith.sound_block(
  self,
  stairs: Staircase,
  band: Size,
  offers: [KeyedOffer<K>],
  point: Int,
  limit: Int,
  below: K,
) -> Block<K> {
  proved require @is_ready(stairs, []) and @has_climbed(stairs, [], point, below)
  proved require are_in_one_block(stairs, @bands, band, point, limit)
  proved require offers == @offers[@bands.starts[band]..@bands.starts[band + 1]]
  proved require every offer in @bands.on_offer(band) { limit - point <= offer.steps }
  claim is_block(result, stairs, [], @bands, point, limit)

  keys = best_of_block(@best[point..point + @longest_log + block_size], offers, below)
  prove every k in 0..limit - point { is_key(keys[k].wide(), stairs, [], @bands, point + k) } by {
    lane_has_key(
      stairs, @bands, band, @keys, @best, @longest_log, offers, below, point, k, @max_length,
      @value_limit,
    )
  }

  Block { keys, end: limit }
}

// Replaces `rows` with the logs that the keys name, from the top down.
//
// A key may have been carried up from where its log ended. The log can then be slid up as far as
// its diameter and the flaws allow, which leaves at least as much wood for those below it.
inline fn SearchWith.walk_back(
  self,
  stairs: Staircase,
  flaws: [Flaw],
  summit: Summit<K>,
  edit rows: List<Size>,
) {
  proved require @is_ready(stairs, flaws) and @is_summit(stairs, flaws, summit)
  claim are_best(rows, stairs, flaws, @bands.list, @bands.step_cm)

  rows.clear()
  var point = summit.point, key = summit.key
  var left: Size = flaws.partition_point(flaw => flaw.from < point)
  best = @best[@longest_log..]
  proof cutting.nothing_past_the_bands(stairs, flaws, @bands, point, stairs.top())
  while key > K.from_wide(0) {
    invariant key.wide() == 0 or summit.point <= stairs.top()
    invariant 0 <= point <= summit.point and is_key(key.wide(), stairs, flaws, @bands, point)
    invariant left <= flaws.size and every i, flaw in flaws {
      if i < left { flaw.from <= summit.point } else { flaw.from >= point }
    }

    // The logs so far fit above the point, and with the best below it they're the best of all.
    invariant min(point, stairs.top())
      <= room_under(stairs, flaws, @bands.list, @bands.step_cm, rows)
    invariant worth(@bands.list, rows) + best_for(stairs, flaws, @bands, point)
      >= best_for(stairs, flaws, @bands, stairs.top())
    decreases point

    proof splits(key, @tag_mask, @bands)
    row = @bands.spans.size - key.bits_in(@tag_mask)
    proof walks_a_log(stairs, flaws, @bands, key.wide(), point, rows)
    rows.push(row)
    span = @bands.spans[row]
    highest = min(point, @band_ends[span.last_band] - 1)
    spec end = highest_clear(flaws, span.steps, span.max_grade, highest)
    prove end == cutting.highest_end(stairs, flaws, @bands.list[row], @bands.step_cm, point)
    prove summit.point <= stairs.top()
    prove every i in 0..left {
      if best[flaws[i].from] < best[point] {
        flaws[i].from < end
      } else {
        flaws[i].from > end - span.steps
      }
    } by {
      value_rises_along_the_log(stairs, flaws, @bands, key.wide(), point, flaws[i].from)
    }

    if flaws.is_empty() {
      point = highest - span.steps
    } else {
      point = clear_end(flaws, edit left, span, highest, best, best[point]) - span.steps
    }

    key = @keys[point]
  }

  proof cutting.reaching_the_bound_is_best(stairs, flaws, @bands.list, @bands.step_cm, rows)
}

inline fn find_band_ends(stairs: Staircase, bands: Bands, edit ends: [Size]) {
  require ends.size == bands.min_tops_mm.size
  claim every band, end in ends { end == band_end(stairs, bands, band) }

  var climber = Climber.new()
  for band, min_top_mm in bands.min_tops_mm {
    invariant band == ends.size or climber.is_below(stairs, bands.min_tops_mm[band])

    proof staircase.thick_points_come_first(stairs, min_top_mm)
    ends[band] = climber.points_at_least(stairs, min_top_mm)
  }
}

// Returns the keys of a block of points, given the key of the point below them. Lanes past the
// band's advance add up leftovers, which is why the sum may wrap. They're overwritten before any
// lane that counts reads them.
inline fn best_of_block<K: Lane>(
  window: [K],
  offers: [KeyedOffer<K>],
  below: K,
) -> [K; block_size] {
  proved require every offer in offers { offer.start_offset + block_size <= window.size }
  claim every k in 0..block_size {
    result[k] == best_of_lane(window, offers, below, k, offers.size)
  }

  var block = [below; block_size]
  for offer in offers {
    starts = window[offer.start_offset..Int(offer.start_offset) + block_size]
    for k in 0..block_size { block[k] = max(block[k], starts[k].wrapping_sum(offer.key)) }
  }

  block
}

inline fn keep_block<K: Lane>(block: [K; block_size], tag_mask: K, edit keys: [K], edit best: [K]) {
  require keys.size == block_size, best.size == block_size
  claim every k in 0..block_size {
    keys[k] == block[k] and best[k] == block[k].without(tag_mask)
  }

  for k in 0..block_size { keys[k] = block[k] }
  for k in 0..block_size { best[k] = block[k].without(tag_mask) }
}
