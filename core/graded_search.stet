// What flaws change in the search: the offers, how a block of keys is worked out, and how far a log
// slides up on the walk back.
//
// Once the climb has passed the start of a flaw, a log that doesn't accept it has to start at or
// above its end. So each grade has a floor, and an offer only counts in the lanes where its log
// starts on or above its own. A block stops at the start of the next flaw, so inside it the floors
// don't move, and still no offer's sum falls.
//
// The bands' own offers aren't enough, since a log that's longer and pays less may be the only one
// that accepts the wood.

part of search

data GradedOffer<K: Lane> { row: Size, steps: u16, max_grade: u8, key: K }

// Returns each band's offers. A row is left out where one for the same grade pays as much for no
// more wood.
fn graded_offers<K: Lane>(
  bands: Bands,
  max_length: ProofOnly<Size>,
  value_limit: ProofOnly<i128>,
) -> List<List<GradedOffer<K>>> {
  proved require has_room<K>(bands, max_length, value_limit)
  claim are_graded(result, bands)

  spans = bands.spans[..]
  var ranked = List.filled_by(spans.size, row => {
    (spans[row].max_grade, spans[row].steps, u32.max_value() - spans[row].value, Size(row))
  })

  spec unsorted = ranked
  ranked.sort()
  rows = ranked.map(rank => rank.3)
  prove every row in 0..spans.size { rows.has(row) } by {
    prove unsorted[row].3 == row and ranked.has(unsorted[row])
  }

  var by_band = List.filled(bands.size(), List<GradedOffer<K>>())
  for done, row in rows {
    invariant by_band.size == bands.min_tops_mm.size
    invariant every band, offers in by_band {
      every offer in offers { is_graded(offer, bands, band) }
    }

    invariant every band, offers in by_band {
      every i in 0..done { is_offered(offers, bands, band, rows[i]) }
    }

    span = spans[row]
    if span.value == 0 { continue }
    proof row_key_fits<K>(bands, row, max_length, value_limit)
    key = K.key(span.value, spans.size.bit_width(), spans.size - row)
    offer = GradedOffer { row, steps: span.steps, max_grade: span.max_grade, key }
    for band in Int(span.first_band)..Int(span.last_band) + 1 {
      invariant by_band.size == bands.min_tops_mm.size
      invariant every each, offers in by_band {
        every other in offers { is_graded(other, bands, each) }
      }

      invariant every each, offers in by_band {
        every i in 0..done { is_offered(offers, bands, each, rows[i]) }
      }

      invariant every each in 0..band { is_offered(by_band[each], bands, each, row) }

      add_unless_matched(edit by_band[band], offer, bands, proof_only(band))
    }
  }

  by_band
}

inline fn add_unless_matched<K: Lane>(
  edit offers: List<GradedOffer<K>>,
  offer: GradedOffer<K>,
  bands: Bands,
  band: ProofOnly<Int>,
) {
  proved require is_graded(offer, bands, band)
    and every other in offers { is_graded(other, bands, band) }
  claim is_offered(offers, bands, band, offer.row)
    and every other in offers { is_graded(other, bands, band) }
  claim every row: Int {
    is_offered(offers, bands, band, row) or not is_offered(old offers, bands, band, row)
  }

  if offers.last() is some(last) and bands.spans[last.row].matches(bands.spans[offer.row]) {
    return
  }

  offers.push(offer)
}

// Returns a block's keys as `sound_block` does, but stops early at the start of the next flaw.
inline fn SearchWith.graded_block(
  self,
  stairs: Staircase,
  flaws: [Flaw],
  band: Size,
  offers: [GradedOffer<K>],
  point: Int,
  limit: Int,
  below: K,
  edit floors: Floors,
) -> Block<K> {
  proved require @is_ready(stairs, flaws) and @has_climbed(stairs, flaws, point, below)
  proved require are_in_one_block(stairs, @bands, band, point, limit)
    and limit - point <= @shortest_log
  proved require floors.is_below(flaws, point) and flaws.size > 0
  proved require offers == @graded[band]
  claim is_block(result, stairs, flaws, @bands, point, limit)
  claim floors.is_below(flaws, result.end)

  prove every offer in offers { @shortest_log <= offer.steps <= @longest_log }

  floors.rise_to(flaws, point)
  var end = limit
  if flaws.get(floors.passed) is some(flaw) { end = min(end, flaw.from + 1) }

  window = @best[point..point + @longest_log + block_size]
  keys = best_of_graded_block(window, offers, floors, point, below)
  prove every k in 0..end - point { is_key(keys[k].wide(), stairs, flaws, @bands, point + k) } by {
    graded_lane_has_key(
      stairs, flaws, @bands, band, @keys, @best, @longest_log, offers, floors, below, point, k,
      @max_length, @value_limit,
    )
  }

  Block { keys, end }
}

// Returns the highest point, up to `highest`, at which a best plan's top log has no flaw in its
// way. The wood below that is worth the plan's whole value, so a flaw that starts where it's worth
// less can't be in the way. Only the first `left` flaws may matter, and each is looked at for one
// log.
inline fn clear_end<K: Lane>(
  flaws: [Flaw],
  edit left: Size,
  span: Span,
  highest: Int,
  best: [K],
  value: K,
) -> Int {
  spec found = highest_clear(flaws, span.steps, span.max_grade, highest)

  proved require grades.are_sorted_in_stem(flaws)
    and left <= flaws.size
    and 0 <= found
    and highest < best.size
  proved require every i in left..flaws.size { flaws[i].from >= highest }
  proved require every i in 0..left {
    from = flaws[i].from
    from < best.size and if best[from] < value { from < found } else { from > found - span.steps }
  }

  claim result == found and left <= old left
  claim every i in left..flaws.size { flaws[i].from >= found - span.steps }

  var end = highest
  while left > 0 and best[flaws[left - 1].from] >= value {
    // It never slides past the answer, and the flaws that it has looked at are out of its way.
    invariant found <= end <= highest and left <= old left
    invariant every i in left..flaws.size {
      flaws[i].from >= found - span.steps
        and not flaws[i].spoils(end - span.steps, end, span.max_grade)
    }

    decreases left

    left -= 1
    if flaws[left].spoils(end - span.steps, end, span.max_grade) { end = flaws[left].from }
  }

  end
}

// Returns the keys of the block of points that starts at `point`, as `best_of_block` does. The
// window ends with those points.
inline fn best_of_graded_block<K: Lane>(
  window: [K],
  offers: [GradedOffer<K>],
  floors: Floors,
  point: Size,
  below: K,
) -> [K; block_size] {
  proved require every offer in offers { offer.steps + block_size <= window.size }
  claim every k in 0..block_size {
    result[k] == best_of_graded_lane(window, offers, floors, point, below, k, offers.size)
  }

  var block = [below; block_size]
  for offer in offers {
    starts = window[window.size - block_size - offer.steps..][..block_size]
    first_lane = i32((floors.of(offer.max_grade) + offer.steps - point).clamp(0, block_size))
    for k in 0..block_size {
      sum = starts[k].wrapping_sum(offer.key)
      block[k] = if i32(k) >= first_lane { max(block[k], sum) } else { block[k] }
    }
  }

  block
}
