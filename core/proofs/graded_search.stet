// Why each block of keys is right on a stem with flaws, and where the walk back finds each log.

part of search

// Whether each band's offers are rows that it sells, and no row that's left out does better.
spec fn are_graded<K: Lane>(by_band: [List<GradedOffer<K>>], bands: Bands) -> Bool {
  by_band.size == bands.min_tops_mm.size and every band, offers in by_band {
    (every offer in offers { is_graded(offer, bands, band) })
      and every row in 0..bands.spans.size { is_offered(offers, bands, band, row) }
  }
}

spec fn is_graded<K: Lane>(offer: GradedOffer<K>, bands: Bands, band: Int) -> Bool {
  span = bands.spans.get(offer.row) else return false
  span.covers(band)
    and span.value > 0
    and offer.steps == span.steps
    and offer.max_grade == span.max_grade
    and offer.key.wide() == key_of(ungraded(offer, bands), bands)
}

spec fn ungraded<K: Lane>(offer: GradedOffer<K>, bands: Bands) -> Offer {
  require offer.row < bands.spans.size

  Offer { row: offer.row, steps: bands.spans[offer.row].steps, value: bands.spans[offer.row].value }
}

spec fn is_offered<K: Lane>(offers: [GradedOffer<K>], bands: Bands, band: Int, row: Int) -> Bool {
  span = bands.spans.get(row) else return true
  not span.covers(band) or span.value == 0 or any offer in offers {
    offer.row < bands.spans.size and bands.spans[offer.row].matches(span)
  }
}

// Some offer pays as much as any row, so a row's key fits too.
proof fn row_key_fits<K: Lane>(bands: Bands, row: Int, max_length: Int, value_limit: Int) {
  spec value = bands.spans[row].value

  require has_room<K>(bands, max_length, value_limit), 0 <= row < bands.spans.size

  claim value << bands.spans.size.bit_width() == value * unit_for(bands)
  claim (value + 1) * unit_for(bands) <= -K.lowest().wide()

  prices.offers_are_right(bands, bands.spans[row].first_band)
}

spec fn best_of_graded_lane<K: Lane>(
  window: [K],
  offers: [GradedOffer<K>],
  floors: Floors,
  point: Int,
  below: K,
  k: Int,
  count: Int,
) -> K {
  require count <= offers.size
  decreases count

  if count <= 0 { return below }
  offer = offers[count - 1]
  others = best_of_graded_lane(window, offers, floors, point, below, k, count - 1)
  if point + k - offer.steps < floors.of(offer.max_grade) { return others }
  start = window.get(window.size - block_size - offer.steps + k) else below
  max(others, start.wrapping_sum(offer.key))
}

// Whether an offer counts in a lane just if its log can end there, and its sum is then its key.
spec fn is_graded_sum<K: Lane>(
  window: [K],
  offer: GradedOffer<K>,
  floors: Floors,
  point: Int,
  k: Int,
  stairs: Staircase,
  flaws: [Flaw],
  bands: Bands,
) -> Bool {
  price = bands.list.get(offer.row) else return false
  start = window.get(window.size - block_size - offer.steps + k) else return false
  sum = start.wrapping_sum(offer.key).wide()
  if point + k - offer.steps < floors.of(offer.max_grade) {
    not cutting.can_end_at(stairs, flaws, price, bands.step_cm, point + k)
  } else {
    is_attainable(sum, stairs, flaws, bands, point + k)
      and sum / unit_for(bands)
        == cutting.with_log(stairs, flaws, bands.list, bands.step_cm, price, point + k)
  }
}

proof fn graded_sum_is_exact<K: Lane>(
  stairs: Staircase,
  flaws: [Flaw],
  bands: Bands,
  band: Int,
  keys: [K],
  best: [K],
  longest_log: Int,
  offer: GradedOffer<K>,
  floors: Floors,
  point: Int,
  k: Int,
  max_length: Int,
  value_limit: Int,
) {
  spec window = best[point..point + longest_log + block_size]

  require has_room<K>(bands, max_length, value_limit),
    stairs.top() <= max_length,
    keys.size == max_length + block_size
  require is_climbed(stairs, flaws, bands, keys, best, longest_log, point)
  require 0 <= k < block_size, point >= 0, is_in_band(stairs, bands, band, point + k)
  require is_graded(offer, bands, band), k < offer.steps <= longest_log
  require floors.is_at(flaws, point + k)

  claim is_graded_sum(window, offer, floors, point, k, stairs, flaws, bands)

  // The floor keeps out just the logs that would have bad wood, or start below the butt.
  start = point + k - offer.steps
  if start >= 0 {
    clear_above_the_floor(floors, flaws, start, point + k, offer.max_grade)
  }

  if start >= floors.of(offer.max_grade) {
    key = offer_key(stairs, flaws, bands, ungraded(offer, bands), point + k)
    offer_is_attainable(stairs, flaws, bands, band, ungraded(offer, bands), point + k)
    stays_attainable(key, stairs, flaws, bands, point + k, point + k)
    cutting.is_within_the_limit(stairs, flaws, bands, value_limit, max_length, point + k)
    key_fits(key, value_limit, unit_for(bands))
  }
}

// Whether no log of a row that can end at a point makes the wood below it worth more than a bound.
spec fn row_is_bounded(
  stairs: Staircase,
  flaws: [Flaw],
  bands: Bands,
  row: Int,
  point: Int,
  bound: Int,
) -> Bool {
  price = bands.list.get(row) else return false
  not cutting.can_end_at(stairs, flaws, price, bands.step_cm, point)
    or cutting.with_log(stairs, flaws, bands.list, bands.step_cm, price, point) <= bound
}

proof fn graded_lane_takes_the_best<K: Lane>(
  window: [K],
  offers: [GradedOffer<K>],
  floors: Floors,
  point: Int,
  below: K,
  k: Int,
  stairs: Staircase,
  flaws: [Flaw],
  bands: Bands,
  count: Int,
) {
  spec key = best_of_graded_lane(window, offers, floors, point, below, k, count).wide()

  require every offer in offers {
    is_graded_sum(window, offer, floors, point, k, stairs, flaws, bands)
  }

  require is_attainable(below.wide(), stairs, flaws, bands, point + k),
    0 <= below.wide(),
    0 <= count <= offers.size

  claim is_attainable(key, stairs, flaws, bands, point + k) and key >= below.wide()
  claim every offer in offers[..count] {
    row_is_bounded(stairs, flaws, bands, offer.row, point + k, key / unit_for(bands))
  }

  decreases count

  if count > 0 {
    graded_lane_takes_the_best(
      window,
      offers,
      floors,
      point,
      below,
      k,
      stairs,
      flaws,
      bands,
      count - 1,
    )
    others = best_of_graded_lane(window, offers, floors, point, below, k, count - 1).wide()
    cutting.higher_key_is_worth_as_much(others, key, unit_for(bands))
  }
}

// Whether the points from..=to are in one band, and no flaw starts between them.
spec fn is_one_run(
  stairs: Staircase,
  flaws: [Flaw],
  bands: Bands,
  band: Int,
  from: Int,
  to: Int,
) -> Bool {
  is_in_band(stairs, bands, band, from)
    and is_in_band(stairs, bands, band, to)
    and every flaw in flaws { flaw.from < from or flaw.from >= to }
}

// A log that can end in a run gives way to one that matches it at the run's end.
proof fn match_ends_higher(
  stairs: Staircase,
  flaws: [Flaw],
  bands: Bands,
  band: Int,
  row: Int,
  rival: Int,
  point: Int,
  to: Int,
  bound: Int,
) {
  require is_one_run(stairs, flaws, bands, band, point, to), point <= to
  require 0 <= row < bands.spans.size, 0 <= rival < bands.spans.size
  require bands.spans[rival].covers(band), bands.spans[rival].matches(bands.spans[row])
  require row_is_bounded(stairs, flaws, bands, rival, to, bound)
  claim row_is_bounded(stairs, flaws, bands, row, point, bound)

  (span, other) = (bands.spans[row], bands.spans[rival])
  cutting.ends_in_its_bands(stairs, flaws, bands, rival, to)
  cutting.band_ends_rise(stairs, bands, other.first_band - 1, band - 1)
  cutting.band_ends_rise(stairs, bands, band, other.last_band)
  cutting.more_wood_is_no_worse(
    stairs,
    flaws,
    bands.list,
    bands.step_cm,
    point - span.steps,
    to - other.steps,
  )
}

// A log that can end in a band is one that the band sells.
proof fn is_sold_where_it_ends(
  stairs: Staircase,
  flaws: [Flaw],
  bands: Bands,
  band: Int,
  row: Int,
  point: Int,
) {
  require is_in_band(stairs, bands, band, point), 0 <= row < bands.spans.size
  claim bands.spans[row].covers(band)
    or not cutting.can_end_at(stairs, flaws, bands.list[row], bands.step_cm, point)

  span = bands.spans[row]
  cutting.ends_in_its_bands(stairs, flaws, bands, row, point)
  if band < span.first_band {
    cutting.band_ends_rise(stairs, bands, band, span.first_band - 1)
  }
}

// A bound on every offer at the end of a run bounds the best value all along it.
proof fn bounds_the_graded_run<K: Lane>(
  stairs: Staircase,
  flaws: [Flaw],
  bands: Bands,
  band: Int,
  offers: [GradedOffer<K>],
  from: Int,
  point: Int,
  to: Int,
  bound: Int,
) {
  require is_one_run(stairs, flaws, bands, band, from, to), from - 1 <= point <= to
  require best_for(stairs, flaws, bands, from - 1) <= bound
  require every row in 0..bands.spans.size { is_offered(offers, bands, band, row) }
  require every offer in offers {
    is_graded(offer, bands, band) and row_is_bounded(stairs, flaws, bands, offer.row, to, bound)
  }

  claim best_for(stairs, flaws, bands, point) <= bound
  decreases point - from + 1

  if point >= from {
    bounds_the_graded_run(stairs, flaws, bands, band, offers, from, point - 1, to, bound)
    prove every row in 0..bands.spans.size {
      row_is_bounded(stairs, flaws, bands, row, point, bound)
    } by {
      span = bands.spans[row]
      is_sold_where_it_ends(stairs, flaws, bands, band, row, point)
      cutting.more_wood_is_no_worse(
        stairs,
        flaws,
        bands.list,
        bands.step_cm,
        point - span.steps,
        point - 1,
      )
      if offers.first_where(
        offer => offer.row < bands.spans.size and bands.spans[offer.row].matches(span)
      ) is some(offer) {
        match_ends_higher(stairs, flaws, bands, band, row, offer.row, point, to, bound)
      }
    }

    cutting.is_bounded(stairs, flaws, bands.list, bands.step_cm, point, bands.list.size, bound)
  }
}

proof fn graded_lane_has_key<K: Lane>(
  stairs: Staircase,
  flaws: [Flaw],
  bands: Bands,
  band: Int,
  keys: [K],
  best: [K],
  longest_log: Int,
  offers: [GradedOffer<K>],
  floors: Floors,
  below: K,
  point: Int,
  k: Int,
  max_length: Int,
  value_limit: Int,
) {
  spec window = best[point..point + longest_log + block_size]
  spec key = best_of_graded_lane(window, offers, floors, point, below, k, offers.size).wide()

  require has_room<K>(bands, max_length, value_limit),
    stairs.top() <= max_length,
    keys.size == max_length + block_size
  require is_climbed(stairs, flaws, bands, keys, best, longest_log, point)
  require 0 <= k < block_size,
    is_in_band(stairs, bands, band, point),
    is_in_band(stairs, bands, band, point + k)
  require floors.is_at(flaws, point), floors.is_at(flaws, point + k)
  require is_key(below.wide(), stairs, flaws, bands, point - 1)
  require every row in 0..bands.spans.size { is_offered(offers, bands, band, row) }
  require every offer in offers {
    is_graded(offer, bands, band) and k < offer.steps <= longest_log
  }

  claim is_key(key, stairs, flaws, bands, point + k)

  prove every offer in offers {
    is_graded_sum(window, offer, floors, point, k, stairs, flaws, bands)
  } by {
    graded_sum_is_exact(
      stairs, flaws, bands, band, keys, best, longest_log, offer, floors, point, k, max_length,
      value_limit,
    )
  }

  unit = unit_for(bands)
  stays_attainable(below.wide(), stairs, flaws, bands, point - 1, point + k)
  graded_lane_takes_the_best(
    window, offers, floors, point, below, k, stairs, flaws, bands, offers.size,
  )
  bounds_the_graded_run(stairs, flaws, bands, band, offers, point, point + k, point + k, key / unit)
  stays_attainable(key, stairs, flaws, bands, point + k, point + k)
}

// The wood up to the top log's end is worth as much as that up to the point, and the wood below its
// start is worth less.
proof fn value_rises_along_the_log(
  stairs: Staircase,
  flaws: [Flaw],
  bands: Bands,
  key: Int,
  point: Int,
  other: Int,
) {
  spec price = bands.list[bands.spans.size - key % unit_for(bands)]
  spec end = cutting.highest_end(stairs, flaws, price, bands.step_cm, point)
  spec is_less = scaled_best(stairs, flaws, bands, other) < scaled_best(stairs, flaws, bands, point)

  require key > 0, is_key(key, stairs, flaws, bands, point)

  claim 0 < key % unit_for(bands) <= bands.spans.size
  claim if is_less { other < end } else { other > end - price.span(bands.step_cm) }

  (list, step_cm) = (bands.list, bands.step_cm)
  unfold is_key(key, stairs, flaws, bands, point)
  cutting.no_log_beats_it(
    stairs,
    flaws,
    list,
    step_cm,
    bands.spans.size - key % unit_for(bands),
    end,
  )
  cutting.more_wood_is_no_worse(stairs, flaws, list, step_cm, end, point)
  if other >= end {
    cutting.more_wood_is_no_worse(stairs, flaws, list, step_cm, end, other)
  }

  if other <= end - price.span(step_cm) {
    cutting.more_wood_is_no_worse(stairs, flaws, list, step_cm, other, end - price.span(step_cm))
  }
}
