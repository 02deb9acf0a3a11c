// What a key says, and why each block of them says it.

part of search

// Whether every key that a stem of this length can have fits in a K.
spec fn has_room<K: Lane>(bands: Bands, max_length: Int, value_limit: Int) -> Bool {
  bands.is_value_limit(value_limit, max_length)
    and (value_limit + 1) * unit_for(bands) <= -K.lowest().wide()
}

spec fn is_keyed<K: Lane>(
  keyed: KeyedOffer<K>,
  offer: Offer,
  bands: Bands,
  longest_log: Int,
) -> Bool {
  keyed.start_offset == longest_log - offer.steps and keyed.key.wide() == key_of(offer, bands)
}

// Whether the scratch space is right for the points that are too low for any log to end.
spec fn starts_empty<K: Lane>(keys: [K], best: [K], shortest_log: Int, longest_log: Int) -> Bool {
  longest_log >= 0
    and best.size == longest_log + keys.size
    and (every at in 0..longest_log { best[at] == K.lowest() })
    and every point in 0..min(shortest_log, keys.size) {
      keys[point].wide() == 0 and best[longest_log + point].wide() == 0
    }
}

// Whether a key is 0, or names a row that can be the top log of a plan that's worth what it says.
spec fn is_attainable(
  key: Int,
  stairs: Staircase,
  flaws: [Flaw],
  bands: Bands,
  point: Int,
) -> Bool {
  opaque

  if key <= 0 { return key == 0 }
  price = bands.list.get(bands.spans.size - key % unit_for(bands)) else return false
  end = cutting.highest_end(stairs, flaws, price, bands.step_cm, point)
  price.value > 0
    and cutting.can_end_at(stairs, flaws, price, bands.step_cm, end)
    and key / unit_for(bands)
      <= cutting.with_log(stairs, flaws, bands.list, bands.step_cm, price, end)
}

spec fn is_key(key: Int, stairs: Staircase, flaws: [Flaw], bands: Bands, point: Int) -> Bool {
  opaque

  key >= 0
    and is_attainable(key, stairs, flaws, bands, point)
    and key / unit_for(bands) == best_for(stairs, flaws, bands, point)
}

// Whether the scratch space is right for all the points below this one.
spec fn is_climbed<K: Lane>(
  stairs: Staircase,
  flaws: [Flaw],
  bands: Bands,
  keys: [K],
  best: [K],
  longest_log: Int,
  point: Int,
) -> Bool {
  longest_log >= 0
    and best.size == longest_log + keys.size
    and every below in 0..min(point, keys.size) {
      is_key(keys[below].wide(), stairs, flaws, bands, below)
        and best[longest_log + below].wide() == scaled_best(stairs, flaws, bands, below)
    }
}

// Whether the search has room for a stem, and has its bands' ends and the offers that it needs.
spec fn SearchWith.is_ready(self, stairs: Staircase, flaws: [Flaw]) -> Bool {
  stairs.top() <= @max_length
    and grades.are_sorted_in_stem(flaws)
    and (flaws.is_empty() or are_graded(@graded, @bands))
    and every band, end in @band_ends { end == band_end(stairs, @bands, band) }
}

// Whether the climb has got to a point, and has the key of the one below. It's only past the stem's
// top if no log is short enough.
spec fn SearchWith.has_climbed(
  self,
  stairs: Staircase,
  flaws: [Flaw],
  point: Int,
  below: K,
) -> Bool {
  point >= @shortest_log
    and is_climbed(stairs, flaws, @bands, @keys, @best, @longest_log, point)
    and is_key(below.wide(), stairs, flaws, @bands, point - 1)
    and (below.wide() == 0 or point <= stairs.top() + 1)
}

spec fn SearchWith.is_summit(self, stairs: Staircase, flaws: [Flaw], summit: Summit<K>) -> Bool {
  @has_climbed(stairs, flaws, summit.point + 1, summit.key)
    and summit.point + 1 >= band_end(stairs, @bands, @band_ends.size - 1)
}

// Whether the points from..to are all in a band, and fit in a block.
spec fn are_in_one_block(stairs: Staircase, bands: Bands, band: Int, from: Int, to: Int) -> Bool {
  0 < to - from <= block_size
    and is_in_band(stairs, bands, band, from)
    and is_in_band(stairs, bands, band, to - 1)
}

// Whether a block has the keys of at least one point, from this one up to a limit.
spec fn is_block<K: Lane>(
  block: Block<K>,
  stairs: Staircase,
  flaws: [Flaw],
  bands: Bands,
  point: Int,
  limit: Int,
) -> Bool {
  point < block.end <= min(point + block_size, limit) and every k in 0..block.end - point {
    is_key(block.keys[k].wide(), stairs, flaws, bands, point + k)
  }
}

spec fn scaled_best(stairs: Staircase, flaws: [Flaw], bands: Bands, point: Int) -> Int {
  opaque

  best_for(stairs, flaws, bands, point) * unit_for(bands)
}

spec fn best_of_lane<K: Lane>(
  window: [K],
  offers: [KeyedOffer<K>],
  below: K,
  k: Int,
  count: Int,
) -> K {
  require count <= offers.size
  decreases count

  if count <= 0 { return below }
  start = window.get(offers[count - 1].start_offset + k) else below
  max(best_of_lane(window, offers, below, k, count - 1), start.wrapping_sum(offers[count - 1].key))
}

proof fn splits<K: Lane>(key: K, tag_mask: K, bands: Bands) {
  require key.wide() >= 0, tag_mask.wide() == unit_for(bands) - 1
  claim key.bits_in(tag_mask) == key.wide() % unit_for(bands)
  claim key.without(tag_mask).wide() == key.wide() / unit_for(bands) * unit_for(bands)

  splits_at(key, tag_mask, bands.spans.size.bit_width())
}

proof fn splits_at<K: Lane>(key: K, tag_mask: K, tag_bits: Int) {
  require key.wide() >= 0, 0 <= tag_bits < 60, tag_mask.wide() == (1 << tag_bits) - 1
  claim key.bits_in(tag_mask) == key.wide() % (1 << tag_bits)
  claim key.without(tag_mask).wide() == key.wide() - key.bits_in(tag_mask)
}

proof fn starts_right<K: Lane>(
  stairs: Staircase,
  flaws: [Flaw],
  bands: Bands,
  keys: [K],
  best: [K],
  shortest_log: Int,
  longest_log: Int,
) {
  require starts_empty(keys, best, shortest_log, longest_log), shortest_log > 0
  require every steps in bands.lengths { shortest_log <= steps }
  claim is_climbed(stairs, flaws, bands, keys, best, longest_log, shortest_log)
  claim is_key(0, stairs, flaws, bands, shortest_log - 1)

  prove every point in 0..shortest_log {
    is_key(0, stairs, flaws, bands, point) and scaled_best(stairs, flaws, bands, point) == 0
  } by {
    cutting.nothing_below_the_shortest(stairs, flaws, bands, point)
  }
}

proof fn stays_attainable(
  key: Int,
  stairs: Staircase,
  flaws: [Flaw],
  bands: Bands,
  lower: Int,
  upper: Int,
) {
  require is_attainable(key, stairs, flaws, bands, lower), lower <= upper
  claim is_attainable(key, stairs, flaws, bands, upper)
  claim key >= 0 and key / unit_for(bands) <= best_for(stairs, flaws, bands, upper)

  if key > 0 {
    (list, step_cm, row) = (bands.list, bands.step_cm, bands.spans.size - key % unit_for(bands))
    (low, high) = (
      cutting.highest_end(stairs, flaws, list[row], step_cm, lower),
      cutting.highest_end(stairs, flaws, list[row], step_cm, upper),
    )
    cutting.slides_up(stairs, flaws, list[row], step_cm, low, upper)
    cutting.more_wood_is_no_worse(
      stairs,
      flaws,
      list,
      step_cm,
      low - list[row].span(step_cm),
      high - list[row].span(step_cm),
    )
    cutting.no_log_beats_it(stairs, flaws, list, step_cm, row, high)
    cutting.more_wood_is_no_worse(stairs, flaws, list, step_cm, high, upper)
  }
}

// Whether a point is in a band, or one that follows it within the same run.
spec fn is_in_band(stairs: Staircase, bands: Bands, band: Int, point: Int) -> Bool {
  0 <= band < bands.min_tops_mm.size
    and band_end(stairs, bands, band - 1) <= point < band_end(stairs, bands, band)
}

spec fn offer_key(stairs: Staircase, flaws: [Flaw], bands: Bands, offer: Offer, point: Int) -> Int {
  scaled_best(stairs, flaws, bands, point - offer.steps) + key_of(offer, bands)
}

proof fn offer_is_attainable(
  stairs: Staircase,
  flaws: [Flaw],
  bands: Bands,
  band: Int,
  offer: Offer,
  point: Int,
) {
  spec key = offer_key(stairs, flaws, bands, offer, point)

  require is_in_band(stairs, bands, band, point), offer.steps <= point
  require prices.is_offer(offer, bands.list, bands.spans), bands.spans[offer.row].covers(band)
  require grades.is_clear(flaws, point - offer.steps, point, bands.spans[offer.row].max_grade)

  claim is_attainable(key, stairs, flaws, bands, point)
  claim key / unit_for(bands) == offer.value + best_for(stairs, flaws, bands, point - offer.steps)

  span = bands.spans[offer.row]
  value = offer.value + best_for(stairs, flaws, bands, point - offer.steps)
  prove key == value * unit_for(bands) + bands.spans.size - offer.row
  cutting.ends_in_its_bands(stairs, flaws, bands, offer.row, point)
  cutting.band_ends_rise(stairs, bands, span.first_band - 1, band - 1)
  cutting.band_ends_rise(stairs, bands, band, span.last_band)
}

proof fn key_fits(key: Int, value_limit: Int, unit: Int) {
  require key >= 0, unit > 0, key / unit <= value_limit
  claim key < (value_limit + 1) * unit
}

// Whether a lane's sum for each offer is its true key, or is negative if it starts below the butt.
spec fn adds_up<K: Lane>(
  window: [K],
  offers: [KeyedOffer<K>],
  k: Int,
  stairs: Staircase,
  bands: Bands,
  band: Int,
  point: Int,
) -> Bool {
  offers.size == bands.on_offer(band).size and every i, offer in bands.on_offer(band) {
    is_sum(window, offers[i], k, stairs, bands, offer, point)
  }
}

spec fn is_sum<K: Lane>(
  window: [K],
  keyed: KeyedOffer<K>,
  k: Int,
  stairs: Staircase,
  bands: Bands,
  offer: Offer,
  point: Int,
) -> Bool {
  start = window.get(keyed.start_offset + k) else return false
  sum = start.wrapping_sum(keyed.key).wide()
  if offer.steps > point { sum < 0 } else { sum == offer_key(stairs, [], bands, offer, point) }
}

proof fn lane_takes_the_best<K: Lane>(
  window: [K],
  offers: [KeyedOffer<K>],
  below: K,
  k: Int,
  stairs: Staircase,
  bands: Bands,
  band: Int,
  point: Int,
  count: Int,
) {
  spec key = best_of_lane(window, offers, below, k, count).wide()

  require is_in_band(stairs, bands, band, point),
    adds_up(window, offers, k, stairs, bands, band, point)
  require is_attainable(below.wide(), stairs, [], bands, point),
    0 <= below.wide(),
    0 <= count <= offers.size

  claim is_attainable(key, stairs, [], bands, point) and key >= below.wide()
  claim every offer in bands.on_offer(band)[..count] {
    offer.steps > point or key >= offer_key(stairs, [], bands, offer, point)
  }

  decreases count

  if count > 0 {
    lane_takes_the_best(window, offers, below, k, stairs, bands, band, point, count - 1)
    prices.offers_are_right(bands, band)
    offer = bands.on_offer(band)[count - 1]
    if offer.steps <= point { offer_is_attainable(stairs, [], bands, band, offer, point) }
  }
}

// Keys that beat every offer at the end of a run beat them all along it.
proof fn bounds_the_run(
  stairs: Staircase,
  bands: Bands,
  band: Int,
  from: Int,
  point: Int,
  to: Int,
  bound: Int,
) {
  require is_in_band(stairs, bands, band, from),
    is_in_band(stairs, bands, band, to),
    from - 1 <= point <= to
  require best_for(stairs, [], bands, from - 1) <= bound
  require every offer in bands.on_offer(band) {
    offer.steps > to or offer.value + best_for(stairs, [], bands, to - offer.steps) <= bound
  }

  claim best_for(stairs, [], bands, point) <= bound
  decreases point - from + 1

  if point >= from {
    bounds_the_run(stairs, bands, band, from, point - 1, to, bound)
    prove every offer in bands.on_offer(band) {
      best_for(stairs, [], bands, point - offer.steps)
        <= best_for(stairs, [], bands, to - offer.steps)
    } by {
      cutting.more_wood_is_no_worse(
        stairs,
        [],
        bands.list,
        bands.step_cm,
        point - offer.steps,
        to - offer.steps,
      )
    }

    cutting.offers_are_enough(stairs, bands, band, point, bound)
  }
}

proof fn sum_is_exact<K: Lane>(
  stairs: Staircase,
  bands: Bands,
  band: Int,
  keys: [K],
  best: [K],
  longest_log: Int,
  i: Int,
  keyed: KeyedOffer<K>,
  point: Int,
  k: Int,
  max_length: Int,
  value_limit: Int,
) {
  require has_room<K>(bands, max_length, value_limit),
    stairs.top() <= max_length,
    keys.size == max_length + block_size
  require is_climbed(stairs, [], bands, keys, best, longest_log, point),
    every at in 0..longest_log { best[at] == K.lowest() }
  require 0 <= k < block_size,
    point >= 0,
    is_in_band(stairs, bands, band, point + k),
    0 <= i < bands.on_offer(band).size
  require is_keyed(keyed, bands.on_offer(band)[i], bands, longest_log),
    k < bands.on_offer(band)[i].steps
  claim is_sum(
    best[point..point + longest_log + block_size],
    keyed,
    k,
    stairs,
    bands,
    bands.on_offer(band)[i],
    point + k,
  )

  prices.offers_are_right(bands, band)
  offer = bands.on_offer(band)[i]
  if offer.steps <= point + k {
    key = offer_key(stairs, [], bands, offer, point + k)
    offer_is_attainable(stairs, [], bands, band, offer, point + k)
    stays_attainable(key, stairs, [], bands, point + k, point + k)
    cutting.is_within_the_limit(stairs, [], bands, value_limit, max_length, point + k)
    key_fits(key, value_limit, unit_for(bands))
  }
}

proof fn lane_has_key<K: Lane>(
  stairs: Staircase,
  bands: Bands,
  band: Int,
  keys: [K],
  best: [K],
  longest_log: Int,
  offers: [KeyedOffer<K>],
  below: K,
  point: Int,
  k: Int,
  max_length: Int,
  value_limit: Int,
) {
  spec window = best[point..point + longest_log + block_size]
  spec key = best_of_lane(window, offers, below, k, offers.size).wide()

  require has_room<K>(bands, max_length, value_limit),
    stairs.top() <= max_length,
    keys.size == max_length + block_size
  require is_climbed(stairs, [], bands, keys, best, longest_log, point),
    every at in 0..longest_log { best[at] == K.lowest() }
  require 0 <= k < block_size,
    is_in_band(stairs, bands, band, point),
    is_in_band(stairs, bands, band, point + k)
  require is_key(below.wide(), stairs, [], bands, point - 1),
    offers.size == bands.on_offer(band).size
  require every i, offer in bands.on_offer(band) {
    is_keyed(offers[i], offer, bands, longest_log) and k < offer.steps
  }

  claim is_key(key, stairs, [], bands, point + k)

  prove every i, offer in bands.on_offer(band) {
    is_sum(window, offers[i], k, stairs, bands, offer, point + k)
  } by {
    sum_is_exact(
      stairs,
      bands,
      band,
      keys,
      best,
      longest_log,
      i,
      offers[i],
      point,
      k,
      max_length,
      value_limit,
    )
  }

  stays_attainable(below.wide(), stairs, [], bands, point - 1, point + k)
  lane_takes_the_best(window, offers, below, k, stairs, bands, band, point + k, offers.size)
  highest_is_the_key(stairs, bands, band, below.wide(), key, point, point + k)
}

proof fn highest_is_the_key(
  stairs: Staircase,
  bands: Bands,
  band: Int,
  below: Int,
  key: Int,
  from: Int,
  to: Int,
) {
  require is_in_band(stairs, bands, band, from), is_in_band(stairs, bands, band, to), from <= to
  require is_key(below, stairs, [], bands, from - 1),
    is_attainable(key, stairs, [], bands, to),
    key >= below
  require every offer in bands.on_offer(band) {
    offer.steps > to or key >= offer_key(stairs, [], bands, offer, to)
  }

  claim is_key(key, stairs, [], bands, to)

  unit = unit_for(bands)

  bounds_the_run(stairs, bands, band, from, to, to, key / unit)
  stays_attainable(key, stairs, [], bands, to, to)
}

proof fn climbs_a_block<K: Lane>(
  stairs: Staircase,
  flaws: [Flaw],
  bands: Bands,
  keys: [K],
  best: [K],
  new_keys: [K],
  new_best: [K],
  longest_log: Int,
  tag_mask: K,
  block: [K; block_size],
  point: Int,
  count: Int,
) {
  require is_climbed(stairs, flaws, bands, keys, best, longest_log, point),
    tag_mask.wide() == unit_for(bands) - 1
  require 0 <= count <= block_size, 0 <= point <= keys.size - block_size
  require new_keys.size == keys.size, new_best.size == best.size
  require new_keys[..point] == keys[..point],
    new_best[..longest_log + point] == best[..longest_log + point]
  require every k in 0..count {
    is_key(block[k].wide(), stairs, flaws, bands, point + k)
      and new_keys[point + k] == block[k]
      and new_best[longest_log + point + k] == block[k].without(tag_mask)
  }

  claim is_climbed(stairs, flaws, bands, new_keys, new_best, longest_log, point + count)

  prove every at in point..point + count {
    is_key(new_keys[at].wide(), stairs, flaws, bands, at)
      and new_best[longest_log + at].wide() == scaled_best(stairs, flaws, bands, at)
  } by {
    splits(new_keys[at], tag_mask, bands)
  }
}

proof fn walks_a_log(
  stairs: Staircase,
  flaws: [Flaw],
  bands: Bands,
  key: Int,
  point: Int,
  rows: [Size],
) {
  spec row = bands.spans.size - key % unit_for(bands)
  spec start = cutting.highest_end(stairs, flaws, bands.list[row], bands.step_cm, point)
    - bands.spans[row].steps

  require key > 0, is_key(key, stairs, flaws, bands, point)
  require min(point, stairs.top()) <= room_under(stairs, flaws, bands.list, bands.step_cm, rows)

  claim 0 <= row < bands.spans.size and 0 <= start < point
  claim start <= room_under(stairs, flaws, bands.list, bands.step_cm, rows + [row])
  claim worth(bands.list, rows + [row]) + best_for(stairs, flaws, bands, start)
    >= worth(bands.list, rows) + best_for(stairs, flaws, bands, point)

  unfold is_key(key, stairs, flaws, bands, point)
  cutting.one_more_log(
    stairs,
    flaws,
    bands.list,
    bands.step_cm,
    rows,
    row,
    start + bands.spans[row].steps,
  )
}
