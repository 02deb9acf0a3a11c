// Why a counting sort gives each item a position of its own.

part of order

// How many of the first keys are in low..high.
spec fn between(keys: [Int], low: Int, high: Int, count: Int) -> Int {
  require count <= keys.size
  claim 0 <= result <= max(count, 0)
  decreases count

  if count <= 0 {
    0
  } else {
    between(keys, low, high, count - 1) + Int(low <= keys[count - 1] < high)
  }
}

spec fn rank_of(keys: [Int], i: Int) -> Int {
  require 0 <= i < keys.size

  between(keys, 0, keys[i], keys.size) + between(keys, keys[i], keys[i] + 1, i)
}

spec fn next_in_strip(ranks: [u16], strip: Int, done: Int) -> Int {
  require done <= ranks.size
  claim result >= strip_size * strip
  decreases done

  if done <= 0 { return strip_size * strip }
  next_in_strip(ranks, strip, done - 1) + Int(ranks[done - 1] / strip_size == strip)
}

spec fn spot(ranks: [u16], i: Int) -> Int {
  require 0 <= i < ranks.size

  next_in_strip(ranks, ranks[i] / strip_size, i)
}

proof fn ranges_join(keys: [Int], low: Int, middle: Int, high: Int, count: Int) {
  require low <= middle <= high, count <= keys.size
  claim between(keys, low, high, count)
    == between(keys, low, middle, count) + between(keys, middle, high, count)
  claim between(keys, low, low, count) == 0
}

proof fn rank_is_in_its_bucket(keys: [Int], i: Int, higher: Int) {
  require 0 <= i < keys.size, 0 <= keys[i] < higher
  claim rank_of(keys, i) < between(keys, 0, higher, keys.size)
}

proof fn ranks_are_an_order(keys: [Int], ranks: [u16]) {
  require ranks.size == keys.size,
    every i in 0..keys.size { keys[i] >= 0 and ranks[i] == rank_of(keys, i) }
  claim is_order(ranks)

  prove every i in 0..keys.size { ranks[i] < ranks.size } by {
    rank_is_in_its_bucket(keys, i, keys[i] + 1)
  }

  prove every i in 0..keys.size {
    every j in 0..i { ranks[i] != ranks[j] }
  } by {
    if keys[i] < keys[j] { rank_is_in_its_bucket(keys, i, keys[j]) }
  }
}

proof fn strip_counts(ranks: [u16], strip: Int, done: Int) {
  require 0 <= done <= ranks.size
  claim next_in_strip(ranks, strip, done)
    == strip_size * strip + ranks[..done].count(rank => rank / strip_size == strip)
}

proof fn spot_is_in_its_strip(ranks: [u16], i: Int) {
  spec strip = ranks[i] / strip_size

  require is_order(ranks), 0 <= i < ranks.size

  claim spot(ranks, i) < min(strip_size * (strip + 1), ranks.size)

  strip_counts(ranks, strip, ranks.size)
  members = ranks.filter(rank => rank / strip_size == strip)
  end = min(strip_size * (strip + 1), ranks.size)
  pigeonhole_in_range(members, rank => rank, strip_size * strip, end)
}

proof fn strips_have_room(ranks: [u16]) {
  require is_order(ranks)
  claim every i in 0..ranks.size { 0 <= spot(ranks, i) < ranks.size }
  claim every i in 0..ranks.size {
    every j in 0..i { spot(ranks, i) != spot(ranks, j) }
  }

  prove every i in 0..ranks.size { 0 <= spot(ranks, i) < ranks.size } by {
    spot_is_in_its_strip(ranks, i)
  }
}

// Where a number comes in an order.
pub spec fn position_in(places: [u16], place: Int) -> Int {
  opaque

  places.find_where(each => each == place) else 0
}

pub proof fn has_every_place(places: [u16]) {
  require is_order(places)
  claim every place in 0..places.size {
    0 <= position_in(places, place) < places.size and places[position_in(places, place)] == place
  }

  pigeonhole_in_range(places, place => place, 0, places.size)
}

pub proof fn inverse_is_order(places: [u16], inverse: [u16]) {
  require is_order(places), inverse.size == places.size
  require every i in 0..places.size { inverse[places[i]] == i }
  claim is_order(inverse)
  claim every i in 0..places.size { places[inverse[i]] == i }

  has_every_place(places)
}

proof fn scatter_is_order(places: [u16], spots: [Int], out: [u16]) {
  require is_order(places), spots.size == places.size, out.size == places.size
  require spots.all_distinct(at => at)
  require every i in 0..spots.size { 0 <= spots[i] < out.size and out[spots[i]] == places[i] }
  claim is_order(out)

  pigeonhole_in_range(spots, at => at, 0, spots.size)
}

// A sum is the same whichever order it's taken in.
pub proof fn sum_in_order(places: [u16], amounts: [Int]) {
  require is_order(places), amounts.size == places.size
  claim places.sum(place => amounts.get(place) else 0) == amounts.sum()

  sum_below(places, amounts, places.size)
}

proof fn sum_below(places: [u16], amounts: [Int], limit: Int) {
  require is_order(places), amounts.size == places.size, 0 <= limit <= places.size
  claim places.sum(place => if place < limit { amounts.get(place) else 0 } else { 0 })
    == amounts[..limit].sum()
  decreases limit

  if limit > 0 {
    sum_below(places, amounts, limit - 1)
    has_every_place(places)
    one_more(places, amounts, limit - 1, position_in(places, limit - 1), places.size)
  }
}

proof fn one_more(places: [u16], amounts: [Int], limit: Int, at: Int, count: Int) {
  require is_order(places), amounts.size == places.size, 0 <= count <= places.size
  require 0 <= at < places.size, places[at] == limit
  claim places[..count].sum(place => if place < limit + 1 { amounts.get(place) else 0 } else { 0 })
    == places[..count].sum(place => if place < limit { amounts.get(place) else 0 } else { 0 })
      + if at < count { amounts[limit] } else { 0 }
  decreases count

  if count > 0 { one_more(places, amounts, limit, at, count - 1) }
}
