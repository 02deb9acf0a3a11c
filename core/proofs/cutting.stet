// Lemmas about the best value, which the searches share.

part of cutting

proof fn rows_only_add(
  stairs: Staircase,
  flaws: [Flaw],
  list: [Price],
  step_cm: StepCm,
  point: Int,
  rows: Int,
) {
  spec best = best_of_rows(stairs, flaws, list, step_cm, point, rows)

  require point > 0, 0 <= rows <= list.size

  claim best >= best_value(stairs, flaws, list, step_cm, point - 1)
  claim every price in list[..rows] {
    not can_end_at(stairs, flaws, price, step_cm, point)
      or best >= with_log(stairs, flaws, list, step_cm, price, point)
  }

  decreases rows

  if rows > 0 { rows_only_add(stairs, flaws, list, step_cm, point, rows - 1) }
}

// The most that the wood below a point can earn, if a log at this price ends there.
pub spec fn with_log(
  stairs: Staircase,
  flaws: [Flaw],
  list: [Price],
  step_cm: StepCm,
  price: Price,
  point: Int,
) -> Int {
  price.value + best_value(stairs, flaws, list, step_cm, point - price.span(step_cm))
}

pub proof fn more_wood_is_no_worse(
  stairs: Staircase,
  flaws: [Flaw],
  list: [Price],
  step_cm: StepCm,
  lower: Int,
  upper: Int,
) {
  require lower <= upper
  claim best_value(stairs, flaws, list, step_cm, lower)
    <= best_value(stairs, flaws, list, step_cm, upper)
  claim upper > 0 or best_value(stairs, flaws, list, step_cm, upper) == 0
  decreases upper - lower

  if upper > 0 and lower < upper {
    more_wood_is_no_worse(stairs, flaws, list, step_cm, lower, upper - 1)
    rows_only_add(stairs, flaws, list, step_cm, upper, list.size)
  }
}

pub proof fn no_log_beats_it(
  stairs: Staircase,
  flaws: [Flaw],
  list: [Price],
  step_cm: StepCm,
  row: Int,
  point: Int,
) {
  require 0 <= row < list.size, can_end_at(stairs, flaws, list[row], step_cm, point)
  claim with_log(stairs, flaws, list, step_cm, list[row], point)
    <= best_value(stairs, flaws, list, step_cm, point)

  rows_only_add(stairs, flaws, list, step_cm, point, list.size)
}

// A bound on the point below, and on every log that can end at a point, bounds its best value.
pub proof fn is_bounded(
  stairs: Staircase,
  flaws: [Flaw],
  list: [Price],
  step_cm: StepCm,
  point: Int,
  rows: Int,
  bound: Int,
) {
  require 0 <= rows <= list.size, best_value(stairs, flaws, list, step_cm, point - 1) <= bound
  require every price in list {
    not can_end_at(stairs, flaws, price, step_cm, point)
      or with_log(stairs, flaws, list, step_cm, price, point) <= bound
  }

  claim best_of_rows(stairs, flaws, list, step_cm, point, rows) <= bound
  decreases rows

  if rows > 0 {
    is_bounded(stairs, flaws, list, step_cm, point, rows - 1, bound)
  }
}

// The points at which a price's log can end are one run, less those where a flaw is in its way.
pub proof fn ends_are_a_run(
  stairs: Staircase,
  flaws: [Flaw],
  price: Price,
  step_cm: StepCm,
  point: Int,
) {
  claim can_end_at(stairs, flaws, price, step_cm, point)
    == (price.span(step_cm) <= point
      and stairs.thick_points(price.max_top_mm + 1) <= point < stairs.thick_points(price.min_top_mm)
      and is_clear(flaws, point - price.span(step_cm), point, price.max_grade))

  staircase.thick_points_come_first(stairs, price.min_top_mm)
  staircase.thick_points_come_first(stairs, price.max_top_mm + 1)
}

// A log that can end at or below a point can end at its highest end there, which is no lower.
pub proof fn slides_up(
  stairs: Staircase,
  flaws: [Flaw],
  price: Price,
  step_cm: StepCm,
  end: Int,
  point: Int,
) {
  spec highest = highest_end(stairs, flaws, price, step_cm, point)

  require can_end_at(stairs, flaws, price, step_cm, end), end <= point

  claim end <= highest <= point and can_end_at(stairs, flaws, price, step_cm, highest)

  ends_are_a_run(stairs, flaws, price, step_cm, end)
  ends_are_a_run(stairs, flaws, price, step_cm, highest)
}

proof fn rows_that_fit_are_bounded(
  stairs: Staircase,
  flaws: [Flaw],
  list: [Price],
  step_cm: StepCm,
  rows: [Size],
) {
  spec room = room_under(stairs, flaws, list, step_cm, rows)

  require room >= 0

  claim worth(list, rows) + best_value(stairs, flaws, list, step_cm, room)
    <= best_value(stairs, flaws, list, step_cm, stairs.top())

  decreases rows.size

  if rows.last() is some(row) {
    above = room_under(stairs, flaws, list, step_cm, rows[..rows.size - 1])
    rows_that_fit_are_bounded(stairs, flaws, list, step_cm, rows[..rows.size - 1])
    no_log_beats_it(
      stairs,
      flaws,
      list,
      step_cm,
      row,
      highest_end(stairs, flaws, list[row], step_cm, above),
    )
    more_wood_is_no_worse(
      stairs,
      flaws,
      list,
      step_cm,
      highest_end(stairs, flaws, list[row], step_cm, above),
      above,
    )
  }
}

pub proof fn reaching_the_bound_is_best(
  stairs: Staircase,
  flaws: [Flaw],
  list: [Price],
  step_cm: StepCm,
  rows: [Size],
) {
  require room_under(stairs, flaws, list, step_cm, rows) >= 0
  require worth(list, rows) >= best_value(stairs, flaws, list, step_cm, stairs.top())
  claim are_best(rows, stairs, flaws, list, step_cm)

  rows_that_fit_are_bounded(stairs, flaws, list, step_cm, rows)
}

// A log that can end within the room that's left leaves at least the wood below it.
pub proof fn one_more_log(
  stairs: Staircase,
  flaws: [Flaw],
  list: [Price],
  step_cm: StepCm,
  rows: [Size],
  row: Size,
  end: Int,
) {
  require row < list.size, can_end_at(stairs, flaws, list[row], step_cm, end)
  require end <= room_under(stairs, flaws, list, step_cm, rows)
  claim room_under(stairs, flaws, list, step_cm, rows + [row]) >= end - list[row].span(step_cm)
  claim worth(list, rows + [row]) == worth(list, rows) + list[row].value

  slides_up(stairs, flaws, list[row], step_cm, end, room_under(stairs, flaws, list, step_cm, rows))
}

// The first point that's too thin for a band. Band -1 ends at the butt.
pub spec fn band_end(stairs: Staircase, bands: Bands, band: Int) -> Int {
  claim 0 <= result <= stairs.top() + 1

  if band < 0 or bands.min_tops_mm.is_empty() { return 0 }
  stairs.thick_points(bands.min_tops_mm[min(band, bands.min_tops_mm.size - 1)])
}

pub proof fn band_ends_rise(stairs: Staircase, bands: Bands, thicker: Int, thinner: Int) {
  require thicker <= thinner
  claim band_end(stairs, bands, thicker) <= band_end(stairs, bands, thinner)
}

// A row's log can end just in its own bands.
pub proof fn ends_in_its_bands(
  stairs: Staircase,
  flaws: [Flaw],
  bands: Bands,
  row: Int,
  point: Int,
) {
  spec span = bands.spans[row]

  require 0 <= row < bands.spans.size

  claim can_end_at(stairs, flaws, bands.list[row], bands.step_cm, point)
    == (span.steps <= point
      and band_end(stairs, bands, span.first_band - 1)
        <= point
        < band_end(stairs, bands, span.last_band)
      and is_clear(flaws, point - span.steps, point, span.max_grade))
  claim stairs.thick_points(bands.list[row].min_top_mm) == band_end(stairs, bands, span.last_band)

  ends_are_a_run(stairs, flaws, bands.list[row], bands.step_cm, point)
}

pub spec fn best_for(stairs: Staircase, flaws: [Flaw], bands: Bands, point: Int) -> Int {
  best_value(stairs, flaws, bands.list, bands.step_cm, point)
}

// On a sound stem, at a point in a band, only that band's offers can raise the best value.
pub proof fn offers_are_enough(stairs: Staircase, bands: Bands, band: Int, point: Int, bound: Int) {
  require 0 <= band < bands.min_tops_mm.size
  require band_end(stairs, bands, band - 1) <= point < band_end(stairs, bands, band)
  require best_for(stairs, [], bands, point - 1) <= bound
  require every offer in bands.on_offer(band) {
    offer.steps > point or offer.value + best_for(stairs, [], bands, point - offer.steps) <= bound
  }

  claim best_for(stairs, [], bands, point) <= bound

  (list, step_cm) = (bands.list, bands.step_cm)
  prices.offers_are_right(bands, band)
  prove every row, price in list {
    not can_end_at(stairs, [], price, step_cm, point)
      or with_log(stairs, [], list, step_cm, price, point) <= bound
  } by {
    span = bands.spans[row]
    ends_in_its_bands(stairs, [], bands, row, point)
    more_wood_is_no_worse(stairs, [], list, step_cm, point - span.steps, point - 1)
    if bands.on_offer(band)
          .first_where(offer => offer.steps <= span.steps and offer.value >= price.value)
        is some(offer) {
      more_wood_is_no_worse(stairs, [], list, step_cm, point - span.steps, point - offer.steps)
    }
  }

  is_bounded(stairs, [], list, step_cm, point, list.size, bound)
}

pub proof fn nothing_below_the_shortest(
  stairs: Staircase,
  flaws: [Flaw],
  bands: Bands,
  point: Int,
) {
  require every steps in bands.lengths { point < steps }
  claim best_for(stairs, flaws, bands, point) == 0
  decreases max(point, 0)

  if point > 0 {
    nothing_below_the_shortest(stairs, flaws, bands, point - 1)

    is_bounded(stairs, flaws, bands.list, bands.step_cm, point, bands.list.size, 0)
  }
}

pub proof fn nothing_past_the_bands(
  stairs: Staircase,
  flaws: [Flaw],
  bands: Bands,
  last: Int,
  point: Int,
) {
  require last >= band_end(stairs, bands, bands.min_tops_mm.size - 1) - 1
  claim best_for(stairs, flaws, bands, point) <= best_for(stairs, flaws, bands, last)
  decreases max(point - last, 0)

  if point <= last {
    more_wood_is_no_worse(stairs, flaws, bands.list, bands.step_cm, point, last)
  } else {
    nothing_past_the_bands(stairs, flaws, bands, last, point - 1)
    prove every row, price in bands.list {
      not can_end_at(stairs, flaws, price, bands.step_cm, point)
    } by {
      ends_in_its_bands(stairs, flaws, bands, row, point)
    }

    is_bounded(
      stairs,
      flaws,
      bands.list,
      bands.step_cm,
      point,
      bands.list.size,
      best_for(stairs, flaws, bands, last),
    )
  }
}

pub proof fn row_is_within_the_rate(bands: Bands, row: Int, limit: Int, length: Int) {
  require 0 <= row < bands.spans.size, length >= 0, bands.is_value_limit(limit, length)
  claim bands.list[row].value * length < (limit + 1) * bands.spans[row].steps

  (span, value) = (bands.spans[row], bands.list[row].value)
  prices.offers_are_right(bands, span.first_band)
  if bands.on_offer(span.first_band)
        .first_where(offer => offer.steps <= span.steps and offer.value >= value)
      is some(offer) {
    prove offer.value * length < (limit + 1) * offer.steps
    prove value * length <= offer.value * length
      and (limit + 1) * offer.steps <= (limit + 1) * span.steps
  }
}

proof fn is_within_the_rate(
  stairs: Staircase,
  flaws: [Flaw],
  bands: Bands,
  limit: Int,
  length: Int,
  point: Int,
  rows: Int,
) {
  spec best = best_of_rows(stairs, flaws, bands.list, bands.step_cm, point, rows)

  require bands.is_value_limit(limit, length), length >= 0, point >= 0, 0 <= rows <= bands.list.size

  claim best == 0 or best * length < (limit + 1) * point

  decreases (point, rows)

  if point > 0 and rows == 0 {
    is_within_the_rate(stairs, flaws, bands, limit, length, point - 1, bands.list.size)
  }

  if point > 0 and rows > 0 {
    is_within_the_rate(stairs, flaws, bands, limit, length, point, rows - 1)
    row_is_within_the_rate(bands, rows - 1, limit, length)
    start = point - bands.spans[rows - 1].steps
    if start >= 0 {
      is_within_the_rate(stairs, flaws, bands, limit, length, start, bands.list.size)
    }
  }
}

pub proof fn is_within_the_limit(
  stairs: Staircase,
  flaws: [Flaw],
  bands: Bands,
  limit: Int,
  length: Int,
  point: Int,
) {
  require bands.is_value_limit(limit, length), 0 <= point <= length
  claim best_for(stairs, flaws, bands, point) <= limit

  more_wood_is_no_worse(stairs, flaws, bands.list, bands.step_cm, point, length)
  is_within_the_rate(stairs, flaws, bands, limit, length, length, bands.list.size)
}

// Both searches keep a value and a tag in one key. This is what a value of 1 counts for there.
pub spec fn unit_for(bands: Bands) -> Int {
  opaque

  claim bands.spans.size < result <= 1 << 49

  1 << bands.spans.size.bit_width()
}

// A key's tag counts the rows from its own to the end of the list. So an earlier row wins a tie,
// and a tag of 0 is free to mean that there's no log.
pub spec fn key_of(offer: Offer, bands: Bands) -> Int {
  offer.value * unit_for(bands) + bands.spans.size - offer.row
}

pub proof fn unit_is_a_shift(bands: Bands, value: Int) {
  claim value << bands.spans.size.bit_width() == value * unit_for(bands)
  claim unit_for(bands) == 1 << bands.spans.size.bit_width()
}

pub proof fn key_parts(value: Int, tag: Int, unit: Int) {
  require value >= 0, 0 <= tag < unit
  claim (value * unit + tag) / unit == value and (value * unit + tag) % unit == tag
}

pub proof fn higher_key_is_worth_as_much(lower: Int, higher: Int, unit: Int) {
  require 0 <= lower <= higher, unit > 0
  claim lower / unit <= higher / unit
}

// If some rows' logs fit, so do the top ones, and each row is on the list.
pub proof fn fitting_rows_are_listed(
  stairs: Staircase,
  flaws: [Flaw],
  list: [Price],
  step_cm: StepCm,
  rows: [Size],
) {
  require room_under(stairs, flaws, list, step_cm, rows) >= 0
  claim every row in rows { row < list.size }
  claim every count in 0..rows.size + 1 {
    room_under(stairs, flaws, list, step_cm, rows[..count]) >= 0
  }

  decreases rows.size

  if rows.size > 0 {
    above = rows[..rows.size - 1]
    fitting_rows_are_listed(stairs, flaws, list, step_cm, above)
  }
}
