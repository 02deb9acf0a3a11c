// Arranges a price list for the search. The diameters at which a price starts or stops to apply
// divide all diameters into bands, and inside a band the same logs are on offer.

part proofs/prices

import ./overflow { too_large }
import ./ranks { Ranks, is_rising }

// The most cells in the table of bands and lengths. A list that needs more takes several passes.
const max_table_size = 2048

// The distance between two readings, which is the spacing of the measuring grid.
pub type StepCm = u16 where it > 0

// The length of a log on the grid.
pub type Steps = u16 where it > 0

// Returns the distance from the butt to a grid point.
pub inline fn point_cm(point: Int, step_cm: StepCm) -> Int {
  claim result == point * step_cm

  point.checked_mul(step_cm) else too_large()
}

// One row of a price list: what's paid for a log of this length, if the diameter at its top is
// within these limits and none of its wood is worse than max_grade. The value is in any whole unit,
// such as cents.
pub data Price {
  length_cm: u16 where it > 0,
  min_top_mm: u16,
  max_top_mm: u16 = 65_535,
  max_grade: u8 = 0,
  value: u32,
} where min_top_mm <= max_top_mm

// The grid steps that a log takes up. It's rounded up, since a log mustn't be short.
pub spec fn Price.span(self, step_cm: StepCm) -> Int {
  opaque

  claim 1 <= result <= @length_cm
  claim result * step_cm >= @length_cm and (result - 1) * step_cm < @length_cm

  (@length_cm + step_cm - 1) / step_cm
}

pub spec fn Price.accepts(self, top_mm: Int) -> Bool { @min_top_mm <= top_mm <= @max_top_mm }

pub fn Price.steps(self, step_cm: StepCm) -> u16 {
  claim result == @span(step_cm)
  claim result * step_cm >= @length_cm and (result - 1) * step_cm < @length_cm

  @length_cm.ceil_div(step_cm)
}

// A row of the price list, on the grid.
pub data Offer { row: Size, steps: Steps, value: u32 }

// A row with its length on the grid, and the thickest and thinnest of the bands that it applies to.
pub data Span { steps: Steps, first_band: u16, last_band: u16, max_grade: u8, value: u32 }

// Whether a span is of a row, and its bands have exactly the diameters that the row accepts.
pub spec fn is_span_of(span: Span, price: Price, step_cm: StepCm, min_tops_mm: [u16]) -> Bool {
  span.steps == price.span(step_cm)
    and span.max_grade == price.max_grade
    and span.value == price.value
    and span.first_band <= span.last_band < min_tops_mm.size
    and min_tops_mm[span.last_band] == price.min_top_mm
    and price.max_top_mm + 1
      == if span.first_band == 0 { 65_536 } else { Int(min_tops_mm[span.first_band - 1]) }
}

pub spec fn Span.covers(self, band: Int) -> Bool { @first_band <= band <= @last_band }

// Whether a row pays as much as another for no more wood, which may be as bad.
pub inline fn Span.matches(self, other: Span) -> Bool {
  @steps <= other.steps and @value >= other.value and @max_grade >= other.max_grade
}

// Whether an offer is a row of the list that pays something.
pub spec fn is_offer(offer: Offer, list: [Price], spans: [Span]) -> Bool {
  offer.row < min(list.size, spans.size)
    and offer.steps == spans[offer.row].steps
    and offer.value == list[offer.row].value
    and offer.value > 0
}

// Whether these are a band's offers for sound wood. Each is longer and pays more than the one
// before, since a longer log that pays no more would only waste wood. No row that's left out does
// better.
pub spec fn are_offers(offers: [Offer], band: Int, list: [Price], spans: [Span]) -> Bool {
  (every offer in offers {
    is_offer(offer, list, spans) and spans[offer.row].covers(band)
  })
    and are_rising(offers)
    and every row in 0..min(list.size, spans.size) {
      not spans[row].covers(band) or is_matched(offers, spans[row].steps, list[row].value)
    }
}

pub spec fn are_rising(offers: [Offer]) -> Bool {
  every j in 0..offers.size {
    every i in 0..j {
      offers[i].steps < offers[j].steps and offers[i].value < offers[j].value
    }
  }
}

// Whether a log is worthless, or some offer pays as much for no more wood.
pub spec fn is_matched(offers: [Offer], steps: Int, value: Int) -> Bool {
  value == 0 or any offer in offers { offer.steps <= steps and offer.value >= value }
}

// The bands run from the thickest to the thinnest.
pub type Bands {
  // Each band has the diameters from this up to the band before. No log is thinner than the last.
  pub readonly min_tops_mm: List<u16>,

  // Every length on the list, in steps and in rising order.
  pub readonly lengths: List<u16>,

  // One for each row.
  pub readonly spans: List<Span>,

  // Band i has offers[starts[i]..starts[i + 1]].
  pub readonly offers: List<Offer>,
  pub readonly starts: List<Size>,

  // What they were made from.
  pub readonly list: ProofOnly<List<Price>>,
  pub readonly step_cm: StepCm,
}
  claim @starts.size == @min_tops_mm.size + 1 and @min_tops_mm.size <= 65_536
  claim every j in 0..@min_tops_mm.size {
    every i in 0..j { @min_tops_mm[i] > @min_tops_mm[j] }
  }
  claim is_rising(@lengths) and every steps in @lengths { steps > 0 }
  claim @spans.size == @list.size
  claim every row, span in @spans {
    is_span_of(span, @list[row], @step_cm, @min_tops_mm) and @lengths.has(span.steps)
  }
  claim every offer in @offers { is_offer(offer, @list, @spans) }
  claim every band in 0..@min_tops_mm.size { has_offers(@offers, @starts, band, @list, @spans) }

pub fn Bands.size(self) -> Size { @min_tops_mm.size }

pub spec fn Bands.on_offer(self, band: Int) -> [Offer] {
  opaque

  if band < 0 or band + 1 >= @starts.size { return [] }
  if @starts[band] <= @starts[band + 1] <= @offers.size {
    @offers[@starts[band]..@starts[band + 1]]
  } else {
    []
  }
}

pub fn Bands.offers_in(self, band: Int) -> [Offer] {
  require 0 <= band < @size()
  claim result == @on_offer(band)

  @offers[@starts[band]..@starts[band + 1]]
}

// Whether no log is worth more than this, and nor is a stem of that many steps if it's all cut to
// any one kind.
pub spec fn Bands.is_value_limit(self, limit: Int, length: Int) -> Bool {
  limit >= 0 and every offer in @offers {
    offer.value <= limit and offer.value * length < (limit + 1) * offer.steps
  }
}

// Returns a value that no log exceeds, and nor does any plan for a stem of that many steps.
pub fn Bands.value_limit(self, length: Size) -> i128 {
  claim @is_value_limit(result, length) and 0 <= result <= u32.max_value() * (length + 1)

  // No mix of logs earns more than a whole stem of the kind that pays most for each step.
  var richest = Offer { row: 0, steps: 1, value: 0 }, most_paid = u32(0)
  for done, offer in @offers {
    invariant every other in @offers[..done] {
      other.value <= most_paid and pays_no_more(other, richest)
    }

    if Int(offer.value) * richest.steps > Int(richest.value) * offer.steps { richest = offer }

    most_paid = max(most_paid, offer.value)
  }

  limit = i128(richest.value) * length / richest.steps

  limit + most_paid
}

pub fn bands(list: [Price], step_cm: StepCm) -> Bands {
  claim result.list == list and result.step_cm == step_cm

  // A row with no maximum has no second limit, so it gives its first twice.
  var limits_mm = List.filled(2 * list.size, u16(0)), steps = List.filled(list.size, u16(0))
  for row, price in list {
    invariant every earlier in 0..row {
      limits_mm[earlier] == list[earlier].min_top_mm
        and limits_mm[list.size + earlier] == second_limit(list[earlier])
        and steps[earlier] == list[earlier].span(step_cm)
    }

    limits_mm[row] = price.min_top_mm
    limits_mm[list.size + row] = price.max_top_mm.checked_add(1) else price.min_top_mm
    steps[row] = price.steps(step_cm)
  }

  limits = Ranks.of(limits_mm)
  lengths = Ranks.of(steps)
  count = limits.members.size
  min_tops_mm = limits.members.reversed()
  proof fits_16_bits(limits.members, count)
  var spans = List<Span>()
  spans.reserve(list.size)
  for row, price in list {
    invariant spans.size == row
    invariant every earlier, span in spans { is_span_of(span, list[earlier], step_cm, min_tops_mm) }

    spans.push(span_in(limits, price, step_cm))
  }

  prove every row, span in spans {
    lengths.has(span.steps) and lengths.members.has(span.steps)
  } by {
    prove span.steps == steps[row]
  }

  (offers, starts) = offers_by_band(list, spans, lengths, count)
  Bands {
    min_tops_mm,
    lengths: lengths.members,
    spans,
    offers,
    starts,
    list: proof_only(list),
    step_cm,
  }
}

inline fn span_in(limits: Ranks, price: Price, step_cm: StepCm) -> Span {
  proved require limits.has(price.min_top_mm) and limits.has(second_limit(price))
  proved require limits.members.size <= 65_536
  claim is_span_of(result, price, step_cm, limits.members.reversed())

  count = limits.members.size
  Span {
    steps: price.steps(step_cm),
    first_band: if price.max_top_mm.checked_add(1) is some(too_thick) {
      u16(count - limits.rank(too_thick))
    } else {
      0
    },
    last_band: u16(count - 1 - limits.rank(price.min_top_mm)),
    max_grade: price.max_grade,
    value: price.value,
  }
}

// Returns all the bands' offers, and where each band's start.
fn offers_by_band(
  list: [Price],
  spans: [Span],
  lengths: Ranks,
  count: Size,
) -> (List<Offer>, List<Size>) {
  require spans.size == list.size, count <= 65_536
  proved require every span in spans { lengths.has(span.steps) }
  claim have_offers(result.0, result.1, count, list, spans)

  var offers = List<Offer>(), starts: List<Size> = [0]
  offers.reserve(2 * list.size)
  starts.reserve(count)
  width = lengths.members.size
  bands_per_pass = max(max_table_size / max(width, 1), 1)
  while starts.size <= count {
    invariant starts.size <= count + 1 and have_offers(offers, starts, starts.size - 1, list, spans)
    decreases count + 1 - starts.size

    from = starts.size - 1
    to = min(from + bands_per_pass, count)
    table = best_offers(list, spans, lengths, from, to)
    for band in from..to {
      spec earlier = offers
      line = table[(band - from) * width..][..width]
      add_worthwhile(line, edit offers)
      proof worthwhile_are_offers(line, offers[earlier.size..], band, list, spans, lengths)
      starts.push(offers.size)
    }
  }

  (offers, starts)
}

// Appends each offer that pays more than all of those before it.
inline fn add_worthwhile(line: [Offer], edit offers: List<Offer>) {
  claim (old offers).is_prefix_of(offers)
    and offers[(old offers).size..] == worthwhile(line, line.size)

  var most_paid = u32(0)
  for done, offer in line {
    invariant offers == old offers + worthwhile(line, done)
      and most_paid == most_in(worthwhile(line, done))

    if offer.value > most_paid {
      offers.push(offer)
      most_paid = offer.value
    }
  }
}

// Returns a table with a line for each band in from..to, and a column for each length. Each cell
// has the earliest of the rows that pay most for that log, or a value of 0.
fn best_offers(list: [Price], spans: [Span], lengths: Ranks, from: Size, to: Size) -> List<Offer> {
  require spans.size == list.size, from <= to <= 65_536
  proved require every span in spans { lengths.has(span.steps) }
  claim result.size == (to - from) * lengths.members.size
  claim every band in from..to {
    every column, steps in lengths.members {
      cell_at(result, lengths.members.size, band - from, column)
        == best_offer(list, spans, band, steps, list.size)
    }
  }

  width = lengths.members.size
  var table = List.filled((to - from) * width, Offer { row: 0, steps: 1, value: 0 })
  for row, span in spans {
    invariant every band in from..to {
      every column, steps in lengths.members {
        cell_at(table, width, band - from, column) == best_offer(list, spans, band, steps, row)
      }
    }

    offer = Offer { row, steps: span.steps, value: list[row].value }
    column = lengths.rank(span.steps)
    for band in max(span.first_band, from)..min(Int(span.last_band) + 1, to) {
      invariant every each in from..to {
        every other, steps in lengths.members {
          rows = if each < band { row + 1 } else { row }
          cell_at(table, width, each - from, other) == best_offer(list, spans, each, steps, rows)
        }
      }

      edit cell = table[(band - from) * width + column]
      if offer.value > cell.value { cell = offer }
    }
  }

  table
}
