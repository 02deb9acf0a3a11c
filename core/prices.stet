// Arranges a price list for the search. The diameters at which a price starts or stops to apply
// divide all diameters into bands, and inside a band the same logs are on offer.

import ./ranks { Ranks }

// The most cells in the table of bands and lengths. A list that needs more takes several passes.
const max_table_size = 2048

// The distance between two readings, which is the spacing of the measuring grid.
pub type StepCm = u16 where it > 0

// One row of a price list: what's paid for a log of this length, if the diameter at its top is
// within these limits. The value is in any whole unit, such as cents.
pub data Price {
  length_cm: u16 where it > 0,
  min_top_mm: u16,
  max_top_mm: u16 = 65_535,
  value: u32,
} where min_top_mm <= max_top_mm

// The grid steps that a log takes up. It's rounded up, since a log mustn't be short.
pub spec fn Price.span(self, step_cm: StepCm) -> Int {
  opaque

  claim 1 <= result <= @length_cm
  claim result * step_cm >= @length_cm and (result - 1) * step_cm < @length_cm

  (@length_cm + step_cm - 1) / step_cm
}

pub spec fn Price.accepts(self, top_mm: Int) -> Bool { @min_top_mm <= top_mm <= @max_top_mm }

pub fn Price.steps(self, step_cm: StepCm) -> u16 {
  claim result == @span(step_cm)
  claim result * step_cm >= @length_cm and (result - 1) * step_cm < @length_cm

  @length_cm.ceil_div(step_cm)
}

// A row of the price list, on the grid.
pub data Offer { row: Size, steps: u16, value: u32 }

// A row's length on the grid, and the thickest and thinnest of the bands that it applies to.
pub data Span { steps: u16, first_band: u16, last_band: u16 }

// The bands run from the thickest to the thinnest.
pub data Bands {
  // Each band has the diameters from this up to the band before. No log is thinner than the last.
  min_tops_mm: List<u16>,

  // Every length on the list, in steps and in rising order.
  lengths: List<u16>,

  // One for each row.
  spans: List<Span>,

  // Band i has offers[starts[i]..starts[i + 1]]. They're in order of length, and each pays more
  // than the last. A longer log that pays no more would only waste wood.
  offers: List<Offer>,
  starts: List<Size>,
}

pub fn Bands.size(self) -> Size { @min_tops_mm.size }

pub fn Bands.offers_in(self, band: Int) -> [Offer] { @offers[@starts[band]..@starts[band + 1]] }

// Returns a value that no log exceeds, and nor does any plan for a stem of that many steps.
pub fn Bands.value_limit(self, length: Size) -> i128 {
  // No mix of logs earns more than a whole stem of the kind that pays most for each step.
  var richest = Offer { row: 0, steps: 1, value: 0 }, most_paid = u32(0)
  for offer in @offers {
    if Int(offer.value) * richest.steps > Int(richest.value) * offer.steps { richest = offer }
    most_paid = max(most_paid, offer.value)
  }

  i128(richest.value) * length / richest.steps + most_paid
}

pub fn bands(list: [Price], step_cm: StepCm) -> Bands {
  // A row with no maximum has no second limit, so it gives its first twice.
  var limits_mm = List.filled(2 * list.size, u16(0)), steps = List.filled(list.size, u16(0))
  for row, price in list {
    limits_mm[row] = price.min_top_mm
    limits_mm[list.size + row] = price.max_top_mm.checked_add(1) else price.min_top_mm
    steps[row] = price.steps(step_cm)
  }

  limits = Ranks.of(limits_mm)
  lengths = Ranks.of(steps)
  count = limits.members.size
  spans = List.filled_by(list.size, row => Span {
    steps: steps[row],
    first_band: if list[row].max_top_mm.checked_add(1) is some(too_thick) {
      u16(count - limits.rank(too_thick))
    } else {
      0
    },
    last_band: u16(count - 1 - limits.rank(list[row].min_top_mm)),
  })

  var offers = List<Offer>(), starts: List<Size> = [0]
  offers.reserve(2 * list.size)
  starts.reserve(count)
  width = max(lengths.members.size, 1)
  bands_per_pass = max(max_table_size / width, 1)
  for from in 0..count by bands_per_pass {
    to = min(from + bands_per_pass, count)
    table = best_offers(list, spans, lengths, from, to)
    for band_offers in table.chunks(width) {
      var most_paid = u32(0)
      for offer in band_offers {
        if offer.value > most_paid {
          offers.push(offer)
          most_paid = offer.value
        }
      }

      starts.push(offers.size)
    }
  }

  Bands { min_tops_mm: limits.members.reversed(), lengths: lengths.members, spans, offers, starts }
}

// Returns a table with a line for each band in from..to, and a column for each length. Each cell
// has the earliest of the rows that pay most for that log, or a value of 0.
fn best_offers(list: [Price], spans: [Span], lengths: Ranks, from: Size, to: Size) -> List<Offer> {
  width = lengths.members.size
  var table = List.filled((to - from) * width, Offer { row: 0, steps: 0, value: 0 })
  for row, span in spans {
    offer = Offer { row, steps: span.steps, value: list[row].value }
    column = lengths.rank(span.steps)
    for band in max(span.first_band, from)..min(Int(span.last_band) + 1, to) {
      edit cell = table[(band - from) * width + column]
      if offer.value > cell.value { cell = offer }
    }
  }

  table
}
