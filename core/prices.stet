// Arranges a price list for the search. The diameters at which a price starts or stops to apply
// divide all diameters into bands, and inside a band the same logs are on offer.

// One row of a price list: what's paid for a log of this length, if the diameter at its top is
// within these limits. The value is in any whole unit, such as cents.
pub data Price {
  length_cm: u16 where it > 0,
  min_top_mm: u16,
  max_top_mm: u16 = 65_535,
  value: u32,
} where min_top_mm <= max_top_mm

// Returns the grid steps that a log takes up. It's rounded up, since a log mustn't be short.
pub fn Price.steps(self, step_cm: u16) -> u16 {
  require step_cm > 0
  claim result * step_cm >= @length_cm and (result - 1) * step_cm < @length_cm

  @length_cm.ceil_div(step_cm)
}

// A row of the price list, on the grid.
pub data Offer { row: Size, steps: u16, value: u32 }

// The diameters from min_top_mm up to the band before. Its offers are in order of length, and each
// pays more than the last. A longer log that pays no more would only waste wood.
pub data Band { min_top_mm: u16, offers: List<Offer> }

// Returns the bands from the thickest to the thinnest. No log can be thinner than the last.
pub fn bands(prices: [Price], step_cm: u16) -> List<Band> {
  require step_cm > 0

  var offers = List<Offer>(), limits = List<u16>()
  for row, price in prices {
    offers.push(Offer { row, steps: price.steps(step_cm), value: price.value })
    limits.push(price.min_top_mm)
    if price.max_top_mm.checked_add(1) is some(too_thick) { limits.push(too_thick) }
  }

  // The sort is stable, so the earlier of two equal rows is the one that's kept.
  offers.sort_by(offer => (offer.steps, -Int(offer.value)))
  limits.sort_by(limit => -Int(limit))
  limits.dedup()

  limits.map(min_top_mm => {
    var kept = List<Offer>(), most_paid = u32(0)
    for offer in offers {
      price = prices[offer.row]
      if price.min_top_mm <= min_top_mm <= price.max_top_mm and offer.value > most_paid {
        kept.push(offer)
        most_paid = offer.value
      }
    }

    Band { min_top_mm, offers: kept }
  })
}
