// Why a band's offers are all that the search needs of a price list.

part of prices

spec fn second_limit(price: Price) -> Int {
  if price.max_top_mm == u16.max_value() { price.min_top_mm } else { price.max_top_mm + 1 }
}

proof fn fits_16_bits(numbers: [u16], count: Int) {
  require is_rising(numbers), 0 <= count <= numbers.size
  claim count == 0 or count <= numbers[count - 1] + 1
  decreases count

  if count > 1 { fits_16_bits(numbers, count - 1) }
}

spec fn has_offers(
  offers: [Offer],
  starts: [Size],
  band: Int,
  list: [Price],
  spans: [Span],
) -> Bool {
  opaque

  0 <= band < starts.size - 1
    and starts[band] <= starts[band + 1] <= offers.size
    and are_offers(offers[starts[band]..starts[band + 1]], band, list, spans)
}

spec fn have_offers(
  offers: [Offer],
  starts: [Size],
  count: Int,
  list: [Price],
  spans: [Span],
) -> Bool {
  count >= 0
    and starts.size == count + 1
    and starts[count] == offers.size
    and (every offer in offers { is_offer(offer, list, spans) })
    and every band in 0..count { has_offers(offers, starts, band, list, spans) }
}

pub proof fn offers_are_right(bands: Bands, band: Int) {
  require 0 <= band < bands.min_tops_mm.size
  claim bands.starts[band] <= bands.starts[band + 1] <= bands.offers.size
  claim bands.on_offer(band) == bands.offers[bands.starts[band]..bands.starts[band + 1]]
  claim are_offers(bands.on_offer(band), band, bands.list, bands.spans)
}

// The earliest of the first rows that pays most for a log of this length in a band.
spec fn best_offer(list: [Price], spans: [Span], band: Int, steps: Int, rows: Int) -> Offer {
  require rows <= list.size <= Size.max_items(), spans.size == list.size
  claim result.value == 0
    or (is_offer(result, list, spans) and result.steps == steps and spans[result.row].covers(band))
  claim every row in 0..rows {
    not spans[row].covers(band) or spans[row].steps != steps or list[row].value <= result.value
  }

  decreases rows

  if rows <= 0 { return Offer { row: 0, steps: 1, value: 0 } }
  earlier = best_offer(list, spans, band, steps, rows - 1)
  (span, value) = (spans[rows - 1], list[rows - 1].value)
  is_better = span.covers(band) and span.steps == steps and value > earlier.value
  if is_better { Offer { row: rows - 1, steps: span.steps, value } } else { earlier }
}

spec fn cell_at(table: [Offer], width: Int, line: Int, column: Int) -> Offer {
  table.get(line * width + column) else Offer { row: 0, steps: 1, value: 0 }
}

spec fn most_in(offers: [Offer]) -> Int {
  if offers.is_empty() { 0 } else { offers[offers.size - 1].value }
}

spec fn worthwhile(line: [Offer], count: Int) -> [Offer] {
  require count <= line.size
  decreases count

  if count <= 0 { return [] }
  earlier = worthwhile(line, count - 1)
  if line[count - 1].value > most_in(earlier) { earlier + [line[count - 1]] } else { earlier }
}

proof fn keeps_the_worthwhile(line: [Offer], lengths: [u16], count: Int) {
  spec kept = worthwhile(line, count)

  require 0 <= count <= line.size, lengths.size == line.size, is_rising(lengths)
  require every column, offer in line { offer.value == 0 or offer.steps == lengths[column] }

  claim every offer in kept { offer.value > 0 and line[..count].has(offer) }
  claim every offer in kept {
    count > 0 and offer.steps <= lengths[count - 1] and offer.value <= most_in(kept)
  }

  claim are_rising(kept)
  claim every column in 0..count { is_matched(kept, lengths[column], line[column].value) }

  decreases count

  if count > 0 { keeps_the_worthwhile(line, lengths, count - 1) }
}

proof fn worthwhile_are_offers(
  line: [Offer],
  kept: [Offer],
  band: Int,
  list: [Price],
  spans: [Span],
  lengths: Ranks,
) {
  require spans.size == list.size, list.size <= Size.max_items(), line.size == lengths.members.size
  require every span in spans { lengths.has(span.steps) }
  require every column, steps in lengths.members {
    line[column] == best_offer(list, spans, band, steps, list.size)
  }

  require kept == worthwhile(line, line.size)
  claim are_offers(kept, band, list, spans)

  keeps_the_worthwhile(line, lengths.members, line.size)
  prove every row, span in spans {
    not span.covers(band) or is_matched(kept, span.steps, list[row].value)
  }
}

spec fn pays_no_more(offer: Offer, other: Offer) -> Bool {
  offer.value * other.steps <= other.value * offer.steps
}
