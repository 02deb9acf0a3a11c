// The same search, for a stem that has flaws.
//
// Once the climb has passed the start of a flaw, a log that doesn't accept it has to start at or
// above its end. So each grade has a floor, and an offer only counts in the lanes where its log
// starts on or above its own. A block stops at the start of the next flaw, so inside it the floors
// don't move, and still no offer's sum falls.
//
// The bands' own offers aren't enough, since a log that's longer and pays less may be the only one
// that accepts the wood.

part of search

data GradedOffer<K: Lane> { row: Size, steps: u16, max_grade: u8, key: K }

// Returns each band's offers. A row is left out where one for the same grade pays as much for no
// more wood.
fn graded_offers<K: Lane>(
  bands: Bands,
  max_length: ProofOnly<Size>,
  value_limit: ProofOnly<i128>,
) -> List<List<GradedOffer<K>>> {
  proved require has_room<K>(bands, max_length, value_limit)
  claim are_graded(result, bands)

  spans = bands.spans[..]
  var rows = List.filled_by(spans.size, row => Size(row))
  rows.sort_by_int(row => {
    (Int(spans[row].max_grade) << 48) + (Int(spans[row].steps) << 32) - spans[row].value
  })

  var by_band = List.filled(bands.size(), List<GradedOffer<K>>())
  for row in rows {
    span = spans[row]
    if span.value == 0 { continue }
    key = K.key(span.value, spans.size.bit_width(), spans.size - 1 - row)
    for band in Int(span.first_band)..Int(span.last_band) + 1 {
      if by_band[band].last() is some(last) and spans[last.row].matches(span) { continue }
      by_band[band].push(GradedOffer { row, steps: span.steps, max_grade: span.max_grade, key })
    }
  }

  by_band
}

simd fn SearchWith.choose_around(
  edit self,
  stairs: Staircase,
  flaws: [Flaw],
  edit rows: List<Size>,
) {
  proved require stairs.top() <= @max_length and grades.are_sorted(flaws)
  claim are_best(rows, stairs, flaws, @bands.list, @bands.step_cm)
  claim identical(@bands, old @bands) and @max_length == old @max_length

  if @graded.is_empty() {
    @graded = graded_offers<K>(@bands, @max_length, @value_limit)
  }

  find_band_ends(stairs, @bands, edit @band_ends)

  var point = Int(@shortest_log), key = K.from_wide(0), floors = Floors.new()
  advance = min(@shortest_log, block_size)
  for band, band_end in @band_ends {
    while point < band_end {
      decreases band_end - point

      floors.rise_to(flaws, point)
      window = @best[point..point + @longest_log + block_size]
      block = best_of_graded_block(window, @graded[band], floors, point, key)
      keep_block(
        block,
        @tag_mask,
        edit @keys[point..point + block_size],
        edit @best[point + @longest_log..][..block_size],
      )
      point = min(point + advance, band_end)
      if flaws.get(floors.passed) is some(next) { point = min(point, next.from + 1) }
      key = @keys[point - 1]
    }
  }

  rows.clear()
  point -= 1
  var left = flaws[..floors.passed]
  best = @best[@longest_log..]
  while key > K.from_wide(0) {
    decreases point

    row = @bands.spans.size - 1 - key.bits_in(@tag_mask)
    rows.push(row)
    span = @bands.spans[row]

    // The log slides up as far as its diameter allows, and then back down below any flaw that's in
    // its way. It ends where the wood below is already worth this much, so no lower flaw can be.
    var end = min(point, @band_ends[span.last_band] - 1)
    while left.last() is some(flaw) and best[flaw.from] >= best[point] {
      decreases left.size

      if flaw.spoils(end - span.steps, end, span.max_grade) { end = flaw.from }
      left = left[..left.size - 1]
    }

    point = end - span.steps
    key = @keys[point]
  }
}

// Returns the keys of the block of points that starts at `point`, as `best_of_block` does. The
// window ends with those points.
inline fn best_of_graded_block<K: Lane>(
  window: [K],
  offers: [GradedOffer<K>],
  floors: Floors,
  point: Size,
  below: K,
) -> [K; block_size] {
  proved require every offer in offers { offer.steps + block_size <= window.size }

  var block = [below; block_size]
  for offer in offers {
    starts = window[window.size - block_size - offer.steps..][..block_size]
    first_lane = i32((floors.of(offer.max_grade) + offer.steps - point).clamp(0, block_size))
    for k in 0..block_size {
      sum = starts[k].wrapping_sum(offer.key)
      block[k] = if i32(k) >= first_lane { max(block[k], sum) } else { block[k] }
    }
  }

  block
}

// Whether each band's offers are rows that it sells, and no row that's left out does better.
spec fn are_graded<K: Lane>(by_band: [List<GradedOffer<K>>], bands: Bands) -> Bool {
  by_band.size == bands.min_tops_mm.size and every band, offers in by_band {
    (every offer in offers { is_graded(offer, bands, band) })
      and every row in 0..bands.spans.size { is_offered(offers, bands, band, row) }
  }
}

spec fn is_graded<K: Lane>(offer: GradedOffer<K>, bands: Bands, band: Int) -> Bool {
  span = bands.spans.get(offer.row) else return false
  span.covers(band)
    and span.value > 0
    and offer.steps == span.steps
    and offer.max_grade == span.max_grade
    and offer.key.wide()
      == key_of(Offer { row: offer.row, steps: span.steps, value: span.value }, bands)
}

spec fn is_offered<K: Lane>(offers: [GradedOffer<K>], bands: Bands, band: Int, row: Int) -> Bool {
  span = bands.spans.get(row) else return true
  not span.covers(band) or span.value == 0 or any offer in offers {
    offer.row < bands.spans.size and bands.spans[offer.row].matches(span)
  }
}
