fn rows_by_band(prices: [Price]) -> List<(u16, List<Size>)> {
  bands(prices, 10).map(band => (band.min_top_mm, band.offers.map(offer => offer.row)))
}

test "a length that's off the grid is rounded up" {
  price = Price { length_cm: 425, min_top_mm: 0, value: 1 }
  expect price.steps(5) == 85 and price.steps(10) == 43 and price.steps(65_535) == 1
}

test "a band starts at each limit" {
  saw = Price { length_cm: 430, min_top_mm: 180, max_top_mm: 399, value: 900 }
  pulp = Price { length_cm: 300, min_top_mm: 60, max_top_mm: 599, value: 100 }
  expect rows_by_band([saw, pulp]) == [(600, []), (400, [1]), (180, [1, 0]), (60, [1])]
  expect rows_by_band([]).is_empty()
}

test "an offer is dropped if it pays nothing, or no more than one that's as short" {
  short = Price { length_cm: 300, min_top_mm: 60, value: 100 }
  long = Price { ..short, length_cm: 400 }
  free = Price { ..short, length_cm: 10, value: 0 }
  expect rows_by_band([long, short, short, free]) == [(60, [1])]
}
