fn rows_by_band(prices: [Price]) -> List<(u16, List<Size>)> {
  found = bands(prices, 10)
  List.filled_by(found.size(), band => {
    (found.min_tops_mm[band], found.offers_in(band).map(offer => offer.row))
  })
}

test "a length that's off the grid is rounded up" {
  price = Price { length_cm: 425, min_top_mm: 0, value: 1 }
  expect price.steps(5) == 85 and price.steps(10) == 43 and price.steps(65_535) == 1
}

test "a band starts at each limit" {
  saw = Price { length_cm: 430, min_top_mm: 180, max_top_mm: 399, value: 900 }
  pulp = Price { length_cm: 300, min_top_mm: 60, max_top_mm: 599, value: 100 }
  expect rows_by_band([saw, pulp]) == [(600, []), (400, [1]), (180, [1, 0]), (60, [1])]
  expect rows_by_band([]).is_empty()
}

test "an offer is dropped if it pays nothing, or no more than one that's as short" {
  short = Price { length_cm: 300, min_top_mm: 60, value: 100 }
  long = Price { ..short, length_cm: 400 }
  free = Price { ..short, length_cm: 10, value: 0 }
  expect rows_by_band([long, short, short, free]) == [(60, [1])]
}

test "a list with too many bands and lengths for one table" {
  list = List.filled_by(100, row => Price {
    length_cm: u16(10 + 10 * row),
    min_top_mm: u16(2 * row),
    max_top_mm: u16(2 * row + 2),
    value: u32(1 + row),
  })

  found = rows_by_band(list)
  expect found.size == 200
  for (top_mm, rows) in found {
    expect rows == List.filled_by(100, row => row).filter(row => 0 <= top_mm - 2 * row <= 2)
  }
}
