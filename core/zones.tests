import ./prices { Price }

fn price(length_cm: u16, min_top_mm: u16, max_top_mm: u16, value: u32) -> Price {
  Price { length_cm, min_top_mm, max_top_mm, value }
}

fn band_ranges(list: [Price], stride: Stride) -> List<(Size, Size)> {
  zones(prices.bands(list, 1), stride).map(zone => (zone.first_band, zone.last_band))
}

test "the stride divides every length, and leaves the shortest enough cells" {
  bands = prices.bands([price(310, 0, 9, 1), price(340, 0, 9, 1)], 1)
  expect longest_stride(bands, 8) == 10 and longest_stride(bands, 32) == 5
  expect longest_stride(bands, 200) == 1 and longest_stride(prices.bands([], 1), 8) == 1
  expect longest_stride(prices.bands([price(65_535, 0, 9, 1)], 1), 8) == 255
}

test "bands are paired where the thinner pays more, or as much from an earlier row" {
  thick = price(40, 200, 65_535, 7)
  unpaired: List<(Size, Size)> = [(0, 0), (1, 1)]
  paired: List<(Size, Size)> = [(0, 0), (0, 1), (1, 1)]
  expect band_ranges([thick, price(40, 100, 199, 7)], 5) == unpaired
  expect band_ranges([price(40, 100, 199, 7), thick], 5) == paired
  expect band_ranges([thick, price(40, 100, 199, 8)], 5) == paired
  expect band_ranges([thick, price(40, 100, 199, 8)], 1) == unpaired
  expect band_ranges([thick, price(35, 100, 199, 1)], 5) == paired
  expect band_ranges([thick, price(45, 100, 199, 6)], 5) == unpaired
}

test "a row is matched by a shorter log that pays the same, and not by one that pays more" {
  rival_value = u32(each(6, 7, 8))
  bands = prices.bands([price(50, 100, 300, 7), price(40, 100, 199, rival_value)], 1)
  expect is_ever_matched(bands, Offer { row: 0, steps: 50, value: 7 }) == (rival_value == 7)
}
