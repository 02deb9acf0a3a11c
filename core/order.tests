test "every place comes once" (stems: List<(Size, u16)>) {
  order = alike_together(stems.map(stem => stem.0), stems.map(stem => stem.1))
  expect order.sorted() == List.filled_by(stems.size, place => u16(place))
}

test "the short stems come first, and then the long ones, each from thin to thick" {
  lengths = List<Size>.filled_by(512, place => 100 + 100 * (place % 2))
  butts_mm = List.filled_by(512, place => u16(511 - place))
  expected = List.filled_by(512, at => u16(510 - 2 * (at % 256) + at / 256))
  expect alike_together(lengths, butts_mm) == expected
}
