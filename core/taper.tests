test "a bulge is taken off, and a dip holds for the rest of the stem" {
  expect smooth([300, 296, 304, 299, 290]) == [300, 296, 296, 296, 290]
  expect smooth([300, 0, 290]) == [300, 0, 0]
  expect smooth([]).is_empty()
}

test "each diameter is the thinnest reading so far" (measured: List<u16>) {
  for i, diameter in smooth(measured) { expect measured[..i + 1].min() == diameter }
}
