test "a divider is exact on each side of every cell's edge" (stride: Stride) {
  divider = Divider.new(stride)
  for cell in 1..(1 << 15) / stride {
    expect divider.cell_of(i32(cell * stride)) == cell
    expect divider.cell_of(i32(cell * stride - 1)) == cell - 1
  }
}

test "a stride that doesn't divide every length gets no tables" {
  log = prices.Price { length_cm: 40, min_top_mm: 0, value: 1 }
  bands = prices.bands([log, prices.Price { ..log, length_cm: 42 }], 1)
  expect Tables.new(bands, 2) is not none and Tables.new(bands, 4) is none
}
