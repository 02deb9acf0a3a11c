test "a divider is exact on each side of every cell's edge" (stride: Stride) {
  divider = Divider.new(stride)
  for cell in 1..(1 << 15) / stride {
    expect divider.cell_of(i32(cell * stride)) == cell
    expect divider.cell_of(i32(cell * stride - 1)) == cell - 1
  }
}
