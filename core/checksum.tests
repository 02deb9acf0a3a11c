test "the pieces make no difference" (bytes: List<u8>, piece_size: u8) {
  expect crc32(bytes, 1 + piece_size % 9) == crc.crc32(0, bytes)
}

test "pieces of the usual size" {
  bytes = List.filled_by(each(0, 1) + (2 << 20), index => u8(index % 251))
  expect crc32(bytes) == crc.crc32(0, bytes)
}
