import sim
import ./plain

fn expect_same_as_plain(readings: [u16]) {
  var fast: List<u64> = [7], slow: List<u64> = [7]
  write(readings, edit fast)
  plain_write(readings, edit slow)
  expect fast == slow
}

test "stems like real ones, both gentle and steep" (_round: u8) {
  expect_same_as_plain(plain.any_readings(sim.one_of([40, 200, 1500])))
}

test "stems that end on each side of a chunk's edge" {
  size = each(1, 2, 31, 32, 33, 34, 64, 65, 66, 97, 98)
  fall = each(0, 1, 7, 8, 63, 64, 600)
  expect_same_as_plain(List.filled_by(size, point => u16(65_535 - fall * point)))
}

test "one sudden drop, on each side of what a word can hold" {
  at = each(1, 8, 9, 32, 33, 40, 399)
  drop = each(32, 33, 56, 57, 64, 65_535)
  expect_same_as_plain(List.filled_by(400, point => u16(65_535 - drop * Int(point >= at))))
}
