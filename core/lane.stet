// The arithmetic that the search needs, for each width of number that it can run on.

internal trait Lane: Plain + Ordered {
  from_wide(n: i128) -> Self
    proved require 0 <= n < -Self.lowest().wide()

  wide(self) -> i128

  key(value: u32, tag_bits: Int, tag: Int) -> Self
    proved require 0 <= tag_bits < 60
      and tag >= 0
      and (value << tag_bits) + tag < -Self.lowest().wide()

  lowest() -> Self
  wrapping_sum(self, other: Self) -> Self

  bits_in(self, mask: Self) -> Int
    proved require 0 <= mask.wide() <= Int.max_value()

  without(self, mask: Self) -> Self
}

pub i32 is Lane {
  fn from_wide(n: i128) -> i32 { i32(n) }
  fn wide(self) -> i128 { self }
  fn key(value: u32, tag_bits: Int, tag: Int) -> i32 { i32((Int(value) << tag_bits) + tag) }
  fn lowest() -> i32 { i32.min_value() }
  fn wrapping_sum(self, other: i32) -> i32 { self +% other }
  fn bits_in(self, mask: i32) -> Int { self & mask }
  fn without(self, mask: i32) -> i32 { self & ~mask }
}

pub Int is Lane {
  fn from_wide(n: i128) -> Int { Int(n) }
  fn wide(self) -> i128 { self }
  fn key(value: u32, tag_bits: Int, tag: Int) -> Int { (Int(value) << tag_bits) + tag }
  fn lowest() -> Int { Int.min_value() }
  fn wrapping_sum(self, other: Int) -> Int { self +% other }
  fn bits_in(self, mask: Int) -> Int { self & mask }
  fn without(self, mask: Int) -> Int { self & ~mask }
}

pub i128 is Lane {
  fn from_wide(n: i128) -> i128 { n }
  fn wide(self) -> i128 { self }
  fn key(value: u32, tag_bits: Int, tag: Int) -> i128 { (i128(value) << tag_bits) + tag }
  fn lowest() -> i128 { i128.min_value() }
  fn wrapping_sum(self, other: i128) -> i128 { self +% other }
  fn bits_in(self, mask: i128) -> Int { Int(self & mask) }
  fn without(self, mask: i128) -> i128 { self & ~mask }
}
