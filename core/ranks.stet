// A set of 16-bit numbers that can say where each comes in order, with no sorting or searching.

pub type Ranks {
  bits: List<u64>,

  // How many members the earlier words have.
  counts_before: List<Size>,

  // In rising order.
  pub readonly members: List<u16>,
}

pub fn Ranks.of(numbers: [u16]) -> Ranks {
  var bits = List.filled((numbers.max() else 0) / 64 + 1, u64(0))
  for number in numbers { bits[number / 64] |= u64(1) << (number % 64) }

  var counts_before = List<Size>.filled(bits.size, 0), members = List<u16>()
  members.reserve(bits.sum(word => word.count_ones()))
  for index, word in bits {
    counts_before[index] = members.size
    var rest = word
    while rest != 0 {
      members.push(u16(64 * index + rest.trailing_zeros()))
      rest &= rest - 1
    }
  }

  Ranks { bits, counts_before, members }
}

// Returns a member's position in `members`.
pub inline fn Ranks.rank(self, member: u16) -> Size {
  below = @bits[member / 64] & ((u64(1) << (member % 64)) - 1)
  @counts_before[member / 64] + below.count_ones()
}
