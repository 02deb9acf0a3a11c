// A set of 16-bit numbers that can say where each comes in order, with no sorting or searching.

import masks
import ./staircase { is_one, ones }

pub type Ranks {
  bits: List<u64>,

  // How many members the earlier words have.
  counts_before: List<Size>,

  // In rising order.
  pub readonly members: List<u16>,
}
  claim @counts_before.size == @bits.size
  claim every index, count in @counts_before { count == ones(@bits, 64 * index) }
  claim are_listed(@members, @bits, 64 * @bits.size)

pub spec fn is_rising(numbers: [u16]) -> Bool {
  every j in 0..numbers.size {
    every i in 0..j { numbers[i] < numbers[j] }
  }
}

// Whether these are the positions of the 1s among the first bits.
spec fn are_listed(members: [u16], bits: [u64], bit_count: Int) -> Bool {
  is_rising(members)
    and members.size == ones(bits, bit_count)
    and (every member in members { member < bit_count and is_one(bits, member) })
    and every at in 0..bit_count {
      not is_one(bits, at) or members.get(ones(bits, at)) is some(member) and member == at
    }
}

pub spec fn Ranks.has(self, number: Int) -> Bool { is_one(@bits, number) }

pub fn Ranks.of(numbers: [u16]) -> Ranks {
  claim every number in numbers { result.has(number) }
  claim every member in result.members { numbers.has(member) }

  var bits = List.filled((numbers.max() else 0) / 64 + 1, u64(0))
  for done, number in numbers {
    invariant every at in 0..64 * bits.size { is_one(bits, at) == numbers[..done].has(u16(at)) }

    bits[number / 64] |= u64(1) << (number % 64)
  }

  var counts_before = List<Size>.filled(bits.size, 0), members = List<u16>()
  members.reserve(bits.sum(word => word.count_ones()))
  for index, word in bits {
    invariant counts_before.size == bits.size and are_listed(members, bits, 64 * index)
    invariant every earlier in 0..index { counts_before[earlier] == ones(bits, 64 * earlier) }

    counts_before[index] = members.size
    var rest = word
    spec var from = 0
    while rest != 0 {
      invariant 0 <= from <= 64 and are_listed(members, bits, 64 * index + from)
      invariant every k in 0..64 { has_bit(rest, k) == (k >= from and has_bit(word, k)) }

      at = masks.first_set_bit(rest)
      proof skips_zeros(members, bits, 64 * index + from, 64 * index + at)
      members.push(u16(64 * index + at))
      rest = masks.clear_first_set_bit(rest)
      spec from = at + 1
    }
  }

  Ranks { bits, counts_before, members }
}

// Returns a member's position in `members`.
internal inline fn Ranks.rank(self, member: u16) -> Size {
  proved require @has(member)
  claim result < @members.size and @members[result] == member

  proof staircase.ones_in_word(@bits, member / 64, member % 64)
  below = @bits[member / 64] & ((u64(1) << (member % 64)) - 1)
  @counts_before[member / 64] + below.count_ones()
}

proof fn skips_zeros(members: [u16], bits: [u64], from: Int, to: Int) {
  require 0 <= from <= to,
    are_listed(members, bits, from),
    every at in from..to { not is_one(bits, at) }
  claim are_listed(members, bits, to)
}
