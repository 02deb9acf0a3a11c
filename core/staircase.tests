import ./encode

fn words_of(profile: [u16]) -> List<u64> {
  var words = List<u64>()
  encode.write(profile, edit words)
  words
}

// Compares both questions with the profile itself, on each side of each of its corners.
fn expect_reads_back(profile: [u16]) {
  words = words_of(profile)
  stairs = Staircase { butt_mm: profile[0], words }
  expect stairs.is_well_formed() and stairs.length() == profile.size - 1
  expect stairs.diameter_at(-1) is none and stairs.diameter_at(profile.size) is none
  expect stairs.points_at_least(0) == profile.size

  var climber = Climber.new(), gauge = Gauge.new()
  for point, diameter in profile {
    expect stairs.diameter_at(point) == diameter
    expect point == 0 or gauge.diameter_at(stairs, point) == diameter
    if point > 0 and profile[point - 1] == diameter { continue }
    expect stairs.points_at_least(Int(diameter) + 1) == point
    expect climber.points_at_least(stairs, diameter) == profile.count(each => each >= diameter)
  }
}

test "the format, worked by hand" {
  expect words_of([300, 300, 298, 297]) == [0b101001]
  expect words_of([300]).is_empty()
  expect words_of([300, 236, 236]) == [0, 0b11]
}

test "writing leaves the earlier words alone" {
  var words: List<u64> = [7]
  encode.write([9, 8], edit words)
  expect words == [7, 0b10]
}

test "any profile reads back" (butt_mm: u16, rest: List<u16>) {
  expect_reads_back(taper.smooth([butt_mm] + rest.sorted().reversed()))
}

test "a gentle taper reads back" (drops: List<u8>) {
  var profile: List<u16> = [60_000]
  for drop in drops.first_items(200) {
    for _ in 0..=drop / 32 { profile.push(profile[profile.size - 1] - drop % 4) }
  }

  expect_reads_back(profile)
}

test "runs of either bit that end at the edge of a word" {
  flat = each(1, 63, 64, 65, 66, 129)
  drop = u16(each(0, 1, 63, 64, 65, 128, 65_535))
  expect_reads_back(List.filled(flat, u16(65_535)) + List.filled(each(0, 1, 64), 65_535 - drop))
}

test "nth_one finds each 1 in a word" (word: u64) {
  for tried in [word, ~word, word *% 0x9e37_79b9_7f4a_7c15] {
    var n = 0
    for bit in 0..64 {
      if (tried >> bit) & 1 == 1 {
        expect nth_one(tried, n) == bit
        n += 1
      }
    }
  }
}
