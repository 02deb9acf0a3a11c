test "the members are in order, and each one's rank is its position" (numbers: List<u16>) {
  ranks = Ranks.of(numbers)
  var expected = numbers.sorted()
  expected.dedup()
  expect ranks.members == expected
  for position, member in expected { expect ranks.rank(member) == position }
}
