import sim
import ./plain
import ./store { Store }

// Loads stems into the group in a shuffled order, and compares its counts with their readings.
fn Group.expect_counts(edit self, stems: [List<u16>], falling_mm: [u16]) {
  var store = Store.new()
  for readings in stems { store.add(readings) }
  slots = List.filled_by(1 + Sim.below(group_size), _ => u16(Sim.below(stems.size)))
  longest = slots.map(slot => stems[slot].size - 1).max()
  section = store.section(0)
  if slots.any(slot => section.staircase(slot).words.size > max_words) {
    expect @load(section, slots) is none
    return
  }

  expect @load(section, slots) == longest

  var counts = List.filled(falling_mm.size, [Point(7); group_size])
  @count_points(falling_mm, edit counts, proof_only(lanes_of(section, slots)))
  for lane, slot in slots {
    profile = plain.thinnest_so_far(stems[slot])
    for index, diameter_mm in falling_mm {
      expect counts[index][lane] == profile.count(each => each >= diameter_mm)
    }
  }
}

// The group is used twice, so that it meets what the first stems left.
test "a group counts the points of stems like real ones" (_round: u8) {
  var group = Group.new()
  for _ in 0..2 {
    max_points = sim.one_of([3, 100, 700])
    stems = List.filled_by(1 + Sim.below(10), _ => plain.any_readings(max_points))
    group.expect_counts(stems, List.filled_by(8, _ => u16(Sim.below(410))).sorted().reversed())
  }
}

test "a group counts the points of any stems" (
  first: (u16, List<u16>),
  others: List<(u16, List<u16>)>,
  diameters_mm: List<u16>,
) {
  stems = ([first] + others.first_items(20)).map(((butt, rest)) => [butt] + rest)
  var group = Group.new()
  group.expect_counts(stems, (diameters_mm + stems[0] + [0]).sorted().reversed())
}

test "a stem that's too large for a group is refused" {
  var store = Store.new(), group = Group.new()
  store.add(List.filled(max_steps + 2, u16(9)))
  expect group.load(store.section(0), [0]) is none
}
