import leb128

// Stem i has a butt of 1000 + i % 1000 mm, and is as thick all the way up.
fn store_of(lengths: [Int]) -> Store {
  var store = Store.new()
  for index, length in lengths { store.add(List.filled(length + 1, u16(1000 + index % 1000))) }
  store
}

fn expect_holds(store: Store, lengths: [Int]) {
  expect store.size == lengths.size and store.max_length == (lengths.max() else 0)
  for index, length in lengths {
    stairs = store.staircase(index)
    expect stairs.butt_mm == 1000 + index % 1000 and stairs.length() == length
  }
}

fn Store.section_sizes(self) -> List<Size> {
  List.filled_by(@section_count(), number => @section(number).size())
}

test "a section ends when it has enough stems" {
  lengths = List.filled_by(each(0, 4095, 4096, 8200), index => index % 70)
  store = store_of(lengths)
  expect_holds(store, lengths)
  expect store.section_sizes() == List.filled(lengths.size / 4096, 4096) + [lengths.size % 4096]
}

test "a section ends when the next stem would start too far in, however long its last is" {
  word_count = each(65_534, 65_535, 70_000)
  var records: List<u8> = [232, 3, 1, 255, 255, 255, 255, 255, 255, 255, 255, 233, 3]
  leb128.put(edit records, u64(word_count))
  records.grow_by(8 * word_count, 255)
  var store = Store.from_records(records)
  store.add([1002])
  expect store.to_records(0, 0) == records + [234, 3, 0]
  expect_holds(store, [64, 64 * word_count, 0])
  expected: List<Size> = if word_count == 65_534 { [3] } else { [2, 1] }
  expect store.section_sizes() == expected
}

test "a full section has its shortest stems first, but its last stays last" {
  store = store_of(List.filled_by(4096, index => if index % 16 == 15 { 1 } else { 50 }))
  section = store.section(0)
  expect List.filled_by(256, slot => section.staircase(slot).length()).count(n => n == 1) == 255
  expect section.slot_of(4095) == 4095
}

// A store has proof-only fields, and so no `==`. This compares all of its others.
pub fn are_alike(a: Store, b: Store) -> Bool {
  (a.first_stems, a.size, a.max_length) == (b.first_stems, b.size, b.max_length)
    and a.open.lengths == b.open.lengths
    and every number in 0..a.section_count() {
      (x, y) = (a.section(number), b.section(number))
      x.words == y.words
        and x.butts_mm == y.butts_mm
        and x.starts == y.starts
        and x.slots == y.slots
    }
}
