// Why moving, saving and loading a section's stems leaves each as it was.

part of store

spec fn is_stretch(stretch: [Staircase], stems: [Staircase], from: Int, to: Int) -> Bool {
  0 <= from <= to <= stems.size and stretch == stems[from..to]
}

spec fn words_of(stems: [Staircase]) -> Int { stems.sum(stairs => stairs.words.size) }

spec fn words_before(stems: [Staircase], places: [u16], slot: Int) -> Int {
  require 0 <= slot <= places.size

  places[..slot].sum(place => stems.map(stairs => Int(stairs.words.size)).get(place) else 0)
}

proof fn starts_add_up(section: Section, slot: Int) {
  require 0 <= slot <= section.starts.size
  claim end_in(section.starts, section.words.size, slot - 1)
    == range_list(0, slot).sum(each => section.at(each).words.size)
  decreases slot

  if slot > 0 { starts_add_up(section, slot - 1) }
}

// What lies at each slot, added up, is what each stem has.
pub proof fn sum_by_slot(section: Section, amount: fn(Staircase) -> Int) {
  claim range_list(0, section.starts.size).sum(slot => amount(section.at(slot)))
    == section.stems.sum(stairs => amount(stairs))

  by_slot = range_list(0, section.starts.size).map(slot => amount(section.at(slot)))
  by_place = section.stems.map(stairs => amount(stairs))
  if not section.slots.is_empty() {
    order.sum_in_order(section.slots, by_slot)
    prove section.slots.map(slot => by_slot.get(slot) else 0) == by_place
  }
}

proof fn has_all_words(section: Section) {
  claim section.words.size == words_of(section.stems)

  starts_add_up(section, section.starts.size)
  sum_by_slot(section, stairs => stairs.words.size)
}

proof fn moves_every_word(section: Section, places: [u16]) {
  require places.size == section.stems.size, order.is_order(places)
  claim words_before(section.stems, places, places.size) == section.words.size

  has_all_words(section)
  order.sum_in_order(places, section.stems.map(stairs => Int(stairs.words.size)))
}

spec fn is_full_of(stems: [Staircase]) -> Bool {
  stems.size >= max_section_stems or words_of(stems) > u16.max_value()
}

// Whether some bytes are the records of one section, with so many stems.
spec fn is_piece(bytes: [u8], stem_count: Int) -> Bool {
  stems = stems_in(bytes)
  are_records(bytes)
    and stems.size == stem_count
    and stem_count <= max_section_stems
    and (stems.is_empty() or words_of(stems[..stems.size - 1]) <= u16.max_value())
}

spec fn are_pieces(bytes: [u8], first_stems: [Size], byte_starts: [Size]) -> Bool {
  first_stems.size == byte_starts.size
    and first_stems.size > 0
    and first_stems[0] == 0
    and byte_starts[0] == 0
    and (every start in byte_starts { start <= bytes.size })
    and every n in 1..first_stems.size {
      byte_starts[n - 1] <= byte_starts[n]
        and first_stems[n - 1] < first_stems[n]
        and is_piece(bytes[byte_starts[n - 1]..byte_starts[n]], first_stems[n] - first_stems[n - 1])
    }
}

spec fn is_loaded(loaded: (Full, Size)?, bytes: [u8]) -> Bool {
  (section, longest) = loaded else return not can_load(bytes)
  can_load(bytes)
    and section.stems == stems_in(bytes)
    and every stairs in section.stems { stairs.top() <= longest }
}

proof fn same_end(a: [u8], b: [u8], i: Int) {
  require 0 <= i, 0 < leb128.end(a, i) <= b.size
  require every k in 0..leb128.end(a, i) { a[k] == b[k] }
  claim leb128.end(b, i) == leb128.end(a, i) and leb128.end(a, i) > i
  decreases 10 - i

  if i < 10 and a[i] >= 128 { same_end(a, b, i + 1) }
}

proof fn same_value(a: [u8], b: [u8], size: Int) {
  require 0 <= size <= min(min(a.size, b.size), 10), every k in 0..size { a[k] == b[k] }
  claim leb128.value(a, size) == leb128.value(b, size)
}

// A record doesn't depend on what follows it.
proof fn same_record(a: [u8], b: [u8]) {
  require 0 < record_size(a) <= b.size, a[..record_size(a)] == b[..record_size(a)]
  claim record_size(b) == record_size(a) and first_record(b) == first_record(a)

  same_end(a[2..], b[2..], 0)
  same_value(a[2..], b[2..], leb128.end(a[2..], 0))
}

proof fn records_join(bytes: [u8], at: Int) {
  require 0 <= at <= bytes.size, are_records(bytes[..at])
  claim are_records(bytes) == are_records(bytes[at..])
  claim stems_in(bytes) == stems_in(bytes[..at]) + stems_in(bytes[at..])
  decreases at

  if at > 0 {
    size = record_size(bytes[..at])
    same_record(bytes[..at], bytes)
    records_join(bytes[size..], at - size)
  }
}

proof fn one_more_record(bytes: [u8], start: Int, at: Int) {
  spec end = at + record_size(bytes[at..])

  require 0 <= start <= at <= bytes.size,
    are_records(bytes[start..at]),
    record_size(bytes[at..]) > 0

  claim are_records(bytes[start..end])
  claim stems_in(bytes[start..end]) == stems_in(bytes[start..at]) + [first_record(bytes[at..])]

  same_record(bytes[at..], bytes[at..end])
  records_join(bytes[start..end], at - start)
}

// Each section's records describe its own stretch of the stems.
proof fn piece_is_stretch(bytes: [u8], first_stems: [Size], byte_starts: [Size], n: Int) {
  spec stems = stems_in(bytes)

  require are_pieces(bytes, first_stems, byte_starts), 0 <= n < first_stems.size

  claim is_stretch(stems_in(bytes[byte_starts[n]..]), stems, first_stems[n], stems.size)
  claim n == 0
    or is_stretch(
      stems_in(bytes[byte_starts[n - 1]..byte_starts[n]]),
      stems,
      first_stems[n - 1],
      first_stems[n],
    )

  decreases n

  if n > 0 {
    piece_is_stretch(bytes, first_stems, byte_starts, n - 1)
    (from, to) = (byte_starts[n - 1], byte_starts[n])
    records_join(bytes[from..], to - from)
  }
}

spec fn head_for(stairs: Staircase) -> Int { 2 + leb128.encoding(stairs.words.size).size }

spec fn bytes_for(stems: [Staircase]) -> Int {
  claim result >= 0

  stems.sum(stairs => head_for(stairs)) + 8 * words_of(stems)
}

proof fn records_append(first: [u8], stems: [Staircase], second: [u8], more: [Staircase]) {
  require are_records_of(first, stems), are_records_of(second, more)
  claim are_records_of(first + second, stems + more)

  records_join(first + second, first.size)
}

proof fn fewer_words(stems: [Staircase], fewer: Int, more: Int) {
  require 0 <= fewer <= more <= stems.size
  claim words_of(stems[..fewer]) <= words_of(stems[..more])
}

proof fn words_before_grow(stems: [Staircase], places: [u16], fewer: Int, more: Int) {
  require 0 <= fewer <= more <= places.size
  claim words_before(stems, places, fewer) <= words_before(stems, places, more)
}

// Whatever lies at a slot is one of the section's stems.
pub proof fn slot_has_a_stem(section: Section, slot: Int) {
  require 0 <= slot < section.starts.size
  claim section.stems.has(section.at(slot)) and section.at(slot).is_proper()

  if not section.slots.is_empty() {
    order.has_every_place(section.slots)
    prove section.at(slot) == section.stems[order.position_in(section.slots, slot)]
  }
}

// Each slot has the stem of some place.
proof fn slots_are_an_order(section: Section) {
  claim every slot in 0..section.size() {
    any place in 0..section.size() { section.slot_of(place) == slot }
  } by {
    if not section.slots.is_empty() { order.has_every_place(section.slots) }
  }
}
