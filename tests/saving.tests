// The saved formats, and the bytes that `from_bytes` refuses.

import codec
import crc
import leb128
import sim
import stems { LoadError, Price, Stand, StepCm, Yield, are_alike }
import ../core/plain
import ./helpers {
  expect_grades_of_two_marks, expect_valid_and_best, four_stems, mark, marked_stand, message_of,
  stand_of, stem_at, ten_meters,
}

fn sealed(take bytes: List<u8>) -> List<u8> {
  bytes.put_le32(crc.crc32(0, bytes))
  bytes
}

// Returns the saved form of a step and the records after it.
fn in_format(format: u8, body: [u8]) -> List<u8> {
  var bytes = concat(["STEM", [format], body.first_items(2)])
  if format > 1 { bytes.put_le64(u64(5 + 8 + body.size + 4)) }
  bytes.extend(body[min(2, body.size)..])
  sealed(bytes)
}

// Returns format 3 for two stems of 200 and 0 steps, with any bytes for their marks.
fn with_marks(saved_marks: [u8], marks_size: u64? = none) -> List<u8> {
  unmarked = stand_of(10, [List.filled(201, 300), [7]]).to_bytes()
  size = marks_size else u64(saved_marks.size)
  in_format(3, concat([[10, 0], size.le_bytes(), saved_marks, unmarked[15..unmarked.size - 4]]))
}

// The second stem's record begins with the CRC-32 that format 1 would have after the first.
fn three_stems() -> Stand {
  stand_of(100, [[212, 203, 191], [525, 525, 521, 519], [300, 290, 280]])
}

fn three_stems_in_format_1() -> List<u8> {
  codec.from_hex(
    "5354454d016400d400010002400000000000"
      + "0d02012101000000000000"
      + "2c01010004200000000000"
      + "4944a7c0"
  ) else panic("it's hex")
}

fn load_error(bytes: [u8]) -> LoadError? {
  _ = Stand.from_bytes(bytes) catch e { return e }
  none
}

fn load_message(bytes: [u8]) -> Text {
  message_of(() => { _ = Stand.from_bytes(bytes) })
}

// A checksum at the new end is the worst that any readings, or any added bytes, could spell.
fn expect_other_lengths_refused(saved: [u8], added: [u8]) {
  for size in 5..saved.size - 4 { expect load_error(sealed(saved[..size])) == :damaged }
  for longer in [
    concat([saved, [0], added]),
    sealed(concat([saved, added])),
    concat([saved, saved]),
  ] {
    expect load_error(longer) == :damaged
  }
}

test "the saved format, worked by hand" {
  stand = stand_of(10, [[300, 300, 298, 297], [7]])
  records: List<u8> = [44, 1, 1, 0b101001, 0, 0, 0, 0, 0, 0, 0, 7, 0, 0]
  expect stand.to_bytes() == sealed(concat(["STEM", [2, 10, 0, 33, 0, 0, 0, 0, 0, 0, 0], records]))
  expect are_alike(Stand.from_bytes(sealed(concat(["STEM", [1, 10, 0], records]))), stand)
}

test "the saved format with marks, worked by hand" {
  var stand = Stand.new(10)
  stand.add_marked(List.filled(201, 300), [mark(9, 1275, 5000), mark(255, 15, 21)])
  stand.add([7])
  saved = with_marks([0, 1, 3, 255, 0, 127, 200, 1, 9])
  expect stand.to_bytes() == saved and are_alike(Stand.from_bytes(saved), stand)
}

test "a stand with no wood that's worse than grade 0 is saved in format 2" {
  stand = marked_stand([[], [mark(0, 0, 500)], [mark(2, 1000, 1100)]])
  expect stand.to_bytes() == stand_of(100, List.filled(3, ten_meters)).to_bytes()
  expect stand.to_bytes()[4] == 2
}

test "a saved stand loads as it was" (step_cm: StepCm, stems: List<(u16, List<u16>)>) {
  stand = stand_of(step_cm, stems.map(((butt, rest)) => [butt] + rest))
  expect are_alike(Stand.from_bytes(stand.to_bytes()), stand)
}

test "a saved stand loads with its marks, which take at most 16 bytes each" (_round: u8) {
  var stand = Stand.new(2), unmarked = Stand.new(2), mark_count = 0
  for _ in 0..Sim.below(6) {
    readings = plain.any_readings(300)
    marked = plain.any_marks(2 * readings.size)
    stand.add_marked(readings, marked)
    unmarked.add(readings)
    mark_count += marked.size
  }

  saved = stand.to_bytes()
  expect are_alike(Stand.from_bytes(saved), stand)
  expect saved.size <= unmarked.to_bytes().size + 16 * mark_count
}

// The first stem's count of words takes two bytes, and the stems fill a section exactly or not.
test "a stand of several sections is saved record by record, and loads as it was" {
  var stand = Stand.new(10), body: List<u8> = [10, 0]
  for index in 0..each(4096, 4200) {
    word_count = if index == 0 { 128 } else { index % 3 }
    stand.add(List.filled(64 * word_count + 1, u16(index)))
    body.put_le16(u16(index))
    leb128.put(edit body, u64(word_count))
    body.grow_by(8 * word_count, 255)
  }

  expect stand.to_bytes() == in_format(2, body)
  expect are_alike(Stand.from_bytes(in_format(1, body)), stand)
  expect are_alike(Stand.from_bytes(in_format(2, body)), stand)
}

test "a stand in format 1 loads, and is saved again in format 2" {
  stand = Stand.from_bytes(three_stems_in_format_1())
  expect stand.size() == 3 and stem_at(stand, 0).diameter_at(200) == 191
  expect stem_at(stand, 1).diameter_at(300) == 519 and stem_at(stand, 2).diameter_at(100) == 290
  expect stand.total([Price { length_cm: 200, min_top_mm: 200, value: 7 }])
    == Yield { value: 14, log_counts: [2] }
  expect stand.to_bytes() == three_stems().to_bytes()
}

test "an empty stand loads on its grid, but not without its last byte" {
  saved = Stand.new(10).to_bytes()
  loaded = Stand.from_bytes(saved)
  expect loaded.size() == 0 and loaded.step_cm == 10
  expect load_error(saved[..saved.size - 1]) == :damaged
}

test "any words that load make a stem that can be planned" (
  butt_mm: u16,
  words: List<u64>,
  list: List<Price>,
) {
  var body: List<u8> = [100, 0]
  body.put_le16(butt_mm)
  body.push(u8(min(words.size, 4)))
  for word in words.first_items(4) { body.put_le64(word) }
  stand = Stand.from_bytes(in_format(each(1, 2), body)) catch :malformed { return }

  stem = stem_at(stand, 0)
  readings = List.filled_by(stem.length_cm() / 100 + 1, point => {
    stem.diameter_at(100 * point) else panic("off the stem")
  })

  expect are_alike(stand_of(100, [readings]), stand)
  expect_valid_and_best(stem.best_cuts(list), readings, list, 100)
}

test "a saved stand that's cut short, or has any bit flipped, is refused" {
  written = stand_of(10, [[300, 290, 200, 100], [7], [90, 80]]).to_bytes()
  saved = in_format(each(1, 2), concat([written[5..7], written[15..written.size - 4]]))
  for size in 0..saved.size {
    expected: LoadError = if size < 4 { :not_a_stand } else { :damaged }
    expect load_error(saved[..size]) == expected
  }

  for bit in 0..8 * saved.size {
    var flipped = copy saved
    flipped[bit / 8] ^= u8(1) << (bit % 8)
    expected: LoadError = match bit / 8 {
      0..=3 => :not_a_stand
      4 if flipped[4] != 3 => :unknown_version(flipped[4])
      else => :damaged
    }

    expect load_error(flipped) == expected
  }
}

test "a cut is refused even where the next stem's readings look like a checksum" {
  saved = three_stems().to_bytes()
  expect Stand.from_bytes(saved).size() == 3
  for size in 0..saved.size {
    expected: LoadError = if size < 4 { :not_a_stand } else { :damaged }
    expect load_error(saved[..size]) == expected
  }
}

test "three stems are refused at another length, even with the right checksum for it" {
  expect_other_lengths_refused(three_stems().to_bytes(), [])
}

test "any stand is refused at another length, even with the right checksum for it" (
  step_cm: StepCm,
  stems: List<(u8, List<u8>)>,
  added: List<u8>,
) {
  measured = stems.map(((butt, rest)) => ([butt] + rest).map(mm => u16(mm)))
  expect_other_lengths_refused(stand_of(step_cm, measured).to_bytes(), added)
}

test "a stand in one format can't pass for the other" {
  var older = three_stems_in_format_1(), newer = three_stems().to_bytes()
  (older[4], newer[4]) = (2, 1)
  expect load_error(older) == :damaged and load_error(newer) == :damaged
}

test "bytes that are refused get a message that says why" {
  var newer = Stand.new(10).to_bytes()
  newer[4] = 4
  expect load_message("STE") == "this isn't a saved stand"
  expect load_message(newer) == "the stand was saved in format 4, which isn't supported"
  expect load_message(newer[..8]) == "the saved stand is damaged or incomplete"
  expect load_message(in_format(2, [0, 0]))
    == "the saved stand has an impossible step, stem or mark"
}

test "an impossible stand is refused even if its checksum is right" {
  format: u8 = each(1, 2)
  expect load_error(in_format(format, [10, 0, 2, 0, 1, 0b100, 0, 0, 0, 0, 0, 0, 0])) is none

  too_thin: List<u8> = [10, 0, 1, 0, 1, 0b100, 0, 0, 0, 0, 0, 0, 0]
  spare_word: List<u8> = [10, 0, 99, 0, 1, 0, 0, 0, 0, 0, 0, 0, 0]
  huge_count: List<u8> = [10, 0, 99, 0, 255, 255, 255, 255, 255, 255, 255, 255, 127]
  missing_words: List<u8> = [10, 0, 99, 0, 255, 255, 255, 255, 255, 255, 255, 127]
  no_step: List<u8> = [0, 0]
  for body in [too_thin, spare_word, huge_count, missing_words, no_step] {
    expect load_error(in_format(format, body)) == :malformed
  }

  expect load_error(in_format(1, [])) == :malformed
}

test "an impossible stem is refused wherever it lies among the sections" {
  bad = each(0, 4095, 4096, 8191, 8192)
  var body: List<u8> = [10, 0]
  for index in 0..8193 {
    body.extend([if index == bad { 1 } else { 2 }, 0, 1, 0b100, 0, 0, 0, 0, 0, 0, 0])
  }

  expect load_error(in_format(each(1, 2), body)) == :malformed
}

test "a saved stand with marks is refused if it's cut short, added to or changed in one byte" {
  saved = marked_stand(four_stems).to_bytes()
  loaded = Stand.from_bytes(saved)
  expect_grades_of_two_marks(stem_at(loaded, 3))
  expect_other_lengths_refused(saved, [])
  for at in 0..saved.size {
    expected: LoadError = if at < 4 { :not_a_stand } else { :damaged }
    expect load_error(saved[..at]) == expected
    for change in 1..256 {
      var changed = copy saved
      changed[at] ^= u8(change)
      is_unknown = changed[4] is not 1..=3
      expect load_error(changed) == if is_unknown { :unknown_version(changed[4]) } else { expected }
    }
  }
}

test "impossible marks are refused even if the checksum is right" {
  expect load_error(with_marks([0, 5, 200, 1, 1, 0, 5, 6, 1])) is none

  past_the_top: List<u8> = [0, 5, 201, 1, 1]
  past_its_own_top: List<u8> = [0, 0, 1, 1, 1, 0, 1, 1]
  no_such_stem: List<u8> = [2, 0, 1, 1]
  no_length: List<u8> = [0, 5, 5, 1]
  grade_0: List<u8> = [0, 5, 6, 0]
  out_of_order: List<u8> = [0, 5, 6, 1, 0, 4, 6, 1]
  no_grade: List<u8> = [0, 5, 6]
  huge_end: List<u8> = [0, 5, 255, 255, 255, 255, 255, 255, 255, 255, 127, 1]
  saved_marks = each(
    past_the_top,
    past_its_own_top,
    no_such_stem,
    no_length,
    grade_0,
    out_of_order,
    no_grade,
    huge_end,
    [],
  )
  expect load_error(with_marks(saved_marks)) == :malformed
}

test "marks of the wrong size are refused even if the checksum is right" {
  size: u64 = each(0, 3, 5, 42, 43, u64.max_value())
  expect load_error(with_marks([0, 5, 6, 1], size)) == :malformed
}
