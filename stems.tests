import codec
import crc
import leb128
import sim
import ./core/plain

fn stand_of(step_cm: StepCm, stems: [List<u16>]) -> Stand {
  var stand = Stand.new(step_cm)
  for readings in stems { stand.add(readings) }
  stand
}

fn Stand.known_stem(self, index: Int) -> Stem { @stem(index) else panic("no stem {index}") }

test "the diameter at a length, and the length at a diameter" {
  stand = stand_of(10, [[300, 296, 304, 290, 290, 281]])
  stem = stand.known_stem(0)
  expect stem.length_cm() == 50
  expect stem.diameter_at(0) == 300 and stem.diameter_at(20) == 296 and stem.diameter_at(50) == 281
  expect stem.diameter_at(21) == 290
  expect stem.diameter_at(each(Int.min_value(), -1, 51, Int.max_value())) is none
  expect stem.length_at(300) == 0 and stem.length_at(291) == 20 and stem.length_at(290) == 40
  expect stem.length_at(each(Int.min_value(), 0, 281)) == 50
  expect stem.length_at(each(301, Int.max_value())) is none
}

test "a stem with no readings is refused, and a stem that wasn't added isn't found" {
  var stand = stand_of(10, [[200]])
  expect stand.add([]) fails NoReadings {}
  expect stand.size() == 1 and stand.stem(-1) is none and stand.stem(1) is none
}

test "each stored diameter is the thinnest reading so far" (
  step_cm: StepCm,
  stems: List<(u16, List<u16>)>,
) {
  measured = stems.map(((butt, rest)) => [butt] + rest)
  stand = stand_of(step_cm, measured)
  for index, readings in measured {
    stem = stand.known_stem(index)
    expect stem.length_cm() == (readings.size - 1) * step_cm
    for point, reading in readings {
      expect stem.diameter_at(point * step_cm) is some(stored) and stored <= reading
      expect stem.diameter_at(point * step_cm) == readings[..point + 1].min()

      first_thinner = readings.find_where(each => each < reading) else readings.size
      expected: Int? = if first_thinner == 0 { none } else { (first_thinner - 1) * step_cm }
      expect stem.length_at(reading) == expected
    }
  }
}

// The stem that most of the marks are tried on, with readings 100 cm apart.
const ten_meters: List<u16> = [300, 290, 280, 270, 260, 250, 240, 230, 220, 210, 200]

fn mark(grade: u8, start_cm: Int, end_cm: Int) -> Mark { Mark { start_cm, end_cm, grade } }

fn marked_stand(marks_by_stem: [List<Mark>]) -> Stand {
  var stand = Stand.new(100)
  for marked in marks_by_stem { stand.add_marked(ten_meters, marked) }
  stand
}

const two_marks: List<Mark> = [mark(2, 250, 260), mark(1, 0, 500)]

fn expect_grades_of_two_marks(stem: Stem) {
  expect stem.grade_between(0, 200) == 1 and stem.grade_between(200, 210) == 2
  expect stem.grade_between(300, 600) == 1 and stem.grade_between(500, 1000) == 0
  expect stem.grade_between(900, 1001) is none and stem.grade_between(300, 300) is none
  expect stem.diameter_at(300) == 270 and stem.length_cm() == 1000
}

test "a stretch has the worst grade of the steps that it reaches into" {
  stand = marked_stand([[], two_marks, []])
  expect_grades_of_two_marks(stand.known_stem(1))
  expect stand.known_stem(each(0, 2)).grade_between(0, 1000) == 0
}

test "a stretch that runs backward or off the stem has no grade" {
  stand = marked_stand([[mark(255, 0, Int.max_value())]])
  stem = stand.known_stem(0)
  expect stem.grade_between(999, 1000) == 255
  expect stem.grade_between(each(Int.min_value(), -1, 201, Int.max_value()), 200) is none
  expect stem.grade_between(200, each(Int.min_value(), 199, 1001, Int.max_value())) is none
}

test "a stem with a bad mark is refused for the first, and the stand stays as it was" {
  var stand = marked_stand([two_marks])
  saved = stand.to_bytes()
  marked = [mark(1, 0, 100), mark(1, 300, 300), mark(1, -1, 50)]
  expect stand.add_marked(ten_meters, marked) fails BadMark { position: 1 }
  expect stand.add_marked(ten_meters, marked[2..]) fails BadMark { position: 0 }
  expect stand.add_marked(ten_meters, [mark(1, 300, 200)]) fails BadMark { position: 0 }
  expect stand.add_marked(ten_meters, [mark(0, 2000, 2000)]) fails BadMark { position: 0 }
  expect stand.add_marked([], marked) fails NoReadings {}
  expect stand.size() == 1 and stand.to_bytes() == saved

  stand.add(ten_meters)
  expect stand.known_stem(1).grade_between(0, 1000) == 0
}

test "a stem that's refused gets a message that says why" {
  var stand = Stand.new(100)
  expect message_of(() => stand.add([])) == "a stem needs at least one diameter"
  expect message_of(() => stand.add_marked(ten_meters, [mark(1, 0, 100), mark(1, 300, 300)]))
    == "mark 1 starts below 0, or doesn't end above its start"
}

// Returns the text of the failure that a call has to end in.
fn message_of<E: Shown>(call: fn() fails E) -> Text {
  call() catch e { return "{e}" }
  panic("the call wasn't refused")
}

test "every stretch has the grade that its own stem's marks give it" (_round: u8) {
  step_cm = u16(1 + Sim.below(3))
  stems = List.filled_by(4, _ => {
    readings = plain.any_readings(8)
    (readings, plain.any_marks((readings.size - 1) * step_cm))
  })

  var stand = Stand.new(step_cm)
  for (readings, marked) in stems { stand.add_marked(readings, marked) }
  for index, (readings, marked) in stems {
    by_step = plain.step_grades(marked, readings.size, step_cm)
    by_cm = by_step.flat_map(grade => List.filled(step_cm, grade))
    for end_cm in 0..=by_cm.size {
      for start_cm in 0..=end_cm {
        expect stand.known_stem(index).grade_between(start_cm, end_cm)
          == by_cm[start_cm..end_cm].max()
      }
    }
  }
}

fn plan_for(readings: [u16], list: [Price], step_cm: StepCm = 100, marked: [Mark] = []) -> Plan {
  var stand = Stand.new(step_cm)
  if marked.is_empty() { stand.add(readings) } else { stand.add_marked(readings, marked) }
  stand.known_stem(0).best_cuts(list)
}

const saw_log = Price { length_cm: 300, min_top_mm: 200, max_top_mm: 299, value: 900 }
const pulpwood = Price { length_cm: 200, min_top_mm: 100, max_top_mm: 299, value: 100 }

test "a saw log from the butt, and pulpwood above it" {
  expect plan_for([260, 240, 220, 200, 180, 160, 140], [saw_log, pulpwood]) == Plan {
    cuts: [
      Cut { row: 0, start_cm: 0, end_cm: 300, top_mm: 200 },
      Cut { row: 1, start_cm: 300, end_cm: 500, top_mm: 160 },
    ],
    value: 1000,
  }
}

test "a bulge can't pass a log that's too thin" {
  expect plan_for([260, 240, 199, 230], [saw_log]).cuts.is_empty()
}

const narrow_log = Price { length_cm: 300, min_top_mm: 200, max_top_mm: 299, value: 5 }

test "a maximum top is judged by the stored diameter, so a bulge at the cut may exceed it" {
  expect plan_for([320, 310, 299, 340], [narrow_log])
    == Plan { cuts: [Cut { row: 0, start_cm: 0, end_cm: 300, top_mm: 299 }], value: 5 }
}

test "one low reading thins everything above it" {
  stand = stand_of(100, [[400, 120, 390, 385]])
  stem = stand.known_stem(0)
  expect stem.diameter_at(300) == 120 and stem.best_cuts([narrow_log]).cuts.is_empty()
}

test "above a reading of 0, only a row with no minimum top gets a log" {
  stand = stand_of(100, [[300, 0, 290, 280]])
  stem = stand.known_stem(0)
  expect stem.length_at(1) == 0 and stem.length_at(0) == 300

  any_top = Price { length_cm: 300, min_top_mm: 0, value: 7 }
  expect stem.best_cuts([any_top])
    == Plan { cuts: [Cut { row: 0, start_cm: 0, end_cm: 300, top_mm: 0 }], value: 7 }
  expect stand.total([any_top]) == Yield { value: 7, log_counts: [1] }

  some_top = Price { ..any_top, min_top_mm: 1 }
  expect stem.best_cuts([some_top]) == Plan { cuts: [], value: 0 }
  expect stand.total([some_top]) == Yield { value: 0, log_counts: [0] }
}

test "a butt that's too thick to sell is skipped, but no more of it than has to be" {
  expect plan_for([400, 380, 360, 330, 300, 299, 280], [saw_log]).cuts
    == [Cut { row: 0, start_cm: 200, end_cm: 500, top_mm: 299 }]
}

test "a log that's off the grid is cut at the next point" {
  expect plan_for([260, 240, 220, 200], [Price { ..saw_log, length_cm: 201 }]).cuts
    == [Cut { row: 0, start_cm: 0, end_cm: 300, top_mm: 200 }]
}

test "of two rows that pay the same for a log, the earlier one gets it" {
  other = Price { ..saw_log, min_top_mm: 150 }
  expect plan_for([260, 240, 220, 200], [saw_log, other]).cuts.map(cut => cut.row) == [0]
  expect plan_for([260, 240, 220, 200], [other, saw_log]).cuts.map(cut => cut.row) == [0]
}

test "nothing is cut with no prices, prices of 0, or no length" {
  nothing = Plan { cuts: [], value: 0 }
  expect plan_for([260, 240, 220, 200], []) == nothing
  expect plan_for([260, 240, 220, 200], [Price { ..saw_log, value: 0 }]) == nothing
  expect plan_for([260], [saw_log]) == nothing
}

const saw_or_pulp: List<Price> = [
  Price { length_cm: 400, min_top_mm: 215, value: 100 },
  Price { length_cm: 300, min_top_mm: 80, max_grade: 1, value: 20 },
]

// Returns the row, start, end and grade of each of the first stem's logs, and their value.
fn logs_of(stand: Stand, list: [Price] = saw_or_pulp) -> (List<(Size, Int, Int, u8)>, Int) {
  found = stand.known_stem(0).best_cuts(list)
  (found.cuts.map(cut => (cut.row, cut.start_cm, cut.end_cm, cut.grade)), found.value)
}

test "a marked butt goes to a row that accepts it, or else is skipped" {
  expect logs_of(marked_stand([[]])) == ([(0, 0, 400, 0), (0, 400, 800, 0)], 200)
  expect logs_of(marked_stand([[mark(1, 0, 150)]]))
    == ([(1, 0, 300, 1), (0, 300, 700, 0), (1, 700, 1000, 0)], 140)
  expect logs_of(marked_stand([[mark(2, 0, 150)]])) == ([(0, 200, 600, 0), (1, 600, 900, 0)], 120)

  any_grade = saw_or_pulp.map(price => Price { ..price, max_grade: 255 })
  expect logs_of(marked_stand([[mark(2, 0, 150)]]), any_grade)
    == ([(0, 0, 400, 2), (0, 400, 800, 0)], 200)
}

test "a mark spoils the steps that it reaches into, and not those that it touches" {
  expect logs_of(marked_stand([[mark(1, 410, 430)]]))
    == ([(0, 0, 400, 0), (1, 400, 700, 1), (1, 700, 1000, 0)], 140)
  expect logs_of(marked_stand([[each(mark(2, 800, 5000), mark(2, 1000, 1100))]]))
    == logs_of(marked_stand([[]]))

  (logs, value) = logs_of(marked_stand([[mark(2, 799, 5000)]]))
  expect logs.map(log => log.0).sorted() == [0, 1] and value == 120
}

test "where marks overlap, the worst counts" {
  expect logs_of(marked_stand([each(two_marks, two_marks.reversed())]))
    == ([(1, 300, 600, 1), (1, 600, 900, 0)], 40)
}

test "a log skips both wood that's too thick and wood that's marked" {
  list = [Price { length_cm: 200, min_top_mm: 200, max_top_mm: 265, value: 5 }]
  expect logs_of(marked_stand([[mark(1, 250, 260)]]), list)
    == ([(0, 300, 500, 0), (0, 500, 700, 0), (0, 700, 900, 0)], 15)
}

test "a longer log that pays less is cut where only its row accepts the wood" {
  list = [
    Price { length_cm: 200, min_top_mm: 0, value: 50 },
    Price { length_cm: 300, min_top_mm: 0, max_grade: 1, value: 10 },
  ]

  expect logs_of(marked_stand([[mark(1, 0, 1000)]]), list)
    == ([(1, 0, 300, 1), (1, 300, 600, 1), (1, 600, 900, 1)], 30)
}

test "a log's grade includes the wood that rounds it up to the grid" {
  list = [Price { length_cm: 901, min_top_mm: 0, max_grade: 3, value: 1 }]
  expect logs_of(marked_stand([[mark(3, 950, 951)]]), list) == ([(0, 0, 1000, 3)], 1)
  expect logs_of(marked_stand([[mark(4, 950, 951)]]), list) == ([], 0)
}

test "on a marked stem too, the earlier of two identical rows wins, and one of value 0 is never cut" {
  free = Price { length_cm: 100, min_top_mm: 0, max_grade: 255, value: 0 }
  stand = marked_stand([two_marks])
  expect logs_of(stand, [free, saw_or_pulp[1], saw_or_pulp[1]]) == logs_of(stand)
  expect logs_of(stand, []) == ([], 0)
}

// Judges a plan by the readings and marks themselves, with none of the package's code.
fn expect_sound_and_best(
  found: Plan,
  readings: [u16],
  list: [Price],
  step_cm: StepCm,
  marked: [Mark] = [],
) {
  profile = plain.thinnest_so_far(readings)
  by_step = plain.step_grades(marked, readings.size, step_cm)
  var free_from_cm = 0, value = 0
  for cut in found.cuts {
    price = list[cut.row]
    steps = plain.steps_taken(price, step_cm)
    expect cut.start_cm >= free_from_cm and cut.start_cm % step_cm == 0
    expect cut.end_cm == cut.start_cm + steps * step_cm
    end = cut.end_cm / step_cm
    expect cut.top_mm == profile[end] and plain.accepts(price, cut.top_mm)
    expect readings[cut.start_cm / step_cm..end + 1].all(reading => reading >= price.min_top_mm)
    inside = marked.filter(each => each.start_cm < cut.end_cm and each.end_cm > cut.start_cm)
    expect cut.grade == (inside.map(each => each.grade).max() else 0)
      and cut.grade <= price.max_grade
    for lower in free_from_cm / step_cm + steps..end {
      expect not plain.can_end(price, profile, by_step, step_cm, lower)
    }

    free_from_cm = cut.end_cm
    value += price.value
  }

  expect found.value == value
  expect value == plain.best_value(profile, list, step_cm, by_step)
  expect found == plain.best_plan(profile, list, step_cm, by_step)
}

test "a plan is sound and the best, for marked stems" (_round: u8) {
  step_cm = u16(1 + Sim.below(10))
  readings = plain.any_readings(sim.one_of([20, 200]))
  marked = plain.any_marks(readings.size * step_cm)
  list = plain.any_prices(sim.one_of([4, 20, 50]) * step_cm, sim.one_of([3, 50_000, 4_294_967_295]))
  found = plan_for(readings, list, step_cm, marked)
  expect_sound_and_best(found, readings, list, step_cm, marked)
}

test "a plan is sound and the best, for any marks at all" (
  step_cm: StepCm,
  readings: List<u16>,
  marked: List<Mark>,
  list: List<Price>,
) {
  measured = [u16.max_value()] + readings.sorted().reversed()
  valid = marked.filter(each => 0 <= each.start_cm < each.end_cm)
  found = plan_for(measured, list, step_cm, valid)
  expect_sound_and_best(found, measured, list, step_cm, valid)
}

test "marks change no log if every row accepts any grade" (_round: u8) {
  readings = plain.any_readings(150)
  list = plain.any_prices(30, 3).map(price => Price { ..price, max_grade: 255 })
  found = plan_for(readings, list, 1, plain.any_marks(readings.size))
  expect found.cuts.map(cut => Cut { ..cut, grade: 0 }) == plan_for(readings, list, 1).cuts
}

test "a plan is sound and the best, for stems like real ones" (_round: u8) {
  step_cm = u16(1 + Sim.below(10))
  readings = plain.any_readings(250)
  list = plain.any_prices(sim.one_of([4, 30, 60]) * step_cm, sim.one_of([3, 50_000, 4_294_967_295]))
  expect_sound_and_best(plan_for(readings, list, step_cm), readings, list, step_cm)
}

test "a plan is sound and the best, for any numbers at all" (
  step_cm: StepCm,
  butt_mm: u16,
  rest: List<u16>,
  list: List<Price>,
) {
  readings = [butt_mm] + rest.sorted().reversed()
  expect_sound_and_best(plan_for(readings, list, step_cm), readings, list, step_cm)
}

test "a stem that gives thousands of logs loses none, alone or in a stand" {
  readings = List.filled_by(20_001, point => u16(290 - point / 100))
  list = [Price { ..saw_log, length_cm: each(1, 8) }, Price { ..pulpwood, length_cm: 9 }]
  stand = stand_of(1, [readings])
  alone = stand.known_stem(0).best_cuts(list)
  expect alone.cuts.size > 2000
  expect_sound_and_best(alone, readings, list, 1)
  stand.each_plan(list, (_, found) => { expect found == alone })
  expect stand.total(list).log_counts.sum() == alone.cuts.size
}

// No claim says how large a stand may be before `total` or `each_plan` panics.
test "long stems at the highest price are planned and totaled exactly" {
  stand = stand_of(65_535, List.filled(3, List.filled(20_001, u16.max_value())))
  list = [Price { length_cm: 65_535, min_top_mm: 65_535, value: u32.max_value() }]
  value = 20_000 * Int(u32.max_value())
  stand.each_plan(list, (_, found) => {
    expect found.value == value and found.cuts.last()?.end_cm == 20_000 * 65_535
  })

  expect stand.total(list) == Yield { value: 3 * value, log_counts: [60_000] }
}

test "a stand's total, worked by hand" {
  stand = stand_of(100, [[260, 240, 220, 200, 180, 160], [150, 140, 130, 120, 110], [90, 80, 70]])
  expect stand.total([saw_log, pulpwood]) == Yield { value: 1200, log_counts: [1, 3] }
  expect stand.total([]) == Yield { value: 0, log_counts: [] }
  expect Stand.new(10).total([saw_log]) == Yield { value: 0, log_counts: [0] }
}

// Visits and checks every plan, and returns the stand's total, which has to be their sum.
fn checked_total(stand: Stand, list: [Price], check: fn(Size, Plan)) -> Yield {
  var sum = Yield { value: 0, log_counts: List.filled(list.size, 0) }, visited = 0
  stand.each_plan(list, (index, found) => {
    expect index == visited
    check(index, found)
    visited += 1
    sum.value += found.value
    for cut in found.cuts { sum.log_counts[cut.row] += 1 }
  })

  expect visited == stand.size() and stand.total(list) == sum
  sum
}

// Small values make many ties, which have to be settled the same way alone as in a stand.
test "a stand's total is the sum of its stems' plans" (_round: u8) {
  stand = stand_of(5, List.filled_by(Sim.below(8), _ => plain.any_readings(120)))
  list = plain.any_prices(sim.one_of([30, 250]), sim.one_of([3, 5_000_000, 4_294_967_295]))
  _ = checked_total(stand, list, (index, found) => {
    expect found == stand.known_stem(index).best_cuts(list)
  })
}

test "no stem is lost or counted twice where a stand is split into parts" {
  size = each(1023, 1024, 1025, 2049, 4095, 4096, 4097, 65_537)
  var stand = Stand.new(300)
  for index in 0..size {
    stand.add([250, if index % 3 == 0 { 200 } else { 100 }])
  }

  saw_logs = size.ceil_div(3)
  expect stand.total([saw_log, pulpwood]).log_counts == [saw_logs, size - saw_logs]

  var visited = 0
  stand.each_plan([saw_log, pulpwood], (index, found) => {
    expect index == visited and found.value == if index % 3 == 0 { 900 } else { 100 }
    visited += 1
  })

  expect visited == size
}

data Enough {}

test "visits stop at the first that fails" {
  stand = stand_of(300, List.filled(5, [250, 200]))
  var visited = 0
  expect stand.each_plan([saw_log], (index, _) => {
    visited += 1
    if index == 2 { fail Enough {} }
  }) fails Enough {}

  expect visited == 3
}

fn Stand.is_like(self, other: Stand) -> Bool {
  @step_cm == other.step_cm
    and store.are_alike(@store, other.store)
    and every index in 0..@size() { @marks.on(index).flaws == other.marks.on(index).flaws }
}

fn sealed(take bytes: List<u8>) -> List<u8> {
  bytes.put_le32(crc.crc32(0, bytes))
  bytes
}

// Returns the saved form of a step and the records after it.
fn in_format(format: u8, body: [u8]) -> List<u8> {
  var bytes = concat(["STEM", [format], body.first_items(2)])
  if format > 1 { bytes.put_le64(u64(5 + 8 + body.size + 4)) }
  bytes.extend(body[min(2, body.size)..])
  sealed(bytes)
}

test "the saved format, worked by hand" {
  stand = stand_of(10, [[300, 300, 298, 297], [7]])
  records: List<u8> = [44, 1, 1, 0b101001, 0, 0, 0, 0, 0, 0, 0, 7, 0, 0]
  expect stand.to_bytes() == sealed(concat(["STEM", [2, 10, 0, 33, 0, 0, 0, 0, 0, 0, 0], records]))
  expect Stand.from_bytes(sealed(concat(["STEM", [1, 10, 0], records]))).is_like(stand)
}

test "a saved stand loads as it was" (step_cm: StepCm, stems: List<(u16, List<u16>)>) {
  stand = stand_of(step_cm, stems.map(((butt, rest)) => [butt] + rest))
  expect Stand.from_bytes(stand.to_bytes()).is_like(stand)
}

// The first stem's count of words takes two bytes, and the stems fill a section exactly or not.
test "a stand of several sections is saved record by record, and loads as it was" {
  var stand = Stand.new(10), body: List<u8> = [10, 0]
  for index in 0..each(4096, 4200) {
    word_count = if index == 0 { 128 } else { index % 3 }
    stand.add(List.filled(64 * word_count + 1, u16(index)))
    body.put_le16(u16(index))
    leb128.put(edit body, u64(word_count))
    body.grow_by(8 * word_count, 255)
  }

  expect stand.to_bytes() == in_format(2, body)
  expect Stand.from_bytes(in_format(1, body)).is_like(stand)
  expect Stand.from_bytes(in_format(2, body)).is_like(stand)
}

test "a saved stand that's cut short, or has any bit flipped, is refused" {
  written = stand_of(10, [[300, 290, 200, 100], [7], [90, 80]]).to_bytes()
  saved = in_format(each(1, 2), concat([written[5..7], written[15..written.size - 4]]))
  for size in 0..saved.size {
    expected: LoadError = if size < 4 { :not_a_stand } else { :damaged }
    expect load_error(saved[..size]) == expected
  }

  for bit in 0..8 * saved.size {
    var flipped = copy saved
    flipped[bit / 8] ^= u8(1) << (bit % 8)
    expected: LoadError = match bit / 8 {
      0..=3 => :not_a_stand
      4 if flipped[4] != 3 => :unknown_version(flipped[4])
      else => :damaged
    }

    expect load_error(flipped) == expected
  }
}

fn load_error(bytes: [u8]) -> LoadError? {
  _ = Stand.from_bytes(bytes) catch e { return e }
  none
}

// The second stem's record begins with the CRC-32 that format 1 would have after the first.
fn three_stems() -> Stand {
  stand_of(100, [[212, 203, 191], [525, 525, 521, 519], [300, 290, 280]])
}

test "a cut is refused even where the next stem's readings look like a checksum" {
  saved = three_stems().to_bytes()
  expect Stand.from_bytes(saved).size() == 3
  for size in 0..saved.size {
    expected: LoadError = if size < 4 { :not_a_stand } else { :damaged }
    expect load_error(saved[..size]) == expected
  }
}

// A checksum at the new end is the worst that any readings, or any added bytes, could spell.
fn expect_other_lengths_refused(saved: [u8], added: [u8]) {
  for size in 5..saved.size - 4 { expect load_error(sealed(saved[..size])) == :damaged }
  for longer in [
    concat([saved, [0], added]),
    sealed(concat([saved, added])),
    concat([saved, saved]),
  ] {
    expect load_error(longer) == :damaged
  }
}

test "three stems are refused at another length, even with the right checksum for it" {
  expect_other_lengths_refused(three_stems().to_bytes(), [])
}

test "any stand is refused at another length, even with the right checksum for it" (
  step_cm: StepCm,
  stems: List<(u8, List<u8>)>,
  added: List<u8>,
) {
  measured = stems.map(((butt, rest)) => ([butt] + rest).map(mm => u16(mm)))
  expect_other_lengths_refused(stand_of(step_cm, measured).to_bytes(), added)
}

fn three_stems_in_format_1() -> List<u8> {
  codec.from_hex(
    "5354454d016400d400010002400000000000"
      + "0d02012101000000000000"
      + "2c01010004200000000000"
      + "4944a7c0"
  ) else panic("it's hex")
}

test "a stand in format 1 loads, and is saved again in format 2" {
  stand = Stand.from_bytes(three_stems_in_format_1())
  expect stand.size() == 3 and stand.known_stem(0).diameter_at(200) == 191
  expect stand.known_stem(1).diameter_at(300) == 519 and stand.known_stem(2).diameter_at(100) == 290
  expect stand.total([Price { length_cm: 200, min_top_mm: 200, value: 7 }])
    == Yield { value: 14, log_counts: [2] }
  expect stand.to_bytes() == three_stems().to_bytes()
}

test "a stand in one format can't pass for the other" {
  var older = three_stems_in_format_1(), newer = three_stems().to_bytes()
  (older[4], newer[4]) = (2, 1)
  expect load_error(older) == :damaged and load_error(newer) == :damaged
}

test "an empty stand loads on its grid, but not without its last byte" {
  saved = Stand.new(10).to_bytes()
  loaded = Stand.from_bytes(saved)
  expect loaded.size() == 0 and loaded.step_cm == 10
  expect load_error(saved[..saved.size - 1]) == :damaged
}

test "bytes that are refused get a message that says why" {
  var newer = Stand.new(10).to_bytes()
  newer[4] = 4
  expect load_message("STE") == "this isn't a saved stand"
  expect load_message(newer) == "the stand was saved in format 4, which isn't supported"
  expect load_message(newer[..8]) == "the saved stand is damaged or incomplete"
  expect load_message(in_format(2, [0, 0]))
    == "the saved stand has an impossible step, stem or mark"
}

fn load_message(bytes: [u8]) -> Text {
  message_of(() => { _ = Stand.from_bytes(bytes) })
}

test "an impossible stand is refused even if its checksum is right" {
  format: u8 = each(1, 2)
  expect load_error(in_format(format, [10, 0, 2, 0, 1, 0b100, 0, 0, 0, 0, 0, 0, 0])) is none

  too_thin: List<u8> = [10, 0, 1, 0, 1, 0b100, 0, 0, 0, 0, 0, 0, 0]
  spare_word: List<u8> = [10, 0, 99, 0, 1, 0, 0, 0, 0, 0, 0, 0, 0]
  huge_count: List<u8> = [10, 0, 99, 0, 255, 255, 255, 255, 255, 255, 255, 255, 127]
  missing_words: List<u8> = [10, 0, 99, 0, 255, 255, 255, 255, 255, 255, 255, 127]
  no_step: List<u8> = [0, 0]
  for body in [too_thin, spare_word, huge_count, missing_words, no_step] {
    expect load_error(in_format(format, body)) == :malformed
  }

  expect load_error(in_format(1, [])) == :malformed
}

test "an impossible stem is refused wherever it lies among the sections" {
  bad = each(0, 4095, 4096, 8191, 8192)
  var body: List<u8> = [10, 0]
  for index in 0..8193 {
    body.extend([if index == bad { 1 } else { 2 }, 0, 1, 0b100, 0, 0, 0, 0, 0, 0, 0])
  }

  expect load_error(in_format(each(1, 2), body)) == :malformed
}

// Returns format 3 for two stems of 200 and 0 steps, with any bytes for their marks.
fn with_marks(saved_marks: [u8], marks_size: u64? = none) -> List<u8> {
  unmarked = stand_of(10, [List.filled(201, 300), [7]]).to_bytes()
  size = marks_size else u64(saved_marks.size)
  in_format(3, concat([[10, 0], size.le_bytes(), saved_marks, unmarked[15..unmarked.size - 4]]))
}

test "the saved format with marks, worked by hand" {
  var stand = Stand.new(10)
  stand.add_marked(List.filled(201, 300), [mark(9, 1275, 5000), mark(255, 15, 21)])
  stand.add([7])
  saved = with_marks([0, 1, 3, 255, 0, 127, 200, 1, 9])
  expect stand.to_bytes() == saved and Stand.from_bytes(saved).is_like(stand)
}

test "a stand with no wood that's worse than grade 0 is saved in format 2" {
  stand = marked_stand([[], [mark(0, 0, 500)], [mark(2, 1000, 1100)]])
  expect stand.to_bytes() == stand_of(100, List.filled(3, ten_meters)).to_bytes()
  expect stand.to_bytes()[4] == 2
}

test "a saved stand loads with its marks, which take at most 16 bytes each" (_round: u8) {
  var stand = Stand.new(2), unmarked = Stand.new(2), mark_count = 0
  for _ in 0..Sim.below(6) {
    readings = plain.any_readings(300)
    marked = plain.any_marks(2 * readings.size)
    stand.add_marked(readings, marked)
    unmarked.add(readings)
    mark_count += marked.size
  }

  saved = stand.to_bytes()
  expect Stand.from_bytes(saved).is_like(stand)
  expect saved.size <= unmarked.to_bytes().size + 16 * mark_count
}

const four_stems: List<List<Mark>> = [[], [mark(1, 0, 150)], [mark(2, 0, 150)], two_marks]

test "the visits and the total heed marks, before saving and after" {
  added = marked_stand(four_stems)
  stand = each(added, Stand.from_bytes(added.to_bytes()))
  var values = List<Int>()
  stand.each_plan(saw_or_pulp, (index, found) => {
    expect found == added.known_stem(index).best_cuts(saw_or_pulp)
    values.push(found.value)
  })

  expect values == [200, 140, 120, 40]
  expect stand.total(saw_or_pulp) == Yield { value: 500, log_counts: [4, 5] }
  expect_grades_of_two_marks(stand.known_stem(3))
}

test "a saved stand with marks is refused if it's cut short, added to or changed in one byte" {
  saved = marked_stand(four_stems).to_bytes()
  loaded = Stand.from_bytes(saved)
  expect_grades_of_two_marks(loaded.known_stem(3))
  expect_other_lengths_refused(saved, [])
  for at in 0..saved.size {
    expected: LoadError = if at < 4 { :not_a_stand } else { :damaged }
    expect load_error(saved[..at]) == expected
    for change in 1..256 {
      var changed = copy saved
      changed[at] ^= u8(change)
      is_unknown = changed[4] is not 1..=3
      expect load_error(changed) == if is_unknown { :unknown_version(changed[4]) } else { expected }
    }
  }
}

test "impossible marks are refused even if the checksum is right" {
  expect load_error(with_marks([0, 5, 200, 1, 1, 0, 5, 6, 1])) is none

  past_the_top: List<u8> = [0, 5, 201, 1, 1]
  past_its_own_top: List<u8> = [0, 0, 1, 1, 1, 0, 1, 1]
  no_such_stem: List<u8> = [2, 0, 1, 1]
  no_length: List<u8> = [0, 5, 5, 1]
  grade_0: List<u8> = [0, 5, 6, 0]
  out_of_order: List<u8> = [0, 5, 6, 1, 0, 4, 6, 1]
  no_grade: List<u8> = [0, 5, 6]
  huge_end: List<u8> = [0, 5, 255, 255, 255, 255, 255, 255, 255, 255, 127, 1]
  saved_marks = each(
    past_the_top,
    past_its_own_top,
    no_such_stem,
    no_length,
    grade_0,
    out_of_order,
    no_grade,
    huge_end,
    [],
  )
  expect load_error(with_marks(saved_marks)) == :malformed
}

test "marks of the wrong size are refused even if the checksum is right" {
  size: u64 = each(0, 3, 5, 42, 43, u64.max_value())
  expect load_error(with_marks([0, 5, 6, 1], size)) == :malformed
}

// The proofs allow any plan that's worth the most, so only tests say which of those it is.
test "ties are settled alike in a total, in each plan and alone, after sorting and loading" {
  shortest_cm = each(80, 160)
  list = List.filled_by(6, row => Price {
    length_cm: u16(shortest_cm + 20 * (row % 3)),
    min_top_mm: u16(100 + 20 * (row / 2)),
    max_top_mm: u16(230 - 10 * row),
    value: u32(2 + row % 3 / 2),
  })

  kinds = List.filled_by(61, kind => {
    List.filled_by(10 + kind, point => u16(270 - kind - (1 + kind % 2) * point))
  })

  expected = kinds.map(readings => plain.best_plan(readings, list, 10))
  saved = stand_of(10, List.filled_by(4200, index => kinds[index % 61])).to_bytes()
  stand = Stand.from_bytes(saved)
  total = checked_total(stand, list, (index, found) => {
    expect found == expected[index % 61]
    if index < 61 { expect stand.known_stem(index).best_cuts(list) == found }
  })

  expect total.log_counts.sum() > stand.size()
}

test "marked stems get the same logs in a total, in each plan and alone, after sorting and loading" {
  list = List.filled_by(6, row => Price {
    length_cm: u16(160 + 20 * (row % 3)),
    min_top_mm: u16(100 + 20 * (row / 2)),
    max_grade: u8(row % 4),
    value: u32(2 + row % 3 / 2),
  })

  kinds = List.filled_by(61, kind => {
    readings = List.filled_by(10 + kind, point => u16(270 - kind - (1 + kind % 2) * point))
    marked = List.filled_by(kind % 3, nth => mark(u8(1 + kind % 4), 7 * kind * nth, 8 * kind + 5))
    (readings, marked)
  })

  expected = kinds.map(((readings, marked)) => {
    plain.best_plan(readings, list, 10, plain.step_grades(marked, readings.size, 10))
  })

  var added = Stand.new(10)
  for index in 0..8300 { added.add_marked(kinds[index % 61].0, kinds[index % 61].1) }
  stand = Stand.from_bytes(added.to_bytes())
  total = checked_total(stand, list, (index, found) => {
    expect found == expected[index % 61]
    if index % 62 == 0 { expect stand.known_stem(index).best_cuts(list) == found }
  })

  expect total.log_counts.sum() > stand.size()
}

test "any words that load make a stem that can be planned" (
  butt_mm: u16,
  words: List<u64>,
  list: List<Price>,
) {
  var body: List<u8> = [100, 0]
  body.put_le16(butt_mm)
  body.push(u8(min(words.size, 4)))
  for word in words.first_items(4) { body.put_le64(word) }
  stand = Stand.from_bytes(in_format(each(1, 2), body)) catch :malformed { return }

  stem = stand.known_stem(0)
  readings = List.filled_by(stem.length_cm() / 100 + 1, point => {
    stem.diameter_at(100 * point) else panic("off the stem")
  })

  expect stand_of(100, [readings]).is_like(stand)
  expect_sound_and_best(stem.best_cuts(list), readings, list, 100)
}

fn Stem.step_grades(self) -> List<u8> {
  List.filled_by(@length_cm() / @step_cm, step => {
    @grade_between(step * @step_cm, (step + 1) * @step_cm) else panic("off the stem")
  })
}

test "a worse grade counts for the steps that it reaches into, and not beyond the last reading" {
  var stand = stand_of(100, [ten_meters])
  saved = stand.to_bytes()
  expect logs_of(stand).1 == 200
  stand.regrade(0, 1000, 1100, 2)
  expect stand.to_bytes() == saved

  stand.regrade(0, 0, 150, 1)
  stem = stand.known_stem(0)
  expect stem.grade_between(150, 200) == 1 and stem.grade_between(200, 1000) == 0
  expect logs_of(stand) == ([(1, 0, 300, 1), (0, 300, 700, 0), (1, 700, 1000, 0)], 140)
  expect stem.diameter_at(100) == 290
}

test "the later correction stands, and a stand that's sound again saves as if it never had marks" {
  var stand = marked_stand([[mark(2, 0, 200)]])
  expect logs_of(stand).1 == 120
  stand.regrade(0, 0, 200, 1)
  expect logs_of(stand) == ([(1, 0, 300, 1), (0, 300, 700, 0), (1, 700, 1000, 0)], 140)
  stand.regrade(0, 0, 200, 0)
  expect logs_of(stand) == ([(0, 0, 400, 0), (0, 400, 800, 0)], 200)
  expect stand.to_bytes() == stand_of(100, [ten_meters]).to_bytes()
}

test "a correction in the middle of a mark leaves both its ends" {
  var stand = marked_stand([[mark(1, 0, 1000)]])
  expect logs_of(stand).1 == 60
  stand.regrade(0, 300, 700, 0)
  expect logs_of(stand) == ([(1, 0, 300, 1), (0, 300, 700, 0), (1, 700, 1000, 1)], 140)
}

test "a correction replaces all the marks that overlap there" {
  var stand = marked_stand([[mark(1, 0, 500), mark(2, 200, 300)]])
  expect logs_of(stand).1 == 40
  stand.regrade(0, 100, 400, 1)
  stand.regrade(0, 950, 5000, 3)
  expect stand.known_stem(0).step_grades() == [1, 1, 1, 1, 1, 0, 0, 0, 0, 3]
  expect logs_of(stand) == ([(1, 0, 300, 1), (1, 300, 600, 1), (1, 600, 900, 0)], 60)
  stand.regrade(0, 0, 5000, 0)
  expect logs_of(stand).1 == 200
}

// Returns the first stem's grades by step, and its value, which saving and loading mustn't change.
fn Stand.grades_and_value(self) -> (List<u8>, Int) {
  loaded = Stand.from_bytes(@to_bytes())
  grades = @known_stem(0).step_grades()
  expect loaded.known_stem(0).step_grades() == grades and logs_of(loaded) == logs_of(self)
  (grades, logs_of(self).1)
}

// The ten steps' grades, of which those that aren't given are 0.
fn from_butt(grades: [u8]) -> List<u8> { concat([grades, List.filled(10 - grades.size, u8(0))]) }

test "rot stays in a step that a correction only passes part of" {
  (start_cm, end_cm, first, second) =
    each((0, 150, 0, 2), (50, 200, 2, 0), (99, 101, 2, 2), (150, 160, 2, 2))
  var stand = marked_stand([[mark(2, 0, 200)]])
  stand.regrade(0, start_cm, end_cm, 0)
  expect stand.grades_and_value() == (from_butt([u8(first), u8(second)]), 120)
}

test "rot goes from the steps that a correction wholly covers" {
  var stand = marked_stand([[mark(2, 0, 200)]])
  stand.regrade(0, 0, 200, 0)
  expect stand.grades_and_value() == (from_butt([]), 200)
  expect stand.to_bytes() == stand_of(100, [ten_meters]).to_bytes()
}

test "two corrections that each cover half a step don't clear it" {
  var stand = marked_stand([[mark(2, 160, 190)]])
  stand.regrade(0, 100, 150, 0)
  expect stand.grades_and_value() == (from_butt([0, 2]), 120)
  stand.regrade(0, 150, 200, 0)
  expect stand.grades_and_value() == (from_butt([0, 2]), 120)
  stand.regrade(0, 50, 250, 0)
  expect stand.grades_and_value() == (from_butt([]), 200)
}

test "a step that's partly covered gets the worse of its old grade and the new one" {
  var stand = marked_stand([[mark(3, 0, 200), mark(1, 200, 600)]])
  expect logs_of(stand).1 == 40
  stand.regrade(0, 150, 750, 2)
  expect stand.grades_and_value() == ([3, 3, 2, 2, 2, 2, 2, 2, 0, 0], 0)
  stand.regrade(0, 250, 5000, 0)
  expect stand.grades_and_value() == (from_butt([3, 3, 2]), 120)
  expect logs_of(stand).0 == [(0, 300, 700, 0), (1, 700, 1000, 0)]
}

test "a correction with a mark's own ends only clears it if they're on the grid" {
  var stand = marked_stand([[mark(1, 0, 150), mark(2, 900, 1000)]])
  stand.regrade(0, 0, 150, 0)
  stand.regrade(0, 950, 5000, 0)
  expect stand.grades_and_value().0 == [0, 1, 0, 0, 0, 0, 0, 0, 0, 2]
  stand.regrade(0, 0, 200, 0)
  stand.regrade(0, 900, 1001, 0)
  expect stand.to_bytes() == stand_of(100, [ten_meters]).to_bytes()
}

test "a correction is refused for its stem and then for its stretch, and changes nothing" {
  var stand = marked_stand([each([], two_marks)])
  saved = stand.to_bytes()
  bad_stretches = [(-1, 50), (300, 300), (300, 200), (2000, 2000), (Int.min_value(), 50)]
  for index in [1, -1, Int.min_value(), Int.max_value()] {
    for (start_cm, end_cm) in [(0, 100), (300, 200)] {
      expect stand.regrade(index, start_cm, end_cm, 3) fails NoSuchStem { index }
      expect stand.to_bytes() == saved
    }
  }

  for (start_cm, end_cm) in bad_stretches {
    expect stand.regrade(0, start_cm, end_cm, 3) fails BadStretch {}
    expect stand.to_bytes() == saved
  }

  var empty = Stand.new(100)
  expect empty.regrade(0, 0, 100, 1) fails NoSuchStem { index: 0 }
}

test "a correction that's refused gets a message that says why" {
  var stand = stand_of(100, [ten_meters])
  expect message_of(() => stand.regrade(5, 0, 100, 1)) == "the stand has no stem 5"
  expect message_of(() => stand.regrade(0, 300, 200, 1))
    == "the stretch starts below 0, or doesn't end above its start"
}

test "a correction may run to any length, and does nothing to a stem with one reading" {
  var stand = marked_stand([two_marks])
  stand.add([300])
  saved = stand.to_bytes()
  stand.regrade(1, 0, Int.max_value(), 255)
  stand.regrade(0, Int.max_value() - 1, Int.max_value(), 255)
  expect stand.to_bytes() == saved

  stand.regrade(0, 899, Int.max_value(), 255)
  stand.regrade(0, 299, 301, 0)
  expect stand.known_stem(0).step_grades() == [1, 1, 2, 1, 1, 0, 0, 0, 255, 255]
  stand.regrade(0, 199, 401, 0)
  expect stand.known_stem(0).step_grades() == [1, 1, 0, 0, 1, 0, 0, 0, 255, 255]
}

test "a loaded stand can be corrected, added to and saved again" {
  added = marked_stand([[], [mark(2, 0, 200)], [mark(1, 0, 1000)]])
  var corrected = Stand.from_bytes(added.to_bytes())
  corrected.regrade(2, 300, 700, 0)
  corrected.regrade(0, 0, 150, 1)
  corrected.add_marked(ten_meters, [mark(1, 0, 1000)])

  stand = each(corrected, Stand.from_bytes(corrected.to_bytes()))
  var visits = List<(Size, Int)>()
  stand.each_plan(saw_or_pulp, (index, found) => visits.push((index, found.value)))
  expect visits == [(0, 140), (1, 120), (2, 140), (3, 60)]
  expect stand.total(saw_or_pulp) == Yield { value: 460, log_counts: [3, 8] }
}

test "a corrected stand and its copy are corrected apart" {
  var original = stand_of(100, [ten_meters])
  original.regrade(0, 0, 200, 2)
  var copied = copy original
  original.regrade(0, 400, 500, 2)
  expect copied.total(saw_or_pulp).value == 120
  copied.regrade(0, 0, 200, 0)
  expect copied.total(saw_or_pulp).value == 200
  expect logs_of(original) == ([(1, 500, 800, 0)], 20)
}

test "corrected stems are saved in order among the others, and a repeat changes no byte" {
  overlapping = [mark(1, 0, 500), mark(2, 200, 300)]
  var stand = marked_stand([[], overlapping, overlapping])
  stand.regrade(2, 900, 1000, 3)
  stand.regrade(0, 0, 100, 1)
  saved = stand.to_bytes()
  expect saved.size == 112 and saved[4] == 3 and saved.le64(15) == 28

  // Each is a stem, a start, an end and a grade. Only a corrected stem's no longer overlap.
  records: List<List<u8>> = [
    [0, 0, 1, 1],
    [1, 0, 5, 1],
    [1, 2, 3, 2],
    [2, 0, 2, 1],
    [2, 2, 3, 2],
    [2, 3, 5, 1],
    [2, 9, 10, 3],
  ]

  expect saved[23..51] == records.flat_map(record => record)

  stand.regrade(2, 900, 1000, 3)
  stand.regrade(0, 0, 100, 1)
  expect stand.to_bytes() == saved and Stand.from_bytes(saved).to_bytes() == saved
}

// The middle stem has room for so many logs that `each_plan` plans it by itself.
test "a visit heeds a correction to a long stem between short ones" {
  var stand = stand_of(1, [5, 10_001, 5].map(size => List.filled(size, u16(300))))
  list = [Price { length_cm: 2, min_top_mm: 0, value: 1 }]
  stand.regrade(1, 5001, 5002, 1)

  var plans = List<Plan>()
  stand.each_plan(list, (_, found) => plans.push(found))
  expect plans.map(found => found.value) == [2, 4999, 2]
  expect plans[1].cuts[2499..2501].map(cut => (cut.start_cm, cut.end_cm))
    == [(4998, 5000), (5002, 5004)]
  expect stand.total(list) == Yield { value: 5003, log_counts: [5003] }
}

// A stem as the plain versions see it.
data PlainStem { profile: List<u16>, grades: List<u8> }

fn expect_same_stems(stand: Stand, stems: [PlainStem], list: [Price]) {
  expect stand.size() == stems.size
  _ = checked_total(stand, list, (index, found) => {
    (stem, expected) = (stand.known_stem(index), stems[index])
    expect stem.step_grades() == expected.grades
    for point, mm in expected.profile { expect stem.diameter_at(point * stand.step_cm) == mm }
    expect found == plain.best_plan(expected.profile, list, stand.step_cm, expected.grades)
    expect found == stem.best_cuts(list)
  })
}

test "grades, plans and totals follow any series of additions, corrections and loads" (_round: u8) {
  step_cm = u16(1 + Sim.below(4))
  list = plain.any_prices(sim.one_of([4, 20]) * step_cm, sim.one_of([3, 50_000]))
  var stand = Stand.new(step_cm), stems = List<PlainStem>()
  for _ in 0..10 {
    if stems.is_empty() or Sim.below(4) == 0 {
      readings = plain.any_readings(40)
      marked = plain.any_marks(readings.size * step_cm)
      stand.add_marked(readings, marked)
      grades = plain.step_grades(marked, readings.size, step_cm)
      stems.push(PlainStem { profile: plain.thinnest_so_far(readings), grades })
    }

    index = Sim.below(stems.size)
    for correction in plain.any_marks(stems[index].grades.size * step_cm) {
      stand.regrade(index, correction.start_cm, correction.end_cm, correction.grade)
      stems[index].grades = plain.corrected(stems[index].grades, correction, step_cm)
    }

    expect_same_stems(stand, stems, list)
    loaded = Stand.from_bytes(stand.to_bytes())
    expect loaded.is_like(stand)
    if Sim.below(3) == 0 { stand = loaded }
  }

  // The stand becomes sound a step at a time, in no order.
  for index, stem in stems {
    var steps = List.filled_by(stem.grades.size, step => step)
    while not steps.is_empty() {
      start_cm = steps.swap_remove(Sim.below(steps.size)) * step_cm
      stand.regrade(index, start_cm, start_cm + step_cm + Sim.below(step_cm), 0)
    }
  }

  expect stand.to_bytes() == stand_of(step_cm, stems.map(stem => stem.profile)).to_bytes()
}

test "no log has wood that was last found worse than its row accepts" (_round: u8) {
  step_cm = u16(1 + Sim.below(6))
  readings = plain.any_readings(20)
  length_cm = (readings.size - 1) * step_cm
  marked = plain.any_marks(length_cm)
  list = plain.any_prices(4 * step_cm, 1000)
  var stand = Stand.new(step_cm), by_cm = plain.step_grades(marked, length_cm + 1, 1)
  stand.add_marked(readings, marked)
  for found in plain.any_marks(length_cm) {
    stand.regrade(0, found.start_cm, found.end_cm, found.grade)
    for cm in found.start_cm..min(found.end_cm, length_cm) { by_cm[cm] = found.grade }
    for cut in stand.known_stem(0).best_cuts(list).cuts {
      expect by_cm[cut.start_cm..cut.end_cm].all(grade => grade <= list[cut.row].max_grade)
    }
  }
}

// A full section's stems have been moved, and these differ in length.
test "a correction finds its own stem in a stand of several sections" {
  list = [Price { length_cm: 800, min_top_mm: 0, value: 3 }]
  var stems = List.filled_by(4200, index => {
    PlainStem { profile: ten_meters[..11 - index % 4], grades: List.filled(10 - index % 4, 0) }
  })

  var stand = stand_of(100, stems.map(stem => stem.profile))
  for index in [4199, 0, 4096, 4095, 1, 2002] {
    stand.regrade(index, 750, 5000, 1)
    stems[index].grades = plain.corrected(stems[index].grades, mark(1, 750, 5000), 100)
  }

  expect_same_stems(stand, stems, list)
  expect Stand.from_bytes(stand.to_bytes()).is_like(stand)
}
