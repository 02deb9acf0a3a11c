import sim
import ./encode
import ./marks { Marks }
import ./plain
import ./prices { Price }

fn Search.rows_for(edit self, profile: [u16], flaws: [Flaw] = []) -> List<Size> {
  var words = List<u64>(), rows = List<Size>()
  encode.write(profile, edit words)
  @choose(Staircase { butt_mm: profile[0], words }, flaws, edit rows)
  rows
}

// Whether the logs fit, if each is put as low as it will go.
fn can_be_cut(profile: [u16], list: [Price], step_cm: Int, rows: [Size]) -> Bool {
  var point = 0
  for row in reverse rows {
    point += plain.steps_taken(list[row], step_cm)
    while point < profile.size and not plain.accepts(list[row], profile[point]) { point += 1 }
  }

  point < profile.size
}

test "two short logs beat the most valuable one" {
  list = [
    Price { length_cm: 3, min_top_mm: 80, value: 10 },
    Price { length_cm: 2, min_top_mm: 80, value: 6 },
  ]

  var search = Search.new(prices.bands(list, 1), 4)
  expect search.rows_for([99, 95, 90, 85, 80]) == [1, 1]
  expect search.rows_for([99, 95, 90, 85, 79]) == [0]
  expect search.rows_for([99, 95]).is_empty()
}

// One search is used for several stems, so that each meets what the last left in the scratch space.
test "the logs fit, and are worth what the plain search finds" (_round: u8) {
  step_cm = u16(1 + Sim.below(3))
  list = plain.any_prices(sim.one_of([6, 40, 120]), sim.one_of([3, 1000, 4_294_967_295]))
  var search = Search.new(prices.bands(list, step_cm), 149)
  bands = prices.bands(list, step_cm)
  limit = bands.value_limit(149)
  var widest = Search.widest(SearchWith<i128>.new(bands, 149, proof_only(limit)))
  for _ in 0..3 {
    profile = plain.thinnest_so_far(plain.any_readings(150))
    rows = search.rows_for(profile)
    expect can_be_cut(profile, list, step_cm, rows)
    expect rows.sum(row => Int(list[row].value)) == plain.best_value(profile, list, step_cm)
    expect widest.rows_for(profile) == rows
  }
}

// Stems with and without flaws share the scratch space.
test "stems with flaws get the plain search's logs, on keys of any width" (_round: u8) {
  list = if Sim.below(3) == 0 {
    plain.any_classes(sim.one_of([1, 2]))
      .map(price => Price { ..price, max_grade: u8(Sim.below(3)) })
  } else {
    plain.any_prices(sim.one_of([6, 40, 80]), sim.one_of([3, 1000, 4_294_967_295]))
  }

  bands = prices.bands(list, 1)
  var search = Search.new(bands, 149), marked = Marks.new()
  var widest = Search.widest(SearchWith<i128>.new(bands, 149, proof_only(bands.value_limit(149))))
  for stem in 0..3 {
    profile = plain.thinnest_so_far(plain.any_readings(150))
    its_marks = plain.any_marks(profile.size)
    marked.add(stem, profile.size - 1, 1, its_marks)
    expected = plain.best_plan(profile, list, 1, plain.step_grades(its_marks, profile.size, 1))
    rows = search.rows_for(profile, marked.on(stem).flaws)
    expect rows.reversed() == expected.cuts.map(cut => cut.row)
    expect widest.rows_for(profile, marked.on(stem).flaws) == rows
  }
}

test "values on each side of what narrow keys can hold" {
  value = u32(each(10_631_107, 10_631_108, 10_737_419, 4_294_967_295))
  var search = Search.new(prices.bands([Price { length_cm: 1, min_top_mm: 0, value }], 1), 100)
  expect (search is :narrow(_)) == (value == 10_631_107)
  expect search.rows_for(List.filled(101, 50)).size == 100
  expect search.rows_for(List.filled(101, 50), [Flaw { stem: 0, from: 0, to: 1, grade: 1 }]).size
    == 99
}

test "a stem and a list whose keys don't fit in 64 bits" {
  var list = List.filled(1 << 15, Price { length_cm: 1, min_top_mm: 0, value: 1 })
  list[7].value = u32.max_value()
  var search = Search.new(prices.bands(list, 1), 40_000)
  expect search is :widest(_)
  expect search.rows_for(List.filled(40_001, 50)) == List.filled(40_000, 7)
}
