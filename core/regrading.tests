import sim
import ./grades { grade_of }
import ./plain

fn flaw(grade: u8, from: Size, to: Size) -> Flaw { Flaw { stem: 7, from, to, grade } }

test "a correction cuts a flaw in two, shortens it or removes it" {
  flaws = [flaw(2, 2, 8)]
  expect regraded(flaws, flaw(1, 4, 5)) == [flaw(2, 2, 4), flaw(1, 4, 5), flaw(2, 5, 8)]
  expect regraded(flaws, flaw(0, 2, 5)) == [flaw(2, 5, 8)]
  expect regraded(flaws, flaw(0, 5, 8)) == [flaw(2, 2, 5)]
  expect regraded(flaws, flaw(0, 2, 8)).is_empty()
  expect regraded(flaws, each(flaw(0, 0, 2), flaw(0, 8, 9))) == flaws
}

test "after a correction, only the worst of the flaws that overlapped is kept at each step" {
  flaws = [flaw(1, 0, 9), flaw(2, 0, 7), flaw(255, 1, 5), flaw(255, 1, 6), flaw(1, 3, 4)]
  expect regraded(flaws, flaw(0, 0, 2))
    == [flaw(255, 2, 3), flaw(255, 3, 6), flaw(2, 6, 7), flaw(1, 7, 9)]
}

fn any_flaw(length: Int) -> Flaw {
  from = Sim.below(length)
  flaw(plain.any_grade(), from, from + 1 + Sim.below(length - from))
}

test "a correction changes the grades of just its steps, and a repeat adds nothing" (_round: u8) {
  length = 1 + Sim.below(12)
  var flaws = List.filled_by(Sim.below(8), _ => any_flaw(length)).filter(each => each.grade > 0)
  flaws.sort()
  for _ in 0..6 {
    correction = any_flaw(length)
    corrected = regraded(flaws, correction)
    expect corrected.map(each => each.from).is_sorted()
    expect corrected.all(each => each.from < each.to <= length and each.grade > 0)
    for step in 0..length {
      is_inside = correction.from <= step < correction.to
      expect grade_of(corrected, step, step + 1)
        == if is_inside { correction.grade } else { grade_of(flaws, step, step + 1) }
    }

    expect regraded(corrected, correction) == corrected
    flaws = corrected
  }
}

test "a stem keeps at most two flaws for each mark and correction, in any order" (_round: u8) {
  nested = List.filled_by(Sim.below(12), nth => {
    flaw(u8(1 + nth), nth * Sim.below(2), 60 - nth * Sim.below(2))
  })

  var flaws = (nested + List.filled_by(Sim.below(4), _ => any_flaw(60))).sorted()
  marks = flaws.size
  for done in 0..20 {
    from = Sim.below(59)
    flaws = regraded(flaws, flaw(plain.any_grade(), from, from + 1 + Sim.below(2)))
    expect flaws.size <= 2 * (marks + done + 1)
  }
}
