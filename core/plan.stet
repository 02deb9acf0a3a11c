// Says where on a stem to cut the logs that the search chose.

import ./prices { Price }
import ./staircase { Staircase }

// One log. Its row is its price's position in the list, and top_mm is the stored diameter at
// end_cm.
pub data Cut { row: Size, start_cm: Int, end_cm: Int, top_mm: u16 }

// A stem's logs from the butt up, and what they're worth together.
pub data Plan { cuts: List<Cut>, value: Int }

// Whether a cut is a log that its row of the price list pays for.
pub spec fn is_salable(cut: Cut, list: [Price]) -> Bool {
  cut.row < list.size
    and cut.start_cm >= 0
    and cut.end_cm - cut.start_cm >= list[cut.row].length_cm
    and list[cut.row].min_top_mm <= cut.top_mm <= list[cut.row].max_top_mm
}

// Puts each log as near the butt as it can go, so wood is only skipped where it's too thick to
// sell. The rows run from the top down, as the search gives them.
pub fn lay_out(stairs: Staircase, step_cm: u16, list: [Price], rows: [Size]) -> Plan {
  require step_cm > 0
  claim every i in 1..result.cuts.size { result.cuts[i - 1].end_cm <= result.cuts[i].start_cm }
  claim every cut in result.cuts { is_salable(cut, list) }
  claim result.value == result.cuts.sum(cut => list[cut.row].value)

  var cuts = List<Cut>(), value = 0, end = 0
  for row in reverse rows {
    invariant end >= 0 and (cuts.is_empty() or cuts[cuts.size - 1].end_cm == end * step_cm)
    invariant value == cuts.sum(cut => list[cut.row].value)

    price = list[row]
    steps = price.steps(step_cm)
    end = max(end + steps, stairs.points_at_least(Int(price.max_top_mm) + 1))

    // The search isn't proved, so each of its logs is measured again.
    top_mm = stairs.diameter_at(end) else panic("the search chose a log that's off the stem")
    if not (price.min_top_mm <= top_mm <= price.max_top_mm) {
      panic("the search chose a log of the wrong diameter")
    }

    cuts.push(Cut { row, start_cm: (end - steps) * step_cm, end_cm: end * step_cm, top_mm })
    value += price.value
  }

  Plan { cuts, value }
}
