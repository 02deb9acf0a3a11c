// Says where on a stem to cut the logs that the search chose.

import ./prices { Price }
import ./staircase { Gauge, Staircase }

// One log. Its row is its price's position in the list, and top_mm is the stored diameter at
// end_cm.
pub data Cut { row: Size, start_cm: Int, end_cm: Int, top_mm: u16 }

// A stem's logs from the butt up, and what they're worth together.
pub data Plan { cuts: List<Cut>, value: Int }

// Whether a cut is a log that its row of the price list pays for.
pub spec fn is_salable(cut: Cut, list: [Price]) -> Bool {
  cut.row < list.size
    and cut.start_cm >= 0
    and cut.end_cm - cut.start_cm >= list[cut.row].length_cm
    and list[cut.row].min_top_mm <= cut.top_mm <= list[cut.row].max_top_mm
}

// Replaces a plan with one that puts each log as near the butt as it can go, so wood is only
// skipped where it's too thick to sell. The rows run from the top down, as the search gives them.
pub fn lay_out(stairs: Staircase, step_cm: u16, list: [Price], rows: [Size], edit plan: Plan) {
  require step_cm > 0
  claim every i in 1..plan.cuts.size { plan.cuts[i - 1].end_cm <= plan.cuts[i].start_cm }
  claim every cut in plan.cuts { is_salable(cut, list) }
  claim plan.value == plan.cuts.sum(cut => list[cut.row].value)

  var cuts = plan.cuts.take(), value = 0, end = 0, gauge = Gauge.new()
  cuts.clear()
  for row in reverse rows {
    invariant end >= 0 and (cuts.is_empty() or cuts[cuts.size - 1].end_cm == end * step_cm)
    invariant gauge.is_below(stairs, end + 1)
    invariant value == cuts.sum(cut => list[cut.row].value)

    price = list[row]
    steps = price.steps(step_cm)
    end += steps

    // The search isn't proved, so each of its logs is measured again.
    var top_mm = gauge.diameter_at(stairs, end) else off_the_stem()
    if top_mm > price.max_top_mm {
      end = max(end, stairs.points_at_least(Int(price.max_top_mm) + 1))
      top_mm = gauge.diameter_at(stairs, end) else off_the_stem()
    }

    if not (price.min_top_mm <= top_mm <= price.max_top_mm) {
      panic("the search chose a log of the wrong diameter")
    }

    cuts.push(Cut { row, start_cm: (end - steps) * step_cm, end_cm: end * step_cm, top_mm })
    value += price.value
  }

  plan = Plan { cuts, value }
}

fn off_the_stem() -> never { panic("the search chose a log that's off the stem") }
