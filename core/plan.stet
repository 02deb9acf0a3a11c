// Says where on a stem to cut the logs that the search chose.

import ./cutting { best_value, can_end_at, room_under, value_of }
import ./floors { Floors }
import ./grades { Flaw }
import ./overflow { too_large }
import ./marks { StemMarks }
import ./prices { Price, StepCm }
import ./search { Search }
import ./staircase { Gauge, Staircase }

// One log. Its row is its price's position in the list, top_mm is the stored diameter at end_cm,
// and its grade is that of its worst step.
pub data Cut { row: Size, start_cm: Int, end_cm: Int, top_mm: u16, grade: u8 = 0 }

// A stem's logs from the butt up, and what they're worth together.
pub data Plan { cuts: List<Cut>, value: Int }

// Whether a cut is a log that its row of the price list pays for.
pub spec fn is_salable(cut: Cut, list: [Price]) -> Bool {
  cut.row < list.size
    and cut.start_cm >= 0
    and cut.end_cm - cut.start_cm >= list[cut.row].length_cm
    and list[cut.row].min_top_mm <= cut.top_mm <= list[cut.row].max_top_mm
    and cut.grade <= list[cut.row].max_grade
}

// Whether a cut starts and ends at grid points of the stem, and has the diameter and the grade
// that are stored there.
pub spec fn is_on_stem(cut: Cut, stairs: Staircase, flaws: [Flaw], step_cm: StepCm) -> Bool {
  cut.start_cm % step_cm == 0
    and cut.end_cm % step_cm == 0
    and 0 <= cut.end_cm / step_cm <= stairs.top()
    and cut.top_mm == stairs.diameter(cut.end_cm / step_cm)
    and grades.is_grade(flaws, cut.start_cm / step_cm, cut.end_cm / step_cm, cut.grade)
}

// Whether a cut takes no more wood than its row needs, and the free wood has no lower place
// where its row would accept it.
pub spec fn is_snug(
  cut: Cut,
  free_from_cm: Int,
  stairs: Staircase,
  flaws: [Flaw],
  step_cm: StepCm,
  price: Price,
) -> Bool {
  cut.end_cm - cut.start_cm == price.span(step_cm) * step_cm
    and every end in free_from_cm / step_cm + price.span(step_cm)..cut.end_cm / step_cm {
      not can_end_at(stairs, flaws, price, step_cm, end)
    }
}

// Whether these logs, from the butt up, can all be cut from the stem and sold.
pub spec fn are_valid(
  cuts: [Cut],
  stairs: Staircase,
  flaws: [Flaw],
  step_cm: StepCm,
  list: [Price],
) -> Bool {
  (every i in 1..cuts.size { cuts[i - 1].end_cm <= cuts[i].start_cm }) and every cut in cuts {
    is_salable(cut, list) and is_on_stem(cut, stairs, flaws, step_cm)
  }
}

// Whether a plan is valid and worth what it says, and its logs lie as near the butt as they can.
pub spec fn is_laid_out(
  plan: Plan,
  stairs: Staircase,
  flaws: [Flaw],
  step_cm: StepCm,
  list: [Price],
) -> Bool {
  are_valid(plan.cuts, stairs, flaws, step_cm, list)
    and plan.value == plan.cuts.sum(cut => value_of(list, cut.row))
    and every i, cut in plan.cuts {
      is_snug(
        cut,
        if i == 0 { 0 } else { plan.cuts[i - 1].end_cm },
        stairs,
        flaws,
        step_cm,
        list[cut.row],
      )
    }
}

pub spec fn is_best(
  plan: Plan,
  stairs: Staircase,
  flaws: [Flaw],
  step_cm: StepCm,
  list: [Price],
) -> Bool {
  is_laid_out(plan, stairs, flaws, step_cm, list)
    and plan.value == best_value(stairs, flaws, list, step_cm, stairs.top())
}

// No valid way to cut a stem is worth more than its best value.
pub proof fn nothing_is_worth_more(
  cuts: [Cut],
  stairs: Staircase,
  flaws: [Flaw],
  step_cm: StepCm,
  list: [Price],
) {
  require are_valid(cuts, stairs, flaws, step_cm, list)
  claim cuts.sum(cut => value_of(list, cut.row))
    <= best_value(stairs, flaws, list, step_cm, stairs.top())

  fits_below(cuts, stairs, flaws, step_cm, list, stairs.top())
}

proof fn fits_below(
  cuts: [Cut],
  stairs: Staircase,
  flaws: [Flaw],
  step_cm: StepCm,
  list: [Price],
  point: Int,
) {
  require are_valid(cuts, stairs, flaws, step_cm, list)
  require cuts.is_empty() or cuts[cuts.size - 1].end_cm / step_cm <= point
  claim cuts.sum(cut => value_of(list, cut.row)) <= best_value(stairs, flaws, list, step_cm, point)
  decreases cuts.size

  if cuts.last() is some(cut) {
    (start, end, steps) =
      (cut.start_cm / step_cm, cut.end_cm / step_cm, list[cut.row].span(step_cm))
    fits_below(cuts[..cuts.size - 1], stairs, flaws, step_cm, list, end - steps)
    cutting.no_log_beats_it(stairs, flaws, list, step_cm, cut.row, end)
    cutting.more_wood_is_no_worse(stairs, flaws, list, step_cm, end, point)
  }
}

// Returns the most valuable way to cut one stem.
pub fn best_for(stairs: Staircase, marks: StemMarks, step_cm: StepCm, list: [Price]) -> Plan {
  claim is_best(result, stairs, marks.flaws, step_cm, list)

  var search = Search.new(prices.bands(list, step_cm), stairs.length()), rows = List<Size>()
  search.choose(stairs, marks.flaws, edit rows)
  var found = Plan { cuts: [], value: 0 }
  lay_out(stairs, marks.flaws, step_cm, list, rows, edit found)
  found
}

// Replaces a plan with one that puts each log as near the butt as it can go, so wood is only
// skipped where it's too thick or too bad to sell. The rows run from the top down, as the search
// gives them.
internal fn lay_out(
  stairs: Staircase,
  flaws: [Flaw],
  step_cm: StepCm,
  list: [Price],
  rows: [Size],
  edit plan: Plan,
) {
  proved require room_under(stairs, flaws, list, step_cm, rows) >= 0
    and grades.are_sorted_in_stem(flaws)
  claim is_laid_out(plan, stairs, flaws, step_cm, list)

  // Every log that was chosen is cut, and no other.
  claim plan.cuts.size == rows.size
  claim every i, cut in plan.cuts { cut.row == rows[rows.size - 1 - i] }
  claim plan.value == rows.sum(row => value_of(list, row))

  var cuts = plan.cuts.take(), value = 0, end = 0, gauge = Gauge.new(), floors = Floors.new()
  cuts.clear()
  for left, row in reverse rows {
    invariant end >= 0
      and end * step_cm == if cuts.is_empty() { 0 } else { cuts[cuts.size - 1].end_cm }
    invariant gauge.is_below(stairs, end + 1) and floors.is_below(flaws, end + 1)
    invariant value == rows[left..].sum(each => value_of(list, each))
    invariant 0 <= value <= u32.max_value() * end

    // No log ends higher than it would if they were cut from the top down, so the rest still fit.
    invariant end <= room_under(stairs, flaws, list, step_cm, rows[..left])

    proof next_log_fits(stairs, flaws, list, step_cm, rows[..left + 1], end)
    price = list[row]
    steps = price.steps(step_cm)
    spec room = room_under(stairs, flaws, list, step_cm, rows[..left])
    spec highest = cutting.highest_end(stairs, flaws, price, step_cm, room)
    spec lowest = end + steps
    place = lowest_place(
      stairs,
      flaws,
      price,
      step_cm,
      end + steps,
      proof_only(highest),
      edit gauge,
      edit floors,
    )
    end = place.end

    proof on_the_grid(end, step_cm)
    end_cm = prices.point_cm(end, step_cm)
    start_cm = end_cm - Int(steps) * step_cm
    cut = Cut { row, start_cm, end_cm, top_mm: place.top_mm, grade: place.grade }
    proof on_the_grid(end - steps, step_cm)
    proof on_the_grid(lowest - steps, step_cm)
    prove is_salable(cut, list) and is_on_stem(cut, stairs, flaws, step_cm)
    prove is_snug(cut, (lowest - steps) * step_cm, stairs, flaws, step_cm, price)
    cuts.push(cut)
    value = value.checked_add(price.value) else too_large()
  }

  plan = Plan { cuts, value }
}

data Place { end: Size, top_mm: u16, grade: u8 }

// Returns the first end, from `lowest` up, at which a price accepts both a log's top and its grade.
// It's known to accept them at `highest`.
inline fn lowest_place(
  stairs: Staircase,
  flaws: [Flaw],
  price: Price,
  step_cm: StepCm,
  lowest: Int,
  highest: ProofOnly<Int>,
  edit gauge: Gauge,
  edit floors: Floors,
) -> Place {
  proved require price.span(step_cm) <= lowest <= highest
    and can_end_at(stairs, flaws, price, step_cm, highest)
  proved require gauge.is_below(stairs, lowest)
    and floors.is_below(flaws, lowest)
    and grades.are_sorted_in_stem(flaws)
  claim gauge.is_below(stairs, result.end) and floors.is_below(flaws, result.end)
  claim lowest <= result.end <= highest and can_end_at(stairs, flaws, price, step_cm, result.end)
  claim every lower in lowest..result.end { not can_end_at(stairs, flaws, price, step_cm, lower) }
  claim result.top_mm == stairs.diameter(result.end) and result.grade <= price.max_grade
  claim grades.is_grade(flaws, result.end - price.span(step_cm), result.end, result.grade)

  proof staircase.thick_points_come_first(stairs, price.min_top_mm)
  proof staircase.thick_points_come_first(stairs, price.max_top_mm + 1)
  var end = lowest, top_mm = gauge.diameter_at(stairs, end) else never
  if top_mm > price.max_top_mm {
    end = max(end, stairs.points_at_least(Int(price.max_top_mm) + 1))
    top_mm = gauge.diameter_at(stairs, end) else never
  }

  if flaws.is_empty() { return Place { end, top_mm, grade: 0 } }

  steps = price.steps(step_cm)
  end = floors.first_clear_end(flaws, end, steps, price.max_grade)
  top_mm = gauge.diameter_at(stairs, end) else never
  grade = floors.grade_from(end - steps)
  Place { end, top_mm, grade }
}

proof fn on_the_grid(point: Int, step_cm: StepCm) {
  claim (point * step_cm) % step_cm == 0 and (point * step_cm) / step_cm == point
}

// The lowest of some logs that fit can end at its highest end, which is a log's length above a
// start.
proof fn next_log_fits(
  stairs: Staircase,
  flaws: [Flaw],
  list: [Price],
  step_cm: StepCm,
  rows: [Size],
  start: Int,
) {
  spec price = list[rows[rows.size - 1]]
  spec room = room_under(stairs, flaws, list, step_cm, rows[..rows.size - 1])
  spec highest = cutting.highest_end(stairs, flaws, price, step_cm, room)

  require rows.size > 0, 0 <= start <= room_under(stairs, flaws, list, step_cm, rows)

  claim rows[rows.size - 1] < list.size and start + price.span(step_cm) <= highest <= room
  claim can_end_at(stairs, flaws, price, step_cm, highest)
}
