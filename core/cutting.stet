// What it means for a stem's logs to be worth the most possible. None of this is built. All the
// searches are proved against it, and those that only take sound stems give it no flaws.

part proofs/cutting

import ./grades { Flaw, is_clear }
import ./prices { Bands, Offer, Price, StepCm }
import ./staircase { Staircase }

pub spec fn value_of(list: [Price], row: Int) -> Int {
  if 0 <= row < list.size { list[row].value } else { 0 }
}

pub spec fn worth(list: [Price], rows: [Size]) -> Int { rows.sum(row => value_of(list, row)) }

// Whether a log that ends at a grid point is on the stem, and has a top and a grade that its price
// accepts.
pub spec fn can_end_at(
  stairs: Staircase,
  flaws: [Flaw],
  price: Price,
  step_cm: StepCm,
  point: Int,
) -> Bool {
  price.span(step_cm) <= point <= stairs.top()
    and price.accepts(stairs.diameter(point))
    and is_clear(flaws, point - price.span(step_cm), point, price.max_grade)
}

// The most that the wood below a grid point can earn. Either no log ends there, or one row's does.
pub spec fn best_value(
  stairs: Staircase,
  flaws: [Flaw],
  list: [Price],
  step_cm: StepCm,
  point: Int,
) -> Int {
  claim result >= 0

  best_of_rows(stairs, flaws, list, step_cm, point, list.size)
}

// The same, if only the first rows may have a log that ends at that very point.
pub spec fn best_of_rows(
  stairs: Staircase,
  flaws: [Flaw],
  list: [Price],
  step_cm: StepCm,
  point: Int,
  rows: Int,
) -> Int {
  opaque

  require rows <= list.size
  claim result >= 0
  decreases (max(point, 0), max(rows, 0))

  if point <= 0 { return 0 }
  if rows <= 0 {
    return best_of_rows(stairs, flaws, list, step_cm, point - 1, list.size)
  }

  price = list[rows - 1]
  others = best_of_rows(stairs, flaws, list, step_cm, point, rows - 1)
  if not can_end_at(stairs, flaws, price, step_cm, point) { return others }
  max(
    others,
    price.value
      + best_of_rows(stairs, flaws, list, step_cm, point - price.span(step_cm), list.size),
  )
}

// The highest point, at or below another, at which a stem is thick enough and sound enough for a
// price's log to end.
pub spec fn highest_end(
  stairs: Staircase,
  flaws: [Flaw],
  price: Price,
  step_cm: StepCm,
  point: Int,
) -> Int {
  thick_enough = min(point, stairs.thick_points(price.min_top_mm) - 1)
  highest_clear(flaws, price.span(step_cm), price.max_grade, thick_enough)
}

pub spec fn highest_clear(flaws: [Flaw], steps: Int, max_grade: Int, point: Int) -> Int {
  opaque

  claim result <= point and (result == point or not flaws.is_empty())
  claim is_clear(flaws, result - steps, result, max_grade)
  claim every end in result + 1..point + 1 { not is_clear(flaws, end - steps, end, max_grade) }
  decreases max(point, 0)

  if is_clear(flaws, point - steps, point, max_grade) { return point }
  highest_clear(flaws, steps, max_grade, point - 1)
}

// The steps that are left at the butt, if some rows' logs are cut from the top down, each as high
// as it will go. It's negative if they don't all fit.
pub spec fn room_under(
  stairs: Staircase,
  flaws: [Flaw],
  list: [Price],
  step_cm: StepCm,
  rows: [Size],
) -> Int {
  claim result <= stairs.top()

  row = rows.last() else return stairs.top()
  price = list.get(row) else return -1
  end = highest_end(
    stairs,
    flaws,
    price,
    step_cm,
    room_under(stairs, flaws, list, step_cm, rows[..rows.size - 1]),
  )
  if can_end_at(stairs, flaws, price, step_cm, end) { end - price.span(step_cm) } else { -1 }
}

// Whether some rows' logs, from the top down, all fit on the stem and are worth the most possible.
pub spec fn are_best(
  rows: [Size],
  stairs: Staircase,
  flaws: [Flaw],
  list: [Price],
  step_cm: StepCm,
) -> Bool {
  room_under(stairs, flaws, list, step_cm, rows) >= 0
    and worth(list, rows) == best_value(stairs, flaws, list, step_cm, stairs.top())
}
