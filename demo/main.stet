// Stores a stand of made-up stems, shows how one would be cut, and then asks what would change if
// the mill paid more for long logs, and what rot would cost.
import random
import stems { Price, Stand }
import ./forest

fn euros(cents: i128) -> Text {
  "€{Int(cents / 100).with_commas()}.{Int(cents % 100).zero_pad(2)}"
}

fn show_cost_of_rot(sound: Stand, rotten: Stand, list: [Price]) {
  (if_sound, with_rot) = (sound.total(list).value, rotten.total(list).value)
  var bad_logs = 0
  rotten.each_plan(list, (_, plan) => { bad_logs += plan.cuts.count(cut => cut.grade > 0) })
  Console.print(
    "\nWith rot in 15% of the butts: {euros(with_rot)}, and {bad_logs} pulp logs have some."
  )
  Console.print("The rot costs {euros(if_sound - with_rot)}.")
}

fn main() {
  var stand = Stand.new(10)
  var rotten = Stand.new(10)
  var rng = random.new(2027)
  var rot_rng = random.new(15)
  for _ in 0..2000 {
    readings = forest.readings(edit rng, stand.step_cm)
    stand.add(readings)
    rotten.add_marked(readings, forest.rot(edit rot_rng))
  }

  Console.print("{stand.size()} stems take {stand.to_bytes().size / stand.size()} bytes each.")

  stem = stand.stem(0) else panic("the stand has stems")
  Console.print("\nThe first is {stem.length_cm()} cm long.")
  if stem.diameter_at(130) is some(mm) { Console.print("At 130 cm it's {mm} mm thick.") }
  if stem.length_at(140) is some(cm) { Console.print("It's at least 140 mm thick for {cm} cm.") }

  today = forest.price_list(0)
  for cut in stem.best_cuts(today).cuts {
    price = today[cut.row]
    kind = if forest.is_saw_log(price) { "saw log" } else { "pulpwood" }
    Console.print(
      "  {cut.start_cm} to {cut.end_cm} cm: {kind}, top {cut.top_mm} mm, {euros(price.value)}"
    )
  }

  Console.print("")
  for bonus in [0, 5, 15] {
    list = forest.price_list(bonus)
    total = stand.total(list)
    var saw_logs = 0, long_logs = 0
    for row, price in list {
      if not forest.is_saw_log(price) { continue }
      saw_logs += total.log_counts[row]
      if price.length_cm >= 490 { long_logs += total.log_counts[row] }
    }

    Console.print(
      "With {bonus}% extra for long logs: {euros(total.value)}, and {long_logs} of {saw_logs} saw logs are long."
    )
  }

  show_cost_of_rot(stand, rotten, today)
}
