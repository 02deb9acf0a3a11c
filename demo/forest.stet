// Made-up spruce stems and a mill's price list, to stand in for real data.
import random { Rng }
import stems { Mark, Price, StepCm }

// Returns a harvester's readings for one stem, from the butt to a top of about 6 cm.
pub fn readings(edit rng: Rng, step_cm: StepCm) -> List<u16> {
  butt_mm = rng.between(180, 480)
  length_cm = 1000 + 3 * butt_mm + rng.below(500)
  whorl_spacing_cm = rng.between(35, 60)
  var diameters = List<u16>()
  for at_cm in 0..=length_cm by Int(step_cm) {
    // The taper gets steeper toward the top, and the stem swells at each whorl of branches.
    height = 1000 * at_cm / length_cm
    narrowing = (butt_mm - 60) * height * (1500 + height) / 2_500_000
    bulge = if at_cm % whorl_spacing_cm < 8 { rng.below(14) } else { rng.below(3) }
    diameters.push(u16(butt_mm - narrowing + bulge))
  }

  diameters
}

// Returns rot for 15% of the stems. It rises up to 4 m from the butt, and is grade 2 in its lowest
// quarter, which not even a pulp mill takes.
pub fn rot(edit rng: Rng) -> List<Mark> {
  if rng.below(100) >= 15 { return [] }
  end_cm = rng.between(50, 400)
  [Mark { start_cm: 0, end_cm, grade: 1 }, Mark { start_cm: 0, end_cm: end_cm / 4, grade: 2 }]
}

// Returns a price in cents for each of 8 lengths and 13 diameter classes of saw log, followed by 4
// lengths of pulpwood, which may be grade 1. The mill pays a percentage extra for saw logs of 490
// cm and more.
pub fn price_list(long_log_bonus: Int) -> List<Price> {
  var list = List<Price>()
  for length_cm in 340..=550 by 30 {
    for top_mm in 140..=380 by 20 {
      per_cubic_meter = 6000 + 12 * min(top_mm, 300)
      percent = if length_cm >= 490 { 100 + long_log_bonus } else { 100 }
      list.push(Price {
        length_cm: u16(length_cm),
        min_top_mm: u16(top_mm),
        max_top_mm: if top_mm == 380 { 550 } else { u16(top_mm + 19) },
        value: log_price(length_cm, top_mm, per_cubic_meter * percent / 100),
      })
    }
  }

  for length_cm in [270, 300, 400, 500] {
    list.push(Price {
      length_cm: u16(length_cm),
      min_top_mm: 70,
      max_top_mm: 700,
      max_grade: 1,
      value: log_price(length_cm, 110, 3500),
    })
  }

  list
}

pub fn is_saw_log(price: Price) -> Bool { price.min_top_mm >= 140 }

// Prices a log as a cylinder of its top diameter.
pub fn log_price(length_cm: Int, top_mm: Int, per_cubic_meter: Int) -> u32 {
  cubic_mm = 10 * length_cm * top_mm * top_mm * 785 / 1000
  u32(cubic_mm * per_cubic_meter / 1_000_000_000)
}
