// A season's made-up stems and price lists, which vary more than the demo's do.
import random { Rng }
import stems { Mark, Price, StepCm }
import ../core/grading { Correction }
import ../demo/forest { log_price }

// Returns the readings of a stem of 10 to 30 m, from a butt of 150 to 550 mm to a top of about 60.
pub fn readings(edit rng: Rng, step_cm: StepCm) -> List<u16> {
  butt_mm = rng.between(150, 550)
  top_mm = rng.between(55, 65)
  steps = rng.between(1000, 3000) / step_cm
  whorl_spacing_cm = rng.between(35, 60)

  // This much of the taper is straight, in thousandths, and the rest gets steeper toward the top.
  straight = rng.between(400, 900)
  height_per_step = (1 << 20) / max(steps, 1)
  var past_whorl_cm = rng.below(whorl_spacing_cm), noise = u64(rng.below(1 << 60))
  List.filled_by(steps + 1, point => {
    height = point * height_per_step
    narrowed = (height * (straight + (((1000 - straight) * height) >> 20))) / 1000
    noise = noise *% 6_364_136_223_846_793_005 +% 1_442_695_040_888_963_407
    bulge = (Int(noise >> 56) * (if past_whorl_cm < 10 { 16 } else { 3 })) >> 8
    past_whorl_cm += step_cm
    while past_whorl_cm >= whorl_spacing_cm { past_whorl_cm -= whorl_spacing_cm }
    u16(butt_mm - (((butt_mm - top_mm) * narrowed) >> 20) + bulge)
  })
}

// A stem that's shorter than a step has one reading, and so no length.
fn any_place(edit rng: Rng, length_cm: Int) -> Int { rng.below(max(length_cm, 1)) }

// Returns a mark or two for a third of the stems: rot at the butt, a crook further up, or both.
pub fn marks(edit rng: Rng, length_cm: Int) -> List<Mark> {
  if rng.below(3) > 0 { return [] }
  rot = Mark { start_cm: 0, end_cm: rng.between(50, 400), grade: u8(rng.between(1, 2)) }
  crook_cm = any_place(edit rng, length_cm)
  crook = Mark { start_cm: crook_cm, end_cm: crook_cm + rng.between(20, 100), grade: 1 }
  match rng.below(3) {
    0 => [rot]
    1 => [crook]
    else => [crook, rot]
  }
}

// Returns what a grader finds on a stem: up to 3 m of any of the usual grades, often at the butt.
pub fn correction(edit rng: Rng, length_cm: Int) -> Correction {
  start_cm = if rng.below(2) == 0 { 0 } else { any_place(edit rng, length_cm) }
  Correction { start_cm, end_cm: start_cm + rng.between(20, 300), grade: u8(rng.below(3)) }
}

// Returns 100 to 400 prices in cents: saw logs of 310 to 610 cm in classes of 10 or 20 mm, and then
// pulpwood, which accepts grade 1. Some mills adjust each price by a few percent, so a thinner log
// may pay more.
pub fn price_list(edit rng: Rng) -> List<Price> {
  class_mm = 10 * rng.between(1, 2)
  class_count = if class_mm == 10 { rng.between(20, 35) } else { rng.between(10, 20) }
  thinnest_mm = 10 * rng.between(12, 16)
  base_price = rng.between(5000, 7000)
  long_log_bonus = rng.below(12)
  adjustment = 3 * rng.below(3)

  var list = List<Price>()
  for length_cm in 310..=610 by 30 {
    for class in 0..class_count {
      top_mm = thinnest_mm + class * class_mm
      percent =
        100 + long_log_bonus * (length_cm - 310) / 300 + rng.between(-adjustment, adjustment)
      per_cubic_meter = (base_price + 12 * min(top_mm, 300)) * percent / 100
      list.push(Price {
        length_cm: u16(length_cm),
        min_top_mm: u16(top_mm),
        max_top_mm: u16(top_mm + class_mm - 1),
        value: log_price(length_cm, top_mm, per_cubic_meter),
      })
    }
  }

  pulp_price = rng.between(3000, 4000)
  pulp_lengths = [300, 400, 500, 270]
  for length_cm in pulp_lengths[..rng.between(2, 4)] {
    list.push(Price {
      length_cm: u16(length_cm),
      min_top_mm: 60,
      max_top_mm: 700,
      max_grade: 1,
      value: log_price(length_cm, 110, pulp_price),
    })
  }

  list
}
