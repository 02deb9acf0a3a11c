import stems { Stand }

test "a stand on any grid takes the made-up stems, marks and corrections" (
  step_cm: StepCm,
  seed: u8,
) {
  var rng = random.new(seed), stand = Stand.new(step_cm)
  for index in 0..12 {
    diameters = readings(edit rng, step_cm)
    length_cm = (diameters.size - 1) * step_cm
    stand.add_marked(diameters, marks(edit rng, length_cm))
    found = correction(edit rng, length_cm)
    stand.regrade(index, found.start_cm, found.end_cm, found.grade)
  }

  expect stand.size() == 12
}
