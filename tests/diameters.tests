// Adding stems, and asking for their diameters and lengths.

import stems { NoReadings, StepCm }
import ./helpers { stand_of, stem_at }

test "the diameter at a length, and the length at a diameter" {
  stand = stand_of(10, [[300, 296, 304, 290, 290, 281]])
  stem = stem_at(stand, 0)
  expect stem.length_cm() == 50
  expect stem.diameter_at(0) == 300 and stem.diameter_at(20) == 296 and stem.diameter_at(50) == 281
  expect stem.diameter_at(21) == 290
  expect stem.diameter_at(each(Int.min_value(), -1, 51, Int.max_value())) is none
  expect stem.length_at(300) == 0 and stem.length_at(291) == 20 and stem.length_at(290) == 40
  expect stem.length_at(each(Int.min_value(), 0, 281)) == 50
  expect stem.length_at(each(301, Int.max_value())) is none
}

test "a stem with no readings is refused, and a stem that wasn't added isn't found" {
  var stand = stand_of(10, [[200]])
  expect stand.add([]) fails NoReadings {}
  expect stand.size() == 1 and stand.stem(-1) is none and stand.stem(1) is none
}

test "each stored diameter is the thinnest reading so far" (
  step_cm: StepCm,
  stems: List<(u16, List<u16>)>,
) {
  measured = stems.map(((butt, rest)) => [butt] + rest)
  stand = stand_of(step_cm, measured)
  for index, readings in measured {
    stem = stem_at(stand, index)
    expect stem.length_cm() == (readings.size - 1) * step_cm
    for point, reading in readings {
      expect stem.diameter_at(point * step_cm) is some(stored) and stored <= reading
      expect stem.diameter_at(point * step_cm) == readings[..point + 1].min()

      first_thinner = readings.find_where(each => each < reading) else readings.size
      expected: Int? = if first_thinner == 0 { none } else { (first_thinner - 1) * step_cm }
      expect stem.length_at(reading) == expected
    }
  }
}
