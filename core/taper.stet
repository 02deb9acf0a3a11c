// Turns a harvester's readings into a profile that only narrows.

must not panic

// The thinnest of the readings from the butt up to a point. Past the last, it stays the same.
pub spec fn thinnest(readings: [u16], point: Int) -> Int {
  claim 0 <= result <= u16.max_value()
  decreases point

  if point < 0 { return u16.max_value() }
  if point >= readings.size { return thinnest(readings, point - 1) }
  min(thinnest(readings, point - 1), Int(readings[point]))
}

pub proof fn is_the_thinnest(readings: [u16], point: Int) {
  require 0 <= point < readings.size
  claim every i in 0..point + 1 { thinnest(readings, point) <= readings[i] }
  claim any i in 0..point + 1 { thinnest(readings, point) == readings[i] }
}

pub proof fn only_narrows(readings: [u16], lower: Int, upper: Int) {
  require lower <= upper
  claim thinnest(readings, upper) <= thinnest(readings, lower)
  claim lower < readings.size - 1 or thinnest(readings, upper) == thinnest(readings, lower)
  decreases upper - lower

  if lower < upper { only_narrows(readings, lower, upper - 1) }
}

// Takes the bulges off a stem, such as the swellings at its branches. The readings start at the
// butt. Of all the profiles that never widen and never exceed a reading, this is the thickest.
pub fn smooth(measured: [u16]) -> List<u16> {
  claim result.size == measured.size
  claim every i in 0..result.size { result[i] <= measured[i] }
  claim every i in 1..result.size { result[i] <= result[i - 1] }

  // No wood is given away: each diameter is its own reading, or is held down by the one below.
  claim every i in 0..result.size {
    result[i] == measured[i] or (i > 0 and result[i] == result[i - 1])
  }

  claim every i in 0..result.size { result[i] == thinnest(measured, i) }

  var profile = copy measured, so_far = u16.max_value()
  for i in 0..profile.size {
    invariant so_far == thinnest(measured, i - 1)

    so_far = min(so_far, measured[i])
    profile[i] = so_far
  }

  profile
}
