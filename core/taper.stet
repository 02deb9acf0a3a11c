// Turns a harvester's readings into a profile that only narrows.

must not panic

// Takes the bulges off a stem, such as the swellings at its branches. The readings start at the
// butt. Of all the profiles that never widen and never exceed a reading, this is the thickest.
pub fn smooth(measured: [u16]) -> List<u16> {
  claim result.size == measured.size
  claim every i in 0..result.size { result[i] <= measured[i] }
  claim every i in 1..result.size { result[i] <= result[i - 1] }

  // No wood is given away: each diameter is its own reading, or is held down by the one below.
  claim every i in 0..result.size {
    result[i] == measured[i] or (i > 0 and result[i] == result[i - 1])
  }

  var profile = copy measured, thinnest = u16.max_value()
  for i in 0..profile.size {
    thinnest = min(thinnest, measured[i])
    profile[i] = thinnest
  }

  profile
}
