// The package's only panic. It takes a stem of billions of readings, or more bytes or logs than a
// machine could hold, to get here.

pub fn too_large() -> never {
  panic("a stem or a stand is too large for 64-bit arithmetic")
}
