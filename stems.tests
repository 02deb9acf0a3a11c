// The tests of the public calls are in tests/, a file for each subject.

// A stand has no `==`. This compares its private fields, which only this file can see.
pub fn are_alike(a: Stand, b: Stand) -> Bool {
  a.step_cm == b.step_cm
    and store.are_alike(a.store, b.store)
    and every index in 0..a.size() { a.marks.on(index).flaws == b.marks.on(index).flaws }
}
