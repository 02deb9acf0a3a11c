// A function can't name the calls of a closure that it's given, so the claims on `each_plan` are
// about its calls of `hand_over`. These pass in a visitor of their own, to show that those calls
// are the visits.

import ./core/batch
import ./stems { Plan, Price, Stand }

pub data Stopped {}

// Stands for whatever a caller does with a plan.
fn visit(_index: Size, _found: Plan, should_stop: Bool) fails Stopped {
  if should_stop { fail Stopped {} }
}

// The visitor gets just what was handed over, once, and its failure isn't lost.
pub fn handing_over_is_one_visit(index: Size, found: Plan, should_stop: Bool) fails Stopped {
  claim before visit(given_index, given, _) { given_index == index and given == found }
  claim visit.calls.size == 1 and fails == should_stop

  batch.hand_over(index, found, (given_index, given) => visit(given_index, given, should_stop))
}

// No visit goes around `hand_over`, where the claims wouldn't see it.
pub fn every_visit_is_handed_over(stand: Stand, list: [Price], stop_at: Int) fails Stopped {
  claim visit.calls.size == batch.hand_over.calls.size

  stand.each_plan(list, (index, found) => visit(index, found, index == stop_at))
}
