// Works out the plans of a whole section and keeps them, so that several cores can each do that
// while the plans are still handed over in order.

import ./plan { Cut, Plan }
import ./planner { Chooser, Planner }
import ./prices { Price, StepCm }
import ./store { Store }

data Range { from: Size = 0, to: Size = 0 }

data Summary { cuts_end: Size, value: Int }

pub type Batch {
  chooser: Chooser,

  // Each stem's rows from the top down, and the range of them for each slot.
  rows: List<Size> = [],
  row_ranges: List<Range> = [],

  // The plans, by place.
  cuts: List<Cut> = [],
  summaries: List<Summary> = [],
  first_stem: Size = 0,
}

pub fn Batch.new(planner: Planner) -> Batch { Batch { chooser: Chooser.new(planner) } }

// Replaces the plans with those of a section. The planner has to be for this list and step.
pub fn Batch.fill(
  edit self,
  planner: Planner,
  list: [Price],
  step_cm: StepCm,
  store: Store,
  number: Int,
) {
  section = store.section(number)
  @row_ranges.grow_to(section.size(), Range {})
  var count = 0
  @chooser.start(planner, section)
  while not @chooser.is_done() {
    @chooser.choose_next(planner, section)
    (slots, picks) = (@chooser.slots(), @chooser.picks[..])
    @rows.grow_to(count + slots.size * picks.size, 0)
    for lane, slot in slots {
      from = count
      for tags in picks {
        @rows[count] = list.size - tags[lane]
        count += Int(tags[lane] != 0)
      }

      @row_ranges[slot] = Range { from, to: count }
    }
  }

  @first_stem = section.first_stem
  @cuts.clear()
  @summaries.clear()
  var laid_out = Plan { cuts: [], value: 0 }
  for place in 0..section.size() {
    slot = section.slot_of(place)
    range = @row_ranges[slot]
    plan.lay_out(section.staircase(slot), step_cm, list, @rows[range.from..range.to], edit laid_out)
    @cuts.extend(laid_out.cuts)
    @summaries.push(Summary { cuts_end: @cuts.size, value: laid_out.value })
  }
}

// Calls visit with each stem's index in the store, and its plan.
pub fn Batch.each<E>(self, visit: fn(Size, Plan) fails E) fails E {
  var current = Plan { cuts: [], value: 0 }, cuts_start = 0
  for place, summary in @summaries {
    current.cuts.clear()
    current.cuts.extend(@cuts[cuts_start..summary.cuts_end])
    current.value = summary.value
    visit(@first_stem + place, current)
    cuts_start = summary.cuts_end
  }
}
