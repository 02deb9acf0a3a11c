// Why each stem of a section is settled exactly once.

part of planner

pub spec fn Chooser.is_for(self, planner: Planner) -> Bool {
  @by_stride.size == planner.by_stride.size
    and (every pass, search in @by_stride { search.is_for(planner.by_stride[pass]) })
    and if @by_stem is some(search) {
      search.is_for(planner.bands.list, planner.bands.step_cm, planner.max_length)
    } else {
      true
    }
}

// Whether these are different slots of a section, and none has a stem that's too long.
pub spec fn Planner.can_search(self, section: Section, slots: [u16]) -> Bool {
  slots.size <= section.starts.size and slots.all_distinct(slot => slot) and every slot in slots {
    slot < section.starts.size and section.at(slot).top() <= @max_length
  }
}

// Whether these slots are all different, and none has been given any rows.
pub spec fn are_fresh(slots: [u16], found: [List<Size>]) -> Bool {
  slots.all_distinct(slot => slot)
    and every slot in slots { slot < found.size and found[slot].is_empty() }
}

// Whether every slot that's wanted is still waiting or has its best rows, and no other waits.
spec fn are_settled_except(
  wanted: [u16],
  waiting: [u16],
  found: [List<Size>],
  bands: Bands,
  section: Section,
  flaws: BySlot,
) -> Bool {
  found.size == section.starts.size
    and waiting.size <= found.size
    and are_fresh(waiting, found)
    and (every slot in waiting { wanted.has(slot) })
    and every slot in wanted {
      slot < found.size
        and (is_waiting(waiting, slot)
          or are_best(found[slot], section.at(slot), flaws.at(slot), bands.list, bands.step_cm))
    }
}

spec fn is_waiting(waiting: [u16], slot: Int) -> Bool {
  any each in waiting { each == slot }
}

pub spec fn Chooser.is_choosing(self, planner: Planner, section: Section, flaws: BySlot) -> Bool {
  @is_for(planner)
    and (every slot in @wanted { section.at(slot).top() <= planner.max_length })
    and (@pass < @by_stride.size or (@pass == @by_stride.size and @pass_end == @queue.size))
    and flaws.has_flawed_first(@queue[@to..])
    and are_settled_except(@wanted, @queue[@to..], @found, planner.bands, section, flaws)
}

// What each slot has been given, once the first lanes have their picks.
pub spec fn with_picks(
  found: [List<Size>],
  slots: [u16],
  picks: [Picks],
  row_count: Int,
  lanes: Int,
) -> [List<Size>] {
  require lanes <= min(slots.size, group_size), row_count <= Size.max_items()
  claim result.size == found.size
  decreases lanes

  if lanes <= 0 { return found }
  earlier = with_picks(found, slots, picks, row_count, lanes - 1)
  if slots[lanes - 1] >= found.size { return earlier }
  earlier.with_item_at(slots[lanes - 1], rows_in(picks, lanes - 1, row_count))
}

pub proof fn picks_go_to_their_slots(
  found: [List<Size>],
  slots: [u16],
  picks: [Picks],
  row_count: Int,
  lanes: Int,
) {
  spec after = with_picks(found, slots, picks, row_count, lanes)

  require are_fresh(slots, found),
    0 <= lanes <= min(slots.size, group_size),
    row_count <= Size.max_items()

  claim every lane in 0..lanes { after[slots[lane]] == rows_in(picks, lane, row_count) }
  claim every slot in 0..found.size {
    is_waiting(slots[..lanes], slot) or after[slot] == found[slot]
  }

  decreases lanes

  if lanes > 0 {
    picks_go_to_their_slots(found, slots, picks, row_count, lanes - 1)
  }
}

spec fn unsettled_of(slots: [u16], unsettled: u16, lanes: Int) -> [u16] {
  require lanes <= slots.size
  claim result.size <= max(lanes, 0)
  decreases lanes

  if lanes <= 0 { return [] }
  unsettled_of(slots, unsettled, lanes - 1)
    + if has_bit(unsettled, lanes - 1) { [slots[lanes - 1]] } else { [] }
}

proof fn keeps_the_unsettled(slots: [u16], unsettled: u16, lanes: Int) {
  spec again = unsettled_of(slots, unsettled, lanes)

  require 0 <= lanes <= slots.size, slots.all_distinct(slot => slot)

  claim every slot in again {
    any lane in 0..lanes { slots[lane] == slot and has_bit(unsettled, lane) }
  }

  claim every lane in 0..lanes { not has_bit(unsettled, lane) or again.has(slots[lane]) }
  claim again.all_distinct(slot => slot)

  decreases lanes

  if lanes > 0 { keeps_the_unsettled(slots, unsettled, lanes - 1) }
}

// Only stems without flaws are queued again, and none that has any waits behind those.
proof fn flawed_stay_first(waiting: [u16], lanes: Int, unsettled: u16, flaws: BySlot) {
  require flaws.has_flawed_first(waiting),
    0 < lanes <= waiting.size,
    waiting.all_distinct(slot => slot)
  require unsettled == 0 or flaws.at(waiting[0]).is_empty()
  claim flaws.has_flawed_first(waiting[lanes..] + unsettled_of(waiting[..lanes], unsettled, lanes))
}

proof fn settles_a_group(
  wanted: [u16],
  waiting: [u16],
  lanes: Int,
  unsettled: u16,
  found: [List<Size>],
  picks: [Picks],
  bands: Bands,
  section: Section,
  flaws: BySlot,
) {
  spec slots = waiting[..lanes]
  spec left = waiting[lanes..] + unsettled_of(slots, unsettled, lanes)
  spec after = with_picks(found, slots, picks, bands.list.size, lanes)

  require are_settled_except(wanted, waiting, found, bands, section, flaws),
    0 <= lanes <= min(waiting.size, group_size)
  require every lane, slot in slots {
    rows = rows_in(picks, lane, bands.list.size)
    if has_bit(unsettled, lane) {
      rows.is_empty()
    } else {
      are_best(rows, section.at(slot), flaws.at(slot), bands.list, bands.step_cm)
    }
  }

  claim are_fresh(slots, found) and are_settled_except(wanted, left, after, bands, section, flaws)

  keeps_the_unsettled(slots, unsettled, lanes)
  picks_go_to_their_slots(found, slots, picks, bands.list.size, lanes)

  prove every slot in wanted {
    is_waiting(left, slot)
      or are_best(after[slot], section.at(slot), flaws.at(slot), bands.list, bands.step_cm)
  }
}
