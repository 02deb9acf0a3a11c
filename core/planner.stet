// Chooses the logs for a section's stems, with the quickest search that can settle each. That's the
// group search on a long stride, then the same on every grid point, and then the one for one stem.

import masks
import ./group { group_size }
import ./group_search { GroupSearch, Picks }
import ./prices { Bands }
import ./search { Search }
import ./store { Section, Store }
import ./tables { Tables, block_size }
import ./zones

// A price list that's ready for any stem of a store. The cores can share one.
pub type Planner { bands: Bands, by_stride: List<Tables> }

// What each core needs for itself, for one planner and one store.
pub type Scratch { by_stride: List<GroupSearch>, by_stem: Search? = none }

pub fn Planner.new(take bands: Bands) -> Planner {
  var strides = List<zones.Stride>()
  strides.push(zones.longest_stride(bands, block_size))
  strides.push_unique(1)
  Planner { by_stride: strides.filter_map(stride => Tables.new(bands, stride)), bands }
}

pub fn Planner.scratch(self) -> Scratch {
  Scratch { by_stride: @by_stride.map(tables => GroupSearch.new(tables)) }
}

// Calls visit with the slots of a section's stems, up to a group at a time, and their picks. A
// stem may come with no picks at first, and again when a later search has settled it.
pub fn Planner.choose(
  self,
  store: Store,
  number: Int,
  edit scratch: Scratch,
  visit: fn([u16], [Picks]),
) {
  section = store.section(number)
  var left = List.filled_by(section.size(), slot => u16(slot))
  for index, tables in @by_stride {
    left = choose_in_groups(tables, section, left, edit scratch.by_stride[index], visit)
  }

  if left.is_empty() { return }
  var search = scratch.by_stem.take() else Search.new(@bands, store.max_length)
  var rows = List<Size>(), picks = List<Picks>()
  for slot in left {
    search.choose(section.staircase(slot), edit rows)
    picks.grow_to(rows.size, [0; group_size])
    for depth, row in rows { picks[depth][0] = @bands.spans.size - row }
    visit([slot], picks[..rows.size])
  }

  scratch.by_stem = search
}

// Returns the slots that it couldn't settle.
fn choose_in_groups(
  tables: Tables,
  section: Section,
  slots: [u16],
  edit search: GroupSearch,
  visit: fn([u16], [Picks]),
) -> List<u16> {
  var left = List<u16>(), picks = List<Picks>()
  for from in 0..slots.size by group_size {
    members = slots[from..].first_items(group_size)
    var unsettled = u64(search.choose(tables, section, members, edit picks))
    visit(members, picks)
    while masks.first_set_bit(unsettled) < members.size {
      left.push(members[masks.first_set_bit(unsettled)])
      unsettled = masks.clear_first_set_bit(unsettled)
    }
  }

  left
}
