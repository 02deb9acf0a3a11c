// Chooses the logs for a section's stems, with the quickest search that can handle each.

import ./group { group_size }
import ./group_search { GroupSearch, Picks, Tables }
import ./prices { Bands }
import ./search { Search }
import ./store { Store }

// A price list that's ready for any stem of a store. The cores can share one.
pub type Planner { bands: Bands, max_length: Size, tables: Tables? }

// What each core needs for itself.
pub type Scratch { by_group: GroupSearch = GroupSearch.new(), by_stem: Search? = none }

pub fn Scratch.new() -> Scratch { Scratch {} }

pub fn Planner.new(take bands: Bands, max_length: Size) -> Planner {
  Planner { tables: Tables.new(bands), bands, max_length }
}

// Calls visit with the places of a section's stems, up to a group at a time, and their picks.
pub fn Planner.choose(
  self,
  store: Store,
  number: Int,
  edit scratch: Scratch,
  visit: fn([u16], [Picks]),
) {
  section = store.section(number)
  var left = store.search_order(number)
  if @tables is some(tables) {
    var too_long = List<u16>()
    for from in 0..left.size by group_size {
      places = left[from..].first_items(group_size)
      for place in left[from + places.size..].first_items(group_size) { section.prefetch(place) }
      if scratch.by_group.choose(tables, section, places) {
        visit(places, scratch.by_group.picks)
      } else {
        too_long.extend(places)
      }
    }

    left = too_long
  }

  if left.is_empty() { return }
  var search = scratch.by_stem.take() else Search.new(@bands, @max_length)
  var rows = List<Size>(), picks = List<Picks>()
  for place in left {
    search.choose(section.staircase(place), edit rows)
    picks.grow_to(rows.size, [0; group_size])
    for depth, row in rows { picks[depth][0] = row }
    visit([place], picks[..rows.size])
  }

  scratch.by_stem = search
}
