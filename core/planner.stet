// Chooses the logs for a section's stems, with the quickest search that can settle each. That's the
// group search on a long stride, then the same on every grid point, and then the one for one stem.
// Only the last heeds marks, so a stem with flaws goes straight to it.

part proofs/planner

import ./cutting { are_best }
import ./group { group_size }
import ./group_search { GroupSearch, Picks, Scratch, are_tags, rows_in }
import ./marks { BySlot }
import ./prices { Bands }
import ./search { Search }
import ./store { Section }
import ./tables { Tables, block_size }
import ./zones

// A price list that's ready for any stem of up to max_length steps. The cores can share one.
pub type Planner {
  pub readonly bands: Bands,
  pub readonly max_length: Size,
  by_stride: List<Tables>,
}
  claim @by_stride.size <= 2
  claim every tables in @by_stride { identical(tables.bands, @bands) }

pub fn Planner.new(take bands: Bands, max_length: Size) -> Planner {
  claim identical(result.bands, old bands) and result.max_length == max_length

  var by_stride = List<Tables>()
  stride = zones.longest_stride(bands, block_size)
  if stride > 1 and Tables.new(bands, stride) is some(tables) { by_stride.push(tables) }
  if Tables.new(bands, 1) is some(tables) { by_stride.push(tables) }
  Planner { bands, max_length, by_stride }
}

// Works through a section with one planner. Each core needs its own.
pub type Chooser {
  by_stride: List<GroupSearch>,
  scratch: Scratch,
  by_stem: Search? = none,
  rows: List<Size> = [],

  // The slots in from..to have just been searched, and those up to pass_end get the same search.
  // One that it can't settle joins the queue again, for the next pass. Stems with flaws come first,
  // so that they're never in a group.
  queue: List<u16> = [],
  from: Size = 0,
  to: Size = 0,
  pass: Size = 0,
  pass_end: Size = 0,

  // The logs of the stems that have just been searched. A stem may have none at first, and come
  // again when a later pass has settled it.
  pub readonly picks: List<Picks> = [],

  // The slots that it was started on, and the rows that each slot has been given so far.
  pub readonly wanted: ProofOnly<List<u16>> = proof_only([]),
  pub readonly found: ProofOnly<List<List<Size>>> = proof_only([]),
}
  claim @by_stride.size <= 2
  claim @from <= @to <= @pass_end <= @queue.size and @to - @from <= group_size

pub fn Chooser.new(planner: Planner) -> Chooser {
  claim result.is_for(planner)

  longest_in_group = if planner.by_stride.is_empty() { 0 } else { planner.max_length }
  Chooser {
    by_stride: planner.by_stride.map(tables => GroupSearch.new(tables)),
    scratch: Scratch.new(longest_in_group),
  }
}

// Begins on the stems at some slots, which it groups in the order given.
internal fn Chooser.start(
  edit self,
  planner: Planner,
  section: Section,
  flaws: BySlot,
  take slots: List<u16>,
) {
  proved require @is_for(planner) and planner.can_search(section, slots)
  claim @is_choosing(planner, section, flaws) and @wanted == old slots
  claim @found.size == section.starts.size and every rows in @found { rows.is_empty() }

  @wanted = proof_only(slots)
  @queue = flaws.flawed_first(slots)
  (@from, @to, @pass, @pass_end) = (0, 0, 0, @queue.size)
  @found = proof_only(range_list(0, section.starts.size).map(_ => List<Size>()))
}

// Whether every stem that was wanted has its logs.
pub fn Chooser.is_done(self) -> Bool { @to == @queue.size }

// Returns a number of calls of `choose_next` that's sure to finish them. Each takes at least
// one slot, and a pass has no more than a section does.
pub fn Chooser.work_left(self) -> Int {
  max(@by_stride.size - @pass, 0) * store.max_section_stems + @pass_end - @to
}

// The slots of the stems that have just been searched, by lane.
pub fn Chooser.slots(self) -> [u16] { @queue[@from..@to] }

// Searches up to a group of the section's stems.
internal fn Chooser.choose_next(edit self, planner: Planner, section: Section, flaws: BySlot) {
  spec row_count = planner.bands.list.size

  proved require @is_choosing(planner, section, flaws) and not @is_done()
  claim @is_choosing(planner, section, flaws) and @work_left() < (old self).work_left()
  claim @wanted == old @wanted
  claim are_tags(@picks, row_count) and are_fresh(@slots(), old @found)
  claim @found == with_picks(old @found, @slots(), @picks, row_count, @slots().size)

  if @to == @pass_end { (@pass, @pass_end) = (@pass + 1, @queue.size) }
  @from = @to
  var unsettled = u16(0)
  next_flaws = flaws.at(@queue[@from])
  if next_flaws.is_empty() and planner.by_stride.get(@pass) is some(tables) {
    @to = min(@from + group_size, @pass_end)
    unsettled =
      @by_stride[@pass].choose(tables, section, @queue[@from..@to], edit @scratch, edit @picks)
    queue_again(edit @queue, @from, @to - @from, unsettled)
  } else {
    @to = @from + 1
    var search = @by_stem.take() else Search.new(planner.bands, planner.max_length)
    search.choose(section.staircase(@queue[@from]), next_flaws, edit @rows)
    @by_stem = search
    proof cutting.fitting_rows_are_listed(
      section.at(@queue[@from]),
      next_flaws,
      planner.bands.list,
      planner.bands.step_cm,
      @rows,
    )
    to_picks(@rows, planner.bands.spans.size, edit @picks)
  }

  spec slots = @queue[@from..@to]
  proof flawed_stay_first((old @queue)[@from..], slots.size, unsettled, flaws)
  prove @queue[@to..]
    == (old @queue)[@from..][slots.size..]
      + unsettled_of((old @queue)[@from..][..slots.size], unsettled, slots.size)
  proof settles_a_group(
    @wanted,
    (old @queue)[@from..],
    slots.size,
    unsettled,
    @found,
    @picks,
    planner.bands,
    section,
    flaws,
  )
  @found = proof_only(with_picks(@found, slots, @picks, row_count, slots.size))
}

// Appends the slots of the lanes that are set in a mask, of those that start at `from`.
inline fn queue_again(edit queue: List<u16>, from: Size, lanes: Size, unsettled: u16) {
  require lanes <= group_size, from + lanes <= queue.size
  claim queue == old queue + unsettled_of((old queue)[from..from + lanes], unsettled, lanes)

  if unsettled == 0 { return }

  for lane in 0..lanes {
    if (unsettled >> lane) & 1 == 1 { queue.push(queue[from + lane]) }
  }
}

// Replaces the picks with one stem's rows, in the first lane.
fn to_picks(rows: [Size], row_count: Size, edit picks: List<Picks>) {
  proved require row_count <= Size.max_items() and every row in rows { row < row_count }
  claim are_tags(picks, row_count) and rows_in(picks, 0, row_count) == rows

  picks.clear()
  for row in rows {
    var tags: Picks = [0; group_size]
    tags[0] = row_count - row
    picks.push(tags)
  }
}
