// The line of the distribution sweep, for when it only matters which works overlap a parcel.
//
// It finds a pair for each work that src/sweep_line.stet would settle with any parcel. A work needs
// only one, so it waits in the lists just until then, and the parcels need no lists at all.
import ./active_lists { ActiveLists, Entry }
import ./plan { Plan, list_count, max_parts }
import ./rectangle { Rectangle }
import ./strips { Parts, Placement }
import ./sweep_line { spanning_list, starting_list }

const no_parcel = Entry { id: 0, north: Int.min_value() }

// For each part, `starting` has the parcel that reaches furthest north of those that start in it,
// and `spanning` of those that span it. The works that wait, and whose first spanned part is f,
// span none from `span_ends[f]` on.
pub type MatchLine {
  pub readonly lists: ActiveLists,
  pub readonly parts: Parts where it.size() <= max_parts,
  starting: [Entry; max_parts] = [no_parcel; max_parts],
  spanning: [Entry; max_parts] = [no_parcel; max_parts],
  span_ends: [Size; max_parts] = [0; max_parts],
  is_spanned: [Bool; max_parts] = [false; max_parts],  // false if no work that waits spans the part
  pub readonly reached: ProofOnly<List<Rectangle>> = proof_only([]),
  pub readonly matched: ProofOnly<List<Int>> = proof_only([]),
}

pub fn MatchLine.new(folder: Path, take parts: Parts, plan: Plan) -> MatchLine {
  MatchLine { lists: ActiveLists(folder, list_count(plan.parts), plan.list_block_entries), parts }
}

// Moves the line up to a rectangle, and calls `report(parcel_id, work_id)` for the works that it's
// the first to be settled with, or for itself. No work is reported more than twice.
pub fn MatchLine.reach<E>(
  edit self,
  rectangle: Rectangle,
  placement: Placement,
  report: fn(Int, Int) fails E,
) {
  if rectangle.side() is :parcel {
    @add_parcel(rectangle, placement, work => report(rectangle.id, work))
  } else if @parcel_for(placement, rectangle.south) is some(parcel) {
    report(parcel, rectangle.id)
  } else {
    @add_work(rectangle, placement)
  }

  @reached = proof_only(@reached + [rectangle])
}

// Returns the id of a parcel that the line crosses, and that's settled with a work placed like
// this.
fn MatchLine.parcel_for(self, placement: Placement, line: Int) -> Int? {
  if placement.west_end is some(part) and @spanning[part].north > line { return @spanning[part].id }

  for part in placement.first_spanned..placement.last_spanned + 1 {
    if @starting[part].north > line { return @starting[part].id }
  }

  none
}

fn MatchLine.add_work(edit self, work: Rectangle, placement: Placement) {
  entry = Entry { id: work.id, north: work.north }
  if placement.west_end is some(part) { @lists.add(starting_list(:work, part), entry, work.south) }

  (first, last) = (placement.first_spanned, placement.last_spanned)
  if first <= last {
    @lists.add(spanning_list(@parts.size(), :work, first, last), entry, work.south)
    @span_ends[first] = max(@span_ends[first], last + 1)
    for part in first..last + 1 { @is_spanned[part] = true }
  }
}

// Meets the works that are waiting and are settled with the parcel.
fn MatchLine.add_parcel<E>(
  edit self,
  parcel: Rectangle,
  placement: Placement,
  meet: fn(Int) fails E,
) {
  entry = Entry { id: parcel.id, north: parcel.north }
  if placement.west_end is some(part) {
    if @is_spanned[part] { @drain_spanning(part, parcel.south, meet) }
    if entry.north > @starting[part].north { @starting[part] = entry }
  }

  for part in placement.first_spanned..placement.last_spanned + 1 {
    @lists.drain(starting_list(:work, part), parcel.south, edit @matched, meet)
    if entry.north > @spanning[part].north { @spanning[part] = entry }
  }
}

// Meets the works that are waiting and span `part`.
fn MatchLine.drain_spanning<E>(edit self, part: Size, line: Int, meet: fn(Int) fails E) {
  for first in 0..part + 1 {
    while @span_ends[first] > part {
      last = @span_ends[first] - 1
      @lists.drain(spanning_list(@parts.size(), :work, first, last), line, edit @matched, meet)
      @span_ends[first] = last
    }
  }

  @is_spanned[part] = false
}
