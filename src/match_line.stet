// The line of the distribution sweep, for when it only matters which works overlap a parcel.
//
// It finds a pair for each work that src/sweep_line.stet would settle with any parcel. A work needs
// only one, so it waits in the lists just until then, and the parcels need no lists at all.
part proofs/match_line

import ./active_lists { ActiveLists, Entry }
import ./memory_sweep { Matched }
import ./plan { Plan, list_count, max_parts }
import ./rectangle { Rectangle }
import ./strips { Parts, Placement }
import ./sweep_line { is_settled, spanning_list, starting_list }

type PartEnd = Int where 0 <= it <= max_parts

const no_parcel = Entry { id: 0, north: Int.min_value() }

// For each part, `starting` has the parcel that reaches furthest north of those that start in it,
// and `spanning` of those that span it. The works that wait, and whose first spanned part is f,
// span none from `span_ends[f]` on.
pub type MatchLine {
  pub readonly lists: ActiveLists,
  pub readonly parts: Parts where it.size() <= max_parts,
  starting: [Entry; max_parts] = [no_parcel; max_parts],
  spanning: [Entry; max_parts] = [no_parcel; max_parts],
  span_ends: [PartEnd; max_parts] = [0; max_parts],
  is_spanned: [Bool; max_parts] = [false; max_parts],  // false if no work that waits spans the part
  pub readonly reached: ProofOnly<List<Rectangle>> = proof_only([]),
  pub readonly matched: Matched = proof_only([]),
}

// Whether, for the rows from `line` on, each work that has no pair yet is waiting and is marked as
// such, and each part has the parcels that reach furthest north.
pub spec fn MatchLine.is_right(self, line: Int) -> Bool {
  @has_right_lists(line) and @has_right_marks(line) and @has_right_parcels()
}

pub fn MatchLine.new(folder: Path, take parts: Parts, plan: Plan) -> MatchLine {
  claim result.parts == parts
    and result.reached == []
    and result.matched == []
    and result.is_right(Int.min_value())

  MatchLine { lists: ActiveLists(folder, list_count(plan.parts), plan.list_block_entries), parts }
}

// Moves the line up to a rectangle, and calls `report(parcel_id, work_id)` for the works that it's
// the first to be settled with, or for itself. No work is reported more than twice.
pub fn MatchLine.reach<E>(
  edit self,
  rectangle: Rectangle,
  placement: Placement,
  report: fn(Int, Int) fails E,
) {
  proved require placement == @parts.place(rectangle)

  claim @parts == old @parts and (old @lists.is_faithful() or not @lists.is_faithful())
  claim if succeeds { @reached == old @reached + [rectangle] }

  // The work of each pair that's settled here has now been matched, and no other is new.
  claim if succeeds and @lists.is_faithful() and (old self).is_right(rectangle.south) {
    @is_right(rectangle.south) and every id: Int {
      @matched.has(id)
        == ((old @matched).has(id) or any r in old @reached {
          is_settled(@parts, r, rectangle)
            and id == if r.side() is :work { r.id } else { rectangle.id }
        })
    }
  }

  if rectangle.side() is :parcel {
    @meet_works(rectangle, placement, work => report(rectangle.id, work))
    @add_parcel(rectangle, placement)
  } else if @parcel_for(rectangle, placement) is some(parcel) {
    report(parcel, rectangle.id)
    @matched = proof_only(@matched + [rectangle.id])
    @reached = proof_only(@reached + [rectangle])
  } else {
    @add_work(rectangle, placement)
  }
}

// Returns the id of a parcel that the work is settled with.
fn MatchLine.parcel_for(self, work: Rectangle, placement: Placement) -> Int? {
  proved require placement == @parts.place(work), work.side() is :work

  claim if @has_right_parcels() {
    (result is not none) == any r in @reached { is_settled(@parts, r, work) }
  }

  if placement.west_end is some(part) and @spanning[part].north > work.south {
    return @spanning[part].id
  }

  for part in placement.first_spanned..placement.last_spanned + 1 {
    invariant every done in placement.first_spanned..part { @starting[done].north <= work.south }

    if @starting[part].north > work.south { return @starting[part].id }
  }

  none
}

fn MatchLine.add_work(edit self, work: Rectangle, placement: Placement) {
  proved require placement == @parts.place(work), work.side() is :work

  claim @parts == old @parts and (old @lists.is_faithful() or not @lists.is_faithful())
  claim if succeeds {
    @reached == old @reached + [work] and @matched == old @matched
  }

  claim if succeeds and (old self).is_right(work.south) { @is_right(work.south) }

  entry = Entry { id: work.id, north: work.north }
  if placement.west_end is some(part) { @lists.add(starting_list(:work, part), entry, work.south) }

  (first, last) = (placement.first_spanned, placement.last_spanned)
  if first <= last {
    @lists.add(spanning_list(@parts.size(), :work, first, last), entry, work.south)
    @span_ends[first] = max(@span_ends[first], last + 1)
    for part in first..last + 1 {
      invariant every p in 0..max_parts {
        @is_spanned[p] == ((old @is_spanned)[p] or first <= p < part)
      }

      @is_spanned[part] = true
    }
  }

  @reached = proof_only(@reached + [work])
}

inline fn MatchLine.add_parcel(edit self, parcel: Rectangle, placement: Placement) {
  proved require placement == @parts.place(parcel), parcel.side() is :parcel

  claim @parts == old @parts and @lists.is_faithful() == old @lists.is_faithful()
  claim @reached == old @reached + [parcel] and @matched == old @matched
  claim if (old self).is_right(parcel.south) { @is_right(parcel.south) }

  entry = Entry { id: parcel.id, north: parcel.north }
  if placement.west_end is some(part) and entry.north > @starting[part].north {
    @starting[part] = entry
  }

  for part in placement.first_spanned..placement.last_spanned + 1 {
    invariant every p in 0..max_parts {
      @spanning[p].north
        == if placement.first_spanned <= p < part {
          max((old @spanning)[p].north, entry.north)
        } else {
          (old @spanning)[p].north
        }
    }

    if entry.north > @spanning[part].north { @spanning[part] = entry }
  }

  @reached = proof_only(@reached + [parcel])
}

// Meets the works that are waiting and are settled with the parcel.
inline fn MatchLine.meet_works<E>(
  edit self,
  parcel: Rectangle,
  placement: Placement,
  meet: fn(Int) fails E,
) {
  proved require placement == @parts.place(parcel)

  claim @follows(old self)
  claim if succeeds {
    @has_met(
      old self,
      parcel.south,
      placement.west_end,
      placement.first_spanned,
      placement.last_spanned + 1,
    )
  }

  if placement.west_end is some(part) and @is_spanned[part] {
    @drain_spanning(part, parcel.south, meet)
  }

  for part in placement.first_spanned..placement.last_spanned + 1 {
    invariant @follows(old self)
      and @has_met(old self, parcel.south, placement.west_end, placement.first_spanned, part)

    proof starting_list_has(@parts, part)
    @drain(starting_list(:work, part), parcel.south, meet)
  }
}

// Meets the works that are waiting and span `part`.
fn MatchLine.drain_spanning<E>(edit self, part: Size, line: Int, meet: fn(Int) fails E) {
  proved require part < @parts.size()

  claim @follows(old self)
  claim if succeeds { @has_met(old self, line, part, 0, 0) }

  for first in 0..part + 1 {
    invariant @follows(old self) and @is_meeting(old self, line, part)
    invariant every done in 0..first { @span_ends[done] <= part }

    while @span_ends[first] > part {
      invariant @follows(old self) and @is_meeting(old self, line, part)
      invariant every done in 0..first { @span_ends[done] <= part }

      last = @span_ends[first] - 1
      proof spanning_list_has(@parts, first, last)
      @drain(spanning_list(@parts.size(), :work, first, last), line, meet)
      @span_ends[first] = last
    }
  }

  @is_spanned[part] = false
}

inline fn MatchLine.drain<E>(edit self, list: Size, line: Int, meet: fn(Int) fails E) {
  claim @follows(old self) and @span_ends == old @span_ends and @is_spanned == old @is_spanned
  claim if succeeds and @lists.is_faithful() and (old self).has_right_lists(line) {
    @has_right_lists(line) and every id: Int {
      @matched.has(id)
        == ((old @matched).has(id)
          or any r in @reached { r.id == id and r.north > line and goes_in(@parts, r, list) })
    }
  }

  @lists.drain(list, line, edit @matched, meet)
  proof if (old self).has_right_lists(line) { list_has_the_unmatched(old self, list, line) }
}
