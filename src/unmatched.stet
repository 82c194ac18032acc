// Finds the works that overlap no parcel.
//
// The general join is given each work's row number in place of its id, and each pair that it finds
// marks that row. It needs to find every pair only if they're to be counted. The rows that are left
// without a mark are then listed in order.
part proofs/unmatched

import ./csv_input { Id }
import ./distribution { Goal }
import ./join { Join, Stats }
import ./marks { Marks }
import ./memory_sweep { all_have_pairs, is_pair, none_is_missed }
import ./plan { Plan }
import ./rectangle { Bounds, Rectangle, has_area, share_a_cell }
import ./roster { Roster }
import ./work_printer { IdKind, WorkPrinter }

pub type Search {
  folder: Path,
  capacity: Size,
  join: Join,
  roster: Roster,
  parcels: ProofOnly<List<Bounds>> = proof_only([]),
  works: ProofOnly<List<Bounds>> = proof_only([]),
}
  claim @capacity == @join.capacity()

pub spec fn Search.room(self) -> Int { @capacity }

// Whether the join and the roster have just what was added, as they do unless adding has failed.
pub spec fn Search.is_whole(self) -> Bool {
  @join.is_whole()
    and @roster.is_whole()
    and @roster.rows == @works.size
    and stand_for(@join.added(), @parcels, @works)
}

// The ids that should be listed, out of the first `rows` works.
spec fn Search.due(self, rows: Int) -> [Id] {
  range_list(0, min(rows, min(@works.size, @roster.added.size)))
    .flat_map(row => if @parcels.any(parcel => overlap(parcel, @works[row])) {
      []
    } else {
      [@roster.added[row]]
    })
}

spec fn overlap(a: Bounds, b: Bounds) -> Bool {
  a.west < b.east and b.west < a.east and a.south < b.north and b.south < a.north
}

spec fn are_apart(a: Bounds, b: Bounds) -> Bool {
  a.east <= b.west or b.east <= a.west or a.north <= b.south or b.north <= a.south
}

// Temporary files go in `folder`, if there are more rectangles than the plan's capacity.
pub fn Search.new(plan: Plan, folder: Path, kind: IdKind) -> Search {
  claim result.is_whole() and result.parcels == [] and result.works == []
  claim result.room() == plan.capacity

  Search {
    folder,
    capacity: plan.capacity,
    join: Join(plan, folder),
    roster: Roster(folder, plan.capacity, kind.max_bytes),
  }
}

pub fn Search.add_parcel(edit self, bounds: Bounds) {
  claim @room() == (old self).room()
  claim if succeeds and (old self).is_whole() {
    @is_whole() and @parcels == old @parcels + [bounds]
  }

  @join.add(Rectangle(:parcel, 0, bounds))
  @parcels = proof_only(@parcels + [bounds])
}

pub fn Search.add_work(edit self, id: Id, bounds: Bounds) {
  claim @room() == (old self).room()
  claim if succeeds and (old self).is_whole() {
    @is_whole() and @works == old @works + [bounds] and @roster.added == old @roster.added + [id]
  }

  @join.add(Rectangle(:work, @roster.add(id), bounds))
  @works = proof_only(@works + [bounds])
}

// `is_faithful` says that the temporary files gave back what was written, and that the rows which
// the join passed on are those in its account. Both are only tested.
pub data Outcome { stats: Stats, pairs: Int?, is_faithful: ProofOnly<Bool> }

// Passes on the works that overlap no parcel, and counts the pairs that do if the goal is all of
// them.
pub fn Search.finish(take self, goal: Goal, edit output: WorkPrinter) -> Outcome {
  // Each such row is listed once, in order and by its own id, and no other is.
  claim if succeeds and result.is_faithful and (old self).is_whole() {
    output.added == old output.added + (old self).due(old @works.size)
  }

  // A work that's off the register, or only touches it, always reaches the clerk.
  claim if succeeds and result.is_faithful and (old self).is_whole() {
    every row, work in old @works {
      if (old @parcels).all(parcel => are_apart(parcel, work)) {
        output.added.has((old @roster.added)[row])
      }
    }
  }

  claim before distribution.subdivide(_, problem, _, _, _) {
    problem.census.size() > (old self).room()
  }

  rows = @roster.rows
  var ids = (take @roster).finish(), pairs = 0
  var matched = Marks(@folder, rows, (@capacity * plan.mark_bytes).ceil_div(marks.unit_bytes))
  (stats, account) = (take @join).finish(goal, (_, row) => {
    pairs += 1
    matched.add(row)
  })

  spec found = if goal is :every_pair {
    account.reported.map(pair => pair.1.id)
  } else {
    account.matched
  }

  spec was_told = account.is_faithful and is_permutation(matched.added, found)
  spec is_right = was_told and (old self).is_whole()
  for row in 0..rows {
    invariant if was_told { is_permutation(matched.added, found) }
    invariant if is_right and ids.is_faithful() and matched.is_faithful() {
      ids.is_whole()
        and ids.left == (old @roster.added)[row..]
        and output.added == old output.added + (old self).due(row)
    }

    proof if is_right {
      if goal is :every_pair {
        every_pair_has_every_work((old @join).added(), account.reported)
      }

      is_found_if_it_overlaps((old @join).added(), old @parcels, old @works, found, row)
    }

    id = ids.next_id()
    if not matched.has(row) { output.add(id) }
  }

  temporary_bytes = stats.temporary_bytes + ids.temporary_bytes() + matched.temporary_bytes()
  Outcome {
    stats: Stats { ..stats, temporary_bytes },
    pairs: if goal is :every_pair { pairs } else { none },
    is_faithful: proof_only(was_told and ids.is_faithful() and matched.is_faithful()),
  }
}
