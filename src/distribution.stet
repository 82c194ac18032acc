// The distribution sweep, which subdivides a strip whose contents don't fit in memory.
//
// It goes through the strip from south to north. Where one rectangle starts in a part that another
// spans, their columns overlap, so the two are a pair if the sweep line crosses both at once. All
// other pairs are left to the parts, which are given only the rectangles that have an end in them.
part proofs/distribution

import ./block_file { BlockFile, Queue }
import ./census { Census }
import ./match_line { MatchLine }
import ./memory_sweep { Matched, Reported, all_have_pairs, is_due, is_pair, times_due }
import ./plan { Plan }
import ./rectangle { Rectangle, are_in_order, has_area }
import ./runs { Merge, Writer }
import ./strips { Parts, Placement, Strip, edges_in }
import ./sweep_line { SweepLine, is_settled, settled_with }

// What a join looks for: every pair that overlaps, or just a few for each work that has any. The
// time for that doesn't grow with the pairs.
pub type Goal = every_pair | every_work

// The rectangles that have an end in the census's strip.
pub data Subproblem { census: Census, runs: List<Queue> }

// Whether the runs are in order and have just what the census counted. Each of those has one of its
// two edges in the strip, however long it is.
pub spec fn Subproblem.is_right(self) -> Bool {
  @runs.all(run => runs.is_run(run))
    and is_permutation(runs.contents(@runs), @census.added)
    and @census.added.all(
      r => has_area(r) and edges_in(r, @census.strip.west, @census.strip.east) > 0
    )
}

pub spec fn still_due(problems: [Subproblem], parcel: Rectangle, work: Rectangle) -> Int {
  problems.sum(problem => times_due(problem.census.added, problem.census.strip, parcel, work))
}

// For proofs: the pairs that were reported, or just their works if the goal is `every_work`, and
// whether all spilled lists were read as written.
pub data Account {
  reported: Reported = proof_only([]),
  matched: Matched = proof_only([]),
  is_faithful: ProofOnly<Bool> = proof_only(true),
}

pub fn Account.add(edit self, more: Account) {
  @reported = proof_only(@reported + more.reported)
  @matched = proof_only(@matched + more.matched)
  @is_faithful = proof_only(@is_faithful and more.is_faithful)
}

pub data Subdivided {
  parts: List<Subproblem> = [],
  spilled_bytes: Size = 0,
  account: Account = Account {},
}

// Whether each pair that the strip owns was either reported or left to one problem, and no other
// was.
pub spec fn has_every_pair(
  reported: [(Rectangle, Rectangle)],
  left: [Subproblem],
  all: [Rectangle],
  strip: Strip,
) -> Bool {
  every parcel: Rectangle {
    every work: Rectangle {
      reported.count_of((parcel, work)) + still_due(left, parcel, work)
        == times_due(all, strip, parcel, work)
    }
  }
}

// Whether each such pair either had its work matched or was left, and only works with pairs can be.
pub spec fn has_every_work(
  matched: [Int],
  left: [Subproblem],
  all: [Rectangle],
  strip: Strip,
) -> Bool {
  all_have_pairs(matched, all)
    and (every problem in left {
      every r in problem.census.added { all.has(r) }
    })
    and every parcel: Rectangle {
      every work: Rectangle {
        times_due(all, strip, parcel, work) == 0
          or matched.has(work.id)
          or still_due(left, parcel, work) > 0
      }
    }
}

pub spec fn Account.meets(
  self,
  goal: Goal,
  left: [Subproblem],
  all: [Rectangle],
  strip: Strip,
) -> Bool {
  not @is_faithful
    or (left.all(problem => problem.is_right()) and match goal {
      :every_pair => has_every_pair(@reported, left, all, strip)
      :every_work => has_every_work(@matched, left, all, strip)
    })
}

// Calls `report(parcel_id, work_id)` for the pairs that the sweep settles, and returns the rest of
// the problem. The parts' runs take over the blocks of the problem's own.
pub fn subdivide<E>(
  edit file: BlockFile,
  take problem: Subproblem,
  plan: Plan,
  goal: Goal,
  report: fn(Int, Int) fails E,
) -> Subdivided {
  proved require problem.census.size() > plan.capacity

  spec all = old problem.census.added
  spec strip = old problem.census.strip
  spec is_right = (old problem).is_right()
  claim runs.is_sound(old file) or not runs.is_sound(file)
  claim if succeeds and is_right and runs.is_sound(file) {
    result.account.meets(goal, result.parts, all, strip)
  }

  parts = problem.census.choose_parts()
  var sources = take problem.runs
  runs.reduce(edit file, edit sources, plan.fan_in)
  var merge = Merge(edit file, sources), line = LineForGoal(goal, file.folder, parts, plan)
  var outlets = List.filled_by(parts.size(), part => Outlet {
    census: Census(parts.strip(part), plan.parts),
    writer: Writer(file),
  })

  while merge.next(edit file) is some(rectangle) {
    invariant runs.is_sound(old file) or not runs.is_sound(file)
    invariant line.is_for(goal, parts) and have_the_ends(outlets, parts, line.reached())
    invariant if is_right and runs.is_sound(file) { merge.has_given(line.reached(), all) }
    invariant if is_right and runs.is_sound(file) { line.is_right() }

    spec reached = line.reached()
    prove if is_right and runs.is_sound(file) { last_row(reached) <= rectangle.south }
    placement = parts.place(rectangle)
    line.reach(rectangle, placement, report)
    pass_down(edit outlets, edit file, rectangle, placement)
    prove if is_right and runs.is_sound(file) { merge.has_given(line.reached(), all) }
  }

  subproblems = finish(outlets, edit file)
  proof if is_right and runs.is_sound(file) {
    the_account_is_right(goal, parts, strip, all, line, subproblems)
  }

  Subdivided { parts: subproblems, spilled_bytes: line.spilled_bytes(), account: line.account() }
}

// The sweep line that suits the goal.
type LineForGoal = every_pair(SweepLine) | every_work(MatchLine)

fn LineForGoal.new(goal: Goal, folder: Path, parts: Parts, plan: Plan) -> LineForGoal {
  claim result.is_for(goal, parts) and result.reached() == [] and result.is_right()

  match goal {
    :every_pair => :every_pair(SweepLine(folder, parts, plan))
    :every_work => :every_work(MatchLine(folder, parts, plan))
  }
}

inline fn LineForGoal.reach<E>(
  edit self,
  rectangle: Rectangle,
  placement: Placement,
  report: fn(Int, Int) fails E,
) {
  proved require placement == @parts().place(rectangle)

  claim @parts() == (old self).parts() and (self is :every_pair(_)) == (old self is :every_pair(_))
  claim if succeeds { @reached() == (old self).reached() + [rectangle] }
  claim if succeeds
      and (old self).is_right()
      and last_row((old self).reached()) <= rectangle.south {
    @is_right()
  }

  spec reached = @reached()
  match edit self {
    :every_pair(line) => {
      proof sweep_line.stays_right(line, last_row(reached), rectangle.south)
      line.reach(rectangle, placement, report)
    }
    :every_work(line) => {
      line.reach(rectangle, placement, report)
      proof works_settled_with(line.parts, reached, rectangle)
    }
  }
}

fn LineForGoal.spilled_bytes(self) -> Size {
  match self {
    :every_pair(line) => line.lists.file_size()
    :every_work(line) => line.lists.file_size()
  }
}

fn LineForGoal.account(self) -> Account {
  match self {
    :every_pair(line) => Account {
      reported: line.settled,
      is_faithful: proof_only(line.lists.is_faithful()),
    }
    :every_work(line) => Account {
      matched: line.matched,
      is_faithful: proof_only(line.lists.is_faithful()),
    }
  }
}

// Collects a part's rectangles. They arrive from south to north, so they're never sorted again.
type Outlet { census: Census, writer: Writer }

fn Outlet.add(edit self, edit file: BlockFile, rectangle: Rectangle) {
  claim runs.is_sound(old file) or not runs.is_sound(file)
  claim if succeeds { @has_added(old self, [rectangle]) }

  @census.add(rectangle)
  @writer.add(edit file, rectangle)
}

inline fn pass_down(
  edit outlets: [Outlet],
  edit file: BlockFile,
  rectangle: Rectangle,
  placement: Placement,
) {
  proved require placement.west_end is none or placement.west_end != placement.east_end

  claim runs.is_sound(old file) or not runs.is_sound(file)
  claim if succeeds {
    every part in 0..outlets.size {
      outlets[part].has_added(
        (old outlets)[part],
        if placement.goes_down(part) { [rectangle] } else { [] },
      )
    }
  }

  if placement.west_end is some(part) { outlets[part].add(edit file, rectangle) }
  if placement.east_end is some(part) { outlets[part].add(edit file, rectangle) }
}

fn finish(take outlets: List<Outlet>, edit file: BlockFile) -> List<Subproblem> {
  claim runs.is_sound(old file) or not runs.is_sound(file)
  claim if succeeds {
    result.size == outlets.size
      and every part in 0..result.size { outlets[part].became(result[part]) }
  }

  var subproblems = List<Subproblem>()
  for done, outlet in take outlets {
    invariant subproblems.size == done
      and every part in 0..done { (old outlets)[part].became(subproblems[part]) }

    Outlet { census, writer } = take outlet
    subproblems.push(Subproblem { census, runs: [writer.finish(edit file)] })
  }

  subproblems
}
