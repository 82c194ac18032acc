// Finds the overlapping pairs among any number of rectangles, in the memory that a plan allows.
import ./block_file { BlockFile, Queue }
import ./census { Census }
import ./distribution { Account, Subproblem, still_due }
import ./memory_sweep { times_due }
import ./plan { Plan }
import ./rectangle { Rectangle, has_area }
import ./runs { Merge }
import ./strips

// The list of rectangles starts with up to this much room, since the runtime would keep the small
// blocks that it grew through.
const max_first_room = 1 << 17

pub data Stats {
  rectangles: Size,
  subdivided: Size = 0,       // strips, counting the whole map
  temporary_bytes: Size = 0,  // the most that the temporary files held at once
}

pub type Join {
  plan: Plan,
  file: BlockFile,
  census: Census,
  held: List<Rectangle>,
  runs: List<Queue> = [],
}
  // Each rectangle that was added is either held or in one run.
  claim @census.strip == strips.whole_map and @file.block_bytes % runs.record_bytes == 0
  claim @runs.all(run => runs.is_run(run))
  claim is_permutation(runs.contents(@runs) + @held, @census.added)
  claim @held.size <= @plan.capacity

pub spec fn Join.added(self) -> [Rectangle] { @census.added }

pub spec fn Join.capacity(self) -> Int { @plan.capacity }

// Temporary files go in `folder`, if any are needed.
pub fn Join.new(plan: Plan, folder: Path) -> Join {
  claim result.added() == [] and result.capacity() == plan.capacity

  var held = List<Rectangle>()
  held.reserve_exact(min(plan.capacity, max_first_room))
  Join {
    plan,
    held,
    file: BlockFile(folder, plan.block_records * runs.record_bytes),
    census: Census(strips.whole_map, plan.parts),
  }
}

pub fn Join.add(edit self, rectangle: Rectangle) {
  claim @capacity() == (old self).capacity()
  claim if succeeds { @added() == (old self).added() + [rectangle] }

  // A map that fits uses no temporary files.
  claim before Join.spill(_) { (old self).added().size >= old @plan.capacity }

  if @held.size == @plan.capacity { @spill() }
  @held.push(rectangle)
  @census.add(rectangle)
}

fn Join.spill(edit self) {
  claim @plan == old @plan and @census.added == old @census.added
  claim if succeeds { @held == [] and @runs.size > 0 }

  @runs.push(runs.write_sorted(edit @file, edit @held))
  @held.clear()
}

// Calls `report(parcel_id, work_id)` once for each pair that overlaps.
pub fn Join.finish<E>(take self, report: fn(Int, Int) fails E) -> (Stats, Account) {
  spec all = (old self).added()

  // Each parcel and work that share a cell are reported once, and no others are.
  claim if succeeds and result.1.is_faithful and all.all(r => has_area(r)) {
    every parcel: Rectangle {
      every work: Rectangle {
        result.1.reported.count_of((parcel, work))
          == if parcel.side() is :parcel
              and work.side() is :work
              and rectangle.share_a_cell(parcel, work) {
                all.count_of(parcel) * all.count_of(work)
              } else {
                0
              }
      }
    }
  }

  claim before distribution.subdivide(_, problem, _, _) {
    problem.census.size() > (old self).capacity()
  }

  var stats = Stats { rectangles: @census.size() }
  if @runs.is_empty() {
    runs.sort(edit @held)
    prove if all.all(r => has_area(r)) { memory_sweep.can_be_swept(@held) }
    Join { held, .. } = take self
    var rectangles = take held
    reported = memory_sweep.sweep(edit rectangles, strips.whole_map, stats.rectangles, report)
    return (stats, Account { reported })
  }

  @spill()
  @held.shrink_to_fit()

  // Going depth first keeps few strips waiting.
  plan = @plan
  var file = take @file, account = Account {}
  var waiting: List<Subproblem> = [Subproblem { census: take @census, runs: take @runs }]
  stats.temporary_bytes = file.size
  while waiting.pop() is some(problem) {
    invariant if runs.is_sound(file) and account.is_faithful and all.all(r => has_area(r)) {
      waiting.all(other => other.is_right()) and every parcel: Rectangle {
        every work: Rectangle {
          account.reported.count_of((parcel, work)) + still_due(waiting, parcel, work)
            == times_due(all, strips.whole_map, parcel, work)
        }
      }
    }

    spec before = file
    if not problem.census.has_both_sides() {
      for run in take problem.runs {
        invariant runs.is_sound(before) or not runs.is_sound(file)

        file.discard(run)
      }
    } else if problem.census.size() <= plan.capacity {
      strip = problem.census.strip
      var rectangles = load(edit file, problem, plan.capacity)
      reported = memory_sweep.sweep(edit rectangles, strip, plan.capacity, report)
      account.add(Account { reported })
    } else {
      subdivided = distribution.subdivide(edit file, problem, plan, report)
      stats.subdivided += 1
      stats.temporary_bytes = max(stats.temporary_bytes, file.size + subdivided.spilled_bytes)
      account.add(subdivided.account)
      waiting.append(take subdivided.parts)
    }
  }

  account.is_faithful = proof_only(account.is_faithful and runs.is_sound(file))
  (stats, account)
}

// Every strip's list has the same room, so that the runtime can give each the same block.
fn load(edit file: BlockFile, take problem: Subproblem, room: Size) -> List<Rectangle> {
  spec is_right = (old problem).is_right()
  spec all = old problem.census.added
  claim runs.is_sound(old file) or not runs.is_sound(file)
  claim if succeeds and is_right and runs.is_sound(file) {
    memory_sweep.can_be_swept(result) and is_permutation(result, all)
  }

  var rectangles = List<Rectangle>()
  rectangles.reserve_exact(room)
  var merge = Merge(edit file, take problem.runs)
  while merge.next(edit file) is some(rectangle) {
    invariant runs.is_sound(old file) or not runs.is_sound(file)
    invariant if is_right and runs.is_sound(file) { merge.has_given(rectangles, all) }

    rectangles.push(rectangle)
  }

  rectangles
}
