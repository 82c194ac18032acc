// Finds the overlapping pairs among any number of rectangles, in the memory that a plan allows.
import ./block_file { BlockFile, Queue }
import ./census { Census }
import ./distribution { Subproblem }
import ./memory_sweep
import ./plan { Plan }
import ./rectangle { Rectangle }
import ./runs { Merge }
import ./strips

// The list of rectangles starts with up to this much room, since the runtime would keep the small
// blocks that it grew through.
const max_first_room = 1 << 17

pub data Stats {
  rectangles: Size,
  subdivided: Size = 0,       // strips, counting the whole map
  temporary_bytes: Size = 0,  // the most that the temporary files held at once
}

pub type Join {
  plan: Plan,
  file: BlockFile,
  census: Census,
  held: List<Rectangle>,
  runs: List<Queue> = [],
}

// Temporary files go in `folder`, if any are needed.
pub fn Join.new(plan: Plan, folder: Path) -> Join {
  var held = List<Rectangle>()
  held.reserve_exact(min(plan.capacity, max_first_room))
  Join {
    plan,
    held,
    file: BlockFile(folder, plan.block_records * runs.record_bytes),
    census: Census(strips.whole_map, plan.parts),
  }
}

pub fn Join.add(edit self, rectangle: Rectangle) {
  if @held.size == @plan.capacity { @spill() }
  @held.push(rectangle)
  @census.add(rectangle)
}

fn Join.spill(edit self) {
  @runs.push(runs.write_sorted(edit @file, edit @held))
  @held.clear()
}

// Calls `report(parcel_id, work_id)` once for each pair that overlaps.
pub fn Join.finish<E>(take self, report: fn(Int, Int) fails E) -> Stats {
  var stats = Stats { rectangles: @census.size() }
  if @runs.is_empty() {
    runs.sort(edit @held)
    memory_sweep.sweep(edit @held, strips.whole_map, stats.rectangles, report)
    return stats
  }

  @spill()
  @held.shrink_to_fit()

  // Going depth first keeps few strips waiting.
  var file = take @file
  var waiting: List<Subproblem> = [Subproblem { census: take @census, runs: take @runs }]
  stats.temporary_bytes = file.size
  while waiting.pop() is some(problem) {
    if not problem.census.has_both_sides() {
      for run in take problem.runs { file.discard(run) }
    } else if problem.census.size() <= @plan.capacity {
      strip = problem.census.strip
      var rectangles = load(edit file, problem, @plan.capacity)
      memory_sweep.sweep(edit rectangles, strip, @plan.capacity, report)
    } else {
      subdivided = distribution.subdivide(edit file, problem, @plan, report)
      stats.subdivided += 1
      stats.temporary_bytes = max(stats.temporary_bytes, file.size + subdivided.spilled_bytes)
      waiting.append(take subdivided.parts)
    }
  }

  stats
}

// Every strip's list has the same room, so that the runtime can give each the same block.
fn load(edit file: BlockFile, take problem: Subproblem, room: Size) -> List<Rectangle> {
  var rectangles = List<Rectangle>()
  rectangles.reserve_exact(room)
  var merge = Merge(edit file, take problem.runs)
  while merge.next(edit file) is some(rectangle) { rectangles.push(rectangle) }
  rectangles
}
