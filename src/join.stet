// Finds the overlapping pairs among any number of rectangles, in the memory that a plan allows.
import ./block_file { BlockFile, Queue }
import ./census { Census }
import ./distribution { Account, Goal, Subdivided, Subproblem }
import ./heap
import ./memory_sweep { Index, all_have_pairs, none_is_missed }
import ./plan { Plan }
import ./rectangle { Rectangle, are_in_order, has_area }
import ./runs { Merge }
import ./strips { Strip }

// The list of rectangles starts with up to this much room, which costs nothing until it's used. If
// it grew, the runtime would keep the blocks that it grew through, and others besides.
const max_first_room = 1 << 23

pub data Stats {
  rectangles: Size,
  subdivided: Size = 0,       // strips, counting the whole map
  temporary_bytes: Size = 0,  // the most that the temporary files held at once
}

pub type Join {
  plan: Plan,
  file: BlockFile,
  census: Census,
  held: List<Rectangle>,
  runs: List<Queue> = [],
  has_failed: ProofOnly<Bool> = proof_only(false),
}
  // Each rectangle that was added is either held or in one run.
  claim @census.strip == strips.whole_map and @file.block_bytes % runs.record_bytes == 0
  claim if not @has_failed and runs.is_sound(@file) {
    @runs.all(run => runs.is_run(run))
      and is_permutation(runs.contents(@runs) + @held, @census.added)
  }

  claim @held.size <= min(@plan.capacity, @census.added.size)

pub spec fn Join.added(self) -> [Rectangle] { @census.added }

pub spec fn Join.is_whole(self) -> Bool { not @has_failed }

pub spec fn Join.capacity(self) -> Int { @plan.capacity }

// Temporary files go in `folder`, if any are needed.
pub fn Join.new(plan: Plan, folder: Path) -> Join {
  claim result.is_whole() and result.added() == [] and result.capacity() == plan.capacity

  Join {
    plan,
    held: rectangle_list(min(plan.capacity, max_first_room)),
    file: BlockFile(folder, plan.block_records * runs.record_bytes),
    census: Census(strips.whole_map, plan.parts),
  }
}

fn rectangle_list(room: Size) -> List<Rectangle> {
  claim result.size == 0

  heap.list_to_be<Rectangle>(:reused, room, runs.record_bytes)
}

pub fn Join.add(edit self, rectangle: Rectangle) {
  claim @capacity() == (old self).capacity()
  claim if succeeds {
    @added() == (old self).added() + [rectangle] and @is_whole() == (old self).is_whole()
  }

  // A map that fits uses no temporary files.
  claim before Join.spill(_) { (old self).added().size >= old @plan.capacity }

  if @held.size == @plan.capacity { @spill() }
  @held.push(rectangle)
  @census.add(rectangle)
}

fn Join.spill(edit self) {
  claim @plan == old @plan and @census.added == old @census.added
  claim if succeeds { @held == [] and @has_failed == old @has_failed }

  @runs.push(runs.write_sorted(edit @file, edit @held))
  @held.clear()
  spec had_failed = @has_failed
  @has_failed = proof_only(true)
  runs.keep_few(edit @file, edit @runs, @plan.fan_in)
  @has_failed = proof_only(had_failed)
}

// Calls `report(parcel_id, work_id)` once for each pair that overlaps, or for as many of them as
// the goal needs.
pub fn Join.finish<E>(take self, goal: Goal, report: fn(Int, Int) fails E) -> (Stats, Account) {
  spec all = (old self).added()
  spec is_right = (old self).is_whole() and all.all(r => has_area(r))

  // Each parcel and work that share a cell are reported once, and no others are.
  claim if succeeds and result.1.is_faithful and is_right and goal is :every_pair {
    every parcel: Rectangle {
      every work: Rectangle {
        result.1.reported.count_of((parcel, work))
          == if parcel.side() is :parcel
              and work.side() is :work
              and rectangle.share_a_cell(parcel, work) {
                all.count_of(parcel) * all.count_of(work)
              } else {
                0
              }
      }
    }
  }

  // Or else each work that shares a cell with a parcel is reported, and no other is.
  claim if succeeds and result.1.is_faithful and is_right and goal is :every_work {
    none_is_missed(result.1.matched, all) and all_have_pairs(result.1.matched, all)
  }

  claim before distribution.subdivide(_, problem, _, _, _) {
    problem.census.size() > (old self).capacity()
  }

  if @runs.is_empty() {
    (take self).sweep_whole_map(goal, report)
  } else {
    (take self).sweep_strips(goal, report)
  }
}

spec fn is_settled(account: Account, goal: Goal, all: [Rectangle]) -> Bool {
  not account.is_faithful or match goal {
    :every_pair => account.meets(goal, [], all, strips.whole_map)
    :every_work => none_is_missed(account.matched, all) and all_have_pairs(account.matched, all)
  }
}

// Finishes a map that fits in memory.
fn Join.sweep_whole_map<E>(
  take self,
  goal: Goal,
  report: fn(Int, Int) fails E,
) -> (Stats, Account) {
  proved require @runs.is_empty()

  spec all = (old self).added()
  spec is_right = (old self).is_whole() and all.all(r => has_area(r))
  claim if succeeds and is_right { is_settled(result.1, goal, all) }

  stats = Stats { rectangles: @census.size() }
  sort_by_copy(edit @held)

  // The sort's copy and the index may not both fit.
  if 2 * @held.size > @plan.capacity {
    memory = @plan.capacity * plan.bytes_per_rectangle
    heap.release_freed(memory, ended: :sort_by_copy, in_use: @held.size * runs.record_bytes)
  }

  spec is_faithful = runs.is_sound(@file)
  prove if is_right and is_faithful { memory_sweep.can_be_swept(@held) }
  var lists = StripLists { rectangles: take @held, index: Index(stats.rectangles) }
  spec sorted = lists.rectangles
  account = lists.sweep(strips.whole_map, goal, report)
  proof if is_right and is_faithful and goal is :every_work {
    distribution.nothing_is_left(account.matched, sorted, all)
  }

  (stats, Account { ..account, is_faithful: proof_only(is_faithful) })
}

// A map that fits has room for a copy, as there are no disk buffers and no index yet. Unlike
// `sorting.sort`, this keeps ties in the files' order, so using that would reorder the output.
fn sort_by_copy(edit rectangles: [Rectangle]) {
  claim are_in_order(rectangles) and is_permutation(rectangles, old rectangles)

  rectangles.sort_by_int(rectangle => rectangle.south)
}

// Finishes a map that doesn't fit, a strip at a time.
fn Join.sweep_strips<E>(take self, goal: Goal, report: fn(Int, Int) fails E) -> (Stats, Account) {
  spec all = (old self).added()
  spec is_right = (old self).is_whole() and all.all(r => has_area(r))
  claim if succeeds and is_right { is_settled(result.1, goal, all) }
  claim before distribution.subdivide(_, problem, _, _, _) {
    problem.census.size() > (old self).capacity()
  }

  var stats = Stats { rectangles: @census.size() }
  @spill()

  // Going depth first keeps few strips waiting.
  plan = @plan
  var kept: StripLists? = StripLists { rectangles: take @held, index: Index(plan.capacity) }
  var file = take @file, account = Account {}
  var waiting: List<Subproblem> = [Subproblem { census: take @census, runs: take @runs }]
  stats.temporary_bytes = file.size
  while waiting.pop() is some(problem) {
    invariant if runs.is_sound(file) and is_right {
      account.meets(goal, waiting, all, strips.whole_map)
    }

    spec (others, worked_on) = (waiting, problem)
    outcome = work_on(edit file, edit kept, problem, plan, goal, report)
    stats.subdivided += Int(not outcome.parts.is_empty())
    stats.temporary_bytes = max(stats.temporary_bytes, file.size + outcome.spilled_bytes)
    proof if runs.is_sound(file)
        and is_right
        and account.is_faithful
        and outcome.account.is_faithful {
      distribution.one_more_problem(goal, all, account, others, worked_on, outcome)
    }

    account.add(outcome.account)
    waiting.append(take outcome.parts)
  }

  account.is_faithful = proof_only(account.is_faithful and runs.is_sound(file))
  proof if is_right and account.is_faithful and goal is :every_work {
    distribution.nothing_is_left(account.matched, all, all)
  }

  (stats, account)
}

// Drops a strip, sweeps it or subdivides it. Only the last leaves any parts.
fn work_on<E>(
  edit file: BlockFile,
  edit kept: StripLists?,
  take problem: Subproblem,
  plan: Plan,
  goal: Goal,
  report: fn(Int, Int) fails E,
) -> Subdivided {
  spec census = old problem.census
  spec is_right = (old problem).is_right()
  claim runs.is_sound(old file) or not runs.is_sound(file)
  claim if succeeds and is_right and runs.is_sound(file) {
    result.account.meets(goal, result.parts, census.added, census.strip)
  }

  if not problem.census.has_both_sides() {
    for run in take problem.runs { file.discard(run) }

    Subdivided {}
  } else if problem.census.size() <= plan.capacity {
    strip = problem.census.strip
    var lists = kept.take() else StripLists(plan.capacity)
    load(edit file, problem, edit lists.rectangles)
    account = lists.sweep(strip, goal, report)
    kept = lists
    Subdivided { account }
  } else {
    if not plan.keeps_lists() { kept = none }
    distribution.subdivide(edit file, problem, plan, goal, report)
  }
}

// The lists for sweeping in memory. They last from one such sweep to the next.
type StripLists { rectangles: List<Rectangle>, index: Index }

fn StripLists.new(room: Size) -> StripLists {
  StripLists { rectangles: rectangle_list(room), index: Index(room) }
}

fn StripLists.sweep<E>(
  edit self,
  strip: Strip,
  goal: Goal,
  report: fn(Int, Int) fails E,
) -> Account {
  spec all = old @rectangles
  claim if succeeds { result.is_faithful }
  claim if succeeds and memory_sweep.can_be_swept(all) { result.meets(goal, [], all, strip) }

  match goal {
    :every_pair => Account {
      reported: memory_sweep.sweep(edit @rectangles, strip, edit @index, report),
    }
    :every_work => Account {
      matched: memory_sweep.match_works(edit @rectangles, edit @index, report),
    }
  }
}

fn load(edit file: BlockFile, take problem: Subproblem, edit rectangles: List<Rectangle>) {
  spec is_right = (old problem).is_right()
  spec all = old problem.census.added
  claim runs.is_sound(old file) or not runs.is_sound(file)
  claim if succeeds and is_right and runs.is_sound(file) {
    memory_sweep.can_be_swept(rectangles) and is_permutation(rectangles, all)
  }

  rectangles.clear()
  var merge = Merge(edit file, take problem.runs)
  while merge.next(edit file) is some(rectangle) {
    invariant if is_right and runs.is_sound(file) { merge.has_given(rectangles, all) }

    rectangles.push(rectangle)
  }
}
