// Why each pair is either settled by the sweep or left to one part.
part of distribution

spec fn last_row(reached: [Rectangle]) -> Int {
  if reached.last() is some(last) { last.south } else { Int.min_value() }
}

spec fn settled(parts: Parts, reached: [Rectangle]) -> [(Rectangle, Rectangle)] {
  last = reached.last() else return []
  settled(parts, reached[..reached.size - 1])
    + settled_with(parts, reached[..reached.size - 1], last)
}

spec fn LineForGoal.parts(self) -> Parts {
  match self {
    :every_pair(line) => line.parts
    :every_work(line) => line.parts
  }
}

spec fn LineForGoal.is_for(self, goal: Goal, parts: Parts) -> Bool {
  @parts() == parts and (self is :every_pair(_)) == (goal is :every_pair)
}

spec fn has_work(pairs: [(Rectangle, Rectangle)], id: Int) -> Bool {
  any pair in pairs { pair.1.id == id }
}

spec fn LineForGoal.reached(self) -> [Rectangle] {
  match self {
    :every_pair(line) => line.reached
    :every_work(line) => line.reached
  }
}

spec fn LineForGoal.is_right(self) -> Bool {
  @has_right_account() and match self {
    :every_pair(line) => not line.lists.is_faithful() or line.is_right(last_row(line.reached))
    :every_work(line) => not line.lists.is_faithful() or line.is_right(last_row(line.reached))
  }
}

spec fn LineForGoal.has_right_account(self) -> Bool {
  match self {
    :every_pair(line) =>
      not line.lists.is_faithful() or line.settled == settled(line.parts, line.reached)
    :every_work(line) => not line.lists.is_faithful() or every id: Int {
      line.matched.has(id) == has_work(settled(line.parts, line.reached), id)
    }
  }
}

spec fn ends_in(parts: Parts, part: Int, reached: [Rectangle]) -> [Rectangle] {
  reached.filter(r => parts.place(r).goes_down(part))
}

spec fn Outlet.has_added(self, before: Outlet, more: [Rectangle]) -> Bool {
  @census.strip == before.census.strip
    and @census.added == before.census.added + more
    and @writer.written() == before.writer.written() + more
}

spec fn Outlet.became(self, problem: Subproblem) -> Bool {
  problem.census.strip == @census.strip
    and problem.census.added == @census.added
    and problem.runs.size == 1
    and problem.runs[0].bytes % runs.record_bytes == 0
    and runs.rectangles_in(problem.runs[0].contents) == @writer.written()
}

spec fn is_of_part(census: Census, parts: Parts, part: Int, reached: [Rectangle]) -> Bool {
  0 <= part < parts.size()
    and census.strip.west == parts.cuts[part]
    and census.strip.east == parts.cuts[part + 1]
    and census.added == ends_in(parts, part, reached)
}

spec fn have_the_ends(outlets: [Outlet], parts: Parts, reached: [Rectangle]) -> Bool {
  outlets.size == parts.size() and every part in 0..outlets.size {
    is_of_part(outlets[part].census, parts, part, reached)
      and outlets[part].writer.written() == outlets[part].census.added
  }
}

// Whether the sweep settles a pair, whichever of the two it reaches first.
spec fn is_settled_pair(parts: Parts, parcel: Rectangle, work: Rectangle) -> Bool {
  parcel.side() is :parcel
    and work.side() is :work
    and is_settled(parts, parcel, work)
    and is_settled(parts, work, parcel)
}

proof fn settled_with_one(
  parts: Parts,
  reached: [Rectangle],
  later: Rectangle,
  parcel: Rectangle,
  work: Rectangle,
) {
  require has_area(later), every r in reached { r.south <= later.south }

  claim settled_with(parts, reached, later).count_of((parcel, work))
    == if not is_settled_pair(parts, parcel, work) {
      0
    } else if later == parcel {
      reached.count_of(work)
    } else if later == work {
      reached.count_of(parcel)
    } else {
      0
    }

  if reached.size > 0 {
    settled_with_one(parts, reached[..reached.size - 1], later, parcel, work)
  }
}

proof fn settled_once(parts: Parts, reached: [Rectangle], parcel: Rectangle, work: Rectangle) {
  require are_in_order(reached), reached.all(r => has_area(r))

  claim settled(parts, reached).count_of((parcel, work))
    == if is_settled_pair(parts, parcel, work) {
      reached.count_of(parcel) * reached.count_of(work)
    } else {
      0
    }

  if reached.size > 0 {
    last = reached.size - 1
    settled_once(parts, reached[..last], parcel, work)
    settled_with_one(parts, reached[..last], reached[last], parcel, work)
  }
}

// Whether one of the first `count` parts owns the pair, and both go down into it.
spec fn is_left(parts: Parts, count: Int, parcel: Rectangle, work: Rectangle) -> Bool {
  any part in 0..min(count, parts.size()) {
    is_due(parts.strip(part), parcel, work)
      and parts.place(parcel).goes_down(part)
      and parts.place(work).goes_down(part)
  }
}

proof fn left_once(
  parts: Parts,
  reached: [Rectangle],
  problems: [Subproblem],
  parcel: Rectangle,
  work: Rectangle,
) {
  require every part in 0..problems.size { is_of_part(problems[part].census, parts, part, reached) }

  claim still_due(problems, parcel, work)
    == if is_left(parts, problems.size, parcel, work) {
      reached.count_of(parcel) * reached.count_of(work)
    } else {
      0
    }

  if problems.size > 0 {
    last = problems.size - 1
    left_once(parts, reached, problems[..last], parcel, work)
    prove problems[last].census.strip == parts.strip(last)
    prove ends_in(parts, last, reached).count_of(work)
      == if parts.place(work).goes_down(last) { reached.count_of(work) } else { 0 }
  }
}

proof fn settled_or_left(parts: Parts, strip: Strip, parcel: Rectangle, work: Rectangle) {
  require parts.cuts[0] == strip.west,
    parts.cuts[parts.size()] == strip.east,
    has_area(parcel),
    has_area(work)

  claim Int(is_settled_pair(parts, parcel, work)) + Int(is_left(parts, parts.size(), parcel, work))
    == Int(is_due(strip, parcel, work))

  later = if parcel.west < work.west { work } else { parcel }
  if parts.place(later).west_end is some(owner) {
    strips.each_pair_is_dealt_with_once(parts, owner, parcel, work)
  }
}

proof fn ends_are_in_order(parts: Parts, part: Int, reached: [Rectangle]) {
  require are_in_order(reached)

  claim are_in_order(ends_in(parts, part, reached))

  if reached.size > 0 {
    last = reached.size - 1
    ends_are_in_order(parts, part, reached[..last])
  }
}

// Whether each problem has its part's ends, in one run.
spec fn have_become(problems: [Subproblem], parts: Parts, reached: [Rectangle]) -> Bool {
  problems.size == parts.size() and every part in 0..problems.size {
    is_of_part(problems[part].census, parts, part, reached)
      and problems[part].runs.size == 1
      and problems[part].runs[0].bytes % runs.record_bytes == 0
      and runs.rectangles_in(problems[part].runs[0].contents) == problems[part].census.added
  }
}

proof fn the_parts_are_right(
  parts: Parts,
  strip: Strip,
  all: [Rectangle],
  reached: [Rectangle],
  problems: [Subproblem],
) {
  require parts.cuts[0] == strip.west, parts.cuts[parts.size()] == strip.east
  require is_permutation(reached, all), are_in_order(reached), all.all(r => has_area(r))
  require have_become(problems, parts, reached)

  claim every part in 0..problems.size { problems[part].is_right() } by {
    ends_are_in_order(parts, part, reached)
    prove runs.contents(problems[part].runs) == problems[part].census.added
  }

  claim every parcel: Rectangle {
    every work: Rectangle {
      settled(parts, reached).count_of((parcel, work)) + still_due(problems, parcel, work)
        == times_due(all, strip, parcel, work)
    }
  } by {
    settled_once(parts, reached, parcel, work)
    left_once(parts, reached, problems, parcel, work)
    if all.has(parcel) and all.has(work) { settled_or_left(parts, strip, parcel, work) }
  }
}

proof fn works_settled_with(parts: Parts, reached: [Rectangle], later: Rectangle) {
  claim every id: Int {
    has_work(settled(parts, reached + [later]), id)
      == (has_work(settled(parts, reached), id) or any r in reached {
        is_settled(parts, r, later) and id == if r.side() is :work { r.id } else { later.id }
      })
  }

  prove every id: Int {
    has_work(settled_with(parts, reached, later), id) == any r in reached {
      is_settled(parts, r, later) and id == if r.side() is :work { r.id } else { later.id }
    }
  }
}

proof fn none_is_owed(problems: [Subproblem]) {
  claim every parcel: Rectangle {
    every work: Rectangle { still_due(problems, parcel, work) >= 0 }
  }
}

proof fn settled_ones_are_pairs(parts: Parts, reached: [Rectangle]) {
  require are_in_order(reached), reached.all(r => has_area(r))

  claim every id: Int {
    if has_work(settled(parts, reached), id) {
      any work in reached {
        work.id == id and any parcel in reached { is_pair(parcel, work) }
      }
    }
  }

  if reached.last() is some(last) {
    spec earlier = reached[..reached.size - 1]
    settled_ones_are_pairs(parts, earlier)
    works_settled_with(parts, earlier, last)
  }
}

proof fn parts_have_no_others(
  parts: Parts,
  all: [Rectangle],
  reached: [Rectangle],
  problems: [Subproblem],
) {
  require is_permutation(reached, all), have_become(problems, parts, reached)

  claim every problem in problems {
    every r in problem.census.added { all.has(r) }
  }

  prove every part in 0..problems.size {
    every r in problems[part].census.added { all.has(r) }
  } by {
    prove reached.has(r)
  }
}

proof fn the_account_is_right(
  goal: Goal,
  parts: Parts,
  strip: Strip,
  all: [Rectangle],
  line: LineForGoal,
  problems: [Subproblem],
) {
  spec reached = line.reached()

  require line.is_for(goal, parts), line.has_right_account()
  require parts.cuts[0] == strip.west, parts.cuts[parts.size()] == strip.east
  require is_permutation(reached, all), are_in_order(reached), all.all(r => has_area(r))
  require have_become(problems, parts, reached)

  claim line.account().meets(goal, problems, all, strip)

  the_parts_are_right(parts, strip, all, reached, problems)
  if line is :every_work(matching) and matching.lists.is_faithful() {
    parts_have_no_others(parts, all, reached, problems)
    settled_ones_are_pairs(parts, reached)
    prove all_have_pairs(matching.matched, reached)
    memory_sweep.pairs_stay(matching.matched, reached, all)
  }
}

// Working on the last problem leaves the account of the whole map right.
pub proof fn one_more_problem(
  goal: Goal,
  all: [Rectangle],
  account: Account,
  others: [Subproblem],
  problem: Subproblem,
  outcome: Subdivided,
) {
  spec census = problem.census

  require account.is_faithful, account.meets(goal, others + [problem], all, strips.whole_map)
  require outcome.account.is_faithful,
    outcome.account.meets(goal, outcome.parts, census.added, census.strip)

  claim match goal {
    :every_pair => has_every_pair(
      account.reported + outcome.account.reported,
      others + outcome.parts,
      all,
      strips.whole_map,
    )
    :every_work => has_every_work(
      account.matched + outcome.account.matched,
      others + outcome.parts,
      all,
      strips.whole_map,
    )
  }

  prove every parcel: Rectangle {
    every work: Rectangle {
      still_due(others + [problem], parcel, work)
          == still_due(others, parcel, work) + times_due(census.added, census.strip, parcel, work)
        and still_due(others + outcome.parts, parcel, work)
          == still_due(others, parcel, work) + still_due(outcome.parts, parcel, work)
    }
  }

  if goal is :every_work {
    none_is_owed(others)
    none_is_owed(outcome.parts)
  }
}

// The whole map owns every pair.
pub proof fn nothing_is_left(matched: [Int], swept: [Rectangle], all: [Rectangle]) {
  require has_every_work(matched, [], swept, strips.whole_map)
  require is_permutation(swept, all), all.all(r => has_area(r))

  claim memory_sweep.none_is_missed(matched, all) and all_have_pairs(matched, all)
}
