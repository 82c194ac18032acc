// Which rectangles are in the sweep line's lists, and which a scan has still to meet.
part of sweep_line

// A choice of rectangles, by how they're placed.
spec type Placed =
  | starting_between(Int, Int)
  | starting_in_any(u64)
  | spanning(Int)
  | spanning_just(Int, Int)
  | spanning_from(Int, Int)  // the first part, and any that's spanned
  | spanning_from_any(u64, Int)
  | spanning_to_any(Int, u64)

spec fn Placed.has(self, placement: Placement) -> Bool {
  (first, last) = (placement.first_spanned, placement.last_spanned)
  match self {
    :starting_between(low, high) => placement.west_end is some(part) and low <= part <= high
    :starting_in_any(parts) => placement.west_end is some(part) and has_bit(parts, part)
    :spanning(part) => placement.spans(part)
    :spanning_just(low, high) => first == low and last == high
    :spanning_from(low, part) => first == low and last >= part
    :spanning_from_any(firsts, part) => has_bit(firsts, first) and last >= part
    :spanning_to_any(low, lasts) => first == low and has_bit(lasts, last)
  }
}

spec fn crossed_among(
  parts: Parts,
  all: [Rectangle],
  side: Side,
  placed: Placed,
  row: Int,
  id: Int,
) -> Int {
  all.count(r => r.side() == side and r.north > row and r.id == id and placed.has(parts.place(r)))
}

// How many of the side's rectangles so far are placed in that way, are crossed by the row and have
// this id.
spec fn SweepLine.crossed(self, side: Side, placed: Placed, row: Int, id: Int) -> Int {
  crossed_among(@parts, @reached, side, placed, row, id)
}

spec fn SweepLine.list_has(self, list: Int, side: Side, placed: Placed, line: Int) -> Bool {
  every row: Int {
    every id: Int {
      if row >= line {
        @lists.crossed(list, row, id) == @crossed(side, placed, row, id)
      }
    }
  }
}

spec fn SweepLine.has_right_lists(self, line: Int) -> Bool {
  every side: Side {
    every last in 0..@parts.size() {
      @list_has(starting_list(side, last), side, :starting_between(last, last), line)
        and every first in 0..last + 1 {
          @list_has(
            spanning_list(@parts.size(), side, first, last),
            side,
            :spanning_just(first, last),
            line,
          )
        }
    }
  }
}

spec fn Occupied.marks(self, placement: Placement) -> Bool {
  (first, last) = (placement.first_spanned, placement.last_spanned)
  (if placement.west_end is some(part) { has_bit(@starts, part) } else { true })
    and (first > last or (has_bit(@firsts, first) and has_bit(@lasts[first], last)))
}

spec fn SweepLine.has_right_marks(self, line: Int) -> Bool {
  every r in @reached {
    r.north <= line or @occupied[Int(r.side())].marks(@parts.place(r))
  }
}

spec fn SweepLine.follows(self, before: SweepLine) -> Bool {
  @parts == before.parts
    and @reached == before.reached
    and @settled == before.settled
    and (before.lists.is_faithful() or not @lists.is_faithful())
}

// Whether a scan has met all that's `wanted`, apart from what's `left`.
spec fn SweepLine.is_meeting(
  self,
  before: SweepLine,
  side: Side,
  wanted: Placed,
  left: Placed,
  line: Int,
  met_before: [Int],
  met: [Int],
) -> Bool {
  not @lists.is_faithful()
    or not before.is_right(line)
    or (@is_right(line) and every id: Int {
      met.count_of(id) + before.crossed(side, left, line, id)
        == met_before.count_of(id) + before.crossed(side, wanted, line, id)
    })
}

spec fn SweepLine.has_met(
  self,
  before: SweepLine,
  side: Side,
  wanted: Placed,
  line: Int,
  met_before: [Int],
  met: [Int],
) -> Bool {
  not @lists.is_faithful()
    or not before.is_right(line)
    or (@is_right(line) and every id: Int {
      met.count_of(id) == met_before.count_of(id) + before.crossed(side, wanted, line, id)
    })
}

proof fn splits(
  line: SweepLine,
  side: Side,
  row: Int,
  whole: Placed,
  some_of: Placed,
  rest: Placed,
) {
  require every placement: Placement {
    Int(whole.has(placement)) == Int(some_of.has(placement)) + Int(rest.has(placement))
  }

  claim every id: Int {
    line.crossed(side, whole, row, id)
      == line.crossed(side, some_of, row, id) + line.crossed(side, rest, row, id)
  }
}

proof fn is_counted(line: SweepLine, side: Side, placed: Placed, row: Int) {
  claim every r in line.reached {
    if r.side() == side and r.north > row and placed.has(line.parts.place(r)) {
      line.crossed(side, placed, row, r.id) > 0
    }
  }
}

proof fn ranges_have_their_own_lists(first: Int, last: Int, low: Int, high: Int) {
  require 0 <= first <= last < max_parts, 0 <= low <= high < max_parts

  claim (last * (last + 1) / 2 + first == high * (high + 1) / 2 + low)
    == (first == low and last == high)
}

proof fn is_added(before: SweepLine, now: SweepLine, r: Rectangle) {
  spec placement = before.parts.place(r)
  spec (first, last) = (placement.first_spanned, placement.last_spanned)

  require before.has_right_lists(r.south),
    now.parts == before.parts,
    now.reached == before.reached + [r]
  require every list: Size {
    every row: Int {
      every id: Int {
        if row >= r.south {
          now.lists.crossed(list, row, id)
            == before.lists.crossed(list, row, id)
              + if r.north > row and r.id == id {
                Int(placement.west_end is some(part) and list == starting_list(r.side(), part))
                  + Int(
                    first <= last and list == spanning_list(now.parts.size(), r.side(), first, last)
                  )
              } else {
                0
              }
        }
      }
    }
  }

  claim now.has_right_lists(r.south)

  prove every side: Side {
    every high in 0..now.parts.size() {
      now.list_has(starting_list(side, high), side, :starting_between(high, high), r.south)
    }
  }

  prove every side: Side {
    every high in 0..now.parts.size() {
      every low in 0..high + 1 {
        now.list_has(
          spanning_list(now.parts.size(), side, low, high),
          side,
          :spanning_just(low, high),
          r.south,
        )
      }
    }
  } by {
    if first <= last { ranges_have_their_own_lists(first, last, low, high) }
  }
}

proof fn lists_are_kept(before: SweepLine, now: SweepLine, line: Int) {
  require now.parts == before.parts, now.reached == before.reached
  require before.has_right_lists(line), now.lists.has_kept(before.lists, line)

  claim now.has_right_lists(line)
}

pub proof fn stays_right(line: SweepLine, row: Int, later_row: Int) {
  claim if line.is_right(row) and row <= later_row { line.is_right(later_row) }
}

proof fn spanning_list_is_right(line: SweepLine, side: Side, first: Size, last: Size, row: Int) {
  require line.has_right_lists(row), first <= last < line.parts.size()

  claim line.list_has(
    spanning_list(line.parts.size(), side, first, last),
    side,
    :spanning_just(first, last),
    row,
  )
}
