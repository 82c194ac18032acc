// Which works are waiting in the lists, and which parcels the parts have.
part of match_line

spec fn goes_in(parts: Parts, r: Rectangle, list: Int) -> Bool {
  placement = parts.place(r)
  (first, last) = (placement.first_spanned, placement.last_spanned)
  r.side() is :work
    and ((placement.west_end is some(part) and list == starting_list(:work, part))
      or (first <= last and list == spanning_list(parts.size(), :work, first, last)))
}

// A list has only works that go in it, and lacks only those that have been matched.
spec fn MatchLine.has_right_lists(self, line: Int) -> Bool {
  every list: Size {
    every row: Int {
      every id: Int {
        due = @reached.count(r => r.id == id and r.north > row and goes_in(@parts, r, list))
        held = @lists.crossed(list, row, id)
        row < line or held == due or (held < due and @matched.has(id))
      }
    }
  }
}

spec fn MatchLine.has_right_marks(self, line: Int) -> Bool {
  every r in @reached {
    placement = @parts.place(r)
    (first, last) = (placement.first_spanned, placement.last_spanned)
    r.side() is :parcel
      or r.north <= line
      or @matched.has(r.id)
      or first > last
      or (last < @span_ends[first] and every part in first..last + 1 { @is_spanned[part] })
  }
}

spec fn starts_in(parts: Parts, r: Rectangle, part: Int) -> Bool {
  parts.place(r).west_end is some(west) and west == part
}

spec fn MatchLine.has_right_parcels(self) -> Bool {
  every part in 0..@parts.size() {
    every row: Int {
      (@starting[part].north > max(row, no_parcel.north)) == (any r in @reached {
        r.side() is :parcel and r.north > max(row, no_parcel.north) and starts_in(@parts, r, part)
      })
        and (@spanning[part].north > max(row, no_parcel.north)) == any r in @reached {
          r.side() is :parcel
            and r.north > max(row, no_parcel.north)
            and @parts.place(r).spans(part)
        }
    }
  }
}

spec fn MatchLine.follows(self, before: MatchLine) -> Bool {
  @parts == before.parts
    and @reached == before.reached
    and @starting == before.starting
    and @spanning == before.spanning
    and (before.lists.is_faithful() or not @lists.is_faithful())
}

// Whether the line crosses a work, and it spans the part `spanned` or starts in `first..end`.
spec fn is_met(
  parts: Parts,
  r: Rectangle,
  line: Int,
  spanned: Size?,
  first: Int,
  end: Int,
) -> Bool {
  r.side() is :work
    and r.north > line
    and ((spanned is some(part) and parts.place(r).spans(part))
      or (parts.place(r).west_end is some(part) and first <= part < end))
}

// Whether just those works have been matched since `before`.
spec fn MatchLine.has_met(
  self,
  before: MatchLine,
  line: Int,
  spanned: Size?,
  first: Int,
  end: Int,
) -> Bool {
  not @lists.is_faithful()
    or not before.has_right_lists(line)
    or not before.has_right_marks(line)
    or (@has_right_lists(line) and @has_right_marks(line) and every id: Int {
      @matched.has(id)
        == (before.matched.has(id)
          or any r in @reached { r.id == id and is_met(@parts, r, line, spanned, first, end) })
    })
}

// Whether only works that span `part` have been.
spec fn MatchLine.is_meeting(self, before: MatchLine, line: Int, part: Size) -> Bool {
  not @lists.is_faithful()
    or not before.has_right_lists(line)
    or not before.has_right_marks(line)
    or (@has_right_lists(line)
      and @has_right_marks(line)
      and (every id in before.matched { @matched.has(id) })
      and every id in @matched {
        before.matched.has(id)
          or any r in @reached { r.id == id and is_met(@parts, r, line, part, 0, 0) }
      })
}

proof fn list_has_the_unmatched(line: MatchLine, list: Size, row: Int) {
  require line.has_right_lists(row)

  claim every id: Int {
    line.matched.has(id)
      or (line.lists.crossed(list, row, id) > 0) == any r in line.reached {
        r.id == id and r.north > row and goes_in(line.parts, r, list)
      }
  } by {
    spec due =
      line.reached.count(r => r.id == id and r.north > row and goes_in(line.parts, r, list))
    prove line.matched.has(id) or line.lists.crossed(list, row, id) == due
  }
}

proof fn starting_list_has(parts: Parts, part: Size) {
  require part < parts.size() <= max_parts

  claim every r: Rectangle {
    goes_in(parts, r, starting_list(:work, part))
      == (r.side() is :work and starts_in(parts, r, part))
  }
}

proof fn spanning_list_has(parts: Parts, first: Size, last: Size) {
  require first <= last < max_parts, parts.size() <= max_parts

  claim every r: Rectangle {
    goes_in(parts, r, spanning_list(parts.size(), :work, first, last))
      == (r.side() is :work
        and parts.place(r).first_spanned == first
        and parts.place(r).last_spanned == last)
  }
}

pub proof fn stays_right(line: MatchLine, row: Int, later_row: Int) {
  claim if line.is_right(row) and row <= later_row { line.is_right(later_row) }
}
