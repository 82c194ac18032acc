// The line of the distribution sweep, which settles the pairs in which one rectangle starts in a
// part that the other spans.
part proofs/sweep_line

import masks
import ./active_lists { ActiveLists, Entry }
import ./bits
import ./memory_sweep { Reported }
import ./plan { Plan, list_count, max_parts }
import ./rectangle { Rectangle, Side }
import ./strips { Parts, Placement }

// Which of one side's lists may have entries, so that the rest needn't be looked at.
type Occupied {
  starts: u64 = 0,                           // Bit p: those that start in part p.
  firsts: u64 = 0,                           // Bit f: `lasts[f]` isn't 0.
  lasts: [u64; max_parts] = [0; max_parts],  // Bit l of item f: those that span parts f to l.
}

// The rectangles that the sweep line crosses. Each side has a list for those that start in each
// part, and one for those that span each range of parts. So a canal is in just two lists, and not
// in one for every part that it crosses.
pub type SweepLine {
  pub readonly lists: ActiveLists,
  pub readonly parts: Parts where it.size() <= max_parts,
  occupied: [Occupied; 2] = [Occupied {}, Occupied {}],  // by side
  pub readonly reached: ProofOnly<List<Rectangle>> = proof_only([]),
  pub readonly settled: Reported = proof_only([]),
}

// Whether the lists have just the rectangles that the placement rules give them, for the rows from
// `line` on, and none that has any is marked empty.
pub spec fn SweepLine.is_right(self, line: Int) -> Bool {
  @has_right_lists(line) and @has_right_marks(line)
}

// The ids that a rectangle has met in the lists.
type Met = ProofOnly<List<Int>>

pub fn SweepLine.new(folder: Path, take parts: Parts, plan: Plan) -> SweepLine {
  claim result.parts == parts
    and result.reached == []
    and result.settled == []
    and result.is_right(Int.min_value())

  SweepLine { lists: ActiveLists(folder, list_count(plan.parts), plan.list_block_entries), parts }
}

// The two sides' lists alternate. Those for single parts come first, and then those for ranges.
pub fn starting_list(side: Side, part: Size) -> Size { 2 * part + Int(side) }

pub fn spanning_list(parts: Size, side: Side, first: Size, last: Size) -> Size {
  2 * (parts + last * (last + 1) / 2 + first) + Int(side)
}

// Whether the placement rules have the sweep settle a rectangle with an earlier one.
pub spec fn is_settled(parts: Parts, earlier: Rectangle, later: Rectangle) -> Bool {
  (a, b) = (parts.place(earlier), parts.place(later))
  earlier.side() != later.side()
    and earlier.north > later.south
    and ((a.west_end is some(part) and b.spans(part))
      or (b.west_end is some(part) and a.spans(part)))
}

pub spec fn settled_with(
  parts: Parts,
  reached: [Rectangle],
  later: Rectangle,
) -> [(Rectangle, Rectangle)] {
  reached
    .filter(earlier => is_settled(parts, earlier, later))
    .map(earlier => if later.side() is :parcel { (later, earlier) } else { (earlier, later) })
}

// Moves the line up to a rectangle, calls `report(parcel_id, work_id)` for each that it's settled
// with, and adds it to the lists.
pub fn SweepLine.reach<E>(
  edit self,
  rectangle: Rectangle,
  placement: Placement,
  report: fn(Int, Int) fails E,
) -> ignorable Met {
  proved require placement == @parts.place(rectangle)

  claim @parts == old @parts and (old @lists.is_faithful() or not @lists.is_faithful())
  claim if succeeds {
    @reached == old @reached + [rectangle]
      and @settled == old @settled + settled_with(@parts, old @reached, rectangle)
  }

  // It meets each of those once, and no other.
  claim if succeeds and @lists.is_faithful() and (old self).is_right(rectangle.south) {
    @is_right(rectangle.south) and every id: Int {
      result.count_of(id)
        == (old @reached).count(r => r.id == id and is_settled(@parts, r, rectangle))
    }
  }

  (side, line) = (rectangle.side(), rectangle.south)
  (first, last) = (placement.first_spanned, placement.last_spanned)
  var met: Met = proof_only([])
  if placement.west_end is some(part) {
    @scan_spanning(side.opposite(), part, line, edit met, id => report_pair(rectangle, id, report))
  }

  if first <= last {
    @scan_starting(
      side.opposite(),
      first,
      last,
      line,
      edit met,
      id => report_pair(rectangle, id, report),
    )
  }

  prove every id: Int {
    (old @reached).count(r => r.id == id and is_settled(@parts, r, rectangle))
      == (if placement.west_end is some(part) {
        (old self).crossed(side.opposite(), :spanning(part), line, id)
      } else {
        0
      })
        + if first <= last {
          (old self).crossed(side.opposite(), :starting_between(first, last), line, id)
        } else {
          0
        }
  }

  @settled = proof_only(@settled + settled_with(@parts, @reached, rectangle))
  @add(rectangle, placement)
  met
}

inline fn report_pair<E>(rectangle: Rectangle, other_id: Int, report: fn(Int, Int) fails E) {
  if rectangle.side() is :parcel {
    report(rectangle.id, other_id)
  } else {
    report(other_id, rectangle.id)
  }
}

inline fn SweepLine.add(edit self, rectangle: Rectangle, placement: Placement) {
  proved require placement == @parts.place(rectangle)

  claim @parts == old @parts
    and @settled == old @settled
    and (old @lists.is_faithful() or not @lists.is_faithful())
  claim if succeeds { @reached == old @reached + [rectangle] }
  claim if succeeds and (old self).is_right(rectangle.south) { @is_right(rectangle.south) }

  (side, line) = (rectangle.side(), rectangle.south)
  entry = Entry { id: rectangle.id, north: rectangle.north }
  if placement.west_end is some(part) {
    @lists.add(starting_list(side, part), entry, line)
    proof bits.one_bit(@occupied[Int(side)].starts, part)
    @occupied[Int(side)].starts |= bit(part)
  }

  (first, last) = (placement.first_spanned, placement.last_spanned)
  if first <= last {
    @lists.add(spanning_list(@parts.size(), side, first, last), entry, line)

    @occupied[Int(side)].firsts |= bit(first)
    @occupied[Int(side)].lasts[first] |= bit(last)
  }

  @reached = proof_only(@reached + [rectangle])
  proof if (old self).is_right(line) { is_added(old self, self, rectangle) }
}

// Meets the side's rectangles that span `part`.
fn SweepLine.scan_spanning<E>(
  edit self,
  side: Side,
  part: Size,
  line: Int,
  edit met: Met,
  meet: fn(Int) fails E,
) {
  proved require part < @parts.size()

  claim @follows(old self)
  claim if succeeds {
    @has_met(old self, side, :spanning(part), line, old met, met)
  }

  var firsts = @occupied[Int(side)].firsts & bits_through(part)
  proof {
    bits.bits_of_both(@occupied[Int(side)].firsts, bits_through(part))
  }

  while firsts != 0 {
    invariant @is_meeting(
      old self,
      side,
      :spanning(part),
      :spanning_from_any(firsts, part),
      line,
      old met,
      met,
    )

    first = masks.first_set_bit(firsts)
    @scan_spanning_from(side, first, part, line, edit met, meet)
    proof splits(
      old self,
      side,
      line,
      :spanning_from_any(firsts, part),
      :spanning_from(first, part),
      :spanning_from_any(masks.clear_first_set_bit(firsts), part),
    )
    firsts = masks.clear_first_set_bit(firsts)
  }
}

// Meets those of them whose first spanned part is `first`.
inline fn SweepLine.scan_spanning_from<E>(
  edit self,
  side: Side,
  first: Size,
  part: Size,
  line: Int,
  edit met: Met,
  meet: fn(Int) fails E,
) {
  proved require first <= part < @parts.size()

  claim @follows(old self)
  claim if succeeds {
    @has_met(old self, side, :spanning_from(first, part), line, old met, met)
  }

  var lasts = @occupied[Int(side)].lasts[first] & bits_from(part) & bits_through(@parts.size() - 1)
  proof {
    bits.bits_of_both(@occupied[Int(side)].lasts[first], bits_from(part))
    bits.bits_of_both(
      @occupied[Int(side)].lasts[first] & bits_from(part),
      bits_through(@parts.size() - 1),
    )
    bits.bits_on_either_side(part)
    bits.bits_on_either_side(@parts.size() - 1)
  }

  while lasts != 0 {
    invariant @follows(old self)
      and every k in 0..64 { part <= k < @parts.size() or not has_bit(lasts, k) }
    invariant @is_meeting(
      old self,
      side,
      :spanning_from(first, part),
      :spanning_to_any(first, lasts),
      line,
      old met,
      met,
    )

    last = masks.first_set_bit(lasts)
    spec (before, met_before) = (self, met)
    if not @lists.scan(spanning_list(@parts.size(), side, first, last), line, edit met, meet) {
      edit occupied = @occupied[Int(side)]
      proof {
        bits.one_bit(occupied.lasts[first], last)
        bits.one_bit(occupied.firsts, first)
      }

      occupied.lasts[first] &= ~bit(last)
      proof zero_has_no_bits()
      if occupied.lasts[first] == 0 { occupied.firsts &= ~bit(first) }
    }

    proof splits(
      old self,
      side,
      line,
      :spanning_to_any(first, lasts),
      :spanning_just(first, last),
      :spanning_to_any(first, masks.clear_first_set_bit(lasts)),
    )
    proof if @lists.is_faithful() and (old self).is_right(line) {
      spanning_list_is_right(before, side, first, last, line)
      prove every id: Int {
        met.count_of(id)
          == met_before.count_of(id)
            + (old self).crossed(side, :spanning_just(first, last), line, id)
      }

      lists_are_kept(before, self, line)
      is_counted(before, side, :spanning_just(first, last), line)
      prove every placement: Placement {
        if before.occupied[Int(side)].marks(placement)
            and not @occupied[Int(side)].marks(placement) {
          placement.first_spanned == first and placement.last_spanned == last
        }
      }

      prove @has_right_marks(line)
    }

    lasts = masks.clear_first_set_bit(lasts)
  }
}

// Meets the side's rectangles that start in the parts `first..=last`.
fn SweepLine.scan_starting<E>(
  edit self,
  side: Side,
  first: Size,
  last: Size,
  line: Int,
  edit met: Met,
  meet: fn(Int) fails E,
) {
  proved require first <= last < @parts.size()

  claim @follows(old self)
  claim if succeeds {
    @has_met(old self, side, :starting_between(first, last), line, old met, met)
  }

  var starts = @occupied[Int(side)].starts & bits_from(first) & bits_through(last)
  proof {
    bits.bits_of_both(@occupied[Int(side)].starts, bits_from(first))
    bits.bits_of_both(@occupied[Int(side)].starts & bits_from(first), bits_through(last))
    bits.bits_on_either_side(first)
    bits.bits_on_either_side(last)
  }

  while starts != 0 {
    invariant @follows(old self) and every k in 0..64 { k <= last or not has_bit(starts, k) }
    invariant @is_meeting(
      old self,
      side,
      :starting_between(first, last),
      :starting_in_any(starts),
      line,
      old met,
      met,
    )

    part = masks.first_set_bit(starts)
    spec (before, met_before) = (self, met)
    if not @lists.scan(starting_list(side, part), line, edit met, meet) {
      proof bits.one_bit(@occupied[Int(side)].starts, part)
      @occupied[Int(side)].starts &= ~bit(part)
    }

    proof splits(
      old self,
      side,
      line,
      :starting_in_any(starts),
      :starting_between(part, part),
      :starting_in_any(masks.clear_first_set_bit(starts)),
    )
    proof if @lists.is_faithful() and (old self).is_right(line) {
      prove before.list_has(starting_list(side, part), side, :starting_between(part, part), line)
      prove every id: Int {
        met.count_of(id)
          == met_before.count_of(id)
            + (old self).crossed(side, :starting_between(part, part), line, id)
      }

      lists_are_kept(before, self, line)
      is_counted(before, side, :starting_between(part, part), line)
      prove @has_right_marks(line)
    }

    starts = masks.clear_first_set_bit(starts)
  }
}

fn bit(n: Size) -> u64 { u64(1) << n }
fn bits_from(n: Size) -> u64 { ~u64(0) <<% n }
fn bits_through(n: Size) -> u64 { ~u64(0) >> (63 - n) }
