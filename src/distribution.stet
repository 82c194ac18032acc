// The distribution sweep, which subdivides a strip whose contents don't fit in memory.
//
// It goes through the strip from south to north. Where one rectangle starts in a part that another
// spans, their columns overlap, so the two are a pair if the sweep line crosses both at once. All
// other pairs are left to the parts, which are given only the rectangles that have an end in them.
import ./active_lists { ActiveLists, Entry }
import ./block_file { BlockFile, Queue }
import ./census { Census }
import ./plan { PartCount, Plan, list_count, max_parts }
import ./rectangle { Rectangle, Side }
import ./runs { Merge, Writer }
import ./strips { Placement }

// The rectangles that have an end in the census's strip.
pub data Subproblem { census: Census, runs: List<Queue> }

pub data Subdivided { parts: List<Subproblem>, spilled_bytes: Size }

// Calls `report(parcel_id, work_id)` for the pairs that the sweep settles, and returns the rest of
// the problem. The parts' runs take over the blocks of the problem's own.
pub fn subdivide<E>(
  edit file: BlockFile,
  take problem: Subproblem,
  plan: Plan,
  report: fn(Int, Int) fails E,
) -> Subdivided {
  proved require problem.census.size() > plan.capacity

  parts = problem.census.choose_parts()
  var sources = take problem.runs
  runs.reduce(edit file, edit sources, plan.fan_in)
  var merge = Merge(edit file, sources), line = SweepLine(file.folder, plan)
  var outlets = List.filled_by(parts.size(), part => Outlet {
    census: Census(parts.strip(part), plan.parts),
    writer: Writer(file),
  })

  while merge.next(edit file) is some(rectangle) {
    placement = parts.place(rectangle)
    line.reach(rectangle, placement, other_id => {
      if rectangle.side() is :parcel {
        report(rectangle.id, other_id)
      } else {
        report(other_id, rectangle.id)
      }
    })

    if placement.west_end is some(part) { outlets[part].add(edit file, rectangle) }
    if placement.east_end is some(part) { outlets[part].add(edit file, rectangle) }
  }

  var subproblems = List<Subproblem>()
  for outlet in take outlets {
    Outlet { census, writer } = take outlet
    subproblems.push(Subproblem { census, runs: [writer.finish(edit file)] })
  }

  Subdivided { parts: subproblems, spilled_bytes: line.lists.file_size() }
}

// Collects a part's rectangles. They arrive from south to north, so they're never sorted again.
type Outlet { census: Census, writer: Writer }

fn Outlet.add(edit self, edit file: BlockFile, rectangle: Rectangle) {
  @census.add(rectangle)
  @writer.add(edit file, rectangle)
}

// Which of one side's lists may have entries, so that the rest needn't be looked at.
type Occupied {
  starts: u64 = 0,                           // Bit p: those that start in part p.
  firsts: u64 = 0,                           // Bit f: `lasts[f]` isn't 0.
  lasts: [u64; max_parts] = [0; max_parts],  // Bit l of item f: those that span parts f to l.
}

// The rectangles that the sweep line crosses. Each side has a list for those that start in each
// part, and one for those that span each range of parts. So a canal is in just two lists, and not
// in one for every part that it crosses.
type SweepLine {
  lists: ActiveLists,
  parts: PartCount,
  occupied: [Occupied; 2] = [Occupied {}, Occupied {}],  // by side
  met: ProofOnly<List<Int>> = proof_only([]),
}

fn SweepLine.new(folder: Path, plan: Plan) -> SweepLine {
  lists = ActiveLists(folder, list_count(plan.parts), plan.list_block_entries)
  SweepLine { lists, parts: plan.parts }
}

// The two sides' lists alternate. Those for single parts come first, and then those for ranges.
fn starting_list(side: Side, part: Size) -> Size { 2 * part + Int(side) }

fn SweepLine.spanning_list(self, side: Side, first: Size, last: Size) -> Size {
  2 * (@parts + last * (last + 1) / 2 + first) + Int(side)
}

// Moves the line up to a rectangle, calls `meet` with the id of each that it's settled with, and
// adds it to the lists.
fn SweepLine.reach<E>(
  edit self,
  rectangle: Rectangle,
  placement: Placement,
  meet: fn(Int) fails E,
) {
  (side, line) = (rectangle.side(), rectangle.south)
  entry = Entry { id: rectangle.id, north: rectangle.north }
  if placement.west_end is some(part) {
    @scan_spanning(side.opposite(), part, line, meet)
    @lists.add(starting_list(side, part), entry, line)
    @occupied[Int(side)].starts |= bit(part)
  }

  (first, last) = (placement.first_spanned, placement.last_spanned)
  if first <= last {
    @scan_starting(side.opposite(), first, last, line, meet)
    @lists.add(@spanning_list(side, first, last), entry, line)
    @occupied[Int(side)].firsts |= bit(first)
    @occupied[Int(side)].lasts[first] |= bit(last)
  }
}

// Meets the side's rectangles that span `part`.
fn SweepLine.scan_spanning<E>(edit self, side: Side, part: Size, line: Int, meet: fn(Int) fails E) {
  each_bit(@occupied[Int(side)].firsts & bits_through(part), first => {
    each_bit(@occupied[Int(side)].lasts[first] & bits_from(part), last => {
      if not @lists.scan(@spanning_list(side, first, last), line, edit @met, meet) {
        edit occupied = @occupied[Int(side)]
        occupied.lasts[first] &= ~bit(last)
        if occupied.lasts[first] == 0 { occupied.firsts &= ~bit(first) }
      }
    })
  })
}

// Meets the side's rectangles that start in the parts `first..=last`.
fn SweepLine.scan_starting<E>(
  edit self,
  side: Side,
  first: Size,
  last: Size,
  line: Int,
  meet: fn(Int) fails E,
) {
  each_bit(@occupied[Int(side)].starts & bits_from(first) & bits_through(last), part => {
    if not @lists.scan(starting_list(side, part), line, edit @met, meet) {
      @occupied[Int(side)].starts &= ~bit(part)
    }
  })
}

fn bit(n: Size) -> u64 { u64(1) << n }
fn bits_from(n: Size) -> u64 { ~u64(0) <<% n }
fn bits_through(n: Size) -> u64 { ~u64(0) >> (63 - n) }

inline fn each_bit<E>(bits: u64, visit: fn(Size) fails E) {
  var rest = bits
  while rest != 0 {
    visit(rest.trailing_zeros())
    rest &= rest - 1
  }
}
