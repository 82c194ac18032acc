// Vertical strips of the map, and what becomes of a rectangle when a strip is subdivided.
import ./rectangle { Rectangle, share_a_column }

// The columns `west..east`.
pub data Strip { west: Int, east: Int } where west < east

pub const whole_map = Strip { west: Int.min_value(), east: Int.max_value() }

// A pair may meet in many strips. It belongs to the one that has the first column that they share.
pub fn Strip.owns(self, a: Rectangle, b: Rectangle) -> Bool { @west <= max(a.west, b.west) < @east }

// A strip's parts, from west to east. Part i is the columns `cuts[i]..cuts[i + 1]`.
pub type Parts { pub readonly cuts: List<Int> }
  claim @cuts.size >= 2
  claim every i in 0..@cuts.size {
    every j in 0..i { @cuts[j] < @cuts[i] }
  }

// Cuts a strip into at most `count` parts, which have about as many of the sorted `edges` each.
pub fn Parts.new(strip: Strip, edges: [Int], count: Size) -> Parts {
  require edges.size > 0, count >= 2

  claim result.cuts[0] == strip.west and result.cuts[result.size()] == strip.east
  claim result.size() <= count

  // Every part is narrower than the strip, so subdividing can't go on forever.
  claim if strip.west + 1 < strip.east and edges.all(edge => edge < strip.east) {
    result.size() >= 2
  }

  var cuts: List<Int> = [strip.west]
  for i in 1..count {
    // If many rectangles have one edge, this gives that column a part of its own.
    cut = max(edges[i * edges.size / count], cuts[cuts.size - 1] + 1)
    if cut < strip.east { cuts.push(cut) }
  }

  cuts.push(strip.east)
  Parts { cuts }
}

pub fn Parts.size(self) -> Size { @cuts.size - 1 }

pub fn Parts.strip(self, part: Size) -> Strip { Strip { west: @cuts[part], east: @cuts[part + 1] } }

// A rectangle spans the parts `first_spanned..=last_spanned`, if any, and is settled there during
// the sweep. It goes down into the parts that have its ends, so it's stored at most twice.
pub data Placement { west_end: Size?, first_spanned: Size, last_spanned: Int, east_end: Size? }

pub spec fn Placement.spans(self, part: Int) -> Bool { @first_spanned <= part <= @last_spanned }

pub spec fn Placement.goes_down(self, part: Int) -> Bool {
  (@west_end is some(west) and west == part) or (@east_end is some(east) and east == part)
}

pub fn Parts.place(self, rectangle: Rectangle) -> Placement {
  claim (result.west_end else 0) < @size()
    and (result.east_end else 0) < @size()
    and result.last_spanned < @size()
  claim every part in 0..@size() {
    (result.west_end == part) == (@cuts[part] <= rectangle.west < @cuts[part + 1])
  }

  claim every part in 0..@size() {
    result.spans(part) == (rectangle.west < @cuts[part] and @cuts[part + 1] <= rectangle.east)
  }

  claim every part in 0..@size() {
    (result.east_end == part) == (rectangle.west < @cuts[part] < rectangle.east < @cuts[part + 1])
  }

  first = @part_at(rectangle.west)
  last = @part_at(rectangle.east)
  has_east_end = first < last < @size() and @cuts[last] < rectangle.east
  Placement {
    west_end: if 0 <= first < @size() { first } else { none },
    first_spanned: first + 1,
    last_spanned: last - 1,
    east_end: if has_east_end { last } else { none },
  }
}

// Returns -1 for a column to the west of every part, and `size()` for one to the east.
fn Parts.part_at(self, column: Int) -> Int {
  claim -1 <= result <= @size()
  claim every i in 0..@cuts.size { (i <= result) == (@cuts[i] <= column) }

  @cuts.partition_point(cut => cut <= column) - 1
}

// The number of ways in which a part deals with a pair: one starts where the other spans, so the
// sweep compares them, or both go down into the part, and it owns them.
spec fn dealings(
  parts: Parts,
  part: Size,
  a: Rectangle,
  b: Rectangle,
  of_a: Placement,
  of_b: Placement,
) -> Int {
  is_owned = parts.cuts[part] <= max(a.west, b.west) < parts.cuts[part + 1]
  Int(of_a.west_end == part and of_b.spans(part))
    + Int(of_b.west_end == part and of_a.spans(part))
    + Int(of_a.goes_down(part) and of_b.goes_down(part) and is_owned and share_a_column(a, b))
}

// A pair that shares a column is dealt with once, by the part that owns it. No other pair is.
pub proof fn each_pair_is_dealt_with_once(parts: Parts, part: Size, a: Rectangle, b: Rectangle) {
  require part < parts.size(), a.west < a.east, b.west < b.east

  claim dealings(parts, part, a, b, parts.place(a), parts.place(b))
    == Int(share_a_column(a, b) and parts.strip(part).owns(a, b))
}

// If a strip owns a pair, exactly one of its parts does. Otherwise none does.
pub proof fn each_pair_has_one_owner(parts: Parts, strip: Strip, a: Rectangle, b: Rectangle) {
  require parts.cuts[0] == strip.west, parts.cuts[parts.size()] == strip.east

  claim every part in 0..parts.size() {
    parts.strip(part).owns(a, b) == (part == parts.part_at(max(a.west, b.west)))
  }

  claim strip.owns(a, b) == (0 <= parts.part_at(max(a.west, b.west)) < parts.size())
}

pub spec fn edges_in(rectangle: Rectangle, west: Int, east: Int) -> Int {
  Int(west <= rectangle.west < east) + Int(west < rectangle.east < east)
}

// A rectangle only goes down into a part that has one of its two edges, however long it is. So it's
// never in more than two of the strips that are waiting, at any depth.
pub proof fn only_the_ends_go_down(parts: Parts, part: Size, rectangle: Rectangle) {
  require part < parts.size()

  claim if parts.place(rectangle).goes_down(part) {
    edges_in(rectangle, parts.cuts[part], parts.cuts[part + 1]) > 0
  }
}
