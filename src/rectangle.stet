// Rectangles as the user gives them, and as the sweeps handle them.

// Eighteen digits leave room in an Int for the finer grid of `Rectangle`.
pub const max_coordinate = 999_999_999_999_999_999

pub type Coordinate = Int where -max_coordinate <= it <= max_coordinate
pub type Side = parcel | work

pub fn Side.opposite(self) -> Side {
  if self is :parcel { :work } else { :parcel }
}

// A bounding rectangle in the user's units. It may be a line or a point.
pub data Bounds { west: Coordinate, south: Coordinate, east: Coordinate, north: Coordinate }
  where west <= east, south <= north

// A rectangle on a grid that's four times as fine as the user's. It covers the columns `west..east`
// and the rows `south..north`. The finer grid spares the sweeps two special cases: every rectangle
// has some area, and a parcel never starts in the same column as a work, so a cut can always part
// them. A parcel's `west` is even and a work's is odd, which also saves storing the side.
pub data Rectangle { id: Int, west: Int, south: Int, east: Int, north: Int }

pub fn Rectangle.new(side: Side, id: Int, bounds: Bounds) -> Rectangle {
  claim result.id == id and result.side() == side and has_area(result)

  (west, east) = refine(side, bounds.west, bounds.east)
  (south, north) = refine(side, bounds.south, bounds.north)
  Rectangle { id, west, south, east, north }
}

// The user's line n becomes the cells 4n and 4n + 1, which only something with no extent covers.
// Anything longer starts just after the line that it starts on.
fn refine(side: Side, low: Coordinate, high: Coordinate) -> (Int, Int) {
  cell = 4 * low + if side is :parcel { 0 } else { 1 }
  if low == high { (cell, cell + 1) } else { (cell + 2, 4 * high) }
}

pub fn Rectangle.side(self) -> Side {
  if @west % 2 == 0 { :parcel } else { :work }
}

pub spec fn has_area(r: Rectangle) -> Bool { r.west < r.east and r.south < r.north }

// From south to north.
pub spec fn are_in_order(rectangles: [Rectangle]) -> Bool {
  every j in 0..rectangles.size {
    every i in 0..j { rectangles[i].south <= rectangles[j].south }
  }
}

pub spec fn share_a_column(a: Rectangle, b: Rectangle) -> Bool {
  max(a.west, b.west) < min(a.east, b.east)
}

pub spec fn share_a_cell(a: Rectangle, b: Rectangle) -> Bool {
  share_a_column(a, b) and max(a.south, b.south) < min(a.north, b.north)
}

// The sweeps look for a parcel and a work that share a cell. These are the pairs that overlap.
pub proof fn the_grid_keeps_overlaps(parcel: Bounds, work: Bounds) {
  claim share_a_cell(Rectangle(:parcel, 0, parcel), Rectangle(:work, 0, work))
    == (parcel.west < work.east
      and work.west < parcel.east
      and parcel.south < work.north
      and work.south < parcel.north)
}

pub proof fn neighbors_do_not_overlap(parcel: Bounds, work: Bounds) {
  require parcel.east == work.west
    or parcel.west == work.east
    or parcel.north == work.south
    or parcel.south == work.north

  claim not share_a_cell(Rectangle(:parcel, 0, parcel), Rectangle(:work, 0, work))
}

// However thin a work is, it overlaps a parcel if any point of it is inside that parcel.
pub proof fn a_work_inside_is_not_missed(parcel: Bounds, work: Bounds, x: Int, y: Int) {
  require work.west <= x <= work.east, work.south <= y <= work.north
  require parcel.west < x < parcel.east, parcel.south < y < parcel.north

  claim share_a_cell(Rectangle(:parcel, 0, parcel), Rectangle(:work, 0, work))
}
