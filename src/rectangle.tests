test "the finer grid, worked by hand" {
  strip_of_land = Bounds { west: -1, south: 5, east: 2, north: 5 }
  expect Rectangle(:parcel, 7, strip_of_land)
    == Rectangle { id: 7, west: -2, south: 20, east: 8, north: 21 }
  expect Rectangle(:work, 7, strip_of_land)
    == Rectangle { id: 7, west: -1, south: 21, east: 8, north: 22 }
}

test "a rectangle remembers its side" (side: Side, bounds: Bounds) {
  expect Rectangle(side, 1, bounds).side() == side
  expect side.opposite() != side
}
