const strip = Strip { west: 0, east: 40 }

fn placed(west: Int, east: Int) -> Placement {
  Parts(strip, [5, 10, 20, 30], 4).place(Rectangle { id: 0, west, south: 0, east, north: 1 })
}

test "cuts divide the edges evenly" {
  expect Parts(strip, [1, 2, 3, 4, 20, 21, 22, 23, 30], 3).cuts == [0, 4, 22, 40]
  expect Parts(whole_map, [-7, 9], 2).cuts == [Int.min_value(), 9, Int.max_value()]
}

test "a crowded column gets a part of its own" {
  expect Parts(strip, [7, 7, 7], 3).cuts == [0, 7, 8, 40]
  expect Parts(strip, [0, 0, 0], 2).cuts == [0, 1, 40]
  expect Parts(strip, [39, 39, 39], 4).cuts == [0, 39, 40]
}

test "a long rectangle leaves only its ends" {
  expect placed(5, 35) == Placement { west_end: 0, first_spanned: 1, last_spanned: 2, east_end: 3 }
  expect placed(-5, 25)
    == Placement { west_end: none, first_spanned: 0, last_spanned: 1, east_end: 2 }
  expect placed(15, 99)
    == Placement { west_end: 1, first_spanned: 2, last_spanned: 3, east_end: none }
}

test "an edge on a cut leaves nothing in the next part" {
  expect placed(10, 20)
    == Placement { west_end: 1, first_spanned: 2, last_spanned: 1, east_end: none }
}
