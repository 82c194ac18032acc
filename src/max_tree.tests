type Slots = Int where 1 <= it <= 20

test "the tree agrees with a plain row" (slots: Slots, changes: List<(u8, i8)>) {
  var tree = MaxTree(3), row = List.filled<Int?>(slots, none)
  tree.reset(3)
  tree.fill(2, 1000)
  tree.reset(slots)
  for (place, number) in changes {
    slot = Int(place) % slots
    if row[slot] is none {
      tree.fill(slot, number)
      row[slot] = Int(number)
    } else {
      tree.clear(slot)
      row[slot] = none
    }

    for limit in [-1000, Int(number) - 1, Int(number)] {
      for start in 0..=slots {
        distance = row[start..].find_where(held => held is some(n) and n > limit)
        expect tree.first_above(limit, start) == distance.map(steps => start + steps)
      }
    }
  }
}
