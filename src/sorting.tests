type Few = Int where 0 <= it <= 4

test "it sorts as the library does, with keys of any size" (numbers: List<Int>, longest_copy: Few) {
  var items = copy numbers
  sort(edit items, number => number, longest_copy)
  expect items == numbers.sorted()
}

test "keys that are each twice the last take the most levels" {
  numbers = List.filled_by(126, i => if i % 2 == 0 { 1 << (i / 2) } else { -1 << (i / 2) })
  var items = copy numbers
  sort(edit items, number => number, 0)
  expect items == numbers.sorted()
}
