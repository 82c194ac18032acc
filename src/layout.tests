const small_map = Packing { west: -10, south: 0, position_bits: 10, half_id_bits: 8 }

type Edge = Int where -10 <= it < 1014
type Column = Int where -20 <= it <= 1040
type Few = Int where 2 <= it <= 9

fn columns(west: Int, east: Int) -> Shifted { Shifted { id: 0, west, south: 1, east, north: 2 } }

type Destination = one(Size) | two(Size) | large

fn Layout.place(self, r: Shifted) -> Destination {
  (first, last) = @cells(r)
  reach = @reach(first, last)
  if reach.spans_strip or not @packing.fits(r) { return :large }
  if reach.crosses_cut { :two(reach.first_strip) } else { :one(reach.first_strip) }
}

test "cuts divide the edges evenly" {
  layout = Layout(small_map, [[u32.wrap(-10), 22, 54], [86, 502, 534, 566, 598]], 4)
  expect layout.cuts == [Int.min_value(), 64, 512, 576, Int.max_value()]
  expect layout.place(columns(60, 64)) == :one(0)
  expect layout.place(columns(60, 65)) == :two(0)
  expect layout.place(columns(64, 64)) == :one(1)
  expect layout.place(columns(60, 513)) == :large
  expect layout.place(columns(-1, 1)) == :large
}

test "a crowded column can't be cut" {
  expect Layout(small_map, [List.filled(9, u32(7))], 4).size() == 1
}

test "a small rectangle goes to just the strips that it's in" (
  edges: List<Edge>,
  count: Few,
  a: Column,
  b: Column,
) {
  layout = Layout(small_map, [edges.map(edge => u32.wrap(edge))], count)
  expect layout.size() <= count

  r = columns(min(a, b), max(a, b))
  reached = List.filled_by(layout.size(), n => n).filter(n => {
    r.west < layout.strip(n).east and max(r.west + 1, r.east) > layout.strip(n).west
  })

  match layout.place(r) {
    :one(first) => expect reached == [first]
    :two(first) => expect reached == [first, first + 1]
    :large => expect reached.size > 2 or not small_map.fits(r)
  }
}
