import ./strips
import ./rectangle { Bounds, Side }

fn plot(side: Side, west: Int, east: Int) -> Rectangle {
  Rectangle(side, 0, Bounds { west, south: 0, east, north: 1 })
}

test "a census counts each side" {
  var census = Census(strips.whole_map, 2)
  census.add(plot(:work, 0, 1))
  census.add(plot(:work, 0, 1))
  expect census.size() == 2 and not census.has_both_sides()
  census.add(plot(:parcel, 0, 1))
  expect census.size() == 3 and census.has_both_sides()
}

test "edges outside the strip aren't sampled" {
  var census = Census(Strip { west: 0, east: 100 }, 2)
  census.add(plot(:parcel, -50, 10))
  census.add(plot(:parcel, 20, 50))
  expect census.sample == [40, 82]
}

test "the parts are about even, whatever order the plots come in" {
  columns = each(256, 16_384)  // a grid in rows, or a single row
  var census = Census(strips.whole_map, 8), counts = [0; 8]
  plots = List.filled_by(16_384, i => plot(:parcel, i % columns, i % columns + 1))
  for rectangle in plots { census.add(rectangle) }
  expect census.sample.size == 8 * edges_per_part

  parts = census.choose_parts()
  for rectangle in plots {
    counts[parts.place(rectangle).west_end else panic("no part")] += 1
  }

  expect counts.all(count => 1024 < count < 4096)
}
