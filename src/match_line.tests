import system { FakeDisk }
import ./model { Recipe }
import ./plan { PartCount }
import ./sweep_line { SweepLine }

with Fs, Disk, FileInfo, FileControl = FakeDisk.new()

test "it finds one or two of the pairs that a work is settled in" (
  recipe: Recipe,
  count: PartCount,
) {
  plan = Plan { capacity: 1, fan_in: 2, parts: count, block_records: 1, list_block_entries: 1 }
  rectangles = recipe.survey().rectangles().sorted_by(rectangle => rectangle.south)
  edges = rectangles.map(rectangle => rectangle.west).sorted() + [0]
  parts = Parts(strips.Strip { west: -60, east: 100 }, edges, count)
  var full = SweepLine(".", parts, plan), settled = Set<(Int, Int)>()
  var line = MatchLine(".", parts, plan), found = List<(Int, Int)>()
  for rectangle in rectangles {
    placement = parts.place(rectangle)
    full.reach(rectangle, placement, (parcel, work) => { settled.add((parcel, work)) })
    line.reach(rectangle, placement, (parcel, work) => found.push((parcel, work)))
  }

  expect found.all(pair => settled.has(pair))
  expect settled.all(((_, work)) => 1 <= found.count(pair => pair.1 == work) <= 2)
}
