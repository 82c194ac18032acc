import system { FakeDisk }
import ./model { Recipe, Survey }
import ./plan { PartCount, max_parts }
import ./rectangle { Bounds }
import ./strips

with Fs, Disk, FileInfo, FileControl = FakeDisk.new()

data Outcome { settled: List<(Int, Int)>, left: List<(Int, Int)>, pieces: Int, spilled_bytes: Int }

// Subdivides the whole map once. `left` has the pairs that the parts would go on to find.
fn subdivide_once(survey: Survey, parts: PartCount) -> Outcome {
  plan = Plan { capacity: 1, fan_in: 2, parts, block_records: 2, list_block_entries: 1 }
  var file = BlockFile(".", 2 * runs.record_bytes), census = Census(strips.whole_map, parts)
  var rectangles = survey.rectangles()
  var outcome = Outcome { settled: [], left: [], pieces: 0, spilled_bytes: 0 }
  for rectangle in rectangles { census.add(rectangle) }
  if census.size() <= plan.capacity { return outcome }

  problem = Subproblem { census, runs: [runs.write_sorted(edit file, edit rectangles)] }
  subdivided =
    subdivide(edit file, problem, plan, :every_pair, (a, b) => outcome.settled.push((a, b)))
  outcome.spilled_bytes = subdivided.spilled_bytes
  for part in take subdivided.parts {
    var merge = Merge(edit file, take part.runs), pieces = List<Rectangle>()
    while merge.next(edit file) is some(piece) { pieces.push(piece) }
    expect pieces.size == part.census.size() and pieces.is_sorted_by(piece => piece.south)
    outcome.pieces += pieces.size
    for a in pieces.filter(piece => piece.side() is :parcel) {
      for b in pieces.filter(piece => piece.side() is :work) {
        overlap = a.west < b.east and b.west < a.east and a.south < b.north and b.south < a.north
        if overlap and part.census.strip.owns(a, b) { outcome.left.push((a.id, b.id)) }
      }
    }
  }

  outcome
}

test "each pair is either settled or left to one part" (recipe: Recipe, parts: PartCount) {
  survey = recipe.survey()
  outcome = subdivide_once(survey, parts)
  expect (outcome.settled + outcome.left).sorted() == survey.pairs()
  expect outcome.pieces <= 2 * (recipe.parcels + recipe.works)
}

test "canals across the whole map are settled, and stored once" {
  // The plots stand in a row, and all the canals are active at once.
  parcels = List.filled_by(64, i => Bounds { west: 10 * i, south: 1, east: 10 * i + 5, north: 2 })
  works = List.filled(8, Bounds { west: -100, south: 0, east: 1000, north: 9 })
  survey = Survey { parcels, works }
  outcome = subdivide_once(survey, max_parts)
  expect outcome.settled.sorted() == survey.pairs()

  // A canal has an entry where it starts, and one for all that it spans.
  expect 0 < outcome.spilled_bytes <= 2 * works.size * (8 + 16)
}
