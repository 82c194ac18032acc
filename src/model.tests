// The plain version that the sweeps are tested against, and maps to try them on.
import io
import random
import ./pieces { Inputs }
import ./rectangle { Bounds, Rectangle }

// A rectangle's id is its position in its list.
pub data Survey { parcels: List<Bounds>, works: List<Bounds> }

// Tries every pair, and returns the ids of those that overlap, in order.
pub fn Survey.pairs(self) -> List<(Int, Int)> {
  var pairs = List<(Int, Int)>()
  for parcel_id, parcel in @parcels {
    for work_id, work in @works {
      is_beside = parcel.east <= work.west or work.east <= parcel.west
      is_above_or_below = parcel.north <= work.south or work.north <= parcel.south
      if not is_beside and not is_above_or_below { pairs.push((parcel_id, work_id)) }
    }
  }

  pairs
}

// The ids of the works that are in no pair, in order.
pub fn Survey.unmatched(self) -> List<Int> {
  matched = Set.of(@pairs().map(((_, work)) => work))
  List.filled_by(@works.size, id => id).filter(id => not matched.has(id))
}

// Expects that these pairs all overlap, and that each work that overlaps a parcel is in one.
pub fn Survey.expect_matches(self, found: [(Int, Int)]) {
  expect Set.of(@pairs()).has_all(Set.of(found))
  expect Set.of(found.map(((_, work)) => work)) == Set.of(@pairs().map(((_, work)) => work))
}

// The lines that the command should print, in order.
pub fn Survey.lines(self) -> List<Text> {
  @pairs().map(((parcel, work)) => "{parcel} {work}").sorted()
}

pub fn sorted_lines(text: Str) -> List<Text> { text.lines().map(line => "{line}").sorted() }

// The text of an input file.
pub fn listing(all: [Bounds]) -> Text {
  if all.is_empty() { return "# none\n" }

  var text = ""
  for id, b in all { text.add("{id} {b.west} {b.south} {b.east} {b.north}\n") }
  text
}

pub fn stretched(b: Bounds, by: Size) -> Bounds {
  Bounds { west: b.west * by, south: b.south * by, east: b.east * by, north: b.north * by }
}

// An input file as CSV, in hundredths, with a prefix before each id. Some rows have a place to
// spare.
pub fn csv_listing(all: [Bounds], prefix: Str) -> Text {
  var text = "id,west,south,east,north\n"
  for id, b in all {
    text.add("{prefix}{id}")
    for n in [b.west, b.south, b.east, b.north] {
      text.add(",{if n < 0 { "-" } else { "" }}{n.abs() / 100}.{(n.abs() % 100).zero_pad(2)}")
      text.add("0".repeat(id % 3))
    }

    text.add("\n")
  }

  text
}

pub fn inputs_with(parcels: [u8], works: [u8]) -> Inputs {
  io.save("parcels", parcels)
  io.save("works", works)
  Inputs(io.open("parcels"), io.open("works"))
}

pub fn Survey.rectangles(self) -> List<Rectangle> {
  var all = List<Rectangle>()
  for id, bounds in @parcels { all.push(Rectangle(:parcel, id, bounds)) }
  for id, bounds in @works { all.push(Rectangle(:work, id, bounds)) }
  all
}

pub type Count = Int where 0 <= it <= 60
pub type Extent = Int where 1 <= it <= 40

// Describes a random survey. Its grid is small, so that edges often coincide.
pub data Recipe { seed: u32, parcels: Count, works: Count, width: Extent, height: Extent }

pub fn Recipe.survey(self) -> Survey { random_survey(@seed, @parcels, @works, @width, @height) }

// Mixes small plots, lines, points, and long shapes that run in either direction.
pub fn random_survey(seed: Int, parcels: Size, works: Size, width: Size, height: Size) -> Survey {
  var rng = random.new(seed)
  var all = List.filled_by(parcels + works, _ => {
    (west, east) = random_span(edit rng, width)
    (south, north) = random_span(edit rng, height)
    Bounds { west, south, east, north }
  })

  rest = all.split_off(parcels)
  Survey { parcels: all, works: rest }
}

fn random_span(edit rng: random.Rng, extent: Size) -> (Int, Int) {
  low = rng.below(extent) - extent / 2
  (low, low + rng.below(if rng.below(3) == 0 { extent + 1 } else { 4 }))
}
