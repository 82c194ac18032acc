import random
import system { FakeDisk, FakeStdout, Threads }
import unix { FakeProcess, Process, Resource }
import ./model { Recipe, Survey, listing, sorted_lines }
import ./rectangle { Bounds }
import ./temp_file { Failure, for_each_failing_call }

with Fs, Disk, FileInfo, FileControl = FakeDisk.new(), Stdout, Console = FakeStdout.new()
with Process = FakeProcess.new()

// So small that a few hundred rectangles need many strips, and many blocks in each.
const tiny = LanePlan {
  capacity: 150,
  lanes: 3,
  max_edges: 8192,
  max_large: 300,
  blocks_bytes: 16 << 10,
  sweep_bytes: 6 << 10,
}

// Small plots, lines and points on a grid where edges often coincide. One in 16 is long.
fn town(seed: Int, parcels: Size, works: Size) -> Survey {
  var rng = random.new(seed)
  var all = List.filled_by(parcels + works, _ => {
    (west, south) = (rng.below(100) - 50, rng.below(20))
    (width, height) = match rng.below(32) {
      0 => (rng.below(200), 1)
      1 => (1, rng.below(200))
      else => (rng.below(5), rng.below(5))
    }

    Bounds { west, south, east: west + width, north: south + height }
  })

  rest = all.split_off(parcels)
  Survey { parcels: all, works: rest }
}

fn save(survey: Survey) {
  io.save("parcels", listing(survey.parcels))
  io.save("works", listing(survey.works))
}

fn cut_survey(survey: Survey, plan: LanePlan) -> CutMap? {
  save(survey)
  cut("parcels", "works", plan, ".")
}

fn printed_by(take map: CutMap) -> Text {
  before = Stdout.out.size
  (stats, pairs) = map.finish()
  printed = Stdout.out[before..].utf8_lossy()
  expect pairs == printed.lines().size and stats.subdivided == 1
  printed
}

fn expect_right_pairs(survey: Survey, plan: LanePlan) {
  map = cut_survey(survey, plan) else panic("the map wasn't cut")
  expect sorted_lines(printed_by(map)) == survey.lines()
}

type Lanes = Int where 1 <= it <= 5
type Kilobytes = Int where 2 <= it <= 12

test "the join finds what trying every pair does" (seed: u32, lanes: Lanes, room: Kilobytes) {
  (parcels, works) = if seed % 2 == 0 { (180, 50) } else { (50, 180) }
  plan = LanePlan { ..tiny, capacity: 200, lanes, sweep_bytes: room << 10 }
  expect_right_pairs(town(seed, parcels, works), plan)
}

test "so it does with any shapes, if it takes them on" (recipe: Recipe, lanes: Lanes) {
  survey = recipe.survey()
  plan = LanePlan { ..tiny, capacity: (recipe.parcels + recipe.works) * 3 / 4, lanes }
  if cut_survey(survey, plan) is some(map) {
    expect sorted_lines(printed_by(map)) == survey.lines()
  }
}

type Scale = Int where 1 <= it <= 12_000_000
type Offset = Int where -999_999_990_000_000_000 <= it <= 999_999_990_000_000_000

test "and wherever the map is, up to the widest that it takes" (
  seed: u32,
  scale: Scale,
  offset: Offset,
) {
  small = town(seed, 200, 60)
  [parcels, works] = [small.parcels, small.works].map(all => all.map(b => Bounds {
    west: offset + b.west * scale,
    south: b.south * scale - offset,
    east: offset + b.east * scale,
    north: b.north * scale - offset,
  })) else panic("two sides")

  // With no room to sweep, every strip is swept alone.
  plan = LanePlan { ..tiny, capacity: 230, sweep_bytes: if seed % 2 == 0 { 32 << 10 } else { 0 } }
  expect_right_pairs(Survey { parcels, works }, plan)
}

test "strips that are too full for a lane are swept alone" {
  survey = town(1, 200, 200)
  map = cut_survey(survey, tiny) else panic("the map wasn't cut")
  crowded = CutMap { ..take map, plan: LanePlan { ..tiny, sweep_bytes: each(0, 5 << 10) } }
  expect sorted_lines(printed_by(crowded)) == survey.lines()
}

test "a map with many canals is cut again, into fewer strips" {
  survey = town(7, 400, 20)
  plan = LanePlan { ..tiny, capacity: 400 }
  canals = List.filled_by(80, y => Bounds { west: -60, south: y, east: 60, north: y + 1 })
  with_canals = Survey { ..survey, works: survey.works + canals }
  without = cut_survey(survey, plan) else panic("the map wasn't cut")
  map = cut_survey(with_canals, plan) else panic("the map wasn't cut")
  expect without.layout.size() == 11 and map.layout.size() == 5
  expect sorted_lines(printed_by(map)) == with_canals.lines()
}

test "a rectangle or an id far beyond the sample is still found" {
  most = rectangle.max_coordinate
  survey = town(2, 300, 100)
  save(survey)

  // A probe never reads a file's first line.
  io.save("works", "{Int.max_value()} -{most} -{most} {most} {most}\n" + listing(survey.works))
  map = cut("parcels", "works", tiny, ".") else panic("the map wasn't cut")
  everywhere = List.filled_by(300, parcel => "{parcel} {Int.max_value()}")
  expect sorted_lines(printed_by(map)) == (survey.lines() + everywhere).sorted()
}

test "lanes that run at once print in one order, even when their buffers fill" {
  set_time_limit(120s)

  // Two piles, of 5,625 pairs each. That's more text than a buffer holds.
  pile =
    List.filled_by(150, i => Bounds { west: i % 2 * 9, south: 0, east: i % 2 * 9 + 1, north: 1 })
  survey = Survey { parcels: pile, works: pile }
  plan = LanePlan { ..tiny, lanes: 4, sweep_bytes: 32 << 10 }
  first = printed_by(cut_survey(survey, plan) else panic("the map wasn't cut"))
  expect sorted_lines(first) == survey.lines()
  simulate(only: [], () => {
    expect printed_by(cut("parcels", "works", plan, ".") else panic("the map wasn't cut")) == first
  })
}

test "a map that fits isn't cut, and takes no temporary files" {
  survey = town(3, 200, 100)
  save(survey)
  changes = Fs.changes_tried
  expect cut("parcels", "works", LanePlan { ..tiny, capacity: 300 }, ".") is none
  expect Fs.changes_tried == changes
}

test "nor is one whose sample makes it seem too large" {
  // The probes see only short lines, and take the long comments for more of them.
  survey = town(6, 200, 100)
  save(survey)
  io.save("works", listing(survey.works) + "#{"-".repeat(4000)}\n".repeat(3))
  changes = Fs.changes_tried
  expect cut("parcels", "works", LanePlan { ..tiny, capacity: 300 }, ".") is none
  expect Fs.changes_tried == changes
}

test "the maps that are left to the general join" {
  survey = town(4, 300, 100)
  pile = List.filled(300, Bounds { west: 0, south: 0, east: 1, north: 1 })
  expect cut_survey(Survey { ..survey, works: [] }, tiny) is none
  expect cut_survey(Survey { ..survey, parcels: pile }, tiny) is none
  expect cut_survey(survey, LanePlan { ..tiny, max_large: 0 }) is none

  expect cut_survey(survey, tiny) is not none
  expect cut("parcels", "missing", tiny, ".") is none
  expect cut("parcels", "works", tiny, "missing") is none
  io.save("works", listing(survey.works) + "1 2 3\n")
  expect cut("parcels", "works", tiny, ".") is none
}

test "whichever call on the disk fails, the answer is never wrong" {
  set_time_limit(120s)
  survey = town(5, 24, 12)
  save(survey)
  plan = LanePlan { ..tiny, capacity: 30, lanes: 2, blocks_bytes: 2 << 10 }
  expect cut("parcels", "works", plan, ".") is not none

  for_each_failing_call(() => {
    map = cut("parcels", "works", plan, ".") else return
    printed = printed_by(map)
    expect sorted_lines(printed) == survey.lines()
  })
}

// On 8 cores, the runtime takes half of 800 MB, which leaves too little for --memory 300M.
test "either kind of cap leaves out the cores that it has no room for" {
  (megabytes, most) = each((100, 1), (204, 1), (320, 2), (800, 5), (1280, 8), (1 << 20, 8))
  Process.limits[each(Resource.memory, :heap)] = (megabytes << 20, unix.unlimited)
  save(town(1, 200, 200))
  _ = cut("parcels", "works", LanePlan { ..tiny, lanes: 8 }, ".")
  expect Threads.at_most.calls[0].args.n == most
}
