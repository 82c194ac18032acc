import system { FakeDisk }
import ./model { Recipe, Survey }
import ./rectangle { Bounds }
import ./temp_file { Failure, for_each_failing_call }

with Fs, Disk, FileInfo, FileControl = FakeDisk.new()

// Plans so small that a few dozen rectangles need several merges, levels and spills.
type SmallPlan = Plan
  where it.capacity <= 16
    and it.fan_in <= 4
    and it.parts <= 8
    and it.block_records <= 4
    and it.list_block_entries <= 3

const tiny = Plan { capacity: 4, fan_in: 2, parts: 3, block_records: 1, list_block_entries: 1 }

fn joined(survey: Survey, plan: Plan, goal: Goal = :every_pair) -> (List<(Int, Int)>, Stats) {
  var join = Join(plan, "."), pairs = List<(Int, Int)>()
  for rectangle in survey.rectangles() { join.add(rectangle) }
  (stats, _) = join.finish(goal, (parcel, work) => pairs.push((parcel, work)))
  (pairs.sorted(), stats)
}

fn expect_right_pairs(survey: Survey, plan: Plan) -> Stats {
  (pairs, stats) = joined(survey, plan)
  expect pairs == survey.pairs()
  survey.expect_matches(joined(survey, plan, :every_work).0)
  stats
}

test "the join finds what trying every pair does" (recipe: Recipe, plan: SmallPlan) {
  _ = expect_right_pairs(recipe.survey(), plan)
}

test "so it does with coordinates of any size" (survey: Survey, plan: SmallPlan) {
  _ = expect_right_pairs(survey, plan)
}

test "and with the most parts that a plan can have" {
  survey = model.random_survey(2, 200, 200, 400, 40)
  expect expect_right_pairs(survey, Plan {
    ..tiny,
    capacity: 8,
    parts: 64,
    block_records: 8,
  }).subdivided > 1
}

test "a pile of equal rectangles is parted in the end" {
  most = rectangle.max_coordinate
  bounds = each(
    Bounds { west: 0, south: 0, east: 1, north: 1 },
    Bounds { west: 3, south: 0, east: 3, north: 9 },
    Bounds { west: -most, south: -most, east: most, north: most },
  )
  survey = Survey { parcels: List.filled(12, bounds), works: List.filled(9, bounds) }
  expect expect_right_pairs(survey, Plan { ..tiny, parts: each(2, 3, 64) }).subdivided <= 6
}

test "the map is subdivided only if it doesn't fit" {
  survey = model.random_survey(3, 30, 20, 40, 40)
  expect expect_right_pairs(survey, Plan { ..tiny, capacity: 50 }) == Stats { rectangles: 50 }

  // One too many is cut once, as its parts then fit.
  expect expect_right_pairs(survey, Plan { ..tiny, capacity: 49 }).subdivided == 1
}

test "a map with no works isn't subdivided" {
  expect expect_right_pairs(model.random_survey(4, 30, 0, 40, 40), tiny).subdivided == 0
}

// Each rectangle has at most two records of 40 bytes and two entries of 16, at any depth. Here
// each of those fills a block, which adds a link of 8.
test "the temporary files are in proportion to the input" (
  recipe: Recipe,
  plan: SmallPlan,
  goal: Goal,
) {
  room = (recipe.parcels + recipe.works) * (2 * 48 + 2 * 24)
  Fs.free_bytes = room
  (_, stats) =
    joined(recipe.survey(), Plan { ..plan, block_records: 1, list_block_entries: 1 }, goal)
  expect stats.temporary_bytes <= room
}

test "if any write fails, so does the join" {
  survey = model.random_survey(5, 6, 6, 8, 2)
  goal = each(Goal.all)
  _ = joined(survey, tiny, goal)
  changes = Fs.changes_tried
  for failing in 0..changes {
    Fs.failing_changes = [failing]
    expect joined(survey, tiny, goal) fails Failure(_)
  }
}

// A failure to close a temporary file does no harm, so not every one of these stops the join.
test "whichever call on the disk fails, the answer is never wrong" {
  survey = model.random_survey(5, 6, 6, 8, 2)
  for_each_failing_call(() => {
    (pairs, _) = joined(survey, tiny)
    expect pairs == survey.pairs()
  })
}

test "the list of runs doesn't grow with the input" {
  survey = model.random_survey(6, 400, 8, 40, 40)
  var join = Join(Plan { ..tiny, capacity: 1 }, ".")
  for rectangle in survey.rectangles() {
    join.add(rectangle)
    expect join.runs.size <= 2 * 2 + 9  // one more each time that the input doubles
  }

  var pairs = List<(Int, Int)>()
  _ = join.finish(:every_pair, (parcel, work) => pairs.push((parcel, work)))
  expect pairs.sorted() == survey.pairs()
}
