import system { FakeDisk, FakeStdout }
import ./model { Recipe, Survey }
import ./temp_file { Failure, for_each_failing_call }

with Fs, Disk, FileInfo, FileControl = FakeDisk.new(), Stdout, Console = FakeStdout.new()

const tiny = Plan { capacity: 1, fan_in: 4, parts: 4, block_records: 4, list_block_entries: 3 }

// The ids repeat, and are in no order.
fn id_of(row: Int) -> Int { Int.max_value() >> (row * 27 % 64 / 4 * 4) }

fn searched(survey: Survey, capacity: Size, goal: Goal, folder: Path) -> (Text, Stats, Int?) {
  Stdout.out.clear()
  var search = Search(Plan { ..tiny, capacity }, folder, :number), output = WorkPrinter(:number)
  for bounds in survey.parcels { search.add_parcel(bounds) }
  for row, bounds in survey.works { search.add_work(work_printer.number_id(id_of(row)), bounds) }
  Outcome { stats, pairs, .. } = search.finish(goal, edit output)
  output.flush()
  expect output.works == Stdout.out.count(byte => byte == '\n')
  (Stdout.out.utf8_lossy(), stats, pairs)
}

fn expect_right_list(survey: Survey, capacity: Size, goal: Goal, folder: Path = ".") -> Stats {
  (printed, stats, pairs) = searched(survey, capacity, goal, folder)
  expect printed == survey.unmatched().map(row => "{id_of(row)}\n").join("")
  expect pairs == if goal is :every_pair { survey.pairs().size } else { none }
  stats
}

type Capacity = Int where 1 <= it <= 128

test "the list agrees with trying every pair" (recipe: Recipe, capacity: Capacity) {
  _ = expect_right_list(recipe.survey(), capacity, each(Goal.all))
}

test "so it does with coordinates of any size" (survey: Survey, capacity: Capacity) {
  _ = expect_right_list(survey, capacity, each(Goal.all))
}

test "and when not even the marks fit in memory" {
  _ = expect_right_list(model.random_survey(1, each(0, 30), 300, 60, 60), 4, each(Goal.all))
}

test "a map that fits needs no temporary files, even if it's all works" {
  parcels = each(0, 30)
  survey = model.random_survey(2, parcels, 100 - parcels, 40, 40)
  expect expect_right_list(survey, 100, each(Goal.all), "missing") == Stats { rectangles: 100 }
}

test "whichever call on the disk fails, the list is never wrong" {
  survey = model.random_survey(5, 3, 10, 8, 4)
  goal = each(Goal.all)
  for_each_failing_call(() => { _ = expect_right_list(survey, 4, goal) })
}
