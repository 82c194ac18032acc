import system { FakeDisk }
import ./model { inputs_with }

with Fs, Disk, FileInfo, FileControl = FakeDisk.new()

type Count = Int where 1 <= it <= 6

// Plots in a row, from west to east.
fn row_of(count: Size) -> Text {
  List.filled_by(count, i => "{1000 + i} {1000 + i} 5 {1001 + i} 9\n").join("")
}

test "a sample of a sorted file covers it evenly" {
  inputs = inputs_with(row_of(4000), "")
  found = sample(inputs, inputs.even(3), 1000, 8)
  expect 3990 <= found.rectangles <= 4000
  expect 5900 > found.largest_id > 4900
  expect found.extent is some(extent) and extent.west < 1100 and extent.east > 4900
  wests = found.wests.flatten().sorted()
  expect 2900 < wests[wests.size / 2] < 3100
}

test "keeping fewer edges changes nothing else" {
  inputs = inputs_with(row_of(4000), "")
  (few, all) = (sample(inputs, inputs.even(3), 1000, 2), sample(inputs, inputs.even(3), 1000, 8))
  expect few.wests.flatten().size <= 2 * (inputs.size() / 1000 + 3)
  expect few == Sample { ..all, wests: few.wests }
}

test "comments and blank lines don't count as rectangles" (count: Count) {
  inputs = inputs_with(row_of(30) + "\n# note\n".repeat(30), "\n")
  expect not has_more_than(inputs, inputs.even(count), 30) and not has_both_sides(inputs)
}

test "an input that's clearly larger is found to be" (count: Count) {
  inputs = inputs_with(row_of(300), row_of(30))
  expect has_more_than(inputs, inputs.even(count), each(0, 100, 300)) and has_both_sides(inputs)
}
