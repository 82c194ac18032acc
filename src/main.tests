// These tests run the real main on a simulated machine.
import sim
import server/scenarios { CommandResult, run_command, start_command, write_file }
import ./model { Recipe, Survey, csv_listing, listing, sorted_lines }
import ./rectangle { Bounds }

// Four plots in a block, a road through the southern two, and a yard beside the eastern two.
const plots = "1 0 0 10 10\n2 10 0 20 10\n3 0 10 10 20\n4 10 10 20 20\n"
const projects = "# id west south east north\n100 -5 4 25 6\n200 20 0 30 20\n"
const three_plots = "1 0 0 10 10\n2 10 0 20 10\n3 0 10 10 20\n"

const heading = "id,west,south,east,north\n"
const one_plot = heading + "NK1,0,0,10,10\n"

// A survey's grid is small, so this spreads it over both sides of the point.
type Stretch = Int where 1 <= it <= 999_999_999

fn with_tool(scene: fn()) {
  scenarios.run(main, autostart: false, files: [("parcels", plots), ("works", projects)], scene)
}

fn write_survey(survey: Survey) {
  write_file("parcels", listing(survey.parcels))
  write_file("works", listing(survey.works))
}

fn as_csv(plain: Str) -> Text {
  heading + plain.trim_prefix("# id west south east north\n").replace(" ", ",")
}

fn run_plain(parcels: Str, works: Str, options: Str = "") -> CommandResult {
  write_file("parcels", parcels)
  write_file("works", works)
  run_command("parcels works {options}")
}

fn run_unmatched(parcels: Str, works: Str, options: Str = "") -> CommandResult {
  run_plain(parcels, works, "--unmatched {options}")
}

fn run_csv(parcels: Str, works: Str, options: Str = "") -> CommandResult {
  write_file("parcels.csv", parcels)
  write_file("works.csv", works)
  run_command("parcels.csv works.csv --csv {options}")
}

// One more rectangle than fits in the least memory: a row of plots, and a road through the first.
fn write_large_map() {
  plots_in_row = List.filled_by(8192, i => Bounds { west: i, south: 0, east: i + 1, north: 1 })
  road = Bounds { west: 0, south: 0, east: 1, north: 9 }
  write_survey(Survey { parcels: plots_in_row, works: [road] })
}

// The least memory has room for 5,041 rectangles with ids. These all have the longest.
fn run_row_of_plots(rectangles: Size, options: Str) -> CommandResult {
  var parcels = "{heading}"
  for i in 1..rectangles { parcels.add("{i.zero_pad(64)},{i},0,{i + 1},1\n") }
  run_csv(parcels, heading + "{0.zero_pad(64)},1,0,2,9\n", "--memory 1M {options}")
}

fn refusal_of_empty(name: Str) -> CommandResult {
  CommandResult {
    exit_code: 1,
    stderr: "overlaps: {name}:1: it's empty. For no rectangles, give a comment or a blank line\n",
  }
}

// ---- What overlaps ----

test "a road overlaps the plots that it crosses, and a yard next door doesn't" with scenarios {
  with_tool(() => {
    expect run_command("parcels works") == CommandResult { stdout: "1 100\n2 100\n" }
  })
}

test "a line or a point overlaps a plot only if it's inside" with scenarios {
  with_tool(() => {
    write_file("works", "5 15 15 15 15\n6 10 10 10 10\n7 10 0 10 20\n8 0 3 10 3\n")
    expect run_command("parcels works") == CommandResult { stdout: "1 8\n4 5\n" }
  })
}

test "one on a boundary is listed as unmatched" with scenarios {
  works = "4 10 5 10 5\n3 5 5 5 5\n2 10 2 10 8\n1 -3 5 3 5\n"
  with_tool(() => {
    expect run_unmatched(three_plots, works) == CommandResult { stdout: "4\n2\n" }
  })
}

test "large works are judged by what they overlap, and not by what they're near" with scenarios {
  ring = "1 100 100 130 110\n2 100 120 130 130\n3 100 110 110 120\n4 120 110 130 120\n"
  works = "9 0 0 1000 1000\n8 110 110 120 120\n7 0 0 100 1000\n6 0 0 101 101\n"
    + "5 0 0 1000 100\n9 0 0 1000 1000\n4 0 130 1000 1000\n3 110 110 121 120\n"
  with_tool(() => {
    expect run_unmatched(ring, works) == CommandResult { stdout: "8\n7\n5\n4\n" }
    expect run_unmatched(ring, works, "--stats") == CommandResult {
      stdout: "8\n7\n5\n4\n",
      stderr: "rectangles: 12\npairs: 10\nstrips subdivided: 0\ntemporary bytes: 0\nunmatched: 4\n",
    }
  })
}

test "so are they where a parcel is a point or a line" with scenarios {
  parcels = heading + "POST,5.5,5.5,5.5,5.5\nFENCE,20,0,20,10\nESTATE,-900,100,900,900\n"
  works = heading
    + "around post,0,0,6,6\npost on corner,0,0,5.5,5.50\nalong fence,20,0,20,10\n"
    + "across fence,19,3,21,3\non post,5.5,5.5,5.5,5.5\nin estate,0,500,0,500\n"
    + "below estate,-900,10,900,100\n"
  with_tool(() => {
    expect run_csv(parcels, works, "--unmatched")
      == CommandResult { stdout: "work\npost on corner\nalong fence\non post\nbelow estate\n" }
  })
}

test "the output agrees with trying every pair" (recipe: Recipe) with scenarios {
  survey = recipe.survey()
  with_tool(() => {
    write_survey(survey)
    outcome = run_command("parcels works")
    expect outcome.exit_code == 0 and outcome.stderr == ""
    expect sorted_lines(outcome.stdout) == survey.lines()
  })
}

test "a map gives the same pairs as CSV as it does in whole numbers" (recipe: Recipe, by: Stretch)
    with scenarios {
  small = recipe.survey()
  parcels = small.parcels.map(b => model.stretched(b, by))
  works = small.works.map(b => model.stretched(b, by))
  with_tool(() => {
    write_survey(Survey { parcels, works })
    plain = run_command("parcels works")
    outcome = run_csv(csv_listing(parcels, "NK"), csv_listing(works, "27/"))
    expect outcome.exit_code == 0 and outcome.stdout.starts_with("parcel,work\n")
    numbers = outcome.stdout.trim_prefix("parcel,work\n").replace("NK", "").replace(",27/", " ")
    expect sorted_lines(numbers) == sorted_lines(plain.stdout)
    expect sorted_lines(numbers) == small.lines()
  })
}

test "a work is listed exactly when it gets no pair" (recipe: Recipe) with scenarios {
  survey = recipe.survey()
  with_tool(() => {
    write_survey(survey)
    pairs = run_command("parcels works").stdout
    expected = List
      .filled_by(survey.works.size, id => "{id}\n")
      .filter(line => not pairs.contains(" {line}"))
      .join("")
    expect run_command("parcels works --unmatched") == CommandResult { stdout: expected }
    expect run_csv(csv_listing(survey.parcels, "NK"), csv_listing(survey.works, ""), "--unmatched")
      == CommandResult { stdout: "work\n" + expected }
  })
}

// ---- Ids and coordinates ----

test "the largest ids and coordinates are exact" with scenarios {
  (most, less) = (999_999_999_999_999_999, 999_999_999_999_999_998)
  parcels = "1 -{most} -{most} {less} {most}\n9223372036854775807 {less} -{most} {most} {most}\n"
  with_tool(() => {
    expect run_plain(parcels, "0 {less} -{most} {most} -{less}\n")
      == CommandResult { stdout: "9223372036854775807 0\n" }
  })
}

test "coordinates are never rounded, and ids are kept as they are" with scenarios {
  parcels = heading
    + "7,999999999.999999990,-1,999999999.999999997,1\n"
    + "007,999999999.999999997,-0.5,999999999.999999999,-0.25\n"
    + "07,999999999.999999997,0.25,999999999.999999999,0.5\n"
  longest = "W012345678901234567890123456789012345678901234567890123456789end"
  works = heading + "{longest},999999999.999999997,-0.250000001,999999999.999999998,-0\n"
  with_tool(() => {
    expect run_csv(parcels, works) == CommandResult { stdout: "parcel,work\n007,{longest}\n" }
  })
}

test "one file may be both sides, and rows that share an id each have their own pairs"
    with scenarios {
  with_tool(() => {
    write_file("map", "5 0 0 10 10\n5 9 9 20 20\n5 20 0 30 9\n5 40 0 40 10\n")
    expect run_command("map map") == CommandResult { stdout: "5 5\n".repeat(5) }
  })
}

test "rows that share an id are each judged alone" with scenarios {
  works = "8 40 40 41 41\n7 1 1 2 2\n7 12 12 18 18\n9 1 1 2 2\n8 40 40 41 41\n9 11 1 12 2\n"
  with_tool(() => {
    expect run_unmatched(three_plots, works) == CommandResult { stdout: "8\n7\n8\n" }
  })
}

// ---- The list of unmatched works ----

test "works that overlap no parcel are listed in their file's order" with scenarios {
  works = "900 50 50 60 60\n100 -5 4 25 6\n# on an edge, and on a corner\n"
    + "200 20 0 30 10\n0050 -5 -5 0 0\n300 9 19 11 21\n"
  with_tool(() => {
    expect run_unmatched(three_plots, works) == CommandResult { stdout: "900\n200\n50\n" }
  })
}

test "with none to list, it succeeds and still counts the pairs" with scenarios {
  works = "100 -5 4 25 6\n200 -100 -100 100 100\n"
  with_tool(() => {
    expect run_unmatched(three_plots, works, "--stats") == CommandResult {
      stderr: "rectangles: 5\npairs: 5\nstrips subdivided: 0\ntemporary bytes: 0\nunmatched: 0\n",
    }
  })
}

test "unmatched CSV ids are quoted as they are in pairs" with scenarios {
  parcels = heading + "NK123456,530000.25,180000,530010.5,180020.125\n"
  works = "ref,x0,y0,x1,y1\r\n"
    + "27/00043/FUL,180004,530002,180006,530004\r\n"
    + "27/00042/FUL,530002,180004,530004,180006\r\n"
    + "\"Main, 12\"\" bore\",530010.50,180004,530020,180006\r\n"
    + "008,530010.499999999,180004,530020,180006\r\n"
    + "\"007\",530002,180020.125,530004,180030\r\n"
  with_tool(() => {
    expect run_csv(parcels, works, "--unmatched --work-columns ref,x0,y0,x1,y1")
      == CommandResult { stdout: "work\n27/00043/FUL\n\"Main, 12\"\" bore\"\n007\n" }
  })
}

// ---- The forms that a file may have ----

test "a plain file may have a byte-order mark, CR LF, tabs, signs and leading zeros"
    with scenarios {
  parcels = "\u{feff}# id west south east north\r\n\r\n007\t+0\t-05\t010\t5\r\n8  10 -5 20 5\r\n"
  with_tool(() => {
    expect run_plain(parcels, "0042 5 0\t+10 1") == CommandResult { stdout: "7 42\n" }
  })
}

test "an export is read as it comes" with scenarios {
  parcels = "\u{feff}Title_No,Address,XMin,XMax,YMin,YMax\r\n"
    + "NK123456,\"1, Mill Lane\",530000.25,530010.5,180000,180020.125\r\n\r\n"
    + "NK123457,\"\"\"The Forge\"\", Mill Lane\",530010.5,530030,180000,180020.125\r\n"
  works = "north,east,south,west,note,ID\n"
    + "180006,530010.50,180004.75,529990,12\" water main,27/00042/FUL\n"
  with_tool(() => {
    expect run_csv(parcels, works, "--parcel-columns title_no,xmin,ymin,xmax,ymax")
      == CommandResult { stdout: "parcel,work\nNK123456,27/00042/FUL\n" }
  })
}

// The simulated machine has no /dev/stdin, so test/sources.sh tries this from a pipe.
test "every field may be quoted" with scenarios {
  parcels = heading + "#12 Église ,0,0,10,10\n\"B\",10,0,20,10\n"
  works = `"ref","x0","y0","x1","y1"` + "\n" + `"Main, 12"" bore","2.5","+5","2.5","5"` + "\n"
  with_tool(() => {
    expect run_csv(parcels, works, "--work-columns ref,x0,y0,x1,y1")
      == CommandResult { stdout: "parcel,work\n#12 Église ,\"Main, 12\"\" bore\"\n" }
  })
}

test "a heading may repeat a column that's ignored, but not one of the five" with scenarios {
  parcels = "note,id,west,south,east,north,note,\na,NK1,0,0,10,10,b,\n"
  with_tool(() => {
    expect run_csv(parcels, "id,west,south,east,north,EAST\nW1,1,1,2,2,2\n") == CommandResult {
      exit_code: 1,
      stderr: "overlaps: works.csv:1: the heading has the column east more than once\n",
    }
  })
}

// ---- Empty sets, and sources that give nothing ----

// test/sources.sh tries these from pipes.
test "a file with no bytes isn't taken for an empty set" with scenarios {
  with_tool(() => {
    expect run_unmatched("", "100 -5 4 25 6\n200 20 0 30 20\n") == refusal_of_empty("parcels")
    expect run_unmatched(three_plots, "") == refusal_of_empty("works")
    expect run_command("parcels works") == refusal_of_empty("works")
  })
}

test "one with only a blank line or a comment is" with scenarios {
  with_tool(() => {
    expect run_unmatched(three_plots, each("\n", "# none today")) == CommandResult {}
    expect run_command("parcels works") == CommandResult {}
  })
}

test "a heading alone is an empty set, and the output still has its own" with scenarios {
  (parcels, works) = each((one_plot, heading), (heading, one_plot), (heading, heading))
  with_tool(() => {
    expect run_csv(parcels, works) == CommandResult { stdout: "parcel,work\n" }
  })
}

test "with no parcels every work is listed, and with no works none is" with scenarios {
  works = "9223372036854775807 0 30 1 31\n0 0 10 1 11\n5 0 20 1 21\n"
  with_tool(() => {
    expect run_unmatched("# none yet\n", works, "--memory 1M")
      == CommandResult { stdout: "9223372036854775807\n0\n5\n" }
    expect run_unmatched(three_plots, "# none yet\n") == CommandResult {}
  })
}

test "with --unmatched, the heading is printed even if no work follows" with scenarios {
  with_tool(() => {
    expect run_csv(one_plot, heading + each("W1,1,1,2,2\n", ""), "--unmatched")
      == CommandResult { stdout: "work\n" }
  })
}

test "wherever a source stops, it's taken for whole only if it gave something" with scenarios {
  set_time_limit(120s)
  (is_csv, listed) = (each(false, true), each("", "--unmatched"))
  (name, other) = each(("parcels", "works"), ("works", "parcels"))
  (whole, format) = if is_csv { (as_csv(plots), "--csv") } else { ("\n# a\n{plots}", "") }
  with_tool(() => {
    write_file(other, whole)
    for size in 0..=16 {
      write_file(name, whole.first_bytes(size))
      outcome = run_command("parcels works {format} {listed}")
      if outcome.exit_code == 0 {
        expect size > 0
      } else {
        expect outcome.exit_code == 1 and outcome.stdout == ""
        expect outcome.stderr.starts_with("overlaps: {name}:")
        expect outcome.stderr.contains("it's empty") == (size == 0 and not is_csv)
      }
    }
  })
}

// ---- Input that's refused, or that changes ----

test "bad input prints no pairs" with scenarios {
  with_tool(() => {
    expect run_command("parcels none")
      == CommandResult { exit_code: 2, stderr: "overlaps: none: no such file or folder\n" }
    expect run_command("parcels").exit_code == 2

    write_file("works", projects + "300 1 2 3\n")
    expect run_command("parcels works") == CommandResult {
      exit_code: 1,
      stderr: "overlaps: works:4: expected ID WEST SOUTH EAST NORTH\n",
    }
  })
}

test "bad input lists no works" with scenarios {
  with_tool(() => {
    expect run_csv(one_plot, heading + "W1,50,50,60,60\nW2,5,5,4,6\n", "--unmatched")
      == CommandResult {
        exit_code: 1,
        stderr: "overlaps: works.csv:3: WEST is beyond EAST, or SOUTH is beyond NORTH\n",
      }

    expect run_unmatched(plots, projects + "300 1 2 3\n") == CommandResult {
      exit_code: 1,
      stderr: "overlaps: works:4: expected ID WEST SOUTH EAST NORTH\n",
    }
  })
}

test "a missing file lists no works" with scenarios {
  with_tool(() => {
    write_file("parcels", three_plots)
    expect run_command("parcels missing --unmatched")
      == CommandResult { exit_code: 2, stderr: "overlaps: missing: no such file or folder\n" }
  })
}

test "a rectangle that's inside out is refused, and so is a CR in a comment" with scenarios {
  (rest, message) = each(
    (
      "# south is beyond north\n\n200 1 9 2 8\n",
      "works:4: WEST is beyond EAST, or SOUTH is beyond NORTH",
    ),
    ("# next week\r200 1 1 2 2\n", "works:2: a line has to end with LF or CR LF, and not CR alone"),
  )
  with_tool(() => {
    expect run_plain(three_plots, "100 -5 4 25 6\n{rest}")
      == CommandResult { exit_code: 1, stderr: "overlaps: {message}\n" }
  })
}

test "a line of over 4,096 bytes is refused, even if it's a comment" with scenarios {
  with_tool(() => {
    expect run_plain(three_plots, "100 -5 4 25 6\n#{"x".repeat(4095)}\n")
      == CommandResult { exit_code: 2, stderr: "overlaps: works: line 2 is too long\n" }
  })
}

test "malformed CSV prints nothing" with scenarios {
  (parcels, works, message) = each(
    (
      one_plot,
      "id,west,south,east,top\nW1,1,1,2,2\n",
      "works.csv:1: the heading has no column north",
    ),
    (
      one_plot + "\nNK2,10,0,20.0000000001,10\n",
      heading + "W1,1,1,2,2\n",
      "parcels.csv:4: east has to be a number such as -12.5, with 1 to 9 digits on each side of any point",
    ),
    (
      one_plot,
      "west,south,east,north,id\n1,1,2,2,27/00041/FUL\n3,3,4,4,27/000",
      "works.csv:3: the last line has no line break, so it may have been cut off",
    ),
    (one_plot, "", "works.csv:1: expected a heading that names the columns"),
  )
  with_tool(() => {
    expect run_csv(parcels, works)
      == CommandResult { exit_code: 1, stderr: "overlaps: {message}\n" }
  })
}

test "whenever a file is rewritten, the list is for the files as they were, or there's none"
    with scenarios {
  (command, list) = each(
    ("parcels works", "1 100\n2 100\n"),
    ("parcels works --csv", "parcel,work\n1,100\n2,100\n"),
    ("parcels works --unmatched", "200\n"),
    ("parcels works --csv --unmatched", "work\n200\n"),
  )
  (parcels, works) = if command.contains("--csv") {
    (as_csv(plots), as_csv(projects))
  } else {
    ("{plots}", "{projects}")
  }

  (name, text) = each(("parcels", parcels), ("works", works))
  edited = text.replace("0 ", "1 ").replace("0,", "1,")
  rewritten = each("", text.first_bytes(text.size - 2), edited, text + text)
  with_tool(() => {
    write_file("parcels", parcels)
    write_file("works", works)

    // The first two operations are the command's first look at each file.
    operation = each(3..=24)
    (outcome, rewrite) = sim.pause_at_file_operation(
      operation,
      1m,
      () => run_command(command),
      _ => {
        scenarios.wait(1s)
        write_file(name, rewritten)
      },
    )

    if operation == 24 { expect rewrite is none }  // So no operation was left out.

    refusal = CommandResult {
      exit_code: 2,
      stderr: "overlaps: {name}: it has changed since it was read\n",
    }

    expect outcome == CommandResult { stdout: list } or (rewrite is not none and outcome == refusal)
  })
}

// ---- Options that are refused ----

test "a bad size is refused" with scenarios {
  with_tool(() => {
    outcome = run_command("parcels works --memory {each("1023K", "lots", "0")}")
    expect outcome.exit_code == 2 and outcome.stderr.contains("--memory has to be")
  })
}

test "bad names for the columns are refused, and so are any without --csv" with scenarios {
  option = each("--parcel-columns", "--work-columns")
  with_tool(() => {
    repeated = run_csv(one_plot, heading + "W1,1,1,2,2\n", "{option} id,west,south,WEST,north")
    expect repeated.exit_code == 2 and repeated.stdout == ""
    expect repeated.stderr.contains("{option} has to be five different names")

    plain = run_command("parcels works {option} id,west,south,east,north")
    expect plain.exit_code == 2 and plain.stdout == "" and plain.stderr.contains("need --csv")
  })
}

// ---- Memory and temporary files ----

test "a map that fits needs no temporary files" with scenarios {
  with_tool(() => {
    expect run_command("parcels works --stats --temp missing") == CommandResult {
      stdout: "1 100\n2 100\n",
      stderr: "rectangles: 6\npairs: 2\nstrips subdivided: 0\ntemporary bytes: 0\n",
    }
  })
}

test "a larger one is subdivided" with scenarios {
  set_time_limit(120s)
  with_tool(() => {
    write_large_map()
    outcome = run_command("parcels works --memory 1M --stats")
    expect outcome.exit_code == 0 and outcome.stdout == "0 0\n"
    expect outcome.stderr.contains("strips subdivided: 1\n")
  })
}

test "a temporary folder that can't be used is reported" with scenarios {
  set_time_limit(120s)
  with_tool(() => {
    write_large_map()
    expect run_command("parcels works --memory 1M --temp missing") == CommandResult {
      exit_code: 3,
      stderr: "overlaps: the list is incomplete: temporary file: missing: no such file or folder\n",
    }
  })
}

test "a CSV map that fits needs no temporary files" with scenarios {
  set_time_limit(120s)
  with_tool(() => {
    expect run_row_of_plots(5041, "--stats --temp missing") == CommandResult {
      stdout: "parcel,work\n{1.zero_pad(64)},{0.zero_pad(64)}\n",
      stderr: "rectangles: 5041\npairs: 1\nstrips subdivided: 0\ntemporary bytes: 0\n",
    }
  })
}

test "a larger one does, and says so if it can't have them" with scenarios {
  set_time_limit(120s)
  with_tool(() => {
    expect run_row_of_plots(5042, "--temp missing") == CommandResult {
      exit_code: 3,
      stderr: "overlaps: the list is incomplete: temporary file: missing: no such file or folder\n",
    }
  })
}

test "a small map runs in any --memory, however large, and needs no temporary files"
    with scenarios {
  with_tool(() => {
    write_file("parcels", "0 0 0 10 10\n1 10 0 20 10\n2 20 0 30 10\n")
    write_file("works", "7 10 5 20 6\n")
    outcome = run_command("parcels works --memory 1000G --stats")
    expect outcome.exit_code == 0 and outcome.stdout == "1 7\n"
    expect outcome.stderr.contains("temporary bytes: 0")

    write_file("works", "7 25 5 35 6\n8 30 0 40 10\n")
    expect run_command("parcels works --memory 2M --temp missing")
      == CommandResult { stdout: "2 7\n" }

    write_file("works", "9 0 10 30 20\n7 5 5 15 6\n8 30 0 40 10\n")
    expect run_command("parcels works --unmatched --memory 64G")
      == CommandResult { stdout: "9\n8\n" }

    parcels = heading + "NK1,0,0,10.5,10\nNK2,10.5,0,20,10\n"
    expect run_csv(parcels, heading + "W7,10.50,5,15,6\n", "--memory 1G")
      == CommandResult { stdout: "parcel,work\nNK2,W7\n" }
  })
}

// ---- Output that's lost ----

test "a reader that goes away ends the tool with 141" with scenarios {
  with_tool(() => {
    process = start_command("parcels works")
    process.close_output()
    expect process.wait_for_exit(1m) == 141
  })
}
