// overlaps PARCELS WORKS [--memory SIZE] [--temp FOLDER] [--stats] [--unmatched]
//   [--csv [--parcel-columns NAMES] [--work-columns NAMES]]
//
// Prints the ids of each parcel and work whose bounding rectangles overlap, or else those of the
// works that overlap no parcel.
import cli
import io
import settings
import system
import ./csv_input { Columns }
import ./csv_printer { CsvPrinter }
import ./dealing
import ./distribution { Goal }
import ./id_store { IdStore }
import ./input
import ./join { Join, Stats }
import ./lane_plan { LanePlan }
import ./originals { Originals }
import ./parallel_join
import ./plan { Memory }
import ./printer { OutputLost, Printer }
import ./rectangle { Rectangle, Side }
import ./sampling
import ./temp_file
import ./turns
import ./unmatched { Search }
import ./work_printer { IdKind, WorkPrinter, number_id }

// Prints "PARCEL WORK" for each parcel and work that overlap. Both files have a line
// "ID WEST SOUTH EAST NORTH" for each rectangle, in whole numbers.
data Options {
  parcels: cli.File,
  works: cli.File,
  memory: Text = "256M",  // how much memory to work in, at least 1M
  temp: cli.File?,        // where temporary files go, in place of $TMPDIR or /tmp
  stats: Bool,            // print a summary on standard error
  unmatched: Bool,        // print the works that overlap no parcel, in place of the pairs
  csv: Bool,              // read and print CSV, with any ids and with decimals
  parcel_columns: Text?,  // the parcels' names for the columns id,west,south,east,north
  work_columns: Text?,    // the works' names for them
}

Options is cli.Cli {
  parcels as "PARCELS",
  works as "WORKS",
  memory as "--memory SIZE",
  temp as "--temp FOLDER",
  parcel_columns as "--parcel-columns NAMES",
  work_columns as "--work-columns NAMES"
}

fn parse_memory(text: Str) -> Memory? { Memory.of(try settings.SizeBase.binary.parse_size(text)) }

data CsvColumns { parcels: Columns, works: Columns }
type Format = plain | csv(CsvColumns)

fn Options.format(self) -> Format {
  if @csv {
    return :csv(CsvColumns {
      parcels: columns_for(@parcel_columns, "--parcel-columns"),
      works: columns_for(@work_columns, "--work-columns"),
    })
  }

  if @parcel_columns is not none or @work_columns is not none {
    fail cli.invalid("overlaps", "--parcel-columns and --work-columns need --csv")
  }

  :plain
}

fn columns_for(names: Text?, option: Literal) -> Columns {
  csv_input.parse_columns(names else csv_input.usual_columns) else fail cli.invalid(
    "overlaps",
    "{option} has to be five different names, with commas between",
  )
}

// What --stats prints. A count is none if the run didn't make it.
data Summary { stats: Stats, pairs: Int?, unmatched: Int? = none }

fn Summary.text(self) -> Text {
  var text = "rectangles: {@stats.rectangles}"
  if @pairs is some(count) { text.add("\npairs: {count}") }
  text.add("\nstrips subdivided: {@stats.subdivided}\ntemporary bytes: {@stats.temporary_bytes}")
  if @unmatched is some(count) { text.add("\nunmatched: {count}") }
  text
}

// Prints the pairs in plain files.
fn print_pairs(parcels: Path, works: Path, memory: Memory, folder: Path) -> Summary {
  // The files are found unchanged after they've been read, and before any pair is printed.
  claim before printer.print(_) { Originals.confirm returned _ }
  claim before input.Parser.parse(_, _, _, _, _) { Originals.confirm never called }

  // Neither join cuts anything that fits in the memory, at 128 bytes for each rectangle.
  claim before distribution.subdivide(_, problem, _, _, _) { problem.census.size() * 128 > memory }
  claim before parallel_join.CutMap.finish(map) { map.rectangles() * 128 > memory }
  claim before dealing.deal(_, _, _, _, _, _) {
    any sampling.has_more_than(_, _, limit) returned true { (limit + 1) * 128 > memory }
  }

  // The general join's buffers fit in the memory together with a full strip.
  claim before Join.new(join_plan, _) { join_plan.fits(memory, 0) }

  // The sample fits in the memory, and so do the lanes' buffers, as they deal and as they sweep.
  claim before sampling.sample(inputs, _, spacing, edges) {
    (inputs.sizes[0] + inputs.sizes[1]) / spacing * edges * 4 <= memory / 3
  }

  claim before dealing.deal(_, pieces, temporaries, layout, block_bytes, max_large) {
    lane_plan.dealing_bytes(temporaries.size, pieces.size, layout.size(), block_bytes, max_large)
      <= memory
  }

  claim before parallel_join.CutMap.run_lanes(map, lanes, capacity, buffers, buffer_bytes) {
    lane_plan.sweeping_bytes(
      lanes,
      capacity,
      buffers,
      buffer_bytes,
      map.chain_count(),
      map.large_count(),
    ) <= memory
  }

  sources = Originals(parcels, works)
  if LanePlan(memory) is some(lanes)
      and parallel_join.cut(parcels, works, lanes, folder) is some(map) {
    sources.confirm()
    (stats, pairs) = map.finish()
    return Summary { stats, pairs }
  }

  var join = Join(plan.plain_plan(memory), folder)
  sources.read_unchanged(() => {
    input.read(parcels, :parcel, rectangle => join.add(rectangle))
    input.read(works, :work, rectangle => join.add(rectangle))
  })

  var output = Printer()
  (stats, _) = join.finish(:every_pair, (parcel_id, work_id) => output.add_pair(parcel_id, work_id))
  output.flush()
  Summary { stats, pairs: output.pairs }
}

// The same for CSV files. The general join is given a key in place of each id.
fn print_csv_pairs(
  parcels: Path,
  works: Path,
  columns: CsvColumns,
  memory: Memory,
  folder: Path,
) -> Summary {
  claim before printer.print(_) { Originals.confirm returned _ }
  claim before csv_input.read(_, _, _) { Originals.confirm never called }
  claim before distribution.subdivide(_, problem, _, _, _) { problem.census.size() * 208 > memory }
  claim before Join.new(given, _) { given.fits(memory, 80) }

  sources = Originals(parcels, works)
  join_plan = plan.csv_plan(memory)
  var join = Join(join_plan, folder), ids = IdStore(folder, join_plan.capacity)
  sources.read_unchanged(() => {
    csv_input.read(
      parcels,
      columns.parcels,
      row => join.add(Rectangle(:parcel, ids.add(row.id), row.bounds)),
    )
    csv_input.read(
      works,
      columns.works,
      row => join.add(Rectangle(:work, ids.add(row.id), row.bounds)),
    )
  })

  var lookup = ids.finish(), output = CsvPrinter()
  (stats, _) =
    join.finish(:every_pair, (parcel, work) => lookup.add_pair(parcel, work, edit output))
  lookup.flush(edit output)
  output.flush()
  temporary_bytes = stats.temporary_bytes + lookup.temporary_bytes()
  Summary { stats: Stats { ..stats, temporary_bytes }, pairs: output.pairs }
}

// Prints the works that overlap no parcel. The pairs are only counted if the goal is to find them
// all.
fn print_unmatched(
  parcels: Path,
  works: Path,
  format: Format,
  goal: Goal,
  memory: Memory,
  folder: Path,
) -> Summary {
  // Nothing is printed unless both files were read to their ends, and then found unchanged.
  claim before printer.print(_) { read_into returned _ and Originals.confirm returned _ }
  claim before read_into(_, _, _, _) { Originals.confirm never called }
  claim before Search.finish(finished, _, _) { finished.is_whole() }
  claim before distribution.subdivide(_, problem, _, _, _) {
    problem.census.size() * (if format is :plain { 128 } else { 208 }) > memory
  }

  claim before Search.new(given, _, _) {
    given.fits(memory, if format is :plain { 13 } else { 80 })
  }

  sources = Originals(parcels, works)
  (join_plan, kind) = match format {
    :plain => (plan.plain_unmatched_plan(memory), IdKind.number)
    :csv(_) => (plan.csv_plan(memory), IdKind.csv)
  }

  var search = Search(join_plan, folder, kind)
  sources.read_unchanged(() => read_into(edit search, parcels, works, format))
  var output = WorkPrinter(kind)
  outcome = search.finish(goal, edit output)
  output.flush()
  Summary { stats: outcome.stats, pairs: outcome.pairs, unmatched: output.works }
}

fn read_into(edit search: Search, parcels: Path, works: Path, format: Format) {
  claim search.room() == (old search).room()
  claim if succeeds and (old search).is_whole() { search.is_whole() }

  match format {
    :plain => {
      input.read_rows(parcels, (_, bounds) => search.add_parcel(bounds))
      input.read_rows(works, (id, bounds) => search.add_work(number_id(id), bounds))
    }
    :csv(columns) => {
      csv_input.read(parcels, columns.parcels, row => search.add_parcel(row.bounds))
      csv_input.read(works, columns.works, row => search.add_work(row.id, row.bounds))
    }
  }
}

fn run(options: Options, memory: Memory, format: Format) {
  folder = if options.temp is some(named) { named.path() } else { io.temp_folder() }
  (parcels, works) = (options.parcels.path(), options.works.path())
  summary = if options.unmatched {
    // Finding every pair can take far longer, and only --stats needs their number.
    goal = if options.stats { Goal.every_pair } else { :every_work }
    print_unmatched(parcels, works, format, goal, memory, folder)
  } else {
    match format {
      :plain => print_pairs(parcels, works, memory, folder)
      :csv(columns) => print_csv_pairs(parcels, works, columns, memory, folder)
    }
  }

  if options.stats { io.print_error(summary.text()) }
}

fn report_error(exit_code: u8, message: Str) -> u8 {
  io.report(exit_code, "overlaps: {system.unquoted_line(message)}")
}

fn main() -> u8 {
  options = cli.read<Options>("overlaps") catch e { return cli.report(e) }
  memory = parse_memory(options.memory) else return cli.report(
    cli.invalid("overlaps", "--memory has to be a size such as 512M, at least 1M")
  )

  format = options.format() catch e { return cli.report(e) }
  run(options, memory, format) catch failure {
    return match failure {
      input.BadLine(bad) => report_error(1, "{bad.file}:{bad.line_number}: {bad.problem.message}")
      csv_input.BadLine(bad) =>
        report_error(1, "{bad.file}:{bad.line_number}: {bad.problem.message()}")
      io.Error(cause) => report_error(2, cause.unquoted())
      originals.SamePipe(_) =>
        report_error(2, "PARCELS and WORKS are the same pipe, which can be read only once")
      OutputLost(lost) => report_error(3, "the list is incomplete: {lost.cause.unquoted()}")
      turns.Abandoned(_) => report_error(3, "the list is incomplete")
      temp_file.Failure(temporary) =>
        report_error(3, "the list is incomplete: temporary file: {temporary.cause.unquoted()}")
    }
  }

  0
}
