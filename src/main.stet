// overlaps PARCELS WORKS [--memory SIZE] [--temp FOLDER] [--stats]
//
// Prints the ids of each parcel and work whose bounding rectangles overlap.
import cli
import io
import settings
import system
import ./block_file
import ./input
import ./join { Join }
import ./plan { Memory, Plan }
import ./printer { OutputLost, Printer }

// Prints "PARCEL WORK" for each parcel and work that overlap. Both files have a line
// "ID WEST SOUTH EAST NORTH" for each rectangle, in whole numbers.
data Options {
  parcels: cli.File,
  works: cli.File,
  memory: Text = "256M",  // how much memory to work in, at least 1M
  temp: cli.File?,        // where temporary files go, in place of $TMPDIR or /tmp
  stats: Bool,            // print a summary on standard error
}

Options is cli.Cli {
  parcels as "PARCELS", works as "WORKS", memory as "--memory SIZE", temp as "--temp FOLDER"
}

fn parse_memory(text: Str) -> Memory? { Memory.of(try settings.SizeBase.binary.parse_size(text)) }

fn run(options: Options, memory: Memory) {
  folder = if options.temp is some(named) { named.path() } else { io.temp_folder() }
  var join = Join(Plan(memory), folder)
  input.read(options.parcels.path(), :parcel, rectangle => join.add(rectangle))
  input.read(options.works.path(), :work, rectangle => join.add(rectangle))

  var printer = Printer()
  stats = join.finish((parcel_id, work_id) => printer.add_pair(parcel_id, work_id))
  printer.flush()
  if options.stats {
    io.print_error("""
      rectangles: {stats.rectangles}
      pairs: {printer.pairs}
      strips subdivided: {stats.subdivided}
      temporary bytes: {stats.temporary_bytes}
      """)
  }
}

fn report_error(exit_code: u8, message: Str) -> u8 {
  io.report(exit_code, "overlaps: {system.unquoted_line(message)}")
}

fn main() -> u8 {
  options = cli.read<Options>("overlaps") catch e { return cli.report(e) }
  memory = parse_memory(options.memory) else return cli.report(
    cli.invalid("overlaps", "--memory has to be a size such as 512M, at least 1M")
  )

  run(options, memory) catch failure {
    return match failure {
      input.BadLine(bad) => report_error(1, "{bad.file}:{bad.line_number}: {bad.problem.message}")
      io.Error(cause) => report_error(2, cause.unquoted())
      OutputLost(lost) => report_error(3, "the list is incomplete: {lost.cause.unquoted()}")
      block_file.Failure(temporary) =>
        report_error(3, "the list is incomplete: temporary file: {temporary.cause.unquoted()}")
    }
  }

  0
}
