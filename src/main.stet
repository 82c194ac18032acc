// overlaps PARCELS WORKS
//
// Prints the ids of each parcel and work whose bounding rectangles overlap.
import cli
import io
import system
import ./input
import ./memory_sweep
import ./rectangle { Rectangle }

const output_buffer_bytes = 32 << 10

// Prints "PARCEL WORK" for each parcel and work that overlap. Both files have a line
// "ID WEST SOUTH EAST NORTH" for each rectangle, in whole numbers.
data Options { parcels: cli.File, works: cli.File }

Options is cli.Cli { parcels as "PARCELS", works as "WORKS" }

data OutputLost { cause: io.Error }

// Collects lines for standard output.
type Printer { buffer: List<u8> = [] }

fn Printer.add_pair(edit self, parcel_id: Int, work_id: Int) {
  @buffer.extend_number(parcel_id, 10)
  @buffer.push(' ')
  @buffer.extend_number(work_id, 10)
  @buffer.push('\n')
  if @buffer.size >= output_buffer_bytes { @flush() }
}

fn Printer.flush(edit self) {
  io.with_stdout(add => add(@buffer)) catch cause { fail OutputLost { cause } }
  @buffer.clear()
}

fn run(options: Options) {
  var rectangles = List<Rectangle>()
  input.read(options.parcels.path(), :parcel, rectangle => rectangles.push(rectangle))
  input.read(options.works.path(), :work, rectangle => rectangles.push(rectangle))
  rectangles.sort_by_int(rectangle => rectangle.south)

  var printer = Printer {}
  memory_sweep.sweep(edit rectangles, (parcel, work) => printer.add_pair(parcel.id, work.id))
  printer.flush()
}

fn report_error(exit_code: u8, message: Str) -> u8 {
  io.report(exit_code, "overlaps: {system.unquoted_line(message)}")
}

fn main() -> u8 {
  options = cli.read<Options>("overlaps") catch e { return cli.report(e) }
  run(options) catch failure {
    return match failure {
      input.BadLine(bad) => report_error(1, "{bad.file}:{bad.line_number}: {bad.problem.message}")
      io.Error(cause) => report_error(2, cause.unquoted())
      OutputLost(lost) => report_error(3, "the list is incomplete: {lost.cause.unquoted()}")
    }
  }

  0
}
