import system { FakeDisk }
import ./model

with Fs, Disk, FileInfo, FileControl = FakeDisk.new()

const usual = usual_columns

fn read_text(text: [u8], option: Str = usual) -> List<Row> {
  io.save("in", text)
  var rows = List<Row>()
  read("in", parse_columns(option) else panic("bad names"), row => rows.push(row))
  rows
}

// Takes whole meters.
fn plot(id: [u8], west: Int, south: Int, east: Int, north: Int) -> Row {
  Row { id: copy id, bounds: model.stretched(Bounds { west, south, east, north }, 1_000_000_000) }
}

fn expect_refused(text: [u8], line_number: Int, problem: Problem) {
  expect read_text(text) fails BadLine(bad) and bad == BadLine { file: "in", line_number, problem }
}

test "columns are found by name, in any order and case, and others are ignored" {
  expect read_text("NORTH,x,\"East\",,x,south,West,iD\n4,\"a,b\",3,,12\" main,\"2\",1,A\n")
    == [plot("A", 1, 2, 3, 4)]
  expect read_text("id,\"R\"\"f\",y1,x1,y0, É\n7,A,4,3,2,1\n", "r\"f, É,Y0,X1,Y1")
    == [plot("A", 1, 2, 3, 4)]
}

test "the names have to be five, different and not empty" {
  expect parse_columns("a,B, ,É,é") == ["a", "B", " ", "É", "é"]
  expect parse_columns(each("", "a,b,c,d", "a,b,c,d,e,f", "a,b,c,d,", "a,b,c,d,e,", "a,b,c,d,A"))
    is none
}

test "a byte-order mark, empty lines and CR LF, but no comments" {
  expect read_text("\u{feff}\r\n\n{usual}\r\n\r\n#1,0,0,1,1\n\u{feff} 2 ,0,0,1,1\r\n\n")
    == [plot("#1", 0, 0, 1, 1), plot("\u{feff} 2 ", 0, 0, 1, 1)]
  expect read_text("\u{feff}\"id\",west,south,east,north\n") == []
}

test "an id is any 1 to 64 bytes, once unquoted" {
  id = each([u8(0)].list(), List.filled(64, u8(0xff)), List.filled(64, u8('"')), copy "007".bytes)
  var text = copy "{usual}\n".bytes
  csv_field.write(edit text, id)
  text.extend(",0,0,1,1\n")
  expect read_text(text) == [plot(id, 0, 0, 1, 1)]
}

test "a bad heading is refused" {
  expect_refused(each("", "\n", "\u{feff}\r\n\n\n"), 1, :no_heading)
  expect_refused("\n\nid,west,south,east, north\n", 3, :missing_column("north"))
  expect_refused("{usual},\"WEST\"\n", 1, :repeated_column("west"))
  expect_refused(" \n{usual}\n", 1, :missing_column("id"))
  expect_refused("{usual},\"note\n", 1, :open_quote)
  expect_refused("{usual}\r1,0,0,1,1\r", 1, :line_ending)
}

test "a bad row is refused, with its number" {
  (line, problem) = each(
    ("A,0,0,1,1", Problem.field_count(6)),
    ("A,0,0,1,1,,", :field_count(6)),
    (" ", :field_count(6)),
    ("# a note", :field_count(6)),
    ("A,0,0,1,1,\"two\nlines\"", :open_quote),
    ("A,0,0,1,1,\"a\" ", :open_quote),
    ("\"A\rB\",0,0,1,1,", :line_ending),
    ("A,0,0,1,1,\r\r", :line_ending),
    (",0,0,1,1,", :bad_id),
    ("\"\",0,0,1,1,", :bad_id),
    ("{"é".repeat(32)}x,0,0,1,1,", :bad_id),
    ("A,,0,1,1,", :bad_coordinate("west")),
    ("A,0, 0,1,1,", :bad_coordinate("south")),
    ("A,0,0,\"1\"\"\",1,", :bad_coordinate("east")),
    ("A,0,0,1,1.0000000001,", :bad_coordinate("north")),
    ("A,1.000000001,0,1,1,", :inside_out),
    ("A,0,-0.1,1,-0.2,", :inside_out),
  )
  expect_refused("{usual},note\nB,0,0,1,1,\n\n{line}\nC,0,0,1,1,\n", 4, problem)
}

test "a file that's cut off in a line is never taken as whole" {
  text = "west,south,east,north,id\r\n0,0,1,1,A1\r\n\r\n0,0,1,1,\"B\"\"2\"\n"
  kept = text[..each(1..text.size)]
  if not kept.ends_with("\n") { expect_refused(kept, kept.count("\n") + 1, :cut_off) }
}

test "a line may be 4,096 bytes with its ending" {
  ending = each("\n", "\r\n")
  start = "{usual},note\n" + "A,0,0,1,1,\n".repeat(each(0, 400))
  row = "A,0,0,1,1,".pad_end(4096 - ending.size)
  expect read_text(start + row + ending).size == start.count("\n")
  expect read_text(start + row + each(" " + ending, "   ", " ".repeat(9000))) fails io.Error(cause)
    and cause.reason == :too_large
    and cause.line_number == start.count("\n") + 1
}
