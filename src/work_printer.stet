// Prints works on standard output, one id to a line.
import ./csv_field
import ./csv_input { Id, max_id_bytes }
import ./printer { buffer_bytes }

// A plain file's id is kept in binary, since there's no room for up to 19 digits.
pub const number_id_bytes = 8

pub table IdKind | max_bytes: Size | heading: Str {
  number         | number_id_bytes | ""
  csv            | max_id_bytes    | "work\n"
}

pub fn number_id(number: Int) -> Id { copy u64(number).le_bytes()[..] }

pub type WorkPrinter {
  kind: IdKind,
  text: List<u8>,
  pub readonly works: Int = 0,
  pub readonly added: ProofOnly<List<Id>> = proof_only([]),
}

pub fn WorkPrinter.new(kind: IdKind) -> WorkPrinter {
  WorkPrinter { kind, text: copy kind.heading.bytes }
}

pub fn WorkPrinter.add(edit self, id: Id) {
  claim @added == old @added + [id]

  @added = proof_only(@added + [id])
  match @kind {
    :number => @text.extend("{id.load_le64(0)}")
    :csv => csv_field.write(edit @text, id)
  }

  @text.push('\n')
  @works += 1
  if @text.size >= buffer_bytes { @flush() }
}

pub fn WorkPrinter.flush(edit self) {
  printer.print(@text)
  @text.clear()
}
