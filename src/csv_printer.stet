// Prints pairs on standard output, as CSV.
import ./csv_field
import ./printer { buffer_bytes }

pub type CsvPrinter {
  text: List<u8>,
  pub readonly pairs: Int = 0,
  pub readonly added: ProofOnly<List<(List<u8>, List<u8>)>> = proof_only([]),
}

pub fn CsvPrinter.new() -> CsvPrinter { CsvPrinter { text: copy "parcel,work\n".bytes } }

pub fn CsvPrinter.add_pair(edit self, parcel_id: [u8], work_id: [u8]) {
  claim @added == old @added + [(parcel_id, work_id)]

  @added = proof_only(@added + [(parcel_id, work_id)])
  csv_field.write(edit @text, parcel_id)
  @text.push(',')
  csv_field.write(edit @text, work_id)
  @text.push('\n')
  @pairs += 1
  if @text.size >= buffer_bytes { @flush() }
}

pub fn CsvPrinter.flush(edit self) {
  printer.print(@text)
  @text.clear()
}
