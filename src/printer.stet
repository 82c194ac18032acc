// Prints pairs on standard output.
import io
import ./pair_text { Pairs, batch_pairs, max_pair_bytes }

pub const buffer_bytes = 32 << 10

// The most text that one batch of pairs makes.
pub const batch_bytes = batch_pairs * max_pair_bytes

pub data OutputLost { cause: io.Error }

pub fn print(text: [u8]) {
  io.with_stdout(add => add(text)) catch cause { fail OutputLost { cause } }
}

// Collects pairs that come one at a time.
pub type Printer { batch: Pairs, text: List<u8>, used: Size = 0, pub readonly pairs: Int = 0 }

pub fn Printer.new() -> Printer {
  Printer { batch: Pairs(), text: List.filled(buffer_bytes + batch_bytes, u8(0)) }
}

pub fn Printer.add_pair(edit self, parcel_id: Int, work_id: Int) {
  @batch.add(u64(parcel_id), u64(work_id))
  @pairs += 1
  if @batch.size == batch_pairs {
    @used += @batch.write(edit @text[@used..])
    if @used >= buffer_bytes { print(@text[..replace(edit @used, 0)]) }
  }
}

pub fn Printer.flush(edit self) {
  @used += @batch.write(edit @text[@used..])
  print(@text[..replace(edit @used, 0)])
}
