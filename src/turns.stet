// Lets several lanes sweep strips at once, while the output stays in the order of the strips.
//
// Each strip borrows a buffer for its text. A lane that finishes early hands the buffer in and goes
// on to another strip. Whichever lane finishes the strip that's due prints all that are ready.
import tasks
import ./printer

// The first `size` bytes of the buffer are still to be printed.
pub data Turn { strip: Size, buffer: List<u8>, size: Size = 0 }

pub type Rota {
  spare: List<List<u8>>,
  ready: Map<Size, Turn> = Map(),
  started: Size = 0,
  due: Size = 0,  // the strip that may print
}

pub locked port Turns = Rota { start, is_due, hand_in, take_due, end }

const turn_ended = tasks.Notify.new()

pub fn Rota.new(take buffers: List<List<u8>>) -> Rota { Rota { spare: buffers } }

// A strip only starts with a buffer, so the one that's due never waits for one.
fn Rota.start(edit self) -> Turn? {
  buffer = try @spare.pop()
  Turn { strip: replace(edit @started, @started + 1), buffer }
}

fn Rota.is_due(self, strip: Size) -> Bool { @due == strip }

fn Rota.hand_in(edit self, take turn: Turn) { @ready.put(turn.strip, turn) }

// Only one lane can get it, and the next isn't due until that lane calls `end`.
fn Rota.take_due(edit self) -> Turn? { @ready.swap_remove(@due) }

fn Rota.end(edit self, take buffer: List<u8>) {
  @spare.push(buffer)
  @due += 1
  turn_ended.wake_all()
}

// Another lane has failed, and that's the failure that is reported.
pub data Abandoned {}

// Waits for a buffer, and takes the next strip. The numbers go on past the last strip.
pub fn start() -> Turn {
  :ok(turn) = turn_ended.wait_for_item(() => Turns.start()) else fail Abandoned {}
  turn
}

// Empties a buffer that has filled, once the strips before this one have been printed.
pub fn Turn.make_room(edit self) {
  strip = @strip
  if not turn_ended.wait_until(forever, () => Turns.is_due(strip)) { fail Abandoned {} }
  printer.print(@buffer[..@size])
  @size = 0
}

pub fn Turn.finish(take self) {
  Turns.hand_in(self)
  while Turns.take_due() is some(due) {
    printer.print(due.buffer[..due.size])
    Turns.end(take due.buffer)
  }
}
