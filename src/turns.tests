import cores
import system { FakeStdout }

with Stdout, Console = FakeStdout.new()

data Broken {}

// Each strip prints its number. Odd ones print it twice, and fill their buffers in between.
fn run_lanes(lanes: Size, buffers: Size, strips: Size, broken: Size? = none) {
  with Turns = Rota(List.filled(buffers, List.filled(1, u8(0)))) {
    _ = cores.map(List.filled(lanes, 0), _ => {
      loop {
        var turn = start()
        strip = turn.strip
        if strip == broken { fail Broken {} }
        for _ in 0..if strip < strips { 1 + strip % 2 } else { 0 } {
          if turn.size == 1 { turn.make_room() }
          turn.buffer[0] = '0' + u8(strip)
          turn.size = 1
        }

        turn.finish()
        if strip >= strips { return }
      }
    })
  }
}

test "strips print in order, however the lanes take turns" {
  buffers = each(1, 3, 4)
  simulate(only: [], () => run_lanes(3, buffers, 5))
  expect Stdout.out == "0112334".bytes
}

test "a lane that fails stops those that wait for it, and its failure is the one reported" {
  expect simulate(only: [], () => run_lanes(3, 3, 5, broken: 2)) fails Broken(_)
  expect "011".bytes.starts_with(Stdout.out)
}
