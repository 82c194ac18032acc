import io
import system { FakeDisk }
import ./temp_file { Failure }

with Fs, Disk, FileInfo, FileControl = FakeDisk.new()

type Which = Int where 0 <= it <= 2
type Step = push(Which, [u8; 3]) | push_short(Which, u8) | pop(Which) | discard(Which)

test "queues agree with plain lists, and freed blocks are used again" (steps: List<Step>) {
  var file = BlockFile(".", 3), queues = List.filled_by(3, _ => Queue())
  var model = List.filled(3, List<List<u8>>()), most_blocks = 0
  for step in steps {
    match step {
      :push(which, block) => if model[which].all(held => held.size == 3) {
        file.push(edit queues[which], block)
        model[which].push(block.list())
      }
      :push_short(which, byte) => if model[which].all(held => held.size == 3) {
        file.push(edit queues[which], [byte])
        model[which].push([byte])
      }
      :pop(which) => if not model[which].is_empty() {
        file.pop(edit queues[which])
        expect file.popped() == model[which].remove(0)
      }
      :discard(which) => {
        file.discard(replace(edit queues[which], Queue()))
        model[which].clear()
      }
    }

    most_blocks = max(most_blocks, model.sum(blocks => blocks.size))
    expect file.size == most_blocks * (8 + 3)
  }

  for which, blocks in model {
    for block in blocks {
      file.pop(edit queues[which])
      expect file.popped() == block
    }

    expect queues[which].bytes == 0
  }

  expect io.list_names(".").is_empty()
}

test "a missing folder matters only once there's something to write" {
  var file = BlockFile("missing", 3), queue = Queue()
  file.discard(Queue())
  expect file.push(edit queue, "abc") fails Failure { cause: io.Error { reason: :missing, .. } }
}

test "a full disk is reported" {
  var file = BlockFile(".", 3), queue = Queue()
  Fs.free_bytes = 0
  expect file.push(edit queue, "abc") fails Failure { cause: io.Error { reason: :full, .. } }
}

test "a file that's cut short is reported" {
  var file = BlockFile(".", 3), queue = Queue()
  file.push(edit queue, "abc")
  (file.file else panic("no file")).resize(10)
  expect file.pop(edit queue) fails Failure { cause: io.Error { reason: :changed, .. } }
}
