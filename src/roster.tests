import io
import system { FakeDisk }
import ./temp_file { Failure, for_each_failing_call }

with Fs, Disk, FileInfo, FileControl = FakeDisk.new()

fn read_back(take roster: Roster, ids: [Id]) -> List<Id> {
  rows = ids.map(id => roster.add(id))
  expect rows == List.filled_by(ids.size, row => row)
  var reader = roster.finish()
  List.filled_by(ids.size, _ => reader.next_id())
}

fn of_every_size(count: Size) -> List<Id> {
  List.filled_by(count, row => List.filled_by(row % 64 + 1, at => u8.wrap(row + at)))
}

type Room = Int where 1 <= it <= 20

test "the ids come back in order, whatever bytes they have" (ids: List<Id>, room: Room) {
  expect read_back(Roster(".", room, 64), ids) == ids
  expect io.list_names(".").is_empty()
}

test "so they do from many windows of the file" {
  ids = of_every_size(1000)
  expect read_back(Roster(".", each(1, 200, 1000), 64), ids) == ids
}

test "as many of the longest ids as there's room for need no file" {
  id_bytes = each(8, 64)
  ids: List<Id> = List.filled(65, List.filled(id_bytes, u8('x')))
  expect read_back(Roster("missing", 64, id_bytes), ids[..64]) == ids[..64]
  expect read_back(Roster("missing", 64, id_bytes), ids) fails Failure(_)
}

test "whichever call on the disk fails, the ids are never wrong" {
  ids = of_every_size(20)
  for_each_failing_call(() => {
    found = read_back(Roster(".", 1, 64), ids)
    expect found == ids
  })
}
