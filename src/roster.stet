// Keeps the ids of any number of rows in bounded memory, and gives them back in the same order.
import ./csv_input { Id, max_id_bytes }
import ./id_store { IdStore, Lookup }

// Each id follows a byte that has its size, so there are no keys to keep.
pub type Roster { store: IdStore, pub readonly rows: Size = 0 }

// There's no temporary file for up to `room` ids of at most `id_bytes` each.
pub fn Roster.new(folder: Path, room: Size, id_bytes: Size) -> Roster {
  Roster { store: IdStore(folder, (room * (1 + id_bytes)).ceil_div(max_id_bytes)) }
}

// Returns the row's number, counting from 0.
pub fn Roster.add(edit self, id: Id) -> Size {
  _ = @store.add([u8(id.size)])
  _ = @store.add(id)
  @rows += 1
  @rows - 1
}

pub fn Roster.finish(take self) -> Reader { Reader { lookup: (take @store).finish() } }

pub type Reader { lookup: Lookup, at: Size = 0 }

// Returns the next row's id. There has to be one.
pub fn Reader.next_id(edit self) -> Id {
  size = @lookup.id_at(@at, 1)[0]
  id = @lookup.id_at(@at + 1, size)
  @at += 1 + id.size
  id
}

pub fn Reader.temporary_bytes(self) -> Size { @lookup.temporary_bytes() }
