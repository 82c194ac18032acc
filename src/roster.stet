// Keeps the ids of any number of rows in bounded memory, and gives them back in the same order.
import ./csv_input { Id, max_id_bytes }
import ./id_store { IdStore, Lookup }

// Each id follows a byte that has its size, so there are no keys to keep.
pub const size_bytes = 1

pub type Roster {
  store: IdStore,
  pub readonly rows: Size = 0,
  pub readonly added: ProofOnly<List<Id>> = proof_only([]),
}
  claim @rows == @added.size

// Whether it has just what was added. A failure may have left a size without its id.
pub spec fn Roster.is_whole(self) -> Bool { @store.ids() == with_sizes(@added) }

spec fn with_sizes(ids: [Id]) -> [u8] { ids.flat_map(id => [u8(id.size)] + id) }

// There's no temporary file for up to `room` ids of at most `id_bytes` each.
pub fn Roster.new(folder: Path, room: Size, id_bytes: Size) -> Roster {
  claim result.is_whole() and result.added == []

  Roster { store: IdStore(folder, (room * (size_bytes + id_bytes)).ceil_div(max_id_bytes)) }
}

// Returns the row's number, counting from 0.
pub fn Roster.add(edit self, id: Id) -> Size {
  claim if succeeds { @added == old @added + [id] and result == old @rows }
  claim if succeeds and (old self).is_whole() { @is_whole() }

  _ = @store.add([u8(id.size)])
  _ = @store.add(id)
  @added = proof_only(@added + [id])
  @rows += 1
  @rows - 1
}

pub fn Roster.finish(take self) -> Reader {
  claim if succeeds and (old self).is_whole() { result.is_whole() and result.left == old @added }

  Reader { lookup: (take @store).finish(), left: @added }
}

pub type Reader { lookup: Lookup, at: Size = 0, pub readonly left: ProofOnly<List<Id>> }

pub spec fn Reader.is_faithful(self) -> Bool { @lookup.is_faithful() }

pub spec fn Reader.is_whole(self) -> Bool {
  @at <= @lookup.ids().size and @lookup.ids()[@at..] == with_sizes(@left)
}

// Returns the next row's id. There has to be one.
pub fn Reader.next_id(edit self) -> Id {
  spec had_one = (old self).is_whole() and old @left.size > 0
  claim (old self).is_faithful() or not @is_faithful()
  claim if succeeds and @is_faithful() and had_one {
    result == (old @left)[0] and @left == (old @left)[1..] and @is_whole()
  }

  prove if had_one {
    @lookup.ids()[@at..] == [u8(@left[0].size)] + @left[0] + with_sizes(@left[1..])
  }

  size = @lookup.id_at(@at, size_bytes)[0]
  id = @lookup.id_at(@at + size_bytes, size)
  @at += size_bytes + id.size
  @left = proof_only(@left[min(1, @left.size)..])
  id
}

pub fn Reader.temporary_bytes(self) -> Size { @lookup.temporary_bytes() }
