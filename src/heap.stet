// Keeps what the runtime holds beyond the program's own lists from counting towards --memory. Its
// ways were found by measuring, and test/kept_memory.sh, test/addresses.sh and slow/memory.sh check
// them.
import unix { Process, Resource }

// A freed block of this size goes straight back to the system.
const least_probe_bytes = 32 << 20

// The system may refuse one block that's larger than its memory, even if it's never touched.
const most_probe_bytes = 1 << 30

// The phases of a run after which memory is given back. Each time raises the runtime's peak, so a
// phase needs a higher `round` than any that can come before it. Either join may follow dealing,
// and only one of them does.
pub table Phase | round: Size {
  dealing       | 1
  lane_sweeps   | 2
  sort_by_copy  | 2
}

// Gives back the large blocks that have been freed, if no more than `memory` was in use before, and
// at least `in_use` still is.
//
// The runtime keeps them for reuse until new blocks take it past its earlier peak. So this asks for
// that many, and never touches them. The runtime then keeps all that's freed, so what's allocated
// before the next round has to fit in the memory all together.
pub fn release_freed(memory: Size, ended: Phase, in_use: Size = 0) {
  require in_use <= memory

  // A cap counts untouched blocks too, so they and what's in use stay close to `memory`.
  claim before probe(bytes) {
    in_use + bytes <= memory + if ended is :dealing { 120 << 20 } else { 208 << 20 }
  }

  // The runtime overlooks a step of under a quarter of what it has given back, up to 64 MB.
  (first_step, last_step) = ((memory / 3).clamp(8 << 20, 64 << 20), 24 << 20)
  peak = max(memory - in_use, least_probe_bytes) + ended.round * (first_step + last_step)
  probe(peak - last_step)

  // It still has up to 4 MB, which go if there's more to keep in their place. Longer blocks than
  // these would have pages of 2 MB, which any list that reused them would fill.
  _ = List.filled_by(3, _ => untouched(3 << 20))
  probe(peak)
}

fn probe(bytes: Size) {
  blocks = bytes.ceil_div(most_probe_bytes)
  _ = List.filled_by(blocks, _ => untouched(bytes / blocks))
}

fn untouched(bytes: Size) -> List<u8> {
  var list = List<u8>()
  list.reserve_exact(bytes)
  list
}

// A long list is in pages of this size, and takes all of its last one if it needs over half of it.
const page_bytes = 2 << 20

spec fn taken_by(bytes: Int) -> Int {
  if bytes > page_bytes and bytes % page_bytes > page_bytes / 2 {
    bytes.round_up(page_bytes)
  } else {
    bytes
  }
}

// The most that a list may hold if it's to take no more than `room` bytes.
pub fn fillable(room: Size) -> Size {
  claim room / 4 * 3 <= result <= room
  claim every bytes in 0..result + 1 { taken_by(bytes) <= room }

  if room < page_bytes { room } else { min(room, room - room % page_bytes + page_bytes / 2) }
}

// What's to become of a list's block once it's freed, and the least size that the runtime does that
// for.
pub table Fate | least_bytes: Size {
  given_back   | 1 << 20    // to the system, by `release_freed`
  reused       | 480 << 10  // by any later list, and not only by one of the same size
}

// Returns an empty list with room for at least `room` items. Any extra costs nothing, as it isn't
// touched.
pub fn list_to_be<T: Plain>(fate: Fate, room: Size, item_bytes: Size) -> List<T> {
  require item_bytes > 0

  claim result.size == 0

  var list = List<T>()
  list.reserve_exact(max(room, fate.least_bytes / item_bytes))
  list
}

// Under a cap, a core reserves up to about 50 MB for its stacks and its heap. This leaves two
// thirds of the cap for the rest.
const cap_bytes_per_core = 160 << 20

// How many cores there's room for under `ulimit -v` and `ulimit -d`. The runtime keeps to about as
// many by itself, but not if STET_CORES is set.
pub fn most_cores() -> Int {
  claim result >= 1

  max(min(cap_on(:memory), cap_on(:heap)) / cap_bytes_per_core, 1)
}

// A system that can't give this limit doesn't have it.
fn cap_on(resource: Resource) -> Int {
  if Process.resource_limit(resource) is :ok(soft, _) { soft } else { unix.unlimited }
}
