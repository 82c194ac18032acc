// Keeps memory that has been freed from counting towards --memory.

const probe_bytes = 32 << 20

// The runtime keeps freed blocks for reuse, and gives them back only when a new one would take it
// past its earlier peak. So this asks for such a block, and never touches it. Each call also lets
// the runtime keep more from then on, so don't call it in a loop.
pub fn release_freed() { ask_for(probe_bytes) }

// The same for a lane's blocks, when there's so little memory that the general join never asks for
// a larger one. The larger probe would let the runtime keep all that the general join frees.
pub fn release_small_lanes() { ask_for(2 << 20) }

fn ask_for(bytes: Size) {
  var probe = List<u8>()
  probe.reserve_exact(bytes)
}

// The runtime never gives back a block much smaller than this on request.
const least_released_bytes = 1 << 20

// Returns a filled list whose block `release_freed` can give back. The extra room isn't touched.
pub fn releasable<T: Plain>(size: Size, item: T, item_bytes: Size) -> List<T> {
  require item_bytes > 0

  claim result.size == size

  var list = List<T>()
  list.reserve_exact(max(size, least_released_bytes / item_bytes))
  list.grow_to(size, item)
  list
}
