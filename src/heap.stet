// Keeps memory that has been freed from counting towards --memory.

const probe_bytes = 32 << 20

// The runtime keeps freed blocks for reuse, and gives them back only when a new one would take it
// past its earlier peak. So this asks for such a block, and never touches it. Each call also lets
// the runtime keep more from then on, so don't call it in a loop.
pub fn release_freed() {
  var probe = List<u8>()
  probe.reserve_exact(probe_bytes)
}
