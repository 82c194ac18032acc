// A row of slots, each empty or holding a number, that finds the next large one in log time.

const empty = Int.min_value()

// Node 1 is the root, the children of node n are 2n and 2n + 1, and the last `width` nodes are the
// slots. Every other node has the larger of its children's numbers.
pub type MaxTree { nodes: List<Int> = [empty, empty], width: Size = 1 }

// It can be reset to as many as `room` slots without growing.
pub fn MaxTree.new(room: Size) -> MaxTree {
  var tree = MaxTree {}
  tree.nodes.reserve_exact(2 * width_for(room) - 2)
  tree
}

fn width_for(slots: Size) -> Size { 1 << max(slots - 1, 0).bit_width() }

// Empties the tree, and makes room for at least `slots` slots.
pub fn MaxTree.reset(edit self, slots: Size) {
  @width = width_for(slots)
  @nodes.clear()
  @nodes.grow_to(2 * @width, empty)
}

// Puts a number in an empty slot.
pub fn MaxTree.fill(edit self, slot: Size, number: Int) {
  var node = @width + slot
  while node > 0 and @nodes[node] < number {
    @nodes[node] = number
    node >>= 1
  }
}

pub fn MaxTree.clear(edit self, slot: Size) {
  var node = @width + slot, largest = empty
  while node > 0 and @nodes[node] != largest {
    @nodes[node] = largest
    largest = max(largest, @nodes[node ^ 1])
    node >>= 1
  }
}

// Returns the first slot from `start` on whose number is above `limit`.
pub fn MaxTree.first_above(self, limit: Int, start: Size) -> Size? {
  if start >= @width { return none }

  // Go right, through the largest subtrees that begin at or after `start`.
  var node = @width + start
  loop {
    node >>= u64(node).trailing_zeros()
    if @nodes[node] > limit { break }
    node += 1
    if node.is_power_of_two() { return none }
  }

  while node < @width { node = 2 * node + Int(@nodes[2 * node] <= limit) }
  node - @width
}
