// A row of slots, each empty or holding a number, that finds the next large one in log time.
part proofs/max_tree

pub const empty = Int.min_value()

// Node 1 is the root, the children of node n are 2n and 2n + 1, and the last `width` nodes are the
// slots. Every other node has the larger of its children's numbers.
pub type MaxTree { nodes: List<Int> = [empty, empty], pub readonly width: Size = 1 }
  claim @width.is_power_of_two() and @nodes.size == 2 * @width
  claim every node in 1..@width { @nodes[node] == larger_child(@nodes, node) }

spec fn larger_child(nodes: [Int], node: Int) -> Int {
  if 0 <= 2 * node < nodes.size - 1 { max(nodes[2 * node], nodes[2 * node + 1]) } else { empty }
}

pub spec fn MaxTree.number_in(self, slot: Int) -> Int {
  if 0 <= slot < @width { @nodes[@width + slot] } else { empty }
}

// It can be reset to as many as `room` slots without growing.
pub fn MaxTree.new(room: Size) -> MaxTree {
  var tree = MaxTree {}
  tree.nodes.reserve_exact(2 * width_for(room) - 2)
  tree
}

pub fn width_for(slots: Size) -> Size {
  claim result.is_power_of_two() and slots <= result <= max(2 * slots, 1)

  1 << max(slots - 1, 0).bit_width()
}

// Empties the tree, and makes room for at least `slots` slots.
pub fn MaxTree.reset(edit self, slots: Size) {
  claim @width >= slots and every slot in 0..@width { @number_in(slot) == empty }

  @width = width_for(slots)
  @nodes.clear()
  @nodes.grow_to(2 * @width, empty)
}

// Puts a number in an empty slot.
pub fn MaxTree.fill(edit self, slot: Size, number: Int) {
  proved require slot < @width, @number_in(slot) == empty

  claim @width == old @width
  claim every other in 0..@width {
    @number_in(other) == if other == slot { number } else { (old self).number_in(other) }
  }

  var node = @width + slot
  while node > 0 and @nodes[node] < number {
    invariant @nodes.size == 2 * @width and (node == @width + slot or 0 <= node < @width)
    invariant every n in 1..@width {
      larger_child(@nodes, n) == if n == node { max(@nodes[n], number) } else { @nodes[n] }
    }

    invariant every n in @width..2 * @width {
      @nodes[n] == if n == @width + slot and node != n { number } else { (old @nodes)[n] }
    }

    @nodes[node] = number
    node >>= 1
  }
}

pub fn MaxTree.clear(edit self, slot: Size) {
  proved require slot < @width

  claim @width == old @width
  claim every other in 0..@width {
    @number_in(other) == if other == slot { empty } else { (old self).number_in(other) }
  }

  var node = @width + slot, largest = empty
  while node > 0 and @nodes[node] != largest {
    invariant @nodes.size == 2 * @width
      and ((node == @width + slot and largest == empty) or 0 <= node < @width)
    invariant every n in 1..@width {
      larger_child(@nodes, n) == if n == node { largest } else { @nodes[n] }
    }

    invariant every n in @width..2 * @width {
      @nodes[n] == if n == @width + slot and node != n { empty } else { (old @nodes)[n] }
    }

    prove node ^ 1 == if node % 2 == 0 { node + 1 } else { node - 1 }
    @nodes[node] = largest
    largest = max(largest, @nodes[node ^ 1])
    node >>= 1
  }
}

// Returns the first slot from `start` on whose number is above `limit`.
pub fn MaxTree.first_above(self, limit: Int, start: Size) -> Size? {
  claim if result is some(slot) { start <= slot < @width and @number_in(slot) > limit }
  claim every slot in start..(result else @width) { @number_in(slot) <= limit }

  if start >= @width { return none }

  // Go right, through the largest subtrees that begin at or after `start`.
  var node = @width + start
  loop {
    invariant 1 <= node < 2 * @width and @width + start <= first_leaf(@width, node)
    invariant @are_at_most(limit, @width + start, first_leaf(@width, node))

    proof left_children(@width, node, u64(node).trailing_zeros())
    node >>= u64(node).trailing_zeros()
    if @nodes[node] > limit { break }
    proof {
      covers_its_leaves(self, node, limit)
      next_subtree(@width, node)
    }

    node += 1
    if node.is_power_of_two() { return none }
  }

  while node < @width {
    invariant 1 <= node < 2 * @width
      and @width + start <= first_leaf(@width, node)
      and @nodes[node] > limit
    invariant @are_at_most(limit, @width + start, first_leaf(@width, node))

    proof {
      covers_its_leaves(self, 2 * node, limit)
      next_subtree(@width, 2 * node)
    }

    node = 2 * node + Int(@nodes[2 * node] <= limit)
  }

  node - @width
}
