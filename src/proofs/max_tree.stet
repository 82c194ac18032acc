// Which slots are below a node.
part of max_tree

spec fn MaxTree.are_at_most(self, limit: Int, first: Int, end: Int) -> Bool {
  every node in first..end { @number_in(node - @width) <= limit }
}

spec fn first_leaf(width: Int, node: Int) -> Int {
  decreases width - node

  if 1 <= node < width { first_leaf(width, 2 * node) } else { node }
}

spec fn end_of_leaves(width: Int, node: Int) -> Int {
  decreases width - node

  if 1 <= node < width { end_of_leaves(width, 2 * node + 1) } else { node + 1 }
}

proof fn left_children(width: Size, node: Int, levels: Int) {
  require 1 <= node < 2 * width, 0 <= levels <= u64(node).trailing_zeros()

  claim 1 <= node >> levels <= node and first_leaf(width, node >> levels) == first_leaf(width, node)

  if levels > 0 {
    left_children(width, node, levels - 1)
    one_level_up(u64(node), levels)
  }
}

proof fn one_level_up(node: u64, levels: Int) {
  require node > 0, 1 <= levels <= node.trailing_zeros()

  claim node >> (levels - 1) == 2 * (node >> levels)
}

proof fn powers_of_two(a: Size, b: Int) {
  require 1 <= b <= 2 * a

  claim if b <= a {
    (2 * b).is_power_of_two() == b.is_power_of_two() and not (2 * b + 1).is_power_of_two()
  }

  claim if a.is_power_of_two() and b > a { b.is_power_of_two() == (b == 2 * a) }
}

proof fn next_subtree(width: Size, node: Int) {
  require width.is_power_of_two(), 1 <= node < 2 * width
  decreases width - node

  claim end_of_leaves(width, node)
    == if (node + 1).is_power_of_two() { 2 * width } else { first_leaf(width, node + 1) }
  claim first_leaf(width, node) < end_of_leaves(width, node)
  claim node + 1 < 2 * width or (node + 1).is_power_of_two()
  claim node % 2 == 1 or not (node + 1).is_power_of_two()

  powers_of_two(width, node + 1)
  if node < width {
    next_subtree(width, 2 * node)
    next_subtree(width, 2 * node + 1)
  }
}

proof fn covers_its_leaves(tree: MaxTree, node: Int, limit: Int) {
  require 1 <= node < 2 * tree.width
  decreases tree.width - node

  claim if tree.nodes[node] <= limit {
    tree.are_at_most(limit, first_leaf(tree.width, node), end_of_leaves(tree.width, node))
  }

  if node < tree.width {
    covers_its_leaves(tree, 2 * node, limit)
    covers_its_leaves(tree, 2 * node + 1, limit)
    next_subtree(tree.width, 2 * node)
  }
}
