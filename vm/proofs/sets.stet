// What a set's nodes mean, for the claims about sets.

part of sets

// The bits that a node has for a chunk, if it's `depth` below its root.
spec fn bits_in(nodes: [Node], id: NodeId, wanted: Int, depth: Int) -> u64 {
  decreases id

  node = nodes.get(id) else return 0
  match node {
    :nothing => 0
    :leaf(chunk, bits) => if chunk == wanted { bits } else { 0 }
    :branch(even, odd) => {
      half = if has_bit(u64.wrap(wanted), depth) { odd } else { even }
      if half < id { bits_in(nodes, half, wanted, depth + 1) } else { 0 }
    }
  }
}

// The bits that combining two nodes should give for a chunk.
spec fn Combination.bits_of(
  self,
  nodes: [Node],
  a: NodeId,
  b: NodeId,
  chunk: Int,
  depth: Int,
) -> u64 {
  (in_a, in_b) = (bits_in(nodes, a, chunk, depth), bits_in(nodes, b, chunk, depth))
  if self is :union { in_a | in_b } else { in_a & ~in_b }
}

spec fn Job.gives(self, node: NodeId, nodes: [Node]) -> Bool {
  @a < nodes.size and @b < nodes.size and node < nodes.size and every chunk: Size {
    bits_in(nodes, node, chunk, @depth) == @how.bits_of(nodes, @a, @b, chunk, @depth)
  }
}

// Whether each set that there was has the same members.
pub spec fn Sets.keeps_all(self, before: Sets) -> Bool {
  @nodes.size >= before.nodes.size and every id: NodeId {
    every chunk: Int {
      every depth: Int {
        id >= before.nodes.size
          or bits_in(@nodes, id, chunk, depth) == bits_in(before.nodes, id, chunk, depth)
      }
    }
  }
}

proof fn new_node_changes_none(nodes: [Node], node: Node, id: NodeId, chunk: Int, depth: Int) {
  claim id >= nodes.size
    or bits_in(nodes + [node], id, chunk, depth) == bits_in(nodes, id, chunk, depth)
  decreases id

  if nodes.get(id) is some(:branch(even, odd)) {
    if even < id { new_node_changes_none(nodes, node, even, chunk, depth + 1) }
    if odd < id { new_node_changes_none(nodes, node, odd, chunk, depth + 1) }
  }
}
