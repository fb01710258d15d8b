// Why flattening a tree lists each of its calls once.

part of trees

spec fn Frame.calls_below(self) -> [Call] { calls_in(@node, @stack) }

// Whether the frames, and the calls below those from `parent` on, are just the tree's calls.
spec fn is_listed_up_to(parent: Int, frames: [Frame], tree: CallTree) -> Bool {
  are_stacked(frames)
    and 0 <= parent <= frames.size
    and frames[1..].sum(frame => frame.node.times)
        + frames[parent..].sum(frame => call_count(frame.node))
      == call_count(tree)
    and is_permutation(
      frames[1..].map(frame => frame.call())
        + frames[parent..].flat_map(frame => frame.calls_below()),
      calls_in(tree, []),
    )
}

proof fn one_more_parent(parent: Size, before: [Frame], children: [Frame], tree: CallTree) {
  require parent < before.size, is_listed_up_to(parent, before, tree)

  spec node = before[parent].node
  spec stack = before[parent].stack + [node]

  require children.size == node.calls.size and every at, child in children {
    identical(child.node, node.calls[at])
      and child.parent == parent
      and identical(child.stack, stack)
  }

  claim is_listed_up_to(parent + 1, before + children, tree)

  frames = before + children
  level_by_level(node.calls, children, stack)
  prove is_permutation(
    before[parent].calls_below(),
    children.map(frame => frame.call()) + children.flat_map(frame => frame.calls_below()),
  )
  prove children.sum(frame => frame.node.times) == node.calls.sum(call => call.times)
  prove call_count(node)
    == node.calls.sum(call => call.times) + node.calls.sum(call => call_count(call))
  prove identical(
    frames[1..].map(frame => frame.call()),
    before[1..].map(frame => frame.call()) + children.map(frame => frame.call()),
  )
  prove identical(
    before[parent..].flat_map(frame => frame.calls_below()),
    before[parent].calls_below() + before[parent + 1..].flat_map(frame => frame.calls_below()),
  )
  prove identical(frames[parent + 1..], before[parent + 1..] + children)
  prove identical(frames[1..], before[1..] + children)
  prove children.sum(frame => call_count(frame.node)) == node.calls.sum(call => call_count(call))
  prove before[parent..].sum(frame => call_count(frame.node))
    == call_count(node) + before[parent + 1..].sum(frame => call_count(frame.node))
  prove identical(
    frames[parent + 1..].flat_map(frame => frame.calls_below()),
    before[parent + 1..].flat_map(frame => frame.calls_below())
      + children.flat_map(frame => frame.calls_below()),
  )
}

// Listing all the children before any of their descendants only changes the order.
proof fn level_by_level(nodes: [CallTree], frames: [Frame], stack: [CallTree]) {
  require frames.size == nodes.size
  require every at, frame in frames {
    identical(frame.node, nodes[at]) and identical(frame.stack, stack)
  }

  claim is_permutation(
    nodes.flat_map(node => [Call { stack, node }] + calls_in(node, stack)),
    frames.map(frame => frame.call()) + frames.flat_map(frame => frame.calls_below()),
  )

  if nodes.size > 0 {
    level_by_level(nodes[..nodes.size - 1], frames[..nodes.size - 1], stack)
  }
}
