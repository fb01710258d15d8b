// Recorded call trees, and the flat form in which the rest of the package reads them.

pub type Times = Int where it >= 1

// A function, and the calls that it made. The root is where the recording began, and isn't a call.
pub data CallTree {
  function: Text,
  calls: List<CallTree> = [],
  // How often the parent made this call in all, as a profiler gives it. The parent's own count
  // doesn't multiply it.
  times: Times = 1,
}

pub spec fn call_count(tree: CallTree) -> Int {
  claim result >= 0

  tree.calls.sum(call => call.times + call_count(call))
}

// A node of a tree, with the nodes above it, from the root down to its parent.
pub spec data Call { stack: List<CallTree>, node: CallTree }

// Every node of a tree but its root, given the nodes above that root.
pub spec fn calls_in(tree: CallTree, above: [CallTree]) -> [Call] {
  stack = above + [tree]
  tree.calls.flat_map(node => [Call { stack, node }] + calls_in(node, stack))
}

pub spec fn all_calls(trees: [CallTree]) -> [Call] { trees.flat_map(tree => calls_in(tree, [])) }

// One node of a tree, with its parent's position. The root is its own parent.
pub data Frame { node: read CallTree, parent: Size, stack: ProofOnly<List<CallTree>> }

pub spec fn Frame.call(self) -> Call { Call { stack: @stack, node: @node } }

spec fn Frame.calls_below(self) -> [Call] { calls_in(@node, @stack) }

// Whether each frame's stack is its parent's, and then its parent.
pub spec fn are_stacked(frames: [Frame]) -> Bool {
  frames.size > 0 and frames[0].stack.size == 0 and every at in 1..frames.size {
    parent = frames[at].parent
    parent < at and identical(frames[at].stack, frames[parent].stack + [frames[parent].node])
  }
}

// Lists a tree's nodes, each after its parent. It doesn't recurse, so a tree may have any depth.
pub fn flatten(tree: CallTree) -> List<Frame> {
  claim result.size > 0 and result[1..].sum(frame => frame.node.times) == call_count(tree)
  claim every at in 1..result.size { result[at].parent < at }
  claim are_stacked(result)
  claim is_permutation(result[1..].map(frame => frame.call()), calls_in(tree, []))
  claim identical(result[0].node, tree)
  claim every frame in result[1..] {
    any call in result[frame.parent].node.calls { identical(call, frame.node) }
  }

  var frames: List<Frame> = [Frame { node: tree, parent: 0, stack: proof_only([]) }]
  var parent = 0
  while parent < frames.size {
    // Each call is either listed, or below a frame whose children haven't been listed yet.
    invariant frames[1..].sum(frame => frame.node.times)
        + frames[parent..].sum(frame => call_count(frame.node))
      == call_count(tree)
    invariant are_stacked(frames)
    invariant is_permutation(
      frames[1..].map(frame => frame.call())
        + frames[parent..].flat_map(frame => frame.calls_below()),
      calls_in(tree, []),
    )

    node = frames[parent].node
    stack: ProofOnly<List<CallTree>> = proof_only(frames[parent].stack + [node])
    children = node.calls.map(call => Frame { node: call, parent, stack })
    proof level_by_level(node.calls, children, stack)
    prove is_permutation(
      frames[parent].calls_below(),
      children.map(frame => frame.call()) + children.flat_map(frame => frame.calls_below()),
    )
    prove children.sum(frame => frame.node.times) == node.calls.sum(call => call.times)
    prove call_count(node)
      == node.calls.sum(call => call.times) + node.calls.sum(call => call_count(call))
    spec before = frames
    frames.extend(children)
    prove identical(
      frames[1..].map(frame => frame.call()),
      before[1..].map(frame => frame.call()) + children.map(frame => frame.call()),
    )
    prove identical(
      before[parent..].flat_map(frame => frame.calls_below()),
      before[parent].calls_below() + before[parent + 1..].flat_map(frame => frame.calls_below()),
    )
    prove identical(frames[parent + 1..], before[parent + 1..] + children)
    prove identical(
      frames[parent + 1..].flat_map(frame => frame.calls_below()),
      before[parent + 1..].flat_map(frame => frame.calls_below())
        + children.flat_map(frame => frame.calls_below()),
    )
    parent += 1
  }

  frames
}

// Listing all the children before any of their descendants only changes the order.
proof fn level_by_level(nodes: [CallTree], frames: [Frame], stack: [CallTree]) {
  require frames.size == nodes.size
  require every at, frame in frames {
    identical(frame.node, nodes[at]) and identical(frame.stack, stack)
  }

  claim is_permutation(
    nodes.flat_map(node => [Call { stack, node }] + calls_in(node, stack)),
    frames.map(frame => frame.call()) + frames.flat_map(frame => frame.calls_below()),
  )

  if nodes.size > 0 {
    level_by_level(nodes[..nodes.size - 1], frames[..nodes.size - 1], stack)
  }
}
