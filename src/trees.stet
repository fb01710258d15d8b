// Recorded call trees, and the flat form in which the rest of the package reads them.

part proofs/trees

pub type Times = Int where it >= 1

// A function, and the calls that it made. The root is where the recording began, and isn't a call.
pub data CallTree {
  function: Text,
  calls: List<CallTree> = [],
  // How often the parent made this call in all, as a profiler gives it. The parent's own count
  // doesn't multiply it.
  times: Times = 1,
}

pub spec fn call_count(tree: CallTree) -> Int {
  claim result >= 0

  tree.calls.sum(call => call.times + call_count(call))
}

// A node of a tree, with the nodes above it, from the root down to its parent.
pub spec data Call { stack: List<CallTree>, node: CallTree }

// Every node of a tree but its root, given the nodes above that root.
pub spec fn calls_in(tree: CallTree, above: [CallTree]) -> [Call] {
  stack = above + [tree]
  tree.calls.flat_map(node => [Call { stack, node }] + calls_in(node, stack))
}

pub spec fn all_calls(trees: [CallTree]) -> [Call] { trees.flat_map(tree => calls_in(tree, [])) }

// One node of a tree, with its parent's position. The root is its own parent.
pub data Frame { node: read CallTree, parent: Size, stack: ProofOnly<List<CallTree>> }

pub spec fn Frame.call(self) -> Call { Call { stack: @stack, node: @node } }

// Whether each frame's stack is its parent's, and then its parent.
pub spec fn are_stacked(frames: [Frame]) -> Bool {
  frames.size > 0 and frames[0].stack.size == 0 and every at in 1..frames.size {
    parent = frames[at].parent
    parent < at and identical(frames[at].stack, frames[parent].stack + [frames[parent].node])
  }
}

// Lists a tree's nodes, each after its parent. It doesn't recurse, so a tree may have any depth.
pub fn flatten(tree: CallTree) -> List<Frame> {
  claim result.size > 0 and result[1..].sum(frame => frame.node.times) == call_count(tree)
  claim every at in 1..result.size { result[at].parent < at }
  claim are_stacked(result)
  claim is_permutation(result[1..].map(frame => frame.call()), calls_in(tree, []))
  claim identical(result[0].node, tree)
  claim every frame in result[1..] {
    any call in result[frame.parent].node.calls { identical(call, frame.node) }
  }

  var frames: List<Frame> = [Frame { node: tree, parent: 0, stack: proof_only([]) }]
  var parent = 0
  while parent < frames.size {
    // Each call is either listed, or below a frame whose children haven't been listed yet.
    invariant is_listed_up_to(parent, frames, tree)

    node = frames[parent].node
    stack: ProofOnly<List<CallTree>> = proof_only(frames[parent].stack + [node])
    children = node.calls.map(call => Frame { node: call, parent, stack })
    proof one_more_parent(parent, frames, children, tree)
    frames.extend(children)
    parent += 1
  }

  frames
}
