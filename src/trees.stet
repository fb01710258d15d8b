// Recorded call trees, and the flat form in which the rest of the package reads them.

pub type Times = Int where it >= 1

// A function, and the calls that it made. The root is where the recording began, and isn't a call.
pub data CallTree {
  function: Text,
  calls: List<CallTree> = [],
  // How often the parent made this call in all, as a profiler gives it. The parent's own count
  // doesn't multiply it.
  times: Times = 1,
}

pub spec fn call_count(tree: CallTree) -> Int {
  claim result >= 0

  tree.calls.sum(call => call.times + call_count(call))
}

// One node of a tree, with its parent's position. The root is its own parent.
pub data Frame { node: read CallTree, parent: Size }

// Lists a tree's nodes, each after its parent. It doesn't recurse, so a tree may have any depth.
pub fn flatten(tree: CallTree) -> List<Frame> {
  claim result.size > 0 and result[1..].sum(frame => frame.node.times) == call_count(tree)
  claim every at in 1..result.size { result[at].parent < at }
  claim identical(result[0].node, tree)
  claim every frame in result[1..] {
    any call in result[frame.parent].node.calls { identical(call, frame.node) }
  }

  var frames: List<Frame> = [Frame { node: tree, parent: 0 }]
  var parent = 0
  while parent < frames.size {
    // Each call is either listed, or below a frame whose children haven't been listed yet.
    invariant frames[1..].sum(frame => frame.node.times)
        + frames[parent..].sum(frame => call_count(frame.node))
      == call_count(tree)

    node = frames[parent].node
    children = node.calls.map(call => Frame { node: call, parent })
    prove children.sum(frame => frame.node.times) == node.calls.sum(call => call.times)
    prove call_count(node)
      == node.calls.sum(call => call.times) + node.calls.sum(call => call_count(call))
    frames.extend(children)
    parent += 1
  }

  frames
}
