import ../archcheck { call }

test "each node is listed once, with its parent" {
  tree = call("a", [call("b", [call("d")]), call("c", [call("a")])])
  expect flatten(tree).map(frame => "{frame.node.function}{frame.parent}")
    == ["a0", "b0", "c0", "d1", "a2"]
}

test "a runaway recursion's tree doesn't overflow the stack" {
  var tree = call("f")
  for _ in 0..200_000 { tree = call("f", [tree]) }
  expect flatten(tree).size == 200_001
}
