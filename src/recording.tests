import ../archcheck { call, helper }

const two_helpers = Design { components: [], rules: [helper("retry"), helper("each")] }

fn routes_in(trees: [CallTree]) -> List<Text> {
  var recording = Recording(two_helpers)
  for tree in trees { recording.add(tree) }

  names = recording.functions().map(function => function.name)
  recording.traffic().map(traffic => {
    Traffic { route, count, .. } = traffic
    via = if route.helper is some(id) { " via {names[id]}" } else { "" }
    "{count} {names[route.caller]}>{names[route.target]}{via}"
  })
}

test "a call is attributed through any number of helpers" {
  tree = call("a", [call("retry", [call("each", [call("b", [call("c")])]), call("d")])])
  expect routes_in([tree])
    == ["1 a>retry", "1 a>each via retry", "1 a>d via retry", "1 a>b via retry", "1 b>c"]
}

test "a shared helper doesn't mix up its callers" {
  trees = [call("a", [call("retry", [call("x")])]), call("b", [call("retry", [call("y")])])]
  expect routes_in(trees) == ["1 a>retry", "1 a>x via retry", "1 b>retry", "1 b>y via retry"]
}

test "counts add up across trees, and aren't multiplied by their parents'" {
  tree = call("a", [call("b", [call("c", times: 5)], times: 3)], times: 100)
  expect routes_in([tree, call("lonely"), tree]) == ["6 a>b", "10 b>c"]
}

test "a tree that would overflow the total is refused whole" {
  var recording = Recording(two_helpers)
  recording.add(call("a", [call("b", times: Int.max_value() - 1)]))
  expect recording.add(call("a", [call("b"), call("c")])) fails TooManyCalls {}
  expect recording.functions().size == 2

  recording.add(call("a", [call("b")]))
  expect recording.total == Int.max_value()
}
