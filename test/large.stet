// Checks a recording of a large program: 500 layers of 200 functions, and 4 million calls. Every
// function takes part in a violation, which is the worst case for the search for moves.

import archcheck { CallTree, Checker, Design, Totals, allow, assign, call, component, helper }

const layer_count = 500
const functions_per_layer = 200
const rounds = 10

fn layered_design() -> Design {
  var design = Design { components: [], rules: [helper("util.*")] }
  for layer in 0..layer_count {
    design.components.push(component("layer{layer}", ["layer{layer}.f*"]))
    design.rules.push(assign("layer{layer}.*", "layer{layer}"))
    design.permissions.push(allow("layer{layer}", "layer{(layer + 1) % layer_count}"))
  }

  design
}

fn name(layer: Int, function: Int) -> Text {
  "layer{layer % layer_count}.f{function % functions_per_layer}"
}

// A function calls its neighbor and the next layer, and skips a layer by way of a helper.
fn tree_of(layer: Int, function: Int) -> CallTree {
  call(name(layer, function), [
    call(name(layer, function + 1)),
    call(name(layer + 1, function)),
    call("util.retry", [call(name(layer + 2, function))]),
  ])
}

pub fn recorded(repeats: Int) -> Checker {
  var checker = Checker(layered_design())
  for _ in 0..repeats {
    for layer in 0..layer_count {
      for function in 0..functions_per_layer { checker.record(tree_of(layer, function)) }
    }
  }

  checker
}

fn main() -> u8 {
  report = recorded(rounds).report()
  Console.print("{report.totals}, in {report.forbidden.size} forbidden links")

  trees = rounds * layer_count * functions_per_layer
  expected = Totals { internal: 2 * trees, permitted: trees, forbidden: trees }
  if report.totals == expected and report.forbidden.size == layer_count { 0 } else { 1 }
}
