// Designs and recordings that are large in one way or another.

import archcheck { CallTree, Design, Totals, allow, assign, call, callback, check, component }

fn layers(count: Int) -> Design {
  Design {
    components: List.filled_by(count, at => component("layer{at}")),
    rules: List.filled_by(count, at => assign("layer{at}.*", "layer{at}")),
  }
}

// Each layer may call every layer below it, and does.
fn dense_links(count: Int) -> Totals {
  var design = layers(count), trees = List<CallTree>()
  for from in 0..count {
    design.permissions += List.filled_by(from, to => allow("layer{from}", "layer{to}"))
    trees.push(call("layer{from}.f", List.filled_by(from, to => call("layer{to}.f"))))
  }

  check(design, trees).totals
}

// Each handler may have been registered by any of the registrants.
fn shared_handlers(count: Int) -> Totals {
  var design = layers(20)
  design.callbacks = List.filled_by(count, at => callback("*.on_*", "layer{at % 20}.f{at}", "bus"))
  check(design, [call("bus", List.filled_by(count, at => call("layer{at % 20}.on_{at}")))]).totals
}

test "300 layers may each call every layer below" {
  expect dense_links(300) == Totals { permitted: 44_850 }
}

test "700 functions may register the same handlers" {
  expect shared_handlers(700) == Totals { forbidden: 700 }
}
