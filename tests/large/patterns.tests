// Designs with many rules or entry points, with wildcards or as exact names.

import archcheck {
  CallTree, Design, Totals, allow, assign, call, callback, check, component, exact, helper,
}
import ./helpers { bare_layers, half_accepted, pasted, ring, round_the_ring }

// Each layer calls the next, which it may, and goes round its entry point.
fn chained_layers(count: Int) -> Totals {
  var design = bare_layers(count), trees = List<CallTree>()
  for at in 1..count {
    design.components[at].entry_points = ["*.open"]
    design.permissions.push(allow("layer{at - 1}", "layer{at}"))
    trees.push(call("layer{at - 1}.open", [call("layer{at}.open"), call("layer{at}.f")]))
  }

  check(design, trees).totals
}

// Every layer has the same entry point pattern, and may call every layer below it.
fn shared_entry_points(count: Int) -> Totals {
  var design = bare_layers(count), trees = List<CallTree>()
  for from in 1..count {
    design.components[from].entry_points = ["*.open"]
    design.permissions += List.filled_by(from, to => allow("layer{from}", "layer{to}"))
    trees.push(call("layer{from - 1}.open", [call("layer{from}.open")]))
  }

  check(design, trees).totals
}

// Every pattern is an exact name, in each place where one can go. Each handler is an entry point,
// and is run by a helper of its own.
fn exact_names(count: Int) -> Int {
  var design = Design { components: [component("ui"), component("db")], rules: [] }
  var trees = List<CallTree>()
  for at in 0..count {
    (start, emit, handler) = (pasted("start", at), pasted("emit", at), pasted("handler", at))
    design.rules += [assign(exact(start), "ui"), helper(exact(emit)), assign(exact(handler), "db")]
    design.components[1].entry_points.push(exact(handler))
    design.callbacks.push(callback(exact(handler), start, exact(emit)))
    trees.push(call(start, [call(emit, [call(handler)])]))
  }

  half_accepted(design, trees)
}

// Each of many dispatchers, which aren't helpers, may run work of any name.
fn exact_dispatchers(count: Int) -> Totals {
  var design = bare_layers(4)
  design.callbacks =
    List.filled_by(count, at => callback("*", "layer0.f", exact(pasted("bus", at))))
  check(design, List.filled_by(count, at => call(pasted("bus", at), [call("layer1.f{at}")]))).totals
}

fn with_entry_points(count: Int, endings: [Text]) -> Totals {
  var design = ring(count)
  for edit entered in design.components {
    entered.entry_points = endings.map(ending => "{entered.path}.{ending}")
  }

  check(design, round_the_ring(count)).totals
}

// These two admit the same functions, which are half of each component's.
fn wildcard_entry_points(count: Int) -> Totals { with_entry_points(count, ["f?", "f??"]) }

fn exact_entry_points(count: Int) -> Totals {
  with_entry_points(count, List.filled_by(100, at => "f{at}"))
}

// Each function has a rule of its own, as a linker's map would give them.
fn linked_ring(count: Int) -> Design {
  rules = List.filled_by(200 * count, at => assign("m{at / 200}.f{at % 200}", "m{at / 200}"))
  Design { ..ring(count), rules: [helper("util.*")] + rules }
}

fn exact_rules(count: Int) -> Totals { check(linked_ring(count), round_the_ring(count)).totals }

test "thousands of patterns may be exact names" {
  expect exact_names(2000) == 1000
  expect exact_dispatchers(2000) == Totals { forbidden: 2000 }
}

test "entry points and rules may be listed by their exact names" {
  set_time_limit(120s)
  expect exact_entry_points(500) == Totals { permitted: 50_000, forbidden: 50_000 }
  expect wildcard_entry_points(5) == exact_entry_points(5)
  expect exact_rules(500) == Totals { permitted: 100_000 }
}
