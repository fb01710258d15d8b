// Designs and recordings that are large in one way or another. test/growth.sh measures each.

import archcheck {
  Baseline, CallTree, Design, Entry, take_baseline, Totals, allow, assign, call, callback, check,
  component, exact, helper,
}

fn layers(count: Int) -> Design {
  Design {
    components: List.filled_by(count, at => component("layer{at}")),
    rules: List.filled_by(count, at => assign("layer{at}.*", "layer{at}")),
  }
}

fn repeated_trees(count: Int) -> Totals {
  check(layers(4), List.filled(count, call("layer0.f", [call("layer1.f")]))).totals
}

fn deep_helpers(count: Int) -> Totals {
  var design = layers(4), tree = call("layer1.f")
  design.rules.push(helper("util.*"))
  for at in 0..count { tree = call("util.f{at}", [tree]) }
  check(design, [call("layer0.f", [tree])]).totals
}

fn one_busy_caller(count: Int) -> Totals {
  check(layers(4), [call("layer0.f", List.filled_by(count, at => call("layer1.f{at}")))]).totals
}

fn one_busy_target(count: Int) -> Totals {
  check(layers(4), List.filled_by(count, at => call("layer0.f{at}", [call("layer1.f")]))).totals
}

// Each layer calls the next, which it may, and goes round its entry point.
fn chained_layers(count: Int) -> Totals {
  var design = layers(count), trees = List<CallTree>()
  for at in 1..count {
    design.components[at].entry_points = ["*.open"]
    design.permissions.push(allow("layer{at - 1}", "layer{at}"))
    trees.push(call("layer{at - 1}.open", [call("layer{at}.open"), call("layer{at}.f")]))
  }

  check(design, trees).totals
}

// Each layer may call every layer below it, and does.
fn dense_links(count: Int) -> Totals {
  var design = layers(count), trees = List<CallTree>()
  for from in 0..count {
    design.permissions += List.filled_by(from, to => allow("layer{from}", "layer{to}"))
    trees.push(call("layer{from}.f", List.filled_by(from, to => call("layer{to}.f"))))
  }

  check(design, trees).totals
}

// Each handler may have been registered by any of the registrants.
fn shared_handlers(count: Int) -> Totals {
  var design = layers(20)
  design.callbacks = List.filled_by(count, at => callback("*.on_*", "layer{at % 20}.f{at}", "bus"))
  check(design, [call("bus", List.filled_by(count, at => call("layer{at % 20}.on_{at}")))]).totals
}

// Each handler has a registrant of its own.
fn own_handlers(count: Int) -> Totals {
  var design = layers(4)
  design.callbacks = List.filled_by(count, at => callback("*.on_{at}", "layer0.f{at}", "bus"))
  check(design, [call("bus", List.filled_by(count, at => call("layer1.on_{at}")))]).totals
}

// Each helper in a chain is a dispatcher, and runs the same callback.
fn deep_dispatchers(count: Int) -> Totals {
  var design = layers(4), tree = call("layer1.f")
  design.rules.push(helper("util.*"))
  design.callbacks = [callback("layer1.f", "layer2.f", "util.*")]
  for at in 0..count { tree = call("util.f{at}", [call("layer1.f"), tree]) }
  check(design, [call("layer1.g", [tree])]).totals
}

// A helper runs one handler over and over, and only the last of its many registrations applies.
fn busy_dispatcher(count: Int) -> Totals {
  var design = layers(4)
  design.rules.push(helper("util.*"))
  design.callbacks = List.filled_by(count, at => callback("layer1.f", "layer0.f", "*.emit{at}"))
  tree = call("layer1.g", [call("util.emit{count - 1}", [call("layer1.f")])])
  check(design, List.filled(count, tree)).totals
}

// Every layer has the same entry point pattern, and may call every layer below it.
fn shared_entry_points(count: Int) -> Totals {
  var design = layers(count), trees = List<CallTree>()
  for from in 1..count {
    design.components[from].entry_points = ["*.open"]
    design.permissions += List.filled_by(from, to => allow("layer{from}", "layer{to}"))
    trees.push(call("layer{from - 1}.open", [call("layer{from}.open")]))
  }

  check(design, trees).totals
}

// Every part of `a` may call every part of `b`, and does, and the allows from `a` itself are
// unused. So each caller's allow for all of `b` has to stay, and the rest are listed as spare.
fn spare_links(count: Int) -> Int {
  callers = List.filled_by(count, at => "a/{at}")
  targets = List.filled_by(count, at => "b/{at}") + ["b"]
  spare_between(["a"] + callers, targets, callers)
}

// The same, with each part inside the last, so that many allows cover each link.
fn nested_spare_links(count: Int) -> Int {
  callers = List.filled_by(count, at => "a" + "/x".repeat(count - at))
  targets = List.filled_by(count, at => "b" + "/x".repeat(count - at)) + ["b"]
  spare_between(callers + ["a"], targets, callers)
}

fn spare_between(sources: [Text], targets: [Text], callers: [Text]) -> Int {
  design = Design {
    components: (sources + targets).map(path => component(path)),
    rules: (sources + targets).map(path => assign("{path}.f", path)),
    permissions: sources.flat_map(from => targets.map(to => allow(from, to))),
  }

  trees = callers.map(from => call("{from}.f", targets.map(to => call("{to}.f"))))
  check(design, trees).spare.size
}

// Goes through the whole routine with every other entry taken, and as many that are stale.
fn half_accepted(design: Design, trees: [CallTree]) -> Int {
  taken = take_baseline(design, trees).entries()
  entries = taken.chunks(2)
    .list()
    .flat_map(pair => [pair[0], Entry { ..pair[0], target: "{pair[0].target}.old" }])
  baseline = Baseline.parse("{Baseline(entries)}")
  found = check(design, trees, against: baseline).comparison else panic("a baseline was given")
  baseline.tightened(found).entries().size
}

fn many_entries(count: Int) -> Int {
  half_accepted(layers(4), List.filled_by(count, at => call("layer0.f{at}", [call("layer1.f")])))
}

// Every registrant is at fault for every handler, and has a move, since it makes a call of its own.
fn registrants_at_fault(count: Int) -> Int {
  var design = layers(4)
  design.callbacks = List.filled_by(count, at => callback("*.on_*", "layer0.f{at}", "bus"))
  own = List.filled_by(count, at => call("layer0.f{at}", [call("layer2.f")]))
  half_accepted(design, own + [call("bus", List.filled_by(count, at => call("layer1.on_{at}")))])
}

// A name that has to be escaped, and isn't ASCII.
fn pasted(kind: Str, at: Int) -> Text { "(*{kind}).é?\\{at}" }

// Every pattern is an exact name, in each place where one can go. Each handler is an entry point,
// and is run by a helper of its own.
fn exact_names(count: Int) -> Int {
  var design = Design { components: [component("ui"), component("db")], rules: [] }
  var trees = List<CallTree>()
  for at in 0..count {
    (start, emit, handler) = (pasted("start", at), pasted("emit", at), pasted("handler", at))
    design.rules += [assign(exact(start), "ui"), helper(exact(emit)), assign(exact(handler), "db")]
    design.components[1].entry_points.push(exact(handler))
    design.callbacks.push(callback(exact(handler), start, exact(emit)))
    trees.push(call(start, [call(emit, [call(handler)])]))
  }

  half_accepted(design, trees)
}

// Each of many dispatchers, which aren't helpers, may run work of any name.
fn exact_dispatchers(count: Int) -> Totals {
  var design = layers(4)
  design.callbacks =
    List.filled_by(count, at => callback("*", "layer0.f", exact(pasted("bus", at))))
  check(design, List.filled_by(count, at => call(pasted("bus", at), [call("layer1.f{at}")]))).totals
}

test "thousands of patterns may be exact names" {
  expect exact_names(2000) == 1000
  expect exact_dispatchers(2000) == Totals { forbidden: 2000 }
}

test "each of 20,000 helpers in a chain may dispatch a callback" {
  expect deep_dispatchers(20_000) == Totals { internal: 20_000, forbidden: 20_001 }
}

test "300 layers may each call every layer below" {
  expect dense_links(300) == Totals { permitted: 44_850 }
}

test "thousands of allows may be spare, side by side or nested" {
  expect spare_links(100) == 10_000
  expect nested_spare_links(40) == 40 * 41 - 1
}

test "700 functions may register the same handlers" {
  expect shared_handlers(700) == Totals { forbidden: 700 }
}
