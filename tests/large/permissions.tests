// Designs with many permissions: between layers, spare, or given to the whole of an app.

import archcheck {
  CallTree, Design, Move, Permission, Report, Totals, allow, assign, call, check, component, deny,
}
import ./helpers { bare_layers }

// Each layer may call every layer below it, and does.
fn dense_links(count: Int) -> Totals {
  var design = bare_layers(count), trees = List<CallTree>()
  for from in 0..count {
    design.permissions += List.filled_by(from, to => allow("layer{from}", "layer{to}"))
    trees.push(call("layer{from}.f", List.filled_by(from, to => call("layer{to}.f"))))
  }

  check(design, trees).totals
}

// Every part of `a` may call every part of `b`, and does, and the allows from `a` itself are
// unused. So each caller's allow for all of `b` has to stay, and the rest are listed as spare.
fn spare_links(count: Int) -> Int {
  callers = List.filled_by(count, at => "a/{at}")
  targets = List.filled_by(count, at => "b/{at}") + ["b"]
  spare_between(["a"] + callers, targets, callers)
}

// The same, with each part inside the last, so that many allows cover each link.
fn nested_spare_links(count: Int) -> Int {
  callers = List.filled_by(count, at => "a" + "/x".repeat(count - at))
  targets = List.filled_by(count, at => "b" + "/x".repeat(count - at)) + ["b"]
  spare_between(callers + ["a"], targets, callers)
}

fn spare_between(sources: [Text], targets: [Text], callers: [Text]) -> Int {
  design = Design {
    components: (sources + targets).map(path => component(path)),
    rules: (sources + targets).map(path => assign("{path}.f", path)),
    permissions: sources.flat_map(from => targets.map(to => allow(from, to))),
  }

  trees = callers.map(from => call("{from}.f", targets.map(to => call("{to}.f"))))
  check(design, trees).spare.size
}

// Each module has a private part, which only it may call. `denied` says who else is denied it.
fn with_private_parts(count: Int, denied: fn(Int) -> Text) -> Report {
  var design = Design {
    components: [component("app")],
    rules: [assign("m0.*", "app/m0"), assign("m1.*", "app/m1"), assign("impl1.*", "app/m1/impl")],
    permissions: [allow("app", "app")],
  }

  for at in 0..count {
    (module, private) = ("app/m{at}", "app/m{at}/impl")
    design.components += [component(module), component(private)]
    design.permissions += [deny(denied(at), private), allow(module, private)]
  }

  check(design, [call("m0.f", [call("m1.f"), call("impl1.f")])])
}

fn denied_to_a_neighbor(count: Int) -> Totals {
  with_private_parts(count, at => "app/m{(at + count - 1) % count}").totals
}

fn denied_to_the_app(count: Int) -> Totals { with_private_parts(count, _ => "app").totals }

fn app_of(count: Int, permissions: [Permission]) -> Design {
  Design {
    components: [component("app")] + List.filled_by(count, at => component("app/m{at}")),
    rules: List.filled_by(count, at => assign("m{at}.*", "app/m{at}")),
    permissions,
  }
}

// Each module calls the next few.
fn calls_ahead(count: Int, steps: Int) -> List<CallTree> {
  List.filled_by(count, at => {
    call("m{at}.f", List.filled_by(steps, step => call("m{(at + step + 1) % count}.f")))
  })
}

fn allowed_to_a_neighbor(count: Int) -> Totals {
  permissions = List.filled_by(count, at => allow("app/m{at}", "app/m{(at + 1) % count}"))
  check(app_of(count, permissions), calls_ahead(count, 1)).totals
}

fn open_modules(count: Int) -> Design {
  app_of(count, List.filled_by(count, at => allow("app", "app/m{at}")))
}

fn allowed_to_the_app(count: Int) -> Totals {
  check(open_modules(count), calls_ahead(count, 1)).totals
}

// Each module calls 20 others, so that the links are many too. `permissions_of` is given its path.
fn busy_app(count: Int, permissions_of: fn(Text) -> List<Permission>) -> Totals {
  permissions = List.filled_by(count, at => "app/m{at}").flat_map(path => permissions_of(path))
  check(app_of(count, permissions), calls_ahead(count, 20)).totals
}

fn from_modules(count: Int) -> Totals { busy_app(count, path => [allow(path, "app")]) }

fn to_modules(count: Int) -> Totals { busy_app(count, path => [allow("app", path)]) }

fn both_ways(count: Int) -> Totals {
  busy_app(count, path => [allow(path, "app"), allow("app", path)])
}

fn allowed_and_denied(count: Int) -> Totals {
  busy_app(count, path => [allow(path, "app"), deny("app", path)])
}

test "300 layers may each call every layer below" {
  expect dense_links(300) == Totals { permitted: 44_850 }
}

test "thousands of allows may be spare, side by side or nested" {
  expect spare_links(100) == 10_000
  expect nested_spare_links(40) == 40 * 41 - 1
}

test "each module may have a private part, which the rest of the app is denied" {
  set_time_limit(120s)
  report = with_private_parts(3000, _ => "app")
  expect report.totals == Totals { permitted: 1, forbidden: 1 }
  expect report.forbidden.map(link => link.reason) == [:denied([deny("app", "app/m1/impl")])]
  expect report.unseen == List.filled_by(3000, at => allow("app/m{at}", "app/m{at}/impl"))
  expect report.moves == [
    Move { function: "impl1.f", from: "app/m1/impl", to: "app", removes: 1 },
    Move { function: "m0.f", from: "app/m0", to: "app/m1", removes: 1 },
  ]
}

test "the app may be allowed to call each module" {
  set_time_limit(120s)
  report = check(open_modules(4000), calls_ahead(4000, 1))
  expect report.totals == Totals { permitted: 4000 } and report.unseen == []
}
