// Apps of many modules, whose permissions are given to the whole app. test/budgets.sh measures
// them.

import archcheck {
  CallTree, Design, Move, Permission, Report, Totals, allow, assign, call, check, component, deny,
}

// Each module has a private part, which only it may call. `denied` says who else is denied it.
fn with_private_parts(count: Int, denied: fn(Int) -> Text) -> Report {
  var design = Design {
    components: [component("app")],
    rules: [assign("m0.*", "app/m0"), assign("m1.*", "app/m1"), assign("impl1.*", "app/m1/impl")],
    permissions: [allow("app", "app")],
  }

  for at in 0..count {
    (module, private) = ("app/m{at}", "app/m{at}/impl")
    design.components += [component(module), component(private)]
    design.permissions += [deny(denied(at), private), allow(module, private)]
  }

  check(design, [call("m0.f", [call("m1.f"), call("impl1.f")])])
}

fn denied_to_a_neighbor(count: Int) -> Totals {
  with_private_parts(count, at => "app/m{(at + count - 1) % count}").totals
}

fn denied_to_the_app(count: Int) -> Totals { with_private_parts(count, _ => "app").totals }

fn app_of(count: Int, permissions: [Permission]) -> Design {
  Design {
    components: [component("app")] + List.filled_by(count, at => component("app/m{at}")),
    rules: List.filled_by(count, at => assign("m{at}.*", "app/m{at}")),
    permissions,
  }
}

// Each module calls the next few.
fn calls_ahead(count: Int, steps: Int) -> List<CallTree> {
  List.filled_by(count, at => {
    call("m{at}.f", List.filled_by(steps, step => call("m{(at + step + 1) % count}.f")))
  })
}

fn allowed_to_a_neighbor(count: Int) -> Totals {
  permissions = List.filled_by(count, at => allow("app/m{at}", "app/m{(at + 1) % count}"))
  check(app_of(count, permissions), calls_ahead(count, 1)).totals
}

fn open_modules(count: Int) -> Design {
  app_of(count, List.filled_by(count, at => allow("app", "app/m{at}")))
}

fn allowed_to_the_app(count: Int) -> Totals {
  check(open_modules(count), calls_ahead(count, 1)).totals
}

// Each module calls 20 others, so that the links are many too. `permissions_of` is given its path.
fn busy_app(count: Int, permissions_of: fn(Text) -> List<Permission>) -> Totals {
  permissions = List.filled_by(count, at => "app/m{at}").flat_map(path => permissions_of(path))
  check(app_of(count, permissions), calls_ahead(count, 20)).totals
}

fn from_modules(count: Int) -> Totals { busy_app(count, path => [allow(path, "app")]) }

fn to_modules(count: Int) -> Totals { busy_app(count, path => [allow("app", path)]) }

fn both_ways(count: Int) -> Totals {
  busy_app(count, path => [allow(path, "app"), allow("app", path)])
}

fn allowed_and_denied(count: Int) -> Totals {
  busy_app(count, path => [allow(path, "app"), deny("app", path)])
}

test "each module may have a private part, which the rest of the app is denied" {
  set_time_limit(120s)
  report = with_private_parts(3000, _ => "app")
  expect report.totals == Totals { permitted: 1, forbidden: 1 }
  expect report.forbidden.map(link => link.reason) == [:denied([deny("app", "app/m1/impl")])]
  expect report.unseen == List.filled_by(3000, at => allow("app/m{at}", "app/m{at}/impl"))
  expect report.moves == [
    Move { function: "impl1.f", from: "app/m1/impl", to: "app", removes: 1 },
    Move { function: "m0.f", from: "app/m0", to: "app/m1", removes: 1 },
  ]
}

test "the app may be allowed to call each module" {
  set_time_limit(120s)
  report = check(open_modules(4000), calls_ahead(4000, 1))
  expect report.totals == Totals { permitted: 4000 } and report.unseen == []
}
