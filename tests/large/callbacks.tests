// Designs with many registrations, or with many calls that a few apply to.

import archcheck { CallTree, Design, Report, Totals, call, callback, check, helper }
import ./helpers { bare_layers, ring, round_the_ring }

// Each handler may have been registered by any of the registrants.
fn shared_handlers(count: Int) -> Totals {
  var design = bare_layers(20)
  design.callbacks = List.filled_by(count, at => callback("*.on_*", "layer{at % 20}.f{at}", "bus"))
  check(design, [call("bus", List.filled_by(count, at => call("layer{at % 20}.on_{at}")))]).totals
}

// Each handler has a registrant of its own.
fn own_handlers(count: Int) -> Totals {
  var design = bare_layers(4)
  design.callbacks = List.filled_by(count, at => callback("*.on_{at}", "layer0.f{at}", "bus"))
  check(design, [call("bus", List.filled_by(count, at => call("layer1.on_{at}")))]).totals
}

// Each helper in a chain is a dispatcher, and runs the same callback.
fn deep_dispatchers(count: Int) -> Totals {
  var design = bare_layers(4), tree = call("layer1.f")
  design.rules.push(helper("util.*"))
  design.callbacks = [callback("layer1.f", "layer2.f", "util.*")]
  for at in 0..count { tree = call("util.f{at}", [call("layer1.f"), tree]) }
  check(design, [call("layer1.g", [tree])]).totals
}

// A helper runs one handler over and over, and only the last of its many registrations applies.
fn busy_dispatcher(count: Int) -> Totals {
  var design = bare_layers(4)
  design.rules.push(helper("util.*"))
  design.callbacks = List.filled_by(count, at => callback("layer1.f", "layer0.f", "*.emit{at}"))
  tree = call("layer1.g", [call("util.emit{count - 1}", [call("layer1.f")])])
  check(design, List.filled(count, tree)).totals
}

// 300 functions hand work of any name to a pool.
fn with_pool(count: Int, jobs: [CallTree]) -> Report {
  callbacks = List.filled_by(300, at => callback("*", "m{at % count}.submit{at}", "util.pool"))
  check(Design { ..ring(count), callbacks }, round_the_ring(count) + jobs)
}

const job = call("m0.submit0", [call("util.pool", [call("m1.job")])])

fn idle_pool(count: Int) -> Totals { with_pool(count, []).totals }

fn busy_pool(count: Int) -> Totals { with_pool(count, [job]).totals }

// Each of these is spelled differently, and matches every function of the ring.
fn nth_wide_pattern(at: Int) -> Text {
  "*".repeat(at / 50) + "m" + "*".repeat(1 + at / 10 % 5) + "." + "*".repeat(1 + at % 10)
}

fn unlike_patterns(count: Int) -> Totals {
  registered(count, List.filled_by(300, at => (nth_wide_pattern(at), "util.pool")))
}

fn unlike_dispatchers(count: Int) -> Totals {
  registered(count, List.filled_by(300, at => ("*", "util.pool{at}")))
}

fn wide_dispatchers(count: Int) -> Totals {
  registered(count, List.filled_by(300, at => ("m1.job", nth_wide_pattern(at))))
}

// Some functions have a registration of their own too, so that few have just the same ones.
fn wide_and_narrow(count: Int) -> Totals {
  registered(count, List.filled_by(300 + 10 * count, at => {
    if at < 10 * count { ("m{at / 10}.f{at % 10}", "util.emit") } else { ("*", "util.pool") }
  }))
}

// Checks the ring and one job, with a registration for each pattern and its `called_by`.
fn registered(count: Int, patterns: [(Text, Text)]) -> Totals {
  callbacks = patterns.map(((pattern, called_by)) => callback(pattern, "m0.submit0", called_by))
  check(Design { ..ring(count), callbacks }, round_the_ring(count) + [job]).totals
}

test "each of 20,000 helpers in a chain may dispatch a callback" {
  expect deep_dispatchers(20_000) == Totals { internal: 20_000, forbidden: 20_001 }
}

test "700 functions may register the same handlers" {
  expect shared_handlers(700) == Totals { forbidden: 700 }
}

test "a pool's registrants answer only for the calls that go through it" {
  set_time_limit(120s)
  expect idle_pool(500) == Totals { permitted: 100_000 }

  report = with_pool(500, [job])
  expect report.totals == Totals { internal: 1, permitted: 100_000, forbidden: 1 }
  expect report.forbidden.flat_map(link => link.calls.map(seen => (seen.caller, seen.target)))
    == [("m2.submit2", "m1.job")]
}
