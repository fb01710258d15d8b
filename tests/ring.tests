// A ring of components with 200 functions each, and other ways to write its design, which
// test/budgets.sh measures.

import archcheck {
  CallTree, Design, Report, Totals, allow, assign, call, callback, check, component, helper,
}

fn ring(count: Int) -> Design {
  Design {
    components: List.filled_by(count, at => component("m{at}")),
    rules: [helper("util.*")] + List.filled_by(count, at => assign("m{at}.*", "m{at}")),
    permissions: List.filled_by(count, at => allow("m{at}", "m{(at + 1) % count}")),
  }
}

// Each function calls the one of the same name in the next component.
fn round_the_ring(count: Int) -> List<CallTree> {
  List.filled_by(200 * count, at => {
    (from, function) = (at / 200, at % 200)
    call("m{from}.f{function}", [call("m{(from + 1) % count}.f{function}")])
  })
}

fn plain_ring(count: Int) -> Totals { check(ring(count), round_the_ring(count)).totals }

// 300 functions hand work of any name to a pool.
fn with_pool(count: Int, jobs: [CallTree]) -> Report {
  callbacks = List.filled_by(300, at => callback("*", "m{at % count}.submit{at}", "util.pool"))
  check(Design { ..ring(count), callbacks }, round_the_ring(count) + jobs)
}

const job = call("m0.submit0", [call("util.pool", [call("m1.job")])])

fn idle_pool(count: Int) -> Totals { with_pool(count, []).totals }

fn busy_pool(count: Int) -> Totals { with_pool(count, [job]).totals }

// Each of these is spelled differently, and matches every function of the ring.
fn nth_wide_pattern(at: Int) -> Text {
  "*".repeat(at / 50) + "m" + "*".repeat(1 + at / 10 % 5) + "." + "*".repeat(1 + at % 10)
}

fn unlike_patterns(count: Int) -> Totals {
  registered(count, List.filled_by(300, at => (nth_wide_pattern(at), "util.pool")))
}

fn unlike_dispatchers(count: Int) -> Totals {
  registered(count, List.filled_by(300, at => ("*", "util.pool{at}")))
}

fn wide_dispatchers(count: Int) -> Totals {
  registered(count, List.filled_by(300, at => ("m1.job", nth_wide_pattern(at))))
}

// Some functions have a registration of their own too, so that few have just the same ones.
fn wide_and_narrow(count: Int) -> Totals {
  registered(count, List.filled_by(300 + 10 * count, at => {
    if at < 10 * count { ("m{at / 10}.f{at % 10}", "util.emit") } else { ("*", "util.pool") }
  }))
}

// Checks the ring and one job, with a registration for each pattern and its `called_by`.
fn registered(count: Int, patterns: [(Text, Text)]) -> Totals {
  callbacks = patterns.map(((pattern, called_by)) => callback(pattern, "m0.submit0", called_by))
  check(Design { ..ring(count), callbacks }, round_the_ring(count) + [job]).totals
}

fn with_entry_points(count: Int, endings: [Text]) -> Totals {
  var design = ring(count)
  for edit entered in design.components {
    entered.entry_points = endings.map(ending => "{entered.path}.{ending}")
  }

  check(design, round_the_ring(count)).totals
}

// These two admit the same functions, which are half of each component's.
fn wildcard_entry_points(count: Int) -> Totals { with_entry_points(count, ["f?", "f??"]) }

fn exact_entry_points(count: Int) -> Totals {
  with_entry_points(count, List.filled_by(100, at => "f{at}"))
}

// Each function has a rule of its own, as a linker's map would give them.
fn linked_ring(count: Int) -> Design {
  rules = List.filled_by(200 * count, at => assign("m{at / 200}.f{at % 200}", "m{at / 200}"))
  Design { ..ring(count), rules: [helper("util.*")] + rules }
}

fn exact_rules(count: Int) -> Totals { check(linked_ring(count), round_the_ring(count)).totals }

test "entry points and rules may be listed by their exact names" {
  set_time_limit(120s)
  expect exact_entry_points(500) == Totals { permitted: 50_000, forbidden: 50_000 }
  expect wildcard_entry_points(5) == exact_entry_points(5)
  expect exact_rules(500) == Totals { permitted: 100_000 }
}

test "a pool's registrants answer only for the calls that go through it" {
  set_time_limit(120s)
  expect idle_pool(500) == Totals { permitted: 100_000 }

  report = with_pool(500, [job])
  expect report.totals == Totals { internal: 1, permitted: 100_000, forbidden: 1 }
  expect report.forbidden.flat_map(link => link.calls.map(seen => (seen.caller, seen.target)))
    == [("m2.submit2", "m1.job")]
}
