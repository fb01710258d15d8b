// Callbacks that a helper dispatches, as a timer, a thread pool or an event loop does.

import archcheck {
  CallTree, Callback, Design, Evidence, Link, Move, Report, Totals, assign, call, callback, check,
  component,
}
import ./helpers { gated_design, layered_design }

fn report_with(callbacks: [Callback], tree: CallTree) -> Report {
  check(Design { ..layered_design, callbacks }, [tree])
}

fn calls_of(links: [Link]) -> List<Evidence> { links.flat_map(link => link.calls) }

const emitted = call("orders.place", [call("util.emit", [call("db.query", times: 3)])])

test "a registrant answers for a callback that a helper dispatches" {
  called_by = each("*.emit", "util.emit", "util.*")
  report = report_with([callback("db.query", "ui.start", called_by)], emitted)
  expect "{report}" == """
    4 calls: 1 internal, 0 permitted, 3 forbidden, 0 unassigned

    Forbidden links
      ui -> db: 3 calls, not declared
        ui.start -> db.query: 3 calls, called back by orders.place, through util.emit

    Unseen links
      ui -> orders

    Suggested moves (each on its own)
      db.query from db to orders removes 3 violations
      ui.start from ui to orders removes 3 violations
    """
}

const retried = call("orders.place", [
  call("util.retry", [
    call("db.query", times: 2),
    call("util.emit", [call("util.wrap", [call("db.query", times: 3)])]),
  ]),
])

test "the dispatcher may be any helper on the way, and only the calls below it are callbacks" {
  report = report_with([callback("db.query", "ui.start", "util.emit")], retried)
  expect report.totals == Totals { internal: 3, permitted: 2, forbidden: 3 }
  expect report.confirmed.map(link => "{link.from} -> {link.to}: {link.count}")
    == ["orders -> db: 2"]
  expect calls_of(report.forbidden) == [
    Evidence {
      caller: "ui.start",
      target: "db.query",
      count: 3,
      dispatcher: "orders.place",
      helper: "util.retry",
    },
  ]
}

test "calls that would be shown alike share one line" {
  report = report_with([callback("db.query", "orders.setup", "util.emit")], retried)
  expect report.totals == Totals { internal: 3, permitted: 5 }
  expect calls_of(report.confirmed)
    == [Evidence { caller: "orders.place", target: "db.query", count: 5, helper: "util.retry" }]
}

const rows = call("db.query", [call("util.each", [call("ui.on_row", times: 4)])])

const rows_line = Evidence {
  caller: "db.query",
  target: "ui.on_row",
  count: 4,
  helper: "util.each",
}

test "naming a helper doesn't excuse the function that called it" {
  report = report_with([callback("ui.on_row", "ui.start", "util.each")], rows)
  expect report.totals == Totals { internal: 1, forbidden: 4 }
  expect report.forbidden
    == [Link { from: "db", to: "ui", reason: :undeclared, count: 4, calls: [rows_line] }]
  expect report.moves == [Move { function: "db.query", from: "db", to: "ui", removes: 4 }]
}

test "naming the caller excuses it" {
  report = report_with([callback("ui.on_row", "ui.start", "db.query")], rows)
  expect report.totals == Totals { internal: 5 }
}

test "if both are at fault, the caller is named, and a move has to mend both" {
  report = report_with([callback("ui.on_row", "orders.place", "util.each")], rows)
  expect report.totals == Totals { internal: 1, forbidden: 4 }
  expect report.forbidden
    == [Link { from: "db", to: "ui", reason: :undeclared, count: 4, calls: [rows_line] }]
  expect report.moves == [Move { function: "ui.on_row", from: "ui", to: "db", removes: 4 }]
}

const threaded = callback("orders.run", "ui.start", "util.thread")

test "only the registrant answers for a callback that a helper at the root dispatches" {
  report = report_with([threaded], call("util.thread", [call("orders.run", times: 2)]))
  expect report.totals == Totals { permitted: 2 } and report.unassigned == []
  expect report.confirmed.map(link => "{link.from} -> {link.to}") == ["ui -> orders"]
  expect calls_of(report.confirmed)
    == [Evidence { caller: "ui.start", target: "orders.run", count: 2, dispatcher: "util.thread" }]
}

test "a helper at the root still answers for its other calls" {
  tree = call("util.thread", [call("orders.run", times: 2), call("db.query")])
  report = report_with([threaded], tree)
  expect report.totals == Totals { permitted: 2, unassigned: 1 }
  expect report.unassigned == ["util.thread"]
}

test "a root's callback shows the first helper below the root, whose own call is unassigned" {
  tree = call("util.thread", [call("util.wrap", [call("orders.run", times: 2)])])
  report = report_with([threaded], tree)
  expect report.totals == Totals { permitted: 2, unassigned: 1 }
  expect report.unassigned == ["util.thread"]
  expect calls_of(report.confirmed).map(seen => seen.helper else "") == ["util.wrap"]
}

test "a root isn't named for a callback that it doesn't answer for" {
  tree = call("util.thread", [call("malloc")])
  report = report_with([callback("malloc", "ui.start", "util.thread")], tree)
  expect report.totals == Totals { unassigned: 1 } and report.unassigned == ["malloc"]
}

test "an unassigned caller leaves a helper's callback unassigned, unless it's forbidden" {
  (registrant, totals) = each(
    ("orders.setup", Totals { unassigned: 2 }),
    ("ui.start", Totals { forbidden: 1, unassigned: 1 }),
  )

  tree = call("main", [call("util.emit", [call("db.query")])])
  report = report_with([callback("db.query", registrant, "util.emit")], tree)
  expect report.totals == totals and report.unassigned == ["main"]
}

test "a bypass is listed under the caller, or else under the first registrant declared" {
  design = Design {
    ..gated_design(["db.query"]),
    callbacks: [
      callback("db.lock", "ui.start", "util.inner"),
      callback("db.lock", "orders.setup", "util.outer"),
    ],
  }

  (caller, named) = each(("orders.place", "orders.place"), ("db.query", "ui.start"))
  tree = call(caller, [call("util.outer", [call("util.inner", [call("db.lock")])])])
  bypasses = check(design, [tree]).bypasses
  expect bypasses.flat_map(bypass => bypass.calls).map(seen => seen.caller) == [named]
}

const emitted_once = call("orders.place", [call("util.emit", [call("db.query")])])

test "a registrant's name is plain even if it looks like a pattern, and it may be moved" {
  report = report_with([callback("db.query", "ui.*", "util.emit")], emitted_once)
  expect report.totals == Totals { internal: 1, forbidden: 1 }
  expect "{report}".contains(
    " ui.* -> db.query: 1 call, called back by orders.place, through util.emit\n"
  )
  expect report.moves == [
    Move { function: "db.query", from: "db", to: "orders", removes: 1 },
    Move { function: "ui.*", from: "ui", to: "orders", removes: 1 },
  ]
}

test "a registration with a misspelled `called_by` is accepted, and never applies" {
  report = report_with([callback("db.query", "ui.start", "util.emitt")], emitted_once)
  expect report.totals == Totals { internal: 1, permitted: 1 }
}

test "a caller that answers only as a registrant takes its place among them" {
  (registrants, line) = each(
    (["ui.start", "ui.run"], "ui.start -> db.query: 1 call, called back by ui.run"),
    (["ui.run", "ui.start"], "ui.run -> db.query: 1 call"),
  )

  callbacks = registrants.map(name => callback("db.query", name, "ui.run"))
  report = report_with(callbacks, call("ui.run", [call("db.query")]))
  expect report.totals == Totals { forbidden: 1 }
  expect "{report}".contains(" {line}\n")
}

test "a call's link and its bypass may name different functions" {
  var design = gated_design(["db.query"])
  design.components.push(component("db/pool"))
  design.rules.push(assign("pool.*", "db/pool"))
  design.callbacks = [callback("db.lock", "orders.start", "util.emit")]
  report = check(design, [call("pool.run", [call("util.emit", [call("db.lock")])])])
  expect "{report}" == """
    2 calls: 1 internal, 0 permitted, 1 forbidden, 0 unassigned

    Forbidden links
      db/pool -> db: 1 call, not declared
        pool.run -> db.lock: 1 call, through util.emit

    Bypassed entry points
      db (enter by db.query): 1 call
        orders.start -> db.lock: 1 call, called back by pool.run, through util.emit

    Unseen links
      ui -> orders
    """
}
