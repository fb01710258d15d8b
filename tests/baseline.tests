import archcheck {
  Baseline, CallTree, Checker, Comparison, Design, Entry, Stale, Totals, call, callback, check,
  take_baseline,
}
import ./helpers { compared, gated_design, layered_design }

const registered = Design {
  ..layered_design,
  callbacks: [
    callback("db.query", "ui.start", "util.emit"),
    callback("db.query", "ui.reload", "util.emit"),
  ],
}

const gated = gated_design(["db.query"])

fn old_trees() -> List<CallTree> {
  [
    call("ui.export", [call("util.retry", [call("db.query", times: 3)])]),
    call("orders.place", [call("db.query", times: 2)]),
  ]
}

fn newer_trees() -> List<CallTree> {
  old_trees() + [call("ui.list", [call("db.query", times: 2)])]
}

fn emitted() -> CallTree {
  call("orders.place", [call("util.emit", [call("db.query", times: 4)])])
}

// The baseline that lets these functions call db.query.
fn querying(functions: [Text]) -> Baseline {
  Baseline(functions.map(function => Entry { function, target: "db.query" }))
}

test "a baseline is taken of those at fault, and not of helpers or of permitted calls" {
  expect take_baseline(layered_design, old_trees()) == querying(["ui.export"])
  expect take_baseline(layered_design, []) == Baseline()
}

test "each registrant at fault gets an entry, though a link names only one" {
  expect take_baseline(registered, [emitted()]) == querying(["ui.reload", "ui.start"])
}

test "a bypass gets an entry" {
  expect take_baseline(gated, [call("orders.place", [call("db.lock"), call("db.query")])])
    == Baseline([Entry { function: "orders.place", target: "db.lock" }])
}

test "a baseline may be taken at any point in a long recording" {
  var checker = Checker(registered)
  for tree in old_trees() { checker.record(tree) }
  expect checker.take_baseline() == querying(["ui.export"])
  checker.record(emitted())
  expect checker.take_baseline() == querying(["ui.export", "ui.reload", "ui.start"])
}

fn new_and_known(found: Comparison) -> (Int, Int) { (found.new, found.known) }

test "an entry accepts any number of calls, through any helper" {
  baseline = take_baseline(layered_design, old_trees())
  expect "{baseline}" == "ui.export -> db.query\n"
  expect new_and_known(compared(layered_design, old_trees(), baseline)) == (0, 3)
  expect compared(layered_design, old_trees(), baseline).stale == []
  expect new_and_known(
    compared(layered_design, [call("ui.export", [call("db.query", times: 50)])], baseline)
  ) == (0, 50)
  expect new_and_known(compared(layered_design, old_trees(), Baseline.parse(""))) == (3, 0)
}

test "a callback is new unless every registrant at fault has an entry" {
  (accepted, named) = each(("ui.start", "ui.reload"), ("ui.reload", "ui.start"))
  report = check(registered, [emitted()], against: querying([accepted]))
  found = report.comparison else panic("a baseline was given")
  expect new_and_known(found) == (4, 0) and found.stale == []
  expect report.forbidden[0].calls.map(seen => seen.caller) == ["ui.start"]
  expect "{report}".contains(
    "New violations\n  ui -> db: 4 calls, not declared\n"
      + "    {named} -> db.query: 4 calls, called back by orders.place, through util.emit\n\n"
  )
  expect new_and_known(compared(registered, [emitted()], querying([accepted, named]))) == (0, 4)
}

test "a known bypass is still listed as a bypass" {
  tree = call("orders.place", [call("db.lock", times: 2), call("db.unlock")])
  report = check(gated, [tree], against: Baseline.parse("orders.place -> db.lock"))
  expect report.comparison.map(new_and_known) == (1, 2)
  expect "{report}".contains("New violations\n  orders -> db: 1 call, bypassing an entry point\n")
  expect report.bypasses.map(bypass => (bypass.component, bypass.count)) == [("db", 3)]
}

test "a long recording may be compared with any baseline, or with none" {
  var checker = Checker(layered_design)
  for tree in old_trees() { checker.record(tree) }
  baseline = checker.take_baseline()
  checker.record(call("ui.list", [call("db.query", times: 2)]))
  expect checker.report(against: baseline).comparison.map(new_and_known) == (2, 3)
  expect checker.report(against: Baseline()).comparison.map(new_and_known) == (5, 0)
  expect checker.report().comparison is none
}

test "each stale entry says what the design makes of it, and tightening drops it" {
  baseline = Baseline(
    querying(["ui.export", "ui.old", "orders.place", "zip.write", "ui.*"]).entries()
      + [Entry { function: "db.query", target: "db.lock" }]
  )

  expect "{check(layered_design, newer_trees(), against: baseline)}".contains("""
    Stale baseline entries
      db.query -> db.lock: now internal
      orders.place -> db.query: now permitted
      ui.* -> db.query: not seen
      ui.old -> db.query: not seen
      zip.write -> db.query: now unassigned

    Confirmed links
    """)

  found = compared(layered_design, newer_trees(), baseline)
  expect new_and_known(found) == (2, 3)
  expect baseline.tightened(found) == querying(["ui.export"])
  expect baseline.tightened(found, keep_not_seen: true) == querying(["ui.*", "ui.export", "ui.old"])
}

test "an entry that names a helper is stale" {
  baseline = Baseline.parse("ui.export -> util.retry\nutil.retry -> db.query")
  found = compared(layered_design, old_trees(), baseline)
  expect found.new == 3
    and found.stale.map(stale => stale.reason) == [:now_internal, :now_unassigned]
}

test "a dispatcher's entry accepts no registrant's fault" {
  design = Design { ..layered_design, callbacks: [callback("db.query", "ui.start", "ui.emit")] }
  found = compared(design, [call("ui.emit", [call("db.query")])], querying(["ui.emit"]))
  expect found.new == 1 and found.stale.map(stale => stale.reason) == [:not_seen]
}

test "the report's text shows what's new, what's stale and what each move leaves" {
  expect "{check(layered_design, newer_trees(), against: querying(["ui.export", "ui.old"]))}" == """
    8 calls: 1 internal, 2 permitted, 5 forbidden, 0 unassigned
    Against the baseline: 2 new, 3 known

    New violations
      ui -> db: 2 calls, not declared
        ui.list -> db.query: 2 calls

    Forbidden links
      ui -> db: 5 calls, not declared
        ui.export -> db.query: 3 calls, through util.retry
        ui.list -> db.query: 2 calls

    Unseen links
      ui -> orders

    Stale baseline entries
      ui.old -> db.query: not seen

    Confirmed links
      orders -> db: 2 calls, allowed by orders -> db

    Suggested moves (each on its own)
      db.query from db to orders removes 5 violations, leaves 0 new
      ui.export from ui to orders removes 3 violations, leaves 2 new
      ui.list from ui to orders removes 2 violations, leaves 0 new
    """
}

test "the text leaves out the baseline's empty sections" {
  expect "{check(Design { components: [], rules: [] }, [], against: Baseline())}"
    == "0 calls: 0 internal, 0 permitted, 0 forbidden, 0 unassigned\nAgainst the baseline: 0 new, 0 known"
}

test "a move may leave more new calls than there are now" {
  tree = call("ui.export", [call("db.query", times: 5), call("ui.draw")])
  report = check(layered_design, [tree], against: querying(["ui.export"]))
  expect report.comparison.map(new_and_known) == (0, 5)
  expect "{report}".ends_with("""
    Suggested moves (each on its own)
      db.query from db to ui removes 5 violations, leaves 0 new
      ui.export from ui to orders removes 4 violations, leaves 1 new
    """)
}

test "a stale entry accepts a call that a move makes forbidden" {
  tree = call("ui.export", [call("db.query", times: 5), call("ui.draw")])
  found = compared(layered_design, [tree], Baseline.parse("ui.export -> ui.draw"))
  expect found.new == 5 and found.new_after_move["ui.export"] == 0
}

test "moving a registrant leaves a callback new while any other at fault has no entry" {
  registrants: List<Text> = ["ui.a", "ui.b", "ui.c", "ui.d"]
  design = Design {
    ..layered_design,
    callbacks: registrants.map(name => callback("db.query", name, "util.emit")),
  }

  trees = [emitted(), call("ui.c", [call("db.lock")])]
  expect compared(design, trees, querying(["ui.a", "ui.b"])).new_after_move["ui.c"] == 4
  expect compared(design, trees, querying(["ui.a", "ui.b", "ui.d"])).new_after_move["ui.c"] == 0
}

test "an empty recording has nothing new, and leaves every allow and entry unseen" {
  report = check(layered_design, [], against: querying(["ui.export"]))
  expect report.totals == Totals {} and report.comparison.map(new_and_known) == (0, 0)
  expect report.unseen == layered_design.permissions
  expect report.comparison?.stale
    == [Stale { entry: Entry { function: "ui.export", target: "db.query" }, reason: :not_seen }]
}

test "an unassigned call is neither new nor known" {
  tree = call("ui.list", [call("lib.map", [call("db.query")])])
  report = check(layered_design, [tree], against: querying(["ui.export"]))
  expect report.totals == Totals { unassigned: 2 } and report.unassigned == ["lib.map"]
  expect report.comparison.map(new_and_known) == (0, 0)
}
