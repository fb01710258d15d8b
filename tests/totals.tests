import archcheck { CallTree, Checker, Design, Totals, call, check, deny }
import ./helpers { shop_design }

fn totals_of(tree: CallTree) -> Totals { check(shop_design, [tree]).totals }

test "each call gets one verdict" {
  tree = call("ui.click", [
    call("ui.draw"),
    call("orders.place", times: 20),
    call("db.query", times: 300),
    call("malloc", times: 4000),
  ])

  expect totals_of(tree) == Totals { internal: 1, permitted: 20, forbidden: 300, unassigned: 4000 }
}

test "helpers don't hide a forbidden link" {
  depth = each(0, 1, 2, 1000)
  var tree = call("db.query")
  for _ in 0..depth { tree = call("util.retry", [tree]) }
  expect totals_of(call("ui.click", [tree])) == Totals { internal: depth, forbidden: 1 }
}

test "a helper's calls are unassigned if its caller is, or wasn't recorded" {
  tree = call("util.retry", [call("db.query")])
  expect totals_of(tree) == Totals { unassigned: 1 }
  expect totals_of(call("main", [tree])) == Totals { unassigned: 2 }
}

test "an unassigned function isn't transparent, and is named in the report" {
  tree = call("ui.click", [call("qsort", [call("db.query"), call("abs")]), call("util.log")])
  report = check(shop_design, [tree])
  expect report.totals == Totals { internal: 1, unassigned: 3 }
  expect report.unassigned == ["abs", "qsort"]
}

test "a helper at a root is named if it leaves calls unjudged" {
  report = check(shop_design, [call("util.thread", [call("db.query", times: 3)])])
  expect report.totals == Totals { unassigned: 3 }
  expect report.unassigned == ["util.thread"]
}

test "a root is named once, in order of name, and no other helper is" {
  report = check(shop_design, [
    call("util.thread", [call("zip"), call("util.retry", [call("abs")])]),
    call("util.pool", [call("util.log")]),
    call("util.idle"),
    call("main", [call("util.each", [call("db.query")])]),
  ])

  expect report.unassigned == ["abs", "main", "util.pool", "util.thread", "zip"]
}

test "a dispatcher may call back only what was registered, with or without a helper" {
  expect totals_of(call("bus.emit", [call("ui.on_paid")])) == Totals { internal: 1 }
  expect totals_of(call("bus.emit", [call("util.each", [call("ui.on_paid"), call("ui.draw")])]))
    == Totals { internal: 2, forbidden: 1 }
}

test "a callback is forbidden if any of its registrants may not call it" {
  expect totals_of(call("timer.tick", [call("db.query")])) == Totals { permitted: 1 }
  expect totals_of(call("bus.tick", [call("db.query")])) == Totals { forbidden: 1 }
}

test "a checker reports on what it has been given so far" {
  var checker = Checker(shop_design)
  for count in 0..3 {
    expect checker.call_count() == count and checker.report().totals == Totals { forbidden: count }
    checker.record(call("ui.click", [call("db.query")]))
  }
}

test "an invalid design isn't checked" {
  design = Design { ..shop_design, permissions: [deny("ui", "vault")] }
  expect check(design, []) fails :unknown_component("vault")
}
