import archcheck {
  Baseline, CallTree, Checker, Design, Entry, allow, assign, call, callback, component, helper,
  take_baseline,
}

const layered = Design {
  components: [component("ui"), component("orders"), component("db")],
  rules: [
    helper("util.*"),
    assign("ui.*", "ui"),
    assign("orders.*", "orders"),
    assign("db.*", "db"),
  ],
  permissions: [allow("ui", "orders"), allow("orders", "db")],
}

const registered = Design {
  ..layered,
  callbacks: [
    callback("db.query", "ui.start", "util.emit"),
    callback("db.query", "ui.reload", "util.emit"),
  ],
}

const gated = Design {
  ..layered,
  components: [component("ui"), component("orders"), component("db", ["db.query"])],
}

fn old_trees() -> List<CallTree> {
  [
    call("ui.export", [call("util.retry", [call("db.query", times: 3)])]),
    call("orders.place", [call("db.query", times: 2)]),
  ]
}

fn emitted() -> CallTree {
  call("orders.place", [call("util.emit", [call("db.query", times: 4)])])
}

// The baseline that lets these functions call db.query.
fn querying(functions: [Text]) -> Baseline {
  Baseline(functions.map(function => Entry { function, target: "db.query" }))
}

test "a baseline is taken of those at fault, and not of helpers or of permitted calls" {
  expect take_baseline(layered, old_trees()) == querying(["ui.export"])
  expect take_baseline(layered, []) == Baseline()
}

test "each registrant at fault gets an entry, though a link names only one" {
  expect take_baseline(registered, [emitted()]) == querying(["ui.reload", "ui.start"])
}

test "a bypass gets an entry" {
  expect take_baseline(gated, [call("orders.place", [call("db.lock"), call("db.query")])])
    == Baseline([Entry { function: "orders.place", target: "db.lock" }])
}

test "a baseline may be taken at any point in a long recording" {
  var checker = Checker(registered)
  for tree in old_trees() { checker.record(tree) }
  expect checker.take_baseline() == querying(["ui.export"])
  checker.record(emitted())
  expect checker.take_baseline() == querying(["ui.export", "ui.reload", "ui.start"])
}
