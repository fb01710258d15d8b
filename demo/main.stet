// Checks a small shop's recorded calls against its diagram, and then tries the best move.

import archcheck { CallTree, Design, allow, assign, call, callback, component, deny, helper }

fn intended_design() -> Design {
  Design {
    components: [
      component("ui"),
      component("orders"),
      component("data", entry_points: ["db.query", "vault.read"]),
      component("data/vault"),
      component("events"),
      component("mail"),
    ],
    rules: [
      helper("util.*"),
      assign("ui.*", "ui"),
      assign("orders.*", "orders"),
      assign("db.*", "data"),
      assign("vault.*", "data/vault"),
      assign("events.*", "events"),
      assign("mail.*", "mail"),
    ],
    permissions: [
      allow("ui", "orders"),
      allow("orders", "data"),
      deny("orders", "data/vault"),
      allow("orders", "events"),
      allow("orders", "mail"),
    ],
    callbacks: [callback("ui.on_*", registered_by: "ui.start", called_by: "events.emit")],
  }
}

// A real program would build these from the output of its tracer or profiler.
fn recorded_calls() -> List<CallTree> {
  checkout = call("ui.checkout", [
    call("orders.place", [
      call("db.query", [call("db.lock", times: 2)], times: 2),
      call("db.lock"),
      call("vault.read", [call("vault.decrypt")]),
      call("events.emit", [call("ui.on_placed")]),
    ]),
  ])

  export = call("ui.export", [call("util.retry", [call("db.query", times: 3)]), call("zip.write")])
  [checkout, export]
}

fn main() {
  design = intended_design()
  trees = recorded_calls()
  report = archcheck.check(design, trees)
  Console.print("{report}")

  if report.moves.first() is some(move) {
    after = archcheck.check(design.with_function_in(move.function, move.to), trees)
    Console.print("\nMoving {move.function} leaves {after.totals.forbidden} forbidden calls.")
  }
}
