import archcheck { CallTree, Design, assign, call, check, component }
import ./helpers { shop_design }

// Returns the suggested moves, after trying each to see that it does what it says.
fn tried_moves(design: Design, trees: [CallTree]) -> List<Text> {
  report = check(design, trees)
  for move in report.moves {
    after = check(design.with_function_in(move.function, move.to), trees)
    expect after.totals.forbidden == report.totals.forbidden - move.removes
  }

  report.moves.map(move => "{move.function} {move.from}>{move.to} {move.removes}")
}

test "nothing is suggested if nothing is forbidden" {
  expect tried_moves(shop_design, [call("ui.click", [call("orders.place"), call("abs")])]) == []
}

test "a move's gain allows for the violations that it would add" {
  tree = call("ui.export", [
    call("ui.draw", times: 2),
    call("util.retry", [call("db.query", [call("db.lock", times: 4)], times: 5)]),
  ])

  expect tried_moves(shop_design, [tree]) == ["ui.export ui>orders 3", "db.query data>ui 1"]
}

test "a move that only breaks even isn't suggested" {
  tree = call("ui.export", [call("ui.draw"), call("db.query", [call("db.lock")])])
  expect tried_moves(shop_design, [tree]) == []
}

test "a function's calls to itself move with it" {
  tree = call("ui.walk", [call("ui.walk", times: 100), call("db.lock")])
  expect tried_moves(shop_design, [tree]) == ["db.lock data>ui 1", "ui.walk ui>data 1"]
}

test "a move behind an entry point counts the bypasses that it would make" {
  tree = call("orders.place", [call("orders.save", [call("db.lock", times: 5)], times: 2)])
  expect tried_moves(shop_design, [tree]) == ["db.lock data>orders 5", "orders.save orders>data 3"]
}

test "a callback is mended by moving its registrant, and not its dispatcher" {
  expect tried_moves(shop_design, [call("bus.tick", [call("db.query")])])
    == ["db.query data>orders 1", "ui.start ui>orders 1"]
}

test "a name that looks like a pattern moves alone" {
  design = Design {
    components: [component("a"), component("b")],
    rules: [assign("main", "a"), assign("*", "b")],
  }

  names = ["op*", "op?", "ops", `op\s`, `op\`, "opé", ""]
  expect tried_moves(design, [call("main", names.map(name => call(name)))])
    == ["main a>b 7"] + names.sorted().map(name => "{name} b>a 1")
}

test "a name with backslashes in it moves" {
  design = Design {
    components: [component("ui"), component("db")],
    rules: [assign(`App\\Db\\*`, "db"), assign("*", "ui")],
  }

  tree = call("main", [call("draw", times: 5), call(`App\Db\query`, times: 2), call("AppDbquery")])
  expect tried_moves(design, [tree]) == [`App\Db\query db>ui 2`]
}

test "moving a function moves no other, whatever characters their names have" {
  letters = ["", "a", "é", "*", "?", `\`]
  names = letters.flat_map(a => letters.flat_map(b => letters.map(c => "{a}{b}{c}")))
  design = Design { components: [component("old"), component("new")], rules: [assign("*", "old")] }
  for function in names {
    moved = design.with_function_in(function, "new")
    for name in names {
      expect moved.role_of(name) == :member(if name == function { "new" } else { "old" })
    }
  }
}
