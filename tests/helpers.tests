// The designs and functions that several test files share.

import archcheck {
  Baseline, CallTree, Comparison, Design, allow, assign, callback, check, component, deny, helper,
}

// Three layers, each of which may call the next.
pub const layered_design = Design {
  components: [component("ui"), component("orders"), component("db")],
  rules: [
    helper("util.*"),
    assign("ui.*", "ui"),
    assign("orders.*", "orders"),
    assign("db.*", "db"),
  ],
  permissions: [allow("ui", "orders"), allow("orders", "db")],
}

// The layered design, with these entry points for `db`.
pub fn gated_design(entry_points: [Text]) -> Design {
  Design {
    ..layered_design,
    components: [component("ui"), component("orders"), component("db", entry_points)],
  }
}

// A design that has a part, a denial, entry points and callbacks.
pub const shop_design = Design {
  components: [
    component("ui"),
    component("orders"),
    component("data", ["db.query", "vault.read"]),
    component("data/vault"),
    component("bus"),
  ],
  rules: [
    helper("util.*"),
    assign("ui.*", "ui"),
    assign("orders.*", "orders"),
    assign("db.*", "data"),
    assign("vault.*", "data/vault"),
    assign("bus.*", "bus"),
  ],
  permissions: [
    allow("ui", "orders"),
    allow("orders", "data"),
    deny("orders", "data/vault"),
    allow("orders", "bus"),
  ],
  callbacks: [
    callback("ui.on_*", registered_by: "ui.start", called_by: "bus.emit"),
    callback("db.query", registered_by: "orders.start", called_by: "*.tick"),
    callback("db.query", registered_by: "ui.start", called_by: "bus.tick"),
  ],
}

pub fn compared(design: Design, trees: [CallTree], baseline: Baseline) -> Comparison {
  check(design, trees, against: baseline).comparison else panic("a baseline was given")
}

// Returns every word of at most `longest` letters.
pub fn words(letters: [Str], longest: Int) -> List<Text> {
  if longest == 0 { return [""] }
  [""] + words(letters, longest - 1).flat_map(word => letters.map(letter => "{word}{letter}"))
}
