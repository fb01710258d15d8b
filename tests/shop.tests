// The design that the examples share.

import archcheck { Design, allow, assign, callback, component, deny, helper }

pub const shop_design = Design {
  components: [
    component("ui"),
    component("orders"),
    component("data", ["db.query", "vault.read"]),
    component("data/vault"),
    component("bus"),
  ],
  rules: [
    helper("util.*"),
    assign("ui.*", "ui"),
    assign("orders.*", "orders"),
    assign("db.*", "data"),
    assign("vault.*", "data/vault"),
    assign("bus.*", "bus"),
  ],
  permissions: [
    allow("ui", "orders"),
    allow("orders", "data"),
    deny("orders", "data/vault"),
    allow("orders", "bus"),
  ],
  callbacks: [
    callback("ui.on_*", registered_by: "ui.start", called_by: "bus.emit"),
    callback("db.query", registered_by: "orders.start", called_by: "*.tick"),
    callback("db.query", registered_by: "ui.start", called_by: "bus.tick"),
  ],
}
