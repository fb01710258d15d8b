import archcheck {
  Bypass, Design, Evidence, Link, Totals, allow, assign, call, callback, check, component, deny,
  helper,
}
import ./helpers { layered_design, shop_design }

test "a confirmed link names its permission and its calls, busiest first" {
  report = check(shop_design, [
    call("ui.click", [call("orders.place"), call("util.retry", [call("orders.place", times: 4)])]),
  ])

  expect report.forbidden == []
  expect report.confirmed == [
    Link {
      from: "ui",
      to: "orders",
      reason: :allowed([allow("ui", "orders")]),
      count: 5,
      calls: [
        Evidence { caller: "ui.click", target: "orders.place", count: 4, helper: "util.retry" },
        Evidence { caller: "ui.click", target: "orders.place", count: 1 },
      ],
    },
  ]
}

test "a forbidden link says why" {
  report = check(shop_design, [
    call("orders.place", [
      call("db.lock"),
      call("ui.draw", times: 2),
      call("vault.read", times: 3),
      call("db.query"),
    ]),
  ])

  expect report.confirmed.map(link => "{link.to} {link.count}") == ["data 1"]
  expect report.forbidden.map(link => "{link.to} {link.count}")
    == ["data/vault 3", "ui 2", "data 1"]
  expect report.forbidden.map(link => link.reason)
    == [:denied([deny("orders", "data/vault")]), :undeclared, :bypass]
}

test "a forbidden callback is a link from the registrant who's at fault" {
  links = check(shop_design, [call("bus.tick", [call("db.query")])]).forbidden
  expect links.size == 1 and links[0].from == "ui"
  expect links[0].calls
    == [Evidence { caller: "ui.start", target: "db.query", count: 1, dispatcher: "bus.tick" }]
}

test "with no calls, each allowed link is unseen, and no denial is" {
  expect check(shop_design, []).unseen
    == [allow("ui", "orders"), allow("orders", "data"), allow("orders", "bus")]
}

test "a link is seen by a call that bypasses its entry points, but not by one that's denied" {
  (target, is_unseen) = each(("db.query", false), ("db.lock", false), ("vault.read", true))
  report = check(shop_design, [call("orders.place", [call(target)])])
  expect report.unseen.has(allow("orders", "data")) == is_unseen
}

test "a wide link is unseen if a narrower one took all its calls" {
  design = Design { ..shop_design, permissions: [allow("ui", "data"), allow("ui", "data/vault")] }
  expect check(design, [call("ui.click", [call("vault.read")])]).unseen == [allow("ui", "data")]
}

test "a callback uses the link of each of its registrants, though it's counted once" {
  design = Design { ..shop_design, permissions: [allow("ui", "data"), allow("orders", "data")] }
  report = check(design, [call("bus.tick", [call("db.query")])])
  expect report.unseen == [] and report.confirmed.map(link => link.from) == ["orders"]
}

test "a bypass is shown through a helper, and whether or not its link is allowed" {
  report = check(shop_design, [
    call("ui.click", [call("db.lock"), call("db.query", [call("db.lock")])]),
    call("orders.place", [call("util.retry", [call("db.lock", times: 2)])]),
  ])

  expect report.bypasses == [
    Bypass {
      component: "data",
      entry_points: ["db.query", "vault.read"],
      count: 3,
      calls: [
        Evidence { caller: "orders.place", target: "db.lock", count: 2, helper: "util.retry" },
        Evidence { caller: "ui.click", target: "db.lock", count: 1 },
      ],
    },
  ]
}

test "a call that bypasses several components is listed once, under the outermost" {
  design = Design {
    components: [component("a/b", ["inner"]), component("a", ["outer"]), component("ui")],
    rules: [assign("click", "ui"), assign("*", "a/b")],
    permissions: [allow("ui", "a")],
  }

  (target, bypassed) = each(("other", "a"), ("inner", "a"), ("outer", "a/b"))
  report = check(design, [call("click", [call(target)])])
  expect report.bypasses.map(bypass => bypass.component) == [bypassed]
}

test "the bypassed components come busiest first, and then by name" {
  design = Design {
    components: ["c", "b", "a", "d"].map(path => component(path, ["open"])) + [component("ui")],
    rules: ["a", "b", "c", "d", "ui"].map(path => assign("{path}.*", path)),
  }

  calls = [call("c.f", times: 2), call("a.f"), call("b.f", times: 2), call("d.f", times: 3)]
  bypasses = check(design, [call("ui.click", calls)]).bypasses
  expect bypasses.map(bypass => "{bypass.component} {bypass.count}") == ["d 3", "b 2", "c 2", "a 1"]
}

test "a repeated permission is unseen once, where it was first declared" {
  design = Design {
    ..shop_design,
    permissions: [allow("ui", "orders"), allow("bus", "ui"), allow("ui", "orders")],
  }

  expect check(design, []).unseen == [allow("ui", "orders"), allow("bus", "ui")]
}

test "a helper or a dispatcher with an empty name doesn't make the trees' order matter" {
  design = Design {
    components: [component("ui"), component("db")],
    rules: [assign("click", "ui"), assign("query", "db")] + each([helper("")][..], []),
    callbacks: [callback("query", registered_by: "click", called_by: "*")],
  }

  direct = call("click", [call("query")])
  indirect = call("click", [call("", [call("query")])])
  expect check(design, [indirect, direct]) == check(design, [direct, indirect])
}

test "an internal call uses no permission, and no denial forbids it" {
  (own, is_unseen) = each((deny("ui", "ui"), false), (allow("ui", "ui"), true))
  design = Design { ..layered_design, permissions: layered_design.permissions + [own] }
  report = check(design, [call("ui.a", [call("ui.b")])])
  expect report.totals == Totals { internal: 1 } and report.spare == []
  expect report.unseen == if is_unseen { design.permissions } else { layered_design.permissions }
}
