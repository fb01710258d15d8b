import archcheck {
  Baseline, CallTree, Checker, Design, Permission, Totals, allow, assign, call, callback, check,
  component, deny, helper,
}

fn design_with(permissions: [Permission], entry_points: [Text] = []) -> Design {
  Design {
    components: ["app", "app/ui", "app/orders", "data/vault"].map(path => component(path))
      + [component("data", entry_points)],
    rules: [
      helper("util.*"),
      assign("ui.*", "app/ui"),
      assign("orders.*", "app/orders"),
      assign("db.*", "data"),
      assign("vault.*", "data/vault"),
    ],
    permissions,
  }
}

const wide = allow("app", "data")
const from_ui = allow("app/ui", "data")
const from_orders = allow("app/orders", "data")
const to_vault = allow("app", "data/vault")

const listing = call("ui.list", [call("db.query", times: 3)])
const placing = call("orders.place", [call("db.query", times: 2)])
const paying = call("orders.pay", [call("vault.read")])
const locking = call("orders.place", [call("db.lock")])

// The report's unseen links, as its text shows them.
fn unseen_lines(design: Design, trees: [CallTree]) -> List<Text> {
  section = "{check(design, trees)}".cut_text("Unseen links\n").1 else return []
  section.cut_text("\n\n").0.lines().map(line => copy line.trim())
}

test "a spare allow is marked among the unseen links, and still confirms its link" {
  report =
    check(design_with([wide, from_orders, allow("app/ui", "app/orders")]), [listing, placing])
  expect report.unseen == [from_orders, allow("app/ui", "app/orders")]
  expect report.spare == [from_orders]
  expect "{report}" == """
    5 calls: 0 internal, 5 permitted, 0 forbidden, 0 unassigned

    Unseen links
      app/orders -> data: spare
      app/ui -> app/orders

    Confirmed links
      app/ui -> data: 3 calls, allowed by app -> data
      app/orders -> data: 2 calls, allowed by app/orders -> data
    """
}

test "a repeat doesn't make an allow spare" {
  expect check(design_with([from_ui, from_orders, from_orders]), [listing, placing]).unseen == []
}

test "a spare allow that's repeated is listed once, where it was first declared" {
  design = design_with([allow("data", "app"), from_orders, wide, to_vault, from_orders])
  expect unseen_lines(design, [listing, placing])
    == ["data -> app", "app/orders -> data: spare", "app -> data/vault"]
}

test "an exception to a denial isn't spare" {
  design = design_with([wide, deny("app", "data/vault"), allow("app/orders", "data/vault")])
  report = check(design, [listing, placing, paying])
  expect report.totals == Totals { permitted: 6 } and report.unseen == []
}

test "an allow is spare even if it covers a call that's denied" {
  design = design_with([wide, deny("app", "data/vault"), from_orders])
  expect check(design, [listing, placing, paying]).totals == Totals { permitted: 5, forbidden: 1 }
  expect unseen_lines(design, [listing, placing, paying]) == ["app/orders -> data: spare"]
}

test "a bypass relies on its allow, which may be spare" {
  first = each(from_ui, wide)
  spare: List<Permission> = if first == wide { [from_orders] } else { [] }
  report = check(design_with([first, from_orders], ["db.query"]), [listing, locking])
  expect report.unseen == spare and report.spare == spare
  expect report.totals == Totals { permitted: 3, forbidden: 1 }
}

test "a registrant relies on its allow, which may be spare" {
  first = each(from_ui, wide)
  spare: List<Permission> = if first == wide { [from_orders] } else { [] }
  var design = design_with([first, from_orders])
  design.callbacks = [callback("db.query", "orders.start", "util.emit")]
  report = check(design, [call("ui.list", [call("util.emit", [call("db.query")])])])
  expect report.unseen == spare and report.spare == spare
}

test "a long recording lists what's spare so far, with or without a baseline" {
  var checker = Checker(design_with([wide, from_orders]))
  against: Baseline? = each(none, Baseline())
  checker.record(listing)
  expect checker.report(against).unseen == [from_orders] and checker.report(against).spare == []
  checker.record(placing)
  expect checker.report(against).unseen == [from_orders]
  expect checker.report(against).spare == [from_orders]
}

// The rest are about the rule that all the unseen links can be deleted together.

test "an allow isn't listed if only an unused one would stand in for it" {
  expect unseen_lines(design_with([wide, from_orders]), [placing]) == ["app -> data"]
}

test "of two allows that stand in for each other, only the first is listed" {
  expect unseen_lines(design_with([from_orders, to_vault]), [paying])
    == ["app/orders -> data: spare"]
  expect unseen_lines(design_with([to_vault, from_orders]), [paying])
    == ["app -> data/vault: spare"]
}

test "both are listed if a third that stays would stand in for them" {
  expect unseen_lines(design_with([from_orders, to_vault, wide]), [listing, paying])
    == ["app/orders -> data: spare", "app -> data/vault: spare"]
}

test "an allow that's left off the list may stand in for another" {
  design = design_with([allow("app/orders", "data/vault"), from_orders, wide])
  expect unseen_lines(design, [placing, paying])
    == ["app/orders -> data/vault: spare", "app -> data"]
}

test "a bypass keeps its link, so that it can be mended" {
  design = design_with([wide, from_orders], ["db.query"])
  expect unseen_lines(design, [locking]) == ["app -> data"]
  expect unseen_lines(design, each([locking, placing], [placing, locking])) == ["app -> data"]
  expect unseen_lines(design, [locking, listing]) == ["app/orders -> data: spare"]
}

test "a known violation's registrant keeps its link, so that the call doesn't become new" {
  var design = design_with([wide, from_orders, deny("app/ui", "data")])
  design.callbacks = [callback("db.query", "orders.start", "util.emit")]
  trees = [call("ui.list", [call("util.emit", [call("db.query")])])]
  baseline = Baseline.parse("ui.list -> db.query")
  before = check(design, trees, against: baseline)
  expect before.totals == Totals { internal: 1, forbidden: 1 } and before.comparison?.known == 1
  expect unseen_lines(design, trees) == ["app -> data"]

  design.permissions.retain(permission => not before.unseen.has(permission))
  after = check(design, trees, against: baseline)
  expect after.comparison?.new == 0 and after.comparison?.known == 1
}

test "an unassigned call keeps the allow of its registrant, since it could become forbidden" {
  var design = design_with([wide, from_orders])
  design.callbacks = [callback("db.query", "orders.start", "util.emit")]
  trees = [call("main", [call("util.emit", [call("db.query")])])]
  expect check(design, trees).totals == Totals { unassigned: 2 }
  expect unseen_lines(design, trees) == ["app -> data"]
}
