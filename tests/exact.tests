import archcheck { Design, Totals, allow, assign, call, check, component, exact, helper }

fn flat_design(entry_points: [Text]) -> Design {
  Design {
    components: [component("ui"), component("orders"), component("db", entry_points)],
    rules: [
      helper("util.*"),
      assign("ui.*", "ui"),
      assign("orders.*", "orders"),
      assign("db.*", "db"),
    ],
    permissions: [allow("ui", "orders"), allow("orders", "db")],
  }
}

const pasted: List<Text> = ["db.(*Conn).Query", "db.valid?"]
const lookalikes: List<Text> = ["db.(*rawConn).Query", "db.valid!"]
const placing = call("orders.place", (pasted + lookalikes).map(name => call(name)))

test "an entry point that's made exact admits no other name" {
  report = check(flat_design(pasted.map(name => exact(name))), [placing])
  expect report.totals == Totals { permitted: 2, forbidden: 2 }
  expect report.bypasses.flat_map(bypass => bypass.calls.map(seen => seen.target)) == lookalikes
}

test "a name that isn't made exact is still a pattern" {
  expect check(flat_design(pasted), [placing]).totals == Totals { permitted: 4 }
}

test "a wildcard may follow a name that ends in a backslash" {
  rules = [helper("util.*"), assign(exact(`App\Db\`) + "*", "db"), assign("App*", "ui")]
  report = check(Design { ..flat_design([]), rules }, [call(`App\Ui\show`, [call(`App\Db\query`)])])
  expect report.forbidden.map(link => (link.from, link.to, link.reason))
    == [("ui", "db", :undeclared)]
}
