import archcheck { Design, Totals, assign, call, callback, check, component, exact, helper }
import ./helpers { gated_design, layered_design, words }

const pasted: List<Text> = ["db.(*Conn).Query", "db.valid?"]
const lookalikes: List<Text> = ["db.(*rawConn).Query", "db.valid!"]
const placing = call("orders.place", (pasted + lookalikes).map(name => call(name)))

test "an entry point that's made exact admits no other name" {
  report = check(gated_design(pasted.map(name => exact(name))), [placing])
  expect report.totals == Totals { permitted: 2, forbidden: 2 }
  expect report.bypasses.flat_map(bypass => bypass.calls.map(seen => seen.target)) == lookalikes
}

test "a name that isn't made exact is still a pattern" {
  expect check(gated_design(pasted), [placing]).totals == Totals { permitted: 4 }
}

test "a wildcard may follow a name that ends in a backslash" {
  rules = [helper("util.*"), assign(exact(`App\Db\`) + "*", "db"), assign("App*", "ui")]
  report = check(Design { ..layered_design, rules }, [call(`App\Ui\show`, [call(`App\Db\query`)])])
  expect report.forbidden.map(link => (link.from, link.to, link.reason))
    == [("ui", "db", :undeclared)]
}

const awkward_names = words(["a", "€", "*", "?", `\`, "["], 3)

// Returns those of some names that a pattern matches, as a rule in a check.
fn matched_by(pattern: Str, names: [Text]) -> List<Text> {
  design = Design { components: [component("app")], rules: [assign(pattern, "app")] }
  unmatched = Set.of(check(design, names.map(name => call(name))).unassigned)
  names.filter(name => not unmatched.has(name))
}

test "any name that's made exact matches itself, and not what it looks like" (name: Text) {
  others = [name.replace("*", "x"), name.replace("?", "x"), name.replace(`\`, ""), name + "x"]
  expect matched_by(exact(name), [name] + others.filter(other => other != name)) == [name]
}

test "every short name that's made exact matches only itself, or takes a wildcard at either end" {
  for name in awkward_names {
    expect matched_by(exact(name), awkward_names) == [name]
    expect matched_by(exact(name) + "*", awkward_names)
      == awkward_names.filter(other => other.starts_with(name))
    expect matched_by("*" + exact(name), awkward_names)
      == awkward_names.filter(other => other.ends_with(name))
    expect matched_by("?" + exact(name) + "?", ["é{name}é", "é{name}", name]) == ["é{name}é"]
  }
}

test "a name that's made exact may be a helper, a callback or a dispatcher" {
  (pattern, other) = each(("f*", "fx"), ("é?", "éx"), (`f\x`, "fx"))
  var design = layered_design
  design.rules = [helper(exact("run.{pattern}"))] + design.rules
  expect design.role_of("run.{pattern}") == :helper and design.role_of("run.{other}") == none

  design.callbacks = [callback(exact("db.{pattern}"), "orders.start", exact("ui.{pattern}"))]
  (caller, target) = (each(pattern, other), each(pattern, other))
  totals = check(design, [call("ui.{caller}", [call("db.{target}")])]).totals
  expect totals.permitted == if caller == pattern and target == pattern { 1 } else { 0 }
}

test "the first rule that matches decides, whether it's exact or not" {
  rules = [
    helper("util.*"),
    assign("ui.a", "db"),
    assign("ui.*", "ui"),
    assign("ui.b", "orders"),
    assign("ui.a", "orders"),
  ]

  report = check(Design { ..layered_design, rules }, [call("ui.b", [call("ui.a")])])
  expect report.forbidden.map(link => (link.from, link.to)) == [("ui", "db")]
}

test "a bypass shows its entry points with the escapes that made them exact" {
  design = gated_design(pasted.map(name => exact(name)))
  expect "{check(design, [call("orders.place", [call("db.valid!")])])}".contains(
    `db (enter by db.(\*Conn).Query, db.valid\?): 1 call` + "\n"
  )
}
