import ../archcheck { Design, allow, component, deny }
import ./diagram { Diagram }

// The link's ends are components 0 and 1, and the others are those that the permissions name.
fn diagram_for(permissions: [Permission], from: Text, to: Text) -> Diagram {
  paths = Set.of([from, to] + permissions.flat_map(p => [p.from, p.to]))
  Diagram(Design { components: paths.map(path => component(path)), rules: [], permissions })
}

fn allows(permissions: [Permission], from: Text, to: Text) -> Bool {
  diagram_for(permissions, from, to).allows(0, 1)
}

fn deciders(permissions: [Permission], from: Text, to: Text) -> List<Permission> {
  diagram_for(permissions, from, to).deciders(0, 1)
}

test "a permission covers parts, but not parents, longer names or the way back" {
  permissions = [allow("ui", "shop/orders")]
  expect allows(permissions, each("ui", "ui/a/b"), each("shop/orders", "shop/orders/tax"))
  expect not allows(permissions, "ui", each("shop", "shop/orders2"))
  expect not allows(permissions, "uix", "shop/orders")
  expect not allows(permissions, "shop/orders", "ui")
}

test "a link that nothing covers isn't allowed" {
  expect not allows([], "a", "b")
  expect deciders([allow("b", "a")], "a", "b") == []
}

test "the most specific permission decides, in whatever order they're written" {
  var permissions: List<Permission> = [
    allow("ui", "db"),
    deny("ui", "db/keys"),
    allow("ui/admin", "db/keys"),
  ]

  permissions.swap(0, each(0..3))
  permissions.swap(1, each(1..3))
  expect allows(permissions, "ui/admin", "db")
  expect not allows(permissions, "ui/cart", "db/keys")
  expect allows(permissions, "ui/admin", "db/keys")
  expect deciders(permissions, "ui/cart", "db/keys") == [deny("ui", "db/keys")]
  expect deciders(permissions, "ui/admin", "db/keys") == [allow("ui/admin", "db/keys")]
}

test "if each is narrower at one end, the denial wins, however deep the other is" {
  permissions = [allow("ui/admin/users", "db"), deny("ui", "db/keys")]
  expect not allows(permissions, "ui/admin/users", "db/keys")
  expect deciders(permissions, "ui/admin/users", "db/keys") == [deny("ui", "db/keys")]
}

test "two permissions may allow a link together, and each is named once" {
  permissions = [allow("ui/admin", "db"), allow("ui", "db/keys"), allow("ui/admin", "db")]
  expect deciders(permissions, "ui/admin", "db/keys") == permissions[..2]
}

test "a denial that a narrower permission overrides isn't named" {
  nested = [deny("ui", "db"), deny("ui", "db/keys")]
  expect deciders(nested, "ui", "db/keys") == [deny("ui", "db/keys")]

  // The exception lifts the first denial, but is no narrower than the second.
  crossed = [deny("ui", "db"), allow("ui/admin", "db"), deny("ui", "db/keys")]
  expect deciders(crossed, "ui/admin", "db/keys") == [deny("ui", "db/keys")]
}
