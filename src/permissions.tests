import ../archcheck { allow, deny }

test "a permission covers parts, but not parents, longer names or the way back" {
  permissions = [allow("ui", "shop/orders")]
  expect is_allowed(permissions, each("ui", "ui/a/b"), each("shop/orders", "shop/orders/tax"))
  expect not is_allowed(permissions, "ui", each("shop", "shop/orders2"))
  expect not is_allowed(permissions, "uix", "shop/orders")
  expect not is_allowed(permissions, "shop/orders", "ui")
}

test "a link that nothing covers isn't allowed" {
  expect not is_allowed([], "a", "b")
  expect deciding([allow("b", "a")], "a", "b") == []
}

test "the most specific permission decides, in whatever order they're written" {
  var permissions: List<Permission> = [
    allow("ui", "db"),
    deny("ui", "db/keys"),
    allow("ui/admin", "db/keys"),
  ]

  permissions.swap(0, each(0..3))
  permissions.swap(1, each(1..3))
  expect is_allowed(permissions, "ui/admin", "db")
  expect not is_allowed(permissions, "ui/cart", "db/keys")
  expect is_allowed(permissions, "ui/admin", "db/keys")
  expect deciding(permissions, "ui/cart", "db/keys") == [deny("ui", "db/keys")]
  expect deciding(permissions, "ui/admin", "db/keys") == [allow("ui/admin", "db/keys")]
}

test "if each is narrower at one end, the denial wins, however deep the other is" {
  permissions = [allow("ui/admin/users", "db"), deny("ui", "db/keys")]
  expect not is_allowed(permissions, "ui/admin/users", "db/keys")
  expect deciding(permissions, "ui/admin/users", "db/keys") == [deny("ui", "db/keys")]
}

test "two permissions may allow a link together, and each is named once" {
  permissions = [allow("ui/admin", "db"), allow("ui", "db/keys"), allow("ui/admin", "db")]
  expect deciding(permissions, "ui/admin", "db/keys") == permissions[..2]
}

test "a denial that a narrower permission overrides isn't named" {
  nested = [deny("ui", "db"), deny("ui", "db/keys")]
  expect deciding(nested, "ui", "db/keys") == [deny("ui", "db/keys")]

  // The exception lifts the first denial, but is no narrower than the second.
  crossed = [deny("ui", "db"), allow("ui/admin", "db"), deny("ui", "db/keys")]
  expect deciding(crossed, "ui/admin", "db/keys") == [deny("ui", "db/keys")]
}
