import ../archcheck { allow, assign, component, helper }
import ./functions { FunctionTable }

const shop = Design {
  components: [
    component("ui"),
    component("shop", ["shop.open", "db.query", "db.dump"]),
    component("shop/db", ["db.query", "db.save_*"]),
  ],
  rules: [
    helper("db.retry"),
    assign("db.show", "ui"),
    assign("db.*", "shop/db"),
    assign("shop.*", "shop"),
    assign("ui.*", "ui"),
  ],
  permissions: [allow("ui", "shop"), allow("shop", "shop/db")],
}

fn function(name: Str) -> Function { FunctionTable(shop).look_up(name) }

fn verdict(caller: Str, target: Str) -> Verdict {
  Diagram(shop).judge(function(caller), function(target))
}

test "the first rule that matches a function places it" {
  expect function("db.show").home == 0
  expect function("db.shown").home == 2
  expect function("db.retry") is Function { is_helper: true, home: none, .. }
  expect function("my.db.show") is Function { is_helper: false, home: none, .. }
}

test "only a call within one component is internal" {
  expect verdict("db.query", "db.lock") == :internal
  expect verdict("shop.open", "db.query") == :permitted
  expect verdict("db.query", "shop.open") == :forbidden
}

test "a call is unassigned if either end is" {
  expect verdict("main", "db.query") == :unassigned
  expect verdict("db.query", "malloc") == :unassigned
}

test "a call has to use an entry point of each component that it enters" {
  expect verdict("ui.click", each("shop.open", "db.query")) == :permitted
  expect verdict("ui.click", each("shop.total", "db.dump", "db.save_order")) == :forbidden
}

test "entry points don't bind a caller that's already inside" {
  expect verdict("shop.total", "db.save_order") == :permitted
  expect verdict("shop.total", "db.dump") == :forbidden
}
