import archcheck { Design, DesignError, allow, assign, call, check, component, deny }
import ./helpers { shop_design }

test "a callback's line names its registrant, its dispatcher and its helper" {
  tree = call("bus.tick", [call("db.query", times: 1200), call("util.each", [call("db.query")])])
  expect "{check(Design { ..shop_design, permissions: [] }, [tree])}" == """
    1,202 calls: 1 internal, 0 permitted, 1,201 forbidden, 0 unassigned

    Forbidden links
      orders -> data: 1,201 calls, not declared
        orders.start -> db.query: 1,200 calls, called back by bus.tick
        orders.start -> db.query: 1 call, called back by bus.tick, through util.each
    """
}

test "a link's heading names each permission that decides it" {
  design = Design {
    components: ["a", "a/x", "b", "b/y"].map(path => component(path)),
    rules: [assign("x", "a/x"), assign("y", "b/y")],
    permissions: [allow("a/x", "b"), allow("a", "b/y"), deny("b/y", "a"), deny("b", "a/x")],
  }

  lines = "{check(design, [call("x", [call("y", [call("x")])])])}".lines().map(line => copy line)
  expect lines.has("  a/x -> b/y: 1 call, allowed by a/x -> b and a -> b/y")
  expect lines.has("  b/y -> a/x: 1 call, denied by b/y -> a and b -> a/x")
}

fn message(error: DesignError) -> Text { "{error}" }

test message {
  :invalid_path("a/")         => `the component path "a/" has an empty name in it`
  :duplicate_component("a")   => `the component "a" is declared twice`
  :unknown_component("a")     => `the component "a" isn't declared`
  :contradiction("a", "b")    => `calls from "a" to "b" are both allowed and denied`
  :unassigned_registrant("f") => `"f" registers a callback, but has no component`
  :helper_in_callback("f")    => `"f" is a helper, so it can't be a callback`
}
