// Which designs are accepted, and which are refused.

import archcheck { Design, DesignError, Rule, allow, assign, callback, component, deny, helper }
import glob { matches_wildcard }
import random { Rng }
import ./helpers { words }

fn with_components(paths: [Str]) -> Design {
  Design { components: paths.map(path => component(path)), rules: [] }
}

test "a part may be declared before its parent, and a permission may be repeated" {
  design = Design {
    components: [component("shop/orders"), component("shop"), component("ui")],
    rules: [helper("util.*"), assign("orders.*", "shop/orders")],
    permissions: [allow("ui", "shop"), allow("ui", "shop"), deny("shop", "ui")],
  }

  design.validate()
}

test "a path can't have an empty name" {
  path = each("", "/", "/ui", "ui/", "ui//forms")
  expect with_components(["ui", path]).validate() fails :invalid_path(_)
}

test "a component is declared once, and so is its parent" {
  expect with_components(["ui", "ui"]).validate() fails :duplicate_component("ui")
  expect with_components(["a", "a/b/c"]).validate() fails :unknown_component("a/b")
}

test "a misspelled component is refused" {
  design = with_components(["ui"])
  expect Design { ..design, rules: [assign("*", "iu")] }.validate() fails :unknown_component("iu")

  permission = each(deny("iu", "ui"), allow("ui", "iu"))
  expect Design { ..design, permissions: [permission] }.validate() fails :unknown_component("iu")
}

test "a link can't be both allowed and denied" {
  design = Design { ..with_components(["a", "b"]), permissions: [allow("a", "b"), deny("a", "b")] }
  expect design.validate() fails :contradiction("a", "b")
}

fn with_callback(pattern: Str, registered_by: Str, called_by: Str) -> Design {
  Design {
    components: [component("ui")],
    rules: [helper("util.*"), assign("ui.*", "ui")],
    callbacks: [callback(pattern, registered_by, called_by)],
  }
}

test "a callback's registrant needs a component, but its dispatcher doesn't" {
  with_callback("ui.draw", "ui.start", "timer").validate()

  name = each("iu.start", "util.bind")
  expect with_callback("ui.draw", name, "timer").validate() fails :unassigned_registrant(_)
}

test "a callback can't be a helper, though its pattern may cover some" {
  with_callback("*", "ui.start", "*.run").validate()

  design = with_callback("util.run", "ui.start", "timer")
  expect design.validate() fails :helper_in_callback("util.run")
}

test "a callback's dispatcher may be a helper" {
  called_by = each("util.run", "util.*", "util.timer_*", "util.run?", `util.op\*`, `util.op\`)
  with_callback("ui.draw", "ui.start", called_by).validate()
}

test "a callback's pattern can't cover only helpers" {
  only_helpers = each("util.*", "util.on_*", "util.timer_*", "util.run?")
  design = with_callback(only_helpers, "ui.start", each("timer", "orders.*"))
  expect design.validate() fails DesignError.helper_in_callback(refused) and refused == only_helpers
}

test "a callback can't be a helper whose name needs escaping" {
  (pattern, name) = each(
    (`util.\\run`, `util.\run`),
    (`util.op\*`, "util.op*"),
    (`util.\é\?`, "util.é?"),
    (`util.op\`, `util.op\`),
  )

  with_callback("f", "ui.start", pattern).validate()

  design = with_callback(pattern, "ui.start", "timer")
  expect design.validate() fails DesignError.helper_in_callback(refused) and refused == name
}

test "a wildcard after an escaped backslash is still a wildcard" {
  design = with_callback(each(`util.\\*`, `util.\\?`), "ui.start", "timer")
  Design { ..design, rules: [assign(`util.\\x`, "ui")] + design.rules }.validate()
}

// The rest tries short patterns on every short name, to see that a callback is refused for what its
// pattern matches, and not for how it's spelled.

// No drawn pattern spells out x, so it stands for every other character.
const names = words(["é", "*", "x"], 5)
const registrant = "xxxxx"
const pieces: List<Text> = ["*", "*", "?", "é", `\é`, `\*`]

fn random_pattern(edit rng: Rng) -> Text {
  List.filled_by(rng.below(4), _ => pieces[rng.below(pieces.size)]).join("")
}

fn random_rule(edit rng: Rng) -> Rule {
  pattern = random_pattern(edit rng)
  if rng.below(3) == 0 { assign(pattern, "ui") } else { helper(pattern) }
}

// Whether a `helper` rule matches all these names, and no `assign` before it matches any.
fn are_taken_by_a_helper(matched: [Text], rules: [Rule]) -> Bool {
  for rule in rules {
    count = matched.count(name => matches_wildcard(rule.pattern, name))
    if rule.role == :helper and count == matched.size { return true }
    if rule.role != :helper and count > 0 { return false }
  }

  false
}

test "a callback is accepted if it can apply, and refused if a helper rule stops it" (seed: u64) {
  var rng = random.new(seed)
  rules = List.filled_by(1 + rng.below(3), _ => random_rule(edit rng))
  for _ in 0..10 {
    pattern = random_pattern(edit rng)
    matched = names.filter(name => matches_wildcard(pattern, name))
    design = Design {
      components: [component("ui")],
      rules: [assign(registrant, "ui")] + rules,
      callbacks: [callback(pattern, registrant, registrant)],
    }

    if matched.any(name => design.role_of(name) != :helper) { design.validate() }
    if are_taken_by_a_helper(matched, design.rules) {
      expect design.validate() fails :helper_in_callback(_)
    }

    // Anything may be a dispatcher.
    Design { ..design, callbacks: [callback(registrant, registrant, pattern)] }.validate()
  }
}
