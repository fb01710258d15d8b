// Tries short patterns on every short name, to see that a callback is refused for what its pattern
// matches, and not for how it's spelled.

import archcheck { Design, Rule, assign, callback, component, helper }
import glob { matches_wildcard }
import random { Rng }
import ./helpers { words }

// No drawn pattern spells out x, so it stands for every other character.
const names = words(["é", "*", "x"], 5)
const registrant = "xxxxx"
const pieces: List<Text> = ["*", "*", "?", "é", `\é`, `\*`]

fn random_pattern(edit rng: Rng) -> Text {
  List.filled_by(rng.below(4), _ => pieces[rng.below(pieces.size)]).join("")
}

fn random_rule(edit rng: Rng) -> Rule {
  pattern = random_pattern(edit rng)
  if rng.below(3) == 0 { assign(pattern, "ui") } else { helper(pattern) }
}

// Whether a `helper` rule matches all these names, and no `assign` before it matches any.
fn are_taken_by_a_helper(matched: [Text], rules: [Rule]) -> Bool {
  for rule in rules {
    count = matched.count(name => matches_wildcard(rule.pattern, name))
    if rule.role == :helper and count == matched.size { return true }
    if rule.role != :helper and count > 0 { return false }
  }

  false
}

test "a callback is accepted if it can apply, and refused if a helper rule stops it" (seed: u64) {
  var rng = random.new(seed)
  rules = List.filled_by(1 + rng.below(3), _ => random_rule(edit rng))
  for _ in 0..10 {
    pattern = random_pattern(edit rng)
    matched = names.filter(name => matches_wildcard(pattern, name))
    design = Design {
      components: [component("ui")],
      rules: [assign(registrant, "ui")] + rules,
      callbacks: [callback(pattern, registrant, registrant)],
    }

    if matched.any(name => design.role_of(name) != :helper) { design.validate() }
    if are_taken_by_a_helper(matched, design.rules) {
      expect design.validate() fails :helper_in_callback(_)
    }

    // Anything may be a dispatcher.
    Design { ..design, callbacks: [callback(registrant, registrant, pattern)] }.validate()
  }
}
