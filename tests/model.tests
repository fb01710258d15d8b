// A slow, plain version of the rules, which judges one call at a time. It shares only the package's
// data types, and its patterns are exact names or a prefix followed by `*`.

import archcheck { CallTree, Design, Permission, Role, Totals }

// What the model saw. Each key is a caller's name and a target's, and each value counts calls.
pub data Outcome {
  totals: Totals = Totals {},
  confirmed: Map<(Text, Text), Int> = Map(),
  forbidden: Map<(Text, Text), Int> = Map(),
  bypassing: Map<(Text, Text), Int> = Map(),
}

pub fn outcome_of(design: Design, trees: [CallTree]) -> Outcome {
  var outcome = Outcome {}
  for tree in trees { visit(edit outcome, design, tree.function, tree.calls) }
  outcome
}

pub fn home(design: Design, name: Str) -> Text? {
  if role(design, name) is some(:member(path)) { path } else { none }
}

fn visit(edit outcome: Outcome, design: Design, caller: Str, calls: [CallTree]) {
  for call in calls {
    is_helper = role(design, call.function) == :helper
    if not is_helper {
      judge(edit outcome, design, caller, call.function, call.times)
    } else if home(design, caller) is none {
      outcome.totals.unassigned += call.times
    } else {
      outcome.totals.internal += call.times
    }

    visit(edit outcome, design, if is_helper { caller } else { call.function }, call.calls)
  }
}

fn judge(edit outcome: Outcome, design: Design, caller: Str, target: Str, times: Int) {
  var sources = design.callbacks
    .filter(callback => matches(callback.pattern, target) and matches(callback.called_by, caller))
    .map(callback => callback.registered_by)
  if sources.is_empty() or role(design, caller) == :helper { sources = [caller] }

  if home(design, target) is none or sources.any(source => home(design, source) is none) {
    outcome.totals.unassigned += times
    return
  }

  if sources.first_where(source => bypasses(design, source, target)) is some(source) {
    outcome.bypassing.get_or_insert((source, target), 0) += times
  }

  outsiders = sources.filter(source => home(design, source) != home(design, target))
  culprit = outsiders.first_where(source => {
    bypasses(design, source, target) or not is_allowed(design, source, target)
  })

  if culprit is some(source) {
    outcome.totals.forbidden += times
    outcome.forbidden.get_or_insert((source, target), 0) += times
  } else if outsiders.first() is some(source) {
    outcome.totals.permitted += times
    outcome.confirmed.get_or_insert((source, target), 0) += times
  } else {
    outcome.totals.internal += times
  }
}

fn is_allowed(design: Design, caller: Str, target: Str) -> Bool {
  covering =
    design.permissions.filter(p => is_in(design, caller, p.from) and is_in(design, target, p.to))
  most_specific = covering.filter(p => not covering.any(other => is_deeper(other, p)))
  not most_specific.is_empty() and most_specific.all(p => p.effect == :allow)
}

// Both cover the same call, so the longer path is the deeper one.
fn is_deeper(a: Permission, b: Permission) -> Bool {
  a != b and a.from.size >= b.from.size and a.to.size >= b.to.size
}

fn bypasses(design: Design, caller: Str, target: Str) -> Bool {
  design.components.any(entered => {
    is_entered = is_in(design, target, entered.path) and not is_in(design, caller, entered.path)
    is_entered
      and entered.entry_points.size > 0
      and not entered.entry_points.any(pattern => matches(pattern, target))
  })
}

fn is_in(design: Design, name: Str, path: Str) -> Bool {
  home(design, name) is some(own) and "{own}/".starts_with("{path}/")
}

fn role(design: Design, name: Str) -> Role? {
  for rule in design.rules {
    if matches(rule.pattern, name) { return rule.role }
  }

  none
}

fn matches(pattern: Str, name: Str) -> Bool {
  if pattern.strip_suffix("*") is some(prefix) { name.starts_with(prefix) } else { name == pattern }
}
