// Tries the rules on small random designs, which use few names so that everything overlaps.

import archcheck {
  Baseline, CallTree, Design, DesignError, Effect, Entry, Report, Evidence, Permission, Rule, allow,
  assign, call, callback, check, component, deny, helper, take_baseline,
}
import random { Rng }
import ./helpers { compared }
import ./model {
  allowed_links, comparison_of, exactly, faults_of, home, report_of, spare_of, without,
}

const paths: List<Text> = ["a/b/c", "a", "ab", "a/b", "a/d", "ab/e"]
const names: List<Text> = ["f1", "f2", "fé", "f*", "g1", "g?", `g\1`, ""]
const wildcards: List<Text> = ["f*", "g*", "*", "*1", "?1", "f?", "g*1", "?*?", `g\\*`, `*\?`]

// A helper that dispatches nothing of its own: only `*` matches it, and that matches its caller
// too.
const wrapper = "w"

fn pick(edit rng: Rng, choices: [Text]) -> Text { choices[rng.below(choices.size)] }

fn random_rule(edit rng: Rng, pattern: Str) -> Rule {
  if rng.below(7) == 0 { helper(pattern) } else { assign(pattern, pick(edit rng, paths)) }
}

// A callback's pattern is refused if it covers only helpers, which design.tests checks.
fn may_register(design: Design, registrant: Str, pattern: Str) -> Bool {
  trial = Design { ..design, callbacks: [callback(pattern, registrant, pattern)] }
  trial.validate() catch :helper_in_callback(_) { return false }
  true
}

fn random_design(edit rng: Rng) -> Design {
  var design = Design { components: [], rules: [] }
  patterns = names.map(name => exactly(name)) + wildcards
  for path in paths {
    design.components.push(
      component(path, List.filled_by(rng.below(3), _ => pick(edit rng, patterns)))
    )
  }

  // Most functions have a rule of their own, which wider ones may come before or after.
  for name in names {
    if rng.below(8) > 0 { design.rules.push(random_rule(edit rng, exactly(name))) }
  }

  for _ in 0..rng.below(3) {
    design.rules.push(random_rule(edit rng, pick(edit rng, wildcards)))
  }

  rng.shuffle(edit design.rules)
  design.rules.insert(0, helper(wrapper))

  for name in names {
    if home(design, name) is not none and rng.below(2) == 0 {
      usable = patterns.filter(pattern => may_register(design, name, pattern))
      design.callbacks.push(callback(pick(edit rng, usable), name, pick(edit rng, patterns)))
    }
  }

  for from in paths {
    for to in paths {
      effect: Effect = if rng.below(3) == 0 { :deny } else { :allow }
      copies = [0, 0, 0, 1, 1, 2][rng.below(6)]
      design.permissions.grow_by(copies, Permission { effect, from, to })
    }
  }

  rng.shuffle(edit design.components)
  rng.shuffle(edit design.callbacks)
  rng.shuffle(edit design.permissions)
  design
}

fn random_tree(edit rng: Rng, depth: Int) -> CallTree {
  calls = List.filled_by(rng.below(depth + 1), _ => random_tree(edit rng, depth - 1))
  call(pick(edit rng, names), calls, times: 1 + rng.below(3))
}

fn random_case(seed: u64) -> (Design, List<CallTree>) {
  var rng = random.new(seed)
  (random_design(edit rng), List.filled_by(3, _ => random_tree(edit rng, 4)))
}

fn by_ends(calls: [Evidence]) -> Map<(Text, Text), Int> {
  var counts = Map<(Text, Text), Int>()
  for seen in calls {
    counts.get_or_insert((seen.caller, seen.target), 0) += seen.count
  }

  counts
}

test "the whole report agrees with the model" (seed: u64) {
  (design, trees) = random_case(seed)
  expect check(design, trees) == report_of(design, trees)
}

test "taking a suggested move removes what it states" (seed: u64) {
  (design, trees) = random_case(seed)
  before = check(design, trees)
  for move in before.moves {
    after = check(design.with_function_in(move.function, move.to), trees)
    expect after.totals.forbidden == before.totals.forbidden - move.removes
  }
}

fn with_helpers(tree: CallTree, name: Str) -> CallTree {
  call(tree.function, tree.calls.map(made => call(name, [with_helpers(made, name)])), tree.times)
}

test "putting a helper into every call changes no finding" (seed: u64) {
  (design, trees) = random_case(seed)
  direct = check(design, trees)
  wrapped = check(design, trees.map(tree => with_helpers(tree, wrapper)))
  expect by_ends(wrapped.forbidden.flat_map(link => link.calls))
    == by_ends(direct.forbidden.flat_map(link => link.calls))
  expect wrapped.totals.permitted == direct.totals.permitted
  expect wrapped.unseen == direct.unseen and wrapped.moves == direct.moves
}

test "putting a dispatching helper into every call excuses no forbidden call" (seed: u64) {
  var (design, trees) = random_case(seed)
  dispatcher = each("f11", "g11")
  design.rules.insert(0, helper(dispatcher))
  wrapped = trees.map(tree => with_helpers(tree, dispatcher))
  expect check(design, wrapped).totals.forbidden >= check(design, trees).totals.forbidden
  expect check(design, wrapped) == report_of(design, wrapped)
}

test "deleting the unused links changes no verdict, and leaves only spare ones unseen" (seed: u64) {
  (design, trees) = random_case(seed)
  before = check(design, trees)
  after = check(without(design, before.unseen.filter(link => not before.spare.has(link))), trees)
  expect after.totals == before.totals and after.confirmed == before.confirmed
  expect after.unseen == after.spare
}

fn confirmed_calls(report: Report) -> List<Evidence> {
  report.confirmed.flat_map(link => link.calls)
}

test "deleting all the unseen links changes no verdict, and leaves none unseen" (seed: u64) {
  (design, trees) = random_case(seed)
  before = check(design, trees)
  pruned = without(design, before.unseen)
  after = check(pruned, trees)
  expect after.totals == before.totals and confirmed_calls(after) == confirmed_calls(before)
  expect after.unseen == []
}

test "deleting all the unseen links takes no allowed link from anyone" (seed: u64) {
  (design, trees) = random_case(seed)
  pruned = without(design, check(design, trees).unseen)
  expect allowed_links(pruned, trees) == allowed_links(design, trees)
}

test "every spare allow is listed, unless deleting them all would take a link" (seed: u64) {
  (design, trees) = random_case(seed)
  report = check(design, trees)
  spare = spare_of(design, trees)
  pruned = without(design, report.unseen + spare)
  expect (report.spare == spare) == (allowed_links(pruned, trees) == allowed_links(design, trees))
}

test "the order of the trees doesn't matter" (seed: u64) {
  (design, trees) = random_case(seed)
  expect check(design, trees.reversed()) == check(design, trees)
}

test "the baseline that's taken agrees with the model" (seed: u64) {
  (design, trees) = random_case(seed)
  expect take_baseline(design, trees).entries() == faults_of(design, trees)
}

// Has most of the entries that a case needs, and others, which may name what was never recorded.
fn random_entries(seed: u64) -> List<Entry> {
  (design, trees) = random_case(seed)
  var rng = random.new(seed +% 1)
  var entries = faults_of(design, trees).filter(_ => rng.below(3) > 0)
  known_or_not = names + [wrapper, "f3", "h"]
  for _ in 0..rng.below(30) {
    entries.push(Entry {
      function: pick(edit rng, known_or_not),
      target: pick(edit rng, known_or_not),
    })
  }

  rng.shuffle(edit entries)
  entries
}

test "a report against a baseline agrees with the model, and is otherwise the same" (seed: u64) {
  (design, trees) = random_case(seed)
  entries = random_entries(seed)
  expect check(design, trees, against: Baseline(entries))
    == Report { ..check(design, trees), comparison: comparison_of(design, trees, entries) }
}

test "against an empty baseline, the new links are the forbidden ones" (seed: u64) {
  (design, trees) = random_case(seed)
  report = check(design, trees, against: Baseline())
  expect report.comparison?.new_links == report.forbidden and report.comparison?.known == 0
}

test "a baseline that's taken, written and read back leaves nothing new or stale" (seed: u64) {
  (design, trees) = random_case(seed)
  found = compared(design, trees, Baseline.parse("{take_baseline(design, trees)}"))
  expect found.new == 0 and found.new_links == [] and found.stale == []
}

test "tightening drops just the stale entries, and makes no call new" (
  seed: u64,
  keep_not_seen: Bool,
) {
  (design, trees) = random_case(seed)
  baseline = Baseline(random_entries(seed))
  before = compared(design, trees, baseline)
  kept = before.stale.filter(stale => keep_not_seen and stale.reason == :not_seen)
  needed = faults_of(design, trees).filter(entry => baseline.has(entry))
  tightened = baseline.tightened(before, keep_not_seen)
  expect tightened == Baseline(needed + kept.map(stale => stale.entry))

  after = compared(design, trees, tightened)
  expect after.new == before.new and after.new_links == before.new_links and after.stale == kept
}

test "deleting all the unseen links leaves the same calls new, and the same at fault" (seed: u64) {
  (design, trees) = random_case(seed)
  pruned = without(design, check(design, trees).unseen)
  baseline = Baseline(random_entries(seed))
  expect compared(pruned, trees, baseline).new_links.map(link => link.calls)
    == compared(design, trees, baseline).new_links.map(link => link.calls)
  expect take_baseline(pruned, trees) == take_baseline(design, trees)
}

test "taking a suggested move leaves as many new calls as it states" (seed: u64) {
  (design, trees) = random_case(seed)
  baseline = Baseline(random_entries(seed))
  stated = compared(design, trees, baseline).new_after_move
  for move in check(design, trees).moves {
    after = compared(design.with_function_in(move.function, move.to), trees, baseline)
    expect after.new == stated[move.function]
  }
}

fn insert_anywhere<T: Owned>(edit rng: Rng, edit list: List<T>, take item: T) {
  list.insert(rng.below(list.size + 1), item)
}

// Makes one slip in a good design, and returns the error that it should get.
fn spoil(edit rng: Rng, edit design: Design) -> DesignError {
  (from, to) = (pick(edit rng, paths), pick(edit rng, paths))
  effect: Effect = if rng.below(2) == 0 { :deny } else { :allow }
  match rng.below(8) {
    0 => {
      insert_anywhere(edit rng, edit design.components, component("{from}/"))
      :invalid_path("{from}/")
    }
    1 => {
      insert_anywhere(edit rng, edit design.components, component(from))
      :duplicate_component(from)
    }
    2 => {
      insert_anywhere(edit rng, edit design.components, component("{from}/x/y"))
      :unknown_component("{from}/x")
    }
    3 => {
      insert_anywhere(edit rng, edit design.rules, assign("f1", "x"))
      :unknown_component("x")
    }
    4 => {
      ends = [Permission { effect, from, to: "x" }, Permission { effect, from: "x", to }]
      insert_anywhere(edit rng, edit design.permissions, ends[rng.below(2)])
      :unknown_component("x")
    }
    5 => {
      design.permissions.retain(permission => permission.from != from or permission.to != to)
      insert_anywhere(edit rng, edit design.permissions, allow(from, to))
      insert_anywhere(edit rng, edit design.permissions, deny(from, to))
      :contradiction(from, to)
    }
    6 => {
      insert_anywhere(edit rng, edit design.callbacks, callback("f1", wrapper, "f2"))
      :unassigned_registrant(wrapper)
    }
    else => {
      design.rules.insert(0, assign("main", from))
      insert_anywhere(edit rng, edit design.callbacks, callback(wrapper, "main", "main"))
      :helper_in_callback(wrapper)
    }
  }
}

test "a slip is refused wherever it is in a design" (seed: u64) {
  var rng = random.new(seed)
  var design = random_design(edit rng)
  expected = spoil(edit rng, edit design)
  expect check(design, []) fails DesignError(refused) and refused == expected
}

test "the random cases reach every kind of finding" {
  reports = List.filled_by(50, seed => {
    (design, trees) = random_case(u64(seed))
    check(design, trees)
  })

  links = reports.flat_map(report => report.confirmed + report.forbidden)
  expect links.any(link => link.reason is :allowed([_, _, ..]))
  expect links.any(link => link.reason is :denied(_))
  expect links.any(link => link.reason is :undeclared)
  expect links.any(link => link.reason is :bypass)
  expect links.any(link => link.calls.any(seen => seen.helper != none and seen.dispatcher != none))
  expect reports.any(report => report.moves.size > 1 and report.totals.unassigned > 0)
  expect reports.any(report => report.bypasses.size > 1 and report.unassigned.size > 1)
  expect reports.any(report => report.moves.any(move => move.function == `g\1`))
}

test "the random cases reach spare allows that are listed, and some that are left out" {
  counts = List.filled_by(50, seed => {
    (design, trees) = random_case(u64(seed))
    (check(design, trees).spare.size, spare_of(design, trees).size)
  })

  expect counts.any(((listed, spare)) => 0 < listed == spare)
  expect counts.any(((listed, spare)) => 0 < listed < spare)
}

test "the random baselines reach every kind of finding" {
  found = List.filled_by(50, seed => {
    (design, trees) = random_case(u64(seed))
    compared(design, trees, Baseline(random_entries(u64(seed))))
  })

  expect found.any(one => one.known > 0 and one.new_links.size > 1)
  expect found.any(one => one.new_after_move.any((_, left) => left > one.new))
  expect Set.of(found.flat_map(one => one.stale.map(stale => stale.reason))).size == 4
}
