// Tries the rules on small random designs, which use few names so that everything overlaps.

import archcheck {
  CallTree, Design, Effect, Evidence, Move, Permission, Rule, assign, call, callback, check,
  component, helper,
}
import random { Rng }
import ./model { home, outcome_of }

const paths: List<Text> = ["a/b/c", "a", "ab", "a/b", "a/d", "ab/e"]
const names: List<Text> = ["f1", "f2", "f3", "g1", "g2", "g3", "h1", "h2"]
const patterns: List<Text> = names + ["f*", "g*", "h*", "*"]

fn pick(edit rng: Rng, choices: [Text]) -> Text { choices[rng.below(choices.size)] }

fn random_design(edit rng: Rng) -> Design {
  var design = Design { components: [], rules: [helper("wrap")] }
  for path in paths {
    design.components.push(
      component(path, List.filled_by(rng.below(3), _ => pick(edit rng, patterns)))
    )
  }

  for name in names {
    match rng.below(8) {
      0 => {}
      1 => design.rules.push(helper(name))
      else => design.rules.push(assign(name, pick(edit rng, paths)))
    }
  }

  // A callback that names a helper outright is refused, as design.tests shows.
  usable = patterns.filter(pattern => not design.rules.has(helper(pattern)))
  for name in names {
    if home(design, name) is not none and rng.below(2) == 0 {
      design.callbacks.push(callback(pick(edit rng, usable), name, pick(edit rng, usable)))
    }
  }

  for from in paths {
    for to in paths {
      effect: Effect = if rng.below(3) == 0 { :deny } else { :allow }
      if rng.below(2) == 0 { design.permissions.push(Permission { effect, from, to }) }
    }
  }

  design
}

fn random_tree(edit rng: Rng, depth: Int) -> CallTree {
  calls = List.filled_by(rng.below(depth + 1), _ => random_tree(edit rng, depth - 1))
  call(pick(edit rng, names), calls, times: 1 + rng.below(3))
}

fn random_case(seed: u64) -> (Design, List<CallTree>) {
  var rng = random.new(seed)
  (random_design(edit rng), List.filled_by(3, _ => random_tree(edit rng, 4)))
}

fn by_ends(calls: [Evidence]) -> Map<(Text, Text), Int> {
  var counts = Map<(Text, Text), Int>()
  for seen in calls {
    counts.get_or_insert((seen.caller, seen.target), 0) += seen.count
  }

  counts
}

test "the totals, links and bypasses agree with the model" (seed: u64) {
  (design, trees) = random_case(seed)
  report = check(design, trees)
  expected = outcome_of(design, trees)
  expect report.totals == expected.totals
  expect by_ends(report.confirmed.flat_map(link => link.calls)) == expected.confirmed
  expect by_ends(report.forbidden.flat_map(link => link.calls)) == expected.forbidden
  expect by_ends(report.bypasses.flat_map(bypass => bypass.calls)) == expected.bypassing
  expect report.confirmed.sum(link => link.count) == expected.totals.permitted
  expect report.forbidden.sum(link => link.count) == expected.totals.forbidden

  for link in report.confirmed + report.forbidden {
    for seen in link.calls {
      expect home(design, seen.caller) == link.from and home(design, seen.target) == link.to
    }
  }
}

test "the moves are the best that the model finds by trying them all" (seed: u64) {
  (design, trees) = random_case(seed)
  before = outcome_of(design, trees).totals.forbidden
  var expected = List<Move>()
  for function in names {
    from = home(design, function) else continue
    var best = Move { function, from, to: from, removes: 0 }
    for to in paths {
      moved = Design { ..design, rules: [assign(function, to)] + design.rules }
      removes = before - outcome_of(moved, trees).totals.forbidden
      if removes > best.removes { best = Move { function, from, to, removes } }
    }

    if best.removes > 0 { expected.push(best) }
  }

  expect check(design, trees).moves == expected.sorted_by(move => -move.removes)
  for move in expected {
    after = check(design.with_function_in(move.function, move.to), trees)
    expect after.totals.forbidden == before - move.removes
  }
}

fn with_helpers(tree: CallTree) -> CallTree {
  call(tree.function, tree.calls.map(made => call("wrap", [with_helpers(made)])), tree.times)
}

test "putting a helper into every call changes no finding" (seed: u64) {
  (design, trees) = random_case(seed)
  direct = check(design, trees)
  wrapped = check(design, trees.map(with_helpers))
  expect by_ends(wrapped.forbidden.flat_map(link => link.calls))
    == by_ends(direct.forbidden.flat_map(link => link.calls))
  expect wrapped.totals.permitted == direct.totals.permitted
  expect wrapped.unseen == direct.unseen and wrapped.moves == direct.moves
}

test "deleting the unseen links changes no verdict, and leaves none unseen" (seed: u64) {
  (design, trees) = random_case(seed)
  before = check(design, trees)
  permissions = design.permissions.filter(permission => not before.unseen.has(permission))
  after = check(Design { ..design, permissions }, trees)
  expect after.totals == before.totals and after.confirmed == before.confirmed
  expect after.unseen == []
}

test "the order of the trees doesn't matter" (seed: u64) {
  (design, trees) = random_case(seed)
  expect check(design, trees.reversed()) == check(design, trees)
}

test "the random cases reach every kind of finding" {
  reports = List.filled_by(50, seed => {
    (design, trees) = random_case(u64(seed))
    check(design, trees)
  })

  links = reports.flat_map(report => report.confirmed + report.forbidden)
  expect links.any(link => link.reason is :allowed([_, _, ..]))
  expect links.any(link => link.reason is :denied(_))
  expect links.any(link => link.reason is :undeclared)
  expect links.any(link => link.reason is :bypass)
  expect links.any(link => link.calls.any(seen => seen.helper != none and seen.dispatcher != none))
  expect reports.any(report => report.moves.size > 1 and report.totals.unassigned > 0)
}
