// A slow, plain version of the rules, which judges one call at a time and builds a whole report. It
// shares only the package's data types.

import archcheck {
  Bypass, CallTree, Comparison, Design, Entry, Evidence, Link, Move, Permission, Reason, Report,
  Role, Rule, Stale, Staleness, Totals,
}

type Verdict = internal | permitted | forbidden | unassigned

// One node of a tree, with the functions that answer for it.
type Call { caller: Text, helper: Text?, target: Text, times: Int, sources: List<Text> }

pub fn report_of(design: Design, trees: [CallTree]) -> Report {
  calls = calls_in(design, trees)
  names = Set.of(trees.map(tree => tree.function) + calls.map(call => call.target)).keys()
  spare = listed_spare(design, trees)
  unseen = unused(design, calls) + spare
  Report {
    totals: Totals {
      internal: total(design, calls, :internal),
      permitted: total(design, calls, :permitted),
      forbidden: total(design, calls, :forbidden),
      unassigned: total(design, calls, :unassigned),
    },
    confirmed: links(design, calls, :permitted),
    forbidden: links(design, calls, :forbidden),
    bypasses: bypasses(design, calls),
    unseen: once_each(design.permissions.filter(p => unseen.has(p))),
    spare,
    unassigned: names
      .filter(name => role(design, name) is none or is_blamed_root(design, calls, name))
      .sorted(),
    moves: moves(design, calls, names + design.callbacks.map(callback => callback.registered_by)),
  }
}

pub fn comparison_of(design: Design, trees: [CallTree], entries: [Entry]) -> Comparison {
  calls = calls_in(design, trees)
  taken = faults_of(design, trees)
  new = new_calls(design, calls, entries)
  known = calls.filter(call => {
    verdict_on(design, call) == :forbidden and unaccepted(design, call, entries).is_empty()
  })

  Comparison {
    new: new.sum(call => call.times),
    known: known.sum(call => call.times),
    new_links: links(design, new, :forbidden),
    stale: in_order(Set.of(entries).keys())
      .filter(entry => not taken.has(entry))
      .map(entry => Stale { entry, reason: why_stale(design, entry) }),
    new_after_move: Map.of(report_of(design, trees).moves, move => {
      rule = Rule { pattern: exactly(move.function), role: :member(move.to) }
      after = Design { ..design, rules: [rule] + design.rules }
      (move.function, new_calls(after, calls, entries).sum(call => call.times))
    }),
  }
}

fn why_stale(design: Design, entry: Entry) -> Staleness {
  match judge(design, entry.function, entry.target) {
    :internal => :now_internal
    :permitted => :now_permitted
    :unassigned => :now_unassigned
    :forbidden => :not_seen
  }
}

// Each new call is left with only the function that it's listed under.
fn new_calls(design: Design, calls: [Call], entries: [Entry]) -> List<Call> {
  calls.filter_map(call => Call {
    ..call,
    sources: [try unaccepted(design, call, entries).first()],
  })
}

fn unaccepted(design: Design, call: Call, entries: [Entry]) -> List<Text> {
  at_fault(design, call)
    .filter(function => not entries.has(Entry { function, target: call.target }))
}

// The entries of the baseline that's taken from some trees, in order.
pub fn faults_of(design: Design, trees: [CallTree]) -> List<Entry> {
  var entries = List<Entry>()
  for call in calls_in(design, trees) {
    for function in at_fault(design, call) {
      entries.push_unique(Entry { function, target: call.target })
    }
  }

  in_order(entries)
}

fn in_order(entries: [Entry]) -> List<Entry> {
  entries.sorted_by(entry => entry.target[..]).sorted_by(entry => entry.function[..])
}

fn at_fault(design: Design, call: Call) -> List<Text> {
  call.sources.filter(source => judge(design, source, call.target) == :forbidden)
}

pub fn home(design: Design, name: Str) -> Text? {
  if role(design, name) is some(:member(path)) { path } else { none }
}

pub fn role(design: Design, name: Str) -> Role? {
  for rule in design.rules {
    if matches(rule.pattern, name) { return rule.role }
  }

  none
}

// Returns a pattern for just this name, by escaping every character.
pub fn exactly(name: Str) -> Text { name.char_list().map(character => "\\{character}").join("") }

fn matches(pattern: Str, name: Str) -> Bool {
  (first, next) = (pattern.char_list().first(), name.char_list().first())
  wanted = first else return name.is_empty()
  after = pattern[wanted.utf8_size()..]
  if wanted == '*' and matches(after, name) { return true }

  found = next else return false
  rest = name[found.utf8_size()..]
  if wanted == '*' { return matches(pattern, rest) }
  if wanted == '\\' and not after.is_empty() {
    return after.starts_with("{found}") and matches(after[found.utf8_size()..], rest)
  }

  (wanted == '?' or wanted == found) and matches(after, rest)
}

fn calls_in(design: Design, trees: [CallTree]) -> List<Call> {
  trees.flat_map(tree => calls_below(design, tree.function, [], tree.calls))
}

fn calls_below(design: Design, caller: Str, helpers: [Text], nodes: [CallTree]) -> List<Call> {
  var calls = List<Call>()
  for node in nodes {
    target = node.function
    sources = sources_of(design, caller, helpers, target)
    calls.push(Call { caller, helper: helpers.first(), target, times: node.times, sources })
    calls += if role(design, target) == :helper {
      calls_below(design, caller, helpers + [target], node.calls)
    } else {
      calls_below(design, target, [], node.calls)
    }
  }

  calls
}

fn sources_of(design: Design, caller: Text, helpers: [Text], target: Str) -> List<Text> {
  if role(design, target) == :helper { return [caller] }

  applying = design.callbacks.filter(callback => {
    matches(callback.pattern, target)
      and ([caller] + helpers).any(name => matches(callback.called_by, name))
  })

  if applying.is_empty() { return [caller] }

  registrants = applying.map(callback => callback.registered_by)
  is_named = applying.any(callback => matches(callback.called_by, caller))
  if is_named or role(design, caller) == :helper { registrants } else { [caller] + registrants }
}

// Whether a helper is a tree's root, and some call is unassigned because it answers for it.
fn is_blamed_root(design: Design, calls: [Call], name: Text) -> Bool {
  role(design, name) == :helper and calls.any(call => {
    call.caller == name and call.sources.has(name) and verdict_on(design, call) == :unassigned
  })
}

fn total(design: Design, calls: [Call], verdict: Verdict) -> Int {
  calls.sum(call => if verdict_on(design, call) == verdict { call.times } else { 0 })
}

fn verdict_on(design: Design, call: Call) -> Verdict {
  verdicts = call.sources.map(source => judge(design, source, call.target))
  [Verdict.forbidden, :unassigned, :permitted].first_where(worst => verdicts.has(worst))
    else :internal
}

fn judge(design: Design, caller: Str, target: Str) -> Verdict {
  from = home(design, caller) else return :unassigned
  if role(design, target) == :helper { return :internal }
  to = home(design, target) else return :unassigned
  if from == to { return :internal }

  is_allowed = reason(design, from, to) is :allowed(_)
  if is_allowed and bypassed(design, caller, target) is none { :permitted } else { :forbidden }
}

// What the permissions say about a link, leaving entry points aside.
fn reason(design: Design, from: Str, to: Str) -> Reason {
  covering = once_each(design.permissions.filter(p => is_in(from, p.from) and is_in(to, p.to)))
  most_specific = covering.filter(p => not covering.any(other => is_deeper(other, p)))
  denials = most_specific.filter(p => p.effect == :deny)
  if covering.is_empty() { return :undeclared }
  if denials.is_empty() { :allowed(most_specific) } else { :denied(denials) }
}

// Both cover the same call, so the longer path is the deeper one.
fn is_deeper(a: Permission, b: Permission) -> Bool {
  a != b and a.from.size >= b.from.size and a.to.size >= b.to.size
}

fn once_each(permissions: [Permission]) -> List<Permission> {
  var distinct = List<Permission>()
  for permission in permissions { distinct.push_unique(permission) }
  distinct
}

// Returns the path of the outermost component whose entry points a call goes round.
fn bypassed(design: Design, caller: Str, target: Str) -> Text? {
  (from, to) = (try home(design, caller), try home(design, target))
  passed = design.components.filter(entered => {
    is_in(to, entered.path)
      and not is_in(from, entered.path)
      and entered.entry_points.size > 0
      and not entered.entry_points.any(pattern => matches(pattern, target))
  })

  passed.first_where(outer => passed.all(inner => is_in(inner.path, outer.path)))?.path
}

fn is_in(inner: Str, outer: Str) -> Bool { "{inner}/".starts_with("{outer}/") }

fn links(design: Design, calls: [Call], verdict: Verdict) -> List<Link> {
  var links = List<Link>()
  for call in calls.filter(call => verdict_on(design, call) == verdict) {
    source = call.sources.filter(source => judge(design, source, call.target) == verdict)[0]
    (some(from), some(to)) = (home(design, source), home(design, call.target)) else panic("no home")
    if not links.any(link => link.from == from and link.to == to) {
      said = reason(design, from, to)
      why = if verdict == :forbidden and said is :allowed(_) { Reason.bypass } else { said }
      links.push(Link { from, to, reason: why, count: 0, calls: [] })
    }

    edit link = links.first_where(link => link.from == from and link.to == to) else panic("no link")
    link.count += call.times
    add_evidence(edit link.calls, call, source)
  }

  links.sorted_by(link => (link.from[..], link.to[..])).sorted_by(link => -link.count)
}

fn bypasses(design: Design, calls: [Call]) -> List<Bypass> {
  var found = List<Bypass>()
  for component in design.components.sorted_by(component => component.path[..]) {
    var evidence = List<Evidence>()
    for call in calls {
      source = call.sources.first_where(source => bypassed(design, source, call.target) != none)
        else continue
      if bypassed(design, source, call.target) == component.path {
        add_evidence(edit evidence, call, source)
      }
    }

    found.push(Bypass {
      component: component.path,
      entry_points: component.entry_points,
      count: evidence.sum(seen => seen.count),
      calls: evidence,
    })
  }

  found.filter(bypass => bypass.count > 0).sorted_by(bypass => -bypass.count)
}

fn add_evidence(edit evidence: List<Evidence>, call: Call, source: Str) {
  dispatcher: Text? = if source == call.caller { none } else { call.caller }
  new = Evidence { caller: source, target: call.target, count: 0, dispatcher, helper: call.helper }
  if not evidence.any(seen => Evidence { ..seen, count: 0 } == new) { evidence.push(new) }
  for edit seen in evidence {
    if (Evidence { ..seen, count: 0 }) == new { seen.count += call.times }
  }

  evidence.sort_by(seen => {
    (-seen.count, seen.caller[..], seen.target[..], marked(seen.dispatcher), marked(seen.helper))
  })
}

fn marked(name: Text?) -> Text {
  if name is some(text) { "+{text}" } else { "" }
}

// The components at the ends of each call, for each of those who answer for it.
fn ends_in(design: Design, calls: [Call]) -> List<(Text, Text)> {
  var ends = List<(Text, Text)>()
  for call in calls {
    for source in call.sources {
      (some(from), some(to)) = (home(design, source), home(design, call.target)) else continue
      if from != to { ends.push_unique((from, to)) }
    }
  }

  ends
}

pub fn allowed_links(design: Design, trees: [CallTree]) -> List<(Text, Text)> {
  ends_in(design, calls_in(design, trees))
    .filter(((from, to)) => reason(design, from, to) is :allowed(_))
}

fn relying_on(design: Design, ends: [(Text, Text)], permission: Permission) -> List<(Text, Text)> {
  ends.filter(((from, to)) => reason(design, from, to) is :allowed(by) and by.has(permission))
}

fn unused(design: Design, calls: [Call]) -> List<Permission> {
  ends = ends_in(design, calls)
  design.permissions.filter(p => p.effect == :allow and relying_on(design, ends, p).is_empty())
}

pub fn without(design: Design, deleted: [Permission]) -> Design {
  Design { ..design, permissions: design.permissions.filter(p => not deleted.has(p)) }
}

// The allows that are each spare by themselves, whether or not they're listed.
pub fn spare_of(design: Design, trees: [CallTree]) -> List<Permission> {
  ends = ends_in(design, calls_in(design, trees))
  once_each(design.permissions).filter(p => {
    relying = relying_on(design, ends, p)
    relying.size > 0
      and relying.all(((from, to)) => reason(without(design, [p]), from, to) is :allowed(_))
  })
}

// Tries deleting each along with all that's listed so far, and judges all the links again.
fn listed_spare(design: Design, trees: [CallTree]) -> List<Permission> {
  before = allowed_links(design, trees)
  pruned = without(design, unused(design, calls_in(design, trees)))
  var listed = List<Permission>()
  for p in spare_of(design, trees) {
    if allowed_links(without(pruned, listed + [p]), trees) == before { listed.push(p) }
  }

  listed
}

// Tries every function in every component, and counts all the calls again.
fn moves(design: Design, calls: [Call], names: [Text]) -> List<Move> {
  before = total(design, calls, :forbidden)
  var found = List<Move>()
  for function in Set.of(names).keys().sorted() {
    from = home(design, function) else continue
    var best = Move { function, from, to: from, removes: 0 }
    for component in design.components {
      rule = Rule { pattern: exactly(function), role: :member(component.path) }
      removes = before - total(Design { ..design, rules: [rule] + design.rules }, calls, :forbidden)
      if removes > best.removes { best = Move { function, from, to: component.path, removes } }
    }

    if best.removes > 0 { found.push(best) }
  }

  found.sorted_by(move => -move.removes)
}
