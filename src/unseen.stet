// Finds the allows that a design could do without: the unused ones and the spare ones.

part proofs/unseen

import ./baseline { Baseline }
import ./design { Design, Permission }
import ./diagram { Diagram, Verdict }
import ./functions { ComponentId, Function, are_sources }
import ./links { ends_of }
import ./meaning {
  NamedRoute, count_new, count_with, decides, home, is_allowed, is_new, is_spare, is_unused,
  judgment, loses_link, relies_on, route_of, sources, survives, takes_a_link, verdict_on,
}
import ./permissions {
  all_apply, are_covering, are_once_each, deciding, is_allowed_by, more_allow_more,
  only_covering_matter, survives_as, survives_by_covering, survives_by_deciders, survives_less,
  survives_trimmed,
}
import ./promises { are_unseen }
import ./recording { Traffic, accounts_for, each_call_is_merged }
import ./trees { Call }

pub data Unseen { links: List<Permission>, spare: List<Permission> }

// A link that recorded calls take, for any of those who answer for them.
pub type UsedLink { from: Str, to: Str, covering: List<read Permission> }
  claim all_apply(@covering, @from, @to)

// It's given each permission once, and both lists are in that order.
pub fn unseen_links(permissions: [Permission], used: [UsedLink]) -> Unseen {
  spec is_valid = permissions.all_distinct(p => p) and are_allowed(used)

  claim if is_valid { are_unseen_among(result, permissions, used) }

  Reliance { relied_on, needed } = reliance_of(used)
  needless = permissions.filter(p => p.effect is :allow and not needed.has(p))
  unused = needless.filter(p => not relied_on.has(p))
  spare = needless.filter(p => relied_on.has(p))
  listed = with_spare(unused, spare, used)
  found = Unseen {
    links: needless.filter(p => listed.has(p)),
    spare: spare.filter(p => listed.has(p)),
  }

  proof if is_valid {
    lists_enough(found, listed.keys(), needless, unused, spare, permissions, used)
  }

  found
}

// The allows that links rely on, and those of them that a link wouldn't be allowed without.
type Reliance { relied_on: Set<Permission>, needed: Set<Permission> }

fn reliance_of(used: [UsedLink]) -> Reliance {
  claim every p: Permission {
    result.relied_on.has(p) == is_relied_on(p, used) and result.needed.has(p) == is_needed(p, used)
  }

  var relied_on = Set<Permission>(), needed = Set<Permission>()
  for at, link in used {
    invariant every p: Permission { relied_on.has(p) == is_relied_on(p, used[..at]) }
    invariant every p: Permission { needed.has(p) == is_needed(p, used[..at]) }

    deciders = link.deciders()
    relied_on.extend(deciders)
    needed.extend(deciders.filter(p => not link.is_allowed_without(Set.of([p]))))
  }

  Reliance { relied_on, needed }
}

// Returns the unused allows, and as many of the spare ones as can be deleted along with them.
fn with_spare(unused: [Permission], spare: [Permission], used: [UsedLink]) -> Set<Permission> {
  claim if can_be_added(spare, unused) { has_all_that_can_go(result.keys(), unused, spare, used) }

  var listed = Set.of(unused)
  spec before = listed.keys()
  add_spare(edit listed, spare, used)
  proof if can_be_added(spare, unused) { deleting_less(used, before, unused) }
  listed
}

// An allow may be spare only thanks to an unused one, or to another spare one, and the user deletes
// them all together. So each is added in turn, unless one of the links at risk would then be lost.
// They're tried all at once, and then by halves, since thousands may cover the same link.
fn add_spare(edit listed: Set<Permission>, spare: [Permission], at_risk: [UsedLink]) {
  spec are_new = can_be_added(spare, (old listed).keys())

  claim if are_new {
    has_all_that_can_go(listed.keys(), (old listed).keys(), spare, at_risk)
  }

  claim terminates
  decreases spare.size

  lost = add_all_or_none(edit listed, spare, at_risk)
  if lost.is_empty() or spare.size <= 1 { return }

  half = spare.size / 2
  spec before = listed.keys()
  add_spare(edit listed, spare[..half], lost)
  spec between = listed.keys()
  add_spare(edit listed, spare[half..], lost)
  proof if are_new {
    halves_suffice(listed.keys(), between, before, spare, half, lost)
  }
}

// Returns the links that would be lost if all of these were added, and adds them if there are none.
// Those links leave out what's already listed, so that each later try has less to read.
fn add_all_or_none(
  edit listed: Set<Permission>,
  spare: [Permission],
  at_risk: [UsedLink],
) -> List<UsedLink> {
  spec before = (old listed).keys()

  claim if can_be_added(spare, before) { was_tried(listed.keys(), before, spare, result, at_risk) }

  listed.extend(spare)
  spec everything = listed.keys()
  lost = at_risk.filter(link => not link.is_allowed_without(listed))
  if not lost.is_empty() { remove_each(edit listed, spare) }
  trimmed = lost.map(link => link.without(listed))
  proof if can_be_added(spare, before) {
    trying_all(listed.keys(), before, everything, spare, lost, trimmed, at_risk)
  }

  trimmed
}

fn remove_each(edit listed: Set<Permission>, removed: [Permission]) {
  claim every p: Permission {
    listed.has(p) == ((old listed).has(p) and not removed.has(p))
  }

  for p in removed { _ = listed.swap_remove(p) }
}

fn UsedLink.deciders(self) -> List<Permission> {
  claim every p: Permission { result.has(p) == decides(p, @covering, @from, @to) }

  deciding(@covering)
}

fn UsedLink.without(take self, deleted: Set<Permission>) -> UsedLink {
  from self

  claim is_without(result, old self, deleted.keys())

  @covering.retain(p => not deleted.has(p))
  self
}

fn UsedLink.is_allowed_without(self, deleted: Set<Permission>) -> Bool {
  claim result == survives(@covering, deleted.keys(), @from, @to)

  kept = @covering.filter(p => not deleted.has(p))
  proof survives_as(kept, @covering, deleted.keys(), @from, @to)
  is_allowed_by(kept)
}

// Returns the links that calls take and that are allowed, since no other relies on an allow. A
// callback takes the link of each of its registrants, even if the call is forbidden.
pub fn used_links(diagram: Diagram, functions: [Function], traffic: [Traffic]) -> List<UsedLink> {
  claim are_used_in(result, diagram, functions, traffic)

  var used = List<UsedLink>()
  for (from, to) in ends_seen(functions, traffic) {
    if diagram.allows(from, to) {
      used.push(UsedLink {
        from: diagram.components[from].path,
        to: diagram.components[to].path,
        covering: diagram.covering(from, to),
      })
    }
  }

  used
}

// Returns each pair of components that calls go between.
fn ends_seen(functions: [Function], traffic: [Traffic]) -> Set<(ComponentId, ComponentId)> {
  claim every ends: (ComponentId, ComponentId) {
    result.has(ends) == any calls in traffic { joins(ends, functions, calls) }
  }

  var seen = Set<(ComponentId, ComponentId)>()
  for calls in traffic {
    for source in calls.sources {
      if ends_of(functions[source], functions[calls.route.target]) is some(ends) { seen.add(ends) }
    }
  }

  seen
}
