// Finds the allows that a design could do without: the unused ones and the spare ones.

part proofs/unseen

import ./design { Design, Permission }
import ./diagram { Diagram }
import ./functions { ComponentId, Function, are_sources }
import ./links { ends_of }
import ./meaning {
  NamedRoute, decides, home, is_allowed, is_spare, is_unused, relies_on, route_of, sources,
  survives, takes_a_link,
}
import ./permissions {
  all_apply, are_covering, are_once_each, deciding, is_allowed_by, only_covering_matter,
  survives_as, survives_by_covering, survives_by_deciders, survives_less,
}
import ./promises { are_unseen }
import ./recording { Traffic, accounts_for, each_call_is_merged }
import ./trees { Call }

pub data Unseen { links: List<Permission>, spare: List<Permission> }

// A link that recorded calls take, for any of those who answer for them.
pub type UsedLink { from: Str, to: Str, covering: List<read Permission> }
  claim all_apply(@covering, @from, @to)

// It's given each permission once, and both lists are in that order.
pub fn unseen_links(permissions: [Permission], used: [UsedLink]) -> Unseen {
  claim if permissions.all_distinct(p => p) and are_allowed(used) {
    are_unseen_among(result, permissions, used)
  }

  // An allow is needed if a link that relies on it wouldn't be allowed without it.
  var relied_on = Set<Permission>(), needed = Set<Permission>()
  for at, link in used {
    invariant every p: Permission { relied_on.has(p) == is_relied_on(p, used[..at]) }
    invariant every p: Permission { needed.has(p) == is_needed(p, used[..at]) }

    deciders = deciding(link.covering)
    relied_on.extend(deciders)
    needed.extend(deciders.filter(p => not link.is_allowed_without(Set.of([p]))))
  }

  prove every p: Permission {
    relied_on.has(p) == is_relied_on(p, used) and needed.has(p) == is_needed(p, used)
  }

  prove every p in needed { relied_on.has(p) }
  needless = permissions.filter(p => p.effect is :allow and not needed.has(p))
  prove every p: Permission {
    needless.has(p) == (permissions.has(p) and p.effect is :allow and not needed.has(p))
  }

  unused = needless.filter(p => not relied_on.has(p))
  spare = needless.filter(p => relied_on.has(p))
  var listed = Set.of(unused)
  spec before = listed.keys()
  prove if permissions.all_distinct(p => p) { can_be_added(spare, before) }
  at_risk: List<read UsedLink> = used.map(link => link)
  add_spare(edit listed, spare, at_risk)
  proof if permissions.all_distinct(p => p) {
    prove every p: Permission { spare.has(p) or listed.keys().has(p) == before.has(p) }
    prove every p in listed.keys() { needless.has(p) }
  }

  found = Unseen {
    links: needless.filter(p => listed.has(p)),
    spare: spare.filter(p => listed.has(p)),
  }

  prove every p in found.links { listed.keys().has(p) }
  prove every p in found.spare { listed.keys().has(p) }
  prove every p in spare { found.spare.has(p) or not listed.keys().has(p) }
  proof if permissions.all_distinct(p => p) and are_allowed(used) {
    prove every p in listed.keys() { found.links.has(p) }
    lists_enough(found, listed.keys(), before, spare, permissions, used)
  }

  found
}

// An allow may be spare only thanks to an unused one, or to another spare one, and the user deletes
// them all together. So each is added in turn, unless one of the links at risk would then be lost.
// They're tried all at once, and then by halves, since thousands may cover the same link.
fn add_spare(edit listed: Set<Permission>, spare: [Permission], at_risk: [read UsedLink]) {
  spec are_new = can_be_added(spare, (old listed).keys())

  claim if are_new {
    has_all_that_can_go(listed.keys(), (old listed).keys(), spare, at_risk)
  }

  claim terminates
  decreases spare.size

  listed.extend(spare)
  spec everything = listed.keys()
  lost = at_risk.filter(link => not link.is_allowed_without(listed))
  if lost.is_empty() { return }

  for at, p in spare {
    invariant every other: Permission {
      listed.has(other) == (everything.has(other) and not spare[..at].has(other))
    }

    _ = listed.swap_remove(p)
  }

  spec before = listed.keys()
  if spare.size > 1 {
    half = spare.size / 2
    add_spare(edit listed, spare[..half], lost)
    spec between = listed.keys()
    add_spare(edit listed, spare[half..], lost)
    proof if are_new {
      halves_suffice(listed.keys(), between, before, spare, half, lost)
    }
  } else {
    proof if are_new and spare.size == 1 { deleting_less(lost, everything, before + [spare[0]]) }
  }

  proof if are_new {
    only_lost_matter(listed.keys(), before, (old listed).keys(), everything, spare, lost, at_risk)
  }
}

fn UsedLink.is_allowed_without(self, deleted: Set<Permission>) -> Bool {
  claim result == survives(@covering, deleted.keys(), @from, @to)

  kept = @covering.filter(p => not deleted.has(p))
  proof survives_as(kept, @covering, deleted.keys(), @from, @to)
  is_allowed_by(kept)
}

// Returns the links that calls take and that are allowed, since no other relies on an allow. A
// callback takes the link of each of its registrants, even if the call is forbidden.
pub fn used_links(diagram: Diagram, functions: [Function], traffic: [Traffic]) -> List<UsedLink> {
  claim are_used_in(result, diagram, functions, traffic)

  var used = List<UsedLink>()
  for (from, to) in ends_seen(functions, traffic) {
    if diagram.allows(from, to) {
      used.push(UsedLink {
        from: diagram.components[from].path,
        to: diagram.components[to].path,
        covering: diagram.covering(from, to),
      })
    }
  }

  used
}

// Returns each pair of components that calls go between.
fn ends_seen(functions: [Function], traffic: [Traffic]) -> Set<(ComponentId, ComponentId)> {
  claim every ends: (ComponentId, ComponentId) {
    result.has(ends) == any calls in traffic { joins(ends, functions, calls) }
  }

  var seen = Set<(ComponentId, ComponentId)>()
  for calls in traffic {
    for source in calls.sources {
      if ends_of(functions[source], functions[calls.route.target]) is some(ends) { seen.add(ends) }
    }
  }

  seen
}
