// Finds the allows that a design could do without: the unused ones and the spare ones.

import ./design { Permission }
import ./diagram { Diagram }
import ./functions { ComponentId, Function }
import ./links { ends_of }
import ./permissions { deciding, is_allowed }
import ./recording { Traffic }
import ./totals { charge }

pub data Unseen { links: List<Permission>, spare: List<Permission> }

// A link that recorded calls take, for any of those who answer for them.
type UsedLink {
  from: Text,
  to: Text,
  covering: List<Permission>,
  // Whether any of those calls isn't forbidden, and so would become forbidden without the link.
  must_stay: Bool,
}

// Both lists are in the order first declared. A callback relies on the permission of each of its
// registrants, and a bypass still uses its link.
pub fn unseen_links(diagram: Diagram, functions: [Function], traffic: [Traffic]) -> Unseen {
  used = used_links(diagram, functions, traffic)
  var relied_on = Set<Permission>(), needed = Set<Permission>()
  for link in used {
    deciders = deciding(link.covering, link.from, link.to)
    relied_on.extend(deciders)
    needed.extend(deciders.filter(p => not link.is_allowed_without(Set.of([p]))))
  }

  needless =
    Set.of(diagram.permissions.filter(p => p.effect is :allow and not needed.has(p))).keys()
  var listed = Set.of(needless.filter(p => not relied_on.has(p)))
  at_risk = used.filter(link => link.must_stay)
  add_spare(edit listed, needless.filter(p => relied_on.has(p)), at_risk)
  links = needless.filter(p => listed.has(p))
  Unseen { links, spare: links.filter(p => relied_on.has(p)) }
}

// An allow may be spare only thanks to an unused one, or to another spare one, and the user deletes
// them all together. So each is added in turn, unless one of the links at risk would then be lost.
// They're tried all at once, and then by halves, since thousands may cover the same link.
fn add_spare(edit listed: Set<Permission>, spare: [Permission], at_risk: [Frozen<UsedLink>]) {
  listed.extend(spare)
  lost = at_risk.filter(link => not link.is_allowed_without(listed))
  if lost.is_empty() { return }

  for p in spare { _ = listed.swap_remove(p) }
  if spare.size > 1 {
    half = spare.size / 2
    add_spare(edit listed, spare[..half], lost)
    add_spare(edit listed, spare[half..], lost)
  }
}

fn UsedLink.is_allowed_without(self, deleted: Set<Permission>) -> Bool {
  is_allowed(@covering.filter(p => not deleted.has(p)), @from, @to)
}

// Returns the links that calls take and that are allowed, since no other relies on an allow.
fn used_links(
  diagram: Diagram,
  functions: [Function],
  traffic: [Traffic],
) -> List<Frozen<UsedLink>> {
  var used = List<Frozen<UsedLink>>()
  for (from, to), must_stay in ends_seen(diagram, functions, traffic) {
    if diagram.allows(from, to) {
      used.push(Frozen.of(UsedLink {
        from: diagram.components[from].path,
        to: diagram.components[to].path,
        covering: diagram.covering(from, to),
        must_stay,
      }))
    }
  }

  used
}

// For each pair of components that calls go between, whether any of those calls isn't forbidden.
fn ends_seen(
  diagram: Diagram,
  functions: [Function],
  traffic: [Traffic],
) -> Map<(ComponentId, ComponentId), Bool> {
  var seen = Map<(ComponentId, ComponentId), Bool>()
  for calls in traffic {
    must_stay = charge(diagram, functions, calls).verdict is not :forbidden
    for source in calls.sources {
      ends = ends_of(functions[source], functions[calls.route.target]) else continue
      seen[ends] = must_stay or seen.get(ends) == true
    }
  }

  seen
}
