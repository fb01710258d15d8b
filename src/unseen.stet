// Finds the allows that a design could do without: the unused ones and the spare ones.

import ./design { Permission }
import ./diagram { Diagram }
import ./functions { ComponentId, Function }
import ./links { ends_of }
import ./permissions { deciding, is_allowed }
import ./recording { Traffic }
import ./totals { charge }

pub data Unseen { links: List<Permission>, spare: List<Permission> }

// A link that recorded calls take, for any of those who answer for them.
type UsedLink {
  from: Text,
  to: Text,
  covering: List<Permission>,
  // Whether any of those calls isn't forbidden, and so would become forbidden without the link.
  must_stay: Bool,
}

// Both lists are in the order first declared. A callback relies on the permission of each of its
// registrants, and a bypass still uses its link.
pub fn unseen_links(diagram: Diagram, functions: [Function], traffic: [Traffic]) -> Unseen {
  used = used_links(diagram, functions, traffic)
  var relied_on = Set<Permission>(), needed = Set<Permission>()
  for link in used {
    deciders = deciding(link.covering, link.from, link.to)
    relied_on.extend(deciders)
    needed.extend(deciders.filter(p => not link.is_allowed_without(Set.of([p]))))
  }

  needless =
    Set.of(diagram.permissions.filter(p => p.effect is :allow and not needed.has(p))).keys()
  unused = Set.of(needless.filter(p => not relied_on.has(p)))
  listed = with_spare(unused, needless.filter(p => relied_on.has(p)), used)
  links = needless.filter(p => listed.has(p))
  Unseen { links, spare: links.filter(p => relied_on.has(p)) }
}

// An allow may be spare only thanks to an unused one, or to another spare one, and the user deletes
// them all together. So each is added in turn, unless that would make a recorded call forbidden.
fn with_spare(
  take listed: Set<Permission>,
  spare: [Permission],
  used: [UsedLink],
) -> Set<Permission> {
  var all = copy listed
  all.extend(spare)
  at_risk = used.filter(link => link.must_stay and not link.is_allowed_without(all))
  covered = by_permission(at_risk)
  for p in spare {
    listed.add(p)
    if covered.get(p) is some(ids) and ids.any(id => not at_risk[id].is_allowed_without(listed)) {
      _ = listed.swap_remove(p)
    }
  }

  listed
}

// Returns the positions of the links that each permission covers.
fn by_permission(links: [UsedLink]) -> Map<Permission, List<Size>> {
  var covered = Map<Permission, List<Size>>()
  for id, link in links {
    for p in link.covering { covered.get_or_insert(p, []).push(id) }
  }

  covered
}

fn UsedLink.is_allowed_without(self, deleted: Set<Permission>) -> Bool {
  is_allowed(@covering.filter(p => not deleted.has(p)), @from, @to)
}

// Returns the links that calls take and that are allowed, since no other relies on an allow.
fn used_links(diagram: Diagram, functions: [Function], traffic: [Traffic]) -> List<UsedLink> {
  var used = List<UsedLink>()
  for (from, to), must_stay in ends_seen(diagram, functions, traffic) {
    if diagram.allows(from, to) {
      used.push(UsedLink {
        from: diagram.components[from].path,
        to: diagram.components[to].path,
        covering: diagram.covering(from, to),
        must_stay,
      })
    }
  }

  used
}

// For each pair of components that calls go between, whether any of those calls isn't forbidden.
fn ends_seen(
  diagram: Diagram,
  functions: [Function],
  traffic: [Traffic],
) -> Map<(ComponentId, ComponentId), Bool> {
  var seen = Map<(ComponentId, ComponentId), Bool>()
  for calls in traffic {
    must_stay = charge(diagram, functions, calls).verdict is not :forbidden
    for source in calls.sources {
      ends = ends_of(functions[source], functions[calls.route.target]) else continue
      seen[ends] = must_stay or seen.get(ends) == true
    }
  }

  seen
}
