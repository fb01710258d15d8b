// Why the unseen links are the unused allows and the spare ones, and can all be deleted.

part of unseen

// Whether some calls, as one of their sources answers for them, go from one component to another.
spec fn joins(ends: (ComponentId, ComponentId), functions: [Function], calls: Traffic) -> Bool {
  ends.0 != ends.1
    and functions.get(calls.route.target)?.home == ends.1
    and any source in calls.sources { functions.get(source)?.home == ends.0 }
}

spec fn is_between(link: UsedLink, ends: (ComponentId, ComponentId), diagram: Diagram) -> Bool {
  diagram.components.get(ends.0)?.path == link.from
    and diagram.components.get(ends.1)?.path == link.to
}

spec fn is_sound(link: UsedLink, permissions: [Permission]) -> Bool {
  opaque

  are_covering(link.covering, permissions, link.from, link.to)
    and is_allowed(permissions, link.from, link.to)
}

spec fn is_link_of(
  link: UsedLink,
  ends: (ComponentId, ComponentId),
  diagram: Diagram,
  functions: [Function],
  traffic: [Traffic],
) -> Bool {
  is_between(link, ends, diagram) and any calls in traffic { joins(ends, functions, calls) }
}

spec fn is_open(ends: (ComponentId, ComponentId), diagram: Diagram) -> Bool {
  (some(from), some(to)) =
    (diagram.components.get(ends.0), diagram.components.get(ends.1)) else return false
  is_allowed(diagram.permissions, from.path, to.path)
}

spec fn are_used_in(
  used: [UsedLink],
  diagram: Diagram,
  functions: [Function],
  traffic: [Traffic],
) -> Bool {
  (every link in used {
    is_sound(link, diagram.permissions) and any ends: (ComponentId, ComponentId) {
      is_link_of(link, ends, diagram, functions, traffic)
    }
  })
    and every ends: (ComponentId, ComponentId) {
      if is_open(ends, diagram) and (any calls in traffic { joins(ends, functions, calls) }) {
        any link in used { is_link_of(link, ends, diagram, functions, traffic) }
      }
    }
}

spec fn takes(design: Design, route: NamedRoute, from: Text, to: Text) -> Bool {
  opaque

  from != to
    and home(design, route.target) == to
    and any source in sources(design, route) { home(design, source) == from }
}

spec fn are_used(used: [UsedLink], design: Design, calls: [Call]) -> Bool {
  (every link in used {
    is_sound(link, design.permissions)
      and any call in calls { takes(design, route_of(design, call), link.from, link.to) }
  })
    and every call in calls {
      every from: Text {
        every to: Text {
          if takes(design, route_of(design, call), from, to)
              and is_allowed(design.permissions, from, to) {
            any link in used { link.from == from and link.to == to }
          }
        }
      }
    }
}

pub proof fn used_by_name(
  used: [UsedLink],
  design: Design,
  diagram: Diagram,
  functions: [Function],
  traffic: [Traffic],
  calls: [Call],
) {
  require diagram.follows(design), accounts_for(design, functions, traffic, calls)
  require are_used_in(used, diagram, functions, traffic)

  claim are_used(used, design, calls)

  each_call_is_merged(design, functions, traffic, calls)
  prove every merged in traffic {
    every from: Text {
      every to: Text {
        takes(design, merged.route.named(functions), from, to)
          == any ends: (ComponentId, ComponentId) {
            joins(ends, functions, merged)
              and design.components.get(ends.0)?.path == from
              and design.components.get(ends.1)?.path == to
          }
      }
    }
  } by {
    takes_by_name(from, to, design, diagram, functions, merged)
  }
}

proof fn takes_by_name(
  from: Text,
  to: Text,
  design: Design,
  diagram: Diagram,
  functions: [Function],
  merged: Traffic,
) {
  require diagram.follows(design), every function in functions { function.follows(design) }
  require are_sources(merged.sources, design, functions, merged.route)

  claim takes(design, merged.route.named(functions), from, to)
    == any ends: (ComponentId, ComponentId) {
      joins(ends, functions, merged)
        and design.components.get(ends.0)?.path == from
        and design.components.get(ends.1)?.path == to
    }

  prove every id in merged.sources {
    if functions[id].home is some(caller) and functions[merged.route.target].home is some(target) {
      joins((caller, target), functions, merged)
        == (design.components[caller].path != design.components[target].path)
    }
  }
}

spec fn are_allowed(used: [UsedLink]) -> Bool {
  every link in used { is_allowed(link.covering, link.from, link.to) }
}

spec fn is_relied_on(p: Permission, used: [UsedLink]) -> Bool {
  any link in used { decides(p, link.covering, link.from, link.to) }
}

spec fn is_needed(p: Permission, used: [UsedLink]) -> Bool {
  any link in used {
    decides(p, link.covering, link.from, link.to)
      and not survives(link.covering, [p], link.from, link.to)
  }
}

spec fn all_survive(links: [UsedLink], deleted: [Permission]) -> Bool {
  every link in links { survives(link.covering, deleted, link.from, link.to) }
}

proof fn unused_can_go(links: [UsedLink], deleted: [Permission]) {
  require are_allowed(links),
    every p in deleted { p.effect is :allow and not is_relied_on(p, links) }

  claim all_survive(links, deleted)

  prove every link in links { survives(link.covering, deleted, link.from, link.to) } by {
    survives_by_deciders(link.covering, deleted, link.from, link.to)
  }
}

proof fn deleting_less(links: [UsedLink], fewer: [Permission], more: [Permission]) {
  require every p in fewer { more.has(p) }
  require every p in more { p.effect is :allow }

  claim every link in links {
    if survives(link.covering, more, link.from, link.to) {
      survives(link.covering, fewer, link.from, link.to)
    }
  } by {
    survives_less(link.covering, fewer, more, link.from, link.to)
  }
}

spec fn can_be_added(spare: [Permission], listed: [Permission]) -> Bool {
  spare.all_distinct(p => p)
    and (every p in spare { p.effect is :allow and not listed.has(p) })
    and every p in listed { p.effect is :allow }
}

// What couldn't go before the second half was added still can't.
proof fn halves_suffice(
  after: [Permission],
  between: [Permission],
  before: [Permission],
  spare: [Permission],
  half: Size,
  links: [UsedLink],
) {
  require half <= spare.size, can_be_added(spare, before)
  require has_all_that_can_go(between, before, spare[..half], links)
  require not can_be_added(spare[half..], between)
    or has_all_that_can_go(after, between, spare[half..], links)

  claim has_all_that_can_go(after, before, spare, links)

  prove can_be_added(spare[half..], between)
  prove every p in spare[..half] { after.has(p) or not all_survive(links, after + [p]) } by {
    deleting_less(links, between + [p], after + [p])
  }
}

// A link that survives deleting them all survives deleting any of them.
proof fn only_lost_matter(
  after: [Permission],
  restored: [Permission],
  before: [Permission],
  everything: [Permission],
  spare: [Permission],
  lost: [UsedLink],
  links: [UsedLink],
) {
  require can_be_added(spare, before), has_all_that_can_go(after, restored, spare, lost)
  require every p: Permission {
    restored.has(p) == before.has(p) and everything.has(p) == (before.has(p) or spare.has(p))
  }

  require identical(
    lost,
    links.filter(link => not survives(link.covering, everything, link.from, link.to)),
  )

  claim has_all_that_can_go(after, before, spare, links)

  deleting_less(lost, restored, before)
  deleting_less(links, after, everything)
}

// Either all that can go has been added, or nothing has, and then only the lost links matter.
spec fn was_tried(
  listed: [Permission],
  before: [Permission],
  spare: [Permission],
  lost: [UsedLink],
  links: [UsedLink],
) -> Bool {
  if lost.size == 0 or spare.size <= 1 { return has_all_that_can_go(listed, before, spare, links) }

  can_be_added(spare, listed) and every after: List<Permission> {
    if has_all_that_can_go(after, listed, spare, lost) {
      has_all_that_can_go(after, before, spare, links)
    }
  }
}

proof fn trying_all(
  listed: [Permission],
  before: [Permission],
  everything: [Permission],
  spare: [Permission],
  lost: [UsedLink],
  trimmed: [UsedLink],
  links: [UsedLink],
) {
  require can_be_added(spare, before)
  require every p: Permission { everything.has(p) == (before.has(p) or spare.has(p)) }
  require every p: Permission {
    listed.has(p) == if lost.size == 0 { everything.has(p) } else { before.has(p) }
  }

  require identical(
    lost,
    links.filter(link => not survives(link.covering, everything, link.from, link.to)),
  )

  require trimmed.size == lost.size,
    every at, link in trimmed { is_without(link, lost[at], listed) }

  claim was_tried(listed, before, spare, trimmed, links)

  if lost.size == 0 {
    deleting_less(links, listed, everything)
  } else if spare.size <= 1 {
    if spare.size == 1 { deleting_less(lost, everything, listed + [spare[0]]) }
    only_lost_matter(listed, listed, before, everything, spare, lost, links)
  } else {
    prove every after: List<Permission> {
      if has_all_that_can_go(after, listed, spare, trimmed) {
        has_all_that_can_go(after, before, spare, links)
      }
    } by {
      trimming_changes_nothing(after, listed, spare, trimmed, lost)
      only_lost_matter(after, listed, before, everything, spare, lost, links)
    }
  }
}

spec fn is_without(trimmed: UsedLink, link: UsedLink, deleted: [Permission]) -> Bool {
  trimmed.from == link.from and trimmed.to == link.to and every p: Permission {
    trimmed.covering.has(p) == (link.covering.has(p) and not deleted.has(p))
  }
}

// What's listed stays listed, so it doesn't matter whether a link still has it.
proof fn trimming_changes_nothing(
  after: [Permission],
  listed: [Permission],
  spare: [Permission],
  trimmed: [UsedLink],
  links: [UsedLink],
) {
  require can_be_added(spare, listed), has_all_that_can_go(after, listed, spare, trimmed)
  require trimmed.size == links.size,
    every at, link in trimmed { is_without(link, links[at], listed) }

  claim has_all_that_can_go(after, listed, spare, links)

  survive_alike(listed, listed, trimmed, links)
  survive_alike(after, listed, trimmed, links)
  prove every p in spare {
    all_survive(trimmed, after + [p]) == all_survive(links, after + [p])
  } by {
    survive_alike(after + [p], listed, trimmed, links)
  }
}

proof fn survive_alike(
  deleted: [Permission],
  listed: [Permission],
  trimmed: [UsedLink],
  links: [UsedLink],
) {
  require every p in listed { deleted.has(p) }
  require trimmed.size == links.size,
    every at, link in trimmed { is_without(link, links[at], listed) }

  claim all_survive(trimmed, deleted) == all_survive(links, deleted)

  prove every at, link in links {
    survives(trimmed[at].covering, deleted, link.from, link.to)
      == survives(link.covering, deleted, link.from, link.to)
  } by {
    survives_trimmed(trimmed[at].covering, link.covering, deleted, link.from, link.to)
  }
}

spec fn has_all_that_can_go(
  after: [Permission],
  before: [Permission],
  spare: [Permission],
  at_risk: [UsedLink],
) -> Bool {
  (every p: Permission { spare.has(p) or after.has(p) == before.has(p) })
    and (not all_survive(at_risk, before) or all_survive(at_risk, after))
    and every p in spare { after.has(p) or not all_survive(at_risk, after + [p]) }
}

spec fn are_unseen_among(found: Unseen, permissions: [Permission], used: [UsedLink]) -> Bool {
  (every p: Permission {
    found.links.has(p)
      == (found.spare.has(p)
        or (permissions.has(p) and p.effect is :allow and not is_relied_on(p, used)))
  })
    and (every p in found.spare {
      p.effect is :allow and is_relied_on(p, used) and not is_needed(p, used)
    })
    and all_survive(used, found.links)
    and every p in permissions {
      if p.effect is :allow and not is_needed(p, used) {
        found.links.has(p) or not all_survive(used, found.links + [p])
      }
    }
}

proof fn lists_enough(
  found: Unseen,
  listed: [Permission],
  needless: [Permission],
  unused: [Permission],
  spare: [Permission],
  permissions: [Permission],
  used: [UsedLink],
) {
  require are_allowed(used), spare.all_distinct(p => p)
  require not can_be_added(spare, unused) or has_all_that_can_go(listed, unused, spare, used)
  require every p: Permission {
    needless.has(p) == (permissions.has(p) and p.effect is :allow and not is_needed(p, used))
  }

  require every p: Permission {
    unused.has(p) == (needless.has(p) and not is_relied_on(p, used))
      and spare.has(p) == (needless.has(p) and is_relied_on(p, used))
  }

  require every p: Permission {
    found.links.has(p) == (needless.has(p) and listed.has(p))
      and found.spare.has(p) == (spare.has(p) and listed.has(p))
  }

  claim are_unseen_among(found, permissions, used)

  prove can_be_added(spare, unused)

  unused_can_go(used, unused)
  deleting_less(used, found.links, listed)
  prove every p in spare { listed.has(p) or not all_survive(used, found.links + [p]) } by {
    deleting_less(used, listed + [p], found.links + [p])
  }
}

pub proof fn unseen_by_name(
  found: Unseen,
  permissions: [Permission],
  used: [UsedLink],
  design: Design,
  calls: [Call],
) {
  require are_used(used, design, calls), are_once_each(permissions, design.permissions)
  require not are_allowed(used) or are_unseen_among(found, permissions, used)

  claim are_unseen(found.links, found.spare, design, calls)

  prove every link in used { is_allowed(link.covering, link.from, link.to) } by {
    only_covering_matter(link.covering, design.permissions, link.from, link.to)
  }

  prove every p: Permission {
    if p.effect is :allow {
      is_unused(design, calls, p) == (design.permissions.has(p) and not is_relied_on(p, used))
        and is_spare(design, calls, p) == (is_relied_on(p, used) and not is_needed(p, used))
    }
  } by {
    relies_by_name(p, used, design, calls)
    needs_by_name(p, used, design, calls)
  }

  losses_by_name(found.links, used, design, calls)

  // The same goes for the list with one more allow, which is why a spare one may be left out.
  prove every p in design.permissions {
    takes_a_link(design, calls, found.links + [p]) != all_survive(used, found.links + [p])
  }
}

proof fn relies_by_name(p: Permission, used: [UsedLink], design: Design, calls: [Call]) {
  require are_used(used, design, calls), p.effect is :allow

  claim is_relied_on(p, used) == any call in calls { relies_on(design, route_of(design, call), p) }

  prove every link in used {
    decides(p, link.covering, link.from, link.to)
      == decides(p, design.permissions, link.from, link.to)
  } by {
    only_covering_matter(link.covering, design.permissions, link.from, link.to)
  }
}

proof fn needs_by_name(p: Permission, used: [UsedLink], design: Design, calls: [Call]) {
  require are_used(used, design, calls), p.effect is :allow

  claim is_needed(p, used) == takes_a_link(design, calls, [p])

  losses_by_name([p], used, design, calls)
  prove every link in used {
    decides(p, link.covering, link.from, link.to)
      or survives(link.covering, [p], link.from, link.to)
  } by {
    only_covering_matter(link.covering, design.permissions, link.from, link.to)
    if not decides(p, link.covering, link.from, link.to) {
      survives_by_deciders(link.covering, [p], link.from, link.to)
    }
  }
}

proof fn losses_by_name(deleted: [Permission], used: [UsedLink], design: Design, calls: [Call]) {
  require are_used(used, design, calls)

  claim all_survive(used, deleted) != takes_a_link(design, calls, deleted)

  prove every link in used {
    survives(link.covering, deleted, link.from, link.to)
      == survives(design.permissions, deleted, link.from, link.to)
  } by {
    survives_by_covering(link.covering, design.permissions, deleted, link.from, link.to)
  }
}

// If the unseen links are deleted, each call keeps its verdict, and is new just if it was.
pub proof fn same_verdicts_and_new_calls(
  design: Design,
  after: Design,
  unseen: [Permission],
  calls: [Call],
  accepted: Baseline,
) {
  require not takes_a_link(design, calls, unseen), every p in unseen { p.effect is :allow }
  require identical(after, Design { ..design, permissions: after.permissions })
  require every p: Permission {
    after.permissions.has(p) == (design.permissions.has(p) and not unseen.has(p))
  }

  claim every call in calls {
    is_new(after, accepted, route_of(after, call))
      == is_new(design, accepted, route_of(design, call))
  }

  claim count_new(after, accepted, calls) == count_new(design, accepted, calls)

  claim every verdict: Verdict {
    count_with(after, calls, verdict) == count_with(design, calls, verdict)
  }

  prove every call in calls {
    verdict_on(after, route_of(after, call)) == verdict_on(design, route_of(design, call))
      and is_new(after, accepted, route_of(after, call))
        == is_new(design, accepted, route_of(design, call))
  } by {
    route_is_judged_alike(design, after, unseen, route_of(design, call), accepted)
  }
}

proof fn route_is_judged_alike(
  design: Design,
  after: Design,
  unseen: [Permission],
  route: NamedRoute,
  accepted: Baseline,
) {
  require identical(after, Design { ..design, permissions: after.permissions })
  require every p in unseen { p.effect is :allow }
  require every p: Permission {
    after.permissions.has(p) == (design.permissions.has(p) and not unseen.has(p))
  }

  require not loses_link(design, route, unseen)

  claim verdict_on(after, route) == verdict_on(design, route)
  claim is_new(after, accepted, route) == is_new(design, accepted, route)

  prove sources(after, route) == sources(design, route)

  // Nobody loses a link, and deleting allows gives nobody one.
  prove every source in sources(design, route) {
    judgment(after, source, route.target) == judgment(design, source, route.target)
  } by {
    if home(design, source) is some(from) and home(design, route.target) is some(to) {
      more_allow_more(after.permissions, design.permissions, from, to)
      more_allow_more(
        design.permissions.filter(p => not unseen.has(p)),
        after.permissions,
        from,
        to,
      )
    }
  }
}
