// Judges a link by the permissions that cover it, which src/coverage.stet finds.

part proofs/permissions

import ./design { Permission }
import ./meaning { applies, decides, is_allowed, is_deeper, survives }

// Whether the component `inner` is `outer`, or is nested in it at any depth.
pub fn is_within(inner: Str, outer: Str) -> Bool {
  claim result == (inner == outer or (outer.bytes + ['/']).is_prefix_of(inner.bytes))

  inner.starts_with(outer) and (inner.size == outer.size or inner[outer.size] == '/')
}

// A link is allowed if something covers it, and an allow overrides each denial that does.
pub fn is_allowed_by(covering: [read Permission]) -> Bool {
  claim every from: Text {
    every to: Text {
      if all_apply(covering, from, to) { result == is_allowed(covering, from, to) }
    }
  }

  not covering.is_empty() and covering.all(p => {
    p.effect is :allow or covering.any(other => other.effect is :allow and overrides(other, p))
  })
}

// Returns the most specific permissions that allow a link, or those that deny it if it isn't
// allowed. There are none if the design says nothing about it.
pub fn deciding(covering: [read Permission]) -> List<Permission> {
  claim every from: Text {
    every to: Text {
      if all_apply(covering, from, to) {
        every p: Permission { result.has(p) == decides(p, covering, from, to) }
      }
    }
  }

  allowed = is_allowed_by(covering)
  covering.filter_map(p => {
    is_overridden = covering.any(other => overrides(other, p))
    if (p.effect is :allow) == allowed and not is_overridden { copy p } else { none }
  })
}

// A permission overrides another if it's narrower at one end, and no wider at the other. Both cover
// the same link, so the longer of two paths is the narrower, and neither has to be read.
fn overrides(p: Permission, other: Permission) -> Bool {
  claim result == is_deeper(p, other)

  p.from.size >= other.from.size
    and p.to.size >= other.to.size
    and (p.from.size > other.from.size or p.to.size > other.to.size)
}

// The rest of this file is the terms of the claims above.

pub spec fn all_apply(permissions: [Permission], from: Str, to: Str) -> Bool {
  every p in permissions { applies(p, from, to) }
}

pub spec fn are_covering(covering: [Permission], all: [Permission], from: Str, to: Str) -> Bool {
  every p: Permission { covering.has(p) == (all.has(p) and applies(p, from, to)) }
}

pub spec fn are_once_each(distinct: [Permission], all: [Permission]) -> Bool {
  distinct.all_distinct(p => p) and every p: Permission { distinct.has(p) == all.has(p) }
}
