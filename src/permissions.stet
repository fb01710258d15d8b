// Decides whether one component may call another, by the most specific permissions.

part proofs/permissions

import ./design { Permission }

// Whether the component `inner` is `outer`, or is nested in it at any depth.
pub fn is_within(inner: Str, outer: Str) -> Bool {
  claim result == (inner == outer or (outer.bytes + ['/']).is_prefix_of(inner.bytes))

  inner.starts_with(outer) and (inner.size == outer.size or inner[outer.size] == '/')
}

fn covers(permission: Permission, from: Str, to: Str) -> Bool {
  is_within(from, permission.from) and is_within(to, permission.to)
}

// Returns the permissions that cover a link, each once.
pub fn covering_link(permissions: [Permission], from: Str, to: Str) -> List<Permission> {
  claim are_covering(result, permissions, from, to)

  Set.of(permissions.filter(p => covers(p, from, to))).keys()
}

// A permission overrides another if it's narrower at one end, and no wider at the other.
fn overrides(narrow: Permission, wide: Permission) -> Bool {
  covers(wide, narrow.from, narrow.to) and (narrow.from != wide.from or narrow.to != wide.to)
}

// A link is allowed if something allows it, and every denial of it has a narrower exception.
pub fn is_allowed(permissions: [Permission], from: Str, to: Str) -> Bool {
  // Nothing is allowed by default.
  claim if result {
    any p in permissions { p.effect is :allow and applies(p, from, to) }
  }

  // A denial of this very link can't be got round.
  claim if permissions.any(p => p.effect is :deny and p.from == from and p.to == to) { not result }

  // A denial stands unless an exception is narrower at one end, and no wider at the other.
  claim result
    == ((any p in permissions { p.effect is :allow and applies(p, from, to) })
      and every denial in permissions {
        if denial.effect is :deny and applies(denial, from, to) {
          any p in permissions {
            p.effect is :allow and applies(p, from, to) and is_deeper(p, denial)
          }
        }
      })

  // A permission that's more specific than all that disagree with it decides.
  claim every p in permissions {
    if applies(p, from, to) and is_deeper_than_opponents(p, permissions, from, to) {
      result == (p.effect is :allow)
    }
  }

  permissions.any(p => p.effect is :allow and covers(p, from, to)) and permissions.all(p => {
    p.effect is :allow or not covers(p, from, to) or has_exception(p, permissions, from, to)
  })
}

fn has_exception(denial: Permission, permissions: [Permission], from: Str, to: Str) -> Bool {
  permissions.any(p => p.effect is :allow and covers(p, from, to) and overrides(p, denial))
}

// The same, given the positions of just those that cover the link. All of their paths enclose its
// ends, so the longer of two is the narrower, and none has to be read.
pub fn is_allowed_by(covering: [Size], permissions: [Permission]) -> Bool {
  claim every from: Text {
    every to: Text {
      if are_covering_at(covering, permissions, from, to) {
        result == is_allowed(permissions, from, to)
      }
    }
  }

  not covering.is_empty() and covering.all(at => {
    permissions[at].effect is :allow
      or covering.any(other => is_exception(permissions[other], permissions[at]))
  })
}

fn is_exception(p: Permission, denial: Permission) -> Bool {
  claim result == (p.effect is :allow and is_deeper(p, denial))

  p.effect is :allow
    and p.from.size >= denial.from.size
    and p.to.size >= denial.to.size
    and (p.from.size > denial.from.size or p.to.size > denial.to.size)
}

// The claims have their own terms, so that a slip in `covers` or `overrides` can't reach them.
pub spec fn applies(p: Permission, from: Str, to: Str) -> Bool {
  is_within(from, p.from) and is_within(to, p.to)
}

// Of two paths that enclose the same component, the longer is the deeper.
spec fn is_deeper(p: Permission, other: Permission) -> Bool {
  p.from.size >= other.from.size
    and p.to.size >= other.to.size
    and p.from.size + p.to.size > other.from.size + other.to.size
}

spec fn is_deeper_than_opponents(p: Permission, all: [Permission], from: Str, to: Str) -> Bool {
  every other in all {
    if other.effect != p.effect and applies(other, from, to) { is_deeper(p, other) }
  }
}

pub spec fn are_covering(covering: [Permission], all: [Permission], from: Str, to: Str) -> Bool {
  every p: Permission { covering.has(p) == (all.has(p) and applies(p, from, to)) }
}

pub spec fn are_covering_at(positions: [Size], all: [Permission], from: Str, to: Str) -> Bool {
  every at: Size {
    positions.has(at) == (all.get(at) is some(p) and applies(p, from, to))
  }
}

// Whether a link would be allowed if some permissions were deleted, with any repeats of them.
pub spec fn survives(all: [Permission], deleted: [Permission], from: Str, to: Str) -> Bool {
  opaque

  is_allowed(all.filter(p => not deleted.has(p)), from, to)
}

// Whether a permission is among the most specific for a link, and is on the side that won.
pub spec fn decides(p: Permission, all: [Permission], from: Str, to: Str) -> Bool {
  opaque

  all.has(p)
    and applies(p, from, to)
    and (p.effect is :allow) == is_allowed(all, from, to)
    and every other in all { not (applies(other, from, to) and is_deeper(other, p)) }
}

// Returns the most specific permissions that allow a link, or those that deny it if it isn't
// allowed. There are none if the design says nothing about it.
pub fn deciding(permissions: [Permission], from: Str, to: Str) -> List<Permission> {
  claim every p: Permission { result.has(p) == decides(p, permissions, from, to) }

  covering = covering_link(permissions, from, to)
  allowed = is_allowed(covering, from, to)
  prove every p: Permission {
    covering.has(p) == (permissions.has(p) and applies(p, from, to))
  }

  prove allowed == is_allowed(permissions, from, to)
  prove every p in covering {
    every other in covering { overrides(other, p) == is_deeper(other, p) }
  }

  prove every p in covering {
    decides(p, permissions, from, to)
      == ((p.effect is :allow) == allowed and not covering.any(other => overrides(other, p)))
  }

  covering.filter(p => {
    (p.effect is :allow) == allowed and not covering.any(other => overrides(other, p))
  })
}
