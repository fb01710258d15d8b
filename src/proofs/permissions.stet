// Why a permission that decides nothing can be deleted, or left unread.

part of permissions

pub proof fn only_deciders_matter(all: [Permission], kept: [Permission], from: Text, to: Text) {
  require every p in kept { all.has(p) }
  require every p in all {
    kept.has(p) or (p.effect is :allow and not decides(p, all, from, to))
  }

  claim is_allowed(kept, from, to) == is_allowed(all, from, to)

  prove every p in all {
    if is_allowed(all, from, to) and applies(p, from, to) {
      any last in all {
        decides(last, all, from, to) and (last == p or is_deeper(last, p))
      }
    }
  } by {
    exceptions_end(p, all, from, to)
  }
}

// In an allowed link, following ever narrower permissions ends at one that decides.
proof fn exceptions_end(p: Permission, all: [Permission], from: Text, to: Text) {
  require all.has(p), applies(p, from, to), is_allowed(all, from, to)
  decreases from.size + to.size - p.from.size - p.to.size

  claim any last in all {
    decides(last, all, from, to) and (last == p or is_deeper(last, p))
  }

  if all.first_where(other => applies(other, from, to) and is_deeper(other, p)) is some(deeper) {
    exceptions_end(deeper, all, from, to)
  }
}

pub spec fn are_outgoing(outgoing: [Permission], from: Str, permissions: [Permission]) -> Bool {
  every p: Permission {
    outgoing.has(p) == (permissions.has(p) and is_within(from, p.from))
  }
}

// Permissions that don't cover the caller have no say in a link.
pub proof fn only_outgoing_matter(outgoing: [Permission], all: [Permission], from: Text, to: Text) {
  require are_outgoing(outgoing, from, all)

  claim every p: Permission { decides(p, outgoing, from, to) == decides(p, all, from, to) }

  prove is_allowed(outgoing, from, to) == is_allowed(all, from, to)
}
