// Why a permission that decides nothing can be deleted, or left unread.

part of permissions

// Going by the paths' lengths is the same as asking which components are nested in which.
pub proof fn deeper_is_narrower(p: Permission, other: Permission, from: Text, to: Text) {
  require applies(p, from, to), applies(other, from, to)

  claim is_deeper(p, other)
    == (applies(other, p.from, p.to) and (p.from != other.from or p.to != other.to))
}

pub proof fn only_deciders_matter(all: [Permission], kept: [Permission], from: Text, to: Text) {
  require every p in kept { all.has(p) }
  require every p in all {
    kept.has(p) or (p.effect is :allow and not decides(p, all, from, to))
  }

  claim is_allowed(kept, from, to) == is_allowed(all, from, to)

  prove every p in all {
    if is_allowed(all, from, to) and applies(p, from, to) {
      any last in all {
        decides(last, all, from, to) and (last == p or is_deeper(last, p))
      }
    }
  } by {
    exceptions_end(p, all, from, to)
  }
}

// In an allowed link, following ever narrower permissions ends at one that decides.
proof fn exceptions_end(p: Permission, all: [Permission], from: Text, to: Text) {
  require all.has(p), applies(p, from, to), is_allowed(all, from, to)
  decreases from.size + to.size - p.from.size - p.to.size

  claim any last in all {
    decides(last, all, from, to) and (last == p or is_deeper(last, p))
  }

  if all.first_where(other => applies(other, from, to) and is_deeper(other, p)) is some(deeper) {
    exceptions_end(deeper, all, from, to)
  }
}

// Permissions that don't cover a link have no say in it.
pub proof fn only_covering_matter(covering: [Permission], all: [Permission], from: Text, to: Text) {
  require are_covering(covering, all, from, to)

  claim is_allowed(covering, from, to) == is_allowed(all, from, to)
  claim every p: Permission { decides(p, covering, from, to) == decides(p, all, from, to) }
}

pub proof fn repeats_change_nothing(distinct: [Permission], all: [Permission]) {
  require are_once_each(distinct, all)

  claim every from: Text {
    every to: Text { is_allowed(distinct, from, to) == is_allowed(all, from, to) }
  }
}

// Deleting allows never allows a link.
pub proof fn more_allow_more(fewer: [Permission], more: [Permission], from: Text, to: Text) {
  require every p in fewer { more.has(p) }
  require every p in more { fewer.has(p) or p.effect is :allow }

  claim if is_allowed(fewer, from, to) { is_allowed(more, from, to) }
}

pub proof fn survives_less(
  all: [Permission],
  fewer: [Permission],
  more: [Permission],
  from: Text,
  to: Text,
) {
  require every p in fewer { more.has(p) }
  require every p in more { p.effect is :allow }

  claim if survives(all, more, from, to) { survives(all, fewer, from, to) }

  more_allow_more(all.filter(p => not more.has(p)), all.filter(p => not fewer.has(p)), from, to)
}

pub proof fn survives_by_deciders(all: [Permission], deleted: [Permission], from: Text, to: Text) {
  require every p in deleted { p.effect is :allow and not decides(p, all, from, to) }

  claim survives(all, deleted, from, to) == is_allowed(all, from, to)

  only_deciders_matter(all, all.filter(p => not deleted.has(p)), from, to)
}

pub proof fn survives_as(
  kept: [Permission],
  all: [Permission],
  deleted: [Permission],
  from: Text,
  to: Text,
) {
  require every p: Permission {
    if applies(p, from, to) { kept.has(p) == (all.has(p) and not deleted.has(p)) }
  }

  claim survives(all, deleted, from, to) == is_allowed(kept, from, to)

  left = all.filter(p => not deleted.has(p))
  covering = kept.filter(p => applies(p, from, to))
  only_covering_matter(covering, kept, from, to)
  only_covering_matter(covering, left, from, to)
}

pub proof fn survives_by_covering(
  covering: [Permission],
  all: [Permission],
  deleted: [Permission],
  from: Text,
  to: Text,
) {
  require are_covering(covering, all, from, to)

  claim survives(covering, deleted, from, to) == survives(all, deleted, from, to)

  survives_as(covering.filter(p => not deleted.has(p)), all, deleted, from, to)
}

pub proof fn survives_trimmed(
  trimmed: [Permission],
  all: [Permission],
  deleted: [Permission],
  from: Text,
  to: Text,
) {
  require every p: Permission { deleted.has(p) or trimmed.has(p) == all.has(p) }

  claim survives(trimmed, deleted, from, to) == survives(all, deleted, from, to)

  survives_as(trimmed.filter(p => not deleted.has(p)), all, deleted, from, to)
}
