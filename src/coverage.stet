// Finds the permissions that cover a link. Thousands may cover its caller, or its target, so
// they're found by their ends, and the others aren't read.

import ./design { Permission }
import ./functions { ComponentId }
import ./meaning { applies, is_allowed }
import ./permissions { all_apply, are_covering, is_allowed_by, is_within, only_covering_matter }

pub type Coverage {
  // The components' paths.
  pub readonly paths: List<Text>,
  pub readonly permissions: List<Permission>,
  // For each component, those that it's within, and those that are within it. Both include itself.
  pub readonly enclosing: List<List<ComponentId>>,
  parts: List<List<ComponentId>>,
  // For each permission, the components that it names.
  ends: List<(ComponentId, ComponentId)>,
  // The permissions' positions, by the component that each is from and then the one that it's to.
  declared: List<Map<ComponentId, List<Size>>>,
}
  claim are_enclosing(@enclosing, @paths) and are_inverse(@parts, @enclosing)
  claim are_ends(@ends, @paths, @permissions)
  claim @declared.size == @paths.size and are_filed(@declared, @ends)

// Each permission has to name declared components.
pub fn Coverage.new(take paths: List<Text>, take permissions: List<Permission>) -> Coverage {
  claim result.paths == old paths and result.permissions == old permissions

  enclosing = enclosing_each(paths)
  ends = ends_of_each(paths, permissions)
  declared = filed_by_ends(ends, paths.size)
  Coverage { paths, permissions, enclosing, parts: inverse_of(enclosing), ends, declared }
}

// Returns the permissions that cover a link, in the order declared.
pub fn Coverage.of_link(self, from: ComponentId, to: ComponentId) -> List<read Permission> {
  require from < @paths.size, to < @paths.size

  claim are_covering(result, @permissions, @paths[from], @paths[to])

  var found = List<Size>()
  for nth, outer in @enclosing[from] {
    invariant every at: Size {
      found.has(at)
        == (at < @ends.size
          and @enclosing[from][..nth].has(@ends[at].0)
          and is_within(@paths[to], @permissions[at].to))
    }

    found += @declared_from(outer, to)
  }

  prove every at, p in @permissions { found.has(at) == applies(p, @paths[from], @paths[to]) }
  found.sort()
  covering: List<read Permission> = found.map(at => @permissions[at])
  prove every p in @permissions { covering.has(p) or not applies(p, @paths[from], @paths[to]) }
  covering
}

// Returns the positions of the permissions that are from this very component, and cover a target.
fn Coverage.declared_from(self, from: ComponentId, target: ComponentId) -> List<Size> {
  claim every at: Size {
    result.has(at)
      == (at < @ends.size
        and @ends[at].0 == from
        and is_within(@paths[target], @permissions[at].to))
  }

  // Either may be large, so the smaller is the one that's read.
  (group, enclosing) = (@declared[from], @enclosing[target])
  targets = if group.size < enclosing.size {
    group.keys().filter(to => is_within(@paths[target], @paths[to]))
  } else {
    enclosing
  }

  prove every at, (start, end) in @ends {
    if start == from and is_within(@paths[target], @permissions[at].to) {
      targets.has(end) and group.get(end) is some(filed) and filed.has(at)
    }
  }

  targets.flat_map(to => group.get(to) else [])
}

// Returns, for each calling component, whether it may call each component.
pub fn Coverage.allowed_links(self) -> List<List<Bool>> {
  claim result.size == @paths.size
    and every from, row in result { is_row_of(row, @paths[from], @paths, @permissions) }

  // These lists are used again for each row, since there may be millions of links.
  var covering = List.filled(@paths.size, List<read Permission>()), rows = List<List<Bool>>()
  for nth, from in @paths {
    invariant covering.size == @paths.size and rows.size == nth
    invariant every done, row in rows { is_row_of(row, @paths[done], @paths, @permissions) }

    @find_covering(edit covering, from)
    prove every to, found in covering {
      is_allowed(found, from, @paths[to]) == is_allowed(@permissions, from, @paths[to])
    } by {
      only_covering_matter(found, @permissions, from, @paths[to])
    }

    prove every to, found in covering { all_apply(found, from, @paths[to]) }
    rows.push(covering.map(found => is_allowed_by(found)))
  }

  rows
}

// Sets each component's list to the permissions that cover a link to it.
fn Coverage.find_covering(self, edit covering: List<List<read Permission>>, from: Str) {
  from self
  require covering.size == @paths.size

  claim covering.size == @paths.size
    and every to, found in covering { are_covering(found, @permissions, from, @paths[to]) }

  for edit found in covering { found.clear() }

  for at, permission in @permissions {
    invariant covering.size == @paths.size
      and every to, found in covering { are_covering(found, @permissions[..at], from, @paths[to]) }

    if is_within(from, permission.from) {
      add_to_each(edit covering, @parts[@ends[at].1], permission)
    }
  }
}

fn enclosing_each(paths: [Text]) -> List<List<ComponentId>> {
  claim are_enclosing(result, paths)

  paths.map(path => enclosing_one(path, paths))
}

fn enclosing_one(path: Str, paths: [Text]) -> List<ComponentId> {
  claim every id: ComponentId {
    result.has(id) == (paths.get(id) is some(outer) and is_within(path, outer))
  }

  var found = List<ComponentId>()
  for id, outer in paths {
    if is_within(path, outer) { found.push(id) }
  }

  found
}

fn inverse_of(lists: [List<Size>]) -> List<List<Size>> {
  claim are_inverse(result, lists)

  var inverse = List.filled(lists.size, List<Size>())
  for at, ids in lists { add_to_each(edit inverse, ids, at) }

  inverse
}

fn add_to_each<T: Copy + Equal>(edit lists: List<List<T>>, ids: [Size], added: T) {
  from added

  claim lists.size == (old lists).size and every id, list in lists {
    every item: T {
      list.has(item) == ((old lists)[id].has(item) or (item == added and ids.has(id)))
    }
  }

  for next in ids { lists[next].push(added) }
}

fn ends_of_each(paths: [Text], permissions: [Permission]) -> List<(ComponentId, ComponentId)> {
  claim are_ends(result, paths, permissions)

  var ids = Map<Text, ComponentId>()
  for id, path in paths {
    invariant every known, at in ids { paths.get(at) == known }

    ids[path] = id
  }

  permissions.map(permission => (ids[permission.from], ids[permission.to]))
}

fn filed_by_ends(
  ends: [(ComponentId, ComponentId)],
  component_count: Size,
) -> List<Map<ComponentId, List<Size>>> {
  claim result.size == component_count and are_filed(result, ends)

  var declared = List.filled(component_count, Map<ComponentId, List<Size>>())
  for at, (from, to) in ends {
    invariant declared.size == component_count and are_filed(declared, ends[..at])

    declared[from].get_or_insert(to, []).push(at)
  }

  declared
}

// The rest of this file is the terms of the claims above.

pub spec fn is_row_of(row: [Bool], from: Str, paths: [Text], permissions: [Permission]) -> Bool {
  row.size == paths.size and every id, to in paths { row[id] == is_allowed(permissions, from, to) }
}

spec fn are_enclosing(enclosing: [List<ComponentId>], paths: [Text]) -> Bool {
  enclosing.size == paths.size and every inner, ids in enclosing {
    every id: ComponentId {
      ids.has(id) == (paths.get(id) is some(outer) and is_within(paths[inner], outer))
    }
  }
}

spec fn are_inverse(inverse: [List<Size>], lists: [List<Size>]) -> Bool {
  inverse.size == lists.size and every id, list in inverse {
    every item: Size {
      list.has(item) == (item < lists.size and lists[item].has(id))
    }
  }
}

spec fn are_ends(
  ends: [(ComponentId, ComponentId)],
  paths: [Text],
  permissions: [Permission],
) -> Bool {
  ends.size == permissions.size and every at, p in permissions {
    paths.get(ends[at].0) == p.from and paths.get(ends[at].1) == p.to
  }
}

spec fn are_filed(
  declared: [Map<ComponentId, List<Size>>],
  ends: [(ComponentId, ComponentId)],
) -> Bool {
  every from, group in declared {
    every to: ComponentId {
      every at: Size {
        (group.get(to) is some(filed) and filed.has(at))
          == (at < ends.size and ends[at].0 == from and ends[at].1 == to)
      }
    }
  }
}
