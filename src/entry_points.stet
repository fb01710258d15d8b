// Finds the components that have a function as an entry point.

import ./design { Component }
import ./functions { ComponentId }
import ./meaning { is_entry_point, matches }
import ./pattern_index { PatternIndex }

pub type EntryPoints {
  pub readonly components: ProofOnly<List<Component>>,
  // The components that have each pattern.
  owners: Map<Text, List<ComponentId>>,
  index: PatternIndex,
}
  claim are_owners(@owners, @components) and @index.patterns == @owners.keys()

pub fn EntryPoints.new(components: [Component]) -> EntryPoints {
  claim result.components == components

  var owners = Map<Text, List<ComponentId>>()
  for id, component in components { add_owner(edit owners, component.entry_points, id) }

  index = PatternIndex(owners.keys())
  EntryPoints { components: proof_only(components), owners, index }
}

fn add_owner(edit owners: Map<Text, List<ComponentId>>, patterns: [Text], owner: ComponentId) {
  claim every pattern: Text {
    every id: ComponentId {
      owns(owners, pattern, id)
        == (owns(old owners, pattern, id) or (id == owner and patterns.has(pattern)))
    }
  }

  for at, added in patterns {
    invariant every pattern: Text {
      every id: ComponentId {
        owns(owners, pattern, id)
          == (owns(old owners, pattern, id) or (id == owner and patterns[..at].has(pattern)))
      }
    }

    owners.get_or_insert(added, []).push(owner)
  }
}

// Returns each component whose entry points match a name, once.
pub fn EntryPoints.entered_by(self, name: Str) -> List<ComponentId> {
  claim every id: ComponentId {
    result.has(id) == (@components.get(id) is some(component) and is_entry_point(component, name))
  }

  patterns = @index.matching(name)
  var ids = patterns.flat_map(pattern => @owners[pattern])
  prove every id: ComponentId {
    ids.has(id) == any pattern in patterns { owns(@owners, pattern, id) }
  }

  prove every id in ids {
    @components.get(id) is some(component) and is_entry_point(component, name)
  }

  prove every id: ComponentId {
    if @components.get(id) is some(component) {
      every pattern in component.entry_points {
        owns(@owners, pattern, id) and (ids.has(id) or not matches(pattern, name))
      }
    }
  }

  ids.sort()
  ids.dedup()
  ids
}

spec fn owns(owners: Map<Text, List<ComponentId>>, pattern: Text, id: ComponentId) -> Bool {
  owners.get(pattern) is some(ids) and ids.has(id)
}

spec fn are_owners(owners: Map<Text, List<ComponentId>>, components: [Component]) -> Bool {
  every pattern: Text {
    every id: ComponentId {
      owns(owners, pattern, id)
        == (components.get(id) is some(component) and component.entry_points.has(pattern))
    }
  }
}
