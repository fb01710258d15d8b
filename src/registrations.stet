// Finds the registrations that apply to a call. Hundreds may have the same wide pattern, so they're
// kept once, by pattern, and a function only keeps the patterns that match it.

part proofs/registrations

import ./design { Callback }
import ./meaning { matches }
import ./pattern_index { PatternIndex }

pub type Registrations {
  pub readonly callbacks: List<Callback>,
  // The registrations that have each `pattern`.
  groups: Map<Text, Group>,
  // Each `pattern` once, and each `called_by` once.
  patterns: PatternIndex,
  called_by_patterns: PatternIndex,
}
  claim are_filed(@groups, @callbacks)
  claim every _, group in @groups { group.index.patterns == group.positions.keys() }
  claim every callback in @callbacks {
    @patterns.patterns.has(callback.pattern)
      and @called_by_patterns.patterns.has(callback.called_by)
  }

// The positions of some registrations by their `called_by`, with an index to match a name by.
type Group { positions: Map<Text, List<Size>> = Map(), index: PatternIndex = PatternIndex([]) }

pub fn Registrations.new(callbacks: [Callback]) -> Registrations {
  claim result.callbacks == callbacks

  var groups = Map<Text, Group>()
  for at, callback in callbacks {
    invariant are_filed(groups, callbacks[..at])

    edit group = groups.get_or_insert(callback.pattern, Group {})
    group.positions.get_or_insert(callback.called_by, []).push(at)
  }

  for _, edit group in groups { group.index = PatternIndex(group.positions.keys()) }

  patterns = PatternIndex(groups.keys())
  called_by_patterns =
    PatternIndex(Set.of(callbacks.map(callback => callback.called_by)).into_list())
  Registrations { callbacks, groups, patterns, called_by_patterns }
}

// Returns each `pattern` that matches a name, once.
pub fn Registrations.patterns_for(self, name: Str) -> List<Text> {
  claim every callback in @callbacks {
    result.has(callback.pattern) == matches(callback.pattern, name)
  }

  @patterns.matching(name)
}

// Returns each `called_by` that matches a name, once.
pub fn Registrations.called_by_patterns_for(self, name: Str) -> List<Text> {
  claim every callback in @callbacks {
    result.has(callback.called_by) == matches(callback.called_by, name)
  }

  @called_by_patterns.matching(name)
}

// Whether any registration has one of these patterns, and this `called_by`.
pub fn Registrations.has(self, patterns: [Text], called_by: Str) -> Bool {
  claim every callback in @callbacks {
    if patterns.has(callback.pattern) and callback.called_by == called_by { result }
  }

  patterns.any(pattern => @groups.get(pattern) is some(group) and group.positions.has(called_by))
}

// Returns the registrations that have one of these patterns, and whose `called_by` matches a caller
// or is among those that its helpers matched. They're in the order declared.
pub fn Registrations.fired(
  self,
  patterns: [Text],
  caller: Str,
  called_by_patterns: [Text],
) -> List<Callback> {
  claim result
    == @callbacks.filter(callback => is_fired(callback, patterns, caller, called_by_patterns))

  var found = patterns.flat_map(pattern => @fired_as(pattern, caller, called_by_patterns))
  prove every at in found {
    @callbacks.get(at) is some(callback)
      and is_fired(callback, patterns, caller, called_by_patterns)
  }

  prove every at, callback in @callbacks {
    found.has(at) or not is_fired(callback, patterns, caller, called_by_patterns)
  }

  found.sort()
  found.dedup()
  proof in_order(
    found,
    @callbacks,
    callback => is_fired(callback, patterns, caller, called_by_patterns),
  )
  found.map(at => @callbacks[at])
}

// Returns the positions of those that have this pattern.
fn Registrations.fired_as(
  self,
  pattern: Text,
  caller: Str,
  called_by_patterns: [Text],
) -> List<Size> {
  claim every at: Size {
    result.has(at)
      == (@callbacks.get(at) is some(callback)
        and is_fired(callback, [pattern], caller, called_by_patterns))
  }

  group = @groups[pattern]
  var matched = group.index.matching(caller)
  matched.extend(called_by_patterns)
  matched.flat_map(called_by => group.positions.get(called_by) else [])
}

// The rest of this file is the terms of the claims above.

pub spec fn is_fired(
  callback: Callback,
  patterns: [Text],
  caller: Str,
  called_by_patterns: [Text],
) -> Bool {
  patterns.has(callback.pattern)
    and (matches(callback.called_by, caller) or called_by_patterns.has(callback.called_by))
}

spec fn are_filed(groups: Map<Text, Group>, callbacks: [Callback]) -> Bool {
  (every at, callback in callbacks {
    groups.get(callback.pattern) is some(group)
      and group.positions.get(callback.called_by) is some(filed)
      and filed.has(at)
  })
    and every pattern, group in groups {
      every called_by, filed in group.positions {
        every at in filed {
          callbacks.get(at) is some(callback)
            and callback.pattern == pattern
            and callback.called_by == called_by
        }
      }
    }
}
