// Finds the registrations that apply to a call. Hundreds may have the same wide pattern, so they're
// kept once, by pattern, and a function only keeps the patterns that match it.

part proofs/registrations

import ./design { Callback }
import ./meaning { matches }
import ./pattern_index { PatternIndex }

pub type Registrations {
  pub readonly callbacks: List<Callback>,
  // Their positions, by `pattern` and then by `called_by`.
  positions: Map<Text, Map<Text, List<Size>>>,
  // Each `pattern` once, and each `called_by` once.
  patterns: PatternIndex,
  dispatchers: PatternIndex,
  // For each `pattern`, the `called_by` patterns that it's registered with.
  dispatchers_of: Map<Text, PatternIndex>,
}
  claim are_filed(@positions, @callbacks)
  claim every callback in @callbacks {
    @patterns.patterns.has(callback.pattern)
      and @dispatchers.patterns.has(callback.called_by)
      and @dispatchers_of.get(callback.pattern) is some(index)
      and index.patterns.has(callback.called_by)
  }

pub fn Registrations.new(callbacks: [Callback]) -> Registrations {
  claim result.callbacks == callbacks

  var positions = Map<Text, Map<Text, List<Size>>>()
  for at, callback in callbacks {
    invariant are_filed(positions, callbacks[..at])

    positions.get_or_insert(callback.pattern, Map()).get_or_insert(callback.called_by, []).push(at)
  }

  var dispatchers_of = Map<Text, PatternIndex>()
  for pattern, group in positions {
    invariant every done, indexed in positions {
      _rest.has(done) or dispatchers_of.get(done)?.patterns == indexed.keys()
    }

    dispatchers_of[pattern] = PatternIndex(group.keys())
  }

  patterns = PatternIndex(positions.keys())
  dispatchers = PatternIndex(Set.of(callbacks.map(callback => callback.called_by)).into_list())
  Registrations { callbacks, positions, patterns, dispatchers, dispatchers_of }
}

// Returns each `pattern` that matches a name, once.
pub fn Registrations.patterns_for(self, name: Str) -> List<Text> {
  claim every callback in @callbacks {
    result.has(callback.pattern) == matches(callback.pattern, name)
  }

  @patterns.matching(name)
}

// Returns each `called_by` that matches a name, once.
pub fn Registrations.dispatched_by(self, name: Str) -> List<Text> {
  claim every callback in @callbacks {
    result.has(callback.called_by) == matches(callback.called_by, name)
  }

  @dispatchers.matching(name)
}

// Whether any registration has one of these patterns, and this `called_by`.
pub fn Registrations.has(self, patterns: [Text], called_by: Str) -> Bool {
  claim every callback in @callbacks {
    if patterns.has(callback.pattern) and callback.called_by == called_by { result }
  }

  patterns.any(pattern => @positions.get(pattern) is some(group) and group.has(called_by))
}

// Returns the registrations that have one of these patterns, and whose `called_by` matches a caller
// or is among those that relayed its call. They're in the order declared.
pub fn Registrations.fired(self, patterns: [Text], caller: Str, relayed: [Text]) -> List<Callback> {
  claim result == @callbacks.filter(callback => is_fired(callback, patterns, caller, relayed))

  var found = patterns.flat_map(pattern => @fired_as(pattern, caller, relayed))
  prove every at in found {
    @callbacks.get(at) is some(callback) and is_fired(callback, patterns, caller, relayed)
  }

  prove every at, callback in @callbacks {
    found.has(at) or not is_fired(callback, patterns, caller, relayed)
  }

  found.sort()
  found.dedup()
  proof in_order(found, @callbacks, callback => is_fired(callback, patterns, caller, relayed))
  found.map(at => @callbacks[at])
}

// Returns the positions of those that have this pattern.
fn Registrations.fired_as(self, pattern: Text, caller: Str, relayed: [Text]) -> List<Size> {
  claim every at: Size {
    result.has(at)
      == (@callbacks.get(at) is some(callback) and is_fired(callback, [pattern], caller, relayed))
  }

  var dispatchers = @dispatchers_of[pattern].matching(caller)
  dispatchers.extend(relayed)
  group = @positions[pattern]
  dispatchers.flat_map(called_by => group.get(called_by) else [])
}

pub spec fn is_fired(callback: Callback, patterns: [Text], caller: Str, relayed: [Text]) -> Bool {
  patterns.has(callback.pattern)
    and (matches(callback.called_by, caller) or relayed.has(callback.called_by))
}

spec fn are_filed(positions: Map<Text, Map<Text, List<Size>>>, callbacks: [Callback]) -> Bool {
  (every at, callback in callbacks {
    positions.get(callback.pattern) is some(group)
      and group.get(callback.called_by) is some(filed)
      and filed.has(at)
  })
    and every pattern, group in positions {
      every called_by, filed in group {
        every at in filed {
          callbacks.get(at) is some(callback)
            and callback.pattern == pattern
            and callback.called_by == called_by
        }
      }
    }
}
