// The functions that have been seen, and what the design says about each.

part proofs/functions

import ./design { Callback, Design, Roles }
import ./entry_points { EntryPoints }
import ./meaning { NamedRoute, callbacks_to, is_entry_point, matches }
import ./patterns { is_match }
import ./registrations { Registrations, is_fired }
import ./routes { Route }

// A position in the design's list of components.
pub type ComponentId = Size

// A position in a FunctionTable's list.
pub type FunctionId = Size

pub data Function {
  name: Text,
  is_helper: Bool,
  // A helper has no home, and nor does a function that no rule matches.
  home: ComponentId?,
  // Every component whose entry points match the name, since a move may take the function there.
  entry_of: List<ComponentId>,
  // The registrations that make this function a callback, which only the proofs keep.
  callbacks: ProofOnly<List<Callback>>,
  // Their patterns, each once.
  registered_as: Frozen<List<Text>>,
  // For a helper, each `called_by` pattern that matches it.
  called_by_patterns: List<Text>,
} where not is_helper or home is none

// Whether all that's stored about a function is what the design says of its name.
pub spec fn Function.follows(self, design: Design) -> Bool {
  @is_helper == meaning.is_helper(design, @name)
    and @is_in(design, meaning.home(design, @name))
    and (every id, component in design.components {
      @entry_of.has(id) == is_entry_point(component, @name)
    })
    and @callbacks == callbacks_to(design, @name)
    and every callback in design.callbacks {
      @registered_as.value.has(callback.pattern)
          == (not @is_helper and matches(callback.pattern, @name))
        and if @is_helper {
          @called_by_patterns.has(callback.called_by) == matches(callback.called_by, @name)
        }
    }
}

pub spec fn Function.is_in(self, design: Design, path: Text?) -> Bool {
  id = @home else return path is none
  design.components.get(id) is some(component) and path == component.path
}

// Matches each name against the design's patterns once, however often it's called.
pub type FunctionTable {
  pub readonly design: Design,
  roles: Roles,
  entry_points: EntryPoints,
  pub readonly registrations: Registrations,
  ids: Map<Text, FunctionId> = Map(),
  pub readonly functions: List<Function> = [],
  // The functions that match the same registrations share one `registered_as`.
  pattern_lists: Set<Frozen<List<Text>>> = Set(),
}
  claim @roles.rules == @design.rules and @entry_points.components == @design.components
  claim @registrations.callbacks == @design.callbacks
  claim every function in @functions { function.follows(@design) }
  claim every id, function in @functions { @ids.get(function.name) == id }
  claim every name, id in @ids { id < @functions.size and @functions[id].name == name }

// The design has to be valid.
pub fn FunctionTable.new(design: Design) -> FunctionTable {
  claim identical(result.design, design)

  var table = FunctionTable {
    design,
    roles: Roles(design.rules),
    entry_points: EntryPoints(design.components),
    registrations: Registrations(design.callbacks),
  }

  // A registrant answers for its callbacks even if it ran before the recording began.
  for callback in design.callbacks { _ = table.id_of(callback.registered_by) }
  table
}

pub fn FunctionTable.id_of(edit self, name: Str) -> FunctionId {
  claim result < @functions.size and @functions[result].name == name
  claim identical(@design, old @design) and (old @functions).is_prefix_of(@functions)

  if @ids.get(name) is some(known) { return known }

  var function = @look_up(name)
  function.registered_as = shared_copy(edit @pattern_lists, function.registered_as)
  id = @functions.size
  @ids[name] = id
  @functions.push(function)
  id
}

fn shared_copy(
  edit lists: Set<Frozen<List<Text>>>,
  list: Frozen<List<Text>>,
) -> Frozen<List<Text>> {
  claim result.value == list.value

  if lists.position(list) is some(at) { return lists.key_at(at) }
  lists.add(list)
  list
}

// Returns what the design says about a name, without adding it to the table.
pub fn FunctionTable.look_up(self, name: Str) -> Function {
  claim result.name == name and result.follows(@design)

  design = @design
  role = @roles.of(name)
  var home: ComponentId? = none
  if role is some(:member(path)) {
    home = design.components.find_where(component => component.path == path)
      else panic("a valid design declares each rule's component")
  }

  is_helper = role is some(:helper)
  patterns = if is_helper { [] } else { @registrations.patterns_for(name) }
  Function {
    name,
    is_helper,
    home,
    entry_of: @entry_points.entered_by(name),
    callbacks: proof_only(design.callbacks.filter(callback => patterns.has(callback.pattern))),
    registered_as: Frozen.of(patterns),
    called_by_patterns: if is_helper { @registrations.called_by_patterns_for(name) } else { [] },
  }
}

// Returns the functions that answer for a call: its caller, unless that only dispatched it, and
// then those that registered its target with the caller or with a helper on the way.
pub fn FunctionTable.sources_of(self, route: Route) -> List<FunctionId> {
  claim if route.is_among(@functions) { are_sources(result, @design, @functions, route) }

  caller = @functions[route.caller]
  patterns = @functions[route.target].registered_as.value
  fired = @registrations.fired(patterns, caller.name, route.called_by_patterns)
  is_excused = fired.any(callback => caller.is_helper or is_match(callback.called_by, caller.name))
  var sources: List<FunctionId> = if is_excused { [] } else { [route.caller] }
  spec (first, names) = (sources.size, answering(caller, is_excused, fired))
  for at, callback in fired {
    invariant stand_for(sources, names[..first + at], @functions)

    sources.push_unique(@ids[callback.registered_by])
  }

  proof if route.is_among(@functions) { sources_by_name(self, route, fired, is_excused) }
  sources
}

// The rest of this file is the terms of the claims above.

// Whether these are all the functions that answer for a call, and no others.
pub spec fn are_sources(
  sources: [FunctionId],
  design: Design,
  functions: [Function],
  route: Route,
) -> Bool {
  route.is_among(functions)
    and stand_for(sources, meaning.sources(design, route.named(functions)), functions)
}

// Whether some ids have just these names, in the order in which each first appears.
pub spec fn stand_for(ids: [FunctionId], names: [Text], functions: [Function]) -> Bool {
  (every id in ids { id < functions.size and names.has(functions[id].name) })
    and every at, name in names {
      any nth, id in ids {
        functions[id].name == name
          and every earlier in ids[..nth] { names[..at].has(functions[earlier].name) }
      }
    }
}
