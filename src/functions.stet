// The functions that have been seen, and what the design says about each.

import glob
import ./design { Callback, Design }
import ./meaning { callbacks_to, is_entry_point, matches }

// A position in the design's list of components.
pub type ComponentId = Size

// A position in a FunctionTable's list.
pub type FunctionId = Size

pub data Function {
  name: Text,
  is_helper: Bool,
  // A helper has no home, and nor does a function that no rule matches.
  home: ComponentId?,
  // Every component whose entry points match the name, since a move may take the function there.
  entry_of: List<ComponentId>,
  // The registrations that make this function a callback.
  callbacks: List<Callback>,
} where not is_helper or home is none

// Whether all that's stored about a function is what the design says of its name.
pub spec fn Function.follows(self, design: Design) -> Bool {
  @is_helper == meaning.is_helper(design, @name)
    and @is_in(design, meaning.home(design, @name))
    and every id, component in design.components {
      @entry_of.has(id) == is_entry_point(component, @name)
    }
}

pub spec fn Function.is_in(self, design: Design, path: Text?) -> Bool {
  id = @home else return path is none
  design.components.get(id) is some(component) and path == component.path
}

// The design has to be valid.
pub fn Function.new(design: Design, name: Str) -> Function {
  claim result.name == name and result.follows(design)
  claim result.callbacks == callbacks_to(design, name)

  role = design.role_of(name)
  var home: ComponentId? = none
  if role is some(:member(path)) {
    home = design.components.find_where(component => component.path == path)
      else panic("a valid design declares each rule's component")
  }

  var entry_of = List<ComponentId>()
  for id, component in design.components {
    if component.entry_points.any(entry => glob.matches_wildcard(entry, name)) { entry_of.push(id) }
  }

  callbacks = design.callbacks.filter(callback => glob.matches_wildcard(callback.pattern, name))
  Function { name, is_helper: role is some(:helper), home, entry_of, callbacks }
}

// Matches each name against the design's patterns once, however often it's called.
pub type FunctionTable {
  pub readonly design: Design,
  ids: Map<Text, FunctionId> = Map(),
  pub readonly functions: List<Function> = [],
}
  claim every function in @functions { function.follows(@design) }
  claim every function in @functions { function.callbacks == callbacks_to(@design, function.name) }
  claim every id, function in @functions { @ids.get(function.name) == id }
  claim every name, id in @ids { id < @functions.size and @functions[id].name == name }

pub fn FunctionTable.new(design: Design) -> FunctionTable {
  claim identical(result.design, design)

  var table = FunctionTable { design }

  // A registrant answers for its callbacks even if it ran before the recording began.
  for callback in design.callbacks { _ = table.id_of(callback.registered_by) }
  table
}

pub fn FunctionTable.id_of(edit self, name: Str) -> FunctionId {
  claim result < @functions.size and @functions[result].name == name
  claim identical(@design, old @design) and (old @functions).is_prefix_of(@functions)

  if @ids.get(name) is some(known) { return known }

  id = @functions.size
  @ids[name] = id
  @functions.push(Function(@design, name))
  id
}

// Returns the functions that answer for a call: those that registered its target with its caller,
// or else the caller itself.
pub fn FunctionTable.sources_of(self, caller: FunctionId, target: FunctionId) -> List<FunctionId> {
  claim if caller < @functions.size and target < @functions.size {
    are_sources(result, @design, @functions, caller, target)
  }

  if @functions[caller].is_helper or @functions[target].is_helper { return [caller] }

  var registrants = List<FunctionId>()
  spec callbacks = @functions[target].callbacks
  spec name = @functions[caller].name
  for at, callback in @functions[target].callbacks {
    invariant every id in registrants {
      id < @functions.size and any done in callbacks[..at] {
        matches(done.called_by, name) and done.registered_by == @functions[id].name
      }
    }

    invariant every done in callbacks[..at] {
      if matches(done.called_by, name) {
        any id in registrants { @functions[id].name == done.registered_by }
      }
    }

    if glob.matches_wildcard(callback.called_by, @functions[caller].name) {
      registrants.push_unique(@ids[callback.registered_by])
    }
  }

  if registrants.is_empty() { [caller] } else { registrants }
}

// Whether these are all the functions that answer for a call, and no others, in the order in which
// each first appears among them.
pub spec fn are_sources(
  sources: [FunctionId],
  design: Design,
  functions: [Function],
  caller: FunctionId,
  target: FunctionId,
) -> Bool {
  (some(from), some(to)) = (functions.get(caller), functions.get(target)) else return false
  names = meaning.sources(design, from.name, to.name)
  (every id in sources { id < functions.size and names.has(functions[id].name) })
    and every at, name in names {
      any nth, id in sources {
        functions[id].name == name
          and every earlier in sources[..nth] { names[..at].has(functions[earlier].name) }
      }
    }
}
