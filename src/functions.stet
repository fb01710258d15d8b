// The functions that have been seen, and what the design says about each.

import glob
import ./design { Callback, Design }

// A position in the design's list of components.
pub type ComponentId = Size

// A position in a FunctionTable's list.
pub type FunctionId = Size

pub data Function {
  name: Text,
  is_helper: Bool,
  // A helper has no home, and nor does a function that no rule matches.
  home: ComponentId?,
  // Every component whose entry points match the name, since a move may take the function there.
  entry_of: List<ComponentId>,
  // The registrations that make this function a callback.
  callbacks: List<Callback>,
} where not is_helper or home is none

// The design has to be valid.
pub fn Function.new(design: Design, name: Str) -> Function {
  role = design.role_of(name)
  var home: ComponentId? = none
  if role is some(:member(path)) {
    home = design.components.find_where(component => component.path == path)
      else panic("a valid design declares each rule's component")
  }

  var entry_of = List<ComponentId>()
  for id, component in design.components {
    if component.entry_points.any(entry => glob.matches_wildcard(entry, name)) { entry_of.push(id) }
  }

  callbacks = design.callbacks.filter(callback => glob.matches_wildcard(callback.pattern, name))
  Function { name, is_helper: role is some(:helper), home, entry_of, callbacks }
}

// Matches each name against the design's patterns once, however often it's called.
pub type FunctionTable {
  design: Design,
  ids: Map<Text, FunctionId> = Map(),
  pub readonly functions: List<Function> = [],
}

pub fn FunctionTable.new(design: Design) -> FunctionTable {
  var table = FunctionTable { design }

  // A registrant answers for its callbacks even if it ran before the recording began.
  for callback in design.callbacks { _ = table.id_of(callback.registered_by) }
  table
}

pub fn FunctionTable.id_of(edit self, name: Str) -> FunctionId {
  if @ids.get(name) is some(known) { return known }

  id = @functions.size
  @ids[name] = id
  @functions.push(Function(@design, name))
  id
}

// Returns the functions that answer for a call: those that registered its target with its caller,
// or else the caller itself.
pub fn FunctionTable.sources_of(self, caller: FunctionId, target: FunctionId) -> List<FunctionId> {
  if @functions[caller].is_helper or @functions[target].is_helper { return [caller] }

  var registrants = List<FunctionId>()
  for callback in @functions[target].callbacks {
    if glob.matches_wildcard(callback.called_by, @functions[caller].name) {
      registrants.push_unique(@ids[callback.registered_by])
    }
  }

  if registrants.is_empty() { [caller] } else { registrants }
}
