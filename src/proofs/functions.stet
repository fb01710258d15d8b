// Why the sources that are found in the table are those that the design gives to a route.

part of functions

spec fn answering(caller: Function, is_excused: Bool, fired: [Callback]) -> [Text] {
  registrants = fired.map(callback => callback.registered_by)
  if is_excused { registrants } else { [caller.name] + registrants }
}

proof fn sources_by_name(table: FunctionTable, route: Route, fired: [Callback], is_excused: Bool) {
  require route.is_among(table.functions)

  spec design = table.design
  spec caller = table.functions[route.caller]
  spec patterns = table.functions[route.target].registered_as.value
  spec named = route.named(table.functions)

  require fired == design.callbacks.filter(
    callback => is_fired(callback, patterns, caller.name, route.called_by_patterns)
  )
  require is_excused
    == any callback in fired { caller.is_helper or matches(callback.called_by, caller.name) }

  claim answering(caller, is_excused, fired) == meaning.sources(design, named)

  prove every callback in table.functions[route.target].callbacks {
    named.helper_registrations.has(callback) == route.called_by_patterns.has(callback.called_by)
  }

  fired_by_name(design, named, patterns, route.called_by_patterns)
  prove is_excused == any callback in fired {
    matches(callback.called_by, named.caller) or meaning.is_helper(design, named.caller)
  }
}

proof fn fired_by_name(
  design: Design,
  route: NamedRoute,
  patterns: [Text],
  called_by_patterns: [Text],
) {
  require every callback in design.callbacks {
    is_fired(callback, patterns, route.caller, called_by_patterns)
      == (not meaning.is_helper(design, route.target)
        and matches(callback.pattern, route.target)
        and (matches(callback.called_by, route.caller) or route.helper_registrations.has(callback)))
  }

  claim design.callbacks.filter(
    callback => is_fired(callback, patterns, route.caller, called_by_patterns)
  )
    == callbacks_to(design, route.target).filter(
      callback => matches(callback.called_by, route.caller)
        or route.helper_registrations.has(callback)
    )

  if not meaning.is_helper(design, route.target) {
    filter_twice(
      design.callbacks,
      callback => matches(callback.pattern, route.target),
      callback => matches(callback.called_by, route.caller)
        or route.helper_registrations.has(callback),
      callback => is_fired(callback, patterns, route.caller, called_by_patterns),
    )
  }
}

proof fn filter_twice(
  callbacks: [Callback],
  first: fn(Callback) -> Bool,
  second: fn(Callback) -> Bool,
  both: fn(Callback) -> Bool,
) {
  require every callback in callbacks { both(callback) == (first(callback) and second(callback)) }

  claim callbacks.filter(first).filter(second) == callbacks.filter(both)

  if callbacks.size > 0 {
    filter_twice(callbacks[..callbacks.size - 1], first, second, both)
  }
}
