// The intended architecture, as the user writes it.

import ./meaning { is_moved, role }
import ./pattern_index { PatternIndex }
import ./patterns { exact, includes, is_match, only_match, overlap }

// A component's path says where it's nested: "shop/orders" is a part of "shop".
pub data Component {
  path: Text,
  // Patterns for the functions that may be called from outside, including those of its parts. If
  // there are none, any function may be.
  entry_points: List<Text> = [],
}

// What a rule makes of a function: a member of the component with this path, or a transparent
// helper, which runs as part of whoever calls it.
pub type Role = member(Text) | helper

// In a pattern, `*` matches any text, `?` matches one character, and `\` escapes the next one.
pub data Rule { pattern: Text, role: Role }

pub type Effect = allow | deny

// Covers the calls from one component, or any part of it, to another, or any part of that.
pub data Permission { effect: Effect, from: Text, to: Text }

// When a function that matches `called_by` calls one that matches `pattern`, it does so on behalf
// of the function whose exact name is `registered_by`. If it's a helper, its own caller still
// answers for the call too.
pub data Callback { pattern: Text, registered_by: Text, called_by: Text }

pub data Design {
  components: List<Component>,
  // The first rule that matches a function's name decides its role.
  rules: List<Rule>,
  permissions: List<Permission> = [],
  callbacks: List<Callback> = [],
}

pub fn Design.role_of(self, function: Str) -> Role? {
  claim result == role(self, function)

  @rules.first_where(rule => is_match(rule.pattern, function))?.role
}

// Finds the roles of many functions, without trying each exact rule on each.
pub type Roles { pub readonly rules: List<Rule>, index: PatternIndex }
  claim @index.patterns == @rules.map(rule => rule.pattern)

pub fn Roles.new(rules: [Rule]) -> Roles {
  claim result.rules == rules

  Roles { rules, index: PatternIndex(rules.map(rule => rule.pattern)) }
}

pub fn Roles.of(self, function: Str) -> Role? {
  claim every design: Design { design.rules != @rules or result == role(design, function) }

  @rules[try @index.first_match(function)].role
}

// Returns this design with one function in another component, and every other where it was.
pub fn Design.with_function_in(take self, function: Str, path: Str) -> Design {
  claim is_moved(result, old self, function, path)

  @rules.insert(0, Rule { pattern: exact(function), role: :member(path) })
  self
}

pub type DesignError =
  | invalid_path(Text)
  | duplicate_component(Text)
  | unknown_component(Text)
  | contradiction(Text, Text)
  | unassigned_registrant(Text)
  | helper_in_callback(Text)

DesignError is Shown {
  fn text(self) -> Text {
    match self {
      :invalid_path(path) => "the component path \"{path}\" has an empty name in it"
      :duplicate_component(path) => "the component \"{path}\" is declared twice"
      :unknown_component(path) => "the component \"{path}\" isn't declared"
      :contradiction(from, to) => "calls from \"{from}\" to \"{to}\" are both allowed and denied"
      :unassigned_registrant(name) => "\"{name}\" registers a callback, but has no component"
      :helper_in_callback(name) => "\"{name}\" is a helper, so it can't be a callback"
    }
  }
}

// Refuses a design that has a likely slip in it, since a misspelled denial would forbid nothing.
pub fn Design.validate(self) fails DesignError {
  claim if succeeds { @components.all_distinct(component => component.path) }

  var paths = Set<Text>()
  for component in @components {
    if component.path.split('/').any(name => name.is_empty()) { fail :invalid_path(component.path) }
    if paths.has(component.path) { fail :duplicate_component(component.path) }
    paths.add(component.path)
  }

  for path in paths {
    if path.find_last('/') is some(slash) { check_declared(paths, path[..slash]) }
  }

  for rule in @rules {
    if rule.role is :member(path) { check_declared(paths, path) }
  }

  var effects = Map<(Text, Text), Effect>()
  for permission in @permissions {
    Permission { effect, from, to } = permission
    check_declared(paths, from)
    check_declared(paths, to)
    if effects.get_or_insert((from, to), effect) != effect { fail :contradiction(from, to) }
  }

  roles = Roles(@rules)
  for callback in @callbacks { roles.check_callback(callback) }
}

fn Roles.check_callback(self, callback: Callback) fails DesignError {
  // Otherwise a misspelled name would turn forbidden calls into unassigned ones.
  if @of(callback.registered_by) is not some(:member(_)) {
    fail :unassigned_registrant(callback.registered_by)
  }

  // A helper is never a callback, so such a registration would never apply.
  if @names_only_helpers(callback.pattern) {
    fail :helper_in_callback(only_match(callback.pattern) else callback.pattern)
  }
}

// Whether one `helper` rule covers a pattern, and no `assign` before it takes any of its names.
fn Roles.names_only_helpers(self, pattern: Str) -> Bool {
  if only_match(pattern) is some(name) { return @of(name) is some(:helper) }

  // Only a wildcard can cover a wildcard.
  at = @index.wildcards.first_where(
    at => @rules[at].role is :helper and includes(@rules[at].pattern, pattern)
  ) else return false
  @rules[..at].all(rule => rule.role is :helper or not overlap(rule.pattern, pattern))
}

fn check_declared(paths: Set<Text>, path: Str) fails DesignError {
  if not paths.has(path) { fail :unknown_component(path) }
}
