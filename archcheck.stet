// Compares recorded calls with an intended diagram of components.

pub module

import ./src/design
import ./src/trees

pub type Design = design.Design
pub type Component = design.Component
pub type Rule = design.Rule
pub type Role = design.Role
pub type Permission = design.Permission
pub type Effect = design.Effect
pub type Callback = design.Callback
pub type DesignError = design.DesignError

pub type CallTree = trees.CallTree
pub type Times = trees.Times

// Declares a component, such as "shop" or its part "shop/orders". If it has entry points, calls
// from outside may only reach the functions that match one of those patterns.
pub fn component(path: Str, take entry_points: List<Text> = []) -> Component {
  Component { path, entry_points }
}

// Puts the functions that match a pattern, such as "db.*", in the component with this path.
pub fn assign(pattern: Str, path: Str) -> Rule { Rule { pattern, role: :member(path) } }

// Makes the functions that match a pattern transparent: their calls count as their caller's.
pub fn helper(pattern: Str) -> Rule { Rule { pattern, role: :helper } }

// Lets one component and its parts call another and its parts.
pub fn allow(from: Str, to: Str) -> Permission { Permission { effect: :allow, from, to } }

// Makes an exception to a wider `allow`.
pub fn deny(from: Str, to: Str) -> Permission { Permission { effect: :deny, from, to } }

// Says that the function named `registered_by` handed the functions that match `pattern` to those
// that match `called_by`. Their calls of it are then judged as the registrant's.
pub fn callback(pattern: Str, registered_by: Str, called_by: Str) -> Callback {
  Callback { pattern, registered_by, called_by }
}

// Builds a node of a call tree: a function, the calls that it made, and how often it was called.
pub fn call(function: Str, take calls: List<CallTree> = [], times: Times = 1) -> CallTree {
  CallTree { function, calls, times }
}
