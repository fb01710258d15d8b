// Judges a call from one function to another, by the permissions and the entry points.

import ./coverage { Coverage, is_row_of }
import ./design { Component, Design, Permission }
import ./functions { ComponentId, Function }
import ./meaning { decides, is_allowed, judgment }
import ./permissions {
  are_covering, are_once_each, deciding, is_within, only_covering_matter, repeats_change_nothing,
}

pub table Verdict | severity: Int {
  internal        | 0
  permitted       | 1
  unassigned      | 2
  forbidden       | 3
}

// The search for moves judges each call again for every component, so the answers that don't depend
// on the function are worked out once.
pub type Diagram {
  pub readonly components: List<Component>,
  // The design's permissions, which only the proofs keep. `coverage` has each of them once.
  pub readonly permissions: ProofOnly<List<Permission>>,
  pub readonly coverage: Coverage,
  // For each calling component, whether it may call each component.
  allowed: List<List<Bool>>,
  // For each component, the components with entry points that it's within.
  gates: List<List<ComponentId>>,
}
  claim @allowed.size == @components.size and @gates.size == @components.size
  claim @coverage.paths == @components.map(component => component.path)
  claim are_once_each(@coverage.permissions, @permissions)
  claim every from, row in @allowed {
    is_row_of(row, @coverage.paths[from], @coverage.paths, @permissions)
  }
  claim every id, gates in @gates { are_gates_of(gates, @components[id].path, @components) }

// The design has to be valid.
pub fn Diagram.new(design: Design) -> Diagram {
  claim result.components == design.components and result.permissions == design.permissions

  Design { components, permissions, .. } = design
  paths = components.map(component => component.path)
  coverage = Coverage(paths, Set.of(permissions).into_list())
  allowed = coverage.allowed_links()
  proof repeats_change_nothing(coverage.permissions, permissions)
  gates = coverage.enclosing.map(ids => with_entry_points(ids, components))
  Diagram { components, permissions: proof_only(permissions), coverage, allowed, gates }
}

fn with_entry_points(ids: [ComponentId], components: [Component]) -> List<ComponentId> {
  claim every id: ComponentId {
    result.has(id)
      == (ids.has(id) and components.get(id) is some(gate) and gate.entry_points.size > 0)
  }

  ids.filter(id => not components[id].entry_points.is_empty())
}

pub fn Diagram.allows(self, from: ComponentId, to: ComponentId) -> Bool { @allowed[from][to] }

// Returns the permissions that cover a link, each once.
pub fn Diagram.covering(self, from: ComponentId, to: ComponentId) -> List<read Permission> {
  claim from < @components.size
    and to < @components.size
    and are_covering(result, @permissions, @components[from].path, @components[to].path)

  @coverage.of_link(from, to)
}

// Returns the most specific permissions that allow a link, or that deny it.
pub fn Diagram.deciders(self, from: ComponentId, to: ComponentId) -> List<Permission> {
  claim from < @components.size and to < @components.size and every p: Permission {
    result.has(p) == decides(p, @permissions, @components[from].path, @components[to].path)
  }

  covering = @covering(from, to)
  proof only_covering_matter(covering, @permissions, @components[from].path, @components[to].path)
  deciding(covering)
}

// Whether a call from a component would go round the entry points of one of its target's gates.
fn Diagram.bypasses(self, from: ComponentId, target: Function, gate: ComponentId) -> Bool {
  not target.entry_of.has(gate) and not is_within(@components[from].path, @components[gate].path)
}

// Returns the outermost component whose entry points a call goes round.
pub fn Diagram.bypassed(self, caller: Function, target: Function) -> ComponentId? {
  claim if result is not none { @forbids(caller, target) }
  claim if result is some(gate) {
    @goes_round(caller, target, gate)
  } else {
    every gate in 0..@components.size { not @goes_round(caller, target, gate) }
  }

  from = try caller.home
  bypassed = @gates[try target.home].filter(gate => @bypasses(from, target, gate))
  bypassed.min_by(gate => @components[gate].path.size)
}

pub fn Diagram.judge(self, caller: Function, target: Function) -> Verdict {
  claim result == @verdict(caller, target)

  from = caller.home else return :unassigned
  if target.is_helper { return :internal }
  to = target.home else return :unassigned
  if from == to { return :internal }
  if not @allows(from, to) { return :forbidden }
  if @gates[to].any(gate => @bypasses(from, target, gate)) { :forbidden } else { :permitted }
}

pub spec fn Diagram.verdict(self, caller: Function, target: Function) -> Verdict {
  if caller.home is none or (target.home is none and not target.is_helper) { return :unassigned }
  if target.is_helper or caller.home == target.home { return :internal }
  if @forbids(caller, target) { :forbidden } else { :permitted }
}

pub spec fn Diagram.goes_round(
  self,
  caller: Function,
  target: Function,
  gate: ComponentId,
) -> Bool {
  (some(from_id), some(to_id)) = (caller.home, target.home) else return false
  from = @components.get(from_id) else return false
  to = @components.get(to_id) else return false
  entered = @components.get(gate) else return false
  is_within(to.path, entered.path)
    and not is_within(from.path, entered.path)
    and entered.entry_points.size > 0
    and not target.entry_of.has(gate)
}

pub spec fn Diagram.follows(self, design: Design) -> Bool {
  @components == design.components
    and @permissions == design.permissions
    and @components.all_distinct(component => component.path)
}

// Judging by the tables gives the verdict that the design gives to the two names.
pub proof fn Diagram.judges_by_name(self, design: Design, caller: Function, target: Function) {
  require @follows(design), caller.follows(design), target.follows(design)

  claim @verdict(caller, target) == judgment(design, caller.name, target.name)
  claim every gate, entered in design.components {
    @goes_round(caller, target, gate)
      == meaning.goes_round(design, entered, caller.name, target.name)
  }
}

// A call between two components is forbidden unless the permissions allow it, and its target is an
// entry point of each component that it enters and that has any.
pub spec fn Diagram.forbids(self, caller: Function, target: Function) -> Bool {
  (some(from_id), some(to_id)) = (caller.home, target.home) else return false
  from = @components.get(from_id) else return false
  to = @components.get(to_id) else return false
  if from_id == to_id { return false }

  not is_allowed(@permissions, from.path, to.path)
    or any gate in 0..@components.size { @goes_round(caller, target, gate) }
}

spec fn are_gates_of(gates: [ComponentId], path: Str, components: [Component]) -> Bool {
  (every gate in gates { gate < components.size }) and every id, component in components {
    gates.has(id) == (component.entry_points.size > 0 and is_within(path, component.path))
  }
}
