// The terms that an importer's claims can use about plans. None of this is compiled.
//
// To say that a plan is safe to work through, claim `Planner.is_safe_plan`, which holds of every
// plan. If you have only the graph, or need every known key to have a step, claim
// `Plan.is_safe_for`. That's only promised if the planner `leaves_nothing_out`.
part of scc

pub spec fn Plan.has(self, id: Int) -> Bool {
  any stage in @stages {
    any step in stage { step.id == id }
  }
}

// Whether plans list component `id`.
pub spec fn Planner.has_work(self, id: Int) -> Bool { @links.has_work.get(id) == true }

// This is true of a planner that was given no list.
pub spec fn Planner.leaves_nothing_out(self) -> Bool {
  every id in 0..@graph.components.size { @has_work(id) }
}

// Whether zero or more links lead from one component to another.
pub spec fn Planner.leads_to(self, id: Size, other: Size) -> Bool {
  reaches(@links.dependencies, id, other)
}

// This holds of every plan, with a list of no work or without. A key's component may be left out,
// if it has no loop and no work. A step waits for all that it leads to, even by way of what's left
// out.
pub spec fn Planner.is_safe_plan(self, plan: Plan<K>, keys: [K]) -> Bool {
  plan.drops_no_key(@graph, keys, id => @graph.components[id].cycle is none and not @has_work(id))
    and plan.never_starts_early(@graph, (id, other) => other != id and @leads_to(id, other))
}

// The next three hold if the planner leaves nothing out. They take the graph, and not the planner.

// The counterpart of `Planner.is_safe_plan`. No key's component may be left out, and a step waits
// for those that it points to.
pub spec fn Plan.is_safe_for<K: Key + Owned, Node: Owned>(
  self,
  graph: ComponentGraph<Node, K>,
  keys: [K],
) -> Bool {
  @drops_no_key(graph, keys, _ => false)
    and @never_starts_early(graph, (id, other) => graph.components[id].successors.has(other))
}

// Whatever points to a planned component is planned. This is promised by `affected_by`.
pub spec fn Plan.leaves_nothing_stale<K: Key + Owned, Node: Owned>(
  self,
  graph: ComponentGraph<Node, K>,
) -> Bool {
  every id, component in graph.components {
    every other in component.successors { @has(id) or not @has(other) }
  }
}

// Whatever a planned component points to is planned. This is promised by `needed_by`.
pub spec fn Plan.lacks_nothing<K: Key + Owned, Node: Owned>(
  self,
  graph: ComponentGraph<Node, K>,
) -> Bool {
  every id, component in graph.components {
    every other in component.successors { @has(other) or not @has(id) }
  }
}

// The two halves of being safe.

// Each key is reported as unknown, or has its component planned, unless that may be left out.
inline spec fn Plan.drops_no_key<K: Key + Owned, Node: Owned>(
  self,
  graph: ComponentGraph<Node, K>,
  keys: [K],
  may_leave_out: fn(Size) -> Bool,
) -> Bool {
  every key in keys {
    if graph.component_of(key) is some(id) {
      @has(id) or may_leave_out(id)
    } else {
      @unknown_keys.has(key)
    }
  }
}

// Each step is one of the graph's components, and waits for none in its own stage or a later one.
inline spec fn Plan.never_starts_early<K: Key + Owned, Node: Owned>(
  self,
  graph: ComponentGraph<Node, K>,
  waits_for: fn(Size, Size) -> Bool,
) -> Bool {
  every number, stage in @stages {
    every step in stage {
      step.id < graph.components.size and every later in number..@stages.size {
        every other in @stages[later] { not waits_for(step.id, other.id) }
      }
    }
  }
}
