// Answers a user's questions about the work after a change, where an edge means "depends on".
part of scc

// A graph that has been prepared for plans. That's a step of its own, since it would make `find`
// up to twice as slow on a graph with many links.
pub type Planner<Node: Owned, K: Key + Owned> {
  pub readonly graph: ComponentGraph<Node, K>,
  links: Links,
  lowest_cyclic: List<Size?>,
}
  claim @links.dependencies.size == @graph.components.size
    and @lowest_cyclic.size == @graph.components.size
  claim every id, component in @graph.components { @links.dependencies[id] == component.successors }
  claim every id, component in @graph.components { @has_work(id) or component.cycle is none }
  claim every id, answer in @lowest_cyclic {
    holdups.is_lowest_cyclic(@links.dependencies, @graph.are_cyclic(), id, answer)
  }

// The work for some keys, where an edge means "depends on".
pub data Plan<K: Owned> {
  // To be worked from first to last. Each component is in the earliest stage that comes after all
  // the planned ones that it leads to, so those in one stage can run side by side. No stage is
  // empty, and each is in rising order of id. Components with no work are left out.
  stages: List<List<Step<K>>>,

  // The keys that the graph lacks, each once, in the order that they were given.
  unknown_keys: List<K>,
}

// One planned component. A cyclic one is planned whole.
pub data Step<K: Owned> {
  id: Size,

  // The first of the given keys that would, alone, have brought it into the plan. Steps share their
  // cause, since a copy of a large key for each of them would be quadratic.
  cause: Frozen<K>,
}

// This is linear in the components, their links and `no_work`, so do it once for each graph.
//
// Every plan leaves out the components of the keys in `no_work`, unless they're cyclic. Those keys
// can still be asked about, and be causes. Any that the graph lacks are ignored.
pub fn Planner.new(take graph: ComponentGraph<Node, K>, no_work: [K] = []) -> Planner<Node, K> {
  claim identical(result.graph, old graph)
  claim every id, component in result.graph.components {
    result.has_work(id)
      == (component.cycle is not none
        or every key in no_work { result.graph.component_of(key) != id })
  }

  claim terminates
  claim never panics

  dependencies = graph.components.map(component => component.successors)
  is_cyclic = graph.components.map(component => component.cycle is not none)
  lowest_cyclic = holdups.lowest_cyclic(dependencies, is_cyclic)
  var has_work = List.filled(graph.components.size, true)
  for key in no_work {
    if graph.component_of(key) is some(id) and not is_cyclic[id] { has_work[id] = false }
  }

  Planner { graph, links: Links.of(dependencies, has_work), lowest_cyclic }
}

// Says which loop holds a component up: the lowest id among the cyclic components that it leads to,
// counting itself, or none if it leads to no loop. This takes constant time.
pub fn Planner.held_up_by(self, id: Size) -> Size? {
  require id < @graph.components.size
  claim holdups.is_lowest_cyclic(@links.dependencies, @graph.are_cyclic(), id, result)
  claim terminates
  claim never panics

  @lowest_cyclic[id]
}

// Plans the components of these keys, and every component that leads to one of them, less those
// with no work. Its cost doesn't depend on the rest of the graph.
pub fn Planner.affected_by<Node: Owned, K: Key + Copy + Owned>(self, keys: [K]) -> Plan<K> {
  claim @is_right_plan(result, :affected, keys)
  claim @is_safe_plan(result, keys)
  claim if @leaves_nothing_out() {
    result.is_safe_for(@graph, keys) and result.leaves_nothing_stale(@graph)
  }

  claim terminates
  claim never panics

  starts = keys.map(key => @graph.component_of(key))
  plan = with_keys(@links.affected_by(starts), keys, starts)
  proof does_no_harm(self, plan, :affected, keys)
  plan
}

// Plans the components of these keys, and every component that they lead to, less those with no
// work. Its cost doesn't depend on the rest of the graph.
pub fn Planner.needed_by<Node: Owned, K: Key + Copy + Owned>(self, keys: [K]) -> Plan<K> {
  claim @is_right_plan(result, :needed, keys)
  claim @is_safe_plan(result, keys)
  claim if @leaves_nothing_out() {
    result.is_safe_for(@graph, keys) and result.lacks_nothing(@graph)
  }

  claim terminates
  claim never panics

  starts = keys.map(key => @graph.component_of(key))
  plan = with_keys(@links.needed_by(starts), keys, starts)
  proof does_no_harm(self, plan, :needed, keys)
  plan
}

// Names a schedule's causes by their keys. `starts` has each key's component.
fn with_keys<K: Key + Copy + Owned>(schedule: Schedule, keys: [K], starts: [Size?]) -> Plan<K> {
  proved require starts.size == keys.size and schedule.has_causes_below(keys.size)
  claim result.ids() == schedule.stages
  claim every stage in result.stages {
    every step in stage {
      schedule.causes.get(step.id) is some(at) and keys.get(at) == step.cause.value
    }
  }

  claim lists_unknown(result.unknown_keys, keys, starts)
  claim terminates
  claim never panics

  shared = keys.map(key => Frozen.of(key))
  Plan {
    stages: schedule.stages.map(ids => {
      ids.map(id => Step { id, cause: shared[schedule.causes[id]] })
    }),
    unknown_keys: unknown_among(keys, starts),
  }
}

fn unknown_among<K: Key + Copy + Owned>(keys: [K], starts: [Size?]) -> List<K> {
  proved require starts.size == keys.size
  claim lists_unknown(result, keys, starts)

  var seen = Set<K>(), unknown = List<K>()
  for at, key in keys {
    invariant lists_unknown(unknown, keys[..at], starts[..at])
    invariant every other: K { seen.has(other) == unknown.has(other) }

    if starts[at] is none and seen.add(key) { unknown.push(key) }
  }

  unknown
}

// The claims above are written in terms of these definitions, which are never compiled.

spec fn ComponentGraph.are_cyclic(self) -> [Bool] {
  @components.map(component => component.cycle is not none)
}

// Whether plans list component `id`.
pub spec fn Planner.has_work(self, id: Int) -> Bool { @links.has_work.get(id) == true }

// This is true of a planner that was given no list.
pub spec fn Planner.leaves_nothing_out(self) -> Bool {
  every id in 0..@graph.components.size { @has_work(id) }
}

// All that's promised of a plan. `@links.dependencies` has each component's successors.
spec fn Planner.is_right_plan(self, plan: Plan<K>, kind: Kind, keys: [K]) -> Bool {
  planning.are_stages(@links.dependencies, plan.ids())
    and (every id in 0..@graph.components.size {
      if @has_work(id) and any key in keys { @brings(kind, key, id) } {
        any ids in plan.ids() { ids.has(id) }
      }
    })
    and (every stage in plan.stages {
      every step in stage { @has_work(step.id) and @has_first_cause(step, kind, keys) }
    })
    and lists_unknown(plan.unknown_keys, keys, keys.map(key => @graph.component_of(key)))
}

spec fn Plan.ids(self) -> [List<Size>] { @stages.map(stage => stage.map(step => step.id)) }

// Whether this key would, alone, bring component `id` into a plan.
spec fn Planner.brings(self, kind: Kind, key: K, id: Size) -> Bool {
  planning.brings(@links.dependencies, kind, @graph.component_of(key), id)
}

spec fn Planner.has_first_cause(self, step: Step<K>, kind: Kind, keys: [K]) -> Bool {
  any at, key in keys {
    key == step.cause.value
      and @brings(kind, key, step.id)
      and every earlier in 0..at { not @brings(kind, keys[earlier], step.id) }
  }
}

// `unknown` has just the keys that have no start. Each is given before any that follows it, so none
// is repeated.
spec fn lists_unknown<K: Key + Owned>(unknown: [K], keys: [K], starts: [Size?]) -> Bool {
  starts.size == keys.size
    and (every at, key in keys { starts[at] is not none or unknown.has(key) })
    and every place, listed in unknown {
      any at, key in keys {
        key == listed and starts[at] is none and every later in place + 1..unknown.size {
          every before in 0..=at { starts[before] is not none or keys[before] != unknown[later] }
        }
      }
    }
}

// The harms that a plan mustn't do, in terms of what its user can see.

pub spec fn Plan.has(self, id: Int) -> Bool {
  any stage in @stages {
    any step in stage { step.id == id }
  }
}

// Whatever has no work, a key's loop or work is never dropped without a word, and no step leads to
// another in its own stage or a later one.
pub spec fn Planner.is_safe_plan(self, plan: Plan<K>, keys: [K]) -> Bool {
  (every key in keys {
    if @graph.component_of(key) is some(id) {
      plan.has(id) or (@graph.components[id].cycle is none and not @has_work(id))
    } else {
      plan.unknown_keys.has(key)
    }
  })
    and every number, stage in plan.stages {
      every step in stage {
        step.id < @graph.components.size and every later in number..plan.stages.size {
          every other in plan.stages[later] {
            other.id == step.id or not @leads_to(step.id, other.id)
          }
        }
      }
    }
}

// Whether zero or more links lead from one component to another.
pub spec fn Planner.leads_to(self, id: Size, other: Size) -> Bool {
  reaches(@links.dependencies, id, other)
}

// The other three are for a planner that leaves nothing out.

// No key is dropped without a word, and no step points to one in its own stage or a later one.
pub spec fn Plan.is_safe_for<K: Key + Owned, Node: Owned>(
  self,
  graph: ComponentGraph<Node, K>,
  keys: [K],
) -> Bool {
  (every key in keys {
    if graph.component_of(key) is some(id) { @has(id) } else { @unknown_keys.has(key) }
  })
    and every number, stage in @stages {
      every step in stage {
        step.id < graph.components.size and every later in number..@stages.size {
          every other in @stages[later] { not graph.components[step.id].successors.has(other.id) }
        }
      }
    }
}

// Whatever points to a planned component is planned.
pub spec fn Plan.leaves_nothing_stale<K: Key + Owned, Node: Owned>(
  self,
  graph: ComponentGraph<Node, K>,
) -> Bool {
  every id, component in graph.components {
    every other in component.successors { @has(id) or not @has(other) }
  }
}

// Whatever a planned component points to is planned.
pub spec fn Plan.lacks_nothing<K: Key + Owned, Node: Owned>(
  self,
  graph: ComponentGraph<Node, K>,
) -> Bool {
  every id, component in graph.components {
    every other in component.successors { @has(other) or not @has(id) }
  }
}
