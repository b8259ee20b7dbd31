// Answers a user's questions about the work after a change, where an edge means "depends on".
//
// The claims here use the public terms in plan_terms.stet, and the private ones in plan_rules.stet.
part of scc

// A graph that has been prepared for plans. That's a step of its own, since it would make `find`
// up to twice as slow on a graph with many links.
pub type Planner<Node: Owned, K: Key + Owned> {
  pub readonly graph: ComponentGraph<Node, K>,
  links: Links,
  lowest_cyclic: List<Size?>,
}
  claim @links.dependencies.size == @graph.components.size
    and @lowest_cyclic.size == @graph.components.size
  claim every id, component in @graph.components { @links.dependencies[id] == component.successors }
  claim every id, component in @graph.components { @has_work(id) or component.cycle is none }
  claim every id, answer in @lowest_cyclic {
    holdups.is_lowest_cyclic(@links.dependencies, @graph.are_cyclic(), id, answer)
  }

// The work for some keys, where an edge means "depends on".
pub data Plan<K: Owned> {
  // To be worked from first to last. Each component is in the earliest stage that comes after all
  // the planned ones that it leads to, so those in one stage can run side by side. No stage is
  // empty, and each is in rising order of id. Components with no work are left out.
  stages: List<List<Step<K>>>,

  // The keys that the graph lacks, each once, in the order that they were given.
  unknown_keys: List<K>,
}

// One planned component. A cyclic one is planned whole.
pub data Step<K: Owned> {
  id: Size,

  // The first of the given keys that would, alone, have brought it into the plan. Steps share their
  // cause, since a copy of a large key for each of them would be quadratic.
  cause: Frozen<K>,
}

// This is linear in the components, their links and `no_work`, so do it once for each graph.
//
// Every plan leaves out the components of the keys in `no_work`, unless they're cyclic. Those keys
// can still be asked about, and be causes. Any that the graph lacks are ignored.
pub fn Planner.new(take graph: ComponentGraph<Node, K>, no_work: [K] = []) -> Planner<Node, K> {
  claim identical(result.graph, old graph)
  claim every id, component in result.graph.components {
    result.has_work(id)
      == (component.cycle is not none
        or every key in no_work { result.graph.component_of(key) != id })
  }

  claim terminates
  claim never panics

  dependencies = graph.components.map(component => component.successors)
  is_cyclic = graph.components.map(component => component.cycle is not none)
  lowest_cyclic = holdups.lowest_cyclic(dependencies, is_cyclic)
  var has_work = List.filled(graph.components.size, true)
  for key in no_work {
    if graph.component_of(key) is some(id) and not is_cyclic[id] { has_work[id] = false }
  }

  Planner { graph, links: Links.of(dependencies, has_work), lowest_cyclic }
}

// Says which loop holds a component up: the lowest id among the cyclic components that it leads to,
// counting itself, or none if it leads to no loop. This takes constant time.
pub fn Planner.held_up_by(self, id: Size) -> Size? {
  require id < @graph.components.size
  claim holdups.is_lowest_cyclic(@links.dependencies, @graph.are_cyclic(), id, result)
  claim terminates
  claim never panics

  @lowest_cyclic[id]
}

// Plans the components of these keys, and every component that leads to one of them, less those
// with no work. Its cost doesn't depend on the rest of the graph.
pub fn Planner.affected_by<Node: Owned, K: Key + Copy + Owned>(self, keys: [K]) -> Plan<K> {
  // This is the whole promise about the plan: its steps, stages, causes and unknown keys.
  claim @is_right_plan(result, :affected, keys)

  // These two follow from it, by `does_no_harm`. They're in terms that an importer can use.
  claim @is_safe_plan(result, keys)
  claim if @leaves_nothing_out() {
    result.is_safe_for(@graph, keys) and result.leaves_nothing_stale(@graph)
  }

  claim terminates
  claim never panics

  starts = keys.map(key => @graph.component_of(key))
  plan = with_keys(@links.affected_by(starts), keys, starts)
  proof does_no_harm(self, plan, :affected, keys)
  plan
}

// Plans the components of these keys, and every component that they lead to, less those with no
// work. Its cost doesn't depend on the rest of the graph.
pub fn Planner.needed_by<Node: Owned, K: Key + Copy + Owned>(self, keys: [K]) -> Plan<K> {
  // This is the whole promise about the plan: its steps, stages, causes and unknown keys.
  claim @is_right_plan(result, :needed, keys)

  // These two follow from it, by `does_no_harm`. They're in terms that an importer can use.
  claim @is_safe_plan(result, keys)
  claim if @leaves_nothing_out() {
    result.is_safe_for(@graph, keys) and result.lacks_nothing(@graph)
  }

  claim terminates
  claim never panics

  starts = keys.map(key => @graph.component_of(key))
  plan = with_keys(@links.needed_by(starts), keys, starts)
  proof does_no_harm(self, plan, :needed, keys)
  plan
}

// Names a schedule's causes by their keys. `starts` has each key's component.
fn with_keys<K: Key + Copy + Owned>(schedule: Schedule, keys: [K], starts: [Size?]) -> Plan<K> {
  proved require starts.size == keys.size and schedule.has_causes_below(keys.size)
  claim result.ids() == schedule.stages
  claim every stage in result.stages {
    every step in stage {
      schedule.causes.get(step.id) is some(at) and keys.get(at) == step.cause.value
    }
  }

  claim lists_unknown(result.unknown_keys, keys, starts)
  claim terminates
  claim never panics

  shared = keys.map(key => Frozen.of(key))
  Plan {
    stages: schedule.stages.map(ids => {
      ids.map(id => Step { id, cause: shared[schedule.causes[id]] })
    }),
    unknown_keys: unknown_among(keys, starts),
  }
}

fn unknown_among<K: Key + Copy + Owned>(keys: [K], starts: [Size?]) -> List<K> {
  proved require starts.size == keys.size
  claim lists_unknown(result, keys, starts)

  var seen = Set<K>(), unknown = List<K>()
  for at, key in keys {
    invariant lists_unknown(unknown, keys[..at], starts[..at])
    invariant every other: K { seen.has(other) == unknown.has(other) }

    if starts[at] is none and seen.add(key) { unknown.push(key) }
  }

  unknown
}
