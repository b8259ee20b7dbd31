// Answers a user's questions about the work after a change, where an edge means "depends on".
part of scc

// A graph that has been prepared for plans. That's a step of its own, since it would make `find`
// up to twice as slow on a graph with many links.
pub type Planner<Node: Owned, K: Key + Owned> {
  pub readonly graph: ComponentGraph<Node, K>,
  links: Links,
  lowest_cyclic: List<Size?>,
}
  claim @links.dependencies.size == @graph.components.size
    and @lowest_cyclic.size == @graph.components.size
  claim every id, component in @graph.components { @links.dependencies[id] == component.successors }
  claim every id, answer in @lowest_cyclic {
    holdups.is_lowest_cyclic(@links.dependencies, @graph.are_cyclic(), id, answer)
  }

// The work for some keys, where an edge means "depends on".
pub data Plan<K: Owned> {
  // To be worked from first to last. Each component is in the earliest stage that comes after all
  // the planned ones that it points to, so those in one stage can run side by side. No stage is
  // empty, and each is in rising order of id.
  stages: List<List<Step<K>>>,

  // The keys that the graph lacks, each once, in the order that they were given.
  unknown_keys: List<K>,
}

// One planned component. A cyclic one is planned whole.
pub data Step<K: Owned> {
  id: Size,

  // The first of the given keys that would, alone, have brought it into the plan. Steps share their
  // cause, since a copy of a large key for each of them would be quadratic.
  cause: Frozen<K>,
}

// This is linear in the components and their links, so do it once for each graph.
pub fn Planner.new(take graph: ComponentGraph<Node, K>) -> Planner<Node, K> {
  claim identical(result.graph, old graph)
  claim terminates
  claim never panics

  dependencies = graph.components.map(component => component.successors)
  is_cyclic = graph.components.map(component => component.cycle is not none)
  lowest_cyclic = holdups.lowest_cyclic(dependencies, is_cyclic)
  Planner { graph, links: Links.of(dependencies), lowest_cyclic }
}

// Says which loop holds a component up: the lowest id among the cyclic components that it leads to,
// counting itself, or none if it leads to no loop. This takes constant time.
pub fn Planner.held_up_by(self, id: Size) -> Size? {
  require id < @graph.components.size
  claim holdups.is_lowest_cyclic(@links.dependencies, @graph.are_cyclic(), id, result)
  claim never panics

  @lowest_cyclic[id]
}

// Plans the components of these keys, and every component that leads to one of them. Its cost
// doesn't depend on the rest of the graph.
pub fn Planner.affected_by<Node: Owned, K: Key + Copy + Owned>(self, keys: [K]) -> Plan<K> {
  starts = keys.map(key => @graph.component_of(key))
  with_keys(@links.affected_by(starts), keys, starts)
}

// Plans the components of these keys, and every component that they lead to. Its cost doesn't
// depend on the rest of the graph.
pub fn Planner.needed_by<Node: Owned, K: Key + Copy + Owned>(self, keys: [K]) -> Plan<K> {
  starts = keys.map(key => @graph.component_of(key))
  with_keys(@links.needed_by(starts), keys, starts)
}

// Names a schedule's causes by their keys. `starts` has each key's component.
fn with_keys<K: Key + Copy + Owned>(schedule: Schedule, keys: [K], starts: [Size?]) -> Plan<K> {
  var unknown = Set<K>()
  for at, key in keys {
    if starts[at] is none { unknown.add(key) }
  }

  shared = keys.map(key => Frozen.of(key))
  Plan {
    stages: schedule.stages.map(ids => {
      ids.map(id => Step { id, cause: shared[schedule.causes[id]] })
    }),
    unknown_keys: unknown.into_list(),
  }
}

// The claims above are written in terms of these definitions, which are never compiled.

spec fn ComponentGraph.are_cyclic(self) -> [Bool] {
  @components.map(component => component.cycle is not none)
}
