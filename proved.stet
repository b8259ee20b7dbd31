// This file is only here for its proofs. A generic function is proved for the types and closures
// that it's given, and a claim about several calls needs a function that makes them. So these call
// the package as a user would, with tables that can hold any finite graph, and any way of comparing
// its nodes. There are four groups, and each has its own definitions with it.
//
// 1. A search finds every listed node, and never panics.
// 2. A search with a limit asks about no more nodes than that.
// 3. A plan does no harm, in terms of the user's own nodes and edges.
// 4. A list of no work only takes steps away.
import ./scc { ComponentGraph, NodeLimit, Plan, Planner, TooManyNodes }

// 1. Searches, first with no limit and then with one.
//
// `never panics` is claimed here, and not on the searches themselves, because it covers the
// closures too. There it would be false for a user whose `successors` may panic, as
// `node => arrows[node]` does if the table lacks a node.

pub fn find_in_table(nodes: [Text], arrows: Map<Text, List<Text>>) -> ComponentGraph<Text, Text> {
  claim every node in nodes { result.component_of(node) is not none }
  claim never panics

  scc.find(nodes, node => arrows.get(node) else [])
}

pub fn find_by_table(
  nodes: [Int],
  keys: Map<Int, Int>,
  arrows: Map<Int, List<Int>>,
) -> ComponentGraph<Int, Int> {
  claim every node in nodes { result.component_of(keys.get(node) else node) is not none }
  claim never panics

  scc.find_by(nodes, node => keys.get(node) else node, node => arrows.get(node) else [])
}

pub data NotInTable { node: Int }

// Here `successors` can fail, and that's the only way in which the search can.
pub fn find_in_partial_table(
  nodes: [Int],
  arrows: Map<Int, List<Int>>,
) -> ComponentGraph<Int, Int> {
  claim if succeeds {
    every node in nodes { arrows.has(node) and result.component_of(node) is not none }
  }

  claim if fails NotInTable { node } { not arrows.has(node) }
  claim never panics

  scc.find(nodes, node => arrows.get(node) else fail NotInTable { node })
}

// These are the same three with a limit, so each may also be refused.

pub fn find_limited_in_table(
  nodes: [Text],
  arrows: Map<Text, List<Text>>,
  limit: NodeLimit,
) -> ComponentGraph<Text, Text> {
  claim if succeeds {
    every node in nodes { result.component_of(node) is not none }
  }

  claim never panics

  scc.find_limited(nodes, node => arrows.get(node) else [], limit)
}

pub fn find_limited_by_table(
  nodes: [Int],
  keys: Map<Int, Int>,
  arrows: Map<Int, List<Int>>,
  limit: NodeLimit,
) -> ComponentGraph<Int, Int> {
  claim if succeeds {
    every node in nodes { result.component_of(keys.get(node) else node) is not none }
  }

  claim never panics

  scc.find_by_limited(
    nodes,
    node => keys.get(node) else node,
    node => arrows.get(node) else [],
    limit,
  )
}

pub fn find_limited_in_partial_table(
  nodes: [Int],
  arrows: Map<Int, List<Int>>,
  limit: NodeLimit,
) -> ComponentGraph<Int, Int> {
  claim if succeeds {
    every node in nodes { arrows.has(node) and result.component_of(node) is not none }
  }

  claim if fails NotInTable { node } { not arrows.has(node) }
  claim never panics

  scc.find_limited(nodes, node => arrows.get(node) else fail NotInTable { node }, limit)
}

// 2. These count the calls of `successors`, however the search ends.

pub fn count_asked(nodes: [Int], arrows: Map<Int, List<Int>>, limit: NodeLimit) -> Int {
  claim result <= limit

  var asked = 0
  _ = scc.find_limited(nodes, node => {
    asked += 1
    arrows.get(node) else fail NotInTable { node }
  }, limit) catch _ {
    return asked
  }

  asked
}

pub fn count_asked_by_key(
  nodes: [Int],
  keys: Map<Int, Int>,
  arrows: Map<Int, List<Int>>,
  limit: NodeLimit,
) -> Int {
  claim result <= limit

  var asked = 0
  _ = scc.find_by_limited(
    nodes,
    node => keys.get(node) else node,
    node => {
      asked += 1
      arrows.get(node) else fail NotInTable { node }
    },
    limit,
  ) catch _ {
    return asked
  }

  asked
}

// 3. These plan a table's graph, with no list of no work. No step starts before one that it reads,
// and nothing is left stale or missing.

pub data Planned { graph: ComponentGraph<Text, Text>, plan: Plan<Text> }

pub fn affected_in_table(nodes: [Text], arrows: Map<Text, List<Text>>, keys: [Text]) -> Planned {
  claim result.never_starts_early(arrows)
  claim every id in 0..result.graph.components.size {
    every other: Size {
      if reads(result.graph, arrows, id, other) and result.plan.has(other) { result.plan.has(id) }
    }
  }

  claim never panics

  planner = Planner(linked_by_table(nodes, arrows))
  Planned { plan: planner.affected_by(keys), graph: planner.graph }
}

pub fn needed_in_table(nodes: [Text], arrows: Map<Text, List<Text>>, keys: [Text]) -> Planned {
  claim result.never_starts_early(arrows)
  claim every id in 0..result.graph.components.size {
    every other: Size {
      if reads(result.graph, arrows, id, other) and result.plan.has(id) { result.plan.has(other) }
    }
  }

  claim never panics

  planner = Planner(linked_by_table(nodes, arrows))
  Planned { plan: planner.needed_by(keys), graph: planner.graph }
}

fn linked_by_table(nodes: [Text], arrows: Map<Text, List<Text>>) -> ComponentGraph<Text, Text> {
  claim every id, component in result.components {
    every other: Size {
      if reads(result, arrows, id, other) { component.successors.has(other) }
    }
  }

  claim never panics

  scc.find(nodes, node => arrows.get(node) else [])
}

// Whether a member of component `id` has an edge to a member of another one.
spec fn reads(
  graph: ComponentGraph<Text, Text>,
  arrows: Map<Text, List<Text>>,
  id: Int,
  other: Int,
) -> Bool {
  id != other and graph.components.get(id) is some(component) and any node in component.members {
    arrows.get(node) is some(targets) and any next in targets { graph.component_of(next) == other }
  }
}

// No step reads one in its own stage, or in a later one.
spec fn Planned.never_starts_early(self, arrows: Map<Text, List<Text>>) -> Bool {
  every number, stage in @plan.stages {
    every step in stage {
      every later in number..@plan.stages.size {
        every other in @plan.stages[later] { not reads(@graph, arrows, step.id, other.id) }
      }
    }
  }
}

// 4. These compare the plan that's made with a list of no work to the whole one, made with no list.

pub data Compared { graph: ComponentGraph<Text, Text>, plan: Plan<Text>, whole: Plan<Text> }

pub fn affected_with_list(
  graph: ComponentGraph<Text, Text>,
  no_work: [Text],
  keys: [Text],
) -> Compared {
  claim result.lacks_just(no_work) and result.keeps_causes()
  claim never panics

  planner = Planner(graph, no_work)
  plain = Planner(graph)
  plan = planner.affected_by(keys)
  whole = plain.affected_by(keys)
  proof scc.only_takes_away(planner, plan, plain, whole, :affected, keys)
  Compared { graph, plan, whole }
}

pub fn needed_with_list(
  graph: ComponentGraph<Text, Text>,
  no_work: [Text],
  keys: [Text],
) -> Compared {
  claim result.lacks_just(no_work) and result.keeps_causes()
  claim never panics

  planner = Planner(graph, no_work)
  plain = Planner(graph)
  plan = planner.needed_by(keys)
  whole = plain.needed_by(keys)
  proof scc.only_takes_away(planner, plan, plain, whole, :needed, keys)
  Compared { graph, plan, whole }
}

// The plan has the steps of the whole one, less those that are in the list and have no loop.
spec fn Compared.lacks_just(self, no_work: [Text]) -> Bool {
  every id, component in @graph.components {
    if component.cycle is none and any key in no_work { @graph.component_of(key) == id } {
      not @plan.has(id)
    } else {
      @plan.has(id) == @whole.has(id)
    }
  }
}

spec fn Compared.keeps_causes(self) -> Bool {
  every stage in @plan.stages {
    every step in stage {
      every others in @whole.stages {
        every other in others { other.id != step.id or other.cause.value == step.cause.value }
      }
    }
  }
}
