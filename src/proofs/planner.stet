// Why a plan that follows the rules does none of the harms.
part of scc

proof fn does_no_harm<Node: Owned, K: Key + Owned>(
  planner: Planner<Node, K>,
  plan: Plan<K>,
  kind: Kind,
  keys: [K],
) {
  spec graph = planner.graph
  spec links = planner.links.dependencies

  require planner.is_right_plan(plan, kind, keys)

  claim planner.is_safe_plan(plan, keys)
  claim if planner.leaves_nothing_out() { plan.is_safe_for(graph, keys) }
  claim if planner.leaves_nothing_out() {
    if kind is :affected { plan.leaves_nothing_stale(graph) } else { plan.lacks_nothing(graph) }
  }

  prove every number, stage in plan.stages {
    every at, step in stage { plan.ids()[number][at] == step.id }
  }

  prove every id in 0..links.size {
    plan.has(id) == (planner.has_work(id) and any key in keys { planner.brings(kind, key, id) })
  }

  prove every id in 0..links.size { reaches(links, id, id) } by { reaches_itself(links, id) }
  prove every id in 0..links.size {
    every other in links[id] { reaches(links, id, other) }
  } by {
    reaches_successor(links, id, other)
  }

  prove every key in keys {
    every id in 0..links.size {
      every other in links[id] {
        if kind is :affected {
          planner.brings(kind, key, id) or not planner.brings(kind, key, other)
        } else {
          planner.brings(kind, key, other) or not planner.brings(kind, key, id)
        }
      }
    }
  } by {
    if graph.component_of(key) is some(start) {
      if reaches(links, other, start) { reaches_through(links, id, other, start) }
      if reaches(links, start, id) { reaches_through(links, start, id, other) }
    }
  }
}
