// Why a plan that follows the rules does none of the harms, and why a list only takes steps away.
part of scc

proof fn has_just_the_work<Node: Owned, K: Key + Owned>(
  planner: Planner<Node, K>,
  plan: Plan<K>,
  kind: Kind,
  keys: [K],
) {
  require planner.is_right_plan(plan, kind, keys)
  claim every number, stage in plan.stages {
    every at, step in stage { plan.ids()[number][at] == step.id }
  }

  claim every id in 0..planner.graph.components.size {
    plan.has(id) == (planner.has_work(id) and any key in keys { planner.brings(kind, key, id) })
  }
}

proof fn does_no_harm<Node: Owned, K: Key + Owned>(
  planner: Planner<Node, K>,
  plan: Plan<K>,
  kind: Kind,
  keys: [K],
) {
  spec graph = planner.graph
  spec links = planner.links.dependencies

  require planner.is_right_plan(plan, kind, keys)

  claim planner.is_safe_plan(plan, keys)
  claim if planner.leaves_nothing_out() { plan.is_safe_for(graph, keys) }
  claim if planner.leaves_nothing_out() {
    if kind is :affected { plan.leaves_nothing_stale(graph) } else { plan.lacks_nothing(graph) }
  }

  has_just_the_work(planner, plan, kind, keys)
  prove every id in 0..links.size { reaches(links, id, id) } by { reaches_itself(links, id) }
  prove every id in 0..links.size {
    every other in links[id] { reaches(links, id, other) }
  } by {
    reaches_successor(links, id, other)
  }

  prove every key in keys {
    every id in 0..links.size {
      every other in links[id] {
        if kind is :affected {
          planner.brings(kind, key, id) or not planner.brings(kind, key, other)
        } else {
          planner.brings(kind, key, other) or not planner.brings(kind, key, id)
        }
      }
    }
  } by {
    if graph.component_of(key) is some(start) {
      if reaches(links, other, start) { reaches_through(links, id, other, start) }
      if reaches(links, start, id) { reaches_through(links, start, id, other) }
    }
  }
}

// What a key brings in depends only on the graph, and not on what has work.
internal proof fn only_takes_away<Node: Owned, K: Key + Owned>(
  planner: Planner<Node, K>,
  plan: Plan<K>,
  plain: Planner<Node, K>,
  whole: Plan<K>,
  kind: Kind,
  keys: [K],
) {
  require identical(planner.graph, plain.graph), plain.leaves_nothing_out()
  require planner.is_right_plan(plan, kind, keys), plain.is_right_plan(whole, kind, keys)

  claim every id in 0..plain.graph.components.size {
    plan.has(id) == (planner.has_work(id) and whole.has(id))
  }

  claim every stage in plan.stages {
    every step in stage {
      every others in whole.stages {
        every other in others { other.id != step.id or other.cause.value == step.cause.value }
      }
    }
  }

  prove planner.links.dependencies == plain.links.dependencies

  has_just_the_work(planner, plan, kind, keys)
  has_just_the_work(plain, whole, kind, keys)
}
