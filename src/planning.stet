// Plans work in stages, for components that are known only by their ids.
//
// A plan never looks at a link that has an end outside it, or makes a list as long as the graph. So
// its cost doesn't depend on what it leaves out.
import ./causes { are_within }
import ./paths { has_edge, has_reverse_of, is_graph, is_turned_around, points_later }

// For each component, the ones that it depends on, which all have higher ids, and the ones that
// depend on it.
pub type Links { pub readonly dependencies: List<List<Size>>, dependents: List<List<Size>> }
  claim points_later(@dependencies) and is_turned_around(@dependencies, @dependents)

// `causes` has, for each planned id, the position of the first start that brought it in.
pub data Schedule { stages: List<List<Size>>, causes: Map<Size, Size> }

pub fn Links.of(take dependencies: List<List<Size>>) -> Links {
  proved require points_later(dependencies)
  claim result.dependencies == old dependencies
  claim terminates
  claim never panics

  Links { dependents: turned_around(dependencies), dependencies }
}

fn turned_around(edges: [List<Size>]) -> List<List<Size>> {
  proved require is_graph(edges)
  claim is_turned_around(edges, result)

  var sources = List.filled(edges.size, List<Size>())
  for node, targets in edges {
    for at, target in targets {
      invariant sources.size == edges.size and has_reverse_of(edges, sources)
      invariant every done in 0..node {
        every other in edges[done] { has_edge(sources, other, done) }
      }

      invariant every other in targets[..at] { has_edge(sources, other, node) }

      sources[target].push(node)
    }
  }

  sources
}

pub fn Links.affected_by(self, starts: [Size?]) -> Schedule {
  proved require are_within(starts, @dependencies.size)

  found = causes.search(@dependents, starts)
  ids = found.keys().sorted()
  Schedule { stages: group_by_stage(ids, stages_of_affected(@dependents, ids)), causes: found }
}

pub fn Links.needed_by(self, starts: [Size?]) -> Schedule {
  proved require are_within(starts, @dependencies.size)

  found = causes.search(@dependencies, starts)
  ids = found.keys().sorted()
  Schedule { stages: group_by_stage(ids, stages_of_needed(@dependencies, ids)), causes: found }
}

// Finds each id's stage. The ids are in rising order, and include all their own dependents.
//
// Each one delays its dependents, and never reads its own dependencies. A total may have a million
// of those, with just one in the plan.
fn stages_of_affected(dependents: [List<Size>], ids: [Size]) -> Map<Size, Size> {
  var stage_of = Map<Size, Size>()
  for id in ids { stage_of[id] = 0 }
  for id in reverse ids {
    next = stage_of[id] + 1
    for dependent in dependents[id] { stage_of[dependent] = max(stage_of[dependent], next) }
  }

  stage_of
}

// Finds each id's stage. The ids are in rising order, and include all their own dependencies.
fn stages_of_needed(dependencies: [List<Size>], ids: [Size]) -> Map<Size, Size> {
  var stage_of = Map<Size, Size>()
  for id in reverse ids {
    var stage: Size = 0
    for dependency in dependencies[id] { stage = max(stage, stage_of[dependency] + 1) }
    stage_of[id] = stage
  }

  stage_of
}

// Lists the ids in each stage, keeping their order.
fn group_by_stage(ids: [Size], stage_of: Map<Size, Size>) -> List<List<Size>> {
  var stages = List<List<Size>>()
  for id in ids {
    stage = stage_of[id]
    if stage >= stages.size { stages.grow_to(stage + 1, []) }
    stages[stage].push(id)
  }

  stages
}
