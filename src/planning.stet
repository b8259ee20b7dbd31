// Plans work in stages, for components that are known only by their ids.
//
// A plan never looks at a link that has an end outside what its starts bring in, or makes a list as
// long as the graph. So its cost doesn't depend on the rest.
//
// A component with no work is searched and given a stage like any other, since what depends on it
// has to wait for what it depends on. But it takes no time, and isn't listed.
import ./causes { are_within, is_closed }
import ./paths {
  has_edge, has_first_edge, has_reverse_of, is_graph, is_turned_around, points_later, reaches,
  reaches_back, reaches_successor, reaches_through,
}

part proofs/planning

// For each component, the ones that it depends on, which all have higher ids, the ones that depend
// on it, and whether it has work.
pub type Links {
  pub readonly dependencies: List<List<Size>>,
  dependents: List<List<Size>>,
  pub readonly has_work: List<Bool>,
}
  claim points_later(@dependencies) and is_turned_around(@dependencies, @dependents)
  claim @has_work.size == @dependencies.size

// `causes` has, for each id that's brought in, with work or without, the position of the first
// start that did so.
pub data Schedule { stages: List<List<Size>>, causes: Map<Size, Size> }

pub type Kind = affected | needed

// Whether a plan from `start` alone has component `id`.
pub spec fn brings(dependencies: [List<Size>], kind: Kind, start: Size?, id: Size) -> Bool {
  start is some(given) and match kind {
    :affected => reaches(dependencies, id, given)
    :needed => reaches(dependencies, given, id)
  }
}

// The stages have just the components with work that the starts bring in, each with the first that
// does.
pub spec fn Schedule.is_right_for(
  self,
  dependencies: [List<Size>],
  has_work: [Bool],
  kind: Kind,
  starts: [Size?],
) -> Bool {
  are_stages(dependencies, @stages)
    and holds_just(@stages, has_work, @causes)
    and has_first_causes(dependencies, kind, starts, @causes)
}

pub spec fn Schedule.has_causes_below(self, bound: Int) -> Bool {
  every stage in @stages {
    every id in stage { @causes.get(id) is some(cause) and cause < bound }
  }
}

spec fn holds_just(stages: [List<Size>], has_work: [Bool], found: Map<Size, Size>) -> Bool {
  (every stage in stages {
    every id in stage { found.has(id) and works(has_work, id) }
  })
    and every id, _ in found {
      not works(has_work, id) or any stage in stages { stage.has(id) }
    }
}

spec fn has_first_causes(
  dependencies: [List<Size>],
  kind: Kind,
  starts: [Size?],
  found: Map<Size, Size>,
) -> Bool {
  (every id, cause in found {
    id < dependencies.size and cause < starts.size and brings(dependencies, kind, starts[cause], id)
  })
    and every at, start in starts {
      every id: Size {
        if id < dependencies.size and brings(dependencies, kind, start, id) {
          found.get(id) is some(cause) and cause <= at
        }
      }
    }
}

// No stage is empty, and each is in rising order. A component is in just one: the earliest that
// comes after all those that have another that it leads to.
pub spec fn are_stages(dependencies: [List<Size>], stages: [List<Size>]) -> Bool {
  every number, stage in stages {
    stage.size > 0 and is_rising(stage) and every id in stage {
      id < dependencies.size
        and (number == 0 or any other in stages[number - 1] { reaches(dependencies, id, other) })
        and every other_number, others in stages {
          every other in others {
            if other == id {
              other_number == number
            } else {
              other_number < number or not reaches(dependencies, id, other)
            }
          }
        }
    }
  }
}

spec fn works(has_work: [Bool], id: Size) -> Bool { id < has_work.size and has_work[id] }

spec fn is_rising(ids: [Size]) -> Bool {
  every j in 0..ids.size {
    every i in 0..j { ids[i] < ids[j] }
  }
}

pub fn Links.of(take dependencies: List<List<Size>>, take has_work: List<Bool>) -> Links {
  proved require points_later(dependencies) and has_work.size == dependencies.size
  claim result.dependencies == old dependencies and result.has_work == old has_work
  claim terminates
  claim never panics

  Links { dependents: turned_around(dependencies), dependencies, has_work }
}

fn turned_around(edges: [List<Size>]) -> List<List<Size>> {
  proved require is_graph(edges)
  claim is_turned_around(edges, result)

  var sources = List.filled(edges.size, List<Size>())
  for node, targets in edges {
    for target in targets {
      invariant sources.size == edges.size and has_reverse_of(edges, sources)
      invariant every done in 0..node {
        every other in edges[done] { has_edge(sources, other, done) }
      }

      sources[target].push(node)
    }
  }

  sources
}

pub fn Links.affected_by(self, starts: [Size?]) -> Schedule {
  proved require are_within(starts, @dependencies.size)
  claim result.is_right_for(@dependencies, @has_work, :affected, starts)
  claim terminates
  claim never panics

  found = causes.search(@dependents, starts)
  ids = rising_ids(found)
  stage_of = stages_of_affected(@dependents, @has_work, ids)
  proof search_went_backward(@dependencies, @dependents, starts, found)

  // Being delayed by each planned dependency is the same as waiting for them all.
  proof delays_are_waits(@dependencies, @dependents, @has_work, stage_of)
  proof leaves_no_gap(@dependencies, :affected, starts, found, stage_of)
  stages = group_by_stage(ids, @has_work, stage_of)
  proof groups_are_stages(@dependencies, @has_work, stage_of, stages)
  Schedule { stages, causes: found }
}

pub fn Links.needed_by(self, starts: [Size?]) -> Schedule {
  proved require are_within(starts, @dependencies.size)
  claim result.is_right_for(@dependencies, @has_work, :needed, starts)
  claim terminates
  claim never panics

  found = causes.search(@dependencies, starts)
  ids = rising_ids(found)
  stage_of = stages_of_needed(@dependencies, @has_work, ids)
  proof leaves_no_gap(@dependencies, :needed, starts, found, stage_of)
  stages = group_by_stage(ids, @has_work, stage_of)
  proof groups_are_stages(@dependencies, @has_work, stage_of, stages)
  Schedule { stages, causes: found }
}

fn rising_ids(found: Map<Size, Size>) -> List<Size> {
  claim is_rising(result) and are_keys_of(result, found)

  found.keys().sorted()
}

// Finds each id's stage. The ids include all their own dependents.
//
// Each one delays its dependents, and never reads its own dependencies. A total may have a million
// of those, with just one in the plan.
fn stages_of_affected(dependents: [List<Size>], has_work: [Bool], ids: [Size]) -> Map<Size, Size> {
  proved require points_earlier(dependents) and is_rising(ids) and has_its_targets(dependents, ids)
  proved require has_work.size == dependents.size
  claim are_keys_of(ids, result) and are_in_range(result, dependents.size)
  claim every id in ids { has_delayed(has_work, result, id, dependents[id]) }
  claim are_delayed_from(dependents, has_work, result, 0)

  var stage_of = Map<Size, Size>()
  for id in ids { stage_of[id] = 0 }
  for at, id in reverse ids {
    invariant are_keys_of(ids, stage_of) and are_in_range(stage_of, dependents.size)
    invariant every done in at..ids.size {
      has_delayed(has_work, stage_of, ids[done], dependents[ids[done]])
    }

    invariant are_delayed_from(dependents, has_work, stage_of, ids.get(at) else dependents.size)

    delay_dependents(dependents, has_work, id, edit stage_of)
  }

  stage_of
}

fn delay_dependents(
  dependents: [List<Size>],
  has_work: [Bool],
  id: Size,
  edit stage_of: Map<Size, Size>,
) {
  proved require points_earlier(dependents) and are_in_range(stage_of, dependents.size)
  proved require has_work.size == dependents.size
  proved require stage_of.has(id) and every dependent in dependents[id] { stage_of.has(dependent) }
  claim only_delayed(dependents, has_work, id, old stage_of, stage_of)
  claim has_delayed(has_work, stage_of, id, dependents[id])

  next = stage_of[id] + Int(has_work[id])
  for dependent in dependents[id] {
    invariant only_delayed(dependents, has_work, id, old stage_of, stage_of)

    stage_of[dependent] = max(stage_of[dependent], next)
  }
}

// Finds each id's stage. The ids include all their own dependencies.
fn stages_of_needed(dependencies: [List<Size>], has_work: [Bool], ids: [Size]) -> Map<Size, Size> {
  proved require points_later(dependencies) and is_rising(ids)
  proved require has_its_targets(dependencies, ids) and has_work.size == dependencies.size
  claim are_keys_of(ids, result) and are_earliest(dependencies, has_work, result)

  var stage_of = Map<Size, Size>()
  for at, id in reverse ids {
    invariant are_keys_of(ids[at..], stage_of) and are_earliest(dependencies, has_work, stage_of)
    invariant every done, _ in stage_of {
      every dependency in dependencies[done] { stage_of.has(dependency) }
    }

    var stage: Size = 0
    for seen, dependency in dependencies[id] {
      invariant stage < dependencies.size - id
        and comes_right_after(stage, dependencies[id][..seen], has_work, stage_of)

      stage = max(stage, stage_of[dependency] + Int(has_work[dependency]))
    }

    stage_of[id] = stage
  }

  stage_of
}

// Lists the ids that have work in each stage, keeping their order.
fn group_by_stage(ids: [Size], has_work: [Bool], stage_of: Map<Size, Size>) -> List<List<Size>> {
  proved require is_rising(ids) and are_keys_of(ids, stage_of)
  proved require every id, stage in stage_of { id < has_work.size and stage < 1 << 48 }
  claim are_groups(has_work, stage_of, result)

  var stages = List<List<Size>>()
  for at, id in ids {
    invariant are_groups_so_far(has_work, stage_of, stages) and every done in ids[..at] {
      not has_work[done] or (stage_of[done] < stages.size and stages[stage_of[done]].has(done))
    }

    invariant every group in stages {
      every member in group { ids[..at].has(member) }
    }

    if not has_work[id] { continue }
    stage = stage_of[id]
    if stage >= stages.size { stages.grow_to(stage + 1, []) }
    stages[stage].push(id)
  }

  stages
}
