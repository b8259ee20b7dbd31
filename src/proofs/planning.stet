// Why each component gets the earliest stage that it can, and why no stage is empty.
part of planning

spec fn points_earlier(edges: [List<Size>]) -> Bool {
  every node, targets in edges {
    every target in targets { target < node }
  }
}

spec fn are_keys_of(ids: [Size], map: Map<Size, Size>) -> Bool {
  (every id in ids { map.has(id) }) and every id, _ in map { ids.has(id) }
}

spec fn has_its_targets(edges: [List<Size>], ids: [Size]) -> Bool {
  every id in ids {
    id < edges.size and every target in edges[id] { ids.has(target) }
  }
}

// A component only waits for those with higher ids, so its stage is at most their number.
spec fn are_in_range(stage_of: Map<Size, Size>, count: Int) -> Bool {
  every id, stage in stage_of { id + stage < count }
}

// `stage` is the earliest that comes after each of `others` that has a stage.
spec fn comes_right_after(stage: Int, others: [Size], stage_of: Map<Size, Size>) -> Bool {
  (every other in others {
    if stage_of.get(other) is some(earlier) { earlier < stage }
  }) and (stage == 0 or any other in others { stage_of.get(other) == stage - 1 })
}

spec fn are_earliest(dependencies: [List<Size>], stage_of: Map<Size, Size>) -> Bool {
  are_in_range(stage_of, dependencies.size)
    and every id, stage in stage_of { comes_right_after(stage, dependencies[id], stage_of) }
}

// Each of `others` is in a later stage than `id`.
spec fn has_delayed(stage_of: Map<Size, Size>, id: Size, others: [Size]) -> Bool {
  stage_of.get(id) is some(stage)
    and every other in others { stage_of.get(other) is some(later) and later > stage }
}

// Each component that isn't in the first stage was put right after one whose id is at least `low`.
spec fn are_delayed_from(dependents: [List<Size>], stage_of: Map<Size, Size>, low: Int) -> Bool {
  every id, stage in stage_of {
    stage == 0 or any other, earlier in stage_of {
      other >= low and earlier == stage - 1 and has_edge(dependents, other, id)
    }
  }
}

// The only changes are that dependents of `id` have moved back to the stage after its own.
spec fn only_delayed(
  dependents: [List<Size>],
  id: Size,
  before: Map<Size, Size>,
  after: Map<Size, Size>,
) -> Bool {
  (every other, _ in after { before.has(other) }) and every other, was in before {
    after.get(other) is some(stage)
      and (stage == was
        or (stage > was and before.get(id) == stage - 1 and has_edge(dependents, id, other)))
  }
}

proof fn delays_are_waits(
  dependencies: [List<Size>],
  dependents: [List<Size>],
  stage_of: Map<Size, Size>,
) {
  require is_turned_around(dependencies, dependents), are_in_range(stage_of, dependents.size)
  require every id, _ in stage_of { has_delayed(stage_of, id, dependents[id]) }
  require are_delayed_from(dependents, stage_of, 0)
  claim are_earliest(dependencies, stage_of)
}

// A start leads to a component by way of dependents exactly when that one depends on it.
proof fn search_went_backward(
  dependencies: [List<Size>],
  dependents: [List<Size>],
  starts: [Size?],
  found: Map<Size, Size>,
) {
  require is_turned_around(dependencies, dependents)
  require causes.are_first_causes(dependents, starts, found)
  claim has_first_causes(dependencies, :affected, starts, found)

  prove every from: Size {
    every to: Size {
      reaches(dependents, from, to) == reaches(dependencies, to, from)
    }
  } by {
    if reaches(dependents, from, to) { reaches_back(dependents, dependencies, from, to) }

    // The other direction is the same, with the two graphs swapped.
    if reaches(dependencies, to, from) { reaches_back(dependencies, dependents, to, from) }
  }
}

// Each group has only ids of its own stage, in rising order, and the last isn't empty.
spec fn are_groups_so_far(stage_of: Map<Size, Size>, groups: [List<Size>]) -> Bool {
  (groups.size == 0 or groups[groups.size - 1].size > 0) and every number, group in groups {
    is_rising(group) and every id in group { stage_of.get(id) == number }
  }
}

spec fn are_groups(stage_of: Map<Size, Size>, groups: [List<Size>]) -> Bool {
  are_groups_so_far(stage_of, groups)
    and every id, stage in stage_of { stage < groups.size and groups[stage].has(id) }
}

// The last stage has a component, and one in any stage but the first waits for one in the stage
// before.
proof fn is_used(
  dependencies: [List<Size>],
  stage_of: Map<Size, Size>,
  groups: [List<Size>],
  number: Int,
) {
  require are_earliest(dependencies, stage_of), are_groups(stage_of, groups)
  require 0 <= number < groups.size
  claim groups[number].size > 0
  decreases groups.size - number

  if number == groups.size - 1 { return }
  is_used(dependencies, stage_of, groups, number + 1)
}

proof fn groups_are_stages(
  dependencies: [List<Size>],
  stage_of: Map<Size, Size>,
  groups: [List<Size>],
) {
  require are_earliest(dependencies, stage_of), are_groups(stage_of, groups)
  claim are_stages(dependencies, groups)

  prove every number in 0..groups.size { groups[number].size > 0 } by {
    is_used(dependencies, stage_of, groups, number)
  }
}
