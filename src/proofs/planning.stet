// Why each component gets the earliest stage that it can, and why no stage is empty.
part of planning

spec fn points_earlier(edges: [List<Size>]) -> Bool {
  every node, targets in edges {
    every target in targets { target < node }
  }
}

spec fn are_keys_of(ids: [Size], map: Map<Size, Size>) -> Bool {
  (every id in ids { map.has(id) }) and every id, _ in map { ids.has(id) }
}

spec fn has_its_targets(edges: [List<Size>], ids: [Size]) -> Bool {
  every id in ids {
    id < edges.size and every target in edges[id] { ids.has(target) }
  }
}

// A component only waits for those with higher ids, so its stage is at most their number.
spec fn are_in_range(stage_of: Map<Size, Size>, count: Int) -> Bool {
  every id, stage in stage_of { id + stage < count }
}

// The first stage in which component `id` is done, or none if it has no stage. One with no work is
// done as soon as it could begin.
spec fn stage_after(has_work: [Bool], stage_of: Map<Size, Size>, id: Size) -> Int? {
  stage = try stage_of.get(id)
  if works(has_work, id) { stage + 1 } else { stage }
}

// `stage` is the earliest that comes after each of `others` that has a stage.
spec fn comes_right_after(
  stage: Int,
  others: [Size],
  has_work: [Bool],
  stage_of: Map<Size, Size>,
) -> Bool {
  (every other in others {
    if stage_after(has_work, stage_of, other) is some(next) { next <= stage }
  }) and (stage == 0 or any other in others { stage_after(has_work, stage_of, other) == stage })
}

spec fn are_earliest(
  dependencies: [List<Size>],
  has_work: [Bool],
  stage_of: Map<Size, Size>,
) -> Bool {
  are_in_range(stage_of, dependencies.size) and every id, stage in stage_of {
    comes_right_after(stage, dependencies[id], has_work, stage_of)
  }
}

// None of `others` begins until `id` is done.
spec fn has_delayed(has_work: [Bool], stage_of: Map<Size, Size>, id: Size, others: [Size]) -> Bool {
  stage_after(has_work, stage_of, id) is some(next)
    and every other in others { stage_of.get(other) is some(later) and later >= next }
}

// Each component that isn't in the first stage was put right after one whose id is at least `low`.
spec fn are_delayed_from(
  dependents: [List<Size>],
  has_work: [Bool],
  stage_of: Map<Size, Size>,
  low: Int,
) -> Bool {
  every id, stage in stage_of {
    stage == 0 or any other, _ in stage_of {
      other >= low
        and stage_after(has_work, stage_of, other) == stage
        and has_edge(dependents, other, id)
    }
  }
}

// The only changes are that dependents of `id` have moved back to the stage in which it's done.
spec fn only_delayed(
  dependents: [List<Size>],
  has_work: [Bool],
  id: Size,
  before: Map<Size, Size>,
  after: Map<Size, Size>,
) -> Bool {
  (every other, _ in after { before.has(other) }) and every other, was in before {
    after.get(other) is some(stage)
      and (stage == was
        or (stage > was
          and stage_after(has_work, before, id) == stage
          and has_edge(dependents, id, other)))
  }
}

proof fn delays_are_waits(
  dependencies: [List<Size>],
  dependents: [List<Size>],
  has_work: [Bool],
  stage_of: Map<Size, Size>,
) {
  require is_turned_around(dependencies, dependents), are_in_range(stage_of, dependents.size)
  require every id, _ in stage_of { has_delayed(has_work, stage_of, id, dependents[id]) }
  require are_delayed_from(dependents, has_work, stage_of, 0)
  claim are_earliest(dependencies, has_work, stage_of)
}

// A start leads to a component by way of dependents exactly when that one depends on it.
proof fn search_went_backward(
  dependencies: [List<Size>],
  dependents: [List<Size>],
  starts: [Size?],
  found: Map<Size, Size>,
) {
  require is_turned_around(dependencies, dependents)
  require causes.are_first_causes(dependents, starts, found)
  claim has_first_causes(dependencies, :affected, starts, found)

  prove every from: Size {
    every to: Size {
      reaches(dependents, from, to) == reaches(dependencies, to, from)
    }
  } by {
    if reaches(dependents, from, to) { reaches_back(dependents, dependencies, from, to) }

    // The other direction is the same, with the two graphs swapped.
    if reaches(dependencies, to, from) { reaches_back(dependencies, dependents, to, from) }
  }
}

// Each group has only ids of its own stage that have work, in rising order, and the last isn't
// empty.
spec fn are_groups_so_far(
  has_work: [Bool],
  stage_of: Map<Size, Size>,
  groups: [List<Size>],
) -> Bool {
  (groups.size == 0 or groups[groups.size - 1].size > 0) and every number, group in groups {
    is_rising(group) and every id in group { stage_of.get(id) == number and works(has_work, id) }
  }
}

spec fn are_groups(has_work: [Bool], stage_of: Map<Size, Size>, groups: [List<Size>]) -> Bool {
  are_groups_so_far(has_work, stage_of, groups) and every id, stage in stage_of {
    not works(has_work, id) or (stage < groups.size and groups[stage].has(id))
  }
}

// Whatever lies between two components that have stages has one too, so no wait is lost on the way.
spec fn has_no_gap(dependencies: [List<Size>], stage_of: Map<Size, Size>) -> Bool {
  every id, _ in stage_of {
    id < dependencies.size and every next in dependencies[id] {
      every other, _ in stage_of { stage_of.has(next) or not reaches(dependencies, next, other) }
    }
  }
}

proof fn leaves_no_gap(
  dependencies: [List<Size>],
  kind: Kind,
  starts: [Size?],
  found: Map<Size, Size>,
  stage_of: Map<Size, Size>,
) {
  require points_later(dependencies), has_first_causes(dependencies, kind, starts, found)
  require every id: Size { stage_of.has(id) == found.has(id) }
  claim has_no_gap(dependencies, stage_of)

  prove every id, _ in found {
    every next in dependencies[id] {
      every other, _ in found {
        if reaches(dependencies, next, other) { found.has(next) }
      }
    }
  } by {
    if kind is :affected {
      if starts[found[other]] is some(start) { reaches_through(dependencies, next, other, start) }
    } else {
      reaches_successor(dependencies, id, next)

      // The start that needs `id` needs `next` too.
      if starts[found[id]] is some(start) { reaches_through(dependencies, start, id, next) }
    }
  }
}

// A component waits for all the work that it leads to, and not just for what it points to.
proof fn waits_along_path(
  dependencies: [List<Size>],
  has_work: [Bool],
  stage_of: Map<Size, Size>,
  id: Size,
  other: Size,
) {
  require points_later(dependencies), are_earliest(dependencies, has_work, stage_of)
  require has_no_gap(dependencies, stage_of), stage_of.has(id), stage_of.has(other)
  require id != other, works(has_work, other), reaches(dependencies, id, other)
  claim stage_of[other] < stage_of[id]
  decreases dependencies.size - id

  has_first_edge(dependencies, id, other)
  prove every next in dependencies[id] {
    if next != other and reaches(dependencies, next, other) { stage_of[other] < stage_of[id] }
  } by {
    waits_along_path(dependencies, has_work, stage_of, next, other)
  }
}

// Component `id` leads to some work in the stage before its own, if there is one.
spec fn follows_work(
  dependencies: [List<Size>],
  has_work: [Bool],
  stage_of: Map<Size, Size>,
  id: Size,
) -> Bool {
  stage_of.get(id) is some(stage)
    and (stage == 0 or any other, earlier in stage_of {
      works(has_work, other) and earlier == stage - 1 and reaches(dependencies, id, other)
    })
}

// A component was put right after a dependency with work, or beside one with none, of which the
// same is true.
proof fn waits_only_for_work(
  dependencies: [List<Size>],
  has_work: [Bool],
  stage_of: Map<Size, Size>,
  id: Size,
) {
  require points_later(dependencies), are_earliest(dependencies, has_work, stage_of)
  require stage_of.has(id)
  claim follows_work(dependencies, has_work, stage_of, id)
  decreases dependencies.size - id

  prove every next in dependencies[id] {
    if stage_after(has_work, stage_of, next) == stage_of[id] {
      follows_work(dependencies, has_work, stage_of, id)
    }
  } by {
    reaches_successor(dependencies, id, next)
    waits_only_for_work(dependencies, has_work, stage_of, next)
    prove every other, _ in stage_of {
      if reaches(dependencies, next, other) { reaches(dependencies, id, other) }
    } by {
      reaches_through(dependencies, id, next, other)
    }
  }
}

// The last stage has a component, and one in any stage but the first waits for one in the stage
// before.
proof fn is_used(
  dependencies: [List<Size>],
  has_work: [Bool],
  stage_of: Map<Size, Size>,
  groups: [List<Size>],
  number: Int,
) {
  require every id, _ in stage_of { follows_work(dependencies, has_work, stage_of, id) }
  require are_groups(has_work, stage_of, groups), 0 <= number < groups.size
  claim groups[number].size > 0
  decreases groups.size - number

  if number == groups.size - 1 { return }
  is_used(dependencies, has_work, stage_of, groups, number + 1)
}

proof fn groups_are_stages(
  dependencies: [List<Size>],
  has_work: [Bool],
  stage_of: Map<Size, Size>,
  groups: [List<Size>],
) {
  require points_later(dependencies), are_earliest(dependencies, has_work, stage_of)
  require has_no_gap(dependencies, stage_of), are_groups(has_work, stage_of, groups)
  claim are_stages(dependencies, groups)

  prove every id, _ in stage_of { follows_work(dependencies, has_work, stage_of, id) } by {
    waits_only_for_work(dependencies, has_work, stage_of, id)
  }

  prove every id, stage in stage_of {
    every other, earlier in stage_of {
      if id != other and works(has_work, other) and reaches(dependencies, id, other) {
        earlier < stage
      }
    }
  } by {
    waits_along_path(dependencies, has_work, stage_of, id, other)
  }

  prove every number in 0..groups.size { groups[number].size > 0 } by {
    is_used(dependencies, has_work, stage_of, groups, number)
  }
}
