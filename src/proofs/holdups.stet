// Why a component's answer follows from those of its dependencies.
part of holdups

// `best` is the least of the answers for these ids, or none if they're all none.
spec fn is_least_of(ids: [Size], lowest: [Size?], best: Size?) -> Bool {
  (every id in ids {
    id < lowest.size and if lowest[id] is some(found) { is_at_most(best, found) }
  }) and (best is none or any id in ids { lowest[id] == best })
}

// A component leads to itself, and to just what its dependencies lead to.
proof fn follows_from_links(
  dependencies: [List<Size>],
  is_cyclic: [Bool],
  lowest: [Size?],
  id: Size,
  answer: Size?,
) {
  require points_later(dependencies), is_cyclic.size == dependencies.size
  require lowest.size == dependencies.size, id < dependencies.size
  require every done in id + 1..lowest.size {
    is_lowest_cyclic(dependencies, is_cyclic, done, lowest[done])
  }

  require if is_cyclic[id] { answer == id } else { is_least_of(dependencies[id], lowest, answer) }
  claim is_lowest_cyclic(dependencies, is_cyclic, id, answer)

  reaches_itself(dependencies, id)
  prove every next in dependencies[id] {
    if lowest[next] is some(low) { reaches(dependencies, id, low) }
  } by {
    reaches_successor(dependencies, id, next)
    if lowest[next] is some(found) { reaches_through(dependencies, id, next, found) }
  }

  prove every other: Size {
    if is_cyclic.get(other) == true and reaches(dependencies, id, other) {
      is_at_most(answer, other)
    }
  } by {
    reaches_later(dependencies, id, other)
    if other != id { has_first_edge(dependencies, id, other) }
  }
}
