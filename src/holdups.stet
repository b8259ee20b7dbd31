// Finds the loop that holds each component up.
import ./paths {
  has_first_edge, points_later, reaches, reaches_itself, reaches_later, reaches_successor,
  reaches_through,
}

part proofs/holdups

// `answer` is the lowest id among the cyclic components that component `id` leads to, counting
// itself, or none if there aren't any.
pub spec fn is_lowest_cyclic(
  dependencies: [List<Size>],
  is_cyclic: [Bool],
  id: Size,
  answer: Size?,
) -> Bool {
  (if answer is some(low) {
    is_cyclic.get(low) == true and reaches(dependencies, id, low)
  })
    and every other: Size {
      if is_cyclic.get(other) == true and reaches(dependencies, id, other) {
        is_at_most(answer, other)
      }
    }
}

spec fn is_at_most(answer: Size?, bound: Int) -> Bool { answer is some(low) and low <= bound }

// Returns that answer for each component.
pub fn lowest_cyclic(dependencies: [List<Size>], is_cyclic: [Bool]) -> List<Size?> {
  proved require points_later(dependencies) and is_cyclic.size == dependencies.size
  claim result.size == dependencies.size
  claim every id, answer in result { is_lowest_cyclic(dependencies, is_cyclic, id, answer) }
  claim terminates
  claim never panics

  var lowest = List<Size?>.filled(dependencies.size, none)

  // Links lead to later components, so those are done first, and none has a lower id than this one.
  for id, targets in reverse dependencies {
    // The answers for the later components are final.
    invariant lowest.size == dependencies.size and every done in id..lowest.size {
      is_lowest_cyclic(dependencies, is_cyclic, done, lowest[done])
    }

    answer: Size? = if is_cyclic[id] { id } else { lowest_of(targets, lowest) }
    proof follows_from_links(dependencies, is_cyclic, lowest, id, answer)
    lowest[id] = answer
  }

  lowest
}

fn lowest_of(ids: [Size], lowest: [Size?]) -> Size? {
  proved require every id in ids { id < lowest.size }
  claim is_least_of(ids, lowest, result)

  var best: Size? = none
  for id in ids {
    if lowest[id] is some(found) { best = min(found, best else found) }
  }

  best
}
