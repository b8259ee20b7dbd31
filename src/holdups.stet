// Finds the loop that holds each component up.

// Returns, for each component, the lowest id among the cyclic ones that it leads to, counting
// itself.
pub fn lowest_cyclic(dependencies: [List<Size>], is_cyclic: [Bool]) -> List<Size?> {
  var lowest = List<Size?>.filled(dependencies.size, none)

  // Links lead to later components, so those are done first, and none has a lower id than this one.
  for id, targets in reverse dependencies {
    lowest[id] = if is_cyclic[id] { id } else { lowest_of(targets, lowest) }
  }

  lowest
}

fn lowest_of(ids: [Size], lowest: [Size?]) -> Size? {
  var best: Size? = none
  for id in ids {
    if lowest[id] is some(found) { best = min(found, best else found) }
  }

  best
}
