// Finds the loop that holds each component up.
import ./condensation { Component }

// Returns, for each component, the lowest id among the cyclic ones that it leads to, counting
// itself.
pub fn lowest_cyclic(components: [Component<Size>]) -> List<Size?> {
  var lowest = List<Size?>.filled(components.size, none)

  // Links lead to later components, so those are done first, and none has a lower id than this one.
  for id, component in reverse components {
    lowest[id] = if component.cycle is none { lowest_of(component.successors, lowest) } else { id }
  }

  lowest
}

fn lowest_of(ids: [Size], lowest: [Size?]) -> Size? {
  var best: Size? = none
  for id in ids {
    if lowest[id] is some(found) { best = min(found, best else found) }
  }

  best
}
