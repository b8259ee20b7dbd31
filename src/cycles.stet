// Finds a component's example loop, in a graph whose nodes are numbered from 0.

// A node that the search has reached, and the position of the earlier visit that led to it.
type Visit { node: Size, parent: Size }

// Returns a shortest loop through `start`, beginning there, or none if `start` is on no loop.
//
// The search is breadth first, and only marks nodes of its own component as seen. So one `seen` can
// serve every component without being cleared, and all their searches together take linear time.
pub fn shortest_through(
  edges: [List<Size>],
  component_of: [Size],
  start: Size,
  edit seen: List<Bool>,
) -> List<Size>? {
  var visits: List<Visit> = [Visit { node: start, parent: 0 }], at: Size = 0
  seen[start] = true
  while at < visits.size {
    if edges[visits[at].node].has(start) { return path_to(visits, at) }
    visit_successors(edges, component_of, at, edit visits, edit seen)
    at += 1
  }

  none
}

// Queues the successors of visit `at` that are in its component, and haven't been seen.
fn visit_successors(
  edges: [List<Size>],
  component_of: [Size],
  at: Size,
  edit visits: List<Visit>,
  edit seen: List<Bool>,
) {
  node = visits[at].node
  for target in edges[node] {
    if component_of[target] == component_of[node] and not seen[target] {
      seen[target] = true
      visits.push(Visit { node: target, parent: at })
    }
  }
}

// Lists the nodes on the way from the first visit to visit `end`.
fn path_to(visits: [Visit], end: Size) -> List<Size> {
  var path: List<Size> = [visits[end].node], at = end
  while at > 0 {
    at = visits[at].parent
    path.push(visits[at].node)
  }

  path.reverse()
  path
}
