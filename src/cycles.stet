// Finds a component's example loop, in a graph whose nodes are numbered from 0.
import ./paths { Walk, cannot_leave, has_edge, has_no_repeats, is_path }
import ./tarjan { groups_by_reach, is_topological }

part proofs/cycles

// Each node points to the next, and the last points to the first.
spec fn is_cycle(edges: [List<Size>], nodes: [Size]) -> Bool {
  is_path(edges, nodes) and has_edge(edges, nodes[nodes.size - 1], nodes[0])
}

// No loop that begins at `start` has fewer than `size` nodes, even if it leaves the component.
spec fn has_no_shorter_cycle(edges: [List<Size>], start: Size, size: Int) -> Bool {
  opaque

  every other: Walk {
    if is_cycle(edges, other.nodes) and other.nodes[0] == start { other.nodes.size >= size }
  }
}

// A loop is a shortest one from `start`, repeats no node, and stays within its component. There's
// none only if `start` is alone there, and doesn't point to itself.
pub spec fn is_example_loop(
  edges: [List<Size>],
  component_of: [Size],
  start: Size,
  example: List<Size>?,
) -> Bool {
  id = component_of.get(start) else return false
  match example {
    some(cycle) => is_cycle(edges, cycle)
      and cycle[0] == start
      and has_no_repeats(cycle)
      and has_no_shorter_cycle(edges, start, cycle.size)
      and every node in cycle { component_of.get(node) == id }
    none => not has_edge(edges, start, start)
      and every node, own in component_of { own != id or node == start }
  }
}

// A node that the search has reached, and the position of the earlier visit that led to it.
type Visit { node: Size, parent: Size }

// Returns a shortest loop through `start`, beginning there, or none if `start` is on no loop.
//
// The search is breadth first, and only marks nodes of its own component as seen. So one `seen` can
// serve every component without being cleared, and all their searches together take linear time.
internal fn shortest_through(
  edges: [List<Size>],
  component_of: [Size],
  start: Size,
  edit seen: List<Bool>,
) -> List<Size>? {
  spec id = component_of[start]

  proved require is_topological(edges, component_of) and groups_by_reach(edges, component_of)
  proved require start < edges.size and seen.size == edges.size
  proved require every node, own in component_of { own != id or not seen[node] }
  claim is_example_loop(edges, component_of, start, result)
  claim only_grew_in(component_of, id, old seen, seen)

  var visits: List<Visit> = [Visit { node: start, parent: 0 }], at: Size = 0
  seen[start] = true
  while at < visits.size {
    decreases unseen_count(seen) + visits.size - at

    // The nearest nodes are visited first, so the first way back that's found is a shortest one.
    invariant is_breadth_first(edges, visits, at)

    // A node is marked as soon as it's queued, so none is queued twice.
    invariant seen_are_visited(component_of, id, seen, visits)
    invariant every done in 0..at {
      is_expanded(edges, component_of, seen, visits[done].node)
        and not has_edge(edges, visits[done].node, start)
    }

    if edges[visits[at].node].has(start) {
      proof first_way_back_is_shortest(edges, component_of, seen, visits, at)
      return path_to(edges, visits, at)
    }

    visit_successors(edges, component_of, at, edit visits, edit seen)
    at += 1
  }

  proof is_alone(edges, component_of, start, seen)
  none
}

// Queues the successors of visit `at` that are in its component, and haven't been seen.
fn visit_successors(
  edges: [List<Size>],
  component_of: [Size],
  at: Size,
  edit visits: List<Visit>,
  edit seen: List<Bool>,
) {
  spec id = component_of[(old visits)[at].node]
  spec visited_or_unseen = old visits.size + unseen_count(old seen)

  proved require is_topological(edges, component_of) and is_tree(edges, visits) and at < visits.size
  proved require seen_are_visited(component_of, id, seen, visits)
  proved require is_breadth_first(edges, visits, at)
  proved require every done in 0..at { is_expanded(edges, component_of, seen, visits[done].node) }
  claim is_breadth_first(edges, visits, at)
  claim is_tree(edges, visits) and (old visits).is_prefix_of(visits)
  claim seen_are_visited(component_of, id, seen, visits)
  claim only_grew_in(component_of, id, old seen, seen)
  claim is_expanded(edges, component_of, seen, visits[at].node)
  claim visits.size + unseen_count(seen) == visited_or_unseen

  node = visits[at].node
  for target in edges[node] {
    if component_of[target] == component_of[node] and not seen[target] {
      seen[target] = true
      visits.push(Visit { node: target, parent: at })
    }
  }
}

// Lists the nodes on the way from the first visit to visit `end`.
fn path_to(edges: [List<Size>], visits: [Visit], end: Size) -> List<Size> {
  proved require is_tree(edges, visits) and are_distinct(visits) and end < visits.size
  claim result.size == depth(visits, end) + 1 and has_no_repeats(result)
  claim is_path(edges, result) and every node in result { is_visited(visits, node) }
  claim result[0] == visits[0].node and result[result.size - 1] == visits[end].node

  var path: List<Size> = [visits[end].node], at = end
  while at > 0 {
    invariant at <= end
      and path.size > 0
      and path[0] == visits[end].node
      and path[path.size - 1] == visits[at].node
    invariant path.size + depth(visits, at) == depth(visits, end) + 1
    invariant has_no_repeats(path) and every node in path {
      every earlier in 0..at { visits[earlier].node != node }
    }

    at = visits[at].parent
    path.push(visits[at].node)
  }

  path.reverse()
  path
}
