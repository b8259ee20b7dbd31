// Why the search for an example loop works, and always finds one if there is one.
part of cycles

// Each visit after the first was reached by an edge from an earlier one.
spec fn is_tree(edges: [List<Size>], visits: [Visit]) -> Bool {
  visits.size > 0 and every at, visit in visits {
    visit.node < edges.size
      and (at == 0
        or (visit.parent < at and has_edge(edges, visits[visit.parent].node, visit.node)))
  }
}

spec fn is_visited(visits: [Visit], node: Int) -> Bool {
  any visit in visits { visit.node == node }
}

// The visits are to just the nodes of component `id` that are marked as seen.
spec fn seen_are_visited(component_of: [Size], id: Int, seen: [Bool], visits: [Visit]) -> Bool {
  seen.size == component_of.size
    and (every visit in visits { component_of.get(visit.node) == id and seen[visit.node] })
    and every node, own in component_of {
      if own == id and seen[node] { is_visited(visits, node) }
    }
}

// No mark was removed, and none was added outside component `id`.
pub spec fn only_grew_in(component_of: [Size], id: Int, before: [Bool], after: [Bool]) -> Bool {
  before.size == component_of.size
    and after.size == before.size
    and every node, own in component_of {
      if own != id or before[node] { after[node] == before[node] }
    }
}

// All of a node's successors within its component have been seen.
spec fn is_expanded(edges: [List<Size>], component_of: [Size], seen: [Bool], node: Int) -> Bool {
  require is_topological(edges, component_of), seen.size == edges.size, 0 <= node < edges.size

  every target in edges[node] { component_of[target] != component_of[node] or seen[target] }
}

// If the search ends with no edge back to `start`, then its component has no other member.
proof fn is_alone(edges: [List<Size>], component_of: [Size], start: Size, seen: [Bool]) {
  spec id = component_of[start]

  require is_topological(edges, component_of), groups_by_reach(edges, component_of)
  require start < edges.size, seen.size == edges.size, seen[start]
  require every node, own in component_of {
    if own == id and seen[node] {
      is_expanded(edges, component_of, seen, node) and not has_edge(edges, node, start)
    }
  }

  claim every other: Size {
    if other < edges.size and component_of[other] == id { other == start }
  } by {
    // No edge leaves the seen members and the later components, so `other` has been seen.
    found = range_list(0, edges.size)
      .map(node => component_of[node] > id or (component_of[node] == id and seen[node]))
    cannot_leave(edges, found, start, other)

    // Nor does one leave that set without `start`, so `other` would have no way back.
    cannot_leave(edges, found.with_item_at(start, false), other, start)
  }
}

// The search ends because each visit uses up an unseen node.
spec fn unseen_count(seen: [Bool]) -> Int { seen.count(is_seen => not is_seen) }
