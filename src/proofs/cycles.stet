// Why the search for an example loop works, and always finds one if there is one.
part of cycles

// Each visit after the first was reached by an edge from an earlier one.
spec fn is_tree(edges: [List<Size>], visits: [Visit]) -> Bool {
  visits.size > 0 and every at, visit in visits {
    visit.node < edges.size
      and (at == 0
        or (visit.parent < at and has_edge(edges, visits[visit.parent].node, visit.node)))
  }
}

spec fn are_distinct(visits: [Visit]) -> Bool {
  every j in 0..visits.size {
    every i in 0..j { visits[i].node != visits[j].node }
  }
}

// The visits are in the order of their parents, and none has a parent that's later than `at`.
spec fn parents_rise(visits: [Visit], at: Int) -> Bool {
  every j in 0..visits.size {
    visits[j].parent <= at and every i in 0..j { visits[i].parent <= visits[j].parent }
  }
}

// Each node is visited once, and its parent is the first visit that points to it.
spec fn is_breadth_first(edges: [List<Size>], visits: [Visit], at: Int) -> Bool {
  are_distinct(visits) and parents_rise(visits, at) and every j in 1..visits.size {
    every i in 0..j {
      if i < visits[j].parent { not has_edge(edges, visits[i].node, visits[j].node) }
    }
  }
}

// How many parents lie between visit `at` and the start.
spec fn depth(visits: [Visit], at: Int) -> Int {
  claim 0 <= result <= max(at, 0)
  decreases max(at, 0)

  if 0 < at < visits.size and visits[at].parent < at {
    depth(visits, visits[at].parent) + 1
  } else {
    0
  }
}

spec fn is_visited(visits: [Visit], node: Int) -> Bool {
  any visit in visits { visit.node == node }
}

// The visits are to just the nodes of component `id` that are marked as seen.
spec fn seen_are_visited(component_of: [Size], id: Int, seen: [Bool], visits: [Visit]) -> Bool {
  seen.size == component_of.size
    and (every visit in visits { component_of.get(visit.node) == id and seen[visit.node] })
    and every node, own in component_of {
      if own == id and seen[node] { is_visited(visits, node) }
    }
}

// No mark was removed, and none was added outside component `id`.
pub spec fn only_grew_in(component_of: [Size], id: Int, before: [Bool], after: [Bool]) -> Bool {
  before.size == component_of.size
    and after.size == before.size
    and every node, own in component_of {
      if own != id or before[node] { after[node] == before[node] }
    }
}

// All of a node's successors within its component have been seen.
spec fn is_expanded(edges: [List<Size>], component_of: [Size], seen: [Bool], node: Int) -> Bool {
  require is_topological(edges, component_of), seen.size == edges.size, 0 <= node < edges.size

  every target in edges[node] { component_of[target] != component_of[node] or seen[target] }
}

// If the search ends with no edge back to `start`, then its component has no other member.
proof fn is_alone(edges: [List<Size>], component_of: [Size], start: Size, seen: [Bool]) {
  spec id = component_of[start]

  require is_topological(edges, component_of), groups_by_reach(edges, component_of)
  require start < edges.size, seen.size == edges.size, seen[start]
  require every node, own in component_of {
    if own == id and seen[node] {
      is_expanded(edges, component_of, seen, node) and not has_edge(edges, node, start)
    }
  }

  claim every other: Size {
    if other < edges.size and component_of[other] == id { other == start }
  } by {
    // No edge leaves the seen members and the later components, so `other` has been seen.
    found = range_list(0, edges.size)
      .map(node => component_of[node] > id or (component_of[node] == id and seen[node]))
    cannot_leave(edges, found, start, other)

    // Nor does one leave that set without `start`, so `other` would have no way back.
    cannot_leave(edges, found.with_item_at(start, false), other, start)
  }
}

// A later visit is never nearer to the start than an earlier one.
proof fn depths_rise(edges: [List<Size>], visits: [Visit], at: Int, early: Int, late: Int) {
  require is_tree(edges, visits), parents_rise(visits, at), 0 <= early <= late < visits.size
  claim depth(visits, early) <= depth(visits, late)
  decreases late

  if early > 0 {
    depths_rise(edges, visits, at, visits[early].parent, visits[late].parent)
  }
}

// The search has dealt with each visit before `at`, and none of them points to the start.
spec fn has_searched(
  edges: [List<Size>],
  component_of: [Size],
  seen: [Bool],
  visits: [Visit],
  at: Int,
) -> Bool {
  opaque

  is_topological(edges, component_of)
    and is_tree(edges, visits)
    and 0 <= at < visits.size
    and is_breadth_first(edges, visits, at)
    and seen_are_visited(component_of, component_of[visits[0].node], seen, visits)
    and every done in 0..at {
      is_expanded(edges, component_of, seen, visits[done].node)
        and not has_edge(edges, visits[done].node, visits[0].node)
    }
}

// A path from the start can't get ahead of the search. After fewer steps than visit `at` is deep,
// it has either left the component for good, or is at a visit that has been dealt with.
proof fn cannot_outrun(
  edges: [List<Size>],
  component_of: [Size],
  seen: [Bool],
  visits: [Visit],
  at: Size,
  walk: Walk,
  steps: Int,
) {
  spec id = component_of[visits[0].node]
  spec path = walk.nodes

  require has_searched(edges, component_of, seen, visits, at)
  require is_path(edges, path), path[0] == visits[0].node
  require 0 <= steps < path.size, steps < depth(visits, at)

  claim path[steps] < edges.size
  claim component_of[path[steps]] > id or any done in 0..at {
    visits[done].node == path[steps] and depth(visits, done) <= steps
  }

  decreases steps

  if steps == 0 { return }
  cannot_outrun(edges, component_of, seen, visits, at, walk, steps - 1)
  prove every from in 0..at {
    every to in 0..visits.size {
      if has_edge(edges, visits[from].node, visits[to].node) and depth(visits, from) < steps {
        to < at and depth(visits, to) <= steps
      }
    }
  } by {
    if to > 0 { depths_rise(edges, visits, at, visits[to].parent, from) }

    if to >= at { depths_rise(edges, visits, at, at, to) }
  }
}

// A shorter loop would end at a visit that has been dealt with, but none of those points back.
proof fn first_way_back_is_shortest(
  edges: [List<Size>],
  component_of: [Size],
  seen: [Bool],
  visits: [Visit],
  at: Size,
) {
  require has_searched(edges, component_of, seen, visits, at)
  claim has_no_shorter_cycle(edges, visits[0].node, depth(visits, at) + 1)

  prove every other: Walk {
    if is_cycle(edges, other.nodes) and other.nodes[0] == visits[0].node {
      other.nodes.size > depth(visits, at)
    }
  } by {
    if other.nodes.size <= depth(visits, at) {
      cannot_outrun(edges, component_of, seen, visits, at, other, other.nodes.size - 1)
    }
  }
}

// The search ends because each visit uses up an unseen node.
spec fn unseen_count(seen: [Bool]) -> Int { seen.count(is_seen => not is_seen) }
