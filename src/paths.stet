// The words that claims use for a graph whose nodes are numbered from 0, and the facts about paths
// that the proofs need. None of this is compiled.

pub spec fn is_graph(edges: [List<Size>]) -> Bool {
  every targets in edges {
    every target in targets { target < edges.size }
  }
}

// Every edge leads to a later node, as a link between components does.
pub spec fn points_later(edges: [List<Size>]) -> Bool {
  every node, targets in edges {
    every target in targets { node < target < edges.size }
  }
}

pub spec fn has_edge(edges: [List<Size>], from: Int, to: Int) -> Bool {
  0 <= from < edges.size and any target in edges[from] { target == to }
}

// For each edge of `other`, `edges` has one that goes the opposite way.
pub spec fn has_reverse_of(edges: [List<Size>], other: [List<Size>]) -> Bool {
  every node, targets in other {
    every target in targets { has_edge(edges, target, node) }
  }
}

pub spec fn is_turned_around(edges: [List<Size>], other: [List<Size>]) -> Bool {
  other.size == edges.size and has_reverse_of(edges, other) and has_reverse_of(other, edges)
}

pub spec fn is_path(edges: [List<Size>], nodes: [Size]) -> Bool {
  nodes.size > 0 and every i in 1..nodes.size { has_edge(edges, nodes[i - 1], nodes[i]) }
}

pub spec fn has_no_repeats(ids: [Size]) -> Bool {
  every j in 0..ids.size {
    every i in 0..j { ids[i] != ids[j] }
  }
}

// Unlike a List, this can be of any length.
pub spec data Walk { nodes: List<Size> }

spec fn Walk.joins(self, edges: [List<Size>], from: Size, to: Size) -> Bool {
  is_path(edges, @nodes) and @nodes[0] == from and @nodes[@nodes.size - 1] == to
}

// Whether zero or more edges lead from one node to another.
pub spec fn reaches(edges: [List<Size>], from: Size, to: Size) -> Bool {
  opaque

  any walk: Walk { walk.joins(edges, from, to) }
}

proof fn reaches_by(edges: [List<Size>], from: Size, to: Size, walk: Walk) {
  require walk.joins(edges, from, to)
  claim reaches(edges, from, to)
}

pub proof fn reaches_itself(edges: [List<Size>], node: Size) {
  claim reaches(edges, node, node)

  reaches_by(edges, node, node, Walk { nodes: [node] })
}

pub proof fn reaches_successor(edges: [List<Size>], from: Size, to: Size) {
  require has_edge(edges, from, to)
  claim reaches(edges, from, to)

  reaches_by(edges, from, to, Walk { nodes: [from, to] })
}

pub proof fn reaches_through(edges: [List<Size>], from: Size, middle: Size, to: Size) {
  require reaches(edges, from, middle), reaches(edges, middle, to)
  claim reaches(edges, from, to)

  prove every first: Walk {
    every second: Walk {
      if first.joins(edges, from, middle) and second.joins(edges, middle, to) {
        reaches(edges, from, to)
      }
    }
  } by {
    reaches_by(edges, from, to, Walk { nodes: first.nodes + second.nodes[1..] })
  }
}

// If no edge leads out of a set of nodes, then no path does.
pub proof fn cannot_leave(edges: [List<Size>], is_inside: [Bool], from: Size, to: Size) {
  require is_graph(edges), is_inside.size == edges.size, from < edges.size, to < edges.size
  require every node in 0..edges.size {
    every target in edges[node] {
      if is_inside[node] { is_inside[target] }
    }
  }

  require is_inside[from], reaches(edges, from, to)
  claim is_inside[to]
}

// A path that goes anywhere begins with an edge.
pub proof fn has_first_edge(edges: [List<Size>], from: Size, to: Size) {
  require reaches(edges, from, to), from != to, from < edges.size
  claim any next in edges[from] { reaches(edges, next, to) }

  prove every walk: Walk {
    if walk.joins(edges, from, to) {
      any next in edges[from] { reaches(edges, next, to) }
    }
  } by {
    prove has_edge(edges, from, walk.nodes[1])
    reaches_by(edges, walk.nodes[1], to, Walk { nodes: walk.nodes[1..] })
  }
}

pub proof fn reaches_later(edges: [List<Size>], from: Size, to: Size) {
  require points_later(edges), from < edges.size, reaches(edges, from, to)
  claim from <= to < edges.size
  decreases edges.size - from

  if from == to { return }
  has_first_edge(edges, from, to)
  prove every next in edges[from] {
    if reaches(edges, next, to) { from <= to < edges.size }
  } by {
    reaches_later(edges, next, to)
  }
}

// A path can be walked backward, if each of its edges can.
pub proof fn reaches_back(edges: [List<Size>], reversed: [List<Size>], from: Size, to: Size) {
  require has_reverse_of(reversed, edges), reaches(edges, from, to)
  claim reaches(reversed, to, from)

  prove every walk: Walk {
    if walk.joins(edges, from, to) { reaches(reversed, to, from) }
  } by {
    reaches_by(reversed, to, from, Walk { nodes: walk.nodes.reversed() })
  }
}
