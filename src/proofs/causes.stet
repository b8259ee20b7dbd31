// Why the search misses no node, gives each its first cause, and ends.
part of causes

// No cause was changed, and each new one is `cause`, on a node that `start` leads to.
spec fn only_spread(
  edges: [List<Size>],
  start: Size,
  cause: Size,
  before: Map<Size, Size>,
  after: Map<Size, Size>,
) -> Bool {
  (every node, own in before { after.get(node) == own }) and every node, own in after {
    node < edges.size and (before.has(node) or (own == cause and reaches(edges, start, node)))
  }
}

spec fn are_pending(
  pending: [Size],
  cause: Size,
  before: Map<Size, Size>,
  causes: Map<Size, Size>,
) -> Bool {
  every node in pending { causes.get(node) == cause and not before.has(node) }
}

spec fn is_expanded(edges: [List<Size>], causes: Map<Size, Size>, node: Size) -> Bool {
  node < edges.size and every target in edges[node] { causes.has(target) }
}

// The search ends because a node is only queued when it gets its cause.
spec fn unreached_count(edges: [List<Size>], causes: Map<Size, Size>) -> Int {
  claim if every node, _ in causes { node < edges.size } { result >= 0 } by {
    pigeonhole_in_range(causes.keys(), node => node, 0, edges.size)
  }

  edges.size - causes.size
}

// No edge leaves the nodes whose causes are at most a start's position, so no path from it does.
proof fn none_is_missed(edges: [List<Size>], starts: [Size?], causes: Map<Size, Size>) {
  require edges.size <= 1 << 48  // So that each position is a Size.
  require is_graph(edges), are_real(edges, starts, causes), is_closed(edges, causes)
  require every at, start in starts {
    if start is some(node) { is_caused_by(causes, node, at) }
  }

  claim are_first_causes(edges, starts, causes)

  prove every at, start in starts {
    every node: Size {
      if node < edges.size and start is some(from) and reaches(edges, from, node) {
        is_caused_by(causes, node, at)
      }
    }
  } by {
    is_inside = range_list(0, edges.size).map(other => is_caused_by(causes, other, at))
    if start is some(first) { cannot_leave(edges, is_inside, first, node) }
  }
}
