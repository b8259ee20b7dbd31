import ./model { Sketch }

test "an empty graph has no components" {
  expect partition([]) == Partition { count: 0, component_of: [] }
}

test "two loops that are joined one way stay apart" {
  expect partition([[1], [0], [3], [2, 0]]) == Partition { count: 2, component_of: [1, 1, 0, 0] }
}

test "an edge into a finished visit joins its component only if that's still open" {
  expect partition([[1], [2], [1, 0]]).count == 1
  expect partition([[1], [], [1, 0]]).count == 3
}

test "nodes that are already in topological order keep it" (sketch: Sketch) {
  edges = sketch.edges()
  forward = List.filled_by(edges.size, from => edges[from].filter(to => to >= from))
  for node, component in partition(forward).component_of { expect component == node }
}

test "every small graph is split as the model says" {
  set_time_limit(120s)
  model.each_small_graph(check_partition)
}

test "a generated graph is split as the model says" (sketch: Sketch) {
  check_partition(sketch.edges())
}

fn check_partition(edges: [List<Size>]) {
  Partition { count, component_of } = partition(edges)
  expect component_of.size == edges.size
  expect Set.of(component_of).size == count and component_of.all(component => component < count)
  for a in 0..edges.size {
    for b in 0..a {
      expect (component_of[a] == component_of[b]) == model.reach_each_other(edges, a, b)
    }

    for b in edges[a] { expect component_of[a] <= component_of[b] }
  }
}
