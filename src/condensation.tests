import ./model { Sketch }

test "many edges between two components make one link" {
  components = condense([[1, 2, 2], [0, 3], [3], [2]]).components
  expect components.map(component => component.members) == [[0, 1], [2, 3]]
  expect components[0].successors == [1] and components[1].successors.is_empty()
}

test "a link is kept even if a longer way leads to the same component" {
  components = condense([[1, 2], [2], []]).components
  expect components[0].successors == [1, 2] and components[1].successors == [2]
}

test "links are in the order of the members, and then of their edges" {
  expect condense([[4, 1, 2], [3, 0], [], [], []]).components[0].successors == [3, 1, 2]
}

test "a lone node is cyclic only if it points to itself" {
  components = condense([[1], [1, 2], []]).components
  expect components[0].cycle is none and components[2].cycle is none
  expect components[1].cycle is some([1])
}

test "the example loop takes a shortcut, and so may leave members out" {
  components = condense([[1], [2, 3], [3], [0]]).components
  expect components[0].members == [0, 1, 2, 3]
  expect components[0].cycle is some([0, 1, 3])
}

test "a first member that points to itself is the whole example loop" {
  components = condense([[1, 0], [0]]).components
  expect components[0].members == [0, 1] and components[0].cycle is some([0])
}

test "every small graph is condensed as the model says" {
  set_time_limit(120s)
  model.each_small_graph(check_condensation)
}

test "a generated graph is condensed as the model says" (sketch: Sketch) {
  check_condensation(sketch.edges())
}

fn check_condensation(edges: [List<Size>]) {
  Condensation { components, component_of } = condense(edges)
  nodes = List.filled_by(edges.size, node => Size(node))
  expect components.flat_map(component => component.members).sorted() == nodes
  for id, component in components {
    expect component.members == nodes.filter(node => component_of[node] == id)
    check_links(edges, components, id)
    check_cycle(edges, component)
  }
}

fn check_links(edges: [List<Size>], components: [Component<Size>], id: Size) {
  targets = components[id].members.flat_map(member => edges[member])
  var expected = List<Size>()
  for other, component in components {
    if other != id and component.members.any(node => targets.has(node)) { expected.push(other) }
  }

  expect components[id].successors.sorted() == expected
  expect expected.all(other => other > id)
}

fn check_cycle(edges: [List<Size>], component: Component<Size>) {
  first = component.members[0]
  expect (component.cycle is not none) == (component.members.size > 1 or edges[first].has(first))
  cycle = component.cycle else return
  expect cycle[0] == first and Set.of(cycle).size == cycle.size
  for at, node in cycle {
    expect component.members.has(node) and edges[node].has(cycle[(at + 1) % cycle.size])
  }

  ways_back = edges[first].filter_map(next => model.distance(edges, next, first))
  expect ways_back.min() == cycle.size - 1
}
