import graph as reference
import random
import ./src/model { Sketch }

test "any choice of first nodes gives the components that they reach" (
  sketch: Sketch,
  picks: List<u8>,
) {
  edges = sketch.edges()
  listed = picks.map(pick => Size(Int(pick) % edges.size))
  graph = find_by(listed, node => "node {node}", node => edges[node])
  for node in 0..edges.size {
    found = graph.component_of("node {node}")
    expect (found is not none)
      == listed.any(start => model.distance(edges, start, node) is not none)
    id = found else continue
    component = graph.components[id]
    for other in 0..edges.size {
      times = component.members.count(member => member == other)
      expect times == Int(model.reach_each_other(edges, node, other))
    }

    cycle = component.cycle else continue
    for at, from in cycle { expect edges[from].has(cycle[(at + 1) % cycle.size]) }
  }
}

test "larger graphs have the components that the graph library finds" (seed: u64) {
  var rng = random.new(seed)
  nodes = List.filled_by(200, node => Int(node))
  edges = nodes.map(_ => List.filled_by(rng.below(4), _ => Int(rng.below(nodes.size))))
  pairs = nodes.flat_map(from => edges[from].map(to => (from, to)))
  expected = reference.strongly_connected_components(nodes, pairs).map(group => group.sorted())
  found = find(nodes, node => edges[node]).components.map(component => component.members)
  expect found.sorted() == expected.sorted()
}
