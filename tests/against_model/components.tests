// Compares components, links and loops with the slow model, and with Stet's graph library.
import graph as reference
import random
import scc
import /src/model { KeyedGraph, Sketch }

test "any choice of first nodes gives the components that they reach" (
  sketch: Sketch,
  picks: List<u8>,
) {
  edges = sketch.edges()
  listed = picks.map(pick => Size(Int(pick) % edges.size))
  graph = scc.find_by(listed, node => "node {node}", node => edges[node])
  for node in 0..edges.size {
    found = graph.component_of("node {node}")
    expect (found is not none)
      == listed.any(start => model.distance(edges, start, node) is not none)
    id = found else continue
    component = graph.components[id]
    for other in 0..edges.size {
      times = component.members.count(member => member == other)
      expect times == Int(model.reach_each_other(edges, node, other))
    }

    cycle = component.cycle else continue
    for at, from in cycle { expect edges[from].has(cycle[(at + 1) % cycle.size]) }
  }
}

test "every small graph is met in the model's order, from one entry point or two" {
  set_time_limit(120s)
  model.each_small_graph(edges => {
    if edges.size == 4 {
      check_search(edges, [2], [0, 1, 2, 3])
      check_search(edges, [3, 1], [0, 1, 2, 0])
    }
  })
}

test "a sparse graph whose nodes may share keys is met in the model's order" (seed: u64) {
  var rng = random.new(seed)
  KeyedGraph { edges, keys } = model.with_shared_keys(edit rng)
  listed = List.filled_by(rng.below(4), _ => Size(rng.below(edges.size)))
  check_search(edges, listed, keys)
}

test "larger graphs have the components that the graph library finds" (seed: u64) {
  var rng = random.new(seed)
  nodes = List.filled_by(200, node => Int(node))
  edges = nodes.map(_ => List.filled_by(rng.below(4), _ => Int(rng.below(nodes.size))))
  pairs = nodes.flat_map(from => edges[from].map(to => (from, to)))
  expected = reference.strongly_connected_components(nodes, pairs).map(group => group.sorted())
  found = scc.find(nodes, node => edges[node]).components.map(component => component.members)
  expect found.sorted() == expected.sorted()
}

// Checks all that `find_by` returns, and its calls of `successors`, in the order that's promised.
fn check_search(edges: [List<Size>], listed: [Size], keys: [Int]) {
  var asked = List<Size>()
  graph = scc.find_by(
    listed,
    node => keys[node],
    node => {
      asked.push(node)
      edges[node]
    },
  )

  met = model.breadth_first(edges, listed, keys)
  expect asked == met
  expect graph.components.sum(component => component.members.size) == met.size
  for key in keys {
    expect (graph.component_of(key) is not none) == met.any(node => keys[node] == key)
  }

  // Here each edge leads to the node that stands for its target.
  merged = edges.map(targets => {
    targets.filter_map(target => met.first_where(node => keys[node] == keys[target]))
  })

  for id, component in graph.components {
    first = component.members[0]
    expect component.members == met.filter(node => model.reach_each_other(merged, first, node))
    expect component.members.all(member => graph.component_of(keys[member]) == id)

    targets = component.members.flat_map(member => merged[member])
    linked = targets.filter_map(target => graph.component_of(keys[target]))
    expect component.successors == Set.of(linked).keys().filter(other => other != id)
    expect component.successors.all(other => other > id)

    way_back = merged[first].filter_map(next => model.distance(merged, next, first)).min()
    expect component.cycle?.size == way_back.map(length => length + 1)
    cycle = component.cycle else continue
    expect cycle[0] == first
    for at, from in cycle { expect merged[from].has(cycle[(at + 1) % cycle.size]) }
  }
}
