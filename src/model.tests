// Small graphs for the tests, and slow, plain answers about them that share no code with the
// package.
import random { Rng }

type NodeCount = Int where 1 <= it <= 12

// What a test generates. Any value stands for a graph, which may have loops and repeated edges.
pub data Sketch { node_count: NodeCount, arrows: List<(u8, u8)> }

pub fn Sketch.edges(self) -> List<List<Size>> {
  var edges = List.filled(@node_count, List<Size>())
  for (from, to) in @arrows { edges[Int(from) % @node_count].push(Int(to) % @node_count) }
  edges
}

// Visits each of the 66,067 graphs that have up to four nodes and no repeated edge.
pub fn each_small_graph(visit: fn([List<Size>])) {
  for size in 0..=4 {
    for bits in 0..1 << (size * size) {
      var edges = List.filled(size, List<Size>())
      for bit in 0..size * size {
        if (bits >> bit) & 1 == 1 { edges[bit / size].push(bit % size) }
      }

      visit(edges)
    }
  }
}

// A graph with long paths and a few small loops, where a Sketch tends to be one large component.
pub fn mostly_acyclic(edit rng: Rng) -> List<List<Size>> {
  var order = List.filled_by(16, node => Size(node)), edges = List.filled(16, List<Size>())
  rng.shuffle(edit order)
  for _ in 0..rng.below(40) {
    from = rng.below(16)
    to = if rng.below(8) == 0 { from - rng.below(3) } else { from + 1 + rng.below(6) }
    if order.get(to) is some(target) { edges[order[from]].push(target) }
  }

  edges
}

// `keys` has each node's key.
pub data KeyedGraph { edges: List<List<Size>>, keys: List<Int> }

// A sparse graph of 24 nodes, in which up to 12 pairs share a key.
pub fn with_shared_keys(edit rng: Rng) -> KeyedGraph {
  edges = List.filled_by(24, _ => List.filled_by(rng.below(4), _ => Size(rng.below(24))))
  key_count = 12 + rng.below(13)
  KeyedGraph { edges, keys: List.filled_by(24, node => node % key_count) }
}

// The fewest edges that lead from one node to another, or none if there's no way.
pub fn distance(edges: [List<Size>], from: Size, to: Size) -> Int? {
  var ends: List<Size> = [from]
  for length in 0..edges.size {
    if ends.has(to) { return length }
    ends = Set.of(ends.flat_map(node => edges[node])).keys()
  }

  none
}

pub fn leads_to(edges: [List<Size>], from: Size, to: Size) -> Bool {
  distance(edges, from, to) is not none
}

pub fn reach_each_other(edges: [List<Size>], a: Size, b: Size) -> Bool {
  distance(edges, a, b) is not none and distance(edges, b, a) is not none
}

// The nodes that one or more edges lead back to.
pub fn on_loops(edges: [List<Size>]) -> List<Size> {
  nodes = List.filled_by(edges.size, node => Size(node))
  nodes.filter(node => edges[node].any(next => leads_to(edges, next, node)))
}

// The nodes that `listed` leads to: those first, then those that are one edge away, and so on. Of
// the nodes that share a key, only the first is kept, and only its edges are followed.
pub fn breadth_first(edges: [List<Size>], listed: [Size], keys: [Int]) -> List<Size> {
  var met = List<Size>(), level = copy listed
  while not level.is_empty() {
    start = met.size
    for node in level {
      if not met.any(earlier => keys[earlier] == keys[node]) { met.push(node) }
    }

    level = met[start..].flat_map(node => edges[node])
  }

  met
}

pub type Ending = found | refused(Size) | unreadable(Size)
pub data Search { asked: List<Size>, ending: Ending }

// How a search with a limit ends, if asking about any of the `unreadable` nodes fails. It meets one
// node at a time, and only asks about the next when it has none left to meet.
pub fn limited_search(
  edges: [List<Size>],
  listed: [Size],
  keys: [Int],
  unreadable: [Size],
  limit: Int,
) -> Search {
  var met = List<Size>(), asked = List<Size>(), ahead = copy listed
  loop {
    for node in ahead {
      if met.any(earlier => keys[earlier] == keys[node]) { continue }
      if met.size == limit { return Search { asked, ending: :refused(node) } }
      met.push(node)
    }

    next = met.get(asked.size) else return Search { asked, ending: :found }
    asked.push(next)
    if unreadable.has(next) { return Search { asked, ending: :unreadable(next) } }
    ahead = edges[next]
  }
}

// Puts the planned nodes of an acyclic graph in stages. Each round takes all those that point to
// nothing that's still waiting.
pub fn stages(edges: [List<Size>], planned: [Size]) -> List<List<Size>> {
  var waiting = planned.sorted(), rounds = List<List<Size>>()
  while not waiting.is_empty() {
    ready = waiting.filter(node => not edges[node].any(target => waiting.has(target)))
    waiting.retain(node => not ready.has(node))
    rounds.push(ready)
  }

  rounds
}

// The same graph, with an edge from each node to all the others that it leads to.
pub fn with_shortcuts(edges: [List<Size>]) -> List<List<Size>> {
  nodes = List.filled_by(edges.size, node => Size(node))
  nodes.map(from => nodes.filter(to => to != from and leads_to(edges, from, to)))
}
