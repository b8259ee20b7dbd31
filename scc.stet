// Finds the strongly connected components of a directed graph: the groups of nodes that can all
// reach each other. They come in topological order, with the links between them, and an example
// loop for each cyclic one. A `Planner` then says what work a change calls for, and in what order.
//
// Apart from looking up nodes in a hash map, the work is linear in nodes and edges. Nothing
// recurses, so a chain can be as long as memory allows.

pub module

import ./src/condensation { Condensation }
import ./src/holdups
import ./src/numbering { NumberedGraph }
import ./src/paths {
  has_edge, is_graph, reaches, reaches_itself, reaches_successor, reaches_through,
}
import ./src/planning { Kind, Links, Schedule }

part src/plan_rules, src/plan_terms, src/planner, src/proofs/planner, src/proofs/safe_order

pub type Component<Node> = condensation.Component<Node>

// A graph's components. `K` is the type of the keys that its nodes were compared by.
pub type ComponentGraph<Node: Owned, K: Key + Owned> {
  // Each component comes before those that it points to.
  pub readonly components: List<Component<Node>>,
  numbers: Map<K, Size>,
  component_by_number: List<Size>,

  // The steps that led here, for `is_right_for` to name. They aren't stored.
  numbered: ProofOnly<NumberedGraph<Node, K>>,
  condensed: ProofOnly<Condensation>,
}
  claim every _, number in @numbers { number < @component_by_number.size }
  claim every id in @component_by_number { id < @components.size }
  claim every id, component in @components {
    every other in component.successors { id < other < @components.size }
  }

// Returns the position in `components` of the node with this key, or none if the graph has no such
// node. After `find`, a node is its own key.
pub fn ComponentGraph.component_of(self, key: K) -> Size? {
  claim if result is some(id) { id < @components.size }
  claim never panics

  @component_by_number[try @numbers.get(key)]
}

// Finds the components of a graph whose nodes are compared with `==`. See `find_by`.
pub fn find<Node: Key + Copy + Owned, E>(
  nodes: [Node],
  successors: fn(Node) -> List<Node> fails E,
) -> ComponentGraph<Node, Node> fails E {
  claim if succeeds { result.is_right_for(nodes, node => node, successors) }
  claim if succeeds { result.is_safe_order(node => node, successors) }

  find_by(nodes, node => node, successors)
}

// Finds the components of the graph that has `nodes`, and every node that they lead to.
//
// Nodes with equal keys are one node, and the first that's met stands for them all. `successors` is
// called once for each node. If it fails, the search stops and passes that failure on.
//
// `successors` returns a node for each edge, so use nodes that are cheap to copy, such as ids or
// names. One that holds its own list of edges can make the search quadratic.
pub fn find_by<Node: Copy + Owned, K: Key + Owned, E>(
  nodes: [Node],
  key_of: fn(Node) -> K,
  successors: fn(Node) -> List<Node> fails E,
) -> ComponentGraph<Node, K> fails E {
  claim if succeeds { result.is_right_for(nodes, key_of, successors) }
  claim if succeeds { result.is_safe_order(key_of, successors) } by {
    right_order_is_safe(result, nodes, key_of, successors)
  }

  with_components(numbering.number_graph(nodes, key_of, successors, limit: none))
}

// The most nodes that a search may meet, listed or not. Those with equal keys count once.
pub type NodeLimit = Int where it >= 0

// A search met more nodes than its limit. `node` is the first one over it, in the order met: the
// listed nodes, and then the others, breadth first.
pub data TooManyNodes<Node: Owned> { node: Node, limit: NodeLimit }

// `find`, with a limit on nodes. See `find_by_limited`.
pub fn find_limited<Node: Key + Copy + Owned, E>(
  nodes: [Node],
  successors: fn(Node) -> List<Node> fails E,
  limit: NodeLimit,
) -> ComponentGraph<Node, Node> fails E | TooManyNodes<Node> {
  claim if succeeds { result.is_right_for(nodes, node => node, successors) }
  claim if succeeds { result.is_safe_order(node => node, successors) }
  claim if succeeds { result.nodes_met().size <= limit }

  find_by_limited(nodes, node => node, successors, limit)
}

// `find_by`, for a graph that may be too large, or endless. Within the limit, it gives the same
// result. Once it meets a node over the limit, it asks for no more successors, and fails with that
// node.
pub fn find_by_limited<Node: Copy + Owned, K: Key + Owned, E>(
  nodes: [Node],
  key_of: fn(Node) -> K,
  successors: fn(Node) -> List<Node> fails E,
  limit: NodeLimit,
) -> ComponentGraph<Node, K> fails E | TooManyNodes<Node> {
  claim if succeeds { result.is_right_for(nodes, key_of, successors) }
  claim if succeeds { result.is_safe_order(key_of, successors) } by {
    right_order_is_safe(result, nodes, key_of, successors)
  }

  claim if succeeds { result.nodes_met().size <= limit }
  claim if find_by(nodes, key_of, successors) returns whole {
    if whole.nodes_met().size <= limit {
      succeeds and result.is_same_answer(whole)
    } else {
      fails TooManyNodes { node, .. } and identical(node, whole.nodes_met()[limit])
    }
  }

  proof if find_by(nodes, key_of, successors) returns whole {
    numbering.every_search_agrees(whole.numbered, nodes, key_of, successors)
  }

  graph = numbering.number_graph(nodes, key_of, successors, limit)

  // Nodes are numbered from 0 in the order met, so number `limit` is the first one over. If there's
  // no such node, the limit never stopped the search, and the graph is whole.
  if graph.nodes.get(limit) is some(node) { fail TooManyNodes { node, limit } }
  with_components(graph)
}

fn with_components<Node: Copy + Owned, K: Key + Owned>(
  take graph: NumberedGraph<Node, K>,
) -> ComponentGraph<Node, K> {
  proved require is_graph(graph.edges) and graph.edges.size == graph.nodes.size
  proved require every _, number in graph.numbers { number < graph.nodes.size }
  claim identical(result.numbered, old graph) and result.is_condensed()

  condensed = condensation.condense(graph.edges)
  ComponentGraph {
    components: condensed.components.map(component => with_nodes(component, graph.nodes)),
    numbers: graph.numbers,
    component_by_number: condensed.component_of,
    numbered: proof_only(graph),
    condensed: proof_only(condensed),
  }
}

// Replaces the numbers of a component's nodes with the nodes themselves.
fn with_nodes<Node: Copy + Owned>(component: Component<Size>, nodes: [Node]) -> Component<Node> {
  proved require every number in component.members { number < nodes.size }
  proved require if component.cycle is some(cycle) {
    every number in cycle { number < nodes.size }
  }

  claim has_nodes_of(result, component, nodes)
  claim never panics  // An importer that says `must not panic` needs this.

  Component {
    members: component.members.map(number => nodes[number]),
    successors: component.successors,
    cycle: component.cycle.map(cycle => cycle.map(number => nodes[number])),
  }
}

// The claims above are written in terms of these definitions, which are never compiled.

// The user's graph was numbered faithfully, its components were found, and this graph says the same
// of the user's nodes as those do of their numbers.
pub spec fn ComponentGraph.is_right_for<Node: Owned, K: Key + Owned, E>(
  self,
  listed: [Node],
  key_of: fn(Node) -> K,
  successors: fn(Node) -> List<Node> fails E,
) -> Bool {
  @numbered.stands_for(listed, key_of, successors) and @is_condensed()
}

spec fn ComponentGraph.is_condensed(self) -> Bool {
  @condensed.is_right_for(@numbered.edges)
    and @components.size == @condensed.components.size
    and (every id, component in @components {
      has_nodes_of(component, @condensed.components[id], @numbered.nodes)
    })
    and every key: K {
      if @numbered.numbers.get(key) is some(number) {
        @component_of(key) == @condensed.component_of[number]
      } else {
        @component_of(key) is none
      }
    }
}

// Someone who works through the components in order has never passed a node's successor before they
// get to that node, and only meets the two together if they've been shown a loop.
pub spec fn ComponentGraph.is_safe_order<Node: Owned, K: Key + Owned, E>(
  self,
  key_of: fn(Node) -> K,
  successors: fn(Node) -> List<Node> fails E,
) -> Bool {
  every id, component in @components {
    every member in component.members {
      @component_of(key_of(member)) == id
        and successors(member) returns targets
        and every next in targets {
          @component_of(key_of(next)) is some(other)
            and (other > id or (other == id and component.cycle is not none))
        }
    }
  }
}

// One node for each key, in the order that they were met.
pub spec fn ComponentGraph.nodes_met(self) -> [Node] { @numbered.nodes }

// Nothing that a user can read or ask tells the two apart.
pub spec fn ComponentGraph.is_same_answer(self, other: ComponentGraph<Node, K>) -> Bool {
  identical(@components, other.components)
    and every key: K { @component_of(key) == other.component_of(key) }
}

spec fn has_nodes_of<Node: Owned>(
  component: Component<Node>,
  numbered: Component<Size>,
  nodes: [Node],
) -> Bool {
  are_nodes_at(component.members, numbered.members, nodes)
    and component.successors == numbered.successors
    and if numbered.cycle is some(numbers) {
      component.cycle is some(cycle) and are_nodes_at(cycle, numbers, nodes)
    } else {
      component.cycle is none
    }
}

spec fn are_nodes_at<Node: Owned>(picked: [Node], numbers: [Size], nodes: [Node]) -> Bool {
  picked.size == numbers.size
    and every at, number in numbers { number < nodes.size and identical(picked[at], nodes[number]) }
}
