// Finds the strongly connected components of a directed graph: the groups of nodes that can all
// reach each other. They come in topological order, with the links between them, and an example
// loop for each cyclic one.
//
// Apart from looking up nodes in a hash map, the work is linear in nodes and edges. Nothing
// recurses, so a chain can be as long as memory allows.

pub module

import ./src/condensation { Condensation }
import ./src/numbering { NumberedGraph }

pub type Component<Node> = condensation.Component<Node>

// A graph's components. `K` is the type of the keys that its nodes were compared by.
pub type ComponentGraph<Node: Owned, K: Key + Owned> {
  // Each component comes before those that it points to.
  pub readonly components: List<Component<Node>>,
  numbers: Map<K, Size>,
  component_by_number: List<Size>,
}

// Returns the position in `components` of the node with this key, or none if the graph has no such
// node. After `find`, a node is its own key.
pub fn ComponentGraph.component_of(self, key: K) -> Size? {
  @component_by_number[try @numbers.get(key)]
}

// Finds the components of a graph whose nodes are compared with `==`. See `find_by`.
pub fn find<Node: Key + Copy + Owned, E>(
  nodes: [Node],
  successors: fn(Node) -> List<Node> fails E,
) -> ComponentGraph<Node, Node> fails E {
  find_by(nodes, node => node, successors)
}

// Finds the components of the graph that has `nodes`, and every node that they lead to.
//
// Nodes with equal keys are one node, and the first that's met stands for them all. `successors` is
// called once for each node. If it fails, the search stops and passes that failure on.
pub fn find_by<Node: Copy + Owned, K: Key + Owned, E>(
  nodes: [Node],
  key_of: fn(Node) -> K,
  successors: fn(Node) -> List<Node> fails E,
) -> ComponentGraph<Node, K> fails E {
  graph = numbering.number_graph(nodes, key_of, successors)
  condensed = condensation.condense(graph.edges)
  ComponentGraph {
    components: condensed.components.map(component => with_nodes(component, graph.nodes)),
    numbers: graph.numbers,
    component_by_number: condensed.component_of,
  }
}

// Replaces the numbers of a component's nodes with the nodes themselves.
fn with_nodes<Node: Copy + Owned>(component: Component<Size>, nodes: [Node]) -> Component<Node> {
  Component {
    members: component.members.map(number => nodes[number]),
    successors: component.successors,
    cycle: component.cycle.map(cycle => cycle.map(number => nodes[number])),
  }
}
