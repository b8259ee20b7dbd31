// Numbers the user's nodes from 0, so that the rest of the package can work with lists alone.
import ./paths { is_graph }

pub data NumberedGraph<Node: Owned, K: Key + Owned> {
  nodes: List<Node>,
  numbers: Map<K, Size>,
  edges: List<List<Size>>,
}

// Numbers the listed nodes in order, and then any others that they lead to, breadth first.
pub fn number_graph<Node: Copy + Owned, K: Key + Owned, E>(
  listed: [Node],
  key_of: fn(Node) -> K,
  successors: fn(Node) -> List<Node> fails E,
) -> NumberedGraph<Node, K> fails E {
  claim if succeeds { is_graph(result.edges) }

  var nodes = List<Node>(), numbers = Map<K, Size>(), edges = List<List<Size>>()
  for node in listed { _ = number(node, key_of(node), edit nodes, edit numbers) }
  while edges.size < nodes.size {
    invariant edges.size <= nodes.size and every _, known in numbers { known < nodes.size }
    invariant every done in edges {
      every known in done { known < nodes.size }
    }

    spec nodes_before = nodes
    targets = successors(nodes[edges.size])
    var row = List<Size>()
    for target in targets {
      invariant nodes_before.size <= nodes.size and every _, known in numbers { known < nodes.size }
      invariant every known in row { known < nodes.size }

      row.push(number(target, key_of(target), edit nodes, edit numbers))
    }

    edges.push(row)
  }

  NumberedGraph { nodes, numbers, edges }
}

// Returns a node's number, and gives it the next one if its key is new.
fn number<Node: Copy + Owned, K: Key + Owned>(
  node: Node,
  take key: K,
  edit nodes: List<Node>,
  edit numbers: Map<K, Size>,
) -> Size {
  if numbers.get(key) is some(known) { return known }
  numbers.put(key, nodes.size)
  nodes.push(node)
  nodes.size - 1
}
