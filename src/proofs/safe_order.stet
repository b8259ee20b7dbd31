// Why components that are right for the user's graph are safe to work through in order.
part of scc

proof fn right_order_is_safe<Node: Owned, K: Key + Owned, E>(
  graph: ComponentGraph<Node, K>,
  listed: [Node],
  key_of: fn(Node) -> K,
  successors: fn(Node) -> List<Node> fails E,
) {
  require graph.is_right_for(listed, key_of, successors)
  claim graph.is_safe_order(key_of, successors)
}
