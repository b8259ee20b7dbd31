// Why every node that gets a number is one that the listed nodes lead to.
part of numbering

// Each of the first `count` nodes was listed, or has an edge to it from an earlier one.
spec fn are_led_to(edges: [List<Size>], roots: [Size], count: Int) -> Bool {
  every node in 0..count {
    roots.has(node) or any from in 0..node { has_edge(edges, from, node) }
  }
}

// Going back along those edges has to end, and can only end at a listed node.
proof fn leads_back_to_root(edges: [List<Size>], roots: [Size], node: Size) {
  require are_led_to(edges, roots, edges.size), node < edges.size
  claim is_reached_from(edges, roots, node)
  decreases node

  reaches_itself(edges, node)
  prove every from in 0..node {
    if has_edge(edges, from, node) { is_reached_from(edges, roots, node) }
  } by {
    leads_back_to_root(edges, roots, from)
    reaches_successor(edges, from, node)
    prove every root in roots {
      if reaches(edges, root, from) { reaches(edges, root, node) }
    } by {
      reaches_through(edges, root, from, node)
    }
  }
}
