// Why a search with a limit meets the same nodes, in the same order, as one without.
part of numbering

// A search that may have stopped early has met the first nodes of the whole graph. If it didn't
// stop early, it has the very same graph.
spec fn agrees_with_whole<Node: Owned, K: Key + Owned>(
  start: NumberedGraph<Node, K>,
  whole: NumberedGraph<Node, K>,
) -> Bool {
  agree_below(start, whole, start.nodes.size)
    and if start.edges.size == start.nodes.size {
      identical(start.nodes, whole.nodes)
        and start.edges == whole.edges
        and every key: K { start.numbers.get(key) == whole.numbers.get(key) }
    }
}

pub proof fn every_search_agrees<Node: Owned, K: Key + Owned, E>(
  whole: NumberedGraph<Node, K>,
  listed: [Node],
  key_of: fn(Node) -> K,
  successors: fn(Node) -> List<Node> fails E,
) {
  require whole.stands_for(listed, key_of, successors)
  claim every start: NumberedGraph<Node, K> {
    if start.is_start_of(listed, key_of, successors) { agrees_with_whole(start, whole) }
  } by {
    searches_agree(start, whole, listed, key_of, successors)
  }
}

proof fn searches_agree<Node: Owned, K: Key + Owned, E>(
  start: NumberedGraph<Node, K>,
  whole: NumberedGraph<Node, K>,
  listed: [Node],
  key_of: fn(Node) -> K,
  successors: fn(Node) -> List<Node> fails E,
) {
  require start.is_start_of(listed, key_of, successors)
  require whole.stands_for(listed, key_of, successors)
  claim agrees_with_whole(start, whole)

  // The whole graph has every node that this search met.
  meets_same_nodes(start, whole, listed, key_of, successors, start.nodes.size)

  // If this one finished too, the same goes the other way around.
  if start.edges.size == start.nodes.size {
    meets_same_nodes(whole, start, listed, key_of, successors, whole.nodes.size)
  }
}

spec fn agree_below<Node: Owned, K: Key + Owned>(
  start: NumberedGraph<Node, K>,
  whole: NumberedGraph<Node, K>,
  count: Int,
) -> Bool {
  count <= start.nodes.size
    and count <= whole.nodes.size
    and every number in 0..count { identical(start.nodes[number], whole.nodes[number]) }
}

// Two searches that have met the same nodes so far read the same lists, so the next new node is the
// same too.
proof fn meets_same_nodes<Node: Owned, K: Key + Owned, E>(
  start: NumberedGraph<Node, K>,
  whole: NumberedGraph<Node, K>,
  listed: [Node],
  key_of: fn(Node) -> K,
  successors: fn(Node) -> List<Node> fails E,
  count: Int,
) {
  require start.is_start_of(listed, key_of, successors), 0 <= count <= start.nodes.size
  require whole.is_start_of(listed, key_of, successors), whole.edges.size == whole.nodes.size
  claim agree_below(start, whole, count)
  decreases count

  if count == 0 { return }
  meets_same_nodes(start, whole, listed, key_of, successors, count - 1)
  reads_same_lists(start, whole, listed, key_of, successors, count - 1)
  meets_same_next(start, whole, listed, successors, count - 1)
}

proof fn reads_same_lists<Node: Owned, K: Key + Owned, E>(
  start: NumberedGraph<Node, K>,
  whole: NumberedGraph<Node, K>,
  listed: [Node],
  key_of: fn(Node) -> K,
  successors: fn(Node) -> List<Node> fails E,
  next: Int,
) {
  require start.is_start_of(listed, key_of, successors), agree_below(start, whole, next)
  require whole.is_start_of(listed, key_of, successors), whole.edges.size == whole.nodes.size
  claim lists_agree_below(start, whole, next)
  claim are_below(whole.roots, whole.nodes.size)
  claim every row in whole.edges { are_below(row, whole.nodes.size) }

  prove every key, number in start.numbers {
    if number < next { whole.numbers.get(key) == number }
  }

  prove every key, number in whole.numbers {
    if number < next { start.numbers.get(key) == number }
  }
}

// In each search, node `next` is at the first place whose number isn't lower.
proof fn meets_same_next<Node: Owned, K: Key + Owned, E>(
  start: NumberedGraph<Node, K>,
  whole: NumberedGraph<Node, K>,
  listed: [Node],
  successors: fn(Node) -> List<Node> fails E,
  next: Int,
) {
  require 0 <= next < start.nodes.size, whole.edges.size == whole.nodes.size
  require are_in_order_met(start.nodes, start.roots, start.edges, listed, successors)
  require are_in_order_met(whole.nodes, whole.roots, whole.edges, listed, successors)
  require agree_below(start, whole, next), lists_agree_below(start, whole, next)
  require are_below(whole.roots, whole.nodes.size)
  require every row in whole.edges { are_below(row, whole.nodes.size) }
  claim next < whole.nodes.size and identical(start.nodes[next], whole.nodes[next])
}

spec fn lists_agree_below<Node: Owned, K: Key + Owned>(
  start: NumberedGraph<Node, K>,
  whole: NumberedGraph<Node, K>,
  count: Int,
) -> Bool {
  rows_agree_below(start.roots, whole.roots, count)
    and every from in 0..min(count, start.edges.size) {
      from < whole.edges.size and rows_agree_below(start.edges[from], whole.edges[from], count)
    }
}

// Wherever either row has a number below `count`, the other has the same.
spec fn rows_agree_below(row: [Size], other: [Size], count: Int) -> Bool {
  row.size == other.size and every at in 0..row.size {
    row[at] == other[at] or (row[at] >= count and other[at] >= count)
  }
}
