// Numbers the user's nodes from 0, so that the rest of the package can work with lists alone.
import ./paths { has_edge, is_graph, reaches, reaches_itself, reaches_successor, reaches_through }

part proofs/limits, proofs/numbering

pub data NumberedGraph<Node: Owned, K: Key + Owned> {
  nodes: List<Node>,
  numbers: Map<K, Size>,
  edges: List<List<Size>>,

  // The numbers of the listed nodes, for claims to name. They aren't stored.
  roots: ProofOnly<List<Size>>,
}

// Numbers the listed nodes in order, and then any others that they lead to, breadth first.
//
// It stops asking for successors once it has more than `limit` nodes. The result is then only the
// start of the graph, and lacks the edges of its later nodes.
pub fn number_graph<Node: Copy + Owned, K: Key + Owned, E>(
  listed: [Node],
  key_of: fn(Node) -> K,
  successors: fn(Node) -> List<Node> fails E,
  limit: Int?,
) -> NumberedGraph<Node, K> fails E {
  // These hold whether it finished or was stopped.
  claim if succeeds { result.is_start_of(listed, key_of, successors) }
  claim if succeeds {
    every _, known in result.numbers { known < result.nodes.size }
  }

  // Only the limit can stop it, so a result that's within the limit is the whole graph.
  claim if succeeds and is_within(result.nodes.size, limit) {
    result.stands_for(listed, key_of, successors)
  }

  // That implies this, which also serves for a `successors` with effects, since it doesn't name it.
  claim if succeeds and is_within(result.nodes.size, limit) {
    is_graph(result.edges) and result.edges.size == result.nodes.size
  }

  // It only fails by asking about a node that it met while it was still within the limit.
  claim if fails problem {
    any start: NumberedGraph<Node, K> {
      start.is_start_of(listed, key_of, successors)
        and is_within(start.nodes.size, limit)
        and start.edges.size < start.nodes.size
        and successors(start.nodes[start.edges.size]) fails own
        and identical(own, problem)
    }
  }

  var nodes = List<Node>(), numbers = Map<K, Size>(), edges = List<List<Size>>()
  roots = number_all(listed, key_of, edit nodes, edit numbers)
  while edges.size < nodes.size and is_within(nodes.size, limit) {
    // This doesn't name `successors`, so an importer's proof can use it even if that has effects.
    invariant edges.size <= nodes.size and every row in edges { are_below(row, nodes.size) }

    invariant every from, row in edges {
      successors(nodes[from]) returns batch and are_numbers_of(row, batch, numbers, key_of)
    }

    // A node only gets a number by being listed, or by an edge from one that has a number.
    invariant are_led_to(edges, roots, nodes.size)
    invariant are_in_order_met(nodes, roots, edges, listed, successors)

    spec so_far = NumberedGraph { nodes, numbers, edges, roots: proof_only(roots) }
    prove so_far.is_start_of(listed, key_of, successors)
    targets = successors(nodes[edges.size])
    edges.push(number_all(targets, key_of, edit nodes, edit numbers))
  }

  prove every number in 0..edges.size { is_reached_from(edges, roots, number) } by {
    leads_back_to_root(edges, roots, number)
  }

  NumberedGraph { nodes, numbers, edges, roots: proof_only(roots) }
}

fn is_within(count: Int, limit: Int?) -> Bool { limit is not some(most) or count <= most }

// Returns the number of each node in a batch. One whose key is new gets the next number.
fn number_all<Node: Copy + Owned, K: Key + Owned>(
  batch: [Node],
  key_of: fn(Node) -> K,
  edit nodes: List<Node>,
  edit numbers: Map<K, Size>,
) -> List<Size> {
  proved require every _, known in numbers { known < nodes.size }
  claim every _, known in numbers { known < nodes.size }
  claim every known in result { known < nodes.size }
  claim only_grew(old nodes, nodes, old numbers, numbers)
  claim every number in old nodes.size..nodes.size { result.has(number) }
  claim every number in old nodes.size..nodes.size {
    is_first_met_in(batch, result, nodes[number], number)
  }

  claim are_numbers_of(result, batch, numbers, key_of)
  claim if are_numbered(old nodes, old numbers, key_of) { are_numbered(nodes, numbers, key_of) }

  var found = List<Size>()
  for node in batch {
    key = key_of(node)
    if numbers.get(key) is some(known) {
      found.push(known)
    } else {
      found.push(nodes.size)
      numbers.put(key, nodes.size)
      nodes.push(node)
    }
  }

  found
}

// The claims above are written in terms of these definitions, which are never compiled.

// What's true of a search at any point, even if a limit has stopped it. It has asked about the
// first `@edges.size` nodes, and has the edges that `successors` gave for those. Of the nodes that
// it has met, it has the first for each key.
//
// Without `inline`, some importers' proofs about links reach the prover's limit.
pub inline spec fn NumberedGraph.is_start_of<Node: Owned, K: Key + Owned, E>(
  self,
  listed: [Node],
  key_of: fn(Node) -> K,
  successors: fn(Node) -> List<Node> fails E,
) -> Bool {
  are_numbered(@nodes, @numbers, key_of)
    and are_numbers_of(@roots, listed, @numbers, key_of)
    and @edges.size <= @nodes.size
    and (every from, row in @edges {
      successors(@nodes[from]) returns batch and are_numbers_of(row, batch, @numbers, key_of)
    })
    and are_in_order_met(@nodes, @roots, @edges, listed, successors)
}

// A finished search has also asked about every node that it met. It has all the listed nodes, and
// no node that they don't lead to.
pub spec fn NumberedGraph.stands_for<Node: Owned, K: Key + Owned, E>(
  self,
  listed: [Node],
  key_of: fn(Node) -> K,
  successors: fn(Node) -> List<Node> fails E,
) -> Bool {
  @is_start_of(listed, key_of, successors)
    and @edges.size == @nodes.size
    and (every node in listed { @numbers.has(key_of(node)) })
    and every number in 0..@nodes.size { is_reached_from(@edges, @roots, number) }
}

spec fn is_reached_from(edges: [List<Size>], roots: [Size], node: Size) -> Bool {
  any root in roots { reaches(edges, root, node) }
}

// The nodes are met by reading `listed`, and then the successors of each node in turn, which is
// breadth first. Each is the very one that was met first with its key, and comes before all those
// that were first met later.
spec fn are_in_order_met<Node: Owned, E>(
  nodes: [Node],
  roots: [Size],
  edges: [List<Size>],
  listed: [Node],
  successors: fn(Node) -> List<Node> fails E,
) -> Bool {
  every number, node in nodes {
    is_first_met_in(listed, roots, node, number) or any from in 0..edges.size {
      from < number
        and successors(nodes[from]) returns batch
        and is_first_met_in(batch, edges[from], node, number)
        and are_below(roots, number)
        and every earlier in 0..from { are_below(edges[earlier], number) }
    }
  }
}

// `row` has the numbers of `batch`. The batch has `node`, and only lower numbers come before it.
spec fn is_first_met_in<Node: Owned>(batch: [Node], row: [Size], node: Node, number: Int) -> Bool {
  any at in 0..row.size {
    at < batch.size
      and row[at] == number
      and identical(batch[at], node)
      and every before in 0..at { row[before] < number }
  }
}

spec fn are_below(row: [Size], bound: Int) -> Bool {
  every number in row { number < bound }
}

// `numbers` takes each node's key to its position, and has no other keys.
spec fn are_numbered<Node: Owned, K: Key + Owned>(
  nodes: [Node],
  numbers: Map<K, Size>,
  key_of: fn(Node) -> K,
) -> Bool {
  (every number, node in nodes { numbers.get(key_of(node)) == number })
    and every key, number in numbers { number < nodes.size and key_of(nodes[number]) == key }
}

spec fn are_numbers_of<Node: Owned, K: Key + Owned>(
  row: [Size],
  batch: [Node],
  numbers: Map<K, Size>,
  key_of: fn(Node) -> K,
) -> Bool {
  row.size == batch.size and every at, node in batch { numbers.get(key_of(node)) == row[at] }
}

// Every node that had a number still has it.
spec fn only_grew<Node: Owned, K: Key + Owned>(
  old_nodes: [Node],
  nodes: [Node],
  old_numbers: Map<K, Size>,
  numbers: Map<K, Size>,
) -> Bool {
  old_nodes.size <= nodes.size
    and (every number, node in old_nodes { identical(nodes[number], node) })
    and every key, number in old_numbers { numbers.get(key) == number }
}
