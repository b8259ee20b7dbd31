// Builds the graph of components, for a graph whose nodes are numbered from 0.
import ./cycles
import ./paths { is_graph }
import ./tarjan { Partition }

// A largest group of nodes that can all reach each other.
pub data Component<Node> {
  members: List<Node>,

  // The positions of the other components that its members point to. Each is listed once, and is
  // later than this component's own.
  successors: List<Size>,

  // An example loop, or none if the component is a lone node that doesn't point to itself. It's a
  // shortest loop through the first member, and starts there. Each node on it points to the next,
  // and the last points to the first, which isn't repeated.
  cycle: List<Node>?,
}

pub data Condensation { components: List<Component<Size>>, component_of: List<Size> }

// `members` has the nodes of component `id` and no others, each once and in rising order.
pub spec fn lists_members(component_of: [Size], id: Int, members: [Size]) -> Bool {
  (every member in members { component_of.get(member) == id })
    and (every node, own in component_of {
      own != id or any member in members { member == node }
    })
    and every j in 0..members.size {
      every i in 0..j { members[i] < members[j] }
    }
}

pub fn condense(edges: [List<Size>]) -> Condensation {
  proved require is_graph(edges)

  Partition { count, component_of } = tarjan.partition(edges)
  var components = List<Component<Size>>(), last_linked_from = List.filled(count, -1)
  var seen = List.filled(edges.size, false)
  for id, members in group_members(component_of, count) {
    invariant seen.size == edges.size
      and every node, own in component_of { own < id or not seen[node] }

    successors = links(edges, component_of, id, members, edit last_linked_from)
    cycle = cycles.shortest_through(edges, component_of, members[0], edit seen)
    components.push(Component { members, successors, cycle })
  }

  Condensation { components, component_of }
}

// Lists each component's members, in rising order.
fn group_members(component_of: [Size], count: Size) -> List<List<Size>> {
  proved require every id in component_of { id < count }
  claim result.size == count
    and every id, members in result { lists_members(component_of, id, members) }

  var groups = List.filled(count, List<Size>())
  for node, own in component_of {
    invariant groups.size == count
      and every id, members in groups { lists_members(component_of[..node], id, members) }

    groups[own].push(node)
  }

  groups
}

// Lists the other components that component `id` points to. `last_linked_from` has, for each
// component, the latest one that listed it. That finds a repeat with nothing to search or clear.
fn links(
  edges: [List<Size>],
  component_of: [Size],
  id: Size,
  members: [Size],
  edit last_linked_from: List<Int>,
) -> List<Size> {
  var linked = List<Size>()
  for member in members {
    for target in edges[member] {
      other = component_of[target]
      if other != id and last_linked_from[other] != id {
        last_linked_from[other] = id
        linked.push(other)
      }
    }
  }

  linked
}
