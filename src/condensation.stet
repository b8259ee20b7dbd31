// Builds the graph of components, for a graph whose nodes are numbered from 0.
import ./cycles { is_example_loop }
import ./paths { has_no_repeats, is_graph }
import ./tarjan { Partition, groups_by_reach, has_member, is_topological, uses_each_id }

part proofs/condensation

// A largest group of nodes that can all reach each other.
pub data Component<Node> {
  members: List<Node>,

  // The positions of the other components that its members point to. Each is listed once, and is
  // later than this component's own.
  successors: List<Size>,

  // An example loop, or none if the component is a lone node that doesn't point to itself. It's a
  // shortest loop through the first member, and starts there. Each node on it points to the next,
  // and the last points to the first, which isn't repeated.
  cycle: List<Node>?,
}

pub data Condensation { components: List<Component<Size>>, component_of: List<Size> }

// All that's promised of a numbered graph's components.
pub spec fn Condensation.is_right_for(self, edges: [List<Size>]) -> Bool {
  uses_each_id(@component_of, @components.size)
    and is_topological(edges, @component_of)
    and groups_by_reach(edges, @component_of)
    and every id, component in @components { describes(edges, @component_of, id, component) }
}

spec fn describes(
  edges: [List<Size>],
  component_of: [Size],
  id: Int,
  component: Component<Size>,
) -> Bool {
  component.members.size > 0
    and lists_members(component_of, id, component.members)
    and lists_links(edges, component_of, id, component.successors)
    and is_example_loop(edges, component_of, component.members[0], component.cycle)
}

// `members` has the nodes of component `id` and no others, each once and in rising order.
pub spec fn lists_members(component_of: [Size], id: Int, members: [Size]) -> Bool {
  (every member in members { component_of.get(member) == id })
    and (every node, own in component_of {
      own != id or any member in members { member == node }
    })
    and every j in 0..members.size {
      every i in 0..j { members[i] < members[j] }
    }
}

// `linked` has the other components that component `id` has an edge to, each once. All are later.
spec fn lists_links(edges: [List<Size>], component_of: [Size], id: Int, linked: [Size]) -> Bool {
  (every other in linked { other > id and has_link(edges, component_of, id, other) })
    and (every other: Size {
      if other != id and has_link(edges, component_of, id, other) { linked.has(other) }
    })
    and has_no_repeats(linked)
}

// Whether an edge leads from one component to another.
spec fn has_link(edges: [List<Size>], component_of: [Size], from: Int, to: Int) -> Bool {
  any node, targets in edges {
    component_of.get(node) == from and any target in targets { component_of.get(target) == to }
  }
}

pub fn condense(edges: [List<Size>]) -> Condensation {
  // With a `proved require` here, every program that uses the package would have to prove it again.
  require every targets in edges {
    every target in targets { target < edges.size }
  }

  claim result.is_right_for(edges)
  claim terminates
  claim never panics

  Partition { count, component_of } = tarjan.partition(edges)
  var components = List<Component<Size>>(), last_linked_from = List.filled(count, -1)
  var seen = List.filled(edges.size, false)
  groups = group_members(component_of, count)
  for id, members in take groups {
    invariant seen.size == edges.size
      and every node, own in component_of { own < id or not seen[node] }

    prove has_member(component_of, id) and members.size > 0
    successors = links(edges, component_of, id, members, edit last_linked_from)
    cycle = cycles.shortest_through(edges, component_of, members[0], edit seen)
    components.push(Component { members, successors, cycle })
  }

  Condensation { components, component_of }
}

// Lists each component's members, in rising order.
fn group_members(component_of: [Size], count: Size) -> List<List<Size>> {
  proved require every id in component_of { id < count }
  claim result.size == count
    and every id, members in result { lists_members(component_of, id, members) }

  var groups = List.filled(count, List<Size>())
  for node, own in component_of { groups[own].push(node) }

  groups
}

// Lists the other components that component `id` points to. `last_linked_from` has, for each
// component, the latest one that listed it. That finds a repeat with nothing to search or clear.
fn links(
  edges: [List<Size>],
  component_of: [Size],
  id: Size,
  members: [Size],
  edit last_linked_from: List<Int>,
) -> List<Size> {
  spec count = old last_linked_from.size

  proved require is_topological(edges, component_of) and uses_each_id(component_of, count)
  proved require lists_members(component_of, id, members)
  proved require every source in last_linked_from { source < id }
  claim lists_links(edges, component_of, id, result)
  claim last_linked_from.size == count and every source in last_linked_from { source <= id }

  var linked = List<Size>()
  for members_done, member in members {
    for edges_done, target in edges[member] {
      invariant last_linked_from.size == count
        and are_links_so_far(edges, component_of, id, linked, last_linked_from)
      invariant every done in members[..members_done] {
        are_linked(component_of, id, edges[done], last_linked_from)
      }

      invariant are_linked(component_of, id, edges[member][..edges_done], last_linked_from)

      other = component_of[target]
      if other != id and last_linked_from[other] != id {
        last_linked_from[other] = id
        linked.push(other)
      }
    }
  }

  linked
}
