// What holds while a component's links are being listed, and why that takes linear time.
part of condensation

// `linked` has only real links, each once, and `last_linked_from` says which they are.
spec fn are_links_so_far(
  edges: [List<Size>],
  component_of: [Size],
  id: Int,
  linked: [Size],
  last_linked_from: [Int],
) -> Bool {
  has_no_repeats(linked)
    and (every other in linked { other > id and has_link(edges, component_of, id, other) })
    and every other, source in last_linked_from {
      source <= id and (source == id) == linked.has(other)
    }
}

// Each of these nodes is in component `id`, or in one that it has listed.
spec fn are_linked(
  component_of: [Size],
  id: Int,
  targets: [Size],
  last_linked_from: [Int],
) -> Bool {
  every target in targets {
    component_of.get(target) is some(other) and (other == id or last_linked_from.get(other) == id)
  }
}

// Counts some nodes, and the edges that leave them.
spec fn size_of(edges: [List<Size>], members: [Size]) -> Int {
  members.sum(member => 1 + out_degree(edges, member))
}

// The same count, for all the components before `id`.
spec fn size_before(edges: [List<Size>], component_of: [Size], id: Int) -> Int {
  claim result >= 0
  claim if component_of.size == edges.size { result <= nodes_plus_edges(edges) }

  range_list(0, component_of.size)
    .sum(node => if component_of[node] < id { 1 + out_degree(edges, node) } else { 0 })
}

proof fn members_add_up(edges: [List<Size>], component_of: [Size], id: Int, members: [Size]) {
  require lists_members(component_of, id, members)
  decreases component_of.size
  claim size_before(edges, component_of, id + 1)
    == size_before(edges, component_of, id) + size_of(edges, members)

  last = component_of.size - 1
  if last >= 0 {
    others = if component_of[last] == id { members[..members.size - 1] } else { members }
    members_add_up(edges, component_of[..last], id, others)
  }
}
