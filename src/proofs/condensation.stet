// What holds while a component's links are being listed.
part of condensation

// `linked` has only real links, each once, and `last_linked_from` says which they are.
spec fn are_links_so_far(
  edges: [List<Size>],
  component_of: [Size],
  id: Int,
  linked: [Size],
  last_linked_from: [Int],
) -> Bool {
  has_no_repeats(linked)
    and (every other in linked { other > id and has_link(edges, component_of, id, other) })
    and every other, source in last_linked_from {
      source <= id and (source == id) == linked.has(other)
    }
}

// Each of these nodes is in component `id`, or in one that it has listed.
spec fn are_linked(
  component_of: [Size],
  id: Int,
  targets: [Size],
  last_linked_from: [Int],
) -> Bool {
  every target in targets {
    component_of.get(target) is some(other) and (other == id or last_linked_from.get(other) == id)
  }
}
