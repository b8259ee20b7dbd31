// Tarjan's algorithm, for a graph whose nodes are numbered from 0. `edges[node]` lists a node's
// successors.
//
// It differs from the textbook in two ways. The depth-first search keeps its frames in a list, so a
// long chain can't overflow the call stack. And a node's position on Tarjan's stack serves as its
// index, since only nodes on that stack are ever compared, and they're in the order of their
// visits.
import ./paths {
  cannot_leave, is_graph, reaches, reaches_itself, reaches_successor, reaches_through,
}

part proofs/tarjan

// Says which component each node is in. Components are numbered from 0, in topological order.
pub data Partition { count: Size, component_of: List<Size> }

// Every node is in one of the components, and none of them is empty.
pub spec fn uses_each_id(component_of: [Size], count: Int) -> Bool {
  (every id in component_of { id < count })
    and every id in 0..count { has_member(component_of, id) }
}

pub spec fn has_member(component_of: [Size], id: Int) -> Bool {
  any own in component_of { own == id }
}

// No edge leads to an earlier component.
pub spec fn is_topological(edges: [List<Size>], component_of: [Size]) -> Bool {
  is_graph(edges) and component_of.size == edges.size and every node in 0..edges.size {
    every target in edges[node] { component_of[node] <= component_of[target] }
  }
}

// Two nodes share a component exactly when each reaches the other.
pub spec fn groups_by_reach(edges: [List<Size>], component_of: [Size]) -> Bool {
  every a: Size {
    every b: Size {
      if a < component_of.size and b < component_of.size {
        (component_of[a] == component_of[b]) == (reaches(edges, a, b) and reaches(edges, b, a))
      }
    }
  }
}

// An open node has its position on the stack. A closed one has the number of components that were
// closed before its own.
type Mark = unseen | open(Size) | closed(Size)

// A visit to the node at `position` on the stack. `low` is its low-link: the lowest position that
// the visit has found a way back to.
type Frame { node: Size, position: Size, low: Size, edges_followed: Size }

type Search { marks: List<Mark>, stack: List<Size>, frames: List<Frame>, closed_count: Size }

internal fn partition(edges: [List<Size>]) -> Partition {
  proved require is_graph(edges)
  claim uses_each_id(result.component_of, result.count)
  claim is_topological(edges, result.component_of)
  claim groups_by_reach(edges, result.component_of)

  marks = List.filled(edges.size, Mark.unseen)
  var search = Search { marks, stack: [], frames: [], closed_count: 0 }

  // A component is closed after all those that it points to, so the numbers are flipped below.
  // Starting from the last node makes up for that, so nodes that were in order stay that way.
  for root in reverse 0..edges.size {
    // Between two roots the stack is empty, so every node that has been seen is closed.
    invariant search.is_sound(edges) and search.frames.is_empty()
    invariant every node in root..edges.size { search.marks[node] is not :unseen }

    if search.marks[root] is :unseen { search.explore(edges, root) }
  }

  count = search.closed_count
  var component_of = List<Size>()
  for node, mark in search.marks {
    invariant component_of.size == node
    invariant every done in 0..node {
      search.marks[done] is :closed(number) and component_of[done] == count - 1 - number
    }

    :closed(earlier) = mark else panic("the search closes every node")
    component_of.push(count - 1 - earlier)
  }

  prove every id in 0..count { has_member(component_of, id) } by {
    prove is_used(search.marks, count - 1 - id)
  }

  proof order_separates(edges, component_of)
  Partition { count, component_of }
}

// Closes the component of `root`, and every other that it reaches.
fn Search.explore(edit self, edges: [List<Size>], root: Size) {
  proved require @is_sound(edges) and @frames.is_empty()
  proved require root < edges.size and @marks[root] is :unseen
  claim @is_sound(edges) and stay_seen(old @marks, @marks)
  claim @frames.is_empty() and @marks[root] is not :unseen

  proof reaches_itself(edges, root)
  @enter(root)
  while not @frames.is_empty() {
    // This is the heart of the proof: each of the three steps below keeps the search sound.
    invariant @is_sound(edges) and stay_seen(old @marks, @marks) and @marks[root] is not :unseen
    decreases @work_left(edges)

    frame = @frames[@frames.size - 1]
    if frame.edges_followed < edges[frame.node].size {
      @follow_edge(edges)
    } else if frame.low < frame.position {
      @return_to_parent(edges)
    } else {
      @close_component(edges)
    }
  }
}

fn Search.enter(edit self, node: Size) {
  position = @stack.size
  @marks[node] = :open(position)
  @stack.push(node)
  @frames.push(Frame { node, position, low: position, edges_followed: 0 })
}

fn Search.follow_edge(edit self, edges: [List<Size>]) {
  proved require @is_sound(edges)
  proved require @frames.last() is some(top) and top.edges_followed < edges[top.node].size
  claim @is_sound(edges) and stay_seen(old @marks, @marks)
  claim @work_left(edges) < (old self).work_left(edges)

  proof next_edge_extends_paths(self, edges)
  edit frame = @frames[@frames.size - 1]
  target = edges[frame.node][frame.edges_followed]
  frame.edges_followed += 1
  match @marks[target] {
    :unseen => {
      @enter(target)
      proof unseen_work_falls(edges, old @marks, @marks, target)
    }
    :open(position) => frame.low = min(frame.low, position)
    :closed(_) => {}
  }
}

// Ends a visit that found a way back. Its node stays on the stack, in its parent's component.
fn Search.return_to_parent(edit self, edges: [List<Size>]) {
  proved require @is_sound(edges)
  proved require @frames.last() is some(top)
    and top.edges_followed == edges[top.node].size
    and top.low < top.position
  claim @is_sound(edges) and stay_seen(old @marks, @marks)
  claim @work_left(edges) < (old self).work_left(edges)

  proof child_reaches_parents_low(self, edges)
  child = @frames.remove(@frames.size - 1)
  edit parent = @frames[@frames.size - 1]
  parent.low = min(parent.low, child.low)
}

// Ends a visit that found no way back. Its node and those above it on the stack are a component.
fn Search.close_component(edit self, edges: [List<Size>]) {
  proved require @is_sound(edges)
  proved require @frames.last() is some(top)
    and top.edges_followed == edges[top.node].size
    and top.low == top.position
  claim @is_sound(edges) and stay_seen(old @marks, @marks)
  claim @work_left(edges) < (old self).work_left(edges)

  proof count_is_limited(self)
  proof top_run_is_connected(self, edges)
  frame = @frames.remove(@frames.size - 1)
  for position in frame.position..@stack.size {
    invariant is_closed_between(old @marks, @marks, frame.position, position, @closed_count)

    @marks[@stack[position]] = :closed(@closed_count)
  }

  @stack.truncate(frame.position)
  @closed_count += 1
}
