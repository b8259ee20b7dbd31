// Tarjan's algorithm, for a graph whose nodes are numbered from 0. `edges[node]` lists a node's
// successors.
//
// It differs from the textbook in two ways. The depth-first search keeps its frames in a list, so a
// long chain can't overflow the call stack. And a node's position on Tarjan's stack serves as its
// index, since only nodes on that stack are ever compared, and they're in the order of their
// visits.

// Says which component each node is in. Components are numbered from 0, in topological order.
pub data Partition { count: Size, component_of: List<Size> }

// An open node has its position on the stack. A closed one has the number of components that were
// closed before its own.
type Mark = unseen | open(Size) | closed(Size)

// A visit to the node at `position` on the stack. `low` is its low-link: the lowest position that
// the visit has found a way back to.
type Frame { node: Size, position: Size, low: Size, edges_followed: Size }

type Search { marks: List<Mark>, stack: List<Size>, frames: List<Frame>, closed_count: Size }

pub fn partition(edges: [List<Size>]) -> Partition {
  marks = List.filled(edges.size, Mark.unseen)
  var search = Search { marks, stack: [], frames: [], closed_count: 0 }

  // A component is closed after all those that it points to, so the numbers are flipped below.
  // Starting from the last node makes up for that, and leaves unrelated nodes in their own order.
  for root in reverse 0..edges.size {
    if search.marks[root] is :unseen { search.explore(edges, root) }
  }

  count = search.closed_count
  var component_of = List<Size>()
  for mark in search.marks {
    :closed(earlier) = mark else panic("the search closes every node")
    component_of.push(count - 1 - earlier)
  }

  Partition { count, component_of }
}

// Closes the component of `root`, and every other that it reaches.
fn Search.explore(edit self, edges: [List<Size>], root: Size) {
  @enter(root)
  while not @frames.is_empty() {
    frame = @frames[@frames.size - 1]
    if frame.edges_followed < edges[frame.node].size {
      @follow_edge(edges)
    } else if frame.low < frame.position {
      @return_to_parent()
    } else {
      @close_component()
    }
  }
}

fn Search.enter(edit self, node: Size) {
  position = @stack.size
  @marks[node] = :open(position)
  @stack.push(node)
  @frames.push(Frame { node, position, low: position, edges_followed: 0 })
}

fn Search.follow_edge(edit self, edges: [List<Size>]) {
  edit frame = @frames[@frames.size - 1]
  target = edges[frame.node][frame.edges_followed]
  frame.edges_followed += 1
  match @marks[target] {
    :unseen => @enter(target)
    :open(position) => frame.low = min(frame.low, position)
    :closed(_) => {}
  }
}

// Ends a visit that found a way back. Its node stays on the stack, in its parent's component.
fn Search.return_to_parent(edit self) {
  child = @frames.remove(@frames.size - 1)
  edit parent = @frames[@frames.size - 1]
  parent.low = min(parent.low, child.low)
}

// Ends a visit that found no way back. Its node and those above it on the stack are a component.
fn Search.close_component(edit self) {
  frame = @frames.remove(@frames.size - 1)
  for position in frame.position..@stack.size { @marks[@stack[position]] = :closed(@closed_count) }
  @stack.truncate(frame.position)
  @closed_count += 1
}
