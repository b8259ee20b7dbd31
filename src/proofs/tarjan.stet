// Why Tarjan's algorithm works: what holds between any two steps of the search.
part of tarjan

spec fn Search.is_sound(self, edges: [List<Size>]) -> Bool {
  is_graph(edges)
    and @marks.size == edges.size
    and @marks_match_stack()
    and @frames_divide_stack(edges)
    and @stack_leads_up(edges)
    and @low_links_are_reached(edges)
    and @low_links_are_lowest(edges)
    and @closed_are_in_order(edges)
    and @closed_are_connected(edges)
    and @closed_are_counted()
}

spec fn Search.marks_match_stack(self) -> Bool {
  (every position, node in @stack {
    node < @marks.size and @marks[node] is :open(at) and at == position
  })
    and every node, mark in @marks {
      if mark is :open(at) { at < @stack.size and @stack[at] == node }
    }
}

// The frames divide the stack into runs. Each has a frame's own node, and then the nodes that it
// has finished visiting, and that are still open.
spec fn Search.frames_divide_stack(self, edges: [List<Size>]) -> Bool {
  (if @frames.is_empty() { @stack.is_empty() } else { @frames[0].position == 0 })
    and (every frame in @frames {
      frame.low <= frame.position < @stack.size
        and @stack[frame.position] == frame.node
        and frame.node < edges.size
        and frame.edges_followed <= edges[frame.node].size
    })
    and every j in 0..@frames.size {
      every i in 0..j { @frames[i].position < @frames[j].position }
    }
}

inline spec fn Search.run_end(self, depth: Int) -> Int {
  if 0 <= depth + 1 < @frames.size { @frames[depth + 1].position } else { @stack.size }
}

// Each node on the stack reaches all those above it.
spec fn Search.stack_leads_up(self, edges: [List<Size>]) -> Bool {
  every high in 0..@stack.size {
    every low in 0..=high { reaches(edges, @stack[low], @stack[high]) }
  }
}

// The last node of each run has a way back to its frame's low-link.
spec fn Search.low_links_are_reached(self, edges: [List<Size>]) -> Bool {
  require @frames_divide_stack(edges)

  every depth, frame in @frames {
    reaches(edges, @stack[@run_end(depth) - 1], @stack[frame.low])
  }
}

// No edge that has been followed from a run leads below its frame's low-link.
spec fn Search.low_links_are_lowest(self, edges: [List<Size>]) -> Bool {
  require @marks.size == edges.size,
    is_graph(edges),
    @marks_match_stack(),
    @frames_divide_stack(edges)

  (every frame in @frames {
    every i in 0..frame.edges_followed { is_not_below(@marks[edges[frame.node][i]], frame.low) }
  })
    and every depth, frame in @frames {
      every position in frame.position + 1..@run_end(depth) {
        every target in edges[@stack[position]] { is_not_below(@marks[target], frame.low) }
      }
    }
}

inline spec fn is_not_below(mark: Mark, low: Int) -> Bool {
  match mark {
    :unseen => false
    :open(position) => position >= low
    :closed(_) => true
  }
}

// A closed node only points to its own component, and those that were closed earlier.
spec fn Search.closed_are_in_order(self, edges: [List<Size>]) -> Bool {
  require @marks.size == edges.size, is_graph(edges)

  every node, mark in @marks {
    if mark is :closed(own) {
      every target in edges[node] { @marks[target] is :closed(other) and other <= own }
    }
  }
}

spec fn Search.closed_are_connected(self, edges: [List<Size>]) -> Bool {
  every a in 0..@marks.size {
    every b in 0..@marks.size {
      if @marks[a] is :closed(own) and @marks[b] is :closed(other) and own == other {
        reaches(edges, a, b)
      }
    }
  }
}

spec fn Search.closed_are_counted(self) -> Bool {
  (every mark in @marks {
    if mark is :closed(number) { number < @closed_count }
  }) and every number in 0..@closed_count { is_used(@marks, number) }
}

spec fn is_used(marks: [Mark], number: Int) -> Bool {
  any mark in marks { mark is :closed(own) and own == number }
}

spec fn stay_seen(before: [Mark], after: [Mark]) -> Bool {
  after.size == before.size
    and every node, mark in before { mark is :unseen or after[node] is not :unseen }
}

// The nodes that were open at `start..end` are now closed with `number`, and the rest are
// unchanged.
spec fn is_closed_between(
  before: [Mark],
  after: [Mark],
  start: Int,
  end: Int,
  number: Size,
) -> Bool {
  after.size == before.size and every node in 0..before.size {
    if before[node] is :open(at) and start <= at < end {
      after[node] == :closed(number)
    } else {
      after[node] == before[node]
    }
  }
}

// The whole stack reaches the top frame's node by way of its low-link, and so its next successor.
proof fn next_edge_extends_paths(search: Search, edges: [List<Size>]) {
  spec top = search.frames[search.frames.size - 1]
  spec target = edges[top.node][top.edges_followed]

  require search.is_sound(edges), search.frames.size > 0, top.edges_followed < edges[top.node].size

  claim reaches(edges, target, target)
  claim every node in search.stack { reaches(edges, node, target) }

  last = search.stack[search.stack.size - 1]
  reaches_itself(edges, target)
  reaches_successor(edges, top.node, target)
  reaches_through(edges, last, search.stack[top.low], top.node)

  // So the last node reaches the target.
  reaches_through(edges, last, top.node, target)

  // Every other node gets there by way of the last.
  prove every node in search.stack { reaches(edges, node, target) } by {
    reaches_through(edges, node, last, target)
  }
}

// A way back leads up the stack to the end of the parent's run, and from there to its low-link.
proof fn child_reaches_parents_low(search: Search, edges: [List<Size>]) {
  spec child = search.frames[search.frames.size - 1]
  spec parent = search.frames[search.frames.size - 2]
  spec last = search.stack[search.stack.size - 1]

  require search.is_sound(edges), search.frames.size > 1, child.low < child.position

  claim reaches(edges, last, search.stack[parent.low])

  parents_last = search.stack[child.position - 1]
  reaches_through(edges, last, search.stack[child.low], parents_last)

  // The parent's run already had its own way back.
  reaches_through(edges, last, parents_last, search.stack[parent.low])
}

// Any node of the top run leads up to its last node, back to its low-link, and up to any other.
proof fn top_run_is_connected(search: Search, edges: [List<Size>]) {
  spec top = search.frames[search.frames.size - 1]
  spec stack = search.stack

  require search.is_sound(edges), search.frames.size > 0

  claim every a in top.position..stack.size {
    every b in top.position..stack.size { reaches(edges, stack[a], stack[b]) }
  } by {
    reaches_through(edges, stack[a], stack[stack.size - 1], stack[top.low])

    // The low-link is no higher than `b`, so it leads up to it.
    reaches_through(edges, stack[a], stack[top.low], stack[b])
  }
}

// No path leads to an earlier component, so nodes that reach each other can't be in different ones.
proof fn order_separates(edges: [List<Size>], component_of: [Size]) {
  require is_topological(edges, component_of)
  claim every a: Size {
    every b: Size {
      if a < edges.size and b < edges.size and reaches(edges, a, b) {
        component_of[a] <= component_of[b]
      }
    }
  } by {
    cannot_leave(edges, component_of.map(id => id >= component_of[a]), a, b)
  }
}

// No component is empty, so there are no more of them than nodes.
proof fn count_is_limited(search: Search) {
  require search.closed_are_counted()
  claim search.closed_count <= search.marks.size

  numbers = search.marks.map(mark => if mark is :closed(number) { Int(number) } else { -1 })

  pigeonhole(range_list(0, search.closed_count), number => number, numbers)
}

// The work that's left: to follow each edge, to end each visit, and to close each node. Every step
// of the search does some of it.
spec fn Search.work_left(self, edges: [List<Size>]) -> Int {
  claim result >= 0

  unseen_work(edges, @marks) + @frames.sum(frame => frame_work(edges, frame)) + @stack.size
}

spec fn out_degree(edges: [List<Size>], node: Int) -> Int {
  claim result >= 0

  if 0 <= node < edges.size { edges[node].size } else { 0 }
}

spec fn frame_work(edges: [List<Size>], frame: Frame) -> Int {
  claim result >= 1

  1 + max(0, out_degree(edges, frame.node) - frame.edges_followed)
}

spec fn unseen_work(edges: [List<Size>], marks: [Mark]) -> Int {
  claim result >= 0

  range_list(0, marks.size)
    .sum(node => if marks[node] is :unseen { 2 + out_degree(edges, node) } else { 0 })
}

proof fn unseen_work_falls(edges: [List<Size>], before: [Mark], after: [Mark], node: Size) {
  require node < before.size,
    after.size == before.size,
    after == before.with_item_at(node, after[node])
  require before[node] is :unseen, after[node] is not :unseen
  claim unseen_work(edges, after) == unseen_work(edges, before) - 2 - out_degree(edges, node)
}
