// Finds what a list of starts leads to, and which start got there first, in a graph whose nodes are
// numbered from 0.
import ./paths {
  cannot_leave, is_graph, reaches, reaches_itself, reaches_successor, reaches_through,
}

part proofs/causes

// `causes` has just the nodes that the starts lead to, each with the position of the first that
// does.
pub spec fn are_first_causes(
  edges: [List<Size>],
  starts: [Size?],
  causes: Map<Size, Size>,
) -> Bool {
  are_real(edges, starts, causes) and every at, start in starts {
    every node: Size {
      if node < edges.size and start is some(from) and reaches(edges, from, node) {
        is_caused_by(causes, node, at)
      }
    }
  }
}

spec fn are_real(edges: [List<Size>], starts: [Size?], causes: Map<Size, Size>) -> Bool {
  every node, cause in causes {
    node < edges.size
      and cause < starts.size
      and starts[cause] is some(from)
      and reaches(edges, from, node)
  }
}

// The node's cause is no later than position `at`.
spec fn is_caused_by(causes: Map<Size, Size>, node: Size, at: Int) -> Bool {
  causes.get(node) is some(cause) and cause <= at
}

// No edge leads to a node with a later cause, or with none.
pub spec fn is_closed(edges: [List<Size>], causes: Map<Size, Size>) -> Bool {
  every node, cause in causes {
    node < edges.size and every target in edges[node] { is_caused_by(causes, target, cause) }
  }
}

pub spec fn are_within(starts: [Size?], count: Int) -> Bool {
  every start in starts {
    if start is some(node) { node < count }
  }
}

// Maps each node that's reached to the position of the first start that leads to it. A start that's
// none leads nowhere.
//
// The marks are in a Map, since a list of them would cost as much as the whole graph.
internal fn search(edges: [List<Size>], starts: [Size?]) -> Map<Size, Size> {
  proved require is_graph(edges) and are_within(starts, edges.size)
  claim are_first_causes(edges, starts, result) and is_closed(edges, result)
  claim terminates
  claim never panics

  var causes = Map<Size, Size>()
  for cause, start in starts {
    // All that the earlier starts lead to has a cause, and nothing else has.
    invariant are_real(edges, starts, causes)
      and is_closed(edges, causes)
      and (every _, earlier in causes { earlier < cause })
      and every done in 0..cause {
        if starts[done] is some(node) { is_caused_by(causes, node, done) }
      }

    if start is some(node) and not causes.has(node) { spread(edges, node, cause, edit causes) }
  }

  proof none_is_missed(edges, starts, causes)
  causes
}

// Gives a cause to all that `start` leads to. It stops at the nodes that have an earlier one, since
// all that they lead to has one too.
fn spread(edges: [List<Size>], start: Size, cause: Size, edit causes: Map<Size, Size>) {
  proved require is_graph(edges) and start < edges.size and not causes.has(start)
  proved require is_closed(edges, causes) and every _, earlier in causes { earlier <= cause }
  claim is_closed(edges, causes) and causes.get(start) == cause
  claim only_spread(edges, start, cause, old causes, causes)

  var pending: List<Size> = [start]
  causes[start] = cause
  proof reaches_itself(edges, start)
  while pending.pop() is some(node) {
    invariant only_spread(edges, start, cause, old causes, causes) and causes.get(start) == cause
    invariant are_pending(pending, cause, old causes, causes)
    invariant every other, _ in causes { pending.has(other) or is_expanded(edges, causes, other) }
    decreases unreached_count(edges, causes) + pending.size

    spec work_left = unreached_count(edges, causes) + pending.size
    for at, target in edges[node] {
      invariant only_spread(edges, start, cause, old causes, causes) and causes.get(start) == cause
      invariant are_pending(pending, cause, old causes, causes) and causes.get(node) == cause
      invariant every other, _ in causes {
        other == node or pending.has(other) or is_expanded(edges, causes, other)
      }

      invariant every done in edges[node][..at] { causes.has(done) }
      invariant unreached_count(edges, causes) + pending.size == work_left

      if not causes.has(target) {
        proof reaches_successor(edges, node, target)
        proof reaches_through(edges, start, node, target)
        causes[target] = cause
        pending.push(target)
      }
    }
  }
}
