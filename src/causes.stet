// Finds what a list of starts leads to, and which start got there first, in a graph whose nodes are
// numbered from 0.

// Maps each node that's reached to the position of the first start that leads to it. A start that's
// none leads nowhere.
//
// The marks are in a Map, since a list of them would cost as much as the whole graph.
internal fn search(edges: [List<Size>], starts: [Size?]) -> Map<Size, Size> {
  var causes = Map<Size, Size>()
  for cause, start in starts {
    if start is some(node) and not causes.has(node) { spread(edges, node, cause, edit causes) }
  }

  causes
}

// Gives a cause to all that `start` leads to. It stops at the nodes that have an earlier one, since
// all that they lead to has one too.
fn spread(edges: [List<Size>], start: Size, cause: Size, edit causes: Map<Size, Size>) {
  var pending: List<Size> = [start]
  causes[start] = cause
  while pending.pop() is some(node) {
    for target in edges[node] {
      if not causes.has(target) {
        causes[target] = cause
        pending.push(target)
      }
    }
  }
}
