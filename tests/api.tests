// These tests see only what a user of the package would.
import scc

fn targets_of(node: Str, arrows: [(Str, Str)]) -> List<Text> {
  var targets = List<Text>()
  for (from, to) in arrows {
    if from == node { targets.push(to) }
  }

  targets
}

test "components come in order, with their links and loops" {
  arrows = [("app", "ui"), ("ui", "db"), ("db", "ui"), ("db", "log"), ("ui", "log")]
  nodes: List<Text> = ["log", "ui", "db", "app"]
  graph = scc.find(nodes, node => targets_of(node, arrows))
  expect graph.components == [
    scc.Component<Text> { members: ["app"], successors: [1], cycle: none },
    scc.Component<Text> { members: ["ui", "db"], successors: [2], cycle: ["ui", "db"] },
    scc.Component<Text> { members: ["log"], successors: [], cycle: none },
  ]

  expect graph.component_of("db") == 1 and graph.component_of("log") == 2
  expect graph.component_of("mail") is none
}

test "no nodes make no components" {
  graph = scc.find(List<Int>(), node => [node])
  expect graph.components.is_empty() and graph.component_of(0) is none
}

test "a successor that wasn't listed is a node too" {
  graph = scc.find([8], n => [if n % 2 == 0 { n / 2 } else { 3 * n + 1 }])
  expect graph.components.map(component => component.members) == [[8], [4, 2, 1]]
}

test "listed members come first, and then the others, breadth first" {
  // A depth-first search would meet "a1" before "b".
  arrows = [
    ("top", "a"),
    ("top", "b"),
    ("a", "a1"),
    ("b", "b1"),
    ("a1", "z"),
    ("b1", "z"),
    ("z", "z1"),
    ("z1", "top"),
  ]

  nodes: List<Text> = ["top", "z"]
  graph = scc.find(nodes, node => targets_of(node, arrows))
  expect graph.components.size == 1
  expect graph.components[0].members == ["top", "z", "a", "b", "z1", "a1", "b1"]
}

test "listed nodes that are already in order keep it, with or without edges between them" {
  graph = scc.find([5, 9, 2, 7], node => if node == 5 { [7, 5, 2] } else { [] })
  expect graph.components.map(component => component.members) == [[5], [9], [2], [7]]
}

test "successors is called once for each node, however often it's listed or pointed to" {
  var asked = List<Int>()
  graph = scc.find([2, 1, 2], node => {
    asked.push(node)
    [1, 3, 3, 2]
  })

  expect asked == [2, 1, 3]
  expect graph.components.map(component => component.members) == [[2, 1, 3]]
}

test "texts are compared as they're written, and the empty one is a node like any other" {
  composed: Text = "\u{e9}"
  decomposed: Text = "e\u{301}"
  nodes: List<Text> = ["", composed, decomposed]
  graph = scc.find(nodes, node => targets_of(node, [("", composed), (composed, "")]))
  expect graph.components == [
    scc.Component<Text> { members: ["", composed], successors: [], cycle: ["", composed] },
    scc.Component<Text> { members: [decomposed], successors: [], cycle: none },
  ]
}

// A float can't be a key, so these can only be compared by way of one.
data Station { name: Text, height: F64 }

test "nodes with equal keys are one node, and the first stands for them all" {
  stations = [Station { name: "Peak", height: 9.5 }, Station { name: "PEAK", height: 0.0 }]
  graph = scc.find_by(stations, station => station.name.lower_ascii(), _ => [stations[1]])
  expect graph.components.size == 1 and graph.component_of("peak") == 0
  expect graph.components[0].members == [stations[0]]
  expect graph.components[0].cycle is some(cycle) and cycle == [stations[0]]
}

test "of two unlisted nodes with one key, the nearer is kept, and only its edges are followed" {
  arrows = [("app", "ui"), ("app", "DB"), ("ui", "db"), ("DB", "log"), ("db", "mail")]
  nodes: List<Text> = ["app"]
  graph = scc.find_by(nodes, node => node.lower_ascii(), node => targets_of(node, arrows))
  expect graph.components.map(component => component.members) == [["app"], ["ui"], ["DB"], ["log"]]
  expect graph.component_of("mail") is none
}

test "spellings with different edges can hide a loop, unless successors are looked up by key" {
  arrows = [("app", "db"), ("db", "app")]
  nodes: List<Text> = ["app", "DB"]
  by_spelling = scc.find_by(nodes, node => node.lower_ascii(), node => targets_of(node, arrows))
  expect by_spelling.components == [
    scc.Component<Text> { members: ["app"], successors: [1], cycle: none },
    scc.Component<Text> { members: ["DB"], successors: [], cycle: none },
  ]

  by_key =
    scc.find_by(nodes, node => node.lower_ascii(), node => targets_of(node.lower_ascii(), arrows))
  expect by_key.components
    == [scc.Component<Text> { members: ["app", "DB"], successors: [], cycle: ["app", "DB"] }]
}

data Unreadable { node: Int }

test "a failure of successors stops the search, and reaches the caller" {
  var asked = List<Int>()
  expect scc.find([1, 2, 3], node => {
    asked.push(node)
    if node == 2 { fail Unreadable { node } }
    [node]
  }) fails Unreadable { node: 2 }

  expect asked == [1, 2]
}
