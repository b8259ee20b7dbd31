// Searches with a limit on nodes, as a user sees them.
import scc { TooManyNodes }
import sim
import tasks

data RanAway {}

test "a file that imports itself by an ever longer path is refused at the limit" {
  limit = each(3, 1000)
  var asked = 0
  expect scc.find_limited(["a"], path => {
    asked += 1
    if asked > 2000 { fail RanAway {} }  // Otherwise a broken limit would use up all memory.
    ["./{path}"]
  }, limit) fails TooManyNodes { node, .. } and node == "./".repeat(limit) + "a"

  expect asked == limit
}

const entry_points: List<Text> = ["app"]

// The graph in README.md. Its nodes are met in the order app, orders, log, customers.
fn imports_of(file: Text) -> List<Text> {
  match file {
    "app" => ["orders", "log"]
    "orders" => ["customers"]
    "customers" => ["orders", "log"]
    else => []
  }
}

test "a graph within the limit has the same components, links, loop and plans" {
  graph = scc.find_limited(entry_points, imports_of, limit: each(4, 5, Int.max_value()))
  expect graph.components == [
    scc.Component<Text> { members: ["app"], successors: [1, 2], cycle: none },
    scc.Component<Text> {
      members: ["orders", "customers"],
      successors: [2],
      cycle: ["orders", "customers"],
    },
    scc.Component<Text> { members: ["log"], successors: [], cycle: none },
  ]

  planner = scc.Planner(graph)
  unlimited = scc.Planner(scc.find(entry_points, imports_of))
  key: Text = each("app", "orders", "customers", "log", "mail")
  expect planner.affected_by([key]) == unlimited.affected_by([key])
  expect planner.needed_by([key]) == unlimited.needed_by([key])
}

test "a larger graph is refused with the first node over the limit, and no more is asked" {
  limit = each(0..=3)
  var asked = List<Text>()
  expect scc.find_limited(entry_points, file => {
    asked.push(file)
    imports_of(file)
  }, limit) fails TooManyNodes(refusal)
    and refusal.node == ["app", "orders", "log", "customers"][limit]
    and refusal.limit == limit

  expect asked.join(", ") == ["", "app", "app", "app, orders"][limit]
}

test "with nothing listed, a limit of 0 gives no components" {
  expect scc.find_limited(List<Text>(), imports_of, limit: 0).components.is_empty()
}

data Unreadable { file: Text }

fn search_without_orders(limit: scc.NodeLimit, edit asked: List<Text>) {
  _ = scc.find_limited(entry_points, file => {
    asked.push(file)
    if file == "orders" { fail Unreadable { file } }
    imports_of(file)
  }, limit)
}

test "a failure that comes before the limit is passed on" {
  var asked = List<Text>()
  expect search_without_orders(3, edit asked) fails Unreadable { file: "orders" }
  expect asked == ["app", "orders"]
}

test "a refusal that comes first leaves the failing node unasked" {
  var asked = List<Text>()
  expect search_without_orders(2, edit asked) fails TooManyNodes { node: "log", .. }
  expect asked == ["app"]
}

fn search_letters(limit: scc.NodeLimit, edit asked: List<Text>) -> scc.ComponentGraph<Text, Text> {
  nodes: List<Text> = ["A", "a", "B"]
  scc.find_by_limited(
    nodes,
    node => node.lower_ascii(),
    node => {
      asked.push(node)
      match node {
        "A" => ["b"]
        "B" => ["a"]
        else => []
      }
    },
    limit,
  )
}

test "nodes with equal keys count once" {
  var asked = List<Text>()
  expect search_letters(2, edit asked).components
    == [scc.Component<Text> { members: ["A", "B"], successors: [], cycle: ["A", "B"] }]
}

test "a refusal has the node as it was spelled, and not its key" {
  var asked = List<Text>()
  expect search_letters(1, edit asked) fails TooManyNodes { node: "B", .. }
  expect asked.is_empty()
}

test "a refusal among the listed nodes takes all their keys, and asks for no successors" {
  nodes: List<Text> = ["a", "b", "c", "d"]
  var keyed = List<Text>(), asked = List<Text>()
  expect scc.find_by_limited(
    nodes,
    node => {
      keyed.push(node)
      node
    },
    node => {
      asked.push(node)
      List<Text>()
    },
    limit: 1,
  ) fails TooManyNodes { node: "b", limit: 1 }

  expect keyed == nodes and asked.is_empty()
}

test "a limit that turns out to be negative is a panic, and not a refusal" {
  sim.allow_panics(1)
  limit = "-1".to_int() else panic("it's a number")
  expect tasks.isolated(() => {
    _ = scc.find_limited(entry_points, imports_of, limit)
  }) fails tasks.StopReport { reason: :panic, .. }
}

test "a graph that just fits its limit can be planned with a list of no work" {
  graph = scc.find_limited(
    entry_points,
    file => match file {
      "app" => ["gen.h", "util.h"]
      "gen.h" => ["gen"]
      "gen" => ["util.h"]
      else => []
    },
    limit: 4,
  )

  expect graph.components.map(component => component.members)
    == [["app"], ["gen.h"], ["gen"], ["util.h"]]
  expect graph.components.map(component => component.successors) == [[1, 3], [2], [3], []]

  plan = scc.Planner(graph, no_work: ["gen.h", "util.h"]).affected_by(["util.h"])
  expect plan.stages.map(stage => stage.map(step => step.id)) == [[2], [0]]
  expect plan.stages.all(stage => stage.all(step => step.cause.value == "util.h"))
}
