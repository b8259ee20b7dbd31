// What a user can ask of a result, once it has been found.
import scc { ComponentGraph, Plan }

// Its components, from id 0, are report, profit with bonus, total, tax, fee, price, rate and note.
fn sheet() -> ComponentGraph<Text, Text> {
  cells: List<Text> = ["report", "profit", "bonus", "total", "tax", "fee", "price", "rate", "note"]
  scc.find(cells, cell => match cell {
    "report" => ["profit", "fee"]
    "profit" => ["total", "bonus"]
    "bonus" => ["profit"]
    "total" => ["price", "tax"]
    "tax" => ["price", "rate"]
    "fee" => ["rate"]
    else => []
  })
}

// B and C each point to themselves.
fn letters() -> ComponentGraph<Text, Text> {
  nodes: List<Text> = ["A", "B", "C", "D"]
  scc.find_by(
    nodes,
    node => node.lower_ascii(),
    node => match node {
      "A" => ["c", "b"]
      "B" => ["b", "c"]
      "C" => ["c", "d"]
      else => []
    },
  )
}

fn holdups(graph: ComponentGraph<Text, Text>) -> List<Size?> {
  List.filled_by(graph.components.size, id => graph.held_up_by(id))
}

// A slash ends a stage, and causes are in brackets.
fn shown(graph: ComponentGraph<Text, Text>, plan: Plan<Text>) -> Text {
  stages = plan.stages.map(stage => {
    stage.map(step => "{graph.components[step.id].members.join(" with ")} ({step.cause})")
  })

  stages.map(steps => steps.join(", ")).join(" / ")
}

test "a loop holds up itself and what leads to it, and nothing that it leads to" {
  graph = sheet()
  expect graph.components.map(component => component.members.join(" with "))
    == ["report", "profit with bonus", "total", "tax", "fee", "price", "rate", "note"]
  expect holdups(graph) == [1, 1, none, none, none, none, none, none]
}

test "of several loops, the one with the lowest id holds a component up" {
  graph = letters()
  expect graph.components.map(component => component.members) == [["A"], ["B"], ["C"], ["D"]]
  expect holdups(graph) == [1, 1, 2, none]
}

test "what's needed comes in stages, each part with the first key that needs it" {
  graph = sheet()
  plan = graph.needed_by(["fee", "total"])
  expect shown(graph, plan) == "price (total), rate (fee) / tax (total), fee (fee) / total (total)"
  expect plan.unknown_keys.is_empty()
}

test "a key that an earlier one needs isn't its own cause" {
  graph = sheet()
  expect shown(graph, graph.needed_by(["fee", "rate"])) == "rate (fee) / fee (fee)"
  expect shown(graph, graph.needed_by(["rate", "fee"])) == "rate (rate) / fee (fee)"
}

test "repeated keys change nothing, and unknown ones are reported once, in order" {
  graph = sheet()
  plan = graph.needed_by(["wraith", "fee", "ghost", "fee", "wraith", "tax"])
  expect plan == graph.needed_by(["wraith", "fee", "ghost", "tax"])
  expect plan.unknown_keys == ["wraith", "ghost"]
  expect plan.stages == graph.needed_by(["fee", "tax"]).stages
}

const affected_by_price: Text =
  "price (price) / tax (price) / total (price) / profit with bonus (price) / report (price)"

test "a cell that reads the edited one directly still waits for the others that it reads" {
  graph = sheet()
  expect shown(graph, graph.affected_by(["price"])) == affected_by_price
}

test "an affected component's cause is the first key that it leads to" {
  graph = sheet()
  expect shown(graph, graph.affected_by(["fee", "rate"]))
    == "rate (rate) / tax (rate), fee (fee) / total (rate) / profit with bonus (rate) / report (fee)"
}

test "a loop is planned once, whichever of its members are given, among unknown keys" {
  graph = sheet()
  plan = graph.affected_by(["bonus", "ghost", "tax", "ghost", "profit"])
  expect shown(graph, plan)
    == "tax (tax) / total (tax) / profit with bonus (bonus) / report (bonus)"
  expect plan.unknown_keys == ["ghost"]
}

test "a loop outside the plan delays no stage, but still holds a component up" {
  graph = sheet()
  expect shown(graph, graph.affected_by(["fee"])) == "fee (fee) / report (fee)"
  expect graph.held_up_by(0) == 1
}

test "no keys, or only unknown ones, give no stages, and no plan changes a later one" {
  graph = sheet()
  first = graph.affected_by(["price"])
  for plan in [graph.affected_by([]), graph.needed_by([])] {
    expect plan.stages.is_empty() and plan.unknown_keys.is_empty()
  }

  for plan in [graph.affected_by(["ghost"]), graph.needed_by(["ghost"])] {
    expect plan.stages.is_empty() and plan.unknown_keys == ["ghost"]
  }

  _ = graph.affected_by(["fee", "rate"])
  _ = graph.affected_by(["bonus", "ghost", "tax", "ghost", "profit"])
  _ = graph.affected_by(["fee"])
  _ = graph.needed_by(["fee", "total"])
  expect graph.affected_by(["price"]) == first and shown(graph, first) == affected_by_price
}

test "a plan is asked for by keys, and not by nodes" {
  graph = letters()
  expect shown(graph, graph.affected_by(["c"])) == "C (c) / B (c) / A (c)"
  plan = graph.affected_by(["C"])
  expect plan.stages.is_empty() and plan.unknown_keys == ["C"]
}

test "asking never calls the user's functions again" {
  var keys_made = 0, nodes_followed = 0
  graph = scc.find_by(
    [0],
    node => {
      keys_made += 1
      node
    },
    node => {
      nodes_followed += 1
      [min(node + 1, 2)]
    },
  )

  before = (keys_made, nodes_followed)
  expect graph.affected_by([2, 7]).stages.size == 3 and graph.needed_by([0, 7]).stages.size == 3
  expect graph.held_up_by(0) == 2
  expect (keys_made, nodes_followed) == before
}
