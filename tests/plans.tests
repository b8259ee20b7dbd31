// What a user can ask of a result, once it has been found.
import scc { Plan, Planner }

// Its components, from id 0, are report, profit with bonus, total, tax, fee, price, rate and note.
fn sheet() -> Planner<Text, Text> {
  cells: List<Text> = ["report", "profit", "bonus", "total", "tax", "fee", "price", "rate", "note"]
  Planner(scc.find(cells, cell => match cell {
    "report" => ["profit", "fee"]
    "profit" => ["total", "bonus"]
    "bonus" => ["profit"]
    "total" => ["price", "tax"]
    "tax" => ["price", "rate"]
    "fee" => ["rate"]
    else => []
  }))
}

// B and C each point to themselves.
fn letters() -> Planner<Text, Text> {
  nodes: List<Text> = ["A", "B", "C", "D"]
  graph = scc.find_by(
    nodes,
    node => node.lower_ascii(),
    node => match node {
      "A" => ["c", "b"]
      "B" => ["b", "c"]
      "C" => ["c", "d"]
      else => []
    },
  )

  Planner(graph)
}

fn holdups(planner: Planner<Text, Text>) -> List<Size?> {
  List.filled_by(planner.graph.components.size, id => planner.held_up_by(id))
}

// A slash ends a stage, and causes are in brackets.
fn shown(planner: Planner<Text, Text>, plan: Plan<Text>) -> Text {
  stages = plan.stages.map(stage => {
    stage.map(step => "{planner.graph.components[step.id].members.join(" with ")} ({step.cause})")
  })

  stages.map(steps => steps.join(", ")).join(" / ")
}

test "a loop holds up itself and what leads to it, and nothing that it leads to" {
  planner = sheet()
  expect planner.graph.components.map(component => component.members.join(" with "))
    == ["report", "profit with bonus", "total", "tax", "fee", "price", "rate", "note"]
  expect holdups(planner) == [1, 1, none, none, none, none, none, none]
}

test "of several loops, the one with the lowest id holds a component up" {
  planner = letters()
  expect planner.graph.components.map(component => component.members)
    == [["A"], ["B"], ["C"], ["D"]]
  expect holdups(planner) == [1, 1, 2, none]
}

test "what's needed comes in stages, each part with the first key that needs it" {
  planner = sheet()
  plan = planner.needed_by(["fee", "total"])
  expect shown(planner, plan)
    == "price (total), rate (fee) / tax (total), fee (fee) / total (total)"
  expect plan.unknown_keys.is_empty()
}

test "a key that an earlier one needs isn't its own cause" {
  planner = sheet()
  expect shown(planner, planner.needed_by(["fee", "rate"])) == "rate (fee) / fee (fee)"
  expect shown(planner, planner.needed_by(["rate", "fee"])) == "rate (rate) / fee (fee)"
}

test "repeated keys change nothing, and unknown ones are reported once, in order" {
  planner = sheet()
  plan = planner.needed_by(["wraith", "fee", "ghost", "fee", "wraith", "tax"])
  expect plan == planner.needed_by(["wraith", "fee", "ghost", "tax"])
  expect plan.unknown_keys == ["wraith", "ghost"]
  expect plan.stages == planner.needed_by(["fee", "tax"]).stages
}

const affected_by_price: Text =
  "price (price) / tax (price) / total (price) / profit with bonus (price) / report (price)"

test "a cell that reads the edited one directly still waits for the others that it reads" {
  planner = sheet()
  expect shown(planner, planner.affected_by(["price"])) == affected_by_price
}

test "an affected component's cause is the first key that it leads to" {
  planner = sheet()
  expect shown(planner, planner.affected_by(["fee", "rate"]))
    == "rate (rate) / tax (rate), fee (fee) / total (rate) / profit with bonus (rate) / report (fee)"
}

test "a loop is planned once, whichever of its members are given, among unknown keys" {
  planner = sheet()
  plan = planner.affected_by(["bonus", "ghost", "tax", "ghost", "profit"])
  expect shown(planner, plan)
    == "tax (tax) / total (tax) / profit with bonus (bonus) / report (bonus)"
  expect plan.unknown_keys == ["ghost"]
}

test "a loop outside the plan delays no stage, but still holds a component up" {
  planner = sheet()
  expect shown(planner, planner.affected_by(["fee"])) == "fee (fee) / report (fee)"
  expect planner.held_up_by(0) == 1
}

test "no keys, or only unknown ones, give no stages, and no plan changes a later one" {
  planner = sheet()
  first = planner.affected_by(["price"])
  for plan in [planner.affected_by([]), planner.needed_by([])] {
    expect plan.stages.is_empty() and plan.unknown_keys.is_empty()
  }

  for plan in [planner.affected_by(["ghost"]), planner.needed_by(["ghost"])] {
    expect plan.stages.is_empty() and plan.unknown_keys == ["ghost"]
  }

  _ = planner.affected_by(["fee", "rate"])
  _ = planner.affected_by(["bonus", "ghost", "tax", "ghost", "profit"])
  _ = planner.affected_by(["fee"])
  _ = planner.needed_by(["fee", "total"])
  expect planner.affected_by(["price"]) == first and shown(planner, first) == affected_by_price
}

test "a plan is asked for by keys, and not by nodes" {
  planner = letters()
  expect shown(planner, planner.affected_by(["c"])) == "C (c) / B (c) / A (c)"
  plan = planner.affected_by(["C"])
  expect plan.stages.is_empty() and plan.unknown_keys == ["C"]
}

test "asking never calls the user's functions again" {
  var keys_made = 0, nodes_followed = 0
  graph = scc.find_by(
    [0],
    node => {
      keys_made += 1
      node
    },
    node => {
      nodes_followed += 1
      [min(node + 1, 2)]
    },
  )

  before = (keys_made, nodes_followed)
  planner = Planner(graph)
  expect planner.affected_by([2, 7]).stages.size == 3 and planner.needed_by([0, 7]).stages.size == 3
  expect planner.held_up_by(0) == 2
  expect (keys_made, nodes_followed) == before
}

test "if edges mean feeds, what's needed is what a change affects, from the last stage back" {
  cells: List<Text> = ["price", "tax", "label", "total", "rate"]
  planner = Planner(scc.find(cells, cell => match cell {
    "price" => ["tax", "total", "label"]
    "rate" => ["tax"]
    "tax" => ["total"]
    else => []
  }))

  // The label could have been done alongside the tax.
  expect shown(planner, planner.needed_by(["price"]))
    == "label (price), total (price) / tax (price) / price (price)"
}
