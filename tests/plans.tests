// What a user can ask of a result, once it has been found.
import scc { Plan, Planner }
import sim
import tasks

// Its components, from id 0, are report, profit with bonus, total, tax, fee, price, rate and note.
fn sheet() -> Planner<Text, Text> {
  cells: List<Text> = ["report", "profit", "bonus", "total", "tax", "fee", "price", "rate", "note"]
  Planner(scc.find(cells, cell => match cell {
    "report" => ["profit", "fee"]
    "profit" => ["total", "bonus"]
    "bonus" => ["profit"]
    "total" => ["price", "tax"]
    "tax" => ["price", "rate"]
    "fee" => ["rate"]
    else => []
  }))
}

// B and C each point to themselves.
fn letters() -> Planner<Text, Text> {
  nodes: List<Text> = ["A", "B", "C", "D"]
  graph = scc.find_by(
    nodes,
    node => node.lower_ascii(),
    node => match node {
      "A" => ["c", "b"]
      "B" => ["b", "c"]
      "C" => ["c", "d"]
      else => []
    },
  )

  Planner(graph)
}

// Here an edge means "feeds", and profit feeds itself.
fn feeds() -> Planner<Text, Text> {
  cells: List<Text> = ["price", "profit", "report"]
  Planner(scc.find(cells, cell => match cell {
    "price" => ["profit"]
    "profit" => ["profit", "report"]
    else => []
  }))
}

fn holdups(planner: Planner<Text, Text>) -> List<Size?> {
  List.filled_by(planner.graph.components.size, id => planner.held_up_by(id))
}

// A slash ends a stage, and causes are in brackets.
fn shown(planner: Planner<Text, Text>, plan: Plan<Text>) -> Text {
  stages = plan.stages.map(stage => {
    stage.map(step => "{planner.graph.components[step.id].members.join(" with ")} ({step.cause})")
  })

  stages.map(steps => steps.join(", ")).join(" / ")
}

test "a loop holds up itself and what leads to it, and nothing that it leads to" {
  planner = sheet()
  expect planner.graph.components.map(component => component.members.join(" with "))
    == ["report", "profit with bonus", "total", "tax", "fee", "price", "rate", "note"]
  expect holdups(planner) == [1, 1, none, none, none, none, none, none]
}

test "of several loops, the one with the lowest id holds a component up" {
  planner = letters()
  expect planner.graph.components.map(component => component.members)
    == [["A"], ["B"], ["C"], ["D"]]
  expect holdups(planner) == [1, 1, 2, none]
}

test "what's needed comes in stages, each part with the first key that needs it" {
  planner = sheet()
  plan = planner.needed_by(["fee", "total"])
  expect shown(planner, plan)
    == "price (total), rate (fee) / tax (total), fee (fee) / total (total)"
  expect plan.unknown_keys.is_empty()
}

test "a key that an earlier one needs isn't its own cause" {
  planner = sheet()
  expect shown(planner, planner.needed_by(["fee", "rate"])) == "rate (fee) / fee (fee)"
  expect shown(planner, planner.needed_by(["rate", "fee"])) == "rate (rate) / fee (fee)"
}

test "repeated keys change nothing, and unknown ones are reported once, in order" {
  planner = sheet()
  plan = planner.needed_by(["wraith", "fee", "ghost", "fee", "wraith", "tax"])
  expect plan == planner.needed_by(["wraith", "fee", "ghost", "tax"])
  expect plan.unknown_keys == ["wraith", "ghost"]
  expect plan.stages == planner.needed_by(["fee", "tax"]).stages
}

const affected_by_price: Text =
  "price (price) / tax (price) / total (price) / profit with bonus (price) / report (price)"

test "a cell that reads the edited one directly still waits for the others that it reads" {
  planner = sheet()
  expect shown(planner, planner.affected_by(["price"])) == affected_by_price
}

test "an affected component's cause is the first key that it leads to" {
  planner = sheet()
  expect shown(planner, planner.affected_by(["fee", "rate"]))
    == "rate (rate) / tax (rate), fee (fee) / total (rate) / profit with bonus (rate) / report (fee)"
}

test "a loop is planned once, whichever of its members are given, among unknown keys" {
  planner = sheet()
  plan = planner.affected_by(["bonus", "ghost", "tax", "ghost", "profit"])
  expect shown(planner, plan)
    == "tax (tax) / total (tax) / profit with bonus (bonus) / report (bonus)"
  expect plan.unknown_keys == ["ghost"]
}

test "a loop outside the plan delays no stage, but still holds a component up" {
  planner = sheet()
  expect shown(planner, planner.affected_by(["fee"])) == "fee (fee) / report (fee)"
  expect planner.held_up_by(0) == 1
}

test "no keys, or only unknown ones, give no stages, and no plan changes a later one" {
  planner = sheet()
  first = planner.affected_by(["price"])
  for plan in [planner.affected_by([]), planner.needed_by([])] {
    expect plan.stages.is_empty() and plan.unknown_keys.is_empty()
  }

  for plan in [planner.affected_by(["ghost"]), planner.needed_by(["ghost"])] {
    expect plan.stages.is_empty() and plan.unknown_keys == ["ghost"]
  }

  _ = planner.affected_by(["fee", "rate"])
  _ = planner.affected_by(["bonus", "ghost", "tax", "ghost", "profit"])
  _ = planner.affected_by(["fee"])
  _ = planner.needed_by(["fee", "total"])
  expect planner.affected_by(["price"]) == first and shown(planner, first) == affected_by_price
}

test "a plan is asked for by keys, and not by nodes" {
  planner = letters()
  expect shown(planner, planner.affected_by(["c"])) == "C (c) / B (c) / A (c)"
  plan = planner.affected_by(["C"])
  expect plan.stages.is_empty() and plan.unknown_keys == ["C"]
}

test "asking never calls the user's functions again" {
  var keys_made = 0, nodes_followed = 0
  graph = scc.find_by(
    [0],
    node => {
      keys_made += 1
      node
    },
    node => {
      nodes_followed += 1
      [min(node + 1, 2)]
    },
  )

  before = (keys_made, nodes_followed)
  planner = Planner(graph)
  expect planner.affected_by([2, 7]).stages.size == 3 and planner.needed_by([0, 7]).stages.size == 3
  expect planner.held_up_by(0) == 2
  expect (keys_made, nodes_followed) == before
}

test "if edges mean feeds, what's needed is what a change affects, from the last stage back" {
  cells: List<Text> = ["price", "tax", "label", "total", "rate"]
  planner = Planner(scc.find(cells, cell => match cell {
    "price" => ["tax", "total", "label"]
    "rate" => ["tax"]
    "tax" => ["total"]
    else => []
  }))

  // The label could have been done alongside the tax.
  expect shown(planner, planner.needed_by(["price"]))
    == "label (price), total (price) / tax (price) / price (price)"
}

test "if edges mean feeds, a loop holds up what feeds it, and what's affected is what's needed" {
  planner = feeds()
  expect planner.graph.components.map(component => component.members)
    == [["price"], ["profit"], ["report"]]
  expect holdups(planner) == [1, 1, none]
  expect shown(planner, planner.affected_by(["report"]))
    == "report (report) / profit (report) / price (report)"
}

test "asking what holds up an id that the graph lacks is a panic" {
  sim.allow_panics(1)
  planner = feeds()
  expect tasks.isolated(() => planner.held_up_by(3)) fails tasks.StopReport { reason: :panic, .. }
}

// Its components, from id 0, are in the order that they're listed.
fn build_graph() -> scc.ComponentGraph<Text, Text> {
  targets: List<Text> = ["all", "app", "tool", "parser", "printer", "grammar", "layout", "tokens"]
  scc.find(targets, target => match target {
    "all" => ["app", "tool"]
    "app" => ["parser", "printer"]
    "tool" => ["printer"]
    "parser" => ["grammar"]
    "printer" => ["layout"]
    "grammar" => ["tokens"]
    else => []
  })
}

const nothing_to_run: List<Text> = ["all", "grammar", "layout", "tokens"]

test "with no list of keys that have no work, or an empty one, nothing is left out" {
  for planner in [Planner(build_graph()), Planner(build_graph(), no_work: [])] {
    expect shown(planner, planner.needed_by(["all"]))
      == "layout (all), tokens (all) / printer (all), grammar (all) / tool (all), parser (all)"
        + " / app (all) / all (all)"
  }
}

test "what has no work is left out, and the other steps move up" {
  planner = Planner(build_graph(), no_work: nothing_to_run)
  plan = planner.needed_by(["all"])
  expect shown(planner, plan) == "parser (all), printer (all) / app (all), tool (all)"
  expect plan.unknown_keys.is_empty()
}

test "a key with no work can still be a cause" {
  planner = Planner(build_graph(), no_work: nothing_to_run)
  plan = planner.affected_by(["layout", "tokens"])
  expect shown(planner, plan) == "parser (tokens), printer (layout) / app (layout), tool (layout)"
  expect plan.unknown_keys.is_empty()
}

test "a plan with no work in it has no stages, and no unknown keys" {
  planner = Planner(build_graph(), no_work: nothing_to_run)
  for plan in [planner.needed_by(["grammar"]), planner.affected_by(["all"])] {
    expect plan.stages.is_empty() and plan.unknown_keys.is_empty()
  }
}

test "repeated and unknown keys in the list of no work are ignored" {
  planner = Planner(build_graph(), no_work: ["tokens", "ghost", "wraith", "tokens"])
  plan = planner.needed_by(["ghost", "all"])
  expect shown(planner, plan)
    == "grammar (all), layout (all) / parser (all), printer (all) / app (all), tool (all) / all (all)"
  expect plan.unknown_keys == ["ghost"]
}

test "in a graph with no nodes, every key is unknown, even one that's listed as having no work" {
  planner = Planner(scc.find(List<Text>(), _ => List<Text>()), no_work: ["a"])
  plan = planner.needed_by(["a", "b", "a"])
  expect plan.stages.is_empty() and plan.unknown_keys == ["a", "b"]
}

test "the list of no work holds keys and not nodes, and never hides a loop" {
  nodes: List<Text> = ["A", "B", "C", "D", "E"]
  graph = scc.find_by(
    nodes,
    node => node.lower_ascii(),
    node => match node {
      "A" => ["b", "e"]
      "B" => ["c", "d"]
      "C" => ["b"]
      "D" => ["d"]
      else => []
    },
  )

  planner = Planner(graph, no_work: ["A", "b", "c", "d", "e"])
  expect planner.graph.components.map(component => component.members)
    == [["A"], ["B", "C"], ["D"], ["E"]]
  expect shown(planner, planner.needed_by(["a"])) == "D (a) / B with C (a) / A (a)"
  expect holdups(planner) == [1, 1, 2, none]
}

test "a step still waits for the work behind a component that has none" {
  // The app only gets to the tokens by way of the parser and the grammar.
  planner = Planner(build_graph(), no_work: ["parser", "grammar", "printer", "layout"])
  expect shown(planner, planner.needed_by(["all"]))
    == "tool (all), tokens (all) / app (all) / all (all)"
  expect shown(planner, planner.affected_by(["tokens", "layout"]))
    == "tool (layout), tokens (tokens) / app (tokens) / all (tokens)"
}

test "units are compiled all at once, however deep their headers go" {
  units = List.filled_by(300, number => "unit {number}")
  var includes = Map<Text, List<Text>>(), files = List<Text>()
  includes["program"] = units
  for number, unit in units {
    includes[unit] = ["source {number}", "header {number}"]
    includes["header {number}"] = if number > 0 { ["header {number / 2}"] } else { [] }
    files.extend(includes[unit])
  }

  planner = Planner(scc.find(["program"], file => includes.get(file) else []), no_work: files)
  for plan in [planner.needed_by(["program"]), planner.affected_by(["header 0"])] {
    expect plan.stages.map(stage => stage.size) == [300, 1]
  }
}
