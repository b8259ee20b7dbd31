// What a user can ask of a result, once it has been found.
import scc { ComponentGraph }

// Its components, from id 0, are report, profit with bonus, total, tax, fee, price, rate and note.
fn sheet() -> ComponentGraph<Text, Text> {
  cells: List<Text> = ["report", "profit", "bonus", "total", "tax", "fee", "price", "rate", "note"]
  scc.find(cells, cell => match cell {
    "report" => ["profit", "fee"]
    "profit" => ["total", "bonus"]
    "bonus" => ["profit"]
    "total" => ["price", "tax"]
    "tax" => ["price", "rate"]
    "fee" => ["rate"]
    else => []
  })
}

// B and C each point to themselves.
fn letters() -> ComponentGraph<Text, Text> {
  nodes: List<Text> = ["A", "B", "C", "D"]
  scc.find_by(
    nodes,
    node => node.lower_ascii(),
    node => match node {
      "A" => ["c", "b"]
      "B" => ["b", "c"]
      "C" => ["c", "d"]
      else => []
    },
  )
}

fn holdups(graph: ComponentGraph<Text, Text>) -> List<Size?> {
  List.filled_by(graph.components.size, id => graph.held_up_by(id))
}

test "a loop holds up itself and what leads to it, and nothing that it leads to" {
  graph = sheet()
  expect graph.components.map(component => component.members.join(" with "))
    == ["report", "profit with bonus", "total", "tax", "fee", "price", "rate", "note"]
  expect holdups(graph) == [1, 1, none, none, none, none, none, none]
}

test "of several loops, the one with the lowest id holds a component up" {
  graph = letters()
  expect graph.components.map(component => component.members) == [["A"], ["B"], ["C"], ["D"]]
  expect holdups(graph) == [1, 1, 2, none]
}
