// Three uses of the package. A build tool explains circular imports, and two spreadsheets each do
// a different job:
//
// - `order_recalculation` only puts the cells in order, which needs just their components. Copy it
//   if you work through everything each time.
// - `Sheet` keeps the cells' values, and uses a `Planner` to recalculate just what an edit affects.
//   Copy it if you make small changes to a large graph.
//
// The package finds loops, and leaves what to do about them to you. The first spreadsheet hands a
// loop on as one piece of work, which suits a program that can solve its cells together. `Sheet`
// can only add cells up, so it shows a circular error. Unless you have such a solver, do the same.
import scc

fn main() {
  explain_circular_imports()
  order_recalculation(cells_to_order)

  var sheet = Sheet(cells_to_edit)
  sheet.set_amount("Rate", 9)  // This one is misspelled.
  sheet.set_amount("rate", 7)
}

fn imports_of(file: Text) -> List<Text> {
  match file {
    "app" => ["orders", "log"]
    "orders" => ["customers", "log"]
    "customers" => ["invoices"]
    "invoices" => ["orders"]
    else => []
  }
}

fn explain_circular_imports() {
  // The other files are found by following the imports.
  entry_points: List<Text> = ["app"]
  for component in scc.find(entry_points, imports_of).components {
    if component.cycle is some(cycle) {
      Console.print("circular import: {cycle.join(" -> ")} -> {cycle[0]}")
    }
  }
}

// A cell's value is its own amount, plus the values of the cells that it reads.
data Cell { name: Text, reads: List<Text> = [], amount: Int = 0 }

// The listed cells by name, and a blank one for each that's read but isn't listed.
fn with_blanks(listed: [Cell]) -> Map<Text, Cell> {
  var cells = Map.of(listed, cell => (cell.name, cell)), blanks = List<Text>()
  for _, cell in cells {
    blanks.append(cell.reads.filter(name => not cells.has(name)))
  }

  for name in blanks { cells[name] = Cell { name } }
  cells
}

// The nodes are names. A whole cell would be copied, with all that it reads, for each edge to it.
fn graph_of(cells: Map<Text, Cell>) -> scc.ComponentGraph<Text, Text> {
  scc.find(cells.keys(), name => cells[name].reads)
}

// The first spreadsheet, which only orders its cells.

const cells_to_order: List<Cell> = [
  Cell { name: "total", reads: ["price", "tax"] },
  Cell { name: "tax", reads: ["price"] },
  Cell { name: "price" },
  Cell { name: "bonus", reads: ["profit"] },
  Cell { name: "profit", reads: ["total", "bonus"] },
]

fn order_recalculation(cells: [Cell]) {
  graph = graph_of(with_blanks(cells))

  // A cell comes before those that it reads, so the work goes from the last to the first.
  for component in reverse graph.components {
    names = component.members.join(", ")
    action = if component.cycle is none { "calculate" } else { "solve together" }
    Console.print("{action}: {names}")
  }
}

// The second spreadsheet, which recalculates after an edit.

// An edit of the rate leaves the price alone, puts the tax and the fee in one stage, and reaches a
// loop that holds up the report. Shipping is blank.
const cells_to_edit: List<Cell> = [
  Cell { name: "profit", reads: ["total", "bonus"] },
  Cell { name: "bonus", reads: ["profit"] },
  Cell { name: "report", reads: ["profit"] },
  Cell { name: "total", reads: ["price", "tax", "fee", "shipping"] },
  Cell { name: "tax", reads: ["rate"] },
  Cell { name: "fee", reads: ["rate"], amount: 1 },
  Cell { name: "price", amount: 100 },
  Cell { name: "rate", amount: 5 },
]

// A cell that's held up by a loop has no value.
type Sheet { cells: Map<Text, Cell>, planner: scc.Planner<Text, Text>, values: Map<Text, Int> }

// The components are found once, and serve for every edit of an amount.
fn Sheet.new(listed: [Cell]) -> Sheet {
  cells = with_blanks(listed)
  planner = scc.Planner(graph_of(cells))
  var sheet = Sheet { cells, planner, values: Map() }
  for stage in sheet.planner.needed_by(sheet.cells.keys()).stages {
    for step in stage { sheet.calculate(step.id) }
  }

  sheet
}

// Recalculates just the cells that the edit affects, and prints them. A name that the sheet doesn't
// have is reported, and changes nothing.
fn Sheet.set_amount(edit self, name: Text, amount: Int) {
  if edit @cells.get(name) is some(cell) { cell.amount = amount }
  plan = @planner.affected_by([name])
  for key in plan.unknown_keys { Console.print("unknown cell: {key}") }
  for number, stage in plan.stages {
    for step in stage {
      @calculate(step.id)
      Console.print("stage {number + 1}, since {step.cause} changed: {@shown(step.id)}")
    }
  }
}

fn Sheet.calculate(edit self, id: Size) {
  if @planner.held_up_by(id) is not none { return }

  // With no loop, a component has one member.
  cell = @cells[@planner.graph.components[id].members[0]]
  @values[cell.name] = cell.amount + cell.reads.sum(name => @values[name])
}

fn Sheet.shown(self, id: Size) -> Text {
  components = @planner.graph.components
  names = components[id].members.join(", ")
  if @planner.held_up_by(id) is some(loop_id) {
    "{names} = circular error at {components[loop_id].members[0]}"
  } else {
    "{names} = {@values[names]}"
  }
}
