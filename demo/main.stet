// Two uses of the package: a build tool explains circular imports, and a spreadsheet orders its
// recalculation.
import scc

fn main() {
  explain_circular_imports()
  order_recalculation([
    Cell { name: "total", reads: ["price", "tax"] },
    Cell { name: "tax", reads: ["price"] },
    Cell { name: "price" },
    Cell { name: "bonus", reads: ["profit"] },
    Cell { name: "profit", reads: ["total", "bonus"] },
  ])
}

fn imports_of(file: Text) -> List<Text> {
  match file {
    "app" => ["orders", "log"]
    "orders" => ["customers", "log"]
    "customers" => ["invoices"]
    "invoices" => ["orders"]
    else => []
  }
}

fn explain_circular_imports() {
  // The other files are found by following the imports.
  entry_points: List<Text> = ["app"]
  for component in scc.find(entry_points, imports_of).components {
    if component.cycle is some(cycle) {
      Console.print("circular import: {cycle.join(" -> ")} -> {cycle[0]}")
    }
  }
}

data Cell { name: Text, reads: List<Text> = [] }

fn order_recalculation(cells: [Cell]) {
  sheet = Map.of(cells, cell => (cell.name, cell))

  // The nodes are names. A whole cell would be copied, with all that it reads, for each edge to it.
  graph = scc.find(sheet.keys(), name => sheet[name].reads)

  // A cell comes before those that it reads, so the work goes from the last to the first.
  for component in reverse graph.components {
    names = component.members.join(", ")
    action = if component.cycle is none { "calculate" } else { "solve together" }
    Console.print("{action}: {names}")
  }
}
