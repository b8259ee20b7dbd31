import random
import sim
import system { FakeLog, FakeStdout }
import /src/model
import /test/shapes { Sample, Shape }

// Nothing lists discount.
const with_blank: List<Cell> = [
  Cell { name: "total", reads: ["price", "discount"] },
  Cell { name: "price", amount: 100 },
]

test "the demo explains the circular import, and calculates each cell after those that it reads" {
  var stdout = FakeStdout.new()
  with Console = edit stdout, Log = FakeLog.new() { main() }
  expect stdout.out.utf8_lossy().lines() == [
    "circular import: orders -> customers -> invoices -> orders",
    "calculate: price",
    "calculate: tax",
    "calculate: total",
    "solve together: bonus, profit",
    "unknown cell: Rate",
    "stage 1, since rate changed: rate = 7",
    "stage 2, since rate changed: tax = 7",
    "stage 2, since rate changed: fee = 8",
    "stage 3, since rate changed: total = 115",
    "stage 4, since rate changed: profit, bonus = circular error at profit",
    "stage 5, since rate changed: report = circular error at profit",
  ]
}

test "a blank cell is calculated before the cell that reads it" {
  lines = printed_order(with_blank)
  expect lines[..2].sorted() == ["calculate: discount", "calculate: price"]
  expect lines[2..] == ["calculate: total"]
}

test "a blank cell counts as 0, and can be edited" {
  var sheet = Sheet(with_blank)
  expect sheet.values["total"] == 100
  expect sheet.printed_edit("discount", 5) == [
    "stage 1, since discount changed: discount = 5",
    "stage 2, since discount changed: total = 105",
  ]
}

test "a cell that reads itself is a loop, and one that's read twice counts twice" {
  cells = [
    Cell { name: "sum", reads: ["sum", "a"] },
    Cell { name: "twice", reads: ["a", "a"] },
    Cell { name: "a", amount: 1 },
  ]

  expect printed_order(cells) == ["calculate: a", "calculate: twice", "solve together: sum"]
  var sheet = Sheet(cells)
  expect sheet.printed_edit("a", 4) == [
    "stage 1, since a changed: a = 4",
    "stage 2, since a changed: sum = circular error at sum",
    "stage 2, since a changed: twice = 8",
  ]
}

test "an edit of a misspelled name is reported, and changes nothing" {
  var sheet = Sheet(with_blank)
  _ = sheet.printed_edit("discount", 5)
  expect sheet.printed_edit("Price", 7) == ["unknown cell: Price"]
  expect sheet.values["price"] == 100 and sheet.values["total"] == 105
}

test "after any edits, a sheet has the values that a new one would" (seed: u64) {
  var rng = random.new(seed)
  edges = model.mostly_acyclic(edit rng)
  var cells = List.filled_by(edges.size, node => {
    Cell { name: "A{node}", reads: edges[node].map(target => "A{target}"), amount: node }
  })

  var sheet = Sheet(cells)
  for _ in 0..5 {
    edit cell = cells[rng.below(cells.size)]
    cell.amount = rng.below(1000)
    with Console = FakeStdout.new() { sheet.set_amount(cell.name, cell.amount) }
    expect sheet.values == Sheet(cells).values
  }
}

test "whichever cells are blank, each is ordered once, and never before one that it reads" (
  seed: u64,
) {
  var rng = random.new(seed)
  sparse = SparseSheet.draw(edit rng)
  lines = printed_order(sparse.cells())
  var line_of = Map<Text, Int>()
  for at, line in lines {
    for name in (line.cut_text(": ").1 else "").split_text(", ") {
      expect not line_of.has(name)
      line_of[name] = at
    }
  }

  expect line_of.keys().sorted() == sparse.known().map(node => "A{node}").sorted()
  for cell in sparse.cells() {
    expect cell.reads.all(name => line_of[name] <= line_of[cell.name])
  }
}

test "whichever cells are blank, an edit of any name does what the model says" (seed: u64) {
  var rng = random.new(seed)
  var sparse = SparseSheet.draw(edit rng)
  var sheet = Sheet(sparse.cells())
  expect sheet.values == sparse.values()
  for _ in 0..8 {
    node = Size(rng.below(sparse.edges.size + 2))
    amount = rng.below(1000)
    before = sheet.cells
    lines = sheet.printed_edit("A{node}", amount)
    if sparse.known().has(node) {
      sparse.amounts[node] = amount
      expect not lines.is_empty() and lines.all(line => line.starts_with("stage "))
    } else {
      expect lines == ["unknown cell: A{node}"] and sheet.cells == before
    }

    expect sheet.values == sparse.values()
  }
}

test "an edit asks for the same memory, however many cells it leaves alone" {
  expect bytes_to_edit(1600) == bytes_to_edit(100)
}

test "a total that every row reads isn't paid for again in each row" {
  // The sheet is 16 times as large, and a list that doubles may have twice the room that it needs.
  expect bytes_to_order(shares_of_total(1600)) <= 2 * 16 * bytes_to_order(shares_of_total(100))
}

test "the memory that's asked for grows in step with a sheet of any shape" {
  shape = each(Shape.all)
  small = bytes_to_order(sheet_of(shape, 30 * 30))
  large = bytes_to_order(sheet_of(shape, 120 * 120))
  expect large <= 2 * 16 * small
}

fn printed_order(cells: [Cell]) -> List<Text> {
  var stdout = FakeStdout.new()
  with Console = edit stdout { order_recalculation(cells) }
  stdout.out.utf8_lossy().lines().map(line => "{line}")
}

fn Sheet.printed_edit(edit self, name: Text, amount: Int) -> List<Text> {
  var stdout = FakeStdout.new()
  with Console = edit stdout { @set_amount(name, amount) }
  stdout.out.utf8_lossy().lines().map(line => "{line}")
}

// A slow model of a sheet that leaves some of its cells out. Those have no edges, and start at 0.
type SparseSheet { edges: List<List<Size>>, listed: List<Size>, amounts: List<Int> }

fn SparseSheet.draw(edit rng: random.Rng) -> SparseSheet {
  var edges = model.mostly_acyclic(edit rng), listed = List<Size>()
  var amounts = List.filled(edges.size, 0)
  for node in 0..edges.size {
    if rng.below(3) == 0 {
      edges[node].clear()
    } else {
      listed.push(node)
      amounts[node] = rng.below(1000)
    }
  }

  SparseSheet { edges, listed, amounts }
}

fn SparseSheet.cells(self) -> List<Cell> {
  @listed.map(node => {
    Cell { name: "A{node}", reads: @edges[node].map(target => "A{target}"), amount: @amounts[node] }
  })
}

// The cells that are listed or read.
fn SparseSheet.known(self) -> List<Size> { Set.of(@listed + @edges.flat_map(row => row)).keys() }

fn SparseSheet.values(self) -> Map<Text, Int> {
  on_loops = model.on_loops(@edges)
  clear = @known().filter(node => not on_loops.any(other => model.leads_to(@edges, node, other)))
  Map.of(clear, node => ("A{node}", @value(node)))
}

fn SparseSheet.value(self, node: Size) -> Int {
  @amounts[node] + @edges[node].sum(target => @value(target))
}

fn bytes_to_edit(rows: Size) -> Int {
  var sheet = Sheet(shares_of_total(rows))
  with Console = FakeStdout.new() { sim.bytes_allocated(() => sheet.set_amount("B7", 1)) }
}

// A column of amounts, their total, and each amount's share of that total.
fn shares_of_total(rows: Size) -> List<Cell> {
  var cells: List<Cell> = [Cell { name: "total", reads: List.filled_by(rows, row => "A{row}") }]
  for row in 0..rows {
    cells.push(Cell { name: "A{row}" })
    cells.push(Cell { name: "B{row}", reads: ["A{row}", "total"] })
  }

  cells
}

fn sheet_of(shape: Shape, size: Size) -> List<Cell> {
  sample = Sample { shape, listing: :every_node, size }
  List.filled_by(sample.node_count(), node => {
    Cell { name: "A{node}", reads: sample.successors(node).map(target => "A{target}") }
  })
}

fn bytes_to_order(cells: [Cell]) -> Int {
  with Console = FakeStdout.new() { sim.bytes_allocated(() => order_recalculation(cells)) }
}
