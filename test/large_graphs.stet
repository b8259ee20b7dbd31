// Runs graphs of a million nodes, in the shapes that would overflow the stack if anything recursed,
// or take hours if some step were quadratic.
import scc

const size = 1_000_000
const last = size - 1

data Totals { components: Int, links: Int = 0, nodes_on_loops: Int = 0 }

fn main() {
  check("a chain", Totals { components: size, links: last }, chain)
  check("a chain, backward", Totals { components: size, links: last }, backward_chain)
  check("a ring", Totals { components: 1, nodes_on_loops: size }, ring)
  check("a two-way ring", Totals { components: 1, nodes_on_loops: 2 }, two_way_ring)
  check("a hub with every edge twice", Totals { components: size, links: last }, hub)
  check("pairs", Totals { components: size / 2, links: size / 2 - 1, nodes_on_loops: size }, pairs)
}

fn chain(node: Int) -> List<Int> {
  if node < last { [node + 1] } else { [] }
}

fn backward_chain(node: Int) -> List<Int> {
  if node > 0 { [node - 1] } else { [] }
}

fn ring(node: Int) -> List<Int> { [(node + 1) % size] }
fn two_way_ring(node: Int) -> List<Int> { [(node + 1) % size, (node + last) % size] }

fn hub(node: Int) -> List<Int> {
  if node == 0 { List.filled_by(2 * last, edge => 1 + edge % last) } else { [] }
}

fn pairs(node: Int) -> List<Int> {
  partner = node ^ 1
  if node >= 2 { [node - 2, partner] } else { [partner] }
}

fn check(shape: Str, expected: Totals, successors: fn(Int) -> List<Int>) {
  nodes = List.filled_by(size, node => Int(node))
  start = Clock.monotonic()
  components = scc.find(nodes, successors).components
  Console.print("{shape}: {(Clock.monotonic() - start).ms()} ms")

  found = Totals {
    components: components.size,
    links: components.sum(component => component.successors.size),
    nodes_on_loops: components.sum(component => component.cycle?.size else 0),
  }

  if found != expected { panic("{shape} has {found}, and should have {expected}") }
}
