// Makes small plans in graphs of a million nodes, and plans that cover all of such a graph.
import scc { Planner }
import ./shapes { Shape, nodes_by_stage }
import ./timing { cpu_time }

const million = 1_000_000
const plan_count = 10_000

fn main() {
  // Node 0 is a total that reads a million amounts.
  check_small_plans(
    "affected",
    node => if node == 0 { List.filled_by(million, at => at + 1) } else { [] },
    (planner, amount) => nodes_by_stage(planner.graph, planner.affected_by([amount]))
      == [[amount], [0]],
  )

  // Node 0 is a rate that a million cells read.
  check_small_plans(
    "needed",
    node => if node == 0 { [] } else { [0] },
    (planner, cell) => nodes_by_stage(planner.graph, planner.needed_by([cell])) == [[0], [cell]],
  )

  check_chain()
  for shape in Shape.all {
    timing.check_growth(shape, :every_node, sample => sample.check_whole_plans())
  }
}

// Many plans, for different nodes, have to take less time together than finding the components did.
fn check_small_plans(
  kind: Str,
  successors: fn(Int) -> List<Int>,
  plans_rightly: fn(Planner<Int, Int>, Int) -> Bool,
) {
  nodes = List.filled_by(million + 1, node => Int(node))
  var graph = scc.find(List<Int>(), successors)
  finding = cpu_time(() => { graph = scc.find(nodes, successors) })
  planner = Planner(graph)
  planning = cpu_time(() => {
    for node in 1..=million by million / plan_count {
      if not plans_rightly(planner, node) { panic("the {kind} plan for {node} is wrong") }
    }
  })

  Console.print("{kind}: {plan_count} plans in {planning.ms()} ms, found in {finding.ms()} ms")
  if planning >= finding { panic("small plans were too slow") }
}

fn check_chain() {
  last = million - 1
  planner = Planner(shapes.chain(million).graph())
  expected: List<List<Int>> = List.filled_by(million, stage => [last - stage])
  for plan in [planner.affected_by([last]), planner.needed_by([0])] {
    if nodes_by_stage(planner.graph, plan) != expected {
      panic("a chain should have one stage for each node")
    }
  }
}
