// Leaves out what has no work, in graphs of a million nodes.
import scc { ComponentGraph, Plan, Planner }
import ./shapes { nodes_by_stage }
import ./timing { cpu_time }

const million = 1_000_000
const last = million - 1

// With a list, a plan takes about as long as it does with none. This leaves room for noise.
const allowed_slowdown = 4

fn main() {
  check_chain()
  check_group()
}

// Only the first node has work.
fn check_chain() {
  graph = shapes.chain(million).graph()
  no_work = List.filled_by(last, at => at + 1)
  affected = timed_plan("chain, affected", graph, no_work, planner => planner.affected_by([last]))
  needed = timed_plan("chain, needed", graph, no_work, planner => planner.needed_by([0]))
  if steps(affected) != [[(0, last)]] or steps(needed) != [[(0, 0)]] {
    panic("a chain's plan should have just its first node")
  }
}

// Half of the nodes depend on a group with no work, which names the other half. Linking the two
// halves directly would be quadratic.
fn check_group() {
  group = million / 2
  users = List.filled_by(group, node => Int(node))
  parts = List.filled_by(group, at => group + 1 + at)
  graph = scc.find(users, node => if node < group {
    [group]
  } else if node == group {
    copy parts
  } else {
    []
  })

  affected = timed_plan("group, affected", graph, [group], planner => planner.affected_by(parts))
  needed = timed_plan("group, needed", graph, [group], planner => planner.needed_by(users))
  expected: List<List<Int>> = [parts, users]
  for plan in [affected, needed] {
    if nodes_by_stage(graph, plan) != expected {
      panic("all of a group's parts should come before its users")
    }
  }
}

// Returns the plan that's made with the list, unless it took much longer than the one with none.
fn timed_plan(
  name: Str,
  graph: ComponentGraph<Int, Int>,
  no_work: [Int],
  ask: fn(Planner<Int, Int>) -> Plan<Int>,
) -> Plan<Int> {
  plain = Planner(graph)
  planner = Planner(graph, no_work)
  var plan = planner.needed_by([])
  with_none = cpu_time(() => { _ = ask(plain) })
  with_list = cpu_time(() => { plan = ask(planner) })
  Console.print("{name}: {with_list.ms()} ms, or {with_none.ms()} ms with no list")
  if with_list > with_none * allowed_slowdown { panic("the list made a plan too slow") }
  plan
}

// The id and the cause of each step, by stage.
fn steps(plan: Plan<Int>) -> List<List<(Int, Int)>> {
  plan.stages.map(stage => stage.map(step => (Int(step.id), step.cause.value)))
}
