// Compares plans with the slow model, for planners with a list of no work and without.
import random
import scc { ComponentGraph, Plan, Planner }
import /src/model

test "every small graph is planned as the model says" {
  set_time_limit(120s)
  model.each_small_graph(edges => check_both_kinds(edges, [2, 4, 0, 2, 3]))
}

test "a sparse graph is planned as the model says" (seed: u64) {
  var rng = random.new(seed)
  edges = model.mostly_acyclic(edit rng)
  check_both_kinds(edges, List.filled_by(rng.below(7), _ => Size(rng.below(edges.size + 3))))
}

test "every small graph leaves out what has no work, as the model says" {
  set_time_limit(120s)

  // The lists have one, two, three and all four of the nodes. There's no node 4.
  no_work: List<Size> = [1, 2, 4, 1, 3, 0]
  size = each(1, 4, 5, 6)
  model.each_small_graph(edges => check_leaving_out(edges, no_work[..size], [2, 4, 0, 2, 3]))
}

test "a sparse graph leaves out what has no work, as the model says" (seed: u64) {
  var rng = random.new(seed)
  edges = model.mostly_acyclic(edit rng)
  no_work = List.filled_by(rng.below(24), _ => Size(rng.below(edges.size + 3)))
  keys = List.filled_by(rng.below(7), _ => Size(rng.below(edges.size + 3)))
  check_leaving_out(edges, no_work, keys)
}

// Some of the keys may be beyond the graph.
fn check_both_kinds(edges: [List<Size>], keys: [Size]) {
  graph = scc.find(List.filled_by(edges.size, node => Size(node)), node => edges[node])
  planner = Planner(graph)
  check_plan(graph, keys, planner.needed_by(keys), (key, node) => model.leads_to(edges, key, node))
  check_plan(
    graph,
    keys,
    planner.affected_by(keys),
    (key, node) => model.leads_to(edges, node, key),
  )
}

fn check_plan(
  graph: ComponentGraph<Size, Size>,
  keys: [Size],
  plan: Plan<Size>,
  brings: fn(Size, Size) -> Bool,
) {
  known = keys.filter(key => graph.component_of(key) is not none)
  var causes = Map<Size, Size>(), unknown = List<Size>()
  for id, component in graph.components {
    if known.first_where(key => brings(key, component.members[0])) is some(key) { causes[id] = key }
  }

  for key in keys {
    if not known.has(key) { unknown.push_unique(key) }
  }

  links = graph.components.map(component => component.successors)
  expect plan.stages.map(stage => stage.map(step => step.id)) == model.stages(links, causes.keys())
  expect plan.stages.all(stage => stage.all(step => step.cause.value == causes[step.id]))
  expect plan.unknown_keys == unknown
}

// Compares each plan with the one that's made with no list.
fn check_leaving_out(edges: [List<Size>], no_work: [Size], keys: [Size]) {
  graph = scc.find(List.filled_by(edges.size, node => Size(node)), node => edges[node])
  plain = Planner(graph)
  planner = Planner(graph, no_work)
  expect planner.graph.components == graph.components
  for id in 0..graph.components.size { expect planner.held_up_by(id) == plain.held_up_by(id) }

  waits_for = model.with_shortcuts(graph.components.map(component => component.successors))
  for (plan, whole) in [
    (planner.needed_by(keys), plain.needed_by(keys)),
    (planner.affected_by(keys), plain.affected_by(keys)),
  ] {
    kept = whole.stages.flat_map(stage => stage).filter(step => {
      component = graph.components[step.id]
      component.cycle is not none or not no_work.has(component.members[0])
    })

    stages = model.stages(waits_for, kept.map(step => step.id))
    expect plan.stages.map(stage => stage.map(step => step.id)) == stages
    expect plan.stages.all(stage => stage.all(step => kept.has(step)))
    expect plan.unknown_keys == whole.unknown_keys
  }
}
