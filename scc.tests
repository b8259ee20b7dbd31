import graph as reference
import random
import ./src/model { Ending, Search, Sketch }

test "any choice of first nodes gives the components that they reach" (
  sketch: Sketch,
  picks: List<u8>,
) {
  edges = sketch.edges()
  listed = picks.map(pick => Size(Int(pick) % edges.size))
  graph = find_by(listed, node => "node {node}", node => edges[node])
  for node in 0..edges.size {
    found = graph.component_of("node {node}")
    expect (found is not none)
      == listed.any(start => model.distance(edges, start, node) is not none)
    id = found else continue
    component = graph.components[id]
    for other in 0..edges.size {
      times = component.members.count(member => member == other)
      expect times == Int(model.reach_each_other(edges, node, other))
    }

    cycle = component.cycle else continue
    for at, from in cycle { expect edges[from].has(cycle[(at + 1) % cycle.size]) }
  }
}

test "every small graph is met in the model's order, from one entry point or two" {
  set_time_limit(120s)
  model.each_small_graph(edges => {
    if edges.size == 4 {
      check_against_model(edges, [2], [0, 1, 2, 3])
      check_against_model(edges, [3, 1], [0, 1, 2, 0])
    }
  })
}

test "a sparse graph whose nodes may share keys is met in the model's order" (seed: u64) {
  var rng = random.new(seed)
  edges = List.filled_by(24, _ => List.filled_by(rng.below(4), _ => Size(rng.below(24))))
  listed = List.filled_by(rng.below(4), _ => Size(rng.below(24)))
  key_count = 12 + rng.below(13)
  check_against_model(edges, listed, List.filled_by(24, node => node % key_count))
}

// Checks all that `find_by` returns, and its calls of `successors`, in the order that's promised.
fn check_against_model(edges: [List<Size>], listed: [Size], keys: [Int]) {
  var asked = List<Size>()
  graph = find_by(
    listed,
    node => keys[node],
    node => {
      asked.push(node)
      edges[node]
    },
  )

  met = model.breadth_first(edges, listed, keys)
  expect asked == met
  expect graph.components.sum(component => component.members.size) == met.size
  for key in keys {
    expect (graph.component_of(key) is not none) == met.any(node => keys[node] == key)
  }

  // Here each edge leads to the node that stands for its target.
  merged = edges.map(targets => {
    targets.filter_map(target => met.first_where(node => keys[node] == keys[target]))
  })

  for id, component in graph.components {
    first = component.members[0]
    expect component.members == met.filter(node => model.reach_each_other(merged, first, node))
    expect component.members.all(member => graph.component_of(keys[member]) == id)

    targets = component.members.flat_map(member => merged[member])
    linked = targets.filter_map(target => graph.component_of(keys[target]))
    expect component.successors == Set.of(linked).keys().filter(other => other != id)
    expect component.successors.all(other => other > id)

    way_back = merged[first].filter_map(next => model.distance(merged, next, first)).min()
    expect component.cycle?.size == way_back.map(length => length + 1)
    cycle = component.cycle else continue
    expect cycle[0] == first
    for at, from in cycle { expect merged[from].has(cycle[(at + 1) % cycle.size]) }
  }
}

data Unreadable { node: Size }

test "with any limit, a search asks and ends as the model says" (seed: u64) {
  var rng = random.new(seed)
  edges = List.filled_by(24, _ => List.filled_by(rng.below(4), _ => Size(rng.below(24))))
  listed = List.filled_by(rng.below(6), _ => Size(rng.below(24)))
  unreadable = List.filled_by(rng.below(3), _ => Size(rng.below(24)))
  key_count = 12 + rng.below(13)
  keys = List.filled_by(24, node => node % key_count)
  whole = find_by(listed, node => keys[node], node => edges[node])
  for limit in 0..=25 {
    var asked = List<Size>()
    ending: Ending = {
      graph = find_by_limited(
        listed,
        node => keys[node],
        node => {
          asked.push(node)
          if unreadable.has(node) { fail Unreadable { node } }
          edges[node]
        },
        limit,
      )

      expect graph.components == whole.components
      expect keys.all(key => graph.component_of(key) == whole.component_of(key))
      :found
    } catch problem {
      match problem {
        TooManyNodes(refusal) => :refused(refusal.node)
        Unreadable(own) => :unreadable(own.node)
      }
    }

    expect Search { asked, ending } == model.limited_search(edges, listed, keys, unreadable, limit)
  }
}

test "larger graphs have the components that the graph library finds" (seed: u64) {
  var rng = random.new(seed)
  nodes = List.filled_by(200, node => Int(node))
  edges = nodes.map(_ => List.filled_by(rng.below(4), _ => Int(rng.below(nodes.size))))
  pairs = nodes.flat_map(from => edges[from].map(to => (from, to)))
  expected = reference.strongly_connected_components(nodes, pairs).map(group => group.sorted())
  found = find(nodes, node => edges[node]).components.map(component => component.members)
  expect found.sorted() == expected.sorted()
}

test "every small graph's components are held up as the model says" {
  set_time_limit(120s)
  model.each_small_graph(check_holdups)
}

test "a sparse graph's components are held up as the model says" (seed: u64) {
  var rng = random.new(seed)
  check_holdups(model.mostly_acyclic(edit rng))
}

fn check_holdups(edges: [List<Size>]) {
  nodes = List.filled_by(edges.size, node => Size(node))
  graph = find(nodes, node => edges[node])
  planner = Planner(graph)
  on_loops = nodes.filter(node => edges[node].any(next => model.leads_to(edges, next, node)))
  for id, component in graph.components {
    reached = on_loops.filter(node => model.leads_to(edges, component.members[0], node))
    expect planner.held_up_by(id) == reached.filter_map(node => graph.component_of(node)).min()
  }
}

test "every small graph is planned as the model says" {
  set_time_limit(120s)
  model.each_small_graph(edges => check_plans(edges, [2, 4, 0, 2, 3]))
}

test "a sparse graph is planned as the model says" (seed: u64) {
  var rng = random.new(seed)
  edges = model.mostly_acyclic(edit rng)
  check_plans(edges, List.filled_by(rng.below(7), _ => Size(rng.below(edges.size + 3))))
}

// Some of the keys may be beyond the graph.
fn check_plans(edges: [List<Size>], keys: [Size]) {
  graph = find(List.filled_by(edges.size, node => Size(node)), node => edges[node])
  planner = Planner(graph)
  check_plan(graph, keys, planner.needed_by(keys), (key, node) => model.leads_to(edges, key, node))
  check_plan(
    graph,
    keys,
    planner.affected_by(keys),
    (key, node) => model.leads_to(edges, node, key),
  )
}

fn check_plan(
  graph: ComponentGraph<Size, Size>,
  keys: [Size],
  plan: Plan<Size>,
  brings: fn(Size, Size) -> Bool,
) {
  known = keys.filter(key => graph.component_of(key) is not none)
  var causes = Map<Size, Size>(), unknown = List<Size>()
  for id, component in graph.components {
    if known.first_where(key => brings(key, component.members[0])) is some(key) { causes[id] = key }
  }

  for key in keys {
    if not known.has(key) { unknown.push_unique(key) }
  }

  links = graph.components.map(component => component.successors)
  expect plan.stages.map(stage => stage.map(step => step.id)) == model.stages(links, causes.keys())
  expect plan.stages.all(stage => stage.all(step => step.cause.value == causes[step.id]))
  expect plan.unknown_keys == unknown
}

test "every small graph leaves out what has no work, as the model says" {
  set_time_limit(120s)

  // The lists have one, two, three and all four of the nodes. There's no node 4.
  no_work: List<Size> = [1, 2, 4, 1, 3, 0]
  size = each(1, 4, 5, 6)
  model.each_small_graph(edges => check_leaving_out(edges, no_work[..size], [2, 4, 0, 2, 3]))
}

test "a sparse graph leaves out what has no work, as the model says" (seed: u64) {
  var rng = random.new(seed)
  edges = model.mostly_acyclic(edit rng)
  no_work = List.filled_by(rng.below(24), _ => Size(rng.below(edges.size + 3)))
  keys = List.filled_by(rng.below(7), _ => Size(rng.below(edges.size + 3)))
  check_leaving_out(edges, no_work, keys)
}

// Compares each plan with the one that's made with no list.
fn check_leaving_out(edges: [List<Size>], no_work: [Size], keys: [Size]) {
  graph = find(List.filled_by(edges.size, node => Size(node)), node => edges[node])
  plain = Planner(graph)
  planner = Planner(graph, no_work)
  expect planner.graph.components == graph.components
  for id in 0..graph.components.size { expect planner.held_up_by(id) == plain.held_up_by(id) }

  waits_for = model.with_shortcuts(graph.components.map(component => component.successors))
  for (plan, whole) in [
    (planner.needed_by(keys), plain.needed_by(keys)),
    (planner.affected_by(keys), plain.affected_by(keys)),
  ] {
    kept = whole.stages.flat_map(stage => stage).filter(step => {
      component = graph.components[step.id]
      component.cycle is not none or not no_work.has(component.members[0])
    })

    stages = model.stages(waits_for, kept.map(step => step.id))
    expect plan.stages.map(stage => stage.map(step => step.id)) == stages
    expect plan.stages.all(stage => stage.all(step => kept.has(step)))
    expect plan.unknown_keys == whole.unknown_keys
  }
}
