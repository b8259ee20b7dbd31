// Compares what holds each component up with the slow model.
import random
import scc { Planner }
import /src/model

test "every small graph's components are held up as the model says" {
  set_time_limit(120s)
  model.each_small_graph(check_holdups)
}

test "a sparse graph's components are held up as the model says" (seed: u64) {
  var rng = random.new(seed)
  check_holdups(model.mostly_acyclic(edit rng))
}

fn check_holdups(edges: [List<Size>]) {
  graph = scc.find(List.filled_by(edges.size, node => Size(node)), node => edges[node])
  planner = Planner(graph)
  on_loops = model.on_loops(edges)
  for id, component in graph.components {
    reached = on_loops.filter(node => model.leads_to(edges, component.members[0], node))
    expect planner.held_up_by(id) == reached.filter_map(node => graph.component_of(node)).min()
  }
}
