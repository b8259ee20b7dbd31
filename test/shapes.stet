// Graphs that can be made at any size, for the tests of linear work. Each has about `size` nodes,
// or if it's dense, about `size` edges. A chain can have any size, but the square of a multiple of
// 30 suits every shape.
import scc { ComponentGraph, Plan }

pub type Shape =
  | chain
  | backward_chain
  | ring
  | two_way_ring
  | hub          // One node has two edges to each of the others.
  | star         // A hub whose spokes all point back to it.
  | wheel        // A hub whose spokes all lead back to it, by way of one more node.
  | pairs        // Each pair points to the one before.
  | triangles    // Each triangle points to the next.
  | rings        // A chain of rings, with as many rings as each has nodes.
  | dense_ring   // A ring of layers. Each node points to all those in the next layer.
  | dense_order  // Each node points to all the later ones.

// Whether every node is listed, or just one that leads to all the others.
pub type Listing = every_node | entry_point

pub data Sample { shape: Shape, listing: Listing, size: Size }

data Totals { components: Int, members: Int, links: Int = 0, nodes_on_loops: Int = 0 }

const layer_width = 30

// Each node from 0 points to the next, and only the first is listed.
pub fn chain(size: Size) -> Sample { Sample { shape: :chain, listing: :entry_point, size } }

pub fn Sample.graph(self) -> ComponentGraph<Int, Int> {
  scc.find(@listed(), node => @successors(node))
}

// The nodes in each stage.
pub fn nodes_by_stage(graph: ComponentGraph<Int, Int>, plan: Plan<Int>) -> List<List<Int>> {
  plan.stages.map(stage => stage.flat_map(step => graph.components[step.id].members))
}

// Finds the components, and panics unless their totals are right.
pub fn Sample.check(self) {
  components = @graph().components
  found = Totals {
    components: components.size,
    members: components.sum(component => component.members.size),
    links: components.sum(component => component.successors.size),
    nodes_on_loops: components.sum(component => component.cycle?.size else 0),
  }

  if found != @expected() { panic("{self} has {found}, and should have {@expected()}") }
}

// Plans the whole graph in both ways, with every node as a key, and asks what holds each component
// up. Panics unless the totals are right.
pub fn Sample.check_whole_plans(self) {
  planner = scc.Planner(@graph())
  keys = span(0, @node_count())
  expected = @expected()
  stage_count = if @shape is :hub { 2 } else { expected.components }
  for plan in [planner.affected_by(keys), planner.needed_by(keys)] {
    steps = plan.stages.sum(stage => stage.size)
    if steps != expected.components or plan.stages.size != stage_count {
      panic("{self} has a plan of {steps} steps in {plan.stages.size} stages")
    }
  }

  // In these shapes, either every component is cyclic or none is.
  for id in 0..planner.graph.components.size {
    if planner.held_up_by(id) != (if expected.nodes_on_loops > 0 { id } else { none }) {
      panic("in {self}, component {id} is held up by the wrong loop")
    }
  }
}

pub fn Sample.node_count(self) -> Int {
  match @shape {
    :dense_ring => @size / layer_width
    :dense_order => @size.isqrt()
    else => @size
  }
}

pub fn Sample.listed(self) -> List<Int> {
  match @listing {
    :every_node => span(0, @node_count())
    :entry_point => [if @shape is :backward_chain | :pairs { @size - 1 } else { 0 }]
  }
}

pub fn Sample.successors(self, node: Int) -> List<Int> {
  last = @size - 1
  match @shape {
    :chain => if node < last { [node + 1] } else { [] }
    :backward_chain => if node > 0 { [node - 1] } else { [] }
    :ring => [(node + 1) % @size]
    :two_way_ring => [(node + 1) % @size, (node + last) % @size]
    :hub => if node == 0 { span(1, @size) + span(1, @size) } else { [] }
    :star => if node == 0 { span(1, @size) } else { [0] }
    :wheel => if node == 0 { span(1, last) } else if node < last { [last] } else { [0] }
    :pairs => if node >= 2 { [node - 2, node ^ 1] } else { [node ^ 1] }
    :triangles => @in_chain_of_rings(node, 3)
    :rings => @in_chain_of_rings(node, @size.isqrt())
    :dense_ring => {
      next_layer = (node - node % layer_width + layer_width) % @node_count()
      span(next_layer, next_layer + layer_width)
    }
    :dense_order => span(node + 1, @node_count())
  }
}

// A node points to the next in its own ring, and to its counterpart in the next ring.
fn Sample.in_chain_of_rings(self, node: Int, ring_size: Int) -> List<Int> {
  next = node - node % ring_size + (node + 1) % ring_size
  if node + ring_size < @size { [next, node + ring_size] } else { [next] }
}

fn Sample.expected(self) -> Totals {
  members = @node_count()
  match @shape {
    :chain | :backward_chain | :hub => Totals { components: members, members, links: members - 1 }
    :ring => Totals { components: 1, members, nodes_on_loops: members }
    :two_way_ring | :star => Totals { components: 1, members, nodes_on_loops: 2 }
    :wheel => Totals { components: 1, members, nodes_on_loops: 3 }
    :pairs => totals_of_rings(members, 2)
    :triangles => totals_of_rings(members, 3)
    :rings => totals_of_rings(members, members.isqrt())
    :dense_ring => Totals { components: 1, members, nodes_on_loops: members / layer_width }
    :dense_order => Totals { components: members, members, links: members * (members - 1) / 2 }
  }
}

fn totals_of_rings(members: Int, ring_size: Int) -> Totals {
  components = members / ring_size
  Totals { components, members, links: components - 1, nodes_on_loops: members }
}

fn span(start: Int, end: Int) -> List<Int> { List.filled_by(end - start, at => start + at) }
