// How much memory searches and plans ask for. Counting bytes gives the same answer on every run, as
// the timing in test/ can't.
import scc
import sim
import /test/shapes { Listing, Sample, Shape }

test "the memory that's asked for grows in step with the graph" {
  shape = each(Shape.all)
  listing = each(Listing.all)
  small = sim.bytes_allocated(() => Sample { shape, listing, size: 30 * 30 }.check())
  large = sim.bytes_allocated(() => Sample { shape, listing, size: 120 * 120 }.check())

  // The graph is 16 times as large, and a list that doubles may have twice the room that it needs.
  expect large <= 2 * 16 * small
}

test "the memory that's asked for grows in step with a plan of the whole graph" {
  shape = each(Shape.all)
  listing = Listing.every_node
  small = sim.bytes_allocated(() => Sample { shape, listing, size: 30 * 30 }.check_whole_plans())
  large = sim.bytes_allocated(() => Sample { shape, listing, size: 120 * 120 }.check_whole_plans())
  expect large <= 2 * 16 * small
}

test "a small plan asks for the same memory, however much of the graph it leaves out" {
  shape = each(Shape.chain, Shape.hub, Shape.dense_order)
  has_list = each(false, true)
  expect bytes_for_small_plans(shape, 120 * 120, has_list)
    == bytes_for_small_plans(shape, 30 * 30, has_list)
}

// In these shapes, node 1 affects one other node, and the last but one needs at most one other.
// With a list, the odd nodes have no work.
fn bytes_for_small_plans(shape: Shape, size: Size, has_list: Bool) -> Int {
  sample = Sample { shape, listing: :every_node, size }
  no_work = sample.listed().filter(node => has_list and node % 2 == 1)
  planner = scc.Planner(sample.graph(), no_work)
  sim.bytes_allocated(() => {
    _ = planner.affected_by([1])
    _ = planner.needed_by([sample.node_count() - 2])
  })
}

test "a large key isn't copied for each component that it causes" {
  large_key = "x".repeat(100_000)
  graph = scc.find_by(
    [0],
    node => if node == 0 { large_key } else { "{node}" },
    node => [min(node + 1, 99)],
  )

  planner = scc.Planner(graph)
  keys: List<Text> = [large_key]
  expect planner.needed_by(keys).stages.size == 100
  expect sim.bytes_allocated(() => { _ = planner.needed_by(keys) }) < 2 * large_key.size
}
