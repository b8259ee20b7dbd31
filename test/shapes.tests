import sim

// Counting bytes gives the same answer on every run, as the timing in large_graphs.stet can't.
test "the memory that's asked for grows in step with the graph" {
  shape = each(Shape.all)
  listing = each(Listing.all)
  small = sim.bytes_allocated(() => Sample { shape, listing, size: 30 * 30 }.check())
  large = sim.bytes_allocated(() => Sample { shape, listing, size: 120 * 120 }.check())

  // The graph is 16 times as large, and a list that doubles may have twice the room that it needs.
  expect large <= 2 * 16 * small
}
