// Runs a chain of a million nodes with a limit that just fits it, and with one that just doesn't.
import scc
import ./shapes

const size = 1_000_000

fn outcome(limit: scc.NodeLimit) -> Text {
  chain = shapes.chain(size)
  graph = scc.find_limited(
    chain.listed(),
    node => chain.successors(node),
    limit,
  ) catch scc.TooManyNodes(refusal) {
    return "refused with {refusal.node}"
  }

  "{graph.components.size} components"
}

fn main() {
  for (limit, expected) in [(size, "1000000 components"), (size - 1, "refused with 999999")] {
    found = outcome(limit)
    if found != expected {
      panic("a limit of {limit} gave \"{found}\", and not \"{expected}\"")
    }
  }
}
