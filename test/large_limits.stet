// Runs a chain of a million nodes with a limit that just fits it, and with one that just doesn't.
import scc

const size = 1_000_000

fn outcome(limit: scc.NodeLimit) -> Text {
  graph = scc.find_limited([0], next_in_chain, limit) catch scc.TooManyNodes(refusal) {
    return "refused with {refusal.node}"
  }

  "{graph.components.size} components"
}

fn next_in_chain(node: Int) -> List<Int> {
  if node + 1 < size { [node + 1] } else { [] }
}

fn main() {
  for (limit, expected) in [(size, "1000000 components"), (size - 1, "refused with 999999")] {
    found = outcome(limit)
    if found != expected {
      panic("a limit of {limit} gave \"{found}\", and not \"{expected}\"")
    }
  }
}
