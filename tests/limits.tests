// Searches with a limit on nodes, as a user sees them.
import scc { TooManyNodes }

data RanAway {}

test "a file that imports itself by an ever longer path is refused at the limit" {
  limit = each(3, 1000)
  var asked = 0
  expect scc.find_limited(["a"], path => {
    asked += 1
    if asked > 2000 { fail RanAway {} }  // Otherwise a broken limit would use up all memory.
    ["./{path}"]
  }, limit) fails TooManyNodes { node, .. } and node == "./".repeat(limit) + "a"

  expect asked == limit
}
