// Compares searches that have a limit with the slow model.
import random
import scc { TooManyNodes }
import /src/model { Ending, KeyedGraph, Search }

data Unreadable { node: Size }

test "with any limit, a search asks and ends as the model says" (seed: u64) {
  var rng = random.new(seed)
  KeyedGraph { edges, keys } = model.with_shared_keys(edit rng)
  listed = List.filled_by(rng.below(6), _ => Size(rng.below(edges.size)))
  unreadable = List.filled_by(rng.below(3), _ => Size(rng.below(edges.size)))
  whole = scc.find_by(listed, node => keys[node], node => edges[node])
  for limit in 0..=edges.size + 1 {
    var asked = List<Size>()
    ending: Ending = {
      graph = scc.find_by_limited(
        listed,
        node => keys[node],
        node => {
          asked.push(node)
          if unreadable.has(node) { fail Unreadable { node } }
          edges[node]
        },
        limit,
      )

      expect graph.components == whole.components
      expect keys.all(key => graph.component_of(key) == whole.component_of(key))
      :found
    } catch problem {
      match problem {
        TooManyNodes(refusal) => :refused(refusal.node)
        Unreadable(own) => :unreadable(own.node)
      }
    }

    expect Search { asked, ending } == model.limited_search(edges, listed, keys, unreadable, limit)
  }
}
