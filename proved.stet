// This file is only here for its proofs. A generic function is proved for the types and closures
// that it's given, so these read the graph from tables, which can hold any finite graph, and any
// way of comparing its nodes.
//
// `never panics` is claimed here, and not on `find` and `find_by`, because it covers the closures
// too. There it would be false for a user whose `successors` may panic, as the demo's may.
import ./scc { ComponentGraph }

pub fn find_in_table(nodes: [Text], arrows: Map<Text, List<Text>>) -> ComponentGraph<Text, Text> {
  claim every node in nodes { result.component_of(node) is not none }
  claim never panics

  scc.find(nodes, node => arrows.get(node) else [])
}

pub fn find_by_table(
  nodes: [Int],
  keys: Map<Int, Int>,
  arrows: Map<Int, List<Int>>,
) -> ComponentGraph<Int, Int> {
  claim every node in nodes { result.component_of(keys.get(node) else node) is not none }
  claim never panics

  scc.find_by(nodes, node => keys.get(node) else node, node => arrows.get(node) else [])
}

pub data NotInTable { node: Int }

// Here `successors` can fail, and that's the only way in which the search can.
pub fn find_in_partial_table(
  nodes: [Int],
  arrows: Map<Int, List<Int>>,
) -> ComponentGraph<Int, Int> {
  claim if succeeds {
    every node in nodes { arrows.has(node) and result.component_of(node) is not none }
  }

  claim if fails NotInTable { node } { not arrows.has(node) }
  claim never panics

  scc.find(nodes, node => arrows.get(node) else fail NotInTable { node })
}
