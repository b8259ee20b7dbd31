// This file is only here for its proofs. A generic function is proved for the types and closures
// that it's given, so these read the graph from tables, which can hold any finite graph, and any
// way of comparing its nodes.
import ./scc { ComponentGraph }

pub fn find_in_table(nodes: [Text], arrows: Map<Text, List<Text>>) -> ComponentGraph<Text, Text> {
  claim every node in nodes { result.component_of(node) is not none }

  scc.find(nodes, node => arrows.get(node) else [])
}

pub fn find_by_table(
  nodes: [Int],
  keys: Map<Int, Int>,
  arrows: Map<Int, List<Int>>,
) -> ComponentGraph<Int, Int> {
  claim every node in nodes { result.component_of(keys.get(node) else node) is not none }

  scc.find_by(nodes, node => keys.get(node) else node, node => arrows.get(node) else [])
}
