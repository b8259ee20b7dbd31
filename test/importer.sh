#!/bin/sh
# Adds the package to a new program, whose own proofs rely on it. That program proves what it needs
# of the package again, without proofs/found/, so this can fail even though `stet prove` passes here.
set -eu

. test/new_program.sh

# This is refused if one of the package's proofs can't be found again.
cat > src/main.stet <<'END'
import graphs/scc

fn component_of_app(imports: Map<Text, List<Text>>) -> Size? {
  claim result is not none
  claim never panics

  scc.find(["app"], file => imports.get(file) else []).component_of("app")
}

fn main() { _ = component_of_app(Map()) }
END
stet prove

# The package's own claims about failures mustn't get in the way of the caller's.
cat > src/main.stet <<'END'
import graphs/scc

data NotInTable { node: Int }

fn search(nodes: [Int], arrows: Map<Int, List<Int>>) -> scc.ComponentGraph<Int, Int> {
  claim if succeeds {
    every node in nodes { arrows.has(node) and result.component_of(node) is not none }
  }

  claim if fails NotInTable { node } { not arrows.has(node) }
  claim never panics

  scc.find(nodes, node => arrows.get(node) else fail NotInTable { node })
}

fn main() { _ = search([], Map()) }
END
stet prove

# This is refused if any guard that `find` reaches isn't ruled out.
cat > src/main.stet <<'END'
must not panic

import graphs/scc

fn component_of_app(imports: Map<Text, List<Text>>) -> Size? {
  scc.find(["app"], file => imports.get(file) else []).component_of("app")
}

fn main() { _ = component_of_app(Map()) }
END
stet prove

# A `successors` with effects can't use the claims that name it, and has to get by without them.
cat > src/main.stet <<'END'
must only panic explicitly

import graphs/scc

fn main() {
  var asked = List<Int>()
  _ = scc.find([1], node => {
    asked.push(node)
    [node / 2]
  })

  Console.print("{asked}")
}
END
stet prove

# Claims and guards again, for plans. A step's id has to be known to be a component's.
cat > src/main.stet <<'END'
must not panic

import graphs/scc

fn first_holdup(imports: Map<Text, List<Text>>, changed: [Text]) -> Size? {
  claim never panics

  planner = scc.Planner(scc.find(["app"], file => imports.get(file) else []))
  _ = planner.needed_by(changed)
  for stage in planner.affected_by(changed).stages {
    for step in stage {
      if planner.held_up_by(step.id) is some(id) { return id }
    }
  }

  none
}

// With no list, a plan still has every key's component, and all that it affects.
fn rebuild(graph: scc.ComponentGraph<Text, Text>, changed: [Text]) -> scc.Plan<Text> {
  claim result.is_safe_for(graph, changed) and result.leaves_nothing_stale(graph)

  plan_all(scc.Planner(graph), changed)
}

// A function that's handed its planner has to say that it relies on that.
fn plan_all(planner: scc.Planner<Text, Text>, changed: [Text]) -> scc.Plan<Text> {
  proved require planner.leaves_nothing_out()
  claim result.is_safe_for(planner.graph, changed) and result.leaves_nothing_stale(planner.graph)

  planner.affected_by(changed)
}

fn first_work(graph: scc.ComponentGraph<Text, Text>, no_work: [Text]) -> Size? {
  claim if result is some(id) { id < graph.components.size }
  claim never panics

  plan = scc.Planner(graph, no_work).needed_by(["app"])
  stage = try plan.stages.first()
  stage.first()?.id
}

fn main() {
  _ = first_holdup(Map(), ["log"])
  graph = scc.find(["app"], _ => List<Text>())
  _ = rebuild(graph, ["app"])
  _ = first_work(graph, ["log"])
}
END
stet prove

# And for a search with a limit, whose refusal is its only failure.
cat > src/main.stet <<'END'
must not panic

import graphs/scc

fn component_of_app(imports: Map<Text, List<Text>>, limit: scc.NodeLimit) -> Size? {
  claim if succeeds { result is not none }
  claim never panics

  scc.find_limited(["app"], file => imports.get(file) else [], limit).component_of("app")
}

fn main() fails nothing { _ = component_of_app(Map(), 10) catch scc.TooManyNodes(_) { none } }
END
stet prove
