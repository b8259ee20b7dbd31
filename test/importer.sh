#!/bin/sh
# Adds the package to a new program, whose own proofs rely on it. That program proves what it needs
# of the package again, without proofs/found/, so this can fail even though `stet prove` passes here.
set -eu

package=$PWD
scratch=$(mktemp -d)
trap 'rm -rf "$scratch"' EXIT

stet new "$scratch/importer" tool empty
cd "$scratch/importer"
stet add "$package" graphs/scc

# This is refused if one of the package's proofs can't be found again.
cat > src/main.stet <<'END'
import graphs/scc

fn component_of_app(imports: Map<Text, List<Text>>) -> Size? {
  claim result is not none
  claim never panics

  scc.find(["app"], file => imports.get(file) else []).component_of("app")
}

fn main() { _ = component_of_app(Map()) }
END
stet prove

# This is refused if any guard that `find` reaches isn't ruled out.
cat > src/main.stet <<'END'
must not panic

import graphs/scc

fn component_of_app(imports: Map<Text, List<Text>>) -> Size? {
  scc.find(["app"], file => imports.get(file) else []).component_of("app")
}

fn main() { _ = component_of_app(Map()) }
END
stet prove

# The same two things, for plans. A step's id has to be known to be a component's.
cat > src/main.stet <<'END'
must not panic

import graphs/scc

fn first_holdup(imports: Map<Text, List<Text>>, changed: [Text]) -> Size? {
  claim never panics

  planner = scc.Planner(scc.find(["app"], file => imports.get(file) else []))
  _ = planner.needed_by(changed)
  for stage in planner.affected_by(changed).stages {
    for step in stage {
      if planner.held_up_by(step.id) is some(id) { return id }
    }
  }

  none
}

fn main() { _ = first_holdup(Map(), ["log"]) }
END
stet prove
