// Defines the right plan for some keys, and the other private terms that planner.stet's claims use.
// None of this is compiled.
part of scc

// All that's promised of a plan. `@links.dependencies` has each component's successors.
spec fn Planner.is_right_plan(self, plan: Plan<K>, kind: Kind, keys: [K]) -> Bool {
  planning.are_stages(@links.dependencies, plan.ids())
    and (every id in 0..@graph.components.size {
      if @has_work(id) and any key in keys { @brings(kind, key, id) } {
        any ids in plan.ids() { ids.has(id) }
      }
    })
    and (every stage in plan.stages {
      every step in stage { @has_work(step.id) and @has_first_cause(step, kind, keys) }
    })
    and lists_unknown(plan.unknown_keys, keys, keys.map(key => @graph.component_of(key)))
}

spec fn Plan.ids(self) -> [List<Size>] { @stages.map(stage => stage.map(step => step.id)) }

// Whether this key would, alone, bring component `id` into a plan.
spec fn Planner.brings(self, kind: Kind, key: K, id: Size) -> Bool {
  planning.brings(@links.dependencies, kind, @graph.component_of(key), id)
}

spec fn Planner.has_first_cause(self, step: Step<K>, kind: Kind, keys: [K]) -> Bool {
  any at, key in keys {
    key == step.cause.value
      and @brings(kind, key, step.id)
      and every earlier in 0..at { not @brings(kind, keys[earlier], step.id) }
  }
}

// `unknown` has just the keys that have no start. Each is given before any that follows it, so none
// is repeated.
spec fn lists_unknown<K: Key + Owned>(unknown: [K], keys: [K], starts: [Size?]) -> Bool {
  starts.size == keys.size
    and (every at, key in keys { starts[at] is not none or unknown.has(key) })
    and every place, listed in unknown {
      any at, key in keys {
        key == listed and starts[at] is none and every later in place + 1..unknown.size {
          every before in 0..=at { starts[before] is not none or keys[before] != unknown[later] }
        }
      }
    }
}

spec fn ComponentGraph.are_cyclic(self) -> [Bool] {
  @components.map(component => component.cycle is not none)
}
