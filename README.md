# scc

A Stet package that finds the strongly connected components of a directed graph, by Tarjan's algorithm. You get the groups of nodes that can all reach each other, in topological order, with the links between them and an example loop for each cyclic one. It can then plan the work after a change.

Add it to your project, where DIR is this folder:

    stet add DIR graphs/scc

```stet
import graphs/scc

fn imports_of(file: Text) -> List<Text> {
  match file {
    "app" => ["orders", "log"]
    "orders" => ["customers"]
    "customers" => ["orders", "log"]
    else => []
  }
}

fn main() {
  graph = scc.find(["app"], imports_of)
  for id, component in graph.components {
    Console.print("{id}: {component.members.join(", ")} -> {component.successors}")
    if component.cycle is some(cycle) {
      Console.print("   circular: {cycle.join(" -> ")} -> {cycle[0]}")
    }
  }
}
```
```text
0: app -> [1, 2]
1: orders, customers -> [2]
   circular: orders -> customers -> orders
2: log -> []
```

A component comes before those that it points to. If your edges mean "depends on", as they do here, use `for component in reverse graph.components` to handle the dependencies first. demo/main.stet orders a spreadsheet's recalculation that way.

## Limiting a search
`find` follows every edge, so an endless graph uses up memory. That can happen by accident, as when a file imports itself by a path that's spelled anew each time around. If your nodes come from outside, give a limit:

```stet
import graphs/scc

fn main() {
  graph = scc.find_limited(["a"], path => ["./{path}"], limit: 3) catch scc.TooManyNodes(refusal) {
    Console.print("more than {refusal.limit} files: stopped at {refusal.node}")
    return
  }

  Console.print("{graph.components.size} components")
}
```
```text
more than 3 files: stopped at ./././a
```

A graph within the limit gives just the result that it would with none. A larger one is refused, with no partial result. Once the first node over the limit is met, no more successors are asked for. If your `successors` fails before that, you get its failure, which this `catch` lets through. If it makes a limited search of its own, have it turn that refusal into a failure of another type, so that you can tell the two apart.

## Planning the work after a change
Read an edge as "depends on". Make a `Planner` once for each graph, and then ask it for as many plans as you like. This goes on from the example above:

```stet
planner = scc.Planner(graph)
plan = planner.affected_by(["Log", "log"])
for key in plan.unknown_keys { Console.print("unknown file: {key}") }
for number, stage in plan.stages {
  for step in stage {
    files = planner.graph.components[step.id].members.join(", ")
    Console.print("stage {number}: rebuilding {files} because {step.cause} changed")
    if planner.held_up_by(step.id) is some(id) { Console.print("   held up by loop {id}") }
  }
}
```
```text
unknown file: Log
stage 0: rebuilding log because log changed
stage 1: rebuilding orders, customers because log changed
   held up by loop 1
stage 2: rebuilding app because log changed
   held up by loop 1
```

Always report `unknown_keys`, since a key that the graph lacks plans no work, and a misspelled change would leave things stale without a word. After `find_by`, ask with keys and not nodes: if names are compared in lower case, that's `lib`, and not `Lib`.

Work through the stages from first to last. The components in one stage can run side by side, and a cyclic one is a single piece of work. To build a few targets, ask for `needed_by(["orders"])`. demo/main.stet recalculates a spreadsheet after an edit, and shows its circular errors.

**If your edges mean "feeds",** the two kinds change places, and the stages run backward. `needed_by(changed)` has what a change affects, `affected_by(targets)` has what the targets need, and you work through them with `for stage in reverse plan.stages`. That's still a safe order, but each component is then in the latest stage that it can be, and not the earliest. `held_up_by` gives a loop that the component feeds, and not one that it waits for. To learn that, find the components with the edges turned around.

### Leaving out what has no work
A source or a header has nothing to run. Give the planner the keys of such nodes, and all its plans leave them out. With this line in place of the first one above:

```stet
planner = scc.Planner(graph, no_work: ["log", "orders"])
```
```text
unknown file: Log
stage 0: rebuilding orders, customers because log changed
   held up by loop 1
stage 1: rebuilding app because log changed
   held up by loop 1
```

`log` can still be asked about, and be a cause. `orders` stays, since a loop is never left out. The other steps move up, but each still waits for any work that it depends on by way of what's left out.

## The interface
| | |
|-|-|
| `scc.find(nodes, successors)` | Finds the components, comparing nodes with `==`. |
| `scc.find_by(nodes, key_of, successors)` | The same, comparing them by a key, such as `name => name.lower_ascii()`. Nodes with equal keys are one node, and the first that's met stands for them all: only its successors are followed. |
| `scc.find_limited(nodes, successors, limit)`, `scc.find_by_limited(nodes, key_of, successors, limit)` | The same two, but they fail with `scc.TooManyNodes` if they meet more than `limit` nodes. Listed and discovered nodes both count, and those with equal keys count once. The limit is a `scc.NodeLimit`: any Int that's zero or more. |
| `refusal.node`, `refusal.limit` | The first node over the limit, in the order met: the listed ones, and then the others, breadth first. And the limit that you gave. |
| `graph.components` | The components, in topological order. A component's id is its position here. |
| `graph.component_of(key)` | The id of a node's component, or none if there's no such node. |
| `component.members` | Its nodes. |
| `component.successors` | The ids of the other components that it points to, each once. |
| `component.cycle` | A shortest loop through its first member, or none for a lone node that doesn't point to itself. The last node points back to the first, which isn't repeated. It may leave members out. |
| `scc.Planner(graph)` | Prepares a graph for plans, in linear time. It keeps the graph as `planner.graph`. If you go on using your own, it's given a copy. |
| `scc.Planner(graph, no_work: keys)` | The same, but its plans leave out the components of those keys, unless they're cyclic. Repeats, and keys that the graph lacks, are ignored. After `find_by`, give keys and not nodes. |
| `planner.affected_by(keys)` | Plans the components of those keys, and every component that leads to one of them. |
| `planner.needed_by(keys)` | Plans the components of those keys, and every component that they lead to. |
| `planner.held_up_by(id)` | The lowest id among the cyclic components that this one leads to, counting itself, or none. It's a fact of the whole graph, and takes constant time. The id has to be one of the graph's, or it panics. |
| `plan.stages` | Lists of steps. Each component is in the earliest stage that comes after all the planned ones that it leads to. No stage is empty, and each is in rising order of id. |
| `plan.unknown_keys` | The keys that the graph lacks, each once, in the order given. The rest are still planned. After `find_by`, give keys and not nodes, since your functions are never called again. |
| `step.id` | The component to work on. |
| `step.cause` | The first of your keys that would, alone, have brought it into the plan. It's a `Frozen`, so that steps can share a large key. It prints as the key, and `step.cause.value` is the key itself. |

A successor that you didn't list is a node too, so it's enough to list the entry points, as long as they lead to finitely many nodes, or you give a limit. `successors` is called once for each node. It may read files or fail, and its failure is passed on to you.

**Nodes with equal keys need the same successors, or a loop can be missed.** Say that you list `app` and `DB`, compared in lower case, where `app` points to `db`, `db` to `app`, and `DB` to nothing. `DB` is met first, so `db` is never asked about, and you get two components and no loop. To avoid that, look successors up by the key, as in `name => imports_of(name.lower_ascii())`.

Nodes are looked up in a hash map, and the rest of the work is linear. Nothing recurses, so a long chain can't overflow the stack. A chain of a million Ints takes about half a second.

Use nodes that are cheap to copy, such as ids or names, since `successors` returns one for each edge. A record that holds its own list of edges is copied, list and all, for every edge to it, which can turn a tenth of a second into minutes. If you want such records as nodes, wrap them with `Frozen.of`, and give `find_by` a small key.

A plan's cost doesn't depend on the part of the graph that isn't affected, or needed. Apart from hash lookups and sorting the planned ids, its work is linear in the keys, the planned components and the links between those. A plan of two components takes about a microsecond, even if one is a total that reads a million amounts. Components with no work count here as if they were planned, so a list makes a plan cost about the same.

## What's proved
- Every listed node, and every successor, is in exactly one component, and `component_of` says which. No component is empty.
- The result has no node that the listed ones don't lead to.
- Of nodes that share a key, the first that was met is kept. Only its edges count, in all of these rules.
- Members are in the order that they were met: the listed ones, and then the others, breadth first.
- Two nodes share a component exactly when each can reach the other.
- A component lists just the others that it has an edge to, each once. They all come later, so the links have no cycle.
- A component has a loop exactly when it has several members, or its one member points to itself. The loop follows real edges, and stays within the component. It starts at the first member, repeats no node, and is as short as any loop through that member.
- `find` and `find_by` never panic or overflow the stack, unless a function that you gave them does. Nor does `component_of`.
- Once your nodes and edges have been collected, finding the components, links and loops always ends.

With a limit:
- A search that succeeds has met no more nodes than the limit, and all of the above holds of its result.
- Where `find_by` would succeed, `find_by_limited` is refused exactly when the graph has more nodes than the limit, and the refusal has the first node over it. Otherwise it has the same components, links and loops, and `component_of` gives the same ids. `find_limited` is one call of it, and that it does the same is only tested.
- `successors` is never called more times than the limit, however the search ends.
- `find_limited` and `find_by_limited` never panic or overflow the stack, unless a function that you gave them does.

Of plans:
- A component has no work exactly when its key is in the `no_work` list and it isn't cyclic.
- A plan has every component that's affected, or needed, and has work, once, and no other. So it has just the steps that it would have had with no list, less those with no work, and each keeps its cause.
- A step comes in a later stage than every step that it depends on, even by way of components with no work. It's in the earliest such stage. No stage is empty, and each is in rising order of id.
- With no list, `affected_by` includes everything that depends on one of its steps, and `needed_by` includes everything that one of its steps depends on.
- A step's cause is the first key that would, alone, have brought it in.
- The unknown keys are just those that the graph lacks, each once, in the order given.
- `held_up_by` gives the lowest id among the cyclic components that one leads to, counting itself, and none only if there aren't any.
- Making a planner and asking it always end, and never panic or overflow the stack, so long as `held_up_by` is given one of the graph's ids.

## Where the proofs stop
- They take the functions that you pass to have no effects, though `successors` may fail. One that reads files runs the same code, but isn't covered.
- Stet proves generic code only for the types and functions that it's given. Here those are graphs read from any table of edges, with Texts or Ints as nodes and keys (see proved.stet). Other types run the same code. To have it proved for yours, put a claim on your own function that calls the package.
- A key of a recursive type can overflow the stack when it's compared, if it's nested millions of levels deep.
- What's said of the result is about the calls that return one. Running out of memory isn't ruled out.
- The claims on the result are on `find`, `find_by` and their limited forms in scc.stet, and those that count calls are in proved.stet. The first are written in terms of `stands_for` in src/numbering.stet, and `is_right_for` in src/condensation.stet. Those on plans are in src/planner.stet, in terms of `are_stages` and `brings` in src/planning.stet, and `is_lowest_cyclic` in src/holdups.stet.
- A function of yours that's handed a planner can't assume that it has no `no_work` list. If its proof needs that, add `proved require planner.leaves_nothing_out()`. It does if it claims `is_safe_for`, `leaves_nothing_stale` or `lacks_nothing`, or if it's under `must not panic` and counts on a known key's plan having a step. `planner.is_safe_plan` holds with any list.

## What's only tested
- That the work is linear. test/shapes.stet has twelve shapes, such as chains, hubs, many triangles and dense graphs, each with every node listed and with just an entry point. test/large_graphs.stet fails if one with a million nodes or edges takes 25 times as long as small ones of the same total size, and tests/memory.tests fails if the memory that's asked for grows faster than the graph. demo/main.tests asks the same of the demo's spreadsheet. A cheap step that's slow only on some other shape could pass both.
- What a plan costs. test/large_plans.stet fails unless 10,000 small plans in a graph of a million nodes take less time than finding its components did. It also times whole plans, and `held_up_by` for every component, on the twelve shapes. test/large_no_work.stet fails if a list makes a plan of a million nodes take four times as long, on a chain or on a large group with no work. tests/memory.tests fails if a small plan asks for more memory in a larger graph.
- That asking never calls your functions again, and that no plan changes a later one. A planner doesn't keep the functions, and its methods only read it.
- That collecting your nodes and edges ends, if there are finitely many.
- That `successors` is called once for each node, and that the search stops at its first failure.
- How a search with a limit ends where one with none wouldn't succeed: that an endless graph is refused, and with which node, and whether a refusal or your own failure comes first. Also that nothing more is asked once the node over the limit is met. test/large_limits.stet tries a chain of a million nodes on each side of its limit.
- The order of a component's links, and that nodes which are already in topological order keep it.
- That a program of yours can rely on these proofs. test/importer.sh tries programs that have claims about a result or about their own failure, and ones that rule out panics by a `must` line. They include plans, with a list and without, a limit, and a `successors` with effects.
- The examples. test/readme.sh checks that those above print what's shown, and that the one of planning reports each unknown key. demo/main.tests compares the demo's spreadsheets with a slow model, with blank cells and misspelled edits.

The tests also compare the answers with a slow model, on every graph of up to four nodes and on generated ones, and with Stet's `graph` library on larger ones.

## Where the tests go
- **Beside the code,** x.tests tests the private module x.stet, or the demo. src/model.tests has the slow model that the tests share.
- **tests/** has the tests of the public interface, which see only what a user would. Those in tests/against_model/ compare it with the slow model. `stet test` runs these, and the ones beside the code.
- **test/** has scripts for what only a built program shows: time, graphs of a million nodes, and new programs that import the package. `stet test --scripts` runs them too. They share shapes.stet, timing.stet and new_program.sh.
