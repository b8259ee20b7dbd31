# scc

This Stet package finds the loops in a directed graph, and puts its nodes in order. A build tool can use it to explain circular imports, and a spreadsheet to order its recalculation. It can also plan the work that a change calls for.

It does that by finding the graph's *strongly connected components*, with Tarjan's algorithm. A component is a largest group of nodes that can all reach each other. A node that's on no loop is a component by itself.

## Finding components
Make a program, and add the package to it. Here DIR is this folder.

    stet new example tool empty
    cd example
    stet add DIR graphs/scc

Save this as src/main.stet, and run it with `stet run src/main.stet`. The other examples below are whole programs too.

```stet
import graphs/scc

fn imports_of(file: Text) -> List<Text> {
  match file {
    "app" => ["orders", "log"]
    "orders" => ["customers"]
    "customers" => ["orders", "log"]
    else => []
  }
}

fn main() {
  graph = scc.find(["app"], imports_of)
  for id, component in graph.components {
    Console.print("{id}: {component.members.join(", ")} -> {component.successors}")
    if component.cycle is some(cycle) {
      Console.print("   circular: {cycle.join(" -> ")} -> {cycle[0]}")
    }
  }
}
```
```text
0: app -> [1, 2]
1: orders, customers -> [2]
   circular: orders -> customers -> orders
2: log -> []
```

You give `find` a list of nodes, and a function that returns a node's *successors*, which are the nodes that it points to. A successor that you didn't list is a node too, so it's enough to list the entry points. The search *meets* the listed nodes first, and then the others, breadth first. It calls your function once for each node. That function may read files or fail, and its failure is passed on to you.

A component's id is its position in `graph.components`, and it comes before those that it points to. If your edges mean "depends on", as they do here, use `for component in reverse graph.components` to handle the dependencies first. demo/main.stet orders a spreadsheet's recalculation that way.

A component is *cyclic* if it has several members, or if its one member points to itself. Its `cycle` is then a shortest loop through its first member, which may leave other members out. The last node on the loop points back to the first, which isn't repeated.

### Comparing nodes by a key
`find` compares nodes with `==`, so each node is its own *key*. `find_by` takes a function that gives a node's key, such as `name => name.lower_ascii()`. Nodes with equal keys are one node. The first that's met stands for them all, and only its successors are followed.

**Nodes with equal keys need the same successors, or a loop can be missed.** Say that you list `app` and `DB`, compared in lower case, where `app` points to `db`, `db` to `app`, and `DB` to nothing. `DB` is met first, so `db` is never asked about, and you get two components and no loop. To avoid that, look successors up by the key, as in `name => imports_of(name.lower_ascii())`.

**After `find_by`, ask with keys and not nodes,** since your functions are never called again. If names are compared in lower case, that's `lib`, and not `Lib`. This goes for `component_of`, for plans, and for a list of no work.

## Limiting a search
`find` follows every edge, so an endless graph uses up memory. That can happen by accident, as when a file imports itself by a path that's spelled anew each time around. If your nodes come from outside, give a limit:

```stet
import graphs/scc

fn main() {
  graph = scc.find_limited(["a"], path => ["./{path}"], limit: 3) catch scc.TooManyNodes(refusal) {
    Console.print("more than {refusal.limit} files: stopped at {refusal.node}")
    return
  }

  Console.print("{graph.components.size} components")
}
```
```text
more than 3 files: stopped at ./././a
```

Every node that the search meets counts toward the limit, whether or not it was listed, and those with equal keys count once. The limit is a `scc.NodeLimit`, which is any Int that's zero or more. A negative one is your mistake, and panics.

A graph within the limit gives just the result that it would with none. A larger one is refused, with no partial result. The refusal has the first node over the limit, and once that's met, no more successors are asked for.

If your `successors` fails before that, you get its failure, which this `catch` lets through. If it makes a limited search of its own, have it turn that refusal into a failure of another type, so that you can tell the two apart.

## Planning the work after a change
Read an edge as "depends on". Make a `Planner` once for each graph, and then ask it for as many plans as you like:

```stet
import graphs/scc

fn imports_of(file: Text) -> List<Text> {
  match file {
    "app" => ["orders", "log"]
    "orders" => ["customers"]
    "customers" => ["orders", "log"]
    else => []
  }
}

fn main() {
  planner = scc.Planner(scc.find(["app"], imports_of))
  plan = planner.affected_by(["Log", "log"])
  for key in plan.unknown_keys { Console.print("unknown file: {key}") }
  for number, stage in plan.stages {
    for step in stage {
      files = planner.graph.components[step.id].members.join(", ")
      Console.print("stage {number}: rebuilding {files} because {step.cause} changed")
      if planner.held_up_by(step.id) is some(id) { Console.print("   held up by loop {id}") }
    }
  }
}
```
```text
unknown file: Log
stage 0: rebuilding log because log changed
stage 1: rebuilding orders, customers because log changed
   held up by loop 1
stage 2: rebuilding app because log changed
   held up by loop 1
```

`affected_by` plans the components of your keys, and every component that leads to one of them. To build a few targets, ask for `needed_by(["orders"])`. That plans the components of your keys, and every component that they lead to.

Work through the stages from first to last. Each *step* of a stage is one component, so a loop is a single piece of work. A step is in the earliest stage that comes after all the steps that it depends on, and those in one stage can run side by side. No stage is empty, and each is in rising order of id.

A step's cause is the first of your keys that would, alone, have brought it into the plan. It's a `Frozen`, so that steps can share a large key. It prints as the key, and `step.cause.value` is the key itself.

**Always report `unknown_keys`.** A key that the graph lacks plans no work, so a misspelled change would leave things stale without a word. The plan lists each such key once, in the order given, and the rest are still planned.

`held_up_by` says which loop a component waits for. That's the lowest id among the cyclic components that it leads to, counting itself, or none if there aren't any. It's a fact of the whole graph, whatever a plan holds. It panics if the id isn't one of the graph's. demo/main.stet uses it to show a spreadsheet's circular errors after an edit.

### Leaving out what has no work
A source or a header has nothing to run. Give the planner the keys of such nodes, and all its plans leave them out:

```stet
import graphs/scc

fn imports_of(file: Text) -> List<Text> {
  match file {
    "app" => ["orders", "log"]
    "orders" => ["customers"]
    "customers" => ["orders", "log"]
    else => []
  }
}

fn main() {
  planner = scc.Planner(scc.find(["app"], imports_of), no_work: ["log", "orders"])
  plan = planner.affected_by(["Log", "log"])
  for key in plan.unknown_keys { Console.print("unknown file: {key}") }
  for number, stage in plan.stages {
    for step in stage {
      files = planner.graph.components[step.id].members.join(", ")
      Console.print("stage {number}: rebuilding {files} because {step.cause} changed")
      if planner.held_up_by(step.id) is some(id) { Console.print("   held up by loop {id}") }
    }
  }
}
```
```text
unknown file: Log
stage 0: rebuilding orders, customers because log changed
   held up by loop 1
stage 1: rebuilding app because log changed
   held up by loop 1
```

`log` can still be asked about, and be a cause. `orders` stays, since a loop is never left out. The other steps move up, but each still waits for any work that it depends on by way of what's left out. In the list, repeats and keys that the graph lacks are ignored.

### If your edges mean "feeds"
The two kinds of plan then change places, and the stages run backward. `needed_by(changed)` has what a change affects, and `affected_by(targets)` has what the targets need. Work through either with `for stage in reverse plan.stages`. That's still a safe order, but each component is then in the latest stage that it can be, and not the earliest.

**`held_up_by` then gives a loop that the component feeds, and not one that it waits for.** To learn which it waits for, find the components with the edges turned around.

## The interface
| Name | What it is |
|-|-|
| `scc.find(nodes, successors)` | Finds the components. |
| `scc.find_by(nodes, key_of, successors)` | Finds them, comparing nodes by a key. |
| `scc.find_limited(nodes, successors, limit)` | `find`, with a limit. |
| `scc.find_by_limited(nodes, key_of, successors, limit)` | `find_by`, with a limit. |
| `scc.TooManyNodes { node, limit }` | The failure of a search that goes over its limit. |
| `graph.components` | The components, in topological order. |
| `graph.component_of(key)` | The id of a node's component, or none if there's no such node. |
| `component.members` | Its nodes, in the order that they were met. |
| `component.successors` | Its *links*: the ids of the other components that it points to. |
| `component.cycle` | An example loop, or none. |
| `scc.Planner(graph)` | Prepares a graph for plans. |
| `scc.Planner(graph, no_work: keys)` | Prepares it for plans that leave some keys out. |
| `planner.graph` | The graph that it was given. |
| `planner.affected_by(keys)` | Plans what a change to those keys affects. |
| `planner.needed_by(keys)` | Plans what those keys need. |
| `planner.held_up_by(id)` | The id of the loop that holds a component up, or none. |
| `plan.stages` | A list of steps for each stage. |
| `plan.unknown_keys` | The keys that the graph lacks. |
| `step.id`, `step.cause` | The component to work on, and the key that brought it in. |

## What it costs
A search looks nodes up in a hash map, and the rest of its work is linear in nodes and edges. Nothing recurses, so a long chain can't overflow the stack. A chain of a million Ints takes about half a second.

**Use nodes that are cheap to copy,** such as ids or names, since `successors` returns one for each edge. A record that holds its own list of edges is copied, list and all, for every edge to it, which can turn a tenth of a second into minutes. If you want such records as nodes, wrap them with `Frozen.of`, and give `find_by` a small key.

Making a planner takes linear time. It keeps the graph, so if you go on using your own, it's given a copy. `held_up_by` takes constant time.

A plan's cost doesn't depend on the part of the graph that isn't affected, or needed. Apart from hash lookups and sorting the planned ids, its work is linear in the keys, the planned components and the links between those. A plan of two components takes about a microsecond, even if one is a total that reads a million amounts. Components with no work count here as if they were planned, so a list makes a plan cost about the same.

## What's proved
These rules are proved within the bounds that the next section gives.

### Components
- Every listed node, and every successor, is in exactly one component, and `component_of` says which. No component is empty.
- The result has no node that the listed ones don't lead to.
- Of nodes that share a key, the first that was met is kept. Only its edges count, in all of these rules.
- A component's members are in the order that they were met.
- Two nodes share a component exactly when each can reach the other.
- A component links to just the others that it has an edge to, each once. They all come later, so the links have no cycle.
- A component has a loop exactly when it has several members, or its one member points to itself. The loop follows real edges, and stays within the component. It starts at the first member, repeats no node, and is as short as any loop through that member.
- `find` and `find_by` never panic or overflow the stack, unless a function that you gave them does. `component_of` never does.
- Once your nodes and edges have been collected, finding the components, links and loops always ends.

### Limits
- If a search with a limit succeeds, it has met no more nodes than the limit, and its result follows all the rules above.
- It never calls `successors` more times than the limit, however it ends.
- With a limit of zero or more, it never panics or overflows the stack, unless a function that you gave it does.

Two more rules are proved for `find_by_limited`, on any graph where `find_by` would succeed. For `find_limited`, they're only tested.
- If the graph fits the limit, the two give the same components, links and loops, and `component_of` gives the same ids.
- If it doesn't fit, the search is refused, and the refusal has the first node over the limit.

### Plans
- A plan has every component that's affected, or needed, and has work. It has each once, and has no other.
- A component has no work exactly when its key is in the `no_work` list and it isn't cyclic.
- A list only takes those components' steps away, and each step that's left keeps its cause.
- A step comes in a later stage than every step that it depends on, even by way of components with no work. It's in the earliest such stage. No stage is empty, and each is in rising order of id.
- With no list, `affected_by` includes everything that depends on one of its steps, and `needed_by` includes everything that one of its steps depends on.
- A step's cause is the first key that would, alone, have brought it in.
- The unknown keys are just those that the graph lacks, each once, in the order given.
- `held_up_by` gives the lowest id among the cyclic components that one leads to, counting itself. It gives none only if there aren't any.
- Making a planner and asking it always end. They never panic or overflow the stack, so long as `held_up_by` is given one of the graph's ids.

## Where the proofs stop
- The proofs assume that the functions you pass have no effects, though `successors` may fail. One that reads files runs the same code, but isn't covered.
- Stet proves generic code only for the types and functions that it's given. Here the nodes and keys are Texts or Ints, and the edges come from a table that can hold any finite graph. Other types run the same code, and you can have it proved for yours (see "Using the proofs in your program").
- A key of a recursive type can overflow the stack when it's compared, if it's nested millions of levels deep.
- The rules about a result cover the calls that return one. Running out of memory isn't ruled out.

## What's only tested
- The work of a search is linear, and plans cost what's said above. The tests measure time and memory on twelve shapes of graph, so a cheap step that's slow only on some other shape could pass.
- Collecting your nodes and edges ends, if there are finitely many.
- `successors` is called once for each node, and the search stops at its first failure.
- A component's links are in the order of its members, and then of their edges.
- If every node is listed, and no edge leads to an earlier one, the components keep the nodes' order.
- `find_limited` gives the same answer as `find` on a graph that fits, and otherwise refuses with the first node over the limit.
- An endless graph is refused with the first node over the limit. If a search could end in either a refusal or your own failure, you get whichever comes first.
- No more successors are asked for once the node over the limit is met.
- A negative limit panics, and so does asking `held_up_by` about an id that the graph lacks.
- Asking a planner never calls your functions again, and no plan changes a later one. A planner doesn't keep the functions, and its methods only read it.
- A program of yours can rely on the proofs, as the next section describes.
- The examples above print what's shown, and those of planning report each unknown key. The demo's spreadsheets agree with a slow model, even with blank cells and misspelled edits.

The tests also compare the package's answers with a slow model, on every graph of up to four nodes and on generated ones. On larger graphs, they compare its components with those of Stet's `graph` library.

## Using the proofs in your program
To have a rule proved for your own types and functions, put a claim on your own function that calls the package. `stet doc scc.stet -v`, in this folder, lists the terms that your claims can use.

To say that a plan is safe to work through, claim `planner.is_safe_plan(plan, keys)`, which holds with any list of no work. `plan.is_safe_for`, `plan.leaves_nothing_stale` and `plan.lacks_nothing` are only promised if the planner leaves nothing out.

A function of yours that's handed a planner can't assume that it has no list. So add `proved require planner.leaves_nothing_out()` if the function claims one of those three. Add it too if the function is under `must not panic`, and counts on a known key's plan having a step.

## Working on the package
Check a change with `stet prove --thorough`, and then `stet test --thorough --scripts`. NOTES.md has the rules that it must keep.

### Where the claims are
- The claims on searches are in scc.stet. Their main definitions are `stands_for` in src/numbering.stet, and `is_right_for` in src/condensation.stet.
- The claims on plans are in src/planner.stet. src/plan_terms.stet has the terms for importers, and src/plan_rules.stet defines the right plan, with help from src/planning.stet. `held_up_by` has its definition in src/holdups.stet.
- proved.stet has the claims that need a caller, such as those that count calls or compare two plans.

### Where the tests go
- **Beside the code,** x.tests tests the private module x.stet, or the demo. src/model.tests has the slow model that the tests share.
- **tests/** has the tests of the public interface, which see only what a user would. Those in tests/against_model/ compare it with the slow model. `stet test` runs these, and the ones beside the code.
- **test/** has scripts for what only a built program shows: time, graphs of a million nodes, and new programs that import the package. `stet test --scripts` runs them too. They share shapes.stet, timing.stet and new_program.sh.

| This | Fails if |
|-|-|
| tests/memory.tests | Memory grows faster than the graph, or a small plan asks for more in a larger graph. demo/main.tests asks the same of the spreadsheets. |
| test/large_graphs.stet | A shape with a million nodes or edges takes 25 times as long as small ones of the same total size. |
| test/large_plans.stet | Whole plans and holdups slow down that much, or 10,000 small plans in a graph of a million nodes take as long as finding its components did. |
| test/large_no_work.stet | A list of no work makes a plan of a million nodes take four times as long. |
| test/large_limits.stet | A chain of a million nodes ends the wrong way, on either side of its limit. |
| test/importer.sh | A new program can't prove its claims, or rule out panics, when it searches or plans. |
| test/readme.sh | An example here doesn't print what's shown, or doesn't report an unknown key. |
