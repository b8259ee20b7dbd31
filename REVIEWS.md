# Reviews

## 2027-01-06, of commit 0e71793
**No bug found.** Three gaps that README.md already names could hurt a user, and are listed below for the owner.

### What was tried
All of it from programs that import the package.
- 40,000 random graphs of up to 66 nodes, against a brute-force model written from NOTES.md. They had self-loops, repeated edges, unlisted successors, nodes that share a key, empty and non-ASCII names, unknown and repeated keys, and lists of no work from empty to everything. Components, links, loops, holdups, stages, causes and unknown keys all matched.
- A million nodes as a chain, a grid, an hourglass, a random acyclic graph, lone nodes and a hub, with Ints, multiples of 2^32, tuples, lists and long paths as keys. Each was planned with no list, with half the nodes in it, and with all of them. `find` took at most 0.8 s, and two whole plans at most 1.1 s. A list made no real difference.
- Programs written for the version before `no_work` (ca693ff), run on both. They pass `Planner.new` as a function, keep a planner in a constant, and use records, variants, tuples, optionals and Frozens as keys. Their output was the same.
- Importers that prove `never panics` of plans, with Ints, tuples, records and lists as keys. All prove in a new project. After a change to the key's type, a plain `stet prove` sometimes stops at scc.stet:85. `--thorough` got past that.
- The README's three examples print what it shows. `held_up_by` panics on an id that the graph lacks, as it says. A key nested a million levels deep works, and one of three million overflows the stack, as it says.

### For the owner to decide
1. **Some programs that could be released before `no_work` no longer can.** The ticket says that programs "work unchanged". This is the open question in NOTES.md, but it's wider than that says: a program needn't have any claim about plans. This one never gives a list:

   ```stet
   must not panic

   import graphs/scc

   fn first_stage_size(planner: scc.Planner<Text, Text>, target: Text) -> Int {
     if planner.graph.component_of(target) is none { return 0 }
     planner.needed_by([target]).stages[0].size
   }

   fn main() { _ = first_stage_size(scc.Planner(scc.find(["app"], _ => List<Text>())), "app") }
   ```
   `stet release` passes with ca693ff, and now fails, since `stages[0]` isn't proved to be in range. So does a function that's handed a planner and claims `leaves_nothing_stale`. The failure is loud, and adding `proved require planner.leaves_nothing_out()` got this one proved again. Is that one-line change acceptable?

2. **Records that hold their own edges take quadratic time.** The nodes were `Cell { name, reads: List<Int> }`, with one total that reads n cells, each of which reads the total. `find_by(cells, c => c.name, c => c.reads.map(i => cells[i]))` took 2.7 s for n = 100,000 and 93 s for 400,000, and was stopped after 200 s for a million. With ids as nodes, 400,000 took 0.07 s. README.md warns of this, and the copies are made in the user's closure. But the interface asks for them, and SPEC.md promises linear work on "the user's nodes". Is the warning enough?

3. **If two nodes share a key but not their edges, a loop can be missed without a word.** List `app` and `DB`, compared in lower case, where `app` points to `db`, `db` to `app`, and `DB` to nothing. The result is two components and no loop, since `DB` stands for `db`. Rule 10 in NOTES.md calls for that, but a build tool would miss a circular import. Is that wanted?

## 2027-01-06, a second review, of commit 03f10a0
**No bug found.** This one looked where the first didn't. Three more gaps that README.md or NOTES.md already names could hurt a user, and are listed below for the owner.

### What was tried
All of it from programs that import the package.
- **JavaScript and Wasm builds.** In each, 20,000 random graphs matched a brute-force model of components, holdups and plans. The model also checked rules that aren't proved: the order of links, that nodes already in order keep it, and README.md's recipe for plans where edges mean "feeds". A chain of a million nodes, with two whole plans, took about 2 s in Wasm and 14 s in JavaScript, and overflowed neither stack.
- **Seventeen more kinds of key,** each compared with small Ints on 2,000 graphs. They included Bools, Chars, the ends of Int and u64, i128s, arrays, texts of NULs, lists of empty lists, an empty record, distinct and ranged types, and Boxes. No answer differed. A cause prints as its key does, even if the key has its own text.
- **A `successors` with effects:** one that reads real files, meets a missing file partway, or calls `find` itself. There was one read for each node, and the failure came through. 400 tasks that shared a planner got the same plans as one caller did.
- **Costs that depend on the keys,** at 250,000 and a million: keys that are rising, falling, shuffled, repeated or unknown, and a cause of a megabyte. Also nested loops, one edge repeated, small loops that point to a hub, and the `Frozen` nodes that README.md advises. Each grew about linearly, and the slowest took 1 s. A small plan took under a microsecond, even through a loop of a million members, or with a million keys in `no_work`.
- **Releases** of importers that say `must only panic explicitly`: the README's first two examples, and programs whose `successors` reads files or fails. All passed, and so did `stet prove deps`.
- **Six ways of editing a graph or a planner from outside.** The compiler refused them all.

Two small things aren't counted as bugs. If a key has a field named `value`, the README's `step.cause.value` doesn't compile, though the error says what to write. And the demo's `order_recalculation` panics if a cell reads one that isn't in the sheet. The demo's own data never does, but someone may copy it.

### For the owner to decide
1. **Where edges mean "feeds", `held_up_by` marks the wrong cells.** Let `price` feed `profit`, which feeds itself and `report`. Then `price` is held up by the loop, and `report` by none, so a spreadsheet would calculate `report` from a circular value. README.md warns of this, and says to find the components again with the edges turned around. Is that enough?

2. **After `find_by`, a node that's given in place of its key plans no work.** Let `App` depend on `Lib`, compared in lower case. `affected_by(["Lib"])` has no stages, though `Lib` is how `members` spells it. It's in `unknown_keys`, as rule 16 says, but neither the README's examples nor the demo read that field. A build tool copied from them would rebuild nothing, and say nothing. Should the examples check it?

3. **A circular import can use up memory, if its path is spelled anew each time around.** `scc.find(["a"], path => ["./{path}"])` stands for a file that imports itself by a path that nobody normalizes. It had taken 2 GB when it was stopped after one second. NOTES.md says that an endless graph has no limit, and the mistake is the caller's. But it shows up just when there's a loop to explain. Is an optional limit on nodes wanted?
