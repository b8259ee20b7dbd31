# Reviews

## 2027-01-06, of commit 0e71793
**No bug found.** Three gaps that README.md already names could hurt a user, and are listed below for the owner.

### What was tried
All of it from programs that import the package.
- 40,000 random graphs of up to 66 nodes, against a brute-force model written from NOTES.md. They had self-loops, repeated edges, unlisted successors, nodes that share a key, empty and non-ASCII names, unknown and repeated keys, and lists of no work from empty to everything. Components, links, loops, holdups, stages, causes and unknown keys all matched.
- A million nodes as a chain, a grid, an hourglass, a random acyclic graph, lone nodes and a hub, with Ints, multiples of 2^32, tuples, lists and long paths as keys. Each was planned with no list, with half the nodes in it, and with all of them. `find` took at most 0.8 s, and two whole plans at most 1.1 s. A list made no real difference.
- Programs written for the version before `no_work` (ca693ff), run on both. They pass `Planner.new` as a function, keep a planner in a constant, and use records, variants, tuples, optionals and Frozens as keys. Their output was the same.
- Importers that prove `never panics` of plans, with Ints, tuples, records and lists as keys. All prove in a new project. After a change to the key's type, a plain `stet prove` sometimes stops at scc.stet:85. `--thorough` got past that.
- The README's three examples print what it shows. `held_up_by` panics on an id that the graph lacks, as it says. A key nested a million levels deep works, and one of three million overflows the stack, as it says.

### For the owner to decide
1. **Some programs that could be released before `no_work` no longer can.** The ticket says that programs "work unchanged". This is the open question in NOTES.md, but it's wider than that says: a program needn't have any claim about plans. This one never gives a list:

   ```stet
   must not panic

   import graphs/scc

   fn first_stage_size(planner: scc.Planner<Text, Text>, target: Text) -> Int {
     if planner.graph.component_of(target) is none { return 0 }
     planner.needed_by([target]).stages[0].size
   }

   fn main() { _ = first_stage_size(scc.Planner(scc.find(["app"], _ => List<Text>())), "app") }
   ```
   `stet release` passes with ca693ff, and now fails, since `stages[0]` isn't proved to be in range. So does a function that's handed a planner and claims `leaves_nothing_stale`. The failure is loud, and adding `proved require planner.leaves_nothing_out()` got this one proved again. Is that one-line change acceptable?

2. **Records that hold their own edges take quadratic time.** The nodes were `Cell { name, reads: List<Int> }`, with one total that reads n cells, each of which reads the total. `find_by(cells, c => c.name, c => c.reads.map(i => cells[i]))` took 2.7 s for n = 100,000 and 93 s for 400,000, and was stopped after 200 s for a million. With ids as nodes, 400,000 took 0.07 s. README.md warns of this, and the copies are made in the user's closure. But the interface asks for them, and SPEC.md promises linear work on "the user's nodes". Is the warning enough?

3. **If two nodes share a key but not their edges, a loop can be missed without a word.** List `app` and `DB`, compared in lower case, where `app` points to `db`, `db` to `app`, and `DB` to nothing. The result is two components and no loop, since `DB` stands for `db`. Rule 10 in NOTES.md calls for that, but a build tool would miss a circular import. Is that wanted?
