# Notes

## Open questions
- **What is "a way to compare" nodes?** It's taken to be a function that gives each node a key, such as its id or its name in lower case. Nodes with equal keys are one node. A key can be hashed, where a bare test for equality would make the lookups quadratic.
- **What if nodes with equal keys have different successors?** Only the first one's are followed, with no warning. So if a module is listed twice, and only its second entry closes a loop, no loop is shown. The alternatives are to follow the edges of them all, which calls `successors` more than once for a key, or to refuse a key that's listed twice.
- **Should `successors` return keys, and not nodes?** It returns nodes, so that they needn't all be listed. That makes a copy of a node for each edge to it, which is quadratic if nodes hold their own lists of edges. README.md says how to avoid that. Returning keys would rule it out, but every node would have to be listed.
- **What if a successor isn't among the nodes that were listed?** It's a node too, and its own successors are followed, so a build tool can list just its entry points. The graph that can be reached has to be finite. There's no limit, so an endless one uses up memory unless `successors` fails.
- **Which way does the topological order run?** A component comes before those that it points to.

## Rules that must always hold
1. Every node is in exactly one component, and no component is empty.
2. Two nodes share a component exactly when each can reach the other.
3. One component links to another exactly when an edge leads from the one to the other. No link is listed twice.
4. Links only lead to later components, so they never form a cycle.
5. A component has an example loop exactly when it has several members, or its one member points to itself. The loop follows real edges, and stays within the component.
6. Apart from looking up nodes, the work is linear in nodes and edges.
7. A long chain doesn't overflow the stack, and no graph causes a panic.
8. The result has no node that the listed ones don't lead to.
9. An example loop is a shortest one through its component's first member, and repeats no node.

## Other rules
- A component's members are in the order that they were met: the listed nodes first, and then the others, breadth first.
- A component's links are in the order of its members, and then of their edges.
- If every node is listed, and no edge leads to an earlier one, the components keep the nodes' order.
- If the first member of a larger component points to itself, its example loop is just that node.
