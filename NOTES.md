# Notes

## Open questions
None.

## Rules that must always hold
1. Every node is in exactly one component, and no component is empty.
2. Two nodes share a component exactly when each can reach the other.
3. One component links to another exactly when an edge leads from the one to the other. No link is listed twice.
4. A component comes before those that it points to, so the links never form a cycle.
5. A component has an example loop exactly when it has several members, or its one member points to itself. The loop follows real edges, and stays within the component.
6. Apart from looking up nodes, the work is linear in nodes and edges.
7. A long chain doesn't overflow the stack, and no graph causes a panic.
8. The result has no node that the listed ones don't lead to.
9. An example loop is a shortest one through its component's first member, and repeats no node.
10. Nodes are compared by key. Only the first that's met with a key has its edges followed.
11. Successors are nodes, whether or not they were listed.

For plans, an edge means "depends on". The components that some keys *affect* are their own, and all that lead to one of those. The components that they *need* are their own, and all that those lead to. A component *has no work* if it isn't cyclic, and its key is in the list that the planner was given.

12. A plan has every component that's affected, or needed, and has work, once, and no other. A cyclic one is planned whole, and is never left out.
13. No component comes before, or alongside, a planned one that it depends on, whether directly or by way of components with no work.
14. Each is in the earliest stage that allows. Components outside the plan don't count, and one with no work takes no stage. No stage is empty, and a stage is in rising order of id.
15. A component's cause is the first key in the user's list that would, alone, have brought it into the plan.
16. A plan's keys are compared as they were when the components were found. A repeated key changes nothing. Keys that the graph lacks are reported with the plan, each once, in the order given, and the rest are still planned.
17. Asking never calls the user's functions again, and no plan changes a later one.
18. A plan's cost doesn't grow with the part of the graph that isn't affected, or needed. Apart from looking up keys and putting stages in order, its work is linear in the keys given, the components that are affected, or needed, with work or without, and the links between those.
19. No graph or list of keys makes a plan panic or overflow the stack.
20. A component is held up by the lowest id among the cyclic components that it leads to, counting itself, or by none. That's a fact of the whole graph, and asking takes constant time.
21. A plan has just the steps that it would have had with no list, less those with no work, and each keeps its cause. So a key with no work can be asked about, can be a cause, and isn't unknown.
22. The list's keys are compared as they were when the components were found. Their order doesn't matter. Repeats, and keys that the graph lacks, are ignored. An empty list is the same as none.

A search may have a limit on nodes, of zero or more. It *meets* the listed nodes, and then the others, breadth first. Those with equal keys count once.

23. With a limit, a search is refused exactly when it meets more nodes than that. The refusal has the first node over the limit, and no partial result, and can be told from the caller's own failure.
24. It never asks for the successors of more nodes than the limit, or of any once it has met a node over it. A failure of the caller's that comes earlier is passed on.
25. A search that succeeds gives the same answer with a limit as without, so all the rules above hold of it.
26. Programs that give no limit build, prove and run as they did before there were limits, and are no slower.

Users copy the examples.

27. An example that plans for a user's keys reports each unknown one, and still works through the rest.

## Other rules
- A negative limit is the caller's mistake, and panics.
- A search that's refused still takes the keys of the rest of the list in which it met the node over the limit.
- A component's members are in the order that they were met: the listed nodes first, and then the others, breadth first.
- A component's links are in the order of its members, and then of their edges.
- If every node is listed, and no edge leads to an earlier one, the components keep the nodes' order.
- If the first member of a larger component points to itself, its example loop is just that node.
- In the demo, a cell that's read but isn't listed is blank: it reads nothing, its amount is 0, and it can be edited like any other.
- In the demo, an edit of a name that's neither listed nor read prints `unknown cell: NAME`, and changes nothing.
