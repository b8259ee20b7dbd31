# Notes

## Open questions
None.

## Rules that must always hold
1. Nodes are compared by key, and so are the keys given for a plan or as having no work. Of the nodes that share a key, only the first that's met has its edges followed.
2. No graph or list of keys makes a search or a plan panic, and a long chain doesn't overflow the stack.

### Components
3. The result has the listed nodes and all that they lead to, and no others.
4. Every node is in exactly one component, and no component is empty.
5. Two nodes share a component exactly when each can reach the other.
6. One component links to another exactly when an edge leads from the one to the other. No link is listed twice.
7. A component comes before those that it points to, so the links never form a cycle.
8. A component has an example loop exactly when it has several members, or its one member points to itself. The loop is a shortest one through its first member. It follows real edges, stays within the component, and repeats no node.
9. Apart from looking up nodes, the work is linear in nodes and edges.

### Limits
A search may have a limit on nodes, of zero or more. It *meets* the listed nodes, and then the others, breadth first. Those with equal keys count once.

10. A search is refused exactly when it meets more nodes than its limit. The refusal has the first node over the limit, and no partial result, and can be told from the caller's own failure.
11. It never asks for the successors of more nodes than the limit, or of any once it has met a node over it. A failure of the caller's that comes earlier is passed on.
12. A search that succeeds gives the same answer with a limit as without.

### Plans
An edge means "depends on". The components that some keys *affect* are their own, and all that lead to one of those. The components that they *need* are their own, and all that those lead to. A component *has no work* if it isn't cyclic, and its key is in the list that the planner was given.

13. A plan has every component that's affected, or needed, and has work, once, and no other. A cyclic one is planned whole. So a list of no work only takes steps away.
14. No component comes before, or alongside, a planned one that it depends on, whether directly or by way of components with no work.
15. Each is in the earliest stage that allows. Components outside the plan don't count, and one with no work takes no stage. No stage is empty, and a stage is in rising order of id.
16. A component's cause is the first key in the user's list that would, alone, have brought it into the plan. A list of no work changes no cause, and a key with no work can be one.
17. Of the keys asked about, just those that the graph lacks are reported as unknown, each once, in the order given, and the rest are still planned. A repeated key changes nothing.
18. In a list of no work, order doesn't matter, and repeats and keys that the graph lacks are ignored. An empty list is the same as none.
19. A component is held up by the lowest id among the cyclic components that it leads to, counting itself, or by none. That's a fact of the whole graph, and asking takes constant time.
20. Asking never calls the user's functions again, and no plan changes a later one.
21. A plan's cost doesn't grow with the part of the graph that isn't affected, or needed. Apart from looking up keys and putting stages in order, its work is linear in the keys given, the components that are affected, or needed, with work or without, and the links between those.

### Examples
22. Users copy the examples, so one that plans for a user's keys reports each unknown one, and still works through the rest.

## Other rules
- A search that's refused still takes the keys of the rest of the list in which it met the node over the limit.
- In the demo, a cell that's read but isn't listed is blank: it reads nothing, its amount is 0, and it can be edited like any other.
- In the demo, an edit of a name that's neither listed nor read prints `unknown cell: NAME`, and changes nothing.
