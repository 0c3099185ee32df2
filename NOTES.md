# Notes

## Open questions about the spec
None.

## Rules that must always hold
1. A query finds every node that a fitting path leads to, and no other, from whichever end I ask.
2. No matching node is listed twice.
3. A witness is a real path in my graph, it joins the two ends, and it fits my pattern.
4. No path that fits has fewer edges than the witness.
5. A search of a finite graph ends, whatever loops the graph or the pattern has.
6. The subgraph has every edge that takes part in a match, and no other.
7. If my neighbor function fails, I get its failure, and never a partial answer.
8. A query asks my neighbor function only what the pattern leads to, and never the same thing twice.
9. No count, however large, makes a query crash while it prepares the pattern. A pattern whose size
   is above 1,000,000 is refused at once, and nothing is asked.
10. A pattern within that limit is never refused. Its query fails just when my neighbor function
    does, with that same failure.

## Other rules
- A path may use a node or an edge more than once. A trip out along an edge and back counts as two
  edges, and an edge is in the subgraph if any path that fits uses it, however long the path is.
- Two edges with the same ends and label count as one.
- When several witnesses are equally short, any one may be returned. The same pattern and the same
  answers, in the same order, always give the same one.
- The package has no list of the graph's nodes, so a known node always counts as being in the graph.
  It matches a pattern that needs no edges, and is then in the subgraph.
- With several known nodes, a match's witness is the shortest from any of them.
- An empty `:sequence` fits just the paths with no edges. An empty `:choice` fits nothing, and nor
  does a `:repeat` whose least count is above its most. Nothing inside such a repeat is asked
  about, but the parts that come before it, from the known end, still are.
- The neighbor function's forward and backward answers are trusted to describe the same edges.
- A search runs out of room at 2^32 visits. A subgraph panics beyond 2^30 visits or moves. Each
  takes more than ten gigabytes to reach.
