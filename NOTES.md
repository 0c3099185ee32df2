# Notes

## Open questions about the spec
None.

## Rules that must always hold
If I limit the edges, only the paths within that limit count in these rules.

1. A finished search has every node that a fitting path leads to, and no other, from whichever end I
   ask. No search lists a node twice.
2. A witness is a real path in my graph, it joins the two ends, and it fits my pattern. No such path
   has fewer edges.
3. A search of a finite graph ends, whatever loops the graph or the pattern has.
4. A finished search's subgraph has every edge that takes part in a match, and no other. The subgraph
   for some matches has every edge that takes part in those, and no other, however I get it.
5. A query asks my neighbor function only what the pattern leads to, in fewer edges than my limit.
   It never asks the same thing twice, unless the question failed and I carry on.
6. No count, however large, makes a query crash while it prepares the pattern, whatever data its
   tests carry. A pattern is refused just when its size is above 1,000,000, whatever my limits are.
   That happens at once, and nothing is asked.
7. Any other query fails just when my neighbor function does. I get that same failure, and never a
   partial answer. If I was carrying a search on, I still have it, unfinished, with every answer
   given so far.
8. No search goes over a limit that I gave it, and reaching one isn't a failure.
9. A limit never makes an answer wrong. A search says that it's finished, that a node doesn't match,
   that there's no path or that no match still to come is nearer only when that's so. While it's
   unfinished, it has no subgraph, and has the first matches of the finished search, with the same
   distances and witnesses. However I cut it up, it ends with the same matches, witnesses and
   subgraph as one call with the same limit on edges and the same order.
10. Matches are listed nearest first. If I give an order, those that are equally near are in that
    order, and those that it puts level stay as they'd be without it. It never changes whether a
    node matches, its distance or its witness, or what's in the subgraph.
11. If my program could be released with an earlier version of the package, it can be released
    unchanged with this one, and as quickly. If it has no claims of its own, it's proved and released
    in a few seconds, without proving any of the package's claims. That goes for any nodes, labels,
    tests and order, even a test or an order whose lookup could panic.

## Other rules
- A trip out along an edge and back counts as two edges.
- Two edges with the same ends and label count as one.
- When several witnesses are equally short, any one may be returned. The same pattern and the same
  answers, in the same order, always give the same one.
- The package has no list of the graph's nodes, so a known node always counts as being in the graph.
  It matches a pattern that needs no edges, and is then in the subgraph.
- With several known nodes, a match's witness is the shortest from any of them.
- An empty `:sequence` fits just the paths with no edges. An empty `:choice` fits nothing, and nor
  does a `:repeat` whose least count is above its most. Nothing inside such a repeat is asked
  about, but the parts that come before it, from the known end, still are.
- With a limit of 0 matches, a search is unfinished even if it has no known nodes.
- Where the pattern offers several steps from a node, a search asks about them all before it follows
  any. If the limit on questions stops it among them, it keeps those answers, but the matches that
  they lead to come only when I carry on.
- A match that's held back, by an order or by the limit on matches, isn't counted and is "not known
  yet".
- An order that isn't consistent changes only how the matches that are equally near are listed.
