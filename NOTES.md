# Notes

## Open questions about the spec
None.

## Rules that must always hold
If I limit the edges, only the paths within that limit count in these rules. Rules 1 and 6 are about
a search that's finished.

1. A query finds every node that a fitting path leads to, and no other, from whichever end I ask.
2. No matching node is listed twice.
3. A witness is a real path in my graph, it joins the two ends, and it fits my pattern.
4. No path that fits has fewer edges than the witness.
5. A search of a finite graph ends, whatever loops the graph or the pattern has.
6. The subgraph has every edge that takes part in a match, and no other. The subgraph for some
   matches has every edge that takes part in those, and no other, however I get it.
7. If my neighbor function fails, I get its failure, and never a partial answer. If I was carrying a
   search on, I still have it, unfinished, with every answer given so far.
8. A query asks my neighbor function only what the pattern leads to, in fewer edges than my limit.
   It never asks the same thing twice, unless the question failed and I carry on.
9. No count, however large, makes a query crash while it prepares the pattern, whatever data its
   tests carry. A pattern whose size is above 1,000,000 is refused at once, whatever my limits are,
   and nothing is asked.
10. A pattern within that limit is never refused. Its query fails just when my neighbor function
    does, with that same failure. Reaching one of my limits isn't a failure.
11. A limit never makes an answer wrong. A search says that it's finished, that a node doesn't match
    or that there's no path only when that's so.
12. An unfinished search has the first matches of the finished one, with the same distances and
    witnesses, and has no subgraph. No match still to come is nearer than it says.
13. However I cut a search up, carrying it to the end gives the same matches, witnesses and subgraph
    as one call with the same limit on edges and the same order.
14. No search goes over a limit that I gave it.
15. Matches are listed nearest first. If I give an order, those that are equally near are in that
    order, and those that it puts level stay as they'd be without it.
16. An order never changes whether a node matches, its distance or its witness, or what's in the
    subgraph.
17. If my program imports the package and has no claims of its own, it's proved and released in a few
    seconds, without proving any of the package's claims. That goes for any nodes, labels, tests and
    order, even a test or an order whose lookup could panic.
18. If my program could be released with an earlier version of the package, it can be released
    unchanged with this one.

## Other rules
- A path may use a node or an edge more than once. A trip out along an edge and back counts as two
  edges, and an edge is in the subgraph if any path that fits uses it, however long the path is,
  up to my limit on edges.
- A test must have an answer for any node, and can't rely on another test or a step to guard it. A
  search from the ends can't know what comes before a node.
- Two edges with the same ends and label count as one.
- When several witnesses are equally short, any one may be returned. The same pattern and the same
  answers, in the same order, always give the same one.
- The package has no list of the graph's nodes, so a known node always counts as being in the graph.
  It matches a pattern that needs no edges, and is then in the subgraph.
- With several known nodes, a match's witness is the shortest from any of them.
- An empty `:sequence` fits just the paths with no edges. An empty `:choice` fits nothing, and nor
  does a `:repeat` whose least count is above its most. Nothing inside such a repeat is asked
  about, but the parts that come before it, from the known end, still are.
- The neighbor function's forward and backward answers are trusted to describe the same edges.
- A search that reaches its limit on matches is unfinished even if there are no more, and even if
  the limit is 0 and it has no known nodes.
- Where the pattern offers several steps from a node, a search asks about them all before it follows
  any. If the limit on questions stops it among them, it keeps those answers, but the matches that
  they lead to come only when I carry on.
- Because of rule 12, a search with an order lists no match at a distance until it knows all of
  them. So one match can take all the questions that lead to that distance, and a limit on questions
  or a failure that comes among them holds back every match there. A match that's held back, by that
  or by the limit on matches, isn't counted and is "not known yet".
- An order that isn't consistent changes only how the matches that are equally near are listed.
- The number of edges that any match still to come must have is a lower bound. It doesn't promise
  that a match has that many, or that there's one at all.
- A search runs out of room at 2^32 visits. A subgraph can panic beyond 2^30 visits or moves. Each
  takes more than ten gigabytes to reach.
