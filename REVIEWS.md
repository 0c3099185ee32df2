# Reviews

## 2027-01-07, at e38da0c
**No bug found.**

### What I tried
All of it ran in programs that get the package by `stet add`.
- 4,500 random queries against a separate model, on graphs of up to 150 nodes, with records for nodes and a neighbor function that keeps state. Each ran whole, cut up by limits and failures, in an order with many ties, and in an inconsistent order. Matches, witnesses, pages, questions and subgraphs all agreed.
- Patterns at the size limit, nested up to 999,999 deep, and one that's 3,000,000 deep, which is refused. Limits of 0 and of the largest Int, and carrying on a search that has been copied.
- A million equally near matches, in an order with ties and in one that uses `<=`. A million matches fetched one at a time, a path of a million edges found one question at a time, and 300,000 known nodes by name. Each took under 2 seconds.
- README.md's four examples, and `stet release` of a program whose neighbor function reads files.

### For the owner to decide
None of these breaks a rule, but each could hurt a user.
1. **Should patterns from outside have a limit on work?** No limit bounds it, and the size that README.md suggests doesn't keep memory small. `:repeat(x, 1, 199)` has size 200. On 2,000 nodes it took 32 MB with 2 edges from each, and 1.3 GB with 200. README.md said that memory grows with the nodes, and now says nodes and edges. With `most_matches: 1`, `:repeat(x, 2000, none)` on 10,000 nodes and 20,000 edges took 5 seconds and 1.5 GB.
2. **Should a repeat share its test's data?** It's copied for each count, as README.md says, and `size()` doesn't show that. A step and a test that carries a Set of a million numbers, repeated 1 to 60 times, has size 181. It took 1.5 GB on a graph of two nodes, and 33 MB with the Set in a Frozen.
3. **Does it matter that short witnesses can be slow to read?** Take `:sequence([:repeat(:optional(y), 100_000, 100_000), x])`, from a node with 100,000 x edges and no y. The search and its subgraph took 0.06 seconds, but `witnesses()` took 61, though each has one edge. With a count of 1,000 it took 0.6. I don't count it as a bug, since such a pattern is unlikely unless it's hostile.
4. **Should a search notice that the graph has changed?** It trusts that it hasn't, as README.md says, but a database can change between pages. I fetched one match of one-or-more x with the edge 0→1, replaced that edge by 1→2, and carried on. The search finished with the witness `0 -x-> 1 -x-> 2`, which was never in the graph. Likewise, if `neighbors` returns `[]` for every `:backward` question, `search_to` finds nothing, with no warning.
5. **Are tests enough for these?** No proof covers that the list follows an order, that pages neither skip nor repeat a match, or the answers from a neighbor function that reads a database. The random queries above found nothing wrong with the first two, or with a function that keeps state.
