# Reviews

## 2027-01-07, at e38da0c
**No bug found.**

### What I tried
All of it ran in programs that get the package by `stet add`.
- 4,500 random queries against a separate model, on graphs of up to 150 nodes, with records for nodes and a neighbor function that keeps state. Each ran whole, cut up by limits and failures, in an order with many ties, and in an inconsistent order. Matches, witnesses, pages, questions and subgraphs all agreed.
- Patterns at the size limit, nested up to 999,999 deep, and one that's 3,000,000 deep, which is refused. Limits of 0 and of the largest Int, and carrying on a search that has been copied.
- A million equally near matches, in an order with ties and in one that uses `<=`. A million matches fetched one at a time, a path of a million edges found one question at a time, and 300,000 known nodes by name. Each took under 2 seconds.
- README.md's four examples, and `stet release` of a program whose neighbor function reads files.

### For the owner to decide
None of these breaks a rule, but each could hurt a user.
1. **Should patterns from outside have a limit on work?** No limit bounds it, and the size that README.md suggests doesn't keep memory small. `:repeat(x, 1, 199)` has size 200. On 2,000 nodes it took 32 MB with 2 edges from each, and 1.3 GB with 200. README.md said that memory grows with the nodes, and now says nodes and edges. With `most_matches: 1`, `:repeat(x, 2000, none)` on 10,000 nodes and 20,000 edges took 5 seconds and 1.5 GB.
2. **Should a repeat share its test's data?** It's copied for each count, as README.md says, and `size()` doesn't show that. A step and a test that carries a Set of a million numbers, repeated 1 to 60 times, has size 181. It took 1.5 GB on a graph of two nodes, and 33 MB with the Set in a Frozen.
3. **Does it matter that short witnesses can be slow to read?** Take `:sequence([:repeat(:optional(y), 100_000, 100_000), x])`, from a node with 100,000 x edges and no y. The search and its subgraph took 0.06 seconds, but `witnesses()` took 61, though each has one edge. With a count of 1,000 it took 0.6. I don't count it as a bug, since such a pattern is unlikely unless it's hostile.
4. **Should a search notice that the graph has changed?** It trusts that it hasn't, as README.md says, but a database can change between pages. I fetched one match of one-or-more x with the edge 0→1, replaced that edge by 1→2, and carried on. The search finished with the witness `0 -x-> 1 -x-> 2`, which was never in the graph. Likewise, if `neighbors` returns `[]` for every `:backward` question, `search_to` finds nothing, with no warning.
5. **Are tests enough for these?** No proof covers that the list follows an order, that pages neither skip nor repeat a match, or the answers from a neighbor function that reads a database. The random queries above found nothing wrong with the first two, or with a function that keeps state.

## 2027-01-07, at 2703d6e
**No bug found.** This second review looked only where the one above didn't.

### What I tried
All but the last line ran in programs that get the package by `stet add`.
- Nodes and labels of the types that the proofs don't cover: empty and odd text, optionals, `()`, Bools, lists, trees, tuples, Decimals, records, Frozen and i128. For each of 11 pairs of types, 1,000 random graphs and patterns went through five kinds of query, with orders and limits. Every answer was the same as with numbers in their place.
- The package inside a library that's built for JavaScript, Wasm and Python. All three gave the same answers to 2,000 random cases, and handled a pattern that's 200,000 deep, huge counts, and nodes and limits at the largest Int.
- 50 tasks that query one pattern at once, with a neighbor function that waits. A search in order that 49 deadlines cut short, and that still ended with the whole answer. A neighbor function that runs queries itself. `tasks.isolated` with a memory limit, which stopped a costly pattern and let the program go on.
- Awkward shapes, of a million nodes each: a hub, ids that are multiples of 2^16 up to 2^40, one node listed a million times, a chain's subgraph, a search that's kept in a Map between pages, and a test whose Set isn't Frozen. Each search took about a second.
- `stet release` of programs whose tests and orders can panic, `stet prove deps` in an importer, and an importer's own `claim terminates`. All passed.
- The demo and the benchmark, whose times are about what README.md says.

### For the owner to decide
None of these breaks a rule, and the five above are still open.
1. **Should one test on nodes be able to guard the next?** It can from the starts, but not from the ends, since `search_to` runs the tests last to first. README.md doesn't say so. Take `:sequence([:step(x), :test(is_part), :test(is_heavy(_, weights))])`, where `is_heavy` reads `weights[node]` and only parts have a weight. Acme has an x edge to part1 and one to advice. `search_from(["Acme"])` gave part1, but `search_to(["part1", "advice"])` panicked in `is_heavy`, on advice. I don't count it as a bug, since a test is a function of any node, and the panic is the caller's.
2. **Should `shortest_path` use both of its ends?** It searches only from the start, so its cost can depend greatly on which way the pattern is written. In a tree with 10 children to a node, one-or-more x from the root to the last leaf, 7 edges away, took 1,111,111 questions, 10 seconds and 2.2 GB. The reversed pattern from that leaf to the root took 7 questions.
3. **Is a subgraph for each match a use that should be fast?** Each `subgraph_for` goes through the whole search, as README.md says. With one node that has 10,000 edges, a call for each match took 2.4 seconds in all. With 30,000 it took 30, though each subgraph has one edge.
4. **Should importers be able to rely on "It doesn't panic"?** That's proved for the package's own calls, and I saw no panic in its code. But a program with text for nodes that calls `search_from` under `must not panic` doesn't pass `stet prove`, which says that a release rejects it. `claim never panics` on the caller isn't proved either. `must only panic explicitly` works.
