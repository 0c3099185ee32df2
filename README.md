# pathfit
This package finds the nodes of a graph that are joined by paths whose edge labels follow a pattern, such as one supplier link and then any number of part-of links. It gives you each matching node once, a shortest path that shows why it matches, and the subgraph of all the edges that take part.

The graph stays wherever you keep it. You pass a neighbor function with each query, and it's asked only about the nodes and labels that the pattern leads to.

## A first query
Make a program and add the package to it, where DIR is this folder:

```sh
stet new app tool empty
cd app
stet add DIR local/pathfit
```

Put this in src/main.stet, and run it with `stet run`. It prints the two lines that its comments show.

```stet
import local/pathfit { Direction, Pattern }

type Link = supplies | part_of

const edges: List<(Text, Link, Text)> = [
  ("Acme", :supplies, "bolt"),
  ("bolt", :part_of, "wheel"),
  ("wheel", :part_of, "bike"),
]

// The nodes that are one edge away, along the arrows or against them.
fn neighbors(node: Text, label: Link, direction: Direction) -> List<Text> {
  edges.filter_map(((source, link, target)) => match direction {
    :forward if link == label and source == node => target
    :backward if link == label and target == node => source
    else => none
  })
}

fn main() {
  goes_into: Pattern<Text, Link> = :sequence([:step(:supplies), :zero_or_more(:step(:part_of))])

  affected = goes_into.search_from(["Acme"], neighbors)
  Console.print(affected.nodes().join(", "))  // bolt, wheel, bike

  for path in goes_into.search_to(["wheel"], neighbors).witnesses() {
    Console.print("{path}")  // Acme -supplies-> bolt -part_of-> wheel
  }
}
```

demo/main.stet is a longer example, with a test on nodes, a reversal and a subgraph. `stet build demo/main.stet -o tmp/demo` builds it.

## Patterns
Nodes and labels can be of any types that can be keys of a Map.

| Pattern | What fits |
|-|-|
| `:step(label)`, `:back(label)` | One edge with that label, along its arrow or against it. |
| `:test(passes)` | No edge, at a node that passes. It takes a named function, which can carry data, as in `:test(is_among(_, on_sale))`, but can't do input or output. |
| `:sequence([p, q])` | Each in turn. |
| `:choice([p, q])` | Any one of them. |
| `:reverse(p)` | A path that fits p, walked from its end to its start. |
| `:optional(p)`, `:zero_or_more(p)`, `:one_or_more(p)` | p that many times. |
| `:repeat(p, 2, 5)`, `:repeat(p, 2, none)` | p from 2 to 5 times, or at least twice. A count costs as much as writing p out that many times. |

A path may use a node or an edge more than once.

**A test must have an answer for any node.** It can't rely on another test or a step to guard it, since a search from the ends meets a pattern's parts last to first, and can't know what comes before a node. So put a guard and its lookup in one test:

```stet
// Only parts have a weight.
fn is_heavy_part(node: Text, weights: Map<Text, Int>) -> Bool {
  node.starts_with("part") and weights[node] > 5
}

fn supplies_heavy_part(weights: Map<Text, Int>) -> Pattern<Text, Link> {
  :sequence([:step(:supplies), :test(is_heavy_part(_, weights))])
}
```

A query copies a test's data once for each place where you wrote the test, whatever the counts around it are. To save even that copy, carry the data in a Frozen, as the demo does.

## The limit on a pattern's size
A pattern's size is its number of parts, with the counts written out.

| Pattern | Its size |
|-|-|
| A step, a backward step or a test | 1 |
| A sequence, a choice, a reversal, an optional, a zero-or-more or a one-or-more | 1, plus the size of each pattern in it |
| `:repeat(p, least, most)` | 1, plus the size of p times `most`. It's just 1 if `least` is above `most` |
| `:repeat(p, least, none)` | 1, plus the size of p times `least`, or times 1 if that's 0 |

So nested counts multiply. For no upper limit pass `none`, and not a huge number.

All three queries refuse a pattern whose size is above 1,000,000, which is `max_pattern_size`. They fail with `PatternTooLarge` before they call the neighbor function or any node test, whatever the graph, the known nodes and your limits are. A refusal's time and memory don't grow with the counts.

**On a large graph, hold patterns that come from outside to a lower limit of your own,** since a search's memory still grows with the nodes and edges that it reaches, times the pattern's size. Even on one node, a pattern at the limit can take 400 MB. `pattern.size()` returns the size without running a query, or none if it's above 1,000,000.

```stet
if pattern.size() is not some(size) or size > 200 { fail SearchTooComplex {} }
```

To handle just the refusal, write `catch PatternTooLarge(refusal) { … }` after the query. The neighbor function's failures keep their own types. If that function runs a query itself, have it turn a refusal into a failure of its own, since the compiler won't let you catch one by name that could be either query's.

## Queries
| If you know | Call | It returns |
|-|-|-|
| Where paths start | `pattern.search_from(starts, neighbors)` | `Matches`, of the nodes where they end |
| Where they end | `pattern.search_to(ends, neighbors)` | `Matches`, of the nodes where they start |
| Both | `pattern.shortest_path(start, end, neighbors)` | A `Witness`, or none. It stops as soon as it has one |

`shortest_path` searches from the start alone, and not from both ends, so it may explore everything that's nearer to the start than the end is. If the graph branches less from the end, search for `:reverse(pattern)` from the end to the start, which gives you a path in that direction.

`neighbors` can be a closure, and can read a database or fail. A query never asks it the same thing twice, and passes on its failure. To cut a long search short, give it limits, as the next section shows.

| `Matches` has | It returns |
|-|-|
| `nodes()`, `has(node)` | The matching nodes, nearest first, or whether this is one. |
| `distance(node)` | The fewest edges in a path that makes the node match. |
| `witness(node)`, `witnesses()` | Such a path, for one node or for each. It has a `start`, `hops` and an `end()`, in the pattern's order. The time to read one depends on its edges, and not on the pattern's size. |
| `subgraph()` | The `nodes` and `edges` of all the paths that fit, and not just of the shortest. |
| `subgraph_for(nodes)` | The same, for only the paths that make those nodes match. Each call goes through the whole search, unless you've prepared for it, as below. |

A pattern becomes a set of stages, and the search visits each node at most once for each stage. So time and memory grow with the part of the graph that's reached, times the size of the pattern. In bench/main.stet, following any edges through a million nodes and five million edges takes 2 to 3 seconds, and their subgraph takes as long again.

## A subgraph for each match
If you want many subgraphs from one search, call `prepare_subgraphs()` first:

```stet
fn print_links(goes_into: Pattern<Text, Link>) {
  var affected = goes_into.search_from(["Acme"], neighbors)
  affected.prepare_subgraphs()
  for product in affected.nodes() {
    Console.print("{product}: {affected.subgraph_for([product]).edges.size} links")
  }
}
```

That goes through the search once, in less time than `subgraph()` takes, and keeps an index with the matches. Each `subgraph_for` then takes time only for the part of the search that leads to its nodes, and gives the same nodes and edges, in the same order. For a single subgraph, it isn't worth preparing.

A `LimitedSearch` has `prepare_subgraphs()` too. Call it once the search is finished, since it does nothing before then.

## Listing matches in your own order
Matches that are equally near come in the order that the search meets them, which depends on how `neighbors` lists them. To choose it yourself, pass an `order` to `search_from`, `search_to` or their limited forms:

```stet
fn by_name(a: Text, b: Text) -> Bool { a < b }

fn print_related() {
  related: Pattern<Text, Link> = :zero_or_more(:choice([:back(:part_of), :step(:part_of)]))

  as_met = related.search_from(["wheel"], neighbors)
  Console.print(as_met.nodes().join(", "))  // wheel, bolt, bike

  in_order = related.search_from(["wheel"], neighbors, order: by_name)
  Console.print(in_order.nodes().join(", "))  // wheel, bike, bolt
}
```

An `Order` says whether its first node comes before its second, so compare with `<` or `>`, and not `<=` or `>=`. It's trusted to be consistent. Like a test, it's a named function that can carry data, as in `order: by_rank(_, _, ranks)`, but can't do input or output. A search copies that data once, unless it's in a Frozen.

Matches are still nearest first, and nodes that the order puts level stay as they'd be without it. `witnesses()` follows `nodes()`. An order doesn't change which nodes match, their distances or witnesses, or what's in the subgraph. It costs one sort of the matches at each distance, which adds about a second to the benchmark's million nodes.

## Limiting a search, and carrying it on
Each query has a form that takes limits. A limit is a whole number from 0 up, any of them can be left out, and reaching one isn't a failure. This fetches the matches within 100 links, a page of 20 at a time:

```stet
var search = goes_into.limited_search_from(["Acme"], neighbors, most_edges: 100, most_matches: 20)
var shown = 0
loop {
  for node in search.nodes(skip: shown) { Console.print(node) }
  shown = search.count()
  if search.is_finished() { break }
  search.carry_on(neighbors, most_matches: 20)
}
```

A search that fills its page is unfinished even if there are no more matches, so the last page may be empty.

| Call | Its limits | It returns |
|-|-|-|
| `pattern.limited_search_from(starts, neighbors)` | `most_edges`, `most_matches`, `most_questions` | A `LimitedSearch` |
| `pattern.limited_search_to(ends, neighbors)` | The same | A `LimitedSearch` |
| `pattern.limited_shortest_path(start, end, neighbors)` | `most_edges`, `most_questions` | A `PathSearch` |

| Limit | What it does |
|-|-|
| `most_edges` | Only paths with at most that many edges in all count, for the matches and for the subgraph. Nothing is asked unless the pattern leads to it in fewer. A large number costs nothing, so prefer this to a counted repeat. |
| `most_matches` | The search stops, unfinished, as soon as it has that many. |
| `most_questions` | `neighbors` is called at most that many times. The search stops, unfinished, only if it needs one more answer. That doesn't bound the work of a large count, which may need no new questions. |

| `LimitedSearch` has | It returns |
|-|-|
| `is_finished()`, `count()` | Whether it has all the matches, and how many it has. |
| `nodes()`, `witnesses()` | The matches so far, which are the first ones of the finished answer. `skip: n` leaves out the first n, and takes no time for them. |
| `distance(node)`, `witness(node)` | A `Finding`, which is `:found(…)`, `:no_match` or `:not_known_yet`. Only a finished search says `:no_match`. |
| `least_edges_to_come()` | A number of edges that any match still to come must have, or none if it's finished. It's never below the last match's distance. It doesn't promise that a match has that many, or that there's one at all. |
| `subgraph()`, `subgraph_for(nodes)` | The subgraph, or none if it's unfinished. |

A `PathSearch` has `is_finished()`, `least_edges_to_come()` and `path()`, which is a `Finding` too.

`search.carry_on(neighbors)` goes on from where either kind stopped, and does nothing to a finished search. Pass a neighbor function for the same graph, and any fresh limits on further matches and questions. The limit on edges and any order stay as they began. However you cut a search up, it ends with the same matches, witnesses and subgraph, and no answered question is asked again.

With an order, a search lists no match at a distance until it knows all that are as near, since any of them could come first. So a page of one match can take all the questions that lead to its distance, and a call that's stopped among those lists none of them yet.

If `neighbors` fails during `carry_on`, you get its failure and keep the search, which may have gained matches before then. Carry on again, and only the question that failed is repeated. A failure in the first call leaves you no search, so if that matters, begin with `most_questions: 0`.

## Releasing your program
If your program has no claims of its own, releasing it proves none of the package's, and takes a few seconds. That goes for any nodes, labels, tests and order.

If it has any claim at all, the compiler proves some of the package's again, for your types and tests, which takes about half a minute the first time. It does the same under `must only panic explicitly` if it can't otherwise prove a guard of yours.

**A release is refused if your program has both a claim of its own and a node test that could panic.** So is one that has such a test and such a guard. In either case, write `weights.get(node) is some(weight) and weight > 5`, and not `weights[node] > 5`.

## What's proved
meaning.stet says what it is for a path to fit a pattern and for an answer to be right, with no stages or search in it. The proofs tie the queries to that, within the bounds that the next section gives. They hold from either end and with or without an order. If you limit the edges, only the paths within that limit count.

- **Matches.** A finished search has every node that a fitting path leads to, and no other. At any stop, each match so far is a real one, and they're listed once each, nearest first.
- **Witnesses.** A witness is a path in the graph that fits the pattern and joins a known node to its match. No such path has fewer edges, and `distance` is its number of edges. `witnesses()` follows `nodes()`, and `end()` is a path's last node. `shortest_path` returns such a path, or none only if there isn't one.
- **Subgraphs.** A search has a subgraph just when it's finished. That has every node and edge of the matching paths, once each, and no others, whether or not it was prepared.
- **What a limited search says.** It says `:no_match` only if there's no path, and `:not_known_yet` just when it's unfinished and hasn't listed the node. No match that's still to come has fewer edges than `least_edges_to_come()`, and no match so far has more. That holds however often it has been carried on, and whichever of those calls failed.
- **Limits.** A call finds no more matches and asks no more questions than its limits allow. It stops unfinished only when it fails or reaches one of those two limits. Carrying on a finished search changes nothing.
- **Questions.** A query that succeeds has asked each question only once. Carrying on never asks a question that has been answered, even after a failure.
- **Size.** `size()` returns the size that's defined above, and is none just when that's above 1,000,000. Just those patterns are refused, before they're prepared or anything is asked.
- **Failures.** Any other query, and any `carry_on`, fails just when the neighbor function does, with that same failure, and asks nothing after that.
- **Two parts of an order.** No match is listed until all that are as near have been found. The routine that sorts them loses none, follows a consistent order, and keeps level nodes as the search met them.
- **Ending.** A search of a finite graph ends, whatever loops the graph and the pattern have. It visits each node at most once for each stage, and there are at most twice as many stages as the pattern's size, plus one. `size()`, reading the matches and preparing subgraphs all end too.
- **Panics.** In the package's own calls, none of those panics unless the neighbor function, a node test or the order does. The exception is a subgraph of a search with more than 2^30 visits or moves.

## Where the proofs stop
- **The proofs about answers cover a neighbor function that only works its answer out from data in memory.**
- They're checked for nodes and labels that are numbers, with any graph, any test of whether a node is in a list, and any order by a number for each node (proved.stet). Other types, tests and orders run the same generic code.
- They take it that the neighbor function describes one finite graph, with the same edges forward and backward, and that the graph doesn't change between calls. Nothing checks that, so a search that's carried on after a change can give a path that never existed.
- They take it that the neighbor function, the node tests and the order end, and that memory doesn't run out. A search that needs more than 2^32 visits counts as out of memory. That limit and the subgraph's each take more than ten gigabytes to reach.
- **Your own program doesn't inherit the proofs about panics,** whether its nodes are text or numbers. Under `must not panic`, the compiler rejects it at the query and where it reads the matches. Put `must only panic explicitly` at the top of your file instead. That proves the indexes, sums and other guards in your own code, and leaves the package's to be checked as it runs.

## What's only tested
- **Neighbor functions with effects.** One that reads a database or a file, or changes a variable, gets the same answers.
- **Pages.** At every stop, a search that's cut up has the first matches of a single call, in the same order and with the very same witnesses. So pages neither skip nor repeat a match.
- **Orders.** Equally near matches are listed in your order, as soon as all of them are known. The search has the very same witnesses as one with no order, asks the same questions, and lists level nodes as that one does.
- **Which questions are asked.** The neighbor function is asked just what the pattern leads to. Nothing is asked beyond the limit on edges, or beyond the last match's distance when the limit on matches is reached. A search that stops at its limit on questions really needs another answer. A query that fails asked nothing twice before it did. `shortest_path` stops early, even in an endless graph.
- **Ties.** The same query gives the same witnesses each time. A prepared subgraph lists its nodes and edges in the same order as an unprepared one.
- **Costs.** Carrying on redoes no work, and a large limit on edges costs nothing. A query copies a test's data only once. A prepared `subgraph_for` does no work for the rest of the search, and the work of reading a witness doesn't grow with the pattern. `size()` and a refusal are quick however large the counts are, and a refused query calls no node test.
- **Text.** A witness prints as the first example shows, and a refusal's message gives the limit.
- **Releases.** A program that imports the package can be released, with or without a claim of its own. That's tried on sample programs, one of which makes every public call.

Besides their fixed cases, the tests compare thousands of random queries with a slow model that has no stages and does no search. They do so with random orders, limits and failures too.

AGENTS.md says where the code, the proofs and the tests are.
