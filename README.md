# pathfit
Finds the nodes of a graph that are joined by paths whose edge labels follow a pattern, such as one supplier link and then any number of part-of links. It gives you each matching node once, a shortest path that shows why it matches, and the subgraph of all the edges that take part.

The graph stays wherever you keep it. You pass a neighbor function with each query, and it's asked only about the nodes and labels that the pattern leads to.

Add the package with `stet add DIR local/pathfit`, where DIR is this folder.

```stet
import local/pathfit { Direction, Pattern }

type Link = supplies | part_of

const edges: List<(Text, Link, Text)> = [
  ("Acme", :supplies, "bolt"),
  ("bolt", :part_of, "wheel"),
  ("wheel", :part_of, "bike"),
]

// The nodes that are one edge away, along the arrows or against them.
fn neighbors(node: Text, label: Link, direction: Direction) -> List<Text> {
  edges.filter_map(((source, link, target)) => match direction {
    :forward if link == label and source == node => target
    :backward if link == label and target == node => source
    else => none
  })
}

fn main() {
  goes_into: Pattern<Text, Link> = :sequence([:step(:supplies), :zero_or_more(:step(:part_of))])

  affected = goes_into.search_from(["Acme"], neighbors)
  Console.print(affected.nodes().join(", "))  // bolt, wheel, bike

  for path in goes_into.search_to(["wheel"], neighbors).witnesses() {
    Console.print("{path}")  // Acme -supplies-> bolt -part_of-> wheel
  }
}
```

demo/main.stet is a longer example, with a test on nodes, a reversal and a subgraph. `stet build demo/main.stet -o tmp/demo` builds it.

## Patterns
Nodes and labels can be of any types that can be keys of a Map.

| Pattern | What fits |
|-|-|
| `:step(label)`, `:back(label)` | One edge with that label, along its arrow or against it. |
| `:test(passes)` | No edge, at a node that passes. It takes a named function, which can carry data, as in `:test(is_among(_, on_sale))`, but can't do input or output. |
| `:sequence([p, q])` | Each in turn. |
| `:choice([p, q])` | Any one of them. |
| `:reverse(p)` | A path that fits p, walked from its end to its start. |
| `:optional(p)`, `:zero_or_more(p)`, `:one_or_more(p)` | p that many times. |
| `:repeat(p, 2, 5)`, `:repeat(p, 2, none)` | p from 2 to 5 times, or at least twice. A count costs as much as writing p out that many times. |

A path may use a node or an edge more than once.

## Queries
| If you know | Call | It returns |
|-|-|-|
| Where paths start | `pattern.search_from(starts, neighbors)` | `Matches`, of the nodes where they end |
| Where they end | `pattern.search_to(ends, neighbors)` | `Matches`, of the nodes where they start |
| Both | `pattern.shortest_path(start, end, neighbors)` | A `Witness`, or none. It stops as soon as it has one |

`neighbors` can be a closure, and can read a database or fail. A query never asks it the same thing twice, and passes on its failure, which is also how to cut a long search short.

| `Matches` has | It returns |
|-|-|
| `nodes()`, `has(node)` | The matching nodes, nearest first, or whether this is one. |
| `distance(node)` | The fewest edges in a path that makes the node match. |
| `witness(node)`, `witnesses()` | Such a path, for one node or for each. It has a `start`, `hops` and an `end()`, in the pattern's order. |
| `subgraph()` | The `nodes` and `edges` of all the paths that fit, and not just of the shortest. |
| `subgraph_for(nodes)` | The same, for only the paths that make those nodes match. |

A pattern becomes a set of stages, and the search visits each node at most once for each stage. So time and memory grow with the part of the graph that's reached, times the size of the pattern. In bench/main.stet, following any edges through a million nodes and five million edges takes 2 to 3 seconds, and their subgraph takes as long again.

## What's proved
The proofs take the pattern's stages as given, and take the graph to be the answers that a query has stored from the neighbor function. They're checked for nodes and labels that are numbers (proved.stet), and for calls that return.
- `search_from` and `search_to` miss no node that a path through the stages leads to, and find no other.
- No matching node is listed twice.
- `witness(node)` joins a known node to the matching one, by edges that are in the graph.
- No path through the stages has fewer edges than that witness.

## What's only tested
- That the stages say what the pattern does, in both directions, and that a witness's labels fit the pattern.
- The subgraph, the order of `nodes()`, and that `witnesses()` lists the same paths as `witness`.
- `shortest_path`, though it uses the same search, and stopping early is proved not to lengthen a witness.
- That a search of a finite graph ends, whatever loops there are.
- That the neighbor function is asked the right question, and only once, and that its failure is passed on.

tests/model.tests compares thousands of random queries with a slow model that has no stages and does no search.
