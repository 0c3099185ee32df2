// Makes every public call, for each of several kinds of node, label and neighbor function, with and
// without a test and an order whose lookups could panic.

import local/pathfit { Direction, Order, Pattern }

type Link = supplies | part_of

data Part { name: Text, sizes: List<u8> }

data Unlisted {}

fn is_in_stock<Node: Key>(node: Node, stock: Map<Node, Int>) -> Bool { stock[node] > 0 }

fn by_stock<Node: Key>(a: Node, b: Node, stock: Map<Node, Int>) -> Bool { stock[a] < stock[b] }

// The graph has just the edges a→b and a→c, and each of them fits the pattern.
fn call_all<Node: Key + Copy + Owned + Shown, Label: Key + Copy + Owned + Shown, E>(
  pattern: Pattern<Node, Label>,
  order: Order<Node>?,
  a: Node,
  b: Node,
  neighbors: fn(Node, Label, Direction) -> List<Node> fails E,
) {
  var matches = pattern.search_from([a], neighbors, order)
  unprepared = matches.subgraph_for([b])
  matches.prepare_subgraphs()
  path = matches.witness(b) else panic("b matches")

  var search = pattern.limited_search_from([a], neighbors, most_questions: 0, order: order)
  search.carry_on(neighbors)
  search.prepare_subgraphs()

  var between = pattern.limited_shortest_path(a, b, neighbors, most_questions: 0)
  between.carry_on(neighbors)

  checks = [
    pattern.size() is not none,
    Direction.forward.opposite() is :backward,
    path.end() == b,
    pattern.search_to([b], neighbors, order).nodes() == [a],
    pattern.limited_search_to([b], neighbors, order: order).nodes() == [a],
    pattern.shortest_path(a, b, neighbors) == path,
    matches.has(b) and matches.distance(b) == 1 and matches.subgraph().edges.size == 2,
    matches.subgraph_for([b]) == unprepared and unprepared.edges.size == 1,
    search.is_finished() and search.count() == 2 and search.least_edges_to_come() is none,
    search.nodes() == matches.nodes() and search.witnesses() == matches.witnesses(),
    search.distance(b) == :found(1) and search.witness(b) == :found(path),
    search.subgraph() == matches.subgraph() and search.subgraph_for([b]) == unprepared,
    between.is_finished() and between.least_edges_to_come() is none,
    between.path() == :found(path),
  ]

  if checks.find(false) is some(at) { panic("check {at} failed") }
  Console.print("{path}")
}

fn try_types<Node: Key + Copy + Owned + Shown, Label: Key + Copy + Owned + Shown>(
  a: Node,
  b: Node,
  c: Node,
  label: Label,
) {
  var graph = Map<(Node, Direction), List<Node>>()
  graph[(a, :forward)] = [b, c]
  graph[(b, :backward)] = [a]
  step = Pattern<Node, Label>.step(label)
  call_all(step, none, a, b, (node, _, direction) => graph[(node, direction)])

  stock = Map<Node, Int>.of_pairs([(a, 1), (b, 3), (c, 2)])
  tested: Pattern<Node, Label> = :sequence([step, :test(is_in_stock<Node>(_, stock))])
  call_all(tested, by_stock<Node>(_, _, stock), a, b, (node, _, direction) => {
    graph.get((node, direction)) else fail Unlisted {}
  })
}

fn part(name: Str) -> Part { Part { name, sizes: [8] } }

fn main() {
  try_types<Int, Int>(1, 2, 3, 0)
  try_types<Text, Link>("a", "b", "c", :supplies)
  try_types<Part, Text>(part("a"), part("b"), part("c"), "x")
  try_types<(u8, Bool), List<Int>>((1, true), (2, true), (2, false), [7])
}

// prints: 1 -0-> 2
// prints: 1 -0-> 2
// prints: a -supplies-> b
// prints: a -supplies-> b
// prints: Part { name: "a", sizes: [8] } -x-> Part { name: "b", sizes: [8] }
// prints: Part { name: "a", sizes: [8] } -x-> Part { name: "b", sizes: [8] }
// prints: (1, true) -[7]-> (2, true)
// prints: (1, true) -[7]-> (2, true)
