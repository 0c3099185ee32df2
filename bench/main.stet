// Times queries on large graphs.

import pathfit { Direction, Order, Pattern, max_pattern_size }

type Link = near | far

const node_count = 1_000_000

// Each node has a `near` edge to the next one around a ring, and four `far` edges that scatter.
fn neighbors(node: Int, label: Link, _direction: Direction) -> List<Int> {
  match label {
    :near => [(node + 1) % node_count]
    :far => List.filled_by(4, i => (node * 7919 + i * 104_729 + 1) % node_count)
  }
}

fn lowest_first(a: Int, b: Int) -> Bool { a < b }

fn time(name: Str, pattern: Pattern<Int, Link>, take order: Order<Int>? = none) {
  began = Clock.monotonic()
  matches = pattern.search_from([0], neighbors, order)
  nodes = matches.nodes()
  farthest = nodes.last() else panic("each pattern here has a match")
  path = matches.witness(farthest) else panic("a match has a witness")
  searched = Clock.monotonic()
  Console.print(
    "{name}: {nodes.size} nodes, up to {path.hops.size} edges away, in {(searched - began).ms()} ms"
  )

  edges = matches.subgraph().edges
  Console.print("  subgraph: {edges.size} edges in {(Clock.monotonic() - searched).ms()} ms")
}

fn time_in_pages(
  name: Str,
  pattern: Pattern<Int, Link>,
  most_edges: Size,
  take order: Order<Int>? = none,
) {
  began = Clock.monotonic()
  var search =
    pattern.limited_search_from([0], neighbors, most_edges, most_matches: 20, order: order)
  while not search.is_finished() { search.carry_on(neighbors, most_matches: 20) }
  searched = Clock.monotonic()
  Console.print("{name}: {search.count()} nodes, 20 at a time, in {(searched - began).ms()} ms")

  edges = (search.subgraph() else panic("the search is finished")).edges
  Console.print("  subgraph: {edges.size} edges in {(Clock.monotonic() - searched).ms()} ms")
}

// In this tree, each node has ten children.
fn time_each_subgraph() {
  var matches = Pattern<Int, Link>.one_or_more(:step(:near)).search_from([0], (node, _, _) => {
    if node < node_count / 10 { List.filled_by(10, i => 10 * node + 1 + i) } else { [] }
  })

  began = Clock.monotonic()
  matches.prepare_subgraphs()
  prepared = Clock.monotonic()
  edges = matches.nodes().sum(node => matches.subgraph_for([node]).edges.size)
  Console.print("a tree: subgraphs prepared in {(prepared - began).ms()} ms")
  Console.print("  one for each match: {edges} edges in {(Clock.monotonic() - prepared).ms()} ms")
}

fn main() {
  either: Pattern<Int, Link> = :choice([:step(:near), :step(:far)])
  time("one long path", :zero_or_more(:step(:near)))
  time("any edges", :zero_or_more(either))
  time("in threes", :one_or_more(:repeat(either, 3, 3)))
  time("a long count", :repeat(:step(:near), 1, max_pattern_size - 1))
  time_in_pages("within 10 edges", :one_or_more(either), 10)
  time_in_pages("within 100 edges", :one_or_more(either), 100)
  time("one long path, in order", :zero_or_more(:step(:near)), lowest_first)
  time("any edges, in order", :zero_or_more(either), lowest_first)
  time_in_pages("within 100 edges, in order", :one_or_more(either), 100, lowest_first)
  time_each_subgraph()
}
