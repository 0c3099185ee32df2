// Tests how much work it takes to prepare a pattern and to read an answer.

import pathfit { Direction, Pattern }

type Route = Pattern<Int, Text>

const x: Route = :step("x")

// The edges are 0 -x-> 1 and 1 -x-> 0.
fn two_nodes(node: Int, _label: Text, _direction: Direction) -> List<Int> { [1 - node] }

fn is_among(node: Int, nodes: Set<Int>) -> Bool { nodes.has(node) }

// A test that carries a plain set of 20,000 numbers.
fn in_set_from(lowest: Int) -> Route {
  :test(is_among(_, Set.of(List.filled_by(20_000, i => lowest + i))))
}

test "a test that carries a large set can have large counts around it" {
  body: Route = :sequence([x, in_set_from(0)])
  pattern = each(Route.repeat(body, 1, 100_000), Route.repeat(:repeat(body, 1, 300), 1, 300))
  for matches in [pattern.search_from([0], two_nodes), pattern.search_to([0], two_nodes)] {
    expect matches.nodes().map(node => (node, matches.distance(node))) == [(1, 1), (0, 2)]
  }

  expect "{try pattern.shortest_path(0, 0, two_nodes)}" == "0 -x-> 1 -x-> 0"
}

test "two tests inside a large count each keep their own set" {
  pattern: Route = :repeat(:sequence([x, in_set_from(0), x, in_set_from(1)]), 1, 50_000)
  for matches in [pattern.search_from([1], two_nodes), pattern.search_to([1], two_nodes)] {
    expect matches.nodes() == [1] and matches.distance(1) == 2
  }

  expect pattern.search_from([0], two_nodes).nodes().is_empty()
  expect pattern.search_to([0], two_nodes).nodes().is_empty()
}

// Each node from 0 to 11,110 has ten children.
fn tree(node: Int, _label: Text, _direction: Direction) -> List<Int> {
  if node <= 11_110 { List.filled_by(10, i => 10 * node + 1 + i) } else { [] }
}

test "each of 111,110 matches has its own subgraph" {
  var matches = Route.one_or_more(x).search_from([0], tree)
  matches.prepare_subgraphs()
  nodes = matches.nodes()
  expect nodes.size == 111_110
  expect nodes.sum(node => matches.subgraph_for([node]).edges.size) == 543_210

  last = matches.subgraph_for([111_110])
  expect last.nodes == [0, 10, 110, 1110, 11_110, 111_110]
  expect last.edges.map(edge => (edge.source, edge.target))
    == [(0, 10), (10, 110), (110, 1110), (1110, 11_110), (11_110, 111_110)]
}

test "each match of a limited search that's finished has its own subgraph" {
  var search = Route.one_or_more(x).limited_search_from([0], tree, most_edges: 4)
  search.prepare_subgraphs()
  expect search.count() == 11_110
  subgraphs = search.nodes().filter_map(node => search.subgraph_for([node]))
  expect subgraphs.sum(subgraph => subgraph.edges.size) == 43_210
}

test "a subgraph spends no work on edges that only paths beyond the limit would use" {
  // Node 1 is a hub. It has 50,000 edges out, and 50,000 in that are too late to go on from.
  var search = Route.one_or_more(x).limited_search_from(
    [0],
    (node, _, _) => match node {
      0 => List.filled_by(50_001, i => i + 1)
      1 => List.filled_by(50_000, i => -1 - i)
      else => [1]
    },
    most_edges: 2,
  )

  search.prepare_subgraphs()
  for node in -50_000..0 { expect search.subgraph_for([node])?.nodes == [0, 1, node] }
}

const many_skips: Route = :repeat(:optional(:step("y")), 100_000, 100_000)

// Node 0 has x edges to the numbers from 1 to 100,000, or from them if that's what is asked.
fn star(node: Int, label: Text, _direction: Direction) -> List<Int> {
  if node == 0 and label == "x" { List.filled_by(100_000, i => i + 1) } else { [] }
}

test "short witnesses of a large pattern can be read all at once, or one at a time" {
  matches = Route.sequence([many_skips, x]).search_from([0], star)
  paths = matches.witnesses()
  expect paths.map(path => "{path}") == List.filled_by(100_000, i => "0 -x-> {i + 1}")
  for at, path in paths { expect matches.witness(at + 1) == path }
}

test "short witnesses of a large pattern can be read in pages, back from the end" {
  var search = Route.sequence([x, many_skips]).limited_search_to([0], star, most_matches: 100)
  var paths = search.witnesses()
  while not search.is_finished() {
    search.carry_on(star, most_matches: 100)
    paths.append(search.witnesses(skip: paths.size))
  }

  expect paths.map(path => "{path}") == List.filled_by(100_000, i => "{i + 1} -x-> 0")
}
