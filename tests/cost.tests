// Tests how much work it takes to prepare a pattern and to read an answer.

import pathfit { Direction, Pattern }

type Route = Pattern<Int, Text>

const x: Route = :step("x")

// The edges are 0 -x-> 1 and 1 -x-> 0.
fn two_nodes(node: Int, _label: Text, _direction: Direction) -> List<Int> { [1 - node] }

fn is_among(node: Int, nodes: Set<Int>) -> Bool { nodes.has(node) }

// A test that carries a plain set of 20,000 numbers.
fn in_set_from(lowest: Int) -> Route {
  :test(is_among(_, Set.of(List.filled_by(20_000, i => lowest + i))))
}

test "a test that carries a large set can have large counts around it" {
  body: Route = :sequence([x, in_set_from(0)])
  pattern = each(Route.repeat(body, 1, 100_000), Route.repeat(:repeat(body, 1, 300), 1, 300))
  for matches in [pattern.search_from([0], two_nodes), pattern.search_to([0], two_nodes)] {
    expect matches.nodes().map(node => (node, matches.distance(node))) == [(1, 1), (0, 2)]
  }

  expect "{try pattern.shortest_path(0, 0, two_nodes)}" == "0 -x-> 1 -x-> 0"
}

test "two tests inside a large count each keep their own set" {
  pattern: Route = :repeat(:sequence([x, in_set_from(0), x, in_set_from(1)]), 1, 50_000)
  for matches in [pattern.search_from([1], two_nodes), pattern.search_to([1], two_nodes)] {
    expect matches.nodes() == [1] and matches.distance(1) == 2
  }

  expect pattern.search_from([0], two_nodes).nodes().is_empty()
  expect pattern.search_to([0], two_nodes).nodes().is_empty()
}
