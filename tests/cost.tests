// Tests how much work it takes to prepare a pattern and to read an answer.

import pathfit { Direction, Pattern }
import random
import runtime
import ./calls { neighbors_among, pattern_of, run, run_limited }
import ./generators { random_edge_limit, random_query }
import ./model { Call, EdgeLimit, Label, Query, Question, Shape }

type Route = Pattern<Int, Text>

const x: Route = :step("x")

// The edges are 0 -x-> 1 and 1 -x-> 0.
fn two_nodes(node: Int, _label: Text, _direction: Direction) -> List<Int> { [1 - node] }

fn is_among(node: Int, nodes: Set<Int>) -> Bool { nodes.has(node) }

// A test that carries a plain set of 20,000 numbers.
fn in_set_from(lowest: Int) -> Route {
  :test(is_among(_, Set.of(List.filled_by(20_000, i => lowest + i))))
}

test "a test that carries a large set can have large counts around it" {
  body: Route = :sequence([x, in_set_from(0)])
  pattern = each(Route.repeat(body, 1, 100_000), Route.repeat(:repeat(body, 1, 300), 1, 300))
  for matches in [pattern.search_from([0], two_nodes), pattern.search_to([0], two_nodes)] {
    expect matches.nodes().map(node => (node, matches.distance(node))) == [(1, 1), (0, 2)]
  }

  expect "{try pattern.shortest_path(0, 0, two_nodes)}" == "0 -x-> 1 -x-> 0"
}

test "two tests inside a large count each keep their own set" {
  pattern: Route = :repeat(:sequence([x, in_set_from(0), x, in_set_from(1)]), 1, 50_000)
  for matches in [pattern.search_from([1], two_nodes), pattern.search_to([1], two_nodes)] {
    expect matches.nodes() == [1] and matches.distance(1) == 2
  }

  expect pattern.search_from([0], two_nodes).nodes().is_empty()
  expect pattern.search_to([0], two_nodes).nodes().is_empty()
}

// Each node from 0 to 11,110 has ten children.
fn tree(node: Int, _label: Text, _direction: Direction) -> List<Int> {
  if node <= 11_110 { List.filled_by(10, i => 10 * node + 1 + i) } else { [] }
}

test "each of 111,110 matches has its own subgraph" {
  var matches = Route.one_or_more(x).search_from([0], tree)
  matches.prepare_subgraphs()
  nodes = matches.nodes()
  expect nodes.size == 111_110
  expect nodes.sum(node => matches.subgraph_for([node]).edges.size) == 543_210

  last = matches.subgraph_for([111_110])
  expect last.nodes == [0, 10, 110, 1110, 11_110, 111_110]
  expect last.edges.map(edge => (edge.source, edge.target))
    == [(0, 10), (10, 110), (110, 1110), (1110, 11_110), (11_110, 111_110)]
}

test "each match of a limited search that's finished has its own subgraph" {
  var search = Route.one_or_more(x).limited_search_from([0], tree, most_edges: 4)
  search.prepare_subgraphs()
  expect search.count() == 11_110
  subgraphs = search.nodes().filter_map(node => search.subgraph_for([node]))
  expect subgraphs.sum(subgraph => subgraph.edges.size) == 43_210
}

test "a subgraph spends no work on edges that only paths beyond the limit would use" {
  // Node 1 is a hub. It has 50,000 edges out, and 50,000 in that are too late to go on from.
  var search = Route.one_or_more(x).limited_search_from(
    [0],
    (node, _, _) => match node {
      0 => List.filled_by(50_001, i => i + 1)
      1 => List.filled_by(50_000, i => -1 - i)
      else => [1]
    },
    most_edges: 2,
  )

  search.prepare_subgraphs()
  for node in -50_000..0 { expect search.subgraph_for([node])?.nodes == [0, 1, node] }
}

const many_skips: Route = :repeat(:optional(:step("y")), 100_000, 100_000)

// Node 0 has x edges to the numbers from 1 to 100,000, or from them if that's what is asked.
fn star(node: Int, label: Text, _direction: Direction) -> List<Int> {
  if node == 0 and label == "x" { List.filled_by(100_000, i => i + 1) } else { [] }
}

test "short witnesses of a large pattern can be read all at once, or one at a time" {
  matches = Route.sequence([many_skips, x]).search_from([0], star)
  paths = matches.witnesses()
  expect paths.map(path => "{path}") == List.filled_by(100_000, i => "0 -x-> {i + 1}")
  for at, path in paths { expect matches.witness(at + 1) == path }
}

test "short witnesses of a large pattern can be read in pages, back from the end" {
  var search = Route.sequence([x, many_skips]).limited_search_to([0], star, most_matches: 100)
  var paths = search.witnesses()
  while not search.is_finished() {
    search.carry_on(star, most_matches: 100)
    paths.append(search.witnesses(skip: paths.size))
  }

  expect paths.map(path => "{path}") == List.filled_by(100_000, i => "{i + 1} -x-> 0")
}

// Returns the work that a call does, copying included, as the test runner counts it. Unlike a time,
// that's the same on any machine.
fn work_of<E>(call: fn() fails E) -> Int fails E {
  before = runtime.read(:test_steps) else panic("a native test counts its steps")
  call()
  (runtime.read(:test_steps) else panic("a native test counts its steps")) - before
}

// Returns the work of copying the pattern once, and the work of a query with it.
fn Query.work_with(self, ballast: [Int], call: Call) -> (Int, Int) {
  (pattern, known) = (pattern_of(@shape, ballast), @known.map(Int))
  var copies = List<Pattern<Int, Label>>()
  copying = work_of(() => copies.push(pattern))
  searching = work_of(() => match call {
    :search_from =>
      _ = pattern.search_from(known, (n, l, way) => neighbors_among(@graph, n, l, way))
    :search_to => _ = pattern.search_to(known, (n, l, way) => neighbors_among(@graph, n, l, way))
    :shortest_path =>
      _ = pattern.shortest_path(0, 1, (n, l, way) => neighbors_among(@graph, n, l, way))
  })

  (copying, searching)
}

test "whatever the counts are, a query's tests cost it no more than one copy of their data" {
  call = each(Call.all)
  var rng = random.new(6), counted_queries = 0
  for _ in 0..1000 {
    query = random_query(edit rng)
    (light_copy, light_search) = query.work_with([0], call)
    (heavy_copy, heavy_search) = query.work_with(List.filled(1000, 0), call)
    expect heavy_search - light_search <= heavy_copy - light_copy
    if heavy_copy > light_copy and query.shape is :repeat(_, 2..=3, none) { counted_queries += 1 }
  }

  // This guards against a generator that only makes easy queries.
  expect counted_queries > 5
}

// Searches several copies of the graph at once, and returns the work of reading the subgraph for
// each node of the first. No edge joins the copies, so the others don't lead to those nodes.
fn Query.work_of_subgraphs(self, copies: Int, most_edges: EdgeLimit?) -> Int {
  known = List.filled_by(copies, at => @known.map(node => 5 * at + node)).join([])
  var search = pattern_of(@shape).limited_search_from(
    known,
    (n, l, way) => neighbors_among(@graph, n % 5, l, way).map(next => n - n % 5 + next),
    most_edges,
  )

  search.prepare_subgraphs()
  work_of(() => {
    for node in 0..5 { _ = search.subgraph_for([node]) }
  })
}

test "the work of a subgraph doesn't grow with the rest of the search" {
  var rng = random.new(7)
  for _ in 0..500 {
    query = random_query(edit rng)
    most_edges = random_edge_limit(edit rng)

    // The work isn't quite the same, since other keys collide in the hash tables.
    expect query.work_of_subgraphs(50, most_edges) <= 2 * query.work_of_subgraphs(1, most_edges)
  }
}

// Repeats the pattern with this many parts that need no edge before and after it, and returns the
// work of reading the witnesses in each kind of query.
fn Query.work_of_witnesses(self, padding: Int) -> List<Int> {
  fillers: List<Shape> = [:sequence([]), :optional(:is_not(0)), :zero_or_more(:choice([]))]
  filler: Shape = :sequence(List.filled_by(padding, at => fillers[at % 3]))
  padded = Query { ..self, shape: :one_or_more(:sequence([filler, @shape, filler])) }

  var asked = List<Question>()
  (matches, search) = (run(padded), run_limited(padded, edit asked, 8))
  to_one = pattern_of(padded.shape)
    .limited_shortest_path(0, 1, (n, l, way) => neighbors_among(@graph, n, l, way))
  [
    work_of(() => { _ = matches.witnesses() }),
    work_of(() => {
      for node in matches.nodes() { _ = matches.witness(node) }
    }),
    work_of(() => { _ = search.witnesses() }),
    work_of(() => {
      for node in search.nodes() { _ = search.witness(node) }
    }),
    work_of(() => { _ = to_one.path() }),
  ]
}

test "the work of reading a witness doesn't grow with the pattern" {
  var rng = random.new(8)
  for _ in 0..300 {
    query = random_query(edit rng)
    (small, large) = (query.work_of_witnesses(1), query.work_of_witnesses(300))

    // Here too, looking a node up can meet other collisions.
    for way in 0..small.size { expect large[way] <= 2 * small[way] }
  }
}
