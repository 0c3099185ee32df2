// Tests listing the matches that are equally near in the caller's order.

import pathfit { Direction, Pattern }
import ./helpers { Unreadable, any_x, failing_on, neighbors_in, noting, some_x, written }

const graph = "a-x-c a-x-b b-x-f b-x-d c-x-e e-x-a"

fn neighbors(node: Text, label: Text, direction: Direction) -> List<Text> {
  neighbors_in(graph, node, label, direction)
}

fn by_name(a: Text, b: Text) -> Bool { a < b }

fn against_name(a: Text, b: Text) -> Bool { a > b }

// A node that has no number counts as 1.
fn by_number(a: Text, b: Text, numbers: Map<Text, Int>) -> Bool {
  (numbers.get(a) else 1) < (numbers.get(b) else 1)
}

test "matches are nearest first, and then in order of name, or in the opposite order" {
  expect some_x.search_from(["a"], neighbors).nodes().join(" ") == "c b e f d a"

  matches = some_x.search_from(["a"], neighbors, order: by_name)
  expect matches.nodes().join(" ") == "b c d e f a"
  expect "{matches.witnesses()[2]}" == "a -x-> b -x-> d"
  expect written(matches.subgraph()) == graph.words().list().sorted().join(" ")

  expect some_x.search_from(["a"], neighbors, order: against_name).nodes().join(" ")
    == "c b f e d a"
}

test "nodes that the order puts level stay as they'd be without it" {
  (number_of_e, expected) = each((2, "c b f d e a"), (1, "c b e f d a"))
  numbers = Map<Text, Int>.of_pairs([("e", number_of_e)])
  matches = some_x.search_from(["a"], neighbors, order: by_number(_, _, numbers))
  expect matches.nodes().join(" ") == expected
}

test "an order doesn't change which of two equally short paths is the witness" {
  plain = some_x.search_to(["e", "d"], neighbors)
  ordered = some_x.search_to(["e", "d"], neighbors, order: by_name)
  expect plain.nodes().join(" ") == "c b a e" and ordered.nodes().join(" ") == "b c a e"
  expect each(plain, ordered).witness("a") is some(path) and "{path}" == "a -x-> c -x-> e"
}

test "known nodes that match with no edges are in order too" {
  matches = any_x.search_from(["f", "e", "d"], neighbors, order: by_name)
  expect matches.nodes().join(" ") == "d e f a b c"
}

test "with at most 2 edges, a search in order is finished, and asks nothing that's farther" {
  var asked = ""
  search = some_x.limited_search_from(
    ["a"],
    (n, l, way) => noting(edit asked, graph, n, l, way),
    most_edges: 2,
    order: by_name,
  )

  expect search.is_finished() and search.nodes().join(" ") == "b c d e f"
  expect search.distance("a") == :no_match and asked == "acb"
}

test "a search back from the end keeps its order and its subgraphs within a limit on edges" {
  routes = "c-x-d b-x-d a-x-b a-x-e e-x-c"
  plain = some_x.search_to(["d"], (n, l, way) => neighbors_in(routes, n, l, way))
  expect plain.nodes().join(" ") == "c b e a"

  (most_edges, edges) = each((2, "a-x-b b-x-d"), (3, "a-x-b a-x-e b-x-d c-x-d e-x-c"))
  var search = some_x.limited_search_to(
    ["d"],
    (n, l, way) => neighbors_in(routes, n, l, way),
    most_edges,
    order: by_name,
  )

  if each(false, true) { search.prepare_subgraphs() }
  expect search.nodes().join(" ") == "b c a e"
  expect written(try search.subgraph_for(["a"])) == edges
}

test "known nodes come first and in order, with a limit on edges" {
  search = any_x.limited_search_from(["f", "e", "d"], neighbors, most_edges: 1, order: by_name)
  expect search.nodes().join(" ") == "d e f a"
}

test "the order stays when a search is carried on" {
  var search = some_x.limited_search_from(["a"], neighbors, most_questions: 0, order: by_name)
  expect not search.is_finished() and search.count() == 0

  search.carry_on(neighbors)
  expect search.nodes().join(" ") == "b c d e f a" and search.nodes(skip: 2).join(" ") == "d e f a"
  expect search.witnesses(skip: 2).map(path => path.end()).join(" ") == "d e f a"
}

test "a limit on matches gives the first ones in order, and not the first that were met" {
  var asked = ""
  var search = some_x.limited_search_from(
    ["a"],
    (n, l, way) => noting(edit asked, graph, n, l, way),
    most_matches: 1,
    order: by_name,
  )

  expect search.nodes() == ["b"] and search.distance("c") == :not_known_yet and asked == "a"
  expect search.least_edges_to_come() == 1

  search.carry_on((n, l, way) => noting(edit asked, graph, n, l, way), most_matches: 2)
  expect search.nodes().join(" ") == "b c d" and asked == "acb"
  expect search.witness("e") == :not_known_yet and search.least_edges_to_come() == 2

  back = some_x.limited_search_to(["e", "d"], neighbors, most_matches: 1, order: by_name)
  expect back.nodes() == ["b"]
}

test "a limit on questions holds back a match that another could still come before" {
  var search = some_x.limited_search_from(["a"], neighbors, most_questions: 2, order: by_name)
  expect search.nodes().join(" ") == "b c" and search.count() == 2
  expect search.distance("e") == :not_known_yet and search.least_edges_to_come() == 2

  search.carry_on(neighbors, most_questions: 1)
  expect search.nodes().join(" ") == "b c d e f" and search.least_edges_to_come() == 3
}

test "a failure holds such a match back too, and doesn't lose it" {
  var search = some_x.limited_search_from(["a"], neighbors, most_questions: 0, order: by_name)
  expect search.carry_on((n, l, way) => failing_on("b", graph, n, l, way)) fails Unreadable {
    node: "b",
  }

  expect search.nodes().join(" ") == "b c" and search.distance("e") == :not_known_yet

  search.carry_on(neighbors)
  expect search.is_finished() and search.nodes().join(" ") == "b c d e f a"
}

data Site { height: Int }

test "with no order, the nodes needn't be of a kind that can be sorted" {
  pattern: Pattern<Site, Text> = :step("x")
  sites = [Site { height: 2 }, Site { height: 1 }]
  expect pattern.search_from([Site { height: 0 }], (_, _, _) => sites).nodes() == sites
}

const counting: Pattern<Int, Text> = :one_or_more(:step("x"))

fn lowest_first(a: Int, b: Int) -> Bool { a < b }

// Node 0 has an edge to each number from 1 to 200,000, and lists them from the highest down.
fn fan(node: Int, _label: Text, _direction: Direction) -> List<Int> {
  if node == 0 { List.filled_by(200_000, i => 200_000 - i) } else { [] }
}

test "200,000 matches that are equally near are put in order" {
  matches = counting.search_from([0], fan, order: lowest_first)
  expect matches.nodes() == List.filled_by(200_000, i => i + 1)
}

test "200,000 matches that are equally near are fetched one at a time, and sorted just once" {
  var search = counting.limited_search_from([0], fan, most_matches: 0, order: lowest_first)
  for count in 0..200_000 {
    search.carry_on(fan, most_matches: 1)
    expect search.nodes(skip: count) == [count + 1]
    expect search.distance(count + 2) == :not_known_yet
  }
}

fn by_rank(a: Int, b: Int, ranks: List<Int>) -> Bool { ranks[a] < ranks[b] }

// Each pair of numbers leads to the next pair, and the graph is endless.
fn next_pair(node: Int, _label: Text, _direction: Direction) -> List<Int> {
  first = node - node % 2 + 2
  [first, first + 1]
}

test "an order's data isn't copied for each distance, or each time that the search goes on" {
  ranks = List.filled_by(1_000_000, node => -node)
  var search =
    counting.limited_search_from([0], next_pair, most_matches: 0, order: by_rank(_, _, ranks))
  for pair in 1..=100_000 {
    search.carry_on(next_pair, most_matches: 2)
    expect search.nodes(skip: 2 * pair - 2) == [2 * pair + 1, 2 * pair]
  }
}
