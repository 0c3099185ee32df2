// Tests the limits on a search, and carrying a search on.

import pathfit { Direction, LimitedSearch, Pattern, PatternTooLarge, Subgraph }
import ./helpers {
  Route, Unreadable, any_x, failing_on, neighbors_in, never_asked, noting, noting_questions, some_x,
  written, x,
}

const graph = "a-x-b a-x-c b-x-d c-x-e e-x-d d-x-a"

fn neighbors(node: Text, label: Text, direction: Direction) -> List<Text> {
  neighbors_in(graph, node, label, direction)
}

// Shows each match with its distance, as in "b1 c1 d2".
fn listed(search: LimitedSearch<Text, Text>) -> Text {
  var words = List<Text>()
  for node in search.nodes() {
    :found(distance) = search.distance(node) else panic("a match has a distance")
    words.push("{node}{distance}")
  }

  words.join(" ")
}

fn expect_as_with_no_limits(search: LimitedSearch<Text, Text>) {
  whole = some_x.search_from(["a"], neighbors)
  expect search.is_finished() and search.least_edges_to_come() is none
  expect listed(search) == "b1 c1 d2 e2 a3" and search.witnesses() == whole.witnesses()
  expect search.subgraph() == whole.subgraph()
  expect written(try search.subgraph()) == "a-x-b a-x-c b-x-d c-x-e d-x-a e-x-d"
  expect search.distance("z") == :no_match and search.witness("z") == :no_match
}

test "a search stops at its limit on matches, and is carried on from there" {
  var asked = ""
  var search = some_x.limited_search_from(
    ["a"],
    (n, l, way) => noting(edit asked, graph, n, l, way),
    most_matches: 1,
  )
  expect not search.is_finished() and listed(search) == "b1" and asked == "a"
  expect search.distance("c") == :not_known_yet and search.witness("c") == :not_known_yet
  expect search.least_edges_to_come() == 1
  expect search.subgraph() is none and search.subgraph_for(["b"]) is none

  search.carry_on((n, l, way) => noting(edit asked, graph, n, l, way), most_matches: 2)
  expect listed(search) == "b1 c1 d2" and asked == "ab"
  expect search.nodes(skip: 1) == ["c", "d"] and search.nodes(skip: 9).is_empty()
  expect search.witnesses(skip: 2).map(path => "{path}") == ["a -x-> b -x-> d"]

  search.carry_on((n, l, way) => noting(edit asked, graph, n, l, way))
  expect_as_with_no_limits(search)
  expect asked == "abcde"
}

test "with at most 0 matches, a search is unfinished and asks nothing" {
  starts: List<Text> = each(["a"], [])
  var search = each(some_x, any_x).limited_search_from(starts, never_asked, most_matches: 0)
  search.carry_on(never_asked, most_matches: 0)
  expect not search.is_finished() and search.count() == 0 and search.distance("a") == :not_known_yet
  expect search.least_edges_to_come() == 0
}

test "a match that one step found along with the last one is still not known yet" {
  search = x.limited_search_to(["d"], neighbors, most_matches: 1)
  expect listed(search) == "b1" and search.distance("e") == :not_known_yet
}

test "a search that reaches its limit on matches is unfinished, even if it has them all" {
  var search = some_x.limited_search_from(["a"], neighbors, most_matches: 5)
  expect not search.is_finished() and search.count() == 5

  var asked = ""
  search.carry_on((n, l, way) => noting(edit asked, graph, n, l, way), most_matches: 1)
  expect_as_with_no_limits(search)
  expect asked == "e"
}

test "carrying on a finished search changes nothing" {
  var search = some_x.limited_search_from(["a"], neighbors)
  search.carry_on(never_asked, most_matches: each(none, 0, 1))
  expect_as_with_no_limits(search)
}

test "a search stops at its limit on questions, with all that the answers so far give" {
  var asked = ""
  search = some_x.limited_search_from(
    ["a"],
    (n, l, way) => noting(edit asked, graph, n, l, way),
    most_questions: 3,
  )

  expect not search.is_finished() and listed(search) == "b1 c1 d2 e2" and asked == "abc"
  expect search.least_edges_to_come() == 3 and search.distance("a") == :not_known_yet
  expect search.subgraph() is none
}

test "a search that stops among the steps from one node has no match until it has asked them all" {
  fork = "a-x-b a-y-c"
  var asked = List<Text>()
  var search = Route.choice([x, :step("y")]).limited_search_from(
    ["a"],
    (n, l, way) => noting_questions(edit asked, fork, n, l, way),
    most_questions: 1,
  )

  expect not search.is_finished() and search.count() == 0 and asked == ["a x forward"]

  search.carry_on((n, l, way) => noting_questions(edit asked, fork, n, l, way), most_questions: 1)
  expect search.is_finished() and search.nodes() == ["b", "c"]
  expect asked == ["a x forward", "a y forward"]
}

test "a search that needs no more answers is finished, though it has used all its questions" {
  expect_as_with_no_limits(some_x.limited_search_from(["a"], neighbors, most_questions: 5))
}

test "a pattern above the size limit is refused, whatever the limits are" {
  pattern: Route = :repeat(x, 1, 1_000_000)
  expect pattern.limited_search_from(["a"], never_asked, most_questions: 0) fails PatternTooLarge {}
  expect pattern.limited_search_to(["a"], never_asked, most_matches: 0) fails PatternTooLarge {}
  expect pattern.limited_shortest_path(
    "a",
    "b",
    never_asked,
    most_edges: 0,
  ) fails PatternTooLarge {}
}

test "a failure while carrying on loses nothing, and only that question is asked again" {
  var search = some_x.limited_search_from(["a"], neighbors, most_questions: 1)
  expect search.carry_on((n, l, way) => failing_on("c", graph, n, l, way)) fails Unreadable {
    node: "c",
  }

  expect not search.is_finished() and listed(search) == "b1 c1 d2"

  var asked = ""
  search.carry_on((n, l, way) => noting(edit asked, graph, n, l, way))
  expect_as_with_no_limits(search)
  expect asked == "cde"
}

test "a choice of 200,000 steps is asked about one question at a time, with no work done twice" {
  pattern: Pattern<Int, Int> = :choice(List.filled_by(200_000, label => :step(label)))
  var search = pattern.limited_search_from([0], (_, label, _) => [label], most_questions: 0)
  for _ in 0..200_000 {
    expect not search.is_finished()
    search.carry_on((_, label, _) => [label], most_questions: 1)
  }

  expect search.is_finished() and search.nodes() == List.filled_by(200_000, label => label)
}

test "with at most 2 edges, the search is finished, and asks nothing that's farther" {
  var asked = ""
  search = some_x.limited_search_from(
    ["a"],
    (n, l, way) => noting(edit asked, graph, n, l, way),
    most_edges: 2,
  )
  expect search.is_finished() and listed(search) == "b1 c1 d2 e2" and asked == "abc"
  expect search.distance("a") == :no_match
  expect written(try search.subgraph()) == "a-x-b a-x-c b-x-d c-x-e"
}

test "with at most 0 edges, nothing is asked, and only a path with no edges fits" {
  search = some_x.limited_search_from(["a"], never_asked, most_edges: 0)
  expect search.is_finished() and search.subgraph() == Subgraph { nodes: [], edges: [] }
  expect listed(search) == ""
  expect listed(any_x.limited_search_from(["a"], never_asked, most_edges: 0)) == "a0"
}

test "limits that are far beyond the graph change nothing" {
  most = each(1 << 56, Int.max_value())
  expect_as_with_no_limits(some_x.limited_search_from(["a"], neighbors, most_edges: most))
  expect_as_with_no_limits(some_x.limited_search_from(["a"], neighbors, most, most, most))
}

test "the subgraph has a detour or a loop only if a whole path through it is within the limit" {
  (most_edges, edges) = each(
    (2, "a-x-b b-x-d"),
    (3, "a-x-b a-x-c b-x-d c-x-e e-x-d"),
    (4, "a-x-b a-x-c b-x-d c-x-e e-x-d"),
    (5, "a-x-b a-x-c b-x-d c-x-e d-x-a e-x-d"),
  )
  expect written(try some_x.limited_search_from(["a"], neighbors, most_edges).subgraph_for(["d"]))
    == edges
  expect written(try some_x.limited_search_to(["d"], neighbors, most_edges).subgraph_for(["a"]))
    == edges
}

test "the limit on edges is on their total, across two loops" {
  pattern: Route = :sequence([some_x, :one_or_more(:back("x"))])
  expect listed(pattern.limited_search_from(["b"], neighbors, most_edges: 2)) == "b2 e2"

  search = pattern.limited_search_from(["b"], neighbors, most_edges: 3)
  expect listed(search).words().list().sorted() == ["a3", "b2", "c3", "d3", "e2"]
}

test "the limit on edges holds alongside the others, and when the search is carried on" {
  expect some_x.limited_search_from(["a"], neighbors, most_edges: 2, most_questions: 3)
    .is_finished()

  var search = some_x.limited_search_from(["a"], neighbors, most_edges: 2, most_matches: 1)
  search.carry_on(neighbors)
  expect search.is_finished() and listed(search) == "b1 c1 d2 e2"
}

test "there's no path if the shortest has more edges than the limit" {
  search = some_x.limited_shortest_path("a", "e", neighbors, most_edges: 1)
  expect search.is_finished() and search.path() == :no_match
}

test "a path that's not known yet is found by carrying on, and then nothing more is asked" {
  var search = some_x.limited_shortest_path("a", "e", neighbors, most_questions: 1)
  expect not search.is_finished() and search.path() == :not_known_yet
  expect search.least_edges_to_come() == 2
  expect search.carry_on((n, l, way) => failing_on("c", graph, n, l, way)) fails Unreadable {
    node: "c",
  }

  var asked = ""
  search.carry_on((n, l, way) => noting(edit asked, graph, n, l, way))
  search.carry_on(never_asked)
  expect search.path() is :found(path) and "{path}" == "a -x-> c -x-> e"
  expect search.is_finished() and search.least_edges_to_come() is none and asked == "c"
}

test "a search for a path can be carried on to a node that's `none`" {
  pattern: Pattern<Int?, Text> = :zero_or_more(:step("x"))
  var search = pattern.limited_shortest_path(1, none, (_, _, _) => [2], most_questions: 1)
  search.carry_on((node, _, _) => if node is none { panic("past the goal") } else { [none] })
  expect search.path() is :found(path) and path.hops.size == 2
}

const counting: Pattern<Int, Text> = :one_or_more(:step("x"))

// The graph is endless, with an edge from each number to the next.
fn next_number(edit questions: Int, number: Int) -> List<Int> {
  questions += 1
  [number + 1]
}

test "a limit on edges finishes a search of an endless graph" {
  var questions = 0
  search =
    counting.limited_search_from([0], (n, _, _) => next_number(edit questions, n), most_edges: 1000)
  expect search.is_finished() and search.nodes() == List.filled_by(1000, i => i + 1)
  expect questions == 1000
}

test "100,000 matches are fetched one at a time, with no work done twice" {
  var questions = 0
  var search =
    counting.limited_search_from([0], (n, _, _) => next_number(edit questions, n), most_matches: 1)
  for count in 1..100_000 {
    search.carry_on((n, _, _) => next_number(edit questions, n), most_matches: 1)
    expect search.nodes(skip: count) == [count + 1]
  }

  expect search.nodes() == List.filled_by(100_000, i => i + 1) and questions == 100_000
}
