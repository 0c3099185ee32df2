// Tests listing the matches that are equally near in the caller's order.

import pathfit { Direction, Pattern }

type Route = Pattern<Text, Text>

const x: Route = :step("x")
const some_x: Route = :one_or_more(x)
const any_x: Route = :zero_or_more(x)

const arrows: List<(Text, Text)> = [
  ("a", "c"),
  ("a", "b"),
  ("b", "f"),
  ("b", "d"),
  ("c", "e"),
  ("e", "a"),
]

// The graph has the arrows above, each with the label x.
fn neighbors(node: Text, label: Text, direction: Direction) -> List<Text> {
  if label != "x" { return [] }
  arrows.filter_map(((source, target)) => match direction {
    :forward if source == node => target
    :backward if target == node => source
    else => none
  })
}

fn by_name(a: Text, b: Text) -> Bool { a < b }

fn against_name(a: Text, b: Text) -> Bool { a > b }

// A node that has no number counts as 1.
fn by_number(a: Text, b: Text, numbers: Map<Text, Int>) -> Bool {
  (numbers.get(a) else 1) < (numbers.get(b) else 1)
}

test "matches are nearest first, and then in order of name, or in the opposite order" {
  expect some_x.search_from(["a"], neighbors).nodes().join(" ") == "c b e f d a"

  matches = some_x.search_from(["a"], neighbors, order: by_name)
  expect matches.nodes().join(" ") == "b c d e f a"
  expect "{matches.witnesses()[2]}" == "a -x-> b -x-> d"
  expect matches.subgraph().edges.map(edge => (edge.source, edge.target)).sorted()
    == arrows.sorted()

  expect some_x.search_from(["a"], neighbors, order: against_name).nodes().join(" ")
    == "c b f e d a"
}

test "nodes that the order puts level stay as they'd be without it" {
  (number_of_e, expected) = each((2, "c b f d e a"), (1, "c b e f d a"))
  numbers = Map<Text, Int>.of_pairs([("e", number_of_e)])
  matches = some_x.search_from(["a"], neighbors, order: by_number(_, _, numbers))
  expect matches.nodes().join(" ") == expected
}

test "an order doesn't change which of two equally short paths is the witness" {
  plain = some_x.search_to(["e", "d"], neighbors)
  ordered = some_x.search_to(["e", "d"], neighbors, order: by_name)
  expect plain.nodes().join(" ") == "c b a e" and ordered.nodes().join(" ") == "b c a e"
  expect each(plain, ordered).witness("a") is some(path) and "{path}" == "a -x-> c -x-> e"
}

test "known nodes that match with no edges are in order too" {
  matches = any_x.search_from(["f", "e", "d"], neighbors, order: by_name)
  expect matches.nodes().join(" ") == "d e f a b c"
}

data Site { height: Int }

test "with no order, the nodes needn't be of a kind that can be sorted" {
  pattern: Pattern<Site, Text> = :step("x")
  sites = [Site { height: 2 }, Site { height: 1 }]
  expect pattern.search_from([Site { height: 0 }], (_, _, _) => sites).nodes() == sites
}

const counting: Pattern<Int, Text> = :one_or_more(:step("x"))

fn lowest_first(a: Int, b: Int) -> Bool { a < b }

// Node 0 has an edge to each number from 1 to 200,000, and lists them from the highest down.
fn fan(node: Int, _label: Text, _direction: Direction) -> List<Int> {
  if node == 0 { List.filled_by(200_000, i => 200_000 - i) } else { [] }
}

test "200,000 matches that are equally near are put in order" {
  matches = counting.search_from([0], fan, order: lowest_first)
  expect matches.nodes() == List.filled_by(200_000, i => i + 1)
}
