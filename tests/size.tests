// Tests a pattern's size, and the limit on it.

import pathfit { Direction, Pattern, PatternTooLarge, max_pattern_size }
import ./helpers { Route, Unreadable, neighbors_in, never_asked, x }

const billion = 1_000_000_000
const largest_count = 1 << 56

fn x_times(least: Size, most: Size?) -> Route { :repeat(x, least, most) }

// Step x inside `depth` repeats, each from 1 to `most`.
fn nested(depth: Int, most: Size) -> Route {
  var pattern = copy x
  for _ in 0..depth { pattern = :repeat(pattern, 1, most) }
  pattern
}

fn passes(_node: Text) -> Bool { true }

fn mixed() -> Route {
  :sequence([x, :repeat(:choice([x, :back("x")]), 2, 5), :repeat(:test(passes), 0, none)])
}

fn size(pattern: Route) -> Int? { pattern.size() }

test "a pattern's size is its number of parts, with the counts written out" {
  expect size(mixed()) == 20
  expect size(x_times(3, none)) == 4
  expect size(:reverse(:one_or_more(x))) == 3
  expect size(:optional(:zero_or_more(:choice([])))) == 3
  expect size(nested(2, 100)) == 10_101
}

test "a repeat with no copies has size 1, whatever is in it" {
  expect size(:repeat(x_times(1, billion), 0, 0)) == 1
  expect size(:repeat(x_times(1, billion), 3, 2)) == 1
  expect size(x_times(largest_count, billion)) == 1
}

test "the largest size is a million" {
  expect max_pattern_size == 1_000_000
  expect size(x_times(1, 999_999)) == 1_000_000
  expect size(x_times(999_999, none)) == 1_000_000
  expect size(:sequence(List.filled(999_999, x))) == 1_000_000
  expect size(:sequence(List.filled(1_000_000, x))) is none
}

fn too_large() -> List<Route> {
  [
    x_times(1, billion),
    x_times(1, 1_000_000),
    x_times(billion, none),
    nested(3, 100),
    nested(3, 1000),
    nested(4, largest_count),
    :sequence([x_times(0, 600_000), x_times(0, 600_000)]),
    :repeat(:sequence([]), 1, billion),
    :repeat(x_times(1, largest_count), 1, 999_999),
  ]
}

test "a pattern above the limit has no size" {
  for pattern in too_large() { expect pattern.size() is none }
}

test "repeats can be nested 200,000 deep" {
  expect size(nested(200_000, 1)) == 200_001
  expect size(nested(200_000, 2)) is none
  expect size(nested(200_000, largest_count)) is none
}

fn one_edge(node: Text, label: Text, direction: Direction) -> List<Text> {
  neighbors_in("a-x-b", node, label, direction)
}

fn never_tested(_node: Text) -> Bool { panic("a node test was called") }

fn expect_refused(pattern: Route) {
  expect pattern.search_from(["a"], never_asked) fails PatternTooLarge {}
  expect pattern.search_to(["b"], never_asked) fails PatternTooLarge {}
  expect pattern.search_from([], never_asked) fails PatternTooLarge {}
  expect pattern.shortest_path("a", "b", never_asked) fails PatternTooLarge {}
}

test "a count of a billion is refused with nothing asked, and the program goes on" {
  expect_refused(x_times(1, billion))

  matches = Route.one_or_more(x).search_from(["a"], one_edge)
  expect matches.nodes() == ["b"] and matches.distance("b") == 1
}

test "any pattern above the limit is refused, even if the search would never reach its count" {
  for pattern in too_large() {
    expect_refused(pattern)
    expect_refused(:sequence([:test(never_tested), pattern, :test(never_tested)]))
    expect_refused(:sequence([:choice([]), pattern, :choice([])]))
    expect_refused(:choice([x, :reverse(pattern)]))
  }

  expect_refused(nested(200_000, largest_count))
}

test "a pattern that's just at the limit is searched" {
  pattern = x_times(1, 999_999)
  expect pattern.search_from(["a"], one_edge).witnesses().map(path => "{path}") == ["a -x-> b"]
  expect pattern.search_to(["b"], one_edge).nodes() == ["a"]
  expect pattern.shortest_path("a", "b", one_edge)?.hops.size == 1
}

test "a pattern with several kinds of repeat is searched" {
  matches = mixed().search_from(["a"], one_edge)
  expect matches.nodes().map(node => (node, matches.distance(node))) == [("b", 3), ("a", 4)]
}

test "a huge count that's never written out isn't refused, and asks nothing" {
  matches = Route.repeat(x_times(1, billion), 0, 0).search_from(["a"], never_asked)
  expect matches.nodes() == ["a"] and matches.distance("a") == 0
  expect Route.repeat(x_times(1, billion), 3, 2).search_from(["a"], never_asked).nodes().is_empty()
}

fn outcome(pattern: Route) -> Text {
  _ = pattern.search_from(["a"], (node, _, _) => fail Unreadable { node }) catch problem {
    return match problem {
      Unreadable(own) => "can't read {own.node}"
      PatternTooLarge(refusal) => "{refusal}"
    }
  }

  "searched"
}

test "a refusal can be told from the neighbor function's failure, and gives the limit" {
  expect outcome(x_times(1, 5)) == "can't read a"
  expect outcome(x_times(1, 1_000_000))
    == "the pattern has more than 1000000 parts, with its counts written out"
}
