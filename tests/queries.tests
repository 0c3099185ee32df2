// Tests the queries that take no limits, with their witnesses and subgraphs.

import pathfit { Direction, Hop, Matches, Pattern, Subgraph, Witness }
import ./helpers { Route, Unreadable, any_x, neighbors_in, noting_questions, some_x, written, x }

fn from(start: Text, pattern: Route, graph: Str) -> Matches<Text, Text> {
  pattern.search_from([start], (node, label, way) => neighbors_in(graph, node, label, way))
}

fn to(end: Text, pattern: Route, graph: Str) -> Matches<Text, Text> {
  pattern.search_to([end], (node, label, way) => neighbors_in(graph, node, label, way))
}

test "one supplier link, and then any number of part-of links" {
  graph = "acme-supplies-bolt bolt-part_of-wheel wheel-part_of-bike acme-part_of-group"
  matches = from("acme", :sequence([:step("supplies"), :zero_or_more(:step("part_of"))]), graph)
  expect matches.nodes() == ["bolt", "wheel", "bike"]
  expect matches.has("bike") and matches.distance("bike") == 3
  expect not matches.has("acme") and matches.distance("acme") is none
  expect not matches.has("group")
}

test "a search ends on loops in the graph and in the pattern" {
  pattern: Route = :one_or_more(:zero_or_more(:choice([:sequence([]), any_x])))
  expect from("a", pattern, "a-x-a a-x-b b-x-a").nodes() == ["a", "b"]
}

test "a node is revisited for another stage of the pattern" {
  pairs: Route = :one_or_more(:sequence([:step("x"), :step("x")]))
  matches = from("a", pairs, "a-x-b b-x-c c-x-a")
  expect matches.nodes().map(node => (node, matches.distance(node)))
    == [("c", 2), ("b", 4), ("a", 6)]
}

test "distance counts edges, and not the pattern's other parts" {
  var wrapped: Route = :step("y")
  for _ in 0..5 { wrapped = :sequence([:sequence([]), :one_or_more(wrapped)]) }
  expect from("a", :choice([any_x, wrapped]), "a-x-b b-x-c a-y-c").distance("c") == 1
}

fn is_not(node: Text, other: Str) -> Bool { node != other }

test "a test keeps paths away from the nodes that fail it" {
  pattern: Route = :one_or_more(:sequence([:step("x"), :test(is_not(_, "b"))]))
  matches = from("a", pattern, "a-x-b b-x-e a-x-c c-x-d d-x-e")
  expect matches.nodes() == ["c", "d", "e"] and matches.distance("e") == 3
}

test "a start with no edges matches only if the pattern needs none" {
  expect from("a", any_x, "").nodes() == ["a"]
  expect from("a", :step("x"), "").nodes().is_empty()
}

test "with several starts, each match is listed once, at its least distance" {
  graph = "a-x-b b-x-c d-x-c"
  pattern: Route = :one_or_more(:step("x"))
  matches =
    pattern.search_from(["a", "d", "a"], (n, label, way) => neighbors_in(graph, n, label, way))
  expect matches.nodes() == ["b", "c"] and matches.distance("c") == 1
  expect any_x.search_from([], (_, _, _) => ["a"]).nodes().is_empty()
}

test "a failure of the neighbor function is the query's failure" {
  expect any_x.search_from(["a"], (node, _, _) => {
    if node == "b" { fail Unreadable { node } }
    ["b"]
  }) fails Unreadable { node: "b" }
}

port Records {
  neighbors(node: Str, label: Str, direction: Direction) -> found(List<Text>) | down
}

fn look_up(node: Text, label: Text, direction: Direction) -> List<Text> {
  :found(nodes) = Records.neighbors(node, label, direction) else fail Unreadable { node }
  nodes
}

test "a neighbor function can use a port, and reading the matches doesn't call it again" {
  Records.neighbors.answer_next(:found(["a", "a"]))
  Records.neighbors.answer_next(:found([]))
  matches = any_x.search_to(["b"], look_up)
  expect shown(matches) == ["b", "a -x-> b"] and written(matches.subgraph()) == "a-x-b"
  expect Records.neighbors.calls.map(call => "{call.args.node} {call.args.direction}")
    == ["b backward", "a backward"]

  Records.neighbors.answer_next(:down)
  expect any_x.shortest_path("a", "b", look_up) fails Unreadable { node: "a" }
}

fn shown(matches: Matches<Text, Text>) -> List<Text> { matches.witnesses().map(path => "{path}") }

test "each match has a witness with the fewest edges" {
  matches = from("a", any_x, "a-x-b b-x-c c-x-d b-x-d")
  expect shown(matches) == ["a", "a -x-> b", "a -x-> b -x-> c", "a -x-> b -x-> d"]
  expect matches.witnesses().map(path => copy path.end()) == matches.nodes()
  expect matches.witness("b")
    == Witness { start: "a", hops: [Hop { label: "x", direction: :forward, to: "b" }] }
  expect matches.witness("z") is none
}

test "a witness takes a longer way if the short one doesn't fit" {
  pattern: Route = :sequence([any_x, :step("y"), any_x])
  expect shown(from("a", pattern, "a-x-b a-y-a")) == ["a -y-> a", "a -y-> a -x-> b"]
}

test "a witness can go out along an edge and come back" {
  matches = from("a", :sequence([:step("x"), :back("x")]), "a-x-p b-x-p")
  expect shown(matches) == ["a -x-> p <-x- a", "a -x-> p <-x- b"]
}

test "a search from the far end finds the starts, with witnesses in the pattern's order" {
  pattern: Route = :sequence([:step("y"), any_x, :back("z")])
  matches = to("e", pattern, "a-y-b b-x-c e-z-c d-y-c f-x-b")
  expect matches.nodes() == ["d", "a"]
  expect shown(matches) == ["d -y-> c <-z- e", "a -y-> b -x-> c <-z- e"]
}

test "a test stays at its own end of a step when the search runs backward" {
  pattern: Route = :sequence([:test(is_not(_, "a")), :step("x")])
  expect to("c", pattern, "a-x-c b-x-c").nodes() == ["b"]
  expect to("a", pattern, "b-x-a").nodes() == ["b"]
}

fn is_heavy_part(node: Text, weights: Map<Text, Int>) -> Bool {
  node.starts_with("part") and weights[node] > 5
}

test "a test that has its own guard works from either end" {
  graph = "Acme-x-part1 Acme-x-advice"
  weights = Map<Text, Int>.of_pairs([("part1", 9)])
  pattern: Route = :sequence([:step("x"), :test(is_heavy_part(_, weights))])
  expect from("Acme", pattern, graph).nodes() == ["part1"]

  matches =
    pattern.search_to(["part1", "advice"], (n, label, way) => neighbors_in(graph, n, label, way))
  expect matches.nodes() == ["Acme"] and shown(matches) == ["Acme -x-> part1"]
}

test "with both ends known, the search stops at the first path, even in an endless graph" {
  pattern: Pattern<Int, Text> = :zero_or_more(:choice([:step("double"), :step("add one")]))
  var largest_asked = 0
  path = try pattern.shortest_path(1, 10, (number, label, _) => {
    largest_asked = max(largest_asked, number)
    [if label == "double" { number * 2 } else { number + 1 }]
  })

  expect path.hops.map(hop => hop.to) == [2, 4, 5, 10]
  expect largest_asked <= 8
}

test "a node may be optional, and `none` is then a goal like any other" {
  pattern: Pattern<Int?, Text> = :zero_or_more(:step("x"))
  path = try pattern.shortest_path(1, none, (node, _, _) => {
    number = node else fail Unreadable { node: "past the goal" }
    [if number < 3 { number + 1 } else { none }]
  })

  expect path.hops.size == 3
}

test "a path from a node to itself has edges only if the pattern needs them" {
  ring = "a-x-b b-x-a"
  around: Route = :one_or_more(:step("x"))
  path = around.shortest_path("a", "a", (node, label, way) => neighbors_in(ring, node, label, way))
  expect "{try path}" == "a -x-> b -x-> a"
  expect any_x.shortest_path("a", "a", (_, _, _) => ["b"]) == Witness { start: "a", hops: [] }
  expect any_x.shortest_path("a", "c", (_, _, _) => ["b"]) is none
}

test "the subgraph keeps detours and loops, and drops dead ends" {
  graph = "a-x-b a-x-c c-x-b b-x-b b-y-e c-x-dead a-z-e"
  pattern: Route = :sequence([any_x, :step("y")])
  subgraph = from("a", pattern, graph).subgraph()
  expect written(subgraph) == "a-x-b a-x-c b-x-b b-y-e c-x-b"
  expect subgraph.nodes.sorted() == ["a", "b", "c", "e"]
  expect written(to("e", pattern, graph).subgraph()) == written(subgraph)
}

test "an edge that's followed both ways is in the subgraph once, as the graph has it" {
  subgraph = from("p", :sequence([:back("x"), :step("x")]), "a-x-p").subgraph()
  expect written(subgraph) == "a-x-p"
}

test "the subgraph can be limited to the paths between two nodes" {
  matches = from("a", any_x, "a-x-b b-x-c a-x-d")
  expect written(matches.subgraph_for(["c"])) == "a-x-b b-x-c"
  expect matches.subgraph_for(["a"]) == Subgraph { nodes: ["a"], edges: [] }
  expect matches.subgraph_for(["z"]) == Subgraph { nodes: [], edges: [] }
}

const diamond = "a-x-b a-x-c b-x-d c-x-d d-x-e e-x-d a-x-f"

test "a match's subgraph has the loops that lead back to it, whether or not that was prepared" {
  var matches = from("a", :one_or_more(:step("x")), diamond)
  if each(false, true) { matches.prepare_subgraphs() }
  first = matches.subgraph_for(["d"])
  expect written(first) == "a-x-b a-x-c b-x-d c-x-d d-x-e e-x-d"
  expect written(matches.subgraph_for(["f"])) == "a-x-f"
  expect matches.subgraph_for(["a"]) == Subgraph { nodes: [], edges: [] }
  expect matches.subgraph_for(["d"]) == first
}

test "a match's subgraph keeps to the limit on edges, whether or not that was prepared" {
  var limited = Route.one_or_more(:step("x")).limited_search_from(
    ["a"],
    (node, label, way) => neighbors_in(diamond, node, label, way),
    most_edges: 3,
  )
  if each(false, true) { limited.prepare_subgraphs() }
  expect written(try limited.subgraph_for(["d"])) == "a-x-b a-x-c b-x-d c-x-d"
  expect written(try limited.subgraph_for(["e"])) == "a-x-b a-x-c b-x-d c-x-d d-x-e"
}

test "an edge that's listed twice is in the subgraph once, and one with another label is there too" {
  var matches = from("a", :choice([x, :step("y")]), "a-x-b a-x-b a-y-b")
  if each(false, true) { matches.prepare_subgraphs() }
  expect matches.nodes() == ["b"]
  expect written(matches.subgraph()) == "a-x-b a-y-b"
  expect written(matches.subgraph_for(["b"])) == "a-x-b a-y-b"
}

test "with several starts, a match's subgraph has the paths from each that are within the limit" {
  graph = "a-x-b b-x-c d-x-c"
  var matches = some_x.search_from(["a", "d"], (n, l, way) => neighbors_in(graph, n, l, way))
  var near = some_x.limited_search_from(
    ["a", "d"],
    (n, l, way) => neighbors_in(graph, n, l, way),
    most_edges: 1,
  )
  if each(false, true) {
    matches.prepare_subgraphs()
    near.prepare_subgraphs()
  }

  expect "{try matches.witness("c")}" == "d -x-> c"
  expect written(matches.subgraph_for(["c"])) == graph
  expect written(try near.subgraph_for(["c"])) == "d-x-c"
}

test "the neighbor function is asked only what the pattern needs, and each thing once" {
  graph = "a-x-b b-x-a b-y-c a-z-d"
  pattern: Route = :sequence([:repeat(:step("x"), 3, 7), any_x, :step("y")])
  var asked = List<Text>()
  matches =
    pattern.search_from(["a"], (n, l, way) => noting_questions(edit asked, graph, n, l, way))
  expect matches.nodes() == ["c"]
  expect asked == ["a x forward", "b x forward", "b y forward", "a y forward"]
}

test "a repeat that has no count to choose from asks nothing, so it can't fail the query" {
  pattern: Route = :choice([:step("y"), :repeat(:step("x"), 3, 2)])
  matches = pattern.search_from(["a"], (node, label, _) => {
    if label == "x" { fail Unreadable { node } }
    ["b"]
  })

  expect matches.nodes() == ["b"]
}

test "a search asks about the parts before such a repeat, from its own end, and no others" {
  graph = "a-y-b b-x-b b-z-c"
  pattern: Route = :sequence([:step("y"), :repeat(x, 3, 2), :step("z")])
  var asked = List<Text>()
  ends = pattern.search_from(["a"], (n, l, way) => noting_questions(edit asked, graph, n, l, way))
  expect ends.nodes().is_empty() and asked == ["a y forward"]

  asked.clear()
  starts = pattern.search_to(["c"], (n, l, way) => noting_questions(edit asked, graph, n, l, way))
  expect starts.nodes().is_empty() and asked == ["c z backward"]
}

test "a path of 200,000 edges is found, and comes back as a witness and as a subgraph" {
  pattern: Pattern<Int, Text> = :zero_or_more(:step("next"))
  matches = pattern.search_from([0], (node, _, _) => [(node + 1) % 200_001])
  expect matches.nodes().size == 200_001
  expect matches.witness(200_000)?.hops.size == 200_000
  expect matches.subgraph().edges.size == 200_001
}

test "a pattern can be nested 200,000 deep" {
  var pattern: Route = :step("x")
  for _ in 0..100_000 { pattern = :reverse(:one_or_more(pattern)) }
  expect from("a", pattern, "a-x-b b-x-c").nodes() == ["b", "c"]
}
