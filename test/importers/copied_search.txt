// A test that carries a plain list, and a search that's copied and carried on by a closure.

import local/pathfit { Direction, LimitedSearch, Pattern }

const edges: List<(Text, Text)> = [("a", "b"), ("b", "c"), ("c", "d")]

fn neighbors(node: Text, label: Text, direction: Direction) -> List<Text> {
  edges.filter_map(((source, target)) => match direction {
    :forward if label == "x" and source == node => target
    :backward if label == "x" and target == node => source
    else => none
  })
}

fn is_among(node: Text, nodes: [Text]) -> Bool { nodes.has(node) }

fn through(nodes: List<Text>) -> Pattern<Text, Text> {
  :repeat(:sequence([:step("x"), :test(is_among(_, nodes))]), 1, 3)
}

fn show(search: LimitedSearch<Text, Text>) {
  state = if search.is_finished() { "finished" } else { "unfinished" }
  Console.print("{state} with {search.nodes().join(", ")}")
}

fn finish(edit search: LimitedSearch<Text, Text>) {
  var asked = List<Text>()
  search.carry_on((node, label, direction) => {
    asked.push(node)
    neighbors(node, label, direction)
  })

  Console.print("asked about {asked.join(", ")}")
  show(search)
}

fn main() {
  for path in through(["b", "c"]).search_from(["a"], neighbors).witnesses() {
    Console.print("{path}")
  }

  onward: Pattern<Text, Text> = :one_or_more(:step("x"))
  var first = onward.limited_search_from(["a"], neighbors, most_matches: 1)
  var second = copy first
  finish(edit second)
  show(first)
  finish(edit first)
}

// prints: a -x-> b
// prints: a -x-> b -x-> c
// prints: asked about b, c, d
// prints: finished with b, c, d
// prints: unfinished with b
// prints: asked about b, c, d
// prints: finished with b, c, d
