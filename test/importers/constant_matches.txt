// Keeps a query's matches in a constant.

import local/pathfit { Direction, Matches, Pattern }

const edges: List<(Text, Text)> = [("a", "b"), ("b", "c"), ("c", "d")]

fn neighbors(node: Text, label: Text, direction: Direction) -> List<Text> {
  edges.filter_map(((source, target)) => match direction {
    :forward if label == "x" and source == node => target
    :backward if label == "x" and target == node => source
    else => none
  })
}

fn is_among(node: Text, nodes: [Text]) -> Bool { nodes.has(node) }

fn through(nodes: List<Text>) -> Pattern<Text, Text> {
  :repeat(:sequence([:step("x"), :test(is_among(_, nodes))]), 1, 3)
}

fn find_matches() -> Matches<Text, Text> {
  through(["b", "c"]).search_from(["a"], neighbors) catch _ { panic("the pattern is small") }
}

const matches = find_matches()

fn main() {
  for path in matches.witnesses() { Console.print("{path}") }
}

// prints: a -x-> b
// prints: a -x-> b -x-> c
