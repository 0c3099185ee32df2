// heavy_part, in a program that asks to panic only explicitly. A missing weight counts as 0.

must only panic explicitly

import local/pathfit { Direction, Pattern }

type Link = supplies | part_of

const edges: List<(Text, Link, Text)> = [
  ("Acme", :supplies, "part1"),
  ("Acme", :supplies, "advice"),
]

fn neighbors(node: Text, label: Link, direction: Direction) -> List<Text> {
  edges.filter_map(((source, link, target)) => match direction {
    :forward if link == label and source == node => target
    :backward if link == label and target == node => source
    else => none
  })
}

fn is_heavy_part(node: Text, weights: Map<Text, Int>) -> Bool {
  node.starts_with("part") and (weights.get(node) else 0) > 5
}

fn supplies_heavy_part(weights: Map<Text, Int>) -> Pattern<Text, Link> {
  :sequence([:step(:supplies), :test(is_heavy_part(_, weights))])
}

fn main() {
  pattern = supplies_heavy_part(Map.of_pairs([("part1", 9)]))
  Console.print(pattern.search_from(["Acme"], neighbors).nodes().join(", "))
  for path in pattern.search_to(["part1", "advice"], neighbors).witnesses() {
    Console.print("{path}")
  }
}

// prints: part1
// prints: Acme -supplies-> part1
