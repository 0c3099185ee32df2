// Traces a recall through a small bill of materials.

import pathfit { Direction, Edge, Pattern }

type Link = supplies | part_of

const records: List<Edge<Text, Link>> = [
  Edge { source: "Acme", label: :supplies, target: "spoke" },
  Edge { source: "Acme", label: :supplies, target: "bolt" },
  Edge { source: "Birch", label: :supplies, target: "saddle" },
  Edge { source: "Corso", label: :supplies, target: "bolt" },
  Edge { source: "spoke", label: :part_of, target: "wheel" },
  Edge { source: "bolt", label: :part_of, target: "wheel" },
  Edge { source: "bolt", label: :part_of, target: "bike" },
  Edge { source: "wheel", label: :part_of, target: "bike" },
  Edge { source: "wheel", label: :part_of, target: "cart" },
  Edge { source: "saddle", label: :part_of, target: "bike" },
]

// A real program would look these up in its own index or database.
fn neighbors(node: Text, label: Link, direction: Direction) -> List<Text> {
  records.filter_map(edge => match direction {
    :forward if edge.label == label and edge.source == node => edge.target
    :backward if edge.label == label and edge.target == node => edge.source
    else => none
  })
}

fn is_among(node: Text, names: Frozen<Set<Text>>) -> Bool { names.has(node) }

fn main() {
  goes_into: Pattern<Text, Link> = :sequence([:step(:supplies), :zero_or_more(:step(:part_of))])

  Console.print("What does a recall by Acme affect?")
  affected = goes_into.search_from(["Acme"], neighbors)
  for path in affected.witnesses() { Console.print("  {path.end()}: {path}") }

  Console.print("Who supplies anything in a cart?")
  for path in goes_into.search_to(["cart"], neighbors).witnesses() {
    Console.print("  {path.start}: {path}")
  }

  Console.print("Which links carry Acme's parts into a bike?")
  for edge in affected.subgraph_for(["bike"]).edges {
    Console.print("  {edge.source} {edge.label} {edge.target}")
  }

  Console.print("Do Birch and Corso meet in a product that's on sale?")

  // A query copies what a test carries, unless it's Frozen.
  on_sale = Frozen.of(Set<Text>.of(["bike", "cart"]))
  meets: Pattern<Text, Link> =
    :sequence([goes_into, :test(is_among(_, on_sale)), :reverse(goes_into)])
  if meets.shortest_path("Birch", "Corso", neighbors) is some(path) { Console.print("  {path}") }
}
