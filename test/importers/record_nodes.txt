// Nodes that are records, and a neighbor function that prints.

import local/pathfit { Direction, Pattern }

data Floor { name: Text, height: Int }

fn floor_at(height: Int) -> Floor { Floor { name: "floor {height}", height } }

fn neighbors(node: Floor, label: Text, direction: Direction) -> List<Floor> {
  Console.print("asked about {node.height}")
  match direction {
    :forward if label == "x" and 0 <= node.height <= 2 => [floor_at(node.height + 1)]
    :backward if label == "x" and 1 <= node.height <= 3 => [floor_at(node.height - 1)]
    else => []
  }
}

fn is_high(node: Floor) -> Bool { node.height >= 2 }

fn main() {
  pattern: Pattern<Floor, Text> = :sequence([:one_or_more(:step("x")), :test(is_high)])
  matches = pattern.search_from([floor_at(0)], neighbors)
  Console.print("{matches.nodes().map(node => node.height)}")
  Console.print("the subgraph has {matches.subgraph().edges.size} edges")
  if pattern.shortest_path(floor_at(0), floor_at(2), neighbors) is some(path) {
    Console.print("the path has {path.hops.size} edges")
  }
}

// prints: asked about 0
// prints: asked about 1
// prints: asked about 2
// prints: asked about 3
// prints: [2, 3]
// prints: the subgraph has 3 edges
// prints: asked about 0
// prints: asked about 1
// prints: the path has 2 edges
