// Prepares subgraphs, with no test or order.

import local/pathfit { Direction, Pattern }

const edges: List<(Int, Int)> = [(0, 1), (0, 2), (1, 3), (2, 3)]

fn neighbors(node: Int, _label: Int, direction: Direction) -> List<Int> {
  edges.filter_map(((source, target)) => match direction {
    :forward if source == node => target
    :backward if target == node => source
    else => none
  })
}

fn main() {
  var matches = Pattern<Int, Int>.one_or_more(:step(0)).search_from([0], neighbors)
  matches.prepare_subgraphs()
  for node in matches.nodes() {
    Console.print("{node} has {matches.subgraph_for([node]).edges.size}")
  }
}

// prints: 1 has 1
// prints: 2 has 1
// prints: 3 has 4
