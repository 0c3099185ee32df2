// A test and an order that each look an item up by position, with no guard.

import local/pathfit { Direction, Pattern }

const edges: List<(Int, Int)> = [(0, 1), (0, 2), (1, 3), (2, 3)]

fn neighbors(node: Int, _label: Int, direction: Direction) -> List<Int> {
  edges.filter_map(((source, target)) => match direction {
    :forward if source == node => target
    :backward if target == node => source
    else => none
  })
}

fn is_in_stock(node: Int, stock: [Int]) -> Bool { stock[node] > 0 }

fn by_rank(a: Int, b: Int, ranks: [Int]) -> Bool { ranks[a] < ranks[b] }

fn main() {
  stock: List<Int> = [0, 4, 4, 4]
  ranks: List<Int> = [0, 9, 5, 1]
  pattern: Pattern<Int, Int> = :one_or_more(:sequence([:step(0), :test(is_in_stock(_, stock))]))
  var search =
    pattern.limited_search_from([0], neighbors, most_matches: 1, order: by_rank(_, _, ranks))
  var shown = 0
  while not search.is_finished() {
    Console.print("{search.nodes(skip: shown)}")
    shown = search.count()
    search.carry_on(neighbors, most_matches: 1)
  }

  subgraph = search.subgraph_for([3]) else panic("the search is finished")
  Console.print("{subgraph.edges.size} edges")
}

// prints: [2]
// prints: [1]
// prints: [3]
// prints: 4 edges
