// A generic function is proved only for the types and functions that it's given. This gives the
// queries any graph and any test on nodes, where the nodes and labels are numbers.

import ./pathfit { Direction, Matches, Pattern, Witness }

// A question that isn't listed makes the neighbor function fail.
pub type Graph = Map<(Int, Int, Direction), List<Int>>

pub data Unlisted {}

fn neighbors_in(graph: Graph, node: Int, label: Int, direction: Direction) -> List<Int> {
  graph.get((node, label, direction)) else fail Unlisted {}
}

fn is_among(node: Int, nodes: [Int]) -> Bool { nodes.has(node) }

pub fn any_test(nodes: List<Int>) -> Pattern<Int, Int> { :test(is_among(_, nodes)) }

pub fn search_from(pattern: Pattern<Int, Int>, starts: [Int], graph: Graph) -> Matches<Int, Int> {
  pattern.search_from(starts, (node, label, way) => neighbors_in(graph, node, label, way))
}

pub fn search_to(pattern: Pattern<Int, Int>, ends: [Int], graph: Graph) -> Matches<Int, Int> {
  pattern.search_to(ends, (node, label, way) => neighbors_in(graph, node, label, way))
}

pub fn shortest_path(
  pattern: Pattern<Int, Int>,
  start: Int,
  end: Int,
  graph: Graph,
) -> Witness<Int, Int>? {
  pattern.shortest_path(start, end, (node, label, way) => neighbors_in(graph, node, label, way))
}

pub fn nodes_and_witness(matches: Matches<Int, Int>, node: Int) -> (List<Int>, Witness<Int, Int>?) {
  (matches.nodes(), matches.witness(node))
}
