// A generic function is proved only for the types and functions that it's given. This gives the
// queries any graph and any test on nodes, where the nodes and labels are numbers.

import ./engine/automaton { Link }
import ./engine/trail { too_large_for_a_subgraph }
import ./meaning { Query, lists_neighbors }
import ./pathfit { Direction, Edge, Matches, Pattern, Witness }

// A question that isn't listed makes the neighbor function fail.
pub type Graph = Map<(Int, Int, Direction), List<Int>>

pub data Unlisted {}

fn neighbors_in(graph: Graph, node: Int, label: Int, direction: Direction) -> List<Int> {
  graph.get((node, label, direction)) else fail Unlisted {}
}

fn is_among(node: Int, nodes: [Int]) -> Bool { nodes.has(node) }

pub fn any_test(nodes: List<Int>) -> Pattern<Int, Int> { :test(is_among(_, nodes)) }

pub fn search_from(pattern: Pattern<Int, Int>, starts: [Int], graph: Graph) -> Matches<Int, Int> {
  pattern.search_from(starts, (node, label, way) => neighbors_in(graph, node, label, way))
}

pub fn search_to(pattern: Pattern<Int, Int>, ends: [Int], graph: Graph) -> Matches<Int, Int> {
  pattern.search_to(ends, (node, label, way) => neighbors_in(graph, node, label, way))
}

pub fn shortest_path(
  pattern: Pattern<Int, Int>,
  start: Int,
  end: Int,
  graph: Graph,
) -> Witness<Int, Int>? {
  pattern.shortest_path(start, end, (node, label, way) => neighbors_in(graph, node, label, way))
}

// Reading the matches always ends, and panics only at the subgraph's limit on size.
pub fn read_all(matches: Matches<Int, Int>, node: Int, nodes: [Int]) {
  claim terminates
  claim never panics except [too_large_for_a_subgraph]

  _ = (matches.nodes(), matches.has(node), matches.distance(node))
  _ = (matches.witness(node), matches.witnesses())
  _ = (matches.subgraph(), matches.subgraph_for(nodes))
}

// The queries' claims ask for a neighbor function that describes a graph. This one does, for any
// list of edges, so the claims below it hold with no such condition.
fn neighbors_among(
  edges: [Edge<Int, Int>],
  node: Int,
  label: Int,
  direction: Direction,
) -> List<Int> {
  claim lists_neighbors(result, node, Link { label, direction }, edges)

  edges.filter_map(edge => match direction {
    :forward if edge.label == label and edge.source == node => edge.target
    :backward if edge.label == label and edge.target == node => edge.source
    else => none
  })
}

pub fn search_among(
  pattern: Pattern<Int, Int>,
  edges: [Edge<Int, Int>],
  known: [Int],
  direction: Direction,
) -> Matches<Int, Int> {
  claim result.answers(Query { pattern, edges, known, direction })

  match direction {
    :forward =>
      pattern.search_from(known, (node, label, way) => neighbors_among(edges, node, label, way))
    :backward =>
      pattern.search_to(known, (node, label, way) => neighbors_among(edges, node, label, way))
  }
}

pub fn witness_among(
  pattern: Pattern<Int, Int>,
  edges: [Edge<Int, Int>],
  known: [Int],
  direction: Direction,
  node: Int,
) -> Witness<Int, Int>? {
  claim Query { pattern, edges, known, direction }.has_best(result, node)

  search_among(pattern, edges, known, direction).witness(node)
}
