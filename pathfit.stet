// Finds the nodes of a graph that are joined by paths whose edge labels follow a pattern.

pub module

import ./engine/automaton { Automaton, last_stage }
import ./engine/search { Search }
import ./engine/trail { Place }

// Which way an edge is followed. Forward is from its source to its target.
pub type Direction = forward | backward

pub fn Direction.opposite(self) -> Direction {
  match self {
    :forward => :backward
    :backward => :forward
  }
}

// Says which paths fit. A path may use a node or an edge more than once.
pub type Pattern<Node: Owned, Label: Owned> =
  // One edge with this label, from its source to its target.
  | step(Label)
  // One edge with this label, from its target to its source.
  | back(Label)
  // No edge, at a node that passes the test.
  | test(fn(Node) -> Bool)
  // Each pattern in turn. With none, it fits just the paths that have no edges.
  | sequence(List<Pattern<Node, Label>>)
  // Any one of the patterns. With none, it fits nothing.
  | choice(List<Pattern<Node, Label>>)
  // A path that fits the pattern, walked from its end to its start.
  | reverse(Pattern<Node, Label>)
  | optional(Pattern<Node, Label>)
  | zero_or_more(Pattern<Node, Label>)
  | one_or_more(Pattern<Node, Label>)
  // `:repeat(pattern, least, most)` includes both counts, and fits nothing if `least > most`. It
  // costs as much time and memory as writing the pattern out `most` times.
  | repeat(Pattern<Node, Label>, Size, Size)

// Finds the nodes where a path that fits can end, if it begins at one of `starts`.
//
// `neighbors(node, label, :forward)` lists the targets of the node's edges with that label, and
// `:backward` lists the sources of the ones that lead to it. If it fails, so does the query.
pub fn Pattern.search_from<Node: Key + Copy + Owned, Label: Key + Copy + Owned, E>(
  self,
  starts: [Node],
  neighbors: fn(Node, Label, Direction) -> List<Node> fails E,
) -> Matches<Node, Label> fails E {
  Matches { search: Search.run(Automaton.new(self, :forward), starts, neighbors) }
}

// The answer to a query. It holds all that it needs, so reading it never goes back to the graph.
pub type Matches<Node: Key + Copy + Owned, Label: Key + Copy + Owned> {
  search: Search<Node, Label>,
}

// Returns each matching node once, nearest first.
pub fn Matches.nodes(self) -> List<Node> {
  @search.trail.visits.filter_map((place, _) => {
    if place.stage == last_stage { @search.nodes.key_at(place.node) } else { none }
  })
}

pub fn Matches.has(self, node: Node) -> Bool { @last_visit(node) is not none }

// Returns the fewest edges in a path that makes this node match, or none if it doesn't match.
pub fn Matches.distance(self, node: Node) -> Int? { @search.trail.distance(try @last_visit(node)) }

fn Matches.last_visit(self, node: Node) -> u32? {
  place = Place { node: u32(try @search.nodes.position(node)), stage: last_stage }
  u32(try @search.trail.visits.position(place))
}
