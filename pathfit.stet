// Finds the nodes of a graph that are joined by paths whose edge labels follow a pattern.

pub module

// Which way an edge is followed. Forward is from its source to its target.
pub type Direction = forward | backward

pub fn Direction.opposite(self) -> Direction {
  match self {
    :forward => :backward
    :backward => :forward
  }
}

// Says which paths fit. A path may use a node or an edge more than once.
pub type Pattern<Node: Owned, Label: Owned> =
  // One edge with this label, from its source to its target.
  | step(Label)
  // One edge with this label, from its target to its source.
  | back(Label)
  // No edge, at a node that passes the test.
  | test(fn(Node) -> Bool)
  // Each pattern in turn. With none, it fits just the paths that have no edges.
  | sequence(List<Pattern<Node, Label>>)
  // Any one of the patterns. With none, it fits nothing.
  | choice(List<Pattern<Node, Label>>)
  // A path that fits the pattern, walked from its end to its start.
  | reverse(Pattern<Node, Label>)
  | optional(Pattern<Node, Label>)
  | zero_or_more(Pattern<Node, Label>)
  | one_or_more(Pattern<Node, Label>)
  // `:repeat(pattern, least, most)` includes both counts, and fits nothing if `least > most`. It
  // costs as much time and memory as writing the pattern out `most` times.
  | repeat(Pattern<Node, Label>, Size, Size)
