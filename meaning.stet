// What it means for a path to fit a pattern, and for an answer to a query to be right. It's written
// from the spec and the words on `Pattern`, and has no stages or search in it. Nothing here runs.

part engine/proofs/walks

import ./engine/automaton { Link }
import ./pathfit { Direction, Edge, Finding, Pattern, Subgraph, Witness }

// The known nodes are the starts if the direction is `:forward`, and otherwise the ends.
pub spec data Query<Node: Key + Copy + Owned, Label: Key + Copy + Owned> {
  pattern: Pattern<Node, Label>,
  edges: List<Edge<Node, Label>>,
  known: List<Node>,
  direction: Direction,
  most_edges: Int? = none,
}

// Whether a count is within a limit, if there is one.
pub spec fn is_allowed(count: Int, limit: Int?) -> Bool {
  if limit is some(most) { count <= most } else { true }
}

// Whether the path is within the limit on edges, is in the graph, fits the pattern, and joins a
// known node to this one.
pub spec fn Query.makes_match(self, path: Walk<Node, Label>, node: Node) -> Bool {
  is_allowed(path.size(), @most_edges)
    and path.is_in(@edges)
    and path.fits(@pattern)
    and match @direction {
      :forward => @known.has(path.start()) and path.end() == node
      :backward => path.start() == node and @known.has(path.end())
    }
}

pub spec fn Query.matches(self, node: Node) -> Bool {
  any path: Walk<Node, Label> { @makes_match(path, node) }
}

// Whether `found` makes the node match in the fewest edges, or is none and no path does.
pub spec fn Query.has_best(self, found: Witness<Node, Label>?, node: Node) -> Bool {
  witness = found else return not @matches(node)
  @makes_match(Walk.of(witness), node) and every path: Walk<Node, Label> {
    if @makes_match(path, node) { witness.hops.size <= path.size() }
  }
}

// Whether what a search says about a node is true.
pub spec fn Query.bears_out(self, finding: Finding<Witness<Node, Label>>, node: Node) -> Bool {
  match finding {
    :found(witness) => @has_best(witness, node)
    :no_match => not @matches(node)
    :not_known_yet => true
  }
}

// Whether no path with fewer edges than this makes the node match.
pub spec fn Query.needs_at_least(self, edges: Int, node: Node) -> Bool {
  every path: Walk<Node, Label> {
    if @makes_match(path, node) { path.size() >= edges }
  }
}

// Whether some path that makes `matched` match goes through this node.
pub spec fn Query.uses_node(self, matched: Node, node: Node) -> Bool {
  any path: Walk<Node, Label> { @makes_match(path, matched) and path.nodes.has(node) }
}

// Whether some path that makes `matched` match follows this edge, in either direction.
pub spec fn Query.uses_edge(self, matched: Node, edge: Edge<Node, Label>) -> Bool {
  any path: Walk<Node, Label> { @makes_match(path, matched) and path.has_edge(edge) }
}

// Whether it has just the nodes and edges of the paths that make one of `wanted` match.
pub spec fn Query.has_subgraph(self, subgraph: Subgraph<Node, Label>, wanted: [Node]) -> Bool {
  (every node: Node {
    subgraph.nodes.has(node) == any matched in wanted { @uses_node(matched, node) }
  })
    and every edge: Edge<Node, Label> {
      subgraph.edges.has(edge) == any matched in wanted { @uses_edge(matched, edge) }
    }
}

// Whether the function lists just the neighbors that these edges give, in any order and with any
// repeats. It may fail on any question.
pub spec fn describes<Node: Key + Copy + Owned, Label: Key + Copy + Owned, E>(
  neighbors: fn(Node, Label, Direction) -> List<Node> fails E,
  edges: [Edge<Node, Label>],
) -> Bool {
  every from: Node {
    every link: Link<Label> {
      if neighbors(from, link.label, link.direction) returns listed {
        lists_neighbors(listed, from, link, edges)
      }
    }
  }
}

pub spec fn lists_neighbors<Node: Key + Copy + Owned, Label: Key + Copy + Owned>(
  listed: [Node],
  from: Node,
  link: Link<Label>,
  edges: [Edge<Node, Label>],
) -> Bool {
  every to: Node { listed.has(to) == edges.has(edge_along(from, link, to)) }
}

// Whether no edge leads out of these nodes, so that a search that begins among them stays there.
pub spec fn is_closed_under<Node: Key + Copy + Owned, Label: Key + Copy + Owned, E>(
  nodes: [Node],
  neighbors: fn(Node, Label, Direction) -> List<Node> fails E,
) -> Bool {
  every from in nodes {
    every link: Link<Label> {
      if neighbors(from, link.label, link.direction) returns listed {
        every to in listed { nodes.has(to) }
      }
    }
  }
}

// The edge that a link follows from one node to another.
pub spec fn edge_along<Node: Key + Copy + Owned, Label: Key + Copy + Owned>(
  from: Node,
  link: Link<Label>,
  to: Node,
) -> Edge<Node, Label> {
  match link.direction {
    :forward => Edge { source: from, label: link.label, target: to }
    :backward => Edge { source: to, label: link.label, target: from }
  }
}

// How many parts the pattern has, with its counts written out.
pub spec fn size_of<Node: Key + Copy + Owned, Label: Key + Copy + Owned>(
  pattern: Pattern<Node, Label>,
) -> Int {
  claim result >= 1

  1 + match pattern {
    :step(_) | :back(_) | :test(_) => 0
    :sequence(parts) | :choice(parts) => parts.sum(part => size_of(part))
    :reverse(body) | :optional(body) | :zero_or_more(body) | :one_or_more(body) => size_of(body)
    :repeat(_, least, some(most)) if least > most => 0
    :repeat(body, least, most) => (most else max(least, 1)) * size_of(body)
  }
}

// The limit is written out here, so that the claims don't take it from the code.
pub spec fn is_too_large<Node: Key + Copy + Owned, Label: Key + Copy + Owned>(
  pattern: Pattern<Node, Label>,
) -> Bool {
  size_of(pattern) > 1_000_000
}

// A path of any length. The edge `links[i]` leads from `nodes[i]` to `nodes[i + 1]`.
pub spec data Walk<Node: Key + Copy + Owned, Label: Key + Copy + Owned> {
  nodes: List<Node>,
  links: List<Link<Label>>,
} where nodes.size == links.size + 1

pub spec fn Walk.size(self) -> Int { @links.size }

pub spec fn Walk.start(self) -> Node { @nodes[0] }

pub spec fn Walk.end(self) -> Node { @nodes[@size()] }

pub spec fn Walk.edge(self, at: Int) -> Edge<Node, Label> {
  require 0 <= at < @size()

  edge_along(@nodes[at], @links[at], @nodes[at + 1])
}

pub spec fn Walk.has_edge(self, edge: Edge<Node, Label>) -> Bool {
  any at in 0..@size() { @edge(at) == edge }
}

pub spec fn Walk.is_in(self, edges: [Edge<Node, Label>]) -> Bool {
  every at in 0..@size() { edges.has(@edge(at)) }
}

pub spec fn Walk.of(witness: Witness<Node, Label>) -> Walk<Node, Label> {
  Walk {
    nodes: [witness.start] + witness.hops.map(hop => hop.to),
    links: witness.hops.map(hop => Link { label: hop.label, direction: hop.direction }),
  }
}

// The same path, walked from its end to its start.
pub spec fn Walk.reversed(self) -> Walk<Node, Label> {
  Walk {
    nodes: @nodes.reversed(),
    links: @links.reversed().map(link => Link { ..link, direction: link.direction.opposite() }),
  }
}

pub spec fn Walk.facing(self, direction: Direction) -> Walk<Node, Label> {
  if direction is :forward { self } else { @reversed() }
}

pub spec fn Walk.fits(self, pattern: Pattern<Node, Label>) -> Bool {
  @fits_between(pattern, 0, @size())
}

// Whether the stretch from `nodes[from]` to `nodes[to]` fits the pattern.
pub spec fn Walk.fits_between(self, pattern: Pattern<Node, Label>, from: Int, to: Int) -> Bool {
  0 <= from <= to <= @size() and match pattern {
    :step(label) => to == from + 1 and @links[from] == Link { label, direction: :forward }
    :back(label) => to == from + 1 and @links[from] == Link { label, direction: :backward }
    :test(passes) => to == from and passes(@nodes[from])
    :sequence(parts) => @fits_in_turn(parts, 0, parts.size, from, to)
    :choice(options) => any option in options { @fits_between(option, from, to) }
    :reverse(body) => @reversed().fits_between(body, @size() - to, @size() - from)
    :optional(body) => from == to or @fits_between(body, from, to)
    :zero_or_more(body) => @fits_repeated(body, 0, none, from, to)
    :one_or_more(body) => @fits_repeated(body, 1, none, from, to)
    :repeat(body, least, most) => @fits_repeated(body, least, most, from, to)
  }
}

// With no upper limit, it's enough to try one more repeat for each edge, since any others would be
// empty. `any_count_will_do` in engine/proofs/walks.stet proves that.
pub spec fn Walk.fits_repeated(
  self,
  body: Pattern<Node, Label>,
  least: Int,
  most: Size?,
  from: Int,
  to: Int,
) -> Bool {
  last_count = if most is some(limit) { Int(limit) } else { least + to - from }
  any count in least..=last_count { @fits_times(body, count, from, to) }
}

// Whether the stretch can be cut into pieces that fit `parts[first..end]`, one each.
pub spec fn Walk.fits_in_turn(
  self,
  parts: [Pattern<Node, Label>],
  first: Int,
  end: Int,
  from: Int,
  to: Int,
) -> Bool {
  if not 0 <= first < end <= parts.size { return from == to }
  any cut in from..=to {
    @fits_in_turn(parts, first, end - 1, from, cut) and @fits_between(parts[end - 1], cut, to)
  }
}

// Whether the stretch can be cut into `count` pieces that each fit `body`.
pub spec fn Walk.fits_times(
  self,
  body: Pattern<Node, Label>,
  count: Int,
  from: Int,
  to: Int,
) -> Bool {
  if count <= 0 { return from == to }
  any cut in from..=to {
    @fits_times(body, count - 1, from, cut) and @fits_between(body, cut, to)
  }
}
