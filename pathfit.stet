// Finds the nodes of a graph that are joined by paths whose edge labels follow a pattern.

pub module

part limits, progress, subgraphs/build, subgraphs/trace, engine/proofs/matches

import ./engine/automaton { Automaton, Link }
import ./engine/search { Search }
import ./engine/trail { Move, Trail, edge_count }
import ./meaning { Query, Walk, describes, is_allowed, is_too_large, size_of }
import ./subgraphs/sweep { edges_to, too_large_for_a_subgraph }

// Which way an edge is followed. Forward is from its source to its target.
pub type Direction = forward | backward

pub fn Direction.opposite(self) -> Direction {
  claim result != self

  match self {
    :forward => :backward
    :backward => :forward
  }
}

// Says which paths fit. A path may use a node or an edge more than once.
pub type Pattern<Node: Owned, Label: Owned> =
  // One edge with this label, from its source to its target.
  | step(Label)
  // One edge with this label, from its target to its source.
  | back(Label)
  // No edge, at a node that passes the test. A test must have an answer for any node, and can't
  // rely on another test or a step to guard it. Each query copies the data that the test carries
  // once, whatever the counts around it are. Data in a Frozen isn't copied at all.
  | test(fn(Node) -> Bool)
  // Each pattern in turn. With none, it fits just the paths that have no edges.
  | sequence(List<Pattern<Node, Label>>)
  // Any one of the patterns. With none, it fits nothing.
  | choice(List<Pattern<Node, Label>>)
  // A path that fits the pattern, walked from its end to its start.
  | reverse(Pattern<Node, Label>)
  | optional(Pattern<Node, Label>)
  | zero_or_more(Pattern<Node, Label>)
  | one_or_more(Pattern<Node, Label>)
  // `:repeat(pattern, least, most)` includes both counts, and fits nothing if `least > most`. For
  // no upper limit, pass `none` and not a huge number, since a count costs as much time and memory
  // as writing the pattern out that many times, and adds as much to its `size()`.
  | repeat(Pattern<Node, Label>, Size, Size?)

// Says whether the first node comes before the second, as `<` does. It's a named function, which
// can carry data, and is trusted to be consistent. Each search copies that data once, so put large
// data in a Frozen.
pub type Order<Node> = fn(Node, Node) -> Bool

pub const max_pattern_size = 1_000_000

// How a query fails if its pattern's size is above `max_pattern_size`.
pub data PatternTooLarge {}

pub PatternTooLarge is Shown {
  fn text(self) -> LogLine {
    "the pattern has more than {max_pattern_size} parts, with its counts written out"
  }
}

// Returns how many parts the pattern has with its counts written out, or none if that's above
// `max_pattern_size`. It looks at each part at most once, so a large count costs nothing here.
pub fn Pattern.size<Node: Key + Copy + Owned, Label: Key + Copy + Owned>(self) -> Int? {
  claim (result is none) == is_too_large(self)
  claim if result is some(size) { size == size_of(self) }
  claim terminates
  claim never panics

  // A list in place of recursion lets a pattern be nested to any depth.
  var size = 0, pending: List<Copies<Node, Label>> = [Copies { pattern: self, count: 1 }]
  while pending.pop() is some(Copies { pattern, count }) {
    decreases max_pattern_size - size
    invariant 0 <= size <= max_pattern_size and size + size_of_copies(pending) == size_of(self)
    invariant every copies in pending { copies.count >= 1 }

    if count > max_pattern_size - size { return none }
    size += count
    match pattern {
      :step(_) | :back(_) | :test(_) => {}
      :sequence(parts) | :choice(parts) => {
        spec rest = size_of_copies(pending)
        for done, part in parts {
          invariant size_of_copies(pending)
            == rest + count * parts[..done].sum(each => size_of(each))

          pending.push(Copies { pattern: part, count })
        }
      }
      :reverse(body) | :optional(body) | :zero_or_more(body) | :one_or_more(body) => {
        pending.push(Copies { pattern: body, count })
      }
      // These have no copies of the body, however large it is.
      :repeat(_, least, some(most)) if least > most or most == 0 => {}
      :repeat(body, least, most) => {
        body_count = count.checked_mul(most else max(least, 1)) else return none
        pending.push(Copies { pattern: body, count: body_count })
      }
    }
  }

  size
}

// A part of a pattern, and how many times the repeats around it write it out.
type Copies<Node: Owned, Label: Owned> { pattern: read Pattern<Node, Label>, count: Int }

spec fn size_of_copies<Node: Key + Copy + Owned, Label: Key + Copy + Owned>(
  pending: [Copies<Node, Label>],
) -> Int {
  pending.sum(copies => copies.count * size_of(copies.pattern))
}

// One edge of a path, and the node that it leads to.
pub data Hop<Node, Label> { label: Label, direction: Direction, to: Node }

// A path that fits a pattern, in the pattern's order.
pub data Witness<Node, Label> { start: Node, hops: List<Hop<Node, Label>> }

pub fn Witness.end(self) -> read Node {
  claim identical(result, ([@start] + @hops.map(hop => hop.to))[@hops.size])

  if @hops.last() is some(hop) { hop.to } else { @start }
}

// Shows a path as "acme -supplies-> bolt <-stocks- depot".
pub Witness<Node: Shown, Label: Shown> is Shown {
  fn text(self) -> Text {
    var line = "{@start}"
    for Hop { label, direction, to } in @hops {
      line.add(match direction {
        :forward => " -{label}-> {to}"
        :backward => " <-{label}- {to}"
      })
    }

    line
  }
}

// An edge as it is in the graph, whichever way a path follows it.
pub data Edge<Node, Label> { source: Node, label: Label, target: Node }

// Each node and each edge is listed once. A node can have no edges, if a path with none fits.
pub data Subgraph<Node, Label> { nodes: List<Node>, edges: List<Edge<Node, Label>> }

// Finds the nodes where a path that fits can end, if it begins at one of `starts`.
//
// `neighbors(node, label, :forward)` lists the targets of the node's edges with that label, and
// `:backward` lists the sources of the ones that lead to it. A query asks each question at most
// once, and fails if `neighbors` does. If the pattern has no `size()`, it fails with
// PatternTooLarge before it asks anything.
//
// Matches that are equally near are listed in `order`, if there is one. Any that it puts level stay
// as they'd be without it.
pub fn Pattern.search_from<Node: Key + Copy + Owned, Label: Key + Copy + Owned, E>(
  self,
  starts: [Node],
  neighbors: fn(Node, Label, Direction) -> List<Node> fails E,
  take order: Order<Node>? = none,
) -> Matches<Node, Label> fails PatternTooLarge | E {
  claim terminates
  claim if succeeds {
    result.is_complete_for(starts) and result.has_order(old order)
  }

  claim every edges: List<Edge<Node, Label>> {
    if succeeds and describes(neighbors, edges) {
      result.answers(Query { pattern: self, edges, known: starts, direction: :forward })
    }
  }

  var progress = Progress.begin(self, starts, :forward, none, order)
  progress.search.carry_on(neighbors)
  Matches { progress }
}

// Finds the nodes where a path that fits can begin, if it finishes at one of `ends`. Its witnesses
// still read in the pattern's order, from a matching node to one of `ends`.
pub fn Pattern.search_to<Node: Key + Copy + Owned, Label: Key + Copy + Owned, E>(
  self,
  ends: [Node],
  neighbors: fn(Node, Label, Direction) -> List<Node> fails E,
  take order: Order<Node>? = none,
) -> Matches<Node, Label> fails PatternTooLarge | E {
  claim terminates
  claim if succeeds { result.is_complete_for(ends) and result.has_order(old order) }
  claim every edges: List<Edge<Node, Label>> {
    if succeeds and describes(neighbors, edges) {
      result.answers(Query { pattern: self, edges, known: ends, direction: :backward })
    }
  }

  var progress = Progress.begin(self, ends, :backward, none, order)
  progress.search.carry_on(neighbors)
  Matches { progress }
}

// Returns a path from `start` to `end` that fits in the fewest edges, or none if no path fits. It
// searches from `start` alone, and stops as soon as it has one, so it explores nothing that's
// farther.
pub fn Pattern.shortest_path<Node: Key + Copy + Owned, Label: Key + Copy + Owned, E>(
  self,
  start: Node,
  end: Node,
  neighbors: fn(Node, Label, Direction) -> List<Node> fails E,
) -> Witness<Node, Label>? fails PatternTooLarge | E {
  claim terminates
  claim every edges: List<Edge<Node, Label>> {
    if succeeds and describes(neighbors, edges) {
      Query { pattern: self, edges, known: [start], direction: :forward }.has_best(result, end)
    }
  }

  var progress = Progress.begin(self, [start], :forward, none, none)
  progress.search.carry_on(neighbors, goal: end)
  progress.witness(end)
}

// The answer to a query. It holds all that it needs, so reading it never goes back to the graph.
pub type Matches<Node: Key + Copy + Owned, Label: Key + Copy + Owned> {
  progress: Progress<Node, Label>,
}
  claim @progress.search.is_finished

spec fn Matches.is_complete_for(self, known: [Node]) -> Bool {
  @progress.search.begins_at(known) and @progress.search.is_finished
}

internal spec fn Matches.has_order(self, order: Order<Node>?) -> Bool { @progress.has_order(order) }

// Whether these are the matches of a finished search for this query.
internal spec fn Matches.answers(self, query: Query<Node, Label>) -> Bool {
  @progress.answers(query)
}

// Returns each matching node once, nearest first, and then in the search's order if it has one.
pub fn Matches.nodes(self) -> List<Node> {
  claim every node: Node { result.has(node) == @has(node) }
  claim every later in 0..result.size {
    every earlier in 0..later { result[earlier] != result[later] }
  }

  claim every later in 1..result.size {
    @distance(result[later - 1]) is some(nearer)
      and @distance(result[later]) is some(farther)
      and nearer <= farther
  }

  @progress.nodes()
}

pub fn Matches.has(self, node: Node) -> Bool {
  claim every query: Query<Node, Label> {
    if @answers(query) { result == query.matches(node) }
  }

  @progress.has(node)
}

// Returns the fewest edges in a path that makes this node match, or none if it doesn't match.
pub fn Matches.distance(self, node: Node) -> Int? { @progress.distance(node) }

// Returns a path with the fewest edges that makes this node match, or none if it doesn't match.
pub fn Matches.witness(self, node: Node) -> Witness<Node, Label>? {
  claim result?.hops.size == @distance(node)
  claim every query: Query<Node, Label> {
    if @answers(query) { query.has_best(result, node) }
  }

  @progress.witness(node)
}

// Returns a witness for each of `nodes()`, in that order. Each is written out in full, so if there
// are many long ones, ask for one at a time.
pub fn Matches.witnesses(self) -> List<Witness<Node, Label>> {
  claim result.size == @nodes().size
  claim every at, node in @nodes() { @witness(node) == result[at] }

  @progress.witnesses()
}

// Returns the nodes and edges of all the paths that fit, and not just of the shortest ones.
pub fn Matches.subgraph(self) -> Subgraph<Node, Label> {
  claim every query: Query<Node, Label> {
    if @answers(query) { query.has_subgraph(result, @nodes()) }
  }

  claim result.has_no_repeats()

  @progress.subgraph()
}

// Like `subgraph`, for only the paths that make one of `nodes` match. Each call goes through
// the whole search, however few they are, unless `prepare_subgraphs` has been called.
pub fn Matches.subgraph_for(self, nodes: [Node]) -> Subgraph<Node, Label> {
  claim every query: Query<Node, Label> {
    if @answers(query) { query.has_subgraph(result, nodes) }
  }

  claim result.has_no_repeats()

  @progress.subgraph_for(nodes)
}

// Goes through the whole search once, so that each later `subgraph_for` takes time only for the
// part that leads to its nodes. It changes no answer.
pub fn Matches.prepare_subgraphs(edit self) {
  claim identical(@progress.search, old @progress.search)
    and @progress.direction == old @progress.direction

  @progress.prepare_subgraphs()
}
