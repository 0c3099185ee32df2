// Finds the nodes of a graph that are joined by paths whose edge labels follow a pattern.

pub module

part limits, arrivals, engine/proofs/matches

import ./engine/automaton { Automaton, Link }
import ./engine/search { Search }
import ./engine/trail { Move, Trail, edge_count, too_large_for_a_subgraph }
import ./meaning { Query, Walk, describes, is_allowed, is_too_large, size_of }

// Which way an edge is followed. Forward is from its source to its target.
pub type Direction = forward | backward

pub fn Direction.opposite(self) -> Direction {
  claim result != self

  match self {
    :forward => :backward
    :backward => :forward
  }
}

// Says which paths fit. A path may use a node or an edge more than once.
pub type Pattern<Node: Owned, Label: Owned> =
  // One edge with this label, from its source to its target.
  | step(Label)
  // One edge with this label, from its target to its source.
  | back(Label)
  // No edge, at a node that passes the test. A test must have an answer for any node, and can't
  // rely on another test or a step to guard it. Each query copies the data that the test carries
  // once, whatever the counts around it are. Data in a Frozen isn't copied at all.
  | test(fn(Node) -> Bool)
  // Each pattern in turn. With none, it fits just the paths that have no edges.
  | sequence(List<Pattern<Node, Label>>)
  // Any one of the patterns. With none, it fits nothing.
  | choice(List<Pattern<Node, Label>>)
  // A path that fits the pattern, walked from its end to its start.
  | reverse(Pattern<Node, Label>)
  | optional(Pattern<Node, Label>)
  | zero_or_more(Pattern<Node, Label>)
  | one_or_more(Pattern<Node, Label>)
  // `:repeat(pattern, least, most)` includes both counts, and fits nothing if `least > most`. For
  // no upper limit, pass `none` and not a huge number, since a count costs as much time and memory
  // as writing the pattern out that many times, and adds as much to its `size()`.
  | repeat(Pattern<Node, Label>, Size, Size?)

// Says whether the first node comes before the second, as `<` does. It's a named function, which
// can carry data, and is trusted to be consistent. Each search copies that data once, so put large
// data in a Frozen.
pub type Order<Node> = fn(Node, Node) -> Bool

pub const max_pattern_size = 1_000_000

// How a query fails if its pattern's size is above `max_pattern_size`.
pub data PatternTooLarge {}

pub PatternTooLarge is Shown {
  fn text(self) -> LogLine {
    "the pattern has more than {max_pattern_size} parts, with its counts written out"
  }
}

// Returns how many parts the pattern has with its counts written out, or none if that's above
// `max_pattern_size`. It looks at each part at most once, so a large count costs nothing here.
pub fn Pattern.size<Node: Key + Copy + Owned, Label: Key + Copy + Owned>(self) -> Int? {
  claim (result is none) == is_too_large(self)
  claim if result is some(size) { size == size_of(self) }
  claim terminates
  claim never panics

  // A list in place of recursion lets a pattern be nested to any depth.
  var size = 0, pending: List<Copies<Node, Label>> = [Copies { pattern: self, count: 1 }]
  while pending.pop() is some(Copies { pattern, count }) {
    decreases max_pattern_size - size
    invariant 0 <= size <= max_pattern_size and size + size_of_copies(pending) == size_of(self)
    invariant every copies in pending { copies.count >= 1 }

    if count > max_pattern_size - size { return none }
    size += count
    match pattern {
      :step(_) | :back(_) | :test(_) => {}
      :sequence(parts) | :choice(parts) => {
        spec rest = size_of_copies(pending)
        for done, part in parts {
          invariant size_of_copies(pending)
            == rest + count * parts[..done].sum(each => size_of(each))

          pending.push(Copies { pattern: part, count })
        }
      }
      :reverse(body) | :optional(body) | :zero_or_more(body) | :one_or_more(body) => {
        pending.push(Copies { pattern: body, count })
      }
      // These have no copies of the body, however large it is.
      :repeat(_, least, some(most)) if least > most or most == 0 => {}
      :repeat(body, least, most) => {
        body_count = count.checked_mul(most else max(least, 1)) else return none
        pending.push(Copies { pattern: body, count: body_count })
      }
    }
  }

  size
}

// A part of a pattern, and how many times the repeats around it write it out.
type Copies<Node: Owned, Label: Owned> { pattern: read Pattern<Node, Label>, count: Int }

spec fn size_of_copies<Node: Key + Copy + Owned, Label: Key + Copy + Owned>(
  pending: [Copies<Node, Label>],
) -> Int {
  pending.sum(copies => copies.count * size_of(copies.pattern))
}

// One edge of a path, and the node that it leads to.
pub data Hop<Node, Label> { label: Label, direction: Direction, to: Node }

// A path that fits a pattern, in the pattern's order.
pub data Witness<Node, Label> { start: Node, hops: List<Hop<Node, Label>> }

pub fn Witness.end(self) -> read Node {
  claim identical(result, ([@start] + @hops.map(hop => hop.to))[@hops.size])

  if @hops.last() is some(hop) { hop.to } else { @start }
}

// Shows a path as "acme -supplies-> bolt <-stocks- depot".
pub Witness<Node: Shown, Label: Shown> is Shown {
  fn text(self) -> Text {
    var line = "{@start}"
    for Hop { label, direction, to } in @hops {
      line.add(match direction {
        :forward => " -{label}-> {to}"
        :backward => " <-{label}- {to}"
      })
    }

    line
  }
}

// An edge as it is in the graph, whichever way a path follows it.
pub data Edge<Node, Label> { source: Node, label: Label, target: Node }

// Each node and each edge is listed once. A node can have no edges, if a path with none fits.
pub data Subgraph<Node, Label> { nodes: List<Node>, edges: List<Edge<Node, Label>> }

// Finds the nodes where a path that fits can end, if it begins at one of `starts`.
//
// `neighbors(node, label, :forward)` lists the targets of the node's edges with that label, and
// `:backward` lists the sources of the ones that lead to it. A query asks each question at most
// once, and fails if `neighbors` does. If the pattern has no `size()`, it fails with
// PatternTooLarge before it asks anything.
//
// Matches that are equally near are listed in `order`, if there is one. Any that it puts level stay
// as they'd be without it.
pub fn Pattern.search_from<Node: Key + Copy + Owned, Label: Key + Copy + Owned, E>(
  self,
  starts: [Node],
  neighbors: fn(Node, Label, Direction) -> List<Node> fails E,
  take order: Order<Node>? = none,
) -> Matches<Node, Label> fails PatternTooLarge | E {
  claim terminates
  claim if succeeds {
    result.is_complete_for(starts) and result.has_order(old order)
  }

  claim every edges: List<Edge<Node, Label>> {
    if succeeds and describes(neighbors, edges) {
      result.answers(Query { pattern: self, edges, known: starts, direction: :forward })
    }
  }

  automaton = Automaton.new(self, :forward)
  Matches { search: Search.run(automaton, starts, none, order, neighbors), direction: :forward }
}

// Finds the nodes where a path that fits can begin, if it finishes at one of `ends`. Its witnesses
// still read in the pattern's order, from a matching node to one of `ends`.
pub fn Pattern.search_to<Node: Key + Copy + Owned, Label: Key + Copy + Owned, E>(
  self,
  ends: [Node],
  neighbors: fn(Node, Label, Direction) -> List<Node> fails E,
  take order: Order<Node>? = none,
) -> Matches<Node, Label> fails PatternTooLarge | E {
  claim terminates
  claim if succeeds { result.is_complete_for(ends) and result.has_order(old order) }
  claim every edges: List<Edge<Node, Label>> {
    if succeeds and describes(neighbors, edges) {
      result.answers(Query { pattern: self, edges, known: ends, direction: :backward })
    }
  }

  automaton = Automaton.new(self, :backward)
  Matches { search: Search.run(automaton, ends, none, order, neighbors), direction: :backward }
}

// Returns a path from `start` to `end` that fits in the fewest edges, or none if no path fits. It
// stops as soon as it has one, so it doesn't explore what lies farther from `start`.
pub fn Pattern.shortest_path<Node: Key + Copy + Owned, Label: Key + Copy + Owned, E>(
  self,
  start: Node,
  end: Node,
  neighbors: fn(Node, Label, Direction) -> List<Node> fails E,
) -> Witness<Node, Label>? fails PatternTooLarge | E {
  claim terminates
  claim every edges: List<Edge<Node, Label>> {
    if succeeds and describes(neighbors, edges) {
      Query { pattern: self, edges, known: [start], direction: :forward }.has_best(result, end)
    }
  }

  search = Search.run(Automaton.new(self, :forward), [start], end, none, neighbors)
  Matches { search, direction: :forward }.witness(end)
}

// The answer to a query. It holds all that it needs, so reading it never goes back to the graph.
pub type Matches<Node: Key + Copy + Owned, Label: Key + Copy + Owned> {
  // A caller only gets Matches whose search is finished. Others stay inside this module.
  search: Search<Node, Label>,
  // This is `:backward` if the search began at the pattern's end.
  direction: Direction,
  // Only `prepare_subgraphs` makes this index, so other searches don't pay for it.
  arrivals: Arrivals? = none,
}
  claim if @arrivals is some(arrivals) { @search.is_finished and arrivals.indexes(@search.trail) }

spec fn Matches.is_complete_for(self, known: [Node]) -> Bool {
  @search.begins_at(known) and @search.is_finished
}

internal spec fn Matches.has_order(self, order: Order<Node>?) -> Bool {
  identical(@search.order, order)
}

// Whether these are the matches of a finished search for this query.
internal spec fn Matches.answers(self, query: Query<Node, Label>) -> Bool {
  @is_about(query) and @search.is_finished
}

// Returns each matching node once, nearest first, and then in the search's order if it has one.
pub fn Matches.nodes(self) -> List<Node> {
  claim every node: Node { result.has(node) == @has(node) }
  claim every later in 0..result.size {
    every earlier in 0..later { result[earlier] != result[later] }
  }

  claim every later in 1..result.size {
    @distance(result[later - 1]) is some(nearer)
      and @distance(result[later]) is some(farther)
      and nearer <= farther
  }

  // `subgraph` relies on this.
  claim @are_goals_for(@search.found, result)

  @search.found.map(visit => @search.node_at(visit))
}

pub fn Matches.has(self, node: Node) -> Bool {
  claim every query: Query<Node, Label> {
    if @answers(query) { result == query.matches(node) }
  } by {
    @has_just_matches(query, node)
  }

  @search.match_of(node) is not none
}

// Returns the fewest edges in a path that makes this node match, or none if it doesn't match.
pub fn Matches.distance(self, node: Node) -> Int? {
  @search.trail.distance(try @search.match_of(node))
}

// Returns a path with the fewest edges that makes this node match, or none if it doesn't match.
pub fn Matches.witness(self, node: Node) -> Witness<Node, Label>? {
  claim result?.hops.size == @distance(node)
  claim if result is some(path) { @has_found(Walk.of(path), node) }

  // Even a search that stopped early has the best witness for each node that it found.
  claim every query: Query<Node, Label> {
    if @answers(query) or (@is_about(query) and @search.has_match(node)) {
      query.has_best(result, node)
    }
  } by {
    @finds_the_best(query, node, result)
  }

  visit = try @search.match_of(node)
  proof @search.first_walk_arrives(visit)
  @witness_of(visit)
}

// Returns a witness for each of `nodes()`, in that order. Each is written out in full, so if there
// are many long ones, ask for one at a time.
pub fn Matches.witnesses(self) -> List<Witness<Node, Label>> {
  claim result.size == @nodes().size
  claim every at, node in @nodes() { @witness(node) == result[at] }

  @search.found.map(visit => @witness_of(visit))
}

// Returns the nodes and edges of all the paths that fit, and not just of the shortest ones.
pub fn Matches.subgraph(self) -> Subgraph<Node, Label> {
  claim every query: Query<Node, Label> {
    if @answers(query) { query.has_subgraph(result, @nodes()) }
  }

  claim result.has_no_repeats()

  @subgraph_of(@search.found)
}

// Like `subgraph`, for only the paths that make one of `nodes` match. Each call goes through
// the whole search, however few they are, unless `prepare_subgraphs` has been called.
pub fn Matches.subgraph_for(self, nodes: [Node]) -> Subgraph<Node, Label> {
  claim every query: Query<Node, Label> {
    if @answers(query) { query.has_subgraph(result, nodes) }
  }

  claim result.has_no_repeats()

  goals = nodes.filter_map(node => @search.match_of(node))
  if @arrivals is some(arrivals) {
    @traced_subgraph_of(goals, arrivals)
  } else {
    @subgraph_of(goals)
  }
}

// Goes through the whole search once, so that each later `subgraph_for` takes time only for the
// part that leads to its nodes. It changes no answer.
pub fn Matches.prepare_subgraphs(edit self) {
  claim identical(@search, old @search) and @direction == old @direction

  if @arrivals is none and @search.is_finished { @arrivals = Arrivals.new(@search.trail) }
}

spec fn Subgraph.has_no_repeats<Node: Key + Copy + Owned, Label: Key + Copy + Owned>(self) -> Bool {
  @nodes.all_distinct(node => node) and @edges.all_distinct(edge => edge)
}

// An origin leads to every visit, so a visit is on a path that fits if it leads to one of `goals`.
// The shortest such path takes the best way to the visit, and then the best way on from it.
fn Matches.subgraph_of(self, goals: [u32]) -> Subgraph<Node, Label> {
  proved require every goal in goals { goal < @search.trail.visits.size }
  claim never panics except [too_large_for_a_subgraph]
  claim every query: Query<Node, Label> {
    every wanted: List<Node> {
      if @answers(query) and @are_goals_for(goals, wanted) { query.has_subgraph(result, wanted) }
    }
  }

  claim result.has_no_repeats()

  trail = @search.trail
  left = trail.edges_to(goals)

  // With no limit, these flags are all that a move needs, and they're quicker to read at random.
  leads_on = left.map(edges_left => edges_left is not none)
  is_limited = @search.most_edges is not none

  var nodes = Set<Node>(), edges = Set<Edge<Node, Label>>()
  for visit in 0..u32(trail.visits.size) {
    invariant every node: Node {
      nodes.has(node) == any done in 0..visit {
        @search.flags_visit(left, done) and @search.node_at(u32(done)) == node
      }
    }

    if @search.can_reach_goal(left, visit, trail.distance(visit)) {
      nodes.add(@search.node_at(visit))
    }
  }

  for at, move in trail.moves {
    invariant every edge: Edge<Node, Label> {
      edges.has(edge) == any done in 0..at {
        @search.flags_move(left, trail.moves[done]) and @search.edge_of(trail.moves[done]) == edge
      }
    }

    if move.link is none or not leads_on[move.to] { continue }
    if is_limited
        and not @search.can_reach_goal(left, move.to, Int(trail.distance(move.from)) + 1) {
      continue
    }

    if take @search.edge_followed_by(move) is some(edge) { edges.put(edge) }
  }

  subgraph = Subgraph { nodes: nodes.into_list(), edges: edges.into_list() }
  prove every node: Node { subgraph.nodes.has(node) == @search.flags_node(left, node) }

  prove every edge: Edge<Node, Label> { subgraph.edges.has(edge) == @search.flags_edge(left, edge) }

  prove every query: Query<Node, Label> {
    every wanted: List<Node> {
      if @answers(query) and @are_goals_for(goals, wanted) { query.has_subgraph(subgraph, wanted) }
    }
  } by {
    @flags_what_is_used(query, wanted, goals, left)
  }

  subgraph
}

// Like `subgraph_of`, but it looks only at the visits and moves that are on those paths.
fn Matches.traced_subgraph_of(self, goals: [u32], arrivals: Arrivals) -> Subgraph<Node, Label> {
  proved require every goal in goals { goal < @search.trail.visits.size }
  proved require arrivals.indexes(@search.trail)
  claim never panics
  claim every query: Query<Node, Label> {
    every wanted: List<Node> {
      if @answers(query) and @are_goals_for(goals, wanted) { query.has_subgraph(result, wanted) }
    }
  }

  claim result.has_no_repeats()

  trail = @search.trail
  (counts, moves) = arrivals.trace_back(trail, goals, @search.most_edges)

  // The sorts put the nodes and edges in the order that `subgraph_of` does.
  visits = counts.keys().sorted()
  subgraph = Subgraph {
    nodes: @search.nodes_at(visits),
    edges: @search.edges_followed_by(moves.sorted()),
  }

  spec left = trail.spread(counts)
  prove every node: Node { subgraph.nodes.has(node) == @search.flags_node(left, node) } by {
    @search.flags_counted_nodes(counts, visits, node)
  }

  prove every edge: Edge<Node, Label> { subgraph.edges.has(edge) == @search.flags_edge(left, edge) }

  prove every query: Query<Node, Label> {
    every wanted: List<Node> {
      if @answers(query) and @are_goals_for(goals, wanted) { query.has_subgraph(subgraph, wanted) }
    }
  } by {
    @flags_what_is_used(query, wanted, goals, left)
  }

  subgraph
}

fn Matches.witness_of(self, visit: u32) -> Witness<Node, Label> {
  require visit < @search.trail.visits.size
  claim result.hops.size == @search.trail.distance(visit)
  claim identical(Walk.of(result).facing(@direction), @search.walk_to(visit))

  spec whole = @search.walk_to(visit)
  var hops = List<Hop<Node, Label>>(), origin = visit
  moves = @search.trail.steps_back_from(visit)
  for done, move in moves {
    invariant origin == if done == 0 { visit } else { moves[done - 1].from }
    invariant origin < @search.trail.visits.size and @search.walk_to(origin).is_prefix_of(whole)
    invariant hops.size + @search.walk_to(origin).size() == whole.size()
    invariant every i, hop in hops { @is_hop_of(hop, whole, whole.size() - 1 - i) }

    prove identical(@search.walk_to(origin), @search.walk_after(@search.walk_to(move.from), move))
    origin = move.from
    link = move.link else panic("a step follows an edge")
    Link { label, direction } = @search.automaton.links.key_at(link)
    hops.push(match @direction {
      :forward => Hop { label, direction, to: @search.node_at(move.to) }
      :backward => Hop { label, direction: direction.opposite(), to: @search.node_at(move.from) }
    })
  }

  if @direction is :backward { return Witness { start: @search.node_at(visit), hops } }
  hops.reverse()
  Witness { start: @search.node_at(origin), hops }
}

// Whether the hop is this edge of a path that's in the search's order.
spec fn Matches.is_hop_of(self, hop: Hop<Node, Label>, walk: Walk<Node, Label>, at: Int) -> Bool {
  0 <= at < walk.size() and hop.label == walk.links[at].label and match @direction {
    :forward => hop.direction == walk.links[at].direction and hop.to == walk.nodes[at + 1]
    :backward => hop.direction != walk.links[at].direction and hop.to == walk.nodes[at]
  }
}
