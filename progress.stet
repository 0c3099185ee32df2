// What every query has inside it. Each one calls `Progress.begin`, and then carries the search on,
// to its end or to a limit.

part of pathfit

// A query's search, as far as it has gone. A function that needs it to be finished says so with a
// `proved require`. The others work at any stop, and speak only of the matches listed so far.
type Progress<Node: Key + Copy + Owned, Label: Key + Copy + Owned> {
  search: Search<Node, Label>,
  // This is `:backward` if the search began at the pattern's end.
  direction: Direction,
  // Only `prepare_subgraphs` makes this index, so other searches don't pay for it.
  arrivals: Arrivals? = none,
}
  claim if @arrivals is some(arrivals) { @search.is_finished and arrivals.indexes(@search.trail) }

// Sets up a search that hasn't found or asked anything yet.
fn Progress.begin(
  pattern: Pattern<Node, Label>,
  known: [Node],
  direction: Direction,
  most_edges: Limit?,
  take order: Order<Node>?,
) -> Progress<Node, Label> fails PatternTooLarge {
  claim fails == is_too_large(pattern)
  claim if succeeds {
    result.search.found.is_empty()
      and result.search.atlas.answers.is_empty()
      and not result.search.is_finished
      and result.has_order(old order)
  }

  claim every edges: List<Edge<Node, Label>> {
    if succeeds {
      result.is_about(Query { pattern, edges, known, direction, most_edges })
    }
  }

  search = Search.new(Automaton.new(pattern, direction), known, most_edges, order)
  Progress { search, direction }
}

spec fn Progress.has_order(self, order: Order<Node>?) -> Bool { identical(@search.order, order) }

// Whether this is a finished search for this query.
spec fn Progress.answers(self, query: Query<Node, Label>) -> Bool {
  @is_about(query) and @search.is_finished
}

fn Progress.nodes(self) -> List<Node> {
  claim every node: Node { result.has(node) == @has(node) }
  claim every later in 0..result.size {
    every earlier in 0..later { result[earlier] != result[later] }
  }

  claim every later in 1..result.size {
    @distance(result[later - 1]) is some(nearer)
      and @distance(result[later]) is some(farther)
      and nearer <= farther
  }

  // `subgraph` relies on this.
  claim @are_goals_for(@search.found, result)

  @search.found.map(visit => @search.node_at(visit))
}

fn Progress.has(self, node: Node) -> Bool {
  claim every query: Query<Node, Label> {
    if @answers(query) { result == query.matches(node) }
  } by {
    @has_just_matches(query, node)
  }

  @search.match_of(node) is not none
}

fn Progress.distance(self, node: Node) -> Int? {
  @search.trail.distance(try @search.match_of(node))
}

fn Progress.witness(self, node: Node) -> Witness<Node, Label>? {
  claim result?.hops.size == @distance(node)
  claim if result is some(path) { @has_found(Walk.of(path), node) }

  // Even a search that stopped early has the best witness for each node that it found.
  claim every query: Query<Node, Label> {
    if @answers(query) or (@is_about(query) and @search.has_match(node)) {
      query.has_best(result, node)
    }
  } by {
    @finds_the_best(query, node, result)
  }

  visit = try @search.match_of(node)
  proof @search.first_walk_arrives(visit)
  @witness_of(visit)
}

fn Progress.witnesses(self) -> List<Witness<Node, Label>> {
  claim result.size == @nodes().size
  claim every at, node in @nodes() { @witness(node) == result[at] }

  @search.found.map(visit => @witness_of(visit))
}

fn Progress.witness_of(self, visit: u32) -> Witness<Node, Label> {
  require visit < @search.trail.visits.size
  claim result.hops.size == @search.trail.distance(visit)
  claim identical(Walk.of(result).facing(@direction), @search.walk_to(visit))

  spec whole = @search.walk_to(visit)
  var hops = List<Hop<Node, Label>>(), origin = visit
  moves = @search.trail.steps_back_from(visit)
  for done, move in moves {
    invariant origin == if done == 0 { visit } else { moves[done - 1].from }
    invariant origin < @search.trail.visits.size and @search.walk_to(origin).is_prefix_of(whole)
    invariant hops.size + @search.walk_to(origin).size() == whole.size()
    invariant every i, hop in hops { @is_hop_of(hop, whole, whole.size() - 1 - i) }

    prove identical(@search.walk_to(origin), @search.walk_after(@search.walk_to(move.from), move))
    origin = move.from
    link = move.link else panic("a step follows an edge")
    Link { label, direction } = @search.automaton.links.key_at(link)
    hops.push(match @direction {
      :forward => Hop { label, direction, to: @search.node_at(move.to) }
      :backward => Hop { label, direction: direction.opposite(), to: @search.node_at(move.from) }
    })
  }

  if @direction is :backward { return Witness { start: @search.node_at(visit), hops } }
  hops.reverse()
  Witness { start: @search.node_at(origin), hops }
}

// Whether the hop is this edge of a path that's in the search's order.
spec fn Progress.is_hop_of(self, hop: Hop<Node, Label>, walk: Walk<Node, Label>, at: Int) -> Bool {
  0 <= at < walk.size() and hop.label == walk.links[at].label and match @direction {
    :forward => hop.direction == walk.links[at].direction and hop.to == walk.nodes[at + 1]
    :backward => hop.direction != walk.links[at].direction and hop.to == walk.nodes[at]
  }
}

fn Progress.subgraph(self) -> Subgraph<Node, Label> {
  proved require @search.is_finished
  claim every query: Query<Node, Label> {
    if @answers(query) { query.has_subgraph(result, @nodes()) }
  }

  claim result.has_no_repeats()

  @subgraph_of(@search.found)
}

fn Progress.subgraph_for(self, nodes: [Node]) -> Subgraph<Node, Label> {
  proved require @search.is_finished
  claim every query: Query<Node, Label> {
    if @answers(query) { query.has_subgraph(result, nodes) }
  }

  claim result.has_no_repeats()

  goals = nodes.filter_map(node => @search.match_of(node))
  if @arrivals is some(arrivals) {
    @traced_subgraph_of(goals, arrivals)
  } else {
    @subgraph_of(goals)
  }
}

fn Progress.prepare_subgraphs(edit self) {
  claim identical(@search, old @search) and @direction == old @direction

  if @arrivals is none and @search.is_finished { @arrivals = Arrivals.new(@search.trail) }
}

spec fn Subgraph.has_no_repeats<Node: Key + Copy + Owned, Label: Key + Copy + Owned>(self) -> Bool {
  @nodes.all_distinct(node => node) and @edges.all_distinct(edge => edge)
}

// An origin leads to every visit, so a visit is on a path that fits if it leads to one of `goals`.
// The shortest such path takes the best way to the visit, and then the best way on from it.
fn Progress.subgraph_of(self, goals: [u32]) -> Subgraph<Node, Label> {
  proved require every goal in goals { goal < @search.trail.visits.size }
  claim never panics except [too_large_for_a_subgraph]
  claim every query: Query<Node, Label> {
    every wanted: List<Node> {
      if @answers(query) and @are_goals_for(goals, wanted) { query.has_subgraph(result, wanted) }
    }
  }

  claim result.has_no_repeats()

  trail = @search.trail
  left = trail.edges_to(goals)

  // With no limit, these flags are all that a move needs, and they're quicker to read at random.
  leads_on = left.map(edges_left => edges_left is not none)
  is_limited = @search.most_edges is not none

  var nodes = Set<Node>(), edges = Set<Edge<Node, Label>>()
  for visit in 0..u32(trail.visits.size) {
    invariant every node: Node {
      nodes.has(node) == any done in 0..visit {
        @search.flags_visit(left, done) and @search.node_at(u32(done)) == node
      }
    }

    if @search.can_reach_goal(left, visit, trail.distance(visit)) {
      nodes.add(@search.node_at(visit))
    }
  }

  for at, move in trail.moves {
    invariant every edge: Edge<Node, Label> {
      edges.has(edge) == any done in 0..at {
        @search.flags_move(left, trail.moves[done]) and @search.edge_of(trail.moves[done]) == edge
      }
    }

    if move.link is none or not leads_on[move.to] { continue }
    if is_limited
        and not @search.can_reach_goal(left, move.to, Int(trail.distance(move.from)) + 1) {
      continue
    }

    if take @search.edge_followed_by(move) is some(edge) { edges.put(edge) }
  }

  subgraph = Subgraph { nodes: nodes.into_list(), edges: edges.into_list() }
  prove every node: Node { subgraph.nodes.has(node) == @search.flags_node(left, node) }

  prove every edge: Edge<Node, Label> { subgraph.edges.has(edge) == @search.flags_edge(left, edge) }

  prove every query: Query<Node, Label> {
    every wanted: List<Node> {
      if @answers(query) and @are_goals_for(goals, wanted) { query.has_subgraph(subgraph, wanted) }
    }
  } by {
    @flags_what_is_used(query, wanted, goals, left)
  }

  subgraph
}

// Like `subgraph_of`, but it looks only at the visits and moves that are on those paths.
fn Progress.traced_subgraph_of(self, goals: [u32], arrivals: Arrivals) -> Subgraph<Node, Label> {
  proved require every goal in goals { goal < @search.trail.visits.size }
  proved require arrivals.indexes(@search.trail)
  claim never panics
  claim every query: Query<Node, Label> {
    every wanted: List<Node> {
      if @answers(query) and @are_goals_for(goals, wanted) { query.has_subgraph(result, wanted) }
    }
  }

  claim result.has_no_repeats()

  trail = @search.trail
  (counts, moves) = arrivals.trace_back(trail, goals, @search.most_edges)

  // The sorts put the nodes and edges in the order that `subgraph_of` does.
  visits = counts.keys().sorted()
  subgraph = Subgraph {
    nodes: @search.nodes_at(visits),
    edges: @search.edges_followed_by(moves.sorted()),
  }

  spec left = trail.spread(counts)
  prove every node: Node { subgraph.nodes.has(node) == @search.flags_node(left, node) } by {
    @search.flags_counted_nodes(counts, visits, node)
  }

  prove every edge: Edge<Node, Label> { subgraph.edges.has(edge) == @search.flags_edge(left, edge) }

  prove every query: Query<Node, Label> {
    every wanted: List<Node> {
      if @answers(query) and @are_goals_for(goals, wanted) { query.has_subgraph(subgraph, wanted) }
    }
  } by {
    @flags_what_is_used(query, wanted, goals, left)
  }

  subgraph
}
