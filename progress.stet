// What every query has inside it. Each one calls `Progress.begin`, and then carries the search on,
// to its end or to a limit.

part of pathfit

// A query's search, as far as it has gone. A function that needs it to be finished says so with a
// `require`. The others work at any stop, and speak only of the matches listed so far.
type Progress<Node: Key + Copy + Owned, Label: Key + Copy + Owned> {
  search: Search<Node, Label>,
  // This is `:backward` if the search began at the pattern's end.
  direction: Direction,
  // Only `prepare_subgraphs` makes this index, so other searches don't pay for it.
  arrivals: Arrivals? = none,
}
  claim if @arrivals is some(arrivals) { @search.is_finished and arrivals.indexes(@search.trail) }

// Sets up a search that hasn't found or asked anything yet.
fn Progress.begin(
  pattern: Pattern<Node, Label>,
  known: [Node],
  direction: Direction,
  most_edges: Limit?,
  take order: Order<Node>?,
) -> Progress<Node, Label> fails PatternTooLarge {
  claim fails == is_too_large(pattern)
  claim if succeeds {
    result.search.found.is_empty()
      and result.search.atlas.answers.is_empty()
      and not result.search.is_finished
      and result.has_order(old order)
  }

  claim every edges: List<Edge<Node, Label>> {
    if succeeds {
      result.is_about(Query { pattern, edges, known, direction, most_edges })
    }
  }

  search = Search.new(Automaton.new(pattern, direction), known, most_edges, order)
  Progress { search, direction }
}

spec fn Progress.has_order(self, order: Order<Node>?) -> Bool { identical(@search.order, order) }

// Whether this is a finished search for this query.
spec fn Progress.answers(self, query: Query<Node, Label>) -> Bool {
  @is_about(query) and @search.is_finished
}

fn Progress.nodes(self) -> List<Node> {
  claim every node: Node { result.has(node) == @has(node) }
  claim every later in 0..result.size {
    every earlier in 0..later { result[earlier] != result[later] }
  }

  claim every later in 1..result.size {
    @distance(result[later - 1]) is some(nearer)
      and @distance(result[later]) is some(farther)
      and nearer <= farther
  }

  // `subgraph` relies on this.
  claim @are_goals_for(@search.found, result)

  @search.found.map(visit => @search.node_at(visit))
}

fn Progress.has(self, node: Node) -> Bool {
  claim every query: Query<Node, Label> {
    if @answers(query) { result == query.matches(node) }
  } by {
    @has_just_matches(query, node)
  }

  @search.match_of(node) is not none
}

fn Progress.distance(self, node: Node) -> Int? {
  @search.trail.distance(try @search.match_of(node))
}

fn Progress.witness(self, node: Node) -> Witness<Node, Label>? {
  claim result?.hops.size == @distance(node)
  claim if result is some(path) { @has_found(Walk.of(path), node) }

  // Even a search that stopped early has the best witness for each node that it found.
  claim every query: Query<Node, Label> {
    if @answers(query) or (@is_about(query) and @search.has_match(node)) {
      query.has_best(result, node)
    }
  } by {
    @finds_the_best(query, node, result)
  }

  visit = try @search.match_of(node)
  proof @search.first_walk_arrives(visit)
  @witness_of(visit)
}

fn Progress.witnesses(self) -> List<Witness<Node, Label>> {
  claim result.size == @nodes().size
  claim every at, node in @nodes() { @witness(node) == result[at] }

  @search.found.map(visit => @witness_of(visit))
}

fn Progress.witness_of(self, visit: u32) -> Witness<Node, Label> {
  require visit < @search.trail.visits.size
  claim result.hops.size == @search.trail.distance(visit)
  claim identical(Walk.of(result).facing(@direction), @search.walk_to(visit))

  spec whole = @search.walk_to(visit)
  var hops = List<Hop<Node, Label>>(), origin = visit
  moves = @search.trail.steps_back_from(visit)
  for done, move in moves {
    invariant origin == if done == 0 { visit } else { moves[done - 1].from }
    invariant origin < @search.trail.visits.size and @search.walk_to(origin).is_prefix_of(whole)
    invariant hops.size + @search.walk_to(origin).size() == whole.size()
    invariant every i, hop in hops { @is_hop_of(hop, whole, whole.size() - 1 - i) }

    prove identical(@search.walk_to(origin), @search.walk_after(@search.walk_to(move.from), move))
    origin = move.from
    link = move.link else panic("a step follows an edge")
    Link { label, direction } = @search.automaton.links.key_at(link)
    hops.push(match @direction {
      :forward => Hop { label, direction, to: @search.node_at(move.to) }
      :backward => Hop { label, direction: direction.opposite(), to: @search.node_at(move.from) }
    })
  }

  if @direction is :backward { return Witness { start: @search.node_at(visit), hops } }
  hops.reverse()
  Witness { start: @search.node_at(origin), hops }
}

// Whether the hop is this edge of a path that's in the search's order.
spec fn Progress.is_hop_of(self, hop: Hop<Node, Label>, walk: Walk<Node, Label>, at: Int) -> Bool {
  0 <= at < walk.size() and hop.label == walk.links[at].label and match @direction {
    :forward => hop.direction == walk.links[at].direction and hop.to == walk.nodes[at + 1]
    :backward => hop.direction != walk.links[at].direction and hop.to == walk.nodes[at]
  }
}
