// Joins the proofs about the stages and the search to what a query means.

part of pathfit

// Whether the search is of this query's pattern, graph and known nodes. It may have stopped early.
spec fn Matches.is_about(self, query: Query<Node, Label>) -> Bool {
  @direction == query.direction
    and @search.automaton.reads(query.pattern, @direction)
    and @search.begins_at(query.known)
    and @search.is_true_to(query.edges)
}

// Whether the search, from its own end, has seen the path and accepts it, and it ends at `node`.
spec fn Matches.has_found(self, path: Walk<Node, Label>, node: Node) -> Bool {
  walk = path.facing(@direction)
  @search.has_seen(walk) and @search.automaton.accepts(walk) and walk.end() == node
}

// What a path that makes a node match looks like from the end where the search began.
proof fn Matches.sees_match_as(
  self,
  query: Query<Node, Label>,
  path: Walk<Node, Label>,
  node: Node,
) {
  spec walk = path.facing(@direction)

  require @is_about(query)

  claim query.makes_match(path, node)
    == (@search.has_origin(walk.start())
      and walk.is_in(query.edges)
      and @search.automaton.accepts(walk)
      and walk.end() == node)

  path.reverses_back()
  path.reverses_in(query.edges)
}

proof fn Matches.finds_only_matches(
  self,
  query: Query<Node, Label>,
  path: Walk<Node, Label>,
  node: Node,
) {
  require @is_about(query) and @has_found(path, node)
  claim query.makes_match(path, node)

  @sees_match_as(query, path, node)
  @search.sees_the_graph(path.facing(@direction), query.edges)
}

// The second claim holds even for a search that stopped early, as `shortest_path` does.
proof fn Matches.misses_no_match(
  self,
  query: Query<Node, Label>,
  path: Walk<Node, Label>,
  node: Node,
) {
  require @is_about(query) and query.makes_match(path, node)
  claim if @search.is_finished() { @search.has_match(node) }
  claim if @distance(node) is some(distance) { distance <= path.size() }

  @sees_match_as(query, path, node)
  @search.sees_the_graph(path.facing(@direction), query.edges)
  @search.misses_no_path(path.facing(@direction))
}

proof fn Matches.has_just_matches(self, query: Query<Node, Label>, node: Node) {
  require @answers(query)
  claim @search.has_match(node) == query.matches(node)

  prove every path: Walk<Node, Label> {
    if query.makes_match(path, node) { @search.has_match(node) }
  } by {
    @misses_no_match(query, path, node)
  }

  if @last_visit(node) is some(visit) {
    @search.first_walk_arrives(visit)
    @search.walk_to(visit).reverses_back()
    @finds_only_matches(query, @search.walk_to(visit).facing(@direction), node)
  }
}

proof fn Matches.finds_the_best(
  self,
  query: Query<Node, Label>,
  node: Node,
  found: Witness<Node, Label>?,
) {
  require @is_about(query) and (@search.is_finished() or @search.has_match(node))
  require found?.hops.size == @distance(node)
  require if found is some(witness) { @has_found(Walk.of(witness), node) }
  claim query.has_best(found, node)

  if found is some(witness) { @finds_only_matches(query, Walk.of(witness), node) }
  prove every path: Walk<Node, Label> {
    if query.makes_match(path, node) {
      @distance(node) is some(distance) and distance <= path.size()
    }
  } by {
    @misses_no_match(query, path, node)
  }
}
