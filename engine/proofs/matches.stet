// Joins the proofs about the stages and the search to what a query means.

part of pathfit

// Whether the search is of this query's pattern, graph and known nodes. It may have stopped early.
spec fn Progress.is_about(self, query: Query<Node, Label>) -> Bool {
  @direction == query.direction
    and @search.most_edges == query.most_edges
    and @search.automaton.reads(query.pattern, @direction)
    and @search.begins_at(query.known)
    and @search.is_true_to(query.edges)
}

// Whether the search, from its own end, has seen the path and accepts it, and it ends at `node`.
spec fn Progress.has_found(self, path: Walk<Node, Label>, node: Node) -> Bool {
  walk = path.facing(@direction)
  @search.has_seen(walk)
    and @search.automaton.accepts(walk)
    and walk.end() == node
    and is_allowed(walk.size(), @search.most_edges)
}

// What a path that makes a node match looks like from the end where the search began.
proof fn Progress.sees_match_as(
  self,
  query: Query<Node, Label>,
  path: Walk<Node, Label>,
  node: Node,
) {
  spec walk = path.facing(@direction)

  require @is_about(query)

  claim query.makes_match(path, node)
    == (@search.has_origin(walk.start())
      and is_allowed(walk.size(), @search.most_edges)
      and walk.is_in(query.edges)
      and @search.automaton.accepts(walk)
      and walk.end() == node)

  path.reverses_back()
  path.reverses_in(query.edges)
}

proof fn Progress.finds_only_matches(
  self,
  query: Query<Node, Label>,
  path: Walk<Node, Label>,
  node: Node,
) {
  require @is_about(query) and @has_found(path, node)
  claim query.makes_match(path, node)

  @sees_match_as(query, path, node)

  // This is where the stored answers are traded for the graph's own edges.
  @search.sees_the_graph(path.facing(@direction), query.edges)
}

proof fn Progress.misses_no_match(
  self,
  query: Query<Node, Label>,
  path: Walk<Node, Label>,
  node: Node,
) {
  require @is_about(query) and query.makes_match(path, node)
  claim @search.has_match(node)
    or (not @search.is_finished and @search.least_edges_to_come() <= path.size())
  claim if @distance(node) is some(distance) { distance <= path.size() }

  @sees_match_as(query, path, node)
  @search.misses_no_path(path.facing(@direction))
}

proof fn Progress.misses_no_nearer_match(self, query: Query<Node, Label>, node: Node) {
  require @is_about(query) and not @search.has_match(node)
  claim query.needs_at_least(@search.least_edges_to_come(), node)

  prove every path: Walk<Node, Label> {
    if query.makes_match(path, node) { path.size() >= @search.least_edges_to_come() }
  } by {
    @misses_no_match(query, path, node)
  }
}

// With an order, a match is listed only once every match that's as near has been sorted with it.
internal proof fn Progress.ranks_whole_layers(
  self,
  query: Query<Node, Label>,
  node: Node,
  listed: Node,
) {
  require @is_about(query) and @search.order is not none
  require @search.has_match(listed) and not @search.has_ranked(node)
  claim @distance(listed) is some(distance) and query.needs_at_least(distance + 1, node)

  prove every path: Walk<Node, Label> {
    if query.makes_match(path, node) {
      @distance(listed) is some(distance) and distance < path.size()
    }
  } by {
    @sees_match_as(query, path, node)
    @search.misses_no_path(path.facing(@direction))
  }
}

proof fn Progress.has_just_matches(self, query: Query<Node, Label>, node: Node) {
  require @answers(query)
  claim @search.has_match(node) == query.matches(node)

  prove every path: Walk<Node, Label> {
    if query.makes_match(path, node) { @search.has_match(node) }
  } by {
    @misses_no_match(query, path, node)
  }

  if @search.match_of(node) is some(visit) {
    @search.first_walk_arrives(visit)
    @search.walk_to(visit).reverses_back()
    @finds_only_matches(query, @search.walk_to(visit).facing(@direction), node)
  }
}

proof fn Progress.finds_the_best(
  self,
  query: Query<Node, Label>,
  node: Node,
  found: Witness<Node, Label>?,
) {
  require @is_about(query) and (@search.is_finished or @search.has_match(node))
  require found?.hops.size == @distance(node)
  require if found is some(witness) { @has_found(Walk.of(witness), node) }
  claim query.has_best(found, node)

  if found is some(witness) { @finds_only_matches(query, Walk.of(witness), node) }
  prove every path: Walk<Node, Label> {
    if query.makes_match(path, node) {
      @distance(node) is some(distance) and distance <= path.size()
    }
  } by {
    @misses_no_match(query, path, node)
  }
}

// Whether `goals` are the visits that make the wanted nodes match.
spec fn Progress.are_goals_for(self, goals: [u32], wanted: [Node]) -> Bool {
  (every goal in goals {
    any node in wanted { @search.match_of(node) == goal }
  })
    and every node in wanted {
      if @search.match_of(node) is some(goal) { goals.has(goal) }
    }
}

// Whether the subgraph has just the nodes and edges that `left` flags.
spec fn Progress.flags_just(self, left: [u32?], subgraph: Subgraph<Node, Label>) -> Bool {
  (every node: Node { subgraph.nodes.has(node) == @search.flags_node(left, node) })
    and every edge: Edge<Node, Label> { subgraph.edges.has(edge) == @search.flags_edge(left, edge) }
}

// Whether that's so for a right count of the edges to `goals`. A sweep and a trace both claim this.
spec fn Progress.is_flagged_for(self, subgraph: Subgraph<Node, Label>, goals: [u32]) -> Bool {
  any left: List<u32?> {
    @search.trail.counts_edges_to(goals, left, @search.most_edges) and @flags_just(left, subgraph)
  }
}

proof fn Progress.flagged_subgraph_is_right(
  self,
  query: Query<Node, Label>,
  wanted: [Node],
  goals: [u32],
  subgraph: Subgraph<Node, Label>,
) {
  require @answers(query) and @are_goals_for(goals, wanted) and @is_flagged_for(subgraph, goals)
  claim query.has_subgraph(subgraph, wanted)

  prove every left: List<u32?> {
    if @search.trail.counts_edges_to(goals, left, @search.most_edges)
        and @flags_just(left, subgraph) {
      query.has_subgraph(subgraph, wanted)
    }
  } by {
    @flags_what_is_used(query, wanted, goals, left)
  }
}

proof fn Progress.flags_what_is_used(
  self,
  query: Query<Node, Label>,
  wanted: [Node],
  goals: [u32],
  left: [u32?],
) {
  require @answers(query)
    and @are_goals_for(goals, wanted)
    and @search.trail.counts_edges_to(goals, left, @search.most_edges)
  claim every node: Node {
    @search.flags_node(left, node) == any matched in wanted { query.uses_node(matched, node) }
  }

  claim every edge: Edge<Node, Label> {
    @search.flags_edge(left, edge) == any matched in wanted { query.uses_edge(matched, edge) }
  }

  prove every matched in wanted {
    every path: Walk<Node, Label> {
      if query.makes_match(path, matched) { @flags_all_of(left, path) }
    }
  } by {
    @flags_a_match(query, path, matched, goals, left)
  }

  prove every visit in 0..@search.trail.visits.size {
    if @search.flags_visit(left, visit) {
      any matched in wanted { query.uses_node(matched, @search.node_at(u32(visit))) }
    }
  } by {
    walk = @search.walk_to(u32(visit))
    @search.first_walk_arrives(u32(visit))
    @search.flagged_visit_finishes(walk, u32(visit), goals, left)
    @uses_what_can_finish(query, wanted, goals, walk)
  }

  prove every move in @search.trail.moves {
    if @search.flags_move(left, move) and @search.edge_of(move) is some(edge) {
      any matched in wanted { query.uses_edge(matched, edge) }
    }
  } by {
    walk = @search.walk_after(@search.walk_to(move.from), move)
    @search.first_walk_arrives(move.from)
    @search.move_arrives(@search.walk_to(move.from), move)
    @search.flagged_visit_finishes(walk, move.to, goals, left)
    @uses_what_can_finish(query, wanted, goals, walk)
    prove walk.size() > 0 and @search.edge_of(move) == walk.edge(walk.size() - 1)
  }
}

spec fn Progress.flags_all_of(self, left: [u32?], path: Walk<Node, Label>) -> Bool {
  (every node: Node {
    if path.nodes.has(node) { @search.flags_node(left, node) }
  })
    and every edge: Edge<Node, Label> {
      if path.has_edge(edge) { @search.flags_edge(left, edge) }
    }
}

proof fn Progress.flags_a_match(
  self,
  query: Query<Node, Label>,
  path: Walk<Node, Label>,
  node: Node,
  goals: [u32],
  left: [u32?],
) {
  require @answers(query)
    and query.makes_match(path, node)
    and @search.trail.counts_edges_to(goals, left, @search.most_edges)
  require if @search.match_of(node) is some(goal) { goals.has(goal) }
  claim @flags_all_of(left, path)

  walk = path.facing(@direction)
  @sees_match_as(query, path, node)
  @misses_no_match(query, path, node)
  @search.flags_every_path(walk, goals, left)
  path.reverses_parts()
}

// A path that can go on to a goal ends with a node and an edge that a match uses.
proof fn Progress.uses_what_can_finish(
  self,
  query: Query<Node, Label>,
  wanted: [Node],
  goals: [u32],
  walk: Walk<Node, Label>,
) {
  require @is_about(query) and @are_goals_for(goals, wanted) and @search.can_finish(walk, goals)
  claim any matched in wanted { @uses_last_of(query, matched, walk) }

  prove every whole: Walk<Node, Label> {
    every goal in goals {
      if walk.is_prefix_of(whole)
          and is_allowed(whole.size(), @search.most_edges)
          and @search.arrives(whole, goal) {
        wanted.has(whole.end()) and @uses_last_of(query, whole.end(), walk)
      }
    }
  } by {
    path = whole.facing(@direction)
    whole.reverses_back()
    whole.reverses_parts()
    @finds_only_matches(query, path, whole.end())
    prove whole.nodes[walk.size()] == walk.end() and path.nodes.has(walk.end())
    if walk.size() > 0 {
      prove whole.edge(walk.size() - 1) == walk.edge(walk.size() - 1)
    }
  }
}

spec fn Progress.uses_last_of(
  self,
  query: Query<Node, Label>,
  matched: Node,
  walk: Walk<Node, Label>,
) -> Bool {
  query.uses_node(matched, walk.end())
    and if walk.size() > 0 { query.uses_edge(matched, walk.edge(walk.size() - 1)) }
}
