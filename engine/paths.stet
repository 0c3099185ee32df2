// Ties what a search has recorded to paths through the graph. Nothing here runs.

part of search

// Whether the path begins at an origin, and the neighbor function listed each of its edges.
pub spec fn Search.has_seen(self, walk: Walk<Node, Label>) -> Bool {
  @has_origin(walk.start())
    and every i, link in walk.links { @was_told(walk.nodes[i], link, walk.nodes[i + 1]) }
}

// Whether the path has been seen, and leads to this visit's node and to its stage.
pub spec fn Search.arrives(self, walk: Walk<Node, Label>, visit: u32) -> Bool {
  visit < @trail.visits.size
    and @has_seen(walk)
    and walk.end() == @node_at(visit)
    and @automaton.leads(walk, @trail.place(visit).stage)
}

pub spec fn Search.walk_after(self, walk: Walk<Node, Label>, move: Move) -> Walk<Node, Label> {
  if move.link is some(link) and link < @automaton.links.size and move.to < @trail.visits.size {
    walk.then(@automaton.links.key_at(link), @node_at(move.to))
  } else {
    walk
  }
}

// The path by which a visit was first reached.
pub spec fn Search.walk_to(self, visit: u32) -> Walk<Node, Label> {
  require visit < @trail.visits.size
  decreases visit
  claim result.size() == @trail.distance(visit) and result.end() == @node_at(visit)

  via = @trail.visits.value_at(visit).via else return Walk { nodes: [@node_at(visit)], links: [] }
  @walk_after(@walk_to(@trail.moves[via].from), @trail.moves[via])
}

pub proof fn Search.first_walk_arrives(self, visit: u32) {
  require visit < @trail.visits.size
  decreases visit
  claim @arrives(@walk_to(visit), visit)

  if @trail.visits.value_at(visit).via is some(via) {
    move = @trail.moves[via]
    @first_walk_arrives(move.from)
    @move_arrives(@walk_to(move.from), move)
  }
}

proof fn Search.move_arrives(self, walk: Walk<Node, Label>, move: Move) {
  require @trail.moves.has(move) and @arrives(walk, move.from)
  claim @arrives(@walk_after(walk, move), move.to)

  (from, to) = (@trail.place(move.from), @trail.place(move.to))
  prove allows(@automaton, @atlas, from, move.link, to)
  if move.link is some(link) {
    @automaton.step_leads_on(walk, from.stage, Step { link, to: to.stage }, @node_at(move.to))
    prove @was_told(walk.end(), @automaton.links.key_at(link), @node_at(move.to))
  } else {
    @automaton.skip_leads_on(walk, from.stage, to.stage)
  }
}
