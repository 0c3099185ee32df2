// Ties what a search has recorded to paths through the graph. Nothing here runs.

part of search

// Whether the path begins at an origin, and the neighbor function listed each of its edges.
pub spec fn Search.has_seen(self, walk: Walk<Node, Label>) -> Bool {
  @has_origin(walk.start())
    and every i, link in walk.links { @was_told(walk.nodes[i], link, walk.nodes[i + 1]) }
}

// Whether the path has been seen, and leads to this visit's node and to its stage.
pub spec fn Search.arrives(self, walk: Walk<Node, Label>, visit: u32) -> Bool {
  visit < @trail.visits.size
    and @has_seen(walk)
    and walk.end() == @node_at(visit)
    and @automaton.leads(walk, @trail.place(visit).stage)
}

pub spec fn Search.walk_after(self, walk: Walk<Node, Label>, move: Move) -> Walk<Node, Label> {
  if move.link is some(link) and link < @automaton.links.size and move.to < @trail.visits.size {
    walk.then(@automaton.links.key_at(link), @node_at(move.to))
  } else {
    walk
  }
}

// The path by which a visit was first reached.
pub spec fn Search.walk_to(self, visit: u32) -> Walk<Node, Label> {
  require visit < @trail.visits.size
  decreases visit
  claim result.size() == @trail.distance(visit) and result.end() == @node_at(visit)

  step = @trail.last_step(visit) else return Walk { nodes: [@node_at(visit)], links: [] }
  @walk_after(@walk_to(@trail.moves[step].from), @trail.moves[step])
}

pub proof fn Search.first_walk_arrives(self, visit: u32) {
  require visit < @trail.visits.size
  decreases visit
  claim @arrives(@walk_to(visit), visit)

  prove every position, move in @trail.moves {
    if @trail.is_way_into(position, visit) { @arrives(@walk_to(visit), visit) }
  } by {
    @first_walk_arrives(move.from)
    @move_arrives(@walk_to(move.from), move)
  }
}

pub proof fn Search.move_arrives(self, walk: Walk<Node, Label>, move: Move) {
  require @trail.moves.has(move) and @arrives(walk, move.from)
  claim @arrives(@walk_after(walk, move), move.to)

  (from, to) = (@trail.place(move.from), @trail.place(move.to))
  if move.link is some(link) {
    @automaton.step_leads_on(walk, from.stage, Step { link, to: to.stage }, @node_at(move.to))
  } else {
    // A skip leaves the path as it is, and only changes its stage.
    @automaton.skip_leads_on(walk, from.stage, to.stage)
  }
}

// Whether each stored answer lists just the neighbors that these edges give.
pub spec fn Search.is_true_to(self, edges: [Edge<Node, Label>]) -> Bool {
  are_true_to(@automaton.links, @atlas, edges)
}

spec fn are_true_to<Node: Key + Copy + Owned, Label: Key + Copy + Owned>(
  links: Set<Link<Label>>,
  atlas: Atlas<Node>,
  edges: [Edge<Node, Label>],
) -> Bool {
  opaque
  every question, answer in atlas.answers {
    question.node < atlas.nodes.size and question.link < links.size and {
      (from, link) = (atlas.nodes.key_at(question.node), links.key_at(question.link))
      every to: Node {
        atlas.lists(answer, to) == edges.has(edge_along(from, link, to))
      }
    }
  }
}

// Whether the path begins at an origin, and no stored answer leaves out one of its edges. A
// question that was never asked rules nothing out.
pub spec fn Search.could_see(self, walk: Walk<Node, Label>) -> Bool {
  @has_origin(walk.start()) and every i, link in walk.links {
    if @has_asked(walk.nodes[i], link) { @was_told(walk.nodes[i], link, walk.nodes[i + 1]) }
  }
}

pub proof fn Search.sees_the_graph(self, walk: Walk<Node, Label>, edges: [Edge<Node, Label>]) {
  require @is_true_to(edges)
  claim if @has_seen(walk) { walk.is_in(edges) }
  claim if @has_origin(walk.start()) and walk.is_in(edges) { @could_see(walk) }
}

// Whether the search has been here in this many edges or fewer, and the visit has had its turn. If
// it's unfinished, that may be still to come, but then it hasn't ruled out a match this near.
pub spec fn Search.covers(self, node: Node, stage: Int, distance: Int) -> Bool {
  (@visit_at(node, stage) is some(visit)
      and visit < @skipped
      and @trail.distance(visit) <= distance)
    or (not @is_finished and @frontier() <= distance)
}

// A number of edges that any visit that's still to have its turn must have.
pub spec fn Search.frontier(self) -> Int {
  if @skipped < @trail.visits.size { return @trail.distance(u32(@skipped)) }
  if @stepped < @trail.visits.size { return Int(@trail.distance(u32(@stepped))) + 1 }
  @trail.visits.size
}

pub proof fn Search.misses_no_path(self, walk: Walk<Node, Label>) {
  require @could_see(walk) and @automaton.accepts(walk) and is_allowed(walk.size(), @most_edges)
  claim @covers(walk.end(), last_stage, walk.size())

  marking = Marking.of(walk, @automaton.stages.size, (stage, at) => {
    walk.nodes.get(at) is some(node) and @covers(node, stage, at)
  })

  prove every from, stage in @automaton.stages {
    every index, skip in stage.skips {
      every at in 0..=walk.size() {
        if marking.has(from, at) and passes(@automaton.tests, skip, walk.nodes[at]) {
          marking.has(skip.to, at)
        }
      }
    }
  } by {
    @covers_skip(walk.nodes[at], from, index, at)
  }

  prove every from, stage in @automaton.stages {
    every step in stage.steps {
      every at in 0..walk.size() {
        if marking.has(from, at) and walk.links[at] == @automaton.links.key_at(step.link) {
          marking.has(step.to, at + 1)
        }
      }
    }
  } by {
    @covers_step(walk.nodes[at], from, step, walk.nodes[at + 1], at)
  }

  unfold @automaton.is_closed(marking)
  prove @automaton.is_closed(marking) and marking.has(first_stage, 0)
}

proof fn Search.covers_skip(self, node: Node, stage: Int, index: Int, distance: Int) {
  spec skip = @automaton.stages[stage].skips[index]

  require 0 <= stage < @automaton.stages.size and 0 <= index < @automaton.stages[stage].skips.size
  require passes(@automaton.tests, skip, node) and @covers(node, stage, distance)

  claim @covers(node, skip.to, distance)
}

proof fn Search.covers_step(self, node: Node, stage: Int, step: Step, next: Node, distance: Int) {
  spec link = @automaton.links.key_at(step.link)

  require 0 <= stage < @automaton.stages.size and @automaton.stages[stage].steps.has(step)
  require if @has_asked(node, link) { @was_told(node, link, next) }
  require @covers(node, stage, distance) and is_allowed(distance + 1, @most_edges)

  claim @covers(next, step.to, distance + 1)

  if @visit_at(node, stage) is some(visit) and visit < @stepped {
    prove has_taken_steps(@automaton, @atlas, @trail, visit)
  }
}
