// Shows that the visits and moves that lead to a goal are just those of the paths that end at one.
// `left` has the edges from each visit to a goal, and flags the ones that the subgraph takes: those
// with a way to a goal within the limit on edges. Nothing here runs.

part of search

pub spec fn Search.edge_of(self, move: Move) -> Edge<Node, Label>? {
  link = try move.link
  if link >= @automaton.links.size or max(move.from, move.to) >= @trail.visits.size { return none }
  edge_along(@node_at(move.from), @automaton.links.key_at(link), @node_at(move.to))
}

// Whether a path that comes to a visit in this many edges can go on to a goal within the limit.
pub spec fn Search.flags_arrival(self, left: [u32?], visit: Int, edges: Int) -> Bool {
  0 <= visit < left.size and left[visit] is some(more) and is_allowed(edges + more, @most_edges)
}

pub spec fn Search.flags_visit(self, left: [u32?], visit: Int) -> Bool {
  0 <= visit < @trail.visits.size
    and @flags_arrival(left, visit, @trail.visits.value_at(visit).distance)
}

pub spec fn Search.flags_move(self, left: [u32?], move: Move) -> Bool {
  move.from < @trail.visits.size
    and @flags_arrival(left, move.to, @trail.visits.value_at(move.from).distance + 1)
}

pub spec fn Search.flags_node(self, left: [u32?], node: Node) -> Bool {
  any visit in 0..@trail.visits.size { @flags_visit(left, visit) and @node_at(u32(visit)) == node }
}

pub spec fn Search.flags_edge(self, left: [u32?], edge: Edge<Node, Label>) -> Bool {
  any move in @trail.moves { @flags_move(left, move) and @edge_of(move) == edge }
}

// If every count is within the limit, the flagged visits are just the ones that have a count.
pub proof fn Search.flags_counted_nodes(self, counts: Map<u32, u32>, visits: [u32], node: Node) {
  spec left = @trail.spread(counts)

  require every visit, edges in counts {
    visit < @trail.visits.size and is_allowed(@trail.distance(visit) + edges, @most_edges)
  }

  require every visit: u32 { visits.has(visit) == counts.has(visit) }

  claim @flags_node(left, node) == any visit in visits { @node_at(visit) == node }
}

// Whether the path is the first part of one that arrives at a goal.
pub spec fn Search.can_finish(self, walk: Walk<Node, Label>, goals: [u32]) -> Bool {
  any whole: Walk<Node, Label> {
    walk.is_prefix_of(whole)
      and is_allowed(whole.size(), @most_edges)
      and any goal in goals { @arrives(whole, goal) }
  }
}

pub proof fn Search.flagged_visit_finishes(
  self,
  walk: Walk<Node, Label>,
  visit: u32,
  goals: [u32],
  left: [u32?],
) {
  require @trail.counts_edges_to(goals, left, @most_edges)
    and @arrives(walk, visit)
    and @flags_arrival(left, visit, walk.size())
  claim @can_finish(walk, goals)

  if left[visit] is some(edges) {
    prove every moves: Moves {
      if @trail.leads_within(visit, goals, edges, moves.count) { @can_finish(walk, goals) }
    } by {
      @finishes_within(walk, visit, goals, edges, moves.count)
    }
  }
}

proof fn Search.finishes_within(
  self,
  walk: Walk<Node, Label>,
  visit: u32,
  goals: [u32],
  edges: Int,
  count: Int,
) {
  require @arrives(walk, visit) and @trail.leads_within(visit, goals, edges, count)
  require is_allowed(walk.size() + edges, @most_edges)
  decreases max(count, 0)
  claim @can_finish(walk, goals)

  if edges < 0 or not goals.has(visit) {
    prove every move in @trail.moves {
      if move.from == visit
          and @trail.leads_within(move.to, goals, edges - edge_count(move.link), count - 1) {
        @can_finish(walk, goals)
      }
    } by {
      @move_arrives(walk, move)
      @finishes_within(
        @walk_after(walk, move),
        move.to,
        goals,
        edges - edge_count(move.link),
        count - 1,
      )
    }
  }
}

// Whether the path's first `count` edges are flagged, and so are the nodes up to there.
pub spec fn Search.flags_walk(self, left: [u32?], walk: Walk<Node, Label>, count: Int) -> Bool {
  0 <= count <= walk.size()
    and (every at in 0..=count { @flags_node(left, walk.nodes[at]) })
    and every at in 0..count { @flags_edge(left, walk.edge(at)) }
}

// Whether the search has been here, and if that leads to a goal, the path so far is flagged.
spec fn Search.tracks(self, left: [u32?], walk: Walk<Node, Label>, stage: Int, at: Int) -> Bool {
  opaque
  walk.nodes.get(at) is some(node)
    and @visit_at(node, stage) is some(visit)
    and @trail.distance(visit) <= at
    and if @flags_arrival(left, visit, at) { @flags_walk(left, walk, at) }
}

pub proof fn Search.flags_every_path(self, walk: Walk<Node, Label>, goals: [u32], left: [u32?]) {
  require @is_finished and @trail.counts_edges_to(goals, left, @most_edges)
  require @could_see(walk) and @automaton.accepts(walk) and is_allowed(walk.size(), @most_edges)
  require @visit_at(walk.end(), last_stage) is some(goal) and goals.has(goal)
  claim @flags_walk(left, walk, walk.size())

  marking = Marking.of(walk, @automaton.stages.size, (stage, at) => @tracks(left, walk, stage, at))

  prove every from, stage in @automaton.stages {
    every index, skip in stage.skips {
      every at in 0..=walk.size() {
        if marking.has(from, at) and passes(@automaton.tests, skip, walk.nodes[at]) {
          marking.has(skip.to, at)
        }
      }
    }
  } by {
    @tracks_skip(goals, left, walk, from, index, at)
  }

  prove every from, stage in @automaton.stages {
    every step in stage.steps {
      every at in 0..walk.size() {
        if marking.has(from, at) and walk.links[at] == @automaton.links.key_at(step.link) {
          marking.has(step.to, at + 1)
        }
      }
    }
  } by {
    @tracks_step(goals, left, walk, from, step, at)
  }

  unfold @automaton.is_closed(marking)
  @tracks_origin(left, walk)
}

proof fn Search.tracks_origin(self, left: [u32?], walk: Walk<Node, Label>) {
  require @has_origin(walk.start())
  claim @tracks(left, walk, first_stage, 0)
}

proof fn Search.tracks_skip(
  self,
  goals: [u32],
  left: [u32?],
  walk: Walk<Node, Label>,
  stage: Int,
  index: Int,
  at: Int,
) {
  spec skip = @automaton.stages[stage].skips[index]

  require 0 <= stage < @automaton.stages.size and 0 <= index < @automaton.stages[stage].skips.size
  require @is_finished and @trail.counts_edges_to(goals, left, @most_edges)
  require @tracks(left, walk, stage, at) and passes(@automaton.tests, skip, walk.nodes[at])

  claim @tracks(left, walk, skip.to, at)
}

proof fn Search.tracks_step(
  self,
  goals: [u32],
  left: [u32?],
  walk: Walk<Node, Label>,
  stage: Int,
  step: Step,
  at: Int,
) {
  require 0 <= stage < @automaton.stages.size and @automaton.stages[stage].steps.has(step)
  require @is_finished and @trail.counts_edges_to(goals, left, @most_edges) and @could_see(walk)
  require 0 <= at < walk.size() and walk.links[at] == @automaton.links.key_at(step.link)
  require @tracks(left, walk, stage, at) and is_allowed(walk.size(), @most_edges)
  claim @tracks(left, walk, step.to, at + 1)

  if @visit_at(walk.nodes[at], stage) is some(visit) {
    place = Place { node: u32(@atlas.nodes.position(walk.nodes[at + 1]) else 0), stage: step.to }
    prove @trail.has_move(visit, step.link, place)
  }
}
