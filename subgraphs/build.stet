// Builds the subgraph of a finished search. Its goals are the visits that make the wanted nodes
// match. An origin leads to every visit, so a visit is on a path that fits if it leads to a goal.
// The shortest such path takes the best way to the visit, and then the best way on from it.
//
// So the job is to count the edges that are left from each visit to a goal. There are two ways to
// do that, since each is too slow for the other's case:
// - sweep.stet goes through the whole trail, and gives a list with an item for every visit, called
//   `left`. It needs no index, and is quicker when most of the trail leads to the goals.
// - trace.stet follows an index, and gives a Map of just the visits that lead to a goal, called
//   `counts`. A list would make each small subgraph take time for the whole search.

part of pathfit

fn Progress.subgraph(self) -> Subgraph<Node, Label> {
  require @search.is_finished
  claim every query: Query<Node, Label> {
    if @answers(query) { query.has_subgraph(result, @nodes()) }
  }

  claim result.has_no_repeats()

  // With every match as a goal, a sweep is quicker even if there's an index.
  @subgraph_of(@search.found, none)
}

fn Progress.subgraph_for(self, nodes: [Node]) -> Subgraph<Node, Label> {
  require @search.is_finished
  claim every query: Query<Node, Label> {
    if @answers(query) { query.has_subgraph(result, nodes) }
  }

  claim result.has_no_repeats()

  @subgraph_of(nodes.filter_map(node => @search.match_of(node)), @arrivals)
}

fn Progress.prepare_subgraphs(edit self) {
  claim identical(@search, old @search) and @direction == old @direction

  if @arrivals is none and @search.is_finished { @arrivals = Arrivals.new(@search.trail) }
}

spec fn Subgraph.has_no_repeats<Node: Key + Copy + Owned, Label: Key + Copy + Owned>(self) -> Bool {
  @nodes.all_distinct(node => node) and @edges.all_distinct(edge => edge)
}

// Traces the subgraph if it's given an index, and otherwise sweeps. Both list the nodes and edges
// in the trail's order.
fn Progress.subgraph_of(self, goals: [u32], index: Arrivals?) -> Subgraph<Node, Label> {
  proved require every goal in goals { goal < @search.trail.visits.size }
  proved require if index is some(arrivals) { arrivals.indexes(@search.trail) }
  claim never panics except [too_large_for_a_subgraph]
  claim every query: Query<Node, Label> {
    every wanted: List<Node> {
      if @answers(query) and @are_goals_for(goals, wanted) { query.has_subgraph(result, wanted) }
    }
  } by {
    @flagged_subgraph_is_right(query, wanted, goals, result)
  }

  claim result.has_no_repeats()

  if index is some(arrivals) { @traced_subgraph(goals, arrivals) } else { @swept_subgraph(goals) }
}

fn Progress.traced_subgraph(self, goals: [u32], arrivals: Arrivals) -> Subgraph<Node, Label> {
  proved require every goal in goals { goal < @search.trail.visits.size }
  proved require arrivals.indexes(@search.trail)
  claim never panics
  claim @is_flagged_for(result, goals) and result.has_no_repeats()

  trail = @search.trail
  (counts, moves) = arrivals.trace_back(trail, goals, @search.most_edges)
  visits = counts.keys().sorted()
  subgraph = Subgraph { nodes: @nodes_at(visits), edges: @edges_followed_by(moves.sorted()) }

  spec left = trail.spread(counts)
  prove every node: Node { subgraph.nodes.has(node) == @search.flags_node(left, node) } by {
    @search.flags_counted_nodes(counts, visits, node)
  }

  prove @flags_just(left, subgraph)
  subgraph
}

fn Progress.swept_subgraph(self, goals: [u32]) -> Subgraph<Node, Label> {
  proved require every goal in goals { goal < @search.trail.visits.size }
  claim never panics except [too_large_for_a_subgraph]
  claim @is_flagged_for(result, goals) and result.has_no_repeats()

  left = edges_to(@search.trail, goals)
  nodes = @nodes_at(@swept_visits(left))
  subgraph = Subgraph { nodes, edges: @swept_edges(left) }
  prove @flags_just(left, subgraph)
  subgraph
}

// Returns the visits that are on a path to a goal.
fn Progress.swept_visits(self, left: [u32?]) -> List<u32> {
  require left.size == @search.trail.visits.size
  claim every visit: u32 { result.has(visit) == @search.flags_visit(left, visit) }

  var visits = List<u32>()
  visits.reserve(left.size)
  for visit in 0..u32(left.size) {
    if @can_reach_goal(left, visit, @search.trail.distance(visit)) { visits.push(visit) }
  }

  visits
}

// Returns the edges that are on a path to a goal, once each.
//
// This has its own loop in place of `edges_followed_by`, since moves can far outnumber visits.
// Listing them first took a sixth more memory on a dense graph. Picking them by a closure made
// importers' proofs slower, and picking them by a variant made the sweep slower.
fn Progress.swept_edges(self, left: [u32?]) -> List<Edge<Node, Label>> {
  require left.size == @search.trail.visits.size
  claim every edge: Edge<Node, Label> { result.has(edge) == @search.flags_edge(left, edge) }
  claim result.all_distinct(edge => edge)

  // With no limit, these flags are all that a move needs, and they're quicker to read at random.
  leads_on = left.map(edges_left => edges_left is not none)
  is_limited = @search.most_edges is not none

  trail = @search.trail
  var edges = Set<Edge<Node, Label>>()
  for at, move in trail.moves {
    invariant every edge: Edge<Node, Label> {
      edges.has(edge) == any done in 0..at {
        @search.flags_move(left, trail.moves[done]) and @search.edge_of(trail.moves[done]) == edge
      }
    }

    if move.link is none or not leads_on[move.to] { continue }
    if is_limited and not @can_reach_goal(left, move.to, Int(trail.distance(move.from)) + 1) {
      continue
    }

    if take @edge_followed_by(move) is some(edge) { edges.put(edge) }
  }

  edges.into_list()
}

// Whether a path that comes to a visit in this many edges can go on to a goal within the limit.
fn Progress.can_reach_goal(self, left: [u32?], visit: u32, edges: Size) -> Bool {
  require visit < left.size
  claim result == @search.flags_arrival(left, visit, edges)

  more = left[visit] else return false
  if @search.most_edges is some(most) { edges + more <= most } else { true }
}

// Returns the nodes of these visits, once each.
fn Progress.nodes_at(self, visits: [u32]) -> List<Node> {
  require every visit in visits { visit < @search.trail.visits.size }
  claim every node: Node {
    result.has(node) == any visit in visits { @search.node_at(visit) == node }
  }

  claim result.all_distinct(node => node)

  var nodes = Set<Node>()
  for done, visit in visits {
    invariant every node: Node {
      nodes.has(node) == any i in 0..done { @search.node_at(visits[i]) == node }
    }

    nodes.add(@search.node_at(visit))
  }

  nodes.into_list()
}

// Returns the edges of the moves at these positions in the trail, once each.
fn Progress.edges_followed_by(self, moves: [Size]) -> List<Edge<Node, Label>> {
  require every at in moves { at < @search.trail.moves.size }
  claim every edge: Edge<Node, Label> {
    result.has(edge) == any at in moves { @search.edge_of(@search.trail.moves[at]) == edge }
  }

  claim result.all_distinct(edge => edge)

  var edges = Set<Edge<Node, Label>>()
  for done, at in moves {
    invariant every edge: Edge<Node, Label> {
      edges.has(edge) == any i in 0..done { @search.edge_of(@search.trail.moves[moves[i]]) == edge }
    }

    if take @edge_followed_by(@search.trail.moves[at]) is some(edge) { edges.put(edge) }
  }

  edges.into_list()
}

// Returns the edge as the graph has it, or none if the move is a skip.
fn Progress.edge_followed_by(self, move: Move) -> Edge<Node, Label>? {
  claim result == @search.edge_of(move)

  Link { label, direction } = @search.automaton.links.key_at(try move.link)
  (source, target) = if direction is :forward { (move.from, move.to) } else { (move.to, move.from) }
  Edge { source: @search.node_at(source), label, target: @search.node_at(target) }
}
