// The record of a search: the places that it has visited, and the moves that it made between them.
// Nodes, stages and links are all numbers here, and a visit's number is its position.

import graph { Graph }

// A node at one stage of the pattern.
pub data Place { node: u32, stage: u32 }

// A move from one visit to another. It follows an edge if it has a link.
pub data Move { from: u32, to: u32, link: u32? }

// `distance` counts edges. `via` is the move that first led here, and an origin has none.
pub data Visit { distance: u32, via: Size? }

pub spec fn edge_count(link: u32?) -> Int {
  if link is none { 0 } else { 1 }
}

pub type Trail {
  pub readonly visits: Map<Place, Visit> = Map(),
  pub readonly moves: List<Move> = [],
}
  claim every move in @moves { move.from < @visits.size and move.to < @visits.size }

  // A first path never repeats a visit, so one more edge can't overflow its distance.
  claim every at in 0..@visits.size { @visits.value_at(at).distance <= at }

  // Each distance is that of a real series of moves, which goes back to an origin.
  claim every at in 0..@visits.size {
    visit = @visits.value_at(at)
    if visit.via is some(via) {
      via < @moves.size
        and @moves[via].to == at
        and @moves[via].from < at
        and visit.distance
          == @visits.value_at(@moves[via].from).distance + edge_count(@moves[via].link)
    } else {
      visit.distance == 0
    }
  }

pub fn Trail.new() -> Trail { Trail {} }

pub fn Trail.place(self, visit: u32) -> Place { @visits.key_at(visit) }

pub fn Trail.distance(self, visit: u32) -> u32 {
  require visit < @visits.size

  @visits.value_at(visit).distance
}

// Whether the place has been visited, at this distance or less.
pub spec fn Trail.reaches(self, place: Place, distance: Int) -> Bool {
  @visits.get(place) is some(visit) and visit.distance <= distance
}

// Whether a move has been recorded from this visit to that place.
pub spec fn Trail.has_move(self, from: u32, link: u32?, place: Place) -> Bool {
  opaque
  any move in @moves {
    move.from == from and move.link == link and @visits.key_at(move.to) == place
  }
}

// Whether the move has been recorded, and its place is no farther than `distance`.
pub spec fn Trail.has_moved(self, from: u32, link: u32?, place: Place, distance: Int) -> Bool {
  @has_move(from, link, place) and @reaches(place, distance)
}

pub spec fn Trail.keeps_moves(self, earlier: Trail) -> Bool {
  every from: u32 {
    every link: u32? {
      every place: Place {
        not earlier.has_move(from, link, place) or @has_move(from, link, place)
      }
    }
  }
}

// Whether each visit of `earlier` is still here, unchanged.
pub spec fn Trail.keeps(self, earlier: Trail) -> Bool {
  every place: Place {
    not earlier.visits.has(place) or @visits.get(place) == earlier.visits.get(place)
  }
}

pub spec fn Trail.is_nearest_first(self) -> Bool {
  every later in 0..@visits.size {
    every earlier in 0..later {
      @visits.value_at(earlier).distance <= @visits.value_at(later).distance
    }
  }
}

// Whether no visit is farther than this.
pub spec fn Trail.is_within(self, distance: Int) -> Bool {
  every at in 0..@visits.size { @visits.value_at(at).distance <= distance }
}

// Whether this is `earlier` with perhaps some more visits, all at the given distance.
pub spec fn Trail.extends_at(self, earlier: Trail, distance: Int) -> Bool {
  earlier.visits.size <= @visits.size and every at in 0..@visits.size {
    if at < earlier.visits.size {
      @visits.key_at(at) == earlier.visits.key_at(at)
        and @visits.value_at(at) == earlier.visits.value_at(at)
    } else {
      @visits.value_at(at).distance == distance
    }
  }
}

pub fn Trail.add_origin(edit self, place: Place) {
  claim if (old self).is_within(0) { @is_within(0) and @reaches(place, 0) }
  claim @keeps(old self) and @moves == old @moves
  claim every at in 0..@visits.size {
    @visits.key_at(at) == place
      or (at < old @visits.size and @visits.key_at(at) == (old @visits).key_at(at))
  }

  _ = @visits.position_or_insert(place, Visit { distance: 0, via: none })
}

// Records a move, and visits its place unless that has been done. A first visit is never revised,
// so moves have to come nearest first.
pub fn Trail.add_move(edit self, from: u32, link: u32?, place: Place) {
  spec edges = (old self).distance(from) + edge_count(link)

  require from < @visits.size
  claim @extends_at(old self, edges) and @keeps(old self)
  claim if (old self).is_within(edges) { @reaches(place, edges) }
  claim @has_move(from, link, place) and @keeps_moves(old self)

  distance = @distance(from) + if link is none { 0 } else { 1 }
  to = @visits.position_or_insert(place, Visit { distance, via: @moves.size })
  @moves.push(Move { from, to: u32(to), link })
}

// Returns the moves that first led to a visit, from the last one back to one that leaves an origin.
pub fn Trail.moves_back_from(self, visit: u32) -> List<Move> {
  require visit < @visits.size
  claim terminates
  claim result.sum(move => edge_count(move.link)) == @distance(visit)
  claim every move in result {
    move.to < @visits.size and @visits.value_at(move.to).via is some(via) and @moves[via] == move
  }

  claim every i in 0..result.size {
    result[i].to == if i == 0 { visit } else { result[i - 1].from }
  }

  claim @visits.value_at(result.last()?.from else visit).via is none

  var moves = List<Move>(), at = visit
  while @visits.value_at(at).via is some(via) {
    decreases at
    invariant at == (moves.last()?.from else visit)

    moves.push(@moves[via])
    at = @moves[via].from
  }

  moves
}

// Whether some series of at most `count` moves, and at most `edges` edges, leads from the visit to
// one of `goals`.
pub spec fn Trail.leads_within(self, visit: u32, goals: [u32], edges: Int, count: Int) -> Bool {
  decreases max(count, 0)

  (edges >= 0 and goals.has(visit))
    or (count > 0 and any move in @moves {
      move.from == visit and @leads_within(move.to, goals, edges - edge_count(move.link), count - 1)
    })
}

pub spec data Moves { count: Int }

pub spec fn Trail.leads_to(self, visit: u32, goals: [u32], edges: Int) -> Bool {
  opaque
  any moves: Moves { @leads_within(visit, goals, edges, moves.count) }
}

// Whether `left` gives each visit the fewest edges that lead from it to one of `goals`.
pub spec fn Trail.counts_edges_to(self, goals: [u32], left: [u32?]) -> Bool {
  left.size == @visits.size
    and (every goal in goals { is_at_most(left, goal, 0) })
    and (every move in @moves {
      if left[move.to] is some(edges) { is_at_most(left, move.from, edges + edge_count(move.link)) }
    })
    and every visit in 0..left.size {
      if left[visit] is some(edges) { @leads_to(u32(visit), goals, edges) }
    }
}

pub spec fn is_at_most(left: [u32?], visit: Int, most: Int) -> Bool {
  0 <= visit < left.size and left[visit] is some(edges) and edges <= most
}

// Gives each visit the fewest edges in a series of moves from it to one of `goals`, or none if
// there's no such series.
pub fn Trail.edges_to(self, goals: [u32]) -> List<u32?> {
  require every goal in goals { goal < @visits.size }
  claim @counts_edges_to(goals, result)
  claim never panics except [too_large_for_a_subgraph]
  claim before too_large_for_a_subgraph() { max(@visits.size, @moves.size) > 1 << 30 }

  (skips, steps) = @moves_backward()
  var left = List<u32?>.filled(@visits.size, none), is_reached = List.filled(@visits.size, false)

  // Each layer has the visits that are one edge farther from the goals than the last.
  var starts = goals.map(Int), edges: u32 = 0
  while not starts.is_empty() {
    // allow(slow-guard): it checks each start once, which costs less than the search that follows.
    layer = skips.mark_reached(edit is_reached, starts, (_, _) => true)
    starts.clear()
    for visit in layer {
      left[visit] = edges
      for from in steps.successors(visit) {
        if not is_reached[from] { starts.push(from) }
      }
    }

    edges += 1
  }

  left
}

// Returns the moves that follow no edge and the ones that do, each turned around.
fn Trail.moves_backward(self) -> (Graph, Graph) {
  var skips = List<(Int, Int)>(), steps = List<(Int, Int)>()
  for Move { from, to, link } in @moves {
    if link is none { skips.push((to, from)) } else { steps.push((to, from)) }
  }

  (
    Graph.from_edges(@visits.size, skips) else too_large_for_a_subgraph(),
    Graph.from_edges(@visits.size, steps) else too_large_for_a_subgraph(),
  )
}

pub fn too_large_for_a_subgraph() -> never {
  panic("a subgraph can't be taken from a search of more than 2^30 visits or moves")
}
