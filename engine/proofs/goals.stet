// Says what it is to count the edges that are left from each visit to a goal. Nothing here runs.

part of trail

// Whether some series of at most `count` moves, and at most `edges` edges, leads from the visit to
// one of `goals`.
pub spec fn Trail.leads_within(self, visit: u32, goals: [u32], edges: Int, count: Int) -> Bool {
  decreases max(count, 0)

  (edges >= 0 and goals.has(visit))
    or (count > 0 and any move in @moves {
      move.from == visit and @leads_within(move.to, goals, edges - edge_count(move.link), count - 1)
    })
}

// Some number of moves, however large. `any count: Int` would cover only 64 bits, so a proof
// couldn't add a move to it, but an Int in a `spec data` has no limit.
pub spec data Moves { count: Int }

pub spec fn Trail.leads_to(self, visit: u32, goals: [u32], edges: Int) -> Bool {
  opaque
  any moves: Moves { @leads_within(visit, goals, edges, moves.count) }
}

// Whether a path can make this move, and go on for this many edges within the limit.
pub spec fn Trail.has_room(self, move: Move, edges: Int, most_edges: Int?) -> Bool {
  is_allowed(@distance_after(move) + edges, most_edges)
}

// Whether `left` gives each visit the fewest edges that lead from it to one of `goals`. It may
// leave out the moves that no path within the limit has room for.
pub spec fn Trail.counts_edges_to(self, goals: [u32], left: [u32?], most_edges: Int?) -> Bool {
  left.size == @visits.size
    and (every goal in goals { is_at_most(left, goal, 0) })
    and (every move in @moves {
      if left[move.to] is some(edges) and @has_room(move, edges, most_edges) {
        is_at_most(left, move.from, edges + edge_count(move.link))
      }
    })
    and every visit in 0..left.size {
      if left[visit] is some(edges) { @leads_to(u32(visit), goals, edges) }
    }
}

// A trace's counts as a sweep would give them, with an item for every visit.
pub spec fn Trail.spread(self, left: Map<u32, u32>) -> [u32?] {
  opaque

  claim result.size == @visits.size
  claim every visit in 0..@visits.size { result[visit] == left.get(u32(visit)) }

  range_list(0, @visits.size).map(visit => left.get(u32(visit)))
}

pub spec fn is_at_most(left: [u32?], visit: Int, most: Int) -> Bool {
  0 <= visit < left.size and left[visit] is some(edges) and edges <= most
}

// Whether a move that follows this many edges leads from one visit to the other.
pub spec fn Trail.joins(self, from: Int, to: Int, edges: Int) -> Bool {
  any move in @moves {
    move.from == from and move.to == to and edge_count(move.link) == edges
  }
}

pub proof fn Trail.move_leads(self, from: u32, to: u32, added: Int, goals: [u32], edges: Int) {
  require @joins(from, to, added) and @leads_to(to, goals, edges)
  claim @leads_to(from, goals, edges + added)

  prove every moves: Moves {
    if @leads_within(to, goals, edges, moves.count) { @leads_to(from, goals, edges + added) }
  } by {
    more = Moves { count: max(moves.count, 0) + 1 }
    prove @leads_within(from, goals, edges + added, more.count)
  }
}
