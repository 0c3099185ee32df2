// The prepared way to find what leads to some goals. It follows an index back from the goals, and
// never looks at the rest of the trail.
//
// This is in its caller's module so that `trace_back` can be private. If it weren't, each program
// that imports the package would have to prove its `proved require` again.

part of pathfit

// An index of the moves into each visit, as a linked list of positions in the trail's `moves`.
type Arrivals {
  // For each visit, the first move into it.
  first: List<Size?>,
  // For each move, the next one into the same visit.
  next: List<Size?>,
}

fn Arrivals.new(trail: Trail) -> Arrivals {
  claim result.indexes(trail)

  var first = List<Size?>.filled(trail.visits.size, none)
  var next = List<Size?>.filled(trail.moves.size, none)
  for at, move in reverse trail.moves {
    // Each move goes in front of the later ones, so a list is in the order that they were made.
    invariant is_indexed_from(trail, at, first, next)

    next[at] = first[move.to]
    first[move.to] = at
  }

  Arrivals { first, next }
}

spec fn Arrivals.indexes(self, trail: Trail) -> Bool {
  opaque
  is_indexed_from(trail, 0, @first, @next)
}

// Whether these lists link up all the moves from `start` on.
spec fn is_indexed_from(trail: Trail, start: Int, first: [Size?], next: [Size?]) -> Bool {
  start >= 0
    and first.size == trail.visits.size
    and next.size == trail.moves.size
    and (every visit in 0..first.size { is_first_into(trail.moves, visit, start, first[visit]) })
    and every at in start..next.size {
      is_first_into(trail.moves, trail.moves[at].to, at + 1, next[at])
    }
}

// Whether `found` is the first move into the visit from `start` on, or is none and there isn't one.
spec fn is_first_into(moves: [Move], visit: Int, start: Int, found: Size?) -> Bool {
  (if found is some(at) { start <= at < moves.size and moves[at].to == visit } else { true })
    and every at, move in moves {
      if at >= start and move.to == visit { found is some(first) and first <= at }
    }
}

// Returns the moves into a visit that leave room for `edges_left` more edges within the limit.
fn Arrivals.moves_into(
  self,
  trail: Trail,
  visit: u32,
  edges_left: u32,
  most_edges: Int?,
) -> List<Size> {
  proved require @indexes(trail) and trail.has_moves_nearest_first() and visit < trail.visits.size
  claim terminates
  claim never panics
  claim every at in result { at < trail.moves.size }
  claim every at, move in trail.moves {
    result.has(at) == (move.to == visit and trail.has_room(move, edges_left, most_edges))
  }

  var moves = List<Size>(), next = @first[visit]
  while next is some(at) {
    decreases trail.moves.size - (next else trail.moves.size)
    invariant if next is some(due) { due < trail.moves.size and trail.moves[due].to == visit }
    invariant every other, move in trail.moves {
      moves.has(other)
        == (other < (next else trail.moves.size)
          and move.to == visit
          and trail.has_room(move, edges_left, most_edges))
    }

    // Moves come nearest first, so if this one has no room, no later one has.
    Move { from, to: _, link } = trail.moves[at]
    edges = Int(trail.distance(from)) + edges_left + if link is none { 0 } else { 1 }
    if most_edges is some(most) and edges > most { break }
    moves.push(at)
    next = @next[at]
  }

  moves
}

// Returns the visits and the moves of the paths that come to one of `goals` within the limit. Each
// visit has the fewest edges that lead on from it to a goal.
fn Arrivals.trace_back(
  self,
  trail: Trail,
  goals: [u32],
  most_edges: Int?,
) -> (Map<u32, u32>, List<Size>) {
  proved require @indexes(trail) and trail.has_moves_nearest_first()
  proved require every goal in goals {
    goal < trail.visits.size and is_allowed(trail.distance(goal), most_edges)
  }

  claim terminates
  claim never panics
  claim every visit, edges in result.0 { is_sound_count(trail, visit, edges, goals, most_edges) }
  claim trail.counts_edges_to(goals, trail.spread(result.0), most_edges)
  claim are_moves_toward(trail, result.0, result.1, most_edges)

  var counts = Map<u32, u32>(), moves = List<Size>()

  // Each wave has the visits that are one edge farther from the goals than the last.
  var wave = copy goals, edges: u32 = 0
  loop {
    decreases (1 << 32) - edges
    invariant edges <= counts.size
    invariant every visit, count in counts {
      count <= edges and is_sound_count(trail, visit, count, goals, most_edges)
    }

    invariant every visit in wave { is_sound_count(trail, visit, edges, goals, most_edges) }
    invariant every goal in goals { counts.get(goal) == 0 or (edges == 0 and wave.has(goal)) }
    invariant misses_no_move(trail, counts, wave, [], edges, most_edges)
    invariant are_moves_toward(trail, counts, moves, most_edges)

    var farther = List<u32>()
    while wave.pop() is some(visit) {
      decreases ((1 << 32) - counts.size, wave.size)
      invariant edges <= counts.size and (farther.is_empty() or edges < counts.size)
      invariant every other, count in counts {
        count <= edges and is_sound_count(trail, other, count, goals, most_edges)
      }

      invariant every other in wave { is_sound_count(trail, other, edges, goals, most_edges) }
      invariant every other in farther {
        is_sound_count(trail, other, edges + 1, goals, most_edges)
      }

      invariant every goal in goals { counts.get(goal) == 0 or (edges == 0 and wave.has(goal)) }
      invariant misses_no_move(trail, counts, wave, farther, edges, most_edges)
      invariant are_moves_toward(trail, counts, moves, most_edges)

      if counts.has(visit) { continue }
      arriving = @moves_into(trail, visit, edges, most_edges)
      spec earlier = (wave, farther)
      for done, at in arriving {
        invariant every other in earlier.0 { wave.has(other) }
        invariant every other in earlier.1 { farther.has(other) }
        invariant every i in 0..done {
          move = trail.moves[arriving[i]]
          if move.link is none { wave.has(move.from) } else { farther.has(move.from) }
        }

        invariant every other in wave { is_sound_count(trail, other, edges, goals, most_edges) }
        invariant every other in farther {
          is_sound_count(trail, other, edges + 1, goals, most_edges)
        }

        Move { from, to: _, link } = trail.moves[at]
        proof trail.move_leads(from, visit, edge_count(link), goals, edges)
        if link is none { wave.push(from) } else { farther.push(from) }
      }

      counts[visit] = edges
      moves.extend(arriving)
    }

    if farther.is_empty() { return (counts, moves) }
    wave = farther
    edges += 1
  }
}

// Whether these are just the moves that go to a counted visit, and have room for its count.
spec fn are_moves_toward(
  trail: Trail,
  counts: Map<u32, u32>,
  moves: [Size],
  most_edges: Int?,
) -> Bool {
  (every at in moves { at < trail.moves.size }) and every at, move in trail.moves {
    moves.has(at)
      == (counts.get(move.to) is some(edges) and trail.has_room(move, edges, most_edges))
  }
}

// Whether this many edges lead from the visit to a goal, and its distance leaves room for them.
spec fn is_sound_count(
  trail: Trail,
  visit: u32,
  edges: Int,
  goals: [u32],
  most_edges: Int?,
) -> Bool {
  visit < trail.visits.size
    and is_allowed(trail.distance(visit) + edges, most_edges)
    and trail.leads_to(visit, goals, edges)
}

// Whether each move that has room, and goes to a counted visit, comes from one that's counted or is
// waiting in the right wave.
spec fn misses_no_move(
  trail: Trail,
  counts: Map<u32, u32>,
  wave: [u32],
  farther: [u32],
  edges: Int,
  most_edges: Int?,
) -> Bool {
  every move in trail.moves {
    if counts.get(move.to) is some(count) and trail.has_room(move, count, most_edges) {
      through = count + edge_count(move.link)
      (counts.get(move.from) is some(best) and best <= through)
        or (through == edges and wave.has(move.from))
        or (through == edges + 1 and farther.has(move.from))
    }
  }
}
