// The record of a search: the places that it has visited, and the moves that it made between them.
// Nodes, stages and links are all numbers here, and a visit's number is its position.

part proofs/goals

import ../meaning { is_allowed }

// A node at one stage of the pattern.
pub data Place { node: u32, stage: u32 }

// A move from one visit to another. It follows an edge if it has a link.
pub data Move { from: u32, to: u32, link: u32? }

// `distance` counts the edges of the path that first led here, and `last_step` is the move that
// followed the last of them. So that path can be read back without going through its skips.
pub data Visit { distance: u32, last_step: Size? }

pub spec fn edge_count(link: u32?) -> Int {
  if link is none { 0 } else { 1 }
}

pub type Trail {
  pub readonly visits: Map<Place, Visit> = Map(),
  pub readonly moves: List<Move> = [],
}
  claim every move in @moves { move.from < @visits.size and move.to < @visits.size }

  // A first path never repeats a visit, so one more edge can't overflow its distance.
  claim every at in 0..@visits.size { @visits.value_at(at).distance <= at }

  // Each distance is that of a real series of steps.
  claim every at in 0..@visits.size {
    visit = @visits.value_at(at)
    if visit.last_step is some(step) {
      step < @moves.size
        and @moves[step].link is not none
        and @moves[step].from < at
        and @visits.key_at(@moves[step].to).node == @visits.key_at(at).node
        and visit.distance == @visits.value_at(@moves[step].from).distance + 1
    } else {
      visit.distance == 0
    }
  }

pub fn Trail.new() -> Trail { Trail {} }

pub fn Trail.place(self, visit: u32) -> Place { @visits.key_at(visit) }

pub fn Trail.distance(self, visit: u32) -> u32 {
  require visit < @visits.size

  @visits.value_at(visit).distance
}

pub fn Trail.last_step(self, visit: u32) -> Size? {
  require visit < @visits.size

  @visits.value_at(visit).last_step
}

// Whether this move comes to the visit from an earlier one, and accounts for its last step.
pub spec fn Trail.is_way_into(self, position: Int, visit: Int) -> Bool {
  @moves.get(position) is some(Move { from, to, link })
    and to == visit
    and from < to
    and if link is none {
      @last_step(to) == @last_step(from)
    } else {
      @last_step(to) is some(step) and step == position
    }
}

pub spec fn Trail.has_way_into(self, visit: Int) -> Bool {
  opaque
  any position in 0..@moves.size { @is_way_into(position, visit) }
}

// Whether the place has been visited, at this distance or less.
pub spec fn Trail.reaches(self, place: Place, distance: Int) -> Bool {
  @visits.get(place) is some(visit) and visit.distance <= distance
}

// Whether a move has been recorded from this visit to that place.
pub spec fn Trail.has_move(self, from: u32, link: u32?, place: Place) -> Bool {
  opaque
  any move in @moves {
    move.from == from and move.link == link and @visits.key_at(move.to) == place
  }
}

// Whether the move has been recorded, and its place is no farther than `distance`.
pub spec fn Trail.has_moved(self, from: u32, link: u32?, place: Place, distance: Int) -> Bool {
  @has_move(from, link, place) and @reaches(place, distance)
}

pub spec fn Trail.keeps_moves(self, earlier: Trail) -> Bool {
  every from: u32 {
    every link: u32? {
      every place: Place {
        not earlier.has_move(from, link, place) or @has_move(from, link, place)
      }
    }
  }
}

// Whether each visit of `earlier` is still here, unchanged.
pub spec fn Trail.keeps(self, earlier: Trail) -> Bool {
  every place: Place {
    not earlier.visits.has(place) or @visits.get(place) == earlier.visits.get(place)
  }
}

pub spec fn Trail.is_nearest_first(self) -> Bool {
  every later in 0..@visits.size {
    every earlier in 0..later {
      @visits.value_at(earlier).distance <= @visits.value_at(later).distance
    }
  }
}

// The edges in a path that takes the best way to a move, and then makes it.
pub spec fn Trail.distance_after(self, move: Move) -> Int {
  edge_count(move.link) + if move.from < @visits.size { @distance(move.from) } else { 0 }
}

pub spec fn Trail.has_moves_nearest_first(self) -> Bool {
  opaque
  every later in 0..@moves.size {
    every earlier in 0..later {
      @distance_after(@moves[earlier]) <= @distance_after(@moves[later])
    }
  }
}

pub spec fn Trail.last_move_distance(self) -> Int {
  opaque
  if @moves.last() is some(move) { @distance_after(move) } else { 0 }
}

// Whether no visit is farther than this.
pub spec fn Trail.is_within(self, distance: Int) -> Bool {
  every at in 0..@visits.size { @visits.value_at(at).distance <= distance }
}

// Whether this is `earlier` with perhaps some more visits, all at the given distance.
pub spec fn Trail.extends_at(self, earlier: Trail, distance: Int) -> Bool {
  earlier.visits.size <= @visits.size and every at in 0..@visits.size {
    if at < earlier.visits.size {
      @visits.key_at(at) == earlier.visits.key_at(at)
        and @visits.value_at(at) == earlier.visits.value_at(at)
    } else {
      @visits.value_at(at).distance == distance
    }
  }
}

pub fn Trail.add_origin(edit self, place: Place) {
  claim if (old self).is_within(0) { @is_within(0) and @reaches(place, 0) }
  claim @keeps(old self) and @moves == old @moves
  claim every at in 0..@visits.size {
    @visits.key_at(at) == place
      or (at < old @visits.size and @visits.key_at(at) == (old @visits).key_at(at))
  }

  _ = @visits.position_or_insert(place, Visit { distance: 0, last_step: none })
}

// Records a move, and visits its place unless that has been done. A first visit is never revised,
// so moves have to come nearest first.
pub fn Trail.add_move(edit self, from: u32, link: u32?, place: Place) {
  spec edges = (old self).distance(from) + edge_count(link)

  require from < @visits.size
  require link is not none or place.node == @place(from).node
  claim @extends_at(old self, edges) and @keeps(old self)
  claim if (old self).is_within(edges) { @reaches(place, edges) }
  claim @has_move(from, link, place) and @keeps_moves(old self)
  claim every at in 0..@visits.size {
    if at >= old @visits.size or (old self).has_way_into(at) { @has_way_into(at) }
  }

  claim @last_move_distance() == edges
  claim if (old self).has_moves_nearest_first() and (old self).last_move_distance() <= edges {
    @has_moves_nearest_first()
  }

  distance = @distance(from) + if link is none { 0 } else { 1 }
  last_step: Size? = if link is none { @last_step(from) } else { @moves.size }
  to = @visits.position_or_insert(place, Visit { distance, last_step })
  @moves.push(Move { from, to: u32(to), link })
  prove if to >= old @visits.size { @is_way_into(old @moves.size, to) }
}

// Returns the moves that follow an edge on the first way to a visit, from the last to the first. It
// takes no time for the skips between them.
pub fn Trail.steps_back_from(self, visit: u32) -> List<Move> {
  require visit < @visits.size
  claim terminates
  claim result.size == @distance(visit)
  claim every move in result { @moves.has(move) and move.link is not none }
  claim every i, move in result {
    @last_step(if i == 0 { visit } else { result[i - 1].from }) is some(step)
      and @moves[step] == move
  }

  claim @last_step(result.last()?.from else visit) is none

  var moves = List<Move>(), at = visit
  while @last_step(at) is some(step) {
    decreases at
    invariant at == (moves.last()?.from else visit)
    invariant at < @visits.size and moves.size + @distance(at) == @distance(visit)

    moves.push(@moves[step])
    at = @moves[step].from
  }

  moves
}
