// The record of a search: the places that it has visited, and the moves that it made between them.
// Nodes, stages and links are all numbers here, and a visit's number is its position.

import graph { Graph }

// A node at one stage of the pattern.
pub data Place { node: u32, stage: u32 }

// A move from one visit to another. It follows an edge if it has a link.
pub data Move { from: u32, to: u32, link: u32? }

// `distance` counts edges. `via` is the move that first led here, and an origin has none.
pub data Visit { distance: u32, via: Size? }

pub type Trail {
  pub readonly visits: Map<Place, Visit> = Map(),
  pub readonly moves: List<Move> = [],
}

pub fn Trail.new() -> Trail { Trail {} }

pub fn Trail.place(self, visit: u32) -> Place { @visits.key_at(visit) }

pub fn Trail.distance(self, visit: u32) -> u32 { @visits.value_at(visit).distance }

pub fn Trail.add_origin(edit self, place: Place) {
  _ = @visits.position_or_insert(place, Visit { distance: 0, via: none })
}

// Records a move, and visits its place unless that has been done. A first visit is never revised,
// so moves have to come nearest first.
pub fn Trail.add_move(edit self, from: u32, link: u32?, place: Place) {
  distance = @distance(from) + if link is none { 0 } else { 1 }
  to = @visits.position_or_insert(place, Visit { distance, via: @moves.size })
  @moves.push(Move { from, to: u32(to), link })
}

// Returns the moves that first led to a visit, from the last one back to one that leaves an origin.
pub fn Trail.moves_back_from(self, visit: u32) -> List<Move> {
  var moves = List<Move>(), at = visit
  while @visits.value_at(at).via is some(via) {
    moves.push(@moves[via])
    at = @moves[via].from
  }

  moves
}

// Says for each visit whether some series of moves leads from it to one of `goals`.
pub fn Trail.leads_to(self, goals: [u32]) -> List<Bool> {
  backward = Graph.from_edges(@visits.size, @moves.map(move => (Int(move.to), Int(move.from))))
    else panic("a subgraph can't be taken from a search of more than 2^30 visits or moves")
  backward.reached(goals.map(Int))
}
