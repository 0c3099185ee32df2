// The record of a search: the places that it has visited, and the moves that it made between them.
// Nodes, stages and links are all numbers here, and a visit's number is its position.

import graph { Graph }
import ../meaning { is_allowed }

// A node at one stage of the pattern.
pub data Place { node: u32, stage: u32 }

// A move from one visit to another. It follows an edge if it has a link.
pub data Move { from: u32, to: u32, link: u32? }

// `distance` counts the edges of the path that first led here, and `last_step` is the move that
// followed the last of them. So that path can be read back without going through its skips.
pub data Visit { distance: u32, last_step: Size? }

pub spec fn edge_count(link: u32?) -> Int {
  if link is none { 0 } else { 1 }
}

pub type Trail {
  pub readonly visits: Map<Place, Visit> = Map(),
  pub readonly moves: List<Move> = [],
}
  claim every move in @moves { move.from < @visits.size and move.to < @visits.size }

  // A first path never repeats a visit, so one more edge can't overflow its distance.
  claim every at in 0..@visits.size { @visits.value_at(at).distance <= at }

  // Each distance is that of a real series of steps.
  claim every at in 0..@visits.size {
    visit = @visits.value_at(at)
    if visit.last_step is some(step) {
      step < @moves.size
        and @moves[step].link is not none
        and @moves[step].from < at
        and @visits.key_at(@moves[step].to).node == @visits.key_at(at).node
        and visit.distance == @visits.value_at(@moves[step].from).distance + 1
    } else {
      visit.distance == 0
    }
  }

pub fn Trail.new() -> Trail { Trail {} }

pub fn Trail.place(self, visit: u32) -> Place { @visits.key_at(visit) }

pub fn Trail.distance(self, visit: u32) -> u32 {
  require visit < @visits.size

  @visits.value_at(visit).distance
}

pub fn Trail.last_step(self, visit: u32) -> Size? {
  require visit < @visits.size

  @visits.value_at(visit).last_step
}

// Whether this move comes to the visit from an earlier one, and accounts for its last step.
pub spec fn Trail.is_way_into(self, position: Int, visit: Int) -> Bool {
  @moves.get(position) is some(Move { from, to, link })
    and to == visit
    and from < to
    and if link is none {
      @last_step(to) == @last_step(from)
    } else {
      @last_step(to) is some(step) and step == position
    }
}

pub spec fn Trail.has_way_into(self, visit: Int) -> Bool {
  opaque
  any position in 0..@moves.size { @is_way_into(position, visit) }
}

// Whether the place has been visited, at this distance or less.
pub spec fn Trail.reaches(self, place: Place, distance: Int) -> Bool {
  @visits.get(place) is some(visit) and visit.distance <= distance
}

// Whether a move has been recorded from this visit to that place.
pub spec fn Trail.has_move(self, from: u32, link: u32?, place: Place) -> Bool {
  opaque
  any move in @moves {
    move.from == from and move.link == link and @visits.key_at(move.to) == place
  }
}

// Whether the move has been recorded, and its place is no farther than `distance`.
pub spec fn Trail.has_moved(self, from: u32, link: u32?, place: Place, distance: Int) -> Bool {
  @has_move(from, link, place) and @reaches(place, distance)
}

pub spec fn Trail.keeps_moves(self, earlier: Trail) -> Bool {
  every from: u32 {
    every link: u32? {
      every place: Place {
        not earlier.has_move(from, link, place) or @has_move(from, link, place)
      }
    }
  }
}

// Whether each visit of `earlier` is still here, unchanged.
pub spec fn Trail.keeps(self, earlier: Trail) -> Bool {
  every place: Place {
    not earlier.visits.has(place) or @visits.get(place) == earlier.visits.get(place)
  }
}

pub spec fn Trail.is_nearest_first(self) -> Bool {
  every later in 0..@visits.size {
    every earlier in 0..later {
      @visits.value_at(earlier).distance <= @visits.value_at(later).distance
    }
  }
}

// The edges in a path that takes the best way to a move, and then makes it.
pub spec fn Trail.distance_after(self, move: Move) -> Int {
  edge_count(move.link) + if move.from < @visits.size { @distance(move.from) } else { 0 }
}

// Whether a path can make this move, and go on for this many edges within the limit.
pub spec fn Trail.has_room(self, move: Move, edges: Int, most_edges: Int?) -> Bool {
  is_allowed(@distance_after(move) + edges, most_edges)
}

pub spec fn Trail.has_moves_nearest_first(self) -> Bool {
  opaque
  every later in 0..@moves.size {
    every earlier in 0..later {
      @distance_after(@moves[earlier]) <= @distance_after(@moves[later])
    }
  }
}

pub spec fn Trail.last_move_distance(self) -> Int {
  opaque
  if @moves.last() is some(move) { @distance_after(move) } else { 0 }
}

// Whether no visit is farther than this.
pub spec fn Trail.is_within(self, distance: Int) -> Bool {
  every at in 0..@visits.size { @visits.value_at(at).distance <= distance }
}

// Whether this is `earlier` with perhaps some more visits, all at the given distance.
pub spec fn Trail.extends_at(self, earlier: Trail, distance: Int) -> Bool {
  earlier.visits.size <= @visits.size and every at in 0..@visits.size {
    if at < earlier.visits.size {
      @visits.key_at(at) == earlier.visits.key_at(at)
        and @visits.value_at(at) == earlier.visits.value_at(at)
    } else {
      @visits.value_at(at).distance == distance
    }
  }
}

pub fn Trail.add_origin(edit self, place: Place) {
  claim if (old self).is_within(0) { @is_within(0) and @reaches(place, 0) }
  claim @keeps(old self) and @moves == old @moves
  claim every at in 0..@visits.size {
    @visits.key_at(at) == place
      or (at < old @visits.size and @visits.key_at(at) == (old @visits).key_at(at))
  }

  _ = @visits.position_or_insert(place, Visit { distance: 0, last_step: none })
}

// Records a move, and visits its place unless that has been done. A first visit is never revised,
// so moves have to come nearest first.
pub fn Trail.add_move(edit self, from: u32, link: u32?, place: Place) {
  spec edges = (old self).distance(from) + edge_count(link)

  require from < @visits.size
  require link is not none or place.node == @place(from).node
  claim @extends_at(old self, edges) and @keeps(old self)
  claim if (old self).is_within(edges) { @reaches(place, edges) }
  claim @has_move(from, link, place) and @keeps_moves(old self)
  claim every at in 0..@visits.size {
    if at >= old @visits.size or (old self).has_way_into(at) { @has_way_into(at) }
  }

  claim @last_move_distance() == edges
  claim if (old self).has_moves_nearest_first() and (old self).last_move_distance() <= edges {
    @has_moves_nearest_first()
  }

  distance = @distance(from) + if link is none { 0 } else { 1 }
  last_step: Size? = if link is none { @last_step(from) } else { @moves.size }
  to = @visits.position_or_insert(place, Visit { distance, last_step })
  @moves.push(Move { from, to: u32(to), link })
  prove if to >= old @visits.size { @is_way_into(old @moves.size, to) }
}

// Returns the moves that follow an edge on the first way to a visit, from the last to the first. It
// takes no time for the skips between them.
pub fn Trail.steps_back_from(self, visit: u32) -> List<Move> {
  require visit < @visits.size
  claim terminates
  claim result.size == @distance(visit)
  claim every move in result { @moves.has(move) and move.link is not none }
  claim every i, move in result {
    @last_step(if i == 0 { visit } else { result[i - 1].from }) is some(step)
      and @moves[step] == move
  }

  claim @last_step(result.last()?.from else visit) is none

  var moves = List<Move>(), at = visit
  while @last_step(at) is some(step) {
    decreases at
    invariant at == (moves.last()?.from else visit)
    invariant at < @visits.size and moves.size + @distance(at) == @distance(visit)

    moves.push(@moves[step])
    at = @moves[step].from
  }

  moves
}

// Whether some series of at most `count` moves, and at most `edges` edges, leads from the visit to
// one of `goals`.
pub spec fn Trail.leads_within(self, visit: u32, goals: [u32], edges: Int, count: Int) -> Bool {
  decreases max(count, 0)

  (edges >= 0 and goals.has(visit))
    or (count > 0 and any move in @moves {
      move.from == visit and @leads_within(move.to, goals, edges - edge_count(move.link), count - 1)
    })
}

// Some number of moves, however large. `any count: Int` would cover only 64 bits, so a proof
// couldn't add a move to it, but an Int in a `spec data` has no limit.
pub spec data Moves { count: Int }

pub spec fn Trail.leads_to(self, visit: u32, goals: [u32], edges: Int) -> Bool {
  opaque
  any moves: Moves { @leads_within(visit, goals, edges, moves.count) }
}

// Whether `left` gives each visit the fewest edges that lead from it to one of `goals`. It may
// leave out the moves that no path within the limit has room for.
pub spec fn Trail.counts_edges_to(self, goals: [u32], left: [u32?], most_edges: Int?) -> Bool {
  left.size == @visits.size
    and (every goal in goals { is_at_most(left, goal, 0) })
    and (every move in @moves {
      if left[move.to] is some(edges) and @has_room(move, edges, most_edges) {
        is_at_most(left, move.from, edges + edge_count(move.link))
      }
    })
    and every visit in 0..left.size {
      if left[visit] is some(edges) { @leads_to(u32(visit), goals, edges) }
    }
}

// The counts as `edges_to` gives them, with an item for every visit.
pub spec fn Trail.spread(self, left: Map<u32, u32>) -> [u32?] {
  opaque

  claim result.size == @visits.size
  claim every visit in 0..@visits.size { result[visit] == left.get(u32(visit)) }

  range_list(0, @visits.size).map(visit => left.get(u32(visit)))
}

pub spec fn is_at_most(left: [u32?], visit: Int, most: Int) -> Bool {
  0 <= visit < left.size and left[visit] is some(edges) and edges <= most
}

// Gives each visit the fewest edges in a series of moves from it to one of `goals`, or none if
// there's no such series.
pub fn Trail.edges_to(self, goals: [u32]) -> List<u32?> {
  require every goal in goals { goal < @visits.size }
  claim @counts_edges_to(goals, result, none)
  claim never panics except [too_large_for_a_subgraph]
  claim before too_large_for_a_subgraph() { max(@visits.size, @moves.size) > 1 << 30 }

  (skips, steps) = @moves_backward()
  var left = List<u32?>.filled(@visits.size, none), is_reached = List.filled(@visits.size, false)

  // Each wave has the visits that are one edge farther from the goals than the last.
  var starts = goals.map(Int), edges: u32 = 0
  while not starts.is_empty() {
    decreases is_reached.count(flag => not flag)
    invariant edges + is_reached.count(flag => not flag) <= @visits.size
    invariant every visit in 0..left.size {
      if left[visit] is some(count) {
        is_reached[visit] and count < edges and @leads_to(u32(visit), goals, count)
      } else {
        not is_reached[visit]
      }
    }

    invariant every start in starts {
      0 <= start < left.size and not is_reached[start] and @leads_to(u32(start), goals, edges)
    }

    invariant every goal in goals {
      is_at_most(left, goal, 0) or (edges == 0 and starts.has(goal))
    }

    invariant every move in @moves {
      if left[move.to] is some(count) {
        is_at_most(left, move.from, count + edge_count(move.link))
          or (move.link is not none and count + 1 == edges and starts.has(move.from))
      }
    }

    wave = @mark_wave(skips, edit is_reached, starts)
    proof @lead_in_order(goals, edges, starts, wave, wave.size)

    spec earlier = left
    for done, visit in wave {
      invariant left.size == earlier.size and every other in 0..left.size {
        left[other] == if wave[..done].has(u32(other)) { edges } else { earlier[other] }
      }

      left[visit] = edges
    }

    starts = @steps_into(steps, wave, is_reached)
    prove every start in starts { @leads_to(u32(start), goals, edges + 1) } by {
      prove every to in wave {
        if @joins(start, to, 1) { @leads_to(u32(start), goals, edges + 1) }
      } by {
        @move_leads(u32(start), to, 1, goals, edges)
      }
    }

    edges += 1
  }

  left
}

// Whether the graph has just the moves that follow this many edges, each turned around.
spec fn Trail.is_turned_into(self, graph: Graph, edges: Int) -> Bool {
  graph.node_count == @visits.size
    and (every move in @moves {
      if edge_count(move.link) == edges { graph.successors(move.to).has(move.from) }
    })
    and every to in 0..@visits.size {
      every from in graph.successors(to) { @joins(from, to, edges) }
    }
}

// Whether a move that follows this many edges leads from one visit to the other.
spec fn Trail.joins(self, from: Int, to: Int, edges: Int) -> Bool {
  any move in @moves {
    move.from == from and move.to == to and edge_count(move.link) == edges
  }
}

// Returns the moves that follow no edge and the ones that do, each turned around.
fn Trail.moves_backward(self) -> (Graph, Graph) {
  claim @is_turned_into(result.0, 0) and @is_turned_into(result.1, 1)
  claim never panics except [too_large_for_a_subgraph]
  claim before too_large_for_a_subgraph() { max(@visits.size, @moves.size) > 1 << 30 }

  var skips = List<(Int, Int)>(), steps = List<(Int, Int)>()

  // This saves copying the lists as they grow. Room that's never written takes no memory.
  skips.reserve(@moves.size)
  steps.reserve(@moves.size)
  for done, Move { from, to, link } in @moves {
    invariant every pair in skips { @joins(pair.1, pair.0, 0) }
    invariant every pair in steps { @joins(pair.1, pair.0, 1) }
    invariant every move in @moves[..done] {
      pair = (Int(move.to), Int(move.from))
      if move.link is none { skips.has(pair) } else { steps.has(pair) }
    }

    if link is none { skips.push((to, from)) } else { steps.push((to, from)) }
  }

  (
    Graph.from_edges(@visits.size, skips) else too_large_for_a_subgraph(),
    Graph.from_edges(@visits.size, steps) else too_large_for_a_subgraph(),
  )
}

// Whether each visit is one of `starts`, or has a skip to one that comes before it.
spec fn Trail.skips_in_order(self, wave: [u32], starts: [Int]) -> Bool {
  every i, visit in wave {
    starts.has(visit) or any j in 0..i { @joins(visit, wave[j], 0) }
  }
}

// Marks `starts` and the visits that lead to them by skips alone, and returns the newly marked.
fn Trail.mark_wave(self, skips: Graph, edit is_reached: [Bool], starts: [Int]) -> List<u32> {
  proved require @is_turned_into(skips, 0) and is_reached.size == @visits.size
  proved require every start in starts { 0 <= start < is_reached.size and not is_reached[start] }
  claim never panics
  claim every visit in result { visit < is_reached.size and not (old is_reached)[visit] }
  claim every visit in 0..is_reached.size {
    is_reached[visit] == ((old is_reached)[visit] or result.has(u32(visit)))
  }

  claim every start in starts { result.has(u32(start)) }
  claim starts.is_empty()
    or is_reached.count(flag => not flag) < (old is_reached).count(flag => not flag)
  claim @skips_in_order(result, starts)
  claim every move in @moves {
    if move.link is none and result.has(move.to) { is_reached[move.from] }
  }

  // allow(slow-guard): it checks each start once, which costs less than the search that follows.
  skips.mark_reached(edit is_reached, starts, (_, _) => true)
}

// Returns the visits that aren't marked yet, and have a step into the wave.
fn Trail.steps_into(self, steps: Graph, wave: [u32], is_reached: [Bool]) -> List<Int> {
  proved require @is_turned_into(steps, 1) and is_reached.size == @visits.size
  proved require every visit in wave { visit < @visits.size }
  claim never panics
  claim every from in result {
    0 <= from < is_reached.size and not is_reached[from] and any to in wave { @joins(from, to, 1) }
  }

  claim every move in @moves {
    if move.link is not none and wave.has(move.to) {
      is_reached[move.from] or result.has(move.from)
    }
  }

  var starts = List<Int>()
  for done, visit in wave {
    invariant every from in starts {
      0 <= from < is_reached.size
        and not is_reached[from]
        and any to in wave { @joins(from, to, 1) }
    }

    invariant every to in wave[..done] {
      every from in steps.successors(to) { is_reached[from] or starts.has(from) }
    }

    for from in steps.successors(visit) {
      if not is_reached[from] { starts.push(from) }
    }
  }

  starts
}

pub fn too_large_for_a_subgraph() -> never {
  panic("a subgraph can't be taken from a search of more than 2^30 visits or moves")
}

pub proof fn Trail.move_leads(self, from: u32, to: u32, added: Int, goals: [u32], edges: Int) {
  require @joins(from, to, added) and @leads_to(to, goals, edges)
  claim @leads_to(from, goals, edges + added)

  prove every moves: Moves {
    if @leads_within(to, goals, edges, moves.count) { @leads_to(from, goals, edges + added) }
  } by {
    more = Moves { count: max(moves.count, 0) + 1 }
    prove @leads_within(from, goals, edges + added, more.count)
  }
}

// A skip adds no edge, so each of a wave's visits is as near to a goal as its starts are.
proof fn Trail.lead_in_order(
  self,
  goals: [u32],
  edges: Int,
  starts: [Int],
  wave: [u32],
  count: Int,
) {
  require 0 <= count <= wave.size and @skips_in_order(wave, starts)
  require every visit in wave {
    if starts.has(visit) { @leads_to(visit, goals, edges) }
  }

  decreases count
  claim every i in 0..count { @leads_to(wave[i], goals, edges) }

  if count > 0 {
    @lead_in_order(goals, edges, starts, wave, count - 1)
    prove every j in 0..count - 1 {
      if @joins(wave[count - 1], wave[j], 0) { @leads_to(wave[count - 1], goals, edges) }
    } by {
      @move_leads(wave[count - 1], wave[j], 0, goals, edges)
    }
  }
}
