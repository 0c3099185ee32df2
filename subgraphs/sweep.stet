// The unprepared way to find what leads to some goals. It turns the whole trail around, and goes
// out from the goals.

import graph { Graph }
import ../engine/trail { Move, Trail, edge_count, is_at_most }

// Gives each visit the fewest edges in a series of moves from it to one of `goals`, or none if
// there's no such series.
pub fn edges_to(trail: Trail, goals: [u32]) -> List<u32?> {
  require every goal in goals { goal < trail.visits.size }
  claim trail.counts_edges_to(goals, result, none)
  claim never panics except [too_large_for_a_subgraph]
  claim before too_large_for_a_subgraph() { max(trail.visits.size, trail.moves.size) > 1 << 30 }

  (skips, steps) = moves_backward(trail)
  var left = List<u32?>.filled(trail.visits.size, none)
  var is_reached = List.filled(trail.visits.size, false)

  // Each wave has the visits that are one edge farther from the goals than the last.
  var starts = goals.map(Int), edges: u32 = 0
  while not starts.is_empty() {
    decreases is_reached.count(flag => not flag)
    invariant edges + is_reached.count(flag => not flag) <= trail.visits.size
    invariant every visit in 0..left.size {
      if left[visit] is some(count) {
        is_reached[visit] and count < edges and trail.leads_to(u32(visit), goals, count)
      } else {
        not is_reached[visit]
      }
    }

    invariant every start in starts {
      0 <= start < left.size and not is_reached[start] and trail.leads_to(u32(start), goals, edges)
    }

    invariant every goal in goals {
      is_at_most(left, goal, 0) or (edges == 0 and starts.has(goal))
    }

    invariant every move in trail.moves {
      if left[move.to] is some(count) {
        is_at_most(left, move.from, count + edge_count(move.link))
          or (move.link is not none and count + 1 == edges and starts.has(move.from))
      }
    }

    wave = mark_wave(trail, skips, edit is_reached, starts)
    proof lead_in_order(trail, goals, edges, starts, wave, wave.size)

    spec earlier = left
    for done, visit in wave {
      invariant left.size == earlier.size and every other in 0..left.size {
        left[other] == if wave[..done].has(u32(other)) { edges } else { earlier[other] }
      }

      left[visit] = edges
    }

    starts = steps_into(trail, steps, wave, is_reached)
    prove every start in starts { trail.leads_to(u32(start), goals, edges + 1) } by {
      prove every to in wave {
        if trail.joins(start, to, 1) { trail.leads_to(u32(start), goals, edges + 1) }
      } by {
        trail.move_leads(u32(start), to, 1, goals, edges)
      }
    }

    edges += 1
  }

  left
}

// Whether the graph has just the moves that follow this many edges, each turned around.
spec fn is_turned_into(trail: Trail, graph: Graph, edges: Int) -> Bool {
  graph.node_count == trail.visits.size
    and (every move in trail.moves {
      if edge_count(move.link) == edges { graph.successors(move.to).has(move.from) }
    })
    and every to in 0..trail.visits.size {
      every from in graph.successors(to) { trail.joins(from, to, edges) }
    }
}

// Returns the moves that follow no edge and the ones that do, each turned around.
fn moves_backward(trail: Trail) -> (Graph, Graph) {
  claim is_turned_into(trail, result.0, 0) and is_turned_into(trail, result.1, 1)
  claim never panics except [too_large_for_a_subgraph]
  claim before too_large_for_a_subgraph() { max(trail.visits.size, trail.moves.size) > 1 << 30 }

  var skips = List<(Int, Int)>(), steps = List<(Int, Int)>()

  // This saves copying the lists as they grow. Room that's never written takes no memory.
  skips.reserve(trail.moves.size)
  steps.reserve(trail.moves.size)
  for done, Move { from, to, link } in trail.moves {
    invariant every pair in skips { trail.joins(pair.1, pair.0, 0) }
    invariant every pair in steps { trail.joins(pair.1, pair.0, 1) }
    invariant every move in trail.moves[..done] {
      pair = (Int(move.to), Int(move.from))
      if move.link is none { skips.has(pair) } else { steps.has(pair) }
    }

    if link is none { skips.push((to, from)) } else { steps.push((to, from)) }
  }

  (
    Graph.from_edges(trail.visits.size, skips) else too_large_for_a_subgraph(),
    Graph.from_edges(trail.visits.size, steps) else too_large_for_a_subgraph(),
  )
}

// Whether each visit is one of `starts`, or has a skip to one that comes before it.
spec fn skips_in_order(trail: Trail, wave: [u32], starts: [Int]) -> Bool {
  every i, visit in wave {
    starts.has(visit) or any j in 0..i { trail.joins(visit, wave[j], 0) }
  }
}

// Marks `starts` and the visits that lead to them by skips alone, and returns the newly marked.
fn mark_wave(trail: Trail, skips: Graph, edit is_reached: [Bool], starts: [Int]) -> List<u32> {
  proved require is_turned_into(trail, skips, 0) and is_reached.size == trail.visits.size
  proved require every start in starts { 0 <= start < is_reached.size and not is_reached[start] }
  claim never panics
  claim every visit in result { visit < is_reached.size and not (old is_reached)[visit] }
  claim every visit in 0..is_reached.size {
    is_reached[visit] == ((old is_reached)[visit] or result.has(u32(visit)))
  }

  claim every start in starts { result.has(u32(start)) }
  claim starts.is_empty()
    or is_reached.count(flag => not flag) < (old is_reached).count(flag => not flag)
  claim skips_in_order(trail, result, starts)
  claim every move in trail.moves {
    if move.link is none and result.has(move.to) { is_reached[move.from] }
  }

  // allow(slow-guard): it checks each start once, which costs less than the search that follows.
  skips.mark_reached(edit is_reached, starts, (_, _) => true)
}

// Returns the visits that aren't marked yet, and have a step into the wave.
fn steps_into(trail: Trail, steps: Graph, wave: [u32], is_reached: [Bool]) -> List<Int> {
  proved require is_turned_into(trail, steps, 1) and is_reached.size == trail.visits.size
  proved require every visit in wave { visit < trail.visits.size }
  claim never panics
  claim every from in result {
    0 <= from < is_reached.size
      and not is_reached[from]
      and any to in wave { trail.joins(from, to, 1) }
  }

  claim every move in trail.moves {
    if move.link is not none and wave.has(move.to) {
      is_reached[move.from] or result.has(move.from)
    }
  }

  var starts = List<Int>()
  for done, visit in wave {
    invariant every from in starts {
      0 <= from < is_reached.size
        and not is_reached[from]
        and any to in wave { trail.joins(from, to, 1) }
    }

    invariant every to in wave[..done] {
      every from in steps.successors(to) { is_reached[from] or starts.has(from) }
    }

    for from in steps.successors(visit) {
      if not is_reached[from] { starts.push(from) }
    }
  }

  starts
}

pub fn too_large_for_a_subgraph() -> never {
  panic("a subgraph can't be taken from a search of more than 2^30 visits or moves")
}

// A skip adds no edge, so each of a wave's visits is as near to a goal as its starts are.
proof fn lead_in_order(
  trail: Trail,
  goals: [u32],
  edges: Int,
  starts: [Int],
  wave: [u32],
  count: Int,
) {
  require 0 <= count <= wave.size and skips_in_order(trail, wave, starts)
  require every visit in wave {
    if starts.has(visit) { trail.leads_to(visit, goals, edges) }
  }

  decreases count
  claim every i in 0..count { trail.leads_to(wave[i], goals, edges) }

  if count > 0 {
    lead_in_order(trail, goals, edges, starts, wave, count - 1)
    prove every j in 0..count - 1 {
      if trail.joins(wave[count - 1], wave[j], 0) { trail.leads_to(wave[count - 1], goals, edges) }
    } by {
      trail.move_leads(wave[count - 1], wave[j], 0, goals, edges)
    }
  }
}
