import ./sweep { trail_of }

// Returns each visit's edges to a goal, and the moves that are on the way.
fn toward(trail: Trail, goals: [u32], most_edges: Int?) -> (List<u32?>, List<Size>) {
  (counts, moves) = Arrivals.new(trail).trace_back(trail, goals, most_edges)
  (List.filled_by(trail.visits.size, visit => counts.get(u32(visit))), moves.sorted())
}

test "an index leads back from a goal along just the moves that fit within the limit" {
  trail = trail_of([(0, 0, 1), (0, 1, 2), (1, 1, 3), (1, 1, 4), (2, 1, 3), (3, 1, 0)])
  expect toward(trail, [3], none) == ([1, 1, 1, 0, none], [0, 1, 2, 4, 5])
  expect toward(trail, [3], 3) == toward(trail, [3], none)
  expect toward(trail, [3], 2) == ([1, 1, 1, 0, none], [0, 1, 2, 4])
  expect toward(trail, [3, 3], 1) == ([1, 1, none, 0, none], [0, 2])
  expect toward(trail, [], none) == ([none, none, none, none, none], [])
}
