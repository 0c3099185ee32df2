import ../engine/trail { Place }

// Makes a trail with these moves, as (from, edges, to). Each has to leave a visit that's been made.
pub fn trail_of(moves: [(u32, Int, u32)]) -> Trail {
  var trail = Trail.new()
  trail.add_origin(Place { node: 0, stage: 0 })
  for (from, edges, to) in moves {
    trail.add_move(from, if edges == 0 { none } else { 0 }, Place { node: 0, stage: to })
  }

  trail
}

test "the way to a goal has the fewest edges, and not the fewest moves" {
  trail = trail_of([(0, 0, 1), (1, 0, 2), (2, 0, 1), (2, 0, 3), (0, 1, 3), (3, 1, 4), (4, 1, 0)])
  expect edges_to(trail, [3]) == [0, 0, 0, 0, 1]
  expect edges_to(trail, [1]) == [0, 0, 0, 2, 1]
  expect edges_to(trail, [4, 1, 4]) == [0, 0, 0, 1, 0]
}

test "a dead end has no way to a goal" {
  trail = trail_of([(0, 1, 1), (0, 1, 2), (2, 1, 2)])
  expect edges_to(trail, [1]) == [1, 0, none]
  expect edges_to(trail, []) == [none, none, none]
}
