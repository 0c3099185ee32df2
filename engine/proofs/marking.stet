// Says which paths an automaton accepts. Nothing here runs.
//
// A marking is a set of pairs of a stage and a position along one path. It's closed if every move
// from a marked pair leads to another. The automaton accepts the path if every closed marking that
// has the first stage at the path's start also has the last stage at its end.

part of automaton

pub spec data Marking<Node: Key + Copy + Owned, Label: Key + Copy + Owned> {
  walk: Walk<Node, Label>,
  rows: List<List<Bool>>,
}

pub spec fn Marking.has(self, stage: Int, at: Int) -> Bool {
  0 <= stage < @rows.size
    and 0 <= at <= @walk.size()
    and at < @rows[stage].size
    and @rows[stage][at]
}

pub spec fn Marking.of(
  walk: Walk<Node, Label>,
  stage_count: Int,
  is_marked: fn(Int, Int) -> Bool,
) -> Marking<Node, Label> {
  opaque

  claim identical(result.walk, walk) and result.rows.size == max(stage_count, 0)
  claim every stage in 0..stage_count {
    every at in 0..=walk.size() { result.has(stage, at) == is_marked(stage, at) }
  }

  positions = range_list(0, walk.size() + 1)
  Marking {
    walk,
    rows: range_list(0, stage_count).map(stage => positions.map(at => is_marked(stage, at))),
  }
}

// Whether the automaton accepts just the paths that fit the pattern, or with `:backward`, just
// their reversals.
pub spec fn Automaton.reads(self, pattern: Pattern<Node, Label>, direction: Direction) -> Bool {
  every walk: Walk<Node, Label> { @accepts(walk) == walk.facing(direction).fits(pattern) }
}

pub spec fn Automaton.accepts(self, walk: Walk<Node, Label>) -> Bool { @leads(walk, last_stage) }

// Whether some series of moves along the whole walk leads from the first stage to this one.
pub spec fn Automaton.leads(self, walk: Walk<Node, Label>, stage: Int) -> Bool {
  every marking: Marking<Node, Label> {
    if identical(marking.walk, walk) and marking.has(first_stage, 0) and @is_closed(marking) {
      marking.has(stage, walk.size())
    }
  }
}

pub spec fn Automaton.is_closed(self, marking: Marking<Node, Label>) -> Bool {
  opaque
  every from, stage in @stages {
    (every skip in stage.skips { marking.follows_skip(@tests, from, skip) })
      and every step in stage.steps {
        marking.follows_link(from, @links.key_at(step.link), step.to)
      }
  }
}

pub spec fn passes<Node>(tests: [Test<Node>], skip: Skip, node: Node) -> Bool {
  opaque
  if skip.test is some(test) { test < tests.size and tests[test](node) } else { true }
}

spec fn Marking.follows_skip(self, tests: [Test<Node>], from: Int, skip: Skip) -> Bool {
  every at in 0..=@walk.size() {
    if @has(from, at) and passes(tests, skip, @walk.nodes[at]) { @has(skip.to, at) }
  }
}

spec fn Marking.follows_link(self, from: Int, link: Link<Label>, to: Int) -> Bool {
  every at in 0..@walk.size() {
    if @has(from, at) and @walk.links[at] == link { @has(to, at + 1) }
  }
}

// Whether each mark at one stage is at the other too.
spec fn Marking.flows(self, from: Int, to: Int) -> Bool {
  every at in 0..=@walk.size() {
    if @has(from, at) { @has(to, at) }
  }
}

// Whether reading the pattern from a mark at one stage always leads to a mark at the other.
spec fn Marking.carries(
  self,
  pattern: Pattern<Node, Label>,
  direction: Direction,
  from: Int,
  to: Int,
) -> Bool {
  every start in 0..=@walk.size() {
    every end in 0..=@walk.size() {
      if @has(from, start) and Reading { walk: @walk, pattern, direction }.spans(start, end) {
        @has(to, end)
      }
    }
  }
}

spec fn Marking.carries_piece(self, piece: Piece<Node, Label>) -> Bool {
  @carries(piece.pattern, piece.direction, piece.from, piece.to)
}

spec fn Marking.carries_all(self, pieces: [Piece<Node, Label>]) -> Bool {
  every piece in pieces { @carries_piece(piece) }
}

// Whether the two are the same, apart from the stages from `base` on.
spec fn Marking.agrees_below(self, other: Marking<Node, Label>, base: Int) -> Bool {
  identical(@walk, other.walk) and every stage in 0..base {
    every at in 0..=@walk.size() { @has(stage, at) == other.has(stage, at) }
  }
}

// What's asked of a marking by the moves and the inner pieces that `lay` makes for a piece, if it
// numbers its new stages from `base`.
spec fn Marking.obeys(self, piece: Piece<Node, Label>, base: Int) -> Bool {
  Piece { pattern, part: _, direction, from, to } = piece
  match pattern {
    :step(_) | :back(_) | :test(_) => @carries_piece(piece)
    :sequence(parts) => (if parts.is_empty() { @flows(from, to) } else { true })
      and every index in 0..parts.size {
        position = if direction is :forward { index } else { parts.size - 1 - index }
        next = if index == parts.size - 1 { Int(to) } else { base + index }
        @carries(parts[position], direction, stage_in_line(from, base, index), next)
      }
    :choice(options) => every option in options { @carries(option, direction, from, to) }
    :reverse(body) => @carries(body, direction.opposite(), from, to)
    :optional(body) => @flows(from, to) and @carries(body, direction, from, to)
    :zero_or_more(body) =>
      @flows(from, base) and @flows(base, to) and @carries(body, direction, base, base)
    :one_or_more(body) => @obeys_at_least(Piece { ..piece, pattern: body }, base, 1)
    :repeat(body, least, none) => @obeys_at_least(Piece { ..piece, pattern: body }, base, least)
    :repeat(body, least, some(most)) =>
      least > most or @obeys_between(Piece { ..piece, pattern: body }, base, least, most)
  }
}

spec fn Marking.obeys_at_least(self, body: Piece<Node, Label>, base: Int, least: Int) -> Bool {
  plain = max(least, 1) - 1
  (before, after) = (base + plain, base + plain + 1)
  (least > 0 or @flows(body.from, body.to))
    and @carries_line(body, base, plain)
    and @flows(stage_in_line(body.from, base, plain), before)
    and @carries(body.pattern, body.direction, before, after)
    and @flows(after, before)
    and @flows(after, body.to)
}

spec fn Marking.obeys_between(
  self,
  body: Piece<Node, Label>,
  base: Int,
  least: Int,
  most: Int,
) -> Bool {
  (least > 0 or @flows(body.from, body.to))
    and @carries_line(body, base, most)
    and @all_flow(base + max(least, 1) - 1, base + most, body.to)
}

spec fn Marking.all_flow(self, first: Int, end: Int, to: Int) -> Bool {
  every stage in first..end { @flows(stage, to) }
}

// Whether it carries `count` copies of the body, each to a new stage.
spec fn Marking.carries_line(self, body: Piece<Node, Label>, base: Int, count: Int) -> Bool {
  every index in 0..count {
    @carries(body.pattern, body.direction, stage_in_line(body.from, base, index), base + index)
  }
}

// The stage that follows `count` pieces that are laid end to end.
spec fn stage_in_line(from: Int, base: Int, count: Int) -> Int {
  if count == 0 { from } else { base + count - 1 }
}

spec fn is_line<Node: Key + Copy + Owned, Label: Key + Copy + Owned>(
  copies: [Piece<Node, Label>],
  body: Piece<Node, Label>,
  base: Int,
) -> Bool {
  every index, piece in copies {
    identical(piece.pattern, body.pattern)
      and piece.part == body.part
      and piece.direction == body.direction
      and piece.from == stage_in_line(body.from, base, index)
      and piece.to == base + index
  }
}

spec fn are_parts_of<Node: Key + Copy + Owned, Label: Key + Copy + Owned>(
  outline: [Part<Node, Label>],
  pieces: [Piece<Node, Label>],
) -> Bool {
  every piece in pieces { has_part(outline, piece.part, piece.pattern) }
}

spec fn Automaton.has_ends_of(self, pieces: [Piece<Node, Label>]) -> Bool {
  every piece in pieces { piece.from < @stages.size and piece.to < @stages.size }
}

// Whether this is `earlier` with the piece's layout added, leaving `inner` still to do.
spec fn Automaton.lays_out(
  self,
  earlier: Automaton<Node, Label>,
  piece: Piece<Node, Label>,
  inner: [Piece<Node, Label>],
) -> Bool {
  every marking: Marking<Node, Label> {
    (@is_closed(marking) and marking.carries_all(inner))
      == (earlier.is_closed(marking) and marking.obeys(piece, earlier.stages.size))
  }
}

// Like `reads`, for an automaton that's being built. Each pending piece counts as a move.
spec fn Automaton.reads_with(
  self,
  pending: [Piece<Node, Label>],
  pattern: Pattern<Node, Label>,
  direction: Direction,
) -> Bool {
  every walk: Walk<Node, Label> {
    @accepts_with(pending, walk) == walk.facing(direction).fits(pattern)
  }
}

spec fn Automaton.accepts_with(
  self,
  pending: [Piece<Node, Label>],
  walk: Walk<Node, Label>,
) -> Bool {
  every marking: Marking<Node, Label> {
    if identical(marking.walk, walk)
        and marking.has(first_stage, 0)
        and @is_closed(marking)
        and marking.carries_all(pending) {
      marking.has(last_stage, walk.size())
    }
  }
}

// How many pieces it takes to lay these, counting themselves.
spec fn work_in<Node: Key + Copy + Owned, Label: Key + Copy + Owned>(
  pieces: [Piece<Node, Label>],
) -> Int {
  pieces.sum(piece => size_of(piece.pattern))
}

spec fn pieces_in<Node: Key + Copy + Owned, Label: Key + Copy + Owned>(
  patterns: [Pattern<Node, Label>],
) -> Int {
  patterns.sum(pattern => size_of(pattern))
}
