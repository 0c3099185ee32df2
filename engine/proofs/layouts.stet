// A piece's layout is the stages, moves and inner pieces that `lay` makes for it. This shows that
// the layout means neither more nor less than the piece, so that laying all the pieces gives an
// automaton that reads the pattern. Nothing here runs.

part of automaton

proof fn Automaton.begins_right(self, whole: Piece<Node, Label>) {
  require every stage in @stages { stage.skips.is_empty() and stage.steps.is_empty() }
  require whole.from == first_stage and whole.to == last_stage
  claim @reads_with([whole], whole.pattern, whole.direction)

  prove every walk: Walk<Node, Label> {
    @accepts_with([whole], walk) == walk.facing(whole.direction).fits(whole.pattern)
  } by {
    reading = Reading { walk, pattern: whole.pattern, direction: whole.direction }
    least = Marking.of(walk, 2, (stage, at) => if stage == first_stage {
      at == 0
    } else {
      reading.spans(0, at)
    })

    prove reading.spans(0, walk.size()) == walk.facing(whole.direction).fits(whole.pattern)
    prove @is_closed(least) and least.carries_all([whole]) and least.has(first_stage, 0)
  }
}

// Laying a piece doesn't change which paths are accepted.
proof fn Automaton.reads_on(
  self,
  earlier: Automaton<Node, Label>,
  piece: Piece<Node, Label>,
  rest: [Piece<Node, Label>],
  inner: [Piece<Node, Label>],
  pattern: Pattern<Node, Label>,
  direction: Direction,
) {
  require earlier.has_ends_of([piece] + rest) and @lays_out(earlier, piece, inner)
  require earlier.reads_with([piece] + rest, pattern, direction)
  claim @reads_with(rest + inner, pattern, direction)

  base = earlier.stages.size
  prove every marking: Marking<Node, Label> {
    if @is_closed(marking) and marking.carries_all(rest + inner) {
      earlier.is_closed(marking) and marking.carries_all([piece] + rest)
    }
  } by {
    marking.layout_loses_nothing(piece, base)
  }

  prove every marking: Marking<Node, Label> {
    if earlier.is_closed(marking) and marking.carries_all([piece] + rest) {
      more = marking.extended(piece, base)
      more.agrees_below(marking, base) and @is_closed(more) and more.carries_all(rest + inner)
    }
  } by {
    more = marking.extended(piece, base)
    marking.layout_adds_nothing(piece, base)
    earlier.ignores_later_stages(marking, more, [piece] + rest)
  }

  prove every walk: Walk<Node, Label> {
    @accepts_with(rest + inner, walk) == earlier.accepts_with([piece] + rest, walk)
  }
}

proof fn Automaton.ignores_later_stages(
  self,
  marking: Marking<Node, Label>,
  more: Marking<Node, Label>,
  pending: [Piece<Node, Label>],
) {
  require more.agrees_below(marking, @stages.size) and @has_ends_of(pending)
  require @is_closed(marking) and marking.carries_all(pending)
  claim @is_closed(more) and more.carries_all(pending)
}

spec fn Marking.reading(self, piece: Piece<Node, Label>) -> Reading<Node, Label> {
  Reading { walk: @walk, pattern: piece.pattern, direction: piece.direction }
}

// The least count of a repeat that has no upper limit and is laid by `lay_at_least`.
spec fn Piece.open_count(self) -> Int? {
  match @pattern {
    :one_or_more(_) => 1
    :repeat(_, least, none) => max(Int(least), 1)
    else => none
  }
}

// No path that fits is lost: whatever obeys the layout carries the piece.
proof fn Marking.layout_loses_nothing(self, piece: Piece<Node, Label>, base: Int) {
  require @obeys(piece, base)
  claim @carries_piece(piece)

  prove every start in 0..=@walk.size() {
    every end in 0..=@walk.size() {
      if @has(piece.from, start) and @reading(piece).spans(start, end) { @has(piece.to, end) }
    }
  } by {
    @layout_leads_on(piece, base, start, end)
  }
}

proof fn Marking.layout_leads_on(self, piece: Piece<Node, Label>, base: Int, start: Int, end: Int) {
  require @obeys(piece, base) and @has(piece.from, start) and @reading(piece).spans(start, end)
  claim @has(piece.to, end)

  reading = @reading(piece)
  if reading.is_series() {
    reading.has_a_count(start, end)
    prove every count: Count {
      if reading.may_stop_after(count.parts) and reading.has_read(count.parts, start, end) {
        @has(piece.to, end)
      }
    } by {
      @series_leads_on(piece, base, count.parts, start, end)
    }
  } else {
    @inner_spans(piece, start, end)
  }
}

// What it takes to read a pattern that has the same ends as the patterns inside it.
spec fn Marking.has_inner_spans(self, piece: Piece<Node, Label>, start: Int, end: Int) -> Bool {
  reading = @reading(piece)
  is_read = reading.spans(start, end)
  match piece.pattern {
    :choice(options) => is_read
      == any option in options { Reading { ..reading, pattern: option }.spans(start, end) }
    :optional(body) =>
      is_read == (start == end or Reading { ..reading, pattern: body }.spans(start, end))
    :reverse(body) => is_read
      == Reading { walk: @walk, pattern: body, direction: piece.direction.opposite() }.spans(
        start, end,
      )
    else => true
  }
}

proof fn Marking.inner_spans(self, piece: Piece<Node, Label>, start: Int, end: Int) {
  require 0 <= start <= end <= @walk.size()
  claim @has_inner_spans(piece, start, end)

  @walk.reverses_back()
}

// The stage where a path is, once `count` parts of a series have been read.
spec fn Piece.stage_after(self, base: Int, count: Int) -> Int {
  if @pattern is :zero_or_more(_) { return base }
  if @pattern is :sequence(parts) and count == parts.size { return @to }
  if @open_count() is some(least) and count >= least { return base + least }
  stage_in_line(@from, base, count)
}

proof fn Marking.series_leads_on(
  self,
  piece: Piece<Node, Label>,
  base: Int,
  count: Int,
  start: Int,
  end: Int,
) {
  spec reading = @reading(piece)

  require @obeys(piece, base) and @has(piece.from, start) and reading.is_series()
  require count >= 0 and reading.has_read(count, start, end)
  require if piece.pattern is :sequence(parts) { count <= parts.size }
  require if piece.pattern is :repeat(_, least, some(most)) { count <= most and least <= most }
  decreases count

  claim @has(piece.stage_after(base, count), end)

  if count > 0 {
    prove every cut in start..=end {
      if reading.has_read(count - 1, start, cut) { @has(piece.stage_after(base, count - 1), cut) }
    } by {
      @series_leads_on(piece, base, count - 1, start, cut)
    }
  }
}

// Whether reading `count` parts of a series leads here, from a mark at the piece's start.
spec fn Marking.arrives(self, piece: Piece<Node, Label>, count: Int, at: Int) -> Bool {
  any start in 0..=at {
    @has(piece.from, start) and @reading(piece).has_read(count, start, at)
  }
}

// Whether a path can be at this position, in the layout's new stage that has this index.
spec fn Marking.can_be_at(self, piece: Piece<Node, Label>, index: Int, at: Int) -> Bool {
  is_in_loop =
    piece.pattern is :zero_or_more(_) or (piece.open_count() is some(least) and index >= least - 1)
  if is_in_loop {
    any count: Count { count.parts >= index and @arrives(piece, count.parts, at) }
  } else {
    @arrives(piece, index + 1, at)
  }
}

spec fn Piece.stage_count(self) -> Int {
  match @pattern {
    :sequence(parts) => max(parts.size - 1, 0)
    :zero_or_more(_) => 1
    :repeat(_, least, some(most)) => if least > most { 0 } else { most }
    else => if @open_count() is some(least) { least + 1 } else { 0 }
  }
}

// Marks the layout's new stages, wherever a path can be.
spec fn Marking.extended(self, piece: Piece<Node, Label>, base: Int) -> Marking<Node, Label> {
  Marking.of(@walk, base + piece.stage_count(), (stage, at) => {
    if stage < base { @has(stage, at) } else { @can_be_at(piece, stage - base, at) }
  })
}

spec fn Marking.extends(
  self,
  earlier: Marking<Node, Label>,
  piece: Piece<Node, Label>,
  base: Int,
) -> Bool {
  @agrees_below(earlier, base) and every stage in base..base + piece.stage_count() {
    every at in 0..=@walk.size() {
      @has(stage, at) == earlier.can_be_at(piece, stage - base, at)
    }
  }
}

// No other path gets in: whatever carries the piece obeys the layout, once its stages are marked.
proof fn Marking.layout_adds_nothing(self, piece: Piece<Node, Label>, base: Int) {
  spec more = @extended(piece, base)

  require @carries_piece(piece) and piece.from < base and piece.to < base

  claim more.agrees_below(self, base) and more.obeys(piece, base)

  if @reading(piece).is_series() {
    @series_adds_nothing(more, piece, base)
  } else {
    prove every start in 0..=@walk.size() {
      every end in start..=@walk.size() { @has_inner_spans(piece, start, end) }
    } by {
      @inner_spans(piece, start, end)
    }
  }
}

proof fn Marking.series_adds_nothing(
  self,
  more: Marking<Node, Label>,
  piece: Piece<Node, Label>,
  base: Int,
) {
  spec reading = @reading(piece)

  require @carries_piece(piece) and piece.from < base and piece.to < base
  require reading.is_series() and more.extends(self, piece, base)

  claim more.obeys(piece, base)

  prove every at in 0..=@walk.size() { @arrives(piece, 0, at) == @has(piece.from, at) }
  prove every count: Count {
    every at in 0..=@walk.size() {
      if reading.may_stop_after(count.parts) and @arrives(piece, count.parts, at) {
        @has(piece.to, at)
      }
    }
  } by {
    @arrives_in_time(piece, count.parts, at)
  }

  prove every count: Count {
    every at in 0..=@walk.size() {
      every end in 0..=@walk.size() {
        if count.parts >= 0
            and @arrives(piece, count.parts, at)
            and reading.part(count.parts).spans(at, end) {
          @arrives(piece, count.parts + 1, end)
        }
      }
    }
  }
}

proof fn Marking.arrives_in_time(self, piece: Piece<Node, Label>, count: Int, at: Int) {
  require @carries_piece(piece)
    and @reading(piece).may_stop_after(count)
    and @arrives(piece, count, at)
  claim @has(piece.to, at)

  prove every start in 0..=at {
    if @reading(piece).has_read(count, start, at) { @reading(piece).spans(start, at) }
  } by {
    @reading(piece).stops_in_time(count, start, at)
  }
}

pub proof fn Automaton.skip_leads_on(self, walk: Walk<Node, Label>, from: u32, to: u32) {
  require from < @stages.size and @leads(walk, from)
  require any skip in @stages[from].skips { skip.to == to and passes(@tests, skip, walk.end()) }
  claim @leads(walk, to)
}

pub proof fn Automaton.step_leads_on(
  self,
  walk: Walk<Node, Label>,
  from: u32,
  step: Step,
  node: Node,
) {
  require from < @stages.size and @stages[from].steps.has(step) and @leads(walk, from)
  claim @leads(walk.then(@links.key_at(step.link), node), step.to)

  longer = walk.then(@links.key_at(step.link), node)
  prove every marking: Marking<Node, Label> {
    if identical(marking.walk, longer) and marking.has(first_stage, 0) and @is_closed(marking) {
      marking.has(step.to, longer.size())
    }
  } by {
    shorter = Marking { ..marking, walk }
    unfold @is_closed(marking)
    unfold @is_closed(shorter)
    prove @is_closed(shorter)
    prove shorter.has(from, walk.size())
  }
}
