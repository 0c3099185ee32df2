// Turns a pattern into numbered stages and the moves between them. A path fits the pattern exactly
// when some series of moves along it leads from `first_stage` to `last_stage`. proofs/marking.stet
// says that precisely, and proofs/layouts.stet proves it.

part outline, proofs/marking, proofs/layouts

import ../meaning { Walk, is_too_large, size_of }
import ../pathfit { Direction, Pattern, PatternTooLarge }
import ./proofs/reading { Count, Reading }

pub const first_stage: u32 = 0
pub const last_stage: u32 = 1

// A kind of edge to follow, and which way.
pub data Link<Label> { label: Label, direction: Direction }

// A move that follows one edge. `link` is a position in the automaton's `links`.
pub data Step { link: u32, to: u32 }

// A move that stays at its node, if the node passes the test. `test` is a position in the
// automaton's `tests`.
pub data Skip { test: u32?, to: u32 }

pub data Stage { steps: List<Step> = [], skips: List<Skip> = [] }

pub type Automaton<Node: Key + Copy + Owned, Label: Key + Copy + Owned> {
  pub readonly stages: List<Stage>,
  pub readonly links: Set<Link<Label>>,
  // Skips share these by position and not in a Frozen, which a caller's constant couldn't hold.
  pub readonly tests: List<Test<Node>>,
}
  claim @stages.size > last_stage
  claim every stage in @stages {
    (every skip in stage.skips {
      skip.to < @stages.size and if skip.test is some(test) { test < @tests.size }
    }) and every step in stage.steps { step.to < @stages.size and step.link < @links.size }
  }

// A part of the pattern that has yet to be laid between two stages.
//
// A piece never adds a move into `from` or out of `to`. That's what lets several pieces share a
// stage without running into each other, and why each loop gets stages of its own.
type Piece<Node: Owned, Label: Owned> {
  pattern: read Pattern<Node, Label>,
  // The pattern's number in the outline, which is the same for all of its copies.
  part: u32,
  direction: Direction,
  from: u32,
  to: u32,
}

// With `:backward`, the automaton reads a path from its end to its start.
pub fn Automaton.new(pattern: Pattern<Node, Label>, direction: Direction) -> Automaton<Node, Label>
    fails PatternTooLarge {
  claim fails == is_too_large(pattern)
  claim if succeeds { result.reads(pattern, direction) }
  claim terminates
  claim if succeeds { result.stages.size <= 2 * size_of(pattern) + 1 }
  claim never panics

  // Running out of memory breaks no claim, so this says that a large pattern is never begun.
  claim before Automaton.lay(_) { not is_too_large(pattern) }

  if pattern.size() is none { fail PatternTooLarge {} }

  (outline, tests) = outline_of(pattern)
  var automaton = Automaton<Node, Label> { stages: [Stage {}, Stage {}], links: Set(), tests }

  // A queue in place of recursion lets a pattern be nested to any depth.
  var pending = Deque<Piece<Node, Label>>()
  pending.push_back(Piece { pattern, part: 0, direction, from: first_stage, to: last_stage })
  proof automaton.begins_right(pending.items()[0])
  while pending.pop_front() is some(piece) {
    decreases work_in(pending.items())
    invariant automaton.has_ends_of(pending.items())
    invariant is_outline(outline, automaton.tests) and are_parts_of(outline, pending.items())
    invariant automaton.stages.size + 2 * work_in(pending.items()) - pending.size
      <= 2 * size_of(pattern) + 1

    // If each pending piece is taken as one move, the automaton already reads the pattern.
    invariant automaton.reads_with(pending.items(), pattern, direction)

    spec earlier = automaton
    spec rest = pending.items()
    pieces = automaton.lay(piece, outline)
    for done, inner in pieces {
      invariant identical(pending.items(), rest + pieces[..done])

      pending.push_back(inner)
    }

    proof automaton.reads_on(earlier, piece, rest, pieces, pattern, direction)
  }

  automaton
}

// This is apart from the search so that the search's proofs needn't look inside a caller's test.
pub fn Automaton.can_take(self, skip: Skip, node: Node) -> Bool {
  claim result == passes(@tests, skip, node)

  if skip.test is some(test) { @tests[test](node) } else { true }
}

// Adds a piece's own stages and moves, and returns the pieces inside it, which are still to be
// laid.
fn Automaton.lay(
  edit self,
  piece: Piece<Node, Label>,
  outline: [Part<Node, Label>],
) -> List<Piece<Node, Label>> {
  from piece
  spec base = old @stages.size

  require piece.from < @stages.size and piece.to < @stages.size
  proved require @stages.size + size_of(piece.pattern) < 1 << 32
  proved require is_outline(outline, @tests) and has_part(outline, piece.part, piece.pattern)
  claim never panics
  claim identical(@tests, old @tests) and are_parts_of(outline, result)
  claim @stages.size >= base and @has_ends_of(result)
  claim @lays_out(old self, piece, result)
  claim work_in(result) < size_of(piece.pattern)
  claim @stages.size <= base + result.size + 1

  Piece { pattern, part: _, direction, from, to } = piece
  first_inner = outline[piece.part].first_inner
  var inner = List<Piece<Node, Label>>()
  match pattern {
    :step(label) => @add_step(from, Link { label, direction }, to)
    :back(label) => @add_step(from, Link { label, direction: direction.opposite() }, to)
    :test(_) => @add_test(from, outline[piece.part].test, to)
    :sequence(parts) => {
      if parts.is_empty() { @add_skip(from, to) }
      var at = from
      spec begun = self
      for index in 0..parts.size {
        invariant @stages.size == base + min(index, max(parts.size - 1, 0))
        invariant if index < parts.size { at == stage_in_line(from, base, index) }
        invariant if direction is :forward { work_in(inner) == pieces_in(parts[..index]) }
        invariant if direction is :backward {
          work_in(inner) + pieces_in(parts[..parts.size - index]) == pieces_in(parts)
        }

        invariant inner.size == index and every i, each in inner {
          identical(each.pattern, parts[if direction is :forward { i } else { parts.size - 1 - i }])
            and has_part(outline, each.part, each.pattern)
            and each.direction == direction
            and each.from == stage_in_line(from, base, i)
            and each.to == if i == parts.size - 1 { Int(to) } else { base + i }
        }

        invariant every marking: Marking<Node, Label> {
          @is_closed(marking) == begun.is_closed(marking)
        }

        position = if direction is :forward { index } else { parts.size - 1 - index }
        next = if index == parts.size - 1 { to } else { @add_stage() }
        inner.push(Piece {
          pattern: parts[position],
          part: first_inner + u32(position),
          direction,
          from: at,
          to: next,
        })

        at = next
      }
    }
    :choice(options) => {
      for index, option in options {
        inner.push(Piece { ..piece, pattern: option, part: first_inner + u32(index) })
      }
    }
    :reverse(body) => inner.push(Piece {
      pattern: body,
      part: first_inner,
      direction: direction.opposite(),
      from,
      to,
    })
    :optional(body) => {
      @add_skip(from, to)
      inner.push(Piece { ..piece, pattern: body, part: first_inner })
    }
    :zero_or_more(body) => {
      hub = @add_stage()
      @add_skip(from, hub)
      @add_skip(hub, to)
      inner.push(Piece { pattern: body, part: first_inner, direction, from: hub, to: hub })
    }
    :one_or_more(body) =>
      return @lay_at_least(Piece { ..piece, pattern: body, part: first_inner }, 1)
    :repeat(body, least, none) =>
      return @lay_at_least(Piece { ..piece, pattern: body, part: first_inner }, least)
    // This fits nothing, and copies of the body would only send the search down a dead end.
    :repeat(_, least, some(most)) if least > most => {}
    :repeat(body, least, some(most)) => {
      return @lay_between(Piece { ..piece, pattern: body, part: first_inner }, least, most)
    }
  }

  inner
}

// The last copy that's required is also the one that loops. If the loop had a copy of its own, each
// level of nested loops would double the automaton.
fn Automaton.lay_at_least(
  edit self,
  body: Piece<Node, Label>,
  least: Size,
) -> List<Piece<Node, Label>> {
  from body
  spec base = old @stages.size

  require body.from < @stages.size and body.to < @stages.size
  claim @stages.size >= base and @has_ends_of(result)
  claim every piece in result {
    piece.part == body.part and identical(piece.pattern, body.pattern)
  }

  claim work_in(result) == max(least, 1) * size_of(body.pattern)
  claim @stages.size == base + result.size + 1
  claim every marking: Marking<Node, Label> {
    (@is_closed(marking) and marking.carries_all(result))
      == ((old self).is_closed(marking) and marking.obeys_at_least(body, base, least))
  }

  if least == 0 { @add_skip(body.from, body.to) }
  spec begun = self
  var copies = List<Piece<Node, Label>>(), at = body.from
  for count in 1..least {
    invariant copies.size == count - 1 and is_line(copies, body, base)
    invariant @stages.size == base + copies.size
      and at == stage_in_line(body.from, base, copies.size)
    invariant every marking: Marking<Node, Label> {
      @is_closed(marking) == begun.is_closed(marking)
    }

    next = @add_stage()
    copies.push(Piece { ..body, from: at, to: next })
    at = next
  }

  (before, after) = (@add_stage(), @add_stage())
  @add_skip(at, before)
  @add_skip(after, before)
  @add_skip(after, body.to)
  copies.push(Piece { ..body, from: before, to: after })
  copies
}

fn Automaton.lay_between(
  edit self,
  body: Piece<Node, Label>,
  least: Size,
  most: Size,
) -> List<Piece<Node, Label>> {
  from body
  spec base = old @stages.size

  require body.from < @stages.size and body.to < @stages.size
  claim @stages.size >= base and @has_ends_of(result)
  claim every piece in result {
    piece.part == body.part and identical(piece.pattern, body.pattern)
  }

  claim work_in(result) == most * size_of(body.pattern)
  claim @stages.size == base + result.size
  claim every marking: Marking<Node, Label> {
    (@is_closed(marking) and marking.carries_all(result))
      == ((old self).is_closed(marking) and marking.obeys_between(body, base, least, most))
  }

  if least == 0 { @add_skip(body.from, body.to) }
  spec begun = self
  var copies = List<Piece<Node, Label>>(), at = body.from
  for count in 1..most + 1 {
    invariant copies.size == count - 1 and is_line(copies, body, base)
    invariant @stages.size == base + copies.size
      and at == stage_in_line(body.from, base, copies.size)
    invariant every marking: Marking<Node, Label> {
      @is_closed(marking)
        == (begun.is_closed(marking)
          and marking.all_flow(base + max(least, 1) - 1, @stages.size, body.to))
    }

    next = @add_stage()
    copies.push(Piece { ..body, from: at, to: next })
    if count >= least { @add_skip(next, body.to) }
    at = next
  }

  copies
}

fn Automaton.add_stage(edit self) -> u32 {
  claim result == old @stages.size and @stages.size == old @stages.size + 1
  claim every marking: Marking<Node, Label> { @is_closed(marking) == (old self).is_closed(marking) }

  stage = u32(@stages.size)
  @stages.push(Stage {})
  stage
}

fn Automaton.add_skip(edit self, from: u32, to: u32) {
  require from < @stages.size and to < @stages.size
  claim @stages.size == old @stages.size
  claim every marking: Marking<Node, Label> {
    @is_closed(marking) == ((old self).is_closed(marking) and marking.flows(from, to))
  }

  @stages[from].skips.push(Skip { test: none, to })
}

fn Automaton.add_test(edit self, from: u32, test: u32, to: u32) {
  require from < @stages.size and to < @stages.size and test < @tests.size
  claim @stages.size == old @stages.size
  claim every marking: Marking<Node, Label> {
    @is_closed(marking)
      == ((old self).is_closed(marking) and marking.follows_skip(@tests, from, Skip { test, to }))
  }

  @stages[from].skips.push(Skip { test, to })
}

fn Automaton.add_step(edit self, from: u32, link: Link<Label>, to: u32) {
  require from < @stages.size and to < @stages.size
  claim @stages.size == old @stages.size
  claim every marking: Marking<Node, Label> {
    @is_closed(marking) == ((old self).is_closed(marking) and marking.follows_link(from, link, to))
  }

  @links.add(link)
  position = @links.position(link) else panic("the link was just added")
  @stages[from].steps.push(Step { link: u32(position), to })
}
