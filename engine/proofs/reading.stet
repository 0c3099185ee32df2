// Reads a path against a pattern from left to right, one part or one repeat at a time, as the
// stages do. The lemmas say that this agrees with meaning.stet. Nothing here runs.

import ../../meaning { Walk }
import ../../pathfit { Direction, Pattern }

// With `:backward`, the pattern is read from its end to its start.
pub spec data Reading<Node: Key + Copy + Owned, Label: Key + Copy + Owned> {
  walk: Walk<Node, Label>,
  pattern: Pattern<Node, Label>,
  direction: Direction,
}

// Whether the whole pattern can be read between these two positions of the walk.
pub spec fn Reading.spans(self, from: Int, to: Int) -> Bool {
  claim if result { 0 <= from <= to <= @walk.size() }

  match @direction {
    :forward => @walk.fits_between(@pattern, from, to)
    :backward => @walk.reversed().fits_between(@pattern, @walk.size() - to, @walk.size() - from)
  }
}

// Whether the pattern is a sequence or a repeat, and so is read as a series of parts.
pub spec fn Reading.is_series(self) -> Bool {
  @pattern is :sequence(_) | :zero_or_more(_) | :one_or_more(_) | :repeat(_, _, _)
}

// The part of a series that comes next, when `count` have been read.
pub spec fn Reading.part(self, count: Int) -> Reading<Node, Label> {
  match @pattern {
    :sequence(parts) if 0 <= count < parts.size => {
      position = if @direction is :forward { count } else { parts.size - 1 - count }
      Reading { ..self, pattern: parts[position] }
    }
    :zero_or_more(body) | :one_or_more(body) | :repeat(body, _, _) => {
      Reading { ..self, pattern: body }
    }
    else => self
  }
}

pub spec fn Reading.may_stop_after(self, count: Int) -> Bool {
  match @pattern {
    :sequence(parts) => count == parts.size
    :zero_or_more(_) => count >= 0
    :one_or_more(_) => count >= 1
    :repeat(_, least, none) => count >= least
    :repeat(_, least, some(most)) => least <= count <= most
    else => false
  }
}

// Whether the first `count` parts of a series can be read between these two positions.
pub spec fn Reading.has_read(self, count: Int, from: Int, to: Int) -> Bool {
  claim if result { 0 <= from <= to <= @walk.size() }

  if count <= 0 { return from == to and 0 <= to <= @walk.size() }
  any cut in from..=to {
    @has_read(count - 1, from, cut) and @part(count - 1).spans(cut, to)
  }
}

// A series can be read just when enough of its parts can.
pub proof fn Reading.stops_in_time(self, count: Int, from: Int, to: Int) {
  require @may_stop_after(count) and @has_read(count, from, to)
  claim @spans(from, to)

  @agrees_with_meaning(count, from, to)
  size = @walk.size()
  (walk, start, end) = if @direction is :forward {
    (@walk, from, to)
  } else {
    (@walk.reversed(), size - to, size - from)
  }

  if @pattern is :zero_or_more(body) { walk.any_count_will_do(body, 0, count, start, end) }
  if @pattern is :one_or_more(body) { walk.any_count_will_do(body, 1, count, start, end) }
  if @pattern is :repeat(body, least, none) {
    walk.any_count_will_do(body, least, count, start, end)
  }
}

// Some number of parts, however large. `any count: Int` would cover only 64 bits, and a loop can go
// around any number of times, but an Int in a `spec data` has no limit.
pub spec data Count { parts: Int }

pub proof fn Reading.has_a_count(self, from: Int, to: Int) {
  require @is_series() and @spans(from, to)
  claim @is_read_in_parts(from, to)

  last = match @pattern {
    :sequence(parts) => parts.size
    :repeat(_, _, some(most)) => most
    :repeat(_, least, none) => least + to - from
    else => 1 + to - from
  }

  // meaning.stet has a count in this range. Without these steps, some importers' proofs miss it.
  prove any count in 0..=last { @may_stop_after(count) and @fits_first(count, from, to) } by {
    // Each kind of series has its own rule there.
    cases @pattern
  }

  prove every count in 0..=last {
    if @may_stop_after(count) and @fits_first(count, from, to) { @is_read_in_parts(from, to) }
  } by {
    @agrees_with_meaning(count, from, to)

    // This names the Count, so that the prover needn't guess it.
    @count_will_do(Count { parts: count }, from, to)
  }
}

pub spec fn Reading.is_read_in_parts(self, from: Int, to: Int) -> Bool {
  any count: Count {
    @may_stop_after(count.parts) and @has_read(count.parts, from, to)
  }
}

proof fn Reading.count_will_do(self, count: Count, from: Int, to: Int) {
  require @may_stop_after(count.parts) and @has_read(count.parts, from, to)
  claim @is_read_in_parts(from, to)
}

// What `has_read` stands for, in the words of meaning.stet.
spec fn Reading.fits_first(self, count: Int, from: Int, to: Int) -> Bool {
  (start, end) = (@walk.size() - to, @walk.size() - from)
  match (@pattern, @direction) {
    (:sequence(parts), :forward) => @walk.fits_in_turn(parts, 0, count, from, to)
    (:sequence(parts), :backward) => {
      @walk.reversed().fits_in_turn(parts, parts.size - count, parts.size, start, end)
    }
    (_, :forward) => @walk.fits_times(@part(0).pattern, count, from, to)
    (_, :backward) => @walk.reversed().fits_times(@part(0).pattern, count, start, end)
  }
}

proof fn Reading.agrees_with_meaning(self, count: Int, from: Int, to: Int) {
  require @is_series() and count >= 0 and 0 <= from <= to <= @walk.size()
  require if @pattern is :sequence(parts) { count <= parts.size }
  decreases count
  claim @has_read(count, from, to) == @fits_first(count, from, to)

  if count > 0 {
    prove every cut in from..=to {
      @has_read(count - 1, from, cut) == @fits_first(count - 1, from, cut)
    } by {
      @agrees_with_meaning(count - 1, from, cut)
    }

    if @direction is :backward {
      (start, end) = (@walk.size() - to, @walk.size() - from)
      if @pattern is :sequence(parts) {
        @walk.reversed().first_part_splits_off(parts, parts.size - count, parts.size, start, end)
      } else {
        @walk.reversed().first_time_splits_off(@part(0).pattern, count - 1, start, end)
      }
    }
  }
}
