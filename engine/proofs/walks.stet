// Helpers for proofs about paths, and lemmas about reversals, sequences and repeats.

part of meaning

// The path with one more edge.
pub spec fn Walk.then(self, link: Link<Label>, node: Node) -> Walk<Node, Label> {
  Walk { nodes: @nodes + [node], links: @links + [link] }
}

pub spec fn Walk.is_prefix_of(self, longer: Walk<Node, Label>) -> Bool {
  @nodes.is_prefix_of(longer.nodes) and @links.is_prefix_of(longer.links)
}

pub proof fn Walk.reverses_back(self) { claim identical(@reversed().reversed(), self) }

pub proof fn Walk.reverses_in(self, edges: [Edge<Node, Label>]) {
  claim @reversed().is_in(edges) == @is_in(edges)
}

pub proof fn Walk.reverses_parts(self) {
  claim every node: Node { @reversed().nodes.has(node) == @nodes.has(node) }
  claim every edge: Edge<Node, Label> { @reversed().has_edge(edge) == @has_edge(edge) }
}

// The limit on the count in `fits_repeated` leaves no path out.
pub proof fn Walk.any_count_will_do(
  self,
  body: Pattern<Node, Label>,
  least: Int,
  count: Int,
  from: Int,
  to: Int,
) {
  require 0 <= least <= count and from <= to and @fits_times(body, count, from, to)
  decreases count
  claim @fits_repeated(body, least, none, from, to)

  if count > least + to - from {
    @one_time_is_empty(body, count, from, to)
    @any_count_will_do(body, least, count - 1, from, to)
  }
}

proof fn Walk.one_time_is_empty(self, body: Pattern<Node, Label>, count: Int, from: Int, to: Int) {
  require 0 <= to - from < count and @fits_times(body, count, from, to)
  decreases count
  claim @fits_times(body, count - 1, from, to)

  prove every cut in from..to {
    if @fits_times(body, count - 1, from, cut) { @fits_times(body, count - 2, from, cut) }
  } by {
    @one_time_is_empty(body, count - 1, from, cut)
  }
}

pub proof fn Walk.first_time_splits_off(
  self,
  body: Pattern<Node, Label>,
  count: Int,
  from: Int,
  to: Int,
) {
  require count >= 0
  decreases count
  claim @fits_times(body, count + 1, from, to) == any cut in from..=to {
    @fits_between(body, from, cut) and @fits_times(body, count, cut, to)
  }

  if count > 0 {
    prove every end in from..=to {
      @fits_times(body, count, from, end) == any cut in from..=end {
        @fits_between(body, from, cut) and @fits_times(body, count - 1, cut, end)
      }
    } by {
      @first_time_splits_off(body, count - 1, from, end)
    }
  }
}

pub proof fn Walk.first_part_splits_off(
  self,
  parts: [Pattern<Node, Label>],
  first: Int,
  end: Int,
  from: Int,
  to: Int,
) {
  require 0 <= first < end <= parts.size
  decreases end
  claim @fits_in_turn(parts, first, end, from, to) == any cut in from..=to {
    @fits_between(parts[first], from, cut) and @fits_in_turn(parts, first + 1, end, cut, to)
  }

  if first < end - 1 {
    prove every stop in from..=to {
      @fits_in_turn(parts, first, end - 1, from, stop) == any cut in from..=stop {
        @fits_between(parts[first], from, cut)
          and @fits_in_turn(parts, first + 1, end - 1, cut, stop)
      }
    } by {
      @first_part_splits_off(parts, first, end - 1, from, stop)
    }
  }
}
