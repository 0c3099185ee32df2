// Makes the package's real calls for one of the model's queries.

import pathfit { Direction, LimitedSearch, Matches, Order, Pattern, Witness }
import ./model { Arrow, Call, Count, EdgeLimit, Label, Query, Question, Ranks, Shape }

fn differs(node: Int, other: Int, _ballast: [Int]) -> Bool { node != other }

// Each test carries a copy of the ballast, which has no say in its answers.
pub fn pattern_of(shape: Shape, ballast: [Int] = []) -> Pattern<Int, Label> {
  match shape {
    :step(label) => :step(label)
    :back(label) => :back(label)
    :is_not(node) => :test(differs(_, node, ballast))
    :sequence(parts) => :sequence(parts.map(part => pattern_of(part, ballast)))
    :choice(options) => :choice(options.map(option => pattern_of(option, ballast)))
    :reverse(body) => :reverse(pattern_of(body, ballast))
    :optional(body) => :optional(pattern_of(body, ballast))
    :zero_or_more(body) => :zero_or_more(pattern_of(body, ballast))
    :one_or_more(body) => :one_or_more(pattern_of(body, ballast))
    :repeat(body, least, most) => :repeat(pattern_of(body, ballast), least, most)
  }
}

pub fn neighbors_among(graph: [Arrow], node: Int, label: Label, direction: Direction) -> List<Int> {
  graph.filter_map(arrow => match direction {
    :forward if arrow.label == label and arrow.source == node => Int(arrow.target)
    :backward if arrow.label == label and arrow.target == node => Int(arrow.source)
    else => none
  })
}

fn by_rank(a: Int, b: Int, ranks: Ranks) -> Bool { ranks[a] < ranks[b] }

fn order_of(query: Query) -> Order<Int>? { by_rank(_, _, try query.ranks) }

pub fn run(query: Query) -> Matches<Int, Label> {
  (pattern, known) = (pattern_of(query.shape), query.known.map(Int))
  match query.direction {
    :forward => pattern.search_from(
      known,
      (n, label, way) => neighbors_among(query.graph, n, label, way),
      order_of(query),
    )
    :backward => pattern.search_to(
      known,
      (n, label, way) => neighbors_among(query.graph, n, label, way),
      order_of(query),
    )
  }
}

pub data Unanswered { question: Question }

// Makes one of the three calls, and lists its questions in `asked`. The neighbor function fails on
// the question at position `fails_at`, and would answer if it were asked again.
pub fn ask(
  query: Query,
  call: Call,
  edit asked: List<Question>,
  fails_at: Int?,
) -> List<Witness<Int, Label>> {
  (pattern, known) = (pattern_of(query.shape), query.known.map(Int))
  match call {
    :search_from => {
      pattern
        .search_from(
          known,
          (n, l, way) => answer(query.graph, n, l, way, edit asked, fails_at),
          order_of(query),
        )
        .witnesses()
    }
    :search_to => {
      pattern
        .search_to(
          known,
          (n, l, way) => answer(query.graph, n, l, way, edit asked, fails_at),
          order_of(query),
        )
        .witnesses()
    }
    :shortest_path => {
      (start, end) = (known.first() else 0, known.last() else 1)
      found = pattern.shortest_path(
        start,
        end,
        (n, l, way) => answer(query.graph, n, l, way, edit asked, fails_at),
      )
      if found is some(path) { [path] } else { [] }
    }
  }
}

pub fn answer(
  graph: [Arrow],
  node: Int,
  label: Label,
  direction: Direction,
  edit asked: List<Question>,
  fails_at: Int?,
) -> List<Int> {
  question = Question { node, label, direction }
  asked.push(question)
  if fails_at == asked.size - 1 { fail Unanswered { question } }
  neighbors_among(graph, node, label, direction)
}

// Begins a search, and lists its questions in `asked`.
pub fn run_limited(
  query: Query,
  edit asked: List<Question>,
  most_edges: EdgeLimit?,
  most_matches: Count? = none,
  most_questions: Count? = none,
) -> LimitedSearch<Int, Label> {
  (pattern, known) = (pattern_of(query.shape), query.known.map(Int))
  match query.direction {
    :forward => pattern.limited_search_from(
      known,
      (n, l, way) => answer(query.graph, n, l, way, edit asked, none),
      most_edges,
      most_matches,
      most_questions,
      order_of(query),
    )
    :backward => pattern.limited_search_to(
      known,
      (n, l, way) => answer(query.graph, n, l, way, edit asked, none),
      most_edges,
      most_matches,
      most_questions,
      order_of(query),
    )
  }
}
