// A generic function is proved only for the types and functions that it's given. This gives the
// queries any graph, any test on nodes and any order, where the nodes and labels are numbers.

import ./engine/automaton { Link }
import ./engine/search
import ./subgraphs/sweep { too_large_for_a_subgraph }
import ./meaning { Query, is_allowed, is_too_large, lists_neighbors }
import ./pathfit {
  Direction, Edge, Limit, LimitedSearch, Matches, Order, PathSearch, Pattern, PatternTooLarge,
  Witness,
}

// A question that isn't listed makes the neighbor function fail.
pub type Graph = Map<(Int, Int, Direction), List<Int>>

pub data Unlisted { question: (Int, Int, Direction) }

fn neighbors_in(graph: Graph, node: Int, label: Int, direction: Direction) -> List<Int> {
  graph.get((node, label, direction)) else fail Unlisted { question: (node, label, direction) }
}

fn is_among(node: Int, nodes: [Int]) -> Bool { nodes.has(node) }

pub fn any_test(nodes: List<Int>) -> Pattern<Int, Int> { :test(is_among(_, nodes)) }

// The nodes that aren't listed are level with those of rank 0.
fn by_rank(a: Int, b: Int, ranks: Map<Int, Int>) -> Bool {
  (ranks.get(a) else 0) < (ranks.get(b) else 0)
}

pub fn any_order(ranks: Map<Int, Int>) -> Order<Int> {
  // The claim below asks for an order that's consistent, and any of these is.
  claim is_consistent(result)

  by_rank(_, _, ranks)
}

// No two nodes each come before the other, and if one comes before another, any node comes after
// the first or before the second.
spec fn is_consistent(before: Order<Int>) -> Bool {
  every a: Int {
    every b: Int {
      not before(a, b) or (not before(b, a) and every c: Int { before(a, c) or before(c, b) })
    }
  }
}

// The matches at one distance are sorted in the search's order, and any that are level stay in the
// order that they were visited.
pub fn sorted_layer(so_far: search.Search<Int, Int>) -> List<u32> {
  claim if so_far.order is some(before) and is_consistent(before) {
    every later in 0..result.size {
      every earlier in 0..later {
        (first, second) = (so_far.node_at(result[earlier]), so_far.node_at(result[later]))
        not before(second, first) and (before(first, second) or result[earlier] < result[later])
      }
    }
  }

  so_far.sorted_layer()
}

pub type Call =
  | search_from(List<Int>, Order<Int>?)
  | search_to(List<Int>, Order<Int>?)
  | shortest_path(Int, Int)

pub fn query(pattern: Pattern<Int, Int>, call: Call, graph: Graph) {
  claim never panics

  // A pattern above the limit is refused before any of it is written out, or anything is asked.
  claim if is_too_large(pattern) {
    fails PatternTooLarge(_) and automaton.Automaton.lay never called
  }

  claim before neighbors_in(_, _, _, _) { not is_too_large(pattern) }
  claim before search.Search.carry_on(_) { not is_too_large(pattern) }

  // Any other query fails just when the neighbor function does, with that same failure, and then
  // asks nothing more.
  claim if not is_too_large(pattern) { fails == (neighbors_in failed _) }
  claim every neighbors_in failed given { fails Unlisted(own) and own == given }
  claim before neighbors_in(_, _, _, _) { neighbors_in never failed }

  // The search's claims count calls of `call_neighbors`, so this ties them to the real calls.
  claim neighbors_in.calls.size == search.call_neighbors.calls.size

  match call {
    :search_from(starts, order) => {
      _ = pattern.search_from(
        starts,
        (node, label, way) => neighbors_in(graph, node, label, way),
        order,
      )
    }
    :search_to(ends, order) => {
      _ = pattern.search_to(
        ends,
        (node, label, way) => neighbors_in(graph, node, label, way),
        order,
      )
    }
    :shortest_path(start, end) => {
      _ = pattern.shortest_path(
        start,
        end,
        (node, label, way) => neighbors_in(graph, node, label, way),
      )
    }
  }
}

pub data Limits { edges: Limit?, matches: Limit?, questions: Limit? }

// Limits change nothing about when a query fails, so reaching one isn't a failure.
pub fn limited_query(pattern: Pattern<Int, Int>, call: Call, graph: Graph, most: Limits) {
  claim never panics

  claim if is_too_large(pattern) {
    fails PatternTooLarge(_) and automaton.Automaton.lay never called
  }

  claim before neighbors_in(_, _, _, _) { not is_too_large(pattern) }
  claim before search.Search.carry_on(_) { not is_too_large(pattern) }

  claim if not is_too_large(pattern) { fails == (neighbors_in failed _) }
  claim every neighbors_in failed given { fails Unlisted(own) and own == given }
  claim before neighbors_in(_, _, _, _) { neighbors_in never failed }

  claim neighbors_in.calls.size == search.call_neighbors.calls.size
  claim is_allowed(search.call_neighbors.calls.size, most.questions)

  match call {
    :search_from(starts, order) => {
      _ = pattern.limited_search_from(
        starts,
        (node, label, way) => neighbors_in(graph, node, label, way),
        most.edges,
        most.matches,
        most.questions,
        order,
      )
    }
    :search_to(ends, order) => {
      _ = pattern.limited_search_to(
        ends,
        (node, label, way) => neighbors_in(graph, node, label, way),
        most.edges,
        most.matches,
        most.questions,
        order,
      )
    }
    :shortest_path(start, end) => limited_path(pattern, start, end, graph, most)
  }
}

// This is apart from `limited_query` only to keep the proof of its claim short.
fn limited_path(pattern: Pattern<Int, Int>, start: Int, end: Int, graph: Graph, most: Limits) {
  claim neighbors_in.calls.size == search.call_neighbors.calls.size

  _ = pattern.limited_shortest_path(
    start,
    end,
    (node, label, way) => neighbors_in(graph, node, label, way),
    most.edges,
    most.questions,
  )
}

pub type Begun = matches(LimitedSearch<Int, Int>) | path(PathSearch<Int, Int>)

// The same goes for carrying on any search, whatever has happened to it before.
pub fn carry_on(edit begun: Begun, graph: Graph, most_matches: Limit?, most_questions: Limit?) {
  claim never panics

  claim fails == (neighbors_in failed _)
  claim every neighbors_in failed given { fails Unlisted(own) and own == given }
  claim before neighbors_in(_, _, _, _) { neighbors_in never failed }

  claim neighbors_in.calls.size == search.call_neighbors.calls.size
  claim is_allowed(search.call_neighbors.calls.size, most_questions)

  match edit begun {
    :matches(so_far) => so_far.carry_on(
      (node, label, way) => neighbors_in(graph, node, label, way),
      most_matches,
      most_questions,
    )
    :path(so_far) =>
      so_far.carry_on((node, label, way) => neighbors_in(graph, node, label, way), most_questions)
  }
}

// Reading the matches always ends, and panics only at the subgraph's limit on size.
pub fn read_all(matches: Matches<Int, Int>, node: Int, nodes: [Int]) {
  claim terminates
  claim never panics except [too_large_for_a_subgraph]

  _ = (matches.nodes(), matches.has(node), matches.distance(node))
  _ = (matches.witness(node), matches.witnesses())
  _ = (matches.subgraph(), matches.subgraph_for(nodes))
}

pub fn read_so_far(begun: Begun, node: Int, nodes: [Int], skip: Size) {
  claim terminates
  claim never panics except [too_large_for_a_subgraph]

  match begun {
    :matches(so_far) => {
      _ = (so_far.is_finished(), so_far.count(), so_far.least_edges_to_come())
      _ = (so_far.nodes(skip), so_far.witnesses(skip), so_far.distance(node), so_far.witness(node))
      _ = (so_far.subgraph(), so_far.subgraph_for(nodes))
    }
    :path(so_far) => _ = (so_far.is_finished(), so_far.path(), so_far.least_edges_to_come())
  }
}

// Preparing subgraphs ends too, and leaves the same search for the same query.
pub fn prepare(edit matches: Matches<Int, Int>, edit so_far: LimitedSearch<Int, Int>) {
  claim terminates
  claim never panics
  claim every asked: Query<Int, Int> {
    matches.answers(asked) == (old matches).answers(asked)
      and so_far.is_about(asked) == (old so_far).is_about(asked)
  }

  matches.prepare_subgraphs()
  so_far.prepare_subgraphs()
}

// The queries' claims ask for a neighbor function that describes a graph. This one does, for any
// list of edges, so the claims below it hold with no such condition.
fn neighbors_among(
  edges: [Edge<Int, Int>],
  node: Int,
  label: Int,
  direction: Direction,
) -> List<Int> {
  claim lists_neighbors(result, node, Link { label, direction }, edges)

  edges.filter_map(edge => match direction {
    :forward if edge.label == label and edge.source == node => edge.target
    :backward if edge.label == label and edge.target == node => edge.source
    else => none
  })
}

pub fn search_among(
  pattern: Pattern<Int, Int>,
  edges: [Edge<Int, Int>],
  known: [Int],
  direction: Direction,
  order: Order<Int>?,
) -> Matches<Int, Int> {
  claim if succeeds {
    result.answers(Query { pattern, edges, known, direction }) and result.has_order(order)
  }

  claim fails == is_too_large(pattern)

  match direction {
    :forward => pattern.search_from(
      known,
      (node, label, way) => neighbors_among(edges, node, label, way),
      order,
    )
    :backward => pattern.search_to(
      known,
      (node, label, way) => neighbors_among(edges, node, label, way),
      order,
    )
  }
}

pub fn witness_among(
  pattern: Pattern<Int, Int>,
  edges: [Edge<Int, Int>],
  known: [Int],
  direction: Direction,
  order: Order<Int>?,
  node: Int,
) -> Witness<Int, Int>? {
  claim if succeeds {
    Query { pattern, edges, known, direction }.has_best(result, node)
  }

  claim fails == is_too_large(pattern)

  search_among(pattern, edges, known, direction, order).witness(node)
}

// However a search is cut up, it stays a search for the same query, and a last call finishes it.
pub fn search_in_turns(
  pattern: Pattern<Int, Int>,
  edges: List<Edge<Int, Int>>,
  starts: [Int],
  most: Limits,
  order: Order<Int>?,
  turns: [(Limit?, Limit?)],
) -> LimitedSearch<Int, Int> {
  spec asked = Query { pattern, edges, known: starts, direction: :forward, most_edges: most.edges }

  claim if succeeds { result.is_about(asked) and result.is_finished() }
  claim fails == is_too_large(pattern)

  var so_far = pattern.limited_search_from(
    starts,
    (node, label, way) => neighbors_among(edges, node, label, way),
    most.edges,
    most.matches,
    most.questions,
    order,
  )
  for (most_matches, most_questions) in turns {
    invariant so_far.is_about(asked)

    so_far.carry_on(
      (node, label, way) => neighbors_among(edges, node, label, way),
      most_matches,
      most_questions,
    )
  }

  so_far.carry_on((node, label, way) => neighbors_among(edges, node, label, way))
  so_far
}
