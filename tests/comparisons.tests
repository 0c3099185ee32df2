// Compares the package with the slow model, on generated and random queries.

import pathfit { Finding, LimitedSearch, Subgraph }
import random
import ./calls { Unanswered, answer, ask, neighbors_among, pattern_of, run, run_limited }
import ./generators { Turn, random_edge_limit, random_query, random_turn }
import ./model {
  Arrow, Call, EdgeLimit, Label, Node, Query, Question, Ranks, Shape, World, is_within, is_witness,
}

fn Query.check(self) {
  expect pattern_of(@shape).size() == @shape.size()
  @check_matches()
  @check_shortest_paths()

  matches = run(self)
  @check_subgraph(matches.subgraph(), [0, 1, 2, 3, 4])
  @check_subgraph(matches.subgraph_for([]), [])
  @check_subgraph(matches.subgraph_for([3]), [3])
  @check_subgraph(matches.subgraph_for([1, 0, 1, 9]), [0, 1])

  var prepared = copy matches
  prepared.prepare_subgraphs()
  for nodes in selections {
    expect prepared.subgraph_for(nodes) == matches.subgraph_for(nodes)
  }
}

const selections: List<List<Int>> = [[], [0], [1], [2], [3], [4], [1, 0, 1, 9], [4, 3, 2, 1, 0]]

fn Query.check_subgraph(
  self,
  subgraph: Subgraph<Int, Label>,
  wanted: [Int],
  most_edges: Int? = none,
) {
  (nodes, edges) = @subgraph(wanted, most_edges)
  expect Set.of(subgraph.nodes) == nodes and subgraph.nodes.size == nodes.size
  expect Set.of(subgraph.edges) == edges and subgraph.edges.size == edges.size
}

fn Query.check_shortest_paths(self) {
  start = @known.first() else return
  (pattern, expected) = (pattern_of(@shape), World.of_graph(@graph).fitting(@shape))
  for end in 0..5 {
    found =
      pattern.shortest_path(start, end, (n, label, way) => neighbors_among(@graph, n, label, way))
    expect found?.hops.size == expected.get((start, end))?.size
    path = found else continue
    expect path.start == start and path.end() == end and is_witness(path, @shape, @graph)
  }
}

fn Query.check_matches(self) {
  (expected, matches) = (@distances(), run(self))
  expect matches.nodes().sorted() == expected.keys().sorted()
  expect matches.nodes().map(node => expected[node]).is_sorted()
  expect matches.witnesses() == matches.nodes().filter_map(node => matches.witness(node))
  for node in 0..5 {
    expect matches.has(node) == expected.has(node)
    expect matches.distance(node) == expected.get(node)
    expect matches.witness(node)?.hops.size == expected.get(node)
    path = matches.witness(node) else continue
    (known, found) = @oriented(path.start, path.end())
    expect @is_known(known) and found == node
    expect is_witness(path, @shape, @graph)
  }
}

test "a generated query agrees with the model" (query: Query) { query.check() }

test "a query whose witnesses have 50 edges agrees with the model" {
  shape: Shape = :sequence(List.filled(50, :one_or_more(:one_or_more(:reverse(:back(:x))))))
  graph = [(2, 1), (2, 4), (0, 2), (4, 1), (4, 2), (3, 2), (3, 3), (4, 0)].map(
    ((source, target)) => Arrow { source, label: :x, target }
  )
  Query { shape, graph, known: [2], direction: :forward }.check()
}

test "queries with many matches agree with the model" {
  var rng = random.new(1), long_witnesses = 0
  for _ in 0..5000 {
    query = random_query(edit rng)
    query.check()
    long_witnesses += run(query).witnesses().count(path => path.hops.size >= 4)
  }

  // This guards against a generator that only makes easy queries.
  expect long_witnesses > 300
}

// Returns how many questions the call asks.
fn Query.check_questions(self, call: Call) -> Int {
  var asked = List<Question>(), asked_again = List<Question>()
  paths = ask(self, call, edit asked, none)
  expect Set.of(asked).size == asked.size

  // It asks just what the pattern leads to, except that `shortest_path` stops once it has a path.
  needed = @needed(call)
  expect needed.has_all(Set.of(asked))
  expect asked.size == needed.size or (call is :shortest_path and not paths.is_empty())

  // Ties are broken the same way each time.
  expect ask(self, call, edit asked_again, none) == paths and asked_again == asked

  // Whichever question fails, that's the call's failure, and nothing is asked after it.
  for at, failing in asked {
    var asked_before = List<Question>()
    expect ask(self, call, edit asked_before, at) fails Unanswered { question }
      and question == failing
    expect asked_before == asked[..=at]
  }

  asked.size
}

test "a generated query asks what it needs once, and passes on any failure" (
  query: Query,
  call: Call,
) {
  _ = query.check_questions(call)
}

test "queries with many questions ask what they need once, and pass on any failure" {
  call = each(Call.all)
  var rng = random.new(2), long_queries = 0
  for _ in 0..1000 {
    if random_query(edit rng).check_questions(call) >= 6 { long_queries += 1 }
  }

  // This guards against a generator that only makes easy queries.
  expect long_queries > 50
}

fn finding_of<T>(take found: T?) -> Finding<T> {
  if take found is some(value) { :found(value) } else { :no_match }
}

fn Query.check_edge_limit(self, most_edges: EdgeLimit) {
  var asked = List<Question>()
  search = run_limited(self, edit asked, most_edges)
  expect search.is_finished()
  expect Set.of(asked) == @needed(@call(), most_edges) and Set.of(asked).size == asked.size

  (expected, whole) = (@distances().filter((_, distance) => distance <= most_edges), run(self))
  expect search.nodes().sorted() == expected.keys().sorted()
  expect search.witnesses() == whole.witnesses().first_items(search.count())
  @check_subgraph(search.subgraph() else panic("it is finished"), [0, 1, 2, 3, 4], most_edges)
  for node in 0..5 {
    expect search.distance(node) == finding_of(expected.get(node))
    @check_subgraph(search.subgraph_for([node]) else panic("it is finished"), [node], most_edges)
  }

  var prepared = copy search
  prepared.prepare_subgraphs()
  for nodes in selections {
    expect prepared.subgraph_for(nodes) == search.subgraph_for(nodes)
  }
}

test "a generated query with a limit on edges agrees with the model" (
  query: Query,
  most_edges: EdgeLimit,
) {
  query.check_edge_limit(most_edges)
}

test "queries whose limit on edges cuts the subgraph agree with the model" {
  var rng = random.new(3), cut_queries = 0, asked = List<Question>()
  for _ in 0..2000 {
    (query, most_edges) = (random_query(edit rng), rng.below(7))
    query.check_edge_limit(most_edges)
    kept = run_limited(query, edit asked, most_edges).subgraph()?.edges.size else 0
    if 0 < kept < run(query).subgraph().edges.size { cut_queries += 1 }
  }

  // This guards against a generator that only makes easy queries.
  expect cut_queries > 100
}

const unlimited_turn = Turn { most_matches: none, most_questions: none, fails_after: none }

// Checks what one call asked, and takes out a question that failed, as it may be asked again.
fn Turn.check_questions(self, edit asked: List<Question>, before: Int, failed: Question?) {
  expect is_within(asked.size - before, @most_questions)
  if failed is not none { expect asked.pop() == failed }
}

// Checks what any search says, finished or not, against the one that was made in a single call.
fn check_so_far(search: LimitedSearch<Int, Label>, whole: LimitedSearch<Int, Label>) {
  (count, paths) = (search.count(), whole.witnesses())
  expect search.nodes() == whole.nodes()[..count] and search.witnesses() == paths[..count]
  for node in 0..5 {
    if search.is_finished() or search.nodes().has(node) {
      expect search.witness(node) == whole.witness(node)
      expect search.distance(node) == whole.distance(node)
    } else {
      expect search.witness(node) == :not_known_yet and search.distance(node) == :not_known_yet
    }
  }

  expect search.subgraph() == if search.is_finished() { whole.subgraph() } else { none }
  expect search.subgraph_for([3])
    == if search.is_finished() { whole.subgraph_for([3]) } else { none }
  expect (search.least_edges_to_come() is none) == search.is_finished()
  least = search.least_edges_to_come() else return
  expect paths[..count].all(path => path.hops.size <= least)
  expect paths[count..].all(path => path.hops.size >= least)
}

// Begins with the limits of `first`, takes each turn, and then finishes. Returns how many calls
// left the search unfinished.
fn Query.check_cuts(self, most_edges: EdgeLimit?, first: Turn, turns: [Turn]) -> Int {
  var asked_in_all = List<Question>(), asked = List<Question>(), stops = 0
  whole = run_limited(self, edit asked_in_all, most_edges)
  var search = run_limited(self, edit asked, most_edges, first.most_matches, first.most_questions)
  for at, turn in [first] + turns + [unlimited_turn] {
    (had, before) = if at == 0 { (0, 0) } else { (search.count(), asked.size) }
    was_finished = at > 0 and search.is_finished()
    fails_at = turn.fails_after.map(count => before + count)
    var failed: Question? = none
    if at > 0 {
      search.carry_on(
        (n, l, way) => answer(@graph, n, l, way, edit asked, fails_at),
        turn.most_matches,
        turn.most_questions,
      ) catch e {
        failed = e.question
      }
    }

    turn.check_questions(edit asked, before, failed)
    expect asked == asked_in_all.first_items(asked.size)
    expect is_within(search.count() - had, turn.most_matches)
    expect search.nodes(skip: had) == search.nodes()[had..]
    if at % 2 == 0 { search.prepare_subgraphs() }
    check_so_far(search, whole)
    if not search.is_finished() { stops += 1 }

    if was_finished {
      expect search.is_finished() and asked.size == before
    } else if search.count() - had == turn.most_matches {
      expect not search.is_finished()
      last = search.witnesses(skip: had).last()?.hops.size
      expect if last is none {
        asked.size == before
      } else {
        @needed(@call(), last).has_all(Set.of(asked))
      }
    } else if failed is not none {
      expect not search.is_finished()
    } else if not search.is_finished() {
      // It has used up its questions, and needs another.
      expect asked.size - before == turn.most_questions and asked.size < asked_in_all.size
    }
  }

  expect search.is_finished() and search.count() == whole.count() and asked == asked_in_all
  stops
}

fn Query.check_path_cuts(self, most_edges: EdgeLimit?, turns: [Turn]) {
  (pattern, start, end) = (pattern_of(@shape), @known.first() else 0, @known.last() else 1)
  var asked_with_no_limits = List<Question>(), asked = List<Question>()
  paths = ask(self, :shortest_path, edit asked_with_no_limits, none)
  best = paths.filter(path => is_within(path.hops.size, most_edges)).first()
  needed = @needed(:shortest_path, most_edges)
  asked_in_all = asked_with_no_limits.filter(question => needed.has(question))

  var search = pattern.limited_shortest_path(
    start,
    end,
    (n, l, way) => answer(@graph, n, l, way, edit asked, none),
    most_edges,
    most_questions: 0,
  )
  expect asked.is_empty()
  for turn in turns + [unlimited_turn] {
    before = asked.size
    fails_at = turn.fails_after.map(count => before + count)
    var failed: Question? = none
    search.carry_on(
      (n, l, way) => answer(@graph, n, l, way, edit asked, fails_at),
      turn.most_questions,
    ) catch e {
      failed = e.question
    }

    turn.check_questions(edit asked, before, failed)
    expect asked == asked_in_all.first_items(asked.size)
    expect search.is_finished() == (asked.size == asked_in_all.size)
    expect search.is_finished() or failed is not none or asked.size - before == turn.most_questions
    expect search.path() == if search.is_finished() { finding_of(best) } else { :not_known_yet }
    expect (search.least_edges_to_come() is none) == search.is_finished()
    if search.least_edges_to_come() is some(least) { expect is_within(least, best?.hops.size) }
  }
}

test "a generated search gives the same answer however it's cut up" (
  query: Query,
  most_edges: EdgeLimit?,
  first: Turn,
  turns: List<Turn>,
) {
  _ = query.check_cuts(most_edges, first, turns)
  query.check_path_cuts(most_edges, turns)
}

test "searches that stop many times give the same answer as one call" {
  var rng = random.new(4), long_searches = 0
  for _ in 0..2000 {
    (query, first) = (random_query(edit rng), random_turn(edit rng))
    most_edges = random_edge_limit(edit rng)
    turns = List.filled_by(rng.below(16), _ => random_turn(edit rng))
    if query.check_cuts(most_edges, first, turns) >= 6 { long_searches += 1 }
    query.check_path_cuts(most_edges, turns)
  }

  // This guards against a generator that only makes easy queries.
  expect long_searches > 200
}

// Compares a search in order with the same search in none. Returns whether their lists differ.
fn Query.check_order(self, ranks: Ranks, most_edges: EdgeLimit?) -> Bool {
  var asked = List<Question>(), asked_in_order = List<Question>()
  plain = run_limited(Query { ..self, ranks: none }, edit asked, most_edges)
  ordered = run_limited(Query { ..self, ranks }, edit asked_in_order, most_edges)
  (distances, nodes) = (@distances(), plain.nodes())

  // The sort is stable, so level nodes are expected as they are with no order.
  expect ordered.nodes() == nodes.sorted_by(node => (distances[node], ranks[node]))
  expect ordered.witnesses().map(finding_of) == ordered.nodes().map(node => plain.witness(node))
  for node in 0..5 { expect ordered.distance(node) == plain.distance(node) }
  expect ordered.subgraph() == plain.subgraph() and asked_in_order == asked
  ordered.nodes() != nodes
}

test "a generated order changes only how the matches are listed" (
  query: Query,
  ranks: Ranks,
  most_edges: EdgeLimit?,
) {
  _ = query.check_order(ranks, most_edges)
}

test "searches in order agree with the model, however they're cut up" {
  var rng = random.new(5), reordered = 0
  for _ in 0..2000 {
    ranks: Ranks = [rng.below(4), rng.below(4), rng.below(4), rng.below(4), rng.below(4)]
    query = Query { ..random_query(edit rng), ranks }
    most_edges = random_edge_limit(edit rng)
    if query.check_order(ranks, most_edges) { reordered += 1 }

    query.check()
    query.check_edge_limit(most_edges else 8)
    _ = query.check_questions(query.call())
    turns = List.filled_by(rng.below(16), _ => random_turn(edit rng))
    _ = query.check_cuts(most_edges, random_turn(edit rng), turns)
  }

  // This guards against a generator that only makes easy queries.
  expect reordered > 200
}

fn is_among_pairs(a: Int, b: Int, pairs: List<(Node, Node)>) -> Bool {
  pairs.any(pair => pair.0 == a and pair.1 == b)
}

test "even an order that isn't consistent loses no match, and lists them nearest first" (
  query: Query,
  pairs: List<(Node, Node)>,
) {
  expected = Query { ..query, direction: :forward }.distances()
  matches = pattern_of(query.shape).search_from(
    query.known.map(Int),
    (n, label, way) => neighbors_among(query.graph, n, label, way),
    order: is_among_pairs(_, _, pairs),
  )

  expect matches.nodes().sorted() == expected.keys().sorted()
  expect matches.nodes().map(node => expected[node]).is_sorted()
}
