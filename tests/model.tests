// Compares the package with a slow model that's written from the spec's words. The model works out
// what a pattern means by joining sets of paths, and has no stages, queue or search.

import pathfit {
  Direction, Edge, Finding, LimitedSearch, Matches, Order, Pattern, Subgraph, Witness,
}
import random
import ./generators { random_edge_limit, random_query, random_turn }

// With so few nodes and labels, a random graph is full of loops and of paths that tie.
pub type Node = Int where 0 <= it < 5
pub type Label = x | y
pub type Count = Int where 0 <= it <= 3
pub data Arrow { source: Node, label: Label, target: Node }

// A pattern whose tests are data, so that it can be generated.
pub type Shape =
  | step(Label)
  | back(Label)
  | is_not(Node)
  | sequence(List<Shape>)
  | choice(List<Shape>)
  | reverse(Shape)
  | optional(Shape)
  | zero_or_more(Shape)
  | one_or_more(Shape)
  | repeat(Shape, Count, Count?)

fn differs(node: Int, other: Int, _ballast: [Int]) -> Bool { node != other }

// Each test carries a copy of the ballast, which has no say in its answers.
pub fn Shape.pattern(self, ballast: [Int] = []) -> Pattern<Int, Label> {
  match self {
    :step(label) => :step(label)
    :back(label) => :back(label)
    :is_not(node) => :test(differs(_, node, ballast))
    :sequence(parts) => :sequence(parts.map(part => part.pattern(ballast)))
    :choice(options) => :choice(options.map(option => option.pattern(ballast)))
    :reverse(body) => :reverse(body.pattern(ballast))
    :optional(body) => :optional(body.pattern(ballast))
    :zero_or_more(body) => :zero_or_more(body.pattern(ballast))
    :one_or_more(body) => :one_or_more(body.pattern(ballast))
    :repeat(body, least, most) => :repeat(body.pattern(ballast), least, most)
  }
}

fn Shape.size(self) -> Int {
  match self {
    :step(_) | :back(_) | :is_not(_) => 1
    :sequence(parts) | :choice(parts) => 1 + parts.sum(part => part.size())
    :reverse(body) | :optional(body) | :zero_or_more(body) | :one_or_more(body) => 1 + body.size()
    :repeat(body, 0, none) => 1 + body.size()
    :repeat(body, least, none) => 1 + body.size() * least
    :repeat(body, least, some(most)) => if least > most { 1 } else { 1 + body.size() * most }
  }
}

pub fn neighbors_in(graph: [Arrow], node: Int, label: Label, direction: Direction) -> List<Int> {
  graph.filter_map(arrow => match direction {
    :forward if arrow.label == label and arrow.source == node => Int(arrow.target)
    :backward if arrow.label == label and arrow.target == node => Int(arrow.source)
    else => none
  })
}

// Some paths with the same ends: the fewest edges in one of them, and all the edges that they use,
// each with the fewest edges in a path that uses it.
data Bundle { size: Int, edges: Map<Edge<Int, Label>, Int> }

// The bundle for each pair of ends that some paths join.
type Paths = Map<(Int, Int), Bundle>

// What a pattern is laid over. It's a graph, its short paths, or the line of a single path.
data World {
  // The graph's node at each position.
  nodes: List<Int>,
  hops: List<(Int, Label, Direction, Int)>,
}

fn World.of_graph(graph: [Arrow]) -> World {
  var world = World { nodes: [0, 1, 2, 3, 4], hops: [] }
  for Arrow { source, label, target } in graph {
    world.hops.push((source, label, :forward, target))
    world.hops.push((target, label, :backward, source))
  }

  world
}

// Has a copy of the graph's nodes for each count of edges below `count`. Each hop leads to the next
// copy, so no path from the first copy has as many edges as that.
fn World.of_short_paths(graph: [Arrow], count: Int) -> World {
  var world = World { nodes: List.filled_by(5 * count, at => at % 5), hops: [] }
  for edges in 1..count {
    for (from, label, way, to) in World.of_graph(graph).hops {
      world.hops.push((5 * (edges - 1) + from, label, way, 5 * edges + to))
    }
  }

  world
}

// The line only leads onward, so whatever reaches its end has taken each hop once.
fn World.of_path(path: Witness<Int, Label>) -> World {
  var world = World { nodes: [path.start], hops: [] }
  for at, hop in path.hops {
    world.nodes.push(hop.to)
    world.hops.push((at, hop.label, hop.direction, at + 1))
  }

  world
}

fn World.single_hops(self, label: Label, direction: Direction) -> Paths {
  var paths = Paths()
  for (from, name, way, to) in @hops {
    if name != label or way != direction { continue }
    (source, target) = if direction is :forward { (from, to) } else { (to, from) }
    paths[(from, to)] = Bundle {
      size: 1,
      edges: Map.of_pairs([(Edge { source, label, target }, 1)]),
    }
  }

  paths
}

fn World.stays(self, is_allowed: fn(Int) -> Bool) -> Paths {
  var paths = Paths()
  for at, node in @nodes {
    if is_allowed(node) { paths[(at, at)] = Bundle { size: 0, edges: Map() } }
  }

  paths
}

fn include(edit paths: Paths, ends: (Int, Int), bundle: Bundle) {
  edit all = paths.get_or_insert(ends, bundle)
  all.size = min(all.size, bundle.size)
  all.add_edges(bundle, 0)
}

// Adds the other bundle's edges, for paths that are longer than its own by `extra`.
fn Bundle.add_edges(edit self, other: Bundle, extra: Int) {
  for edge, size in other.edges {
    edit fewest = @edges.get_or_insert(edge, size + extra)
    fewest = min(fewest, size + extra)
  }
}

fn either(take paths: Paths, others: Paths) -> Paths {
  for ends, bundle in others { include(edit paths, ends, bundle) }
  paths
}

fn joined(firsts: Paths, seconds: Paths) -> Paths {
  var paths = Paths()
  for (start, middle), first in firsts {
    for (next, end), second in seconds {
      if middle != next { continue }
      var both = Bundle { size: first.size + second.size, edges: Map() }
      both.add_edges(first, second.size)
      both.add_edges(second, first.size)
      include(edit paths, (start, end), both)
    }
  }

  paths
}

fn closure(once: Paths) -> Paths {
  var paths = copy once
  loop {
    more = either(paths, joined(paths, once))
    if more == paths { return paths }
    paths = more
  }
}

fn World.fitting(self, shape: Shape) -> Paths {
  empty = @stays(_ => true)
  match shape {
    :step(label) => @single_hops(label, :forward)
    :back(label) => @single_hops(label, :backward)
    :is_not(other) => @stays(node => node != other)
    :sequence(parts) => {
      var paths = copy empty
      for part in parts { paths = joined(paths, @fitting(part)) }
      paths
    }
    :choice(options) => {
      var paths = Paths()
      for option in options { paths = either(paths, @fitting(option)) }
      paths
    }
    :reverse(body) => Map.of_pairs(@fitting(body).map((ends, all) => ((ends.1, ends.0), all)))
    :optional(body) => either(empty, @fitting(body))
    :zero_or_more(body) => either(empty, closure(@fitting(body)))
    :one_or_more(body) => closure(@fitting(body))
    :repeat(body, least, none) => {
      @fitting(:sequence([:repeat(body, least, least), :zero_or_more(body)]))
    }
    :repeat(body, least, some(most)) => {
      once = @fitting(body)
      var paths = Paths(), exactly = copy empty
      for count in 0..=most {
        if count >= least { paths = either(paths, exactly) }
        exactly = joined(exactly, once)
      }

      paths
    }
  }
}

pub data Question { node: Int, label: Label, direction: Direction }

// Reads a pattern from some positions, and returns where that can end. With `:backward`, it's read
// from its end to its start. Each kind of edge that's looked for on the way goes in `needed`.
fn World.follow(
  self,
  shape: Shape,
  direction: Direction,
  from: Set<Int>,
  edit needed: Set<Question>,
) -> Set<Int> {
  opposite: Direction = if direction is :forward { :backward } else { :forward }
  match shape {
    :step(label) => {
      for at in from { needed.add(Question { node: @nodes[at], label, direction }) }
      hops =
        @hops.filter(((at, name, way, _)) => from.has(at) and name == label and way == direction)
      Set.of(hops.map(hop => hop.3))
    }
    :back(label) => @follow(:step(label), opposite, from, edit needed)
    :is_not(other) => from.filter(at => @nodes[at] != other)
    :sequence(parts) => {
      var ends = copy from
      for part in if direction is :forward { parts } else { parts.reversed() } {
        ends = @follow(part, direction, ends, edit needed)
      }

      ends
    }
    :choice(options) => {
      var ends = Set<Int>()
      for option in options { ends.add_all(@follow(option, direction, from, edit needed)) }
      ends
    }
    :reverse(body) => @follow(body, opposite, from, edit needed)
    :optional(body) => from.union(@follow(body, direction, from, edit needed))
    :zero_or_more(body) => {
      var ends = copy from, newest = copy from
      while not newest.is_empty() {
        newest = @follow(body, direction, newest, edit needed).difference(ends)
        ends.add_all(newest)
      }

      ends
    }
    :one_or_more(body) => @follow(:repeat(body, 1, none), direction, from, edit needed)
    :repeat(body, least, none) => {
      ends = @follow(:repeat(body, least, least), direction, from, edit needed)
      @follow(:zero_or_more(body), direction, ends, edit needed)
    }
    :repeat(body, least, some(most)) => {
      var ends = Set<Int>()
      for count in least..=most {
        ends.add_all(@follow(:sequence(List.filled(count, body)), direction, from, edit needed))
      }

      ends
    }
  }
}

// Whether the path is in the graph, and fits the pattern with all of its edges.
fn is_witness(path: Witness<Int, Label>, shape: Shape, graph: [Arrow]) -> Bool {
  (line, hops) = (World.of_path(path), World.of_graph(graph).hops)
  var needed = Set<Question>()
  line.hops.all(
    ((from, label, way, to)) => hops.has((line.nodes[from], label, way, line.nodes[to]))
  ) and line.follow(shape, :forward, Set.of([0]), edit needed).has(path.hops.size)
}

// A query whose known nodes are its starts if it runs forward, and otherwise its ends.
pub data Query {
  shape: Shape,
  graph: List<Arrow>,
  known: List<Node>,
  direction: Direction,
  ranks: Ranks? = none,
}

// A number for each node, to order them by. There are fewer numbers than nodes, so some are level.
type Ranks = [Count; 5]

fn by_rank(a: Int, b: Int, ranks: Ranks) -> Bool { ranks[a] < ranks[b] }

fn Query.order(self) -> Order<Int>? { by_rank(_, _, try @ranks) }

pub fn Query.run(self) -> Matches<Int, Label> {
  (pattern, known) = (@shape.pattern(), @known.map(Int))
  match @direction {
    :forward =>
      pattern.search_from(known, (n, label, way) => neighbors_in(@graph, n, label, way), @order())
    :backward =>
      pattern.search_to(known, (n, label, way) => neighbors_in(@graph, n, label, way), @order())
  }
}

// Puts a path's two ends in the order (known, found).
fn Query.oriented(self, start: Int, end: Int) -> (Int, Int) {
  if @direction is :forward { (start, end) } else { (end, start) }
}

fn Query.is_known(self, node: Int) -> Bool { @known.any(known => known == node) }

fn Query.check(self) {
  expect @shape.pattern().size() == @shape.size()
  @check_matches()
  @check_shortest_paths()

  matches = @run()
  @check_subgraph(matches.subgraph(), [0, 1, 2, 3, 4])
  @check_subgraph(matches.subgraph_for([]), [])
  @check_subgraph(matches.subgraph_for([3]), [3])
  @check_subgraph(matches.subgraph_for([1, 0, 1, 9]), [0, 1])

  var prepared = copy matches
  prepared.prepare_subgraphs()
  for nodes in selections {
    expect prepared.subgraph_for(nodes) == matches.subgraph_for(nodes)
  }
}

const selections: List<List<Int>> = [[], [0], [1], [2], [3], [4], [1, 0, 1, 9], [4, 3, 2, 1, 0]]

fn is_within(count: Int, limit: Int?) -> Bool { count <= (limit else count) }

fn Query.check_subgraph(
  self,
  subgraph: Subgraph<Int, Label>,
  wanted: [Int],
  most_edges: Int? = none,
) {
  var nodes = Set<Int>(), edges = Set<Edge<Int, Label>>()
  for (start, end), bundle in World.of_graph(@graph).fitting(@shape) {
    (known, found) = @oriented(start, end)
    if not @is_known(known) or not wanted.has(found) { continue }
    if is_within(bundle.size, most_edges) { nodes.add(start) }
    for edge, size in bundle.edges {
      if is_within(size, most_edges) { edges.add(edge) }
    }
  }

  for edge in edges { nodes.extend([edge.source, edge.target]) }
  expect Set.of(subgraph.nodes) == nodes and subgraph.nodes.size == nodes.size
  expect Set.of(subgraph.edges) == edges and subgraph.edges.size == edges.size
}

fn Query.check_shortest_paths(self) {
  start = @known.first() else return
  (pattern, expected) = (@shape.pattern(), World.of_graph(@graph).fitting(@shape))
  for end in 0..5 {
    found =
      pattern.shortest_path(start, end, (n, label, way) => neighbors_in(@graph, n, label, way))
    expect found?.hops.size == expected.get((start, end))?.size
    path = found else continue
    expect path.start == start and path.end() == end and is_witness(path, @shape, @graph)
  }
}

fn Query.distances(self) -> Map<Int, Int> {
  var expected = Map<Int, Int>()
  for (start, end), Bundle { size, .. } in World.of_graph(@graph).fitting(@shape) {
    (known, found) = @oriented(start, end)
    if @is_known(known) { expected[found] = min(expected.get(found) else size, size) }
  }

  expected
}

fn Query.check_matches(self) {
  (expected, matches) = (@distances(), @run())
  expect matches.nodes().sorted() == expected.keys().sorted()
  expect matches.nodes().map(node => expected[node]).is_sorted()
  expect matches.witnesses() == matches.nodes().filter_map(node => matches.witness(node))
  for node in 0..5 {
    expect matches.has(node) == expected.has(node)
    expect matches.distance(node) == expected.get(node)
    expect matches.witness(node)?.hops.size == expected.get(node)
    path = matches.witness(node) else continue
    (known, found) = @oriented(path.start, path.end())
    expect @is_known(known) and found == node
    expect is_witness(path, @shape, @graph)
  }
}

test "a generated query agrees with the model" (query: Query) { query.check() }

test "a query whose witnesses have 50 edges agrees with the model" {
  shape: Shape = :sequence(List.filled(50, :one_or_more(:one_or_more(:reverse(:back(:x))))))
  graph = [(2, 1), (2, 4), (0, 2), (4, 1), (4, 2), (3, 2), (3, 3), (4, 0)].map(
    ((source, target)) => Arrow { source, label: :x, target }
  )
  Query { shape, graph, known: [2], direction: :forward }.check()
}

test "queries with many matches agree with the model" {
  var rng = random.new(1), long_witnesses = 0
  for _ in 0..5000 {
    query = random_query(edit rng)
    query.check()
    long_witnesses += query.run().witnesses().count(path => path.hops.size >= 4)
  }

  // This guards against a generator that only makes easy queries.
  expect long_witnesses > 300
}

pub type Call = search_from | search_to | shortest_path
data Unanswered { question: Question }

// Makes one of the three calls, and lists its questions in `asked`. The neighbor function fails on
// the question at position `fails_at`, and would answer if it were asked again.
fn Query.ask(
  self,
  call: Call,
  edit asked: List<Question>,
  fails_at: Int?,
) -> List<Witness<Int, Label>> {
  (pattern, known) = (@shape.pattern(), @known.map(Int))
  match call {
    :search_from => {
      pattern
        .search_from(known, (n, l, way) => @answer(n, l, way, edit asked, fails_at), @order())
        .witnesses()
    }
    :search_to => {
      pattern
        .search_to(known, (n, l, way) => @answer(n, l, way, edit asked, fails_at), @order())
        .witnesses()
    }
    :shortest_path => {
      (start, end) = (known.first() else 0, known.last() else 1)
      found =
        pattern.shortest_path(start, end, (n, l, way) => @answer(n, l, way, edit asked, fails_at))
      if found is some(path) { [path] } else { [] }
    }
  }
}

fn Query.answer(
  self,
  node: Int,
  label: Label,
  direction: Direction,
  edit asked: List<Question>,
  fails_at: Int?,
) -> List<Int> {
  question = Question { node, label, direction }
  asked.push(question)
  if fails_at == asked.size - 1 { fail Unanswered { question } }
  neighbors_in(@graph, node, label, direction)
}

// The questions that the pattern leads to, from the end where the call begins, in fewer edges than
// any limit.
fn Query.needed(self, call: Call, most_edges: Int? = none) -> Set<Question> {
  if most_edges == 0 { return Set() }
  world = if most_edges is some(most) {
    World.of_short_paths(@graph, most)
  } else {
    World.of_graph(@graph)
  }

  known = if call is :shortest_path { [@known.first() else 0] } else { @known }
  direction: Direction = if call is :search_to { :backward } else { :forward }
  var needed = Set<Question>()
  _ = world.follow(@shape, direction, Set.of(known.map(Int)), edit needed)
  needed
}

// Returns how many questions the call asks.
fn Query.check_questions(self, call: Call) -> Int {
  var asked = List<Question>(), asked_again = List<Question>()
  paths = @ask(call, edit asked, none)
  expect Set.of(asked).size == asked.size

  // It asks just what the pattern leads to, except that `shortest_path` stops once it has a path.
  needed = @needed(call)
  expect needed.has_all(Set.of(asked))
  expect asked.size == needed.size or (call is :shortest_path and not paths.is_empty())

  // Ties are broken the same way each time.
  expect @ask(call, edit asked_again, none) == paths and asked_again == asked

  // Whichever question fails, that's the call's failure, and nothing is asked after it.
  for at, failing in asked {
    var asked_before = List<Question>()
    expect @ask(call, edit asked_before, at) fails Unanswered { question } and question == failing
    expect asked_before == asked[..=at]
  }

  asked.size
}

test "a generated query asks what it needs once, and passes on any failure" (
  query: Query,
  call: Call,
) {
  _ = query.check_questions(call)
}

test "queries with many questions ask what they need once, and pass on any failure" {
  call = each(Call.all)
  var rng = random.new(2), long_queries = 0
  for _ in 0..1000 {
    if random_query(edit rng).check_questions(call) >= 6 { long_queries += 1 }
  }

  // This guards against a generator that only makes easy queries.
  expect long_queries > 50
}

pub type EdgeLimit = Int where 0 <= it <= 8

fn Query.call(self) -> Call {
  if @direction is :forward { :search_from } else { :search_to }
}

// Begins a search, and lists its questions in `asked`.
pub fn Query.limited(
  self,
  edit asked: List<Question>,
  most_edges: EdgeLimit?,
  most_matches: Count? = none,
  most_questions: Count? = none,
) -> LimitedSearch<Int, Label> {
  (pattern, known) = (@shape.pattern(), @known.map(Int))
  match @direction {
    :forward => pattern.limited_search_from(
      known,
      (n, l, way) => @answer(n, l, way, edit asked, none),
      most_edges,
      most_matches,
      most_questions,
      @order(),
    )
    :backward => pattern.limited_search_to(
      known,
      (n, l, way) => @answer(n, l, way, edit asked, none),
      most_edges,
      most_matches,
      most_questions,
      @order(),
    )
  }
}

fn finding_of<T>(take found: T?) -> Finding<T> {
  if take found is some(value) { :found(value) } else { :no_match }
}

fn Query.check_edge_limit(self, most_edges: EdgeLimit) {
  var asked = List<Question>()
  search = @limited(edit asked, most_edges)
  expect search.is_finished()
  expect Set.of(asked) == @needed(@call(), most_edges) and Set.of(asked).size == asked.size

  (expected, whole) = (@distances().filter((_, distance) => distance <= most_edges), @run())
  expect search.nodes().sorted() == expected.keys().sorted()
  expect search.witnesses() == whole.witnesses().first_items(search.count())
  @check_subgraph(search.subgraph() else panic("it is finished"), [0, 1, 2, 3, 4], most_edges)
  for node in 0..5 {
    expect search.distance(node) == finding_of(expected.get(node))
    @check_subgraph(search.subgraph_for([node]) else panic("it is finished"), [node], most_edges)
  }

  var prepared = copy search
  prepared.prepare_subgraphs()
  for nodes in selections {
    expect prepared.subgraph_for(nodes) == search.subgraph_for(nodes)
  }
}

test "a generated query with a limit on edges agrees with the model" (
  query: Query,
  most_edges: EdgeLimit,
) {
  query.check_edge_limit(most_edges)
}

test "queries whose limit on edges cuts the subgraph agree with the model" {
  var rng = random.new(3), cut_queries = 0, asked = List<Question>()
  for _ in 0..2000 {
    (query, most_edges) = (random_query(edit rng), rng.below(7))
    query.check_edge_limit(most_edges)
    kept = query.limited(edit asked, most_edges).subgraph()?.edges.size else 0
    if 0 < kept < query.run().subgraph().edges.size { cut_queries += 1 }
  }

  // This guards against a generator that only makes easy queries.
  expect cut_queries > 100
}

// One call that carries a search on. Its neighbor function fails after `fails_after` answers.
pub data Turn { most_matches: Count?, most_questions: Count?, fails_after: Count? }

const unlimited_turn = Turn { most_matches: none, most_questions: none, fails_after: none }

// Checks what one call asked, and takes out a question that failed, as it may be asked again.
fn Turn.check_questions(self, edit asked: List<Question>, before: Int, failed: Question?) {
  expect is_within(asked.size - before, @most_questions)
  if failed is not none { expect asked.pop() == failed }
}

// Checks what any search says, finished or not, against the one that was made in a single call.
fn check_so_far(search: LimitedSearch<Int, Label>, whole: LimitedSearch<Int, Label>) {
  (count, paths) = (search.count(), whole.witnesses())
  expect search.nodes() == whole.nodes()[..count] and search.witnesses() == paths[..count]
  for node in 0..5 {
    if search.is_finished() or search.nodes().has(node) {
      expect search.witness(node) == whole.witness(node)
      expect search.distance(node) == whole.distance(node)
    } else {
      expect search.witness(node) == :not_known_yet and search.distance(node) == :not_known_yet
    }
  }

  expect search.subgraph() == if search.is_finished() { whole.subgraph() } else { none }
  expect search.subgraph_for([3])
    == if search.is_finished() { whole.subgraph_for([3]) } else { none }
  expect (search.least_edges_to_come() is none) == search.is_finished()
  least = search.least_edges_to_come() else return
  expect paths[..count].all(path => path.hops.size <= least)
  expect paths[count..].all(path => path.hops.size >= least)
}

// Begins with the limits of `first`, takes each turn, and then finishes. Returns how many calls
// left the search unfinished.
fn Query.check_cuts(self, most_edges: EdgeLimit?, first: Turn, turns: [Turn]) -> Int {
  var asked_in_all = List<Question>(), asked = List<Question>(), stops = 0
  whole = @limited(edit asked_in_all, most_edges)
  var search = @limited(edit asked, most_edges, first.most_matches, first.most_questions)
  for at, turn in [first] + turns + [unlimited_turn] {
    (had, before) = if at == 0 { (0, 0) } else { (search.count(), asked.size) }
    was_finished = at > 0 and search.is_finished()
    fails_at = turn.fails_after.map(count => before + count)
    var failed: Question? = none
    if at > 0 {
      search.carry_on(
        (n, l, way) => @answer(n, l, way, edit asked, fails_at),
        turn.most_matches,
        turn.most_questions,
      ) catch e {
        failed = e.question
      }
    }

    turn.check_questions(edit asked, before, failed)
    expect asked == asked_in_all.first_items(asked.size)
    expect is_within(search.count() - had, turn.most_matches)
    expect search.nodes(skip: had) == search.nodes()[had..]
    if at % 2 == 0 { search.prepare_subgraphs() }
    check_so_far(search, whole)
    if not search.is_finished() { stops += 1 }

    if was_finished {
      expect search.is_finished() and asked.size == before
    } else if search.count() - had == turn.most_matches {
      expect not search.is_finished()
      last = search.witnesses(skip: had).last()?.hops.size
      expect if last is none {
        asked.size == before
      } else {
        @needed(@call(), last).has_all(Set.of(asked))
      }
    } else if failed is not none {
      expect not search.is_finished()
    } else if not search.is_finished() {
      // It has used up its questions, and needs another.
      expect asked.size - before == turn.most_questions and asked.size < asked_in_all.size
    }
  }

  expect search.is_finished() and search.count() == whole.count() and asked == asked_in_all
  stops
}

fn Query.check_path_cuts(self, most_edges: EdgeLimit?, turns: [Turn]) {
  (pattern, start, end) = (@shape.pattern(), @known.first() else 0, @known.last() else 1)
  var asked_with_no_limits = List<Question>(), asked = List<Question>()
  paths = @ask(:shortest_path, edit asked_with_no_limits, none)
  best = paths.filter(path => is_within(path.hops.size, most_edges)).first()
  needed = @needed(:shortest_path, most_edges)
  asked_in_all = asked_with_no_limits.filter(question => needed.has(question))

  var search = pattern.limited_shortest_path(
    start,
    end,
    (n, l, way) => @answer(n, l, way, edit asked, none),
    most_edges,
    most_questions: 0,
  )
  expect asked.is_empty()
  for turn in turns + [unlimited_turn] {
    before = asked.size
    fails_at = turn.fails_after.map(count => before + count)
    var failed: Question? = none
    search.carry_on(
      (n, l, way) => @answer(n, l, way, edit asked, fails_at),
      turn.most_questions,
    ) catch e {
      failed = e.question
    }

    turn.check_questions(edit asked, before, failed)
    expect asked == asked_in_all.first_items(asked.size)
    expect search.is_finished() == (asked.size == asked_in_all.size)
    expect search.is_finished() or failed is not none or asked.size - before == turn.most_questions
    expect search.path() == if search.is_finished() { finding_of(best) } else { :not_known_yet }
    expect (search.least_edges_to_come() is none) == search.is_finished()
    if search.least_edges_to_come() is some(least) { expect is_within(least, best?.hops.size) }
  }
}

test "a generated search gives the same answer however it's cut up" (
  query: Query,
  most_edges: EdgeLimit?,
  first: Turn,
  turns: List<Turn>,
) {
  _ = query.check_cuts(most_edges, first, turns)
  query.check_path_cuts(most_edges, turns)
}

test "searches that stop many times give the same answer as one call" {
  var rng = random.new(4), long_searches = 0
  for _ in 0..2000 {
    (query, first) = (random_query(edit rng), random_turn(edit rng))
    most_edges = random_edge_limit(edit rng)
    turns = List.filled_by(rng.below(16), _ => random_turn(edit rng))
    if query.check_cuts(most_edges, first, turns) >= 6 { long_searches += 1 }
    query.check_path_cuts(most_edges, turns)
  }

  // This guards against a generator that only makes easy queries.
  expect long_searches > 200
}

// Compares a search in order with the same search in none. Returns whether their lists differ.
fn Query.check_order(self, ranks: Ranks, most_edges: EdgeLimit?) -> Bool {
  var asked = List<Question>(), asked_in_order = List<Question>()
  plain = Query { ..self, ranks: none }.limited(edit asked, most_edges)
  ordered = Query { ..self, ranks }.limited(edit asked_in_order, most_edges)
  (distances, nodes) = (@distances(), plain.nodes())

  // The sort is stable, so level nodes are expected as they are with no order.
  expect ordered.nodes() == nodes.sorted_by(node => (distances[node], ranks[node]))
  expect ordered.witnesses().map(finding_of) == ordered.nodes().map(node => plain.witness(node))
  for node in 0..5 { expect ordered.distance(node) == plain.distance(node) }
  expect ordered.subgraph() == plain.subgraph() and asked_in_order == asked
  ordered.nodes() != nodes
}

test "a generated order changes only how the matches are listed" (
  query: Query,
  ranks: Ranks,
  most_edges: EdgeLimit?,
) {
  _ = query.check_order(ranks, most_edges)
}

test "searches in order agree with the model, however they're cut up" {
  var rng = random.new(5), reordered = 0
  for _ in 0..2000 {
    ranks: Ranks = [rng.below(4), rng.below(4), rng.below(4), rng.below(4), rng.below(4)]
    query = Query { ..random_query(edit rng), ranks }
    most_edges = random_edge_limit(edit rng)
    if query.check_order(ranks, most_edges) { reordered += 1 }

    query.check()
    query.check_edge_limit(most_edges else 8)
    _ = query.check_questions(query.call())
    turns = List.filled_by(rng.below(16), _ => random_turn(edit rng))
    _ = query.check_cuts(most_edges, random_turn(edit rng), turns)
  }

  // This guards against a generator that only makes easy queries.
  expect reordered > 200
}

fn is_among_pairs(a: Int, b: Int, pairs: List<(Node, Node)>) -> Bool {
  pairs.any(pair => pair.0 == a and pair.1 == b)
}

test "even an order that isn't consistent loses no match, and lists them nearest first" (
  query: Query,
  pairs: List<(Node, Node)>,
) {
  expected = Query { ..query, direction: :forward }.distances()
  matches = query.shape.pattern().search_from(
    query.known.map(Int),
    (n, label, way) => neighbors_in(query.graph, n, label, way),
    order: is_among_pairs(_, _, pairs),
  )

  expect matches.nodes().sorted() == expected.keys().sorted()
  expect matches.nodes().map(node => expected[node]).is_sorted()
}
