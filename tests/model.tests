// A slow model that's written from the spec's words. It works out what a pattern means by joining
// sets of paths, has no stages, queue or search, and calls none of the package's code.

import pathfit { Direction, Edge, Witness }

// With so few nodes and labels, a random graph is full of loops and of paths that tie.
pub type Node = Int where 0 <= it < 5
pub type Label = x | y
pub type Count = Int where 0 <= it <= 3
pub type EdgeLimit = Int where 0 <= it <= 8
pub data Arrow { source: Node, label: Label, target: Node }

// A pattern whose tests are data, so that it can be generated.
pub type Shape =
  | step(Label)
  | back(Label)
  | is_not(Node)
  | sequence(List<Shape>)
  | choice(List<Shape>)
  | reverse(Shape)
  | optional(Shape)
  | zero_or_more(Shape)
  | one_or_more(Shape)
  | repeat(Shape, Count, Count?)

pub fn Shape.size(self) -> Int {
  match self {
    :step(_) | :back(_) | :is_not(_) => 1
    :sequence(parts) | :choice(parts) => 1 + parts.sum(part => part.size())
    :reverse(body) | :optional(body) | :zero_or_more(body) | :one_or_more(body) => 1 + body.size()
    :repeat(body, 0, none) => 1 + body.size()
    :repeat(body, least, none) => 1 + body.size() * least
    :repeat(body, least, some(most)) => if least > most { 1 } else { 1 + body.size() * most }
  }
}

// Some paths with the same ends: the fewest edges in one of them, and all the edges that they use,
// each with the fewest edges in a path that uses it.
pub data Bundle { size: Int, edges: Map<Edge<Int, Label>, Int> }

// The bundle for each pair of ends that some paths join.
pub type Paths = Map<(Int, Int), Bundle>

// What a pattern is laid over. It's a graph, its short paths, or the line of a single path.
pub data World {
  // The graph's node at each position.
  nodes: List<Int>,
  hops: List<(Int, Label, Direction, Int)>,
}

pub fn World.of_graph(graph: [Arrow]) -> World {
  var world = World { nodes: [0, 1, 2, 3, 4], hops: [] }
  for Arrow { source, label, target } in graph {
    world.hops.push((source, label, :forward, target))
    world.hops.push((target, label, :backward, source))
  }

  world
}

// Has a copy of the graph's nodes for each count of edges below `count`. Each hop leads to the next
// copy, so no path from the first copy has as many edges as that.
fn World.of_short_paths(graph: [Arrow], count: Int) -> World {
  var world = World { nodes: List.filled_by(5 * count, at => at % 5), hops: [] }
  for edges in 1..count {
    for (from, label, way, to) in World.of_graph(graph).hops {
      world.hops.push((5 * (edges - 1) + from, label, way, 5 * edges + to))
    }
  }

  world
}

// The line only leads onward, so whatever reaches its end has taken each hop once.
fn World.of_path(path: Witness<Int, Label>) -> World {
  var world = World { nodes: [path.start], hops: [] }
  for at, hop in path.hops {
    world.nodes.push(hop.to)
    world.hops.push((at, hop.label, hop.direction, at + 1))
  }

  world
}

fn World.single_hops(self, label: Label, direction: Direction) -> Paths {
  var paths = Paths()
  for (from, name, way, to) in @hops {
    if name != label or way != direction { continue }
    (source, target) = if direction is :forward { (from, to) } else { (to, from) }
    paths[(from, to)] = Bundle {
      size: 1,
      edges: Map.of_pairs([(Edge { source, label, target }, 1)]),
    }
  }

  paths
}

fn World.stays(self, is_allowed: fn(Int) -> Bool) -> Paths {
  var paths = Paths()
  for at, node in @nodes {
    if is_allowed(node) { paths[(at, at)] = Bundle { size: 0, edges: Map() } }
  }

  paths
}

fn include(edit paths: Paths, ends: (Int, Int), bundle: Bundle) {
  edit all = paths.get_or_insert(ends, bundle)
  all.size = min(all.size, bundle.size)
  all.add_edges(bundle, 0)
}

// Adds the other bundle's edges, for paths that are longer than its own by `extra`.
fn Bundle.add_edges(edit self, other: Bundle, extra: Int) {
  for edge, size in other.edges {
    edit fewest = @edges.get_or_insert(edge, size + extra)
    fewest = min(fewest, size + extra)
  }
}

fn either(take paths: Paths, others: Paths) -> Paths {
  for ends, bundle in others { include(edit paths, ends, bundle) }
  paths
}

fn joined(firsts: Paths, seconds: Paths) -> Paths {
  var paths = Paths()
  for (start, middle), first in firsts {
    for (next, end), second in seconds {
      if middle != next { continue }
      var both = Bundle { size: first.size + second.size, edges: Map() }
      both.add_edges(first, second.size)
      both.add_edges(second, first.size)
      include(edit paths, (start, end), both)
    }
  }

  paths
}

fn closure(once: Paths) -> Paths {
  var paths = copy once
  loop {
    more = either(paths, joined(paths, once))
    if more == paths { return paths }
    paths = more
  }
}

pub fn World.fitting(self, shape: Shape) -> Paths {
  empty = @stays(_ => true)
  match shape {
    :step(label) => @single_hops(label, :forward)
    :back(label) => @single_hops(label, :backward)
    :is_not(other) => @stays(node => node != other)
    :sequence(parts) => {
      var paths = copy empty
      for part in parts { paths = joined(paths, @fitting(part)) }
      paths
    }
    :choice(options) => {
      var paths = Paths()
      for option in options { paths = either(paths, @fitting(option)) }
      paths
    }
    :reverse(body) => Map.of_pairs(@fitting(body).map((ends, all) => ((ends.1, ends.0), all)))
    :optional(body) => either(empty, @fitting(body))
    :zero_or_more(body) => either(empty, closure(@fitting(body)))
    :one_or_more(body) => closure(@fitting(body))
    :repeat(body, least, none) => {
      @fitting(:sequence([:repeat(body, least, least), :zero_or_more(body)]))
    }
    :repeat(body, least, some(most)) => {
      once = @fitting(body)
      var paths = Paths(), exactly = copy empty
      for count in 0..=most {
        if count >= least { paths = either(paths, exactly) }
        exactly = joined(exactly, once)
      }

      paths
    }
  }
}

pub data Question { node: Int, label: Label, direction: Direction }

// Reads a pattern from some positions, and returns where that can end. With `:backward`, it's read
// from its end to its start. Each kind of edge that's looked for on the way goes in `needed`.
fn World.follow(
  self,
  shape: Shape,
  direction: Direction,
  from: Set<Int>,
  edit needed: Set<Question>,
) -> Set<Int> {
  opposite: Direction = if direction is :forward { :backward } else { :forward }
  match shape {
    :step(label) => {
      for at in from { needed.add(Question { node: @nodes[at], label, direction }) }
      hops =
        @hops.filter(((at, name, way, _)) => from.has(at) and name == label and way == direction)
      Set.of(hops.map(hop => hop.3))
    }
    :back(label) => @follow(:step(label), opposite, from, edit needed)
    :is_not(other) => from.filter(at => @nodes[at] != other)
    :sequence(parts) => {
      var ends = copy from
      for part in if direction is :forward { parts } else { parts.reversed() } {
        ends = @follow(part, direction, ends, edit needed)
      }

      ends
    }
    :choice(options) => {
      var ends = Set<Int>()
      for option in options { ends.add_all(@follow(option, direction, from, edit needed)) }
      ends
    }
    :reverse(body) => @follow(body, opposite, from, edit needed)
    :optional(body) => from.union(@follow(body, direction, from, edit needed))
    :zero_or_more(body) => {
      var ends = copy from, newest = copy from
      while not newest.is_empty() {
        newest = @follow(body, direction, newest, edit needed).difference(ends)
        ends.add_all(newest)
      }

      ends
    }
    :one_or_more(body) => @follow(:repeat(body, 1, none), direction, from, edit needed)
    :repeat(body, least, none) => {
      ends = @follow(:repeat(body, least, least), direction, from, edit needed)
      @follow(:zero_or_more(body), direction, ends, edit needed)
    }
    :repeat(body, least, some(most)) => {
      var ends = Set<Int>()
      for count in least..=most {
        ends.add_all(@follow(:sequence(List.filled(count, body)), direction, from, edit needed))
      }

      ends
    }
  }
}

// Whether the path is in the graph, and fits the pattern with all of its edges.
pub fn is_witness(path: Witness<Int, Label>, shape: Shape, graph: [Arrow]) -> Bool {
  (line, hops) = (World.of_path(path), World.of_graph(graph).hops)
  var needed = Set<Question>()
  line.hops.all(
    ((from, label, way, to)) => hops.has((line.nodes[from], label, way, line.nodes[to]))
  ) and line.follow(shape, :forward, Set.of([0]), edit needed).has(path.hops.size)
}

// A query whose known nodes are its starts if it runs forward, and otherwise its ends.
pub data Query {
  shape: Shape,
  graph: List<Arrow>,
  known: List<Node>,
  direction: Direction,
  ranks: Ranks? = none,
}

// A number for each node, to order them by. There are fewer numbers than nodes, so some are level.
pub type Ranks = [Count; 5]

// Puts a path's two ends in the order (known, found).
pub fn Query.oriented(self, start: Int, end: Int) -> (Int, Int) {
  if @direction is :forward { (start, end) } else { (end, start) }
}

pub fn Query.is_known(self, node: Int) -> Bool { @known.any(known => known == node) }

pub fn is_within(count: Int, limit: Int?) -> Bool { count <= (limit else count) }

pub fn Query.distances(self) -> Map<Int, Int> {
  var expected = Map<Int, Int>()
  for (start, end), Bundle { size, .. } in World.of_graph(@graph).fitting(@shape) {
    (known, found) = @oriented(start, end)
    if @is_known(known) { expected[found] = min(expected.get(found) else size, size) }
  }

  expected
}

// The nodes and edges of the paths that make one of `wanted` match.
pub fn Query.subgraph(self, wanted: [Int], most_edges: Int?) -> (Set<Int>, Set<Edge<Int, Label>>) {
  var nodes = Set<Int>(), edges = Set<Edge<Int, Label>>()
  for (start, end), bundle in World.of_graph(@graph).fitting(@shape) {
    (known, found) = @oriented(start, end)
    if not @is_known(known) or not wanted.has(found) { continue }
    if is_within(bundle.size, most_edges) { nodes.add(start) }
    for edge, size in bundle.edges {
      if is_within(size, most_edges) { edges.add(edge) }
    }
  }

  for edge in edges { nodes.extend([edge.source, edge.target]) }
  (nodes, edges)
}

pub type Call = search_from | search_to | shortest_path

pub fn Query.call(self) -> Call {
  if @direction is :forward { :search_from } else { :search_to }
}

// The questions that the pattern leads to, from the end where the call begins, in fewer edges than
// any limit.
pub fn Query.needed(self, call: Call, most_edges: Int? = none) -> Set<Question> {
  if most_edges == 0 { return Set() }
  world = if most_edges is some(most) {
    World.of_short_paths(@graph, most)
  } else {
    World.of_graph(@graph)
  }

  known = if call is :shortest_path { [@known.first() else 0] } else { @known }
  direction: Direction = if call is :search_to { :backward } else { :forward }
  var needed = Set<Question>()
  _ = world.follow(@shape, direction, Set.of(known.map(Int)), edit needed)
  needed
}
