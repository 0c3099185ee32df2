// Queries that stop at the caller's limits, and can be carried on later.

part of pathfit

pub type Limit = Int where it >= 0

// What a search can say about a node, or about the path between two.
pub type Finding<T> =
  | found(T)
  // No path fits within the limit on edges. Only a finished search says this.
  | no_match
  // The search is unfinished, and hasn't found the node so far.
  | not_known_yet

// Like `search_from`, with any of three limits. Reaching one isn't a failure.
// - Only paths with at most `most_edges` in all count, now and when the search is carried on.
// - It stops, unfinished, as soon as it has `most_matches`.
// - It stops, unfinished, if it has called `neighbors` `most_questions` times and needs to again.
//
// The `order` stays when the search is carried on. With one, no match is listed until all that are
// as near are known, since any of those could come before it.
pub fn Pattern.limited_search_from<Node: Key + Copy + Owned, Label: Key + Copy + Owned, E>(
  self,
  starts: [Node],
  neighbors: fn(Node, Label, Direction) -> List<Node> fails E,
  most_edges: Limit? = none,
  most_matches: Limit? = none,
  most_questions: Limit? = none,
  take order: Order<Node>? = none,
) -> LimitedSearch<Node, Label> fails PatternTooLarge | E {
  claim if succeeds { result.so_far.has_order(old order) }
  claim if succeeds { is_allowed(result.count(), most_matches) }
  claim if succeeds {
    result.is_finished() or result.so_far.is_at_limit(0, 0, most_matches, most_questions)
  }

  claim terminates
  claim every edges: List<Edge<Node, Label>> {
    if succeeds and describes(neighbors, edges) {
      result.is_about(Query {
        pattern: self,
        edges,
        known: starts,
        direction: :forward,
        most_edges,
      })
    }
  }

  var search = LimitedSearch { so_far: Progress.begin(self, starts, :forward, most_edges, order) }
  search.carry_on(neighbors, most_matches, most_questions)
  search
}

// Like `search_to`, with the limits and the order of `limited_search_from`.
pub fn Pattern.limited_search_to<Node: Key + Copy + Owned, Label: Key + Copy + Owned, E>(
  self,
  ends: [Node],
  neighbors: fn(Node, Label, Direction) -> List<Node> fails E,
  most_edges: Limit? = none,
  most_matches: Limit? = none,
  most_questions: Limit? = none,
  take order: Order<Node>? = none,
) -> LimitedSearch<Node, Label> fails PatternTooLarge | E {
  claim if succeeds { result.so_far.has_order(old order) }
  claim if succeeds { is_allowed(result.count(), most_matches) }
  claim if succeeds {
    result.is_finished() or result.so_far.is_at_limit(0, 0, most_matches, most_questions)
  }

  claim terminates
  claim every edges: List<Edge<Node, Label>> {
    if succeeds and describes(neighbors, edges) {
      result.is_about(Query { pattern: self, edges, known: ends, direction: :backward, most_edges })
    }
  }

  var search = LimitedSearch { so_far: Progress.begin(self, ends, :backward, most_edges, order) }
  search.carry_on(neighbors, most_matches, most_questions)
  search
}

// Like `shortest_path`, with the limits on edges and on questions of `limited_search_from`.
pub fn Pattern.limited_shortest_path<Node: Key + Copy + Owned, Label: Key + Copy + Owned, E>(
  self,
  start: Node,
  take end: Node,
  neighbors: fn(Node, Label, Direction) -> List<Node> fails E,
  most_edges: Limit? = none,
  most_questions: Limit? = none,
) -> PathSearch<Node, Label> fails PatternTooLarge | E {
  claim if succeeds { identical(result.end, old end) }
  claim if succeeds {
    result.is_finished() or result.so_far.is_at_limit(0, 0, none, most_questions)
  }

  claim terminates
  claim every edges: List<Edge<Node, Label>> {
    if succeeds and describes(neighbors, edges) {
      result.is_about(Query {
        pattern: self,
        edges,
        known: [start],
        direction: :forward,
        most_edges,
      })
    }
  }

  var search = PathSearch { so_far: Progress.begin(self, [start], :forward, most_edges, none), end }
  search.carry_on(neighbors, most_questions)
  search
}

// Whether a limit has stopped a call that began with these numbers of matches and answers.
spec fn Progress.is_at_limit(
  self,
  matches: Int,
  answers: Int,
  most_matches: Int?,
  most_questions: Int?,
) -> Bool {
  @search.has_enough(matches, most_matches)
    or (most_questions is some(most)
      and @search.atlas.answers.size == answers + most
      and @search.needs_answer())
}

fn Progress.finding<Node, Label, T>(self, take found: T?) -> Finding<T> {
  if take found is some(value) { return :found(value) }
  if @search.is_finished { :no_match } else { :not_known_yet }
}

// A search that may be unfinished. Its matches so far are the first ones of the finished answer,
// with the same distances and witnesses.
pub type LimitedSearch<Node: Key + Copy + Owned, Label: Key + Copy + Owned> {
  so_far: Progress<Node, Label>,
}

// Whether it's a search for this query. The claims below say what that tells you of its answers.
internal spec fn LimitedSearch.is_about(self, query: Query<Node, Label>) -> Bool {
  @so_far.is_about(query)
}

// Searches on from where it stopped, with limits on the further matches and questions. `neighbors`
// has to describe the same graph as before. If it fails, the search keeps every answer and match so
// far, and can be carried on again. This does nothing to a finished search.
pub fn LimitedSearch.carry_on<Node, Label, E>(
  edit self,
  neighbors: fn(Node, Label, Direction) -> List<Node> fails E,
  most_matches: Limit? = none,
  most_questions: Limit? = none,
) fails E {
  claim terminates
  claim every edges: List<Edge<Node, Label>> {
    every query: Query<Node, Label> {
      if describes(neighbors, edges)
          and identical(query.edges, edges)
          and (old self).is_about(query) {
        @is_about(query)
      }
    }
  }

  claim if (old self).is_finished() { identical(self, old self) }
  claim is_allowed(@count() - (old self).count(), most_matches)
  claim @so_far.search.is_continuation_of(old @so_far.search)
  claim if succeeds {
    @is_finished()
      or @so_far.is_at_limit(
        (old self).count(),
        old @so_far.search.atlas.answers.size,
        most_matches,
        most_questions,
      )
  }

  @so_far.search.carry_on(neighbors, most_matches, most_questions)
}

pub fn LimitedSearch.is_finished(self) -> Bool { @so_far.search.is_finished }

// Returns how many matches it has so far.
pub fn LimitedSearch.count(self) -> Size { @so_far.search.found.size }

// Returns the matches so far, nearest first, without the first `skip` of them. It takes no time for
// the ones that it skips, so pass an earlier `count()` to read just what's new.
pub fn LimitedSearch.nodes(self, skip: Size = 0) -> List<Node> {
  claim result == @so_far.nodes()[min(skip, @count())..]

  @found_after(skip).map(visit => @so_far.search.node_at(visit))
}

// Returns a witness for each of `nodes(skip)`, in that order.
pub fn LimitedSearch.witnesses(self, skip: Size = 0) -> List<Witness<Node, Label>> {
  claim result == @so_far.witnesses()[min(skip, @count())..]

  @found_after(skip).map(visit => @so_far.witness_of(visit))
}

fn LimitedSearch.found_after(self, skip: Size) -> [u32] {
  @so_far.search.found[min(skip, @count())..]
}

// Says whether this node matches, and if so, the fewest edges in a path that makes it match.
pub fn LimitedSearch.distance(self, node: Node) -> Finding<Int> {
  claim match @witness(node) {
    :found(path) => result is :found(distance) and distance == path.hops.size
    :no_match => result is :no_match
    :not_known_yet => result is :not_known_yet
  }

  @so_far.finding(@so_far.distance(node))
}

// Says whether this node matches, and if so, gives such a path.
pub fn LimitedSearch.witness(self, node: Node) -> Finding<Witness<Node, Label>> {
  claim (result is :found(_)) == @nodes().has(node)
  claim (result is :not_known_yet) == (not @is_finished() and not @nodes().has(node))
  claim every query: Query<Node, Label> {
    if @is_about(query) { query.bears_out(result, node) }
  }

  @so_far.finding(@so_far.witness(node))
}

// Returns a number of edges that any match still to come must have, or none if it's finished. It's
// never below the last match's distance.
pub fn LimitedSearch.least_edges_to_come(self) -> Int? {
  claim (result is none) == @is_finished()
  claim every node: Node {
    if result is some(least) and @distance(node) is :found(distance) { distance <= least }
  }

  claim every query: Query<Node, Label> {
    every node: Node {
      if @is_about(query) and result is some(least) and not @nodes().has(node) {
        query.needs_at_least(least, node)
      }
    }
  } by {
    @so_far.misses_no_nearer_match(query, node)
  }

  if @is_finished() { none } else { @so_far.search.least_edges_to_come() }
}

// Like `Matches.subgraph`, but it's none while the search is unfinished, as edges could be missing.
pub fn LimitedSearch.subgraph(self) -> Subgraph<Node, Label>? {
  claim (result is none) == not @is_finished()
  claim if result is some(subgraph) { subgraph.has_no_repeats() }
  claim every query: Query<Node, Label> {
    if @is_about(query) and result is some(subgraph) { query.has_subgraph(subgraph, @nodes()) }
  }

  if @is_finished() { @so_far.subgraph() } else { none }
}

// Like `Matches.subgraph_for`, but it's none while the search is unfinished.
pub fn LimitedSearch.subgraph_for(self, nodes: [Node]) -> Subgraph<Node, Label>? {
  claim (result is none) == not @is_finished()
  claim if result is some(subgraph) { subgraph.has_no_repeats() }
  claim every query: Query<Node, Label> {
    if @is_about(query) and result is some(subgraph) { query.has_subgraph(subgraph, nodes) }
  }

  if @is_finished() { @so_far.subgraph_for(nodes) } else { none }
}

// Like `Matches.prepare_subgraphs`, but it does nothing while the search is unfinished.
pub fn LimitedSearch.prepare_subgraphs(edit self) {
  claim identical(@so_far.search, old @so_far.search) and @so_far.direction == old @so_far.direction

  @so_far.prepare_subgraphs()
}

// A search for a shortest path, which may be unfinished.
pub type PathSearch<Node: Key + Copy + Owned, Label: Key + Copy + Owned> {
  so_far: Progress<Node, Label>,
  end: Node,
}

internal spec fn PathSearch.is_about(self, query: Query<Node, Label>) -> Bool {
  @so_far.is_about(query)
}

// Like `LimitedSearch.carry_on`, but it stops as soon as it has the path.
pub fn PathSearch.carry_on<Node, Label, E>(
  edit self,
  neighbors: fn(Node, Label, Direction) -> List<Node> fails E,
  most_questions: Limit? = none,
) fails E {
  claim terminates
  claim every edges: List<Edge<Node, Label>> {
    every query: Query<Node, Label> {
      if describes(neighbors, edges)
          and identical(query.edges, edges)
          and (old self).is_about(query) {
        @is_about(query)
      }
    }
  }

  claim if (old self).is_finished() { identical(self, old self) }
  claim identical(@end, old @end)
  claim @so_far.search.is_continuation_of(old @so_far.search)
  claim if succeeds {
    @is_finished()
      or @so_far.is_at_limit(0, old @so_far.search.atlas.answers.size, none, most_questions)
  }

  if not @is_finished() {
    @so_far.search.carry_on(neighbors, most_questions: most_questions, goal: @end)
  }
}

// Returns whether it has the path, or knows that there's none.
pub fn PathSearch.is_finished(self) -> Bool { @so_far.search.is_finished or @so_far.has(@end) }

pub fn PathSearch.path(self) -> Finding<Witness<Node, Label>> {
  claim (result is :not_known_yet) == not @is_finished()
  claim every query: Query<Node, Label> {
    if @is_about(query) { query.bears_out(result, @end) }
  }

  @so_far.finding(@so_far.witness(@end))
}

// Returns a number of edges that the path must have, if there is one, or none if it's finished.
pub fn PathSearch.least_edges_to_come(self) -> Int? {
  claim (result is none) == @is_finished()
  claim every query: Query<Node, Label> {
    if @is_about(query) and result is some(least) { query.needs_at_least(least, @end) }
  } by {
    @so_far.misses_no_nearer_match(query, @end)
  }

  if @is_finished() { none } else { @so_far.search.least_edges_to_come() }
}
