// Queries that stop at the caller's limits, and can be carried on later.

part of pathfit

pub type Limit = Int where it >= 0

// What a search can say about a node, or about the path between two.
pub type Finding<T> =
  | found(T)
  // No path fits within the limit on edges. Only a finished search says this.
  | no_match
  // The search is unfinished, and hasn't found the node so far.
  | not_known_yet

// Like `search_from`, with any of three limits. Reaching one isn't a failure.
// - Only paths with at most `most_edges` in all count, now and when the search is carried on.
// - It stops, unfinished, as soon as it has `most_matches`.
// - It stops, unfinished, if it has called `neighbors` `most_questions` times and needs to again.
pub fn Pattern.limited_search_from<Node: Key + Copy + Owned, Label: Key + Copy + Owned, E>(
  self,
  starts: [Node],
  neighbors: fn(Node, Label, Direction) -> List<Node> fails E,
  most_edges: Limit? = none,
  most_matches: Limit? = none,
  most_questions: Limit? = none,
) -> LimitedSearch<Node, Label> fails PatternTooLarge | E {
  var search = LimitedSearch { so_far: Matches.begin(self, starts, :forward, most_edges) }
  search.carry_on(neighbors, most_matches, most_questions)
  search
}

// Like `search_to`, with the limits of `limited_search_from`.
pub fn Pattern.limited_search_to<Node: Key + Copy + Owned, Label: Key + Copy + Owned, E>(
  self,
  ends: [Node],
  neighbors: fn(Node, Label, Direction) -> List<Node> fails E,
  most_edges: Limit? = none,
  most_matches: Limit? = none,
  most_questions: Limit? = none,
) -> LimitedSearch<Node, Label> fails PatternTooLarge | E {
  var search = LimitedSearch { so_far: Matches.begin(self, ends, :backward, most_edges) }
  search.carry_on(neighbors, most_matches, most_questions)
  search
}

// Like `shortest_path`, with the limits on edges and on questions of `limited_search_from`.
pub fn Pattern.limited_shortest_path<Node: Key + Copy + Owned, Label: Key + Copy + Owned, E>(
  self,
  start: Node,
  take end: Node,
  neighbors: fn(Node, Label, Direction) -> List<Node> fails E,
  most_edges: Limit? = none,
  most_questions: Limit? = none,
) -> PathSearch<Node, Label> fails PatternTooLarge | E {
  var search = PathSearch { so_far: Matches.begin(self, [start], :forward, most_edges), end }
  search.carry_on(neighbors, most_questions)
  search
}

// Sets up a search that hasn't found or asked anything yet.
fn Matches.begin(
  pattern: Pattern<Node, Label>,
  known: [Node],
  direction: Direction,
  most_edges: Limit?,
) -> Matches<Node, Label> fails PatternTooLarge {
  Matches { search: Search.new(Automaton.new(pattern, direction), known, most_edges), direction }
}

fn Matches.finding<Node, Label, T>(self, take found: T?) -> Finding<T> {
  if take found is some(value) { return :found(value) }
  if @search.is_finished { :no_match } else { :not_known_yet }
}

// A search that may be unfinished. Its matches so far are the first ones of the finished answer,
// with the same distances and witnesses.
pub type LimitedSearch<Node: Key + Copy + Owned, Label: Key + Copy + Owned> {
  so_far: Matches<Node, Label>,
}

// Searches on from where it stopped, with limits on the further matches and questions. `neighbors`
// has to describe the same graph as before. If it fails, the search keeps every answer and match so
// far, and can be carried on again. This does nothing to a finished search.
pub fn LimitedSearch.carry_on<Node, Label, E>(
  edit self,
  neighbors: fn(Node, Label, Direction) -> List<Node> fails E,
  most_matches: Limit? = none,
  most_questions: Limit? = none,
) fails E {
  @so_far.search.carry_on(none, most_matches, most_questions, neighbors)
}

pub fn LimitedSearch.is_finished(self) -> Bool { @so_far.search.is_finished }

// Returns how many matches it has so far.
pub fn LimitedSearch.count(self) -> Size { @so_far.search.found.size }

// Returns the matches so far, nearest first, without the first `skip` of them. It takes no time for
// the ones that it skips, so pass an earlier `count()` to read just what's new.
pub fn LimitedSearch.nodes(self, skip: Size = 0) -> List<Node> {
  @found_after(skip).map(visit => @so_far.search.node_at(visit))
}

// Returns a witness for each of `nodes(skip)`, in that order.
pub fn LimitedSearch.witnesses(self, skip: Size = 0) -> List<Witness<Node, Label>> {
  @found_after(skip).map(visit => @so_far.witness_of(visit))
}

fn LimitedSearch.found_after(self, skip: Size) -> [u32] {
  @so_far.search.found[min(skip, @count())..]
}

// Says whether this node matches, and if so, the fewest edges in a path that makes it match.
pub fn LimitedSearch.distance(self, node: Node) -> Finding<Int> {
  @so_far.finding(@so_far.distance(node))
}

// Says whether this node matches, and if so, gives such a path.
pub fn LimitedSearch.witness(self, node: Node) -> Finding<Witness<Node, Label>> {
  @so_far.finding(@so_far.witness(node))
}

// Returns a number of edges that any match still to come must have, or none if it's finished. It's
// never below the last match's distance.
pub fn LimitedSearch.least_edges_to_come(self) -> Int? {
  if @is_finished() { none } else { @so_far.search.least_edges_to_come() }
}

// Like `Matches.subgraph`, but it's none while the search is unfinished, as edges could be missing.
pub fn LimitedSearch.subgraph(self) -> Subgraph<Node, Label>? {
  if @is_finished() { @so_far.subgraph() } else { none }
}

// Like `Matches.subgraph_for`, but it's none while the search is unfinished.
pub fn LimitedSearch.subgraph_for(self, nodes: [Node]) -> Subgraph<Node, Label>? {
  if @is_finished() { @so_far.subgraph_for(nodes) } else { none }
}

// A search for a shortest path, which may be unfinished.
pub type PathSearch<Node: Key + Copy + Owned, Label: Key + Copy + Owned> {
  so_far: Matches<Node, Label>,
  end: Node,
}

// Like `LimitedSearch.carry_on`, but it stops as soon as it has the path.
pub fn PathSearch.carry_on<Node, Label, E>(
  edit self,
  neighbors: fn(Node, Label, Direction) -> List<Node> fails E,
  most_questions: Limit? = none,
) fails E {
  if not @is_finished() {
    @so_far.search.carry_on(@end, none, most_questions, neighbors)
  }
}

// Returns whether it has the path, or knows that there's none.
pub fn PathSearch.is_finished(self) -> Bool { @so_far.search.is_finished or @so_far.has(@end) }

pub fn PathSearch.path(self) -> Finding<Witness<Node, Label>> {
  @so_far.finding(@so_far.witness(@end))
}

// Returns a number of edges that the path must have, if there is one, or none if it's finished.
pub fn PathSearch.least_edges_to_come(self) -> Int? {
  if @is_finished() { none } else { @so_far.search.least_edges_to_come() }
}
