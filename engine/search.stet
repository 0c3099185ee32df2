// Explores a graph and a pattern together, breadth first.

part proofs/paths, proofs/rules, proofs/flags

import ../meaning { Walk, describes, edge_along, is_allowed, is_closed_under, lists_neighbors }
import ../pathfit { Direction, Edge, Limit, Order }
import ./atlas { Atlas, Question }
import ./automaton { Automaton, Link, Marking, Skip, Step, Test, first_stage, last_stage, passes }
import ./trail { Move, Moves, Place, Trail, edge_count }

// The trail's visits are also the queue. `skipped` and `stepped` count the ones whose skips and
// whose steps have been taken. The next one's first `answered` steps are known to have answers.
//
// `ranked` counts the visits whose matches have their place in the list. With no order, that's all
// that have had their skips taken. With one, it goes up by a layer at a time, which is all the
// visits at one distance. The order has no say in what's visited or asked.
pub type Search<Node: Key + Copy + Owned, Label: Key + Copy + Owned> {
  pub readonly automaton: Automaton<Node, Label>,
  // Only paths with at most this many edges count.
  pub readonly most_edges: Limit?,
  pub readonly order: Order<Node>?,
  pub readonly atlas: Atlas<Node>,
  pub readonly trail: Trail,
  // The matches that have been listed. Each is a visit at the pattern's last stage.
  pub readonly found: List<u32> = [],
  pub readonly is_finished: Bool = false,
  // The origins are numbered before any other node.
  origin_count: Size,
  skipped: Size = 0,
  stepped: Size = 0,
  answered: Size = 0,
  ranked: Size = 0,
  // The ranked matches that aren't in `found` yet, with the next one last. It's a stack, but
  // `match_of` has to ask whether a visit is in it, and a List would take a scan of a whole layer
  // for that. A Set keeps its keys in order as long as only the last is ever removed.
  waiting: Set<u32> = Set(),
}
  claim @stepped <= @ranked <= @skipped <= @trail.visits.size
  claim if @is_finished {
    @ranked == @trail.visits.size
      and @waiting.is_empty()
      and not can_step(@trail, @stepped, @most_edges)
  }
  claim has_answers(@automaton, @atlas, @trail, @stepped, @answered)
  claim lists_matches(@found, @waiting, @trail, @ranked)
  claim if @order is none {
    @ranked == @skipped and @waiting.is_empty() and is_rising(@found)
  } else {
    ends_a_layer(@trail, @ranked, @stepped)
  }

  // Nothing has been visited beyond where the next move would lead, so a first visit is the best.
  claim @trail.is_nearest_first()
  claim if @skipped < @trail.visits.size {
    @trail.is_within(@trail.visits.value_at(@skipped).distance)
  }
  claim if @stepped < @trail.visits.size {
    @trail.is_within(@trail.visits.value_at(@stepped).distance + 1)
  }

  // Nor has anything been visited beyond the limit.
  claim if @most_edges is some(most) { @trail.is_within(most) }

  // The moves were made nearest first too.
  claim @trail.has_moves_nearest_first()
  claim if @skipped < @trail.visits.size {
    @trail.last_move_distance() <= @trail.visits.value_at(@skipped).distance
  }
  claim if @stepped < @trail.visits.size {
    @trail.last_move_distance() <= @trail.visits.value_at(@stepped).distance + 1
  }

  // Every move that was made is allowed.
  claim @origin_count <= @atlas.nodes.size
  claim is_sound(@automaton, @atlas, @origin_count, @trail)

  // No origin was left out, and nor was any move from a visit that has had its turn.
  claim every node in 0..@origin_count {
    @trail.reaches(Place { node: u32(node), stage: first_stage }, 0)
  }
  claim every at in 0..@skipped { has_taken_skips(@automaton, @atlas, @trail, at) }
  claim every at in 0..@stepped { has_taken_steps(@automaton, @atlas, @trail, at) }

// Sets up a search that hasn't found or asked anything yet. `carry_on` does the rest.
pub fn Search.new(
  take automaton: Automaton<Node, Label>,
  origins: [Node],
  most_edges: Limit?,
  take order: Order<Node>?,
) -> Search<Node, Label> {
  claim result.most_edges == most_edges and identical(result.order, old order)
  claim identical(result.automaton, old automaton) and result.begins_at(origins)
  claim result.atlas.answers.is_empty() and result.atlas.is_among(origins)
  claim result.skipped == 0
    and result.stepped == 0
    and not result.is_finished
    and result.found.is_empty()

  var atlas = Atlas<Node>.new(), trail = Trail.new()
  for done, origin in origins {
    invariant every node, _ in atlas.nodes { origins.has(node) }
    invariant every node in origins[..done] { atlas.nodes.has(node) }
    invariant every node in 0..atlas.nodes.size {
      trail.reaches(Place { node: u32(node), stage: first_stage }, 0)
    }

    invariant trail.is_within(0) and trail.moves.is_empty()
    invariant every at in 0..trail.visits.size {
      is_origin(trail.visits.key_at(at), atlas.nodes.size)
    }

    trail.add_origin(Place { node: atlas.number(origin), stage: first_stage })
  }

  Search { origin_count: atlas.nodes.size, automaton, most_edges, order, atlas, trail }
}

// Goes on from where the search stopped, until it's finished, has found `goal`, has found
// `most_matches` more, or needs more than `most_questions` new answers. A failure of the neighbor
// function leaves it ready to go on again. Only a search with no order stops at a goal.
pub fn Search.carry_on<Node, Label, E>(
  edit self,
  neighbors: fn(Node, Label, Direction) -> List<Node> fails E,
  most_matches: Limit? = none,
  most_questions: Limit? = none,
  goal: Node? = none,
) fails E {
  // Even if it fails, it's still the same search, and has lost no answer. These are two claims,
  // since one that calls `neighbors` is of no use to an importer whose function has effects.
  claim @is_continuation_of(old self)
  claim @learned_from(neighbors, old self)
  claim if old @is_finished { identical(self, old self) and call_neighbors never called }

  // It stays within its limits, and stops only for one of the reasons above.
  claim is_allowed(@found.size - old @found.size, most_matches)
  claim is_allowed(call_neighbors.calls.size, most_questions)
  claim if not old @is_finished and @has_enough(old @found.size, most_matches) { not @is_finished }
  claim if succeeds {
    @is_finished
      or (goal is some(node) and @has_match(node))
      or @has_enough(old @found.size, most_matches)
      or (most_questions is some(most)
        and @atlas.answers.size == old @atlas.answers.size + most
        and @needs_answer())
  }

  // No failure is swallowed, and each other call gives a new answer, so no question that has been
  // answered is asked again.
  claim if succeeds { call_neighbors never failed }
  claim old @atlas.answers.size + call_neighbors.calls.size
    == @atlas.answers.size + if fails { 1 } else { 0 }

  // An endless graph ends the search too, when the trail runs out of room. So the second claim adds
  // that a finite one takes no more turns, over all calls, than its nodes times the stages. It
  // holds at every turn, and not just for calls that return.
  claim terminates
  claim before Search.take_skips(_) {
    every nodes: List<Node> {
      if (old @atlas).is_among(nodes) and is_closed_under(nodes, neighbors) {
        old @skipped + Search.take_skips.calls.size < nodes.size * old @automaton.stages.size
      }
    }
  }

  claim before Search.take_steps(_) {
    old @stepped + Search.take_steps.calls.size < old @skipped + Search.take_skips.calls.size
  }

  if @is_finished { return }
  (found_before, answers_before) = (@found.size, @atlas.answers.size)
  while @advance(goal, found_before, most_matches) is some(question) {
    decreases (1 << 32) - @atlas.answers.size
    invariant Search.take_skips.calls.size == @skipped - old @skipped
    invariant Search.take_steps.calls.size == @stepped - old @stepped
    invariant @is_continuation_of(old self) and not @is_finished
    invariant @learned_from(neighbors, old self)

    // Each call gives one answer, so limiting the answers limits the questions.
    invariant is_allowed(@atlas.answers.size - answers_before, most_questions)
    invariant call_neighbors.calls.size == @atlas.answers.size - answers_before

    if not is_below(@atlas.answers.size - answers_before, most_questions) { return }
    @ask_one(question, neighbors)
  }
}

// Goes as far as it can with the answers that it has, and returns the question that it needs next.
// It returns none if it's finished, has found `goal`, or has `most_matches` since `found_before`.
fn Search.advance(edit self, goal: Node?, found_before: Size, most_matches: Limit?) -> Question? {
  proved require not @is_finished and is_allowed(@found.size - found_before, most_matches)
  claim terminates
  claim @knows_the_same_as(old self) and is_allowed(@found.size - found_before, most_matches)
  claim if result is some(question) {
    @needs(question) and not @is_finished
  } else {
    @is_finished
      or (goal is some(node) and @has_match(node))
      or @has_enough(found_before, most_matches)
  }

  claim if @has_enough(found_before, most_matches) { not @is_finished }
  claim Search.take_skips.calls.size == @skipped - old @skipped
  claim Search.take_steps.calls.size == @stepped - old @stepped

  while is_below(@found.size - found_before, most_matches) {
    // Each turn lowers this sum. Taking skips or steps raises `skipped` or `stepped`, and listing a
    // match shrinks `waiting`. Ranking n visits can add n to `waiting`, so `ranked` counts double.
    // No count passes 2^32, the most visits there can be, so starting at 4 * 2^32 is enough.
    decreases (1 << 34) - @skipped - @stepped - 2 * @ranked + @waiting.size
    invariant Search.take_skips.calls.size == @skipped - old @skipped
    invariant Search.take_steps.calls.size == @stepped - old @stepped

    // A skip adds no edge, so all the skips that are due go before the next step.
    if @skipped < @trail.visits.size {
      prove every nodes: List<Node> {
        if @atlas.is_among(nodes) { @trail.visits.size <= nodes.size * @automaton.stages.size }
      } by {
        @has_few_visits(nodes)
      }

      @take_skips()
      if goal is some(node) and @order is none and @is_match_of(u32(@skipped - 1), node) { break }
    } else if not @waiting.is_empty() {
      @list_next()
    } else if @ranked < @skipped and @ranked <= @stepped {
      // Every step from the nearer layers has been taken, so the newest one is whole.
      @rank_layer()
    } else if can_step(@trail, @stepped, @most_edges) {
      if @next_question() is some(question) { return question }
      @take_steps()
    } else {
      @is_finished = true
      break
    }
  }

  none
}

// Visits come nearest first, so if this one has no edge to spare, no later one has.
fn can_step(trail: Trail, visit: Size, most_edges: Limit?) -> Bool {
  visit < trail.visits.size and is_below(trail.distance(u32(visit)), most_edges)
}

fn is_below(count: Int, limit: Limit?) -> Bool {
  if limit is some(most) { count < most } else { true }
}

// Returns a number of edges that any match that isn't in `found` yet must have.
pub fn Search.least_edges_to_come(self) -> Int {
  claim every visit in 0..@skipped { @is_finished or @trail.distance(u32(visit)) <= result }
  claim result <= @frontier()

  if not @waiting.is_empty() { return @trail.distance(@waiting.key_at(0)) }
  if @ranked < @trail.visits.size { return @trail.distance(u32(@ranked)) }
  if @stepped < @trail.visits.size { return Int(@trail.distance(u32(@stepped))) + 1 }

  // No match is left to come, so any number will do that isn't below a distance.
  @trail.visits.size
}

// Returns the visit that makes this node match, if that has been found.
pub fn Search.match_of(self, node: Node) -> u32? {
  place = Place { node: u32(try @atlas.nodes.position(node)), stage: last_stage }
  visit = try @trail.visits.position(place)

  // One step can lead to many matches, so the trail may have more than the limit allows.
  if visit < @ranked and not @waiting.has(u32(visit)) { u32(visit) } else { none }
}

pub fn Search.node_at(self, visit: u32) -> read Node {
  @atlas.nodes.key_at(@trail.place(visit).node)
}

fn Search.is_match_of(self, visit: u32, node: Node) -> Bool {
  @trail.place(visit).stage == last_stage and @node_at(visit) == node
}

// Takes the skips of the next visit that's waiting for that.
fn Search.take_skips(edit self) {
  require @skipped < @trail.visits.size
  claim @skipped == old @skipped + 1 and @stepped == old @stepped and @knows_the_same_as(old self)
  claim @trail.visits.key_at(old @skipped) == (old @trail).visits.key_at(old @skipped)
  claim old @found.size <= @found.size <= old @found.size + 1 and @is_finished == old @is_finished
  claim @ranked >= old @ranked and @waiting.is_empty()

  visit = u32(@skipped)
  Place { node, stage } = @trail.place(visit)
  skips = @automaton.stages[stage].skips
  for done, skip in skips {
    invariant @trail.keeps(old @trail) and @trail.keeps_moves(old @trail)
    invariant reaches_by_skips(
      @automaton.tests,
      @atlas,
      @trail,
      visit,
      node,
      skips[..done],
      @trail.distance(visit),
    )
    invariant @trail.extends_at(old @trail, @trail.distance(visit))
    invariant @trail.has_moves_nearest_first()
      and @trail.last_move_distance() <= @trail.distance(visit)
    invariant is_sound(@automaton, @atlas, @origin_count, @trail)

    if not @automaton.can_take(skip, @atlas.nodes.key_at(node)) { continue }
    @trail.add_move(visit, none, Place { node, stage: skip.to })
  }

  @skipped += 1
  if @order is none {
    if stage == last_stage { @found.push(visit) }
    @ranked = @skipped
  }
}

// Puts the matches of the newest layer in order, to wait for their turn in the list.
fn Search.rank_layer(edit self) {
  proved require @stepped == @ranked < @skipped and @skipped == @trail.visits.size
  proved require @waiting.is_empty()
  claim identical(self, Search { ..old self, ranked: @skipped, waiting: @waiting })
  claim @waiting.size <= @skipped - old @ranked

  matches = @sorted_layer()
  @waiting = Set.of(matches.reversed())
  prove every visit: u32 { @waiting.has(visit) == matches.has(visit) }

  @ranked = @skipped
}

// Returns the newest layer's matches in order. The claim that they are is in proved.stet, since one
// that calls the order can't be proved in a program that imports this and never gives an order.
pub fn Search.sorted_layer(self) -> List<u32> {
  claim result.size <= @skipped - @ranked
  claim every visit: u32 { result.has(visit) == @is_unranked_match(visit) }

  var matches = @unranked_matches()
  prove every visit in matches {
    visit < @trail.visits.size and @trail.place(visit).node < @atlas.nodes.size
  }

  // The sort is stable, so level matches stay in the order that they were visited.
  matches.sort_with((a, b) => @comes_before(a, b))

  matches
}

// This allows for no order, or else the sort couldn't be proved in a program that never gives one.
fn Search.comes_before(self, visit: u32, other: u32) -> Bool {
  @order is some(before) and before(@node_at(visit), @node_at(other))
}

fn Search.unranked_matches(self) -> List<u32> {
  claim result.size <= @skipped - @ranked
  claim every visit: u32 { result.has(visit) == @is_unranked_match(visit) }
  claim is_rising(result)

  var matches = List<u32>()
  for visit in u32(@ranked)..u32(@skipped) {
    if @trail.place(visit).stage == last_stage { matches.push(visit) }
  }

  matches
}

fn Search.list_next(edit self) {
  require not @waiting.is_empty()
  claim identical(self, Search { ..old self, found: @found, waiting: @waiting })
  claim @found.size == old @found.size + 1 and @waiting.size == old @waiting.size - 1

  visit = @waiting.key_at(@waiting.size - 1)
  @waiting.swap_remove(visit)
  @found.push(visit)
}

// Returns the next question that `take_steps` needs an answer to, if there is one. It keeps its
// place, so that a search that stops at each of a stage's many steps doesn't go over them again.
fn Search.next_question(edit self) -> Question? {
  require @stepped < @trail.visits.size
  claim terminates
  claim identical(self, Search { ..old self, answered: @answered })
  claim if result is some(question) { @needs(question) } else { @has_answers_for(@stepped) }

  Place { node, stage } = @trail.place(u32(@stepped))
  while @automaton.stages[stage].steps.get(@answered) is some(step) {
    decreases @automaton.stages[stage].steps.size - @answered

    question = Question { node, link: step.link }
    if not @atlas.answers.has(question) { return question }
    @answered += 1
  }

  none
}

fn Search.ask_one<Node, Label, E>(
  edit self,
  question: Question,
  neighbors: fn(Node, Label, Direction) -> List<Node> fails E,
) fails E {
  proved require @needs(question)
  claim @has_only_learned_since(old self)
  claim @learned_from(neighbors, old self)
  claim if succeeds {
    @atlas.answers.has(question) and @atlas.answers.size == old @atlas.answers.size + 1
  } else {
    identical(self, old self)
  }

  claim call_neighbors.calls.size == 1
  claim if succeeds { call_neighbors never failed }

  Link { label, direction } = @automaton.links.key_at(question.link)
  @record(question, call_neighbors(neighbors, @atlas.nodes.key_at(question.node), label, direction))

  // Without this step the proof takes minutes, and is near the prover's limit.
  prove if (old self).agrees_with(neighbors) { @agrees_with(neighbors) } by {
    adds_an_answer(neighbors, @automaton.links, old @atlas, @atlas, question)
  }
}

// A claim can't count the calls of a parameter, so they all go through here.
fn call_neighbors<Node, Label, E>(
  neighbors: fn(Node, Label, Direction) -> List<Node> fails E,
  node: Node,
  label: Label,
  direction: Direction,
) -> List<Node> fails E {
  neighbors(node, label, direction)
}

// This is apart from `ask_one` so that its proof doesn't have to be made for each neighbor
// function.
fn Search.record(edit self, question: Question, neighbors: [Node]) {
  spec from = (old @atlas).nodes.key_at(question.node)
  spec link = (old @automaton).links.key_at(question.link)

  proved require @needs(question)
  claim @has_only_learned_since(old self) and @atlas.answers.size == old @atlas.answers.size + 1
  claim @atlas.answers.get(question) is some(answer) and @atlas.numbers(neighbors, answer)
  claim every other: Question {
    other == question or @atlas.answers.get(other) == (old @atlas).answers.get(other)
  }

  claim every edges: List<Edge<Node, Label>> {
    if (old self).is_true_to(edges) and lists_neighbors(neighbors, from, link, edges) {
      @is_true_to(edges)
    }
  }

  claim every nodes: List<Node> {
    if (old @atlas).is_among(nodes) and (every node in neighbors { nodes.has(node) }) {
      @atlas.is_among(nodes)
    }
  }

  @atlas.record(question, neighbors)
  @answered += 1
}

// Takes the steps of the next visit that's waiting for that.
fn Search.take_steps(edit self) {
  require @stepped < @ranked and @skipped == @trail.visits.size
  proved require @waiting.is_empty()
  proved require can_step(@trail, @stepped, @most_edges)
  proved require @has_answers_for(@stepped)
  claim never panics
  claim @stepped == old @stepped + 1 and @skipped == old @skipped and @knows_the_same_as(old self)
  claim @found == old @found and @is_finished == old @is_finished
  claim @ranked == old @ranked and @waiting.is_empty()

  visit = u32(@stepped)
  Place { node, stage } = @trail.place(visit)
  steps = @automaton.stages[stage].steps
  spec distance = @trail.distance(visit) + 1
  for done, step in steps {
    invariant @trail.keeps(old @trail) and @trail.keeps_moves(old @trail)
    invariant reaches_by_steps(@atlas, @trail, visit, node, steps[..done], distance)
    invariant @trail.extends_at(old @trail, distance)
    invariant @trail.has_moves_nearest_first() and @trail.last_move_distance() <= distance
    invariant is_sound(@automaton, @atlas, @origin_count, @trail)

    answer = @atlas.answers[Question { node, link: step.link }]
    for at, next in answer {
      invariant @trail.keeps(old @trail) and @trail.keeps_moves(old @trail)
      invariant reaches_by_steps(@atlas, @trail, visit, node, steps[..done], distance)
      invariant every i in 0..at {
        @trail.has_moved(visit, step.link, Place { node: answer[i], stage: step.to }, distance)
      }

      invariant @trail.extends_at(old @trail, distance)
      invariant @trail.has_moves_nearest_first() and @trail.last_move_distance() <= distance
      invariant is_sound(@automaton, @atlas, @origin_count, @trail)

      @trail.add_move(visit, step.link, Place { node: next, stage: step.to })
    }
  }

  prove every at in 0..@stepped { has_taken_steps(@automaton, @atlas, @trail, at) } by {
    keeps_steps(@automaton, @atlas, old @trail, @trail, at)
  }

  prove has_taken_steps(@automaton, @atlas, @trail, visit)
  @stepped += 1
  @answered = 0
}
