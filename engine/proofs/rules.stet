// What it means for a search to be right. Nothing here runs.

part of search

spec fn is_origin(place: Place, origin_count: Int) -> Bool {
  place.stage == first_stage and place.node < origin_count
}

// Whether the search's origins are exactly these nodes.
pub spec fn Search.begins_at(self, origins: [Node]) -> Bool {
  (every node in 0..@origin_count { origins.has(@atlas.nodes.key_at(node)) })
    and every origin in origins { @has_origin(origin) }
}

pub spec fn Search.has_origin(self, node: Node) -> Bool {
  @atlas.nodes.position(node) is some(number) and number < @origin_count
}

// The stored answer to the question of where a link leads from a node.
spec fn Search.answer_to(self, from: Node, link: Link<Label>) -> [u32]? {
  (node, number) = (try @atlas.nodes.position(from), try @automaton.links.position(link))
  @atlas.answers.get(Question { node: u32(node), link: u32(number) })
}

pub spec fn Search.has_asked(self, from: Node, link: Link<Label>) -> Bool {
  @answer_to(from, link) is not none
}

// Whether the stored answer lists `to`.
pub spec fn Search.was_told(self, from: Node, link: Link<Label>, to: Node) -> Bool {
  @answer_to(from, link) is some(answer) and @atlas.lists(answer, to)
}

// Whether each stored answer is just what the neighbor function returns for its question.
pub spec fn Search.agrees_with<Node, Label, E>(
  self,
  neighbors: fn(Node, Label, Direction) -> List<Node> fails E,
) -> Bool {
  are_answers_of(neighbors, @automaton.links, @atlas)
}

spec fn are_answers_of<Node: Key + Copy + Owned, Label: Key + Copy + Owned, E>(
  neighbors: fn(Node, Label, Direction) -> List<Node> fails E,
  links: Set<Link<Label>>,
  atlas: Atlas<Node>,
) -> Bool {
  opaque
  every question, answer in atlas.answers {
    question.node < atlas.nodes.size and question.link < links.size and {
      Link { label, direction } = links.key_at(question.link)
      neighbors(atlas.nodes.key_at(question.node), label, direction) returns listed
        and atlas.numbers(listed, answer)
    }
  }
}

// An atlas that gains one answer of the neighbor function's still has only those.
proof fn adds_an_answer<Node: Key + Copy + Owned, Label: Key + Copy + Owned, E>(
  neighbors: fn(Node, Label, Direction) -> List<Node> fails E,
  links: Set<Link<Label>>,
  earlier: Atlas<Node>,
  atlas: Atlas<Node>,
  question: Question,
) {
  spec link = links.key_at(question.link)

  require question.node < earlier.nodes.size and question.link < links.size
  require are_answers_of(neighbors, links, earlier) and atlas.extends(earlier)
  require every other: Question {
    other == question or atlas.answers.get(other) == earlier.answers.get(other)
  }

  require atlas.answers.get(question) is some(answer)
    and neighbors(earlier.nodes.key_at(question.node), link.label, link.direction) returns listed
    and atlas.numbers(listed, answer)

  claim are_answers_of(neighbors, links, atlas)
}

// Whether it has found and visited nothing new, though the atlas may have grown.
spec fn Search.has_only_learned_since(self, earlier: Search<Node, Label>) -> Bool {
  @skipped == earlier.skipped
    and @stepped == earlier.stepped
    and @ranked == earlier.ranked
    and @found == earlier.found
    and identical(@waiting, earlier.waiting)
    and @is_finished == earlier.is_finished
    and identical(@trail, earlier.trail)
    and @is_continuation_of(earlier)
}

// Whether it has the same pattern, origins, limit on edges and order, and all of the earlier
// answers.
pub spec fn Search.is_continuation_of(self, earlier: Search<Node, Label>) -> Bool {
  identical(@automaton, earlier.automaton)
    and @origin_count == earlier.origin_count
    and @most_edges == earlier.most_edges
    and identical(@order, earlier.order)
    and @atlas.extends(earlier.atlas)
}

// Whether what's new in the atlas came from the neighbor function.
spec fn Search.learned_from<Node, Label, E>(
  self,
  neighbors: fn(Node, Label, Direction) -> List<Node> fails E,
  earlier: Search<Node, Label>,
) -> Bool {
  (not earlier.agrees_with(neighbors) or @agrees_with(neighbors))
    and (every edges: List<Edge<Node, Label>> {
      if describes(neighbors, edges) and earlier.is_true_to(edges) { @is_true_to(edges) }
    })
    and every nodes: List<Node> {
      if is_closed_under(nodes, neighbors) and earlier.atlas.is_among(nodes) {
        @atlas.is_among(nodes)
      }
    }
}

// Whether the pattern has this move, and the graph has the edge or the node passes the test.
pub spec fn allows<Node: Key + Copy + Owned, Label: Key + Copy + Owned>(
  automaton: Automaton<Node, Label>,
  atlas: Atlas<Node>,
  from: Place,
  link: u32?,
  to: Place,
) -> Bool {
  stage = automaton.stages.get(from.stage) else return false
  if link is some(number) {
    stage.steps.has(Step { link: number, to: to.stage })
      and atlas.answers.get(Question { node: from.node, link: number }) is some(answer)
      and answer.has(to.node)
  } else {
    to.node == from.node and from.node < atlas.nodes.size and any skip in stage.skips {
      skip.to == to.stage and passes(automaton.tests, skip, atlas.nodes.key_at(from.node))
    }
  }
}

// The trail begins only at the origins, and has only moves that are allowed.
spec fn is_sound<Node: Key + Copy + Owned, Label: Key + Copy + Owned>(
  automaton: Automaton<Node, Label>,
  atlas: Atlas<Node>,
  origin_count: Int,
  trail: Trail,
) -> Bool {
  visits = trail.visits
  (every at in 0..visits.size {
    visits.key_at(at).node < atlas.nodes.size and visits.key_at(at).stage < automaton.stages.size
  })
    and (every at in 0..visits.size {
      trail.has_way_into(at)
        or (visits.value_at(at).last_step is none and is_origin(visits.key_at(at), origin_count))
    })
    and every move in trail.moves {
      allows(automaton, atlas, visits.key_at(move.from), move.link, visits.key_at(move.to))
    }
}

spec fn reaches_by_skips<Node: Key + Copy + Owned>(
  tests: [Test<Node>],
  atlas: Atlas<Node>,
  trail: Trail,
  from: u32,
  node: u32,
  skips: [Skip],
  distance: Int,
) -> Bool {
  node < atlas.nodes.size and every skip in skips {
    if passes(tests, skip, atlas.nodes.key_at(node)) {
      trail.has_moved(from, none, Place { node, stage: skip.to }, distance)
    }
  }
}

spec fn reaches_by_steps<Node: Key + Copy + Owned>(
  atlas: Atlas<Node>,
  trail: Trail,
  from: u32,
  node: u32,
  steps: [Step],
  distance: Int,
) -> Bool {
  every step in steps {
    atlas.answers.get(Question { node, link: step.link }) is some(answer) and every next in answer {
      trail.has_moved(from, step.link, Place { node: next, stage: step.to }, distance)
    }
  }
}

// Whether every skip that's allowed from this visit was recorded, and leads no farther.
spec fn has_taken_skips<Node: Key + Copy + Owned, Label: Key + Copy + Owned>(
  automaton: Automaton<Node, Label>,
  atlas: Atlas<Node>,
  trail: Trail,
  at: Int,
) -> Bool {
  (place, visit) = (trail.visits.key_at(at), trail.visits.value_at(at))
  automaton.stages.get(place.stage) is some(stage)
    and reaches_by_skips(
      automaton.tests,
      atlas,
      trail,
      u32(at),
      place.node,
      stage.skips,
      visit.distance,
    )
}

// Whether each step from this visit was asked about and recorded, and leads at most one edge on.
spec fn has_taken_steps<Node: Key + Copy + Owned, Label: Key + Copy + Owned>(
  automaton: Automaton<Node, Label>,
  atlas: Atlas<Node>,
  trail: Trail,
  at: Int,
) -> Bool {
  (place, visit) = (trail.visits.key_at(at), trail.visits.value_at(at))
  automaton.stages.get(place.stage) is some(stage)
    and reaches_by_steps(atlas, trail, u32(at), place.node, stage.steps, visit.distance + 1)
}

// The steps that were taken from a visit stay taken as the trail grows.
proof fn keeps_steps<Node: Key + Copy + Owned, Label: Key + Copy + Owned>(
  automaton: Automaton<Node, Label>,
  atlas: Atlas<Node>,
  earlier: Trail,
  trail: Trail,
  at: Int,
) {
  require 0 <= at < earlier.visits.size <= trail.visits.size
  require trail.visits.key_at(at) == earlier.visits.key_at(at)
  require trail.keeps(earlier) and trail.keeps_moves(earlier)
  require has_taken_steps(automaton, atlas, earlier, at)
  claim has_taken_steps(automaton, atlas, trail, at)
}

// Whether the first `count` steps from this visit have answers.
spec fn has_answers<Node: Key + Copy + Owned, Label: Key + Copy + Owned>(
  automaton: Automaton<Node, Label>,
  atlas: Atlas<Node>,
  trail: Trail,
  at: Int,
  count: Int,
) -> Bool {
  if count == 0 { return true }
  0 <= at < trail.visits.size and {
    place = trail.visits.key_at(at)
    automaton.stages.get(place.stage) is some(stage)
      and count <= stage.steps.size
      and every i in 0..count {
        atlas.answers.has(Question { node: place.node, link: stage.steps[i].link })
      }
  }
}

// Whether the next step to be taken has this question, and there's no answer to it yet.
spec fn Search.needs(self, question: Question) -> Bool {
  question.node < @atlas.nodes.size
    and question.link < @automaton.links.size
    and not @atlas.answers.has(question)
    and @stepped < @trail.visits.size
    and {
      Place { node, stage } = @trail.visits.key_at(@stepped)
      @automaton.stages[stage].steps.get(@answered) is some(step)
        and question == Question { node, link: step.link }
    }
}

pub spec fn Search.needs_answer(self) -> Bool {
  any question: Question { @needs(question) }
}

// Whether it has reached a limit on matches that was given when it had `found_before`.
pub spec fn Search.has_enough(self, found_before: Int, most_matches: Int?) -> Bool {
  most_matches is some(most) and @found.size == found_before + most
}

spec fn Search.has_answers_for(self, visit: Int) -> Bool {
  0 <= visit < @trail.visits.size and {
    Place { node, stage } = @trail.visits.key_at(visit)
    every step in @automaton.stages[stage].steps {
      @atlas.answers.has(Question { node, link: step.link })
    }
  }
}

spec fn Search.knows_the_same_as(self, earlier: Search<Node, Label>) -> Bool {
  identical(@automaton, earlier.automaton)
    and identical(@atlas, earlier.atlas)
    and @origin_count == earlier.origin_count
    and @most_edges == earlier.most_edges
    and identical(@order, earlier.order)
}

// Whether each of the first `count` visits that's at the last stage is either found or waiting, and
// no other is. They come once each and nearest first, and only the newest layer's can be waiting.
spec fn lists_matches(found: [u32], waiting: Set<u32>, trail: Trail, count: Int) -> Bool {
  count <= trail.visits.size
    and (every visit in found { visit < count and not waiting.has(visit) })
    and (every visit in waiting {
      visit < count
        and count == trail.visits.size
        and trail.distance(visit) == trail.distance(u32(count - 1))
    })
    and (every visit in 0..count {
      (found.has(u32(visit)) or waiting.has(u32(visit)))
        == (trail.visits.key_at(visit).stage == last_stage)
    })
    and every later in 0..found.size {
      every earlier in 0..later {
        found[earlier] != found[later]
          and trail.distance(found[earlier]) <= trail.distance(found[later])
      }
    }
}

// Whether the first `count` visits are whole layers, so that no other visit is or will be as near,
// and the rest are all in the next layer.
spec fn ends_a_layer(trail: Trail, count: Int, stepped: Int) -> Bool {
  visits = trail.visits
  0 <= stepped <= count <= visits.size
    and (count == visits.size or trail.is_within(visits.value_at(count).distance))
    and (count == 0
      or count == visits.size
      or visits.value_at(count - 1).distance < visits.value_at(count).distance)
    and (stepped == count
      or visits.value_at(count - 1).distance == visits.value_at(stepped).distance)
}

spec fn is_rising(visits: [u32]) -> Bool {
  every later in 0..visits.size {
    every earlier in 0..later { visits[earlier] < visits[later] }
  }
}

spec fn Search.is_unranked_match(self, visit: u32) -> Bool {
  @ranked <= visit < @skipped and @trail.place(visit).stage == last_stage
}

// Whether the node's match has its place in the list, though it may still be waiting.
pub spec fn Search.has_ranked(self, node: Node) -> Bool {
  @visit_at(node, last_stage) is some(visit) and visit < @ranked
}

pub spec fn Search.has_match(self, node: Node) -> Bool { @match_of(node) is not none }

pub spec fn Search.visit_at(self, node: Node, stage: Int) -> u32? {
  place = Place { node: u32(try @atlas.nodes.position(node)), stage: try u32.of(stage) }
  u32(try @trail.visits.position(place))
}

// Each visit is of a different pair of a node and a stage.
proof fn Search.has_few_visits(self, nodes: [Node]) {
  require @atlas.is_among(nodes)
  claim @trail.visits.size <= nodes.size * @automaton.stages.size

  (node_count, stage_count) = (@atlas.nodes.size, @automaton.stages.size)
  pigeonhole(@atlas.nodes.keys(), node => node, nodes)
  pigeonhole_in_range(
    @trail.visits.keys(),
    place => Int(place.node) * stage_count + place.stage,
    0,
    node_count * stage_count,
  )
}
