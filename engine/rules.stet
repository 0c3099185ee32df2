// What it means for a search to be right. Nothing here runs.

part of search

spec fn passes<Node>(skip: Skip<Node>, node: Node) -> Bool {
  if skip.condition is some(condition) { condition(node) } else { true }
}

spec fn is_origin(place: Place, origin_count: Int) -> Bool {
  place.stage == first_stage and place.node < origin_count
}

// Whether the search's origins are exactly these nodes.
pub spec fn Search.begins_at(self, origins: [Node]) -> Bool {
  (every node in 0..@origin_count { origins.has(@atlas.nodes.key_at(node)) })
    and every origin in origins {
      @atlas.nodes.position(origin) is some(node) and node < @origin_count
    }
}

// Whether the pattern has this move, and the graph has the edge or the node passes the test.
pub spec fn allows<Node: Key + Copy + Owned, Label: Key + Copy + Owned>(
  automaton: Automaton<Node, Label>,
  atlas: Atlas<Node>,
  from: Place,
  link: u32?,
  to: Place,
) -> Bool {
  stage = automaton.stages.get(from.stage) else return false
  if link is some(number) {
    stage.steps.has(Step { link: number, to: to.stage })
      and atlas.answers.get(Question { node: from.node, link: number }) is some(answer)
      and answer.has(to.node)
  } else {
    to.node == from.node and from.node < atlas.nodes.size and any skip in stage.skips {
      skip.to == to.stage and passes(skip, atlas.nodes.key_at(from.node))
    }
  }
}

// The trail begins only at the origins, and has only moves that are allowed.
spec fn is_sound<Node: Key + Copy + Owned, Label: Key + Copy + Owned>(
  automaton: Automaton<Node, Label>,
  atlas: Atlas<Node>,
  origin_count: Int,
  trail: Trail,
) -> Bool {
  visits = trail.visits
  (every at in 0..visits.size { visits.key_at(at).node < atlas.nodes.size })
    and (every at in 0..visits.size {
      if visits.value_at(at).via is none { is_origin(visits.key_at(at), origin_count) }
    })
    and every move in trail.moves {
      allows(automaton, atlas, visits.key_at(move.from), move.link, visits.key_at(move.to))
    }
}
