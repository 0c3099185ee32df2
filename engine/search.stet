// Explores a graph and a pattern together, breadth first.

import ../pathfit { Direction }
import ./automaton { Automaton, Link, first_stage, last_stage }
import ./trail { Place, Trail }

pub type Search<Node: Key + Copy + Owned, Label: Key + Copy + Owned> {
  pub readonly automaton: Automaton<Node, Label>,
  // The nodes that have been met. A node's number is its position.
  pub readonly nodes: Map<Node, ()> = Map(),
  // The neighbors that the caller gave for each node and link that it was asked about.
  answers: Map<(u32, u32), List<u32>> = Map(),
  pub readonly trail: Trail = Trail.new(),
}

// Visits every place that the origins lead to, or stops as soon as `goal` is found to match.
pub fn Search.run<Node, Label, E>(
  take automaton: Automaton<Node, Label>,
  origins: [Node],
  goal: Node?,
  neighbors: fn(Node, Label, Direction) -> List<Node> fails E,
) -> Search<Node, Label> fails E {
  var search = Search { automaton }
  for origin in origins {
    node = number(edit search.nodes, origin)
    search.trail.add_origin(Place { node, stage: first_stage })
  }

  last_place: Place? = if goal is some(node) {
    Place { node: number(edit search.nodes, node), stage: last_stage }
  } else {
    none
  }

  // The visits are also the queue, and these count the ones whose skips and steps have been taken.
  // A skip adds no edge, so all the skips that are due go before the next step.
  var skipped: u32 = 0, stepped: u32 = 0
  while stepped < search.trail.visits.size {
    if skipped < search.trail.visits.size {
      if search.trail.place(skipped) == last_place { break }
      search.take_skips(skipped)
      skipped += 1
    } else {
      search.take_steps(stepped, neighbors)
      stepped += 1
    }
  }

  search
}

pub fn Search.node_at(self, visit: u32) -> read Node { @nodes.key_at(@trail.place(visit).node) }

fn number<Node: Key + Copy>(edit nodes: Map<Node, ()>, node: Node) -> u32 {
  from node

  u32(nodes.position_or_insert(node, ()))
}

fn Search.take_skips(edit self, visit: u32) {
  Place { node, stage } = @trail.place(visit)
  for skip in @automaton.stages[stage].skips {
    if skip.condition is some(passes) and not passes(@nodes.key_at(node)) { continue }
    @trail.add_move(visit, none, Place { node, stage: skip.to })
  }
}

fn Search.take_steps<Node, Label, E>(
  edit self,
  visit: u32,
  neighbors: fn(Node, Label, Direction) -> List<Node> fails E,
) fails E {
  Place { node, stage } = @trail.place(visit)
  for step in @automaton.stages[stage].steps {
    answer = @answers.get_or_insert_by((node, step.link), () => {
      Link { label, direction } = @automaton.links.key_at(step.link)
      neighbors(@nodes.key_at(node), label, direction).map(found => number(edit @nodes, found))
    })

    for next in answer {
      @trail.add_move(visit, step.link, Place { node: next, stage: step.to })
    }
  }
}
