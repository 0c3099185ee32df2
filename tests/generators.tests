// Makes random queries for the model. The values that Stet generates lean toward empty lists, and
// so toward queries that match nothing. These lean toward long paths.

import pathfit { Direction }
import random
import ./model { Arrow, Count, EdgeLimit, Label, Node, Query, Shape }

fn random_shape(edit rng: random.Rng, depth: Int) -> Shape {
  label = Label.all[rng.below(2)]
  if depth == 0 {
    return match rng.below(6) {
      0 => :is_not(rng.below(5))
      1 | 2 => :back(label)
      else => :step(label)
    }
  }

  body = random_shape(edit rng, depth - 1)
  match rng.below(11) {
    0 | 1 | 2 => :sequence([body, random_shape(edit rng, depth - 1)])
    3 | 4 => :choice([body, random_shape(edit rng, depth - 1)])
    5 => :reverse(body)
    6 => :optional(body)
    7 => :zero_or_more(body)
    8 => :one_or_more(body)
    9 => :repeat(body, rng.below(4), none)
    else => :repeat(body, rng.below(3), rng.below(4))
  }
}

pub fn random_query(edit rng: random.Rng) -> Query {
  shape = random_shape(edit rng, 2 + rng.below(4))
  graph = List.filled_by(4 + rng.below(9), _ => {
    Arrow { source: rng.below(5), label: Label.all[rng.below(2)], target: rng.below(5) }
  })

  known: List<Node> = List.filled_by(1 + rng.below(2), _ => rng.below(5))
  Query { shape, graph, known, direction: Direction.all[rng.below(2)] }
}

pub fn random_edge_limit(edit rng: random.Rng) -> EdgeLimit? {
  if rng.below(2) == 0 { none } else { rng.below(7) }
}

fn random_count(edit rng: random.Rng) -> Count? {
  if rng.below(3) == 0 { none } else { rng.below(3) }
}

// One call that carries a search on. Its neighbor function fails after `fails_after` answers.
pub data Turn { most_matches: Count?, most_questions: Count?, fails_after: Count? }

pub fn random_turn(edit rng: random.Rng) -> Turn {
  Turn {
    most_matches: random_count(edit rng),
    most_questions: random_count(edit rng),
    fails_after: random_count(edit rng),
  }
}
