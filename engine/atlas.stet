// The part of the caller's graph that a search has seen. A node's number is its position in
// `nodes`.

// Asks which nodes a link leads to from a node.
pub data Question { node: u32, link: u32 }

pub type Atlas<Node: Key + Copy + Owned> {
  pub readonly nodes: Map<Node, ()> = Map(),
  pub readonly answers: Map<Question, List<u32>> = Map(),
}
  claim every _, answer in @answers {
    every node in answer { node < @nodes.size }
  }

pub fn Atlas.new() -> Atlas<Node> { Atlas {} }

// Returns a node's number, and gives it the next one if it's new.
pub fn Atlas.number(edit self, node: Node) -> u32 {
  from node

  claim result < @nodes.size and @nodes.key_at(result) == node
  claim @extends(old self) and identical(@answers, old @answers)

  u32(@nodes.position_or_insert(node, ()))
}

pub fn Atlas.record(edit self, question: Question, neighbors: [Node]) {
  require not @answers.has(question)
  claim @answers.get(question) is some(answer) and @numbers(neighbors, answer)
  claim @extends(old self)
  claim every node, _ in @nodes { (old @nodes).has(node) or neighbors.has(node) }
  claim every _, answer in old @answers {
    every node: Node { @lists(answer, node) == (old self).lists(answer, node) }
  }

  claim @answers.size == old @answers.size + 1
  claim every other: Question {
    other == question or @answers.get(other) == (old @answers).get(other)
  }

  var answer = List<u32>()
  for node in neighbors { answer.push(@number(node)) }

  @answers[question] = answer
}

// Whether `answer` has the number of each of these nodes, in order.
pub spec fn Atlas.numbers(self, nodes: [Node], answer: [u32]) -> Bool {
  opaque

  claim if result {
    every node: Node { nodes.has(node) == @lists(answer, node) }
  }

  answer.size == nodes.size
    and every i, number in answer { number < @nodes.size and @nodes.key_at(number) == nodes[i] }
}

pub spec fn Atlas.is_among(self, nodes: [Node]) -> Bool {
  opaque
  every node, _ in @nodes { nodes.has(node) }
}

pub spec fn Atlas.lists(self, answer: [u32], node: Node) -> Bool {
  @nodes.position(node) is some(number) and answer.has(u32(number))
}

pub proof fn Atlas.still_numbers(self, earlier: Atlas<Node>, nodes: [Node], answer: [u32]) {
  about @extends(earlier), earlier.numbers(nodes, answer)

  require @extends(earlier) and earlier.numbers(nodes, answer)

  claim @numbers(nodes, answer)
}

// Whether every number and answer that `earlier` had is still the same.
pub spec fn Atlas.extends(self, earlier: Atlas<Node>) -> Bool {
  earlier.nodes.size <= @nodes.size
    and (every node in 0..earlier.nodes.size {
      identical(@nodes.key_at(node), earlier.nodes.key_at(node))
    })
    and every question: Question {
      not earlier.answers.has(question) or @answers.get(question) == earlier.answers.get(question)
    }
}
