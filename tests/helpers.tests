// The patterns and neighbor functions that several test files use. Nodes and labels are text.

import pathfit { Direction, Pattern, Subgraph }

pub type Route = Pattern<Text, Text>

pub const x: Route = :step("x")
pub const some_x: Route = :one_or_more(x)
pub const any_x: Route = :zero_or_more(x)

// Returns a node's neighbors in a graph that's written as "a-x-b b-y-c".
pub fn neighbors_in(graph: Str, node: Str, label: Str, direction: Direction) -> List<Text> {
  var found = List<Text>()
  for edge in graph.words() {
    [source, name, target] = edge.split('-').list() else panic("an edge has three parts")
    (near, far) = if direction is :forward { (source, target) } else { (target, source) }
    if near == node and name == label { found.push(far) }
  }

  found
}

// Answers as `neighbors_in` does, and adds the node's letter to `asked`.
pub fn noting(
  edit asked: Text,
  graph: Str,
  node: Str,
  label: Str,
  direction: Direction,
) -> List<Text> {
  asked.add(node)
  neighbors_in(graph, node, label, direction)
}

// Like `noting`, but it adds the whole question, as in "a x forward".
pub fn noting_questions(
  edit asked: List<Text>,
  graph: Str,
  node: Str,
  label: Str,
  direction: Direction,
) -> List<Text> {
  asked.push("{node} {label} {direction}")
  neighbors_in(graph, node, label, direction)
}

pub data Unreadable { node: Text }

// Answers as `neighbors_in` does, except that it fails if it's asked about the node `broken`.
pub fn failing_on(
  broken: Str,
  graph: Str,
  node: Text,
  label: Text,
  direction: Direction,
) -> List<Text> {
  if node == broken { fail Unreadable { node } }
  neighbors_in(graph, node, label, direction)
}

pub fn never_asked(_node: Text, _label: Text, _direction: Direction) -> List<Text> {
  panic("the neighbor function was called")
}

// Writes the edges as `neighbors_in` reads them, in alphabetical order.
pub fn written(subgraph: Subgraph<Text, Text>) -> Text {
  subgraph.edges.map(edge => "{edge.source}-{edge.label}-{edge.target}").sorted().join(" ")
}
