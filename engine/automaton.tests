type Letters = Pattern<Int, Char>

// Whether the pattern fits a line of edges that spells `word`, where a capital is an edge that's
// followed backward. The nodes are numbered from 0.
fn fits(pattern: Letters, word: Str, direction: Direction = :forward) -> Bool {
  automaton = Automaton.new(pattern, direction)
  letters = word.char_list()
  var seen = Set<(Int, u32)>(), pending: List<(Int, u32)> = [(0, first_stage)]
  while pending.pop() is some((node, stage)) {
    if not seen.add((node, stage)) { continue }
    for skip in automaton.stages[stage].skips {
      if skip.test is some(test) and not automaton.tests[test](node) { continue }
      pending.push((node, skip.to))
    }

    letter = letters.get(node) else continue
    way: Direction = if letter is 'a'..='z' { :forward } else { :backward }
    for step in automaton.stages[stage].steps {
      if automaton.links.key_at(step.link) == Link { label: letter.lower_ascii(), direction: way } {
        pending.push((node + 1, step.to))
      }
    }
  }

  seen.has((letters.size, last_stage))
}

const words: List<Text> = ["", "a", "b", "A", "aa", "ab", "ba", "aB", "bA", "BA", "aaa", "abab"]

fn fitting(pattern: Letters) -> List<Text> { words.filter(word => fits(pattern, word)) }

fn is_odd(node: Int) -> Bool { node % 2 == 1 }

expect fitting(:step('a')) == ["a"]
expect fitting(:back('a')) == ["A"]
expect fitting(:sequence([])) == [""]
expect fitting(:sequence([:step('a'), :back('b')])) == ["aB"]
expect fitting(:choice([])).is_empty()
expect fitting(:choice([:step('a'), :step('b')])) == ["a", "b"]
expect fitting(:optional(:step('a'))) == ["", "a"]
expect fitting(:zero_or_more(:step('a'))) == ["", "a", "aa", "aaa"]
expect fitting(:one_or_more(:sequence([:step('a'), :step('b')]))) == ["ab", "abab"]
expect fitting(:repeat(:step('a'), 0, 0)) == [""]
expect fitting(:repeat(:step('a'), 1, 2)) == ["a", "aa"]
expect fitting(:repeat(:step('a'), 2, 1)).is_empty()
expect fitting(:repeat(:step('a'), 0, none)) == ["", "a", "aa", "aaa"]
expect fitting(:repeat(:step('a'), 2, none)) == ["aa", "aaa"]

test "a test applies to the node where it stands" {
  expect fitting(:sequence([:zero_or_more(:step('a')), :test(is_odd)])) == ["a", "aaa"]
}

test "a reversal turns both the order and each step around" {
  pattern: Letters = :sequence([:step('a'), :back('b')])
  expect fitting(:reverse(pattern)) == ["bA"]
  expect fitting(:reverse(:reverse(pattern))) == ["aB"]
  expect fits(pattern, "bA", :backward)
}

test "a loop doesn't run into the choice beside it" {
  expect fitting(:choice([:zero_or_more(:step('a')), :step('b')])) == ["", "a", "b", "aa", "aaa"]
  expect fitting(:choice([:one_or_more(:step('a')), :step('b')])) == ["a", "b", "aa", "aaa"]
}

test "a repeat that fits nothing takes no stages, however large its counts" {
  pattern: Letters = :repeat(:step('a'), 1_000_001, 1_000_000)
  expect Automaton.new(pattern, :forward).stages.size == 2
}

test "nested loops take two stages each" {
  var pattern: Letters = :step('a')
  for _ in 0..100 { pattern = :one_or_more(pattern) }
  expect Automaton.new(pattern, :forward).stages.size == 202
  expect fitting(pattern) == ["a", "aa", "aaa"]
}
