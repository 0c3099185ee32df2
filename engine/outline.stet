// Numbers the parts of a pattern as it's written, without writing out its counts. That lets all the
// copies of a test refer to one stored function, and so share the data that it carries.

part of automaton

pub type Test<Node> = fn(Node) -> Bool

// A part's number is its position in the outline.
data Part<Node: Owned, Label: Owned> {
  pattern: read Pattern<Node, Label>,
  // The parts directly inside this one are numbered in turn, from here.
  first_inner: u32 = 0,
  // If this part is a test, this is its position among the tests.
  test: u32 = 0,
}

// Returns the pattern's parts, with the whole of it first, and one copy of each of their tests.
fn outline_of<Node: Key + Copy + Owned, Label: Key + Copy + Owned>(
  whole: Pattern<Node, Label>,
) -> (List<Part<Node, Label>>, List<Test<Node>>) {
  proved require size_of(whole) < 1 << 32
  claim is_outline(result.0, result.1) and has_part(result.0, 0, whole)
  claim terminates
  claim never panics

  var parts: List<Part<Node, Label>> = [Part { pattern: whole }], tests = List<Test<Node>>()
  var done = 0
  while done < parts.size {
    decreases size_of(whole) - done
    invariant 0 <= done <= parts.size and done + size_of_parts(parts[done..]) <= size_of(whole)
    invariant tests.size <= done and has_part(parts, 0, whole)
    invariant every at in 0..done { parts[at].is_linked(parts, tests) }

    spec earlier = parts
    part = add_contents(parts[done].pattern, edit parts, edit tests)
    parts[done] = part
    prove identical(parts[done + 1..], earlier[done + 1..] + parts[earlier.size..])
    done += 1
  }

  (parts, tests)
}

// Adds the parts or the test that are directly inside a pattern, and returns where they are.
fn add_contents<Node: Key + Copy + Owned, Label: Key + Copy + Owned>(
  take pattern: read Pattern<Node, Label>,
  edit parts: List<Part<Node, Label>>,
  edit tests: List<Test<Node>>,
) -> Part<Node, Label> {
  proved require max(parts.size, tests.size) < 1 << 32
  claim never panics
  claim identical(result.pattern, old pattern) and result.is_linked(parts, tests)
  claim old parts.size <= parts.size and identical(parts[..old parts.size], old parts)
  claim old tests.size <= tests.size <= old tests.size + 1
    and identical(tests[..old tests.size], old tests)
  claim size_of_parts(parts[old parts.size..]) < size_of(old pattern)

  part = Part { pattern, first_inner: u32(parts.size), test: u32(tests.size) }
  match pattern {
    :step(_) | :back(_) => {}
    :test(condition) => tests.push(condition)
    :sequence(patterns) | :choice(patterns) => {
      for inner in patterns { parts.push(Part { pattern: inner }) }
    }
    :repeat(_, least, some(most)) if least > most or most == 0 => {}
    :repeat(body, _, _) => parts.push(Part { pattern: body })
    :reverse(body) | :optional(body) | :zero_or_more(body) | :one_or_more(body) => {
      parts.push(Part { pattern: body })
    }
  }

  part
}

spec fn is_outline<Node: Key + Copy + Owned, Label: Key + Copy + Owned>(
  parts: [Part<Node, Label>],
  tests: [Test<Node>],
) -> Bool {
  parts.size < 1 << 32 and every part in parts { part.is_linked(parts, tests) }
}

// Whether the part's numbers lead to what's inside it. A body that has no copies is left out.
spec fn Part.is_linked<Node: Key + Copy + Owned, Label: Key + Copy + Owned>(
  self,
  parts: [Part<Node, Label>],
  tests: [Test<Node>],
) -> Bool {
  match @pattern {
    :step(_) | :back(_) => true
    :test(condition) => @test < tests.size and identical(tests[@test], condition)
    :sequence(patterns) | :choice(patterns) => every i, inner in patterns {
      has_part(parts, @first_inner + i, inner)
    }
    :repeat(_, least, some(most)) if least > most or most == 0 => true
    :reverse(body)
        | :optional(body)
        | :zero_or_more(body)
        | :one_or_more(body)
        | :repeat(body, _, _) => {
      has_part(parts, @first_inner, body)
    }
  }
}

spec fn has_part<Node: Key + Copy + Owned, Label: Key + Copy + Owned>(
  parts: [Part<Node, Label>],
  number: Int,
  pattern: Pattern<Node, Label>,
) -> Bool {
  0 <= number < parts.size and identical(parts[number].pattern, pattern)
}

spec fn size_of_parts<Node: Key + Copy + Owned, Label: Key + Copy + Owned>(
  parts: [Part<Node, Label>],
) -> Int {
  claim result >= parts.size

  parts.sum(part => size_of(part.pattern))
}
