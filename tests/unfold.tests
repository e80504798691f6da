import rewrite { TooManyNodes }
import ./terms { Symbol, Term, great_depth, parse, show, term_shape }

data Barren {}

fn parents_first(term: Term) -> List<Symbol> {
  [term.symbol] + term.children.flat_map(parents_first)
}

// Using a term as the seed lets a test try every tree that a seed could grow into.
test "an unfold grows the tree of ordinary recursion, by the same calls" (term: Term) {
  var calls = List<Symbol>()
  grown = rewrite.unfold(term_shape, term, Int.max_value(), seed => {
    calls.push(seed.symbol)
    (seed.symbol, seed.children)
  })

  expect grown == term and calls == parents_first(term)
}

test "an unfold fails exactly when the tree has too many nodes" (term: Term) {
  size = parents_first(term).size
  expect rewrite.unfold(term_shape, term, size, seed => (seed.symbol, seed.children)) == term
  expect rewrite.unfold(
    term_shape,
    term,
    size - 1,
    seed => (seed.symbol, seed.children),
  ) fails TooManyNodes { .. }
}

test "an unfold grows seeds for just as long as the tree could still fit its limit" (term: Term) {
  for max_nodes in -1..=parents_first(term).size {
    var known_nodes = 1  // The root, and every seed that `grow` has returned.
    _ = rewrite.unfold(term_shape, term, max_nodes, seed => {
      expect known_nodes <= max_nodes
      known_nodes += seed.children.size
      term_shape.split(seed)
    }) catch TooManyNodes(_) {
      expect known_nodes > max_nodes
      continue
    }

    expect known_nodes <= max_nodes
  }
}

test "a seed can be any value" {
  grown = rewrite.unfold(term_shape, 3, 100, n => {
    if n < 2 { (:b, []) } else { (:a, [n - 1, n - 2]) }
  })

  expect show(grown) == "a(a(bb)b)"
}

test "a seed that grows forever is stopped, counting the seeds that are waiting" {
  var calls = 0
  expect rewrite.unfold(term_shape, 0, 100, seed => {
    calls += 1
    (:a, List.filled(10, seed))
  }) fails TooManyNodes { max_nodes: 100 }

  expect calls == 10
  expect "{TooManyNodes { max_nodes: 100 }}".ends_with("max_nodes, which is 100")
}

test "an unfold with no room for the root doesn't grow it" {
  max_nodes = each(0, -1, Int.min_value())
  var calls = 0
  expect rewrite.unfold(term_shape, Symbol.a, max_nodes, seed => {
    calls += 1
    (seed, [])
  }) fails TooManyNodes { max_nodes: max_nodes }

  expect calls == 0
}

test "an unfold passes on its closure's failure" {
  expect rewrite.unfold(term_shape, parse("a(bc)"), 100, seed => {
    if seed.symbol == :c { fail Barren {} }
    (seed.symbol, seed.children)
  }) fails Barren {}
}

test "a very deep tree is grown" {
  grown = rewrite.unfold(term_shape, great_depth, great_depth + 1, n => {
    if n == 0 { (:b, []) } else { (:a, [n - 1]) }
  })

  size = rewrite.fold<Term, Symbol, Int>(term_shape, grown, (_, sizes) => 1 + sizes.sum())
  expect size == great_depth + 1
}
