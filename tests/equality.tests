import rewrite
import ./terms { Symbol, Term, chain, great_depth, parse, term_shape }

// Whether replacing one with the other takes no step.
fn are_equal(first: Term, second: Term) -> Bool {
  outcome = rewrite.run(term_shape, first, :rule(0), 1, (_, _) => second, rewrite.changes_only())
  outcome is :finished(_, 0)
}

test "two trees are equal just when == says so" (first: Term, second: Term) {
  expect are_equal(first, second) == (first == second)
  expect are_equal(first, first)
}

test "any one difference in a head, or in where the children are, is seen" {
  term = parse("a(b(cd)b)")
  other = parse(
    each("c(b(cd)b)", "a(b(dd)b)", "a(b(cc)b)", "a(b(cd)c)", "a(b(dc)b)", "a(b(cd))", "a(b(cdb))")
  )
  expect not are_equal(term, other) and not are_equal(other, term)
}

test "very deep trees are compared all the way down" {
  leaf = each(Symbol.b, Symbol.c)
  expect are_equal(chain(:a, great_depth, :b), chain(:a, great_depth, leaf)) == (leaf == :b)
}
