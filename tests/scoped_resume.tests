import rewrite { Strategy }
import ./scoping { Clauses, ScopedRule, apply_scoped, scoped_ending }
import ./slices { Slices, expect_scoped_run_matches_model }
import ./terms { Symbol, Term, parse, term_shape }

test "a scoped run in slices calls and ends as one run with the whole budget does" (
  term: Term,
  strategy: Strategy<ScopedRule>,
  start: Symbol,
  clauses: Clauses,
  slices: Slices,
) {
  expect_scoped_run_matches_model(term, strategy, start, clauses, first: 0, later: slices)
}

test "resuming with another scope function keeps the scopes on the way to the pause" {
  strategy = Strategy<ScopedRule>.bottom_up(:rule(:to_scope))
  outcome = rewrite.run_scoped(
    term_shape,
    parse("d(d(dd)d)"),
    strategy,
    0,
    Symbol.a,
    (_, _, _) => :open(:b),
    apply_scoped,
  )
  :exhausted(paused) = outcome else panic("the first leaf needs a step")
  expect scoped_ending(paused.resume(9, (_, _, _) => :open(:c), apply_scoped)).summary()
    == "finished at a(b(bc)c) after 5"
  expect scoped_ending(paused.resume(9, (_, _, _) => :closed, apply_scoped)).summary()
    == "finished at a(b(bd)d) after 3"
}
