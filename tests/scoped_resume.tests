import rewrite { Strategy }
import ./scoped_model { CallList, Calls, ScopedModel, recorded_apply, recorded_place }
import ./scoping { Clauses, ScopedRule, apply_scoped, scoped_ending }
import ./terms { Symbol, Term, parse, term_shape }

with Calls = CallList()

type Slice = Int where 0 <= it <= 4
type Slices = List<Slice> where it.size <= 8

test "a scoped run in slices calls and ends as one run with the whole budget does" (
  term: Term,
  strategy: Strategy<ScopedRule>,
  start: Symbol,
  clauses: Clauses,
  slices: Slices,
) {
  var outcome = rewrite.run_scoped(
    term_shape,
    term,
    strategy,
    0,
    start,
    (scope, head, left) => recorded_place(clauses, scope, head, left),
    recorded_apply,
  )

  for slice in slices {
    :exhausted(paused) = outcome else break
    outcome = paused.resume(
      slice,
      (scope, head, left) => recorded_place(clauses, scope, head, left),
      recorded_apply,
    )
  }

  var model = ScopedModel(term, start, clauses, slices.sum(slice => Int(slice)))
  expect scoped_ending(outcome) == model.ending(strategy)
  expect Calls.made == model.calls
}

test "resuming with another scope function keeps the scopes on the way to the pause" {
  strategy = Strategy<ScopedRule>.bottom_up(:rule(:to_scope))
  outcome = rewrite.run_scoped(
    term_shape,
    parse("d(d(dd)d)"),
    strategy,
    0,
    Symbol.a,
    (_, _, _) => :open(:b),
    apply_scoped,
  )
  :exhausted(paused) = outcome else panic("the first leaf needs a step")
  expect scoped_ending(paused.resume(9, (_, _, _) => :open(:c), apply_scoped)).summary()
    == "finished at a(b(bc)c) after 5"
  expect scoped_ending(paused.resume(9, (_, _, _) => :closed, apply_scoped)).summary()
    == "finished at a(b(bd)d) after 3"
}
