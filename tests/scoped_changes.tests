// Scoped runs that count only changes.
import rewrite { Strategy }
import ./rules { SmallBudget }
import ./scoped_model { CallList, Calls, ScopedModel, recorded_apply, recorded_place }
import ./scoping { Clauses, ScopedRule, ScopedRules, scoped_ending }
import ./slices { Slice, Slices, expect_scoped_run_matches_model }
import ./terms { Symbol, Term, term_shape }

with Calls = CallList()

test "counting only changes, a scoped run in slices calls and ends as the interpreter does" (
  term: Term,
  strategy: Strategy<ScopedRule>,
  start: Symbol,
  clauses: Clauses,
  first: Slice,
  later: Slices,
) {
  expect_scoped_run_matches_model(
    term,
    strategy,
    start,
    clauses,
    first,
    later,
    is_changes_only: true,
  )
}

test "a scoped normalisation by rules that never decline calls and ends as the interpreter does" (
  term: Term,
  labels: ScopedRules,
  start: Symbol,
  clauses: Clauses,
  budget: SmallBudget,
) {
  outcome = rewrite.normalize_scoped(
    term_shape,
    term,
    labels,
    budget,
    start,
    (scope, head, left) => recorded_place(clauses, scope, head, left),
    (label, subtree, scope) => recorded_apply(label, subtree, scope) else subtree,
    rewrite.changes_only(),
  )

  var model = ScopedModel(term, start, clauses, budget, is_changes_only: true)
  expect scoped_ending(outcome) == model.ending(:innermost(:rules(labels)))
  expect Calls.made == model.calls
}
