// Scoped runs that count only changes.
import rewrite { Strategy }
import ./rules { SmallBudget }
import ./scoped_model { CallList, Calls, ScopedModel, recorded_apply, recorded_place }
import ./scoping { Clauses, ScopedRule, scoped_ending }
import ./terms { Symbol, Term, term_shape }

with Calls = CallList()

type Slice = Int where 0 <= it <= 4
type Slices = List<Slice> where it.size <= 8

test "a scoped run in slices calls and ends as the interpreter does" (
  term: Term,
  strategy: Strategy<ScopedRule>,
  start: Symbol,
  clauses: Clauses,
  first: Slice,
  later: Slices,
) {
  var outcome = rewrite.run_scoped(
    term_shape,
    term,
    strategy,
    first,
    start,
    (scope, head, left) => recorded_place(clauses, scope, head, left),
    recorded_apply,
    rewrite.changes_only(),
  )

  for slice in later {
    :exhausted(paused) = outcome else break
    outcome = paused.resume(
      slice,
      (scope, head, left) => recorded_place(clauses, scope, head, left),
      recorded_apply,
    )
  }

  budget = first + later.sum(slice => Int(slice))
  var model = ScopedModel(term, start, clauses, budget, is_changes_only: true)
  expect scoped_ending(outcome) == model.ending(strategy)
  expect Calls.made == model.calls
}

type Labels = List<ScopedRule> where it.size <= 6

test "so does a scoped normalisation, even by rules that never decline" (
  term: Term,
  labels: Labels,
  start: Symbol,
  clauses: Clauses,
  budget: SmallBudget,
) {
  outcome = rewrite.normalize_scoped(
    term_shape,
    term,
    labels,
    budget,
    start,
    (scope, head, left) => recorded_place(clauses, scope, head, left),
    (label, subtree, scope) => recorded_apply(label, subtree, scope) else subtree,
    rewrite.changes_only(),
  )

  var model = ScopedModel(term, start, clauses, budget, is_changes_only: true)
  expect scoped_ending(outcome) == model.ending(:innermost(:rules(labels)))
  expect Calls.made == model.calls
}
