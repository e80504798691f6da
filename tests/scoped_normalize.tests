import rewrite { Strategy }
import ./rules { SmallBudget }
import ./scoped_model { CallList, Calls, ScopedModel, recorded_apply, recorded_place }
import ./scoping { Clause, Clauses, ScopedRule, ScopedRules, apply_scoped, place_by, scoped_ending }
import ./terms { Symbol, Term, term_shape }

with Calls = CallList()

// Whether every label declines every open subtree, in its scope.
fn is_normal(term: Term, scope: Symbol, clauses: [Clause], labels: [ScopedRule]) -> Bool {
  for at, child in term.children {
    :open(inner) = place_by(clauses, scope, term.symbol, term.children[..at]) else continue
    if not is_normal(child, inner, clauses, labels) { return false }
  }

  labels.all(label => apply_scoped(label, term, scope) is none)
}

test "a scoped normalisation is an innermost run, with the same calls" (
  term: Term,
  labels: ScopedRules,
  start: Symbol,
  clauses: Clauses,
  budget: SmallBudget,
) {
  var model = ScopedModel(term, start, clauses, budget)
  outcome = rewrite.normalize_scoped(
    term_shape,
    term,
    labels,
    budget,
    start,
    (scope, head, left) => recorded_place(clauses, scope, head, left),
    recorded_apply,
  )

  expect scoped_ending(outcome) == model.ending(:innermost(:rules(labels)))
  expect Calls.made == model.calls
}

test "innermost and repeated traversals finish exactly when no rule applies in an open place" (
  term: Term,
  labels: ScopedRules,
  start: Symbol,
  clauses: Clauses,
  budget: SmallBudget,
) {
  body = Strategy<ScopedRule>.rules(labels)
  strategy: Strategy<ScopedRule> =
    each(:innermost(body), :repeat(:top_down(body)), :repeat(:bottom_up(body)))
  outcome = rewrite.run_scoped(
    term_shape,
    term,
    strategy,
    budget,
    start,
    (scope, head, left) => place_by(clauses, scope, head, left),
    apply_scoped,
  )

  ending = scoped_ending(outcome)
  expect ending.is_finished == is_normal(ending.tree, start, clauses, labels)
  expect if ending.is_finished { ending.steps <= budget } else { ending.steps == budget }
}
