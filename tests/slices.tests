// Runs a strategy with a first budget, and resumes it with each later slice for as long as it needs
// one. It has to make the calls, and reach the ending, of the interpreter with the whole budget.
import rewrite { Budget, Counting, Strategy }
import ./model { Model }
import ./rules { Rule, apply, ending_of }
import ./scoped_model { CallList, Calls, ScopedModel, recorded_apply, recorded_place }
import ./scoping { Clause, ScopedRule, scoped_ending }
import ./terms { Symbol, Term, term_shape }

pub type Slice = Int where 0 <= it <= 4
pub type Slices = List<Slice> where it.size <= 8

fn whole_budget(first: Budget, later: [Slice]) -> Int { first + later.sum(slice => Int(slice)) }

fn counting_for(is_changes_only: Bool) -> Counting<Term, Symbol> {
  if is_changes_only { rewrite.changes_only() } else { rewrite.every_replacement() }
}

pub fn expect_run_matches_model(
  term: Term,
  strategy: Strategy<Rule>,
  first: Budget,
  later: [Slice],
  is_changes_only: Bool = false,
) {
  var asked = List<(Rule, Term)>()
  var outcome = rewrite.run(term_shape, term, strategy, first, (rule, subtree) => {
    asked.push((rule, subtree))
    apply(rule, subtree)
  }, counting_for(is_changes_only))

  for slice in later {
    :exhausted(paused) = outcome else break
    outcome = paused.resume(slice, (rule, subtree) => {
      asked.push((rule, subtree))
      apply(rule, subtree)
    })
  }

  var model = Model.new(whole_budget(first, later), is_changes_only)
  expect ending_of(outcome) == model.ending(term, strategy)
  expect asked == model.asked
}

pub fn expect_scoped_run_matches_model(
  term: Term,
  strategy: Strategy<ScopedRule>,
  start: Symbol,
  clauses: [Clause],
  first: Budget,
  later: [Slice],
  is_changes_only: Bool = false,
) {
  var calls = CallList()
  ending = with Calls = edit calls {
    var outcome = rewrite.run_scoped(
      term_shape,
      term,
      strategy,
      first,
      start,
      (scope, head, left) => recorded_place(clauses, scope, head, left),
      recorded_apply,
      counting_for(is_changes_only),
    )

    for slice in later {
      :exhausted(paused) = outcome else break
      outcome = paused.resume(
        slice,
        (scope, head, left) => recorded_place(clauses, scope, head, left),
        recorded_apply,
      )
    }

    scoped_ending(outcome)
  }

  budget = whole_budget(first, later)
  var model = ScopedModel(term, start, clauses, budget, is_changes_only)
  expect ending == model.ending(strategy)
  expect calls.made == model.calls
}
