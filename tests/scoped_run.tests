import rewrite { Strategy }
import ./rules { Rule, SmallBudget, apply, ending_of }
import ./scoping { Clauses, ScopedRule, scoped_ending, scoped_summary }
import ./slices { expect_scoped_run_matches_model }
import ./terms { Symbol, Term, term_shape }

const a_to_b: Strategy<ScopedRule> = :rule(:anywhere(:rename(:a, :b)))
const to_scope: Strategy<ScopedRule> = :rule(:to_scope)

test "the root has the starting scope, and a child has the one that it's given" {
  expect scoped_summary("c(d)", to_scope, []) == "finished at a(d) after 1"
  expect scoped_summary("c(d(b)b)", :bottom_up(to_scope), [:take_head(:a)])
    == "finished at a(c(c)c) after 4"
}

test "a child's scope comes from its left siblings as they stand now" {
  strategy = Strategy<ScopedRule>.bottom_up(:rule(:outside(:b, :rename(:a, :b))))
  expect scoped_summary("d(aaaa)", strategy, [:take_left(:a)]) == "finished at d(baba) after 2"
}

test "every traversal passes over a closed child, and goes on to the next" {
  strategy: Strategy<ScopedRule> = each(:top_down(a_to_b), :bottom_up(a_to_b), :innermost(a_to_b))
  expect scoped_summary("a(ca(a)ac(a))", strategy, [:close_after(:c)])
    == "finished at b(ca(a)bc(b)) after 3"
}

test "a closed child is still a left sibling" {
  expect scoped_summary("d(ccaa)", :top_down(a_to_b), [:close_after(:c)])
    == "finished at d(ccab) after 1"
}

test "a closed child costs no step, and is in the tree of a run that's exhausted" {
  expect scoped_summary("c(aa)", :top_down(a_to_b), [:close_under(:c)], 0)
    == "finished at c(aa) after 0"
  expect scoped_summary("d(c(a)aac(a))", :top_down(a_to_b), [:close_under(:c)], 1)
    == "exhausted at d(c(a)bac(a)) after 1"
}

test "a rule on an ancestor may move a closed part, which then has its new place's answer" {
  unwrap = Strategy<ScopedRule>.rule(:anywhere(:unwrap(:c)))
  expect scoped_summary("d(c(a(a)))", :innermost(:choice([unwrap, a_to_b])), [:close_under(:c)])
    == "finished at d(b(b)) after 3"
}

test "with nothing closed and rules that ignore the scope, a run asks and ends as a plain one" (
  term: Term,
  strategy: Strategy<Rule>,
  budget: SmallBudget,
) {
  var asked = List<(Rule, Term)>(), asked_plainly = List<(Rule, Term)>()
  scoped = rewrite.run_scoped(
    term_shape,
    term,
    strategy,
    budget,
    0,
    (depth, _, _) => :open(depth + 1),
    (rule, subtree, _) => {
      asked.push((rule, subtree))
      apply(rule, subtree)
    },
  )

  plain = rewrite.run(term_shape, term, strategy, budget, (rule, subtree) => {
    asked_plainly.push((rule, subtree))
    apply(rule, subtree)
  })

  expect scoped_ending(scoped) == ending_of(plain)
  expect asked == asked_plainly
}

test "a scoped run makes the calls that a plain interpreter does, and ends as it does" (
  term: Term,
  strategy: Strategy<ScopedRule>,
  start: Symbol,
  clauses: Clauses,
  budget: SmallBudget,
) {
  expect_scoped_run_matches_model(term, strategy, start, clauses, first: budget, later: [])
}
