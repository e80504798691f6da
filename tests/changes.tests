// Plain runs that count only changes. `:rename(x, x)` and `:absorb(x, x)` change nothing.
import rewrite { Budget, Strategy }
import ./rules { Rule, Rules, SmallBudget, apply, ending_of }
import ./slices { Slice, Slices, expect_run_matches_model }
import ./terms { Symbol, Term, chain, count_of, great_depth, parse, term_shape }

const keep_a: Strategy<Rule> = :rule(:rename(:a, :a))
const a_to_b: Strategy<Rule> = :rule(:rename(:a, :b))
const b_to_a: Strategy<Rule> = :rule(:rename(:b, :a))

fn summary(term: Str, strategy: Strategy<Rule>, budget: Budget = 100) -> Text {
  outcome = rewrite.run(term_shape, parse(term), strategy, budget, apply, rewrite.changes_only())
  ending_of(outcome).summary()
}

test "an equal replacement costs no step, and needs no budget" {
  strategy: Strategy<Rule> =
    each(keep_a, :repeat(keep_a), :top_down(keep_a), :bottom_up(keep_a), :innermost(keep_a))
  expect summary("a(ab)", strategy, each(0, 100)) == "finished at a(ab) after 0"
}

test "after an equal replacement, the next rule in a list or the next part of a choice is tried" {
  expect summary("a", :rules([:rename(:a, :a), :rename(:a, :b)])) == "finished at b after 1"
  expect summary("a", :choice([keep_a, a_to_b])) == "finished at b after 1"
}

test "counting only changes, rules that undo each other still take steps" {
  expect summary("a", :repeat(:sequence([a_to_b, b_to_a])), 7) == "exhausted at b after 7"
}

test "a run that counts every replacement takes a step for an equal one" {
  outcome = rewrite.run(term_shape, parse("a"), keep_a, 9, apply, rewrite.every_replacement())
  expect ending_of(outcome).summary() == "finished at a after 1"
}

test "counting only changes, a run in slices asks and ends as the interpreter does" (
  term: Term,
  strategy: Strategy<Rule>,
  first: Slice,
  later: Slices,
) {
  expect_run_matches_model(term, strategy, first, later, is_changes_only: true)
}

// Returns the subtree itself where the rule would decline, as a tidying rule does.
fn never_decline(rule: Rule, term: Term) -> Term? { apply(rule, term) else term }

test "each step of a normalisation changes the tree" (term: Term, labels: Rules) {
  var before = copy term
  var outcome =
    rewrite.normalize(term_shape, term, labels, 0, never_decline, rewrite.changes_only())
  for steps in 1..=8 {
    :exhausted(paused) = outcome else break
    outcome = paused.resume(1, never_decline)
    after = ending_of(outcome)
    expect after.steps == steps and after.tree != before
    before = after.tree
  }
}

test "a normalisation ends as one does whose rules decline for themselves" (
  term: Term,
  labels: Rules,
  budget: SmallBudget,
) {
  asking =
    rewrite.normalize(term_shape, term, labels, budget, never_decline, rewrite.changes_only())
  declining = rewrite.normalize(term_shape, term, labels, budget, (rule, subtree) => {
    replacement = try apply(rule, subtree)
    if replacement == subtree { none } else { replacement }
  })

  expect ending_of(asking) == ending_of(declining)
}

test "a very deep replacement is a step only if it differs, even just at the bottom" {
  leaf = each(Symbol.b, Symbol.c)
  outcome = rewrite.run(
    term_shape,
    chain(:a, great_depth, :b),
    :repeat(:rule(leaf)),
    9,
    (symbol, _) => chain(:a, great_depth, symbol),
    rewrite.changes_only(),
  )
  :finished(tree, steps) = take outcome else panic("the second try changes nothing")
  expect steps == Int(leaf == :c) and count_of(tree, leaf) == 1
}
