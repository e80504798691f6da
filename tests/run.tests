import json
import rewrite { Strategy }
import ./rules { Rule, SmallBudget, apply, ending_of, summary }
import ./slices { expect_run_matches_model }
import ./terms { Term, great_depth, parse, term_shape }

const a_to_b: Strategy<Rule> = :rule(:rename(:a, :b))
const a_to_c: Strategy<Rule> = :rule(:rename(:a, :c))
const b_to_a: Strategy<Rule> = :rule(:rename(:b, :a))
const b_to_c: Strategy<Rule> = :rule(:rename(:b, :c))
const unwrap_a: Strategy<Rule> = :rule(:unwrap(:a))

test "a rule rewrites the root once, or declines" {
  expect summary("a(a)", a_to_b) == "finished at b(a) after 1"
  expect summary("c(a)", a_to_b) == "finished at c(a) after 0"
  expect summary("a", :rules([:unwrap(:a), :rename(:a, :b), :rename(:b, :c)]))
    == "finished at b after 1"
}

test "a sequence runs every part, whether or not the others rewrite anything" {
  expect summary("a", :sequence([a_to_b, b_to_c])) == "finished at c after 2"
  expect summary("a", :sequence([b_to_c, a_to_b, a_to_c])) == "finished at b after 1"
  expect summary("a", :sequence([])) == "finished at a after 0"
}

test "a choice stops at the first part that rewrites anything" {
  expect summary("a", :choice([b_to_c, a_to_b, b_to_c])) == "finished at b after 1"
  expect summary("a", :choice([:sequence([a_to_b, b_to_a]), a_to_c])) == "finished at a after 2"
  expect summary("a", :choice([])) == "finished at a after 0"
}

test "a repeat ends at the first round that rewrites nothing" {
  expect summary("a(a(a(b)))", :repeat(unwrap_a)) == "finished at b after 3"
  expect summary("a", :repeat(:repeat(:sequence([]))), 0) == "finished at a after 0"
}

test "a run is exhausted only if it needs another step" {
  expect summary("a(a(b))", :repeat(unwrap_a), 2) == "finished at b after 2"
  expect summary("a(a(b))", :repeat(unwrap_a), 1) == "exhausted at a(b) after 1"
  expect summary("a(a(b))", :repeat(unwrap_a), 0) == "exhausted at a(a(b)) after 0"
  expect summary("a(b)", :repeat(unwrap_a), Int.max_value()) == "finished at b after 1"
}

test "rules that loop exhaust the budget" {
  expect summary("a", :repeat(:choice([a_to_b, b_to_a])), 7) == "exhausted at b after 7"
  expect summary("a", :repeat(:rule(:rename(:a, :a))), 7) == "exhausted at a after 7"
}

data Broken {}

test "a rule's failure ends the run" {
  expect rewrite.run(term_shape, parse("a"), :sequence([a_to_b, b_to_c]), 9, (rule, term) => {
    if term.symbol == :b { fail Broken {} }
    apply(rule, term)
  }) fails Broken {}
}

test "a run asks the rules what a plain interpreter does, and ends as it does" (
  term: Term,
  strategy: Strategy<Rule>,
  budget: SmallBudget,
) {
  expect_run_matches_model(term, strategy, first: budget, later: [])
}

test "a very deep strategy is run" {
  var strategy = a_to_b
  for _ in 0..great_depth { strategy = :choice([:sequence([strategy])]) }
  expect summary("a", :repeat(strategy)) == "finished at b after 1"
}

test "a very deep nest of repeats or traversals is run, and its paused run can be copied" {
  kind = each(0..4)
  var strategy = b_to_c
  for _ in 0..great_depth {
    strategy = match kind {
      0 => :repeat(strategy)
      1 => :top_down(strategy)
      2 => :bottom_up(strategy)
      else => :innermost(strategy)
    }
  }

  expect summary("a", strategy) == "finished at a after 0"
  outcome = rewrite.run(term_shape, parse("b"), strategy, 0, apply)
  for same in List.filled(2, outcome) {
    expect ending_of(same).summary() == "exhausted at b after 0"
  }
}

data Settings is json.Json { strategy: Strategy<Rule> }

test "a strategy is plain data, which can be saved and compared" {
  settings = Settings { strategy: :repeat(:choice([a_to_b, :rules([:unwrap(:c)])])) }
  expect json.decode<Settings>(json.encode_deep(settings)) == settings
}
