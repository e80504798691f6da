// A closure's failure stops the call, which then has to drop all that it was holding.
import rewrite { Strategy, TooManyNodes }
import ./rules { Rule, apply }
import ./terms { Symbol, Term, chain, child_terms, great_depth, parse, term_shape }

data Refused { calls: Int }

// A call that stops at the d is very deep in the tree. It also holds one very deep subtree that it
// has finished, and one that it hasn't started.
fn three_chains() -> Term {
  Term {
    symbol: :c,
    children: [chain(:a, great_depth, :b), chain(:a, great_depth, :d), chain(:a, great_depth, :b)],
  }
}

// The d's place in that tree, counting from 1, in each order of visits.
const place_children_first = great_depth + 2
const place_parents_first = 2 * great_depth + 3

fn count_and_refuse_d(edit calls: Int, symbol: Symbol) {
  calls += 1
  if symbol == :d { fail Refused { calls } }
}

test "a fold fails at the bottom of a very deep tree" {
  var calls = 0
  expect rewrite.fold<Term, Symbol, Term>(term_shape, three_chains(), (symbol, children) => {
    count_and_refuse_d(edit calls, symbol)
    Term { symbol, children }
  }) fails Refused { calls: place_children_first }

  expect calls == place_children_first
}

test "a borrowed fold fails at the bottom of a very deep tree" {
  var calls = 0
  expect rewrite.fold_borrowed<Term, Term>(three_chains(), child_terms, (node, children) => {
    count_and_refuse_d(edit calls, node.symbol)
    Term { symbol: node.symbol, children }
  }) fails Refused { calls: place_children_first }

  expect calls == place_children_first
}

test "an unfold fails at the bottom of a very deep tree" {
  var calls = 0
  expect rewrite.unfold(term_shape, three_chains(), Int.max_value(), seed => {
    count_and_refuse_d(edit calls, seed.symbol)
    term_shape.split(seed)
  }) fails Refused { calls: place_parents_first }

  expect calls == place_parents_first
}

test "an unfold reaches its limit at the bottom of a very deep tree" {
  expect rewrite.unfold(term_shape, three_chains(), place_parents_first, seed => {
    term_shape.split(seed)
  }) fails TooManyNodes { max_nodes: place_parents_first }
}

test "a run fails at the bottom of a very deep tree" {
  rule = Strategy<Rule>.rule(:rename(:b, :c))
  strategy: Strategy<Rule> = each(:top_down(rule), :bottom_up(rule))
  place = if strategy is :top_down(_) { place_parents_first } else { place_children_first }
  var calls = 0
  expect rewrite.run(term_shape, three_chains(), strategy, 9, (label, term) => {
    count_and_refuse_d(edit calls, term.symbol)
    apply(label, term)
  }) fails Refused { .. }

  expect calls == place
}

test "normalisation fails at the bottom of a very deep tree" {
  var calls = 0
  expect rewrite.normalize(term_shape, three_chains(), [Rule.unwrap(:c)], 9, (label, term) => {
    count_and_refuse_d(edit calls, term.symbol)
    apply(label, term)
  }) fails Refused { calls: place_children_first }

  expect calls == place_children_first
}

test "a resumed run fails at the bottom of a very deep tree" {
  strategy = Strategy<Rule>.bottom_up(:rule(:rename(:b, :c)))
  :exhausted(paused) = rewrite.run(term_shape, three_chains(), strategy, 0, apply) else {
    panic("the first leaf needs a step")
  }

  var calls = 1  // The first leaf has been asked about already.
  expect paused.resume(9, (label, term) => {
    count_and_refuse_d(edit calls, term.symbol)
    apply(label, term)
  }) fails Refused { calls: place_children_first }

  expect calls == place_children_first
}

test "a failure isn't taken for a rule that declines, so no later label is tried" {
  labels: List<Rule> = [:unwrap(:d), :rename(:d, :a)]
  var calls = 0
  expect rewrite.run(term_shape, parse("d"), :rules(labels), each(0, 9), (label, term) => {
    count_and_refuse_d(edit calls, term.symbol)
    apply(label, term)
  }) fails Refused { calls: 1 }

  expect calls == 1
}
