import rewrite { Strategy }
import ./rules { Rule, apply, ending_of, summary }
import ./terms { chain, count_of, great_depth, term_shape }

const a_to_b: Strategy<Rule> = :rule(:rename(:a, :b))
const spread_b: Strategy<Rule> = :rule(:absorb(:a, :b))

test "a traversal rewrites wherever it can" {
  expect summary("a(c(a)a)", each(:top_down(a_to_b), :bottom_up(a_to_b)))
    == "finished at b(c(b)b) after 3"
}

test "top-down and bottom-up can reach different trees" {
  expect summary("a(a(a(b)))", :top_down(spread_b)) == "finished at a(a(b(b))) after 1"
  expect summary("a(a(a(b)))", :bottom_up(spread_b)) == "finished at b(b(b(b))) after 3"
}

test "top-down goes on into a replacement, and bottom-up doesn't" {
  expect summary("a", :top_down(:rule(:wrap(:a, :b))), 3) == "exhausted at b(b(b(a))) after 3"
  expect summary("a", :bottom_up(:rule(:wrap(:a, :b))), 3) == "finished at b(a) after 1"
}

test "a run that's exhausted partway down returns the whole tree" {
  expect summary("a(a(aaca)da)", :top_down(a_to_b), 3) == "exhausted at b(b(baca)da) after 3"
  expect summary("a(a(aaca)da)", :bottom_up(a_to_b), 1) == "exhausted at a(a(baca)da) after 1"
}

test "a rewrite anywhere below counts for a choice or a repeat" {
  expect summary("c(a)", :choice([:top_down(a_to_b), :rule(:unwrap(:c))]))
    == "finished at c(b) after 1"
  expect summary("a(a(a(b)))", :repeat(:top_down(spread_b))) == "finished at b(b(b(b))) after 3"
}

test "a very deep tree is traversed, and is whole if the run stops at the bottom" {
  leaf_rule = Strategy<Rule>.rule(:rename(:b, :c))
  strategy: Strategy<Rule> =
    each(:top_down(leaf_rule), :bottom_up(leaf_rule), :innermost(leaf_rule))
  budget = each(0, 1)
  ending = ending_of(rewrite.run(term_shape, chain(:a, great_depth, :b), strategy, budget, apply))
  expect ending.is_finished == (budget == 1)
  expect count_of(ending.tree, :a) == great_depth and count_of(ending.tree, :c) == budget
}
