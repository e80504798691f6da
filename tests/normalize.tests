import rewrite
import ./rules { Ending, Rule, Rules, SmallBudget, apply, ending_of }
import ./terms { Term, parse, term_shape }

fn normalized(term: Term, labels: [Rule], budget: Int) -> Ending {
  ending_of(rewrite.normalize(term_shape, term, labels, budget, apply))
}

// Every tree that one rewrite, at any position, could turn this one into.
fn successors(term: Term, labels: [Rule]) -> List<Term> {
  var found = labels.filter_map(rule => apply(rule, term))
  for at, child in term.children {
    for rewritten in successors(child, labels) {
      var next = copy term
      next.children[at] = rewritten
      found.push(next)
    }
  }

  found
}

test "normalisation finishes exactly when no rule applies to any subtree" (
  term: Term,
  labels: Rules,
  budget: SmallBudget,
) {
  ending = normalized(term, labels, budget)
  expect ending.is_finished == successors(ending.tree, labels).is_empty()
  expect if ending.is_finished { ending.steps <= budget } else { ending.steps == budget }
}

test "each step of the budget buys one legitimate rewrite" (term: Term, labels: Rules) {
  set_time_limit(120s)
  var before = normalized(term, labels, 0)
  expect before.tree == term
  for budget in 1..=8 {
    after = normalized(term, labels, budget)
    if before.is_finished {
      expect after == before
    } else {
      expect successors(before.tree, labels).has(after.tree)
    }

    before = after
  }
}

test "normalising is innermost rewriting" (term: Term, labels: Rules, budget: SmallBudget) {
  innermost = rewrite.run(term_shape, term, :innermost(:rules(labels)), budget, apply)
  expect normalized(term, labels, budget) == ending_of(innermost)
}

test "work that a rewrite makes below itself or above itself is done" {
  expect normalized(parse("c(d)"), [:absorb(:c, :b), :rename(:d, :b)], 9).summary()
    == "finished at b(b) after 2"
  expect normalized(parse("b"), [:wrap(:b, :a)], 3).summary() == "exhausted at a(a(a(b))) after 3"
}

test "where rules disagree, the first label wins" {
  expect normalized(parse("a"), [:rename(:a, :b), :rename(:a, :c)], 9).tree == parse("b")
  expect normalized(parse("a"), [:rename(:a, :c), :rename(:a, :b)], 9).tree == parse("c")
}

test "a tree that's already normal needs no budget" {
  expect normalized(parse("a(bc)"), [:unwrap(:b)], 0).summary() == "finished at a(bc) after 0"
  expect normalized(parse("a(bc)"), [], 0).summary() == "finished at a(bc) after 0"
}
