// Scoped runs on very deep trees, whose scopes are as deep as their places.
import rewrite { Place, ScopedOutcome, Strategy }
import ./rules { Rule, apply }
import ./scoping { scoped_ending }
import ./terms { Symbol, Term, chain, count_of, great_depth, term_shape }

type Trail = root | below(Frozen<Trail>)

fn one_deeper(trail: Frozen<Trail>, _head: Symbol, _left: [Term]) -> Place<Frozen<Trail>> {
  :open(Frozen.of(Trail.below(trail)))
}

fn apply_anywhere(rule: Rule, term: Term, _trail: Frozen<Trail>) -> Term? { apply(rule, term) }

const b_to_c: Strategy<Rule> = :rule(:rename(:b, :c))

fn run_on_a_chain(
  strategy: Strategy<Rule>,
  budget: Int,
) -> ScopedOutcome<Term, Symbol, Rule, Frozen<Trail>> {
  rewrite.run_scoped(
    term_shape,
    chain(:a, great_depth, :b),
    strategy,
    budget,
    Frozen.of(Trail.root),
    one_deeper,
    apply_anywhere,
  )
}

test "a very deep tree is traversed with scopes, and is whole if the run stops at the bottom" {
  budget = each(0, 1)
  ending = scoped_ending(
    run_on_a_chain(each(:top_down(b_to_c), :bottom_up(b_to_c), :innermost(b_to_c)), budget)
  )
  expect ending.is_finished == (budget == 1)
  expect count_of(ending.tree, :a) == great_depth and count_of(ending.tree, :c) == budget
}

test "a very deep scoped pause is copied, resumed and dropped" {
  :exhausted(paused) = run_on_a_chain(:bottom_up(b_to_c), 0) else panic("the leaf needs a step")
  for same in List.filled(2, paused) {
    ending = scoped_ending(same.resume(1, one_deeper, apply_anywhere))
    expect ending.is_finished and count_of(ending.tree, :c) == 1
  }

  expect paused.steps() == 0
}

data NoScope {}
data NoRule {}

test "the scope function and a rule each fail in their own way, at the bottom of a very deep tree" {
  refused_head = each(Symbol.c, Symbol.d)
  var deep = Term { symbol: :d, children: [Term { symbol: :b }] }
  for _ in 0..great_depth { deep = Term { symbol: :a, children: [deep] } }
  var failed = ""
  _ = rewrite.normalize_scoped(
    term_shape,
    deep,
    [Rule.unwrap(:c)],
    9,
    Frozen.of(Trail.root),
    (trail, head, left) => {
      if head == refused_head { fail NoScope {} }
      one_deeper(trail, head, left)
    },
    (_, _, _) => fail NoRule {},
  ) catch e {
    failed = match e {
      NoScope(_) => "scope"
      NoRule(_) => "rule"
    }
  }

  expect failed == if refused_head == :d { "scope" } else { "rule" }
}
