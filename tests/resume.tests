import rewrite { Paused, Strategy }
import ./rules { Rule, apply, ending_of }
import ./slices { Slices, expect_run_matches_model }
import ./terms { Symbol, Term, chain, count_of, great_depth, parse, show, term_shape }

test "a run in slices asks and ends as one run with the whole budget does" (
  term: Term,
  strategy: Strategy<Rule>,
  slices: Slices,
) {
  expect_run_matches_model(term, strategy, first: 0, later: slices)
}

test "looking at a paused run's tree doesn't disturb it" {
  var seen = List<Text>()
  var outcome = rewrite.normalize(term_shape, parse("a(a(a)a)"), [Rule.rename(:a, :b)], 0, apply)
  while outcome is :exhausted(paused) {
    seen.push(show(paused.tree()))
    outcome = paused.resume(1, apply)
  }

  expect seen == ["a(a(a)a)", "a(a(b)a)", "a(b(b)a)", "a(b(b)b)"]
  expect ending_of(outcome).summary() == "finished at b(b(b)b) after 4"
}

test "a choice remembers a rewrite that was made before the pause" {
  rename_all = Strategy<Rule>.top_down(:rule(:rename(:a, :b)))
  strategy = Strategy<Rule>.choice([rename_all, :rule(:unwrap(:b))])
  :exhausted(paused) = rewrite.run(term_shape, parse("a(a)"), strategy, 1, apply) else {
    panic("one step isn't enough")
  }

  expect ending_of(paused.resume(0, apply)).summary() == "exhausted at b(a) after 1"
  expect ending_of(paused.resume(9, apply)).summary() == "finished at b(b) after 2"
}

fn pause(take term: Term, strategy: Strategy<Rule>, budget: Int) -> Paused<Term, Symbol, Rule> {
  match take rewrite.run(term_shape, term, strategy, budget, apply) {
    :finished(_, _) => panic("the run should have been exhausted")
    :exhausted(paused) => paused
  }
}

test "resuming with another apply makes the old one's last rewrite, and then only the new one's" {
  paused = pause(parse("a(aaa)"), :top_down(:rule(:rename(:a, :b))), 1)
  var asked = List<Text>()
  outcome = paused.resume(9, (_, term) => {
    asked.push(show(term))
    apply(:rename(:a, :c), term)
  })

  expect ending_of(outcome).summary() == "finished at b(bcc) after 4"
  expect asked == ["a", "a"]
}

test "a pause's waiting rewrite takes a step, even if a new apply declines everything" {
  paused = pause(parse("a(aa)"), :innermost(:rule(:rename(:a, :b))), 0)
  expect ending_of(paused.resume(0, (_, _) => none)).summary() == "exhausted at a(aa) after 0"
  expect ending_of(paused.resume(1, (_, _) => none)).summary() == "finished at a(ba) after 1"
}

// Its path from the root, the subtrees on both sides of that, its focus and its replacement are all
// very deep.
fn very_deep_pause() -> Paused<Term, Symbol, Rule> {
  side = chain(:a, great_depth, :a)
  var term = Term { symbol: :c, children: [side, Term { symbol: :d, children: [side] }, side] }
  for _ in 0..great_depth { term = Term { symbol: :c, children: [term] } }
  pause(term, :top_down(:rule(:rename(:d, :b))), 0)
}

test "a very deep paused run is dropped" { expect very_deep_pause().steps() == 0 }

test "a very deep paused run is copied, and each copy goes its own way" {
  paused = very_deep_pause()
  copies = List.filled(2, paused)
  for same in take copies {
    ending = ending_of(same.resume(1, apply))
    expect ending.is_finished and count_of(ending.tree, :b) == 1 and count_of(ending.tree, :d) == 0
  }

  tree = paused.tree()
  expect count_of(tree, :a) == 3 * (great_depth + 1) and count_of(tree, :c) == great_depth + 1
  expect count_of(tree, :b) == 0 and count_of(tree, :d) == 1
}
