import rewrite { Strategy }
import ./model { Model }
import ./rules { Rule, apply, ending_of }
import ./terms { Term, parse, show, term_shape }

type Slice = Int where 0 <= it <= 4
type Slices = List<Slice> where it.size <= 8

test "a run in slices asks and ends as one run with the whole budget does" (
  term: Term,
  strategy: Strategy<Rule>,
  slices: Slices,
) {
  var asked = List<(Rule, Term)>()
  var outcome = rewrite.run(term_shape, term, strategy, 0, (rule, subtree) => {
    asked.push((rule, subtree))
    apply(rule, subtree)
  })

  for slice in slices {
    :exhausted(paused) = outcome else break
    outcome = paused.resume(slice, (rule, subtree) => {
      asked.push((rule, subtree))
      apply(rule, subtree)
    })
  }

  var model = Model.new(slices.sum(slice => Int(slice)))
  expect ending_of(outcome) == model.ending(term, strategy)
  expect asked == model.asked
}

test "looking at a paused run's tree doesn't disturb it" {
  var seen = List<Text>()
  var outcome = rewrite.normalize(term_shape, parse("a(a(a)a)"), [Rule.rename(:a, :b)], 0, apply)
  while outcome is :exhausted(paused) {
    seen.push(show(paused.tree()))
    outcome = paused.resume(1, apply)
  }

  expect seen == ["a(a(a)a)", "a(a(b)a)", "a(b(b)a)", "a(b(b)b)"]
  expect ending_of(outcome).summary() == "finished at b(b(b)b) after 4"
}

test "a choice remembers a rewrite that was made before the pause" {
  rename_all = Strategy<Rule>.top_down(:rule(:rename(:a, :b)))
  strategy = Strategy<Rule>.choice([rename_all, :rule(:unwrap(:b))])
  :exhausted(paused) = rewrite.run(term_shape, parse("a(a)"), strategy, 1, apply) else {
    panic("one step isn't enough")
  }

  expect ending_of(paused.resume(0, apply)).summary() == "exhausted at b(a) after 1"
  expect ending_of(paused.resume(9, apply)).summary() == "finished at b(b) after 2"
}
