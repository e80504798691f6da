// A program that uses the package on two types of its own.
import rewrite
import ./expressions { Evaluation, Expr, Known, Rule, expr_shape, show }
import ./markup { NoScope, Node, node_shape }

fn simplify() {
  expr = Expr.multiply(:add(:variable("x"), :number(0)), :add(:number(3), :number(-2)))
  Console.print("Simplifying {show(expr)}")
  match rewrite.normalize(expr_shape, expr, [Rule.constants, :identities], 100, expressions.apply) {
    :finished(simplest, steps) => Console.print("  gives {show(simplest)} in {steps} steps")
    :exhausted(paused) => Console.print("  only got as far as {show(paused.tree())}")
  }
}

fn watch_a_loop() {
  expr = Expr.add(:variable("x"), :variable("y"))
  Console.print("Commuting never finishes, but can be watched a step at a time")
  var outcome = rewrite.normalize(expr_shape, expr, [Rule.commute], 0, expressions.apply)
  while outcome is :exhausted(paused) and paused.steps() < 3 {
    Console.print("  step {paused.steps()}: {show((copy paused).tree())}")
    outcome = paused.resume(1, expressions.apply)
  }
}

fn inline_names() {
  inner = Expr.let("x", :add(:variable("x"), :variable("y")), :variable("x"))
  expr = Expr.let("x", :add(:number(1), :number(2)), :add(:variable("x"), inner))
  Console.print("Inlining {show(expr)}")
  outcome = rewrite.normalize_scoped(
    expr_shape,
    expr,
    [Evaluation.inline, :add],
    100,
    Known(),
    expressions.bind,
    expressions.evaluate,
  )
  match outcome {
    :finished(inlined, steps) => Console.print("  gives {show(inlined)} in {steps} steps")
    :exhausted(paused) => Console.print("  only got as far as {show(paused.tree())}")
  }
}

fn tidy_markup() {
  page = Node.element("p", [
    :element("strong", [:element("b", [:text("Sale")]), :element("em", [:element("b", [])])]),
    :text("ends today"),
  ])

  Console.print("Tidying {markup.show(page)}")
  match rewrite.run(node_shape, page, markup.tidy, 100, markup.apply) {
    :finished(tidied, _) => Console.print("  gives {markup.show(tidied)}")
    :exhausted(paused) => Console.print("  only got as far as {markup.show(paused.tree())}")
  }
}

fn squeeze_spaces() {
  page = Node.element("p", [:text("a  b"), :element("pre", [:text("c  d")]), :text("e  f")])
  Console.print("Squeezing {markup.show(page)}")
  outcome = rewrite.normalize_scoped(
    node_shape,
    page,
    ["squeeze"],
    100,
    NoScope {},
    markup.close_preformatted,
    (_, node, _) => markup.squeeze(node),
  )
  match outcome {
    :finished(squeezed, _) => Console.print("  gives {markup.show(squeezed)}")
    :exhausted(paused) => Console.print("  only got as far as {markup.show(paused.tree())}")
  }
}

fn main() {
  Console.print("Unfolding x to the 5th gives {show(expressions.power("x", 5))}")
  simplify()
  watch_a_loop()
  inline_names()
  tidy_markup()
  squeeze_spaces()
}
