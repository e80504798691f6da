import rewrite { Budget, ScopedOutcome, Strategy }
import ./summaries { scoped_summary }

type Inlining = ScopedOutcome<Expr, Operator, Evaluation, Known>
type Call = bind(Known, Operator, List<Expr>) | evaluate(Evaluation, Expr, Known)

// Two closures can't edit one list, so a port keeps the order of their calls.
port Calls {
  record(take call: Call)
}

type CallList { made: List<Call> = [] }

CallList is Calls {
  fn record(edit self, take call: Call) { @made.push(call) }
}

with Calls = CallList {}

fn recorded_bind(known: Known, parent: Operator, left: [Expr]) -> Place<Known> {
  Calls.record(:bind(known, parent, left))
  bind(known, parent, left)
}

fn recorded_evaluate(label: Evaluation, expr: Expr, known: Known) -> Expr? {
  Calls.record(:evaluate(label, expr, known))
  evaluate(label, expr, known)
}

// Normalises let x = 1 + 2 in x + (let x = x + y in x).
fn inline_hidden_name(budget: Budget) -> Inlining {
  inner = Expr.let("x", :add(:variable("x"), :variable("y")), :variable("x"))
  expr = Expr.let("x", :add(:number(1), :number(2)), :add(:variable("x"), inner))
  rewrite.normalize_scoped(
    expr_shape,
    expr,
    [Evaluation.inline, :add],
    budget,
    Known(),
    recorded_bind,
    recorded_evaluate,
  )
}

fn one_more_step(take outcome: Inlining) -> Inlining {
  :exhausted(paused) = take outcome else panic("the run should have been exhausted")
  paused.resume(1, recorded_bind, recorded_evaluate)
}

const inlined = "finished at (let x = 3 in (3 + (let x = (3 + y) in x))) after 3"

test "an inner binding hides a name in its body, but not in its value" {
  expect scoped_summary(inline_hidden_name(100), show) == inlined
  expect Calls.made.count(call => call is :bind(_, _, _)) == 10
}

test "inlining a step at a time makes the same calls, in the same order, as inlining at once" {
  _ = inline_hidden_name(100)
  at_once = copy Calls.made

  first = inline_hidden_name(1)
  expect scoped_summary(first, show)
    == "exhausted at (let x = 3 in (x + (let x = (x + y) in x))) after 1"
  second = one_more_step(first)
  expect scoped_summary(second, show)
    == "exhausted at (let x = 3 in (3 + (let x = (x + y) in x))) after 2"
  expect scoped_summary(one_more_step(second), show) == inlined
  expect Calls.made[at_once.size..] == at_once
}

fn evaluated(expr: Expr, strategy: Strategy<Evaluation>) -> Text {
  scoped_summary(rewrite.run_scoped(expr_shape, expr, strategy, 100, Known(), bind, evaluate), show)
}

test "a value that isn't a number yet is only inlined by a later traversal" {
  expr = Expr.let("x", :add(:add(:number(1), :number(2)), :number(3)), :variable("x"))
  traversal = Strategy<Evaluation>.top_down(:rules([:inline, :add]))
  expect evaluated(expr, traversal) == "finished at (let x = (3 + 3) in x) after 1"
  expect evaluated(expr, :repeat(traversal)) == "finished at (let x = 6 in 6) after 3"
}

fn show_by_folding(take expr: Expr) -> Text {
  rewrite.fold<Expr, Operator, Text>(expr_shape, expr, (operator, operands) => match operator {
    :number(n) => "{n}"
    :variable(name) => name
    :add => "({operands.join(" + ")})"
    :multiply => "({operands.join(" * ")})"
    :let(name) => "(let {name} = {operands.join(" in ")})"
  })
}

test "an expression prints as a fold would print it" (expr: Expr) {
  expect show(expr) == show_by_folding(expr)
}
