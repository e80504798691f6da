import rewrite { Outcome, Paused }
import sim
import tasks

type SumOutcome = Outcome<Expr, Operator, Rule>

fn simplified(expr: Expr, budget: Int) -> SumOutcome {
  rewrite.normalize(shape, expr, [Rule.add_numbers, :drop_zero], budget, apply)
}

fn paused_after_one_step() -> Paused<Expr, Operator, Rule> {
  expr = Expr.add(:variable("x"), :add(:number(2), :number(-2)))
  :exhausted(paused) = simplified(expr, 1) else panic("it takes two steps")
  paused
}

test "a budget of 1 buys the first of two steps" {
  paused = paused_after_one_step()
  expect paused.steps() == 1 and show(paused.tree()) == "(x + 0)"
}

test "a sum that would overflow is left as it is" {
  expr = Expr.add(:number(9223372036854775807), :number(1))
  expect simplified(expr, 100) is :finished(same, 0) and same == expr
}

test "a negative budget is a panic, even where no rule applies" {
  sim.allow_panics(1)
  budget = each(-1, Int.min_value())
  expect tasks.isolated(() => simplified(:variable("x"), budget)) fails tasks.StopReport {
    reason: :panic,
    ..,
  }
}

fn resumed(budget: Int) -> SumOutcome { paused_after_one_step().resume(budget, apply) }

test "resuming with a negative budget is a panic" {
  sim.allow_panics(1)
  budget = each(-1, Int.min_value())
  expect resumed(1) is :finished(_, 2)
  expect tasks.isolated(() => resumed(budget)) fails tasks.StopReport { reason: :panic, .. }
}

fn lower_case(_label: Text, expr: Expr) -> Expr? {
  if expr is :variable(name) { :variable(name.lower_ascii()) } else { none }
}

test "a paused run goes on counting only changes, and a new run on its tree doesn't" {
  expr = Expr.add(:variable("x"), :variable("Y"))
  outcome = rewrite.normalize(shape, expr, ["lower"], 0, lower_case, rewrite.changes_only())
  :exhausted(paused) = outcome else panic("the Y needs a step")
  expect show(paused.tree()) == "(x + Y)"
  expect paused.resume(5, lower_case) is :finished(tidy, 1) and show(tidy) == "(x + y)"

  afresh = rewrite.normalize(shape, paused.tree(), ["lower"], 5, lower_case)
  expect afresh is :exhausted(stuck) and stuck.steps() == 5 and show(stuck.tree()) == "(x + Y)"
}
