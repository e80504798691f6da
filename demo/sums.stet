// README.md's first example. test/readme.sh checks that the two stay the same.
import rewrite { Children, Shape }

type Expr = number(Int) | variable(Text) | add(Expr, Expr)
type Operator = number(Int) | variable(Text) | add  // A node's head: all of it but its children.

fn split(take expr: Expr) -> (Operator, List<Expr>) {
  match take expr {
    :number(n) => (:number(n), [])
    :variable(name) => (:variable(name), [])
    :add(a, b) => (:add, [a, b])
  }
}

fn rebuild(take operator: Operator, edit children: Children<Expr>) -> Expr {
  match take operator {
    :number(n) => :number(n)
    :variable(name) => :variable(name)
    :add => :add(children.next(), children.next())  // Or take them all, with children.rest().
  }
}

const shape = Shape<Expr, Operator> { split, rebuild }

type Rule = add_numbers | drop_zero

// Returns what to replace a subtree with, or none to decline.
fn apply(rule: Rule, expr: Expr) -> Expr? {
  match rule {
    :add_numbers if expr is :add(:number(a), :number(b)) => :number(try a.checked_add(b))
    :drop_zero if expr is :add(a, :number(0)) => a
    else => none
  }
}

// For small trees. To print a very deep one, do as `show` in demo/expressions.stet does.
fn show(take expr: Expr) -> Text {
  rewrite.fold<Expr, Operator, Text>(shape, expr, (operator, operands) => match operator {
    :number(n) => "{n}"
    :variable(name) => name
    :add => "({operands.join(" + ")})"
  })
}

fn main() {
  expr = Expr.add(:variable("x"), :add(:number(2), :number(-2)))
  match rewrite.normalize(shape, expr, [Rule.add_numbers, :drop_zero], 100, apply) {
    :finished(simplest, steps) => Console.print("{show(simplest)}, in {steps} steps")
    :exhausted(paused) => Console.print("only got as far as {show(paused.tree())}")
  }
}
