// A compiler that keeps its passes as stored functions, whose contracts and claims are about
// normalising. This is a program, since proofs leave out the functions that only tests store.
import rewrite { Children, Paused, Shape }

type Expr = number(Int) | variable(Text) | add(Expr, Expr)
type Operator = number(Int) | variable(Text) | add

const shape = Shape<Expr, Operator> { split, rebuild }

fn split(take expr: Expr) -> (Operator, List<Expr>) {
  match take expr {
    :number(n) => (:number(n), [])
    :variable(name) => (:variable(name), [])
    :add(a, b) => (:add, [a, b])
  }
}

fn rebuild(take operator: Operator, edit children: Children<Expr>) -> Expr {
  match take operator {
    :number(n) => :number(n)
    :variable(name) => :variable(name)
    :add => :add(children.next(), children.next())
  }
}

type Rule = drop_zero

fn apply(_rule: Rule, expr: Expr) -> Expr? {
  if expr is :add(a, :number(0)) { a } else { none }
}

// Asks in each way that there is.
fn is_normal(expr: Expr) -> Bool {
  rules = [Rule.drop_zero]
  scoped = rewrite.normalize_scoped(
    shape,
    expr,
    rules,
    0,
    0,
    (_, _, _) => :open(0),
    (rule, subtree, _) => apply(rule, subtree),
  )

  scoped is :finished(_, _)
    and rewrite.normalize(shape, expr, rules, 0, apply) is :finished(_, _)
    and rewrite.normalize(shape, expr, rules, 0, apply, rewrite.changes_only()) is :finished(_, _)
    and rewrite.run(shape, expr, :top_down(:rules(rules)), 0, apply) is :finished(_, _)
}

fn double(expr: Expr) -> Expr {
  require is_normal(expr)

  :add(expr, expr)
}

fn tree_so_far(take paused: Paused<Expr, Operator, Rule>) -> Expr {
  claim terminates

  paused.tree()
}

fn simplify(expr: Expr) -> Expr {
  claim rewrite.normalize.calls.size <= 1
  claim rewrite.normalize<Expr, Operator, Rule>(shape, expr) called

  match rewrite.normalize(shape, expr, [Rule.drop_zero], 100, apply) {
    :finished(simplest, _) => simplest
    :exhausted(paused) => tree_so_far(paused)
  }
}

fn simplify_by_changes(expr: Expr) -> Expr {
  claim rewrite.normalize.calls.size <= 1

  match rewrite.normalize(shape, expr, [Rule.drop_zero], 100, apply, rewrite.changes_only()) {
    :finished(simplest, _) => simplest
    :exhausted(paused) => tree_so_far(paused)
  }
}

fn is_same_operator(first: Operator, second: Operator) -> Bool {
  require is_normal(:variable("x"))

  first == second
}

fn build_sum(take _operator: Operator, take operands: List<Expr>) -> Expr {
  require is_normal(operands[0])

  :add(operands[0], operands[1])
}

fn check(title: Str, is_right: Bool) {
  if not is_right { panic("{title} gave the wrong answer") }
  Console.print(title)
}

fn main() {
  x = Expr.variable("x")
  y = Expr.variable("y")

  passes: List<fn(Expr) -> Expr> = [double, simplify, simplify_by_changes]
  check("a pass that requires normal input", passes[0](x) == :add(x, x))
  check("a pass that normalises once", passes[1](:add(x, :number(0))) == x)
  check("a pass that normalises once, counting only changes", passes[2](:add(x, :number(0))) == x)

  comparisons: List<fn(Operator, Operator) -> Bool> = [is_same_operator]
  check("a comparison of heads", comparisons[0](:add, :add))

  builders: List<fn(take Operator, take List<Expr>) -> Expr> = [build_sum]
  check("a builder of nodes", builders[0](:add, [x, y]) == :add(x, y))
}
