// A compiler's use of the package: simplifying arithmetic.
import rewrite { Children, Shape }

pub type Expr = number(Int) | variable(Text) | add(Expr, Expr) | multiply(Expr, Expr)

// An Expr without its children.
pub type Operator = number(Int) | variable(Text) | add | multiply

pub const expr_shape = Shape<Expr, Operator> { split, rebuild }

fn split(take expr: Expr) -> (Operator, List<Expr>) {
  match take expr {
    :number(n) => (:number(n), [])
    :variable(name) => (:variable(name), [])
    :add(a, b) => (:add, [a, b])
    :multiply(a, b) => (:multiply, [a, b])
  }
}

fn rebuild(take operator: Operator, edit children: Children<Expr>) -> Expr {
  match take operator {
    :number(n) => :number(n)
    :variable(name) => :variable(name)
    :add => :add(children.next(), children.next())
    :multiply => :multiply(children.next(), children.next())
  }
}

pub type Rule = constants | identities | commute

pub fn apply(rule: Rule, expr: Expr) -> Expr? {
  match rule {
    :constants => match expr {
      :add(:number(a), :number(b)) => :number(try a.checked_add(b))
      :multiply(:number(a), :number(b)) => :number(try a.checked_mul(b))
      else => none
    }
    :identities => match expr {
      :add(a, :number(0)) | :multiply(a, :number(1)) => a
      else => none
    }
    :commute => if expr is :add(a, b) { :add(b, a) } else { none }
  }
}

pub fn show(take expr: Expr) -> Text {
  rewrite.fold<Expr, Operator, Text>(expr_shape, expr, (operator, operands) => match operator {
    :number(n) => "{n}"
    :variable(name) => name
    :add => "({operands.join(" + ")})"
    :multiply => "({operands.join(" * ")})"
  })
}

// Grows base * base * … as a balanced tree.
pub fn power(base: Str, exponent: Int) -> Expr {
  require exponent >= 1

  rewrite.unfold(expr_shape, exponent, 1000, n => {
    if n == 1 { (:variable(base), []) } else { (:multiply, [n / 2, n - n / 2]) }
  })
}
