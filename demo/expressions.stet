// A compiler's use of the package: simplifying arithmetic, and replacing names by their values.
import rewrite { Children, Place, Shape }

pub type Expr =
  | number(Int)
  | variable(Text)
  | add(Expr, Expr)
  | multiply(Expr, Expr)
  | let(Text, Expr, Expr)  // A name, its value, and the body where it has that value.

// An Expr without its children.
pub type Operator = number(Int) | variable(Text) | add | multiply | let(Text)

pub const expr_shape = Shape<Expr, Operator> { split, rebuild }

fn split(take expr: Expr) -> (Operator, List<Expr>) {
  match take expr {
    :number(n) => (:number(n), [])
    :variable(name) => (:variable(name), [])
    :add(a, b) => (:add, [a, b])
    :multiply(a, b) => (:multiply, [a, b])
    :let(name, value, body) => (:let(name), [value, body])
  }
}

fn rebuild(take operator: Operator, edit children: Children<Expr>) -> Expr {
  match take operator {
    :number(n) => :number(n)
    :variable(name) => :variable(name)
    :add => :add(children.next(), children.next())
    :multiply => :multiply(children.next(), children.next())
    :let(name) => :let(name, children.next(), children.next())
  }
}

pub type Rule = constants | identities | commute

pub fn apply(rule: Rule, expr: Expr) -> Expr? {
  match rule {
    :constants => match expr {
      :add(:number(a), :number(b)) => :number(try a.checked_add(b))
      :multiply(:number(a), :number(b)) => :number(try a.checked_mul(b))
      else => none
    }
    :identities => match expr {
      :add(a, :number(0)) | :multiply(a, :number(1)) => a
      else => none
    }
    :commute => if expr is :add(a, b) { :add(b, a) } else { none }
  }
}

// The names that are known to be numbers.
pub type Known = Map<Text, Int>

// In a let's body, its name hides any outer one, even if its own value isn't known.
pub fn bind(known: Known, parent: Operator, left: [Expr]) -> Place<Known> {
  var inner = copy known
  if parent is :let(name) and left.first() is some(value) {
    if value is :number(n) { inner[name] = n } else { _ = inner.swap_remove(name) }
  }

  :open(inner)
}

pub type Evaluation = inline | add

pub fn evaluate(label: Evaluation, expr: Expr, known: Known) -> Expr? {
  match label {
    :inline if expr is :variable(name) => :number(try known.get(name))
    :add if expr is :add(:number(a), :number(b)) => :number(try a.checked_add(b))
    else => none
  }
}

// Something that has yet to be printed.
type Piece = words(Str) | subtree(read Expr)

// Adds each character once to a single Text, so it takes linear time however deep the tree is. A
// fold would copy each subtree's text into its parent's.
pub fn show(expr: Expr) -> Text {
  var text = ""
  var waiting: List<Piece> = [:subtree(expr)]  // The next one is last.
  while waiting.pop() is some(piece) {
    match piece {
      :words(words) => text.add(words)
      :subtree(:number(n)) => text.add_int(n)
      :subtree(:variable(name)) => text.add(name)
      :subtree(:add(a, b)) => {
        text.add("(")
        waiting.extend([:words(")"), :subtree(b), :words(" + "), :subtree(a)])
      }
      :subtree(:multiply(a, b)) => {
        text.add("(")
        waiting.extend([:words(")"), :subtree(b), :words(" * "), :subtree(a)])
      }
      :subtree(:let(name, value, body)) => {
        text.add("(let {name} = ")
        waiting.extend([:words(")"), :subtree(body), :words(" in "), :subtree(value)])
      }
    }
  }

  text
}

// Grows base * base * … as a balanced tree.
pub fn power(base: Str, exponent: Int) -> Expr {
  require exponent >= 1

  rewrite.unfold(expr_shape, exponent, 1000, n => {
    if n == 1 { (:variable(base), []) } else { (:multiply, [n / 2, n - n / 2]) }
  })
}
