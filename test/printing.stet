// Prints sums that are a million deep, in the way that DETAILS.md points to.
import tasks
import ../demo/expressions { Expr, show }

// Starts from x, and adds y to it again and again.
fn sum(count: Int, is_on_the_right: Bool) -> Expr {
  var expr = Expr.variable("x")
  for _ in 0..count {
    expr = if is_on_the_right { :add(expr, :variable("y")) } else { :add(:variable("y"), expr) }
  }

  expr
}

fn check(count: Int, is_on_the_right: Bool, expected: Str) {
  expr = sum(count, is_on_the_right)
  start = Clock.monotonic()

  // Work that was quadratic in the depth would take many minutes.
  text = tasks.isolated(limits: tasks.Limits { cpu: :total(20s) }, () => show(expr))
  if text != expected { panic("a sum was printed wrongly") }
  Console.print("{text.size} characters: {(Clock.monotonic() - start).ms()} ms")
}

fn main() {
  check(2, is_on_the_right: true, expected: "((x + y) + y)")
  check(2, is_on_the_right: false, expected: "(y + (y + x))")

  million = 1_000_000
  check(million, is_on_the_right: true, expected: "{"(".repeat(million)}x{" + y)".repeat(million)}")
  check(
    million,
    is_on_the_right: false,
    expected: "{"(y + ".repeat(million)}x{")".repeat(million)}",
  )
}
