import system { FakeLog, FakeStdout }

test "the demo simplifies expressions and tidies markup" {
  var stdout = FakeStdout.new()
  code = with Console = edit stdout, Log = FakeLog.new() { main() }
  expect code == 0
  expect stdout.out.utf8_lossy().lines() == [
    "Unfolding x to the 5th gives ((x * x) * (x * (x * x)))",
    "Simplifying ((x + 0) * (3 + -2))",
    "  gives x in 3 steps",
    "Commuting never finishes, but can be watched a step at a time",
    "  step 0: (x + y)",
    "  step 1: (y + x)",
    "  step 2: (x + y)",
    "Inlining (let x = (1 + 2) in (x + (let x = (x + y) in x)))",
    "  gives (let x = 3 in (3 + (let x = (3 + y) in x))) in 3 steps",
    `Tidying p[strong[b["Sale"] em[b[]]] "ends today"]`,
    `  gives p[strong["Sale"] "ends today"]`,
    `Squeezing p["a  b" pre["c  d"] "e  f"]`,
    `  gives p["a b" pre["c  d"] "e f"]`,
  ]
}
