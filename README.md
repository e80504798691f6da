# rewrite
This Stet package folds, grows and rewrites trees of your own type, such as a compiler's expressions or a document's markup. It never recurses, so a tree can be as deep as memory allows. You write the rules that replace one subtree with another, and the package finds where they apply. Every run has a budget of steps, so it stops even if your rules loop.

## A first program
Make a project, and add the package to it:

```sh
stet new sums tool empty
cd sums
stet add PATH/TO/THIS/FOLDER trees/rewrite
```
Replace src/main.stet with this program, which simplifies `x + (2 + -2)`:

```stet
import trees/rewrite { Children, Shape }

type Expr = number(Int) | variable(Text) | add(Expr, Expr)
type Operator = number(Int) | variable(Text) | add  // A node's head: all of it but its children.

fn split(take expr: Expr) -> (Operator, List<Expr>) {
  match take expr {
    :number(n) => (:number(n), [])
    :variable(name) => (:variable(name), [])
    :add(a, b) => (:add, [a, b])
  }
}

fn rebuild(take operator: Operator, edit children: Children<Expr>) -> Expr {
  match take operator {
    :number(n) => :number(n)
    :variable(name) => :variable(name)
    :add => :add(children.next(), children.next())  // Or take them all, with children.rest().
  }
}

const shape = Shape<Expr, Operator> { split, rebuild }

type Rule = add_numbers | drop_zero

// Returns what to replace a subtree with, or none to decline.
fn apply(rule: Rule, expr: Expr) -> Expr? {
  match rule {
    :add_numbers if expr is :add(:number(a), :number(b)) => :number(try a.checked_add(b))
    :drop_zero if expr is :add(a, :number(0)) => a
    else => none
  }
}

// For small trees. To print a very deep one, do as `show` in demo/expressions.stet does.
fn show(take expr: Expr) -> Text {
  rewrite.fold<Expr, Operator, Text>(shape, expr, (operator, operands) => match operator {
    :number(n) => "{n}"
    :variable(name) => name
    :add => "({operands.join(" + ")})"
  })
}

fn main() {
  expr = Expr.add(:variable("x"), :add(:number(2), :number(-2)))
  match rewrite.normalize(shape, expr, [Rule.add_numbers, :drop_zero], 100, apply) {
    :finished(simplest, steps) => Console.print("{show(simplest)}, in {steps} steps")
    :exhausted(paused) => Console.print("only got as far as {show(paused.tree())}")
  }
}
```
Run it with `stet run`, and it prints `x, in 2 steps`.

The program gives the package two things:
- **A shape** says how to take a node apart into its *head* and its children, and how to put it together again. `split` and `rebuild` have to undo each other, so `rebuild` mustn't simplify or reorder anything.
- **The rules** are named by labels, which here are the cases of `Rule`. `apply` is given a label and a subtree, and returns a replacement or declines.

`normalize` then rewrites the tree until no rule applies anywhere, or until it has spent its budget of 100 steps. For a longer program, which also unfolds, resumes a run, tidies markup and uses scopes, run `stet run demo/main.stet` in this folder.

## Strategies
To choose where the rules are tried, and in what order, give a strategy to `run`, as in `rewrite.run(shape, expr, :bottom_up(:rule(Rule.drop_zero)), 100, apply)`. A strategy is plain data, and never fails. It makes some rewrites or none, and a rewrite is never undone. Children are visited from left to right.

| Strategy | What it does to a subtree |
|-|-|
| `:rule(label)` | Tries that rule once, at the subtree's root. |
| `:rules([a, b])` | Makes one rewrite there, by the first of those rules that applies. |
| `:sequence([s, t])` | Runs each in turn, whether or not the others rewrite anything. |
| `:choice([s, t])` | Runs each in turn, until one rewrites something. |
| `:repeat(s)` | Runs `s` until it rewrites nothing. |
| `:top_down(s)` | Runs `s` on the root, and then does the same for each child of the result. |
| `:bottom_up(s)` | Does the same for each child, and then runs `s` on the root. |
| `:innermost(s)` | Like `:bottom_up`, but starts again on a subtree whenever `s` rewrites it. |

Strategies nest, as in `:sequence([:top_down(:rule(:rename)), :innermost(:rules([:merge, :drop]))])`.

## Budgets and resuming
A step is one rewrite, and a rule that declines costs nothing. A run is exhausted only when a rule has applied and there's no step left for it, so a budget of 0 asks whether there's anything to do. A negative budget is a panic.

A run returns `:finished(tree, steps)` or `:exhausted(paused)`. `paused.tree()` is the whole tree as it stands, and `paused.steps()` is the number of steps so far. `paused.resume(budget, apply)` carries on from exactly where the run stopped, and counts steps from the run's start. Resume with the same rules. To change them, start a new run on `paused.tree()`.

## The calls
| Call | What it does |
|-|-|
| `fold(shape, tree, combine)` | Combines each node's head with its children's answers. It takes the tree, so one that you go on using is copied once. |
| `fold_borrowed(tree, children, combine)` | The same with no copy, given a function that returns a node's children as a `List<read Tree>`. An answer may borrow from the tree. |
| `unfold(shape, seed, max_nodes, grow)` | Grows a tree, where `grow` turns a seed into a head and more seeds. It fails with `TooManyNodes` if the tree would have more than `max_nodes`. |
| `run(shape, tree, strategy, budget, apply)` | Rewrites by a strategy. |
| `normalize(shape, tree, labels, budget, apply)` | Rewrites until no rule applies anywhere. It's a run of `:innermost(:rules(labels))`. |
| `run_scoped(shape, tree, strategy, budget, scope, place_of, apply)` | Rewrites by a strategy, with rules that know where they are. |
| `normalize_scoped(shape, tree, labels, budget, scope, place_of, apply)` | Rewrites until no rule applies to any open subtree in its scope. |

If `combine`, `grow`, `apply` or a scope function fails, the call stops and passes that failure on, and returns no tree.

## Scopes
A scoped run gives each rule its subtree's *scope*, such as the names that are bound there. A scope can be of any type that owns its data. You supply the root's scope, and a scope function, which works out each child's, or *closes* that child to keep the run out of it. Put this in place of the first program's `main`, and it sets x to 1 except in what's added to a variable called y:

```stet
type Values = Map<Text, Int>

// It's given the parent's scope, the parent's head, and the children to the left of this one.
fn place_of(values: Values, _parent: Operator, left: [Expr]) -> rewrite.Place<Values> {
  if left.last() is some(:variable("y")) { :closed } else { :open(values) }
}

fn look_up(_label: Text, expr: Expr, values: Values) -> Expr? {
  if expr is :variable(name) { :number(try values.get(name)) } else { none }
}

fn main() {
  expr = Expr.add(:variable("x"), :add(:variable("y"), :variable("x")))
  values = Values.of_pairs([("x", 1)])
  outcome = rewrite.normalize_scoped(shape, expr, ["look up"], 100, values, place_of, look_up)
  if outcome is :finished(known, _) { Console.print(show(known)) }  // (1 + (y + x))
}
```
A scoped run returns a `ScopedOutcome`, which has the same two cases. Its pause has `tree()` and `steps()` too, and carries on by `paused.resume(budget, place_of, apply)`, which should be given the same scope function. demo/markup.stet keeps a run out of preformatted text, and in demo/expressions.stet an inner binding hides a name.

## Counting only changes
A rewrite is normally a step even if it returns the same subtree. If you give any run `rewrite.changes_only()` after `apply`, an equal replacement counts as declining instead. A rule can then return its tidied subtree whether or not that needed tidying. This also goes in place of the first program's `main`:

```stet
fn lower_case(_label: Text, expr: Expr) -> Expr? {
  if expr is :variable(name) { :variable(name.lower_ascii()) } else { none }
}

fn main() {
  expr = Expr.add(:variable("x"), :variable("Y"))
  outcome = rewrite.normalize(shape, expr, ["lower"], 100, lower_case, rewrite.changes_only())
  if outcome is :finished(tidy, steps) { Console.print("{show(tidy)}, {steps}") }  // (x + y), 1
}
```
Your tree has to be copyable, and its head comparable. The default is `rewrite.every_replacement()`, which asks nothing of your types. Both are values of the type `Counting`.

## What's proved
The proofs, in internals/proofs/, are about one tree type, which has an Int and any number of children at each node. Labels and scopes are Ints too. They cover every such tree, every strategy and every budget from 0 up, and they suppose that:
- `split` and `rebuild` undo each other, and you don't pass `has_cleanups: true`, which is for [trees with cleanups](DETAILS.md#trees-with-cleanups).
- Your other functions always return, depend only on their arguments, and stay the same when a run is resumed.
- Memory doesn't run out, and no count of steps, nodes or a strategy's parts reaches 2^63.

The proofs are about what a call returns. Each row below starts with the name of its rule in NOTES.md, if it has one, and ends with the functions that carry its claims.

| Rule | What's proved of folds, unfolds and shapes | Where |
|-|-|-|
| Ordinary recursion | `fold` and `fold_borrowed` give the answer of ordinary recursion, and a tree from `unfold` is the one that ordinary recursion grows. | `folds.annotated_fold`, `borrowed_folds.annotated_fold_borrowed`, `unfolds.annotated_unfold` |
| Budgets | A tree from `unfold` has at most `max_nodes` nodes. It fails with `TooManyNodes` only if the tree is larger, or grows forever. | `unfolds.annotated_unfold` |
| | Folds and unfolds always stop, and don't panic. | `stopping.*_stops` |
| | `rebuild` gets the same children in the same order, whether it takes them by `next`, by `rest`, or some by `next` and then the others by `rest`. | `children.take_some_singly` |

The next table covers runs and normalisations, plain or scoped, with or without `changes_only()`, and after any number of resumes. A rule *applies* to a subtree if that subtree is open and the rule returns a replacement for it. In a plain run, every subtree is open. With `changes_only()`, a rule that returns an equal subtree doesn't apply, and the proofs rely on `==` telling exactly which heads differ, as it does for Ints but [not for every type](DETAILS.md#counting-only-changes).

| Rule | What's proved of runs | Where |
|-|-|-|
| | A run ends as the table of strategies says: finished or exhausted, with the same tree and steps. meanings.stet has that table as a plain recursive interpreter. | `outcomes.exact_*`, `scoped_outcomes.exact_*` |
| Normal forms | When a normalisation finishes, none of its rules applies anywhere. That also holds for `:innermost(s)`, `:repeat(:bottom_up(s))` and `:repeat(:top_down(s))`, whatever `s` is. | `normal_forms.normal_after_*` |
| Legitimate rewrites | The tree, finished or exhausted, can be reached from the original by exactly the reported number of rewrites. Each is made by one of the strategy's rules, where that rule applies. | `rewrites.legitimate_*`, `scoped_rewrites.legitimate_*` |
| Budgets | A run never takes more steps than its budget. It's exhausted only if it has taken them all and one of its rules still applies somewhere. | `rewrites.legitimate_*`, `scoped_rewrites.legitimate_*` |
| Budgets | A run always stops, and doesn't panic. The same goes for `resume` and `paused.tree()`. | `stopping.*_stops`, `stopping.step_never_panics` |
| Resuming | A run that's resumed ends as one run with the sum of its budgets does. | `outcomes.exact_resume`, `scoped_outcomes.exact_resume` |
| Scopes | Each rewrite is in an open place, and in the scope that's found by walking down from the root of the tree as it then stands. The other rows mean that scope too. | `scoped_moves.exact_advance`, `scoped_rewrites.legitimate_*` |
| Scopes | With nothing closed and rules that ignore the scope, a scoped run ends as a plain one does. | `alike_runs.runs_agree`, `alike_runs.meanings_agree` |
| Counting only changes | With `changes_only()`, a replacement is dropped if it's the same as its subtree, and never otherwise. Every step changes the tree. | `equality.annotated_is_change`, `moves.exact_advance`, `rewrites.legitimate_step` |
| Counting only changes | With `changes_only()`, a run ends as an ordinary one would, whose rules declined wherever yours return an equal subtree. | `alike_runs.asking_is_declining` |

## What's only tested
- That depth doesn't overflow the stack, on trees and strategies that are 200,000 to a million deep. That includes scoped runs, scopes that are as deep, a closure that fails at the bottom, and copying or dropping a paused run that has no cleanups.
- That `fold`, `unfold` and a single traversal, plain or scoped, take linear time, as does the demo's printing of an expression.
- Which calls of `combine`, `grow` and `apply` are made, and in what order, even across resumes. A run's are compared with a second plain interpreter. `grow` is never called once the tree is known to be too large.
- Which calls a scoped run makes, with what arguments and in what order, even across resumes. They're compared with a plain interpreter that walks down from the root for every scope.
- Which calls a run that counts only changes makes, plain or scoped and across resumes. They're compared with the same two interpreters. That the comparison takes linear time and doesn't overflow the stack, on trees that are a million deep or wide.
- That a tree with cleanups gets the same answers, and that each asset is released exactly once and never while it's in use, whichever call fails. With `has_cleanups: true`, that no call overflows the stack on one that's two million deep.
- That your own stored functions can have contracts and claims about the package's calls.
- That a shape like `exact_shape` sees the order of a Map and a zero's sign, and takes a NaN to be unchanged.
- Closures that fail, resuming with another `apply` or scope function, and other types of tree and scope.

It's checked on every call that `rebuild` takes exactly its children, and it's a panic if it asks for more or leaves some. Nothing checks that it undoes `split`, and one that doesn't changes the tree without a step.

To run the proofs and the tests, use `stet prove --thorough` and then `stet test --thorough --scripts` in this folder.

## Limits and costs
[DETAILS.md](DETAILS.md) has the finer rules of scopes and resuming, what each call costs, and the rare limits with the ways round them. Read it if your tree is very large, holds borrows or owns values with cleanups, if you count only changes with floats, Maps or Sets in a head, or if a strategy comes from someone you don't trust.
