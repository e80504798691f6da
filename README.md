# rewrite
A Stet package that folds, unfolds and rewrites any recursive type, however deep its values are. You supply two functions, which take a node apart and rebuild it. Rewriting strategies are plain data, and every run has a budget of steps.

Add it with `stet add PATH/TO/THIS/FOLDER trees/rewrite`. Then:

```stet
import trees/rewrite { Children, Shape }

type Expr = number(Int) | variable(Text) | add(Expr, Expr)
type Operator = number(Int) | variable(Text) | add  // A node's head: all of it but its children.

fn split(take expr: Expr) -> (Operator, List<Expr>) {
  match take expr {
    :number(n) => (:number(n), [])
    :variable(name) => (:variable(name), [])
    :add(a, b) => (:add, [a, b])
  }
}

fn rebuild(take operator: Operator, edit children: Children<Expr>) -> Expr {
  match take operator {
    :number(n) => :number(n)
    :variable(name) => :variable(name)
    :add => :add(children.next(), children.next())  // Or take them all, with children.rest().
  }
}

const shape = Shape<Expr, Operator> { split, rebuild }

type Rule = add_numbers | drop_zero

// Returns what to replace a subtree with, or none to decline.
fn apply(rule: Rule, expr: Expr) -> Expr? {
  match rule {
    :add_numbers if expr is :add(:number(a), :number(b)) => :number(try a.checked_add(b))
    :drop_zero if expr is :add(a, :number(0)) => a
    else => none
  }
}

// For small trees. To print a very deep one, do as `show` in demo/expressions.stet does.
fn show(take expr: Expr) -> Text {
  rewrite.fold<Expr, Operator, Text>(shape, expr, (operator, operands) => match operator {
    :number(n) => "{n}"
    :variable(name) => name
    :add => "({operands.join(" + ")})"
  })
}

fn main() {
  expr = Expr.add(:variable("x"), :add(:number(2), :number(-2)))
  match rewrite.normalize(shape, expr, [Rule.add_numbers, :drop_zero], 100, apply) {
    :finished(simplest, steps) => Console.print("{show(simplest)}, in {steps} steps")
    :exhausted(paused) => Console.print("only got as far as {show(paused.tree())}")
  }
}
```
It prints `x, in 2 steps`. demo/main.stet is a longer program, which also unfolds, resumes a run, tidies markup and uses scopes.

| Call | What it does |
|-|-|
| `fold(shape, tree, combine)` | Combines each node's head with its children's answers. It takes the tree, so one that you go on using is copied once. |
| `fold_borrowed(tree, children, combine)` | The same with no copy, given a function that returns a node's children as a `List<read Tree>`. An answer may borrow from the tree. |
| `unfold(shape, seed, max_nodes, grow)` | Grows a tree, where `grow` turns a seed into a head and more seeds. It fails with `TooManyNodes` if the tree would have more than `max_nodes`. |
| `run(shape, tree, strategy, budget, apply)` | Rewrites by a strategy, and returns `:finished(tree, steps)` or `:exhausted(paused)`. |
| `normalize(shape, tree, labels, budget, apply)` | Rewrites until no rule applies anywhere. It's a run of `:innermost(:rules(labels))`. |
| `run_scoped`, `normalize_scoped` | The same two, with rules that know where they are, and subtrees that are left alone. See Scopes, below. |
| `changes_only()` | An optional argument for any of those four, so that a rewrite that changes nothing doesn't count. See Counting only changes, below. |
| `has_cleanups: true`, `shape.release(tree)` | For a very deep tree whose nodes own something with a cleanup. See Trees with cleanups, below. |
| `paused.tree()`, `paused.steps()` | The whole tree as it stands, and the steps taken so far. |
| `paused.resume(budget, apply)` | Carries on from exactly where the run stopped. Steps are counted from the run's start. |

If `combine`, `grow`, `apply` or a scope function fails, the call stops and passes that failure on, and returns no tree.

Resume with the same rules. A paused run already holds its next replacement, and won't go back over subtrees that it has finished. To change the rules, start a new run on `paused.tree()`.

A tree that holds a borrow, such as a `Str`, can't have a `Shape`. `fold_borrowed` can fold one, and can convert it to a tree that owns its data and back again, which is the only way to rewrite it.

`split` and `rebuild` have to undo each other, so `rebuild` mustn't simplify or reorder anything. It's a panic if `rebuild` takes more children than there are, or leaves some.

Stet takes a call of a stored function to reach every one of its type. So a function that you store with exactly the type of `split` or `rebuild` can't have a contract that calls the package. One of any other type can.

## Strategies
A strategy never fails. It makes some rewrites or none, and a rewrite is never undone. Children are visited from left to right.

| Strategy | What it does to a subtree |
|-|-|
| `:rule(label)` | Tries that rule once, at the subtree's root. |
| `:rules([a, b])` | Makes one rewrite there, by the first of those rules that applies. |
| `:sequence([s, t])` | Runs each in turn, whether or not the others rewrite anything. |
| `:choice([s, t])` | Runs each in turn, until one rewrites something. |
| `:repeat(s)` | Runs `s` until it rewrites nothing. |
| `:top_down(s)` | Runs `s` on the root, and then does the same for each child of the result. |
| `:bottom_up(s)` | Does the same for each child, and then runs `s` on the root. |
| `:innermost(s)` | Like `:bottom_up`, but starts again on a subtree whenever `s` rewrites it. |

They nest, as in `:sequence([:top_down(:rule(:rename)), :innermost(:rules([:merge, :drop]))])`.

## Scopes
A scoped run gives each rule its subtree's scope, which can be of any type that owns its data. You supply the root's scope, and a scope function, which works out each child's or closes that child. With the types above, this sets x to 1 except in what's added to a variable called y:

```stet
type Values = Map<Text, Int>

// It's given the parent's scope, the parent's head, and the children to the left of this one.
fn place_of(values: Values, _parent: Operator, left: [Expr]) -> rewrite.Place<Values> {
  if left.last() is some(:variable("y")) { :closed } else { :open(values) }
}

fn look_up(_label: Text, expr: Expr, values: Values) -> Expr? {
  if expr is :variable(name) { :number(try values.get(name)) } else { none }
}

fn main() {
  expr = Expr.add(:variable("x"), :add(:variable("y"), :variable("x")))
  values = Values.of_pairs([("x", 1)])
  outcome = rewrite.normalize_scoped(shape, expr, ["look up"], 100, values, place_of, look_up)
  if outcome is :finished(known, _) { Console.print(show(known)) }  // (1 + (y + x))
}
```
demo/markup.stet keeps a run out of preformatted text, and in demo/expressions.stet an inner binding hides a name.

| Call | What it does |
|-|-|
| `run_scoped(shape, tree, strategy, budget, scope, place_of, apply)` | Rewrites by a strategy, as `run` does. It returns a `ScopedOutcome`, which has the same two cases. |
| `normalize_scoped(shape, tree, labels, budget, scope, place_of, apply)` | Rewrites until no rule applies to any open subtree in its scope. |
| `paused.resume(budget, place_of, apply)` | Carries on, and repeats no call. A scoped pause has `tree()` and `steps()` too. |

- **The scope function is called once each time that a traversal comes to a child,** just before the child is visited or passed over, and at no other time. The left siblings are as they stand now, with their rewrites made, and include closed ones. They're borrowed, not copied.
- **Every traversal passes over a closed child,** which stays in its place and costs no step. No rule is offered it or anything inside it, and the scope function isn't asked about anything inside it. The root is never closed. A rule on an ancestor still sees its whole subtree, and may change, move or drop closed parts.
- **Scopes and closing belong to places.** A replacement has the scope of the place where it's put. A subtree that's moved, or whose ancestor or left sibling changes, gets a fresh answer the next time that a traversal comes to it. That doesn't send a strategy back, so a `:bottom_up` that opens a node's children by renaming it doesn't then visit them.
- **Resume with the same scope function.** A paused run keeps the scopes from the root down to where it stopped.

## Counting only changes
Give any run, plain or scoped, `rewrite.changes_only()` after `apply`. A replacement that's equal to the subtree it would replace then counts as declining, so a rule can return its tidied subtree whether or not that needed tidying. With the types above:

```stet
fn lower_case(_label: Text, expr: Expr) -> Expr? {
  if expr is :variable(name) { :variable(name.lower_ascii()) } else { none }
}

fn main() {
  expr = Expr.add(:variable("x"), :variable("Y"))
  outcome = rewrite.normalize(shape, expr, ["lower"], 100, lower_case, rewrite.changes_only())
  if outcome is :finished(tidy, steps) { Console.print("{show(tidy)}, {steps}") }  // (x + y), 1
}
```
- **An equal replacement is dropped.** It costs no step and never exhausts a run. The next rule is tried, and no strategy sees a rewrite. Rules that undo each other still run until the budget is spent.
- **A paused run remembers,** so `resume` takes nothing more. A new run on `paused.tree()` has to ask again.
- **Your tree has to be copyable, and its head comparable.** Two subtrees are equal if their heads are, by `==`, and their children are too. The tree's own `==` isn't used, since that could overflow the stack, so keep very deep values out of a head.
- **The heads' `==` decides what a change is.** It ignores a zero's sign and the order of a Map or a Set, so a replacement that only sorts a Map is dropped. A NaN never equals itself, so returning a subtree that has one anywhere inside always counts, and can spend the whole budget.

If that matters, give the run a shape whose head has an exact `==`. It holds a float as its bits, and a Map or a Set as a list. Your tree and your rules stay as they are, though a scope function is given this head.

```stet
import trees/rewrite { Children, Shape }

type Node = number(F64) | element(Text, Map<Text, Text>, List<Node>)
type ExactHead = number(u64) | element(Text, List<(Text, Text)>)

fn split_exact(take node: Node) -> (ExactHead, List<Node>) {
  match take node {
    :number(x) => (:number(x.bits()), [])
    :element(tag, attributes, children) => (:element(tag, attributes.into_list()), children)
  }
}

fn rebuild_exact(take head: ExactHead, edit children: Children<Node>) -> Node {
  match take head {
    :number(bits) => :number(F64.from_bits(bits))
    :element(tag, attributes) => :element(tag, Map.of_pairs(attributes), children.rest())
  }
}

const exact_shape = Shape<Node, ExactHead> { split: split_exact, rebuild: rebuild_exact }
```
With `exact_shape`, sorting the attributes is a change, and so is turning -0.0 into 0.0, but returning a NaN for a NaN isn't.

The default is `rewrite.every_replacement()`, which asks nothing of your types. Both are values of the type `Counting`.

## Trees with cleanups
A tree's nodes can own values that have a `cleanup`. Move those into the head:

```stet
import trees/rewrite { Children, Shape }

fn release(number: Int) { Console.print("released {number}") }

unique type Asset { number: Int } cleanup release(number)
type Node { asset: Asset, children: List<Node> }

fn split(take node: Node) -> (Asset, List<Node>) { (take node.asset, take node.children) }

fn rebuild(take asset: Asset, edit children: Children<Node>) -> Node {
  Node { asset, children: children.rest() }
}

const shape = Shape<Node, Asset> { split, rebuild }

fn add_up(take asset: Asset, take totals: List<Int>) -> Int { asset.number + totals.sum() }

fn main() {
  node = Node { asset: Asset { number: 7 }, children: [] }
  total = rewrite.fold(shape, node, add_up, has_cleanups: true)
  Console.print("{total}")  // released 7, and then 7
}
```
Every call accepts such a tree, but it can't be copied, so a run can't count only changes. A step releases the subtree that it replaces, and a call that fails releases all that it held. A paused run owns its tree and its waiting replacement, and `paused.tree()` releases that replacement.

**Give `has_cleanups: true` to `fold`, `unfold` and each run,** as their last argument. Stet runs a tree's cleanups by recursion, which overflows the stack at about a million deep, or sooner on a small stack. With that argument the package drops subtrees a node at a time, and a paused run remembers to. Do the same when you've finished with a very deep tree, by `shape.release(tree)`, or with a paused run, by `shape.release(paused.tree())`. The package can't take apart your heads, seeds, scopes or a fold's answers, so don't put cleanups very deep inside one of those.

Stet rules some things out:
- **`split` and `rebuild` can only move an asset,** since they're stored functions. If one might make or drop an asset, the shape is refused, with `effect-not-allowed` or `impure-contract`. Even an emptied list, or what a Map's `put` returns, counts as dropped. So end the list with `drop_empty()`, and `match take` the optional with a panic for `some`. tests/cleanups_by_example.tests has a tree whose children are in a Map.
- **A node that has a cleanup itself can't be taken apart.** If its children are in a List, its head can be the node with that list emptied, as in the same tests. If nothing can be left in its children's place, it can't have a `Shape`, so move the cleanup to a field, as above.
- **A tree that holds a `must finish` value can't have a `Shape`,** since a call that fails has to drop it. `fold_borrowed` can't read one either. Give the value a cleanup instead, or use a table as below.
- **A rule only borrows its subtree, so its replacement can't keep any of the assets there,** and `Frozen` can't share them. To move assets around, use `fold`, which owns each head. Or keep them in a table of your own, with their ids in the tree, which can then be copied and can count only changes.

## Budgets and costs
**A step is one rewrite,** even one that returns the same tree, unless the run counts only changes. A rule that declines costs nothing. A run is exhausted only when a rule has applied and there's no step left for it, so a budget of 0 asks whether there's anything to do. A negative budget is a panic.

**The budget doesn't limit time or memory,** so don't rely on it to contain a strategy from someone you don't trust. A rule that doubles a subtree can fill memory in 40 steps, and a strategy can search for hours without taking one.

Unless a run counts only changes, the package moves subtrees and never copies them, so a fold, an unfold or one traversal takes linear time: about 0.3 s for two million nodes that are a million deep. These can cost more:
- A rule copies the parts of its subtree that it keeps. If those are large, hold children as `Frozen` values, as test/large.stet does.
- With `changes_only()`, each replacement and its subtree are copied and compared, in time that's proportional to the two, even if they're `Frozen`. So a rule that returns something for every node is quadratic in the tree's depth. Where that matters, have it decline.
- `:innermost` and `normalize` traverse each replacement again, which is quadratic if most rewrites keep most of a deep tree. With the example's types, 10,000 such rewrites in a tree that's 20,000 deep take 9 s. `:repeat(:bottom_up(s))` also ends only where `s` rewrites nothing, and is faster if a few passes are enough.
- A traversal inside another runs again on every subtree. Two are quadratic in the tree's depth, and more are worse: 14 nested traversals of a tree that's 14 deep take 4 s. To run one after another, use `:sequence`.
- A `:repeat` inside another runs again after any rewrite, so they're quadratic in how deeply they nest. One step on a single leaf takes 0.5 s under 10,000 of them, and 2.5 s under 20,000.
- A subtree that's shared through `Frozen` is visited once for each place that has it, and a traversal rebuilds each separately, even if it rewrites nothing. So 24 nodes that each hold the one below twice take 2 s and 1 GB.
- A scope function runs for every child, and a run keeps one scope for each level above the node that it's visiting. One that returns its parent's scope copies it, so hold a large scope as a `Frozen` value. One that reads all the left siblings is quadratic in a node's width.
- A list pattern copies what it matches. If a fold's answers are large, move them out with `answers.remove(0)`.
- A fold that joins its children's texts, as the first example's `show` does, copies each text once for every level above it, which is quadratic in the tree's depth.

Stet's own `==`, hashing and printing of a recursive value do use the call stack, so on a very deep tree compare or hash by a fold instead. To print one, keep a list of what's left to print, and add to a single Text. `show` in demo/expressions.stet does that, and takes about 0.1 s for a sum that's a million deep on either side.

## What's proved
The proofs, in internals/proofs/, are about one tree type, which has an Int and any number of children at each node. Labels and scopes are Ints too. They cover every such tree, every strategy and every budget from 0 up, and they suppose that:
- `split` and `rebuild` undo each other, and you don't pass `has_cleanups: true`.
- Your other functions always return, depend only on their arguments, and stay the same when a run is resumed.
- Memory doesn't run out, and no count of steps, nodes or a strategy's parts reaches 2^63.

They're about what a call returns. Which calls it makes of your functions, how long it takes, and that it doesn't overflow the stack are only tested.

**Folds and unfolds**
- They always stop, and don't panic.
- `fold` and `fold_borrowed` give the answer of ordinary recursion.
- A tree from `unfold` is the one that ordinary recursion grows, and has at most `max_nodes` nodes. It fails with `TooManyNodes` only if that tree is larger, or grows forever.

**Runs and normalisations,** plain or scoped, with or without `changes_only()`, and after any number of resumes. Here a rule *applies* to a subtree if that subtree is open and the rule returns a replacement for it. Its scope is the one that's found by walking down from the root of the tree as it then stands. In a plain run, every subtree is open. With `changes_only()`, a rule that returns an equal subtree doesn't apply.
- They always stop, and don't panic. The same goes for `resume` and `paused.tree()`.
- A run ends as the table of strategies says: finished or exhausted, with the same tree and steps. meanings.stet has that table as a plain recursive interpreter.
- A run that's resumed ends as one run with the sum of its budgets does.
- The tree, finished or exhausted, can be reached from the original by exactly the reported number of rewrites. Each is made by one of the strategy's rules, where that rule applies.
- A run never takes more steps than its budget. It's exhausted only if it has taken them all and one of its rules still applies somewhere.
- When a normalisation finishes, none of its rules applies anywhere. That also holds for `:innermost(s)`, `:repeat(:bottom_up(s))` and `:repeat(:top_down(s))`, whatever `s` is.
- With nothing closed and rules that ignore the scope, a scoped run ends as a plain one does.

**Counting only changes.** These rely on `==` telling exactly which heads differ, as it does for Ints. It doesn't for a NaN, a zero's sign, or the order of a Map or a Set.
- A replacement is dropped if it's the same as its subtree, and never otherwise.
- Every step changes the tree.
- The run ends as an ordinary one would, whose rules declined wherever yours return an equal subtree.

**Rebuilding.** `rebuild` gets the same children in the same order, whether it takes them by `next`, by `rest`, or some by `next` and then the others by `rest`.

## What's only tested
- That depth doesn't overflow the stack, on trees and strategies that are 200,000 to a million deep. That includes scoped runs, scopes that are as deep, a closure that fails at the bottom, and copying or dropping a paused run that has no cleanups.
- That `fold`, `unfold` and a single traversal, plain or scoped, take linear time, as does the demo's printing of an expression.
- Which calls of `combine`, `grow` and `apply` are made, and in what order, even across resumes. A run's are compared with a second plain interpreter. `grow` is never called once the tree is known to be too large.
- Which calls a scoped run makes, with what arguments and in what order, even across resumes. They're compared with a plain interpreter that walks down from the root for every scope.
- Which calls a run that counts only changes makes, plain or scoped and across resumes. They're compared with the same two interpreters. That the comparison takes linear time and doesn't overflow the stack, on trees that are a million deep or wide.
- That a tree with cleanups gets the same answers, and that each asset is released exactly once and never while it's in use, whichever call fails. With `has_cleanups: true`, that no call overflows the stack on one that's two million deep.
- That your own stored functions can have contracts and claims about the package's calls.
- That a shape like `exact_shape` sees the order of a Map and a zero's sign, and takes a NaN to be unchanged.
- Closures that fail, resuming with another `apply` or scope function, and other types of tree and scope.

That `rebuild` takes exactly its children is checked on every call. Nothing checks that it undoes `split`, and one that doesn't changes the tree without a step.
