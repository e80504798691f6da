# Details, limits and costs
This page goes on from [README.md](README.md), and uses its words and its first example.

## Time and memory
**The budget doesn't limit time or memory,** so don't rely on it to contain a strategy from someone you don't trust. A rule that doubles a subtree can fill memory in 40 steps, and a strategy can search for hours without taking one.

Unless a run counts only changes, the package moves subtrees and never copies them, so a fold, an unfold or one traversal takes linear time: about 0.3 s for two million nodes that are a million deep. These can cost more:
- A rule copies the parts of its subtree that it keeps. If those are large, hold children as `Frozen` values, as test/large.stet does.
- With `changes_only()`, each replacement and its subtree are copied and compared, in time that's proportional to the two, even if they're `Frozen`. So a rule that returns something for every node is quadratic in the tree's depth. Where that matters, have it decline.
- `:innermost` and `normalize` traverse each replacement again, which is quadratic if most rewrites keep most of a deep tree. With the first example's types, 10,000 such rewrites in a tree that's 20,000 deep take 9 s. `:repeat(:bottom_up(s))` also ends only where `s` rewrites nothing, and is faster if a few passes are enough.
- A traversal inside another runs again on every subtree. Two are quadratic in the tree's depth, and more are worse: 14 nested traversals of a tree that's 14 deep take 4 s. To run one after another, use `:sequence`.
- A `:repeat` inside another runs again after any rewrite, so they're quadratic in how deeply they nest. One step on a single leaf takes 0.5 s under 10,000 of them, and 2.5 s under 20,000.
- A subtree that's shared through `Frozen` is visited or compared once for each place that has it, and a traversal rebuilds each separately, even if it rewrites nothing. So 24 nodes that each hold the one below twice take 2 s and 1 GB.
- A scope function runs for every child, and a run keeps one scope for each level above the node that it's visiting. One that returns its parent's scope copies it, so hold a large scope as a `Frozen` value. One that reads all the left siblings is quadratic in a node's width.
- A list pattern copies what it matches. If a fold's answers are large, move them out with `answers.remove(0)`.
- A fold that joins its children's texts, as the first example's `show` does, copies each text once for every level above it, which is quadratic in the tree's depth.

Stet's own `==`, hashing and printing of a recursive value do use the call stack, so on a very deep tree compare or hash by a fold instead. To print one, keep a list of what's left to print, and add to a single Text. `show` in demo/expressions.stet does that, and takes about 0.1 s for a sum that's a million deep on either side.

## Scopes
- **The scope function is called once each time that a traversal comes to a child,** just before the child is visited or passed over, and at no other time. The left siblings are as they stand now, with their rewrites made, and include closed ones. They're borrowed, not copied.
- **Every traversal passes over a closed child,** which stays in its place and costs no step. No rule is offered it or anything inside it, and the scope function isn't asked about anything inside it. The root is never closed. A rule on an ancestor still sees its whole subtree, and may change, move or drop closed parts.
- **Scopes and closing belong to places.** A replacement has the scope of the place where it's put. A subtree that's moved, or whose ancestor or left sibling changes, gets a fresh answer the next time that a traversal comes to it. That doesn't send a strategy back, so a `:bottom_up` that opens a node's children by renaming it doesn't then visit them.

## Resuming with other functions
Nothing refuses a different `apply` or scope function, but the run doesn't start again.
- **A paused run already holds its next replacement.** Resuming with another `apply` still makes that rewrite first, as one of its steps. The new rules aren't offered the subtrees that the run has finished with, so it may finish while they still apply there.
- **A paused scoped run also keeps the scopes from the root down to that rewrite.** Resuming with another scope function doesn't work those out again, or close their places.

## Counting only changes
- **An equal replacement is dropped.** It costs no step and never exhausts a run. The next rule is tried, and no strategy sees a rewrite. Rules that undo each other still run until the budget is spent.
- **A paused run remembers,** so `resume` takes nothing more. A new run on `paused.tree()` has to ask again.
- **Two subtrees are equal if their heads are, by `==`, and their children are too.** The tree's own `==` isn't used, since that could overflow the stack, so keep very deep values out of a head.
- **The heads' `==` decides what a change is.** It ignores a zero's sign and the order of a Map or a Set, so a replacement that only sorts a Map is dropped. A NaN never equals itself, so returning a subtree that has one anywhere inside always counts, and can spend the whole budget.

If that matters, give the run a shape whose head has an exact `==`. It holds a float as its bits, and a Map or a Set as a list. Your tree and your rules stay as they are, though a scope function is given this head.

```stet
import trees/rewrite { Children, Shape }

type Node = number(F64) | element(Text, Map<Text, Text>, List<Node>)
type ExactHead = number(u64) | element(Text, List<(Text, Text)>)

fn split_exact(take node: Node) -> (ExactHead, List<Node>) {
  match take node {
    :number(x) => (:number(x.bits()), [])
    :element(tag, attributes, children) => (:element(tag, attributes.into_list()), children)
  }
}

fn rebuild_exact(take head: ExactHead, edit children: Children<Node>) -> Node {
  match take head {
    :number(bits) => :number(F64.from_bits(bits))
    :element(tag, attributes) => :element(tag, Map.of_pairs(attributes), children.rest())
  }
}

const exact_shape = Shape<Node, ExactHead> { split: split_exact, rebuild: rebuild_exact }
```
With `exact_shape`, sorting the attributes is a change, and so is turning -0.0 into 0.0, but returning a NaN for a NaN isn't.

## Trees with cleanups
A tree's nodes can own values that have a `cleanup`. Move those into the head:

```stet
import trees/rewrite { Children, Shape }

fn release(number: Int) { Console.print("released {number}") }

unique type Asset { number: Int } cleanup release(number)
type Node { asset: Asset, children: List<Node> }

fn split(take node: Node) -> (Asset, List<Node>) { (take node.asset, take node.children) }

fn rebuild(take asset: Asset, edit children: Children<Node>) -> Node {
  Node { asset, children: children.rest() }
}

const shape = Shape<Node, Asset> { split, rebuild }

fn add_up(take asset: Asset, take totals: List<Int>) -> Int { asset.number + totals.sum() }

fn main() {
  node = Node { asset: Asset { number: 7 }, children: [] }
  total = rewrite.fold(shape, node, add_up, has_cleanups: true)
  Console.print("{total}")  // released 7, and then 7
}
```
Every call accepts such a tree, but it can't be copied, so a run can't count only changes. A step releases the subtree that it replaces, and a call that fails releases all that it held. A paused run owns its tree and its waiting replacement, and `paused.tree()` releases that replacement.

**Give `has_cleanups: true` to `fold`, `unfold` and each run,** as their last argument. Stet runs a tree's cleanups by recursion, which overflows the stack at about a million deep, or sooner on a small stack. With that argument the package drops subtrees a node at a time, parents first, and a paused run remembers to. Do the same when you've finished with a very deep tree, by `shape.release(tree)`, or with a paused run, by `shape.release(paused.tree())`, since just dropping either would overflow the stack. The package can't take apart your heads, seeds, scopes or a fold's answers, so don't put cleanups very deep inside one of those.

Stet rules some things out:
- **`split` and `rebuild` can only move an asset,** since they're stored functions. If one might make or drop an asset, the shape is refused, with `effect-not-allowed` or `impure-contract`. Even an emptied list, or what a Map's `put` returns, counts as dropped. So end the list with `drop_empty()`, and `match take` the optional with a panic for `some`. tests/cleanups_by_example.tests has a tree whose children are in a Map.
- **A node that has a cleanup itself can't be taken apart.** If its children are in a List, its head can be the node with that list emptied, as in the same tests. If nothing can be left in its children's place, it can't have a `Shape`, so move the cleanup to a field, as above.
- **A tree that holds a `must finish` value can't have a `Shape`,** since a call that fails has to drop it. `fold_borrowed` can't read one either. Give the value a cleanup instead, or use a table as below.
- **A rule only borrows its subtree, so its replacement can't keep any of the assets there,** and `Frozen` can't share them. To move assets around, use `fold`, which owns each head. Or keep them in a table of your own, with their ids in the tree, which can then be copied and can count only changes.

## Trees that hold borrows
A tree that holds a borrow, such as a `Str`, can't have a `Shape`. `fold_borrowed` can fold one, and can convert it to a tree that owns its data and back again, which is the only way to rewrite it.

## Contracts on stored functions
Stet takes a call of a stored function to reach every one of its type. So a function that you store with exactly the type of `split` or `rebuild` can't have a contract that calls the package. One of any other type can.

## Saving a deep strategy
A strategy of any depth can be run, but a very deep one can't be read back from JSON. One that's built by 1,000 rounds of `s = :sequence([s, next])` fails with "the value is nested too deeply", though 200 rounds work. Put the parts in one flat `:sequence` instead.
