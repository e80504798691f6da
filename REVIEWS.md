# Reviews

## 2027-01-06, at c3a100b
**No bug found.** I tried these, through callers that aren't committed:
- 400,000 random runs against an interpreter of my own, plain and scoped, with and without `changes_only()`, and resumed up to four times. The trees, the steps and every call agreed.
- Unfolding, comparing, pausing, resuming and folding trees that are a million deep, in seven representations: a variant, an optional Box, a Map, a Deque, a bare List, two types that hold each other, and `Frozen`. Four of them also ran 200,000 deep as JavaScript and as Wasm.
- A million resumes with a label and a root scope of 1 MB each, which took no longer than with small ones. The largest budget, and `max_nodes` at its edges.
- README.md's three examples, from a new project that added the package.
- Programs from before `changes_only()`, which pass `normalize` as a function, or keep an outcome in a constant, a task's result or a `Frozen`. They work unchanged. A normalisation in which half the nodes are rewritten took 0.78 to 0.98 s before and 0.82 to 0.96 s now.

### For the owner to decide
Each of these follows from what README.md or NOTES.md says, but could hurt a user. Worst first:
1. **`changes_only()` silently drops a change that `==` can't see.** A Map's `==` ignores order. So with attributes `id, class` in a Map, a rule that sorts them finishes in 0 steps and leaves `id, class`. Without asking, the same `:top_down` gives `class, id`. Likewise `abs` leaves -0.0 as it is.
2. **One NaN spoils a `changes_only()` run, even if no rule touches it.** Normalising `doc[row[NaN], ROW]` by a rule that lowers each element's tag, and declines numbers, spends all 100 steps on `row`. It changes nothing, and never reaches `ROW`.
3. **A rule that returns every node is quadratic in depth with `changes_only()`,** though that's the kind of rule it's meant for. Finding nothing to do in a `Frozen` chain takes 2.5 s at 10,000 deep and 39 s at 40,000. One `:bottom_up` without asking takes 7 ms. Sharing isn't noticed either: one try at the root of 28 nodes that each hold the one below twice takes 10 s.
4. **`normalize` is quadratic in depth when rewrites keep their children,** even `Frozen` ones. Renaming each node of a chain that's 20,000 deep takes 22 s.
5. **Resuming with other functions isn't refused.** Pause a normalisation of `p[a, b]` at `b`, and resume with a rule that rewrites `a`. It says `:finished`, with `a` still there. A scoped pause that's resumed with every child closed still makes its waiting rewrite.
6. **A `rebuild` that doesn't undo `split` isn't noticed.** One that reverses the children turns `p[a, b]` into `p[b, a]` in 0 steps.
7. **The budget doesn't limit time.** 15 nested traversals of a chain that's 15 deep take 17 s, with a budget of 0.
8. **A very deep head overflows the stack with `changes_only()`.** One that's 100,000 deep works, and one that's two million deep ends the program.

### What's called proved
Each rule that README.md calls proved has claims that say as much, about the proofs' own tree. The list left out two things that a user's tree has to share with that one: `split` and `rebuild` undo each other (6), and `==` on heads is exact (1 and 2).

## 2027-01-06, at 597090e
**Two bugs found.** Each stops a program from compiling. I saw no wrong tree or count of steps.

### Bugs
**1. A program from before `changes_only()` no longer compiles, though it doesn't use that.** Take README.md's first example, and replace its `main` with this compiler pass, which requires normalised input:

```stet
fn is_normal(expr: Expr) -> Bool {
  rewrite.normalize(shape, expr, [Rule.drop_zero], 0, apply) is :finished(_, _)
}

fn double(expr: Expr) -> Expr {
  require is_normal(expr)

  :add(expr, expr)
}

fn main() {
  passes: List<fn(Expr) -> Expr> = [double]
  for pass in passes { Console.print(show(pass(:variable("x")))) }
}
```
- **The right answer** is `(x + x)`, which it prints with the package at 3c49f2c, just before the ticket. The ticket says "Programs written for today's package work unchanged".
- **What it did:** `stet run` stops at `double`, with `error: impure-contract`, and says that the contract "calls a function that may be running when it's tested".
- The same happens with `run` or `normalize_scoped`, with a record's `where is_normal(expr)` in place of the `require`, and with a stored `fn(Head, Head) -> Bool` that leads to such a contract. It compiles if `double` isn't stored, or if the passes are `fn(take Expr) -> Expr`.
- Programs with no contract can break too. Store a pass `fn simplify(expr: Expr) -> Expr` that normalises once, and says `claim rewrite.normalize.calls.size <= 1`. `stet release` passes at 3c49f2c, and now fails because that claim isn't proved.

**2. A tree that holds a value with a `cleanup` can't have a `Shape`,** so it can't be given to `fold`, grown or rewritten.

```stet
import trees/rewrite { Children, Shape }

fn release(_id: Int) {}

unique type Asset { id: Int } cleanup release(id)
type Node { asset: Asset, children: List<Node> }

fn split(take node: Node) -> (Asset, List<Node>) { (take node.asset, take node.children) }

fn rebuild(take asset: Asset, edit children: Children<Node>) -> Node {
  Node { asset, children: children.rest() }
}

fn main() {
  shape = Shape<Node, Asset> { split, rebuild }
  node = Node { asset: Asset { id: 7 }, children: [] }
  total = rewrite.fold<Node, Asset, Int>(shape, node, (asset, totals) => asset.id + totals.sum())
  Console.print("{total}")
}
```
- **The right answer** is `7`. SPEC.md says "Any recursive type can be folded, grown from a seed or rewritten", and README.md's only exception is a tree that holds a borrow. Stet itself will store and run such a `split`, and a `rebuild` that takes a `List<Node>`.
- **What it did:** `stet run` stops at the Shape's `rebuild`, with `error: effect-not-allowed: A stored function can't use ports`, though the cleanup does nothing.
- The same happens with `children.next()`. `fold_borrowed` works on this tree, and a node with an `io.File` field can have a Shape.

### What else I tried
These all worked, through callers that aren't committed:
- Proving or releasing a caller that says `must only panic explicitly`, or that normalises in a constant or a claim.
- A rule that normalises its own subtree, a `grow` that unfolds and fails, and three runs at once whose rules yield to each other.
- A rule that panics a million deep, and a looping run that passes a CPU limit. Inside `tasks.isolated`, each stops only that task.
- Optional trees, heads, seeds and labels, with a pause whose waiting replacement is the tree `none`.
- A million labels in one list or one `:choice`, and a `split` with an 8 MB stored argument on a million nodes. Each took under 0.2 s.
- Resuming a step at a time from a `match` and from a record's field. 10,000 steps in a tree that's as deep took 2 ms.
- The speed of three million tiny runs, 50 million rewrites at the root, ten million resumes and scoped normalisation. None was slower than at 3c49f2c, within this machine's noise of about a third.

### For the owner to decide
1. **README.md's `show` is quadratic in depth,** and it's the only example of the fold that README.md recommends for printing a very deep tree. It takes 2 s on a sum that's 100,000 deep, and 13 s at 200,000.
2. **Nested repeats are quadratic once anything is rewritten.** README.md only warns of nested traversals. One step on a single leaf takes 1.4 s under 20,000 repeats, and 6.5 s under 40,000.
3. **A deep strategy runs, but doesn't survive being saved as JSON and read back.** One that's built by 1,000 rounds of `s = :sequence([s, next])` fails with "the value is nested too deeply". 200 rounds work.
