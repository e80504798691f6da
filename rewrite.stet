// Folds, unfolds and rewrites any recursive type, however deep its values are.

pub module

import ./internals/countings
import ./internals/disposals { Disposal }
import ./internals/machines { Machine }
import ./internals/programs
import ./internals/recursion
import ./internals/runs
import ./internals/scoped_runs
import ./internals/scopes { Scopes }
import ./internals/shapes

// Describes a recursive type by two functions that undo each other. `split` takes a node apart into
// its head, which is all of it but its children, and those children. `rebuild` puts them together.
// The type can't hold a borrow, such as a Str. `fold_borrowed` accepts one that does.
//
// If the tree owns values that have a `cleanup`, give each call `has_cleanups: true`. It then drops
// subtrees by `shape.release(tree)`, since Stet's own drop would overflow the stack on a deep one.
pub type Shape<Tree: Owned, Head: Owned> = shapes.Shape<Tree, Head>

// The children that a Shape's `rebuild` is given. It has to take them all, by `next` or `rest`.
pub type Children<Tree: Owned + Any> = shapes.Children<Tree>

// Says which rules to try, where and in what order. README.md says what each case does.
pub type Strategy<Label: Owned + Copy> = programs.Strategy<Label>

// How many steps a run may take. A step is one rewrite, and a rule that declines costs nothing.
pub type Budget = runs.Budget

// Which replacements a run counts as rewrites: `every_replacement()`, or `changes_only()`.
pub type Counting<Tree: Owned, Head: Owned> = countings.Counting<Tree, Head>

// How a run ended: `:finished(tree, steps)`, or `:exhausted(paused)` if it needed more steps.
pub type Outcome<Tree: Owned, Head: Owned, Label: Owned + Copy> = runs.Outcome<Tree, Head, Label>

// A run that exhausted its budget. `tree()` returns the whole tree as it stands, `steps()` says
// how many it has taken, and `resume(budget, apply)` carries on.
pub type Paused<Tree: Owned, Head: Owned, Label: Owned + Copy> = runs.Paused<Tree, Head, Label>

// What a scope function says about a child: `:open(scope)`, or `:closed` to keep the run out of it.
pub type Place<Scope: Owned> = scopes.Place<Scope>

// How a scoped run ended, with the same two cases as an Outcome.
pub type ScopedOutcome<Tree: Owned, Head: Owned, Label: Owned + Copy, Scope: Owned> =
  scoped_runs.ScopedOutcome<Tree, Head, Label, Scope>

// A scoped run that exhausted its budget. It has `tree()` and `steps()`, as Paused does, and
// `resume(budget, place_of, apply)` carries on.
pub type ScopedPaused<Tree: Owned, Head: Owned, Label: Owned + Copy, Scope: Owned> =
  scoped_runs.ScopedPaused<Tree, Head, Label, Scope>

pub data TooManyNodes { max_nodes: Int }

TooManyNodes is Shown {
  fn text(self) -> Text {
    "the tree would have more nodes than max_nodes, which is {@max_nodes}"
  }
}

// Works out an answer for each node from its head and its children's answers, and returns the
// root's. Children come before their parent, from left to right. It stops if `combine` fails.
pub fn fold<Tree: Owned, Head: Owned, Answer, E>(
  shape: Shape<Tree, Head>,
  take tree: Tree,
  combine: fn(take Head, take List<Answer>) -> Answer fails E,
  has_cleanups: Bool = false,
) -> Answer fails E {
  recursion.fold(shape, tree, combine, Disposal(has_cleanups))
}

// A fold that only reads the tree, and gives `combine` each whole node. If you keep using your
// tree, this saves the copy that `fold` would be given. An answer may borrow from the tree.
pub fn fold_borrowed<Tree, Answer, E>(
  tree: Tree,
  children: fn(Tree) -> List<read Tree>,
  combine: fn(Tree, take List<Answer>) -> Answer fails E,
) -> Answer fails E {
  recursion.fold_borrowed(tree, children, combine)
}

// Grows a tree from a seed. `grow` turns a seed into a node's head and its children's seeds, and is
// called on a parent before its children, from left to right. A seed may grow forever, so this
// fails as soon as the tree is known to have more than `max_nodes` nodes.
pub fn unfold<Tree: Owned, Head: Owned, Seed, E>(
  shape: Shape<Tree, Head>,
  take seed: Seed,
  max_nodes: Int,
  grow: fn(take Seed) -> (Head, List<Seed>) fails E,
  has_cleanups: Bool = false,
) -> Tree fails TooManyNodes | E {
  recursion.unfold(
    shape,
    seed,
    grow,
    count => if count > max_nodes { fail TooManyNodes { max_nodes } },
    Disposal(has_cleanups),
  )
}

// What a run counts unless it's told otherwise. Even a replacement that changes nothing is a step.
pub fn every_replacement<Tree: Owned, Head: Owned>() -> Counting<Tree, Head> {
  countings.every_replacement()
}

// Give this to any run after its `apply`, and a rule that returns a subtree equal to the one it
// was given is taken to have declined. That still holds when the run is resumed. Two subtrees are
// equal if their heads are, by `==`, and their children are too.
pub fn changes_only<Tree: Owned + Copy, Head: Owned + Equal>() -> Counting<Tree, Head> {
  countings.changes_only()
}

// Rewrites a tree by a strategy. `apply` is given a rule's label and a subtree, and returns what to
// replace that subtree with, or none to decline. If it fails, so does the run.
pub fn run<Tree: Owned, Head: Owned, Label: Owned + Copy, E>(
  shape: Shape<Tree, Head>,
  take tree: Tree,
  strategy: Strategy<Label>,
  budget: Budget,
  apply: fn(Label, Tree) -> Tree? fails E,
  counting: Counting<Tree, Head> = every_replacement(),
  has_cleanups: Bool = false,
) -> Outcome<Tree, Head, Label> fails E {
  machine = Machine.new(shape, tree, programs.compile(strategy), counting, Disposal(has_cleanups))
  runs.spend(machine, budget, apply)
}

// Rewrites a tree until no rule applies anywhere, as `:innermost(:rules(labels))` does. If it
// finishes, and `apply` depends only on its arguments, then every label declines every subtree.
pub fn normalize<Tree: Owned, Head: Owned, Label: Owned + Copy, E>(
  shape: Shape<Tree, Head>,
  take tree: Tree,
  labels: [Label],
  budget: Budget,
  apply: fn(Label, Tree) -> Tree? fails E,
  counting: Counting<Tree, Head> = every_replacement(),
  has_cleanups: Bool = false,
) -> Outcome<Tree, Head, Label> fails E {
  machine = Machine.new(shape, tree, programs.normalizer(labels), counting, Disposal(has_cleanups))
  runs.spend(machine, budget, apply)
}

// A run whose rules are also given their subtree's scope. The root has `scope`. Each time that a
// traversal comes to a child, `place_of` is given the parent's scope, the parent's head and the
// children to the left as they now stand. It returns the child's scope, or closes the child, which
// the traversal then passes over. If either function fails, so does the run.
pub fn run_scoped<Tree: Owned, Head: Owned, Label: Owned + Copy, Scope: Owned, E>(
  shape: Shape<Tree, Head>,
  take tree: Tree,
  strategy: Strategy<Label>,
  budget: Budget,
  take scope: Scope,
  place_of: fn(Scope, Head, [Tree]) -> Place<Scope> fails E,
  apply: fn(Label, Tree, Scope) -> Tree? fails E,
  counting: Counting<Tree, Head> = every_replacement(),
  has_cleanups: Bool = false,
) -> ScopedOutcome<Tree, Head, Label, Scope> fails E {
  machine = Machine.new(shape, tree, programs.compile(strategy), counting, Disposal(has_cleanups))
  scoped_runs.spend(machine, Scopes { root: scope }, budget, place_of, apply)
}

// A scoped run of `:innermost(:rules(labels))`. If it finishes, and both functions depend only on
// their arguments, then every label declines every open subtree in that subtree's scope.
pub fn normalize_scoped<Tree: Owned, Head: Owned, Label: Owned + Copy, Scope: Owned, E>(
  shape: Shape<Tree, Head>,
  take tree: Tree,
  labels: [Label],
  budget: Budget,
  take scope: Scope,
  place_of: fn(Scope, Head, [Tree]) -> Place<Scope> fails E,
  apply: fn(Label, Tree, Scope) -> Tree? fails E,
  counting: Counting<Tree, Head> = every_replacement(),
  has_cleanups: Bool = false,
) -> ScopedOutcome<Tree, Head, Label, Scope> fails E {
  machine = Machine.new(shape, tree, programs.normalizer(labels), counting, Disposal(has_cleanups))
  scoped_runs.spend(machine, Scopes { root: scope }, budget, place_of, apply)
}
