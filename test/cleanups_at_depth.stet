// Very deep trees, whose cleanups use a port that `main` provides. Stet checks that for a program
// in a way that it doesn't for a test.
import rewrite { Outcome, Place, ScopedOutcome, Strategy }
import ./assets { Asset, Assets, Node, node, shape }

// Stet runs a tree's cleanups by recursion, which overflows the stack at half of this. So the
// package has to take a subtree apart wherever it lets go of one.
const depth = 2_000_000

// This only counts, and gives every asset the same id, since there are so many of them.
type Counter { held: Int = 0 }

Counter is Assets {
  fn acquire(edit self) -> Int {
    @held += 1
    0
  }

  fn release(edit self, _id: Int, _number: Int) { @held -= 1 }
  fn held_count(self) -> Int { @held }
}

fn chain() -> Node {
  var tree = node(0, [])
  for _ in 0..depth { tree = node(0, [tree]) }
  tree
}

// A call that's at the leaf 2 has finished with one deep subtree, and hasn't started another.
fn two_chains() -> Node { node(1, [chain(), node(2, []), chain()]) }

data Refused {}

// Makes a call give up at the node that has this number.
fn refuse_at(number: Int, asset: Asset) {
  if asset.number == number { fail Refused {} }
}

fn is_refused<E>(work: fn() fails E) -> Bool {
  work() catch _ { return true }
  false
}

// The seed -1 grows into `two_chains`, whose leaf has the seed -2. Any other is a chain's depth.
fn grow(seed: Int) -> (Asset, List<Int>) {
  match seed {
    -1 => (Asset(1), [depth, -2, depth])
    -2 => (Asset(2), [])
    0 => (Asset(0), [])
    else => (Asset(0), [seed - 1])
  }
}

fn grow_all_but_the_leaf(seed: Int) -> (Asset, List<Int>) {
  if seed == -2 { fail Refused {} }
  grow(seed)
}

const everywhere: Strategy<Text> = :top_down(:rule("the only rule"))

// Replaces the node that has this number, and fails at one that's numbered `refused`.
fn apply(number: Int, refused: Int, tree: Node) -> Node? {
  refuse_at(refused, tree.asset)
  if tree.asset.number == number { node(3, [node(4, []), chain()]) } else { none }
}

// No node has this number.
const nowhere = 9

fn run(budget: Int, number: Int, refused: Int) -> Outcome<Node, Asset, Text> {
  rewrite.run(
    shape,
    two_chains(),
    everywhere,
    budget,
    (_, tree) => apply(number, refused, tree),
    has_cleanups: true,
  )
}

fn place_of(refused: Int, left: [Node]) -> Place<Int> {
  if left.last() is some(previous) { refuse_at(refused, previous.asset) }
  :open(0)
}

fn run_scoped(
  budget: Int,
  number: Int,
  refused: Int,
  refused_after: Int,
) -> ScopedOutcome<Node, Asset, Text, Int> {
  rewrite.run_scoped(
    shape,
    two_chains(),
    everywhere,
    budget,
    0,
    (_, _, left) => place_of(refused_after, left),
    (_, tree, _) => apply(number, refused, tree),
    has_cleanups: true,
  )
}

fn check<E>(title: Str, work: fn() -> Bool fails E) fails E {
  start = Clock.monotonic()
  if not work() { panic("a call ended in the wrong way") }
  if Assets.held_count() != 0 { panic("the assets weren't each released once") }
  Console.print("{title}: {(Clock.monotonic() - start).ms()} ms")
}

fn check_folds() {
  check("a fold that fails", () => is_refused(() => {
    _ = rewrite.fold<Node, Asset, Int>(shape, two_chains(), (asset, _) => {
      refuse_at(2, asset)
      0
    }, has_cleanups: true)
  }))

  check("an unfold that fails", () => is_refused(() => {
    shape.release(rewrite.unfold(shape, -1, 3 * depth, grow_all_but_the_leaf, has_cleanups: true))
  }))

  check("an unfold that passes its limit", () => {
    is_refused(() => shape.release(rewrite.unfold(shape, -1, 2 * depth, grow, has_cleanups: true)))
  })
}

// Each of these is tried at the root, and between the two chains.
fn check_runs(at: Int) {
  check("a rule that fails at {at}", () => is_refused(() => release_outcome(run(1, nowhere, at))))
  check("a pause at {at}", () => not release_outcome(run(0, at, nowhere)))
  check("a step at {at}, after a pause", () => {
    :exhausted(paused) = take run(0, at, nowhere) else return false
    release_outcome(paused.resume(1, (_, _) => none))
  })

  check("a failure after a step at {at}", () => is_refused(() => release_outcome(run(1, at, 4))))
}

fn check_scoped_runs(at: Int) {
  check("a scoped rule that fails after a step at {at}", () => {
    is_refused(() => release_scoped(run_scoped(1, at, 4, nowhere)))
  })

  check("a scoped pause at {at}", () => not release_scoped(run_scoped(0, at, nowhere, nowhere)))
  check("a scoped step at {at}, after a pause", () => {
    :exhausted(paused) = take run_scoped(0, at, nowhere, nowhere) else return false
    release_scoped(paused.resume(1, (_, _, _) => :closed, (_, _, _) => none))
  })
}

fn check_normalizations() {
  check("a normalisation", () => {
    outcome = rewrite.normalize(
      shape,
      two_chains(),
      ["replace"],
      1,
      (_, tree) => apply(1, nowhere, tree),
      has_cleanups: true,
    )
    release_outcome(outcome)
  })

  check("a scoped normalisation", () => {
    outcome = rewrite.normalize_scoped(
      shape,
      two_chains(),
      ["replace"],
      1,
      0,
      (_, _, _) => :closed,
      (_, tree, _) => apply(1, nowhere, tree),
      has_cleanups: true,
    )
    release_scoped(outcome)
  })
}

// Returns whether the run had finished.
fn release_outcome(take outcome: Outcome<Node, Asset, Text>) -> ignorable Bool {
  is_finished = outcome is :finished(_, _)
  match take outcome {
    :finished(tree, _) => shape.release(tree)
    :exhausted(paused) => shape.release(paused.tree())
  }

  is_finished
}

fn release_scoped(take outcome: ScopedOutcome<Node, Asset, Text, Int>) -> ignorable Bool {
  is_finished = outcome is :finished(_, _)
  match take outcome {
    :finished(tree, _) => shape.release(tree)
    :exhausted(paused) => shape.release(paused.tree())
  }

  is_finished
}

fn check_all() {
  check("a step", () => {
    rewrite.run(shape, chain(), :rule(0), 1, (_, _) => node(1, []), has_cleanups: true)
      is :finished(_, 1)
  })

  check_folds()
  check_normalizations()
  for at in [1, 2] {
    check_runs(at)
    check_scoped_runs(at)
  }

  check("a scope function that fails", () => {
    is_refused(() => release_scoped(run_scoped(1, nowhere, nowhere, 2)))
  })
}

fn main() {
  with Assets = Counter {} { check_all() }
}
