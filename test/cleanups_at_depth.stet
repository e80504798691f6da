// Very deep trees, whose cleanups use a port that `main` provides. Stet checks that for a program
// in a way that it doesn't for a test.
import rewrite { Outcome, Place, ScopedOutcome, Strategy }
import ./assets { Asset, Assets, Node, node, shape }

// Stet runs a tree's cleanups by recursion, which overflows the stack at half of this. So the
// package has to take a subtree apart wherever it lets go of one.
const depth = 2_000_000

// This only counts, and gives every asset the same id, since there are so many of them.
type Counter { held: Int = 0 }

Counter is Assets {
  fn acquire(edit self) -> Int {
    @held += 1
    0
  }

  fn release(edit self, _id: Int, _number: Int) { @held -= 1 }
  fn held_count(self) -> Int { @held }
}

// The numbers of the nodes that a check can name. Every node of a chain is a link.
const link = 0
const root = 1
const middle_leaf = 2
const new_root = 3
const new_leaf = 4

fn chain() -> Node {
  var tree = node(link, [])
  for _ in 0..depth { tree = node(link, [tree]) }
  tree
}

// A call that's at the middle leaf has finished with one deep subtree, and hasn't started another.
fn two_chains() -> Node { node(root, [chain(), node(middle_leaf, []), chain()]) }

fn replacement() -> Node { node(new_root, [node(new_leaf, []), chain()]) }

data Refused {}

// Makes a call give up at the node that has this number.
fn refuse_at(number: Int?, asset: Asset) {
  if number == asset.number { fail Refused {} }
}

fn is_refused<E>(work: fn() fails E) -> Bool {
  work() catch _ { return true }
  false
}

// Each seed grows into the tree that it's named for. A chain's has its depth.
type Seed = two_chains | middle_leaf | chain(Int)

fn grow(seed: Seed) -> (Asset, List<Seed>) {
  match seed {
    :two_chains => (Asset(root), [:chain(depth), :middle_leaf, :chain(depth)])
    :middle_leaf => (Asset(middle_leaf), [])
    :chain(0) => (Asset(link), [])
    :chain(left) => (Asset(link), [:chain(left - 1)])
  }
}

fn grow_all_but_the_leaf(seed: Seed) -> (Asset, List<Seed>) {
  if seed is :middle_leaf { fail Refused {} }
  grow(seed)
}

const everywhere: Strategy<Text> = :top_down(:rule("the only rule"))

// What the user's functions do in a run over `two_chains`. Each field is a node's number.
data Plan {
  replaces: Int? = none,
  rule_fails_at: Int? = none,
  scope_fails_after: Int? = none,  // It fails for the child to the right of this one.
}

fn Plan.apply(self, tree: Node) -> Node? {
  refuse_at(@rule_fails_at, tree.asset)
  if @replaces == tree.asset.number { replacement() } else { none }
}

fn Plan.place_of(self, left: [Node]) -> Place<Int> {
  if left.last() is some(previous) { refuse_at(@scope_fails_after, previous.asset) }
  :open(0)
}

fn run(plan: Plan, budget: Int) -> Outcome<Node, Asset, Text> {
  rewrite.run(
    shape,
    two_chains(),
    everywhere,
    budget,
    (_, tree) => plan.apply(tree),
    has_cleanups: true,
  )
}

fn run_scoped(plan: Plan, budget: Int) -> ScopedOutcome<Node, Asset, Text, Int> {
  rewrite.run_scoped(
    shape,
    two_chains(),
    everywhere,
    budget,
    0,
    (_, _, left) => plan.place_of(left),
    (_, tree, _) => plan.apply(tree),
    has_cleanups: true,
  )
}

fn check<E>(title: Str, work: fn() -> Bool fails E) fails E {
  start = Clock.monotonic()
  if not work() { panic("{title} ended in the wrong way") }
  if Assets.held_count() != 0 { panic("{title} didn't release each asset once") }
  Console.print("{title}: {(Clock.monotonic() - start).ms()} ms")
}

fn check_folds() {
  check("a fold that fails", () => is_refused(() => {
    _ = rewrite.fold<Node, Asset, Int>(shape, two_chains(), (asset, _) => {
      refuse_at(middle_leaf, asset)
      0
    }, has_cleanups: true)
  }))

  check("an unfold that fails", () => is_refused(() => {
    shape.release(
      rewrite.unfold(shape, Seed.two_chains, 3 * depth, grow_all_but_the_leaf, has_cleanups: true)
    )
  }))

  check("an unfold that passes its limit", () => {
    is_refused(
      () => shape.release(
        rewrite.unfold(shape, Seed.two_chains, 2 * depth, grow, has_cleanups: true)
      )
    )
  })
}

fn name_of(number: Int) -> Str {
  if number == root { "the root" } else { "the middle leaf" }
}

// Each of these is tried at the root, and between the two chains.
fn check_runs(at: Int) {
  check("a rule that fails at {name_of(at)}", () => {
    is_refused(() => release_outcome(run(Plan { rule_fails_at: at }, budget: 1)))
  })

  check(
    "a pause at {name_of(at)}",
    () => not release_outcome(run(Plan { replaces: at }, budget: 0)),
  )
  check("a step at {name_of(at)}, after a pause", () => {
    :exhausted(paused) = take run(Plan { replaces: at }, budget: 0) else return false
    release_outcome(paused.resume(1, (_, _) => none))
  })

  check("a failure after a step at {name_of(at)}", () => {
    plan = Plan { replaces: at, rule_fails_at: new_leaf }
    is_refused(() => release_outcome(run(plan, budget: 1)))
  })
}

fn check_scoped_runs(at: Int) {
  check("a scoped rule that fails after a step at {name_of(at)}", () => {
    plan = Plan { replaces: at, rule_fails_at: new_leaf }
    is_refused(() => release_scoped(run_scoped(plan, budget: 1)))
  })

  check("a scoped pause at {name_of(at)}", () => {
    not release_scoped(run_scoped(Plan { replaces: at }, budget: 0))
  })

  check("a scoped step at {name_of(at)}, after a pause", () => {
    :exhausted(paused) = take run_scoped(Plan { replaces: at }, budget: 0) else return false
    release_scoped(paused.resume(1, (_, _, _) => :closed, (_, _, _) => none))
  })
}

fn check_normalizations() {
  check("a normalisation", () => {
    outcome = rewrite.normalize(
      shape,
      two_chains(),
      ["replace"],
      1,
      (_, tree) => Plan { replaces: root }.apply(tree),
      has_cleanups: true,
    )
    release_outcome(outcome)
  })

  check("a scoped normalisation", () => {
    outcome = rewrite.normalize_scoped(
      shape,
      two_chains(),
      ["replace"],
      1,
      0,
      (_, _, _) => :closed,
      (_, tree, _) => Plan { replaces: root }.apply(tree),
      has_cleanups: true,
    )
    release_scoped(outcome)
  })
}

// Returns whether the run had finished.
fn release_outcome(take outcome: Outcome<Node, Asset, Text>) -> ignorable Bool {
  is_finished = outcome is :finished(_, _)
  match take outcome {
    :finished(tree, _) => shape.release(tree)
    :exhausted(paused) => shape.release(paused.tree())
  }

  is_finished
}

fn release_scoped(take outcome: ScopedOutcome<Node, Asset, Text, Int>) -> ignorable Bool {
  is_finished = outcome is :finished(_, _)
  match take outcome {
    :finished(tree, _) => shape.release(tree)
    :exhausted(paused) => shape.release(paused.tree())
  }

  is_finished
}

fn check_all() {
  check("a step that replaces a whole chain", () => {
    rewrite.run(shape, chain(), :rule(0), 1, (_, _) => node(new_leaf, []), has_cleanups: true)
      is :finished(_, 1)
  })

  check_folds()
  check_normalizations()
  for at in [root, middle_leaf] {
    check_runs(at)
    check_scoped_runs(at)
  }

  check("a scope function that fails", () => {
    is_refused(() => release_scoped(run_scoped(Plan { scope_fails_after: middle_leaf }, budget: 1)))
  })
}

fn main() {
  with Assets = Counter {} { check_all() }
}
