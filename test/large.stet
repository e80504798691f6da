// Runs every call on a million nodes, outside the tests' simulation. Work that was quadratic in a
// tree's depth or width would take hours.
import rewrite { Children, Outcome, Place, ScopedOutcome, Shape, Strategy }

const million = 1_000_000

data Node { value: Int, children: List<Node> }

const node_shape = Shape<Node, Int> { split: split_node, rebuild: rebuild_node }

fn split_node(take node: Node) -> (Int, List<Node>) { (node.value, take node.children) }

fn rebuild_node(take value: Int, edit children: Children<Node>) -> Node {
  Node { value, children: children.rest() }
}

// Copying one of these takes constant time, so a rule can cheaply keep a large subtree.
type Shared = end | link(Int, Frozen<Shared>)

const shared_shape = Shape<Shared, Int?> { split: split_shared, rebuild: rebuild_shared }

fn split_shared(take shared: Shared) -> (Int?, List<Shared>) {
  if shared is :link(value, rest) { (value, [rest.value]) } else { (none, []) }
}

fn rebuild_shared(take head: Int?, edit children: Children<Shared>) -> Shared {
  if head is some(value) { :link(value, Frozen.of(children.next())) } else { :end }
}

type Rule = leaf_to_two | flip

fn apply(rule: Rule, node: Node) -> Node? {
  if not node.children.is_empty() { return none }
  match rule {
    :leaf_to_two => if node.value == 1 { Node { value: 2, children: [] } } else { none }
    :flip => Node { value: -node.value, children: [] }
  }
}

const deep_leaves = million + 1
const deep_nodes = million + deep_leaves

// A spine a million deep, with a leaf beside each of its nodes. Every value is 1.
fn deep_tree() -> Node {
  rewrite.unfold(node_shape, million, deep_nodes, n => {
    if n == 0 { (1, []) } else { (1, [n - 1, 0]) }
  })
}

const wide_leaves = million
const wide_nodes = 1 + wide_leaves

// A root with a million leaves. Every value is 1.
fn wide_tree() -> Node {
  rewrite.unfold(node_shape, wide_leaves, wide_nodes, n => (1, List.filled(n, 0)))
}

fn total(take node: Node) -> Int {
  rewrite.fold<Node, Int, Int>(node_shape, node, (value, totals) => value + totals.sum())
}

fn finished_total(take outcome: Outcome<Node, Int, Rule>) -> Int {
  match take outcome {
    :finished(tree, _) => total(tree)
    :exhausted(_) => panic("the run should have finished")
  }
}

fn check<E>(title: Str, expected: Int, work: fn() -> Int fails E) fails E {
  start = Clock.monotonic()
  answer = work()
  if answer != expected { panic("{title} gave {answer}, and not {expected}") }
  Console.print("{title}: {(Clock.monotonic() - start).ms()} ms")
}

// Every value is 1, so a tree's total is its number of nodes.
fn check_folds() {
  check("unfolding and folding a deep tree", deep_nodes, () => total(deep_tree()))
  check("unfolding and folding a wide tree", wide_nodes, () => total(wide_tree()))
}

// Each leaf goes from 1 to 2, which takes a step and adds 1 to the total.
fn check_traversals() {
  rule = Strategy<Rule>.rule(:leaf_to_two)
  traversals: List<Strategy<Rule>> = [:top_down(rule), :bottom_up(rule), :innermost(rule)]
  for strategy in traversals {
    check("{strategy} on a deep tree", deep_nodes + deep_leaves, () => {
      finished_total(rewrite.run(node_shape, deep_tree(), strategy, deep_leaves, apply))
    })

    check("{strategy} on a wide tree", wide_nodes + wide_leaves, () => {
      finished_total(rewrite.run(node_shape, wide_tree(), strategy, wide_leaves, apply))
    })
  }

  check("a million resumes", deep_nodes + deep_leaves, () => {
    var outcome = rewrite.normalize(node_shape, deep_tree(), [Rule.leaf_to_two], 0, apply)
    while outcome is :exhausted(paused) { outcome = paused.resume(1, apply) }
    finished_total(outcome)
  })
}

// Every step flips the deepest leaf. The budget is odd, so that leaf goes from 1 to -1.
fn check_exhaustion() {
  check("a run that's exhausted at the bottom", deep_nodes - 2, () => {
    match take rewrite.normalize(node_shape, deep_tree(), [Rule.flip], million + 1, apply) {
      :finished(_, _) => panic("flipping never finishes")
      :exhausted(paused) => total(paused.tree())
    }
  })
}

// The pause has turned one leaf into a 2. One copy is rebuilt, another is resumed to do the other
// leaves, and the original is dropped.
fn check_a_copied_pause() {
  outcome = rewrite.normalize(node_shape, deep_tree(), [Rule.leaf_to_two], 1, apply)
  :exhausted(paused) = take outcome else panic("one step isn't enough")
  check("a copied pause's tree", deep_nodes + 1, () => total(paused.tree()))
  check("resuming a copied pause", deep_nodes + deep_leaves, () => {
    finished_total(paused.resume(deep_leaves - 1, apply))
  })

  check("the steps of a pause that was copied", 1, () => paused.steps())
}

data Refused {}

// Each of three calls fails at the deepest node, and has to drop the million that are above it.
fn check_failures() {
  check("counting failures at the bottom", 3, () => {
    var failures = 0
    _ = rewrite.fold<Node, Int, Int>(node_shape, deep_tree(), (_, _) => fail Refused {}) catch _ {
      failures += 1
    }

    _ = rewrite.unfold(node_shape, million, 3 * million, n => {
      if n == 0 { fail Refused {} }
      (1, [n - 1, 0])
    }) catch Refused(_) {
      failures += 1
    }

    tree = deep_tree()
    _ = rewrite.normalize(node_shape, tree, [Rule.flip], 1, (_, _) => fail Refused {}) catch _ {
      failures += 1
    }

    failures
  })
}

// The only leaf becomes 2, and is then flipped an even number of times.
fn check_a_deep_strategy() {
  check("a strategy that's a million deep", 2, () => {
    var strategy = Strategy<Rule>.rule(:leaf_to_two)
    for _ in 0..million { strategy = :sequence([strategy, :rule(:flip)]) }
    leaf = Node { value: 1, children: [] }
    finished_total(rewrite.run(node_shape, leaf, strategy, 2 * million, apply))
  })
}

// Half of the links are odd. Dropping one is a step, which keeps all of the chain that's below it.
fn check_shared_subtrees() {
  check("the steps to drop a shared chain's odd links", million / 2, () => {
    chain = rewrite.unfold(shared_shape, million, million + 1, n => {
      if n == 0 { (none, []) } else { (n, [n - 1]) }
    })

    strategy = Strategy<Text>.repeat(:bottom_up(:rule("drop odd")))
    outcome = rewrite.run(shared_shape, chain, strategy, million, (_, shared) => {
      if shared is :link(value, rest) and value % 2 == 1 { rest.value } else { none }
    })

    if outcome is :finished(_, steps) { steps } else { panic("the run should have finished") }
  })
}

// Replaces a leaf by the number in its scope.
fn number_leaf(_label: Text, node: Node, scope: Int) -> Node? {
  if node.children.is_empty() { Node { value: scope, children: [] } } else { none }
}

const number_leaves: Strategy<Text> = :bottom_up(:rule("number"))

fn one_deeper(depth: Int, _value: Int, _left: [Node]) -> Place<Int> { :open(depth + 1) }

fn finished_tree<Scope: Owned>(
  take outcome: ScopedOutcome<Node, Int, Text, Scope>,
  steps: Int,
) -> Node {
  :finished(tree, taken) = take outcome else panic("the run should have finished")
  if taken != steps { panic("the run took {taken} steps, and not {steps}") }
  tree
}

// The chain's one leaf is numbered by its depth, and every other value is 0.
fn check_deep_scopes() {
  check("a scoped run on a deep tree", million, () => {
    chain = rewrite.unfold(node_shape, million, million + 1, n => {
      if n == 0 { (0, []) } else { (0, [n - 1]) }
    })

    outcome = rewrite.run_scoped(node_shape, chain, number_leaves, 100, 0, one_deeper, number_leaf)
    total(finished_tree(outcome, 1))
  })
}

// Each leaf is numbered by how many are to its left, so every one should hold its own position.
fn check_wide_scopes() {
  check("a scoped run on a wide tree", wide_leaves, () => {
    outcome = rewrite.run_scoped(
      node_shape,
      wide_tree(),
      number_leaves,
      wide_leaves,
      0,
      (_, _, left) => :open(Int(left.size)),
      number_leaf,
    )
    leaves = finished_tree(outcome, wide_leaves).children
    List.filled_by(leaves.size, at => Int(leaves[at].value == at)).sum()
  })
}

// No leaf is numbered, so every value is still 1.
fn check_closed_children() {
  check("a million closed children", wide_nodes, () => {
    outcome = rewrite.run_scoped(
      node_shape,
      wide_tree(),
      number_leaves,
      0,
      0,
      (_, _, _) => :closed,
      number_leaf,
    )
    total(finished_tree(outcome, 0))
  })
}

fn check_scoped_resumes() {
  // The spine's values stay 1. It has a leaf at each depth from 1 to a million, and one more at its
  // end.
  spine = deep_nodes - deep_leaves
  leaf_depths = million * (million + 1) / 2 + million
  check("a million scoped resumes", spine + leaf_depths, () => {
    total_a_step_at_a_time(
      rewrite.run_scoped(node_shape, deep_tree(), number_leaves, 0, 0, one_deeper, number_leaf)
    )
  })

  // Here the root's scope is 1, which adds 1 to each leaf. So each is changed once, and is then
  // returned as it is.
  check("a million resumes that count only changes", spine + leaf_depths + deep_leaves, () => {
    outcome = rewrite.normalize_scoped(
      node_shape,
      deep_tree(),
      ["number"],
      0,
      1,
      one_deeper,
      number_leaf,
      rewrite.changes_only(),
    )
    total_a_step_at_a_time(outcome)
  })
}

fn total_a_step_at_a_time(take outcome: ScopedOutcome<Node, Int, Text, Int>) -> Int {
  while outcome is :exhausted(paused) { outcome = paused.resume(1, one_deeper, number_leaf) }
  total(finished_tree(outcome, deep_leaves))
}

// The first replacement differs from the tree only in its leaves, and the second not at all. So
// there's one step.
fn check_comparison(title: Str, tree: Node) {
  check(title, 1, () => {
    strategy = Strategy<Rule>.top_down(:rule(:leaf_to_two))
    :finished(changed, _) = rewrite.run(node_shape, tree, strategy, 2 * million, apply) else {
      panic("the run should have finished")
    }

    outcome = rewrite.run(
      node_shape,
      tree,
      :repeat(:rule("replace")),
      9,
      (_, _) => changed,
      rewrite.changes_only(),
    )
    if outcome is :finished(_, steps) { steps } else { panic("the run should have finished") }
  })
}

fn main() {
  check_folds()
  check_traversals()
  check_exhaustion()
  check_a_copied_pause()
  check_failures()
  check_a_deep_strategy()
  check_shared_subtrees()
  check_deep_scopes()
  check_wide_scopes()
  check_closed_children()
  check_scoped_resumes()
  check_comparison("the steps to replace a whole deep tree", deep_tree())
  check_comparison("the steps to replace a whole wide tree", wide_tree())
}
