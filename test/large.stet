// Runs every call on a million nodes, outside the tests' simulation. Work that was quadratic in a
// tree's depth or width would take hours.
import rewrite { Children, Outcome, Place, ScopedOutcome, Shape, Strategy }

const million = 1_000_000

data Node { value: Int, children: List<Node> }

const node_shape = Shape<Node, Int> { split: split_node, rebuild: rebuild_node }

fn split_node(take node: Node) -> (Int, List<Node>) { (node.value, take node.children) }

fn rebuild_node(take value: Int, edit children: Children<Node>) -> Node {
  Node { value, children: children.rest() }
}

// Copying one of these takes constant time, so a rule can cheaply keep a large subtree.
type Shared = end | link(Int, Frozen<Shared>)

const shared_shape = Shape<Shared, Int?> { split: split_shared, rebuild: rebuild_shared }

fn split_shared(take shared: Shared) -> (Int?, List<Shared>) {
  if shared is :link(value, rest) { (value, [rest.value]) } else { (none, []) }
}

fn rebuild_shared(take head: Int?, edit children: Children<Shared>) -> Shared {
  if head is some(value) { :link(value, Frozen.of(children.next())) } else { :end }
}

type Rule = leaf_to_two | flip

fn apply(rule: Rule, node: Node) -> Node? {
  if not node.children.is_empty() { return none }
  match rule {
    :leaf_to_two => if node.value == 1 { Node { value: 2, children: [] } } else { none }
    :flip => Node { value: -node.value, children: [] }
  }
}

// A spine a million deep, with a leaf beside each of its nodes. Every value is 1.
fn deep_tree() -> Node {
  rewrite.unfold(node_shape, million, 2 * million + 1, n => {
    if n == 0 { (1, []) } else { (1, [n - 1, 0]) }
  })
}

fn wide_tree() -> Node {
  rewrite.unfold(node_shape, million, million + 1, n => (1, List.filled(n, 0)))
}

fn total(take node: Node) -> Int {
  rewrite.fold<Node, Int, Int>(node_shape, node, (value, totals) => value + totals.sum())
}

fn finished_total(take outcome: Outcome<Node, Int, Rule>) -> Int {
  match take outcome {
    :finished(tree, _) => total(tree)
    :exhausted(_) => panic("the run should have finished")
  }
}

fn total_a_step_at_a_time() -> Int {
  var outcome = rewrite.normalize(node_shape, deep_tree(), [Rule.leaf_to_two], 0, apply)
  while outcome is :exhausted(paused) { outcome = paused.resume(1, apply) }
  finished_total(outcome)
}

fn total_when_exhausted(take tree: Node, budget: Int) -> Int {
  match take rewrite.normalize(node_shape, tree, [Rule.flip], budget, apply) {
    :finished(_, _) => panic("flipping never finishes")
    :exhausted(paused) => total(paused.tree())
  }
}

fn total_by_a_deep_strategy() -> Int {
  var strategy = Strategy<Rule>.rule(:leaf_to_two)
  for _ in 0..million { strategy = :sequence([strategy, :rule(:flip)]) }
  finished_total(
    rewrite.run(node_shape, Node { value: 1, children: [] }, strategy, 2 * million, apply)
  )
}

// Every rewrite here keeps all of the chain that's below it.
fn steps_to_drop_odd_links() -> Int {
  chain = rewrite.unfold(shared_shape, million, million + 1, n => {
    if n == 0 { (none, []) } else { (n, [n - 1]) }
  })

  strategy = Strategy<Text>.repeat(:bottom_up(:rule("drop odd")))
  outcome = rewrite.run(shared_shape, chain, strategy, million, (_, shared) => {
    if shared is :link(value, rest) and value % 2 == 1 { rest.value } else { none }
  })

  if outcome is :finished(_, steps) { steps } else { panic("the run should have finished") }
}

// One copy is rebuilt, another is resumed, and the original is dropped.
fn total_from_a_copied_pause() -> Int {
  match take rewrite.normalize(node_shape, deep_tree(), [Rule.leaf_to_two], 1, apply) {
    :finished(_, _) => panic("one step isn't enough")
    :exhausted(paused) => {
      total(paused.tree()) + finished_total(paused.resume(million, apply)) + paused.steps()
    }
  }
}

data Refused {}

// Each call fails at the deepest node, and has to drop the million that are above it.
fn failures_at_the_bottom() -> Int {
  var failures = 0
  _ = rewrite.fold<Node, Int, Int>(node_shape, deep_tree(), (_, _) => fail Refused {}) catch _ {
    failures += 1
  }

  _ = rewrite.unfold(node_shape, million, 3 * million, n => {
    if n == 0 { fail Refused {} }
    (1, [n - 1, 0])
  }) catch Refused(_) {
    failures += 1
  }

  tree = deep_tree()
  _ = rewrite.normalize(node_shape, tree, [Rule.flip], 1, (_, _) => fail Refused {}) catch _ {
    failures += 1
  }

  failures
}

// Replaces a leaf by the number in its scope.
fn number_leaf(_label: Text, node: Node, scope: Int) -> Node? {
  if node.children.is_empty() { Node { value: scope, children: [] } } else { none }
}

const number_leaves: Strategy<Text> = :bottom_up(:rule("number"))

fn one_deeper(depth: Int, _value: Int, _left: [Node]) -> Place<Int> { :open(depth + 1) }

fn finished_tree<Scope: Owned>(
  take outcome: ScopedOutcome<Node, Int, Text, Scope>,
  steps: Int,
) -> Node {
  :finished(tree, taken) = take outcome else panic("the run should have finished")
  if taken != steps { panic("the run took the wrong number of steps") }
  tree
}

// A million nodes above one leaf. Every value is 0.
fn zero_chain() -> Node {
  rewrite.unfold(node_shape, million, million + 1, n => if n == 0 { (0, []) } else { (0, [n - 1]) })
}

fn depth_of_the_leaf() -> Int {
  outcome =
    rewrite.run_scoped(node_shape, zero_chain(), number_leaves, 100, 0, one_deeper, number_leaf)
  total(finished_tree(outcome, 1))
}

fn leaves_numbered_in_order() -> Int {
  outcome = rewrite.run_scoped(
    node_shape,
    wide_tree(),
    number_leaves,
    million,
    0,
    (_, _, left) => :open(Int(left.size)),
    number_leaf,
  )
  leaves = finished_tree(outcome, million).children
  List.filled_by(leaves.size, at => Int(leaves[at].value == at)).sum()
}

fn total_with_closed_leaves() -> Int {
  outcome = rewrite.run_scoped(
    node_shape,
    wide_tree(),
    number_leaves,
    0,
    0,
    (_, _, _) => :closed,
    number_leaf,
  )
  total(finished_tree(outcome, 0))
}

// The spine ends in a leaf at depth one million, and has one beside it at each depth from 1 to
// that.
fn depths_a_step_at_a_time() -> Int {
  var outcome =
    rewrite.run_scoped(node_shape, deep_tree(), number_leaves, 0, 0, one_deeper, number_leaf)
  while outcome is :exhausted(paused) { outcome = paused.resume(1, one_deeper, number_leaf) }
  total(finished_tree(outcome, million + 1)) - million
}

// The first replacement differs from the tree only in its leaves, and the second not at all.
fn steps_to_replace_a_whole_tree(take tree: Node) -> Int {
  strategy = Strategy<Rule>.top_down(:rule(:leaf_to_two))
  :finished(changed, _) = rewrite.run(node_shape, tree, strategy, 2 * million, apply) else {
    panic("the run should have finished")
  }

  outcome = rewrite.run(
    node_shape,
    tree,
    :repeat(:rule("replace")),
    9,
    (_, _) => changed,
    rewrite.changes_only(),
  )
  if outcome is :finished(_, steps) { steps } else { panic("the run should have finished") }
}

// Each leaf is changed once, and is then returned as it is.
fn depths_counting_only_changes() -> Int {
  var outcome = rewrite.normalize_scoped(
    node_shape,
    deep_tree(),
    ["number"],
    0,
    1,
    one_deeper,
    number_leaf,
    rewrite.changes_only(),
  )
  while outcome is :exhausted(paused) { outcome = paused.resume(1, one_deeper, number_leaf) }
  total(finished_tree(outcome, million + 1)) - million
}

fn check<E>(title: Str, expected: Int, work: fn() -> Int fails E) fails E {
  start = Clock.monotonic()
  answer = work()
  if answer != expected { panic("a large run gave the wrong answer") }
  Console.print("{title}: {(Clock.monotonic() - start).ms()} ms")
}

fn main() {
  check("unfold and fold, deep", 2 * million + 1, () => total(deep_tree()))
  check("unfold and fold, wide", million + 1, () => total(wide_tree()))

  rule = Strategy<Rule>.rule(:leaf_to_two)
  traversals: List<Strategy<Rule>> = [:top_down(rule), :bottom_up(rule), :innermost(rule)]
  for strategy in traversals {
    check("{strategy}, deep", 3 * million + 2, () => {
      finished_total(rewrite.run(node_shape, deep_tree(), strategy, million + 1, apply))
    })

    check("{strategy}, wide", 2 * million + 1, () => {
      finished_total(rewrite.run(node_shape, wide_tree(), strategy, million, apply))
    })
  }

  check("a million resumes", 3 * million + 2, total_a_step_at_a_time)
  check("exhausted at the bottom", 2 * million - 1, () => {
    total_when_exhausted(deep_tree(), million + 1)
  })

  check("a copied pause", 5 * million + 5, total_from_a_copied_pause)
  check("failures at the bottom", 3, failures_at_the_bottom)
  check("a deep strategy", 2, total_by_a_deep_strategy)
  check("shared subtrees", million / 2, steps_to_drop_odd_links)

  check("scoped, deep", million, depth_of_the_leaf)
  check("scoped, wide", million, leaves_numbered_in_order)
  check("a million closed children", million + 1, total_with_closed_leaves)
  check("a million scoped resumes", million + million * (million + 1) / 2, depths_a_step_at_a_time)

  check("changes only, deep", 1, () => steps_to_replace_a_whole_tree(deep_tree()))
  check("changes only, wide", 1, () => steps_to_replace_a_whole_tree(wide_tree()))
  check(
    "changes only, a million resumes",
    2 * million + 1 + million * (million + 1) / 2,
    depths_counting_only_changes,
  )
}
