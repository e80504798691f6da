// Runs that count only changes, by rules that don't check whether they changed anything.
import rewrite { Budget, Outcome, Place, ScopedOutcome, Strategy }
import ./expressions { Expr, Rule, expr_shape }
import ./markup { Node, NodeHead, node_shape, show }
import ./summaries { summary }

type Tidying = squeeze | trim | prune

fn tidy(rule: Tidying, node: Node) -> Node? {
  match rule {
    :squeeze if node is :text(_) => markup.squeeze(node) else node
    :trim if node is :text(text) => :text(text.trim_chars(" "))
    :prune if node is :element(tag, children) => {
      :element(tag, children.filter(child => child is not :text("")))
    }
    else => none
  }
}

fn paragraph(texts: [Str]) -> Node { :element("p", texts.map(text => Node.text(text))) }

fn tidied(node: Node, labels: [Tidying], budget: Budget = 100) -> Outcome<Node, NodeHead, Tidying> {
  rewrite.normalize(node_shape, node, labels, budget, tidy, rewrite.changes_only())
}

fn page() -> Node { :element("p", [:text("a  b"), :element("em", [:text("c")])]) }

test "a normalisation moves on from a text that's already tidy" {
  var offered = List<Text>()
  outcome = rewrite.normalize(node_shape, page(), [Tidying.squeeze], 100, (rule, node) => {
    offered.push(show(node))
    tidy(rule, node)
  }, rewrite.changes_only())

  expect summary(outcome, show) == `finished at p["a b" em["c"]] after 1`
  expect offered == [`"a  b"`, `"a b"`, `"c"`, `em["c"]`, `p["a b" em["c"]]`]
}

test "a normalisation that counts every replacement spends its whole budget on one tidy text" {
  var offered = List<Text>()
  outcome = rewrite.normalize(node_shape, page(), [Tidying.squeeze], 100, (rule, node) => {
    offered.push(show(node))
    tidy(rule, node)
  })

  expect summary(outcome, show) == `exhausted at p["a b" em["c"]] after 100`
  expect not offered.has(`"c"`)
}

test "a rule that changes nothing gives way to the next" {
  expect summary(tidied(paragraph([" a", "b  c "]), [:squeeze, :trim]), show)
    == `finished at p["a" "b c"] after 3`

  choice = Strategy<Tidying>.choice([:rule(:squeeze), :rule(:trim)])
  outcome = rewrite.run(node_shape, :text(" a"), choice, 100, tidy, rewrite.changes_only())
  expect summary(outcome, show) == `finished at "a" after 1`
}

test "only a change exhausts a run, before or after resuming" {
  expect summary(tidied(paragraph(["a b"]), [:squeeze], 0), show) == `finished at p["a b"] after 0`

  outcome = tidied(paragraph(["a b", "c  d", "e"]), [:squeeze], 0)
  expect summary(outcome, show) == `exhausted at p["a b" "c  d" "e"] after 0`
  :exhausted(paused) = outcome else panic("the second text needs a step")
  expect summary(paused.resume(1, tidy), show) == `finished at p["a b" "c d" "e"] after 1`
}

test "a repeat ends at the round that changes nothing" {
  var calls = 0
  strategy = Strategy<Tidying>.repeat(:rule(:prune))
  outcome = rewrite.run(node_shape, paragraph(["a", ""]), strategy, 100, (rule, node) => {
    calls += 1
    tidy(rule, node)
  }, rewrite.changes_only())

  expect summary(outcome, show) == `finished at p["a"] after 1`
  expect calls == 2
}

fn sum_of(a: Str, b: Str) -> Expr { :add(:variable(a), :variable(b)) }

fn swapped_everywhere(expr: Expr) -> Text {
  outcome = rewrite.normalize(
    expr_shape,
    expr,
    [Rule.commute],
    100,
    expressions.apply,
    rewrite.changes_only(),
  )
  summary(outcome, expressions.show)
}

fn swapped_once(expr: Expr) -> Text {
  outcome = rewrite.run(
    expr_shape,
    expr,
    :rule(Rule.commute),
    100,
    expressions.apply,
    rewrite.changes_only(),
  )
  summary(outcome, expressions.show)
}

test "swapping goes on forever, unless the operands are equal" {
  expect swapped_everywhere(sum_of("x", "x")) == "finished at (x + x) after 0"
  expect swapped_everywhere(sum_of("x", "y")) == "exhausted at (x + y) after 100"
}

test "swapping two sums is a change only if they differ somewhere" {
  expect swapped_once(:add(sum_of("x", "y"), sum_of("x", "y")))
    == "finished at ((x + y) + (x + y)) after 0"
  expect swapped_once(:add(sum_of("x", "y"), sum_of("x", "z")))
    == "finished at ((x + z) + (x + y)) after 1"
}

fn section_depth(depth: Int, parent: NodeHead, _left: [Node]) -> Place<Int> {
  :open(depth + Int(parent == :tag("section")))
}

fn renumber(_label: Text, node: Node, depth: Int) -> Node? {
  :element(tag, children) = node else return none
  if tag.starts_with("h") { :element("h{depth}", children) } else { none }
}

fn renumbered(budget: Budget) -> ScopedOutcome<Node, NodeHead, Text, Int> {
  h1 = Node.element("h1", [])
  sections = Node.element("section", [h1, :element("section", [h1]), :element("h3", [])])
  rewrite.normalize_scoped(
    node_shape,
    sections,
    ["renumber"],
    budget,
    0,
    section_depth,
    renumber,
    rewrite.changes_only(),
  )
}

test "only a heading with the wrong number takes a step, before or after resuming" {
  numbered = "section[h1[] section[h2[]] h1[]]"
  expect renumbered(100) is :finished(node, 2) and show(node) == numbered

  :exhausted(paused) = renumbered(1) else panic("two headings are wrong")
  expect show(paused.tree()) == "section[h1[] section[h2[]] h3[]]" and paused.steps() == 1
  expect paused.resume(1, section_depth, renumber) is :finished(node, 2) and show(node) == numbered
}
