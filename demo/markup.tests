import rewrite { Budget }
import ./summaries { scoped_summary }

type Edit = squeeze | unwrap | wrap

fn apply_edit(label: Edit, node: Node, _scope: NoScope) -> Node? {
  match label {
    :squeeze => squeeze(node)
    :unwrap => if node is :element("pre", children) { :element("div", children) } else { none }
    :wrap => if node is :element("tt", children) { :element("pre", children) } else { none }
  }
}

fn edited(node: Node, strategy: Strategy<Edit>) -> Text {
  outcome =
    rewrite.run_scoped(node_shape, node, strategy, 100, NoScope {}, close_preformatted, apply_edit)
  scoped_summary(outcome, show)
}

fn normalized(node: Node, labels: [Edit], budget: Budget = 100) -> Text {
  outcome = rewrite.normalize_scoped(
    node_shape,
    node,
    labels,
    budget,
    NoScope {},
    close_preformatted,
    apply_edit,
  )
  scoped_summary(outcome, show)
}

fn spaced(tag: Str) -> Node { :element(tag, [:text("a  b")]) }

fn page() -> Node {
  :element("p", [
    :text("a  b"),
    :element("pre", [:text("c  d"), :element("em", [:text("e  f")])]),
    :element("em", [:text("g  h")]),
  ])
}

expect squeeze(:text("   a b    é  ")) == Node.text(" a b é ")
expect squeeze(:text(" a b ")) is none

test "a pre is offered to the rule, and nothing inside it is" {
  var places = 0, offered = List<Text>()
  outcome = rewrite.normalize_scoped(
    node_shape,
    page(),
    [Edit.squeeze],
    100,
    NoScope {},
    (scope, parent, left) => {
      places += 1
      close_preformatted(scope, parent, left)
    },
    (label, node, scope) => {
      offered.push(show(node))
      apply_edit(label, node, scope)
    },
  )

  squeezed = `p["a b" pre["c  d" em["e  f"]] em["g h"]]`
  expect scoped_summary(outcome, show) == "finished at {squeezed} after 2"
  expect places == 6
  expect offered
    == [`"a  b"`, `"a b"`, `pre["c  d" em["e  f"]]`, `"g  h"`, `"g h"`, `em["g h"]`, squeezed]
}

test "preformatted text needs no budget" {
  expect normalized(spaced("pre"), [:squeeze], 0) == `finished at pre["a  b"] after 0`
}

test "renaming a parent opens or closes its children, the next time a traversal comes to them" {
  expect edited(spaced("pre"), :top_down(:rules([:unwrap, :squeeze])))
    == `finished at div["a b"] after 2`
  expect edited(spaced("pre"), :bottom_up(:rules([:unwrap, :squeeze])))
    == `finished at div["a  b"] after 1`
  expect normalized(spaced("pre"), [:unwrap, :squeeze]) == `finished at div["a b"] after 2`
  expect edited(spaced("tt"), :top_down(:rules([:wrap, :squeeze])))
    == `finished at pre["a  b"] after 1`
}

test "a heading is numbered by the sections around it" {
  heading = Node.element("h", [])
  sections = Node.element("section", [heading, :element("section", [heading]), heading])
  var places = 0
  outcome = rewrite.run_scoped(
    node_shape,
    sections,
    Strategy<Text>.top_down(:rule("number")),
    100,
    0,
    (depth, parent, _) => {
      places += 1
      :open(depth + Int(parent == :tag("section")))
    },
    (_, node, depth) => if node is :element("h", children) {
      :element("h{depth}", children)
    } else {
      none
    },
  )

  expect scoped_summary(outcome, show) == "finished at section[h1[] section[h2[]] h1[]] after 3"
  expect places == 4
}

data InsideEm {}

test "the scope function's failure ends the run, but it isn't asked about anything in a pre" {
  var offered = List<Text>()
  expect rewrite.normalize_scoped(
    node_shape,
    page(),
    [Edit.squeeze],
    100,
    NoScope {},
    (scope, parent, left) => {
      if parent == :tag("em") { fail InsideEm {} }
      close_preformatted(scope, parent, left)
    },
    (label, node, scope) => {
      offered.push(show(node))
      apply_edit(label, node, scope)
    },
  ) fails InsideEm {}

  expect offered == [`"a  b"`, `"a b"`, `pre["c  d" em["e  f"]]`]
}
