// Counting only changes where `==` isn't exact, with and without the shape that DETAILS.md shows.
import rewrite { Children, Counting, Shape, Strategy }

type Node = number(F64) | element(Text, Map<Text, Text>, List<Node>)
type ExactHead = number(u64) | element(Text, List<(Text, Text)>)

const exact_shape = Shape<Node, ExactHead> { split: split_exact, rebuild: rebuild_exact }

fn split_exact(take node: Node) -> (ExactHead, List<Node>) {
  match take node {
    :number(x) => (:number(x.bits()), [])
    :element(tag, attributes, children) => (:element(tag, attributes.into_list()), children)
  }
}

fn rebuild_exact(take head: ExactHead, edit children: Children<Node>) -> Node {
  match take head {
    :number(bits) => :number(F64.from_bits(bits))
    :element(tag, attributes) => :element(tag, Map.of_pairs(attributes), children.rest())
  }
}

type Rule = sort_attributes | lower_tag | absolute

// Each returns its result even if that's what it was given.
fn apply(rule: Rule, node: Node) -> Node? {
  match rule {
    :sort_attributes if node is :element(tag, attributes, children) => {
      :element(tag, Map.of_pairs((copy attributes).into_list().sorted()), children)
    }
    :lower_tag if node is :element(tag, attributes, children) => {
      :element(tag.lower_ascii(), attributes, children)
    }
    :absolute if node is :number(x) => :number(x.abs())
    else => none
  }
}

fn run(take node: Node, strategy: Strategy<Rule>) -> (Node, Int) {
  outcome = rewrite.run(exact_shape, node, strategy, 100, apply, rewrite.changes_only())
  :finished(tree, steps) = take outcome else panic("the run should have finished")
  (tree, steps)
}

fn normalize(take node: Node, rule: Rule) -> (Node, Int) {
  outcome = rewrite.normalize(exact_shape, node, [rule], 100, apply, rewrite.changes_only())
  :finished(tree, steps) = take outcome else panic("the run should have finished")
  (tree, steps)
}

fn with_attributes(names: [Text]) -> Node { :element("p", Map.of(names, name => (name, "")), []) }

fn sorted_and_steps(names: [Text]) -> (List<Text>, Int) {
  (tree, steps) = run(with_attributes(names), :top_down(:rule(:sort_attributes)))
  :element(_, attributes, _) = tree else panic("the root is still an element")
  (attributes.keys(), steps)
}

test "with an exact head, sorting id and class is a step unless they're sorted" {
  expect sorted_and_steps(["id", "class"]) == (["class", "id"], 1)
  expect sorted_and_steps(["class", "id"]) == (["class", "id"], 0)
}

test "with an exact head, sorting any attributes is a step unless they're sorted" (
  names: Set<Text>,
) {
  before = names.keys()
  expect sorted_and_steps(before) == (before.sorted(), Int(not before.is_sorted()))
}

test "with an exact head, a NaN isn't a change" {
  row = Node.element("row", Map(), [:number(0.0 / 0.0)])
  (tree, steps) = normalize(:element("doc", Map(), [row, :element("ROW", Map(), [])]), :lower_tag)
  expect steps == 1
  expect tree is :element("doc", _, [:element("row", _, [:number(x)]), :element("row", _, [])])
    and x.is_nan()
}

test "with an exact head, a zero's sign is a change" {
  (tree, steps) = normalize(:number(-0.0), :absolute)
  expect steps == 1 and tree is :number(x) and x.bits() == 0
}

test "with an exact head, any number is changed just when its bits are" (x: F64) {
  (_, steps) = normalize(:number(x), :absolute)
  expect steps == Int(x.abs().bits() != x.bits())
}

// The head that a user would write first. Its `==` ignores the order of the attributes.
type PlainHead = number(F64) | element(Text, Map<Text, Text>)

const plain_shape = Shape<Node, PlainHead> { split: split_plain, rebuild: rebuild_plain }

fn split_plain(take node: Node) -> (PlainHead, List<Node>) {
  match take node {
    :number(x) => (:number(x), [])
    :element(tag, attributes, children) => (:element(tag, attributes), children)
  }
}

fn rebuild_plain(take head: PlainHead, edit children: Children<Node>) -> Node {
  match take head {
    :number(x) => :number(x)
    :element(tag, attributes) => :element(tag, attributes, children.rest())
  }
}

fn sorted_with_a_plain_head(counting: Counting<Node, PlainHead>) -> (List<Text>, Int) {
  node = with_attributes(["id", "class"])
  outcome = rewrite.run(plain_shape, node, :rule(Rule.sort_attributes), 100, apply, counting)
  :finished(:element(_, attributes, _), steps) = outcome else panic("one try always finishes")
  (attributes.keys(), steps)
}

test "with a Map in the head, counting only changes drops a rewrite that just sorts it" {
  expect sorted_with_a_plain_head(rewrite.changes_only()) == (["id", "class"], 0)
  expect sorted_with_a_plain_head(rewrite.every_replacement()) == (["class", "id"], 1)
}
