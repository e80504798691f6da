// A publishing tool's use of the package: tidying nested markup.
import rewrite { Children, Place, Shape, Strategy }

pub type Node = text(Text) | element(Text, List<Node>)
pub type NodeHead = text(Text) | tag(Text)

pub const node_shape = Shape<Node, NodeHead> { split, rebuild }

fn split(take node: Node) -> (NodeHead, List<Node>) {
  match take node {
    :text(text) => (:text(text), [])
    :element(tag, children) => (:tag(tag), children)
  }
}

fn rebuild(take head: NodeHead, edit children: Children<Node>) -> Node {
  match take head {
    :text(text) => :text(text)
    :tag(tag) => :element(tag, children.rest())
  }
}

pub type Rule = modern_tags | drop_empty | merge_nested

// The tags are renamed first, so that a <b> inside a <strong> is seen to be a repeat.
pub const tidy: Strategy<Rule> =
  :sequence([:top_down(:rule(:modern_tags)), :innermost(:rules([:drop_empty, :merge_nested]))])

pub fn apply(rule: Rule, node: Node) -> Node? {
  :element(tag, children) = node else return none
  match rule {
    :modern_tags if tag == "b" => :element("strong", children)
    :drop_empty if children.any(is_empty) => :element(tag, children.filter(n => not is_empty(n)))
    :merge_nested if children is [:element(inner, _)] and inner == tag => children[0]
    else => none
  }
}

fn is_empty(node: Node) -> Bool { node is :element(_, []) }

// Turns each run of spaces in a text into one space.
pub fn squeeze(node: Node) -> Node? {
  :text(text) = node else return none
  if not text.contains("  ") { return none }

  var squeezed = ""
  for letter in text.chars {
    if letter != ' ' or not squeezed.ends_with(" ") { squeezed.push_char(letter) }
  }

  :text(squeezed)
}

// A run that only closes children has nothing to keep in its scope.
pub data NoScope {}

pub fn close_preformatted(_scope: NoScope, parent: NodeHead, _left: [Node]) -> Place<NoScope> {
  if parent == :tag("pre") { :closed } else { :open(NoScope {}) }
}

// Writes an outline such as p[em["Hello"]]. This is for small trees, since it's quadratic in depth.
// `show` in expressions.stet is linear.
pub fn show(take node: Node) -> Text {
  rewrite.fold<Node, NodeHead, Text>(node_shape, node, (head, children) => match head {
    :text(text) => "\"{text}\""
    :tag(tag) => "{tag}[{children.join(" ")}]"
  })
}
