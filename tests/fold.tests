import rewrite
import ./terms { Symbol, Term, chain, child_terms, great_depth, parse, show, term_shape }

data Refused { symbol: Symbol }

fn written(symbol: Symbol, children: [Text]) -> Text {
  if children.is_empty() { "{symbol.name}" } else { "{symbol.name}({children.join("")})" }
}

fn children_first(term: Term) -> List<Symbol> {
  term.children.flat_map(children_first) + [term.symbol]
}

test "a fold gives the answer of ordinary recursion, by the same calls" (term: Term) {
  var calls = List<Symbol>()
  answer = rewrite.fold(term_shape, term, (symbol: Symbol, children: List<Text>) => {
    calls.push(symbol)
    written(symbol, children)
  })

  expect answer == show(term) and calls == children_first(term)
}

test "a borrowed fold gives the answer of ordinary recursion, by the same calls" (term: Term) {
  var calls = List<Symbol>()
  answer = rewrite.fold_borrowed(term, child_terms, (node: Term, children: List<Text>) => {
    calls.push(node.symbol)
    written(node.symbol, children)
  })

  expect answer == show(term) and calls == children_first(term)
}

test "a borrowed fold's answer can be a part of the tree" {
  term = parse("a(b(c)d)")
  leftmost = rewrite.fold_borrowed<Term, read Term>(term, child_terms, (node, leaves) => {
    if leaves.is_empty() { node } else { leaves[0] }
  })

  expect show(leftmost) == "c"
}

test "a fold stops at the first failure" {
  var calls = ""
  expect rewrite.fold(term_shape, parse("a(bc(d)b)"), (symbol, _) => {
    calls.add(symbol.name)
    if symbol == :c { fail Refused { symbol } }
    0
  }) fails Refused { symbol: :c }

  expect calls == "bdc"
}

test "a very deep tree is folded" {
  term = chain(:a, great_depth, :b)
  borrowed = rewrite.fold_borrowed<Term, Int>(term, child_terms, (_, sizes) => 1 + sizes.sum())
  expect borrowed == great_depth + 1
  expect rewrite.fold<Term, Symbol, Int>(term_shape, term, (_, sizes) => 1 + sizes.sum())
    == borrowed
}

test "joining a split node gives that node" (term: Term) {
  (symbol, children) = term_shape.split(term)
  expect term_shape.join(symbol, children) == term
}
