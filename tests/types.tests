// Each call is tried on types that can do as little as it allows. If one asks more of a type than
// it needs, such as that it can be copied or holds no borrow, these stop compiling.
import rewrite { Children, Place, Shape }
import ./terms { Symbol, Term, child_terms, show, term_shape }

// A tree that borrows from another, as a parser's often does from its source.
data View { source: read Term, children: List<View> }

fn child_views(view: View) -> List<read View> {
  var children = List<read View>()
  for child in view.children { children.push(child) }
  children
}

test "a borrowed fold can build a tree that borrows, and fold one" (term: Term) {
  view = rewrite.fold_borrowed<Term, View>(term, child_terms, (source, children) => {
    View { source, children }
  })

  owned = rewrite.fold_borrowed<View, Term>(view, child_views, (node, children) => {
    Term { symbol: node.source.symbol, children }
  })

  expect owned == term
}

test "a fold's answers and an unfold's seeds can be borrows" (term: Term) {
  grown = rewrite.unfold<Term, Symbol, read Term>(term_shape, term, Int.max_value(), seed => {
    (seed.symbol, child_terms(seed))
  })

  expect grown == term

  text = show(term)
  root = rewrite.fold<Term, Symbol, Str>(term_shape, grown, (symbol, _) => {
    at = text.find_bytes(symbol.name) else panic("every symbol is shown")
    text[at..=at]
  })

  expect root == term.symbol.name
}

// Neither of these can be copied, compared or printed.
unique type Token { symbol: Symbol }
type TokenTree { token: Token, children: List<TokenTree> }

const token_shape = Shape<TokenTree, Token> { split, rebuild }

fn split(take tree: TokenTree) -> (Token, List<TokenTree>) { (take tree.token, take tree.children) }

fn rebuild(take token: Token, edit children: Children<TokenTree>) -> TokenTree {
  TokenTree { token, children: children.rest() }
}

fn to_tokens(term: Term) -> TokenTree {
  rewrite.unfold(token_shape, term, Int.max_value(), seed => {
    (Token { symbol: seed.symbol }, seed.children)
  })
}

fn from_tokens(take tree: TokenTree) -> Term {
  rewrite.fold<TokenTree, Token, Term>(token_shape, tree, (token, children) => {
    Term { symbol: token.symbol, children }
  })
}

// Replaces a leaf that has this symbol with a d.
fn replace_leaf(symbol: Symbol, tree: TokenTree) -> TokenTree? {
  if tree.token.symbol != symbol or not tree.children.is_empty() { return none }
  TokenTree { token: Token { symbol: :d }, children: [] }
}

test "a tree that can't be copied is grown, rewritten, paused, resumed and folded" {
  tree = to_tokens(terms.parse("a(bc(b)b)"))
  first = rewrite.run(token_shape, tree, :top_down(:rule(Symbol.b)), 1, replace_leaf)
  :exhausted(paused) = take first else panic("one step isn't enough")
  :exhausted(again) = take paused.resume(1, replace_leaf) else panic("nor are two")
  last = rewrite.normalize(token_shape, again.tree(), [Symbol.b], 1, replace_leaf)
  :finished(rewritten, _) = take last else panic("one leaf was left")
  expect show(from_tokens(rewritten)) == "a(dc(d)d)"
}

// This could read no left sibling, and keep no scope, if either had to be copied.
fn token_on_the_left(scope: Token, _head: Token, left: [TokenTree]) -> Place<Token> {
  :open(Token { symbol: left.last()?.token.symbol else scope.symbol })
}

fn replace_leaf_in(symbol: Symbol, tree: TokenTree, scope: Token) -> TokenTree? {
  if scope.symbol == :a { replace_leaf(symbol, tree) } else { none }
}

test "a scoped run is paused and resumed with a tree and a scope that can't be copied" {
  first = rewrite.run_scoped(
    token_shape,
    to_tokens(terms.parse("c(bbabab)")),
    :top_down(:rule(Symbol.b)),
    0,
    Token { symbol: :a },
    token_on_the_left,
    replace_leaf_in,
  )
  :exhausted(paused) = take first else panic("the first leaf needs a step")
  :exhausted(again) =
    take paused.resume(2, token_on_the_left, replace_leaf_in) else panic("two steps aren't enough")
  last = rewrite.normalize_scoped(
    token_shape,
    again.tree(),
    [Symbol.b],
    1,
    Token { symbol: :a },
    token_on_the_left,
    replace_leaf_in,
  )
  :finished(rewritten, _) = take last else panic("one leaf was left")
  expect show(from_tokens(rewritten)) == "c(dbadad)"
}

test "a scope that's none doesn't close its child" {
  start: Symbol? = Symbol.c
  outcome = rewrite.run_scoped(
    term_shape,
    terms.parse("a(a)"),
    :top_down(:rule(Symbol.b)),
    9,
    start,
    (_, _, _) => :open(none),
    (symbol, term, scope) => Term { ..term, symbol: scope else symbol },
  )
  expect outcome is :finished(tree, 2) and show(tree) == "c(b)"
}

// Its own `==` would call every two of these equal, and it can't be printed or hashed.
type Reading { value: F64, parts: List<Reading> }

Reading is Equal {
  fn equals(self, _other: Self) -> Bool { true }
}

const reading_shape = Shape<Reading, F64> { split: split_reading, rebuild: rebuild_reading }

fn split_reading(take reading: Reading) -> (F64, List<Reading>) {
  (reading.value, take reading.parts)
}

fn rebuild_reading(take value: F64, edit children: Children<Reading>) -> Reading {
  Reading { value, parts: children.rest() }
}

fn steps_to_replace(before: F64, after: F64) -> Int {
  outcome = rewrite.run(
    reading_shape,
    Reading { value: before, parts: [] },
    :rule(after),
    1,
    (value, _) => Reading { value, parts: [] },
    rewrite.changes_only(),
  )
  if outcome is :finished(_, steps) { steps } else { panic("one step is enough") }
}

test "a change is judged by the heads' ==, and not the tree's" {
  expect steps_to_replace(1.0, 2.0) == 1 and steps_to_replace(1.0, 1.0) == 0
  expect steps_to_replace(-0.0, 0.0) == 0 and steps_to_replace(0.0 / 0.0, 0.0 / 0.0) == 1
}

test "counting only changes asks nothing of a scope" {
  outcome = rewrite.normalize_scoped(
    term_shape,
    terms.parse("a(b)"),
    [Symbol.b],
    9,
    Token { symbol: :a },
    (_, _, _) => :open(Token { symbol: :c }),
    (_, term, scope) => Term { ..term, symbol: scope.symbol },
    rewrite.changes_only(),
  )
  expect outcome is :finished(tree, 1) and show(tree) == "a(c)"
}
