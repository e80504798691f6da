// Makes every kind of call on generated trees whose nodes each own an asset, and fails it at any
// point. It has to answer as it does for a Term, and leave held just the assets that it returns.
// These trees are shallow, so that holds whether or not the call is told that they have cleanups.
import rewrite { Place, Strategy }
import ../test/assets { Asset, Assets, Node, shape }
import ./ledger { Ledger }
import ./rules { Ending, Rule, SmallBudget, ending_of }
import ./scoping { Clauses, ScopedRule, apply_scoped, place_by, scoped_ending }
import ./slices { Slice }
import ./terms { Symbol, Term, term_shape }

with Assets = Ledger {}

fn asset_of(symbol: Symbol) -> Asset { Asset(Int(symbol)) }

fn symbol_of(asset: Asset) -> Symbol {
  if not Assets.held_ids.has(asset.id) { panic("an asset was released while it was in use") }
  Symbol.all[asset.number]
}

fn node_of(term: Term) -> Node {
  Node { asset: asset_of(term.symbol), children: term.children.map(node_of) }
}

fn term_of(node: Node) -> Term {
  Term { symbol: symbol_of(node.asset), children: node.children.map(term_of) }
}

fn size_of(term: Term) -> Int { 1 + term.children.sum(size_of) }

// Reads a tree that a call returned, whose assets have to be the only ones that are still held.
fn only_survivor(take node: Node) -> Term {
  term = term_of(node)
  if Assets.held_count() != size_of(term) { panic("an asset was never released") }
  term
}

data Refused {}

// How many calls of the user's functions succeed, if not all.
type Calls = Int where 0 <= it <= 40

fn use_call(edit calls: Int?) {
  left = calls else return
  if left == 0 { fail Refused {} }
  calls = left - 1
}

test "a fold releases each asset once" (term: Term, calls: Calls?, has_cleanups: Bool) {
  var left = calls
  folded: Term? = rewrite.fold<Node, Asset, Term>(shape, node_of(term), (asset, children) => {
    use_call(edit left)
    Term { symbol: symbol_of(asset), children }
  }, has_cleanups) catch Refused(_) {
    none
  }

  is_refused = calls is some(allowed) and allowed < size_of(term)
  expect folded == if is_refused { none } else { term }
  expect Assets.held_count() == 0
}

test "an unfold releases each asset once" (
  term: Term,
  calls: Calls?,
  max_nodes: SmallBudget,
  has_cleanups: Bool,
) {
  var left = calls
  grown: Term? = only_survivor(
    rewrite.unfold(shape, term, max_nodes, seed => {
      use_call(edit left)
      (asset_of(seed.symbol), seed.children)
    }, has_cleanups)
  ) catch _ {
    none
  }

  is_refused = calls is some(allowed) and allowed < size_of(term)
  expect grown == if is_refused or max_nodes < size_of(term) { none } else { term }
  expect Assets.held_count() == 0
}

fn apply(edit calls: Int?, rule: Rule, node: Node) -> Node? {
  use_call(edit calls)
  node_of(try rules.apply(rule, term_of(node)))
}

fn run(
  term: Term,
  strategy: Strategy<Rule>,
  first: Slice,
  second: Slice,
  calls: Calls?,
  has_cleanups: Bool,
) -> Ending {
  var left = calls
  var outcome = rewrite.run(
    shape,
    node_of(term),
    strategy,
    first,
    (rule, node) => apply(edit left, rule, node),
    has_cleanups: has_cleanups,
  )
  outcome = match take outcome {
    :finished(node, steps) => :finished(node, steps)
    :exhausted(paused) => paused.resume(second, (rule, node) => apply(edit left, rule, node))
  }

  match take outcome {
    :finished(node, steps) => Ending { is_finished: true, tree: only_survivor(node), steps }
    :exhausted(paused) => Ending {
      is_finished: false,
      steps: paused.steps(),
      tree: only_survivor(paused.tree()),
    }
  }
}

test "a run that's resumed releases each asset once" (
  term: Term,
  strategy: Strategy<Rule>,
  first: Slice,
  second: Slice,
  calls: Calls?,
  has_cleanups: Bool,
) {
  var left = calls
  expected: Ending? = ending_of(
    rewrite.run(term_shape, term, strategy, first + second, (rule, subtree) => {
      use_call(edit left)
      rules.apply(rule, subtree)
    })
  ) catch Refused(_) {
    none
  }

  ending: Ending? = run(term, strategy, first, second, calls, has_cleanups) catch Refused(_) {
    none
  }

  expect ending == expected
  expect Assets.held_count() == 0
}

// A scope owns an asset too.
fn place_of(
  edit calls: Int?,
  clauses: Clauses,
  scope: Asset,
  head: Asset,
  left: [Node],
) -> Place<Asset> {
  use_call(edit calls)
  match place_by(clauses, symbol_of(scope), symbol_of(head), left.map(term_of)) {
    :open(symbol) => :open(asset_of(symbol))
    :closed => :closed
  }
}

fn apply_in(edit calls: Int?, rule: ScopedRule, node: Node, scope: Asset) -> Node? {
  use_call(edit calls)
  node_of(try apply_scoped(rule, term_of(node), symbol_of(scope)))
}

data ScopedRun {
  term: Term,
  strategy: Strategy<ScopedRule>,
  clauses: Clauses,
  first: Slice,
  second: Slice,
  place_calls: Calls?,
  rule_calls: Calls?,
  has_cleanups: Bool,
}

fn ScopedRun.on_terms(self) -> Ending {
  var place_calls = @place_calls, rule_calls = @rule_calls
  scoped_ending(
    rewrite.run_scoped(
      term_shape,
      @term,
      @strategy,
      @first + @second,
      Symbol.a,
      (scope, head, left) => {
        use_call(edit place_calls)
        place_by(@clauses, scope, head, left)
      },
      (rule, term, scope) => {
        use_call(edit rule_calls)
        apply_scoped(rule, term, scope)
      },
    )
  )
}

fn ScopedRun.on_assets(self) -> Ending {
  var place_calls = @place_calls, rule_calls = @rule_calls
  var outcome = rewrite.run_scoped(
    shape,
    node_of(@term),
    @strategy,
    @first,
    asset_of(:a),
    (scope, head, left) => place_of(edit place_calls, @clauses, scope, head, left),
    (rule, node, scope) => apply_in(edit rule_calls, rule, node, scope),
    has_cleanups: @has_cleanups,
  )
  outcome = match take outcome {
    :finished(node, steps) => :finished(node, steps)
    :exhausted(paused) => paused.resume(
      @second,
      (scope, head, left) => place_of(edit place_calls, @clauses, scope, head, left),
      (rule, node, scope) => apply_in(edit rule_calls, rule, node, scope),
    )
  }

  match take outcome {
    :finished(node, steps) => Ending { is_finished: true, tree: only_survivor(node), steps }
    :exhausted(paused) => Ending {
      is_finished: false,
      steps: paused.steps(),
      tree: only_survivor(paused.tree()),
    }
  }
}

test "a scoped run that's resumed releases each asset once" (scoped: ScopedRun) {
  expected: Ending? = scoped.on_terms() catch Refused(_) { none }
  ending: Ending? = scoped.on_assets() catch Refused(_) { none }
  expect ending == expected
  expect Assets.held_count() == 0
}
