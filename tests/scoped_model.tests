// A plain, recursive interpreter for scoped runs. It keeps no scopes: whenever it needs one, it
// walks down from the root of the tree as it stands.
import rewrite { Place, Strategy }
import ./rules { Ending }
import ./scoping { Clause, ScopedRule, apply_scoped, place_by }
import ./terms { Symbol, Term }

// A call of the scope function or of a rule, with its arguments.
pub type Call = place_of(Symbol, Symbol, List<Term>) | apply(ScopedRule, Term, Symbol)

// Two closures can't edit one list, so a port keeps the order of their calls.
pub port Calls {
  record(take call: Call)
}

pub type CallList { pub readonly made: List<Call> = [] }

pub fn CallList.new() -> CallList { CallList {} }

pub CallList is Calls {
  fn record(edit self, take call: Call) { @made.push(call) }
}

pub fn recorded_place(
  clauses: [Clause],
  scope: Symbol,
  head: Symbol,
  left: [Term],
) -> Place<Symbol> {
  Calls.record(:place_of(scope, head, left))
  place_by(clauses, scope, head, left)
}

pub fn recorded_apply(label: ScopedRule, term: Term, scope: Symbol) -> Term? {
  Calls.record(:apply(label, term, scope))
  apply_scoped(label, term, scope)
}

pub type ScopedModel {
  root: Term,
  start: Symbol,
  clauses: List<Clause>,
  budget: Int,
  is_changes_only: Bool,
  steps: Int = 0,
  is_exhausted: Bool = false,
  pub readonly calls: List<Call> = [],
}

pub fn ScopedModel.new(
  root: Term,
  start: Symbol,
  clauses: [Clause],
  budget: Int,
  is_changes_only: Bool = false,
) -> ScopedModel {
  ScopedModel { root, start, clauses, budget, is_changes_only }
}

pub fn ScopedModel.ending(edit self, strategy: Strategy<ScopedRule>) -> Ending {
  _ = @run([], strategy)
  Ending { is_finished: not @is_exhausted, tree: @root, steps: @steps }
}

// A path lists which child to take at each level. This returns whether it rewrote anything.
fn ScopedModel.run(edit self, path: [Int], strategy: Strategy<ScopedRule>) -> Bool {
  before = @steps
  match strategy {
    :rule(label) => _ = @ask(path, label)
    :rules(labels) => for label in labels {
      if @ask(path, label) { break }
    }
    :sequence(parts) => for part in parts { _ = @run(path, part) }
    :choice(parts) => for part in parts {
      if @run(path, part) { break }
    }
    :repeat(body) => while @run(path, body) {}
    :top_down(body) => {
      _ = @run(path, body)
      @run_on_children(path, strategy)
    }
    :bottom_up(body) => {
      @run_on_children(path, strategy)
      _ = @run(path, body)
    }
    :innermost(body) => loop {
      @run_on_children(path, strategy)
      if not @run(path, body) { break }
    }
  }

  @steps > before
}

fn ScopedModel.run_on_children(edit self, path: [Int], strategy: Strategy<ScopedRule>) {
  count = subtree_at(@root, path).children.size
  for at in 0..count {
    if @is_exhausted { return }

    parent = subtree_at(@root, path)
    scope = @scope_at(path)
    @calls.push(:place_of(scope, parent.symbol, parent.children[..at]))
    place = place_by(@clauses, scope, parent.symbol, parent.children[..at])
    if place is :open(_) { _ = @run(path + [at], strategy) }
  }
}

fn ScopedModel.ask(edit self, path: [Int], label: ScopedRule) -> Bool {
  if @is_exhausted { return false }

  term = subtree_at(@root, path)
  scope = @scope_at(path)
  @calls.push(:apply(label, term, scope))
  replacement = apply_scoped(label, term, scope) else return false
  if @is_changes_only and replacement == term { return false }
  if @steps == @budget {
    @is_exhausted = true
  } else {
    replace_at(edit @root, path, replacement)
    @steps += 1
  }

  true
}

fn ScopedModel.scope_at(self, path: [Int]) -> Symbol {
  var scope = @start
  for depth, at in path {
    parent = subtree_at(@root, path[..depth])
    place = place_by(@clauses, scope, parent.symbol, parent.children[..at])
    :open(inner) = place else panic("the model is inside a closed child")
    scope = inner
  }

  scope
}

fn subtree_at(term: Term, path: [Int]) -> read Term {
  from term

  if path.is_empty() { term } else { subtree_at(term.children[path[0]], path[1..]) }
}

fn replace_at(edit term: Term, path: [Int], take replacement: Term) {
  if path.is_empty() {
    term = replacement
  } else {
    replace_at(edit term.children[path[0]], path[1..], replacement)
  }
}
