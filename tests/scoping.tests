// Scope functions and scoped rules that are data, so that tests can generate them.
import rewrite { Budget, Place, ScopedOutcome, Strategy }
import ./rules { Ending, Rule }
import ./terms { Symbol, Term, parse, term_shape }

// A scope is a symbol too. A child has its parent's, until one of these says otherwise.
pub type Clause =
  | close_under(Symbol)  // Closes each child of a parent that has this symbol.
  | close_after(Symbol)  // Closes a child if the one before it has this symbol.
  | take_head(Symbol)    // In this scope, a child's is its parent's symbol.
  | take_left(Symbol)    // In this scope, a child's is the symbol of the child before it.

pub type Clauses = List<Clause> where it.size <= 4

pub fn place_by(clauses: [Clause], scope: Symbol, head: Symbol, left: [Term]) -> Place<Symbol> {
  previous = left.last()?.symbol
  for clause in clauses {
    match clause {
      :close_under(symbol) if head == symbol => return :closed
      :close_after(symbol) if previous == symbol => return :closed
      :take_head(symbol) if scope == symbol => return :open(head)
      :take_left(symbol) if scope == symbol => return :open(previous else scope)
      else => {}
    }
  }

  :open(scope)
}

pub type ScopedRule =
  | anywhere(Rule)
  | outside(Symbol, Rule)  // Declines in this scope.
  | to_scope               // Gives a node its scope's symbol, unless it has that already.

pub type ScopedRules = List<ScopedRule> where it.size <= 6

pub fn apply_scoped(label: ScopedRule, term: Term, scope: Symbol) -> Term? {
  match label {
    :anywhere(rule) => rules.apply(rule, term)
    :outside(symbol, rule) if scope != symbol => rules.apply(rule, term)
    :to_scope if term.symbol != scope => Term { ..term, symbol: scope }
    else => none
  }
}

pub fn scoped_ending<Label: Owned + Copy, Scope: Owned>(
  take outcome: ScopedOutcome<Term, Symbol, Label, Scope>,
) -> Ending {
  match take outcome {
    :finished(tree, steps) => Ending { is_finished: true, tree, steps }
    :exhausted(paused) => Ending { is_finished: false, steps: paused.steps(), tree: paused.tree() }
  }
}

// Sums up a run whose starting scope is a.
pub fn scoped_summary(
  term: Str,
  strategy: Strategy<ScopedRule>,
  clauses: [Clause],
  budget: Budget = 100,
) -> Text {
  outcome = rewrite.run_scoped(
    term_shape,
    parse(term),
    strategy,
    budget,
    Symbol.a,
    (scope, head, left) => place_by(clauses, scope, head, left),
    apply_scoped,
  )
  scoped_ending(outcome).summary()
}
