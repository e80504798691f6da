// Rules that are data, so that tests can generate them. They grow, shrink, loop and disagree.
import rewrite { Budget, Outcome, Strategy }
import ./terms { Symbol, Term, parse, show, term_shape }

// Each rule applies only to a node that has its first symbol.
pub type Rule =
  | rename(Symbol, Symbol)
  | unwrap(Symbol)        // Replaces the node with its first child.
  | wrap(Symbol, Symbol)  // Puts the node under a new parent.
  | drop_last(Symbol)
  | absorb(Symbol, Symbol)  // Takes the second symbol, if a child has it.

pub type Rules = List<Rule> where it.size <= 12

pub fn apply(rule: Rule, term: Term) -> Term? {
  Term { symbol, children } = term
  match rule {
    :rename(from, to) if symbol == from => Term { symbol: to, children }
    :unwrap(from) if symbol == from => children.first()
    :wrap(from, parent) if symbol == from => Term { symbol: parent, children: [term] }
    :drop_last(from) if symbol == from and not children.is_empty() => {
      Term { symbol, children: children[..children.size - 1] }
    }
    :absorb(from, to) if symbol == from and children.any(child => child.symbol == to) => {
      Term { symbol: to, children }
    }
    else => none
  }
}

pub type SmallBudget = Int where 0 <= it <= 30

// All that a caller can see of how a run ended.
pub data Ending { is_finished: Bool, tree: Term, steps: Int }

pub fn ending_of(take outcome: Outcome<Term, Symbol, Rule>) -> Ending {
  match take outcome {
    :finished(tree, steps) => Ending { is_finished: true, tree, steps }
    :exhausted(paused) => Ending { is_finished: false, steps: paused.steps(), tree: paused.tree() }
  }
}

pub fn Ending.summary(self) -> Text {
  "{if @is_finished { "finished" } else { "exhausted" }} at {show(@tree)} after {@steps}"
}

pub fn summary(term: Str, strategy: Strategy<Rule>, budget: Budget = 100) -> Text {
  ending_of(rewrite.run(term_shape, parse(term), strategy, budget, apply)).summary()
}
