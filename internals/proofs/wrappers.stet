// A plain run's real calls, given the proofs' tree and tables, for `claim same as` to name.
import rewrite { Budget, Outcome }
import ../runs { Paused }
import ./equality { counting_for }
import ./rule_tables { RuleTable, apply }
import ./strategies { IntStrategy }
import ./terms { Term, term_shape }
import ./whole_trees { TermMachine }

pub type TermOutcome = Outcome<Term, Int, Int>
pub type TermPaused = Paused<Term, Int, Int>

pub fn real_run(
  table: RuleTable,
  term: Term,
  strategy: IntStrategy,
  budget: Budget,
) -> TermOutcome {
  rewrite.run(
    term_shape,
    term,
    strategy,
    budget,
    (label, subtree) => apply(table.answers, label, subtree),
    counting_for(table.is_changes_only),
  )
}

pub fn real_normalize(table: RuleTable, term: Term, labels: [Int], budget: Budget) -> TermOutcome {
  rewrite.normalize(
    term_shape,
    term,
    labels,
    budget,
    (label, subtree) => apply(table.answers, label, subtree),
    counting_for(table.is_changes_only),
  )
}

pub fn real_resume(table: RuleTable, take paused: TermPaused, budget: Budget) -> TermOutcome {
  paused.resume(budget, (label, subtree) => apply(table.answers, label, subtree))
}

pub fn real_paused_tree(take paused: TermPaused) -> Term { paused.tree() }

pub fn real_spend(table: RuleTable, take start: TermMachine, budget: Budget) -> TermOutcome {
  runs.spend(start, budget, (label, subtree) => apply(table.answers, label, subtree))
}
