// A scoped run's real calls, given the proofs' tree and tables, for `claim same as` to name.
import rewrite { Budget, ScopedOutcome }
import ../scoped_runs { ScopedPaused }
import ./equality { counting_for }
import ./rule_tables { ScopedTables, apply_scoped, place_of }
import ./scoped_moves { IntScopes }
import ./strategies { IntStrategy }
import ./terms { Term, term_shape }
import ./whole_trees { TermMachine }

pub type ScopedTermOutcome = ScopedOutcome<Term, Int, Int, Int>
pub type ScopedTermPaused = ScopedPaused<Term, Int, Int, Int>

pub fn real_run(
  tables: ScopedTables,
  term: Term,
  strategy: IntStrategy,
  budget: Budget,
  start: Int,
) -> ScopedTermOutcome {
  rewrite.run_scoped(
    term_shape,
    term,
    strategy,
    budget,
    start,
    (scope, head, left) => place_of(tables, scope, head, left),
    (label, subtree, scope) => apply_scoped(tables, label, subtree, scope),
    counting_for(tables.is_changes_only),
  )
}

pub fn real_normalize(
  tables: ScopedTables,
  term: Term,
  labels: [Int],
  budget: Budget,
  start: Int,
) -> ScopedTermOutcome {
  rewrite.normalize_scoped(
    term_shape,
    term,
    labels,
    budget,
    start,
    (scope, head, left) => place_of(tables, scope, head, left),
    (label, subtree, scope) => apply_scoped(tables, label, subtree, scope),
    counting_for(tables.is_changes_only),
  )
}

pub fn real_resume(
  tables: ScopedTables,
  take paused: ScopedTermPaused,
  budget: Budget,
) -> ScopedTermOutcome {
  paused.resume(
    budget,
    (scope, head, left) => place_of(tables, scope, head, left),
    (label, subtree, scope) => apply_scoped(tables, label, subtree, scope),
  )
}

pub fn real_paused_tree(take paused: ScopedTermPaused) -> Term { paused.tree() }

pub fn real_spend(
  tables: ScopedTables,
  take start: TermMachine,
  take scopes: IntScopes,
  budget: Budget,
) -> ScopedTermOutcome {
  scoped_runs.spend(
    start,
    scopes,
    budget,
    (scope, head, left) => place_of(tables, scope, head, left),
    (label, subtree, scope) => apply_scoped(tables, label, subtree, scope),
  )
}
