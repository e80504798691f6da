// Carries `claim terminates` and `claim never panics` over to the real code.
//
// Elsewhere, `same as` says that an annotated function returns whenever the real one does, which
// would be true of a real one that never did. Here it's claimed the other way round: whenever the
// annotated function returns, so does the real one.
import rewrite { Budget, TooManyNodes }
import ../machines { Machine }
import ../runs
import ../scoped_runs
import ../scopes { Scopes }
import ./borrowed_folds { NodeTable, annotated_fold_borrowed }
import ./compilation { annotated_compile }
import ./equality { counting_for }
import ./folds { CombineTable, annotated_fold }
import ./outcomes { exact_normalize, exact_paused_tree, exact_resume, exact_run, is_pause_of }
import ./rule_tables { RuleTable, ScopedTables, apply, apply_scoped, place_of }
import ./scoped_outcomes { is_scoped_pause_of }
import ./scoped_wrappers { ScopedTermOutcome, ScopedTermPaused }
import ./strategies { IntStrategy }
import ./terms { Term, term_disposal, term_shape }
import ./unfolds { GrowTable, annotated_unfold }
import ./whole_trees { TermMachine }
import ./wrappers { TermOutcome, TermPaused }

pub fn fold_stops(table: CombineTable, term: Term) -> Int {
  claim same as annotated_fold

  folds.real_fold(table, term)
}

pub fn fold_borrowed_stops(table: NodeTable, term: Term) -> Int {
  claim same as annotated_fold_borrowed

  borrowed_folds.real_fold_borrowed(table, term)
}

pub fn unfold_stops(table: GrowTable, root: Int, max_nodes: Int) -> Term fails TooManyNodes {
  claim same as annotated_unfold

  unfolds.real_unfold(table, root, max_nodes)
}

// A run is carried over in two halves: first its machine, and then its compiler.
fn machine_stops(
  table: RuleTable,
  term: Term,
  strategy: IntStrategy,
  budget: Budget,
) -> TermOutcome {
  claim same as exact_run

  machine = Machine.new(
    term_shape,
    term,
    annotated_compile(strategy),
    counting_for(table.is_changes_only),
    term_disposal,
  )
  runs.spend(machine, budget, (label, subtree) => apply(table.answers, label, subtree))
}

pub fn run_stops(
  table: RuleTable,
  term: Term,
  strategy: IntStrategy,
  budget: Budget,
) -> TermOutcome {
  claim same as machine_stops

  rewrite.run(
    term_shape,
    term,
    strategy,
    budget,
    (label, subtree) => apply(table.answers, label, subtree),
    counting_for(table.is_changes_only),
  )
}

pub fn normalize_stops(table: RuleTable, term: Term, labels: [Int], budget: Budget) -> TermOutcome {
  claim same as exact_normalize

  rewrite.normalize(
    term_shape,
    term,
    labels,
    budget,
    (label, subtree) => apply(table.answers, label, subtree),
    counting_for(table.is_changes_only),
  )
}

pub fn resume_stops(
  table: RuleTable,
  take paused: TermPaused,
  budget: Budget,
  origin: Term,
  strategy: IntStrategy,
) -> TermOutcome {
  proved require is_pause_of(:plain(table), origin, strategy, paused)
  claim same as exact_resume

  paused.resume(budget, (label, subtree) => apply(table.answers, label, subtree))
}

pub fn paused_tree_stops(
  take paused: TermPaused,
  table: RuleTable,
  origin: Term,
  strategy: IntStrategy,
) -> Term {
  proved require is_pause_of(:plain(table), origin, strategy, paused)
  claim same as exact_paused_tree

  paused.tree()
}

fn scoped_machine_stops(
  tables: ScopedTables,
  term: Term,
  strategy: IntStrategy,
  budget: Budget,
  start: Int,
) -> ScopedTermOutcome {
  claim same as scoped_outcomes.exact_run

  scoped_runs.spend(
    Machine.new(
      term_shape,
      term,
      annotated_compile(strategy),
      counting_for(tables.is_changes_only),
      term_disposal,
    ),
    Scopes { root: start },
    budget,
    (scope, head, left) => place_of(tables, scope, head, left),
    (label, subtree, scope) => apply_scoped(tables, label, subtree, scope),
  )
}

pub fn scoped_run_stops(
  tables: ScopedTables,
  term: Term,
  strategy: IntStrategy,
  budget: Budget,
  start: Int,
) -> ScopedTermOutcome {
  claim same as scoped_machine_stops

  rewrite.run_scoped(
    term_shape,
    term,
    strategy,
    budget,
    start,
    (scope, head, left) => place_of(tables, scope, head, left),
    (label, subtree, scope) => apply_scoped(tables, label, subtree, scope),
    counting_for(tables.is_changes_only),
  )
}

pub fn scoped_normalize_stops(
  tables: ScopedTables,
  term: Term,
  labels: [Int],
  budget: Budget,
  start: Int,
) -> ScopedTermOutcome {
  claim same as scoped_outcomes.exact_normalize

  rewrite.normalize_scoped(
    term_shape,
    term,
    labels,
    budget,
    start,
    (scope, head, left) => place_of(tables, scope, head, left),
    (label, subtree, scope) => apply_scoped(tables, label, subtree, scope),
    counting_for(tables.is_changes_only),
  )
}

pub fn scoped_resume_stops(
  tables: ScopedTables,
  take paused: ScopedTermPaused,
  budget: Budget,
  start: Int,
  origin: Term,
  strategy: IntStrategy,
) -> ScopedTermOutcome {
  proved require is_scoped_pause_of(tables, start, origin, strategy, paused)
  claim same as scoped_outcomes.exact_resume

  paused.resume(
    budget,
    (scope, head, left) => place_of(tables, scope, head, left),
    (label, subtree, scope) => apply_scoped(tables, label, subtree, scope),
  )
}

pub fn scoped_paused_tree_stops(
  take paused: ScopedTermPaused,
  tables: ScopedTables,
  start: Int,
  origin: Term,
  strategy: IntStrategy,
) -> Term {
  proved require is_scoped_pause_of(tables, start, origin, strategy, paused)
  claim same as scoped_outcomes.exact_paused_tree

  paused.tree()
}

// A run's claims excuse every panic in `Machine.rewrite`. This shows that it has only the one.
pub fn step_never_panics(edit machine: TermMachine, take replacement: Term) {
  proved require machine.steps < Int.max_value()
  claim never panics

  machine.rewrite(replacement)
}
