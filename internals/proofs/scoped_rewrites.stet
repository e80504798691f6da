// Proves that a scoped run keeps to its budget, and that each of its rewrites is in an open place,
// in the scope that a walk down from the root of the tree gave at the time.
import rewrite { Budget }
import ../machines { Machine }
import ../programs
import ../runs { Paused }
import ../scoped_runs { ScopedPaused }
import ../scopes { Scopes }
import ./compilation { annotated_compile }
import ./equality { counting_for }
import ./moves { TermProgress, is_runnable }
import ./rewrites {
  is_legitimate, is_on_the_way, keeps_to, legitimate_step, reached_at_once, some_rule_gives,
}
import ./rule_tables { ScopedTables }
import ./scoped_moves { IntScopes, exact_advance, follows, is_scoped_progress }
import ./scoped_outcomes { has_scopes, unscoped }
import ./scoped_wrappers { ScopedTermOutcome, ScopedTermPaused }
import ./settings { Setting, setting_at }
import ./strategies { IntStrategy }
import ./terms { Term, term_disposal, term_shape }
import ./whole_trees { TermMachine, machine_tree }

spec fn is_legitimate_in(
  tables: ScopedTables,
  start: Int,
  strategy: IntStrategy,
  origin: Term,
  outcome: ScopedTermOutcome,
) -> Bool {
  is_legitimate(:scoped(tables, start), strategy, origin, unscoped(outcome))
    and if outcome is :exhausted(paused) {
      is_runnable(paused.run.machine) and has_scopes(tables, start, paused)
    }
}

pub fn legitimate_run(
  tables: ScopedTables,
  term: Term,
  strategy: IntStrategy,
  budget: Budget,
  start: Int,
) -> ScopedTermOutcome {
  claim same as scoped_wrappers.real_run
  claim is_legitimate_in(tables, start, strategy, term, result)
  claim keeps_to(unscoped(result), budget)

  proof reached_at_once(:scoped(tables, start), strategy, term)
  machine = Machine.new(
    term_shape,
    term,
    annotated_compile(strategy),
    counting_for(tables.is_changes_only),
    term_disposal,
  )
  legitimate_spend(tables, machine, Scopes { root: start }, budget, term, strategy)
}

pub fn legitimate_normalize(
  tables: ScopedTables,
  term: Term,
  labels: [Int],
  budget: Budget,
  start: Int,
) -> ScopedTermOutcome {
  claim same as scoped_wrappers.real_normalize
  claim is_legitimate_in(tables, start, :innermost(:rules(labels)), term, result)
  claim keeps_to(unscoped(result), budget)

  strategy = IntStrategy.innermost(:rules(labels))
  proof reached_at_once(:scoped(tables, start), strategy, term)
  machine = Machine.new(
    term_shape,
    term,
    programs.normalizer(labels),
    counting_for(tables.is_changes_only),
    term_disposal,
  )
  legitimate_spend(tables, machine, Scopes { root: start }, budget, term, strategy)
}

pub fn legitimate_resume(
  tables: ScopedTables,
  take paused: ScopedTermPaused,
  budget: Budget,
  start: Int,
  origin: Term,
  strategy: IntStrategy,
) -> ScopedTermOutcome {
  proved require is_legitimate_in(tables, start, strategy, origin, :exhausted(paused))
  claim same as scoped_wrappers.real_resume
  claim is_legitimate_in(tables, start, strategy, origin, result)
  claim keeps_to(unscoped(result), paused.run.machine.steps + budget)

  if budget == 0 { return :exhausted(paused) }

  var machine = take paused.run.machine
  legitimate_step(
    :scoped(tables, start),
    strategy,
    origin,
    edit machine,
    take paused.run.replacement,
  )
  legitimate_spend(tables, machine, take paused.scopes, budget - 1, origin, strategy)
}

fn legitimate_spend(
  tables: ScopedTables,
  take start: TermMachine,
  take scopes: IntScopes,
  budget: Budget,
  origin: Term,
  strategy: IntStrategy,
) -> ScopedTermOutcome {
  proved require is_on_the_way(:scoped(tables, scopes.root), strategy, origin, start)
  proved require is_runnable(start), follows(tables, scopes, start)
  claim same as scoped_wrappers.real_spend
  claim is_legitimate_in(tables, (old scopes).root, strategy, origin, result)
  claim keeps_to(unscoped(result), start.steps + budget)

  spec limit = start.steps + budget
  root = Setting.scoped(tables, scopes.root)
  var machine = start, left = budget
  loop {
    // The whole tree is always one that legitimate rewrites have reached, with its own scopes.
    invariant is_on_the_way(root, strategy, origin, machine) and follows(tables, scopes, machine)
    invariant left >= 0 and machine.steps + left == limit

    spec before = machine
    progress = exact_advance(tables, edit scopes, machine)
    proof stays_on_the_way(root, strategy, origin, before, progress)
    match take progress {
      :moved(moved) => machine = moved
      :found(ready, replacement) => {
        machine = ready
        if left == 0 {
          return :exhausted(ScopedPaused { run: Paused { machine, replacement }, scopes })
        }

        legitimate_step(root, strategy, origin, edit machine, replacement)
        left -= 1
      }
      :finished(tree, steps) => return :finished(tree, steps)
    }
  }
}

proof fn stays_on_the_way(
  root: Setting,
  strategy: IntStrategy,
  origin: Term,
  machine: TermMachine,
  progress: TermProgress,
) {
  require is_runnable(machine), is_on_the_way(root, strategy, origin, machine)
  require is_scoped_progress(root, machine, progress)
  claim if progress is :moved(next) | :found(next, _) {
    is_runnable(next)
      and next.steps == machine.steps
      and is_on_the_way(root, strategy, origin, next)
  }

  claim if progress is :found(next, replacement) {
    some_rule_gives(setting_at(root, next.frames), strategy, next.focus, replacement)
  }

  claim if progress is :finished(tree, steps) {
    tree == machine_tree(machine) and steps == machine.steps
  }
}
