// Proves that a scoped run ends exactly as its strategy means it to, however often it's paused.
import rewrite { Budget }
import ../machines { Machine }
import ../programs { finish }
import ../runs { Paused }
import ../scoped_runs { ScopedPaused }
import ../scopes { Scopes }
import ./compilation { annotated_compile }
import ./destinations { keeps_destination, progress_keeps_destination }
import ./meanings { Context }
import ./moves { TermProgress, is_runnable }
import ./outcomes {
  Total, ending_of, is_on_course, is_outcome_of, is_pause_of, meaning, new_machine, pause_ending,
}
import ./rule_tables { ScopedTables }
import ./scoped_moves { IntScopes, exact_advance, follows, is_scoped_progress }
import ./scoped_wrappers { ScopedTermOutcome, ScopedTermPaused }
import ./settings { Setting, setting_at }
import ./strategies { IntStrategy }
import ./terms { Term, add_to_count }
import ./whole_trees { TermMachine, is_well_formed, machine_tree }
import ./work { a_move_is_work_done, work_left }
import ./wrappers { TermOutcome }

// The same outcome without its scopes, so that claims can use the words that plain runs' do.
pub spec fn unscoped(outcome: ScopedTermOutcome) -> TermOutcome {
  match outcome {
    :finished(tree, steps) => :finished(tree, steps)
    :exhausted(paused) => :exhausted(paused.run)
  }
}

// Whether a pause has the right scopes for a run that began in `start`.
pub spec fn has_scopes(tables: ScopedTables, start: Int, paused: ScopedTermPaused) -> Bool {
  paused.scopes.root == start and follows(tables, paused.scopes, paused.run.machine)
}

pub spec fn is_scoped_outcome_of(
  tables: ScopedTables,
  start: Int,
  origin: Term,
  strategy: IntStrategy,
  outcome: ScopedTermOutcome,
) -> Bool {
  is_outcome_of(:scoped(tables, start), origin, strategy, unscoped(outcome))
    and if outcome is :exhausted(paused) { has_scopes(tables, start, paused) }
}

pub spec fn is_scoped_pause_of(
  tables: ScopedTables,
  start: Int,
  origin: Term,
  strategy: IntStrategy,
  paused: ScopedTermPaused,
) -> Bool {
  is_pause_of(:scoped(tables, start), origin, strategy, paused.run)
    and has_scopes(tables, start, paused)
}

// The panics that are allowed here and below are those that outcomes.stet allows a plain run.
pub fn exact_run(
  tables: ScopedTables,
  term: Term,
  strategy: IntStrategy,
  budget: Budget,
  start: Int,
) -> ScopedTermOutcome {
  claim same as scoped_wrappers.real_run
  claim terminates
  claim never panics except [Machine.rewrite, add_to_count, "deep values"]
  claim ending_of(unscoped(result)) == meaning(:scoped(tables, start), term, strategy, budget)
  claim is_scoped_outcome_of(tables, start, term, strategy, result)

  machine = new_machine(:scoped(tables, start), term, annotated_compile(strategy), strategy)
  exact_spend(tables, machine, Scopes { root: start }, budget, term, strategy)
}

pub fn exact_normalize(
  tables: ScopedTables,
  term: Term,
  labels: [Int],
  budget: Budget,
  start: Int,
) -> ScopedTermOutcome {
  claim same as scoped_wrappers.real_normalize
  claim terminates
  claim never panics except [Machine.rewrite, "deep values"]
  claim ending_of(unscoped(result))
    == meaning(:scoped(tables, start), term, :innermost(:rules(labels)), budget)
  claim is_scoped_outcome_of(tables, start, term, :innermost(:rules(labels)), result)

  strategy = IntStrategy.innermost(:rules(labels))
  machine = new_machine(:scoped(tables, start), term, programs.normalizer(labels), strategy)
  exact_spend(tables, machine, Scopes { root: start }, budget, term, strategy)
}

// A run that's resumed ends as one run with all of its budgets would, and can be resumed again.
pub fn exact_resume(
  tables: ScopedTables,
  take paused: ScopedTermPaused,
  budget: Budget,
  start: Int,
  origin: Term,
  strategy: IntStrategy,
) -> ScopedTermOutcome {
  proved require is_scoped_pause_of(tables, start, origin, strategy, paused)
  claim same as scoped_wrappers.real_resume
  claim terminates
  claim never panics except [Machine.rewrite, "deep values"]
  claim ending_of(unscoped(result))
    == meaning(:scoped(tables, start), origin, strategy, paused.run.machine.steps + budget)
  claim is_scoped_outcome_of(tables, start, origin, strategy, result)

  proof pause_ending(:scoped(tables, start), origin, strategy, paused.run)
  if budget == 0 { return :exhausted(paused) }

  var machine = take paused.run.machine
  machine.rewrite(take paused.run.replacement)
  exact_spend(tables, machine, take paused.scopes, budget - 1, origin, strategy)
}

// The claims here are about a pause's machine, and these two are what a user sees of it.
pub fn exact_paused_tree(take paused: ScopedTermPaused) -> Term {
  proved require is_well_formed(paused.run.machine)
  claim same as scoped_wrappers.real_paused_tree
  claim terminates
  claim never panics
  claim result == machine_tree(paused.run.machine)

  outcomes.exact_paused_tree(take paused.run)
}

pub proof fn paused_steps_are_the_machines(paused: ScopedTermPaused) {
  claim paused.steps() == paused.run.machine.steps
}

fn exact_spend(
  tables: ScopedTables,
  take start: TermMachine,
  take scopes: IntScopes,
  budget: Budget,
  origin: Term,
  strategy: IntStrategy,
) -> ScopedTermOutcome {
  spec first = (old scopes).root
  spec root = Setting.scoped(tables, first)

  proved require is_on_course(:scoped(tables, scopes.root), origin, strategy, start),
    follows(tables, scopes, start)
  claim same as scoped_wrappers.real_spend
  claim ending_of(unscoped(result)) == meaning(root, origin, strategy, start.steps + budget)
  claim is_scoped_outcome_of(tables, first, origin, strategy, result)

  spec limit = start.steps + budget
  var machine = start, left = budget
  loop {
    invariant is_on_course(root, origin, strategy, machine)

    // The scopes are always those that a walk down from the root would give.
    invariant scopes.root == first and follows(tables, scopes, machine)
    invariant left >= 0 and machine.steps + left == limit
    decreases (left, work_left(machine))

    spec before = machine
    progress = exact_advance(tables, edit scopes, machine)
    proof stays_on_course(root, before, progress)
    match take progress {
      :moved(moved) => machine = moved
      :found(ready, replacement) => {
        machine = ready
        if left == 0 {
          paused = Paused { machine, replacement }
          proof pause_ending(root, origin, strategy, paused)
          return :exhausted(ScopedPaused { run: paused, scopes })
        }

        machine.rewrite(replacement)
        left -= 1
      }
      :finished(tree, steps) => return :finished(tree, steps)
    }
  }
}

// Passing over a closed child changes no destination, since no op does anything there.
proof fn stays_on_course(root: Setting, machine: TermMachine, progress: TermProgress) {
  require is_runnable(machine), is_scoped_progress(root, machine, progress)
  require setting_at(root, machine.frames) is not :closed or machine.next == finish
  claim every total: Total {
    keeps_destination(Context { setting: root, budget: total.budget }, machine, progress)
  }

  claim if progress is :moved(next) | :found(next, _) {
    is_runnable(next) and next.steps == machine.steps and next.counting == machine.counting
  }

  claim if progress is :moved(next) { work_left(next) < work_left(machine) }
  claim if progress is :finished(_, steps) { steps == machine.steps }

  plain = scoped_moves.before_passing(root, progress)
  prove every total: Total {
    keeps_destination(Context { setting: root, budget: total.budget }, machine, progress)
  } by {
    progress_keeps_destination(Context { setting: root, budget: total.budget }, machine, plain)
  }

  // A plain move lowers the work that's left, and passing over a child only lowers it further.
  if plain is :moved(next) { a_move_is_work_done(machine, next) }
}
