// Proves that a run ends exactly as its strategy means it to, however often it's paused on the way.
import rewrite { Budget }
import ../machines { Machine }
import ../programs
import ../runs { Paused }
import ./compilation { IntProgram, annotated_compile, is_compiled }
import ./destinations {
  destination, destination_after, exhausted_destination, progress_keeps_destination,
}
import ./equality { counting_for }
import ./meanings { Context, State, interpret }
import ./moves { is_runnable }
import ./op_meanings { ops_follow_strategy }
import ./rewrites
import ./rule_tables { RuleTable }
import ./settings { Setting, counts_as }
import ./strategies { IntStrategy }
import ./terms { Term, add_to_count, term_disposal, term_shape }
import ./whole_trees { TermMachine, is_well_formed, machine_tree }
import ./work { a_move_is_work_done, work_left }
import ./wrappers { TermOutcome, TermPaused }

// How the plain interpreter ends, given this budget all at once.
pub spec fn meaning(setting: Setting, origin: Term, strategy: IntStrategy, budget: Int) -> State {
  interpret(Context { setting, budget }, strategy, State { tree: origin })
}

// All that a user can see of an outcome.
pub spec fn ending_of(outcome: TermOutcome) -> State {
  match outcome {
    :finished(tree, steps) => State { tree, steps }
    :exhausted(paused) => {
      State { tree: machine_tree(paused.machine), steps: paused.machine.steps, is_exhausted: true }
    }
  }
}

// What a run's budgets come to. Unlike an Int, it can be of any size.
pub spec data Total { budget: Int }

// Whether an outcome leads to the interpreter's ending, whatever more budget it's given.
pub spec fn is_outcome_of(
  setting: Setting,
  origin: Term,
  strategy: IntStrategy,
  outcome: TermOutcome,
) -> Bool {
  match outcome {
    :finished(tree, steps) => every total: Total {
      if total.budget >= steps {
        meaning(setting, origin, strategy, total.budget) == State { tree, steps }
      }
    }
    :exhausted(paused) => is_pause_of(setting, origin, strategy, paused)
  }
}

pub spec fn is_pause_of(
  setting: Setting,
  origin: Term,
  strategy: IntStrategy,
  paused: TermPaused,
) -> Bool {
  is_runnable(paused.machine) and counts_as(setting, paused.machine) and every total: Total {
    if total.budget >= paused.machine.steps {
      destination_after(
        Context { setting, budget: total.budget },
        paused.machine,
        paused.replacement,
      ) == meaning(setting, origin, strategy, total.budget)
    }
  }
}

pub spec fn is_on_course(
  setting: Setting,
  origin: Term,
  strategy: IntStrategy,
  machine: TermMachine,
) -> Bool {
  is_runnable(machine) and counts_as(setting, machine) and every total: Total {
    if total.budget >= machine.steps {
      destination(Context { setting, budget: total.budget }, machine)
        == meaning(setting, origin, strategy, total.budget)
    }
  }
}

// The panics that are allowed here and below are a count of steps or of a strategy's parts that
// passes 2^63, and hashing a very deep tree to look it up in the proof's own table.
pub fn exact_run(
  table: RuleTable,
  term: Term,
  strategy: IntStrategy,
  budget: Budget,
) -> TermOutcome {
  claim same as wrappers.real_run
  claim terminates
  claim never panics except [Machine.rewrite, add_to_count, "deep values"]
  claim ending_of(result) == meaning(:plain(table), term, strategy, budget)
  claim is_outcome_of(:plain(table), term, strategy, result)

  exact_spend(
    table,
    new_machine(:plain(table), term, annotated_compile(strategy), strategy),
    budget,
    term,
    strategy,
  )
}

pub fn exact_normalize(table: RuleTable, term: Term, labels: [Int], budget: Budget) -> TermOutcome {
  claim same as wrappers.real_normalize
  claim terminates
  claim never panics except [Machine.rewrite, "deep values"]
  claim ending_of(result) == meaning(:plain(table), term, :innermost(:rules(labels)), budget)
  claim is_outcome_of(:plain(table), term, :innermost(:rules(labels)), result)

  strategy = IntStrategy.innermost(:rules(labels))
  exact_spend(
    table,
    new_machine(:plain(table), term, programs.normalizer(labels), strategy),
    budget,
    term,
    strategy,
  )
}

pub fn exact_resume(
  table: RuleTable,
  take paused: TermPaused,
  budget: Budget,
  origin: Term,
  strategy: IntStrategy,
) -> TermOutcome {
  proved require is_pause_of(:plain(table), origin, strategy, paused)
  claim same as wrappers.real_resume
  claim terminates
  claim never panics except [Machine.rewrite, "deep values"]
  claim ending_of(result) == meaning(:plain(table), origin, strategy, paused.machine.steps + budget)
  claim is_outcome_of(:plain(table), origin, strategy, result)

  proof pause_ending(:plain(table), origin, strategy, paused)
  if budget == 0 { return :exhausted(paused) }

  var machine = take paused.machine
  machine.rewrite(take paused.replacement)
  exact_spend(table, machine, budget - 1, origin, strategy)
}

// The claims here are about a paused run's machine, and these two are what a user sees of it.
pub fn exact_paused_tree(take paused: TermPaused) -> Term {
  proved require is_well_formed(paused.machine)
  claim same as wrappers.real_paused_tree
  claim terminates
  claim never panics
  claim result == machine_tree(paused.machine)

  whole_trees.annotated_into_tree(take paused.machine)
}

pub proof fn paused_steps_are_the_machines(paused: TermPaused) {
  claim paused.steps() == paused.machine.steps
}

// Runs with the first budget, and resumes with each of the later ones for as long as it's needed.
pub fn real_run_in_slices(
  table: RuleTable,
  term: Term,
  strategy: IntStrategy,
  first: Budget,
  later: [Budget],
) -> TermOutcome {
  var outcome = wrappers.real_run(table, term, strategy, first)
  for budget in later {
    if outcome is :exhausted(paused) { outcome = wrappers.real_resume(table, paused, budget) }
  }

  outcome
}

// That ends just as one run with the whole budget does.
pub fn exact_run_in_slices(
  table: RuleTable,
  term: Term,
  strategy: IntStrategy,
  first: Budget,
  later: [Budget],
) -> TermOutcome {
  claim same as real_run_in_slices
  claim ending_of(result) == meaning(:plain(table), term, strategy, first + later.sum())

  var outcome = exact_run(table, term, strategy, first)
  for at, budget in later {
    spec spent = first + later[..at].sum()

    invariant is_outcome_of(:plain(table), term, strategy, outcome)

    // After each slice, the run is where one run with the budgets so far would be.
    invariant ending_of(outcome) == meaning(:plain(table), term, strategy, spent)
    invariant rewrites.keeps_to(outcome, spent)

    if outcome is :exhausted(paused) {
      outcome = exact_resume(table, paused, budget, term, strategy)
    }
  }

  outcome
}

pub fn new_machine(
  setting: Setting,
  term: Term,
  take program: IntProgram,
  strategy: IntStrategy,
) -> TermMachine {
  proved require is_compiled(program, strategy)
  claim is_on_course(setting, term, strategy, result) and result.steps == 0

  machine =
    Machine.new(term_shape, term, program, counting_for(setting.is_changes_only()), term_disposal)
  prove every total: Total {
    destination(Context { setting, budget: total.budget }, machine)
      == meaning(setting, term, strategy, total.budget)
  } by {
    ops_follow_strategy(
      Context { setting, budget: total.budget },
      machine.ops,
      machine.next,
      strategy,
      State { tree: term },
    )
  }

  machine
}

fn exact_spend(
  table: RuleTable,
  take start: TermMachine,
  budget: Budget,
  origin: Term,
  strategy: IntStrategy,
) -> TermOutcome {
  proved require is_on_course(:plain(table), origin, strategy, start)
  claim same as wrappers.real_spend
  claim ending_of(result) == meaning(:plain(table), origin, strategy, start.steps + budget)
  claim is_outcome_of(:plain(table), origin, strategy, result)
    and rewrites.keeps_to(result, start.steps + budget)

  spec limit = start.steps + budget
  var machine = start, left = budget
  loop {
    invariant is_on_course(:plain(table), origin, strategy, machine)
    invariant left >= 0 and machine.steps + left == limit
    decreases (left, work_left(machine))

    spec before = machine
    progress = moves.exact_advance(table.answers, machine)
    prove every total: Total {
      destinations.keeps_destination(
        Context { setting: :plain(table), budget: total.budget },
        before,
        progress,
      )
    } by {
      progress_keeps_destination(
        Context { setting: :plain(table), budget: total.budget },
        before,
        progress,
      )
    }

    match take progress {
      :moved(moved) => {
        // This is why the loop ends, though a move takes no step.
        proof a_move_is_work_done(before, moved)
        machine = moved
      }
      :found(ready, replacement) => {
        machine = ready
        if left == 0 {
          paused = Paused { machine, replacement }
          proof pause_ending(:plain(table), origin, strategy, paused)
          return :exhausted(paused)
        }

        machine.rewrite(replacement)
        left -= 1
      }
      :finished(tree, steps) => return :finished(tree, steps)
    }
  }
}

pub proof fn pause_ending(
  setting: Setting,
  origin: Term,
  strategy: IntStrategy,
  paused: TermPaused,
) {
  require is_pause_of(setting, origin, strategy, paused)
  claim ending_of(:exhausted(paused)) == meaning(setting, origin, strategy, paused.machine.steps)

  total = Total { budget: paused.machine.steps }
  exhausted_destination(
    Context { setting, budget: total.budget },
    paused.machine,
    paused.replacement,
  )
}
