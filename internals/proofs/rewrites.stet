// Proves that every run, by any strategy, keeps to its budget and makes only legitimate rewrites.
import rewrite { Budget, Outcome, Strategy }
import ../machines { Machine }
import ../programs
import ../runs { Paused }
import ./terms { Term, term_shape }
import ./whole_trees {
  RuleTable, TermFrame, TermMachine, apply, around, is_well_formed, machine_tree, some_rule_gives,
  whole_tree,
}

pub type TermOutcome = Outcome<Term, Int, Int>
pub type TermPaused = Paused<Term, Int, Int>

// Whether `after` is `before` with one subtree replaced by what a rule gives for that subtree.
pub spec fn is_one_rewrite(table: RuleTable, before: Term, after: Term) -> Bool {
  some_rule_gives(table, before, after)
    or (before.symbol == after.symbol
      and before.children.size == after.children.size
      and any at in 0..before.children.size {
        is_one_rewrite(table, before.children[at], after.children[at])
          and every i in 0..before.children.size {
            i == at or before.children[i] == after.children[i]
          }
      })
}

pub spec data History { trees: List<Term> }

// Whether exactly this many rewrites can turn `origin` into `term`.
pub spec fn is_reached(table: RuleTable, origin: Term, term: Term, steps: Int) -> Bool {
  opaque
  any history: History { is_history(table, history, origin, term, steps) }
}

spec fn is_history(
  table: RuleTable,
  history: History,
  origin: Term,
  term: Term,
  steps: Int,
) -> Bool {
  trees = history.trees
  steps >= 0
    and trees.size == steps + 1
    and trees[0] == origin
    and trees[steps] == term
    and every i in 0..steps { is_one_rewrite(table, trees[i], trees[i + 1]) }
}

pub spec fn is_legitimate(table: RuleTable, origin: Term, outcome: TermOutcome) -> Bool {
  match outcome {
    :finished(tree, steps) => is_reached(table, origin, tree, steps)
    :exhausted(paused) => is_legitimate_pause(table, origin, paused)
  }
}

pub spec fn is_legitimate_pause(table: RuleTable, origin: Term, paused: TermPaused) -> Bool {
  is_on_the_way(table, origin, paused.machine)
    and some_rule_gives(table, paused.machine.focus, paused.replacement)
}

pub spec fn is_on_the_way(table: RuleTable, origin: Term, machine: TermMachine) -> Bool {
  is_well_formed(machine) and is_reached(table, origin, machine_tree(machine), machine.steps)
}

// Whether a run took no more than `limit` steps in all, and took them all if it's exhausted.
pub spec fn keeps_to(outcome: TermOutcome, limit: Int) -> Bool {
  match outcome {
    :finished(_, steps) => steps <= limit
    :exhausted(paused) => paused.machine.steps == limit
  }
}

pub fn run(table: RuleTable, term: Term, strategy: Strategy<Int>, budget: Budget) -> TermOutcome {
  rewrite.run(term_shape, term, strategy, budget, (label, subtree) => apply(table, label, subtree))
}

pub fn annotated_run(
  table: RuleTable,
  term: Term,
  strategy: Strategy<Int>,
  budget: Budget,
) -> TermOutcome {
  claim same as run
  claim is_legitimate(table, term, result)
  claim keeps_to(result, budget)

  proof reached_at_once(table, term)
  annotated_spend(table, Machine.new(term_shape, term, programs.compile(strategy)), budget, term)
}

pub fn normalize(table: RuleTable, term: Term, labels: [Int], budget: Budget) -> TermOutcome {
  rewrite.normalize(term_shape, term, labels, budget, (label, subtree) => {
    apply(table, label, subtree)
  })
}

// Normalising is a run like any other, so what's proved of those holds of it too.
pub fn legitimate_normalize(
  table: RuleTable,
  term: Term,
  labels: [Int],
  budget: Budget,
) -> TermOutcome {
  claim same as normalize
  claim is_legitimate(table, term, result) and keeps_to(result, budget)

  proof reached_at_once(table, term)
  annotated_spend(table, Machine.new(term_shape, term, programs.normalizer(labels)), budget, term)
}

pub fn resume(table: RuleTable, take paused: TermPaused, budget: Budget) -> TermOutcome {
  paused.resume(budget, (label, subtree) => apply(table, label, subtree))
}

pub fn annotated_resume(
  table: RuleTable,
  take paused: TermPaused,
  budget: Budget,
  origin: Term,
) -> TermOutcome {
  proved require is_legitimate_pause(table, origin, paused)
  claim same as resume
  claim is_legitimate(table, origin, result)
  claim keeps_to(result, paused.machine.steps + budget)

  if budget == 0 { return :exhausted(paused) }

  var machine = take paused.machine
  make_rewrite(table, origin, edit machine, take paused.replacement)
  annotated_spend(table, machine, budget - 1, origin)
}

pub fn paused_tree(take paused: TermPaused) -> Term { paused.tree() }

// The claims here are about a paused run's machine, and these two are what a user sees of it.
pub fn annotated_paused_tree(take paused: TermPaused) -> Term {
  proved require is_well_formed(paused.machine)
  claim same as paused_tree
  claim result == machine_tree(paused.machine)

  whole_trees.annotated_into_tree(take paused.machine)
}

pub proof fn paused_steps_are_the_machines(paused: TermPaused) {
  claim paused.steps() == paused.machine.steps
}

pub fn spend(table: RuleTable, take start: TermMachine, budget: Budget) -> TermOutcome {
  runs.spend(start, budget, (label, subtree) => apply(table, label, subtree))
}

pub fn annotated_spend(
  table: RuleTable,
  take start: TermMachine,
  budget: Budget,
  origin: Term,
) -> TermOutcome {
  proved require is_on_the_way(table, origin, start)
  claim same as spend
  claim is_legitimate(table, origin, result)
  claim keeps_to(result, start.steps + budget)

  spec limit = start.steps + budget
  var machine = start, left = budget
  loop {
    invariant is_on_the_way(table, origin, machine)
    invariant left >= 0 and machine.steps + left == limit

    match take whole_trees.advance(table, machine) {
      :moved(moved) => machine = moved
      :found(ready, replacement) => {
        machine = ready
        if left == 0 { return :exhausted(Paused { machine, replacement }) }
        make_rewrite(table, origin, edit machine, replacement)
        left -= 1
      }
      :finished(tree, steps) => return :finished(tree, steps)
    }
  }
}

pub fn make_rewrite(
  table: RuleTable,
  origin: Term,
  edit machine: TermMachine,
  take replacement: Term,
) {
  proved require is_on_the_way(table, origin, machine),
    some_rule_gives(table, machine.focus, replacement)
  claim is_on_the_way(table, origin, machine)
  claim machine.steps == old machine.steps + 1

  proof rewrite_below_frames(table, machine.frames, machine.focus, replacement)
  proof reached_one_more(
    table,
    origin,
    machine_tree(machine),
    whole_tree(machine.frames, replacement),
    machine.steps,
  )
  machine.rewrite(replacement)
}

proof fn rewrite_below_frames(table: RuleTable, frames: [TermFrame], before: Term, after: Term) {
  require is_one_rewrite(table, before, after)
  claim is_one_rewrite(table, whole_tree(frames, before), whole_tree(frames, after))

  if frames.last() is some(frame) {
    outer = frames[..frames.size - 1]
    if frame is :parent(parent) {
      rewrite_below_frames(table, outer, around(parent, before), around(parent, after))
    } else {
      rewrite_below_frames(table, outer, before, after)
    }
  }
}

pub proof fn reached_at_once(table: RuleTable, term: Term) {
  claim is_reached(table, term, term, 0)

  prove is_history(table, History { trees: [term] }, term, term, 0)
}

proof fn reached_one_more(table: RuleTable, origin: Term, before: Term, after: Term, steps: Int) {
  require is_reached(table, origin, before, steps), is_one_rewrite(table, before, after)
  claim is_reached(table, origin, after, steps + 1)

  prove every history: History {
    if is_history(table, history, origin, before, steps) {
      is_reached(table, origin, after, steps + 1)
    }
  } by {
    prove is_history(table, History { trees: history.trees + [after] }, origin, after, steps + 1)
  }
}
