// Proves that every run, by any strategy, keeps to its budget and makes only legitimate rewrites.
// A rewrite is legitimate if it's what `apply` gives for a label that the strategy names.
import rewrite { Budget }
import ../machines { Machine }
import ../programs
import ../runs { Paused }
import ./compilation { annotated_compile, uses_labels_of }
import ./equality { counting_for }
import ./rule_tables { RuleTable, rewrite_by }
import ./settings { Setting, child_setting, counts_as, rules_of, setting_at }
import ./strategies { IntStrategy, labels_of }
import ./terms { Term, max_list_size, term_disposal, term_shape }
import ./whole_trees { TermFrame, TermMachine, around, is_well_formed, machine_tree, whole_tree }
import ./wrappers { TermOutcome, TermPaused }

// Whether one of the labels that this strategy names would replace `term` with `replacement`.
pub spec fn some_rule_gives(
  setting: Setting,
  strategy: IntStrategy,
  term: Term,
  replacement: Term,
) -> Bool {
  any label: Int {
    labels_of(strategy).has(label)
      and rewrite_by(rules_of(setting), label, term) == some(replacement)
  }
}

// Whether `after` is `before` with one subtree replaced by what a rule gives for that subtree, in
// the setting that's found by walking down from the root. No rule gives anything in a closed one.
pub spec fn is_one_rewrite(
  setting: Setting,
  strategy: IntStrategy,
  before: Term,
  after: Term,
) -> Bool {
  some_rule_gives(setting, strategy, before, after)
    or (before.symbol == after.symbol
      and before.children.size == after.children.size
      and any at in 0..before.children.size {
        is_one_rewrite(
          child_setting(setting, before, at),
          strategy,
          before.children[at],
          after.children[at],
        )
          and every i in 0..before.children.size {
            i == at or before.children[i] == after.children[i]
          }
      })
}

pub spec data History { trees: List<Term> }

// Whether exactly this many rewrites can turn `origin` into `term`.
pub spec fn is_reached(
  setting: Setting,
  strategy: IntStrategy,
  origin: Term,
  term: Term,
  steps: Int,
) -> Bool {
  opaque
  any history: History { is_history(setting, strategy, history, origin, term, steps) }
}

spec fn is_history(
  setting: Setting,
  strategy: IntStrategy,
  history: History,
  origin: Term,
  term: Term,
  steps: Int,
) -> Bool {
  trees = history.trees
  steps >= 0
    and trees.size == steps + 1
    and trees[0] == origin
    and trees[steps] == term
    and every i in 0..steps { is_one_rewrite(setting, strategy, trees[i], trees[i + 1]) }
}

pub spec fn is_legitimate(
  setting: Setting,
  strategy: IntStrategy,
  origin: Term,
  outcome: TermOutcome,
) -> Bool {
  match outcome {
    :finished(tree, steps) => is_reached(setting, strategy, origin, tree, steps)
    :exhausted(paused) => is_legitimate_pause(setting, strategy, origin, paused)
  }
}

pub spec fn is_legitimate_pause(
  setting: Setting,
  strategy: IntStrategy,
  origin: Term,
  paused: TermPaused,
) -> Bool {
  is_on_the_way(setting, strategy, origin, paused.machine)
    and some_rule_gives(
      setting_at(setting, paused.machine.frames),
      strategy,
      paused.machine.focus,
      paused.replacement,
    )
}

pub spec fn is_on_the_way(
  setting: Setting,
  strategy: IntStrategy,
  origin: Term,
  machine: TermMachine,
) -> Bool {
  is_well_formed(machine)
    and counts_as(setting, machine)
    and uses_labels_of(machine.ops, strategy)
    and is_reached(setting, strategy, origin, machine_tree(machine), machine.steps)
}

// Whether a run took no more than `limit` steps in all, and took them all if it's exhausted.
pub spec fn keeps_to(outcome: TermOutcome, limit: Int) -> Bool {
  match outcome {
    :finished(_, steps) => steps <= limit
    :exhausted(paused) => paused.machine.steps == limit
  }
}

pub fn legitimate_run(
  table: RuleTable,
  term: Term,
  strategy: IntStrategy,
  budget: Budget,
) -> TermOutcome {
  claim same as wrappers.real_run
  claim is_legitimate(:plain(table), strategy, term, result)
  claim keeps_to(result, budget)

  proof reached_at_once(:plain(table), strategy, term)
  legitimate_spend(
    table,
    Machine.new(
      term_shape,
      term,
      annotated_compile(strategy),
      counting_for(table.is_changes_only),
      term_disposal,
    ),
    budget,
    term,
    strategy,
  )
}

// Normalising is a run like any other, so what's proved of those holds of it too.
pub fn legitimate_normalize(
  table: RuleTable,
  term: Term,
  labels: [Int],
  budget: Budget,
) -> TermOutcome {
  claim same as wrappers.real_normalize
  claim is_legitimate(:plain(table), :innermost(:rules(labels)), term, result)
    and keeps_to(result, budget)

  strategy = IntStrategy.innermost(:rules(labels))
  proof reached_at_once(:plain(table), strategy, term)
  legitimate_spend(
    table,
    Machine.new(
      term_shape,
      term,
      programs.normalizer(labels),
      counting_for(table.is_changes_only),
      term_disposal,
    ),
    budget,
    term,
    strategy,
  )
}

pub fn legitimate_resume(
  table: RuleTable,
  take paused: TermPaused,
  budget: Budget,
  origin: Term,
  strategy: IntStrategy,
) -> TermOutcome {
  proved require is_legitimate_pause(:plain(table), strategy, origin, paused)
  claim same as wrappers.real_resume
  claim is_legitimate(:plain(table), strategy, origin, result)
  claim keeps_to(result, paused.machine.steps + budget)

  if budget == 0 { return :exhausted(paused) }

  var machine = take paused.machine
  legitimate_step(:plain(table), strategy, origin, edit machine, take paused.replacement)
  legitimate_spend(table, machine, budget - 1, origin, strategy)
}

pub fn legitimate_spend(
  table: RuleTable,
  take start: TermMachine,
  budget: Budget,
  origin: Term,
  strategy: IntStrategy,
) -> TermOutcome {
  proved require is_on_the_way(:plain(table), strategy, origin, start)
  claim same as wrappers.real_spend
  claim is_legitimate(:plain(table), strategy, origin, result)
  claim keeps_to(result, start.steps + budget)

  spec limit = start.steps + budget
  setting = Setting.plain(table)
  var machine = start, left = budget
  loop {
    // The whole tree is always one that legitimate rewrites have reached.
    invariant is_on_the_way(setting, strategy, origin, machine)
    invariant left >= 0 and machine.steps + left == limit

    match take whole_trees.annotated_advance(table.answers, machine) {
      :moved(moved) => machine = moved
      :found(ready, replacement) => {
        machine = ready
        if left == 0 { return :exhausted(Paused { machine, replacement }) }
        legitimate_step(setting, strategy, origin, edit machine, replacement)
        left -= 1
      }
      :finished(tree, steps) => return :finished(tree, steps)
    }
  }
}

pub fn legitimate_step(
  setting: Setting,
  strategy: IntStrategy,
  origin: Term,
  edit machine: TermMachine,
  take replacement: Term,
) {
  proved require is_on_the_way(setting, strategy, origin, machine),
    some_rule_gives(setting_at(setting, machine.frames), strategy, machine.focus, replacement)
  claim is_on_the_way(setting, strategy, origin, machine)
  claim machine.steps == old machine.steps + 1

  // Every step of every run is made here, and if the run counts only changes, it changes the tree.
  claim if setting.is_changes_only() { machine_tree(machine) != machine_tree(old machine) }

  proof rewrite_below_frames(setting, strategy, machine.frames, machine.focus, replacement)
  proof if setting.is_changes_only() {
    no_rewrite_keeps_a_tree(setting, strategy, machine_tree(machine))
  }

  proof reached_one_more(
    setting,
    strategy,
    origin,
    machine_tree(machine),
    whole_tree(machine.frames, replacement),
    machine.steps,
  )
  machine.rewrite(replacement)
}

proof fn no_rewrite_keeps_a_tree(setting: Setting, strategy: IntStrategy, term: Term) {
  require setting.is_changes_only() or setting is :closed
  claim not is_one_rewrite(setting, strategy, term, term)

  prove every at in 0..term.children.size {
    not is_one_rewrite(
      child_setting(setting, term, at),
      strategy,
      term.children[at],
      term.children[at],
    )
  } by {
    no_rewrite_keeps_a_tree(child_setting(setting, term, at), strategy, term.children[at])
  }
}

proof fn rewrite_below_frames(
  setting: Setting,
  strategy: IntStrategy,
  frames: [TermFrame],
  before: Term,
  after: Term,
) {
  require is_one_rewrite(setting_at(setting, frames), strategy, before, after)
  require every frame in frames {
    if frame is :parent(parent) { parent.visited.size + parent.waiting.size < max_list_size }
  }

  claim is_one_rewrite(setting, strategy, whole_tree(frames, before), whole_tree(frames, after))

  if frames.last() is some(frame) {
    outer = frames[..frames.size - 1]
    if frame is :parent(parent) {
      rewrite_below_frames(setting, strategy, outer, around(parent, before), around(parent, after))
    } else {
      rewrite_below_frames(setting, strategy, outer, before, after)
    }
  }
}

pub proof fn reached_at_once(setting: Setting, strategy: IntStrategy, term: Term) {
  claim is_reached(setting, strategy, term, term, 0)

  prove is_history(setting, strategy, History { trees: [term] }, term, term, 0)
}

proof fn reached_one_more(
  setting: Setting,
  strategy: IntStrategy,
  origin: Term,
  before: Term,
  after: Term,
  steps: Int,
) {
  require is_reached(setting, strategy, origin, before, steps),
    is_one_rewrite(setting, strategy, before, after)
  claim is_reached(setting, strategy, origin, after, steps + 1)

  prove every history: History {
    if is_history(setting, strategy, history, origin, before, steps) {
      is_reached(setting, strategy, origin, after, steps + 1)
    }
  } by {
    prove is_history(
      setting,
      strategy,
      History { trees: history.trees + [after] },
      origin,
      after,
      steps + 1,
    )
  }
}
