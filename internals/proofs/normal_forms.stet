// Proves that normalisation finishes only when no rule applies anywhere, even across resumes.
import rewrite { Budget }
import ./meanings {
  Context, State, child_context, each_child, each_part, first_part, interpret, steps_left,
  with_child,
}
import ./outcomes { exact_normalize, exact_resume, exact_run, is_pause_of, meaning }
import ./rule_tables { RuleTable, ScopedTables, rewrite_by }
import ./scoped_outcomes { is_scoped_pause_of }
import ./scoped_wrappers { ScopedTermOutcome, ScopedTermPaused }
import ./settings { Setting, child_setting, rules_of }
import ./strategies { IntStrategy, labels_of, size_of }
import ./terms { Term, fits, node_count }
import ./wrappers { TermOutcome, TermPaused }

// Whether every label declines every open subtree, in its own setting.
spec fn is_normal(setting: Setting, labels: [Int], term: Term) -> Bool {
  setting is :closed
    or (all_decline(setting, labels, term) and every at, child in term.children {
      is_normal(child_setting(setting, term, at), labels, child)
    })
}

spec fn all_decline(setting: Setting, labels: [Int], term: Term) -> Bool {
  every label in labels {
    if fits(label) { rewrite_by(rules_of(setting), label, term) is none }
  }
}

// The strategies that normalise, whatever strategy they're given to run on each subtree.
spec fn is_normalizing(strategy: IntStrategy) -> Bool {
  strategy is :innermost(_) or (strategy is :repeat(body) and is_traversal(body))
}

spec fn is_traversal(strategy: IntStrategy) -> Bool {
  strategy is :top_down(_) | :bottom_up(_) | :innermost(_)
}

pub fn normal_after_normalize(
  table: RuleTable,
  term: Term,
  labels: [Int],
  budget: Budget,
) -> TermOutcome {
  claim same as wrappers.real_normalize
  claim if result is :finished(tree, _) { is_normal(:plain(table), labels, tree) }
  claim if result is :exhausted(paused) {
    is_pause_of(:plain(table), term, :innermost(:rules(labels)), paused)
  }

  outcome = exact_normalize(table, term, labels, budget)
  proof ends_normal(:plain(table), term, :innermost(:rules(labels)), budget)
  outcome
}

pub fn normal_after_run(
  table: RuleTable,
  term: Term,
  strategy: IntStrategy,
  budget: Budget,
) -> TermOutcome {
  proved require is_normalizing(strategy)
  claim same as wrappers.real_run
  claim if result is :finished(tree, _) { is_normal(:plain(table), labels_of(strategy), tree) }
  claim if result is :exhausted(paused) { is_pause_of(:plain(table), term, strategy, paused) }

  proof ends_normal(:plain(table), term, strategy, budget)
  exact_run(table, term, strategy, budget)
}

pub fn normal_after_resume(
  table: RuleTable,
  take paused: TermPaused,
  budget: Budget,
  origin: Term,
  strategy: IntStrategy,
) -> TermOutcome {
  proved require is_normalizing(strategy), is_pause_of(:plain(table), origin, strategy, paused)
  claim same as wrappers.real_resume
  claim if result is :finished(tree, _) { is_normal(:plain(table), labels_of(strategy), tree) }
  claim if result is :exhausted(again) { is_pause_of(:plain(table), origin, strategy, again) }

  proof ends_normal(:plain(table), origin, strategy, paused.machine.steps + budget)
  exact_resume(table, paused, budget, origin, strategy)
}

pub fn normal_after_scoped_normalize(
  tables: ScopedTables,
  term: Term,
  labels: [Int],
  budget: Budget,
  start: Int,
) -> ScopedTermOutcome {
  claim same as scoped_wrappers.real_normalize
  claim if result is :finished(tree, _) { is_normal(:scoped(tables, start), labels, tree) }
  claim if result is :exhausted(paused) {
    is_scoped_pause_of(tables, start, term, :innermost(:rules(labels)), paused)
  }

  outcome = scoped_outcomes.exact_normalize(tables, term, labels, budget, start)
  proof ends_normal(:scoped(tables, start), term, :innermost(:rules(labels)), budget)
  outcome
}

pub fn normal_after_scoped_run(
  tables: ScopedTables,
  term: Term,
  strategy: IntStrategy,
  budget: Budget,
  start: Int,
) -> ScopedTermOutcome {
  proved require is_normalizing(strategy)
  claim same as scoped_wrappers.real_run
  claim if result is :finished(tree, _) {
    is_normal(:scoped(tables, start), labels_of(strategy), tree)
  }

  claim if result is :exhausted(paused) {
    is_scoped_pause_of(tables, start, term, strategy, paused)
  }

  proof ends_normal(:scoped(tables, start), term, strategy, budget)
  scoped_outcomes.exact_run(tables, term, strategy, budget, start)
}

pub fn normal_after_scoped_resume(
  tables: ScopedTables,
  take paused: ScopedTermPaused,
  budget: Budget,
  start: Int,
  origin: Term,
  strategy: IntStrategy,
) -> ScopedTermOutcome {
  proved require is_normalizing(strategy),
    is_scoped_pause_of(tables, start, origin, strategy, paused)
  claim same as scoped_wrappers.real_resume
  claim if result is :finished(tree, _) {
    is_normal(:scoped(tables, start), labels_of(strategy), tree)
  }

  claim if result is :exhausted(again) {
    is_scoped_pause_of(tables, start, origin, strategy, again)
  }

  proof ends_normal(:scoped(tables, start), origin, strategy, paused.run.machine.steps + budget)
  scoped_outcomes.exact_resume(tables, paused, budget, start, origin, strategy)
}

proof fn ends_normal(setting: Setting, origin: Term, strategy: IntStrategy, budget: Int) {
  require is_normalizing(strategy)

  spec ending = meaning(setting, origin, strategy, budget)
  claim ending.is_exhausted or is_normal(setting, labels_of(strategy), ending.tree)

  context = Context { setting, budget }
  if strategy is :repeat(body) {
    repeat_ends_normal(context, body, State { tree: origin })
  } else {
    innermost_ends_normal(context, strategy, State { tree: origin })
  }
}

// The last round rewrote nothing, so it offered every subtree to every label.
proof fn repeat_ends_normal(context: Context, body: IntStrategy, state: State) {
  require is_traversal(body)
  decreases steps_left(context, state)

  spec ending = interpret(context, :repeat(body), state)
  claim ending.is_exhausted or is_normal(context.setting, labels_of(body), ending.tree)

  after = interpret(context, body, state)
  if after.steps > state.steps {
    repeat_ends_normal(context, body, after)
  } else {
    idle_declines(context, body, state)
  }
}

proof fn innermost_ends_normal(context: Context, strategy: IntStrategy, state: State) {
  require strategy is :innermost(_)
  decreases (steps_left(context, state), node_count(state.tree), state.tree.children.size + 1)

  spec ending = interpret(context, strategy, state)
  claim ending.is_exhausted or is_normal(context.setting, labels_of(strategy), ending.tree)

  if strategy is :innermost(body) {
    below = each_child(context, strategy, 0, state)
    after = interpret(context, body, below)
    children_end_normal(context, strategy, 0, state)
    if after.steps > below.steps {
      innermost_ends_normal(context, strategy, after)
    } else {
      idle_declines(context, body, below)
    }
  }
}

proof fn children_end_normal(context: Context, strategy: IntStrategy, from: Int, state: State) {
  require strategy is :innermost(_), 0 <= from <= state.tree.children.size
  require state.is_exhausted or every i in 0..from {
    is_normal(
      child_setting(context.setting, state.tree, i),
      labels_of(strategy),
      state.tree.children[i],
    )
  }

  decreases (steps_left(context, state), node_count(state.tree), state.tree.children.size - from)

  spec ending = each_child(context, strategy, from, state)
  claim ending.is_exhausted or every at, child in ending.tree.children {
    is_normal(child_setting(context.setting, ending.tree, at), labels_of(strategy), child)
  }

  if state.tree.children.get(from) is some(child) {
    inner = child_context(context, state.tree, from)
    after = interpret(inner, strategy, State { ..state, tree: child })
    tree = with_child(state.tree, from, after.tree)

    // A change to this child leaves its own setting alone, and those of the children before it.
    prove every i in 0..=from { tree.children[..i] == state.tree.children[..i] }
    innermost_ends_normal(inner, strategy, State { ..state, tree: child })
    children_end_normal(context, strategy, from + 1, State { ..after, tree })
  }
}

// Whether a strategy that led from one state to the other found nothing to rewrite.
spec fn is_idle(before: State, after: State) -> Bool {
  after.steps == before.steps and not after.is_exhausted
}

// A strategy that finds nothing to rewrite has tried all of its labels on the root, and a traversal
// has tried them on every subtree.
proof fn idle_declines(context: Context, strategy: IntStrategy, state: State) {
  decreases (size_of(strategy), node_count(state.tree), state.tree.children.size + 1)
  claim if is_idle(state, interpret(context, strategy, state)) {
    all_decline(context.setting, labels_of(strategy), state.tree)
      and if is_traversal(strategy) { is_normal(context.setting, labels_of(strategy), state.tree) }
  }

  if strategy is :sequence(parts) | :choice(parts) { idle_parts_decline(context, parts, 0, state) }
  if strategy is :repeat(body) | :top_down(body) | :bottom_up(body) | :innermost(body) {
    idle_declines(context, body, state)
  }

  if is_traversal(strategy) { idle_children_are_normal(context, strategy, 0, state) }
}

proof fn idle_parts_decline(context: Context, parts: [IntStrategy], from: Int, state: State) {
  require from >= 0
  decreases (parts.sum(part => size_of(part)) + 1, 0, max(parts.size - from, 0))
  claim if is_idle(state, each_part(context, parts, from, state))
      or is_idle(state, first_part(context, parts, from, state)) {
    every i in from..parts.size {
      all_decline(context.setting, labels_of(parts[i]), state.tree)
    }
  }

  if parts.get(from) is some(part) {
    idle_declines(context, part, state)
    idle_parts_decline(context, parts, from + 1, state)
  }
}

proof fn idle_children_are_normal(
  context: Context,
  strategy: IntStrategy,
  from: Int,
  state: State,
) {
  require is_traversal(strategy), from >= 0

  spec children = state.tree.children

  decreases (size_of(strategy), node_count(state.tree), max(children.size - from, 0))

  claim if is_idle(state, each_child(context, strategy, from, state)) {
    every i in from..children.size {
      is_normal(child_setting(context.setting, state.tree, i), labels_of(strategy), children[i])
    }
  }

  if children.get(from) is some(child) {
    idle_declines(child_context(context, state.tree, from), strategy, State {
      ..state,
      tree: child,
    })

    idle_children_are_normal(context, strategy, from + 1, state)
  }
}
