// Proves that two pairs of runs end alike.
// - With nothing closed, and rules that ignore the scope, a scoped run ends as a plain one does.
//   The scope function may still give each child any scope.
// - A run that counts only changes ends as an ordinary one would, whose rules declined wherever its
//   own return an equal subtree.
import rewrite { Budget }
import ./meanings {
  Context, State, child_context, each_child, each_part, first_part, interpret, steps_left,
  with_child,
}
import ./outcomes { ending_of, meaning }
import ./rule_tables { Answers, RuleTable, ScopedTables, apply, rules_in }
import ./scoped_outcomes { unscoped }
import ./settings { Setting }
import ./strategies { IntStrategy, size_of }
import ./terms { Term, node_count }

// Whether every scope has this table's rules, and no child is closed.
spec fn ignores_scopes(tables: ScopedTables, table: RuleTable) -> Bool {
  identical(tables.other_rules, table.answers)
    and tables.is_changes_only == table.is_changes_only
    and (every _, rules in tables.rules { identical(rules, table.answers) })
    and every _, place in tables.places { place is :open(_) }
}

pub proof fn runs_agree(
  tables: ScopedTables,
  table: RuleTable,
  term: Term,
  strategy: IntStrategy,
  budget: Budget,
  start: Int,
) {
  require ignores_scopes(tables, table), terms.fits(start)
  claim if scoped_outcomes.exact_run(tables, term, strategy, budget, start) returns scoped {
    if outcomes.exact_run(table, term, strategy, budget) returns plain {
      ending_of(unscoped(scoped)) == ending_of(plain)
    }
  }

  meanings_agree(tables, table, term, strategy, budget, start)
}

// Normalising and resuming are proved to end at a strategy's meaning too, so this covers them.
pub proof fn meanings_agree(
  tables: ScopedTables,
  table: RuleTable,
  term: Term,
  strategy: IntStrategy,
  budget: Int,
  start: Int,
) {
  require ignores_scopes(tables, table), terms.fits(start)
  claim meaning(:scoped(tables, start), term, strategy, budget)
    == meaning(:plain(table), term, strategy, budget)

  strategies_agree(
    Context { setting: :scoped(tables, start), budget },
    Context { setting: :plain(table), budget },
    strategy,
    State { tree: term },
  )
}

// Whether the second rules decline wherever the first return an equal subtree, and otherwise agree.
spec fn declines_equal(mine: Answers, declining: Answers) -> Bool {
  every label: Int, term: Term {
    apply(declining, label, term)
      == if apply(mine, label, term) == some(term) { none } else { apply(mine, label, term) }
  }
}

// Whether only the first run counts only changes, and the second has such rules in their place.
spec fn declines_instead(asking: Setting, declining: Setting) -> Bool {
  asking.is_changes_only() and not declining.is_changes_only() and match asking {
    :plain(mine) => declining is :plain(theirs) and declines_equal(mine.answers, theirs.answers)
    :scoped(mine, start) => {
      declining is :scoped(theirs, same_start)
        and same_start == start
        and identical(mine.places, theirs.places)
        and every scope: Int {
          declines_equal(rules_in(mine, scope), rules_in(theirs, scope))
        }
    }
    :closed => false
  }
}

// Every run, normalisation and resume, plain or scoped, is proved to end at its strategy's meaning.
pub proof fn asking_is_declining(
  asking: Setting,
  declining: Setting,
  term: Term,
  strategy: IntStrategy,
  budget: Int,
) {
  require declines_instead(asking, declining)
  claim meaning(asking, term, strategy, budget) == meaning(declining, term, strategy, budget)

  strategies_agree(
    Context { setting: asking, budget },
    Context { setting: declining, budget },
    strategy,
    State { tree: term },
  )
}

spec fn are_alike(first: Context, second: Context) -> Bool {
  first.budget == second.budget
    and ((first.setting is :scoped(tables, _)
        and second.setting is :plain(table)
        and ignores_scopes(tables, table))
      or declines_instead(first.setting, second.setting)
      or (first.setting is :closed and second.setting is :closed))
}

proof fn strategies_agree(first: Context, second: Context, strategy: IntStrategy, state: State) {
  require are_alike(first, second)
  decreases (
    size_of(strategy),
    steps_left(second, state),
    node_count(state.tree),
    state.tree.children.size + 1,
  )
  claim interpret(first, strategy, state) == interpret(second, strategy, state)

  if strategy is :sequence(parts) | :choice(parts) { parts_agree(first, second, parts, 0, state) }
  if strategy is :repeat(body) {
    after = interpret(second, body, state)
    strategies_agree(first, second, body, state)
    if after.steps > state.steps { strategies_agree(first, second, strategy, after) }
  }

  if strategy is :top_down(body) {
    strategies_agree(first, second, body, state)
    children_agree(first, second, strategy, 0, interpret(second, body, state))
  }

  if strategy is :bottom_up(body) | :innermost(body) {
    below = each_child(second, strategy, 0, state)
    after = interpret(second, body, below)

    // The children agree first, and then the root does.
    children_agree(first, second, strategy, 0, state)
    strategies_agree(first, second, body, below)
    if after.steps > below.steps { strategies_agree(first, second, strategy, after) }
  }
}

proof fn parts_agree(
  first: Context,
  second: Context,
  parts: [IntStrategy],
  from: Int,
  state: State,
) {
  require are_alike(first, second)
  decreases (parts.sum(part => size_of(part)) + 1, 0, 0, max(parts.size - from, 0))
  claim each_part(first, parts, from, state) == each_part(second, parts, from, state)
  claim first_part(first, parts, from, state) == first_part(second, parts, from, state)

  if parts.get(from) is some(part) {
    strategies_agree(first, second, part, state)
    parts_agree(first, second, parts, from + 1, interpret(second, part, state))
  }
}

proof fn children_agree(
  first: Context,
  second: Context,
  strategy: IntStrategy,
  from: Int,
  state: State,
) {
  require are_alike(first, second)
  decreases (
    size_of(strategy),
    steps_left(second, state),
    node_count(state.tree),
    max(state.tree.children.size - from, 0),
  )
  claim each_child(first, strategy, from, state) == each_child(second, strategy, from, state)

  if state.tree.children.get(from) is some(child) {
    inner = child_context(second, state.tree, from)
    after = interpret(inner, strategy, State { ..state, tree: child })
    tree = with_child(state.tree, from, after.tree)
    strategies_agree(child_context(first, state.tree, from), inner, strategy, State {
      ..state,
      tree: child,
    })

    children_agree(first, second, strategy, from + 1, State { ..after, tree })
  }
}
