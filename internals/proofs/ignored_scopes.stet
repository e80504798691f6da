// Proves that with nothing closed, and rules that ignore the scope, a scoped run ends as a plain
// one does. The scope function may still give each child any scope.
import rewrite { Budget }
import ./meanings {
  Context, State, child_context, each_child, each_part, first_part, interpret, steps_left,
  with_child,
}
import ./outcomes { ending_of, meaning }
import ./scoped_outcomes { unscoped }
import ./settings { ScopedTables }
import ./strategies { IntStrategy, size_of }
import ./terms { Term, node_count }
import ./whole_trees { RuleTable }

// Whether every scope has this table's rules, and no child is closed.
spec fn ignores_scopes(tables: ScopedTables, table: RuleTable) -> Bool {
  identical(tables.other_rules, table.answers)
    and tables.is_changes_only == table.is_changes_only
    and (every _, rules in tables.rules { identical(rules, table.answers) })
    and every _, place in tables.places { place is :open(_) }
}

pub proof fn runs_agree(
  tables: ScopedTables,
  table: RuleTable,
  term: Term,
  strategy: IntStrategy,
  budget: Budget,
  start: Int,
) {
  require ignores_scopes(tables, table), terms.fits(start)
  claim if scoped_outcomes.exact_run(tables, term, strategy, budget, start) returns scoped {
    if outcomes.exact_run(table, term, strategy, budget) returns plain {
      ending_of(unscoped(scoped)) == ending_of(plain)
    }
  }

  meanings_agree(tables, table, term, strategy, budget, start)
}

// Normalising and resuming are proved to end at a strategy's meaning too, so this covers them.
pub proof fn meanings_agree(
  tables: ScopedTables,
  table: RuleTable,
  term: Term,
  strategy: IntStrategy,
  budget: Int,
  start: Int,
) {
  require ignores_scopes(tables, table), terms.fits(start)
  claim meaning(:scoped(tables, start), term, strategy, budget)
    == meaning(:plain(table), term, strategy, budget)

  strategies_agree(
    Context { setting: :scoped(tables, start), budget },
    Context { setting: :plain(table), budget },
    strategy,
    State { tree: term },
  )
}

spec fn are_alike(scoped: Context, plain: Context) -> Bool {
  scoped.setting is :scoped(tables, _)
    and plain.setting is :plain(table)
    and ignores_scopes(tables, table)
    and scoped.budget == plain.budget
}

proof fn strategies_agree(scoped: Context, plain: Context, strategy: IntStrategy, state: State) {
  require are_alike(scoped, plain)
  decreases (
    size_of(strategy),
    steps_left(plain, state),
    node_count(state.tree),
    state.tree.children.size + 1,
  )
  claim interpret(scoped, strategy, state) == interpret(plain, strategy, state)

  if strategy is :sequence(parts) | :choice(parts) { parts_agree(scoped, plain, parts, 0, state) }
  if strategy is :repeat(body) {
    after = interpret(plain, body, state)
    strategies_agree(scoped, plain, body, state)
    if after.steps > state.steps { strategies_agree(scoped, plain, strategy, after) }
  }

  if strategy is :top_down(body) {
    strategies_agree(scoped, plain, body, state)
    children_agree(scoped, plain, strategy, 0, interpret(plain, body, state))
  }

  if strategy is :bottom_up(body) | :innermost(body) {
    below = each_child(plain, strategy, 0, state)
    after = interpret(plain, body, below)

    // The children agree first, and then the root does.
    children_agree(scoped, plain, strategy, 0, state)
    strategies_agree(scoped, plain, body, below)
    if after.steps > below.steps { strategies_agree(scoped, plain, strategy, after) }
  }
}

proof fn parts_agree(
  scoped: Context,
  plain: Context,
  parts: [IntStrategy],
  from: Int,
  state: State,
) {
  require are_alike(scoped, plain)
  decreases (parts.sum(part => size_of(part)) + 1, 0, 0, max(parts.size - from, 0))
  claim each_part(scoped, parts, from, state) == each_part(plain, parts, from, state)
  claim first_part(scoped, parts, from, state) == first_part(plain, parts, from, state)

  if parts.get(from) is some(part) {
    strategies_agree(scoped, plain, part, state)
    parts_agree(scoped, plain, parts, from + 1, interpret(plain, part, state))
  }
}

proof fn children_agree(
  scoped: Context,
  plain: Context,
  strategy: IntStrategy,
  from: Int,
  state: State,
) {
  require are_alike(scoped, plain)
  decreases (
    size_of(strategy),
    steps_left(plain, state),
    node_count(state.tree),
    max(state.tree.children.size - from, 0),
  )
  claim each_child(scoped, strategy, from, state) == each_child(plain, strategy, from, state)

  if state.tree.children.get(from) is some(child) {
    inner = child_context(plain, state.tree, from)
    after = interpret(inner, strategy, State { ..state, tree: child })
    tree = with_child(state.tree, from, after.tree)
    strategies_agree(child_context(scoped, state.tree, from), inner, strategy, State {
      ..state,
      tree: child,
    })

    children_agree(scoped, plain, strategy, from + 1, State { ..after, tree })
  }
}
