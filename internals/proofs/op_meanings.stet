// Defines what each op does, and proves that a compiled strategy's ops do what the strategy means.
import ./compilation { IntOp, implements, implements_choice, implements_sequence, is_ordered }
import ./meanings {
  Context, State, child_context, each_child, each_part, first_part, interpret, may_follow,
  steps_left, try_rules, with_child,
}
import ./strategies { IntStrategy, size_of }
import ./terms { node_count }

pub spec fn run_op(context: Context, ops: [IntOp], id: Int, state: State) -> State {
  decreases (steps_left(context, state), node_count(state.tree), 1, max(id, 0))
  claim may_follow(context, state, result)

  if context.setting is :closed { return state }
  match ops.get(id) else :finish {
    :finish => state
    :rules(labels) => try_rules(context, labels, state)
    :branch(branch) => {
      // No ordered program has this.
      if branch.first >= id or branch.otherwise >= id { return state }
      after = run_op(context, ops, branch.first, state)
      next = if after.steps > state.steps { branch.if_rewritten } else { branch.otherwise }
      run_op(context, ops, next, after)
    }
    :children(op) => run_children(context, ops, op, 0, state)
  }
}

// Runs an op on each of the tree's children, starting at `from`.
pub spec fn run_children(
  context: Context,
  ops: [IntOp],
  id: Int,
  from: Int,
  state: State,
) -> State {
  decreases (
    steps_left(context, state),
    node_count(state.tree),
    0,
    max(state.tree.children.size - from, 0),
  )
  claim may_follow(context, state, result)

  child = state.tree.children.get(from) else return state
  inner = child_context(context, state.tree, from)
  after = run_op(inner, ops, id, State { ..state, tree: child })
  tree = with_child(state.tree, from, after.tree)
  run_children(context, ops, id, from + 1, State { ..after, tree })
}

pub proof fn ops_follow_strategy(
  context: Context,
  ops: [IntOp],
  id: Int,
  strategy: IntStrategy,
  state: State,
) {
  require is_ordered(ops), implements(ops, id, strategy)
  decreases (
    size_of(strategy),
    steps_left(context, state),
    node_count(state.tree),
    state.tree.children.size + 1,
  )
  claim run_op(context, ops, id, state) == interpret(context, strategy, state)

  if strategy is :sequence(parts) { ops_follow_sequence(context, ops, id, parts, 0, state) }
  if strategy is :choice(parts) { ops_follow_choice(context, ops, id, parts, 0, state) }
  if ops[id] is :branch(branch) {
    if strategy is :repeat(body) {
      after = interpret(context, body, state)
      ops_follow_strategy(context, ops, branch.first, body, state)
      if after.steps > state.steps { ops_follow_strategy(context, ops, id, strategy, after) }
    }

    if strategy is :top_down(body) {
      ops_follow_strategy(context, ops, branch.first, body, state)
      ops_follow_children(context, ops, id, strategy, 0, interpret(context, body, state))
    }

    if strategy is :bottom_up(body) {
      below = each_child(context, strategy, 0, state)
      ops_follow_children(context, ops, id, strategy, 0, state)
      ops_follow_strategy(context, ops, branch.otherwise, body, below)
    }

    if strategy is :innermost(body) and ops[branch.otherwise] is :branch(round) {
      below = each_child(context, strategy, 0, state)
      after = interpret(context, body, below)
      ops_follow_children(context, ops, id, strategy, 0, state)
      ops_follow_strategy(context, ops, round.first, body, below)
      if after.steps > below.steps { ops_follow_strategy(context, ops, id, strategy, after) }
    }
  }
}

proof fn ops_follow_sequence(
  context: Context,
  ops: [IntOp],
  id: Int,
  parts: [IntStrategy],
  from: Int,
  state: State,
) {
  require is_ordered(ops), implements_sequence(ops, id, parts, from)
  decreases (parts.sum(part => size_of(part)) + 1, 0, 0, max(parts.size - from, 0))
  claim run_op(context, ops, id, state) == each_part(context, parts, from, state)

  if parts.get(from) is some(part) and ops[id] is :branch(link) {
    after = interpret(context, part, state)
    ops_follow_strategy(context, ops, link.first, part, state)
    ops_follow_sequence(context, ops, link.otherwise, parts, from + 1, after)
  }
}

proof fn ops_follow_choice(
  context: Context,
  ops: [IntOp],
  id: Int,
  parts: [IntStrategy],
  from: Int,
  state: State,
) {
  require is_ordered(ops), implements_choice(ops, id, parts, from)
  decreases (parts.sum(part => size_of(part)) + 1, 0, 0, max(parts.size - from, 0))
  claim run_op(context, ops, id, state) == first_part(context, parts, from, state)

  if parts.get(from) is some(part) and ops[id] is :branch(link) {
    after = interpret(context, part, state)
    ops_follow_strategy(context, ops, link.first, part, state)
    ops_follow_choice(context, ops, link.otherwise, parts, from + 1, after)
  }
}

proof fn ops_follow_children(
  context: Context,
  ops: [IntOp],
  id: Int,
  strategy: IntStrategy,
  from: Int,
  state: State,
) {
  require is_ordered(ops), implements(ops, id, strategy)
  decreases (
    size_of(strategy),
    steps_left(context, state),
    node_count(state.tree),
    max(state.tree.children.size - from, 0),
  )
  claim run_children(context, ops, id, from, state) == each_child(context, strategy, from, state)

  if state.tree.children.get(from) is some(child) {
    inner = child_context(context, state.tree, from)
    after = interpret(inner, strategy, State { ..state, tree: child })
    tree = with_child(state.tree, from, after.tree)
    ops_follow_strategy(inner, ops, id, strategy, State { ..state, tree: child })
    ops_follow_children(context, ops, id, strategy, from + 1, State { ..after, tree })
  }
}
