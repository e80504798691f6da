// Defines what each strategy does, by plain recursion. This is README.md's table of strategies, and
// it shares no code with the library.
import ./rule_tables { RuleTable, rewrite_by }
import ./settings { Setting, child_setting, rules_of }
import ./strategies { IntStrategy, size_of }
import ./terms { Term, node_count }

// What stays the same while a strategy runs on one subtree.
pub spec data Context { setting: Setting, budget: Int }

pub spec fn child_context(context: Context, term: Term, at: Int) -> Context {
  require 0 <= at < term.children.size

  Context { ..context, setting: child_setting(context.setting, term, at) }
}

// A subtree, and how far the run has got. Once that's exhausted, nothing changes any more.
pub spec data State { tree: Term, steps: Int = 0, is_exhausted: Bool = false }

pub spec fn interpret(context: Context, strategy: IntStrategy, state: State) -> State {
  decreases (
    size_of(strategy),
    steps_left(context, state),
    node_count(state.tree),
    state.tree.children.size + 1,
  )
  claim may_follow(context, state, result)

  if context.setting is :closed { return state }
  match strategy {
    :rule(label) => try_rules(context, [label], state)
    :rules(labels) => try_rules(context, labels, state)
    :sequence(parts) => each_part(context, parts, 0, state)
    :choice(parts) => first_part(context, parts, 0, state)
    :repeat(body) => {
      after = interpret(context, body, state)
      if after.steps > state.steps { interpret(context, strategy, after) } else { after }
    }
    :top_down(body) => each_child(context, strategy, 0, interpret(context, body, state))
    :bottom_up(body) => interpret(context, body, each_child(context, strategy, 0, state))
    :innermost(body) => {
      below = each_child(context, strategy, 0, state)
      after = interpret(context, body, below)
      if after.steps > below.steps { interpret(context, strategy, after) } else { after }
    }
  }
}

pub spec fn try_rules(context: Context, labels: [Int], state: State) -> State {
  claim may_follow(context, state, result)

  if state.is_exhausted { return state }
  replacement = first_replacement(rules_of(context.setting), labels, state.tree) else return state
  if state.steps >= context.budget { return State { ..state, is_exhausted: true } }
  State { tree: replacement, steps: state.steps + 1 }
}

pub spec fn first_replacement(table: RuleTable, labels: [Int], term: Term) -> Term? {
  at = labels.find_where(label => rewrite_by(table, label, term) is not none) else return none
  rewrite_by(table, labels[at], term)
}

// Runs each of the parts, starting at `from`.
pub spec fn each_part(context: Context, parts: [IntStrategy], from: Int, state: State) -> State {
  decreases (parts.sum(part => size_of(part)) + 1, 0, 0, max(parts.size - from, 0))
  claim may_follow(context, state, result)

  part = parts.get(from) else return state
  each_part(context, parts, from + 1, interpret(context, part, state))
}

// Runs the parts, starting at `from`, until one rewrites something.
pub spec fn first_part(context: Context, parts: [IntStrategy], from: Int, state: State) -> State {
  decreases (parts.sum(part => size_of(part)) + 1, 0, 0, max(parts.size - from, 0))
  claim may_follow(context, state, result)

  part = parts.get(from) else return state
  after = interpret(context, part, state)
  if after.steps > state.steps { after } else { first_part(context, parts, from + 1, after) }
}

// Runs a strategy on each of the tree's children, starting at `from`.
pub spec fn each_child(context: Context, strategy: IntStrategy, from: Int, state: State) -> State {
  decreases (
    size_of(strategy),
    steps_left(context, state),
    node_count(state.tree),
    max(state.tree.children.size - from, 0),
  )
  claim may_follow(context, state, result)

  child = state.tree.children.get(from) else return state
  inner = child_context(context, state.tree, from)
  after = interpret(inner, strategy, State { ..state, tree: child })
  each_child(context, strategy, from + 1, State {
    ..after,
    tree: with_child(state.tree, from, after.tree),
  })
}

pub spec fn with_child(term: Term, at: Int, child: Term) -> Term {
  require 0 <= at < term.children.size
  claim if child == term.children[at] { result == term }

  Term { ..term, children: term.children.with_item_at(at, child) }
}

// What any strategy can do to a state. It's the reason that the recursion above ends.
pub spec fn may_follow(context: Context, before: State, after: State) -> Bool {
  before.steps <= after.steps <= max(context.budget, before.steps)
    and (after.steps > before.steps or after.tree == before.tree)
    and if before.is_exhausted { after == before }
}

pub spec fn steps_left(context: Context, state: State) -> Int {
  max(context.budget - state.steps, 0)
}
