// Defines where a machine will end up, and proves that running its next op doesn't change that.
import ../programs { finish }
import ./compilation { IntOp }
import ./meanings { Context, State, with_child }
import ./moves { TermProgress, is_progress, is_runnable, is_visiting, outer_frames }
import ./op_meanings { run_children, run_op }
import ./settings { rules_of, setting_at }
import ./terms { Term }
import ./whole_trees { TermFrame, TermMachine, around, children_of, machine_tree, whole_tree }

// Where a machine ends up if its whole run has this context, which is the root's.
pub spec fn destination(context: Context, machine: TermMachine) -> State {
  go_on(context, machine, State { tree: machine.focus, steps: machine.steps })
}

// The same, for a machine that has found a rewrite and hasn't made it.
pub spec fn destination_after(context: Context, machine: TermMachine, replacement: Term) -> State {
  state = if machine.steps < context.budget {
    State { tree: replacement, steps: machine.steps + 1 }
  } else {
    State { tree: machine.focus, steps: machine.steps, is_exhausted: true }
  }

  go_on(context, machine, state)
}

spec fn go_on(context: Context, machine: TermMachine, state: State) -> State {
  after = run_op(context_at(context, machine.frames), machine.ops, machine.next, state)
  unwind(context, machine.ops, machine.frames, after)
}

spec fn context_at(context: Context, frames: [TermFrame]) -> Context {
  Context { ..context, setting: setting_at(context.setting, frames) }
}

// Does what each frame has left to do, starting with the innermost.
spec fn unwind(context: Context, ops: [IntOp], frames: [TermFrame], state: State) -> State {
  frame = frames.last() else return state
  outer = frames[..frames.size - 1]
  unwind(context, ops, outer, finish_frame(context_at(context, outer), ops, frame, state))
}

spec fn finish_frame(context: Context, ops: [IntOp], frame: TermFrame, state: State) -> State {
  match frame {
    :branch(branch, steps_before) => {
      next = if state.steps > steps_before { branch.if_rewritten } else { branch.otherwise }
      run_op(context, ops, next, state)
    }
    :parent(parent) => {
      whole = State { ..state, tree: around(parent, state.tree) }
      run_children(context, ops, parent.op, parent.visited.size + 1, whole)
    }
  }
}

pub spec fn keeps_destination(
  context: Context,
  machine: TermMachine,
  progress: TermProgress,
) -> Bool {
  destination(context, machine) == match progress {
    :moved(next) => destination(context, next)
    :found(next, replacement) => destination_after(context, next, replacement)
    :finished(tree, steps) => State { tree, steps }
  }
}

pub proof fn progress_keeps_destination(
  context: Context,
  machine: TermMachine,
  progress: TermProgress,
) {
  spec setting = setting_at(context.setting, machine.frames)

  require is_runnable(machine), is_progress(rules_of(setting), machine, progress)
  require setting is not :closed or machine.next == finish

  claim keeps_destination(context, machine, progress)

  // The one hard case is moving on from a finished child, which has to be put back in its parent.
  op = machine.ops[machine.next]
  if progress is :moved(next) {
    if op is :children(id) {
      visit_destination(context, next, machine.frames, machine.focus, id, 0)
    }

    if op is :finish and machine.frames.last() is some(:parent(parent)) {
      node = around(parent, machine.focus)
      visit_destination(
        context,
        next,
        outer_frames(machine),
        node,
        parent.op,
        parent.visited.size + 1,
      )
    }
  }
}

proof fn visit_destination(
  context: Context,
  machine: TermMachine,
  frames: [TermFrame],
  node: Term,
  op: Int,
  at: Int,
) {
  require is_runnable(machine), is_visiting(machine, frames, node, op, at)
  claim destination(context, machine)
    == unwind(
      context,
      machine.ops,
      frames,
      run_children(context_at(context, frames), machine.ops, op, at, State {
        tree: node,
        steps: machine.steps,
      }),
    )

  if at < node.children.size and machine.frames.last() is some(:parent(parent)) {
    prove node.children[..at] == parent.visited
    after = run_op(context_at(context, machine.frames), machine.ops, op, State {
      tree: machine.focus,
      steps: machine.steps,
    })

    prove node.children.with_item_at(at, after.tree) == children_of(parent, after.tree)
  }
}

// A run that's exhausted only has its whole tree left to rebuild.
pub proof fn exhausted_destination(context: Context, machine: TermMachine, replacement: Term) {
  require machine.steps >= context.budget
  claim destination_after(context, machine, replacement)
    == State { tree: machine_tree(machine), steps: machine.steps, is_exhausted: true }

  unwind_exhausted(context, machine.ops, machine.frames, State {
    tree: machine.focus,
    steps: machine.steps,
    is_exhausted: true,
  })
}

proof fn unwind_exhausted(context: Context, ops: [IntOp], frames: [TermFrame], state: State) {
  require state.is_exhausted
  claim unwind(context, ops, frames, state)
    == State { ..state, tree: whole_tree(frames, state.tree) }

  if frames.last() is some(frame) {
    outer = frames[..frames.size - 1]
    unwind_exhausted(
      context,
      ops,
      outer,
      finish_frame(context_at(context, outer), ops, frame, state),
    )
  }
}
