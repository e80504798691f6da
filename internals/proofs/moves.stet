// Says exactly what one op does to a machine, so that other proofs needn't look at its code.
import ../machines { Progress }
import ../programs { finish }
import ./compilation { is_ordered }
import ./meanings { first_replacement }
import ./rule_tables { Answers, RuleTable }
import ./terms { Term }
import ./whole_trees { TermFrame, TermMachine, around, is_well_formed, table_for }

pub type TermProgress = Progress<Term, Int, Int>

// Whether a machine's program is ordered, and every op that it will go on with exists.
pub spec fn is_runnable(machine: TermMachine) -> Bool {
  size = machine.ops.size
  is_well_formed(machine)
    and is_ordered(machine.ops)
    and machine.next < size
    and every frame in machine.frames {
      match frame {
        :branch(branch, _) => branch.if_rewritten < size and branch.otherwise < size
        :parent(parent) => parent.op < size
      }
    }
}

pub spec fn is_progress(table: RuleTable, machine: TermMachine, progress: TermProgress) -> Bool {
  match progress {
    :moved(next) => is_move(machine, next) and offer(table, machine) is none
    :found(next, replacement) =>
      is_move(machine, next) and offer(table, machine) == some(replacement)
    :finished(tree, steps) => {
      machine.ops.get(machine.next) is some(:finish)
        and machine.frames.is_empty()
        and tree == machine.focus
        and steps == machine.steps
    }
  }
}

// The replacement that the next op finds, if any.
spec fn offer(table: RuleTable, machine: TermMachine) -> Term? {
  some(:rules(labels)) = machine.ops.get(machine.next) else return none
  first_replacement(table, labels, machine.focus)
}

pub spec fn is_move(machine: TermMachine, next: TermMachine) -> Bool {
  if not (is_runnable(next) and next.ops == machine.ops and next.steps == machine.steps) {
    return false
  }

  if next.counting != machine.counting { return false }

  frames = machine.frames
  current = machine.ops.get(machine.next) else return false
  match current {
    :rules(_) => is_at(next, frames, machine.focus, finish)
    :branch(branch) => {
      next.frames.last() is some(:branch(pushed, steps_before))
        and pushed == branch
        and steps_before == machine.steps
        and outer_frames(next) == frames
        and next.focus == machine.focus
        and next.next == branch.first
    }
    :children(op) => is_visiting(next, frames, machine.focus, op, 0)
    :finish => match frames.last() {
      none => false
      some(:branch(branch, steps_before)) => {
        op = if machine.steps > steps_before { branch.if_rewritten } else { branch.otherwise }
        is_at(next, outer_frames(machine), machine.focus, op)
      }
      some(:parent(parent)) => {
        node = around(parent, machine.focus)
        is_visiting(next, outer_frames(machine), node, parent.op, parent.visited.size + 1)
      }
    }
  }
}

// Whether a machine is about to run `op` on child `at` of `node`, or has just finished its last.
pub spec fn is_visiting(
  machine: TermMachine,
  frames: [TermFrame],
  node: Term,
  op: Int,
  at: Int,
) -> Bool {
  if at >= node.children.size { return is_at(machine, frames, node, finish) }
  machine.frames.last() is some(:parent(parent))
    and parent.op == op
    and parent.visited.size == at
    and around(parent, machine.focus) == node
    and outer_frames(machine) == frames
    and machine.next == op
}

spec fn is_at(machine: TermMachine, frames: [TermFrame], focus: Term, op: Int) -> Bool {
  machine.frames == frames and machine.focus == focus and machine.next == op
}

pub spec fn outer_frames(machine: TermMachine) -> [TermFrame] {
  machine.frames[..max(machine.frames.size - 1, 0)]
}

pub fn exact_advance(answers: Answers, take machine: TermMachine) -> TermProgress {
  proved require is_runnable(machine)
  claim same as whole_trees.real_advance
  claim is_progress(table_for(machine, answers), machine, result)

  spec before = machine
  progress = whole_trees.annotated_advance(answers, machine)
  proof if progress is :moved(next) {
    op = before.ops[before.next]
    prove is_runnable(next)
    prove if op is :rules(_) {
      is_move(before, next) and offer(table_for(before, answers), before) is none
    }

    prove if op is :children(_) { is_move(before, next) }
    prove if op is :finish and before.frames.last() is some(:parent(_)) { is_move(before, next) }
  }

  progress
}
