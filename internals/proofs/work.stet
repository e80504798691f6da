// Counts the ops that a machine would still run if no rule applied again. Each op lowers that count
// and each rewrite lowers the budget, so a run can't go on forever.
import ./compilation { IntOp }
import ./moves { is_move, is_runnable, is_visiting, outer_frames }
import ./terms { Term, node_count }
import ./whole_trees { TermFrame, TermMachine, around }

pub spec fn work_left(machine: TermMachine) -> Int {
  claim result >= 0

  op_work(machine.ops, machine.next, machine.focus)
    + frames_work(machine.ops, machine.frames, machine.focus, machine.steps)
}

spec fn op_work(ops: [IntOp], id: Int, term: Term) -> Int {
  decreases (node_count(term), 1, max(id, 0))
  claim result >= 0

  match ops.get(id) else :finish {
    :finish => 0
    :rules(_) => 1
    :branch(branch) => {
      if branch.first >= id or branch.otherwise >= id { return 0 }  // No ordered program has this.
      2 + op_work(ops, branch.first, term) + op_work(ops, branch.otherwise, term)
    }
    :children(op) => 1 + children_work(ops, op, term, 0)
  }
}

spec fn children_work(ops: [IntOp], id: Int, term: Term, from: Int) -> Int {
  decreases (node_count(term), 0, max(term.children.size - from, 0))
  claim result >= 0

  child = term.children.get(from) else return 0
  1 + op_work(ops, id, child) + children_work(ops, id, term, from + 1)
}

spec fn frames_work(ops: [IntOp], frames: [TermFrame], focus: Term, steps: Int) -> Int {
  claim result >= 0

  frame = frames.last() else return 0
  outer = frames[..frames.size - 1]
  match frame {
    :branch(branch, steps_before) => {
      next = if steps > steps_before { branch.if_rewritten } else { branch.otherwise }
      1 + op_work(ops, next, focus) + frames_work(ops, outer, focus, steps)
    }
    :parent(parent) => {
      node = around(parent, focus)
      later = children_work(ops, parent.op, node, parent.visited.size + 1)
      1 + later + frames_work(ops, outer, node, steps)
    }
  }
}

pub proof fn a_move_is_work_done(machine: TermMachine, next: TermMachine) {
  require is_runnable(machine), is_move(machine, next)
  claim work_left(next) < work_left(machine)
}
