// Defines the whole tree that a machine stands for, and proves that only a rewrite changes it.
import ../machines { Frame, Machine, Parent, Progress }
import ../programs
import ./equality { annotated_is_change, counting_for, is_counting }
import ./rule_tables { Answers, RuleTable, apply, rewrite_by }
import ./terms { Term, max_list_size, term_shape }

pub type TermMachine = Machine<Term, Int, Int>
pub type TermFrame = Frame<Term, Int>

// The table that a machine follows, when its rules give these answers.
pub spec fn table_for(machine: TermMachine, answers: Answers) -> RuleTable {
  RuleTable { answers, is_changes_only: machine.counting == counting_for(true) }
}

pub spec fn machine_tree(machine: TermMachine) -> Term { whole_tree(machine.frames, machine.focus) }

pub spec fn whole_tree(frames: [TermFrame], focus: Term) -> Term {
  frame = frames.last() else return focus
  outer = if frame is :parent(parent) { around(parent, focus) } else { focus }
  whole_tree(frames[..frames.size - 1], outer)
}

pub spec fn around(parent: Parent<Term, Int>, child: Term) -> Term {
  children = children_of(parent, child)
  is_real_list = children.size <= max_list_size
  if is_real_list { Term { symbol: parent.head, children } } else { child }
}

pub spec fn children_of(parent: Parent<Term, Int>, child: Term) -> [Term] {
  parent.visited + [child] + parent.waiting.reversed()
}

// A machine only ever splits real nodes, whose children fit in a list.
pub spec fn is_well_formed(machine: TermMachine) -> Bool {
  machine.shape == term_shape and is_counting(machine.counting) and every frame in machine.frames {
    if frame is :parent(parent) { parent.visited.size + parent.waiting.size < max_list_size }
  }
}

spec fn is_same_tree(next: TermMachine, before: TermMachine) -> Bool {
  is_well_formed(next)
    and machine_tree(next) == machine_tree(before)
    and next.steps == before.steps
    and next.ops == before.ops
    and next.counting == before.counting
}

fn real_first_rewrite(answers: Answers, machine: TermMachine, labels: [Int]) -> Term? {
  proved require is_well_formed(machine)

  machine.first_rewrite(labels, (label, term) => apply(answers, label, term))
}

fn annotated_first_rewrite(answers: Answers, machine: TermMachine, labels: [Int]) -> Term? {
  proved require is_well_formed(machine)
  claim same as real_first_rewrite

  for label in labels {
    replacement = apply(answers, label, machine.focus) else continue
    comparer = machine.counting.comparer else return replacement
    is_change = annotated_is_change(
      comparer,
      comparer.copy_tree(machine.focus).value,
      comparer.copy_tree(replacement).value,
    )
    if is_change { return replacement }
  }

  none
}

pub fn real_advance(answers: Answers, take machine: TermMachine) -> Progress<Term, Int, Int> {
  proved require is_well_formed(machine)

  machine.advance((label, term) => apply(answers, label, term))
}

// This repeats `Machine.advance`, because that leads to the loop that compares two trees.
pub fn annotated_advance(answers: Answers, take machine: TermMachine) -> Progress<Term, Int, Int> {
  proved require is_well_formed(machine)
  claim same as real_advance
  claim match result {
    :moved(next) => is_same_tree(next, machine)
    :found(next, replacement) => {
      is_same_tree(next, machine)
        and machine.ops[machine.next] is :rules(labels)
        and any label in labels {
          rewrite_by(table_for(machine, answers), label, next.focus) == some(replacement)
        }
    }
    :finished(tree, steps) => tree == machine_tree(machine) and steps == machine.steps
  }

  spec before = machine
  progress: Progress<Term, Int, Int> = match machine.ops[machine.next] {
    :rules(labels) => {
      found = annotated_first_rewrite(answers, machine, labels)
      machine.next = programs.finish
      replacement = take found else return :moved(machine)
      return :found(machine, replacement)
    }
    :branch(branch) => {
      machine.frames.push(:branch(branch, machine.steps))
      machine.next = branch.first
      :moved(machine)
    }
    :children(op) => {
      (head, children) = machine.shape.split(take machine.focus)
      var parent = Parent<Term, Int> { op, head, visited: [], waiting: children }
      parent.waiting.reverse()
      (machine.focus, machine.next) = parent.visit_next(machine.shape, edit machine.frames)
      :moved(machine)
    }
    :finish => {
      frame = machine.frames.pop() else return :finished(take machine.focus, machine.steps)
      match take frame {
        :branch(branch, steps_before) => {
          machine.next = if machine.steps > steps_before {
            branch.if_rewritten
          } else {
            branch.otherwise
          }
        }
        :parent(parent) => {
          (machine.focus, machine.next) =
            parent.with_visited(take machine.focus).visit_next(machine.shape, edit machine.frames)
        }
      }

      :moved(machine)
    }
  }

  proof {
    op = before.ops[before.next]

    if progress is :moved(next) {
      top = next.frames.size - 1

      if op is :children(_) and before.focus.children.size > 0 {
        prove next.frames[top] is :parent(entered) and around(entered, next.focus) == before.focus
      }

      if op is :finish and before.frames.last() is some(:parent(parent)) {
        outer = before.frames[..before.frames.size - 1]
        if parent.waiting.size == 0 {
          prove next.frames == outer and next.focus == around(parent, before.focus)
        } else {
          prove next.frames[top] is :parent(moved)
            and children_of(moved, next.focus) == children_of(parent, before.focus)
            and around(moved, next.focus) == around(parent, before.focus)
        }
      }
    }
  }

  progress
}

pub fn real_into_tree(take machine: TermMachine) -> Term {
  proved require is_well_formed(machine)

  machine.into_tree()
}

pub fn annotated_into_tree(take machine: TermMachine) -> Term {
  proved require is_well_formed(machine)
  claim same as real_into_tree
  claim result == machine_tree(machine)

  spec whole = machine_tree(machine)
  var tree = take machine.focus, frames = take machine.frames
  while frames.pop() is some(frame) {
    invariant whole_tree(frames, tree) == whole

    match take frame {
      :branch(_, _) => {}
      :parent(parent) => tree = parent.around(tree, machine.shape)
    }
  }

  tree
}
