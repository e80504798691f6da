// Defines the whole tree that a machine stands for, and proves that only a rewrite changes it.
import ../machines { Frame, Machine, Parent, Progress }
import ./terms { Term, term_shape }

pub type TermMachine = Machine<Term, Int, Int>
pub type TermFrame = Frame<Term, Int>

// Gives the replacement for a label and a subtree. A rule declines whatever isn't here.
pub type RuleTable = Map<(Int, Term), Term>

pub fn apply(table: RuleTable, label: Int, term: Term) -> Term? { table.get((label, term)) }

pub spec fn machine_tree(machine: TermMachine) -> Term { whole_tree(machine.frames, machine.focus) }

pub spec fn whole_tree(frames: [TermFrame], focus: Term) -> Term {
  frame = frames.last() else return focus
  outer = if frame is :parent(parent) { around(parent, focus) } else { focus }
  whole_tree(frames[..frames.size - 1], outer)
}

pub spec fn around(parent: Parent<Term, Int>, child: Term) -> Term {
  children = children_of(parent, child)
  is_real_list = children.size <= 1 << 48
  if is_real_list { Term { symbol: parent.head, children } } else { child }
}

pub spec fn children_of(parent: Parent<Term, Int>, child: Term) -> [Term] {
  parent.visited + [child] + parent.waiting.reversed()
}

// A machine only ever splits real nodes, whose children fit in a list.
pub spec fn is_well_formed(machine: TermMachine) -> Bool {
  machine.shape == term_shape and every frame in machine.frames {
    if frame is :parent(parent) { parent.visited.size + parent.waiting.size < 1 << 48 }
  }
}

spec fn is_same_tree(next: TermMachine, before: TermMachine) -> Bool {
  is_well_formed(next)
    and machine_tree(next) == machine_tree(before)
    and next.steps == before.steps
    and next.ops == before.ops
}

pub fn advance(table: RuleTable, take machine: TermMachine) -> Progress<Term, Int, Int> {
  proved require is_well_formed(machine)
  claim match result {
    :moved(next) => is_same_tree(next, machine)
    :found(next, replacement) => {
      is_same_tree(next, machine)
        and machine.ops[machine.next] is :rules(labels)
        and any label in labels { apply(table, label, next.focus) == some(replacement) }
    }
    :finished(tree, steps) => tree == machine_tree(machine) and steps == machine.steps
  }

  spec before = machine
  progress = machine.advance((label, term) => apply(table, label, term))
  proof {
    op = before.ops[before.next]

    if progress is :moved(next) {
      top = next.frames.size - 1

      if op is :children(_) and before.focus.children.size > 0 {
        prove next.frames[top] is :parent(entered) and around(entered, next.focus) == before.focus
      }

      if op is :finish and before.frames.last() is some(:parent(parent)) {
        outer = before.frames[..before.frames.size - 1]
        if parent.waiting.size == 0 {
          prove next.frames == outer and next.focus == around(parent, before.focus)
        } else {
          prove next.frames[top] is :parent(moved)
            and children_of(moved, next.focus) == children_of(parent, before.focus)
            and around(moved, next.focus) == around(parent, before.focus)
        }
      }
    }
  }

  progress
}

pub fn into_tree(take machine: TermMachine) -> Term {
  proved require is_well_formed(machine)

  machine.into_tree()
}

pub fn annotated_into_tree(take machine: TermMachine) -> Term {
  proved require is_well_formed(machine)
  claim same as into_tree
  claim result == machine_tree(machine)

  spec whole = machine_tree(machine)
  var tree = take machine.focus, frames = take machine.frames
  while frames.pop() is some(frame) {
    invariant whole_tree(frames, tree) == whole

    match take frame {
      :branch(_, _) => {}
      :parent(parent) => tree = parent.around(tree, machine.shape)
    }
  }

  tree
}
