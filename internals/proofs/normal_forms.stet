// Proves that normalisation finishes only when no rule applies anywhere, even across resumes.
import rewrite { Budget }
import ../machines { Machine, Progress }
import ../programs { Branch }
import ../runs { Paused }
import ./rewrites { TermOutcome, TermPaused, annotated_spend, is_legitimate, keeps_to }
import ./terms { Term, term_shape }
import ./whole_trees { RuleTable, TermFrame, TermMachine, apply }

// Whether every label declines every subtree.
spec fn is_normal(table: RuleTable, labels: [Int], term: Term) -> Bool {
  (every label in labels { apply(table, label, term) is none })
    and every child in term.children { is_normal(table, labels, child) }
}

pub fn normalize(table: RuleTable, term: Term, labels: [Int], budget: Budget) -> TermOutcome {
  rewrite.normalize(term_shape, term, labels, budget, (label, subtree) => {
    apply(table, label, subtree)
  })
}

pub fn annotated_normalize(
  table: RuleTable,
  term: Term,
  labels: [Int],
  budget: Budget,
) -> TermOutcome {
  claim same as normalize
  claim if result is :finished(tree, _) { is_normal(table, labels, tree) }
  claim if result is :exhausted(paused) { is_normalizing_pause(table, labels, paused) }

  normalizing_spend(
    table,
    Machine.new(term_shape, term, programs.normalizer(labels)),
    budget,
    labels,
  )
}

// Normalising is a run like any other, so what's proved of those holds of it too.
pub fn legitimate_normalize(
  table: RuleTable,
  term: Term,
  labels: [Int],
  budget: Budget,
) -> TermOutcome {
  claim same as normalize
  claim is_legitimate(table, term, result) and keeps_to(result, budget)

  proof rewrites.reached_at_once(table, term)
  annotated_spend(table, Machine.new(term_shape, term, programs.normalizer(labels)), budget, term)
}

pub fn normalizing_resume(
  table: RuleTable,
  take paused: TermPaused,
  budget: Budget,
  labels: [Int],
) -> TermOutcome {
  proved require is_normalizing_pause(table, labels, paused)
  claim same as rewrites.resume
  claim if result is :finished(tree, _) { is_normal(table, labels, tree) }
  claim if result is :exhausted(again) { is_normalizing_pause(table, labels, again) }

  if budget == 0 { return :exhausted(paused) }

  var machine = take paused.machine
  machine.rewrite(take paused.replacement)
  normalizing_spend(table, machine, budget - 1, labels)
}

pub fn normalizing_spend(
  table: RuleTable,
  take start: TermMachine,
  budget: Budget,
  labels: [Int],
) -> TermOutcome {
  proved require is_normalizing(table, labels, start)
  claim same as rewrites.spend
  claim if result is :finished(tree, _) { is_normal(table, labels, tree) }
  claim if result is :exhausted(paused) { is_normalizing_pause(table, labels, paused) }

  var machine = start, left = budget
  loop {
    // Once no frames are left, this says that the whole tree is normal.
    invariant is_normalizing(table, labels, machine)

    match take advance(table, machine, labels) {
      :moved(moved) => machine = moved
      :found(ready, replacement) => {
        machine = ready
        if left == 0 { return :exhausted(Paused { machine, replacement }) }
        machine.rewrite(replacement)
        left -= 1
      }
      :finished(tree, steps) => return :finished(tree, steps)
    }
  }
}

fn advance(table: RuleTable, take machine: TermMachine, labels: [Int]) -> Progress<Term, Int, Int> {
  proved require is_normalizing(table, labels, machine)
  claim if result is :moved(next) { is_normalizing(table, labels, next) }
  claim if result is :found(next, _) { is_about_to_rewrite(table, labels, next) }
  claim if result is :finished(tree, _) { is_normal(table, labels, tree) }

  spec before = machine
  progress = machine.advance((label, term) => apply(table, label, term))
  proof if progress is :moved(next) {
    prove if before.next == start_node { is_normalizing(table, labels, next) }
    prove if before.next == settle_node { is_normalizing(table, labels, next) }
    prove if before.next == try_rules { is_normalizing(table, labels, next) }
    prove if before.next == programs.finish and before.frames.last() is some(:branch(_, _)) {
      is_normalizing(table, labels, next)
    }
  }

  progress
}

// The ops that `programs.normalizer` makes.
const try_rules = 1
const visit_children = 2
const settle_node = 3
const start_node = 4

const after_children = Branch {
  first: visit_children,
  if_rewritten: settle_node,
  otherwise: settle_node,
}

const after_rules = Branch {
  first: try_rules,
  if_rewritten: start_node,
  otherwise: programs.finish,
}

spec fn is_normalizer(labels: [Int], machine: TermMachine) -> Bool {
  machine.shape == term_shape
    and machine.ops.size == 5
    and machine.ops[programs.finish] is :finish
    and (machine.ops[try_rules] is :rules(tried) and tried == labels)
    and machine.ops[visit_children] == :children(start_node)
    and machine.ops[settle_node] == :branch(after_rules)
    and machine.ops[start_node] == :branch(after_children)
}

// What's known to be normal at each point in that program.
spec fn is_normalizing(table: RuleTable, labels: [Int], machine: TermMachine) -> Bool {
  if not is_normalizer(labels, machine) { return false }

  next = machine.next
  has_normal_children = every child in machine.focus.children { is_normal(table, labels, child) }
  is_settled = is_normal(table, labels, machine.focus)
  if machine.frames.last() is some(:branch(branch, steps_before)) {
    is_path(table, labels, machine.frames[..machine.frames.size - 1])
      and if branch == after_children {
        next == visit_children or (next == programs.finish and has_normal_children)
      } else {
        branch == after_rules
          and steps_before <= machine.steps
          and ((next == try_rules and has_normal_children)
            or (next == programs.finish and (is_settled or steps_before < machine.steps)))
      }
  } else {
    is_path(table, labels, machine.frames)
      and (next == start_node
        or (next == settle_node and has_normal_children)
        or (next == programs.finish and is_settled))
  }
}

// Whether these frames lead down to a node, and everything to the left of that path is normal.
spec fn is_path(table: RuleTable, labels: [Int], frames: [TermFrame]) -> Bool {
  if frames.size == 0 { return true }
  frames.size >= 2
    and (frames[frames.size - 2] is :branch(branch, _) and branch == after_children)
    and (frames[frames.size - 1] is :parent(parent)
      and parent.op == start_node
      and every child in parent.visited { is_normal(table, labels, child) })
    and is_path(table, labels, frames[..frames.size - 2])
}

// Nothing has to be known about the replacement, since it will be normalised from the start.
spec fn is_about_to_rewrite(table: RuleTable, labels: [Int], machine: TermMachine) -> Bool {
  is_normalizer(labels, machine)
    and machine.next == programs.finish
    and machine.frames.last() is some(:branch(branch, steps_before))
    and branch == after_rules
    and steps_before <= machine.steps
    and is_path(table, labels, machine.frames[..machine.frames.size - 1])
}

spec fn is_normalizing_pause(table: RuleTable, labels: [Int], paused: TermPaused) -> Bool {
  is_about_to_rewrite(table, labels, paused.machine)
}
