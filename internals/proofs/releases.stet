// Proves that dropping a tree a node at a time stops, and repeats the calls that lead to that loop.
import ../machines { Machine }
import ./terms { Term, add_to_count, node_count, term_shape }
import ./whole_trees { TermMachine }

fn release(take term: Term) { term_shape.release(term) }

pub fn annotated_release(take term: Term) {
  claim same as release
  claim terminates
  claim never panics

  var waiting: List<Term> = [term]
  while waiting.pop() is some(node) {
    decreases waiting.sum(subtree => node_count(subtree))

    var parts = term_shape.split(node)
    parts.1.reverse()
    waiting.append(take parts.1)
  }
}

fn take_step(edit machine: TermMachine, take replacement: Term) {
  proved require machine.shape == term_shape

  machine.rewrite(replacement)
}

pub fn annotated_take_step(edit machine: TermMachine, take replacement: Term) {
  proved require machine.shape == term_shape
  claim same as take_step
  claim identical(machine, Machine {
    ..old machine,
    focus: replacement,
    steps: old machine.steps + 1,
  })

  if machine.has_cleanups {
    annotated_release(replace(edit machine.focus, replacement))
  } else {
    machine.focus = replacement
  }

  machine.steps = add_to_count(machine.steps, 1)
}
