// Spends a budget of steps on a machine.

import ./machines { Machine }

// How many rewrites a run may make.
pub type Budget = Int where it >= 0

// A finished run has its tree, and the number of steps that it took.
pub type Outcome<Tree: Owned, Head: Owned, Label: Owned + Copy> =
  | finished(Tree, Int)
  | exhausted(Paused<Tree, Head, Label>)

// A run that found a rewrite, and had no budget left to make it. It keeps the replacement, so that
// resuming doesn't ask the same rule twice.
pub type Paused<Tree: Owned, Head: Owned, Label: Owned + Copy> {
  internal machine: Machine<Tree, Head, Label>,
  internal replacement: Tree,
}

pub fn spend<Tree: Owned, Head: Owned, Label: Owned + Copy, E>(
  take start: Machine<Tree, Head, Label>,
  budget: Budget,
  apply: fn(Label, Tree) -> Tree? fails E,
) -> Outcome<Tree, Head, Label> fails E {
  var machine = start, left = budget
  loop {
    match take machine.advance(apply) {
      :moved(moved) => machine = moved
      :found(ready, replacement) => {
        machine = ready
        if left == 0 { return :exhausted(Paused { machine, replacement }) }
        machine.rewrite(replacement)
        left -= 1
      }
      :finished(tree, steps) => return :finished(tree, steps)
    }
  }
}

// Carries on from where the run stopped, for up to `budget` more steps. The outcome's count of
// steps includes the earlier ones.
pub fn Paused.resume<Tree: Owned, Head: Owned, Label: Owned + Copy, E>(
  take self,
  budget: Budget,
  apply: fn(Label, Tree) -> Tree? fails E,
) -> Outcome<Tree, Head, Label> fails E {
  if budget == 0 { return :exhausted(self) }

  var machine = take @machine
  machine.rewrite(take @replacement)
  spend(machine, budget - 1, apply)
}

// Returns the whole tree, with every rewrite that has been made so far.
pub fn Paused.tree(take self) -> Tree {
  @machine.disposal.drop_tree(@machine.shape, take @replacement)
  (take @machine).into_tree()
}

// Returns the number of rewrites that have been made so far.
pub fn Paused.steps(self) -> Int { @machine.steps }
