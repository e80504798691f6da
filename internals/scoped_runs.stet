// Spends a budget of steps on a machine whose rules are given scopes.

import ./machines { Machine }
import ./runs { Budget, Paused }
import ./scopes { Place, Scopes }

// A finished run has its tree, and the number of steps that it took.
pub type ScopedOutcome<Tree: Owned, Head: Owned, Label: Owned + Copy, Scope: Owned> =
  | finished(Tree, Int)
  | exhausted(ScopedPaused<Tree, Head, Label, Scope>)

// A paused run that keeps its scopes, so that resuming doesn't ask for any of them twice.
pub type ScopedPaused<Tree: Owned, Head: Owned, Label: Owned + Copy, Scope: Owned> {
  internal run: Paused<Tree, Head, Label>,
  internal scopes: Scopes<Scope>,
}

pub fn spend<Tree: Owned, Head: Owned, Label: Owned + Copy, Scope: Owned, E>(
  take start: Machine<Tree, Head, Label>,
  take scopes: Scopes<Scope>,
  budget: Budget,
  place_of: fn(Scope, Head, [Tree]) -> Place<Scope> fails E,
  apply: fn(Label, Tree, Scope) -> Tree? fails E,
) -> ScopedOutcome<Tree, Head, Label, Scope> fails E {
  var machine = start, left = budget
  loop {
    match take scopes.advance(machine, place_of, apply) {
      :moved(moved) => machine = moved
      :found(ready, replacement) => {
        machine = ready
        if left == 0 {
          return :exhausted(ScopedPaused { run: Paused { machine, replacement }, scopes })
        }

        machine.rewrite(replacement)
        left -= 1
      }
      :finished(tree, steps) => return :finished(tree, steps)
    }
  }
}

// Carries on from where the run stopped, for up to `budget` more steps. The outcome's count of
// steps includes the earlier ones.
pub fn ScopedPaused.resume<Tree: Owned, Head: Owned, Label: Owned + Copy, Scope: Owned, E>(
  take self,
  budget: Budget,
  place_of: fn(Scope, Head, [Tree]) -> Place<Scope> fails E,
  apply: fn(Label, Tree, Scope) -> Tree? fails E,
) -> ScopedOutcome<Tree, Head, Label, Scope> fails E {
  if budget == 0 { return :exhausted(self) }

  var machine = take @run.machine
  machine.rewrite(take @run.replacement)
  spend(machine, take @scopes, budget - 1, place_of, apply)
}

// Returns the whole tree, with its closed parts and every rewrite that has been made so far.
pub fn ScopedPaused.tree(take self) -> Tree { (take @run).tree() }

// Returns the number of rewrites that have been made so far.
pub fn ScopedPaused.steps(self) -> Int { @run.steps() }
