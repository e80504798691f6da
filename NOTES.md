# Notes

## Open questions
- **Can a strategy fail?** SPEC.md says only that a *rule* may decline. Here a strategy never fails: it makes some rewrites or none, and no rewrite is ever undone. So a sequence goes on after a rule declines, and a choice takes the first strategy that rewrites something. In Stratego, a sequence would fail and roll back. If that's what was meant, it would be a new kind of strategy.
- **Does "any recursive type" include one that borrows,** such as a syntax tree whose names are `Str`s of its source? Here only `fold_borrowed` accepts one, so it has to be converted before it's rewritten, and can't be unfolded. The compiler won't let a generic stored `rebuild` return a borrow, or a replacement borrow from the subtree that it replaces. The alternative breaks every caller: closures in place of `Shape`, and an `apply` that takes its subtree and gives it back when it declines.
- **Should a budget limit a run's work?** Here it counts only rewrites, so a short strategy of nested traversals can run for hours with a budget of 0. If strategies may come from people who aren't trusted, each visit to a node should be a step too. Then a budget that's enough would depend on the tree's size, and an exhausted run might have nothing left to rewrite.
- **Is it acceptable that `normalize` is quadratic on deep trees?** It traverses each replacement again, since it can't tell which parts a rule kept. The alternative is for `apply` to say which parts it kept, which would change how every rule is written.

## Rules that must always hold
1. A fold or an unfold gives the answer that ordinary recursion would.
2. No tree, seed or strategy is so deep that it overflows my stack.
3. If normalisation says that it finished, none of my rules applies to any subtree. That goes for `:innermost(s)` and a repeated traversal too.
4. Whenever a run finishes or exhausts its budget, I get a whole tree, which differs from mine only by rewrites that my strategy's rules made.
5. A run never takes more steps than its budget, always stops, and says truly whether it finished. An unfold never grows past its limit, and refuses no tree that's within it.
6. Stopping and resuming a run doesn't change where it ends up.

## Other rules
- A paused run has already been given its next replacement. Resuming with another `apply` still makes that rewrite first, as one of its steps, and isn't offered the subtrees that the run has finished with. So rules 3 and 6 are about resuming with the same `apply`.
