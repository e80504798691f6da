# Notes

## Open questions
- **Can a strategy fail?** SPEC.md says only that a *rule* may decline. Here a strategy never fails: it makes some rewrites or none, and no rewrite is ever undone. So a sequence goes on after a rule declines, and a choice takes the first strategy that rewrites something. In Stratego, a sequence would fail and roll back. If that's what was meant, it would be a new kind of strategy.

## Rules that must always hold
1. A fold or an unfold gives the answer that ordinary recursion would.
2. No tree, seed or strategy is so deep that it overflows my stack.
3. If normalisation says that it finished, none of my rules applies to any subtree. That goes for `:innermost(s)` and a repeated traversal too.
4. Whenever a run stops, I get a whole tree, which differs from mine only by rewrites that my strategy's rules made.
5. A run never takes more steps than its budget, always stops, and says truly whether it finished. An unfold never grows past its limit, and refuses no tree that's within it.
6. Stopping and resuming a run doesn't change where it ends up.

## Other rules
- A paused run has already been given its next replacement. Resuming with another `apply` still makes that rewrite first, as one of its steps.
