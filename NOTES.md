# Notes

## Open questions
Should I be able to just drop a paused run whose tree has cleanups and is about a million deep? Stet's own drop of such a tree overflows the stack, in a pause or out of one, so for now I call `shape.release(paused.tree())`. A pause could hold its tree in pieces instead, but each pause and resume would then take time in proportion to the whole tree.

## Rules that must always hold
1. A fold or an unfold gives the answer that ordinary recursion would.
2. No tree, seed or strategy is so deep that it overflows my stack.
3. If normalisation says that it finished, none of my rules applies to any subtree. That goes for `:innermost(s)` and a repeated traversal too. After a scoped run, none applies to any open subtree in its scope.
4. Whenever a run finishes or exhausts its budget, I get a whole tree, which differs from mine only by rewrites that my strategy's rules made.
5. A run never takes more steps than its budget, always stops, and says truly whether it finished. An unfold never grows past its limit, and refuses no tree that's within it.
6. Stopping and resuming a run doesn't change where it ends up, and repeats no call.
7. A rule is always given the scope that I'd get by walking down from the root of the tree as it stands, and is never offered a closed child or anything inside one.
8. With nothing closed and rules that ignore the scope, a scoped run ends as a plain one does.
9. If I ask a run to count only changes, every step changes the tree, even after resuming.
10. Such a run ends as one would whose rules declined wherever mine return an equal subtree, and makes the same calls of the rules and the scope function.
11. If I don't ask, an equal replacement is a step, and my types needn't be comparable or copyable.
12. My own stored functions can have contracts and claims about the package's calls, whatever their types, unless one has the type of my Shape's `split` or `rebuild`.
13. If my tree owns values that have cleanups, each is released exactly once, even if a call fails, and never while it's in a tree or a paused run that I hold.

Rules 2, 4 to 6 and 9 to 13 cover scoped runs too. Rules 3, 7 and 8 suppose that my rules and my scope function depend only on their arguments. Rules 1 to 8 also hold when I count only changes, where a rule that returns an equal subtree doesn't apply. So rule 2 covers the comparison.

If my tree has cleanups, rule 2 supposes that I give each call `has_cleanups: true`. It doesn't cover my own drop of that tree or of a paused run, or cleanups that are very deep inside a head, a seed, a scope or a fold's answer.

## Other rules
- A paused run has already been given its next replacement. Resuming with another `apply` still makes that rewrite first, as one of its steps, and isn't offered the subtrees that the run has finished with. So rules 3 and 6 are about resuming with the same `apply`.
- A paused scoped run also keeps the scopes from the root down to that rewrite. Resuming with another scope function doesn't work those out again, or close their places. So rules 3, 6 and 7 are about resuming with the same scope function.
- When I count only changes, two subtrees are equal if my `split` gives them equal heads, by `==`, and equal children. My tree type's own `==` isn't used. So a head that holds a NaN always counts as changed, and replacing -0.0 by 0.0 never does. Rule 9 means "changes" in that sense, and rule 2 doesn't cover a head that holds a very deep value of its own.
