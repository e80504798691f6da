# Notes

## Rules that must always hold
A *run* is any run or normalisation, plain or scoped, whether or not it counts only changes.

1. **Ordinary recursion.** A fold or an unfold gives the answer that ordinary recursion would.
2. **Any depth.** No tree, seed or strategy is so deep that a call overflows my stack, even when a run compares two subtrees. If my tree has cleanups, I have to give each call `has_cleanups: true`, and let go of a very deep tree by `shape.release(tree)`, or of a paused run by `shape.release(paused.tree())`. A pause doesn't hold its tree in pieces to spare me that, since pausing has to stay cheap. This doesn't cover comparing a head that holds a very deep value, or cleanups that are very deep inside a head, a seed, a scope or a fold's answer.
3. **Normal forms.** If a normalisation, an `:innermost(s)` or a repeated traversal says that it finished, none of my rules applies to any subtree, or after a scoped run, to any open subtree in its scope. My rules and my scope function have to depend only on their arguments, and stay the same when I resume.
4. **Legitimate rewrites.** Whenever a run finishes or exhausts its budget, I get a whole tree, which differs from mine only by rewrites that my strategy's rules made.
5. **Budgets.** A run never takes more steps than its budget, always stops, and says truly whether it finished. An unfold never grows past its limit, and refuses no tree that's within it.
6. **Resuming.** Stopping a run, and resuming it with the same rules and scope function, doesn't change where it ends up, and repeats no call.
7. **Scopes.** A rule is always given the scope that I'd get by walking down from the root of the tree as it stands, and is never offered a closed child or anything inside one. With nothing closed and rules that ignore the scope, a scoped run ends as a plain one does. My rules and my scope function have to depend only on their arguments, and I have to resume with the same scope function.
8. **Counting only changes.** An equal replacement is a step unless I ask a run to count only changes, and only then must my types be comparable or copyable. If I ask, every step changes the tree, even after resuming. The run ends as one would whose rules declined wherever mine return an equal subtree, and makes the same calls of the rules and the scope function, so a rule doesn't *apply* there. Two subtrees are equal if my `split` gives them equal heads, by `==`, and equal children.
9. **Stored functions.** My own stored functions can have contracts and claims about the package's calls, whatever their types, unless one has the type of my Shape's `split` or `rebuild`.
10. **Cleanups.** If my tree owns values that have cleanups, each is released exactly once, even if a call fails, and never while it's in a tree or a paused run that I hold.
