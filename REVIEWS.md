# Reviews

## 2027-01-06, at c3a100b
**No bug found.** I tried these, through callers that aren't committed:
- 400,000 random runs against an interpreter of my own, plain and scoped, with and without `changes_only()`, and resumed up to four times. The trees, the steps and every call agreed.
- Unfolding, comparing, pausing, resuming and folding trees that are a million deep, in seven representations: a variant, an optional Box, a Map, a Deque, a bare List, two types that hold each other, and `Frozen`. Four of them also ran 200,000 deep as JavaScript and as Wasm.
- A million resumes with a label and a root scope of 1 MB each, which took no longer than with small ones. The largest budget, and `max_nodes` at its edges.
- README.md's three examples, from a new project that added the package.
- Programs from before `changes_only()`, which pass `normalize` as a function, or keep an outcome in a constant, a task's result or a `Frozen`. They work unchanged. A normalisation in which half the nodes are rewritten took 0.78 to 0.98 s before and 0.82 to 0.96 s now.

### For the owner to decide
Each of these follows from what README.md or NOTES.md says, but could hurt a user. Worst first:
1. **`changes_only()` silently drops a change that `==` can't see.** A Map's `==` ignores order. So with attributes `id, class` in a Map, a rule that sorts them finishes in 0 steps and leaves `id, class`. Without asking, the same `:top_down` gives `class, id`. Likewise `abs` leaves -0.0 as it is.
2. **One NaN spoils a `changes_only()` run, even if no rule touches it.** Normalising `doc[row[NaN], ROW]` by a rule that lowers each element's tag, and declines numbers, spends all 100 steps on `row`. It changes nothing, and never reaches `ROW`.
3. **A rule that returns every node is quadratic in depth with `changes_only()`,** though that's the kind of rule it's meant for. Finding nothing to do in a `Frozen` chain takes 2.5 s at 10,000 deep and 39 s at 40,000. One `:bottom_up` without asking takes 7 ms. Sharing isn't noticed either: one try at the root of 28 nodes that each hold the one below twice takes 10 s.
4. **`normalize` is quadratic in depth when rewrites keep their children,** even `Frozen` ones. Renaming each node of a chain that's 20,000 deep takes 22 s.
5. **Resuming with other functions isn't refused.** Pause a normalisation of `p[a, b]` at `b`, and resume with a rule that rewrites `a`. It says `:finished`, with `a` still there. A scoped pause that's resumed with every child closed still makes its waiting rewrite.
6. **A `rebuild` that doesn't undo `split` isn't noticed.** One that reverses the children turns `p[a, b]` into `p[b, a]` in 0 steps.
7. **The budget doesn't limit time.** 15 nested traversals of a chain that's 15 deep take 17 s, with a budget of 0.
8. **A very deep head overflows the stack with `changes_only()`.** One that's 100,000 deep works, and one that's two million deep ends the program.

### What's called proved
Each rule that README.md calls proved has claims that say as much, about the proofs' own tree. The list left out two things that a user's tree has to share with that one: `split` and `rebuild` undo each other (6), and `==` on heads is exact (1 and 2).
