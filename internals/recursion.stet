// Recursion that keeps its stack on the heap. Folds and unfolds are both made from it.

import ./disposals { Disposal }
import ./shapes { Shape }

// A call of the recursion that's waiting for its children's answers.
pub data Call<Seed, Head, Answer> {
  head: Head,
  answers: List<Answer>,
  waiting: List<Seed>,  // The next one is last.
}

// Splits each seed into a head and more seeds, and combines the head with those seeds' answers. It
// calls `split` and `combine` in the order that ordinary recursion would, from left to right.
//
// At the start and after each split, `check_count` is told how many seeds there have been, and may
// fail. That includes those that are still waiting, so a limit on it also limits the memory used.
//
// If anything fails, `abandon` is given the calls that were waiting, to drop as it sees fit.
pub fn recurse<Seed, Head, Answer, E>(
  take root: Seed,
  split: fn(take Seed) -> (Head, List<Seed>) fails E,
  combine: fn(take Head, take List<Answer>) -> Answer fails E,
  check_count: fn(Int) fails E,
  abandon: fn(take List<Call<Seed, Head, Answer>>),
) -> Answer fails E {
  check_count(1)
  var callers = List<Call<Seed, Head, Answer>>()
  {
    // This is declared inside the block so that a failure drops it first, before its callers are
    // abandoned. A user whose seeds have cleanups can see that order.
    var call = Call<Seed, Head, Answer>.new(split(root))
    var count = 1 + call.waiting.size
    check_count(count)
    loop {
      if call.waiting.pop() is some(seed) {
        callers.push(call)
        call = Call.new(split(seed))
        count += call.waiting.size
        check_count(count)
      } else {
        answer = combine(take call.head, take call.answers)
        call = callers.pop() else return answer
        call.answers.push(answer)
      }
    }
  } catch failure {
    abandon(callers)
    fail failure
  }
}

internal fn Call.new(take parts: (Head, List<Seed>)) -> Call<Seed, Head, Answer> {
  (head, seeds) = take parts
  var call = Call<Seed, Head, Answer> { head, answers: [], waiting: seeds }
  call.waiting.reverse()
  call
}

// The `check_count` for a recursion that has no limit.
internal fn allow_any_count(_count: Int) {}

// The `abandon` for a recursion that only borrows its tree, and so has no subtree to take apart.
internal fn drop_calls<Seed, Head, Answer>(take _calls: List<Call<Seed, Head, Answer>>) {}

// A fold's seeds are subtrees, so one that fails has to dispose of those that it hasn't started.
pub fn fold<Tree: Owned, Head: Owned, Answer, E>(
  shape: Shape<Tree, Head>,
  take tree: Tree,
  combine: fn(take Head, take List<Answer>) -> Answer fails E,
  disposal: Disposal,
) -> Answer fails E {
  recurse<Tree, Head, Answer, E>(
    tree,
    node => shape.split(node),
    combine,
    allow_any_count,
    calls => disposal.drop_holders(shape, calls, call => call.waiting.take()),
  )
}

// An unfold's answers are subtrees, so one that fails has to dispose of those that it has finished.
pub fn unfold<Tree: Owned, Head: Owned, Seed, E>(
  shape: Shape<Tree, Head>,
  take seed: Seed,
  grow: fn(take Seed) -> (Head, List<Seed>) fails E,
  check_count: fn(Int) fails E,
  disposal: Disposal,
) -> Tree fails E {
  recurse<Seed, Head, Tree, E>(
    seed,
    grow,
    (head, children) => shape.join(head, children),
    check_count,
    calls => disposal.drop_holders(shape, calls, call => call.answers.take()),
  )
}

// A fold of a tree that's only borrowed.
pub fn fold_borrowed<Tree, Answer, E>(
  tree: Tree,
  children: fn(Tree) -> List<read Tree>,
  combine: fn(Tree, take List<Answer>) -> Answer fails E,
) -> Answer fails E {
  recurse<read Tree, read Tree, Answer, E>(
    tree,
    node => (node, children(node)),
    (node, answers) => combine(node, answers),
    allow_any_count,
    drop_calls,
  )
}
