// Proves that an unfold grows the tree of ordinary recursion, keeps to its limit, and refuses only
// trees that are over it.
import rewrite { TooManyNodes }
import ../recursion { Call }
import ./terms { Term, add_to_count, node_count, term_shape }

// Gives a seed's symbol and its children's seeds. It may have cycles, which grow forever.
pub type GrowTable = Map<Int, (Int, List<Int>)>

fn grow(table: GrowTable, seed: Int) -> (Int, List<Int>) { table.get(seed) else (0, []) }

pub fn real_unfold(table: GrowTable, root: Int, max_nodes: Int) -> Term fails TooManyNodes {
  rewrite.unfold(term_shape, root, max_nodes, seed => grow(table, seed))
}

spec fn grows_into(table: GrowTable, seed: Int, term: Term) -> Bool {
  (symbol, seeds) = grow(table, seed)
  term.symbol == symbol
    and term.children.size == seeds.size
    and every i in 0..seeds.size { grows_into(table, seeds[i], term.children[i]) }
}

// A seed that grows forever has no tree, so it's too large for any limit.
spec fn is_too_large(table: GrowTable, seed: Int, max_nodes: Int) -> Bool {
  every term: Term {
    if grows_into(table, seed, term) { node_count(term) > max_nodes }
  }
}

type GrowCall = Call<Int, Int, Term>

pub fn annotated_unfold(table: GrowTable, root: Int, max_nodes: Int) -> Term fails TooManyNodes {
  claim same as real_unfold
  claim terminates
  claim never panics except [add_to_count]
  claim if succeeds { grows_into(table, root, result) }
  claim if succeeds { node_count(result) <= max_nodes }
  claim if fails { is_too_large(table, root, max_nodes) }
  claim if fails TooManyNodes(failure) { failure.max_nodes == max_nodes }

  if max_nodes < 1 { fail TooManyNodes { max_nodes } }

  spec var seeds: [Int] = [root]  // The seed of each caller, and then that of the call.
  var callers = List<GrowCall>()
  var call = GrowCall.new(grow(table, root))
  var count = 1 + call.waiting.size
  proof call_is_counted(table, root, call, [], 0)
  if count > max_nodes { fail TooManyNodes { max_nodes } }
  loop {
    invariant count <= max_nodes
    invariant count == known_nodes(call) + callers.sum(caller => known_nodes(caller))
    invariant seeds.size == callers.size + 1 and seeds[0] == root
    invariant is_growing(table, seeds[callers.size], call, [])
    invariant every i in 0..callers.size { is_growing(table, seeds[i], callers[i], [seeds[i + 1]]) }
    decreases 2 * (max_nodes - count)
      + passes_left(call)
      + callers.sum(caller => passes_left(caller))

    if call.waiting.pop() is some(seed) {
      spec seeds = seeds + [seed]
      callers.push(call)
      call = Call.new(grow(table, seed))
      count = add_to_count(count, call.waiting.size)
      proof call_is_counted(table, seed, call, [], 0)
      proof callers_are_counted(table, seeds, callers, known_nodes(call))
      if count > max_nodes { fail TooManyNodes { max_nodes } }
    } else {
      answer = term_shape.join(take call.head, take call.answers)
      spec seeds = seeds[..callers.size]
      call = callers.pop() else return answer
      call.answers.push(answer)
    }
  }
}

// Counts a call's node, its finished subtrees and the seeds that it hasn't started.
spec fn known_nodes(call: GrowCall) -> Int {
  1 + call.answers.sum(child => node_count(child)) + call.waiting.size
}

// Each seed takes one pass of the loop to start, and one to finish.
spec fn passes_left(call: GrowCall) -> Int {
  claim result >= 1

  1 + 2 * call.waiting.size
}

// Whether a call is partway through growing this seed. `running` has the seed of the child that
// it's waiting for.
spec fn is_growing(table: GrowTable, seed: Int, call: GrowCall, running: [Int]) -> Bool {
  (symbol, seeds) = grow(table, seed)
  done = call.answers.size
  call.head == symbol
    and seeds.size == done + running.size + call.waiting.size
    and (every i in 0..done { grows_into(table, seeds[i], call.answers[i]) })
    and (every i in 0..running.size { running[i] == seeds[done + i] })
    and every i in 0..call.waiting.size { call.waiting[i] == seeds[seeds.size - 1 - i] }
}

proof fn grows_one_way(table: GrowTable, seed: Int, a: Term, b: Term) {
  require grows_into(table, seed, a), grows_into(table, seed, b)
  claim node_count(a) == node_count(b)

  prove every i in 0..a.children.size {
    node_count(a.children[i]) == node_count(b.children[i])
  } by {
    grows_one_way(table, grow(table, seed).1[i], a.children[i], b.children[i])
  }
}

// Every node that a call has counted is in its seed's tree, as are the `below` nodes that have been
// counted for the child that's running.
proof fn call_is_counted(table: GrowTable, seed: Int, call: GrowCall, running: [Int], below: Int) {
  require is_growing(table, seed, call, running)
  require running.size <= 1
  require if running.first() is some(child) {
    is_too_large(table, child, below - 1)
  } else {
    below == 0
  }

  claim is_too_large(table, seed, known_nodes(call) + below - 1)

  prove every term: Term {
    if grows_into(table, seed, term) { node_count(term) >= known_nodes(call) + below }
  } by {
    done = call.answers.size
    children = term.children
    prove every i in 0..done { node_count(children[i]) == node_count(call.answers[i]) } by {
      grows_one_way(table, grow(table, seed).1[i], children[i], call.answers[i])
    }

    prove children[..done].sum(child => node_count(child))
      == call.answers.sum(child => node_count(child))
  }
}

proof fn callers_are_counted(table: GrowTable, seeds: [Int], callers: [GrowCall], below: Int) {
  require seeds.size == callers.size + 1, is_too_large(table, seeds[callers.size], below - 1)
  require every i in 0..callers.size { is_growing(table, seeds[i], callers[i], [seeds[i + 1]]) }
  claim is_too_large(table, seeds[0], below + callers.sum(caller => known_nodes(caller)) - 1)

  if callers.last() is some(caller) {
    top = callers.size - 1
    call_is_counted(table, seeds[top], caller, [seeds[top + 1]], below)
    callers_are_counted(table, seeds[..=top], callers[..top], below + known_nodes(caller))
  }
}
