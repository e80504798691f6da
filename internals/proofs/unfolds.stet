// Proves that an unfold grows the tree of ordinary recursion, and keeps to its limit.
import rewrite { TooManyNodes }
import ../recursion { Call }
import ./terms { Term, term_shape }

// Gives a seed's symbol and its children's seeds. It may have cycles, which grow forever.
pub type GrowTable = Map<Int, (Int, List<Int>)>

fn grow(table: GrowTable, seed: Int) -> (Int, List<Int>) { table.get(seed) else (0, []) }

pub fn unfold(table: GrowTable, root: Int, max_nodes: Int) -> Term fails TooManyNodes {
  rewrite.unfold(term_shape, root, max_nodes, seed => grow(table, seed))
}

spec fn grows_into(table: GrowTable, seed: Int, term: Term) -> Bool {
  (symbol, seeds) = grow(table, seed)
  term.symbol == symbol
    and term.children.size == seeds.size
    and every i in 0..seeds.size { grows_into(table, seeds[i], term.children[i]) }
}

spec fn node_count(term: Term) -> Int { 1 + term.children.sum(child => node_count(child)) }

type GrowCall = Call<Int, Int, Term>

pub fn annotated_unfold(table: GrowTable, root: Int, max_nodes: Int) -> Term fails TooManyNodes {
  claim same as unfold
  claim if succeeds { grows_into(table, root, result) }
  claim if succeeds { node_count(result) <= max_nodes }

  spec var seeds: [Int] = [root]  // The seed of each caller, and then that of the call.
  var callers = List<GrowCall>()
  var call = GrowCall.new(grow(table, root))
  var count = 1 + call.waiting.size
  if count > max_nodes { fail TooManyNodes { max_nodes } }
  loop {
    invariant count <= max_nodes
    invariant count == known_nodes(call) + callers.sum(caller => known_nodes(caller))
    invariant seeds.size == callers.size + 1 and seeds[0] == root
    invariant is_growing(table, seeds[callers.size], call, [])
    invariant every i in 0..callers.size { is_growing(table, seeds[i], callers[i], [seeds[i + 1]]) }

    if call.waiting.pop() is some(seed) {
      spec seeds = seeds + [seed]
      callers.push(call)
      call = Call.new(grow(table, seed))
      count += call.waiting.size
      if count > max_nodes { fail TooManyNodes { max_nodes } }
    } else {
      answer = term_shape.join(take call.head, take call.answers)
      spec seeds = seeds[..callers.size]
      call = callers.pop() else return answer
      call.answers.push(answer)
    }
  }
}

// Counts a call's node, its finished subtrees and the seeds that it hasn't started.
spec fn known_nodes(call: GrowCall) -> Int {
  1 + call.answers.sum(child => node_count(child)) + call.waiting.size
}

// Whether a call is partway through growing this seed. `running` has the seed of the child that
// it's waiting for.
spec fn is_growing(table: GrowTable, seed: Int, call: GrowCall, running: [Int]) -> Bool {
  (symbol, seeds) = grow(table, seed)
  done = call.answers.size
  call.head == symbol
    and seeds.size == done + running.size + call.waiting.size
    and (every i in 0..done { grows_into(table, seeds[i], call.answers[i]) })
    and (every i in 0..running.size { running[i] == seeds[done + i] })
    and every i in 0..call.waiting.size { call.waiting[i] == seeds[seeds.size - 1 - i] }
}
