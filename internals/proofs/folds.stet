// Proves that a fold stops, with the answer of ordinary recursion.
import rewrite
import ../recursion { Call }
import ./terms {
  Term, add_to_count, fits, max_list_size, passes_left, passes_of_children, term_shape,
}

// Gives a node's answer, from its symbol and its children's answers.
pub type CombineTable = Map<(Int, List<Int>), Int>

fn combine(table: CombineTable, symbol: Int, answers: [Int]) -> Int {
  table.get((symbol, copy answers)) else 0
}

pub fn real_fold(table: CombineTable, term: Term) -> Int {
  rewrite.fold<Term, Int, Int>(term_shape, term, (symbol, answers) => {
    combine(table, symbol, answers)
  })
}

spec fn recursive_fold(table: CombineTable, term: Term) -> Int {
  claim fits(result)

  combine(table, term.symbol, term.children.map(child => recursive_fold(table, child)))
}

type FoldCall = Call<Term, Int, Int>

pub fn annotated_fold(table: CombineTable, term: Term) -> Int {
  claim same as real_fold
  claim terminates
  claim never panics except [add_to_count]
  claim result == recursive_fold(table, term)

  var callers = List<FoldCall>()
  var call = FoldCall.new(term_shape.split(term))
  var count = 1 + call.waiting.size
  loop {
    invariant root_answer(table, callers, answer_of(table, call, [])) == recursive_fold(table, term)
    invariant count >= 1  // Nothing else reads it. It's here because `recurse` keeps it.
    decreases passes_left(call.waiting) + callers.sum(caller => passes_left(caller.waiting))

    if call.waiting.pop() is some(seed) {
      spec node = seed
      callers.push(call)
      call = Call.new(term_shape.split(seed))
      count = add_to_count(count, call.waiting.size)
      proof passes_of_children(node, call.waiting)
    } else {
      answer = combine(table, call.head, call.answers)
      call = callers.pop() else return answer
      call.answers.push(answer)
    }
  }
}

// The answer that a call will have. `running` has the answer of the child that it's waiting for.
spec fn answer_of(table: CombineTable, call: FoldCall, running: [Int]) -> Int {
  claim fits(result)

  later = call.waiting.reversed().map(child => recursive_fold(table, child))
  answers = call.answers + running + later
  is_real_list = answers.size <= max_list_size and every answer in answers { fits(answer) }
  if is_real_list { combine(table, call.head, answers) } else { 0 }
}

// The answer that the root will have, if the innermost caller is given this one.
spec fn root_answer(table: CombineTable, callers: [FoldCall], answer: Int) -> Int {
  caller = callers.last() else return answer
  root_answer(table, callers[..callers.size - 1], answer_of(table, caller, [answer]))
}
