// Proves that a fold of a borrowed tree stops, with the answer of ordinary recursion.
import rewrite
import ../recursion { Call }
import ./terms { Term, add_to_count, fits, max_list_size, passes_left, passes_of_children }

// Gives a node's answer, from the whole node and its children's answers.
pub type NodeTable = Map<(Term, List<Int>), Int>

fn combine(table: NodeTable, term: Term, answers: [Int]) -> Int {
  table.get((copy term, copy answers)) else 0
}

fn children_of(term: Term) -> List<read Term> {
  claim result.size == term.children.size
  claim every i, child in term.children { result[i] == child }

  var children = List<read Term>()
  for child in term.children { children.push(child) }
  children
}

// This is inline so that stopping.stet can follow its loop.
pub inline fn real_fold_borrowed(table: NodeTable, term: Term) -> Int {
  rewrite.fold_borrowed<Term, Int>(term, children_of, (node, answers) => {
    combine(table, node, answers)
  })
}

spec fn recursive_fold(table: NodeTable, term: Term) -> Int {
  claim fits(result)

  combine(table, term, term.children.map(child => recursive_fold(table, child)))
}

type BorrowedCall = Call<read Term, read Term, Int>

pub fn annotated_fold_borrowed(table: NodeTable, term: Term) -> Int {
  claim same as real_fold_borrowed
  claim terminates
  claim never panics except [add_to_count, "deep values"]
  claim result == recursive_fold(table, term)

  var callers = List<BorrowedCall>()
  var call = BorrowedCall.new((term, children_of(term)))
  var count = 1 + call.waiting.size
  loop {
    invariant root_answer(table, callers, answer_of(table, call, [])) == recursive_fold(table, term)
    invariant count >= 1  // Nothing else reads it. It's here because `recurse` keeps it.
    decreases passes_left(call.waiting) + callers.sum(caller => passes_left(caller.waiting))

    if call.waiting.pop() is some(node) {
      callers.push(call)
      call = Call.new((node, children_of(node)))
      count = add_to_count(count, call.waiting.size)
      prove call.waiting.reversed() == node.children
      prove answer_of(table, call, []) == recursive_fold(table, node)
      proof passes_of_children(node, call.waiting)
    } else {
      answer = combine(table, call.head, call.answers)
      call = callers.pop() else return answer
      call.answers.push(answer)
    }
  }
}

// The answer that a call will have. `running` has the answer of the child that it's waiting for.
spec fn answer_of(table: NodeTable, call: BorrowedCall, running: [Int]) -> Int {
  claim fits(result)

  later = call.waiting.reversed().map(child => recursive_fold(table, child))
  answers = call.answers + running + later
  is_real_list = answers.size <= max_list_size and every answer in answers { fits(answer) }
  if is_real_list { combine(table, call.head, answers) } else { 0 }
}

// The answer that the root will have, if the innermost caller is given this one.
spec fn root_answer(table: NodeTable, callers: [BorrowedCall], answer: Int) -> Int {
  caller = callers.last() else return answer
  root_answer(table, callers[..callers.size - 1], answer_of(table, caller, [answer]))
}
