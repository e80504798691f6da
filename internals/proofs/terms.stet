// The tree that the proofs are about. A proof covers only the types that it's given, so this one
// can have any shape. Likewise, the proofs stand in for a user's function with a table of its
// answers, since some table agrees with any pure function on all the calls that a run makes.
//
// A loop's invariants can't be written in the generic code, where they'd have to hold for every
// closure that this project passes. So each loop is repeated in this folder with its invariants,
// and `claim same as` proves that whenever the real code returns or fails, the annotated function
// does the same. Its claims are therefore true of the real code.
import rewrite { Children, Shape }
import ../disposals { Disposal }

pub data Term { symbol: Int, children: List<Term> }

pub const term_shape = Shape<Term, Int> { split: split_term, rebuild: rebuild_term }
pub const term_disposal = Disposal(has_cleanups: false)

fn split_term(take term: Term) -> (Int, List<Term>) { (term.symbol, take term.children) }

fn rebuild_term(take symbol: Int, edit children: Children<Term>) -> Term {
  Term { symbol, children: children.rest() }
}

pub spec fn node_count(term: Term) -> Int {
  claim result >= 1

  1 + term.children.sum(child => node_count(child))
}

// How many more passes a fold's loop makes for a call, given the children that it hasn't started.
// Each node takes one pass to start, and one to finish.
pub spec fn passes_left(waiting: [Term]) -> Int {
  claim result >= 1

  1 + 2 * waiting.sum(child => node_count(child))
}

pub proof fn passes_of_children(term: Term, waiting: [Term]) {
  require waiting == term.children.reversed()
  claim passes_left(waiting) == 2 * node_count(term) - 1
}

// A proof's numbers have no limit, and this says that one is an Int that code could hold.
pub spec fn fits(number: Int) -> Bool { Int.min_value() <= number <= Int.max_value() }

// The most items that a real List can hold. A proof's lists have no limit either.
pub const max_list_size = 1 << 48

// Adds to a count of seeds, which overflows at 2^63. The claims excuse this function, and not the
// loop that counts, since that would also excuse a `require` in any function that the loop calls.
pub fn add_to_count(count: Int, more: Int) -> Int { count + more }
