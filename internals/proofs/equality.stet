// Proves that comparing two trees by their shape stops, with the answer that `==` gives.
import rewrite { Counting }
import ../countings { Comparer }
import ./terms { Term, node_count, term_shape }

pub fn counting_for(is_changes_only: Bool) -> Counting<Term, Int> {
  if is_changes_only { rewrite.changes_only() } else { rewrite.every_replacement() }
}

// Whether this is one of the two that a user can make.
pub spec fn is_counting(counting: Counting<Term, Int>) -> Bool {
  counting == counting_for(true) or counting == counting_for(false)
}

fn real_is_change(comparer: Comparer<Term, Int>, term: Term, replacement: Term) -> Bool {
  proved require counting_for(true).comparer == some(comparer)

  comparer.is_change(term_shape, term, replacement)
}

pub fn annotated_is_change(comparer: Comparer<Term, Int>, term: Term, replacement: Term) -> Bool {
  proved require counting_for(true).comparer == some(comparer)
  claim same as real_is_change
  claim terminates
  claim never panics
  claim result == (replacement != term)

  var lefts: List<Term> = [term]
  var rights: List<Term> = [replacement]
  while lefts.pop() is some(left) and rights.pop() is some(right) {
    invariant lefts.size == rights.size and (lefts == rights) == (term == replacement)
    decreases lefts.sum(subtree => node_count(subtree))

    (left_head, left_children) = term_shape.split(left)
    (right_head, right_children) = term_shape.split(right)
    if not comparer.is_same_head(left_head, right_head).value { return true }
    if left_children.size != right_children.size { return true }
    lefts.append(left_children)
    rights.append(right_children)
  }

  false
}
