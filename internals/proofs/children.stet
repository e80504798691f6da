// The other proofs' `rebuild` takes its children all at once. This proves that it makes no
// difference to take any number of them one at a time first, as a node with fixed fields does.
import rewrite { Children }
import ./terms { Term }

fn take_at_once(edit children: Children<Term>) -> List<Term> { children.rest() }

pub fn take_some_singly(edit children: Children<Term>, count: Int) -> List<Term> {
  proved require 0 <= count <= children.last_first.size
  claim same as take_at_once

  spec all = children.last_first.reversed()
  var taken = List<Term>()
  for at in 0..count {
    invariant taken == all[..at] and children.last_first.reversed() == all[at..]

    taken.push(children.next())
  }

  taken + children.rest()
}
