// Says which replacements a run counts as rewrites.

import ./shapes { Shape }

// The comparison is stored, so that only `changes_only` has to ask more of a user's types. A run
// and its pauses accept any.
pub type Counting<Tree: Owned, Head: Owned> {
  internal are_equal: (fn(Shape<Tree, Head>, Tree, Tree) -> Bool)?,
}

pub fn every_replacement<Tree: Owned, Head: Owned>() -> Counting<Tree, Head> {
  Counting { are_equal: none }
}

pub fn changes_only<Tree: Owned + Copy, Head: Owned + Equal>() -> Counting<Tree, Head> {
  Counting { are_equal: shapes.are_equal<Tree, Head> }
}

// Returns a rule's answer for a subtree, or none if that doesn't count.
pub fn Counting.counted(self, shape: Shape<Tree, Head>, tree: Tree, take answer: Tree?) -> Tree? {
  if answer is some(replacement) and @are_equal is some(are_equal) {
    if are_equal(shape, tree, replacement) { return none }
  }

  answer
}
