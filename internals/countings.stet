// Says which replacements a run counts as rewrites.

import ./shapes { Shape }

// With no comparer, every replacement counts.
pub type Counting<Tree: Owned, Head: Owned> { internal comparer: Comparer<Tree, Head>? }

// What it takes to compare two trees. These are stored, so that only `changes_only` has to ask for
// types that can be copied and compared. A run and its pauses accept any.
internal data Comparer<Tree: Owned, Head: Owned> {
  copy_tree: fn(Tree) -> Private<Tree>,
  is_same_head: fn(Head, Head) -> Private<Bool>,
}

// Stet takes a call of a stored function to reach every one of its type in the program. No user's
// function can return this, so a run is never taken to call one of theirs in place of ours.
internal data Private<T> { value: T }

pub fn every_replacement<Tree: Owned, Head: Owned>() -> Counting<Tree, Head> {
  Counting { comparer: none }
}

pub fn changes_only<Tree: Owned + Copy, Head: Owned + Equal>() -> Counting<Tree, Head> {
  Counting { comparer: Comparer { copy_tree: copy_of<Tree>, is_same_head: is_same<Head> } }
}

fn copy_of<T: Owned + Copy>(value: T) -> Private<T> { Private { value } }

fn is_same<T: Equal>(first: T, second: T) -> Private<Bool> { Private { value: first == second } }

// Whether a replacement differs from its subtree, in some head or some node's number of children.
// A tree's own `==` would use the call stack, so this takes apart the copies that it's given.
//
// It can't make those copies itself. If generic code only reads its arguments and yet may drop a
// tree, Stet doesn't let that tree's cleanups use the ports that `main` provides.
internal fn Comparer.is_change(
  self,
  shape: Shape<Tree, Head>,
  take tree: Tree,
  take replacement: Tree,
) -> Bool {
  var lefts: List<Tree> = [tree]
  var rights: List<Tree> = [replacement]
  while lefts.pop() is some(left) and rights.pop() is some(right) {
    (left_head, left_children) = shape.split(left)
    (right_head, right_children) = shape.split(right)
    if not @is_same_head(left_head, right_head).value { return true }
    if left_children.size != right_children.size { return true }
    lefts.append(left_children)
    rights.append(right_children)
  }

  false
}
