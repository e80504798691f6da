// Decides how a call lets go of a subtree. `Machine.rewrite` has the one shortcut, for speed.
//
// Stet's own drop runs cleanups by recursion, so a very deep tree that has any must be taken apart.
// Generic code can't see whether a type has cleanups, and taking every dropped tree apart would
// make Frozen ones quadratic, so the user has to say. They tell each call and not the Shape,
// because another field or type parameter there would break patterns and claims in their programs.

import ./shapes { Shape }

// Each method is passed the shape, so that a machine doesn't have to carry a second copy of it.
pub type Disposal { pub readonly has_cleanups: Bool }

pub fn Disposal.new(has_cleanups: Bool) -> Disposal { Disposal { has_cleanups } }

internal fn Disposal.drop_tree<Tree: Owned, Head: Owned>(
  self,
  shape: Shape<Tree, Head>,
  take tree: Tree,
) {
  if @has_cleanups { shape.release(tree) }
}

// Drops something that holds a tree in pieces. They're only put together if there are cleanups.
internal fn Disposal.drop_pieces<Tree: Owned, Head: Owned, Pieces>(
  self,
  shape: Shape<Tree, Head>,
  take pieces: Pieces,
  into_tree: fn(take Pieces) -> Tree,
) {
  if @has_cleanups { shape.release(into_tree(pieces)) }
}

// Drops values that each hold some subtrees, which `take_subtrees` moves out.
internal fn Disposal.drop_holders<Tree: Owned, Head: Owned, Holder>(
  self,
  shape: Shape<Tree, Head>,
  take holders: List<Holder>,
  take_subtrees: fn(edit Holder) -> List<Tree>,
) {
  if not @has_cleanups { return }

  for holder in take holders {
    var emptied = holder
    for subtree in take take_subtrees(edit emptied) { shape.release(subtree) }
  }
}
