// How the package takes a user's tree apart, and puts it together again.

// Describes a recursive type. A node's Head is all of it but its children, such as a tag or an
// operator. Both functions move the children, so that a walk never has to copy a subtree.
//
// They have to undo each other: rebuilding a split node gives that node, and splitting a rebuilt
// node gives the head and the children that it was built from.
pub data Shape<Tree: Owned, Head: Owned> {
  split: fn(take Tree) -> (Head, List<Tree>),
  rebuild: fn(take Head, edit Children<Tree>) -> Tree,
}

// The children of a node that's being rebuilt. This isn't a plain List, because a list pattern
// copies what it matches, which would make every walk of a deep tree quadratic.
//
// `Any` promises that its methods never drop a tree. They're called by `rebuild`, which is stored
// and so can't run a cleanup.
pub type Children<Tree: Owned + Any> { internal last_first: List<Tree> }

// Takes the leftmost child that hasn't been taken yet.
pub fn Children.next(edit self) -> Tree {
  @last_first.pop() else panic("rebuild asked for more children than the node has")
}

// Takes all the children that haven't been taken yet, from left to right.
pub fn Children.rest(edit self) -> List<Tree> {
  var rest = @last_first.take()
  rest.reverse()
  rest
}

// Builds a node from its head and its children. It panics unless `rebuild` takes them all, since a
// subtree would otherwise vanish silently.
pub fn Shape.join(self, take head: Head, take children: List<Tree>) -> Tree {
  children.reverse()
  var unused = Children { last_first: children }
  node = @rebuild(head, edit unused)
  if not unused.last_first.is_empty() { panic("rebuild left some of the node's children unused") }
  node
}

// Drops a tree a node at a time, parents first. Stet's own drop runs cleanups by recursion, and so
// overflows the stack on a very deep tree that has any. For other trees it's safe, and faster.
pub fn Shape.release(self, take tree: Tree) {
  var waiting: List<Tree> = [tree]  // The next one is last.

  // No tree has this many nodes. The range lets a caller prove that this stops, whatever its shape.
  for _ in 0..Int.max_value() {
    node = waiting.pop() else return
    var parts = @split(node)
    parts.1.reverse()
    waiting.append(take parts.1)
  }
}
