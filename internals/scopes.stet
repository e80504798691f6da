// Follows a machine down and up its tree, to give rules their scopes and keep it out of closed
// children. A plain run has no use for this, and doesn't pay for it.

import ./machines { Machine, Progress }

// What a scope function says about a child.
pub type Place<Scope: Owned> = open(Scope) | closed

// The scopes on the way from the root to a machine's focus. They can't go stale, since they depend
// only on what's above the focus and to the left of that way, and a rewrite changes only the focus.
pub data Scopes<Scope: Owned> {
  root: Scope,
  below: List<Scope> = [],        // Innermost last.
  is_focus_closed: Bool = false,  // If so, it has no scope, and the machine is about to leave it.
}

// Runs a machine's next op. If that comes to a child, it asks for the child's place.
pub fn Scopes.advance<Scope: Owned, Tree: Owned, Head: Owned, Label: Owned + Copy, E>(
  edit self,
  take machine: Machine<Tree, Head, Label>,
  place_of: fn(Scope, Head, [Tree]) -> Place<Scope> fails E,
  apply: fn(Label, Tree, Scope) -> Tree? fails E,
) -> Progress<Tree, Head, Label> fails E {
  var kept_frames = machine.frames.size
  if machine.is_leaving_child() {
    @leave()
    kept_frames -= 1
  }

  var progress = machine.advance((label, tree) => apply(label, tree, @innermost()))

  // A machine adds a parent's frame each time that it comes to one of that parent's children.
  if edit progress is :moved(moved) and moved.frames.get(kept_frames) is some(:parent(parent)) {
    place = place_of(@innermost(), parent.head, parent.visited) catch failure {
      if take progress is :moved(failed) { failed.abandon() }
      fail failure
    }

    @enter(place)
    if @is_focus_closed { moved.pass_over() }
  }

  progress
}

internal fn Scopes.innermost(self) -> read Scope { @below.last() else @root }

internal fn Scopes.enter(edit self, take place: Place<Scope>) {
  match take place {
    :open(scope) => @below.push(scope)
    :closed => @is_focus_closed = true
  }
}

internal fn Scopes.leave(edit self) {
  if @is_focus_closed { @is_focus_closed = false } else { _ = @below.pop() }
}
