// The machine that runs a program on a tree. Looking for a rewrite and making it are separate
// calls, so that a run can stop between them when it has no budget left.

import ./countings { Counting }
import ./disposals { Disposal }
import ./programs { Branch, Op, OpId, Program }
import ./shapes { Shape }

pub data Machine<Tree: Owned, Head: Owned, Label: Owned + Copy> {
  shape: Shape<Tree, Head>,
  disposal: Disposal,
  counting: Counting<Tree, Head>,
  ops: List<Op<Label>>,
  next: OpId,
  focus: Tree,                      // The subtree that `next` is about to run on.
  frames: List<Frame<Tree, Head>>,  // What to do as each op finishes, innermost last.
  steps: Int,
}

pub type Frame<Tree: Owned, Head: Owned> =
  | branch(Branch, Int)  // The number is the machine's steps when the branch began.
  | parent(Parent<Tree, Head>)

// An ancestor of the focus, which has been split so that `op` can run on each of its children. The
// child that's being visited is in neither list.
pub data Parent<Tree: Owned, Head: Owned> {
  op: OpId,
  head: Head,
  visited: List<Tree>,
  waiting: List<Tree>,  // The next one is last.
}

pub type Progress<Tree: Owned, Head: Owned, Label: Owned + Copy> =
  | moved(Machine<Tree, Head, Label>)
  | found(Machine<Tree, Head, Label>, Tree)  // A rule would replace the focus with this.
  | finished(Tree, Int)

pub fn Machine.new(
  shape: Shape<Tree, Head>,
  take tree: Tree,
  take program: Program<Label>,
  counting: Counting<Tree, Head>,
  disposal: Disposal,
) -> Machine<Tree, Head, Label> {
  Machine {
    shape,
    disposal,
    counting,
    ops: take program.ops,
    next: program.start,
    focus: tree,
    frames: [],
    steps: 0,
  }
}

// Runs the next op. That may move the focus, but it never changes the whole tree.
pub fn Machine.advance<Tree: Owned, Head: Owned, Label: Owned + Copy, E>(
  take self,
  apply: fn(Label, Tree) -> Tree? fails E,
) -> Progress<Tree, Head, Label> fails E {
  match @ops[@next] {
    :rules(labels) => {
      found = @first_rewrite(labels, apply) catch failure {
        @abandon()
        fail failure
      }

      @next = programs.finish
      replacement = take found else return :moved(self)
      return :found(self, replacement)
    }
    :branch(branch) => {
      @frames.push(:branch(branch, @steps))
      @next = branch.first
    }
    :children(op) => {
      (head, children) = @shape.split(take @focus)
      var parent = Parent<Tree, Head> { op, head, visited: [], waiting: children }
      parent.waiting.reverse()
      (@focus, @next) = parent.visit_next(@shape, edit @frames)
    }
    :finish => {
      frame = @frames.pop() else return :finished(take @focus, @steps)
      match take frame {
        :branch(branch, steps_before) => {
          @next = if @steps > steps_before { branch.if_rewritten } else { branch.otherwise }
        }
        :parent(parent) => {
          (@focus, @next) = parent.with_visited(take @focus).visit_next(@shape, edit @frames)
        }
      }
    }
  }

  :moved(self)
}

internal fn Parent.with_visited(take self, take child: Tree) -> Parent<Tree, Head> {
  @visited.push(child)
  self
}

// Returns the next focus, and the op to run on it. That's the next child, or else the parent
// itself, which is then finished.
internal fn Parent.visit_next(
  take self,
  shape: Shape<Tree, Head>,
  edit frames: List<Frame<Tree, Head>>,
) -> (Tree, OpId) {
  child = @waiting.pop() else return (shape.join(take @head, take @visited), programs.finish)
  op = @op
  frames.push(:parent(self))
  (child, op)
}

// A replacement that doesn't count is dropped, as if its rule had declined. This is inline, so that
// proofs/scoped_moves.stet can follow its loop.
internal inline fn Machine.first_rewrite<Tree: Owned, Head: Owned, Label: Owned + Copy, E>(
  self,
  labels: [Label],
  apply: fn(Label, Tree) -> Tree? fails E,
) -> Tree? fails E {
  for label in labels {
    replacement = apply(label, @focus) else continue
    comparer = @counting.comparer else return replacement
    is_change = comparer.is_change(
      @shape,
      comparer.copy_tree(@focus).value,
      comparer.copy_tree(replacement).value,
    )
    if is_change { return replacement }
  }

  none
}

// Whether the next op moves on from a child, to the next one or back to their parent.
pub fn Machine.is_leaving_child(self) -> Bool {
  @ops[@next] is :finish and @frames.last() is some(:parent(_))
}

// Moves on from the child that the machine has just come to, without running anything on it.
pub fn Machine.pass_over(edit self) { @next = programs.finish }

// Makes the rewrite that `advance` found.
pub fn Machine.rewrite(edit self, take replacement: Tree) {
  // Every step comes here, so a focus that has no cleanups is overwritten where it is. A run of
  // nothing but steps is 15% slower if it's always moved out, and 5% if Disposal makes this choice.
  if @disposal.has_cleanups {
    @disposal.drop_tree(@shape, replace(edit @focus, replacement))
  } else {
    @focus = replacement
  }

  @steps += 1
}

// Drops the machine of a run that has failed.
pub fn Machine.abandon(take self) {
  disposal = @disposal
  shape = @shape
  disposal.drop_pieces(shape, self, machine => machine.into_tree())
}

// Rebuilds each of the focus's ancestors, and returns the whole tree.
pub fn Machine.into_tree(take self) -> Tree {
  var tree = take @focus, frames = take @frames
  while frames.pop() is some(frame) {
    match take frame {
      :branch(_, _) => {}
      :parent(parent) => tree = parent.around(tree, @shape)
    }
  }

  tree
}

pub fn Parent.around(take self, take child: Tree, shape: Shape<Tree, Head>) -> Tree {
  @waiting.reverse()
  @visited.push(child)
  @visited.append(take @waiting)
  shape.join(take @head, take @visited)
}
