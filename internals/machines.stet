// The machine that runs a program on a tree. Looking for a rewrite and making it are separate
// calls, so that a run can stop between them when it has no budget left.

import ./programs { Branch, Op, OpId, Program }

pub type Machine<Tree: Owned, Label: Owned + Copy> {
  ops: List<Op<Label>>,
  next: OpId,
  focus: Tree,          // The subtree that `next` is about to run on.
  frames: List<Frame>,  // What to do as each op finishes, innermost last.
  pub readonly steps: Int,
}

type Frame = branch(Branch, Int)  // The number is the machine's steps when the branch began.

pub fn Machine.new(take tree: Tree, take program: Program<Label>) -> Machine<Tree, Label> {
  Machine { ops: take program.ops, next: program.start, focus: tree, frames: [], steps: 0 }
}

// Runs until a rule applies, and returns what that rule would replace the focus with. It returns
// none if the program finishes first.
pub fn Machine.find_rewrite<Tree: Owned, Label: Owned + Copy, E>(
  take self,
  apply: fn(Label, Tree) -> Tree? fails E,
) -> (Machine<Tree, Label>, Tree?) fails E {
  loop {
    match @ops[@next] {
      :rules(labels) => {
        replacement = first_rewrite(labels, @focus, apply)
        @next = programs.finish
        if replacement is not none { return (self, replacement) }
      }
      :branch(branch) => {
        @frames.push(:branch(branch, @steps))
        @next = branch.first
      }
      :finish => {
        frame = @frames.pop() else return (self, none)
        match take frame {
          :branch(branch, steps_before) => {
            @next = if @steps > steps_before { branch.if_rewritten } else { branch.otherwise }
          }
        }
      }
    }
  }
}

fn first_rewrite<Tree: Owned, Label: Owned + Copy, E>(
  labels: [Label],
  tree: Tree,
  apply: fn(Label, Tree) -> Tree? fails E,
) -> Tree? fails E {
  for label in labels {
    replacement = apply(label, tree)
    if replacement is not none { return replacement }
  }

  none
}

// Makes the rewrite that `find_rewrite` returned.
pub fn Machine.rewrite(edit self, take replacement: Tree) {
  @focus = replacement
  @steps += 1
}

pub fn Machine.into_tree(take self) -> Tree { take @focus }
