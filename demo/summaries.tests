// Sums up an outcome in words, given a way to show its tree.
import rewrite { Outcome, ScopedOutcome }

pub fn summary<Tree: Owned, Head: Owned, Label: Owned + Copy>(
  take outcome: Outcome<Tree, Head, Label>,
  show: fn(take Tree) -> Text,
) -> Text {
  match take outcome {
    :finished(tree, steps) => in_words("finished", steps, show(tree))
    :exhausted(paused) => in_words("exhausted", paused.steps(), show(paused.tree()))
  }
}

// A scoped outcome has the same cases, but it's another type.
pub fn scoped_summary<Tree: Owned, Head: Owned, Label: Owned + Copy, Scope: Owned>(
  take outcome: ScopedOutcome<Tree, Head, Label, Scope>,
  show: fn(take Tree) -> Text,
) -> Text {
  match take outcome {
    :finished(tree, steps) => in_words("finished", steps, show(tree))
    :exhausted(paused) => in_words("exhausted", paused.steps(), show(paused.tree()))
  }
}

fn in_words(ending: Str, steps: Int, tree: Str) -> Text { "{ending} at {tree} after {steps}" }
