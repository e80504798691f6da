// Strategies, and the flat programs that they're compiled to. A run refers to its place in a
// program by a number, so it never has to copy a strategy or recurse over one.

import ./recursion

// Says which rules to try, where and in what order. A strategy never fails: it makes some rewrites
// or none.
pub type Strategy<Label: Owned + Copy> =
  | rule(Label)
  | rules(List<Label>)
  | sequence(List<Strategy<Label>>)
  | choice(List<Strategy<Label>>)
  | repeat(Strategy<Label>)
  | top_down(Strategy<Label>)
  | bottom_up(Strategy<Label>)
  | innermost(Strategy<Label>)

// A position in a program's list of ops.
pub type OpId = Size

pub type Op<Label: Owned + Copy> =
  | finish
  | rules(List<Label>)  // Rewrites the node by the first of these that applies.
  | branch(Branch)
  | children(OpId)  // Runs that op on each child, from left to right.

// Runs `first`, and goes on with one of the others, according to whether it made any rewrite.
pub data Branch { first: OpId, if_rewritten: OpId, otherwise: OpId }

// Every program's first op is `:finish`.
pub const finish: OpId = 0

pub data Program<Label: Owned + Copy> { ops: List<Op<Label>> = [:finish], start: OpId = finish }

// This is inline, and calls `recurse` itself, so that proofs/stopping.stet can follow its loop.
pub inline fn compile<Label: Owned + Copy>(strategy: Strategy<Label>) -> Program<Label> {
  var program = Program<Label> {}
  start = recursion.recurse<read Strategy<Label>, read Strategy<Label>, OpId>(
    strategy,
    whole => split(whole),
    (whole, parts) => program.add_strategy(whole, parts),
    recursion.allow_any_count,
    recursion.drop_calls,
  )

  program.start = start
  program
}

// The program for `:innermost(:rules(labels))`.
pub fn normalizer<Label: Owned + Copy>(labels: [Label]) -> Program<Label> {
  var program = Program<Label> {}
  rules = program.add(:rules(labels))
  program.start = program.add_innermost(rules)
  program
}

internal fn split<Label: Owned + Copy>(
  strategy: Strategy<Label>,
) -> (read Strategy<Label>, List<read Strategy<Label>>) {
  var parts = List<read Strategy<Label>>()
  match strategy {
    :rule(_) | :rules(_) => {}
    :sequence(items) | :choice(items) => for item in items { parts.push(item) }
    :repeat(body) | :top_down(body) | :bottom_up(body) | :innermost(body) => parts.push(body)
  }

  (strategy, parts)
}

// Adds a strategy's own ops, given where each of its parts starts.
fn Program.add_strategy(edit self, whole: Strategy<Label>, parts: [OpId]) -> OpId {
  match whole {
    :rule(label) => @add(:rules([label]))
    :rules(labels) => @add(:rules(labels))
    :sequence(_) => @add_sequence(parts)
    :choice(_) => @add_choice(parts)
    :repeat(_) => @add_repeat(parts[0])
    :top_down(_) => @add_top_down(parts[0])
    :bottom_up(_) => @add_bottom_up(parts[0])
    :innermost(_) => @add_innermost(parts[0])
  }
}

internal fn Program.add(edit self, take op: Op<Label>) -> OpId {
  @ops.push(op)
  @ops.size - 1
}

internal fn Program.add_sequence(edit self, parts: [OpId]) -> OpId {
  var rest = finish
  for first in reverse parts { rest = @add_then(first, rest) }
  rest
}

internal fn Program.add_then(edit self, first: OpId, second: OpId) -> OpId {
  @add(:branch(Branch { first, if_rewritten: second, otherwise: second }))
}

internal fn Program.add_choice(edit self, parts: [OpId]) -> OpId {
  var rest = finish
  for first in reverse parts {
    rest = @add(:branch(Branch { first, if_rewritten: finish, otherwise: rest }))
  }

  rest
}

// The ops below loop, by naming an op that's about to be added. Each way back comes after a rewrite
// or goes down to a child, which is why a budget of rewrites ends every run.

internal fn Program.add_repeat(edit self, body: OpId) -> OpId {
  again = @ops.size
  @add(:branch(Branch { first: body, if_rewritten: again, otherwise: finish }))
}

internal fn Program.add_top_down(edit self, body: OpId) -> OpId {
  again = @ops.size + 1
  children = @add(:children(again))
  @add_then(body, children)
}

internal fn Program.add_bottom_up(edit self, body: OpId) -> OpId {
  again = @ops.size + 1
  children = @add(:children(again))
  @add_then(children, body)
}

// A rewrite can make new work anywhere in its replacement, so that's then traversed from the
// bottom.
internal fn Program.add_innermost(edit self, body: OpId) -> OpId {
  again = @ops.size + 2
  children = @add(:children(again))
  node = @add(:branch(Branch { first: body, if_rewritten: again, otherwise: finish }))
  @add_then(children, node)
}
