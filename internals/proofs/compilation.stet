// Proves that `compile` lays out the right ops for every strategy.
import ../programs { Branch, Op, OpId, Program, finish }
import ../recursion { Call }
import ./strategies { IntStrategy, labels_of, parts_of, size_of }
import ./terms { add_to_count }

pub type IntOp = Op<Int>
pub type IntProgram = Program<Int>

// Whether the ops that start at `id` have this strategy's layout.
pub spec fn implements(ops: [IntOp], id: Int, strategy: IntStrategy) -> Bool {
  op = ops.get(id) else return false
  match strategy {
    :rule(label) => op is :rules(tried) and tried == [label]
    :rules(labels) => op is :rules(tried) and tried == labels
    :sequence(parts) => implements_sequence(ops, id, parts, 0)
    :choice(parts) => implements_choice(ops, id, parts, 0)
    :repeat(body) =>
      op is :branch(round) and implements(ops, round.first, body) and loops_to(round, id)
    :top_down(body) => {
      op is :branch(both)
        and is_then(both)
        and implements(ops, both.first, body)
        and descends_to(ops, both.otherwise, id)
    }
    :bottom_up(body) => {
      op is :branch(both)
        and is_then(both)
        and descends_to(ops, both.first, id)
        and implements(ops, both.otherwise, body)
    }
    :innermost(body) => {
      op is :branch(both)
        and is_then(both)
        and descends_to(ops, both.first, id)
        and ops.get(both.otherwise) is some(:branch(round))
        and implements(ops, round.first, body)
        and loops_to(round, id)
    }
  }
}

pub spec fn implements_sequence(ops: [IntOp], id: Int, parts: [IntStrategy], from: Int) -> Bool {
  if not (0 <= from < parts.size) { return id == finish }
  ops.get(id) is some(:branch(link))
    and implements(ops, link.first, parts[from])
    and is_then(link)
    and implements_sequence(ops, link.otherwise, parts, from + 1)
}

pub spec fn implements_choice(ops: [IntOp], id: Int, parts: [IntStrategy], from: Int) -> Bool {
  if not (0 <= from < parts.size) { return id == finish }
  ops.get(id) is some(:branch(link))
    and implements(ops, link.first, parts[from])
    and link.if_rewritten == finish
    and implements_choice(ops, link.otherwise, parts, from + 1)
}

spec fn is_then(branch: Branch) -> Bool { branch.if_rewritten == branch.otherwise }

spec fn loops_to(branch: Branch, id: Int) -> Bool {
  branch.if_rewritten == id and branch.otherwise == finish
}

spec fn descends_to(ops: [IntOp], id: Int, target: Int) -> Bool {
  ops.get(id) is some(:children(op)) and op == target
}

// Whether every op that's named exists, and the only ways to an op that isn't earlier are to make a
// rewrite or to go down to a child.
pub spec fn is_ordered(ops: [IntOp]) -> Bool {
  ops.size > 0 and ops[finish] is :finish and every id, op in ops {
    match op {
      :finish | :rules(_) => true
      :branch(branch) =>
        branch.first < id and branch.otherwise < id and branch.if_rewritten < ops.size
      :children(target) => target < ops.size
    }
  }
}

// Whether the ops only ever try labels that this strategy names.
pub spec fn uses_labels_of(ops: [IntOp], strategy: IntStrategy) -> Bool {
  every op in ops {
    if op is :rules(tried) {
      every label in tried { labels_of(strategy).has(label) }
    }
  }
}

pub spec fn is_compiled(program: IntProgram, strategy: IntStrategy) -> Bool {
  is_ordered(program.ops) and implements(program.ops, program.start, strategy)
}

pub fn real_compile(strategy: IntStrategy) -> IntProgram { programs.compile(strategy) }

type CompileCall = Call<read IntStrategy, read IntStrategy, OpId>

pub fn annotated_compile(strategy: IntStrategy) -> IntProgram {
  claim same as real_compile
  claim terminates
  claim never panics except [add_to_count]
  claim is_compiled(result, strategy)
  claim uses_labels_of(result.ops, strategy)

  var program = IntProgram {}
  var callers = List<CompileCall>()
  var call = CompileCall.new(programs.split(strategy))
  var count = 1 + call.waiting.size
  loop {
    invariant count >= 1  // Nothing else reads it. It's here because `recurse` keeps it.
    invariant is_ordered(program.ops)
    invariant head_at(callers, call, 0) == strategy
    invariant uses_labels_of(program.ops, strategy) and is_within(call.head, strategy)
    invariant every caller in callers { is_within(caller.head, strategy) }
    invariant is_compiling(call, []) and has_parts(program.ops, call)
    invariant every i in 0..callers.size {
      is_compiling(callers[i], [head_at(callers, call, i + 1)])
    }

    invariant every caller in callers { has_parts(program.ops, caller) }
    decreases passes_left(call) + callers.sum(caller => passes_left(caller))

    if call.waiting.pop() is some(part) {
      callers.push(call)
      call = Call.new(programs.split(part))
      count = add_to_count(count, call.waiting.size)
      proof size_of_parts(part, call)
    } else {
      spec before = program.ops
      id = add_strategy(edit program, call.head, call.answers)
      prove every caller in callers { has_parts(program.ops, caller) } by {
        still_has_parts(before, program.ops, caller)
      }

      call = callers.pop() else {
        program.start = id
        return program
      }

      call.answers.push(id)
    }
  }
}

spec fn head_at(callers: [CompileCall], call: CompileCall, depth: Int) -> IntStrategy {
  if 0 <= depth < callers.size { callers[depth].head } else { call.head }
}

// Whether a call is partway through its strategy's parts. `running` has the one it's waiting for.
spec fn is_compiling(call: CompileCall, running: [IntStrategy]) -> Bool {
  parts = parts_of(call.head)
  done = call.answers.size
  parts.size == done + running.size + call.waiting.size
    and (every i in 0..running.size { running[i] == parts[done + i] })
    and every i in 0..call.waiting.size { call.waiting[i] == parts[parts.size - 1 - i] }
}

// Each part takes one pass of the loop to start, and one to finish.
spec fn passes_left(call: CompileCall) -> Int {
  claim result >= 1

  1 + 2 * call.waiting.sum(part => size_of(part))
}

proof fn size_of_parts(part: IntStrategy, call: CompileCall) {
  require call.head == part, call.answers.is_empty(), is_compiling(call, [])
  claim passes_left(call) == 2 * size_of(part) - 1

  prove call.waiting == parts_of(part).reversed()

  reversed_sizes(parts_of(part))
  prove size_of(part) == 1 + parts_of(part).sum(inner => size_of(inner))
}

proof fn reversed_sizes(parts: [IntStrategy]) {
  claim parts.reversed().sum(part => size_of(part)) == parts.sum(part => size_of(part))

  if parts.size > 0 { reversed_sizes(parts[1..]) }
}

spec fn is_within(part: IntStrategy, strategy: IntStrategy) -> Bool {
  every label in labels_of(part) { labels_of(strategy).has(label) }
}

spec fn has_parts(ops: [IntOp], call: CompileCall) -> Bool {
  implement_each(ops, call.answers, parts_of(call.head))
}

spec fn implement_each(ops: [IntOp], ids: [OpId], parts: [IntStrategy]) -> Bool {
  ids.size <= parts.size and every i in 0..ids.size { implements(ops, ids[i], parts[i]) }
}

fn add_strategy(edit program: IntProgram, whole: IntStrategy, ids: [OpId]) -> OpId {
  proved require is_ordered(program.ops)
  proved require ids.size == parts_of(whole).size, implement_each(program.ops, ids, parts_of(whole))
  claim is_ordered(program.ops) and (old program.ops).is_prefix_of(program.ops)
  claim implements(program.ops, result, whole)
  claim uses_labels_of(program.ops[(old program.ops).size..], whole)

  spec before = program.ops
  id = match whole {
    :rule(label) => program.add(:rules([label]))
    :rules(labels) => program.add(:rules(labels))
    :sequence(parts) => add_sequence(edit program, ids, parts)
    :choice(parts) => add_choice(edit program, ids, parts)
    :repeat(_) => program.add_repeat(ids[0])
    :top_down(_) => program.add_top_down(ids[0])
    :bottom_up(_) => program.add_bottom_up(ids[0])
    :innermost(_) => program.add_innermost(ids[0])
  }

  proof if ids.size > 0 {
    still_implements(before, program.ops, ids[0], parts_of(whole)[0])
  }

  id
}

fn add_sequence(edit program: IntProgram, ids: [OpId], parts: [IntStrategy]) -> OpId {
  proved require is_ordered(program.ops)
  proved require ids.size == parts.size, implement_each(program.ops, ids, parts)
  claim is_ordered(program.ops) and (old program.ops).is_prefix_of(program.ops)
  claim result < program.ops.size and implements_sequence(program.ops, result, parts, 0)
  claim adds_no_rules(old program.ops, program.ops)

  spec start = program.ops
  var rest = finish
  for at, first in reverse ids {
    // The chain is built from its end, so `rest` runs the parts from `at` on.
    invariant rest < program.ops.size and implements_sequence(program.ops, rest, parts, at)

    spec before = program.ops
    spec later = rest
    rest = program.add_then(first, rest)
    proof still_implements(start, program.ops, first, parts[at])
    proof still_implements_parts(before, program.ops, later, parts, at + 1)
  }

  rest
}

fn add_choice(edit program: IntProgram, ids: [OpId], parts: [IntStrategy]) -> OpId {
  proved require is_ordered(program.ops)
  proved require ids.size == parts.size, implement_each(program.ops, ids, parts)
  claim is_ordered(program.ops) and (old program.ops).is_prefix_of(program.ops)
  claim result < program.ops.size and implements_choice(program.ops, result, parts, 0)
  claim adds_no_rules(old program.ops, program.ops)

  spec start = program.ops
  var rest = finish
  for at, first in reverse ids {
    // The chain is built from its end, so `rest` runs the parts from `at` on.
    invariant rest < program.ops.size and implements_choice(program.ops, rest, parts, at)

    spec before = program.ops
    spec later = rest
    rest = program.add(:branch(Branch { first, if_rewritten: finish, otherwise: rest }))
    proof still_implements(start, program.ops, first, parts[at])
    proof still_implements_parts(before, program.ops, later, parts, at + 1)
  }

  rest
}

spec fn adds_no_rules(ops: [IntOp], more: [IntOp]) -> Bool {
  every id in ops.size..more.size { more[id] is not :rules(_) }
}

// Adding more ops doesn't change what the earlier ones implement.
proof fn still_implements(ops: [IntOp], more: [IntOp], id: Int, strategy: IntStrategy) {
  require ops.is_prefix_of(more), implements(ops, id, strategy)
  claim implements(more, id, strategy)

  if strategy is :sequence(parts) | :choice(parts) {
    still_implements_parts(ops, more, id, parts, 0)
  }

  if ops[id] is :branch(branch) {
    if strategy is :repeat(body) | :top_down(body) {
      still_implements(ops, more, branch.first, body)
    }

    if strategy is :bottom_up(body) { still_implements(ops, more, branch.otherwise, body) }
    if strategy is :innermost(body) and ops[branch.otherwise] is :branch(round) {
      still_implements(ops, more, round.first, body)
    }
  }
}

proof fn still_implements_parts(
  ops: [IntOp],
  more: [IntOp],
  id: Int,
  parts: [IntStrategy],
  from: Int,
) {
  require ops.is_prefix_of(more)
  claim if implements_sequence(ops, id, parts, from) { implements_sequence(more, id, parts, from) }
  claim if implements_choice(ops, id, parts, from) { implements_choice(more, id, parts, from) }

  if 0 <= from < parts.size
      and ops.get(id) is some(:branch(link))
      and implements(ops, link.first, parts[from]) {
    still_implements(ops, more, link.first, parts[from])
    still_implements_parts(ops, more, link.otherwise, parts, from + 1)
  }
}

proof fn still_has_parts(ops: [IntOp], more: [IntOp], call: CompileCall) {
  require ops.is_prefix_of(more), has_parts(ops, call)
  claim has_parts(more, call)

  parts = parts_of(call.head)
  prove every i in 0..call.answers.size { implements(more, call.answers[i], parts[i]) } by {
    still_implements(ops, more, call.answers[i], parts[i])
  }
}

pub proof fn normalizer_is_innermost(labels: List<Int>) {
  claim is_compiled(programs.normalizer(labels), :innermost(:rules(labels)))
}
