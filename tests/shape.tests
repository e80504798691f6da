import rewrite { Children, Shape }
import sim
import tasks
import ./terms { Symbol, Term, term_shape }

type Pair = leaf | pair(Pair, Pair)

const pair_shape = Shape<Pair, Bool> { split, rebuild }

fn split(take tree: Pair) -> (Bool, List<Pair>) {
  match take tree {
    :leaf => (false, [])
    :pair(left, right) => (true, [left, right])
  }
}

fn rebuild(take is_pair: Bool, edit children: Children<Pair>) -> Pair {
  if is_pair { :pair(children.next(), children.next()) } else { :leaf }
}

fn pair_of_leaves(count: Int) -> Pair {
  rewrite.unfold(pair_shape, true, 9, is_root => {
    (is_root, List.filled(if is_root { count } else { 0 }, false))
  })
}

test "rebuild takes its children from left to right" {
  inner = Pair.pair(:leaf, :leaf)
  expect pair_shape.join(true, [inner, :leaf]) == :pair(inner, :leaf)
  expect pair_of_leaves(2) == inner
}

fn rebuild_singly(take symbol: Symbol, edit children: Children<Term>, count: Int) -> Term {
  first = List.filled_by(count, _ => children.next())
  Term { symbol, children: first + children.rest() }
}

test "rebuild gets its children in order if it takes some singly, and then the rest" (term: Term) {
  for count in 0..=term.children.size {
    shape = Shape<Term, Symbol> { ..term_shape, rebuild: rebuild_singly(_, _, count) }
    expect shape.join(term.symbol, term.children) == term
  }
}

test "a node with too few or too many children is a panic, and never a damaged tree" {
  sim.allow_panics(1)
  count = each(0, 1, 3)
  expect tasks.isolated(() => pair_of_leaves(count)) fails tasks.StopReport { reason: :panic, .. }
}
