// Trees that hold one subtree in several places, through `Frozen`.
import rewrite { Children, Shape }

type Shared = leaf | pair(Frozen<Shared>, Frozen<Shared>)

const shared_shape = Shape<Shared, Bool> { split, rebuild }

fn split(take tree: Shared) -> (Bool, List<Shared>) {
  if tree is :pair(left, right) { (true, [left.value, right.value]) } else { (false, []) }
}

fn rebuild(take is_pair: Bool, edit children: Children<Shared>) -> Shared {
  if is_pair {
    :pair(Frozen.of(children.next()), Frozen.of(children.next()))
  } else {
    :leaf
  }
}

fn twice(take tree: Shared) -> Shared {
  child = Frozen.of(tree)
  :pair(child, child)
}

test "a fold visits a shared subtree once for each place that has it" {
  root = twice(twice(:leaf))
  expect rewrite.fold<Shared, Bool, Int>(shared_shape, root, (_, sizes) => 1 + sizes.sum()) == 7
}

test "a traversal offers a shared subtree once for each place that has it" {
  var calls = 0
  outcome = rewrite.run(shared_shape, twice(twice(:leaf)), :bottom_up(:rule(0)), 9, (_, _) => {
    calls += 1
    none
  })

  expect outcome is :finished(_, 0) and calls == 7
}
