// Trees whose cleanups use a port that `main` provides. Stet checks that for a program in a way
// that it doesn't for a test.
import rewrite { Children, Shape }

const depth = 10

port Assets {
  acquire()
  release()
  held_count() -> Int
}

type Counter { held: Int = 0 }

Counter is Assets {
  fn acquire(edit self) { @held += 1 }
  fn release(edit self) { @held -= 1 }
  fn held_count(self) -> Int { @held }
}

unique type Asset { number: Int } cleanup Assets.release()
type Node { asset: Asset, children: List<Node> }

const shape = Shape<Node, Asset> { split, rebuild }

fn split(take tree: Node) -> (Asset, List<Node>) { (take tree.asset, take tree.children) }

fn rebuild(take asset: Asset, edit children: Children<Node>) -> Node {
  Node { asset, children: children.rest() }
}

fn Asset.new(number: Int) -> Asset {
  Assets.acquire()
  Asset { number }
}

fn node(number: Int, take children: List<Node>) -> Node {
  Node { asset: Asset.new(number), children }
}

fn chain() -> Node {
  var tree = node(0, [])
  for _ in 0..depth { tree = node(0, [tree]) }
  tree
}

fn check(title: Str, work: fn() -> Bool) {
  start = Clock.monotonic()
  if not work() { panic("a call ended in the wrong way") }
  if Assets.held_count() != 0 { panic("the assets weren't each released once") }
  Console.print("{title}: {(Clock.monotonic() - start).ms()} ms")
}

fn check_all() {
  check("a step", () => {
    rewrite.run(shape, chain(), :rule(0), 1, (_, _) => node(1, [])) is :finished(_, 1)
  })
}

fn main() {
  with Assets = Counter {} { check_all() }
}
