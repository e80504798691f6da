// The tree that every check of cleanups uses, whose nodes each own an asset. It's here and not in
// tests/, because cleanups_at_depth.stet is a program, which can't import a .tests file.
import rewrite { Children, Shape }

pub port Assets {
  acquire() -> Int  // Returns the new asset's id.
  release(id: Int, number: Int)
  held_count() -> Int
}

// The number is for a test to choose, and several assets may have the same one.
pub unique type Asset { pub readonly id: Int, pub readonly number: Int }
  cleanup Assets.release(id, number)

pub fn Asset.new(number: Int) -> Asset { Asset { id: Assets.acquire(), number } }

pub data Node { asset: Asset, children: List<Node> }

pub fn node(number: Int, take children: List<Node>) -> Node {
  Node { asset: Asset(number), children }
}

pub const shape = Shape<Node, Asset> { split, rebuild }

fn split(take tree: Node) -> (Asset, List<Node>) { (take tree.asset, take tree.children) }

fn rebuild(take asset: Asset, edit children: Children<Node>) -> Node {
  Node { asset, children: children.rest() }
}
