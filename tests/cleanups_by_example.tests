// Small examples of which assets each call releases, and in what order. The last few are the other
// kinds of tree that can have cleanups.
import rewrite { Budget, Children, Outcome, Shape, TooManyNodes }
import ../test/assets { Asset, Assets, Node, node, shape }
import ./ledger { Ledger }

with Assets = Ledger {}

fn four_nodes() -> Node { node(1, [node(2, []), node(3, [node(4, [])])]) }

fn show(tree: Node) -> Text {
  if tree.children.is_empty() { return "{tree.asset.number}" }
  "{tree.asset.number}[{tree.children.map(show).join(", ")}]"
}

fn total(take tree: Node) -> Int {
  rewrite.fold<Node, Asset, Int>(shape, tree, (asset, totals) => asset.number + totals.sum())
}

test "a fold adds up the assets, and releases each" {
  expect total(node(7, [])) == 7
  expect total(four_nodes()) == 10
  expect Assets.released == [7, 2, 4, 3, 1]
}

fn count_down(max_nodes: Int) -> Node {
  rewrite.unfold(shape, 3, max_nodes, number => {
    (Asset(number), if number > 1 { [number - 1] } else { [] })
  })
}

test "an unfold grows a tree, and releases nothing" {
  tree = count_down(3)
  expect show(tree) == "3[2[1]]" and Assets.released.is_empty()
}

test "an unfold that passes its limit releases what it made" {
  expect count_down(2) fails TooManyNodes { max_nodes: 2 }
  expect Assets.released.sorted() == [2, 3]
}

test "an unfold that passes its limit releases its newest seeds first" {
  expect rewrite.unfold(shape, Asset(1), 3, seed => {
    (Asset(0), [Asset(10 * seed.number), Asset(10 * seed.number + 1)])
  }) fails TooManyNodes { max_nodes: 3 }

  expect Assets.released.filter(number => number > 0) == [1, 10, 101, 100, 11]
}

fn two_to_twenty(_label: Text, tree: Node) -> Node? {
  if tree.asset.number == 2 and tree.children.is_empty() { node(20, []) } else { none }
}

fn normalize(budget: Budget) -> Outcome<Node, Asset, Text> {
  rewrite.normalize(shape, four_nodes(), ["2 to 20"], budget, two_to_twenty)
}

test "a rewrite releases only what it replaces" {
  :finished(tree, 1) = take normalize(100) else panic("there's one step to take")
  expect show(tree) == "1[20, 3[4]]" and Assets.released == [2]
}

test "a paused run has released nothing, and can be resumed" {
  :exhausted(paused) = take normalize(0) else panic("there's one step to take")
  expect Assets.released.is_empty()

  :finished(tree, 1) = take paused.resume(1, two_to_twenty) else panic("one step is enough")
  expect show(tree) == "1[20, 3[4]]" and Assets.released == [2]
}

test "dropping a paused run releases its tree and its waiting replacement" {
  :exhausted(paused) = take normalize(0) else panic("there's one step to take")
  _ = take paused
  expect Assets.released.sorted() == [1, 2, 3, 4, 20]
}

fn two_over_three() -> Node { node(1, [node(2, [node(3, [])]), node(4, [])]) }

test "a fold can move every asset to a new tree, and releasing that goes parents first" {
  mirrored = rewrite.fold<Node, Asset, Node>(shape, two_over_three(), (asset, children) => {
    var parent = Node { asset, children }
    parent.children.reverse()
    parent
  }, has_cleanups: true)

  expect show(mirrored) == "1[4, 2[3]]" and Assets.released.is_empty()

  shape.release(mirrored)
  expect Assets.released == [1, 4, 2, 3]
}

fn prune_two(take tree: Node, budget: Budget) -> Outcome<Node, Asset, Int> {
  rewrite.normalize(shape, tree, [2], budget, (number, subtree) => {
    if subtree.asset.number == number { node(20, []) } else { none }
  }, has_cleanups: true)
}

test "taking a pause's tree releases its replacement, and a step releases a whole subtree" {
  :exhausted(paused) = take prune_two(two_over_three(), 0) else panic("there's one step to take")
  expect Assets.released.is_empty()

  tree = paused.tree()
  expect show(tree) == "1[2[3], 4]" and Assets.released == [20]

  :finished(pruned, 1) = take prune_two(tree, 1) else panic("one step is enough")
  expect show(pruned) == "1[20, 4]" and Assets.released == [20, 2, 3]
}

type Page = image(Asset) | framed(Asset, Page) | columns(Page, Page)
type PageHead = image(Asset) | framed(Asset) | columns

const page_shape = Shape<Page, PageHead> { split: split_page, rebuild: rebuild_page }

fn split_page(take page: Page) -> (PageHead, List<Page>) {
  match take page {
    :image(asset) => (:image(asset), [])
    :framed(asset, inner) => (:framed(asset), [inner])
    :columns(left, right) => (:columns, [left, right])
  }
}

fn rebuild_page(take head: PageHead, edit children: Children<Page>) -> Page {
  match take head {
    :image(asset) => :image(asset)
    :framed(asset) => :framed(asset, children.next())
    :columns => :columns(children.next(), children.next())
  }
}

test "a variant with assets can take its children singly" {
  page = Page.columns(:image(Asset(1)), :framed(Asset(2), :image(Asset(3))))
  outcome = rewrite.normalize(page_shape, page, [3], 100, (number, part) => {
    if part is :image(asset) and asset.number == number { :image(Asset(30)) } else { none }
  })

  expect outcome is :finished(:columns(:image(_), :framed(_, :image(asset))), 1)
    and asset.number == 30
  expect Assets.released == [3]
}

// A node that has a cleanup itself stays whole, so its head is the node without its children.
unique type Layer { id: Int, number: Int, layers: List<Layer> } cleanup Assets.release(id, number)

fn split_layer(take layer: Layer) -> (Layer, List<Layer>) {
  layers = layer.layers.take()
  (layer, layers)
}

fn rebuild_layer(take layer: Layer, edit children: Children<Layer>) -> Layer {
  layer.layers.append(children.rest())
  layer
}

test "a node that has a cleanup itself is grown, folded and released" {
  layer_shape = Shape<Layer, Layer> { split: split_layer, rebuild: rebuild_layer }
  grown = rewrite.unfold(layer_shape, 2, 2, number => {
    (Layer { id: Assets.acquire(), number, layers: [] }, if number > 1 { [number - 1] } else { [] })
  })

  expect rewrite.fold<Layer, Layer, Int>(
    layer_shape,
    grown,
    (layer, totals) => layer.number + totals.sum(),
  ) == 3
  expect Assets.released == [1, 2]
}

type Folder { asset: Asset, entries: Map<Text, Folder> }
type FolderHead { asset: Asset, names: List<Text> }

fn split_folder(take folder: Folder) -> (FolderHead, List<Folder>) {
  var names = List<Text>(), children = List<Folder>()
  for name, child in take folder.entries {
    names.push(name)
    children.push(child)
  }

  (FolderHead { asset: take folder.asset, names }, children)
}

fn rebuild_folder(take head: FolderHead, edit children: Children<Folder>) -> Folder {
  var entries = Map<Text, Folder>()
  for name in head.names {
    match take entries.put(name, children.next()) {
      none => {}
      some(_) => panic("two entries have the same name")
    }
  }

  Folder { asset: take head.asset, entries }
}

test "a tree with assets can keep its children in a Map" {
  folder_shape = Shape<Folder, FolderHead> { split: split_folder, rebuild: rebuild_folder }
  grown = rewrite.unfold(folder_shape, 2, 2, number => {
    head = FolderHead { asset: Asset(number), names: List.filled(number - 1, "inner") }
    (head, List.filled(number - 1, 1))
  })

  expect grown.entries["inner"].asset.number == 1 and Assets.released.is_empty()
}
