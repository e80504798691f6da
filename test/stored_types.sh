#!/bin/sh
# Stores a function of every type that can be made from a user's tree and head, with one or two
# parameters. Each has a contract that makes all of the package's calls. Stet takes a call of a
# stored function to reach every one of its type, so this compiles only if the package calls none
# of these types.
set -eu

types='Tree Head List<Tree>'
results='() Bool Int Tree Tree? Head Head? List<Tree> (Tree,Tree) (Head,List<Tree>)'
count=0

store() {
  for result in $results; do
    # A Shape's own `split` has this type, so a run does call it.
    if [ "$1 -> $result" = 'take _a: Tree -> (Head,List<Tree>)' ]; then continue; fi

    count=$((count + 1))
    echo "fn own_$count($1) -> $result {
  require is_unchanged()

  panic(\"this is only stored\")
}"
    stores="${stores-}
  _ = [own_$count]"
  done
}

mkdir -p tmp
{
  cat <<'END'
import rewrite { Children, Counting, Place, Shape }

data Head { number: Int }
data Tree { head: Head, children: List<Tree> }

const shape = Shape<Tree, Head> { split, rebuild }

fn split(take tree: Tree) -> (Head, List<Tree>) { (tree.head, take tree.children) }

fn rebuild(take head: Head, edit children: Children<Tree>) -> Tree {
  Tree { head, children: children.rest() }
}

fn keep(_label: Int, tree: Tree) -> Tree? { tree }
fn keep_in(_label: Int, tree: Tree, _scope: Int) -> Tree? { tree }
fn place_of(scope: Int, _head: Head, _left: [Tree]) -> Place<Int> { :open(scope) }
fn no_children(_tree: Tree) -> List<read Tree> { [] }

fn run_each_way(tree: Tree, counting: Counting<Tree, Head>) {
  _ = rewrite.normalize(shape, tree, [0], 0, keep, counting)
  _ = rewrite.normalize_scoped(shape, tree, [0], 0, 0, place_of, keep_in, counting)
  if rewrite.run(shape, tree, :rule(0), 0, keep, counting) is :exhausted(paused) {
    _ = (paused.resume(1, keep), paused.tree())
  }

  scoped = rewrite.run_scoped(shape, tree, :rule(0), 0, 0, place_of, keep_in, counting)
  if scoped is :exhausted(paused) { _ = (paused.resume(1, place_of, keep_in), paused.tree()) }
}

fn is_unchanged() -> Bool {
  tree = rewrite.unfold(shape, 0, 1, number => (Head { number }, [])) catch _ { return false }
  run_each_way(tree, rewrite.every_replacement())
  run_each_way(tree, rewrite.changes_only())
  rewrite.fold<Tree, Head, Int>(shape, tree, (head, _) => head.number)
    == rewrite.fold_borrowed<Tree, Int>(tree, no_children, (node, _) => node.head.number)
}
END

  for first in $types; do
    for first_mode in '' 'take ' 'edit '; do
      store "${first_mode}_a: $first"
      for second in $types; do
        for second_mode in '' 'take ' 'edit '; do
          store "${first_mode}_a: $first, ${second_mode}_b: $second"
        done
      done
    done
  done

  echo "fn main() {$stores
}"
} > tmp/stored_types.stet

stet check tmp/stored_types.stet
