#!/bin/sh
# Runs the programs in README.md and DETAILS.md as a newcomer would, by README.md's commands.
set -eu

package=$PWD
work=$(mktemp -d)
trap 'rm -rf "$work"' EXIT

# Prints the example that declares this function.
example() {
  awk -v wanted="fn $1(" '
    /^```/ { if (index(block, wanted)) printf "%s", block; block = ""; next }
    { block = block $0 "\n" }
  ' "$package/README.md" "$package/DETAILS.md"
}

# Prints the first example, with a later one in place of its main.
in_place_of_main() {
  example show | sed '/^fn main/,$d'
  example "$1"
}

# Runs the program that's on standard input.
prints() {
  cat > src/main.stet
  stet run > "$work/printed"
  printf '%s\n' "$@" | diff - "$work/printed"
}

cd "$work"
stet new sums tool empty
cd sums
stet add "$package" trees/rewrite

example show | prints 'x, in 2 steps'
sed '1d; s|^import |import trees/|' "$package/demo/sums.stet" | diff - src/main.stet

in_place_of_main look_up | prints '(1 + (y + x))'
in_place_of_main lower_case | prints '(x + y), 1'
example add_up | prints 'released 7' '7'
