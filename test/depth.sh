#!/bin/sh
# Runs a program that imports the package on deep trees, in each way that it can be built.
set -eu

package=$PWD
project=$(mktemp -d)
trap 'rm -rf "$project"' EXIT
cd "$project"
stet new . tool empty > /dev/null
stet add "$package" you/treeview > /dev/null

cat > src/main.stet <<'END'
import you/treeview { Role, Tree }

fn role_of(node: Tree<Role>) -> Role { node.value }

fn main() {
  [argument] = Env.args() else panic("the argument is a depth")
  depth = argument.to_int() else panic("a depth is a number")
  var source = Tree<Role> { value: :shown }
  for _ in 0..depth { source = Tree { value: :shown, children: [source] } }

  deepest = List.filled(depth, 0)
  done = treeview.translate(source, role_of, [:delete(deepest)])
  if done.edits != [:delete(deepest)] { panic("wrong answer") }
}
END

for depth in 1000 10000; do
  for flag in "" --js --wasm; do
    echo "stet run $flag, $depth levels"
    stet run $flag src/main.stet -- "$depth"
  done
done
