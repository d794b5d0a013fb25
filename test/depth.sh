#!/bin/sh
# Makes each call on trees as deep as README.md allows, in a program that imports the package, and in
# each way that it can be built.
set -eu

package=$PWD
project=$(mktemp -d)
trap 'rm -rf "$project"' EXIT
cd "$project"
stet new . tool empty > /dev/null
stet add "$package" you/treeview > /dev/null

cat > src/main.stet <<'END'
import you/treeview { Policy, Role, Tree, ViewEdit }

data Value { role: Role, level: F64, name: Text = "a node" }

fn role_of(node: Tree<Value>) -> Role { node.value.role }

fn check(is_right: Bool) {
  if not is_right { panic("wrong answer") }
}

// The root has a line of nodes below it. The deepest is shown, and the rest have the given role.
fn line(depth: Int, role: Role, level: F64) -> Tree<Value> {
  var node = Tree { value: Value { role: :shown, level } }
  for _ in 1..depth {
    node = Tree { value: Value { role, level }, children: [node] }
  }

  Tree { value: Value { role: :shown, level }, children: [node] }
}

fn make_each_call(depth: Int, role: Role, level: F64) {
  source = line(depth, role, level)
  view = treeview.view(source, role_of)
  deepest = List.filled(depth, 0)
  row = List.filled(if role == :shown { depth } else { 1 }, 0)
  check(source.get(deepest) is not none)

  // Looking up or updating a long chain gives a long path for each value, which takes gigabytes.
  target = if role == :merged { row[..0] } else { row[..] }
  found = treeview.source_paths(source, role_of, target)
  check((found is none) == (role == :hidden))
  check(treeview.source_paths_of_each(source, role_of, [copy target]) == [found])

  var lists: List<List<ViewEdit<Value>>> = [[:insert(row, Tree { value: [source.value] })]]
  if view.get(target) is some(node) {
    lists.push([:update(target, node.value), :delete(row)])
    lists.push([:move(row, [0]), :delete([0])])
    lists.push([:insert([1], view.children[0]), :move([0], [1]), :delete([1])])
  }

  if role == :merged { lists.push([:split([0], depth - 1), :delete([0, 0])]) }
  for edits in lists {
    check(treeview.edited_view(copy view, edits).value.size == 1)
    for drops in [false, true] {
      done = treeview.complete(source, role_of, edits, Policy { drops_emptied_wrappers: drops })
      edited = (copy source).edited(done.translation.edits)
      check(edited == done.translation.source or level.is_nan())
    }
  }

  if role == :shown {
    check(treeview.translate(source, role_of, [:delete(row)]).edits == [:delete(deepest)])
  }
}

fn main() {
  [argument] = Env.args() else panic("the argument is a depth")
  depth = argument.to_int() else panic("a depth is a number")
  for role in Role.all {
    // A view that holds a NaN is checked by another walk.
    for level in [0.0, F64.nan()] { make_each_call(depth, role, level) }
  }
}
END

# Runs a command at 1,000 levels, and at the depth in README.md's row for a build.
check() {
  depth=$(sed -n "s/^| $1[^|]*| \([0-9,]*\) |\$/\1/p" "$package/README.md" | tr -d ,)
  if [ -z "$depth" ]; then
    echo "README.md gives no depth for $1"
    exit 1
  fi

  shift
  echo "$* $depth"
  "$@" 1000
  "$@" "$depth"
}

check Native stet run src/main.stet --
check JavaScript stet run --js src/main.stet --
check Wasm stet run --wasm src/main.stet --

stet build src/main.stet -o native > /dev/null
check Native ./native
stet build src/main.stet --js js > /dev/null
check JavaScript node js/main.js
