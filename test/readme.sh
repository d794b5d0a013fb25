#!/bin/sh
# Runs each example of README.md in a new project that imports the package, as a reader would. Code
# in this folder is allowed more than that, such as printing an edit. An example has to print just
# what its "// prints" comments say.
set -eu

package=$PWD
project=$(mktemp -d)
trap 'rm -rf "$project"' EXIT
cd "$project"
stet new . tool empty > /dev/null
stet add "$package" you/treeview > /dev/null

count=$(grep -c '^```stet' "$package/README.md")
for number in $(seq "$count"); do
  awk -v wanted="$number" '/^```/ { inside = /stet/ && ++seen == wanted; next } inside' \
    "$package/README.md" > src/main.stet
  sed -n 's|.*// prints ||p' src/main.stet > expected.txt
  stet run src/main.stet > printed.txt
  diff expected.txt printed.txt
done
