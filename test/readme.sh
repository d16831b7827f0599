#!/bin/sh
# Runs README.md's two programs as it tells a new user to, and compares what they print with the
# output that it gives.
set -eu

package=$PWD
work=$(mktemp -d)
trap 'rm -rf "$work"' EXIT

# Prints the README's code block with this language and number.
block() {
  awk -v fence='```'"$1" -v wanted="$2" '
    /^```/ { is_inside = ($0 == fence && ++count == wanted); next }
    is_inside
  ' "$package/README.md"
}

cd "$work"
stet new app tool empty
cd app
stet add "$package" local/widgets

for number in 1 2; do
  block stet "$number" > src/main.stet
  block text "$number" > ../expected
  stet run > ../printed
  diff ../expected ../printed
done
