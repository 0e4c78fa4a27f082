#!/bin/sh
# Follows README.md as a new user would: adds the package to an empty project, runs the example, and
# expects the output that's shown under it.
set -eu

package=$(pwd)
project=$(mktemp -d)
trap 'rm -rf "$project"' EXIT

# Prints what's inside the README's code blocks of one language.
blocks() {
  awk -v fence="\`\`\`$1" '$0 == "```" { on = 0 } on { print } $0 == fence { on = 1 }' "$package/README.md"
}

cd "$project"
cp "$package/package.stet" .
blocks stet > main.stet
blocks text > expected.txt
test -s expected.txt

stet add "$package" local/neighbors
stet run main.stet > printed.txt
diff expected.txt printed.txt
