#!/bin/sh
# Follows README.md as a new user would: adds the package to an empty project, runs each example, and
# expects the output that's shown under it.
set -eu

package=$(pwd)
project=$(mktemp -d)
trap 'rm -rf "$project"' EXIT

# Prints what's inside the README's nth code block of one language.
block() {
  awk -v fence="\`\`\`$1" -v n="$2" \
    '$0 == "```" { on = 0 } on { print } $0 == fence { on = ++seen == n }' "$package/README.md"
}

cd "$project"
cp "$package/package.stet" .
stet add "$package" local/neighbors

examples=$(grep -c '^```stet$' "$package/README.md")
for n in $(seq "$examples"); do
  block stet "$n" > main.stet
  block text "$n" > expected.txt
  test -s expected.txt

  stet run main.stet > printed.txt
  diff expected.txt printed.txt
done

# The first example has tests of its own, which run on a copy. The copy has a header, and imports the
# package from inside.
block stet 1 | sed 's|^import local/|import |' > expected.txt
sed '1,/^$/d' "$package/tests/readme/first_example.stet" | diff expected.txt -
