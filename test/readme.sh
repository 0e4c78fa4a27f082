#!/bin/sh
# Follows README.md as a new user would: adds the package to an empty project, runs each example, and
# expects the output that's shown under it.
set -eu

package=$(pwd)
project=$(mktemp -d)
trap 'rm -rf "$project"' EXIT

# Prints what's inside the README's nth code block of one language.
block() {
  awk -v fence="\`\`\`$1" -v n="$2" \
    '$0 == "```" { on = 0 } on { print } $0 == fence { on = ++seen == n }' "$package/README.md"
}

cd "$project"
cp "$package/package.stet" .
stet add "$package" local/neighbors

examples=$(grep -c '^```stet$' "$package/README.md")
for n in $(seq "$examples"); do
  block stet "$n" > main.stet
  block text "$n" > expected.txt
  test -s expected.txt

  stet run main.stet > printed.txt
  diff expected.txt printed.txt
done

# Users copy the first style, so it has to suit other citations than those that are shown.
{
  block stet 1 | sed '/^  )$/q'
  cat <<'END_OF_MAIN'

  trees: List<List<Node<Field, Text>>> = [
    [cite("Okafor", "On tides", none), cite("Lind", "Salt", none)],
    [cite("Okafor", none, none), cite(none, none, none), cite(none, none, "2004")],
    [cite("Okafor", "On tides", "1999")],
  ]

  for nodes in trees { Console.print(neighbors.join(style.arrange(nodes))) }

  // Whichever fields are missing, each citation reads as it does alone, with a space between two.
  for first in samples() {
    for second in samples() {
      for third in samples() {
        text = neighbors.join(style.arrange([first.node, second.node, third.node]))
        alone = [first.text, second.text, third.text].filter(each => not each.is_empty())
        if text != alone.join(" ") { Console.print("wrong: {text}") }
      }
    }
  }
}

data Sample { node: Node<Field, Text>, text: Text }

fn samples() -> List<Sample> {
  [
    Sample { node: cite(none, none, none), text: "" },
    Sample { node: cite("A", none, none), text: "A." },
    Sample { node: cite(none, "T", none), text: "T." },
    Sample { node: cite(none, none, "Y"), text: "Y." },
    Sample { node: cite("A", "T", none), text: "A. T." },
    Sample { node: cite("A", none, "Y"), text: "A, Y." },
    Sample { node: cite(none, "T", "Y"), text: "T, Y." },
    Sample { node: cite("A", "T", "Y"), text: "A. T, Y." },
  ]
}

fn cite(author: Text?, title: Text?, year: Text?) -> Node<Field, Text> {
  :group(:citation, [:item(:author, author), :item(:title, title), :item(:year, year)])
}
END_OF_MAIN
} > main.stet

cat > expected.txt <<'END'
Okafor. On tides. Lind. Salt.
Okafor. 2004.
Okafor. On tides, 1999.
END

stet run main.stet > printed.txt
diff expected.txt printed.txt
