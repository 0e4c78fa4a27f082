#!/bin/sh
# Adds the package to an empty project, and releases a program whose types are its own.
set -eu

package=$(pwd)
project=$(mktemp -d)
trap 'rm -rf "$project"' EXIT

cd "$project"
cp "$package/package.stet" .
cat > main.stet <<'END'
import local/neighbors { Adjustment, Content, Node, Rule, Style }

type Gap = pixels(Int) | label(Text) | line

data Button { label: Text }

Button is Content {
  fn text_for_marks(self) -> Text { "{@label}…" }
}

fn main() {
  nodes: List<Node<Int, Text>> = [:item(0, "a"), :item(1, "b")]
  gaps = Style<Int, Gap>.new(
    [Rule { place: :after(0), wants: :pixels(4) }, Rule { place: :before(1), wants: :line }],
    [:absorbs(:line, :pixels(4))],
  )

  widths = Style<Int, u8>.new([Rule { place: :between_any, wants: 8 }])
  Console.print("{neighbors.join(gaps.arrange(nodes))} {neighbors.join(widths.arrange(nodes))}")

  buttons = ["Save as", "Open"].map(label => Node<Int, Button>.item(0, Button { label }))
  adjusted = gaps.with_adjustments(
    [Adjustment { side: :ends_with, marks: ["…"], separator: :pixels(4), becomes: :line }],
  )

  if adjusted.arrange(buttons)[1] is :separator(gap, _) { Console.print("{gap}") }
}
END

stet add "$package" local/neighbors

# A proof that's found for one type may not be found for another. So a program that claims nothing
# must be left nothing to prove, and then its types can't matter.
stet prove -v main.stet > proved.txt 2>&1 || true
if grep claim proved.txt; then
  echo "the package makes its user prove a claim"
  exit 1
fi

stet release main.stet
test "$(out/main)" = "alineb a8b
line"

# That holds of a program that must not panic, too.
cat > careful.stet <<'END'
must not panic

import local/neighbors { Node, Rule, Style }

fn main() {
  style = Style<Int, u8>.new([Rule { place: :between_last_two, wants: 8 }])
  nodes: List<Node<Int, Text>> = [:item(0, "a"), :item(0, "b")]
  Console.print("{style.arrange(nodes).size}")
}
END

stet prove -v careful.stet > proved.txt 2>&1
if grep claim proved.txt; then
  echo "the package makes its user prove a claim, to rule out a panic"
  exit 1
fi

# A user who does want a claim for their own types states it themselves, as README.md says.
cat > claimed.stet <<'END'
import local/neighbors { Node, Piece, Style }

pub type Gap = hair | thin | space | wide | line

pub fn lay_out(style: Style<Int, Gap>, nodes: [Node<Int, Text>]) -> List<Piece<Int, Text, Gap>> {
  claim every i in 1..result.size { result[i - 1] is :item(_, _) or result[i] is :item(_, _) }

  style.arrange(nodes)
}
END

stet prove --thorough claimed.stet
