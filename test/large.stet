// Arranges a very wide tree and a very deep one, in a built program.

import neighbors { Node, Rule, Style }

type Kind = list | word
type Tree = Node<Kind, Text>

fn check_wide(style: Style<Kind, Text>, rows: Size) {
  row = Tree.group(:list, [:item(:word, "a"), :item(:word, none), :item(:word, "b")])
  text = neighbors.join(style.arrange(List.filled(rows, row)))
  if text != "a, b. ".repeat(rows) { panic("the wide tree came out wrong") }
}

fn check_deep(style: Style<Kind, Text>, levels: Size) {
  var nodes: List<Tree> = [:item(:word, "a")]
  for _ in 0..levels { nodes = [:group(:list, take nodes)] }
  if neighbors.join(style.arrange(nodes)) != "a. " { panic("the deep tree came out wrong") }
}

fn main() {
  // A separator that combines with itself is the slowest case, since each level of the deep tree
  // then leaves a request standing at the last boundary.
  style = Style<Kind, Text>.new(
    [
      Rule { place: :after(:word), wants: ", " },
      Rule { place: :between_any, wants: " " },
      Rule { place: :after(:list), wants: ". ", reach: :ends },
    ],
    [:absorbs(". ", ", "), :absorbs(", ", " "), :combines(". ", ". ", ". ")],
  )

  check_wide(style, rows: 500_000)
  check_deep(style, levels: 10_000)
}
