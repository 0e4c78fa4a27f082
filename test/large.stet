// Arranges a very wide tree and a very deep one, and adjusts very long items, in a built program.

import neighbors { Adjustment, Node, Rule, Style }

type Kind = list | word
type Tree = Node<Kind, Text>

fn check_wide(style: Style<Kind, Text>, rows: Size) {
  row = Tree.group(:list, [:item(:word, "a"), :item(:word, none), :item(:word, "b")])
  text = neighbors.join(style.arrange(List.filled(rows, row)))
  if text != "a, b. ".repeat(rows) { panic("the wide tree came out wrong") }
}

fn check_deep(style: Style<Kind, Text>, levels: Size) {
  var nodes: List<Tree> = [:item(:word, "a")]
  for _ in 0..levels { nodes = [:group(:list, take nodes)] }
  if neighbors.join(style.arrange(nodes)) != "a. " { panic("the deep tree came out wrong") }
}

fn check_adjusted(style: Style<Kind, Text>, rows: Size, quotes: Size) {
  stops: List<Text> = [".", "?", "!"]
  adjusted = style.with_adjustments(
    [
      Adjustment { side: :ends_with, marks: stops, separator: ", ", becomes: " " },
      Adjustment { side: :starts_with, marks: stops, separator: " ", becomes: "" },
      Adjustment { side: :ends_with, marks: stops, separator: ". ", becomes: " " },
    ],
    looks_past: ['”'],
  )

  padding = " ”".repeat(quotes)
  row = Tree.group(:list, [:item(:word, "a?{padding}"), :item(:word, "{padding}!")])
  text = neighbors.join(adjusted.arrange(List.filled(rows, row)))
  if text != "a?{padding}{padding}! ".repeat(rows) { panic("the adjusted tree came out wrong") }
}

fn main() {
  // A separator that combines with itself is the slowest case, since each level of the deep tree
  // then leaves a request standing at the last boundary.
  style = Style<Kind, Text>.new(
    [
      Rule { place: :after(:word), wants: ", " },
      Rule { place: :between_any, wants: " " },
      Rule { place: :after(:list), wants: ". ", reach: :ends },
    ],
    [:absorbs(". ", ", "), :absorbs(", ", " "), :combines(". ", ". ", ". ")],
  )

  check_wide(style, rows: 500_000)
  check_deep(style, levels: 10_000)
  check_adjusted(style, rows: 500_000, quotes: 1)
  check_adjusted(style, rows: 1, quotes: 1_000_000)
}
