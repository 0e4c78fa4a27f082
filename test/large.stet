// Arranges very wide trees and very deep ones, and adjusts very long items, in a built program.

import neighbors { Adjustment, Node, Rule, Style }

type Kind = list | word
type Tree = Node<Kind, Text>

fn check_wide(style: Style<Kind, Text>, rows: Size) {
  row = Tree.group(:list, [:item(:word, "a"), :item(:word, none), :item(:word, "b")])
  text = neighbors.join(style.arrange(List.filled(rows, row)))
  if text != "a, b. ".repeat(rows) { panic("the wide tree came out wrong") }
}

fn check_deep(style: Style<Kind, Text>, levels: Size) {
  var nodes: List<Tree> = [:item(:word, "a")]
  for _ in 0..levels { nodes = [:group(:list, take nodes)] }
  if neighbors.join(style.arrange(nodes)) != "a. " { panic("the deep tree came out wrong") }
}

fn check_adjusted(style: Style<Kind, Text>, rows: Size, quotes: Size) {
  stops: List<Text> = [".", "?", "!"]
  adjusted = style.with_adjustments(
    [
      Adjustment { side: :ends_with, marks: stops, separator: ", ", becomes: " " },
      Adjustment { side: :starts_with, marks: stops, separator: " ", becomes: "" },
      Adjustment { side: :ends_with, marks: stops, separator: ". ", becomes: " " },
    ],
    looks_past: ['”'],
  )

  padding = " ”".repeat(quotes)
  row = Tree.group(:list, [:item(:word, "a?{padding}"), :item(:word, "{padding}!")])
  text = neighbors.join(adjusted.arrange(List.filled(rows, row)))
  if text != "a?{padding}{padding}! ".repeat(rows) { panic("the adjusted tree came out wrong") }
}

fn check_last_two(names: Size, levels: Size) {
  style = Style<Kind, Text>.new([
    Rule { place: :between_only_two, wants: " and " },
    Rule { place: :between_last_two, wants: ", and " },
    Rule { place: :between_any, wants: ", " },
  ])

  name = Tree.item(:word, "a")
  text = neighbors.join(style.arrange([Tree.group(:list, List.filled(names, name))]))
  if text != "a, ".repeat(names - 2) + "a, and a" { panic("the long list came out wrong") }

  // Each group is the last child of the one around it, which only its far end can tell.
  var nodes: List<Tree> = [name]
  for _ in 0..levels { nodes = [name, :group(:list, take nodes)] }
  nested = neighbors.join(style.arrange(nodes))
  if nested != "a and ".repeat(levels) + "a" { panic("the nested lists came out wrong") }
}

fn main() {
  // A separator that combines with itself is the slowest case, since each level of the deep tree
  // then leaves a request standing at the last boundary.
  style = Style<Kind, Text>.new(
    [
      Rule { place: :after(:word), wants: ", " },
      Rule { place: :between_any, wants: " " },
      Rule { place: :after(:list), wants: ". ", reach: :ends },
    ],
    [:absorbs(". ", ", "), :absorbs(", ", " "), :combines(". ", ". ", ". ")],
  )

  check_wide(style, rows: 500_000)
  check_deep(style, levels: 10_000)
  check_adjusted(style, rows: 500_000, quotes: 1)
  check_adjusted(style, rows: 1, quotes: 1_000_000)
  check_last_two(names: 1_000_000, levels: 1_000_000)
}
