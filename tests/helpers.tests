// What the tests share for making trees and reading outputs.

import neighbors { Entry, Node, Piece, Reason, Rule, Style }

// Arranges the nodes by a style that has these rules and this table.
pub fn arranged<Kind: Owned + Copy + Equal>(
  rules: [Rule<Kind, Text>],
  nodes: [Node<Kind, Text>],
  entries: [Entry<Text>] = [],
) -> List<Piece<Kind, Text, Text>> {
  Style.new(rules, entries).arrange(nodes)
}

// The same, as one text.
pub fn written<Kind: Owned + Copy + Equal>(
  rules: [Rule<Kind, Text>],
  nodes: [Node<Kind, Text>],
  entries: [Entry<Text>] = [],
) -> Text {
  neighbors.join(arranged(rules, nodes, entries))
}

pub fn separators<Kind: Owned, Value: Owned, Separator: Owned + Copy>(
  pieces: [Piece<Kind, Value, Separator>],
) -> List<Separator> {
  pieces.filter_map(piece => if piece is :separator(separator, _) { separator } else { none })
}

pub fn reasons<Kind: Owned + Copy, Value: Owned, Separator: Owned + Copy>(
  pieces: [Piece<Kind, Value, Separator>],
) -> List<Reason<Kind, Separator>> {
  pieces.filter_map(piece => if piece is :separator(_, reason) { reason } else { none })
}

pub fn printed_reasons<Kind: Owned + Copy + Shown, Value: Owned, Separator: Owned + Copy + Shown>(
  pieces: [Piece<Kind, Value, Separator>],
) -> List<Text> {
  reasons(pieces).map(reason => "{reason}")
}

// For each separator, the rule and the depth of each of its requests.
pub fn asks<Kind: Owned + Copy>(pieces: [Piece<Kind, Text, Text>]) -> List<List<(Int, Int)>> {
  reasons(pieces).map(reason => {
    reason.requests.map(request => (Int(request.rule), Int(request.depth)))
  })
}

// Puts a node inside this many groups of one kind.
pub fn nested<Kind: Owned + Copy>(
  take node: Node<Kind, Text>,
  kind: Kind,
  levels: Size,
) -> List<Node<Kind, Text>> {
  var nodes: List<Node<Kind, Text>> = [take node]
  for _ in 0..levels { nodes = [:group(kind, take nodes)] }
  nodes
}
