type Kind = word | phrase
type Tree = Node<Kind, Text>

test "items and groups are listed in reading order" {
  nodes: List<Tree> = [:item(:word, "a"), :group(:phrase, [:item(:word, "b"), :item(:word, "c")])]
  expect flatten(nodes)
    == [:item(:word, "a"), :open(:phrase), :item(:word, "b"), :item(:word, "c"), :close]
}

test "a missing value, blank text and a group of empty pieces are all dropped" {
  empties: List<Tree> = [
    :item(:word, none),
    :item(:word, ""),
    :item(:word, " \t\n\u{a0}"),
    :group(:phrase, []),
    :group(:phrase, [:group(:phrase, [:item(:word, none)]), :item(:word, "")]),
  ]

  expect flatten(empties).is_empty()

  nodes: List<Tree> = [:group(:phrase, empties + [:item(:word, " a ")] + empties)]
  expect flatten(nodes) == [:open(:phrase), :item(:word, " a "), :close]
}

test "0 is content" {
  nodes: List<Node<Kind, Int>> = [:item(:word, 0)]
  expect flatten(nodes) == [:item(:word, 0)]
}

test "a zero-width space, a direction control and a soft hyphen are all blank" {
  nodes = ["\u{200b}", "\u{200e}", "\u{feff}", "\u{ad}"].map(text => Tree.item(:word, text))
  expect flatten(nodes).is_empty()
}

data Menu { entries: Size }

Menu is Content {
  fn has_content(self) -> Bool { @entries > 0 }
}

test "a user's type says for itself when it's empty" {
  nodes: List<Node<Kind, Menu>> = [
    :item(:word, Menu { entries: 0 }),
    :item(:word, Menu { entries: 2 }),
  ]
  expect flatten(nodes) == [:item(:word, Menu { entries: 2 })]
}
