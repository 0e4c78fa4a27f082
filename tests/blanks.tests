// Which text is blank, and so is dropped.

import neighbors { Node, Piece, Rule, Style }

type Kind = word

fn arranged(words: [Str]) -> List<Piece<Kind, Text, Text>> {
  style = Style<Kind, Text>.new([Rule { place: :between_any, wants: ", " }])
  style.arrange(words.map(word => Node<Kind, Text>.item(:word, word)))
}

test "a word that's only invisible marks changes nothing, not even a reason" {
  middle = each("\u{200e}", "\u{ad}", "\u{2068}\u{2069}", " \u{200f}\u{202c} ")
  pieces = arranged(["A", middle, "B"])
  expect neighbors.join(pieces) == "A, B"
  expect pieces == arranged(["A", "B"])
}

test "a word with any other character comes out with its marks" {
  middle = each("\u{2068}Bo\u{2069}", "co\u{ad}op", "\u{2061}")
  expect neighbors.join(arranged(["A", middle, "B"])) == "A, {middle}, B"
}
