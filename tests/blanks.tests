// Which text is blank, and so is dropped.

import neighbors { Content, Node, Piece, Rule, Style }
import random

type Kind = word

// The soft hyphen and the direction controls.
const invisibles = "\u{ad}\u{61c}\u{200e}\u{200f}\u{202a}\u{202b}\u{202c}\u{202d}\u{202e}"
  + "\u{2066}\u{2067}\u{2068}\u{2069}"

fn is_blank(char: Char) -> Bool { "{char}".is_blank() or invisibles.char_list().has(char) }

fn commas() -> Style<Kind, Text> { Style.new([Rule { place: :between_any, wants: ", " }]) }

fn listed(words: [Str]) -> List<Piece<Kind, Text, Text>> {
  commas().arrange(words.map(word => Node<Kind, Text>.item(:word, word)))
}

test "a word that's only invisible characters changes nothing, not even a reason" {
  middle = each("\u{200e}", "\u{ad}", "\u{2068}\u{2069}", " \u{200f}\u{202c} ")
  pieces = listed(["A", middle, "B"])
  expect neighbors.join(pieces) == "A, B"
  expect pieces == listed(["A", "B"])
}

test "a word with any other character comes out with its invisible ones" {
  middle = each("\u{2068}Bo\u{2069}", "co\u{ad}op", "\u{2061}")
  expect neighbors.join(listed(["A", middle, "B"])) == "A, {middle}, B"
}

test "of all characters, just the blank ones are dropped" {
  for code in 0..=0x10ffff {
    char = Char.of(u32(code)) else continue
    expect listed(["{char}"]).is_empty() == is_blank(char)
  }
}

test "any run of blanks changes nothing, and one more character keeps it all" (
  seed: u64,
  other: Char,
) {
  var rng = random.new(seed)
  blanks = (invisibles + " \t\n\u{a0}\u{200b}\u{3000}\u{feff}").char_list()
  var chars = List.filled_by(rng.below(40), _ => "{blanks[rng.below(blanks.size)]}")
  expect listed(["A", chars.join(""), "B"]) == listed(["A", "B"])

  chars.insert(rng.below(chars.size + 1), "{other}")
  word = chars.join("")
  expect neighbors.join(listed(["A", word, "B"]))
    == if is_blank(other) { "A, B" } else { "A, {word}, B" }
}

test "a variation selector or a Hangul filler is content, though it's invisible" {
  middle = each("\u{fe0f}", "\u{3164}")
  expect neighbors.join(listed(["A", middle, "B"])) == "A, {middle}, B"
}

type Name = distinct Text
type CheckedName = distinct Text

Name is Content {}

CheckedName is Content {
  fn has_content(self) -> Bool { Text(self).has_content() }
}

test "a distinct Text is never empty unless its has_content says so" {
  texts: List<Text> = ["A", "", "B"]
  names = texts.map(text => Node<Kind, Name>.item(:word, Name(text)))
  expect neighbors.join(commas().arrange(names)) == "A, , B"

  checked = texts.map(text => Node<Kind, CheckedName>.item(:word, CheckedName(text)))
  expect neighbors.join(commas().arrange(checked)) == "A, B"
}
