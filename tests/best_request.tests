// The separator that wins a boundary stands for the best request there.

import neighbors { Entry, Node, Rule }
import ./helpers { arranged, asks, printed_reasons, written }

type Kind = citation | author
type Wish = Rule<Kind, Text>

const semicolon = Wish { place: :between(:citation, :citation), wants: "; " }
const comma = Wish { place: :between(:author, :author), wants: ", " }
const period = Wish { place: :after(:author), wants: ". " }
const slash = Wish { place: :before(:author), wants: " / " }
const dash = Wish { place: :after(:author), wants: " - " }

const citations: List<Node<Kind, Text>> = [
  :group(:citation, [:item(:author, "A")]),
  :group(:citation, [:item(:author, "B")]),
]

test "what absorbs the best request wins, in any order of the rules" {
  var rules = [semicolon, comma, period]
  rules.swap(0, each(0..3))
  rules.swap(1, each(1..3))
  expect written(rules, citations) == "A; B"
  expect written(rules, citations, [:absorbs(". ", "; ")]) == "A. B"
  expect written(rules, citations, [:absorbs(". ", ": "), :absorbs(": ", "; ")]) == "A. B"
}

test "the requests in its reason keep their depths" {
  pieces = arranged([semicolon, comma, period], citations, [:absorbs(". ", "; ")])
  expect asks(pieces) == [[(2, 1), (0, 0), (1, 1)]]
  expect printed_reasons(pieces)[0]
    .ends_with("'. ' absorbs '; '; '. ' overrules ', ', as the table has no entry for them")
}

test "if several absorb the best request, their own ranks choose among them" {
  expect written([semicolon, comma, period, slash], citations, [:absorbs(" / ", "; ")]) == "A / B"

  both: List<Entry<Text>> = [:absorbs(" / ", "; "), :absorbs(". ", "; ")]
  expect written([semicolon, comma, period, slash], citations, both) == "A. B"
  expect written([semicolon, comma, slash, period], citations, both) == "A / B"
}

test "a reason names just one that absorbs the best request, and another may win" {
  entries: List<Entry<Text>> = [:absorbs(" / ", "; "), :absorbs(". ", "; ")]
  pieces = arranged([semicolon, slash, period], citations, entries)
  expect neighbors.join(pieces) == "A / B"
  expect printed_reasons(pieces)[0]
    .ends_with("'. ' absorbs '; '; ' / ' overrules '. ', as the table has no entry for them")
}

test "absorbing any other request gains nothing" {
  expect written([semicolon, comma, period, slash], citations, [:absorbs(" / ", ", ")]) == "A; B"
}

test "a combination stands for the best request if a part does, or if it absorbs one that does" {
  rules = [semicolon, comma, period, slash]
  joined = Entry<Text>.combines(". ", " / ", ". / ")
  expect written(rules, citations, [joined, :absorbs(". ", "; ")]) == "A. / B"
  expect written(rules, citations, [joined, :absorbs(". / ", "; ")]) == "A. / B"
  expect written(rules, citations, [joined]) == "A; B"
}

test "all that absorb a combination stand for the best request, and not just the first" {
  star = Wish { place: :after(:author), wants: " * " }
  entries: List<Entry<Text>> = [
    :combines("; ", ", ", ";, "),
    :absorbs(" / ", ";, "),
    :absorbs(" * ", ";, "),
  ]
  expect written([semicolon, comma, period, slash, star], citations, entries) == "A / B"
  expect written([semicolon, comma, period, star, slash], citations, entries) == "A * B"
}

test "a second copy of the best request's separator doesn't stand for it, if the two don't merge" {
  second = Wish { place: :before(:author), wants: "; " }
  entries: List<Entry<Text>> = [
    :combines("; ", "; ", ";; "),
    :combines(". ", "; ", ".; "),
    :absorbs(" - ", ".; "),
  ]

  // The best request combines with the period, and the dash absorbs that. The copy outranks the
  // dash.
  expect written([semicolon, second, period, dash], citations, entries) == "A - B"
}

test "what absorbs a combination of the best request wins" {
  rules = [semicolon, comma, period, slash, dash]
  expect written(rules, citations, [:combines("; ", " / ", "; / "), :absorbs(" - ", "; / ")])
    == "A - B"
}
