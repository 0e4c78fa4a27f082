// A separator gives way to the punctuation of the items beside it.

import neighbors {
  Adjustment, BadAdjustment, Content, Flaw, Node, Piece, Replacement, Rule, Style, join,
}
import ./helpers { printed_reasons, reasons, separators }

type Kind = entry | word | note | code | title | name | author
type Tree = Node<Kind, Text>

fn after(marks: [Str], separator: Str, becomes: Str, kind: Kind? = none) -> Adjustment<Kind, Text> {
  Adjustment { side: :ends_with, marks: marks.map(mark => "{mark}"), separator, becomes, kind }
}

fn before(marks: [Str], separator: Str, becomes: Str) -> Adjustment<Kind, Text> {
  Adjustment { ..after(marks, separator, becomes), side: :starts_with }
}

fn between_any(wants: Str) -> Style<Kind, Text> { Style.new([Rule { place: :between_any, wants }]) }

fn plain_sentences() -> Style<Kind, Text> {
  Style.new([
    Rule { place: :between_any, wants: ". " },
    Rule { place: :after(:entry), wants: ".", reach: :ends },
  ])
}

fn stops() -> List<Adjustment<Kind, Text>> {
  [after([".", "?", "!"], ". ", " "), after([".", "?", "!"], ".", "")]
}

// Any `more` are numbered from 2.
fn sentences(more: [Adjustment<Kind, Text>] = [], looks_past: [Char] = []) -> Style<Kind, Text> {
  plain_sentences().with_adjustments(stops() + more, looks_past)
}

fn words(texts: [Str]) -> List<Tree> { texts.map(text => Tree.item(:word, text)) }

fn entry(children: [Tree]) -> List<Tree> { [:group(:entry, children)] }

// For each separator, the adjustments that its reason names.
fn named(pieces: [Piece<Kind, Text, Text>]) -> List<List<Int>> {
  reasons(pieces).map(reason => reason.replacements.map(made => Int(made.adjustment)))
}

test "a period gives way to an item's own, and the reason says so" {
  nodes = entry(words(["Lind, B.", "Why tides?", "Coasts"]))
  pieces = sentences().arrange(nodes)
  expect join(pieces) == "Lind, B. Why tides? Coasts."
  expect printed_reasons(pieces)[1]
    == "rule 0 wants '. ' between any two; the item before ends with '?', so '. ' becomes ' '"
  expect join(plain_sentences().arrange(nodes)) == "Lind, B.. Why tides?. Coasts."
}

test "the nearest item with content counts, and a separator that prints nothing stays" {
  nodes = entry(words(["Lind", "Why tides?"]) + [:item(:word, none), :item(:word, " ")])
  pieces = sentences().arrange(nodes)
  expect join(pieces) == "Lind. Why tides?"
  some(:separator(separator, reason)) = pieces.last() else panic("a separator comes last")
  expect separator == ""
  expect reason.replacements
    == [Replacement { adjustment: 1, side: :ends_with, mark: "?", separator: ".", becomes: "" }]
}

test "blanks and the style's own characters are looked past, but only within one item" {
  nodes = entry(words(["\u{2068}Lind, B.\u{2069}", "“Why tides?”", "Coasts (2nd ed.)"]))
  style = sentences(looks_past: ['”'])
  expect separators(style.arrange(nodes)) == [" ", " ", "."]
  expect separators(sentences().arrange(nodes)) == [" ", ". ", "."]
  expect separators(style.arrange(entry(words(["Why?", "”", "Coasts"])))) == [" ", ". ", "."]
}

test "only the settled separator is adjusted, and none is added" {
  rules: List<Rule<Kind, Text>> = [
    Rule { place: :before(:note), wants: " (" },
    Rule { place: :after(:note), wants: ")", reach: :ends },
    Rule { place: :after(:entry), wants: ".", reach: :ends },
  ]

  style = Style.new(rules, [:combines(")", ".", ").")]).with_adjustments(stops())
  noted = style.arrange(entry([:item(:word, "Coasts Inc."), :item(:note, "2nd ed.")]))
  expect join(noted) == "Coasts Inc. (2nd ed.)." and named(noted) == [[], []]
  expect join(style.arrange(entry([:item(:word, "Coasts Inc."), :item(:note, none)])))
    == "Coasts Inc."
  expect style.arrange(entry(words(["Tides.", "Coasts"])))[..2]
    == [:item(:word, "Tides."), :item(:word, "Coasts")]
}

test "the longest mark wins, and then an adjustment with a kind" {
  style = sentences([after(["."], ". ", ". ", kind: :code), after(["..."], ". ", " / ")])
  pieces = style.arrange(entry([
    :item(:word, "Wait..."),
    :item(:code, "cd .."),
    :item(:code, "x..."),
    :item(:word, "End"),
  ]))

  expect separators(pieces) == [" / ", ". ", " / ", "."]
  expect named(pieces) == [[3], [2], [3], []]
}

test "a mark's length is in characters, and a tie goes to the earliest adjustment and mark" {
  style = between_any(", ")
    .with_adjustments(
      [after(["”"], ", ", "a"), after(["!", "?", "”"], ", ", "a"), after(["?!"], ", ", "b")],
      looks_past: ['”', '!'],
    )

  expect named(style.arrange(words(["x?!”", "x?”", "x"]))) == [[2], [0]]
  expect printed_reasons(style.arrange(words(["x?\u{ad}!", "x"])))[0].contains("ends with '!'")
}

test "an adjustment's kind is the item's own, and not a group's" {
  style = between_any(". ").with_adjustments([after(["?"], ". ", " ", kind: :title)])
  nodes: List<Tree> = [:group(:title, words(["a?"])), :group(:entry, [:item(:title, "b?")])]
  expect join(style.arrange(nodes + words(["c"]))) == "a?. b? c"
}

test "a mark may have blanks" {
  style = between_any(". ").with_adjustments([after(["."], ". ", " "), after([". "], ". ", "")])
  pieces = style.arrange(words(["Tides. ", "Coasts.", "Bays"]))
  expect join(pieces) == "Tides. Coasts. Bays" and named(pieces) == [[1], [0]]

  spaces = between_any(" ").with_adjustments([after([" "], " ", "")])
  spaced = spaces.arrange(words(["A", " ", "B ", "C"]))
  expect join(spaced) == "A B C" and named(spaced) == [[], [0]]
}

test "the item before goes first, and each side makes one replacement at most" {
  style = between_any(". ")
    .with_adjustments([before([","], " ", ""), after(["."], ". ", " "), after(["."], " ", "_")])

  pieces = style.arrange(words(["King, M.", ", Jr.", "Why"]))
  expect join(pieces) == "King, M., Jr. Why" and named(pieces) == [[1, 0], [1]]
  expect printed_reasons(pieces)[0]
    == [
      "rule 0 wants '. ' between any two",
      "the item before ends with '.', so '. ' becomes ' '",
      "the item after starts with ',', so ' ' becomes ''",
    ].join("; ")

  untouched = style.arrange(words(["King", ", Jr."]))
  expect join(untouched) == "King. , Jr." and named(untouched) == [[]]
}

test "the start of the output has one side, and a replacement doesn't go back through the table" {
  rules: List<Rule<Kind, Text>> = [
    Rule { place: :before(:entry), wants: "(", reach: :ends },
    Rule { place: :before(:word), wants: " ", reach: :ends },
  ]

  style = Style.new(rules, [:absorbs("(", " "), :absorbs(" ", "")])
    .with_adjustments([after(["("], "(", "["), before(["("], "(", "")])
  pieces = style.arrange(entry(words(["(a("])))
  expect join(pieces) == "(a("
  expect printed_reasons(pieces)[0]
    .ends_with("'(' absorbs ' '; the item after starts with '(', so '(' becomes ''")
}

test "the item after is read past an opening quote, if it's of the adjustment's kind" {
  before_i = Adjustment { ..before(["I"], " y ", " e "), kind: :name }
  spanish = between_any(" y ").with_adjustments([before_i], looks_past: ['«'])
  names: List<Tree> = [:item(:name, "Ana"), :item(:name, "«Irene»")]
  expect join(spanish.arrange(names)) == "Ana e «Irene»"
  expect join(spanish.arrange([names[0], :item(:word, "«Irene»")])) == "Ana y «Irene»"
  expect join(spanish.with_adjustments([before_i]).arrange(names)) == "Ana y «Irene»"
}

test "a separator that has combined needs an adjustment of its own" {
  plain = Style<Kind, Text>.new(
    [Rule { place: :after(:author), wants: "." }, Rule { place: :between_any, wants: " " }],
    [:combines(".", " ", ". ")],
  )

  nodes: List<Tree> = [:item(:author, "Lind, B."), :item(:word, "T")]
  missed = plain.with_adjustments([after(["."], ".", "")]).arrange(nodes)
  expect join(missed) == "Lind, B.. T" and named(missed) == [[]]

  both = plain.with_adjustments([after(["."], ".", ""), after(["."], ". ", " ")])
  expect join(both.arrange(nodes)) == "Lind, B. T"
}

test "a style's new adjustments take the place of its old ones" {
  style = sentences(looks_past: ['”']).with_adjustments([after(["?"], ". ", "_")])
  expect join(style.arrange(words(["a.", "b?”", "c?", "d"]))) == "a.. b?”. c?_d"
}

test "an adjustment with no marks, or an empty one, is refused" {
  expect sentences([after([], ". ", " ")]) fails BadAdjustment { adjustment: 2, flaw: :no_marks }
  expect sentences([after([""], ". ", " ")]) fails BadAdjustment {
    adjustment: 2,
    flaw: :empty_mark,
  }

  expect sentences([before([",", ""], " ", "")]) fails BadAdjustment {
    adjustment: 2,
    flaw: :empty_mark,
  }
}

test "two adjustments that replace one separator differently at one mark are refused" {
  expect sentences([after(["?"], ".", "!")]) fails BadAdjustment {
    adjustment: 2,
    flaw: :disagrees_with(1),
  }

  expect sentences([
    after(["?"], ".", "!", kind: :title),
    after([";", "?"], ".", "", kind: :title),
  ]) fails BadAdjustment { adjustment: 3, flaw: :disagrees_with(2) }
}

test "they may differ in kind, side or mark, or be a mere repeat" {
  titled = sentences([after(["?"], ".", "!", kind: :title)])
  expect join(titled.arrange(entry([:item(:title, "a?")]))) == "a?!"

  repeated = sentences([after(["?"], ".", "")]).arrange(entry(words(["a?"])))
  expect join(repeated) == "a?" and named(repeated) == [[1]]

  expect sentences([before(["?"], ".", "!"), after(["??", ";", ";"], ".", "!")]) succeeds
}

test "a refusal can be printed for a person to read" {
  flaws = [Flaw.no_marks, :empty_mark, :disagrees_with(1)]
  expect flaws.map(flaw => "{BadAdjustment { adjustment: 2, flaw }}") == [
    "adjustment 2 has no marks",
    "adjustment 2 has an empty mark",
    "adjustment 2 has a different replacement from adjustment 1, for the same mark and separator",
  ]
}

type Gap = wide | narrow

data Button { label: Text }

Button is Content {
  fn text_for_marks(self) -> Text { @label }
}

// Printing a label isn't saying that it's shown.
data Icon { label: Text }

Icon is Content {}

Icon is Shown {
  fn text(self) -> Text { @label }
}

fn gap_between<Value: Owned + Copy + Content>(first: Value, second: Value) -> Gap? {
  style = Style<Kind, Gap>.new([Rule { place: :between_any, wants: :wide }]).with_adjustments([
    Adjustment { side: :ends_with, marks: ["…", "7"], separator: :wide, becomes: :narrow },
  ])

  nodes: List<Node<Kind, Value>> = [:item(:word, first), :item(:word, second)]
  if style.arrange(nodes)[1] is :separator(gap, _) { gap } else { none }
}

test "a user's type has marks only if it says what it shows, and a number has none" {
  expect gap_between(Button { label: "Save as…" }, Button { label: "Print" }) == :narrow
  expect gap_between(Icon { label: "Save as…" }, Icon { label: "Print" }) == :wide
  expect gap_between(7, 8) == :wide
}
