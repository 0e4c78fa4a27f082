import random

type Field = citation | author | title | source | journal | volume | year

fn citation_style() -> Style<Field, Text> {
  Style.new(
    [
      Rule { place: :between(:author, :author), wants: ", " },
      Rule { place: :before(:title), wants: ". " },
      Rule { place: :before(:source), wants: ". " },
      Rule { place: :between_any, wants: ", ", parent: :source },
      Rule { place: :before(:year), wants: " (", reach: :ends },
      Rule { place: :after(:year), wants: ")", reach: :ends },
      Rule { place: :after(:citation), wants: ".", reach: :ends },
      Rule { place: :between(:citation, :citation), wants: "\n" },
    ],
    [
      :absorbs(" (", ". "),
      :absorbs(". ", ", "),
      :combines(")", ".", ")."),
      :combines(".", "\n", ".\n"),
      :combines(").", "\n", ").\n"),
    ],
  )
}

fn citation(authors: [Str], title: Str, journal: Str, volume: Str, year: Str) -> Node<Field, Text> {
  source: Node<Field, Text> =
    :group(:source, [:item(:journal, journal), :item(:volume, volume), :item(:year, year)])
  :group(
    :citation,
    authors.map(name => Node<Field, Text>.item(:author, name)) + [:item(:title, title), source],
  )
}

fn written(nodes: [Node<Field, Text>]) -> Text { join(citation_style().arrange(nodes)) }

test "a citation stays tidy as its fields vanish" {
  expect written([citation(["Ada", "Bo"], "Tides", "Nature", "7", "1999")])
    == "Ada, Bo. Tides. Nature, 7 (1999)."
  expect written([citation(["Ada", "", "Bo"], "", "Nature", "", "")]) == "Ada, Bo. Nature."
  expect written([citation(["Ada"], "Tides", "", "", "1999")]) == "Ada. Tides (1999)."
  expect written([citation([], "Tides", "", "", "")]) == "Tides."
}

test "an empty tree gives nothing, even with rules that reach the ends" {
  expect citation_style().arrange(List<Node<Field, Text>>()).is_empty()
  expect citation_style().arrange([citation([""], "", "", "", "")]).is_empty()
}

test "a rule that reaches the ends stands at the start too" {
  expect written([citation([], "", "", "", "1999")]) == " (1999)."
}

test "two groups of one kind aren't mistaken for one, with or without an empty one between" {
  first = citation(["Ada"], "", "", "", "1999")
  second = citation(["Bo"], "", "", "", "")
  expect written([first, second]) == "Ada (1999).\nBo."
  expect written([first, citation([], "", "", "", ""), second]) == "Ada (1999).\nBo."
}

test "a separator comes with every request that met there, and how they were settled" {
  pieces = citation_style().arrange([citation([], "Tides", "", "", "1999")])
  expect pieces[0] == :item(:title, "Tides")
  expect pieces[1] == :separator(" (", Reason {
    requests: [
      Request { rule: 2, place: :before(:source), wants: ". ", depth: 1 },
      Request { rule: 4, place: :before(:year), wants: " (", depth: 2 },
    ],
    steps: [:absorbs(" (", ". ")],
  })
}

test "a style needs no table, and refuses one that contradicts itself" {
  rules: List<Rule<Field, Text>> = [Rule { place: :between_any, wants: " " }]
  expect join(Style.new(rules).arrange([citation(["Ada"], "Tides", "", "7", "")])) == "Ada Tides 7"
  expect Style.new(rules, [:absorbs(",", "."), :absorbs(".", ",")]) fails Contradiction {
    entry: 1,
    clash: :absorb_each_other,
  }
}

test "a reason can be printed for a person to read" {
  style = Style<Field, Text>.new(
    [
      Rule { place: :after(:author), wants: "," },
      Rule { place: :between(:author, :title), wants: "." },
      Rule { place: :between_any, wants: "." },
      Rule { place: :before(:title), wants: "(" },
      Rule { place: :before(:title), wants: "/" },
    ],
    [:absorbs(".", ","), :combines(".", "(", ". (")],
  )

  pieces = style.arrange([citation(["Ada"], "Tides", "", "", "")])
  :separator(_, reason) = pieces[1] else panic("a separator follows the author")
  expect "{reason}"
    == [
      "rule 0 wants ',' after author",
      "rule 1 wants '.' between author and title",
      "rule 2 wants '.' between any two",
      "rule 3 wants '(' before title",
      "rule 4 wants '/' before title",
      "'.' absorbs ','",
      "'.' is repeated",
      "'.' and '(' combine into '. ('",
      "'. (' overrules '/', as the table has no entry for them",
    ].join("; ")
}

test "every entry of a long table counts, in whatever order they're listed" (seed: u64) {
  // Each number below 100 absorbs the one before it, and combines with its own negative.
  var entries = List<Entry<Int>>()
  for n in 1..100 {
    entries.push(:absorbs(n, n - 1))
    entries.push(:combines(n, -n, 1000 + n))
  }

  var rng = random.new(seed)
  rng.shuffle(edit entries)
  n = 1 + rng.below(99)
  rules = [0, -n, n].map(wants => Rule<Field, Int> { place: :between_any, wants })
  pieces = Style.new(rules, entries).arrange([citation(["Ada"], "Tides", "", "", "")])
  expect join(pieces) == "Ada{1000 + n}Tides"
}

fn nested(title: Str, levels: Size) -> List<Node<Field, Text>> {
  var nodes: List<Node<Field, Text>> = [:item(:title, title)]
  for _ in 0..levels { nodes = [:group(:volume, take nodes)] }
  nodes
}

test "a very deep group is arranged, and changes nothing if it's empty" {
  levels = 3_000_000
  expect written(nested("Tides", levels)) == "Tides"
  expect written(nested("", levels) + nested("Tides", 0)) == "Tides"
}

type Order = ascending | descending | shuffled

// A test that takes too many steps fails, which is what limits the time here.
test "a table is quick to build, in any order, and however much of it follows from the rest" {
  // Each width absorbs this many of the next smaller ones, and so all that are smaller.
  listed = each(1, 50, 500)
  var entries = List<Entry<Int>>()
  for wide in 0..500 {
    for narrow in max(wide - listed, 0)..wide { entries.push(:absorbs(wide, narrow)) }
  }

  var rng = random.new(1)
  match each(Order.all) {
    :ascending => {}
    :descending => entries.reverse()
    :shuffled => rng.shuffle(edit entries)
  }

  rules = [8, 499, 16].map(wants => Rule<Field, Int> { place: :between_any, wants })
  pieces = Style.new(rules, entries).arrange([citation(["Ada"], "Tides", "", "", "")])
  expect join(pieces) == "Ada499Tides"
}

test "a rule between citations wins over an earlier one between authors, whatever its reach" {
  reach = each(Reach.all)
  style = Style<Field, Text>.new([
    Rule { place: :between(:author, :author), wants: ", ", reach },
    Rule { place: :between(:citation, :citation), wants: "; " },
  ])

  nodes = [citation(["Ada"], "", "", "", ""), citation(["Bo"], "", "", "", "")]
  expect join(style.arrange(nodes)) == "Ada; Bo"
}

test "reach makes no difference to a rule between any two" {
  style = Style<Field, Text>.new([Rule { place: :between_any, wants: "|", reach: each(Reach.all) }])
  nodes = [citation(["Ada"], "", "", "", ""), citation(["Bo"], "", "", "", "")]
  expect join(style.arrange(nodes)) == "Ada|Bo"
}

test "brackets are all kept only as far as the table's entries go" {
  rules: List<Rule<Field, Text>> = [Rule { place: :after(:volume), wants: ")", reach: :ends }]
  two = Entry<Text>.combines(")", ")", "))")
  three = Entry<Text>.combines("))", ")", ")))")
  expect join(Style.new(rules, [two, three]).arrange(nested("x", 3))) == "x)))"
  expect join(Style.new(rules, [two]).arrange(nested("x", 3))) == "x)"
}
