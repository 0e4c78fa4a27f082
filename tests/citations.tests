// The main job from end to end, on citations whose fields may be missing.

import neighbors { Node, Reason, Request, Rule, Style, join }
import ./helpers { printed_reasons }

pub type Field = citation | author | title | source | journal | volume | year

fn citation_style() -> Style<Field, Text> {
  Style.new(
    [
      Rule { place: :between(:author, :author), wants: ", " },
      Rule { place: :before(:title), wants: ". " },
      Rule { place: :before(:source), wants: ". " },
      Rule { place: :between_any, wants: ", ", parent: :source },
      Rule { place: :before(:year), wants: " (", reach: :ends },
      Rule { place: :after(:year), wants: ")", reach: :ends },
      Rule { place: :after(:citation), wants: ".", reach: :ends },
      Rule { place: :between(:citation, :citation), wants: "\n" },
    ],
    [
      :absorbs(" (", ". "),
      :absorbs(". ", ", "),
      :combines(")", ".", ")."),
      :combines(".", "\n", ".\n"),
      :combines(").", "\n", ").\n"),
    ],
  )
}

fn citation(authors: [Str], title: Str, journal: Str, volume: Str, year: Str) -> Node<Field, Text> {
  source: Node<Field, Text> =
    :group(:source, [:item(:journal, journal), :item(:volume, volume), :item(:year, year)])
  :group(
    :citation,
    authors.map(name => Node<Field, Text>.item(:author, name)) + [:item(:title, title), source],
  )
}

pub fn cited(nodes: [Node<Field, Text>]) -> Text { join(citation_style().arrange(nodes)) }

test "a citation stays tidy as its fields vanish" {
  expect cited([citation(["Ada", "Bo"], "Tides", "Nature", "7", "1999")])
    == "Ada, Bo. Tides. Nature, 7 (1999)."
  expect cited([citation(["Ada", "", "Bo"], "", "Nature", "", "")]) == "Ada, Bo. Nature."
  expect cited([citation(["Ada"], "Tides", "", "", "1999")]) == "Ada. Tides (1999)."
  expect cited([citation([], "Tides", "", "", "")]) == "Tides."
}

test "an empty tree gives nothing, even with rules that reach the ends" {
  expect citation_style().arrange(List<Node<Field, Text>>()).is_empty()
  expect citation_style().arrange([citation([""], "", "", "", "")]).is_empty()
}

test "a rule that reaches the ends stands at the start too" {
  expect cited([citation([], "", "", "", "1999")]) == " (1999)."
}

test "two groups of one kind aren't mistaken for one, with or without an empty one between" {
  first = citation(["Ada"], "", "", "", "1999")
  second = citation(["Bo"], "", "", "", "")
  expect cited([first, second]) == "Ada (1999).\nBo."
  expect cited([first, citation([], "", "", "", ""), second]) == "Ada (1999).\nBo."
}

test "a separator comes with every request that met there, and how they were settled" {
  pieces = citation_style().arrange([citation([], "Tides", "", "", "1999")])
  expect pieces[0] == :item(:title, "Tides")
  expect pieces[1] == :separator(" (", Reason {
    requests: [
      Request { rule: 2, place: :before(:source), wants: ". ", depth: 1 },
      Request { rule: 4, place: :before(:year), wants: " (", depth: 2 },
    ],
    steps: [:absorbs(" (", ". ")],
  })
}

test "a reason can be printed for a person to read" {
  style = Style<Field, Text>.new(
    [
      Rule { place: :after(:author), wants: "," },
      Rule { place: :between(:author, :title), wants: "." },
      Rule { place: :between_any, wants: "." },
      Rule { place: :before(:title), wants: "(" },
      Rule { place: :before(:title), wants: "/" },
    ],
    [:absorbs(".", ","), :combines(".", "(", ". (")],
  )

  pieces = style.arrange([citation(["Ada"], "Tides", "", "", "")])
  expect printed_reasons(pieces)[0]
    == [
      "rule 0 wants ',' after author",
      "rule 1 wants '.' between author and title",
      "rule 2 wants '.' between any two",
      "rule 3 wants '(' before title",
      "rule 4 wants '/' before title",
      "'.' absorbs ','",
      "'.' is repeated",
      "'.' and '(' combine into '. ('",
      "'. (' overrules '/', as the table has no entry for them",
    ].join("; ")
}
