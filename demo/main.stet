// Uses the package for a bibliography and a toolbar.

import neighbors { Content, Node, Rule, Style }

type Field = citation | author | title | source | journal | year

data Paper { authors: List<Text>, title: Text, journal: Text = "", year: Text? = none }

fn citation(paper: Paper) -> Node<Field, Text> {
  var parts = List<Node<Field, Text>>()
  for name in paper.authors { parts.push(:item(:author, name)) }
  parts.push(:item(:title, paper.title))
  parts.push(:group(:source, [:item(:journal, paper.journal), :item(:year, paper.year)]))
  :group(:citation, parts)
}

// Here the values and the separators are both plain text.
fn citation_style() -> Style<Field, Text> {
  Style.new(
    [
      Rule { place: :between(:author, :author), wants: ", " },
      Rule { place: :before(:title), wants: ". " },
      Rule { place: :before(:source), wants: ". " },
      Rule { place: :before(:year), wants: " (" },
      Rule { place: :before(:year), wants: "(", reach: :ends },  // At the start, only this asks.
      Rule { place: :after(:year), wants: ")", reach: :ends },
      Rule { place: :after(:citation), wants: ".", reach: :ends },
      Rule { place: :between(:citation, :citation), wants: " " },
    ],
    [
      :absorbs(" (", ". "),
      :absorbs(" (", "("),
      :combines(")", ".", ")."),

      // Between two citations, the end of the first meets a space, or the second's bracket.
      :absorbs(" (", " "),
      :combines(".", " ", ". "),
      :combines(").", " ", "). "),
      :combines(".", " (", ". ("),
      :combines(").", " (", "). ("),
    ],
  )
}

fn print_bibliography() {
  style = citation_style()
  papers = [
    Paper { authors: ["Okafor", "Lind"], title: "On tides", journal: "Coasts", year: "1999" },
    Paper { authors: ["Okafor", "", "Mori"], title: "", journal: "Coasts" },
    Paper { authors: [], title: "Salt marshes", year: "2004" },
    Paper { authors: [], title: "", year: "2004" },
  ]

  for paper in papers {
    Console.print(neighbors.join(style.arrange([citation(paper)])))
  }

  Console.print("Why the third one is written so:")
  for piece in style.arrange([citation(papers[2])]) {
    if piece is :separator(separator, reason) { Console.print("  '{separator}': {reason}") }
  }
}

type Control = section | button
type Gap = space | divider

data Button { label: Text, is_visible: Bool }

Button is Content {
  fn has_content(self) -> Bool { @is_visible }
}

fn section(labels: [Str], is_visible: Bool) -> Node<Control, Button> {
  :group(:section, labels.map(label => :item(:button, Button { label, is_visible })))
}

// Here they're the program's own types, and it draws the pieces itself.
fn print_toolbar(can_edit: Bool, can_share: Bool) {
  style = Style<Control, Gap>.new(
    [
      Rule { place: :between(:button, :button), wants: :space },
      Rule { place: :before(:section), wants: :divider },
      Rule { place: :after(:section), wants: :divider },
    ],
    [:absorbs(:divider, :space)],
  )

  sections = [
    section(["Open", "Print"], true),
    section(["Cut", "Paste"], can_edit),
    section(["Share"], can_share),
  ]

  drawn = style.arrange(sections).map(piece => match piece {
    :item(_, button) => "[{button.label}]"
    :separator(:space, _) => " "
    :separator(:divider, _) => " | "
  })

  Console.print(drawn.join(""))
}

fn main() {
  print_bibliography()
  Console.print("")
  print_toolbar(can_edit: true, can_share: true)
  print_toolbar(can_edit: false, can_share: true)
  print_toolbar(can_edit: false, can_share: false)
}
