// README.md's first example, for first_example.tests. test/readme.sh checks that the two agree.

import neighbors { Node, Rule, Style }

type Field = citation | author | title | year

fn citation_style() -> Style<Field, Text> {
  Style.new(
    [
      Rule { place: :after(:author), wants: ", " },
      Rule { place: :before(:title), wants: ". " },
      Rule { place: :before(:year), wants: ", " },
      Rule { place: :after(:citation), wants: ".", reach: :ends },
      Rule { place: :between(:citation, :citation), wants: ". " },
    ],
    [:absorbs(". ", "."), :absorbs(".", ", ")],
  )
}

fn main() {
  okafor = Node<Field, Text>.group(:citation, [
    :item(:author, "Okafor"),
    :item(:author, ""),
    :item(:title, "On tides"),
    :item(:year, none),
  ])

  lind = Node<Field, Text>.group(:citation, [:item(:author, "Lind"), :item(:title, "Salt")])
  pieces = citation_style().arrange([okafor, lind])
  Console.print(neighbors.join(pieces))
  for piece in pieces {
    if piece is :separator(_, reason) { Console.print("{reason}") }
  }
}
