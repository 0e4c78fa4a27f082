// How deep a request from a rule between two kinds is, and so what it wins against.

import neighbors { Node, Reach, Rule }
import random { Rng }
import ./helpers { arranged, asks, reasons, written }

type Kind =
  | citation
  | authors
  | author
  | work
  | title
  | year
  | bar
  | section
  | button
  | box
  | list
  | word

type Tree = Node<Kind, Text>
type Wish = Rule<Kind, Text>

const between_authors = Wish { place: :between(:author, :author), wants: ", " }
const before_year = Wish { place: :before(:year), wants: " " }
const between_citations = Wish { place: :between(:citation, :citation), wants: "; " }

fn citations(first_year: Text? = none) -> List<Tree> {
  [
    :group(:citation, [:item(:author, "Ada"), :item(:year, first_year)]),
    :group(:citation, [:item(:author, "Bo"), :item(:author, "Cy"), :item(:year, "2001")]),
  ]
}

fn lone_authors() -> List<Tree> {
  ["Ada", "Bo"].map(name => Tree.group(:citation, [:item(:author, name), :item(:title, "")]))
}

test "two citations stay apart when a year is missing" {
  rules = [between_authors, before_year, between_citations]
  expect written(rules, citations("1999")) == "Ada 1999; Bo, Cy 2001"
  expect written(rules, citations()) == "Ada; Bo, Cy 2001"
  expect asks(arranged(rules, citations())) == [[(0, 1), (2, 0)], [(0, 1)], [(1, 1)]]
  expect reasons(arranged(rules, citations()))[0].steps == [:overrules("; ", ", ")]
}

test "a rule between citations wins over an earlier one between authors, whatever its reach" {
  rules = [Wish { ..between_authors, reach: each(Reach.all) }, between_citations]
  expect written(rules, lone_authors()) == "Ada; Bo"
}

test "reach makes no difference to a rule between any two" {
  rule = Wish { place: :between_any, wants: "|", reach: each(Reach.all) }
  expect written([rule], lone_authors()) == "Ada|Bo"
}

test "the table comes before rank" {
  rules = [between_authors, before_year, between_citations]
  expect written(rules, citations(), [:absorbs(", ", "; ")]) == "Ada, Bo, Cy 2001"
}

test "a rule between inner kinds wins across groups if it has no rival" {
  expect written([between_authors, before_year], citations()) == "Ada, Bo, Cy 2001"
}

test "a rule's depth counts the groups around both sides, though its request is deeper" {
  rules = [Wish { ..between_authors, depth: 0 }, before_year]
  expect written(rules, citations()) == "Ada, BoCy 2001"
  expect asks(arranged(rules, citations())) == [[(0, 1)], [(1, 1)]]
}

test "a toolbar keeps the divider between its sections" {
  rules = [
    Wish { place: :between(:button, :button), wants: " " },
    Wish { place: :between_any, wants: " | ", parent: :bar },
  ]

  bar = Tree.group(:bar, [
    :group(:section, [:item(:button, "Cut"), :item(:button, "Copy")]),
    :group(:section, [:item(:button, "Undo")]),
  ])

  expect written(rules, [bar]) == "Cut Copy | Undo"
}

test "a rule loses its tie with one between any two only if it reaches into both sides" {
  rules = [
    Wish { place: :between(:author, :title), wants: ". " },
    Wish { place: :between_any, wants: " " },
  ]

  authors = Tree.group(:authors, [:item(:author, "Ada")])
  title = Tree.item(:title, "Tides")
  expect written(rules, [authors, title]) == "Ada. Tides"
  expect asks(arranged(rules, [authors, title])) == [[(0, 0), (1, 0)]]

  work = Tree.group(:work, [title])
  expect written(rules, [authors, work]) == "Ada Tides"
  expect asks(arranged(rules, [authors, work])) == [[(0, 1), (1, 0)]]
}

test "a request is as deep as the outermost of the kinds that it names" {
  rules = [
    Wish { place: :between(:list, :list), wants: "; " },
    Wish { place: :after(:list), wants: ", " },
  ]

  nodes: List<Tree> = [
    :group(:box, [:group(:list, [:group(:list, [:item(:word, "a")])])]),
    :group(:box, [:group(:box, [:group(:list, [:item(:word, "b")])])]),
  ]

  expect written(rules, nodes) == "a; b"
  expect asks(arranged(rules, nodes)) == [[(1, 2), (1, 1), (0, 1)]]

  // A list that holds both sides neither ends nor starts at the boundary, so it doesn't count.
  expect asks(arranged(rules, [Tree.group(:list, nodes)])) == [[(1, 3), (1, 2), (0, 2)]]
}

test "a rule between two groups wins over any between their contents, in any order" (seed: u64) {
  var rng = random.new(seed)
  contents: List<Kind> = [:authors, :author, :list]
  var rules: List<Wish> = [Wish { place: :between(:citation, :work), wants: " | " }]
  for first in contents {
    for second in contents {
      rules.push(Wish { place: :between(first, second), wants: "{first}" })
    }
  }

  rng.shuffle(edit rules)

  // Each group holds some of those kinds, and stands at a depth of its own.
  ada = Tree.group(:citation, wrapped([:item(:author, "Ada")], contents, edit rng))
  bo = Tree.group(:work, wrapped([:item(:author, "Bo")], contents, edit rng))
  sides = wrapped([ada], [:box, :work], edit rng) + wrapped([bo], [:box, :citation], edit rng)
  expect written(rules, wrapped(sides, Kind.all, edit rng)) == "Ada | Bo"
}

// Puts the nodes inside up to four groups, of kinds drawn from `kinds`.
fn wrapped(take nodes: List<Tree>, kinds: [Kind], edit rng: Rng) -> List<Tree> {
  for _ in 0..rng.below(5) { nodes = [:group(kinds[rng.below(kinds.size)], take nodes)] }
  nodes
}
