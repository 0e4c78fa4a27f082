// Rules between the last two children of a group, and between the only two.

import neighbors { Adjustment, Node, Place, Reach, Rule, Style, join }
import ./helpers { arranged, asks, printed_reasons, written }

type Kind = entry | names | person | name | year
type Tree = Node<Kind, Text>
type Wish = Rule<Kind, Text>

const plain: List<Wish> = [
  Wish { place: :between_last_two, wants: " and ", parent: :names },
  Wish { place: :between_any, wants: ", ", parent: :names },
]

const serial: List<Wish> = [
  Wish { place: :between_only_two, wants: " and " },
  Wish { place: :between_last_two, wants: ", and " },
  Wish { place: :between_any, wants: ", " },
]

fn items(texts: [Str]) -> List<Tree> { texts.map(text => Tree.item(:name, text)) }
fn names(texts: [Str]) -> Tree { :group(:names, items(texts)) }
fn person(texts: [Str]) -> Tree { :group(:person, items(texts)) }

test "the last of a list has its own separator" {
  expect written(plain, [names(["Ada", "Bo", "Cy"])]) == "Ada, Bo and Cy"
  expect written(plain, [names(["Ada", "Bo"])]) == "Ada and Bo"
  expect written(plain, [names(["Ada"])]) == "Ada"
  expect printed_reasons(arranged(plain, [names(["Ada", "Bo", "Cy"])])) == [
    "rule 1 wants ', ' between any two",
    "rule 0 wants ' and ' between the last two; rule 1 wants ', ' between any two; "
      + "' and ' overrules ', ', as the table has no entry for them",
  ]
}

test "a list of two can do without the serial comma" {
  expect written(serial, [names(["Ada", "Bo", "Cy", "Di"])]) == "Ada, Bo, Cy, and Di"

  two = names(["Ada", "Bo"])
  expect written(serial, [two]) == "Ada and Bo"
  expect asks(arranged(serial, [two])) == [[(0, 1), (1, 1), (2, 1)]]
  expect printed_reasons(arranged(serial, [two]))[0]
    .starts_with("rule 0 wants ' and ' between the only two; ")
}

test "the nodes at the top are a list at depth 0, with no parent" {
  expect written(serial, items(["Ada", "Bo"])) == "Ada and Bo"
  expect asks(arranged(serial, items(["Ada", "Bo"]))) == [[(0, 0), (1, 0), (2, 0)]]
  expect written(plain, items(["Ada", "Bo"])) == "AdaBo"
}

test "a request between the last two has no special standing" {
  (rules, nodes) = (plain.reversed(), [names(["Ada", "Bo", "Cy"])])
  expect written(rules, nodes) == "Ada, Bo, Cy"
  expect written(rules, nodes, [:absorbs(" and ", ", ")]) == "Ada, Bo and Cy"
  expect written(rules, nodes, [:combines(", ", " and ", ", and ")]) == "Ada, Bo, and Cy"
}

test "a group counts as one child, however large it is" {
  rules = plain + [Wish { place: :between_any, wants: " " }]
  people = [person(["Ada", "Lind"]), person(["Bo", "Ek"]), person(["Cy", "van", "Dam"])]
  entry = Tree.group(:entry, [:group(:names, people), :item(:year, "2001")])
  expect written(rules, [entry]) == "Ada Lind, Bo Ek and Cy van Dam 2001"
  expect asks(arranged(rules, [entry])).flat_map(met => met.filter(((rule, _)) => rule == 0))
    == [(0, 2)]
}

test "each group is counted by itself" {
  nodes = [names(["Ada", "Bo", "Cy"]), names(["Di"]), names(["Ed", "Flo"])]
  expect written(serial, nodes) == "Ada, Bo, and Cy, Di, and Ed and Flo"

  at_the_top = Wish { place: :between_last_two, wants: " or ", depth: 0 }
  expect written([at_the_top] + serial, nodes) == "Ada, Bo, and Cy, Di or Ed and Flo"
}

test "a rule between the last two outranks one that reaches into both of them" {
  rules = [
    Wish { place: :between(:name, :name), wants: ", " },
    Wish { place: :between_last_two, wants: " & ", parent: :names, reach: :ends },
  ]

  people = Tree.group(:names, [person(["Ada"]), person(["Bo"]), person(["Cy"])])
  expect written(rules, [people]) == "Ada, Bo & Cy"
  expect asks(arranged(rules, [people])) == [[(0, 2)], [(0, 2), (1, 1)]]
  expect written(rules, [names(["Ada"])]) == "Ada"
}

test "adjustments apply between the last two" {
  spanish = Style.new([Wish { place: :between_last_two, wants: " y " }, serial[2]])
    .with_adjustments([
      Adjustment { side: :starts_with, marks: ["I"], separator: " y ", becomes: " e " },
    ])

  expect join(spanish.arrange([names(["Ana", "Irene", "Isabel"])])) == "Ana, Irene e Isabel"
  expect join(spanish.arrange([names(["Irene", "Ana"])])) == "Irene y Ana"
}

test "a missing name is never the last, or one of the two" {
  expect written(serial, [names(["Ada", "Bo", "Cy", ""])]) == "Ada, Bo, and Cy"
  expect written(serial, [names(["", "Ada", " ", "Bo"]), person([""])]) == "Ada and Bo"
  expect written(serial, [names(["Ada", "\u{200e}"])]) == "Ada"
  expect written(serial, [names(["", ""])]) == ""
}

test "reach makes no difference" {
  place = each(Place<Kind>.between_last_two, :between_only_two)
  rule = Wish { place, wants: " & ", reach: each(Reach.all) }
  expect written([rule], [person(["Ada"]), :group(:names, [person(["Bo"])])]) == "Ada & Bo"
}
