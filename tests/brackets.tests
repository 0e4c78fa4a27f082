// Brackets that meet at one boundary are kept only if the table combines them.

import neighbors { Entry, Node, Rule }
import ./helpers { arranged, asks, nested, printed_reasons, written }

type Kind = round | square | note | word
type Tree = Node<Kind, Text>
type Wish = Rule<Kind, Text>

test "brackets are all kept only as far as the table's entries go" {
  rules = [Wish { place: :after(:round), wants: ")", reach: :ends }]
  nodes = nested(Tree.item(:word, "x"), :round, 3)
  two = Entry<Text>.combines(")", ")", "))")
  three = Entry<Text>.combines("))", ")", ")))")
  expect written(rules, nodes, [two, three]) == "x)))"
  expect written(rules, nodes, [two]) == "x)"
}

test "a repeat is merged across another bracket, unless it combines with itself" {
  rules = [
    Wish { place: :after(:round), wants: ")", reach: :ends },
    Wish { place: :after(:square), wants: "]", reach: :ends },
  ]

  entries: List<Entry<Text>> = [:combines(")", "]", ")]"), :combines(")]", ")", ")])")]
  nodes = [Tree.group(:round, [:group(:square, [:group(:round, [:item(:word, "x")])])])]
  expect written(rules, nodes, entries) == "x)]"
  expect printed_reasons(arranged(rules, nodes, entries))[0]
    .ends_with("')' is repeated; ')' and ']' combine into ')]'")
  expect written(rules, nodes, entries + [Entry.combines(")", ")", "))")]) == "x)])"
}

test "a group and an item of one kind each ask for their brackets" {
  rules = [
    Wish { place: :before(:note), wants: "(", reach: :ends },
    Wish { place: :after(:note), wants: ")", reach: :ends },
  ]

  nodes = [Tree.group(:note, [:item(:note, "x")])]
  expect written(rules, nodes) == "(x)"
  expect asks(arranged(rules, nodes)) == [[(0, 0), (0, 1)], [(1, 1), (1, 0)]]
  expect written(rules, nodes, [:combines("(", "(", "(("), :combines(")", ")", "))")]) == "((x))"
}
