// Brackets that meet at one boundary are kept only if the table combines them.

import neighbors { Entry, Node, Rule }
import ./helpers { nested, written }

type Kind = round | word
type Tree = Node<Kind, Text>
type Wish = Rule<Kind, Text>

test "brackets are all kept only as far as the table's entries go" {
  rules = [Wish { place: :after(:round), wants: ")", reach: :ends }]
  nodes = nested(Tree.item(:word, "x"), :round, 3)
  two = Entry<Text>.combines(")", ")", "))")
  three = Entry<Text>.combines("))", ")", ")))")
  expect written(rules, nodes, [two, three]) == "x)))"
  expect written(rules, nodes, [two]) == "x)"
}
