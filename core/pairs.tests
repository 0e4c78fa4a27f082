import ./tree { Node, flatten }

type Tree = Node<Int, Text>

fn word() -> Tree { :item(0, "a") }
fn group(children: [Tree]) -> Tree { :group(0, children) }
fn found(nodes: [Tree]) -> List<Pair> { find_pairs(flatten(nodes)) }

test "the last two are found at the top, and in a group" {
  expected: List<Pair> = each([], [:other], [:other, :only], [:other, :other, :last_of_several])
  words = List.filled(expected.size, word())
  expect found(words) == expected
  expect found([group(words)]) == expected
}

test "a group is one child, and its own children are counted apart" {
  (two, three) = (group([word(), word()]), group([word(), word(), word()]))
  expect found([three, two]) == [:other, :other, :last_of_several, :only, :only]
  expect found([two, word(), group([two])]) == [:other, :only, :other, :last_of_several, :only]
}

test "an empty child isn't counted, wherever it stands" {
  var nodes: List<Tree> = [word(), word()]
  nodes.insert(each(0..3), each(Tree.item(0, none), group([]), group([:item(0, " ")])))
  expect found(nodes) == [:other, :only]
}
