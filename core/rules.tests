type Kind = page | list | row | cell | note
type Wish = Rule<Kind, Text>

// A page holds a list and then a note. This is the gap after the list's last cell.
const in_list: List<Kind> = [:page, :list, :row, :cell]
const in_note: List<Kind> = [:page, :note, :cell]

fn inner_gap() -> Boundary<Kind> { Boundary { left: in_list, right: in_note, shared: 1 } }

// The depths at which a rule asks.
fn depths(boundary: Boundary<Kind>, rule: Wish) -> List<Int> {
  requests_at(boundary, [rule]).map(request => Int(request.depth))
}

test "requests come in reading order, whatever the order of the rules" {
  rules: List<Wish> = [
    Rule { place: :before(:cell), wants: "5" },
    Rule { place: :before(:note), wants: "4" },
    Rule { place: :between(:list, :note), wants: "3" },
    Rule { place: :after(:list), wants: "2" },
    Rule { place: :after(:cell), wants: "1" },
  ]

  requests = requests_at(inner_gap(), rules)
  expect requests.map(request => request.wants) == ["1", "2", "3", "4", "5"]
  expect requests[0] == Request { rule: 4, place: :after(:cell), wants: "1", depth: 3 }
}

test "a kind that doesn't touch the boundary, or is on its other side, asks for nothing" {
  place = each(
    Place<Kind>.after(:page),
    :before(:page),
    :before(:list),
    :after(:note),
    :between(:note, :list),
  )
  expect depths(inner_gap(), Rule { place, wants: "," }).is_empty()
}

test "a rule between two kinds sees through the edges of groups, unless it's for siblings" {
  expect depths(inner_gap(), Rule { place: :between(:row, :cell), wants: "," }) == [2]
  expect depths(inner_gap(), Rule { place: :between(:row, :note), wants: ",", reach: :siblings })
    == []
  expect depths(inner_gap(), Rule { place: :between(:list, :cell), wants: ",", reach: :siblings })
    == []
  expect depths(inner_gap(), Rule { place: :between(:list, :note), wants: ",", reach: :siblings })
    == [1]
}

test "a request for siblings doesn't leave its group" {
  expect depths(inner_gap(), Rule { place: :after(:row), wants: ",", reach: :siblings }) == []
  expect depths(inner_gap(), Rule { place: :before(:cell), wants: ",", reach: :siblings }) == []
  expect depths(inner_gap(), Rule { place: :after(:list), wants: ",", reach: :siblings }) == [1]
}

test "nesting is judged by the groups around what the rule names" {
  after_cell = Wish { place: :after(:cell), wants: "," }
  expect depths(inner_gap(), Rule { ..after_cell, parent: :row, inside: :list, depth: 3 }) == [3]
  expect depths(inner_gap(), Rule { ..after_cell, parent: :list }) == []
  expect depths(inner_gap(), Rule { ..after_cell, inside: :note }) == []
  expect depths(inner_gap(), Rule { ..after_cell, inside: :cell }) == []
  expect depths(inner_gap(), Rule { ..after_cell, depth: 2 }) == []
  expect depths(inner_gap(), Rule { place: :before(:cell), wants: ",", parent: :note }) == [2]
}

test "for a rule between two, nesting is judged by the groups around both" {
  expect depths(inner_gap(), Rule { place: :between_any, wants: ",", parent: :page }) == [1]
  expect depths(inner_gap(), Rule { place: :between_any, wants: ",", inside: :list }) == []
}

test "only a rule that reaches the ends asks there, and never one between two" {
  reach = each(Reach.all)
  start = Boundary<Kind> { left: [], right: in_note, shared: 0 }
  end = Boundary<Kind> { left: in_note, right: [], shared: 0 }
  expected: List<Int> = if reach == :ends { [0] } else { [] }
  expect depths(start, Rule { place: :before(:page), wants: ",", reach }) == expected
  expect depths(end, Rule { place: :after(:page), wants: ",", reach }) == expected
  expect depths(each(start, end), Rule { place: :between_any, wants: ",", reach }) == []
}
