// Why the marks hold all that's needed of a tree.

part of tree

// What `flatten` returns if it goes on from here.
spec fn finished<Kind: Owned + Copy, Value: Owned + Copy + Content>(
  marks: [Mark<Kind, Value>],
  rest: [Node<Kind, Value>],
  outer: [[Node<Kind, Value>]],
) -> [Mark<Kind, Value>] {
  decreases outer.size

  filled = marks + rest.flat_map(node => marks_of(node))
  next = outer.last() else return filled
  finished(closed(filled), next, outer[..outer.size - 1])
}

// Ends the innermost open group, or drops it if it holds nothing.
spec fn closed<Kind: Owned + Copy, Value: Owned + Copy>(
  marks: [Mark<Kind, Value>],
) -> [Mark<Kind, Value>] {
  if marks.last() is some(:open(_)) {
    marks[..marks.size - 1]
  } else {
    marks + [Mark<Kind, Value>.close]
  }
}

// The passes that `flatten` spends on these nodes: one for an item, and two for a group.
spec fn passes<Kind: Owned, Value: Owned>(nodes: [Node<Kind, Value>]) -> Int {
  claim result >= 0

  first = nodes.first() else return 0
  passes(nodes[1..]) + if first is :group(_, children) { 2 + passes(children) } else { 1 }
}

proof fn closing_a_group<Kind: Owned + Copy, Value: Owned + Copy + Content>(
  marks: [Mark<Kind, Value>],
  group: Node<Kind, Value>,
) {
  claim if group is :group(kind, children) {
    identical(
      closed(marks + [Mark<Kind, Value>.open(kind)] + children.flat_map(node => marks_of(node))),
      marks + marks_of(group),
    )
  }

  if group is :group(_, children) { never_ends_open(children) }
}

proof fn never_ends_open<Kind: Owned + Copy, Value: Owned + Copy + Content>(
  nodes: [Node<Kind, Value>],
) {
  claim nodes.flat_map(node => marks_of(node)).last() is not some(:open(_))

  if nodes.size > 0 { never_ends_open(nodes[..nodes.size - 1]) }
}

proof fn marks_keep_items<Kind: Owned + Copy, Value: Owned + Copy + Content>(
  nodes: [Node<Kind, Value>],
) {
  claim identical(
    nodes.flat_map(node => marks_of(node)).flat_map(mark => item_in(mark)),
    nodes.flat_map(node => items_of(node)),
  )

  if nodes.last() is some(last) {
    marks_keep_items(nodes[..nodes.size - 1])
    if last is :group(_, children) { marks_keep_items(children) }
    prove identical(marks_of(last).flat_map(mark => item_in(mark)), items_of(last))
  }
}

// The marks of some nodes add their spots, and leave the same groups open.
proof fn walk_finds_spots<Kind: Owned + Copy, Value: Owned + Copy + Content>(
  nodes: [Node<Kind, Value>],
  before: [Mark<Kind, Value>],
) {
  spec marks = nodes.flat_map(node => marks_of(node))
  spec start = walk(before)
  spec end = walk(before + marks)
  spec spots = spots_of(nodes, start.groups, start.shared)

  claim (spots.size == 0) == (marks.size == 0)
  claim identical(end.spots, start.spots + spots) and identical(end.groups, start.groups)
  claim end.shared == if spots.size == 0 { start.shared } else { start.groups.size }

  last = nodes.last() else return
  rest = nodes[..nodes.size - 1]
  walk_finds_spots(rest, before)
  middle = before + rest.flat_map(node => marks_of(node))
  prove identical(before + marks, middle + marks_of(last))
  if last is :group(kind, children) {
    opened = middle + [Mark<Kind, Value>.open(kind)]
    inner = children.flat_map(child => marks_of(child))
    prove identical(opened[..opened.size - 1], middle)
    walk_finds_spots(children, opened)
    if inner.size > 0 {
      closed = opened + inner + [Mark<Kind, Value>.close]
      prove identical(before + marks, closed)
      prove identical(closed[..closed.size - 1], opened + inner)
    } else {
      prove identical(before + marks, middle)
    }
  }
}

pub proof fn only_empty_has_no_marks<Kind: Owned + Copy, Value: Owned + Copy + Content>(
  node: Node<Kind, Value>,
) {
  claim is_empty(node) == (marks_of(node).size == 0)

  if node is :group(_, children) {
    prove every child in children { is_empty(child) == (marks_of(child).size == 0) } by {
      only_empty_has_no_marks(child)
    }
  }
}
