// Why the tokens hold all that's needed of a tree.

part of tree

pub spec fn tokens_of<Kind: Owned + Copy, Value: Owned + Copy + Content>(
  node: Node<Kind, Value>,
) -> [Token<Kind, Value>] {
  match node {
    :item(kind, value) => if value is some(content) and content.has_content() {
      [:item(kind, content)]
    } else {
      []
    }
    :group(kind, children) => {
      inner = children.flat_map(child => tokens_of(child))
      if inner.size == 0 {
        []
      } else {
        [Token<Kind, Value>.open(kind)] + inner + [Token<Kind, Value>.close]
      }
    }
  }
}

pub spec fn item_in<Kind: Owned + Copy, Value: Owned + Copy>(
  token: Token<Kind, Value>,
) -> [(Kind, Value)] {
  if token is :item(kind, value) { [(kind, value)] } else { [] }
}

// What a reader of tokens knows: the spots so far, the groups that are open, and how many of those
// have been open since the last item.
pub spec data Walk<Kind: Owned, Value: Owned> {
  spots: List<Spot<Kind, Value>>,
  groups: List<Kind>,
  shared: Int,
}

pub spec fn walk<Kind: Owned + Copy, Value: Owned + Copy>(
  tokens: [Token<Kind, Value>],
) -> Walk<Kind, Value> {
  claim 0 <= result.shared <= result.groups.size

  last = tokens.last() else return Walk { spots: [], groups: [], shared: 0 }
  Walk { spots, groups, shared } = walk(tokens[..tokens.size - 1])
  match last {
    :open(kind) => Walk { spots, groups: groups + [kind], shared }
    :item(kind, value) => Walk {
      spots: spots + [Spot { kind, value, groups, shared }],
      groups,
      shared: groups.size,
    }
    :close => {
      depth = max(groups.size - 1, 0)
      Walk { spots, groups: groups[..depth], shared: min(shared, depth) }
    }
  }
}

// What `flatten` returns if it goes on from here.
spec fn finished<Kind: Owned + Copy, Value: Owned + Copy + Content>(
  tokens: [Token<Kind, Value>],
  rest: [Node<Kind, Value>],
  outer: [[Node<Kind, Value>]],
) -> [Token<Kind, Value>] {
  decreases outer.size

  filled = tokens + rest.flat_map(node => tokens_of(node))
  next = outer.last() else return filled
  finished(closed(filled), next, outer[..outer.size - 1])
}

// Ends the innermost open group, or drops it if it holds nothing.
spec fn closed<Kind: Owned + Copy, Value: Owned + Copy>(
  tokens: [Token<Kind, Value>],
) -> [Token<Kind, Value>] {
  if tokens.last() is some(:open(_)) {
    tokens[..tokens.size - 1]
  } else {
    tokens + [Token<Kind, Value>.close]
  }
}

// The passes that `flatten` spends on these nodes: one for an item, and two for a group.
spec fn passes<Kind: Owned, Value: Owned>(nodes: [Node<Kind, Value>]) -> Int {
  claim result >= 0

  first = nodes.first() else return 0
  passes(nodes[1..]) + if first is :group(_, children) { 2 + passes(children) } else { 1 }
}

proof fn closing_a_group<Kind: Owned + Copy, Value: Owned + Copy + Content>(
  tokens: [Token<Kind, Value>],
  group: Node<Kind, Value>,
) {
  claim if group is :group(kind, children) {
    identical(
      closed(tokens + [Token<Kind, Value>.open(kind)] + children.flat_map(node => tokens_of(node))),
      tokens + tokens_of(group),
    )
  }

  if group is :group(_, children) { never_ends_open(children) }
}

proof fn never_ends_open<Kind: Owned + Copy, Value: Owned + Copy + Content>(
  nodes: [Node<Kind, Value>],
) {
  claim nodes.flat_map(node => tokens_of(node)).last() is not some(:open(_))

  if nodes.size > 0 { never_ends_open(nodes[..nodes.size - 1]) }
}

proof fn tokens_keep_items<Kind: Owned + Copy, Value: Owned + Copy + Content>(
  nodes: [Node<Kind, Value>],
) {
  claim identical(
    nodes.flat_map(node => tokens_of(node)).flat_map(token => item_in(token)),
    nodes.flat_map(node => items_of(node)),
  )

  if nodes.last() is some(last) {
    tokens_keep_items(nodes[..nodes.size - 1])
    if last is :group(_, children) { tokens_keep_items(children) }
    prove identical(tokens_of(last).flat_map(token => item_in(token)), items_of(last))
  }
}

// The tokens of some nodes add their spots, and leave the same groups open.
proof fn walk_finds_spots<Kind: Owned + Copy, Value: Owned + Copy + Content>(
  nodes: [Node<Kind, Value>],
  before: [Token<Kind, Value>],
) {
  spec tokens = nodes.flat_map(node => tokens_of(node))
  spec start = walk(before)
  spec end = walk(before + tokens)
  spec spots = spots_of(nodes, start.groups, start.shared)

  claim (spots.size == 0) == (tokens.size == 0)
  claim identical(end.spots, start.spots + spots) and identical(end.groups, start.groups)
  claim end.shared == if spots.size == 0 { start.shared } else { start.groups.size }

  last = nodes.last() else return
  rest = nodes[..nodes.size - 1]
  walk_finds_spots(rest, before)
  middle = before + rest.flat_map(node => tokens_of(node))
  prove identical(before + tokens, middle + tokens_of(last))
  if last is :group(kind, children) {
    opened = middle + [Token<Kind, Value>.open(kind)]
    inner = children.flat_map(child => tokens_of(child))
    prove identical(opened[..opened.size - 1], middle)
    walk_finds_spots(children, opened)
    if inner.size > 0 {
      closed = opened + inner + [Token<Kind, Value>.close]
      prove identical(before + tokens, closed)
      prove identical(closed[..closed.size - 1], opened + inner)
    } else {
      prove identical(before + tokens, middle)
    }
  }
}

pub proof fn only_empty_has_no_tokens<Kind: Owned + Copy, Value: Owned + Copy + Content>(
  node: Node<Kind, Value>,
) {
  claim is_empty(node) == (tokens_of(node).size == 0)

  if node is :group(_, children) {
    prove every child in children { is_empty(child) == (tokens_of(child).size == 0) } by {
      only_empty_has_no_tokens(child)
    }
  }
}
