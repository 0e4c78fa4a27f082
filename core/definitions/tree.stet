// Which pieces are empty, and where each of the other items stands, as "The tree" in README.md has
// it.

part of tree

// std's whitespace and zero-width characters, the soft hyphen, and the direction controls.
pub spec fn is_listed_as_blank(code: Int) -> Bool {
  is_blank_char(code)
    or code == 0xad
    or code == 0x61c
    or code == 0x200e
    or code == 0x200f
    or 0x202a <= code <= 0x202e
    or 0x2066 <= code <= 0x2069
}

pub spec fn is_empty<Kind: Owned, Value: Owned + Content>(node: Node<Kind, Value>) -> Bool {
  match node {
    :item(_, value) => not (value is some(content) and content.has_content())
    :group(_, children) => children.all(child => is_empty(child))
  }
}

// The items that have content, in reading order.
pub spec fn items_of<Kind: Owned + Copy, Value: Owned + Copy + Content>(
  node: Node<Kind, Value>,
) -> [(Kind, Value)] {
  match node {
    :item(kind, value) => if value is some(content) and content.has_content() {
      [(kind, content)]
    } else {
      []
    }
    :group(_, children) => children.flat_map(child => items_of(child))
  }
}

// An item that has content, and where it stands. `groups` has the kinds of the groups around it,
// outermost first, and the first `shared` of those groups also hold the item before it.
pub spec data Spot<Kind: Owned, Value: Owned> {
  kind: Kind,
  value: Value,
  groups: List<Kind>,
  shared: Int,
}

// The spots of nodes that stand side by side in `groups`. Their first item shares `shared` of those
// with the item before it.
pub spec fn spots_of<Kind: Owned + Copy, Value: Owned + Copy + Content>(
  nodes: [Node<Kind, Value>],
  groups: [Kind],
  shared: Int,
) -> [Spot<Kind, Value>] {
  last = nodes.last() else return []
  earlier = spots_of(nodes[..nodes.size - 1], groups, shared)
  common = if earlier.size == 0 { shared } else { groups.size }
  match last {
    :item(kind, value) => if value is some(content) and content.has_content() {
      earlier + [Spot { kind, value: content, groups, shared: common }]
    } else {
      earlier
    }
    :group(kind, children) => earlier + spots_of(children, groups + [kind], common)
  }
}
