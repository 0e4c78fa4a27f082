// The tree that a user supplies, and what's left of it once the empty pieces are dropped.

// What an item may hold. A type that always has content needs only `Button is Content {}`.
pub trait Content {
  has_content(self) -> Bool { true }
}

Text is Content {
  fn has_content(self) -> Bool { not @is_blank() }
}

// A number is often an index into the user's own data, so 0 counts as content.
Int is Content {}

// An item is empty if its value is none or has no content. A group is empty if all its children
// are.
pub type Node<Kind: Owned, Value: Owned> = item(Kind, Value?) | group(Kind, List<Node<Kind, Value>>)

// A tree in reading order, with each group's children between an `open` and a `close`.
pub type Mark<Kind: Owned, Value: Owned> = open(Kind) | item(Kind, Value) | close

// Lists the items and groups that aren't empty. All later work reads only this list, which is why
// an empty piece can't affect the output.
pub fn flatten<Kind: Owned + Copy, Value: Owned + Copy + Content>(
  nodes: [Node<Kind, Value>],
) -> List<Mark<Kind, Value>> {
  var marks = List<Mark<Kind, Value>>()
  add_marks(nodes, edit marks)
  marks
}

fn add_marks<Kind: Owned + Copy, Value: Owned + Copy + Content>(
  nodes: [Node<Kind, Value>],
  edit marks: List<Mark<Kind, Value>>,
) {
  for node in nodes {
    match node {
      :item(kind, value) => if value is some(content) and content.has_content() {
        marks.push(:item(kind, content))
      }
      :group(kind, children) => {
        start = marks.size
        marks.push(:open(kind))
        add_marks(children, edit marks)
        if marks.size == start + 1 { marks.truncate(start) } else { marks.push(:close) }
      }
    }
  }
}
