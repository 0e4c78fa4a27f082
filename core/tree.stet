// The tree that a user supplies, and what's left of it once the empty pieces are dropped.

part definitions/tree, lemmas/tree

// What an item may hold. A type that always has content needs only `Button is Content {}`.
pub trait Content {
  has_content(self) -> Bool { true }

  // The text that the value shows, in which adjustments look for marks. An empty one has none.
  text_for_marks(self) -> Text { "" }
}

Text is Content {
  fn has_content(self) -> Bool {
    // Text is dropped exactly when all of its characters are blank.
    claim result == any code in utf8_chars(self) { not is_listed_as_blank(code) }

    // The claim is about code points, and the code reads the same ones as Chars.
    prove @chars.remaining().map(char => Int(u32(char))) == utf8_chars(self) by {
      prove @char_list() == @chars.remaining()
    }

    @chars.any(char => not is_blank(char))
  }

  fn text_for_marks(self) -> Text {
    claim result == self

    self
  }
}

// std's `is_blank` would count a soft hyphen or a direction control as content.
pub fn is_blank(char: Char) -> Bool {
  match char {
    '\u{200b}'..='\u{200d}' | '\u{2060}' | '\u{feff}' => true  // These have no width.
    '\u{ad}' => true  // This is the soft hyphen, and the next are the direction controls.
    '\u{61c}' | '\u{200e}' | '\u{200f}' | '\u{202a}'..='\u{202e}' | '\u{2066}'..='\u{2069}' => true
    else => char.is_space()
  }
}

// A number is often an index into the user's own data, so 0 counts as content.
Int is Content {}

// An item is empty if its value is none or has no content. A group is empty if all its children
// are.
pub type Node<Kind: Owned, Value: Owned> = item(Kind, Value?) | group(Kind, List<Node<Kind, Value>>)

// A tree in reading order, with each group's children between an `open` and a `close`.
pub type Token<Kind: Owned, Value: Owned> = open(Kind) | item(Kind, Value) | close

// Lists the items and groups that aren't empty. All later work reads only this list, which is why
// an empty piece can't affect the output.
pub fn flatten<Kind: Owned + Copy, Value: Owned + Copy + Content>(
  nodes: [Node<Kind, Value>],
) -> List<Token<Kind, Value>> {
  claim identical(result, nodes.flat_map(node => tokens_of(node)))
  claim identical(
    result.flat_map(token => item_in(token)),
    nodes.flat_map(node => items_of(node)),
  ) by {
    tokens_keep_items(nodes)
  }

  claim identical(walk(result).spots, spots_of(nodes, [], 0)) by { walk_finds_spots(nodes, []) }

  // `rest` is what's left of the innermost open group, and `outer` has what follows each open
  // group. Recursion would be shorter, but a deep tree would overflow the stack.
  var tokens = List<Token<Kind, Value>>(), rest = nodes, outer = List<[Node<Kind, Value>]>()
  loop {
    invariant identical(finished(tokens, rest, outer), nodes.flat_map(node => tokens_of(node)))
    decreases passes(rest) + outer.sum(level => 1 + passes(level))

    if rest.is_empty() {
      rest = outer.pop() else return tokens
      if tokens.last() is some(:open(_)) { _ = tokens.pop() } else { tokens.push(:close) }
      continue
    }

    node = rest[0]
    rest = rest[1..]
    match node {
      :item(kind, value) => if value is some(content) and content.has_content() {
        tokens.push(:item(kind, content))
      }
      :group(kind, children) => {
        proof closing_a_group(tokens, node)
        tokens.push(:open(kind))
        outer.push(rest)
        rest = children
      }
    }
  }
}
