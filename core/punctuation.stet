// Whether a text ends or starts with a mark.

part definitions/punctuation, lemmas/punctuation

import ./tree { is_blank, is_listed_as_blank }

// Which item an adjustment looks at: the one before the separator, which `ends_with` a mark, or the
// one after it, which `starts_with` one.
pub type Side = ends_with | starts_with

// Only blanks and the characters in `looks_past` may stand between the mark and that end of the
// text. A mark may have those too, so it's looked for at each step in, and the text can't just be
// trimmed first.
pub fn has_mark(text: Str, side: Side, mark: Str, looks_past: [Char]) -> Bool {
  claim result == bears(text, side, mark, looks_past)

  match side {
    :ends_with => ends_with_mark(text, mark, looks_past)
    :starts_with => starts_with_mark(text, mark, looks_past)
  }
}

fn ends_with_mark(text: Str, mark: Str, looks_past: [Char]) -> Bool {
  claim result == any end in 0..=text.size { is_last(text, mark, end, looks_past) }

  var rest = text
  while not rest.ends_with(mark) {
    invariant rest.size <= text.size and rest.bytes == text.bytes[..rest.size]
    invariant text.is_boundary(rest.size)
      and is_all_looked_past(text, rest.size, text.size, looks_past)
    invariant every end in rest.size + 1..=text.size { not is_last(text, mark, end, looks_past) }
    decreases rest.size

    last = rest.next_back() else return false
    if not is_looked_past(last, looks_past) { return false }
  }

  true
}

fn starts_with_mark(text: Str, mark: Str, looks_past: [Char]) -> Bool {
  claim result == any start in 0..=text.size { is_first(text, mark, start, looks_past) }

  var rest = text
  while not rest.starts_with(mark) {
    // `rest` is what's left of the text, as in `ends_with_mark`.
    invariant rest.size <= text.size and rest.bytes == text.bytes[text.size - rest.size..]
    invariant text.is_boundary(text.size - rest.size)
      and is_all_looked_past(text, 0, text.size - rest.size, looks_past)

    // The mark wasn't at any earlier step.
    invariant every start in 0..text.size - rest.size {
      not is_first(text, mark, start, looks_past)
    }

    decreases rest.size

    first = rest.next_char() else return false
    if not is_looked_past(first, looks_past) { return false }
  }

  true
}

fn is_looked_past(char: Char, looks_past: [Char]) -> Bool {
  claim result == is_listed(Int(char), looks_past)

  is_blank(char) or looks_past.has(char)
}
