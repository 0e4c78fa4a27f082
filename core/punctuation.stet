// Whether a text ends or starts with a mark.

part lemmas/punctuation

import ./tree { is_blank, is_listed_as_blank }

// Which item an adjustment looks at: the one before the separator, which `ends_with` a mark, or the
// one after it, which `starts_with` one.
pub type Side = ends_with | starts_with

// Only blanks and the characters in `looks_past` may stand between the mark and that end of the
// text. A mark may have those too, so it's looked for at each step in, and the text can't just be
// trimmed first.
pub fn has_mark(text: Str, side: Side, mark: Str, looks_past: [Char]) -> Bool {
  claim result == bears(text, side, mark, looks_past)

  match side {
    :ends_with => ends_with_mark(text, mark, looks_past)
    :starts_with => starts_with_mark(text, mark, looks_past)
  }
}

fn ends_with_mark(text: Str, mark: Str, looks_past: [Char]) -> Bool {
  claim result == any end in 0..=text.size { is_last(text, mark, end, looks_past) }

  var rest = text
  while not rest.ends_with(mark) {
    invariant rest.size <= text.size and rest.bytes == text.bytes[..rest.size]
    invariant text.is_boundary(rest.size)
      and is_all_looked_past(text, rest.size, text.size, looks_past)
    invariant every end in rest.size + 1..=text.size { not is_last(text, mark, end, looks_past) }
    decreases rest.size

    last = rest.next_back() else return false
    if not is_looked_past(last, looks_past) { return false }
  }

  true
}

fn starts_with_mark(text: Str, mark: Str, looks_past: [Char]) -> Bool {
  claim result == any start in 0..=text.size { is_first(text, mark, start, looks_past) }

  var rest = text
  while not rest.starts_with(mark) {
    // `rest` is what's left of the text, as in `ends_with_mark`.
    invariant rest.size <= text.size and rest.bytes == text.bytes[text.size - rest.size..]
    invariant text.is_boundary(text.size - rest.size)
      and is_all_looked_past(text, 0, text.size - rest.size, looks_past)

    // The mark wasn't at any earlier step.
    invariant every start in 0..text.size - rest.size {
      not is_first(text, mark, start, looks_past)
    }

    decreases rest.size

    first = rest.next_char() else return false
    if not is_looked_past(first, looks_past) { return false }
  }

  true
}

fn is_looked_past(char: Char, looks_past: [Char]) -> Bool {
  claim result == is_listed(Int(char), looks_past)

  is_blank(char) or looks_past.has(char)
}

// The claims are written in terms of these definitions, which are never compiled. Positions are in
// bytes.

// Whether the text ends, or starts, with the mark, as README.md has it.
pub spec fn bears(text: [u8], side: Side, mark: [u8], looks_past: [Char]) -> Bool {
  opaque

  match side {
    :ends_with => any end in 0..=text.size { is_last(text, mark, end, looks_past) }
    :starts_with => any start in 0..=text.size { is_first(text, mark, start, looks_past) }
  }
}

// The mark ends here, and all that follows is looked past.
spec fn is_last(text: [u8], mark: [u8], end: Int, looks_past: [Char]) -> Bool {
  text.is_boundary(end)
    and text[..end].ends_with(mark)
    and is_all_looked_past(text, end, text.size, looks_past)
}

// The mark starts here, and all that comes before is looked past.
spec fn is_first(text: [u8], mark: [u8], start: Int, looks_past: [Char]) -> Bool {
  text.is_boundary(start)
    and text[start..].starts_with(mark)
    and is_all_looked_past(text, 0, start, looks_past)
}

// Each character that starts in this range is blank, or is one of `looks_past`.
spec fn is_all_looked_past(text: [u8], start: Int, end: Int, looks_past: [Char]) -> Bool {
  0 <= start <= end <= text.size and every at in start..end {
    if text.is_boundary(at) {
      utf8_whole(text, at) and is_listed(utf8_point(text, at), looks_past)
    }
  }
}

spec fn is_listed(code: Int, looks_past: [Char]) -> Bool {
  is_listed_as_blank(code) or looks_past.any(char => Int(char) == code)
}
