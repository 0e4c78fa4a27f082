// Whether a text ends or starts with a mark.

import ./tree { is_blank }

// Which item an adjustment looks at: the one before the separator, which `ends_with` a mark, or the
// one after it, which `starts_with` one.
pub type Side = ends_with | starts_with

// Only blanks and the characters in `looks_past` may stand between the mark and that end of the
// text. A mark may have those too, so it's looked for at each step in, and the text can't just be
// trimmed first.
pub fn has_mark(text: Str, side: Side, mark: Str, looks_past: [Char]) -> Bool {
  match side {
    :ends_with => ends_with_mark(text, mark, looks_past)
    :starts_with => starts_with_mark(text, mark, looks_past)
  }
}

fn ends_with_mark(text: Str, mark: Str, looks_past: [Char]) -> Bool {
  var rest = text
  while not rest.ends_with(mark) {
    last = rest.next_back() else return false
    if not is_looked_past(last, looks_past) { return false }
  }

  true
}

fn starts_with_mark(text: Str, mark: Str, looks_past: [Char]) -> Bool {
  var rest = text
  while not rest.starts_with(mark) {
    first = rest.next_char() else return false
    if not is_looked_past(first, looks_past) { return false }
  }

  true
}

fn is_looked_past(char: Char, looks_past: [Char]) -> Bool { is_blank(char) or looks_past.has(char) }
