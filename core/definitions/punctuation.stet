// When a text has a mark, as "Adjustments" in README.md has it. Positions are in bytes.

part of punctuation

// Whether the text ends, or starts, with the mark, as README.md has it.
pub spec fn bears(text: [u8], side: Side, mark: [u8], looks_past: [Char]) -> Bool {
  opaque

  match side {
    :ends_with => any end in 0..=text.size { is_last(text, mark, end, looks_past) }
    :starts_with => any start in 0..=text.size { is_first(text, mark, start, looks_past) }
  }
}

// The mark ends here, and all that follows is looked past.
spec fn is_last(text: [u8], mark: [u8], end: Int, looks_past: [Char]) -> Bool {
  text.is_boundary(end)
    and text[..end].ends_with(mark)
    and is_all_looked_past(text, end, text.size, looks_past)
}

// The mark starts here, and all that comes before is looked past.
spec fn is_first(text: [u8], mark: [u8], start: Int, looks_past: [Char]) -> Bool {
  text.is_boundary(start)
    and text[start..].starts_with(mark)
    and is_all_looked_past(text, 0, start, looks_past)
}

// Each character that starts in this range is blank, or is one of `looks_past`.
spec fn is_all_looked_past(text: [u8], start: Int, end: Int, looks_past: [Char]) -> Bool {
  0 <= start <= end <= text.size and every at in start..end {
    if text.is_boundary(at) {
      utf8_whole(text, at) and is_listed(utf8_point(text, at), looks_past)
    }
  }
}

spec fn is_listed(code: Int, looks_past: [Char]) -> Bool {
  is_listed_as_blank(code) or looks_past.any(char => Int(char) == code)
}
