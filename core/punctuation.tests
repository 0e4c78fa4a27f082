fn mirrored(text: Str) -> Text { text.char_list().reversed().map(char => "{char}").join("") }

// Each case is also tried back to front, on the other side.
fn ends_with(text: Str, mark: Str, looks_past: [Char] = []) -> Bool {
  is_found = has_mark(text, :ends_with, mark, looks_past)
  expect has_mark(mirrored(text), :starts_with, mirrored(mark), looks_past) == is_found
  is_found
}

test "a mark counts only at its own end of the text" {
  expect ends_with("Why?", "?") and ends_with("?", "?") and ends_with("Wait...", "...")
  expect not ends_with(each("?Why", "Why? No", "Why", ""), "?")
  expect not ends_with("..", "...")
}

test "blanks are always looked past, and other characters only if they're listed" {
  expect ends_with("\u{2068}Lind, B.\u{2069} \n", ".")
  expect ends_with("“Why?” ’\u{ad}", "?", ['’', '”'])
  expect not ends_with("“Why?”", "?")
  expect not ends_with("“Why?”)", "?", ['”'])
  expect not ends_with("” ”", "?", ['”'])
}

test "a mark may have characters that are looked past" {
  expect ends_with("Tides.  ", each(".", ". ", ".  ", " "))
  expect not ends_with("Tides.", ". ")
  expect ends_with("“Why?”’", each("?”", "”", "’"), ['’', '”'])
  expect not ends_with("Why? ”", "?”", ['”'])
}

test "a mark matches exactly, character by character" {
  expect ends_with("Save as…", "…")
  expect not ends_with("Save as…", "...")
  expect not ends_with("Inc", "C")
  expect not ends_with("cafe\u{301}", each("é", "e"))
}
